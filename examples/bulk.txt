# A short job whose search takes a lot of memory: about 250 MB for each 100,000 steps.
kerf 5
bar 12 14000 15.82
bar 12 12000 13.32
piece 12 2490 57635
piece 12 4540 90301
piece 12 2300 17132
