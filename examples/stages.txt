bar 12 6000 7.40
stage footings
piece 12 2450 4 footing
piece 12 5800 1 long wall
stage columns
piece 12 900 2 starter
