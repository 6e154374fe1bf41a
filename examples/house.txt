# A single-storey house of 11 by 8 metres. Lengths are in millimetres.
kerf 3

#   diameter length price
bar    8     6000   2.95
bar   12     6000   6.70
bar   12    12000  12.90
bar   16     6000  11.80
bar   16     9000  17.40
bar   16    12000  23.50

#      diameter length count
offcut  8       2100   3
offcut 12       3400
offcut 12       1750   2
offcut 16       4200

#     diameter length count name
piece  8        980  190   footing link
piece  8        760  152   ring beam link
piece  8        640   96   column link
piece  8        420   60   mesh chair
piece 12       5800   24   footing, long wall
piece 12       4350   24   footing, gable
piece 12       3150   32   column
piece 12       1450   32   column starter
piece 12       1200   28   corner bar
piece 12       1900   16   window lintel
piece 12       1350    8   door lintel
piece 16       7300    4   ridge beam
piece 16       4650    8   porch beam
piece 16       3500    6   garage lintel
piece 16       2250   10   stair
