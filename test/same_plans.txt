house 1 100000 3064248927 132221
house 2 100000 938688384 104391
house 3 100000 2184496803 117270
house 4 100000 974354251 129878
house 9 100000 3452818445 94906
house 13 100000 4190710803 96475
odd 1 37 2303797732 4191
odd 2 74 3100043834 54413
odd 3 20000 1292323531 39684
odd 4 148 4080675547 5913
odd 5 185 2713992670 13393
odd 6 20000 304109999 12964
odd 7 259 1723432376 15790
odd 8 296 1609253113 1799
odd 9 20000 407994769 1241
odd 10 370 2240228902 939
odd 11 407 3531371406 5852
odd 12 20000 3256687254 1106
odd 13 481 3931700696 59127
odd 14 518 1142327344 48027
odd 15 20000 1025262040 15472
odd 16 592 4104562425 21231
odd 17 629 2603849480 10980
odd 18 20000 463932133 3486
odd 19 703 760310805 3360
odd 20 740 2484016278 3964
odd 21 20000 4194647915 516
odd 22 814 3635400719 1349
odd 23 851 3100210563 1119
odd 24 20000 2863342130 44190
odd 25 925 2440484514 57626
odd 26 962 407888600 17751
odd 27 20000 501184159 7647
odd 28 1036 707940208 12719
odd 29 1073 1835277358 3434
odd 30 20000 3094744690 957
odd 31 1147 2516941091 4575
odd 32 1184 1716959410 940
odd 33 20000 699847815 5088
odd 34 1258 4284686806 862
odd 35 1295 2818851373 48478
odd 36 20000 341348369 58752
odd 37 1369 4097705758 18758
odd 38 1406 178036936 12805
odd 39 20000 4258040109 7945
odd 40 1480 789137095 25042
odd 41 1517 3062419628 4071
odd 42 20000 2631260856 6349
odd 43 1591 4000650456 3099
odd 44 1628 1411076759 4882
odd 45 20000 4206408095 4928
odd 46 1702 3411711374 45643
odd 47 1739 784467616 55702
odd 48 20000 1730444724 25632
odd 49 1813 1341202449 22903
odd 50 1850 1396534379 7004
odd 51 20000 479964633 4164
odd 52 1924 3932270245 3191
odd 53 1961 2050303181 1217
odd 54 20000 525984190 2970
odd 55 2035 3472885872 2755
odd 56 2072 22208424 6087
odd 57 20000 2470964270 67872
odd 58 2146 1264466942 27965
odd 59 2183 2591736941 17353
odd 60 20000 3990269839 19804
odd 61 2257 1974675073 2870
odd 62 2294 3577060334 17451
odd 63 20000 2629687302 1689
odd 64 2368 624201096 5009
odd 65 2405 2608016864 1199
odd 66 20000 2853093998 10558
odd 67 2479 855954944 668
odd 68 2516 1449826519 71325
odd 69 20000 196221243 57840
odd 70 2590 1337436640 13407
odd 71 2627 121592171 12834
odd 72 20000 341870803 11239
odd 73 2701 3979306542 19789
odd 74 2738 2362165878 3028
odd 75 20000 1452892703 5031
odd 76 2812 249037006 1981
odd 77 2849 1128674144 653
odd 78 20000 483115361 1909
odd 79 2923 124956339 42399
odd 80 2960 239434974 61436
odd 81 20000 107915072 10227
odd 82 34 4001341995 13285
odd 83 71 1104096191 3507
odd 84 20000 737635841 6022
odd 85 145 2801765698 4437
odd 86 182 3970489997 1624
odd 87 20000 700655508 1032
odd 88 256 1054193194 2628
odd 89 293 4125163993 6429
odd 90 20000 2346583761 59739
