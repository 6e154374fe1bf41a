house 1 100000 3393672103 141920
house 2 100000 3440400409 111583
house 3 100000 2406848703 131123
house 4 100000 1847134652 146196
house 9 100000 2602806596 108430
house 13 100000 812685899 103053
odd 1 37 239082836 4489
odd 2 74 2821592119 54669
odd 3 20000 4240116255 41938
odd 4 148 1673617241 5999
odd 5 185 1689363659 13935
odd 6 20000 2894082760 13857
odd 7 259 1723432376 15790
odd 8 296 1609253113 1799
odd 9 20000 407994769 1241
odd 10 370 2240228902 939
odd 11 407 1388692234 6026
odd 12 20000 3256687254 1106
odd 13 481 2350659853 59518
odd 14 518 3538581831 49293
odd 15 20000 3784483364 16419
odd 16 592 1145412668 21745
odd 17 629 3727231027 12722
odd 18 20000 463932133 3486
odd 19 703 4102373212 3495
odd 20 740 2709450388 4132
odd 21 20000 907820117 704
odd 22 814 3635400719 1349
odd 23 851 3100210563 1119
odd 24 20000 4017155114 45064
odd 25 925 3416789864 58523
odd 26 962 407888600 17751
odd 27 20000 501184159 7647
odd 28 1036 3788813579 13155
odd 29 1073 3384101356 3727
odd 30 20000 3094744690 957
odd 31 1147 1736763346 4842
odd 32 1184 1716959410 940
odd 33 20000 4149138716 5747
odd 34 1258 1971921530 924
odd 35 1295 3623487670 52269
odd 36 20000 3092642737 63500
odd 37 1369 4232136927 20377
odd 38 1406 178036936 12805
odd 39 20000 2561437998 8411
odd 40 1480 3574648432 25745
odd 41 1517 2588270368 4533
odd 42 20000 1386820783 6681
odd 43 1591 2972820949 3524
odd 44 1628 1411076759 4882
odd 45 20000 4206408095 4928
odd 46 1702 4026052163 49337
odd 47 1739 2727862583 57650
odd 48 20000 957654209 27128
odd 49 1813 2176677398 23466
odd 50 1850 891003434 7477
odd 51 20000 858508302 4325
odd 52 1924 3932270245 3191
odd 53 1961 3687526174 1399
odd 54 20000 525984190 2970
odd 55 2035 3472885872 2755
odd 56 2072 3067371710 6554
odd 57 20000 3460900854 71305
odd 58 2146 1211754088 30130
odd 59 2183 3989250082 20955
odd 60 20000 2849370268 20118
odd 61 2257 1974675073 2870
odd 62 2294 1190918706 19959
odd 63 20000 2629687302 1689
odd 64 2368 624201096 5009
odd 65 2405 2608016864 1199
odd 66 20000 2198849483 10909
odd 67 2479 855954944 668
odd 68 2516 2019211301 79591
odd 69 20000 2835658551 63558
odd 70 2590 2236713641 13506
odd 71 2627 1348459342 12798
odd 72 20000 2826666416 12917
odd 73 2701 3979306542 19789
odd 74 2738 1683200583 3232
odd 75 20000 1452892703 5031
odd 76 2812 2276875259 1981
odd 77 2849 1128674144 653
odd 78 20000 483115361 1909
odd 79 2923 764923693 44378
odd 80 2960 3577320715 64487
odd 81 20000 669750758 10737
odd 82 34 2009385374 13781
odd 83 71 1104096191 3507
odd 84 20000 4268713157 6281
odd 85 145 3713710849 4425
odd 86 182 3185245572 1779
odd 87 20000 700655508 1032
odd 88 256 2337725336 2715
odd 89 293 4125163993 6429
odd 90 20000 1296515730 62899
