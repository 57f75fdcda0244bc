4 8 0  5 0 84  1 0 183  2 0 282  6 0 382  5 0 482
8 8 0  5 0 127  1 0 226  2 0 326  6 0 426
12 8 0  1 0 269  2 0 368  6 0 468  5 0 568
16 8 0  1 0 312  2 0 411  6 0 510  5 0 610
20 8 0  1 0 355  2 0 453  6 0 552  5 0 652  1 0 752
24 8 0  1 0 397  2 0 496  6 0 595  5 0 694  1 0 794
28 8 0  1 0 441  2 0 538  6 0 636  5 0 736  1 0 835  2 0 935
32 8 0  1 0 486  2 0 581  6 0 678  5 0 778  1 0 877  2 0 977
36 8 0  1 0 530  2 0 624  6 0 721  5 0 820  1 0 919  2 0 1019  6 0 1119
40 8 0  1 0 577  2 0 669  6 0 767  5 0 866  1 0 966  2 0 1065  6 0 1165
4 4 0  5 0 108
8 4 0  5 0 151  1 0 251
12 4 0  5 0 194  1 0 294
16 4 0  5 0 238  1 0 337
20 4 0  5 0 281  1 0 381  2 0 481
24 4 0  5 0 325  1 0 424  2 0 524
28 4 0  5 0 369  1 0 468  2 0 568  6 0 668
32 4 0  5 0 413  1 0 512  2 0 612  6 0 712
36 4 0  5 0 458  1 0 557  2 0 656  6 0 756  5 0 856
40 4 0  5 0 503  1 0 602  2 0 701  6 0 801  5 0 901
4 0 0  6 0 37
8 0 0  6 0 82
12 0 0  6 0 127
16 0 0  6 0 172
20 0 0  6 0 217
24 0 0  6 0 262
28 0 0  6 0 307
32 0 0  6 0 352  5 0 459
36 0 0  6 0 397  5 0 505
40 0 0  6 0 442  5 0 563  1 0 663
4 14 0  5 0 43  1 0 134  2 0 226  6 0 322  5 0 420  1 0 520  2 0 619  6 0 719
8 14 0  5 0 88  1 0 176  2 0 267  6 0 362  5 0 460  1 0 559  2 0 659  6 0 759
12 14 0  5 0 132  1 0 218  2 0 308  6 0 402  5 0 499  1 0 598  2 0 698  6 0 798  5 0 898
16 14 0  5 0 177  1 0 263  2 0 352  6 0 447  5 0 545  1 0 645  2 0 744  6 0 844
20 14 0  5 0 222  2 0 398  6 0 493  5 0 590  1 0 688  2 0 788  6 0 887  5 0 987
24 14 0  5 0 267  2 0 448  6 0 540  5 0 638  1 0 737  2 0 837  6 0 937
28 14 0  5 0 313  6 0 590  5 0 686  1 0 784  2 0 884  6 0 983  5 0 1083
32 14 0  5 0 359  6 0 638  5 0 733  1 0 830  2 0 929  6 0 1028  5 0 1128  1 0 1228
36 14 0  5 0 406  6 0 691  5 0 783  1 0 881  2 0 980  6 0 1080  5 0 1180
40 14 0  5 0 453  5 0 837  1 0 932  2 0 1030  6 0 1130  5 0 1229  1 0 1329
4 20 0  2 0 218  6 0 311  5 0 409  1 0 508  2 0 608  6 0 708
8 20 0  6 0 357  5 0 453  1 0 551  2 0 650  6 0 750  5 0 850
12 20 0  6 0 399  5 0 493  1 0 590  2 0 689  6 0 788  5 0 888  1 0 988
16 20 0  5 0 537  1 0 634  2 0 733  6 0 832  5 0 932  1 0 1032
20 20 0  5 0 578  1 0 673  2 0 771  6 0 870  5 0 969  1 0 1069  2 0 1169
24 20 0  5 0 622  1 0 715  2 0 812  6 0 911  5 0 1011  1 0 1111
28 20 0  1 0 759  2 0 854  6 0 952  5 0 1051  1 0 1150  2 0 1250  6 0 1350
32 20 0  2 0 518  1 0 803  2 0 895  6 0 990  5 0 1089  1 0 1188  2 0 1287  6 0 1387
36 20 0  2 0 564  1 0 846  2 0 942  6 0 1041  5 0 1140  1 0 1240  2 0 1340
40 20 0  1 0 899  2 0 989  6 0 1085  5 0 1183  1 0 1283  2 0 1382  6 0 1482
4 -14 0  2 0 29  1 0 -70  5 0 -168  6 0 -267  2 0 -366  1 0 -466
8 -14 0  2 0 74  1 0 -25  5 0 -124  6 0 -223  2 0 -323  1 0 -422
12 -14 0  2 0 119  1 0 20  5 0 -79  6 0 -178  2 0 -278  1 0 -378
16 -14 0  2 0 165  1 0 65  5 0 -34  6 0 -133  2 0 -233
20 -14 0  2 0 210  1 0 111  5 0 12  6 0 -88  2 0 -188
24 -14 0  2 0 259  1 0 162  5 0 63  6 0 -37  2 0 -137
28 -14 0  2 0 309  1 0 215  5 0 116  6 0 16
32 -14 0  2 0 359  1 0 269  5 0 169  6 0 69
36 -14 0  2 0 409  1 0 329  5 0 229
40 -14 0  2 0 459  1 0 394  5 0 295
4 8 4  1 57 176  2 93 269
8 8 4  1 52 222  2 85 316  6 117 410
12 8 4  1 49 267  2 77 363  6 106 458  5 135 554
16 8 4  1 45 313  2 70 409  6 96 505  5 122 601
20 8 4  1 42 359  2 63 455  6 85 552  5 107 649  1 129 747
24 8 4  1 39 406  2 57 502  6 74 600  5 92 698  1 109 796
28 8 4  1 36 451  2 51 547  6 65 644  5 80 742  1 95 841  2 109 940
32 8 4  1 36 500  2 47 595  6 58 693  5 70 792  1 81 891
36 8 4  2 39 642  6 47 740  5 54 839  1 62 938  2 69 1038
40 8 4  2 35 692  6 39 790  5 42 889  1 45 988  2 48 1088  6 50 1187
4 4 4  6 -6 21
8 4 4  5 27 147
12 4 4  5 26 192  1 54 288
16 4 4  5 26 237  1 52 334
20 4 4  5 26 282  1 50 379  2 75 476
24 4 4  5 26 329  1 49 426  2 72 523
28 4 4  1 47 473  2 68 571  6 88 668
32 4 4  1 45 521  2 63 619  6 80 717
36 4 4  1 42 568  2 56 667  6 70 766
40 4 4  1 39 616  2 50 715  6 62 814  5 73 913
4 0 4  6 0 37
8 0 4  6 0 82
12 0 4  6 0 127
16 0 4  6 0 172
20 0 4  6 0 217
24 0 4  6 0 262
28 0 4  6 0 307
32 0 4  6 0 352
36 0 4  6 0 397  5 27 499
40 0 4  6 0 442  5 27 557  1 62 651
4 14 4  1 30 132  2 50 221  6 73 314  5 96 409  1 120 505  2 144 602  6 167 699
8 14 4  1 29 175  2 48 264  6 67 357  5 88 453  1 109 549  2 129 647  6 150 744  5 171 842
12 14 4  1 29 220  2 46 307  6 64 399  5 81 494  1 99 591  2 117 689  6 135 787  5 153 885
16 14 4  6 59 453  5 75 549  1 91 647  2 106 745  6 122 844  5 138 942
20 14 4  6 57 505  5 73 601  1 90 698  2 108 796  6 125 894  5 143 993
24 14 4  6 58 560  5 74 657  1 93 755  2 112 853  6 131 951  5 150 1049
28 14 4  5 80 707  1 99 802  2 120 898  6 140 996  5 161 1093  1 181 1191
32 14 4  5 79 763  1 95 861  2 110 959  6 125 1058  5 140 1156
36 14 4  1 95 912  2 108 1009  6 121 1107  5 134 1205  1 147 1304  2 159 1403
40 14 4  2 107 1068  6 120 1166  5 134 1264  1 148 1363  2 162 1462
4 20 4  6 85 305  5 122 396  1 159 488  2 198 579  6 237 671  5 276 763
8 20 4  5 109 447  1 143 538  2 177 631  6 211 725  5 246 818  1 280 912
12 20 4  5 98 494  1 129 588  2 160 682  6 191 777  5 221 872
16 20 4  1 128 632  2 158 726  6 188 821  5 218 916  1 248 1011
20 20 4  1 120 669  2 154 760  6 188 852  5 223 945  1 259 1038  2 294 1131
24 20 4  2 136 819  6 171 912  5 205 1005  1 239 1099
28 20 4  5 50 698  1 55 796  2 60 894  6 64 993  5 68 1092  1 71 1192
32 20 4  1 65 859  2 73 958  6 81 1057  5 90 1156  1 99 1255  2 108 1355
36 20 4  2 86 1008  6 95 1104  5 105 1203  1 115 1302  2 125 1401  6 135 1500
40 20 4  6 97 1157  5 102 1255  1 107 1353  2 111 1452  6 116 1552  5 121 1652
4 -14 4  1 -44 -62  5 -78 -154  6 -112 -246  2 -147 -340  1 -182 -433  5 -217 -527
8 -14 4  1 -46 -17  5 -82 -108  6 -117 -201  2 -153 -294  1 -189 -387
12 -14 4  1 -48 29  5 -85 -62  6 -122 -155  2 -159 -247  1 -197 -340
16 -14 4  1 -51 75  5 -89 -16  6 -128 -107  2 -166 -199  1 -205 -292
20 -14 4  1 -53 123  5 -94 32  6 -135 -59  2 -176 -150
24 -14 4  1 -56 171  5 -99 81  6 -142 -9  2 -185 -99
28 -14 4  1 -58 221  5 -103 132  6 -148 43
32 -14 4  1 -56 280  5 -103 192  6 -149 103
36 -14 4  1 -55 339  5 -103 252
40 -14 4  1 -55 404  5 -104 316
4 8 -4  1 -58 176  2 -94 269
8 8 -4  1 -53 222  2 -86 316  6 -118 410
12 8 -4  1 -50 267  2 -78 363  6 -107 458  5 -136 554
16 8 -4  1 -46 313  2 -71 409  6 -97 505  5 -123 601
20 8 -4  1 -43 359  2 -64 455  6 -86 552  5 -108 649  1 -130 747
24 8 -4  1 -40 406  2 -58 502  6 -75 600  5 -93 698  1 -110 796
28 8 -4  1 -37 451  2 -52 547  6 -66 644  5 -81 742  1 -96 841  2 -110 940
32 8 -4  1 -37 500  2 -48 595  6 -59 693  5 -71 792  1 -82 891
36 8 -4  2 -40 642  6 -48 740  5 -55 839  1 -63 938  2 -70 1038
40 8 -4  2 -36 692  6 -40 790  5 -43 889  1 -46 988  2 -49 1088  6 -51 1187
4 4 -4  6 5 21
8 4 -4  5 -28 147
12 4 -4  5 -27 192  1 -55 288
16 4 -4  5 -27 237  1 -53 334
20 4 -4  5 -27 282  1 -51 379  2 -76 476
24 4 -4  5 -27 329  1 -50 426  2 -73 523
28 4 -4  1 -48 473  2 -69 571  6 -89 668
32 4 -4  1 -46 521  2 -64 619  6 -81 717
36 4 -4  1 -43 568  2 -57 667  6 -71 766
40 4 -4  1 -40 616  2 -51 715  6 -63 814  5 -74 913
4 0 -4  6 0 37
8 0 -4  6 0 82
12 0 -4  6 0 127
16 0 -4  6 0 172
20 0 -4  6 0 217
24 0 -4  6 0 262
28 0 -4  6 0 307
32 0 -4  6 0 352
36 0 -4  6 0 397  5 -28 499
40 0 -4  6 0 442  5 -28 557  1 -63 651
4 14 -4  1 -31 132  2 -51 221  6 -74 314  5 -97 409  1 -121 505  2 -145 602  6 -168 699
8 14 -4  1 -30 175  2 -49 264  6 -68 357  5 -89 453  1 -110 549  2 -130 647  6 -151 744  5 -172 842
12 14 -4  1 -30 220  2 -47 307  6 -65 399  5 -82 494  1 -100 591  2 -118 689  6 -136 787  5 -154 885
16 14 -4  6 -60 453  5 -76 549  1 -92 647  2 -107 745  6 -123 844  5 -139 942
20 14 -4  6 -58 505  5 -74 601  1 -91 698  2 -109 796  6 -126 894  5 -144 993
24 14 -4  6 -59 560  5 -75 657  1 -94 755  2 -113 853  6 -132 951  5 -151 1049
28 14 -4  5 -81 707  1 -100 802  2 -121 898  6 -141 996  5 -162 1093  1 -182 1191
32 14 -4  5 -80 763  1 -96 861  2 -111 959  6 -126 1058  5 -141 1156
36 14 -4  1 -96 912  2 -109 1009  6 -122 1107  5 -135 1205  1 -148 1304  2 -160 1403
40 14 -4  2 -108 1068  6 -121 1166  5 -135 1264  1 -149 1363  2 -163 1462
4 20 -4  6 -86 305  5 -123 396  1 -160 488  2 -199 579  6 -238 671  5 -277 763
8 20 -4  5 -110 447  1 -144 538  2 -178 631  6 -212 725  5 -247 818  1 -281 912
12 20 -4  5 -99 494  1 -130 588  2 -161 682  6 -192 777  5 -222 872
16 20 -4  1 -129 632  2 -159 726  6 -189 821  5 -219 916  1 -249 1011
20 20 -4  1 -121 669  2 -155 760  6 -189 852  5 -224 945  1 -260 1038  2 -295 1131
24 20 -4  2 -137 819  6 -172 912  5 -206 1005  1 -240 1099
28 20 -4  5 -51 698  1 -56 796  2 -61 894  6 -65 993  5 -69 1092  1 -72 1192
32 20 -4  1 -66 859  2 -74 958  6 -82 1057  5 -91 1156  1 -100 1255  2 -109 1355
36 20 -4  2 -87 1008  6 -96 1104  5 -106 1203  1 -116 1302  2 -126 1401  6 -136 1500
40 20 -4  6 -98 1157  5 -103 1255  1 -108 1353  2 -112 1452  6 -117 1552  5 -122 1652
4 -14 -4  1 43 -62  5 77 -154  6 111 -246  2 146 -340  1 181 -433  5 216 -527
8 -14 -4  1 45 -17  5 81 -108  6 116 -201  2 152 -294  1 188 -387
12 -14 -4  1 47 29  5 84 -62  6 121 -155  2 158 -247  1 196 -340
16 -14 -4  1 50 75  5 88 -16  6 127 -107  2 165 -199  1 204 -292
20 -14 -4  1 52 123  5 93 32  6 134 -59  2 175 -150
24 -14 -4  1 55 171  5 98 81  6 141 -9  2 184 -99
28 -14 -4  1 57 221  5 102 132  6 147 43
32 -14 -4  1 55 280  5 102 192  6 148 103
36 -14 -4  1 54 339  5 102 252
40 -14 -4  1 54 404  5 103 316
4 8 10  1 103 123  2 180 187  6 257 250  5 334 314
8 8 10  1 95 168  2 174 228
12 8 10  1 92 217  2 169 280  6 246 343
16 8 10  1 88 266  2 160 335  6 232 404  5 304 473
20 8 10  2 151 391  6 219 465  5 286 538
24 8 10  2 142 447  6 204 524  5 266 602  1 328 681
28 8 10  2 134 502  6 192 583  5 249 664  1 307 745
32 8 10  2 123 556  6 176 639  5 229 723  1 282 807  2 335 891
36 8 10  2 117 609  6 172 692  5 226 775  1 281 858  2 336 941
40 8 10  2 111 660  6 161 744  5 213 829  1 264 914  2 316 1000  6 367 1085
4 4 10  6 -41 19
8 4 10  6 -58 65
12 4 10  6 -60 111
16 4 10  6 -63 159
20 4 10  5 40 238  1 127 287
24 4 10  5 38 285  1 124 337
28 4 10  5 36 334  1 120 389
32 4 10  1 115 442  2 197 500
36 4 10  1 110 496  2 189 557
40 4 10  1 105 552  2 181 616  6 257 681
4 0 10  6 0 37
8 0 10  6 0 82
12 0 10  6 0 127
16 0 10  6 0 172
20 0 10  6 0 217
24 0 10  6 0 262
28 0 10  6 0 307
32 0 10  6 0 352
36 0 10  6 0 397
40 0 10  6 0 442
4 14 10  2 113 201  6 168 280  5 223 361  1 279 443  2 336 526  6 392 608
8 14 10  2 108 247  6 162 326  5 218 407  1 275 488  2 332 570  6 389 652
12 14 10  2 100 293  6 154 372  5 211 452  1 268 533  2 326 615  6 383 696
16 14 10  2 91 339  6 151 415  5 214 491  1 278 567  2 342 643  6 406 719
20 14 10  2 83 380  6 146 450  5 212 521  1 279 593  2 347 666  6 415 738  5 483 811
24 14 10  6 139 494  5 214 558  1 289 623  2 365 688  6 440 753
28 14 10  6 136 543  5 212 604  1 290 665  2 368 727  6 446 789  5 525 850
32 14 10  6 130 593  5 203 655  1 279 716  2 356 779  6 433 841  5 510 904  1 588 967
36 14 10  5 196 715  1 270 778  2 345 843  6 421 908  5 496 973  1 572 1038
40 14 10  5 189 774  1 260 841  2 331 908  6 402 977  5 474 1045  1 546 1114  2 618 1184
4 20 10  5 123 385  1 176 468  2 229 553  6 282 637  5 335 722
8 20 10  5 106 435  1 153 520  2 200 606  6 248 693  5 296 780  1 344 867
12 20 10  5 92 480  1 140 567  2 188 653  6 236 740  5 285 827  1 334 914
16 20 10  5 76 519  1 125 604  2 176 688  6 228 773  5 280 858  1 332 943
20 20 10  5 60 561  1 108 645  2 163 726  6 219 808  5 276 891  1 332 973
24 20 10  5 68 587  1 146 647  2 224 708  6 303 769  5 382 830
28 20 10  1 134 714  2 215 772  6 295 830  5 376 888  1 457 947
32 20 10  1 130 787  2 200 848  6 275 913  5 349 979  1 423 1045  2 498 1111
36 20 10  2 186 918  6 256 986  5 327 1052  1 399 1120  2 471 1189  6 544 1257  5 616 1326
40 20 10  6 236 1062  5 300 1134  1 364 1208  2 428 1284  6 492 1360  5 557 1436
4 -14 10  5 -155 -111  6 -224 -182  2 -293 -254  1 -362 -326
8 -14 10  5 -161 -62  6 -232 -131  2 -304 -200  1 -376 -269
12 -14 10  1 -92 56  5 -167 -11  6 -241 -78  2 -315 -144  1 -390 -210
16 -14 10  1 -95 104  5 -172 41  6 -249 -23  2 -326 -86
20 -14 10  1 -98 153  5 -177 93  6 -256 33  2 -336 -27
24 -14 10  1 -101 203  5 -183 146  6 -266 90  2 -349 34
28 -14 10  1 -103 253  5 -188 200  6 -272 147
32 -14 10  1 -104 306  5 -190 255  6 -276 204
36 -14 10  1 -101 372  5 -186 321  6 -272 270
40 -14 10  1 -98 439  5 -184 387
4 8 -10  1 -104 123  2 -181 187  6 -258 250  5 -335 314
8 8 -10  1 -96 168  2 -175 228
12 8 -10  1 -93 217  2 -170 280  6 -247 343
16 8 -10  1 -89 266  2 -161 335  6 -233 404  5 -305 473
20 8 -10  2 -152 391  6 -220 465  5 -287 538
24 8 -10  2 -143 447  6 -205 524  5 -267 602  1 -329 681
28 8 -10  2 -135 502  6 -193 583  5 -250 664  1 -308 745
32 8 -10  2 -124 556  6 -177 639  5 -230 723  1 -283 807  2 -336 891
36 8 -10  2 -118 609  6 -173 692  5 -227 775  1 -282 858  2 -337 941
40 8 -10  2 -112 660  6 -162 744  5 -214 829  1 -265 914  2 -317 1000  6 -368 1085
4 4 -10  6 40 19
8 4 -10  6 57 65
12 4 -10  6 59 111
16 4 -10  6 62 159
20 4 -10  5 -41 238  1 -128 287
24 4 -10  5 -39 285  1 -125 337
28 4 -10  5 -37 334  1 -121 389
32 4 -10  1 -116 442  2 -198 500
36 4 -10  1 -111 496  2 -190 557
40 4 -10  1 -106 552  2 -182 616  6 -258 681
4 0 -10  6 0 37
8 0 -10  6 0 82
12 0 -10  6 0 127
16 0 -10  6 0 172
20 0 -10  6 0 217
24 0 -10  6 0 262
28 0 -10  6 0 307
32 0 -10  6 0 352
36 0 -10  6 0 397
40 0 -10  6 0 442
4 14 -10  2 -114 201  6 -169 280  5 -224 361  1 -280 443  2 -337 526  6 -393 608
8 14 -10  2 -109 247  6 -163 326  5 -219 407  1 -276 488  2 -333 570  6 -390 652
12 14 -10  2 -101 293  6 -155 372  5 -212 452  1 -269 533  2 -327 615  6 -384 696
16 14 -10  2 -92 339  6 -152 415  5 -215 491  1 -279 567  2 -343 643  6 -407 719
20 14 -10  2 -84 380  6 -147 450  5 -213 521  1 -280 593  2 -348 666  6 -416 738  5 -484 811
24 14 -10  6 -140 494  5 -215 558  1 -290 623  2 -366 688  6 -441 753
28 14 -10  6 -137 543  5 -213 604  1 -291 665  2 -369 727  6 -447 789  5 -526 850
32 14 -10  6 -131 593  5 -204 655  1 -280 716  2 -357 779  6 -434 841  5 -511 904  1 -589 967
36 14 -10  5 -197 715  1 -271 778  2 -346 843  6 -422 908  5 -497 973  1 -573 1038
40 14 -10  5 -190 774  1 -261 841  2 -332 908  6 -403 977  5 -475 1045  1 -547 1114  2 -619 1184
4 20 -10  5 -124 385  1 -177 468  2 -230 553  6 -283 637  5 -336 722
8 20 -10  5 -107 435  1 -154 520  2 -201 606  6 -249 693  5 -297 780  1 -345 867
12 20 -10  5 -93 480  1 -141 567  2 -189 653  6 -237 740  5 -286 827  1 -335 914
16 20 -10  5 -77 519  1 -126 604  2 -177 688  6 -229 773  5 -281 858  1 -333 943
20 20 -10  5 -61 561  1 -109 645  2 -164 726  6 -220 808  5 -277 891  1 -333 973
24 20 -10  5 -69 587  1 -147 647  2 -225 708  6 -304 769  5 -383 830
28 20 -10  1 -135 714  2 -216 772  6 -296 830  5 -377 888  1 -458 947
32 20 -10  1 -131 787  2 -201 848  6 -276 913  5 -350 979  1 -424 1045  2 -499 1111
36 20 -10  2 -187 918  6 -257 986  5 -328 1052  1 -400 1120  2 -472 1189  6 -545 1257  5 -617 1326
40 20 -10  6 -237 1062  5 -301 1134  1 -365 1208  2 -429 1284  6 -493 1360  5 -558 1436
4 -14 -10  5 154 -111  6 223 -182  2 292 -254  1 361 -326
8 -14 -10  5 160 -62  6 231 -131  2 303 -200  1 375 -269
12 -14 -10  1 91 56  5 166 -11  6 240 -78  2 314 -144  1 389 -210
16 -14 -10  1 94 104  5 171 41  6 248 -23  2 325 -86
20 -14 -10  1 97 153  5 176 93  6 255 33  2 335 -27
24 -14 -10  1 100 203  5 182 146  6 265 90  2 348 34
28 -14 -10  1 102 253  5 187 200  6 271 147
32 -14 -10  1 103 306  5 189 255  6 275 204
36 -14 -10  1 100 372  5 185 321  6 271 270
40 -14 -10  1 97 439  5 183 387
4 8 17  2 -31 196  3 -59 292  5 -86 388  4 -113 484
8 8 17  2 -33 238  3 -62 333  5 -90 429  4 -119 525
12 8 17  2 -36 281  3 -65 376  5 -94 471  4 -123 566  2 -153 662
16 8 17  2 -40 325  3 -68 420  5 -97 515  4 -125 611  2 -153 707
20 8 17  2 -43 367  3 -65 464  5 -88 561  4 -110 659
24 8 17  2 -37 406  3 -42 505  5 -47 605
28 8 17  2 -38 456  3 -43 555  5 -48 655  4 -53 755
32 8 17  2 -37 505  3 -39 604  5 -41 704  4 -43 804  2 -45 903
36 8 17  2 -36 553  3 -36 651  5 -35 750  4 -34 850  2 -34 949
40 8 17  2 -37 598  3 -45 696  5 -52 795  4 -59 894  2 -66 994
4 4 17  6 -114 97
8 4 17  6 -129 152
12 4 17  6 -156 211
16 4 17  6 -185 270
20 4 17  6 -213 334
24 4 17  6 -233 387
28 4 17  6 -214 445
32 4 17  6 -215 529
36 4 17  6 -247 606
40 4 17  6 -261 696
4 0 17  6 0 37
8 0 17  6 0 82
12 0 17  6 0 127
16 0 17  6 0 172
20 0 17  6 0 217
24 0 17  6 0 262
28 0 17  6 0 307
32 0 17  6 0 352
36 0 17  6 0 397
40 0 17  6 0 442
4 14 17  4 139 407
8 14 17  4 119 470
12 14 17  4 101 528
16 14 17  4 87 585
20 14 17  4 73 646
24 14 17  4 59 707
28 14 17  4 43 770
32 14 17  4 29 823
36 14 17  4 18 885
40 14 17  4 5 948
4 20 17  4 -348 494
8 20 17  5 -68 439  1 -96 535  2 -123 630  6 -151 726  5 -179 822
12 20 17  1 -29 570  2 -18 668  6 -7 767  5 4 866  1 14 966
16 20 17  1 3 581  2 57 665  6 111 748  5 165 832
20 20 17  1 2 634  2 61 711  6 121 790  5 181 869  1 241 949  2 302 1029
24 20 17  2 51 760  6 122 829  5 193 898  1 265 968
28 20 17  2 28 833  6 96 905  5 164 976  1 233 1048  2 302 1121
32 20 17  6 80 971  5 147 1041  1 216 1112  2 285 1183  6 355 1255  5 424 1327
36 20 17  6 67 1038  5 135 1106  1 205 1174  2 275 1243  6 346 1313  5 417 1383  1 488 1454
40 20 17  5 118 1174  1 187 1245  2 256 1315  6 326 1386  5 396 1456  1 467 1527
4 -14 17  5 -209 -16  6 -307 -35  2 -405 -54  1 -503 -73
8 -14 17  5 -212 40  6 -310 26  2 -409 12  1 -508 -2
12 -14 17  5 -213 97  6 -313 88  2 -412 80
16 -14 17  5 -214 152  6 -313 149  2 -413 146
20 -14 17  5 -213 207  6 -313 208  2 -413 210
24 -14 17  1 -114 257  5 -214 263  6 -314 269
28 -14 17  1 -113 307  5 -213 318  6 -312 330
32 -14 17  1 -114 359  5 -213 374  6 -312 390
36 -14 17  1 -112 421  5 -211 437  6 -310 453
40 -14 17  1 -110 493  5 -209 507  6 -308 520
4 8 -17  2 30 196  4 58 292  5 85 388  3 112 484
8 8 -17  2 32 238  4 61 333  5 89 429  3 118 525
12 8 -17  2 35 281  4 64 376  5 93 471  3 122 566  2 152 662
16 8 -17  2 39 325  4 67 420  5 96 515  3 124 611  2 152 707
20 8 -17  2 42 367  4 64 464  5 87 561  3 109 659
24 8 -17  2 36 406  4 41 505  5 46 605
28 8 -17  2 37 456  4 42 555  5 47 655  3 52 755
32 8 -17  2 36 505  4 38 604  5 40 704  3 42 804  2 44 903
36 8 -17  2 35 553  4 35 651  5 34 750  3 33 850  2 33 949
40 8 -17  2 36 598  4 44 696  5 51 795  3 58 894  2 65 994
4 4 -17  6 113 97
8 4 -17  6 128 152
12 4 -17  6 155 211
16 4 -17  6 184 270
20 4 -17  6 212 334
24 4 -17  6 232 387
28 4 -17  6 213 445
32 4 -17  6 214 529
36 4 -17  6 246 606
40 4 -17  6 260 696
4 0 -17  6 0 37
8 0 -17  6 0 82
12 0 -17  6 0 127
16 0 -17  6 0 172
20 0 -17  6 0 217
24 0 -17  6 0 262
28 0 -17  6 0 307
32 0 -17  6 0 352
36 0 -17  6 0 397
40 0 -17  6 0 442
4 14 -17  3 -140 407
8 14 -17  3 -120 470
12 14 -17  3 -102 528
16 14 -17  3 -88 585
20 14 -17  3 -74 646
24 14 -17  3 -60 707
28 14 -17  3 -44 770
32 14 -17  3 -30 823
36 14 -17  3 -19 885
40 14 -17  3 -6 948
4 20 -17  3 347 494
8 20 -17  5 67 439  1 95 535  2 122 630  6 150 726  5 178 822
12 20 -17  1 28 570  2 17 668  6 6 767  5 -5 866  1 -15 966
16 20 -17  1 -4 581  2 -58 665  6 -112 748  5 -166 832
20 20 -17  1 -3 634  2 -62 711  6 -122 790  5 -182 869  1 -242 949  2 -303 1029
24 20 -17  2 -52 760  6 -123 829  5 -194 898  1 -266 968
28 20 -17  2 -29 833  6 -97 905  5 -165 976  1 -234 1048  2 -303 1121
32 20 -17  6 -81 971  5 -148 1041  1 -217 1112  2 -286 1183  6 -356 1255  5 -425 1327
36 20 -17  6 -68 1038  5 -136 1106  1 -206 1174  2 -276 1243  6 -347 1313  5 -418 1383  1 -489 1454
40 20 -17  5 -119 1174  1 -188 1245  2 -257 1315  6 -327 1386  5 -397 1456  1 -468 1527
4 -14 -17  5 208 -16  6 306 -35  2 404 -54  1 502 -73
8 -14 -17  5 211 40  6 309 26  2 408 12  1 507 -2
12 -14 -17  5 212 97  6 312 88  2 411 80
16 -14 -17  5 213 152  6 312 149  2 412 146
20 -14 -17  5 212 207  6 312 208  2 412 210
24 -14 -17  1 113 257  5 213 263  6 313 269
28 -14 -17  1 112 307  5 212 318  6 311 330
32 -14 -17  1 113 359  5 212 374  6 311 390
36 -14 -17  1 111 421  5 210 437  6 309 453
40 -14 -17  1 109 493  5 208 507  6 307 520
1 15 -1  5 -3 5  2 -26 195  6 -36 293  5 -46 391  1 -57 491  2 -67 590
1 15 1  5 2 5  2 25 195  6 35 293  5 45 391  1 56 491  2 66 590
2 15 -1  5 -3 16  2 -27 206  6 -37 304  5 -47 403  1 -57 502  2 -67 602
2 15 1  5 2 16  2 26 206  6 36 304  5 46 403  1 56 502  2 66 602
3 15 -1  5 -3 27  2 -27 217  6 -37 315  5 -47 414  1 -58 513  2 -68 613
3 15 1  5 2 27  2 26 217  6 36 315  5 46 414  1 57 513  2 67 613
4 15 -1  5 -3 39  2 -27 228  6 -38 326  5 -48 425  1 -58 524  2 -69 624
4 15 1  5 2 39  2 26 228  6 37 326  5 47 425  1 57 524  2 68 624
5 15 -1  5 -3 50  2 -28 240  6 -38 338  5 -49 436  1 -60 535  2 -71 635
5 15 1  5 2 50  2 27 240  6 37 338  5 48 436  1 59 535  2 70 635
6 14 -1  5 -3 65  2 -13 250  6 -17 347  5 -20 445  1 -22 545  2 -24 644  6 -27 744
6 14 1  5 2 65  2 12 250  6 16 347  5 19 445  1 21 545  2 23 644  6 26 744
6 15 -1  5 -3 61  2 -28 252  6 -38 349  5 -49 448  1 -59 547  2 -70 646
6 15 1  5 2 61  2 27 252  6 37 349  5 48 448  1 58 547  2 69 646
7 14 -1  5 -3 76  2 -14 260  6 -18 357  5 -21 455  1 -23 554  2 -26 654  6 -28 754
7 14 1  5 2 76  2 13 260  6 17 357  5 20 455  1 22 554  2 25 654  6 27 754
7 15 -1  5 -3 73  2 -28 263  6 -38 361  5 -48 459  1 -58 558  2 -69 658
7 15 1  5 2 73  2 27 263  6 37 361  5 47 459  1 57 558  2 68 658
8 14 -1  5 -3 88  2 -13 271  6 -17 367  5 -20 465  1 -22 564  2 -24 664  6 -26 764
8 14 1  5 2 88  2 12 271  6 16 367  5 19 465  1 21 564  2 23 664  6 25 764
8 15 -1  5 -3 84  2 -29 274  6 -38 372  5 -48 471  1 -58 570  2 -68 670
8 15 1  5 2 84  2 28 274  6 37 372  5 47 471  1 57 570  2 67 670
9 14 -1  5 -2 99  2 -13 282  6 -17 377  5 -20 475  1 -22 574  2 -24 674  6 -26 774
9 14 1  5 1 99  2 12 282  6 16 377  5 19 475  1 21 574  2 23 674  6 25 774
9 15 -1  5 -3 95  2 -29 285  6 -38 383  5 -46 482  1 -55 581  2 -64 681
9 15 1  5 2 95  2 28 285  6 37 383  5 45 482  1 54 581  2 63 681
10 14 -1  5 -2 110  2 -13 292  6 -17 388  5 -20 486  1 -21 585  2 -23 685  6 -25 784
10 14 1  5 1 110  2 12 292  6 16 388  5 19 486  1 20 585  2 22 685  6 24 784
10 15 -1  5 -3 107  2 -29 296  6 -38 394  5 -46 493  1 -54 592  2 -62 692
10 15 1  5 2 107  2 28 296  6 37 394  5 45 493  1 53 592  2 61 692
11 14 -1  5 -2 121  2 -15 301  6 -18 397  5 -21 495  1 -22 594  2 -24 693  6 -26 793
11 14 1  5 1 121  2 14 301  6 17 397  5 20 495  1 21 594  2 23 693  6 25 793
11 15 -1  5 -3 118  2 -29 307  6 -38 404  5 -47 503  1 -55 602  2 -63 702
11 15 1  5 2 118  2 28 307  6 37 404  5 46 503  1 54 602  2 62 702
12 14 -1  5 -2 133  2 -15 312  6 -18 409  5 -19 506  1 -20 605  2 -22 705  6 -23 804  5 -25 904
12 14 1  5 1 133  2 14 312  6 17 409  5 18 506  1 19 605  2 21 705  6 22 804  5 24 904
12 15 -1  5 -3 129  2 -30 318  6 -39 415  5 -48 514  1 -56 613  2 -65 712  6 -73 812
12 15 1  5 2 129  2 29 318  6 38 415  5 47 514  1 55 613  2 64 712  6 72 812
12 20 -7  6 -77 390  1 -155 569  2 -196 659  6 -238 749  5 -279 840  1 -321 931
12 20 7  6 76 390  1 154 569  2 195 659  6 237 749  5 278 840  1 320 931
13 14 -5  1 -33 232  6 -88 411  5 -116 505  1 -145 600  2 -174 695  6 -203 790
13 14 -1  5 -2 143  2 -16 322  6 -19 418  5 -21 516  1 -23 614  2 -26 714  6 -28 814  5 -31 913
13 14 1  5 1 143  2 15 322  6 18 418  5 20 516  1 22 614  2 25 714  6 27 814  5 30 913
13 14 5  1 32 232  6 87 411  5 115 505  1 144 600  2 173 695  6 202 790
13 15 -1  5 -3 141  2 -31 328  6 -41 426  5 -50 524  1 -59 623  2 -68 723  6 -78 822
13 15 1  5 2 141  2 30 328  6 40 426  5 49 524  1 58 623  2 67 723  6 77 822
14 14 -5  1 -33 244  6 -88 422  5 -119 516  1 -151 610  2 -183 704  6 -215 799
14 14 5  1 32 244  6 87 422  5 118 516  1 150 610  2 182 704  6 214 799
14 15 -1  5 -3 152  2 -31 339  6 -42 436  5 -51 535  1 -61 634  2 -71 733  6 -80 832
14 15 1  5 2 152  2 30 339  6 41 436  5 50 535  1 60 634  2 70 733  6 79 832
15 14 -5  1 -33 255  6 -87 433  5 -117 526  1 -148 620  2 -179 715  6 -211 810
15 14 5  1 32 255  6 86 433  5 116 526  1 147 620  2 178 715  6 210 810
15 15 -1  5 -3 163  2 -32 350  6 -43 447  5 -53 545  1 -63 644  2 -74 743  6 -84 842
15 15 1  5 2 163  2 31 350  6 42 447  5 52 545  1 62 644  2 73 743  6 83 842
16 14 -3  1 -28 267  6 -44 451  5 -54 548  1 -66 646  2 -77 745  6 -89 844  5 -100 943
16 14 3  1 27 267  6 43 451  5 53 548  1 65 646  2 76 745  6 88 844  5 99 943
16 15 -1  5 -3 175  2 -33 361  6 -45 458  5 -55 556  1 -66 654  2 -77 754  6 -88 853
16 15 1  5 2 175  2 32 361  6 44 458  5 54 556  1 65 654  2 76 754  6 87 853
17 14 0  5 0 188  2 0 364  6 0 460  5 0 558  1 0 657  2 0 757  6 0 857
17 15 -1  5 -3 186  2 -34 372  6 -46 468  5 -58 566  1 -69 664  2 -81 763  6 -92 863
17 15 1  5 2 186  2 33 372  6 45 468  5 57 566  1 68 664  2 80 763  6 91 863
18 15 -1  5 -3 198  2 -35 384  6 -48 479  5 -60 577  1 -73 675  2 -85 774  6 -98 873
18 15 1  5 2 198  2 34 384  6 47 479  5 59 577  1 72 675  2 84 774  6 97 873
19 13 -4  1 -33 308  6 -62 494  5 -76 591  1 -90 689  2 -104 788  6 -117 887
19 13 -3  1 -28 308  6 -45 495  5 -56 592  1 -67 690  2 -78 789  6 -90 888  5 -101 987
19 13 3  1 27 308  6 44 495  5 55 592  1 66 690  2 77 789  6 89 888  5 100 987
19 13 4  1 32 308  6 61 494  5 75 591  1 89 689  2 103 788  6 116 887
19 14 0  5 0 211  2 0 386  6 0 480  5 0 577  1 0 676  2 0 776  6 0 875  5 0 975
19 15 -1  5 -3 209  2 -36 397  6 -47 494  5 -57 592  1 -66 691  2 -76 790  6 -85 889
19 15 1  5 2 209  2 35 397  6 46 494  5 56 592  1 65 691  2 75 790  6 84 889
20 12 -6  1 -47 325  6 -110 505  5 -142 599  1 -174 693  2 -207 787  6 -240 881
20 12 6  1 46 325  6 109 505  5 141 599  1 173 693  2 206 787  6 239 881
20 13 -3  1 -29 320  6 -46 507  5 -56 604  1 -67 702  2 -79 801  6 -90 900  5 -102 999
20 13 3  1 28 320  6 45 507  5 55 604  1 66 702  2 78 801  6 89 900  5 101 999
20 15 -1  5 -3 220  2 -37 406  6 -44 506  5 -48 604  1 -53 704  2 -58 804
20 15 1  5 2 220  2 36 406  6 43 506  5 47 604  1 52 704  2 57 804
20 20 -5  2 -39 393  5 -91 568  1 -120 657  2 -150 751  6 -180 846  5 -211 941  1 -241 1036
20 20 5  2 38 393  5 90 568  1 119 657  2 149 751  6 179 846  5 210 941  1 240 1036
21 13 -3  1 -30 332  6 -41 520  5 -45 617  1 -49 716  2 -53 816  6 -56 916  5 -60 1015
21 13 3  1 29 332  6 40 520  5 44 617  1 48 716  2 52 816  6 55 916  5 59 1015
21 14 0  5 0 233  2 0 409  6 0 502  5 0 599  1 0 698  2 0 797  6 0 897  5 0 997
21 15 -1  5 -3 232  2 -38 418  6 -44 517  5 -49 616  1 -53 716  2 -58 815  6 -62 915
21 15 1  5 2 232  2 37 418  6 43 517  5 48 616  1 52 716  2 57 815  6 61 915
21 20 -5  2 -38 405  5 -90 579  1 -120 668  2 -152 760  6 -185 854  5 -218 948  1 -250 1043
21 20 5  2 37 405  5 89 579  1 119 668  2 151 760  6 184 854  5 217 948  1 249 1043
22 14 0  5 0 245  2 0 422  6 0 515  5 0 612  1 0 711  2 0 811  6 0 910  5 0 1010
22 15 -1  5 -3 243  2 -39 431  6 -47 529  5 -53 628  1 -60 727  2 -66 827  6 -73 926
22 15 1  5 2 243  2 38 431  6 46 529  5 52 628  1 59 727  2 65 827  6 72 926
23 14 0  5 0 256  2 0 435  6 0 527  5 0 625  1 0 725  2 0 824  6 0 924
23 15 -1  5 -3 255  2 -41 443  6 -50 541  5 -58 640  1 -65 739  2 -73 838  6 -81 938
23 15 0  5 0 252  2 0 433  6 0 531  5 0 630  1 0 730  2 0 830
23 15 1  5 2 255  2 40 443  6 49 541  5 57 640  1 64 739  2 72 838  6 80 938
24 12 -4  1 -37 374  6 -55 562  5 -63 660  1 -71 759  2 -79 859  6 -87 958
24 12 4  1 36 374  6 54 562  5 62 660  1 70 759  2 78 859  6 86 958
24 15 -1  5 -3 266  2 -43 457  6 -53 553  5 -64 651  1 -76 750  2 -87 850  6 -98 949
24 15 0  5 0 263  2 0 444  6 0 543  5 0 642  1 0 742  2 0 842
24 15 1  5 2 266  2 42 457  6 52 553  5 63 651  1 75 750  2 86 850  6 97 949
25 12 -4  1 -36 385  6 -52 573  5 -60 671  1 -67 769  2 -74 869  6 -80 968
25 12 4  1 35 385  6 51 573  5 59 671  1 66 769  2 73 869  6 79 968
25 15 -1  5 -3 277  2 -43 469  6 -54 566  5 -65 664  1 -76 763  2 -87 862  6 -99 961
25 15 0  5 0 274  2 0 456  6 0 553  5 0 653  1 0 752  2 0 852
25 15 1  5 2 277  2 42 469  6 53 566  5 64 664  1 75 763  2 86 862  6 98 961
25 20 -5  2 -37 455  5 -74 638  1 -101 733  2 -131 828  6 -160 923  5 -189 1018
25 20 5  2 36 455  5 73 638  1 100 733  2 130 828  6 159 923  5 188 1018
26 14 0  5 0 290  2 0 471  6 0 563  5 0 661  1 0 760  2 0 859  6 0 959  5 0 1059
26 15 -1  5 -3 289  2 -45 481  6 -55 579  5 -66 676  1 -77 775  2 -88 874  6 -100 973
26 15 0  5 0 286  2 0 468  6 0 565  5 0 664  1 0 764  2 0 864  6 0 964
26 15 1  5 2 289  2 44 481  6 54 579  5 65 676  1 76 775  2 87 874  6 99 973
26 20 -5  2 -36 467  5 -73 656  1 -100 751  2 -127 846  6 -154 942  5 -181 1038
26 20 5  2 35 467  5 72 656  1 99 751  2 126 846  6 153 942  5 180 1038
27 15 -1  5 -3 300  2 -45 494  6 -55 592  5 -65 689  1 -75 788  2 -85 887  6 -95 987
27 15 0  5 0 297  2 0 479  6 0 577  5 0 676  1 0 775  2 0 875  6 0 975
27 15 1  5 2 300  2 44 494  6 54 592  5 64 689  1 74 788  2 84 887  6 94 987
28 11 -5  1 -44 427  6 -71 613  5 -84 711  1 -97 809  2 -110 908  6 -122 1007
28 11 5  1 43 427  6 70 613  5 83 711  1 96 809  2 109 908  6 121 1007
28 15 0  5 0 308  2 0 491  6 0 588  5 0 687  1 0 786  2 0 886  6 0 986
29 15 0  5 0 319  2 0 503  6 0 600  5 0 698  1 0 798  2 0 897  6 0 997
30 15 0  5 0 331  2 0 515  6 0 612  5 0 710  1 0 810  2 0 909  6 0 1009
30 18 -8  6 -57 599  1 -117 782  2 -149 875  6 -181 970  5 -212 1064  1 -244 1159
30 18 8  6 56 599  1 116 782  2 148 875  6 180 970  5 211 1064  1 243 1159
31 15 0  5 0 342  2 0 526  6 0 623  5 0 721  1 0 821  2 0 920  6 0 1020
31 18 -8  6 -54 609  1 -114 794  2 -146 887  6 -178 981  5 -210 1075  1 -243 1170
31 18 8  6 53 609  1 113 794  2 145 887  6 177 981  5 209 1075  1 242 1170
31 19 -6  2 -34 525  5 -91 699  1 -130 791  2 -169 882  6 -208 974  5 -247 1066
31 19 6  2 33 525  5 90 699  1 129 791  2 168 882  6 207 974  5 246 1066
32 15 0  5 0 353  2 0 539  6 0 635  5 0 733  1 0 832  2 0 932  6 0 1032
32 18 -8  6 -52 620  1 -107 803  2 -137 897  6 -166 992  5 -195 1088  1 -225 1183
32 18 8  6 51 620  1 106 803  2 136 897  6 165 992  5 194 1088  1 224 1183
32 19 -6  2 -33 538  5 -92 705  1 -136 794  2 -179 884  6 -223 973  5 -267 1063
32 19 -5  2 -38 539  5 -58 733  1 -76 830  2 -96 927  6 -115 1025  5 -135 1123  1 -155 1220
32 19 5  2 37 539  5 57 733  1 75 830  2 95 927  6 114 1025  5 134 1123  1 154 1220
32 19 6  2 32 538  5 91 705  1 135 794  2 178 884  6 222 973  5 266 1063
33 15 0  5 0 364  2 0 550  6 0 646  5 0 744  1 0 843  2 0 943  6 0 1042
33 18 -7  6 -61 627  1 -109 810  2 -133 905  6 -156 1002  5 -180 1098  1 -203 1195
33 18 -6  2 -37 548  5 -88 720  1 -117 811  2 -145 904  6 -173 999  5 -202 1094  1 -230 1190  2 -259 1286
33 18 6  2 36 548  5 87 720  1 116 811  2 144 904  6 172 999  5 201 1094  1 229 1190  2 258 1286
33 18 7  6 60 627  1 108 810  2 132 905  6 155 1002  5 179 1098  1 202 1195
34 15 0  5 0 376  2 0 562  6 0 657  5 0 755  1 0 854  2 0 953  6 0 1053  5 0 1153
34 18 -6  2 -36 560  5 -86 731  1 -115 821  2 -143 914  6 -170 1009  5 -198 1105  1 -226 1201  2 -253 1297
34 18 6  2 35 560  5 85 731  1 114 821  2 142 914  6 169 1009  5 197 1105  1 225 1201  2 252 1297
35 15 0  5 0 387  2 0 574  6 0 669  5 0 766  1 0 865  2 0 965  6 0 1065  5 0 1165
35 18 -6  2 -35 572  5 -86 741  1 -115 831  2 -144 923  6 -175 1016  5 -205 1111  1 -236 1206  2 -266 1301
35 18 6  2 34 572  5 85 741  1 114 831  2 143 923  6 174 1016  5 204 1111  1 235 1206  2 265 1301
36 15 0  5 0 398  2 0 586  6 0 681  5 0 778  1 0 876  2 0 976  6 0 1075  5 0 1175
37 11 -10  2 -94 604  5 -196 773  1 -251 856  2 -306 939  6 -361 1022
37 11 10  2 93 604  5 195 773  1 250 856  2 305 939  6 360 1022
37 15 0  5 0 409  2 0 599  6 0 693  5 0 792  1 0 891  2 0 991  6 0 1091
38 11 -10  2 -93 617  5 -192 787  1 -245 870  2 -299 954  6 -353 1038
38 11 10  2 92 617  5 191 787  1 244 870  2 298 954  6 352 1038
38 15 0  5 0 421  2 0 612  6 0 706  5 0 805  1 0 904  2 0 1004  6 0 1103
38 18 -6  2 -34 610  5 -78 788  1 -105 881  2 -134 976  6 -162 1071  5 -191 1166  1 -220 1262
38 18 6  2 33 610  5 77 788  1 104 881  2 133 976  6 161 1071  5 190 1166  1 219 1262
39 15 0  5 0 432  2 0 623  6 0 717  5 0 815  1 0 915  2 0 1014  6 0 1114
39 18 -6  2 -34 622  5 -77 806  1 -105 899  2 -134 993  6 -163 1088  5 -193 1184  1 -222 1279
39 18 6  2 33 622  5 76 806  1 104 899  2 133 993  6 162 1088  5 192 1184  1 221 1279
