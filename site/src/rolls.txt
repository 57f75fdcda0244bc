4 8 0  5 0 84  1 0 183  2 0 282  6 0 382  5 0 482
8 8 0  5 0 127  1 0 226  2 0 326  6 0 426
12 8 0  1 0 269  2 0 368  6 0 468  5 0 568
16 8 0  1 0 312  2 0 411  6 0 510  5 0 610
20 8 0  1 0 355  2 0 453  6 0 552  5 0 652  1 0 752
24 8 0  1 0 397  2 0 496  6 0 595  5 0 694  1 0 794
28 8 0  1 0 441  2 0 538  6 0 636  5 0 736  1 0 835  2 0 935
32 8 0  1 0 486  2 0 581  6 0 678  5 0 778  1 0 877  2 0 977
36 8 0  1 0 530  2 0 624  6 0 721  5 0 820  1 0 919  2 0 1019  6 0 1119
40 8 0  1 0 577  2 0 669  6 0 767  5 0 866  1 0 966  2 0 1065  6 0 1165
4 4 0  5 0 108
8 4 0  5 0 151  1 0 251
12 4 0  5 0 194  1 0 294
16 4 0  5 0 238  1 0 337
20 4 0  5 0 281  1 0 381  2 0 481
24 4 0  5 0 325  1 0 424  2 0 524
28 4 0  5 0 369  1 0 468  2 0 568  6 0 668
32 4 0  5 0 413  1 0 512  2 0 612  6 0 712
36 4 0  5 0 458  1 0 557  2 0 656  6 0 756  5 0 856
40 4 0  5 0 503  1 0 602  2 0 701  6 0 801  5 0 901
4 0 0  6 0 37
8 0 0  6 0 82
12 0 0  6 0 127
16 0 0  6 0 172
20 0 0  6 0 217
24 0 0  6 0 262
28 0 0  6 0 307
32 0 0  6 0 352  5 0 459
36 0 0  6 0 397  5 0 505
40 0 0  6 0 442  5 0 563  1 0 663
4 14 0  5 0 43  1 0 134  2 0 226  6 0 322  5 0 420  1 0 520  2 0 619  6 0 719
8 14 0  5 0 88  1 0 176  2 0 267  6 0 362  5 0 460  1 0 559  2 0 659  6 0 759
12 14 0  5 0 132  1 0 218  2 0 308  6 0 402  5 0 499  1 0 598  2 0 698  6 0 798  5 0 898
16 14 0  5 0 177  1 0 263  2 0 352  6 0 447  5 0 545  1 0 645  2 0 744  6 0 844
20 14 0  5 0 222  2 0 398  6 0 493  5 0 590  1 0 688  2 0 788  6 0 887  5 0 987
24 14 0  5 0 267  2 0 448  6 0 540  5 0 638  1 0 737  2 0 837  6 0 937
28 14 0  5 0 313  6 0 590  5 0 686  1 0 784  2 0 884  6 0 983  5 0 1083
32 14 0  5 0 359  6 0 638  5 0 733  1 0 830  2 0 929  6 0 1028  5 0 1128  1 0 1228
36 14 0  5 0 406  6 0 691  5 0 783  1 0 881  2 0 980  6 0 1080  5 0 1180
40 14 0  5 0 453  5 0 837  1 0 932  2 0 1030  6 0 1130  5 0 1229  1 0 1329
4 20 0  2 0 218  6 0 311  5 0 409  1 0 508  2 0 608  6 0 708
8 20 0  6 0 357  5 0 453  1 0 551  2 0 650  6 0 750  5 0 850
12 20 0  6 0 399  5 0 493  1 0 590  2 0 689  6 0 788  5 0 888  1 0 988
16 20 0  5 0 537  1 0 634  2 0 733  6 0 832  5 0 932  1 0 1032
20 20 0  5 0 578  1 0 673  2 0 771  6 0 870  5 0 969  1 0 1069  2 0 1169
24 20 0  5 0 622  1 0 715  2 0 812  6 0 911  5 0 1011  1 0 1111
28 20 0  1 0 759  2 0 854  6 0 952  5 0 1051  1 0 1150  2 0 1250  6 0 1350
32 20 0  2 0 518  1 0 803  2 0 895  6 0 990  5 0 1089  1 0 1188  2 0 1287  6 0 1387
36 20 0  2 0 564  1 0 846  2 0 942  6 0 1041  5 0 1140  1 0 1240  2 0 1340
40 20 0  1 0 899  2 0 989  6 0 1085  5 0 1183  1 0 1283  2 0 1382  6 0 1482
4 -14 0  2 0 29  1 0 -70  5 0 -168  6 0 -267  2 0 -366  1 0 -466
8 -14 0  2 0 74  1 0 -25  5 0 -124  6 0 -223  2 0 -323  1 0 -422
12 -14 0  2 0 119  1 0 20  5 0 -79  6 0 -178  2 0 -278  1 0 -378
16 -14 0  2 0 165  1 0 65  5 0 -34  6 0 -133  2 0 -233
20 -14 0  2 0 210  1 0 111  5 0 12  6 0 -88  2 0 -188
24 -14 0  2 0 259  1 0 162  5 0 63  6 0 -37  2 0 -137
28 -14 0  2 0 309  1 0 215  5 0 116  6 0 16
32 -14 0  2 0 359  1 0 269  5 0 169  6 0 69
36 -14 0  2 0 409  1 0 329  5 0 229
40 -14 0  2 0 459  1 0 394  5 0 295
4 8 4  1 57 176  2 93 269
8 8 4  1 52 222  2 85 316  6 117 410
12 8 4  1 49 267  2 77 363  6 106 458  5 135 554
16 8 4  1 45 313  2 70 409  6 96 505  5 122 601
20 8 4  1 42 359  2 63 455  6 85 552  5 107 649  1 129 747
24 8 4  1 39 406  2 57 502  6 74 600  5 92 698  1 109 796
28 8 4  1 36 451  2 51 547  6 65 644  5 80 742  1 95 841  2 109 940
32 8 4  1 36 500  2 47 595  6 58 693  5 70 792  1 81 891
36 8 4  2 39 642  6 47 740  5 54 839  1 62 938  2 69 1038
40 8 4  2 35 692  6 39 790  5 42 889  1 45 988  2 48 1088  6 50 1187
4 4 4  6 -6 21
8 4 4  5 27 147
12 4 4  5 26 192  1 54 288
16 4 4  5 26 237  1 52 334
20 4 4  5 26 282  1 50 379  2 75 476
24 4 4  5 26 329  1 49 426  2 72 523
28 4 4  1 47 473  2 68 571  6 88 668
32 4 4  1 45 521  2 63 619  6 80 717
36 4 4  1 42 568  2 56 667  6 70 766
40 4 4  1 39 616  2 50 715  6 62 814  5 73 913
4 0 4  6 0 37
8 0 4  6 0 82
12 0 4  6 0 127
16 0 4  6 0 172
20 0 4  6 0 217
24 0 4  6 0 262
28 0 4  6 0 307
32 0 4  6 0 352
36 0 4  6 0 397  5 27 499
40 0 4  6 0 442  5 27 557  1 62 651
4 14 4  1 30 132  2 50 221  6 73 314  5 96 409  1 120 505  2 144 602  6 167 699
8 14 4  1 29 175  2 48 264  6 67 357  5 88 453  1 109 549  2 129 647  6 150 744  5 171 842
12 14 4  1 29 220  2 46 307  6 64 399  5 81 494  1 99 591  2 117 689  6 135 787  5 153 885
16 14 4  6 59 453  5 75 549  1 91 647  2 106 745  6 122 844  5 138 942
20 14 4  6 57 505  5 73 601  1 90 698  2 108 796  6 125 894  5 143 993
24 14 4  6 58 560  5 74 657  1 93 755  2 112 853  6 131 951  5 150 1049
28 14 4  5 80 707  1 99 802  2 120 898  6 140 996  5 161 1093  1 181 1191
32 14 4  5 79 763  1 95 861  2 110 959  6 125 1058  5 140 1156
36 14 4  1 95 912  2 108 1009  6 121 1107  5 134 1205  1 147 1304  2 159 1403
40 14 4  2 107 1068  6 120 1166  5 134 1264  1 148 1363  2 162 1462
4 20 4  6 85 305  5 122 396  1 159 488  2 198 579  6 237 671  5 276 763
8 20 4  5 109 447  1 143 538  2 177 631  6 211 725  5 246 818  1 280 912
12 20 4  5 98 494  1 129 588  2 160 682  6 191 777  5 221 872
16 20 4  1 128 632  2 158 726  6 188 821  5 218 916  1 248 1011
20 20 4  1 120 669  2 154 760  6 188 852  5 223 945  1 259 1038  2 294 1131
24 20 4  2 136 819  6 171 912  5 205 1005  1 239 1099
28 20 4  5 50 698  1 55 796  2 60 894  6 64 993  5 68 1092  1 71 1192
32 20 4  1 65 859  2 73 958  6 81 1057  5 90 1156  1 99 1255  2 108 1355
36 20 4  2 86 1008  6 95 1104  5 105 1203  1 115 1302  2 125 1401  6 135 1500
40 20 4  6 97 1157  5 102 1255  1 107 1353  2 111 1452  6 116 1552  5 121 1652
4 -14 4  1 -44 -62  5 -78 -154  6 -112 -246  2 -147 -340  1 -182 -433  5 -217 -527
8 -14 4  1 -46 -17  5 -82 -108  6 -117 -201  2 -153 -294  1 -189 -387
12 -14 4  1 -48 29  5 -85 -62  6 -122 -155  2 -159 -247  1 -197 -340
16 -14 4  1 -51 75  5 -89 -16  6 -128 -107  2 -166 -199  1 -205 -292
20 -14 4  1 -53 123  5 -94 32  6 -135 -59  2 -176 -150
24 -14 4  1 -56 171  5 -99 81  6 -142 -9  2 -185 -99
28 -14 4  1 -58 221  5 -103 132  6 -148 43
32 -14 4  1 -56 280  5 -103 192  6 -149 103
36 -14 4  1 -55 339  5 -103 252
40 -14 4  1 -55 404  5 -104 316
4 8 -4  1 -58 176  2 -94 269
8 8 -4  1 -53 222  2 -86 316  6 -118 410
12 8 -4  1 -50 267  2 -78 363  6 -107 458  5 -136 554
16 8 -4  1 -46 313  2 -71 409  6 -97 505  5 -123 601
20 8 -4  1 -43 359  2 -64 455  6 -86 552  5 -108 649  1 -130 747
24 8 -4  1 -40 406  2 -58 502  6 -75 600  5 -93 698  1 -110 796
28 8 -4  1 -37 451  2 -52 547  6 -66 644  5 -81 742  1 -96 841  2 -110 940
32 8 -4  1 -37 500  2 -48 595  6 -59 693  5 -71 792  1 -82 891
36 8 -4  2 -40 642  6 -48 740  5 -55 839  1 -63 938  2 -70 1038
40 8 -4  2 -36 692  6 -40 790  5 -43 889  1 -46 988  2 -49 1088  6 -51 1187
4 4 -4  6 5 21
8 4 -4  5 -28 147
12 4 -4  5 -27 192  1 -55 288
16 4 -4  5 -27 237  1 -53 334
20 4 -4  5 -27 282  1 -51 379  2 -76 476
24 4 -4  5 -27 329  1 -50 426  2 -73 523
28 4 -4  1 -48 473  2 -69 571  6 -89 668
32 4 -4  1 -46 521  2 -64 619  6 -81 717
36 4 -4  1 -43 568  2 -57 667  6 -71 766
40 4 -4  1 -40 616  2 -51 715  6 -63 814  5 -74 913
4 0 -4  6 0 37
8 0 -4  6 0 82
12 0 -4  6 0 127
16 0 -4  6 0 172
20 0 -4  6 0 217
24 0 -4  6 0 262
28 0 -4  6 0 307
32 0 -4  6 0 352
36 0 -4  6 0 397  5 -28 499
40 0 -4  6 0 442  5 -28 557  1 -63 651
4 14 -4  1 -31 132  2 -51 221  6 -74 314  5 -97 409  1 -121 505  2 -145 602  6 -168 699
8 14 -4  1 -30 175  2 -49 264  6 -68 357  5 -89 453  1 -110 549  2 -130 647  6 -151 744  5 -172 842
12 14 -4  1 -30 220  2 -47 307  6 -65 399  5 -82 494  1 -100 591  2 -118 689  6 -136 787  5 -154 885
16 14 -4  6 -60 453  5 -76 549  1 -92 647  2 -107 745  6 -123 844  5 -139 942
20 14 -4  6 -58 505  5 -74 601  1 -91 698  2 -109 796  6 -126 894  5 -144 993
24 14 -4  6 -59 560  5 -75 657  1 -94 755  2 -113 853  6 -132 951  5 -151 1049
28 14 -4  5 -81 707  1 -100 802  2 -121 898  6 -141 996  5 -162 1093  1 -182 1191
32 14 -4  5 -80 763  1 -96 861  2 -111 959  6 -126 1058  5 -141 1156
36 14 -4  1 -96 912  2 -109 1009  6 -122 1107  5 -135 1205  1 -148 1304  2 -160 1403
40 14 -4  2 -108 1068  6 -121 1166  5 -135 1264  1 -149 1363  2 -163 1462
4 20 -4  6 -86 305  5 -123 396  1 -160 488  2 -199 579  6 -238 671  5 -277 763
8 20 -4  5 -110 447  1 -144 538  2 -178 631  6 -212 725  5 -247 818  1 -281 912
12 20 -4  5 -99 494  1 -130 588  2 -161 682  6 -192 777  5 -222 872
16 20 -4  1 -129 632  2 -159 726  6 -189 821  5 -219 916  1 -249 1011
20 20 -4  1 -121 669  2 -155 760  6 -189 852  5 -224 945  1 -260 1038  2 -295 1131
24 20 -4  2 -137 819  6 -172 912  5 -206 1005  1 -240 1099
28 20 -4  5 -51 698  1 -56 796  2 -61 894  6 -65 993  5 -69 1092  1 -72 1192
32 20 -4  1 -66 859  2 -74 958  6 -82 1057  5 -91 1156  1 -100 1255  2 -109 1355
36 20 -4  2 -87 1008  6 -96 1104  5 -106 1203  1 -116 1302  2 -126 1401  6 -136 1500
40 20 -4  6 -98 1157  5 -103 1255  1 -108 1353  2 -112 1452  6 -117 1552  5 -122 1652
4 -14 -4  1 43 -62  5 77 -154  6 111 -246  2 146 -340  1 181 -433  5 216 -527
8 -14 -4  1 45 -17  5 81 -108  6 116 -201  2 152 -294  1 188 -387
12 -14 -4  1 47 29  5 84 -62  6 121 -155  2 158 -247  1 196 -340
16 -14 -4  1 50 75  5 88 -16  6 127 -107  2 165 -199  1 204 -292
20 -14 -4  1 52 123  5 93 32  6 134 -59  2 175 -150
24 -14 -4  1 55 171  5 98 81  6 141 -9  2 184 -99
28 -14 -4  1 57 221  5 102 132  6 147 43
32 -14 -4  1 55 280  5 102 192  6 148 103
36 -14 -4  1 54 339  5 102 252
40 -14 -4  1 54 404  5 103 316
4 8 10  1 103 123  2 180 187  6 257 250  5 334 314
8 8 10  1 95 168  2 174 228
12 8 10  1 92 217  2 169 280  6 246 343
16 8 10  1 88 266  2 160 335  6 232 404  5 304 473
20 8 10  2 151 391  6 219 465  5 286 538
24 8 10  2 142 447  6 204 524  5 266 602  1 328 681
28 8 10  2 134 502  6 192 583  5 249 664  1 307 745
32 8 10  2 123 556  6 176 639  5 229 723  1 282 807  2 335 891
36 8 10  2 117 609  6 172 692  5 226 775  1 281 858  2 336 941
40 8 10  2 111 660  6 161 744  5 213 829  1 264 914  2 316 1000  6 367 1085
4 4 10  6 -41 19
8 4 10  6 -58 65
12 4 10  6 -60 111
16 4 10  6 -63 159
20 4 10  5 40 238  1 127 287
24 4 10  5 38 285  1 124 337
28 4 10  5 36 334  1 120 389
32 4 10  1 115 442  2 197 500
36 4 10  1 110 496  2 189 557
40 4 10  1 105 552  2 181 616  6 257 681
4 0 10  6 0 37
8 0 10  6 0 82
12 0 10  6 0 127
16 0 10  6 0 172
20 0 10  6 0 217
24 0 10  6 0 262
28 0 10  6 0 307
32 0 10  6 0 352
36 0 10  6 0 397
40 0 10  6 0 442
4 14 10  2 113 201  6 168 280  5 223 361  1 279 443  2 336 526  6 392 608
8 14 10  2 108 247  6 162 326  5 218 407  1 275 488  2 332 570  6 389 652
12 14 10  2 100 293  6 154 372  5 211 452  1 268 533  2 326 615  6 383 696
16 14 10  2 91 339  6 151 415  5 214 491  1 278 567  2 342 643  6 406 719
20 14 10  2 83 380  6 146 450  5 212 521  1 279 593  2 347 666  6 415 738  5 483 811
24 14 10  6 139 494  5 214 558  1 289 623  2 365 688  6 440 753
28 14 10  6 136 543  5 212 604  1 290 665  2 368 727  6 446 789  5 525 850
32 14 10  6 130 593  5 203 655  1 279 716  2 356 779  6 433 841  5 510 904  1 588 967
36 14 10  5 196 715  1 270 778  2 345 843  6 421 908  5 496 973  1 572 1038
40 14 10  5 189 774  1 260 841  2 331 908  6 402 977  5 474 1045  1 546 1114  2 618 1184
4 20 10  5 123 385  1 176 468  2 229 553  6 282 637  5 335 722
8 20 10  5 106 435  1 153 520  2 200 606  6 248 693  5 296 780  1 344 867
12 20 10  5 92 480  1 140 567  2 188 653  6 236 740  5 285 827  1 334 914
16 20 10  5 76 519  1 125 604  2 176 688  6 228 773  5 280 858  1 332 943
20 20 10  5 60 561  1 108 645  2 163 726  6 219 808  5 276 891  1 332 973
24 20 10  5 68 587  1 146 647  2 224 708  6 303 769  5 382 830
28 20 10  1 134 714  2 215 772  6 295 830  5 376 888  1 457 947
32 20 10  1 130 787  2 200 848  6 275 913  5 349 979  1 423 1045  2 498 1111
36 20 10  2 186 918  6 256 986  5 327 1052  1 399 1120  2 471 1189  6 544 1257  5 616 1326
40 20 10  6 236 1062  5 300 1134  1 364 1208  2 428 1284  6 492 1360  5 557 1436
4 -14 10  5 -155 -111  6 -224 -182  2 -293 -254  1 -362 -326
8 -14 10  5 -161 -62  6 -232 -131  2 -304 -200  1 -376 -269
12 -14 10  1 -92 56  5 -167 -11  6 -241 -78  2 -315 -144  1 -390 -210
16 -14 10  1 -95 104  5 -172 41  6 -249 -23  2 -326 -86
20 -14 10  1 -98 153  5 -177 93  6 -256 33  2 -336 -27
24 -14 10  1 -101 203  5 -183 146  6 -266 90  2 -349 34
28 -14 10  1 -103 253  5 -188 200  6 -272 147
32 -14 10  1 -104 306  5 -190 255  6 -276 204
36 -14 10  1 -101 372  5 -186 321  6 -272 270
40 -14 10  1 -98 439  5 -184 387
4 8 -10  1 -104 123  2 -181 187  6 -258 250  5 -335 314
8 8 -10  1 -96 168  2 -175 228
12 8 -10  1 -93 217  2 -170 280  6 -247 343
16 8 -10  1 -89 266  2 -161 335  6 -233 404  5 -305 473
20 8 -10  2 -152 391  6 -220 465  5 -287 538
24 8 -10  2 -143 447  6 -205 524  5 -267 602  1 -329 681
28 8 -10  2 -135 502  6 -193 583  5 -250 664  1 -308 745
32 8 -10  2 -124 556  6 -177 639  5 -230 723  1 -283 807  2 -336 891
36 8 -10  2 -118 609  6 -173 692  5 -227 775  1 -282 858  2 -337 941
40 8 -10  2 -112 660  6 -162 744  5 -214 829  1 -265 914  2 -317 1000  6 -368 1085
4 4 -10  6 40 19
8 4 -10  6 57 65
12 4 -10  6 59 111
16 4 -10  6 62 159
20 4 -10  5 -41 238  1 -128 287
24 4 -10  5 -39 285  1 -125 337
28 4 -10  5 -37 334  1 -121 389
32 4 -10  1 -116 442  2 -198 500
36 4 -10  1 -111 496  2 -190 557
40 4 -10  1 -106 552  2 -182 616  6 -258 681
4 0 -10  6 0 37
8 0 -10  6 0 82
12 0 -10  6 0 127
16 0 -10  6 0 172
20 0 -10  6 0 217
24 0 -10  6 0 262
28 0 -10  6 0 307
32 0 -10  6 0 352
36 0 -10  6 0 397
40 0 -10  6 0 442
4 14 -10  2 -114 201  6 -169 280  5 -224 361  1 -280 443  2 -337 526  6 -393 608
8 14 -10  2 -109 247  6 -163 326  5 -219 407  1 -276 488  2 -333 570  6 -390 652
12 14 -10  2 -101 293  6 -155 372  5 -212 452  1 -269 533  2 -327 615  6 -384 696
16 14 -10  2 -92 339  6 -152 415  5 -215 491  1 -279 567  2 -343 643  6 -407 719
20 14 -10  2 -84 380  6 -147 450  5 -213 521  1 -280 593  2 -348 666  6 -416 738  5 -484 811
24 14 -10  6 -140 494  5 -215 558  1 -290 623  2 -366 688  6 -441 753
28 14 -10  6 -137 543  5 -213 604  1 -291 665  2 -369 727  6 -447 789  5 -526 850
32 14 -10  6 -131 593  5 -204 655  1 -280 716  2 -357 779  6 -434 841  5 -511 904  1 -589 967
36 14 -10  5 -197 715  1 -271 778  2 -346 843  6 -422 908  5 -497 973  1 -573 1038
40 14 -10  5 -190 774  1 -261 841  2 -332 908  6 -403 977  5 -475 1045  1 -547 1114  2 -619 1184
4 20 -10  5 -124 385  1 -177 468  2 -230 553  6 -283 637  5 -336 722
8 20 -10  5 -107 435  1 -154 520  2 -201 606  6 -249 693  5 -297 780  1 -345 867
12 20 -10  5 -93 480  1 -141 567  2 -189 653  6 -237 740  5 -286 827  1 -335 914
16 20 -10  5 -77 519  1 -126 604  2 -177 688  6 -229 773  5 -281 858  1 -333 943
20 20 -10  5 -61 561  1 -109 645  2 -164 726  6 -220 808  5 -277 891  1 -333 973
24 20 -10  5 -69 587  1 -147 647  2 -225 708  6 -304 769  5 -383 830
28 20 -10  1 -135 714  2 -216 772  6 -296 830  5 -377 888  1 -458 947
32 20 -10  1 -131 787  2 -201 848  6 -276 913  5 -350 979  1 -424 1045  2 -499 1111
36 20 -10  2 -187 918  6 -257 986  5 -328 1052  1 -400 1120  2 -472 1189  6 -545 1257  5 -617 1326
40 20 -10  6 -237 1062  5 -301 1134  1 -365 1208  2 -429 1284  6 -493 1360  5 -558 1436
4 -14 -10  5 154 -111  6 223 -182  2 292 -254  1 361 -326
8 -14 -10  5 160 -62  6 231 -131  2 303 -200  1 375 -269
12 -14 -10  1 91 56  5 166 -11  6 240 -78  2 314 -144  1 389 -210
16 -14 -10  1 94 104  5 171 41  6 248 -23  2 325 -86
20 -14 -10  1 97 153  5 176 93  6 255 33  2 335 -27
24 -14 -10  1 100 203  5 182 146  6 265 90  2 348 34
28 -14 -10  1 102 253  5 187 200  6 271 147
32 -14 -10  1 103 306  5 189 255  6 275 204
36 -14 -10  1 100 372  5 185 321  6 271 270
40 -14 -10  1 97 439  5 183 387
4 8 17  2 -31 196  3 -59 292  5 -86 388  4 -113 484
8 8 17  2 -33 238  3 -62 333  5 -90 429  4 -119 525
12 8 17  2 -36 281  3 -65 376  5 -94 471  4 -123 566  2 -153 662
16 8 17  2 -40 325  3 -68 420  5 -97 515  4 -125 611  2 -153 707
20 8 17  2 -43 367  3 -65 464  5 -88 561  4 -110 659
24 8 17  2 -37 406  3 -42 505  5 -47 605
28 8 17  2 -38 456  3 -43 555  5 -48 655  4 -53 755
32 8 17  2 -37 505  3 -39 604  5 -41 704  4 -43 804  2 -45 903
36 8 17  2 -36 553  3 -36 651  5 -35 750  4 -34 850  2 -34 949
40 8 17  2 -37 598  3 -45 696  5 -52 795  4 -59 894  2 -66 994
4 4 17  6 -114 97
8 4 17  6 -129 152
12 4 17  6 -156 211
16 4 17  6 -185 270
20 4 17  6 -213 334
24 4 17  6 -233 387
28 4 17  6 -214 445
32 4 17  6 -215 529
36 4 17  6 -247 606
40 4 17  6 -261 696
4 0 17  6 0 37
8 0 17  6 0 82
12 0 17  6 0 127
16 0 17  6 0 172
20 0 17  6 0 217
24 0 17  6 0 262
28 0 17  6 0 307
32 0 17  6 0 352
36 0 17  6 0 397
40 0 17  6 0 442
4 14 17  4 139 407
8 14 17  4 119 470
12 14 17  4 101 528
16 14 17  4 87 585
20 14 17  4 73 646
24 14 17  4 59 707
28 14 17  4 43 770
32 14 17  4 29 823
36 14 17  4 18 885
40 14 17  4 5 948
4 20 17  4 -348 494
8 20 17  5 -68 439  1 -96 535  2 -123 630  6 -151 726  5 -179 822
12 20 17  1 -29 570  2 -18 668  6 -7 767  5 4 866  1 14 966
16 20 17  1 3 581  2 57 665  6 111 748  5 165 832
20 20 17  1 2 634  2 61 711  6 121 790  5 181 869  1 241 949  2 302 1029
24 20 17  2 51 760  6 122 829  5 193 898  1 265 968
28 20 17  2 28 833  6 96 905  5 164 976  1 233 1048  2 302 1121
32 20 17  6 80 971  5 147 1041  1 216 1112  2 285 1183  6 355 1255  5 424 1327
36 20 17  6 67 1038  5 135 1106  1 205 1174  2 275 1243  6 346 1313  5 417 1383  1 488 1454
40 20 17  5 118 1174  1 187 1245  2 256 1315  6 326 1386  5 396 1456  1 467 1527
4 -14 17  5 -209 -16  6 -307 -35  2 -405 -54  1 -503 -73
8 -14 17  5 -212 40  6 -310 26  2 -409 12  1 -508 -2
12 -14 17  5 -213 97  6 -313 88  2 -412 80
16 -14 17  5 -214 152  6 -313 149  2 -413 146
20 -14 17  5 -213 207  6 -313 208  2 -413 210
24 -14 17  1 -114 257  5 -214 263  6 -314 269
28 -14 17  1 -113 307  5 -213 318  6 -312 330
32 -14 17  1 -114 359  5 -213 374  6 -312 390
36 -14 17  1 -112 421  5 -211 437  6 -310 453
40 -14 17  1 -110 493  5 -209 507  6 -308 520
4 8 -17  2 30 196  4 58 292  5 85 388  3 112 484
8 8 -17  2 32 238  4 61 333  5 89 429  3 118 525
12 8 -17  2 35 281  4 64 376  5 93 471  3 122 566  2 152 662
16 8 -17  2 39 325  4 67 420  5 96 515  3 124 611  2 152 707
20 8 -17  2 42 367  4 64 464  5 87 561  3 109 659
24 8 -17  2 36 406  4 41 505  5 46 605
28 8 -17  2 37 456  4 42 555  5 47 655  3 52 755
32 8 -17  2 36 505  4 38 604  5 40 704  3 42 804  2 44 903
36 8 -17  2 35 553  4 35 651  5 34 750  3 33 850  2 33 949
40 8 -17  2 36 598  4 44 696  5 51 795  3 58 894  2 65 994
4 4 -17  6 113 97
8 4 -17  6 128 152
12 4 -17  6 155 211
16 4 -17  6 184 270
20 4 -17  6 212 334
24 4 -17  6 232 387
28 4 -17  6 213 445
32 4 -17  6 214 529
36 4 -17  6 246 606
40 4 -17  6 260 696
4 0 -17  6 0 37
8 0 -17  6 0 82
12 0 -17  6 0 127
16 0 -17  6 0 172
20 0 -17  6 0 217
24 0 -17  6 0 262
28 0 -17  6 0 307
32 0 -17  6 0 352
36 0 -17  6 0 397
40 0 -17  6 0 442
4 14 -17  3 -140 407
8 14 -17  3 -120 470
12 14 -17  3 -102 528
16 14 -17  3 -88 585
20 14 -17  3 -74 646
24 14 -17  3 -60 707
28 14 -17  3 -44 770
32 14 -17  3 -30 823
36 14 -17  3 -19 885
40 14 -17  3 -6 948
4 20 -17  3 347 494
8 20 -17  5 67 439  1 95 535  2 122 630  6 150 726  5 178 822
12 20 -17  1 28 570  2 17 668  6 6 767  5 -5 866  1 -15 966
16 20 -17  1 -4 581  2 -58 665  6 -112 748  5 -166 832
20 20 -17  1 -3 634  2 -62 711  6 -122 790  5 -182 869  1 -242 949  2 -303 1029
24 20 -17  2 -52 760  6 -123 829  5 -194 898  1 -266 968
28 20 -17  2 -29 833  6 -97 905  5 -165 976  1 -234 1048  2 -303 1121
32 20 -17  6 -81 971  5 -148 1041  1 -217 1112  2 -286 1183  6 -356 1255  5 -425 1327
36 20 -17  6 -68 1038  5 -136 1106  1 -206 1174  2 -276 1243  6 -347 1313  5 -418 1383  1 -489 1454
40 20 -17  5 -119 1174  1 -188 1245  2 -257 1315  6 -327 1386  5 -397 1456  1 -468 1527
4 -14 -17  5 208 -16  6 306 -35  2 404 -54  1 502 -73
8 -14 -17  5 211 40  6 309 26  2 408 12  1 507 -2
12 -14 -17  5 212 97  6 312 88  2 411 80
16 -14 -17  5 213 152  6 312 149  2 412 146
20 -14 -17  5 212 207  6 312 208  2 412 210
24 -14 -17  1 113 257  5 213 263  6 313 269
28 -14 -17  1 112 307  5 212 318  6 311 330
32 -14 -17  1 113 359  5 212 374  6 311 390
36 -14 -17  1 111 421  5 210 437  6 309 453
40 -14 -17  1 109 493  5 208 507  6 307 520
14 14 5  1 32 244  6 87 422  5 118 516  1 150 610  2 182 704  6 214 799
14 14 -5  1 -33 244  6 -88 422  5 -119 516  1 -151 610  2 -183 704  6 -215 799
