32 33 34 35 36 37 38 39 40 41 42 43 44 45 46 47 48 49 50 51 52 53 54 55 56 57 58 59 60 61 62 63 64 65 66 67 68 69 70 71 72 73 74 75 76 77 78 79 80 81 82 83 84 85 86 87 88 89 90 91 92 93 94 95 96 97 98 99 100 101 102 103 104 105 106 107 108 109 110 111 112 113 114 115 116 117 118 119 120 121 122 123 124 125 126 161 162 163 164 165 166 167 168 169 170 171 172 173 174 175 176 177 178 179 180 181 182 183 184 185 186 187 188 189 190 191 192 193 194 195 196 197 198 199 200 201 202 203 204 205 206 207 208 209 210 211 212 213 214 215 216 217 218 219 220 221 222 223 224 225 226 227 228 229 230 231 232 233 234 235 236 237 238 239 240 241 242 243 244 245 246 247 248 249 250 251 252 253 254 255 256 257 258 259 260 261 262 263 264 265 266 267 268 269 270 271 272 273 274 275 276 277 278 279 280 281 282 283 284 285 286 287 288 289 290 291 292 293 294 295 296 297 298 299 300 301 302 303 304 305 306 307 308 309 310 311 312 313 314 315 316 317 318 319 320 321 322 323 324 325 326 327 328 329 330 331 332 333 334 335 336 337 338 339 340 341 342 343 344 345 346 347 348 349 350 351 352 353 354 355 356 357 358 359 360 361 362 363 364 365 366 367 368 369 370 371 372 373 374 375 376 377 378 379 380 381 382 383 416 417 431 432 700 768 769 770 771 772 774 776 777 795 803 894 900 901 902 903 904 905 906 907 908 909 910 911 912 913 914 915 916 917 918 919 920 921 922 923 924 925 926 927 928 929 930 931 932 933 934 935 936 937 938 939 940 941 942 943 944 945 946 947 948 949 950 951 952 953 954 955 956 957 958 959 960 961 962 963 964 965 966 967 968 969 970 971 972 973 974 1024 1025 1026 1027 1028 1029 1030 1031 1032 1033 1034 1035 1036 1037 1038 1039 1040 1041 1042 1043 1044 1045 1046 1047 1048 1049 1050 1051 1052 1053 1054 1055 1056 1057 1058 1059 1060 1061 1062 1063 1064 1065 1066 1067 1068 1069 1070 1071 1072 1073 1074 1075 1076 1077 1078 1079 1080 1081 1082 1083 1084 1085 1086 1087 1088 1089 1090 1091 1092 1093 1094 1095 1096 1097 1098 1099 1100 1101 1102 1103 1104 1105 1106 1107 1108 1109 1110 1111 1112 1113 1114 1115 1116 1117 1118 1119 1162 1163 1164 1165 1166 1167 1168 1169 1170 1171 1172 1173 1174 1175 1176 1177 1178 1179 1180 1181 1182 1183 1184 1185 1186 1187 1188 1189 1190 1191 1192 1193 1194 1195 1196 1197 1198 1199 1200 1201 1202 1203 1204 1205 1206 1207 1208 1209 1210 1211 1212 1213 1214 1215 1216 1217 1218 1219 1220 1221 1222 1223 1224 1225 1226 1227 1228 1229 1230 1231 1232 1233 1234 1235 1236 1237 1238 1239 1240 1241 1242 1243 1244 1245 1246 1247 1248 1249 1250 1251 1252 1253 1254 1255 1256 1257 1258 1259 1260 1261 1262 1263 1264 1265 1266 1267 1268 1269 1270 1271 1272 1273 1274 1275 1276 1277 1278 1279 1280 1281 1282 1283 1284 1285 1286 1287 1288 1289 1290 1291 1292 1293 1294 1295 1296 1297 1298 1299 1300 1301 1302 1303 1304 1305 1306 1307 1308 1309 1310 1311 1312 1313 1314 1315 1316 1317 7840 7841 7842 7843 7844 7845 7846 7847 7848 7849 7850 7851 7852 7853 7854 7855 7856 7857 7858 7859 7860 7861 7862 7863 7864 7865 7866 7867 7868 7869 7870 7871 7872 7873 7874 7875 7876 7877 7878 7879 7880 7881 7882 7883 7884 7885 7886 7887 7888 7889 7890 7891 7892 7893 7894 7895 7896 7897 7898 7899 7900 7901 7902 7903 7904 7905 7906 7907 7908 7909 7910 7911 7912 7913 7914 7915 7916 7917 7918 7919 7920 7921 7922 7923 7924 7925 7926 7927 7928 7929 8211 8212 8216 8217 8220 8221 8222 8226 8230 8363 8364 8372 8381 8470
250 333 408 500 500 833 778 180 333 333 500 564 250 333 250 278 500 500 500 500 500 500 500 500 500 500 278 278 564 564 564 444 921 722 667 667 722 611 556 722 722 333 389 722 611 889 722 722 556 722 667 556 611 722 722 944 722 722 611 333 278 333 469 500 333 444 500 444 500 444 333 500 500 278 278 500 278 778 500 500 500 500 333 389 278 500 500 722 500 500 444 480 200 480 541 333 500 500 500 500 200 500 333 760 276 500 564 333 760 500 400 549 300 300 333 576 453 250 333 300 310 500 750 750 750 444 722 722 722 722 722 722 889 667 611 611 611 611 333 333 333 333 722 722 722 722 722 722 722 564 722 722 722 722 722 722 556 500 444 444 444 444 444 444 667 444 444 444 444 444 278 278 278 278 500 500 500 500 500 500 500 549 500 500 500 500 500 500 500 500 722 444 722 444 722 444 667 444 667 444 667 444 667 444 722 646 722 500 611 444 611 444 611 444 611 444 611 444 722 500 722 500 722 500 722 500 722 500 722 500 333 278 333 278 333 278 333 278 333 278 708 552 389 278 722 500 500 611 278 611 278 611 406 611 344 611 278 722 500 722 500 722 500 604 702 495 722 500 722 500 722 500 889 722 667 333 667 333 667 333 556 389 556 389 556 389 556 389 611 278 611 427 611 278 722 500 722 500 722 500 722 500 722 500 722 500 944 722 722 500 722 611 444 611 444 611 444 278 -1 -1 -1 -1 -1 -1 -1 -1 -1 -1 -1 -1 -1 -1 -1 278 333 333 722 278 694 808 411 -1 722 -1 816 743 269 722 667 578 643 611 611 722 722 333 722 725 889 722 643 722 722 556 -1 582 611 722 731 722 738 743 333 722 524 420 523 269 495 524 509 442 471 420 414 523 479 269 504 485 536 452 446 500 505 499 396 539 402 495 577 444 626 658 269 495 500 495 658 611 611 752 578 660 556 333 333 389 872 872 741 667 722 708 722 722 574 667 578 682 611 896 501 722 722 667 678 889 722 722 722 556 667 611 708 790 722 722 650 1009 1009 706 872 574 660 1028 667 444 509 472 410 509 444 691 395 535 535 486 499 633 535 500 535 500 444 437 500 648 500 535 503 770 770 517 672 456 429 747 460 444 444 483 410 429 389 278 278 278 727 723 500 486 535 500 535 -1 -1 -1 -1 -1 -1 450 351 -1 -1 -1 -1 -1 -1 -1 -1 -1 -1 -1 -1 -1 -1 -1 -1 -1 -1 -1 -1 -1 -1 -1 -1 -1 -1 -1 -1 -1 -1 -1 -1 -1 -1 -1 -1 -1 -1 -1 -1 -1 -1 -1 -1 -1 -1 -1 -1 -1 -1 -1 -1 -1 -1 -1 -1 -1 -1 -1 -1 -1 -1 -1 -1 -1 -1 -1 -1 -1 -1 -1 -1 -1 -1 -1 -1 -1 -1 -1 -1 -1 -1 -1 -1 -1 -1 -1 -1 -1 -1 -1 -1 -1 -1 -1 -1 -1 -1 -1 -1 -1 -1 -1 -1 -1 -1 -1 -1 -1 -1 -1 -1 -1 -1 -1 -1 -1 -1 -1 -1 -1 -1 -1 -1 -1 -1 -1 -1 -1 -1 -1 -1 -1 -1 -1 -1 -1 -1 -1 -1 -1 -1 -1 -1 -1 -1 -1 -1 -1 -1 -1 -1 -1 -1 -1 -1 -1 -1 -1 -1 -1 -1 -1 -1 -1 -1 -1 -1 -1 -1 -1 -1 -1 -1 -1 -1 -1 -1 -1 -1 -1 -1 -1 -1 -1 -1 -1 -1 -1 -1 -1 -1 -1 -1 -1 -1 -1 -1 -1 -1 -1 -1 -1 -1 -1 -1 -1 -1 -1 -1 -1 -1 -1 -1 -1 -1 -1 -1 -1 -1 -1 -1 -1 -1 -1 -1 -1 -1 -1 -1 722 500 -1 -1 -1 -1 -1 -1 500 1000 333 333 444 444 444 350 1000 -1 500 -1 -1 954
250 333 420 500 500 833 778 214 333 333 500 675 250 333 250 278 500 500 500 500 500 500 500 500 500 500 333 333 675 675 675 500 920 611 611 667 722 611 611 722 722 333 444 667 556 833 667 722 611 722 611 500 556 722 611 833 611 556 556 389 278 389 422 500 333 500 500 444 500 444 278 500 500 278 278 444 278 722 500 500 500 500 389 389 278 500 444 667 444 444 389 400 275 400 541 389 500 500 500 500 275 500 333 760 276 500 675 333 760 500 400 549 300 300 333 576 523 250 333 300 310 500 750 750 750 500 611 611 611 611 611 611 889 667 611 611 611 611 333 333 333 333 722 667 722 722 722 722 722 675 722 722 722 722 722 556 611 500 500 500 500 500 500 500 667 444 444 444 444 444 278 278 278 278 500 500 500 500 500 500 500 549 500 500 500 500 500 444 500 444 611 500 611 500 611 500 667 444 667 444 667 444 667 444 722 608 722 500 611 444 611 444 611 444 611 444 611 444 722 500 722 500 722 500 722 500 722 500 722 500 333 278 333 278 333 278 333 278 333 278 750 500 444 278 667 444 444 556 278 556 278 556 364 556 323 556 278 667 500 667 500 667 500 577 696 482 722 500 722 500 722 500 944 667 611 389 611 389 611 389 500 389 500 389 500 389 500 389 556 278 556 364 556 278 722 500 722 500 722 500 722 500 722 500 722 500 833 667 556 444 556 556 389 556 389 556 389 278 -1 -1 -1 -1 -1 -1 -1 -1 -1 -1 -1 -1 -1 -1 -1 333 333 333 611 333 679 792 402 -1 722 -1 660 726 278 611 611 569 587 611 556 722 722 333 667 604 833 667 639 722 722 611 -1 594 556 556 761 611 703 723 333 556 525 394 496 278 459 525 498 394 465 394 405 496 491 278 480 433 502 444 428 500 501 480 406 493 358 459 553 440 621 706 278 459 500 459 698 611 611 797 569 669 500 333 333 444 927 921 799 664 722 673 722 611 590 611 569 636 611 916 495 722 722 664 677 833 722 722 722 611 667 556 673 804 611 722 689 1043 1043 676 872 590 655 1032 657 500 503 434 390 506 444 930 390 500 500 468 436 638 496 500 500 500 444 722 444 710 444 500 477 755 755 519 677 455 441 705 465 444 444 479 377 436 389 278 278 278 679 712 500 468 578 444 500 -1 -1 -1 -1 -1 -1 440 315 -1 -1 -1 -1 -1 -1 -1 -1 -1 -1 -1 -1 -1 -1 -1 -1 -1 -1 -1 -1 -1 -1 -1 -1 -1 -1 -1 -1 -1 -1 -1 -1 -1 -1 -1 -1 -1 -1 -1 -1 -1 -1 -1 -1 -1 -1 -1 -1 -1 -1 -1 -1 -1 -1 -1 -1 -1 -1 -1 -1 -1 -1 -1 -1 -1 -1 -1 -1 -1 -1 -1 -1 -1 -1 -1 -1 -1 -1 -1 -1 -1 -1 -1 -1 -1 -1 -1 -1 -1 -1 -1 -1 -1 -1 -1 -1 -1 -1 -1 -1 -1 -1 -1 -1 -1 -1 -1 -1 -1 -1 -1 -1 -1 -1 -1 -1 -1 -1 -1 -1 -1 -1 -1 -1 -1 -1 -1 -1 -1 -1 -1 -1 -1 -1 -1 -1 -1 -1 -1 -1 -1 -1 -1 -1 -1 -1 -1 -1 -1 -1 -1 -1 -1 -1 -1 -1 -1 -1 -1 -1 -1 -1 -1 -1 -1 -1 -1 -1 -1 -1 -1 -1 -1 -1 -1 -1 -1 -1 -1 -1 -1 -1 -1 -1 -1 -1 -1 -1 -1 -1 -1 -1 -1 -1 -1 -1 -1 -1 -1 -1 -1 -1 -1 -1 -1 -1 -1 -1 -1 -1 -1 -1 -1 -1 -1 -1 -1 -1 -1 -1 -1 -1 -1 -1 -1 -1 -1 -1 -1 -1 556 444 -1 -1 -1 -1 -1 -1 500 889 333 333 556 556 556 350 889 -1 500 -1 -1 943
250 333 555 500 500 1000 833 278 333 333 500 570 250 333 250 278 500 500 500 500 500 500 500 500 500 500 333 333 570 570 570 500 930 722 667 722 722 667 611 778 778 389 500 778 667 944 722 778 611 778 722 556 667 722 722 1000 722 722 667 333 278 333 581 500 333 500 556 444 556 444 333 500 556 278 333 556 278 833 556 500 556 556 444 389 333 556 500 722 500 500 444 394 220 394 520 333 500 500 500 500 220 500 333 747 300 500 570 333 747 500 400 549 300 300 333 576 540 250 333 300 330 500 750 750 750 500 722 722 722 722 722 722 1000 722 667 667 667 667 389 389 389 389 722 722 778 778 778 778 778 570 778 722 722 722 722 722 611 556 500 500 500 500 500 500 722 444 444 444 444 444 278 278 278 278 500 556 500 500 500 500 500 549 500 556 556 556 556 500 556 500 722 500 722 500 722 500 722 444 722 444 722 444 722 444 722 733 722 556 667 444 667 444 667 444 667 444 667 444 778 500 778 500 778 500 778 500 778 556 778 556 389 278 389 278 389 278 389 278 389 278 823 552 500 333 778 556 556 667 278 667 278 667 469 667 396 667 278 722 556 722 556 722 556 729 769 556 778 500 778 500 778 500 1000 722 722 444 722 444 722 444 556 389 556 389 556 389 556 389 667 333 667 521 667 333 722 556 722 556 722 556 722 556 722 556 722 556 1000 722 722 500 722 667 444 667 444 667 444 278 -1 -1 -1 -1 -1 -1 -1 -1 -1 -1 -1 -1 -1 -1 -1 333 333 333 722 333 799 909 522 -1 778 -1 865 801 310 722 667 636 627 667 667 778 778 389 778 717 944 722 677 778 778 611 -1 654 667 722 829 722 780 801 389 722 558 427 568 310 519 558 527 468 519 427 413 568 522 310 555 491 567 447 446 500 548 535 422 544 461 519 624 462 688 731 310 519 500 519 731 667 667 800 636 678 556 389 389 500 1003 1002 800 725 778 734 778 722 661 667 636 688 667 989 528 778 778 725 745 944 778 778 778 611 722 667 734 859 722 778 734 1098 1098 765 982 661 678 1126 722 500 500 540 454 506 444 725 402 576 576 576 561 681 576 500 576 556 444 491 500 692 500 576 564 844 844 583 781 529 432 764 541 444 444 537 454 432 389 278 278 333 780 797 556 576 576 500 576 -1 -1 -1 -1 -1 -1 520 389 -1 -1 -1 -1 -1 -1 -1 -1 -1 -1 -1 -1 -1 -1 -1 -1 -1 -1 -1 -1 -1 -1 -1 -1 -1 -1 -1 -1 -1 -1 -1 -1 -1 -1 -1 -1 -1 -1 -1 -1 -1 -1 -1 -1 -1 -1 -1 -1 -1 -1 -1 -1 -1 -1 -1 -1 -1 -1 -1 -1 -1 -1 -1 -1 -1 -1 -1 -1 -1 -1 -1 -1 -1 -1 -1 -1 -1 -1 -1 -1 -1 -1 -1 -1 -1 -1 -1 -1 -1 -1 -1 -1 -1 -1 -1 -1 -1 -1 -1 -1 -1 -1 -1 -1 -1 -1 -1 -1 -1 -1 -1 -1 -1 -1 -1 -1 -1 -1 -1 -1 -1 -1 -1 -1 -1 -1 -1 -1 -1 -1 -1 -1 -1 -1 -1 -1 -1 -1 -1 -1 -1 -1 -1 -1 -1 -1 -1 -1 -1 -1 -1 -1 -1 -1 -1 -1 -1 -1 -1 -1 -1 -1 -1 -1 -1 -1 -1 -1 -1 -1 -1 -1 -1 -1 -1 -1 -1 -1 -1 -1 -1 -1 -1 -1 -1 -1 -1 -1 -1 -1 -1 -1 -1 -1 -1 -1 -1 -1 -1 -1 -1 -1 -1 -1 -1 -1 -1 -1 -1 -1 -1 -1 -1 -1 -1 -1 -1 -1 -1 -1 -1 -1 -1 -1 -1 -1 -1 -1 -1 -1 722 500 -1 -1 -1 -1 -1 -1 500 1000 333 333 500 500 500 350 1000 -1 500 -1 -1 1005
250 389 555 500 500 833 778 278 333 333 500 570 250 333 250 278 500 500 500 500 500 500 500 500 500 500 333 333 570 570 570 500 832 667 667 667 722 667 667 722 778 389 500 667 611 889 722 722 611 722 667 556 611 722 667 889 667 611 611 333 278 333 570 500 333 500 500 444 500 444 333 500 556 278 278 500 278 778 556 500 500 500 389 389 278 556 444 667 500 444 389 348 220 348 570 389 500 500 500 500 220 500 333 747 266 500 606 333 747 500 400 549 300 300 333 576 500 250 333 300 300 500 750 750 750 500 667 667 667 667 667 667 944 667 667 667 667 667 389 389 389 389 722 722 722 722 722 722 722 570 722 722 722 722 722 611 611 500 500 500 500 500 500 500 722 444 444 444 444 444 278 278 278 278 500 556 500 500 500 500 500 549 500 556 556 556 556 444 500 444 667 500 667 500 667 500 667 444 667 444 667 444 667 444 722 749 722 500 667 444 667 444 667 444 667 444 667 444 722 500 722 500 722 500 722 500 778 556 778 556 389 278 389 278 389 278 389 278 389 278 823 552 500 278 667 500 500 611 278 611 278 611 521 611 375 611 278 722 556 722 556 722 556 719 784 541 722 500 722 500 722 500 944 722 667 389 667 389 667 389 556 389 556 389 556 389 556 389 611 278 611 531 611 278 722 556 722 556 722 556 722 556 722 556 722 556 889 667 611 444 611 611 389 611 389 611 389 333 -1 -1 -1 -1 -1 -1 -1 -1 -1 -1 -1 -1 -1 -1 -1 333 333 333 667 333 777 895 506 -1 731 -1 750 785 278 667 667 604 627 667 611 778 763 389 667 667 889 722 659 722 778 611 -1 619 611 611 789 667 800 746 389 611 553 410 549 278 490 553 512 416 512 410 441 549 519 278 530 444 556 444 449 500 546 515 446 539 444 490 585 465 668 723 278 490 500 490 723 667 667 818 604 657 556 389 389 500 908 976 811 678 778 696 778 667 635 667 604 683 667 918 509 778 778 678 686 889 778 722 778 611 667 611 696 850 667 778 748 1126 1126 760 969 634 651 1056 689 500 499 447 369 496 444 952 390 556 556 507 513 685 555 500 556 500 444 778 444 716 500 556 525 833 833 527 694 457 415 730 515 444 444 523 393 415 389 278 278 278 659 713 556 507 623 444 556 -1 -1 -1 -1 -1 -1 470 369 -1 -1 -1 -1 -1 -1 -1 -1 -1 -1 -1 -1 -1 -1 -1 -1 -1 -1 -1 -1 -1 -1 -1 -1 -1 -1 -1 -1 -1 -1 -1 -1 -1 -1 -1 -1 -1 -1 -1 -1 -1 -1 -1 -1 -1 -1 -1 -1 -1 -1 -1 -1 -1 -1 -1 -1 -1 -1 -1 -1 -1 -1 -1 -1 -1 -1 -1 -1 -1 -1 -1 -1 -1 -1 -1 -1 -1 -1 -1 -1 -1 -1 -1 -1 -1 -1 -1 -1 -1 -1 -1 -1 -1 -1 -1 -1 -1 -1 -1 -1 -1 -1 -1 -1 -1 -1 -1 -1 -1 -1 -1 -1 -1 -1 -1 -1 -1 -1 -1 -1 -1 -1 -1 -1 -1 -1 -1 -1 -1 -1 -1 -1 -1 -1 -1 -1 -1 -1 -1 -1 -1 -1 -1 -1 -1 -1 -1 -1 -1 -1 -1 -1 -1 -1 -1 -1 -1 -1 -1 -1 -1 -1 -1 -1 -1 -1 -1 -1 -1 -1 -1 -1 -1 -1 -1 -1 -1 -1 -1 -1 -1 -1 -1 -1 -1 -1 -1 -1 -1 -1 -1 -1 -1 -1 -1 -1 -1 -1 -1 -1 -1 -1 -1 -1 -1 -1 -1 -1 -1 -1 -1 -1 -1 -1 -1 -1 -1 -1 -1 -1 -1 -1 -1 -1 -1 -1 -1 -1 -1 -1 611 444 -1 -1 -1 -1 -1 -1 500 1000 333 333 500 500 500 350 1000 -1 500 -1 -1 915
278 278 355 556 556 889 667 191 333 333 389 584 278 333 278 278 556 556 556 556 556 556 556 556 556 556 278 278 584 584 584 556 1015 667 667 722 722 667 611 778 722 278 500 667 556 833 722 778 667 778 722 667 611 722 667 944 667 667 611 278 278 278 469 556 333 556 556 500 556 556 278 556 556 222 222 500 222 833 556 556 556 556 333 500 278 556 500 722 500 500 500 334 260 334 584 333 556 556 556 556 260 556 333 737 370 556 584 333 737 552 400 549 333 333 333 576 537 278 333 333 365 556 834 834 834 611 667 667 667 667 667 667 1000 722 667 667 667 667 278 278 278 278 722 722 778 778 778 778 778 584 778 722 722 722 722 667 667 611 556 556 556 556 556 556 889 500 556 556 556 556 278 278 278 278 556 556 556 556 556 556 556 549 611 556 556 556 556 500 556 500 667 556 667 556 667 556 722 500 722 500 722 500 722 500 722 615 722 556 667 556 667 556 667 556 667 556 667 556 778 556 778 556 778 556 778 556 722 556 722 556 278 278 278 278 278 278 278 222 278 278 735 444 500 222 667 500 500 556 222 556 222 556 292 556 334 556 222 722 556 722 556 722 556 604 723 556 778 556 778 556 778 556 1000 944 722 333 722 333 722 333 667 500 667 500 667 500 667 500 611 278 611 375 611 278 722 556 722 556 722 556 722 556 722 556 722 556 944 722 667 500 667 611 500 611 500 611 500 222 -1 -1 -1 -1 -1 -1 -1 -1 -1 -1 -1 -1 -1 -1 -1 278 333 333 667 278 784 838 384 -1 774 -1 855 752 222 667 667 551 668 667 611 722 778 278 667 668 833 722 650 778 722 667 -1 618 611 667 798 667 835 748 278 667 578 446 556 222 547 578 575 500 557 446 441 556 556 222 500 500 576 500 448 556 690 569 482 617 395 547 648 525 713 781 222 547 556 547 781 667 667 865 542 719 667 278 278 500 1057 1010 854 583 722 635 719 667 656 667 542 677 667 923 604 719 719 583 656 833 722 778 719 667 722 611 635 760 667 740 667 917 938 792 885 656 719 1010 722 556 573 531 365 583 556 669 458 559 559 438 583 688 552 556 542 556 500 458 500 823 500 573 521 802 823 625 719 521 510 750 542 556 556 556 365 510 500 222 278 222 906 812 556 438 559 500 552 -1 -1 -1 -1 -1 -1 489 411 -1 -1 -1 -1 -1 -1 -1 -1 -1 -1 -1 -1 -1 -1 -1 -1 -1 -1 -1 -1 -1 -1 -1 -1 -1 -1 -1 -1 -1 -1 -1 -1 -1 -1 -1 -1 -1 -1 -1 -1 -1 -1 -1 -1 -1 -1 -1 -1 -1 -1 -1 -1 -1 -1 -1 -1 -1 -1 -1 -1 -1 -1 -1 -1 -1 -1 -1 -1 -1 -1 -1 -1 -1 -1 -1 -1 -1 -1 -1 -1 -1 -1 -1 -1 -1 -1 -1 -1 -1 -1 -1 -1 -1 -1 -1 -1 -1 -1 -1 -1 -1 -1 -1 -1 -1 -1 -1 -1 -1 -1 -1 -1 -1 -1 -1 -1 -1 -1 -1 -1 -1 -1 -1 -1 -1 -1 -1 -1 -1 -1 -1 -1 -1 -1 -1 -1 -1 -1 -1 -1 -1 -1 -1 -1 -1 -1 -1 -1 -1 -1 -1 -1 -1 -1 -1 -1 -1 -1 -1 -1 -1 -1 -1 -1 -1 -1 -1 -1 -1 -1 -1 -1 -1 -1 -1 -1 -1 -1 -1 -1 -1 -1 -1 -1 -1 -1 -1 -1 -1 -1 -1 -1 -1 -1 -1 -1 -1 -1 -1 -1 -1 -1 -1 -1 -1 -1 -1 -1 -1 -1 -1 -1 -1 -1 -1 -1 -1 -1 -1 -1 -1 -1 -1 -1 -1 -1 -1 -1 -1 -1 667 500 -1 -1 -1 -1 -1 -1 556 1000 222 222 333 333 333 350 1000 -1 556 -1 -1 1073
278 333 474 556 556 889 722 238 333 333 389 584 278 333 278 278 556 556 556 556 556 556 556 556 556 556 333 333 584 584 584 611 975 722 722 722 722 667 611 778 722 278 556 722 611 833 722 778 667 778 722 667 611 722 667 944 667 667 611 333 278 333 584 556 333 556 611 556 611 556 333 611 611 278 278 556 278 889 611 611 611 611 389 556 333 611 556 778 556 556 500 389 280 389 584 333 556 556 556 556 280 556 333 737 370 556 584 333 737 552 400 549 333 333 333 576 556 278 333 333 365 556 834 834 834 611 722 722 722 722 722 722 1000 722 667 667 667 667 278 278 278 278 722 722 778 778 778 778 778 584 778 722 722 722 722 667 667 611 556 556 556 556 556 556 889 556 556 556 556 556 278 278 278 278 611 611 611 611 611 611 611 549 611 611 611 611 611 556 611 556 722 556 722 556 722 556 722 556 722 556 722 556 722 556 722 719 722 611 667 556 667 556 667 556 667 556 667 556 778 611 778 611 778 611 778 611 722 611 722 611 278 278 278 278 278 278 278 278 278 278 785 556 556 278 722 556 556 611 278 611 278 611 385 611 479 611 278 722 611 722 611 722 611 708 723 611 778 611 778 611 778 611 1000 944 722 389 722 389 722 389 667 556 667 556 667 556 667 556 611 333 611 479 611 333 722 611 722 611 722 611 722 611 722 611 722 611 944 778 667 556 667 611 500 611 500 611 500 278 -1 -1 -1 -1 -1 -1 -1 -1 -1 -1 -1 -1 -1 -1 -1 333 333 465 722 333 853 906 474 -1 825 -1 927 838 278 722 722 601 719 667 611 722 778 278 722 667 833 722 644 778 722 667 -1 600 611 667 821 667 809 802 278 667 615 451 611 278 582 615 610 556 606 475 460 611 541 278 558 556 612 556 445 611 766 619 520 684 446 582 715 576 753 845 278 582 611 582 845 667 669 885 567 711 667 278 276 556 1094 1062 875 610 722 622 719 722 719 722 567 712 667 904 626 719 719 610 702 833 722 778 719 667 722 611 622 854 667 730 703 1005 1019 870 979 719 711 1031 719 556 618 615 417 635 556 709 497 615 615 500 635 740 604 611 604 611 556 490 556 875 556 615 581 833 844 729 854 615 552 854 583 556 556 611 417 552 556 278 281 278 969 906 611 500 615 556 604 -1 -1 -1 -1 -1 -1 487 447 -1 -1 -1 -1 -1 -1 -1 -1 -1 -1 -1 -1 -1 -1 -1 -1 -1 -1 -1 -1 -1 -1 -1 -1 -1 -1 -1 -1 -1 -1 -1 -1 -1 -1 -1 -1 -1 -1 -1 -1 -1 -1 -1 -1 -1 -1 -1 -1 -1 -1 -1 -1 -1 -1 -1 -1 -1 -1 -1 -1 -1 -1 -1 -1 -1 -1 -1 -1 -1 -1 -1 -1 -1 -1 -1 -1 -1 -1 -1 -1 -1 -1 -1 -1 -1 -1 -1 -1 -1 -1 -1 -1 -1 -1 -1 -1 -1 -1 -1 -1 -1 -1 -1 -1 -1 -1 -1 -1 -1 -1 -1 -1 -1 -1 -1 -1 -1 -1 -1 -1 -1 -1 -1 -1 -1 -1 -1 -1 -1 -1 -1 -1 -1 -1 -1 -1 -1 -1 -1 -1 -1 -1 -1 -1 -1 -1 -1 -1 -1 -1 -1 -1 -1 -1 -1 -1 -1 -1 -1 -1 -1 -1 -1 -1 -1 -1 -1 -1 -1 -1 -1 -1 -1 -1 -1 -1 -1 -1 -1 -1 -1 -1 -1 -1 -1 -1 -1 -1 -1 -1 -1 -1 -1 -1 -1 -1 -1 -1 -1 -1 -1 -1 -1 -1 -1 -1 -1 -1 -1 -1 -1 -1 -1 -1 -1 -1 -1 -1 -1 -1 -1 -1 -1 -1 -1 -1 -1 -1 -1 -1 667 556 -1 -1 -1 -1 -1 -1 556 1000 278 278 500 500 500 350 1000 -1 556 -1 -1 1115
278 333 474 556 556 889 722 238 333 333 389 584 278 333 278 278 556 556 556 556 556 556 556 556 556 556 333 333 584 584 584 611 975 722 722 722 722 667 611 778 722 278 556 722 611 833 722 778 667 778 722 667 611 722 667 944 667 667 611 333 278 333 584 556 333 556 611 556 611 556 333 611 611 278 278 556 278 889 611 611 611 611 389 556 333 611 556 778 556 556 500 389 280 389 584 333 556 556 556 556 280 556 333 737 370 556 584 333 737 552 400 549 333 333 333 576 556 278 333 333 365 556 834 834 834 611 722 722 722 722 722 722 1000 722 667 667 667 667 278 278 278 278 722 722 778 778 778 778 778 584 778 722 722 722 722 667 667 611 556 556 556 556 556 556 889 556 556 556 556 556 278 278 278 278 611 611 611 611 611 611 611 549 611 611 611 611 611 556 611 556 722 556 722 556 722 556 722 556 722 556 722 556 722 556 722 740 722 611 667 556 667 556 667 556 667 556 667 556 778 611 778 611 778 611 778 611 722 611 722 611 278 278 278 278 278 278 278 278 278 278 782 556 556 278 722 556 556 611 278 611 278 611 396 611 479 611 278 722 611 722 611 722 611 708 723 611 778 611 778 611 778 611 1000 944 722 389 722 389 722 389 667 556 667 556 667 556 667 556 611 333 611 479 611 333 722 611 722 611 722 611 722 611 722 611 722 611 944 778 667 556 667 611 500 611 500 611 500 278 -1 -1 -1 -1 -1 -1 -1 -1 -1 -1 -1 -1 -1 -1 -1 333 333 333 722 333 854 906 473 -1 844 -1 930 847 278 722 722 610 671 667 611 722 778 278 722 667 833 722 657 778 718 667 -1 590 611 667 822 667 829 781 278 667 620 479 611 278 591 620 621 556 610 479 492 611 558 278 566 556 603 556 450 611 712 605 532 664 409 591 704 578 773 834 278 591 611 591 834 667 667 886 614 719 667 278 278 556 1094 1042 854 622 719 677 719 722 708 722 614 722 667 927 643 719 719 615 687 833 722 778 719 667 722 611 677 781 667 729 708 979 989 854 1000 708 719 1042 729 556 619 604 534 618 556 736 510 611 611 507 622 740 604 611 611 611 556 889 556 885 556 646 583 889 935 707 854 594 552 865 589 556 556 611 469 563 556 278 278 278 969 906 611 507 619 556 611 -1 -1 -1 -1 -1 -1 575 467 -1 -1 -1 -1 -1 -1 -1 -1 -1 -1 -1 -1 -1 -1 -1 -1 -1 -1 -1 -1 -1 -1 -1 -1 -1 -1 -1 -1 -1 -1 -1 -1 -1 -1 -1 -1 -1 -1 -1 -1 -1 -1 -1 -1 -1 -1 -1 -1 -1 -1 -1 -1 -1 -1 -1 -1 -1 -1 -1 -1 -1 -1 -1 -1 -1 -1 -1 -1 -1 -1 -1 -1 -1 -1 -1 -1 -1 -1 -1 -1 -1 -1 -1 -1 -1 -1 -1 -1 -1 -1 -1 -1 -1 -1 -1 -1 -1 -1 -1 -1 -1 -1 -1 -1 -1 -1 -1 -1 -1 -1 -1 -1 -1 -1 -1 -1 -1 -1 -1 -1 -1 -1 -1 -1 -1 -1 -1 -1 -1 -1 -1 -1 -1 -1 -1 -1 -1 -1 -1 -1 -1 -1 -1 -1 -1 -1 -1 -1 -1 -1 -1 -1 -1 -1 -1 -1 -1 -1 -1 -1 -1 -1 -1 -1 -1 -1 -1 -1 -1 -1 -1 -1 -1 -1 -1 -1 -1 -1 -1 -1 -1 -1 -1 -1 -1 -1 -1 -1 -1 -1 -1 -1 -1 -1 -1 -1 -1 -1 -1 -1 -1 -1 -1 -1 -1 -1 -1 -1 -1 -1 -1 -1 -1 -1 -1 -1 -1 -1 -1 -1 -1 -1 -1 -1 -1 -1 -1 -1 -1 -1 667 556 -1 -1 -1 -1 -1 -1 556 1000 278 278 500 500 500 350 1000 -1 556 -1 -1 1146
313 395 469 754 626 855 812 275 426 426 470 754 313 374 313 329 626 626 626 626 626 626 626 626 626 626 332 332 754 754 754 527 900 698 760 716 780 686 639 769 850 421 426 782 633 996 822 784 677 784 748 650 669 785 698 1011 698 642 657 426 329 426 754 450 450 583 629 548 629 572 387 629 654 342 325 624 342 952 654 600 629 629 474 506 416 654 523 774 536 523 511 579 327 579 754 395 626 626 572 626 327 470 450 900 438 562 754 374 900 450 450 754 394 394 450 659 572 313 450 394 450 562 938 938 938 527 698 698 698 698 698 698 931 716 686 686 686 686 421 421 421 421 787 822 784 784 784 784 784 754 784 785 785 785 785 642 681 684 583 583 583 583 583 583 877 548 572 572 572 572 342 342 342 342 600 654 600 600 600 600 600 754 600 654 654 654 654 523 629 523 698 583 698 583 698 583 716 548 716 548 716 548 716 548 780 629 787 629 686 572 686 572 686 572 686 572 686 572 769 629 769 629 769 629 769 629 850 654 850 654 421 342 421 342 421 342 421 342 421 342 848 676 426 325 782 624 624 633 342 633 342 633 342 633 342 639 346 822 654 822 654 822 654 907 785 654 784 600 784 600 784 600 1062 925 748 474 748 474 748 474 650 506 650 506 650 506 650 506 669 416 669 416 669 416 785 654 785 654 785 654 785 654 785 654 785 654 1011 774 642 523 642 657 511 657 511 657 511 387 784 600 785 654 313 0 0 0 0 0 0 0 0 0 0 332 450 450 698 313 852 1006 595 -1 798 -1 857 820 435 698 760 639 698 686 657 850 784 421 782 698 996 822 633 784 850 677 -1 636 669 642 784 698 822 801 421 642 692 547 654 435 624 692 598 594 600 547 533 654 600 435 674 631 659 624 533 600 659 598 548 664 605 624 814 592 847 857 435 624 600 624 857 686 686 811 621 716 650 421 421 426 1081 1135 866 818 850 730 850 733 769 760 621 800 686 1181 649 850 850 818 795 996 850 784 850 677 716 669 730 854 698 870 822 1141 1164 861 1081 743 716 1158 793 583 600 625 551 600 572 909 574 667 667 650 634 782 659 600 659 629 548 558 576 812 536 665 659 967 974 690 902 611 548 923 665 572 572 646 551 548 506 342 342 325 889 913 654 650 667 576 659 861 726 761 606 659 644 630 556 621 551 781 645 1181 909 649 574 852 669 735 611 818 650 937 744 870 665 1050 860 1210 953 856 772 716 548 669 558 642 523 642 523 779 584 919 726 835 665 727 618 819 654 923 729 923 729 421 1181 909 782 624 855 725 850 659 861 726 822 659 1003 839 342 733 583 733 583 931 877 686 572 784 572 784 572 1181 909 649 574 591 511 850 667 850 667 784 600 784 600 784 600 716 548 730 576 730 576 730 576 822 659 621 551 1081 902 599 488 694 580 694 580 686 547 1043 804 1007 828 745 624 1117 915 1160 912 755 574 844 722 649 574 795 634 1123 851 958 881 973 912 738 576 925 770 735 611 1140 953 1146 915 861 726 698 583 698 583 698 583 698 583 698 583 698 583 698 583 698 583 698 583 698 583 698 583 698 583 686 572 686 572 686 572 686 572 686 572 686 572 686 572 686 572 421 342 421 342 784 600 784 600 784 600 784 600 784 600 784 600 784 600 784 600 784 600 784 600 784 600 784 600 785 654 785 654 785 654 785 654 785 654 785 654 785 654 642 523 642 523 642 523 642 523 450 900 313 313 518 518 518 575 900 626 626 788 626 978
313 410 469 754 626 901 785 275 411 411 470 754 342 374 342 329 626 626 626 626 626 626 626 626 626 626 360 360 754 754 754 522 900 696 686 660 747 615 615 738 753 334 334 697 573 896 753 765 659 765 693 648 614 730 696 993 694 651 652 411 329 411 754 450 450 607 644 533 644 610 391 644 641 308 308 598 308 938 641 618 644 644 444 536 430 641 586 831 580 586 523 641 329 641 754 410 626 626 572 626 329 450 450 900 507 581 754 374 900 450 450 754 394 394 450 662 572 342 450 394 507 581 932 932 932 522 696 696 696 696 696 696 976 660 615 615 615 615 334 334 334 334 754 753 765 765 765 765 765 754 765 730 730 730 730 651 664 647 607 607 607 607 607 607 943 533 610 610 610 610 308 308 308 308 618 641 618 618 618 618 618 754 618 641 641 641 641 586 644 586 696 607 696 607 696 607 660 533 660 533 660 533 660 533 747 644 754 644 615 610 615 610 615 610 615 610 615 610 738 644 738 644 738 644 738 644 753 641 876 711 334 308 334 308 334 308 334 308 334 308 669 617 334 308 697 598 598 573 308 573 308 573 431 573 501 578 334 753 641 753 641 753 641 884 753 641 765 618 765 618 765 618 1050 984 693 444 693 444 693 444 648 536 648 536 648 536 648 536 614 430 614 430 614 430 730 641 730 641 730 641 730 641 730 641 730 641 993 831 651 586 651 652 523 652 523 652 523 391 786 618 751 641 342 0 0 0 0 0 0 0 0 0 0 360 397 450 717 342 761 908 507 -1 801 -1 882 804 351 696 686 573 696 615 652 753 765 334 697 696 896 753 568 765 753 659 -1 615 614 651 765 694 765 765 334 651 618 501 641 351 607 618 644 613 618 501 532 641 618 351 639 569 662 613 532 618 712 644 533 701 574 607 704 580 714 782 351 607 618 607 782 615 615 791 573 660 648 334 334 334 1039 1017 791 735 753 694 753 696 686 686 573 801 615 1102 639 753 753 735 747 896 753 765 753 659 660 614 694 892 694 835 727 1112 1193 845 932 686 660 1056 693 607 628 569 470 727 610 896 523 630 630 611 659 735 622 618 622 644 533 521 586 893 580 667 618 956 995 676 813 569 533 875 578 610 610 642 470 533 536 308 308 308 892 860 661 611 630 586 622 861 726 686 550 659 644 573 470 599 488 727 602 1102 896 639 523 697 611 735 611 735 611 914 743 860 727 992 787 1146 915 856 772 660 533 614 521 651 586 651 586 694 580 1001 900 727 618 727 618 727 641 923 729 923 729 334 1102 896 697 567 855 725 753 622 861 726 727 618 1003 839 308 696 607 696 607 976 943 615 610 764 610 764 610 1102 896 639 523 695 576 753 630 753 630 765 618 765 618 765 618 660 533 694 586 694 586 694 586 727 618 573 470 932 813 599 488 694 580 694 580 686 547 1043 804 1007 828 745 624 1117 915 1160 912 755 574 844 722 626 501 747 659 1157 961 958 881 973 912 765 644 993 831 735 611 1140 953 1146 915 861 726 696 607 696 607 696 607 696 607 696 607 696 607 696 607 696 607 696 607 696 607 696 607 696 607 615 610 615 610 615 610 615 610 615 610 615 610 615 610 615 610 334 308 334 308 765 618 765 618 765 618 765 618 765 618 765 618 765 618 786 618 786 618 786 618 786 618 786 618 730 641 730 641 751 641 751 641 751 641 751 641 751 641 651 586 651 586 651 586 651 586 450 900 342 342 591 591 591 575 900 626 626 773 626 1083
232 316 374 752 551 865 805 189 339 339 415 703 232 252 232 367 551 551 551 551 551 551 551 551 551 551 251 251 710 703 710 451 915 977 1100 819 1054 821 885 945 926 744 779 971 904 1438 1139 1058 1120 1099 1158 1006 943 1041 1138 1441 982 1032 771 334 367 334 752 415 415 648 547 456 654 469 471 668 548 442 365 526 318 1074 759 536 664 559 573 647 482 747 585 934 573 589 510 333 139 333 752 316 551 551 551 551 251 415 415 915 390 526 743 279 915 415 415 703 279 279 415 564 551 205 415 279 385 526 279 279 279 451 637 637 637 637 637 637 915 680 644 644 644 644 310 310 310 310 722 790 734 734 734 734 734 576 734 757 757 757 757 575 590 582 511 511 511 511 511 511 854 475 506 506 506 506 234 234 234 234 517 559 517 517 517 517 517 703 517 559 559 559 559 479 555 479 637 511 637 511 637 511 680 475 279 279 279 279 680 475 716 555 722 555 644 506 279 279 644 506 644 506 644 506 279 279 713 555 279 279 713 555 279 279 279 279 310 234 310 234 279 279 310 234 310 234 716 448 279 279 662 520 279 579 234 579 234 579 234 279 279 583 239 790 559 790 559 790 559 279 757 559 734 517 279 279 734 517 1052 903 667 393 667 393 667 393 600 428 279 279 600 428 600 428 581 316 581 316 279 279 757 559 757 559 279 279 757 559 757 559 757 559 279 279 279 279 575 609 441 609 441 609 441 285 -1 -1 -1 -1 -1 -1 -1 -1 -1 -1 -1 -1 -1 -1 -1 -1 -1 -1 -1 -1 -1 -1 -1 -1 -1 -1 -1 -1 -1 -1 -1 -1 -1 -1 -1 -1 -1 -1 -1 -1 -1 -1 -1 -1 -1 -1 -1 -1 -1 -1 -1 -1 -1 -1 -1 -1 -1 -1 -1 -1 -1 -1 -1 -1 -1 -1 -1 -1 -1 -1 -1 -1 -1 -1 -1 -1 -1 -1 -1 -1 -1 -1 -1 -1 -1 -1 -1 -1 -1 -1 -1 -1 -1 -1 -1 -1 -1 -1 -1 -1 -1 -1 -1 -1 -1 -1 -1 -1 -1 -1 -1 -1 -1 -1 -1 -1 -1 -1 -1 -1 -1 -1 -1 -1 -1 -1 -1 -1 -1 -1 -1 -1 -1 -1 -1 -1 -1 -1 -1 -1 -1 -1 -1 -1 -1 -1 -1 -1 -1 -1 -1 -1 -1 -1 -1 -1 -1 -1 -1 -1 -1 -1 -1 -1 -1 -1 -1 -1 -1 -1 -1 -1 -1 -1 -1 -1 -1 -1 -1 -1 -1 -1 -1 -1 -1 -1 -1 -1 -1 -1 -1 -1 -1 -1 -1 -1 -1 -1 -1 -1 -1 -1 -1 -1 -1 -1 -1 -1 -1 -1 -1 -1 -1 -1 -1 -1 -1 -1 -1 -1 -1 -1 -1 -1 -1 -1 -1 -1 -1 -1 -1 -1 -1 -1 -1 -1 -1 -1 -1 -1 -1 -1 -1 -1 -1 -1 -1 -1 -1 -1 -1 -1 -1 -1 -1 -1 -1 -1 -1 -1 -1 -1 -1 -1 -1 -1 -1 -1 -1 -1 -1 -1 -1 -1 -1 -1 -1 -1 -1 -1 -1 -1 -1 -1 -1 -1 -1 -1 -1 -1 -1 -1 -1 -1 -1 -1 -1 -1 -1 -1 -1 -1 -1 -1 -1 -1 -1 -1 -1 -1 -1 -1 -1 -1 -1 -1 -1 -1 -1 -1 -1 -1 -1 -1 -1 -1 -1 -1 -1 -1 -1 -1 -1 -1 -1 -1 -1 -1 -1 -1 -1 -1 -1 -1 -1 -1 -1 -1 -1 -1 -1 -1 -1 -1 -1 -1 -1 -1 -1 -1 -1 -1 -1 -1 -1 -1 -1 -1 -1 -1 -1 -1 -1 -1 -1 -1 -1 -1 -1 -1 -1 -1 -1 -1 -1 -1 -1 -1 -1 -1 -1 -1 -1 -1 -1 -1 -1 -1 -1 -1 -1 -1 -1 -1 -1 -1 -1 -1 -1 -1 -1 -1 -1 -1 -1 -1 -1 -1 -1 -1 -1 -1 -1 -1 -1 -1 -1 -1 -1 -1 -1 -1 -1 415 915 232 232 426 426 -1 355 825 -1 551 -1 -1 -1
286 361 413 753 571 854 800 247 350 350 449 753 286 304 286 303 571 571 571 571 571 571 571 571 571 571 303 303 753 753 753 482 898 649 660 687 720 656 623 718 783 355 360 671 596 920 786 736 604 736 676 615 599 757 649 923 639 593 624 350 303 350 753 449 449 536 575 503 575 532 332 575 579 287 279 544 287 852 579 541 575 575 429 461 361 579 507 769 507 507 473 571 303 571 753 361 571 571 571 571 303 449 449 898 427 550 753 304 898 449 449 753 360 360 449 584 571 286 449 360 422 550 871 871 871 482 649 649 649 649 649 649 899 687 656 656 656 656 355 355 355 355 725 786 736 736 736 736 736 753 736 757 757 757 757 593 607 600 536 536 536 536 536 536 844 503 532 532 532 532 287 287 287 287 541 579 541 541 541 541 541 753 541 579 579 579 579 507 575 507 649 536 649 536 649 536 687 503 687 503 687 503 687 503 720 575 725 575 656 532 656 532 656 532 656 532 656 532 718 575 718 575 718 575 718 575 783 579 783 579 355 287 355 287 355 287 355 287 355 287 720 479 360 279 671 544 544 596 287 596 287 596 287 596 287 601 291 786 579 786 579 786 579 778 757 579 736 541 736 541 736 541 1021 888 676 429 676 429 676 429 615 461 615 461 615 461 615 461 599 361 599 361 599 361 757 579 757 579 757 579 757 579 757 579 757 579 923 769 593 507 593 624 473 624 473 624 473 332 736 541 757 579 286 0 0 0 0 0 0 0 0 0 0 303 449 449 649 286 808 933 505 -1 750 -1 806 766 352 649 660 623 649 656 624 783 736 355 671 649 920 786 632 736 783 604 -1 635 599 593 736 639 788 745 355 593 607 465 538 352 546 607 519 537 541 465 487 538 541 352 561 569 584 546 495 541 590 528 503 613 497 546 629 544 704 732 352 546 541 546 732 656 656 718 595 687 615 355 355 360 974 1004 783 695 783 649 783 680 660 660 595 730 656 1009 560 783 783 695 750 920 783 736 783 604 687 599 649 746 639 783 694 1025 1025 714 884 605 687 1072 725 536 541 506 471 553 532 826 490 599 599 561 571 699 599 541 599 575 503 497 529 703 507 578 594 835 835 571 715 489 503 782 567 532 532 560 471 503 461 287 287 279 757 773 579 561 599 529 589 694 608 635 489 542 570 604 475 595 470 654 551 1009 826 571 482 695 544 638 543 695 561 800 644 783 576 1023 765 1082 845 789 622 687 503 599 497 593 507 593 507 639 507 855 658 673 620 616 531 673 579 845 654 845 654 355 1009 826 671 544 697 602 783 599 697 611 673 599 797 696 287 680 536 680 536 899 844 656 532 736 532 736 532 1009 826 560 490 507 507 783 599 783 599 736 541 736 541 736 541 687 503 649 529 649 529 649 529 694 594 595 471 884 715 606 530 615 532 615 532 616 529 904 806 875 781 610 529 963 860 1000 869 696 593 694 639 560 490 750 571 1076 825 803 776 927 886 736 575 923 769 638 543 971 813 971 819 712 613 649 536 649 536 649 550 649 550 649 550 649 550 649 536 649 536 649 536 649 536 649 536 649 536 656 532 656 532 656 532 656 553 656 553 656 553 656 553 656 532 355 287 355 287 736 541 736 541 736 550 736 550 736 550 736 550 736 541 736 541 736 541 736 541 736 541 736 541 757 579 757 579 757 579 757 579 757 579 757 579 757 579 593 507 593 507 593 507 593 507 449 898 286 286 459 459 465 530 898 571 571 701 571 850
281 355 421 677 562 768 730 247 382 382 422 677 281 336 281 295 562 562 562 562 562 562 562 562 562 562 298 298 677 677 677 474 808 627 683 643 701 616 574 690 764 378 382 703 568 895 739 704 608 704 671 584 601 705 627 908 627 577 590 382 295 382 677 404 404 524 565 492 565 514 347 565 588 307 292 560 307 855 588 539 565 565 426 455 373 588 470 696 482 470 459 520 294 520 677 355 562 562 514 562 294 422 404 808 393 505 677 336 808 404 404 677 354 354 404 592 514 281 404 354 404 505 843 843 843 474 627 627 627 627 627 627 836 643 616 616 616 616 378 378 378 378 707 739 704 704 704 704 704 677 704 705 705 705 705 577 612 614 524 524 524 524 524 524 788 492 514 514 514 514 307 307 307 307 539 588 539 539 539 539 539 677 539 588 588 588 588 470 565 470 627 524 627 524 627 524 643 492 643 492 643 492 643 492 701 565 707 565 616 514 616 514 616 514 616 514 616 514 690 565 690 565 690 565 690 565 764 588 764 588 378 307 378 307 378 307 378 307 378 307 761 607 382 292 703 560 560 568 307 568 307 568 307 568 307 574 311 739 588 739 588 739 588 815 705 588 704 539 704 539 704 539 954 831 671 426 671 426 671 426 584 455 584 455 584 455 584 455 601 373 601 373 601 373 705 588 705 588 705 588 705 588 705 588 705 588 908 696 577 470 577 590 459 590 459 590 459 347 704 539 705 588 281 0 0 0 0 0 0 0 0 0 0 298 404 404 627 281 765 904 535 -1 717 -1 770 736 391 627 683 574 627 616 590 764 704 378 703 627 895 739 568 704 763 608 -1 571 601 577 704 627 738 719 378 577 622 491 588 391 561 622 537 533 539 491 479 588 539 391 606 567 592 561 479 539 592 537 492 596 544 561 731 532 761 770 391 561 539 561 770 616 616 729 558 643 584 378 378 382 971 1020 778 735 764 656 764 658 691 683 558 718 616 1061 583 764 764 735 714 895 764 704 763 608 643 601 656 767 627 781 738 1025 1045 773 971 667 643 1040 713 524 539 561 495 539 514 816 516 600 600 584 570 702 592 539 592 565 492 501 517 729 482 597 592 868 875 620 810 549 492 829 597 514 514 581 495 492 455 307 307 292 798 820 588 584 600 517 592 774 652 683 544 592 579 566 499 558 495 701 579 1061 816 583 516 765 601 661 549 735 584 841 668 781 597 943 773 1087 856 769 693 643 492 601 501 577 470 577 470 700 525 826 652 750 597 653 555 736 588 829 654 829 654 378 1061 816 703 560 768 651 764 592 774 652 738 592 901 754 307 658 524 658 524 836 788 616 514 704 514 704 514 1061 816 583 516 531 459 764 600 764 600 704 539 704 539 704 539 643 492 656 517 656 517 656 517 738 592 558 495 971 810 538 439 623 521 623 521 616 491 937 722 904 743 669 560 1004 821 1042 819 679 516 758 649 583 516 714 570 1009 764 861 792 874 819 663 517 831 692 661 549 1024 856 1029 822 774 652 627 524 627 524 627 524 627 524 627 524 627 524 627 524 627 524 627 524 627 524 627 524 627 524 616 514 616 514 616 514 616 514 616 514 616 514 616 514 616 514 378 307 378 307 704 539 704 539 704 539 704 539 704 539 704 539 704 539 704 539 704 539 704 539 704 539 704 539 705 588 705 588 705 588 705 588 705 588 705 588 705 588 577 470 577 470 577 470 577 470 404 808 281 281 465 465 465 517 808 562 562 708 562 879
267 337 400 643 534 730 693 235 363 363 401 643 267 319 267 280 534 534 534 534 534 534 534 534 534 534 283 283 643 643 643 450 768 596 649 611 666 585 545 656 725 359 363 668 540 850 702 669 578 669 638 555 571 670 596 862 596 548 560 363 280 363 643 384 384 498 537 468 537 488 330 537 558 292 278 532 292 812 558 512 537 537 405 432 355 558 446 661 458 446 436 494 279 494 643 337 534 534 488 534 279 401 384 768 374 480 643 319 768 384 384 643 336 336 384 562 488 267 384 336 384 480 801 801 801 450 596 596 596 596 596 596 794 611 585 585 585 585 359 359 359 359 671 702 669 669 669 669 669 643 669 670 670 670 670 548 581 583 498 498 498 498 498 498 715 468 488 488 488 488 292 292 292 292 512 558 512 512 512 512 512 643 512 558 558 558 558 446 537 446 596 498 596 498 596 498 611 468 611 468 611 468 611 468 666 537 671 537 585 488 585 488 585 488 585 488 585 488 656 537 656 537 656 537 656 537 725 558 725 558 359 292 359 292 359 292 359 292 359 292 723 577 363 278 668 532 532 540 292 540 292 540 390 540 428 545 295 702 558 702 558 702 558 774 670 558 669 512 669 512 669 512 906 789 638 405 638 405 638 405 555 432 555 432 555 432 555 432 571 355 571 355 571 355 670 558 670 558 670 558 670 558 670 558 670 558 862 661 548 446 548 560 436 560 436 560 436 330 669 512 670 558 267 0 0 0 0 0 0 0 0 0 0 283 384 384 596 267 727 872 508 -1 681 -1 732 700 371 596 649 545 596 585 560 725 669 359 668 596 850 702 540 669 725 578 -1 543 571 548 669 596 701 683 359 548 591 467 558 371 532 591 510 507 512 467 455 558 512 371 575 538 562 532 455 512 562 510 468 566 517 532 695 505 723 731 371 532 512 532 731 585 585 692 530 611 555 359 359 363 922 969 739 698 725 623 725 625 656 649 530 682 585 1008 554 725 725 698 679 850 725 669 725 578 611 571 623 728 596 742 701 974 993 735 922 634 611 988 677 498 555 504 432 534 488 1002 490 558 558 520 562 730 560 512 558 537 468 812 459 692 458 617 549 812 871 558 781 506 495 769 611 488 488 552 432 468 432 292 292 278 779 776 558 520 558 459 558 720 619 649 517 565 551 538 474 530 432 655 541 1008 1002 554 490 693 540 628 521 698 520 799 583 731 618 896 733 1016 778 726 660 611 468 571 877 548 439 548 439 605 458 775 639 701 608 620 527 699 558 788 622 788 622 359 1008 1002 668 532 716 618 725 562 720 619 755 562 841 715 292 625 498 625 498 794 749 585 488 669 488 669 488 1008 1002 554 490 504 436 725 558 725 558 669 512 669 512 669 512 611 495 623 459 623 459 623 459 701 549 530 432 922 781 511 417 592 495 592 495 585 467 890 686 859 706 636 532 953 780 990 778 645 490 720 616 554 490 679 562 958 772 818 754 830 737 630 491 789 657 628 521 958 785 963 751 735 619 596 498 596 498 596 498 596 498 596 498 596 498 596 498 596 498 596 498 596 498 596 498 596 498 585 488 585 488 585 488 585 488 585 488 585 488 585 488 585 488 359 292 359 292 669 512 669 512 669 512 669 512 669 512 669 512 669 512 669 512 669 512 669 512 669 512 669 512 670 558 670 558 670 558 670 558 670 558 670 558 670 558 548 446 548 446 548 446 548 446 384 768 267 267 442 442 442 491 768 534 534 672 534 835
269 352 402 647 537 774 674 236 353 353 404 647 293 321 293 282 537 537 537 537 537 537 537 537 537 537 309 309 647 647 647 448 773 598 589 567 641 528 528 634 646 287 287 599 492 769 646 656 566 656 595 556 527 627 598 852 596 559 560 353 282 353 647 386 386 521 553 458 553 524 336 553 550 264 264 513 264 805 550 531 553 553 381 460 369 550 503 713 498 503 449 550 282 550 647 352 537 537 491 537 282 386 386 773 436 499 647 321 773 386 386 647 338 338 386 568 491 293 386 338 436 499 800 800 800 448 598 598 598 598 598 598 838 567 528 528 528 528 287 287 287 287 647 646 656 656 656 656 656 647 656 627 627 627 627 559 570 555 521 521 521 521 521 521 809 458 524 524 524 524 264 264 264 264 531 550 531 531 531 531 531 647 531 550 550 550 550 503 553 503 598 521 598 521 598 521 567 458 567 458 567 458 567 458 641 553 647 553 528 524 528 524 528 524 528 524 528 524 634 553 634 553 634 553 634 553 646 550 752 610 287 264 287 264 287 264 287 264 287 264 575 529 287 264 599 513 513 492 264 492 264 492 370 492 430 496 287 646 550 646 550 646 550 759 646 550 656 531 656 531 656 531 902 845 595 381 595 381 595 381 556 460 556 460 556 460 556 460 527 369 527 369 527 369 627 550 627 550 627 550 627 550 627 550 627 550 852 713 559 503 559 560 449 560 449 560 449 336 675 531 645 550 293 0 0 0 0 0 0 0 0 0 0 309 341 386 616 293 653 779 435 -1 688 -1 757 690 301 598 589 492 598 528 560 646 656 287 599 598 769 646 488 656 646 566 -1 528 527 559 656 596 656 656 287 559 531 430 550 301 521 531 553 526 531 430 456 550 531 301 549 489 568 526 456 531 611 553 458 601 493 521 604 498 613 671 301 521 531 521 671 528 528 679 492 567 556 287 287 287 892 873 679 631 646 596 646 598 589 589 492 688 528 946 549 646 646 631 641 769 646 656 646 566 567 527 596 766 596 717 624 954 1024 726 800 589 567 907 595 521 539 489 404 624 524 769 449 541 541 524 566 631 534 531 534 553 458 448 503 766 498 573 530 820 854 581 698 488 458 751 496 524 524 551 404 458 460 264 264 264 766 739 567 524 541 503 534 739 623 589 472 566 553 492 404 514 419 624 517 946 769 549 449 599 524 631 524 631 524 784 638 739 624 852 675 984 786 735 663 567 458 527 448 559 503 559 503 596 498 859 773 624 530 624 530 624 550 793 625 793 625 287 946 769 599 487 734 622 646 534 739 623 624 530 861 721 264 598 521 598 521 838 809 528 524 656 524 656 524 946 769 549 449 596 495 646 541 646 541 656 531 656 531 656 531 567 458 596 503 596 503 596 503 624 530 492 404 800 698 514 419 596 498 596 498 589 469 895 690 864 710 640 535 959 785 996 783 648 493 724 620 537 430 641 566 993 825 823 757 835 783 656 553 852 713 631 524 979 818 984 786 739 623 598 521 598 521 598 521 598 521 598 521 598 521 598 521 598 521 598 521 598 521 598 521 598 521 528 524 528 524 528 524 528 524 528 524 528 524 528 524 528 524 287 264 287 264 656 531 656 531 656 531 656 531 656 531 656 531 656 531 675 531 675 531 675 531 675 531 675 531 627 550 627 550 645 550 645 550 645 550 645 550 645 550 559 503 559 503 559 503 559 503 386 773 293 293 508 508 508 494 773 537 537 664 537 929
269 352 402 537 537 774 674 236 353 353 404 647 293 321 293 282 537 537 537 537 537 537 537 537 537 537 309 309 647 647 647 448 773 598 589 567 641 528 528 634 646 287 287 599 492 769 646 656 566 656 595 556 527 627 598 852 596 559 560 353 282 353 647 386 386 521 553 458 553 524 336 553 550 264 264 513 264 805 550 531 553 553 381 460 369 550 503 713 498 503 449 550 282 550 647 352 537 537 491 537 282 386 386 773 436 502 647 321 773 386 386 647 338 338 386 568 491 293 386 338 436 502 800 800 800 448 598 598 598 598 598 598 838 567 528 528 528 528 287 287 287 287 653 646 656 656 656 656 656 647 656 627 627 627 627 559 573 555 521 521 521 521 521 521 809 458 524 524 524 524 264 264 264 264 531 550 531 531 531 531 531 647 531 550 550 550 550 503 553 503 598 521 598 521 598 521 567 458 567 458 567 458 567 458 641 553 653 553 528 524 528 524 528 524 528 524 528 524 634 553 634 553 634 553 634 553 646 550 752 610 287 264 287 264 287 264 287 264 287 264 575 529 287 264 599 513 513 492 264 492 264 492 264 492 264 510 290 646 550 646 550 646 550 759 646 550 656 531 656 531 656 531 902 845 595 381 595 381 595 381 556 460 556 460 556 460 556 460 527 369 527 369 527 369 627 550 627 550 627 550 627 550 627 550 627 550 852 713 559 503 559 560 449 560 449 560 449 336 656 531 627 550 293 0 0 0 0 0 0 0 0 0 0 309 341 386 616 293 653 779 435 -1 688 -1 757 690 301 598 589 492 598 528 560 646 656 287 599 598 769 646 488 656 646 566 -1 528 527 559 656 596 656 656 287 559 531 430 550 301 521 531 553 526 531 430 456 550 531 301 549 489 568 526 456 531 611 553 458 601 493 521 604 498 613 671 301 521 531 521 671 528 528 679 492 567 556 287 287 287 892 873 679 631 646 596 646 598 589 589 492 688 528 946 549 646 646 631 641 769 646 656 646 566 567 527 596 766 596 717 624 954 1024 726 800 589 567 907 595 521 539 489 404 624 524 769 449 541 541 524 566 631 534 531 534 553 458 448 503 766 498 573 530 820 854 581 698 488 458 751 496 524 524 551 404 458 460 264 264 264 766 739 567 524 541 503 534 724 622 589 472 568 555 492 404 514 419 609 404 946 769 549 449 599 524 631 524 631 524 784 638 646 534 852 672 969 756 731 664 567 458 527 448 559 503 559 503 596 498 853 773 624 530 624 530 624 550 793 625 793 625 287 946 769 601 486 721 621 646 534 724 622 624 530 846 720 264 598 521 598 521 838 809 528 524 656 524 656 524 946 769 549 449 596 495 646 541 646 541 656 531 656 531 656 531 567 458 596 503 596 503 596 503 624 530 492 404 800 698 514 419 596 498 596 498 589 469 895 690 864 710 640 535 959 785 996 783 648 493 724 620 537 430 641 566 993 827 823 758 835 741 656 553 852 713 631 524 964 790 969 756 739 623 598 521 598 521 598 521 598 521 598 521 598 521 598 521 598 521 598 521 598 521 598 521 598 521 528 524 528 524 528 524 528 524 528 524 528 524 528 524 528 524 287 264 287 264 656 531 656 531 656 531 656 531 656 531 656 531 656 531 656 531 656 531 656 531 656 531 656 531 627 550 627 550 627 550 627 550 627 550 627 550 627 550 559 503 559 503 559 503 559 503 386 773 293 293 498 498 498 494 773 537 537 664 537 929
