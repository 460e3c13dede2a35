384 385 386 387 388 389 390 391 392 393 394 395 396 397 398 399 400 401 402 403 404 405 406 407 408 409 410 411 412 413 414 415 416 417 418 419 420 421 422 423 424 425 426 427 428 429 430 431 432 433 434 435 436 437 438 439 440 441 442 443 444 445 446 447 448 449 450 451 452 453 454 455 456 457 458 459 460 461 462 463 464 465 466 467 468 469 470 471 472 473 474 475 476 477 478 479 480 481 482 483 484 485 486 487 488 489 490 491 492 493 494 495 496 497 498 499 500 501 502 503 504 505 506 507 508 509 510 511 512 513 514 515 516 517 518 519 520 521 522 523 524 525 526 527 528 529 530 531 532 533 534 535 536 537 538 539 540 541 542 543 544 545 546 547 548 549 550 551 552 553 554 555 556 557 558 559 560 561 562 563 564 565 566 567 568 569 570 571 572 573 574 575 576 577 578 579 580 581 582 583 584 585 586 587 588 589 590 591 592 593 594 595 596 597 598 599 600 601 602 603 604 605 606 607 608 609 610 611 612 613 614 615 616 617 618 619 620 621 622 623 624 625 626 627 628 629 630 631 632 633 634 635 636 637 638 639 640 641 642 643 644 645 646 647 648 649 650 651 652 653 654 655 656 657 658 659 660 661 662 663 664 665 666 667 668 669 670 671 672 673 674 675 676 677 678 679 680 681 682 683 684 685 686 687 688 689 690 691 692 693 694 695 696 697 698 699 700 768 769 770 771 772 774 776 777 795 803 894 900 901 902 903 904 905 906 908 910 911 912 913 914 915 916 917 918 919 920 921 922 923 924 925 926 927 928 929 931 932 933 934 935 936 937 938 939 940 941 942 943 944 945 946 947 948 949 950 951 952 953 954 955 956 957 958 959 960 961 962 963 964 965 966 967 968 969 970 971 972 973 974 1024 1025 1026 1027 1028 1029 1030 1031 1032 1033 1034 1035 1036 1037 1038 1039 1040 1041 1042 1043 1044 1045 1046 1047 1048 1049 1050 1051 1052 1053 1054 1055 1056 1057 1058 1059 1060 1061 1062 1063 1064 1065 1066 1067 1068 1069 1070 1071 1072 1073 1074 1075 1076 1077 1078 1079 1080 1081 1082 1083 1084 1085 1086 1087 1088 1089 1090 1091 1092 1093 1094 1095 1096 1097 1098 1099 1100 1101 1102 1103 1104 1105 1106 1107 1108 1109 1110 1111 1112 1113 1114 1115 1116 1117 1118 1119 1162 1163 1164 1165 1166 1167 1168 1169 1170 1171 1172 1173 1174 1175 1176 1177 1178 1179 1180 1181 1182 1183 1184 1185 1186 1187 1188 1189 1190 1191 1192 1193 1194 1195 1196 1197 1198 1199 1200 1201 1202 1203 1204 1205 1206 1207 1208 1209 1210 1211 1212 1213 1214 1215 1216 1217 1218 1219 1220 1221 1222 1223 1224 1225 1226 1227 1228 1229 1230 1231 1232 1233 1234 1235 1236 1237 1238 1239 1240 1241 1242 1243 1244 1245 1246 1247 1248 1249 1250 1251 1252 1253 1254 1255 1256 1257 1258 1259 1260 1261 1262 1263 1264 1265 1266 1267 1268 1269 1270 1271 1272 1273 1274 1275 1276 1277 1278 1279 1280 1281 1282 1283 1284 1285 1286 1287 1288 1289 1290 1291 1292 1293 1294 1295 1296 1297 1298 1299 1300 1301 1302 1303 1304 1305 1306 1307 1308 1309 1310 1311 1312 1313 1314 1315 1316 1317 7680 7681 7682 7683 7684 7685 7686 7687 7688 7689 7690 7691 7692 7693 7694 7695 7696 7697 7698 7699 7700 7701 7702 7703 7704 7705 7706 7707 7708 7709 7710 7711 7712 7713 7714 7715 7716 7717 7718 7719 7720 7721 7722 7723 7724 7725 7726 7727 7728 7729 7730 7731 7732 7733 7734 7735 7736 7737 7738 7739 7740 7741 7742 7743 7744 7745 7746 7747 7748 7749 7750 7751 7752 7753 7754 7755 7756 7757 7758 7759 7760 7761 7762 7763 7764 7765 7766 7767 7768 7769 7770 7771 7772 7773 7774 7775 7776 7777 7778 7779 7780 7781 7782 7783 7784 7785 7786 7787 7788 7789 7790 7791 7792 7793 7794 7795 7796 7797 7798 7799 7800 7801 7802 7803 7804 7805 7806 7807 7808 7809 7810 7811 7812 7813 7814 7815 7816 7817 7818 7819 7820 7821 7822 7823 7824 7825 7826 7827 7828 7829 7830 7831 7832 7833 7834 7835 7836 7837 7838 7839 7840 7841 7842 7843 7844 7845 7846 7847 7848 7849 7850 7851 7852 7853 7854 7855 7856 7857 7858 7859 7860 7861 7862 7863 7864 7865 7866 7867 7868 7869 7870 7871 7872 7873 7874 7875 7876 7877 7878 7879 7880 7881 7882 7883 7884 7885 7886 7887 7888 7889 7890 7891 7892 7893 7894 7895 7896 7897 7898 7899 7900 7901 7902 7903 7904 7905 7906 7907 7908 7909 7910 7911 7912 7913 7914 7915 7916 7917 7918 7919 7920 7921 7922 7923 7924 7925 7926 7927 7928 7929 7930 7931 8208 8209 8210 8213 8214 8215 8218 8219 8222 8223 8224 8225 8227 8228 8229 8231 8232 8233 8234 8235 8236 8237 8238 8239 8240 8241 8242 8243 8244 8245 8246 8247 8248 8249 8250 8251 8253 8254 8255 8256 8257 8258 8259 8260 8261 8262 8263 8264 8266 8267 8268 8269 8270 8271 8272 8273 8274 8275 8276 8277 8278 8279 8280 8281 8282 8283 8284 8285 8286 8287 8288 8289 8290 8291 8292 8298 8299 8300 8301 8302 8303 8304 8305 8308 8309 8310 8311 8312 8313 8314 8315 8316 8317 8318 8319 8320 8321 8322 8323 8324 8325 8326 8327 8328 8329 8330 8331 8332 8333 8334 8336 8337 8338 8339 8340 8341 8342 8343 8344 8345 8346 8347 8348 8352 8353 8354 8355 8356 8357 8358 8359 8360 8361 8362 8363 8365 8366 8367 8368 8369 8370 8371 8372 8373 8376 8377 8378 8381 8470 8482 64256 64257 64258 64259 64260
760 730 730 760 730 761 743 924 725 730 730 730 760 561 730 743 743 730 760 924 731 760 730 730 743 760 760 760 730 730 561 743 762 610 743 561 730 760 730 743 561 730 761 703 730 760 730 816 610 730 730 743 561 730 547 730 730 547 547 743 730 547 703 561 730 730 730 730 928 800 800 730 760 760 730 760 760 928 800 928 800 928 800 928 800 1041 914 1115 921 1115 921 1115 921 561 1041 914 1042 915 915 763 743 560 928 800 928 928 743 561 915 763 928 800 800 730 730 760 928 800 730 743 928 800 1034 983 928 800 928 800 930 800 929 785 930 800 929 785 930 802 929 785 930 800 929 785 930 800 929 785 930 800 929 785 743 561 730 703 744 561 928 928 743 760 743 760 730 547 939 789 730 561 1041 914 1041 899 939 789 1042 915 915 763 760 561 703 547 760 561 767 767 595 730 767 561 547 730 561 730 730 730 822 640 730 760 743 561 730 561 730 547 561 561 561 760 561 561 760 760 561 561 561 561 561 561 561 547 760 547 547 547 547 547 760 760 760 547 547 760 760 760 760 546 546 561 561 561 547 561 548 575 760 547 761 547 561 561 547 547 547 547 561 760 760 561 760 547 703 547 547 547 547 547 763 547 547 547 547 547 761 761 761 761 743 547 561 760 547 760 547 547 760 761 761 760 760 760 703 760 703 760 760 760 641 641 760 760 760 763 760 640 633 633 633 633 633 800 800 743 743 819 820 800 797 765 785 789 872 610 0 547 800 996 800 442 800 800 800 800 800 800 996 730 730 730 730 730 730 730 743 730 730 730 730 730 730 743 730 730 730 730 730 730 730 730 743 939 939 800 800 800 800 996 561 774 547 768 561 760 561 772 547 547 765 547 547 760 561 547 562 561 547 547 547 553 547 655 547 789 789 800 800 800 928 939 730 928 743 743 730 939 730 730 730 730 928 928 998 730 730 730 730 730 730 730 730 743 730 999 730 730 730 730 743 730 730 743 730 730 730 730 730 730 730 730 730 730 730 743 743 730 561 793 547 547 725 561 547 561 547 817 547 547 547 547 561 547 561 561 547 547 760 547 547 547 547 547 547 547 547 561 561 547 804 789 760 804 561 561 760 789 760 547 547 760 804 804 824 547 928 765 730 760 730 561 889 728 730 547 730 547 730 547 743 561 730 547 730 547 730 760 730 547 730 547 730 547 730 547 743 560 743 561 730 547 730 547 730 547 730 547 730 547 730 547 730 547 730 760 743 561 743 561 730 928 785 730 547 730 547 730 547 730 547 730 547 730 547 760 937 780 939 789 730 561 928 785 743 561 939 789 939 789 939 789 730 547 915 763 939 789 939 789 743 561 939 789 939 789 915 763 939 789 928 800 939 789 730 547 939 789 730 547 730 547 730 547 730 547 730 547 743 561 743 561 730 547 730 547 743 547 730 547 743 561 730 547 730 547 730 561 730 561 743 560 730 547 730 547 730 547 730 547 730 547 730 561 939 939 730 760 730 760 928 800 939 942 730 760 730 760 730 760 730 760 1058 928 1058 928 730 561 730 561 928 785 939 942 938 760 939 939 730 760 939 939 730 760 730 760 730 760 1058 917 931 982 730 760 730 760 730 760 942 915 730 760 730 760 931 800 937 789 730 561 939 789 730 561 730 561 730 561 1058 916 1056 912 1058 928 1058 928 928 800 939 789 939 789 730 561 915 760 730 561 939 789 743 561 960 816 1066 1002 939 789 939 942 730 703 730 703 730 703 730 547 730 547 730 547 1058 916 1056 931 930 792 730 547 931 804 931 804 939 774 939 789 730 547 939 789 939 789 939 789 928 800 730 547 730 547 760 939 889 889 760 942 760 760 744 768 730 561 1048 866 1055 873 1055 874 1116 934 1070 888 982 800 1058 901 1058 901 1146 989 1070 914 967 785 730 561 1048 866 950 792 1055 873 1055 874 1116 934 1070 888 928 800 1048 864 730 760 743 561 1048 866 1055 873 1055 874 1116 934 1070 888 982 800 928 800 928 800 1048 866 930 792 762 610 730 547 1048 866 928 800 928 800 1048 866 930 792 816 610 931 804 730 547 1052 866 930 792 730 760 359 359 405 337 765 0 189 730 189 730 730 730 586 189 189 442 0 0 0 0 0 0 0 0 743 743 749 749 749 749 749 749 30 522 522 829 743 792 0 927 232 833 358 743 760 760 743 743 547 730 541 541 465 547 927 798 730 416 0 632 646 749 709 658 730 899 730 684 684 0 0 643 0 0 0 0 0 0 0 0 0 743 752 743 743 743 743 743 743 679 538 599 752 752 640 417 417 417 417 417 417 417 417 417 417 353 211 272 426 426 314 314 314 307 314 434 426 434 314 314 314 315 394 730 798 743 730 743 640 730 730 730 730 730 760 730 730 743 743 730 809 730 743 762 730 730 730 730 731 730 760 760 760 760 760
15 0 0 15 0 15 15 15 15 0 0 0 15 247 0 15 15 209 212 15 211 2 0 0 0 0 0 0 15 209 209 15 15 15 172 216 0 209 146 15 15 0 224 223 0 15 209 15 15 15 0 0 223 0 0 33 33 215 220 0 33 215 15 209 209 209 209 0 0 0 15 209 223 223 209 223 223 0 15 0 0 15 15 15 15 15 15 15 15 15 15 15 15 15 0 15 0 15 0 15 15 223 15 223 0 0 204 204 204 204 33 215 223 0 0 15 15 223 15 209 0 0 0 15 0 15 39 50 0 15 0 15 0 15 0 15 0 0 0 0 15 15 15 15 0 0 0 0 15 15 15 15 256 256 256 256 210 212 0 0 209 76 15 15 263 263 0 15 196 196 15 15 15 15 15 15 15 15 0 223 113 113 113 223 15 209 39 39 50 0 39 241 241 0 0 0 15 0 93 93 209 223 209 222 0 0 0 223 15 15 15 15 15 113 223 15 15 15 15 15 15 15 15 223 223 223 15 219 38 214 0 223 0 0 0 0 0 223 215 15 209 223 223 223 0 15 1 15 213 15 15 223 209 223 0 0 0 0 223 224 223 223 224 162 223 15 15 2 0 0 0 0 223 90 215 215 0 0 1 223 15 0 15 15 0 223 213 0 209 0 0 15 215 90 0 224 69 223 0 0 0 0 214 223 0 0 0 0 0 0 0 0 0 0 0 0 0 0 0 0 0 0 0 0 0 0 214 162 0 0 0 0 0 0 0 15 0 0 40 0 3 0 0 0 0 0 15 0 0 0 0 14 0 15 0 0 0 0 0 6 0 0 0 0 0 38 15 214 40 10 38 213 213 15 19 209 214 18 40 0 0 214 10 209 15 20 213 209 15 40 10 213 223 213 15 40 10 15 10 15 0 0 220 0 15 15 0 0 209 15 0 0 0 0 15 213 0 0 3 0 214 0 0 15 0 0 0 15 0 0 15 0 0 15 0 15 6 0 214 0 0 214 0 0 0 15 15 0 15 15 10 10 200 15 10 15 12 12 1 15 10 0 15 0 213 15 0 223 213 0 200 0 13 209 10 10 10 15 15 0 15 15 223 0 15 15 0 0 223 15 10 0 1 12 223 213 209 209 0 0 0 209 0 0 0 0 214 223 157 139 196 196 157 139 0 0 0 0 0 0 157 139 0 0 214 223 15 15 196 196 157 139 0 216 0 216 157 139 157 139 157 139 0 0 0 0 15 15 185 161 0 0 0 214 223 209 209 214 223 209 209 157 139 209 209 0 0 15 0 15 0 15 0 15 15 15 15 15 0 0 15 15 33 215 0 0 0 0 15 15 15 15 15 15 15 15 15 223 15 223 15 223 0 0 157 139 0 0 217 218 201 216 0 0 0 0 15 15 15 15 209 209 15 15 15 15 15 15 15 15 15 15 209 223 15 15 0 209 0 15 181 209 0 0 0 0 201 216 201 216 157 139 241 241 0 15 214 214 185 185 196 196 0 15 214 214 185 185 196 196 241 241 0 15 0 15 241 241 223 223 196 196 0 0 15 223 0 0 214 214 0 0 196 196 237 237 223 223 0 0 0 0 214 214 185 185 214 214 214 214 185 185 241 241 0 0 0 0 214 214 0 0 214 214 185 185 241 241 15 15 15 15 15 15 15 15 0 209 0 209 0 0 214 214 214 214 185 185 15 15 214 214 15 15 15 15 214 214 0 15 214 214 185 185 241 241 214 214 223 223 241 241 15 15 15 15 0 0 214 214 16 10 16 10 16 10 0 0 213 214 0 0 0 0 0 223 0 0 214 214 185 185 185 15 0 223 15 0 0 0 15 15 214 214 0 15 0 15 0 15 0 15 0 15 214 214 0 15 0 15 0 15 0 15 214 214 214 214 0 15 0 15 0 15 0 15 0 15 0 15 214 214 0 0 214 214 214 214 15 15 15 15 15 15 15 15 15 15 214 214 15 15 15 15 15 15 15 15 214 214 214 214 15 15 15 15 15 15 15 15 15 15 214 214 0 223 214 223 0 223 0 223 0 0 0 0 0 0 236 288 155 0 155 0 118 118 0 15 15 0 0 0 0 0 0 0 0 0 15 15 0 0 0 0 0 0 238 0 0 52 15 0 237 0 235 38 0 147 132 132 15 15 125 97 0 0 0 162 237 14 93 0 241 0 0 0 0 0 0 170 0 0 0 0 0 123 0 0 0 0 0 0 0 0 0 0 0 0 0 0 0 0 0 0 0 0 0 0 0 8 0 0 8 0 8 8 0 8 8 0 0 0 78 78 8 8 8 0 8 0 0 0 0 0 117 8 0 0 69 14 0 0 93 14 14 15 0 15 186 0 0 224 15 0 81 0 15 147 0 0 0 0 15 0 0 213 213 0 0
