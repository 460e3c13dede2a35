32 33 34 35 36 37 38 39 40 41 42 43 44 45 46 47 48 49 50 51 52 53 54 55 56 57 58 59 60 61 62 63 64 65 66 67 68 69 70 71 72 73 74 75 76 77 78 79 80 81 82 83 84 85 86 87 88 89 90 91 92 93 94 95 96 97 98 99 100 101 102 103 104 105 106 107 108 109 110 111 112 113 114 115 116 117 118 119 120 121 122 123 124 125 126 161 162 163 164 165 166 167 168 169 170 171 172 173 174 175 176 177 178 179 180 181 182 183 184 185 186 187 188 189 190 191 192 193 194 195 196 197 198 199 200 201 202 203 204 205 206 207 208 209 210 211 212 213 214 215 216 217 218 219 220 221 222 223 224 225 226 227 228 229 230 231 232 233 234 235 236 237 238 239 240 241 242 243 244 245 246 247 248 249 250 251 252 253 254 255 256 257 258 259 260 261 262 263 264 265 266 267 268 269 270 271 272 273 274 275 276 277 278 279 280 281 282 283 284 285 286 287 288 289 290 291 292 293 294 295 296 297 298 299 300 301 302 303 304 305 306 307 308 309 310 311 312 313 314 315 316 317 318 319 320 321 322 323 324 325 326 327 328 329 330 331 332 333 334 335 336 337 338 339 340 341 342 343 344 345 346 347 348 349 350 351 352 353 354 355 356 357 358 359 360 361 362 363 364 365 366 367 368 369 370 371 372 373 374 375 376 377 378 379 380 381 382 383 8211 8212 8216 8217 8220 8221 8226 8230 8364
250 333 408 500 500 833 778 180 333 333 500 564 250 333 250 278 500 500 500 500 500 500 500 500 500 500 278 278 564 564 564 444 921 722 667 667 722 611 556 722 722 333 389 722 611 889 722 722 556 722 667 556 611 722 722 944 722 722 611 333 278 333 469 500 333 444 500 444 500 444 333 500 500 278 278 500 278 778 500 500 500 500 333 389 278 500 500 722 500 500 444 480 200 480 541 333 500 500 500 500 200 500 333 760 276 500 564 333 760 500 400 549 300 300 333 576 453 250 333 300 310 500 750 750 750 444 722 722 722 722 722 722 889 667 611 611 611 611 333 333 333 333 722 722 722 722 722 722 722 564 722 722 722 722 722 722 556 500 444 444 444 444 444 444 667 444 444 444 444 444 278 278 278 278 500 500 500 500 500 500 500 549 500 500 500 500 500 500 500 500 722 444 722 444 722 444 667 444 667 444 667 444 667 444 722 646 722 500 611 444 611 444 611 444 611 444 611 444 722 500 722 500 722 500 722 500 722 500 722 500 333 278 333 278 333 278 333 278 333 278 708 552 389 278 722 500 500 611 278 611 278 611 406 611 344 611 278 722 500 722 500 722 500 604 702 495 722 500 722 500 722 500 889 722 667 333 667 333 667 333 556 389 556 389 556 389 556 389 611 278 611 427 611 278 722 500 722 500 722 500 722 500 722 500 722 500 944 722 722 500 722 611 444 611 444 611 444 278 500 1000 333 333 444 444 350 1000 500
250 333 420 500 500 833 778 214 333 333 500 675 250 333 250 278 500 500 500 500 500 500 500 500 500 500 333 333 675 675 675 500 920 611 611 667 722 611 611 722 722 333 444 667 556 833 667 722 611 722 611 500 556 722 611 833 611 556 556 389 278 389 422 500 333 500 500 444 500 444 278 500 500 278 278 444 278 722 500 500 500 500 389 389 278 500 444 667 444 444 389 400 275 400 541 389 500 500 500 500 275 500 333 760 276 500 675 333 760 500 400 549 300 300 333 576 523 250 333 300 310 500 750 750 750 500 611 611 611 611 611 611 889 667 611 611 611 611 333 333 333 333 722 667 722 722 722 722 722 675 722 722 722 722 722 556 611 500 500 500 500 500 500 500 667 444 444 444 444 444 278 278 278 278 500 500 500 500 500 500 500 549 500 500 500 500 500 444 500 444 611 500 611 500 611 500 667 444 667 444 667 444 667 444 722 608 722 500 611 444 611 444 611 444 611 444 611 444 722 500 722 500 722 500 722 500 722 500 722 500 333 278 333 278 333 278 333 278 333 278 750 500 444 278 667 444 444 556 278 556 278 556 364 556 323 556 278 667 500 667 500 667 500 577 696 482 722 500 722 500 722 500 944 667 611 389 611 389 611 389 500 389 500 389 500 389 500 389 556 278 556 364 556 278 722 500 722 500 722 500 722 500 722 500 722 500 833 667 556 444 556 556 389 556 389 556 389 278 500 889 333 333 556 556 350 889 500
250 333 555 500 500 1000 833 278 333 333 500 570 250 333 250 278 500 500 500 500 500 500 500 500 500 500 333 333 570 570 570 500 930 722 667 722 722 667 611 778 778 389 500 778 667 944 722 778 611 778 722 556 667 722 722 1000 722 722 667 333 278 333 581 500 333 500 556 444 556 444 333 500 556 278 333 556 278 833 556 500 556 556 444 389 333 556 500 722 500 500 444 394 220 394 520 333 500 500 500 500 220 500 333 747 300 500 570 333 747 500 400 549 300 300 333 576 540 250 333 300 330 500 750 750 750 500 722 722 722 722 722 722 1000 722 667 667 667 667 389 389 389 389 722 722 778 778 778 778 778 570 778 722 722 722 722 722 611 556 500 500 500 500 500 500 722 444 444 444 444 444 278 278 278 278 500 556 500 500 500 500 500 549 500 556 556 556 556 500 556 500 722 500 722 500 722 500 722 444 722 444 722 444 722 444 722 733 722 556 667 444 667 444 667 444 667 444 667 444 778 500 778 500 778 500 778 500 778 556 778 556 389 278 389 278 389 278 389 278 389 278 823 552 500 333 778 556 556 667 278 667 278 667 469 667 396 667 278 722 556 722 556 722 556 729 769 556 778 500 778 500 778 500 1000 722 722 444 722 444 722 444 556 389 556 389 556 389 556 389 667 333 667 521 667 333 722 556 722 556 722 556 722 556 722 556 722 556 1000 722 722 500 722 667 444 667 444 667 444 278 500 1000 333 333 500 500 350 1000 500
250 389 555 500 500 833 778 278 333 333 500 570 250 333 250 278 500 500 500 500 500 500 500 500 500 500 333 333 570 570 570 500 832 667 667 667 722 667 667 722 778 389 500 667 611 889 722 722 611 722 667 556 611 722 667 889 667 611 611 333 278 333 570 500 333 500 500 444 500 444 333 500 556 278 278 500 278 778 556 500 500 500 389 389 278 556 444 667 500 444 389 348 220 348 570 389 500 500 500 500 220 500 333 747 266 500 606 333 747 500 400 549 300 300 333 576 500 250 333 300 300 500 750 750 750 500 667 667 667 667 667 667 944 667 667 667 667 667 389 389 389 389 722 722 722 722 722 722 722 570 722 722 722 722 722 611 611 500 500 500 500 500 500 500 722 444 444 444 444 444 278 278 278 278 500 556 500 500 500 500 500 549 500 556 556 556 556 444 500 444 667 500 667 500 667 500 667 444 667 444 667 444 667 444 722 749 722 500 667 444 667 444 667 444 667 444 667 444 722 500 722 500 722 500 722 500 778 556 778 556 389 278 389 278 389 278 389 278 389 278 823 552 500 278 667 500 500 611 278 611 278 611 521 611 375 611 278 722 556 722 556 722 556 719 784 541 722 500 722 500 722 500 944 722 667 389 667 389 667 389 556 389 556 389 556 389 556 389 611 278 611 531 611 278 722 556 722 556 722 556 722 556 722 556 722 556 889 667 611 444 611 611 389 611 389 611 389 333 500 1000 333 333 500 500 350 1000 500
278 278 355 556 556 889 667 191 333 333 389 584 278 333 278 278 556 556 556 556 556 556 556 556 556 556 278 278 584 584 584 556 1015 667 667 722 722 667 611 778 722 278 500 667 556 833 722 778 667 778 722 667 611 722 667 944 667 667 611 278 278 278 469 556 333 556 556 500 556 556 278 556 556 222 222 500 222 833 556 556 556 556 333 500 278 556 500 722 500 500 500 334 260 334 584 333 556 556 556 556 260 556 333 737 370 556 584 333 737 552 400 549 333 333 333 576 537 278 333 333 365 556 834 834 834 611 667 667 667 667 667 667 1000 722 667 667 667 667 278 278 278 278 722 722 778 778 778 778 778 584 778 722 722 722 722 667 667 611 556 556 556 556 556 556 889 500 556 556 556 556 278 278 278 278 556 556 556 556 556 556 556 549 611 556 556 556 556 500 556 500 667 556 667 556 667 556 722 500 722 500 722 500 722 500 722 615 722 556 667 556 667 556 667 556 667 556 667 556 778 556 778 556 778 556 778 556 722 556 722 556 278 278 278 278 278 278 278 222 278 278 735 444 500 222 667 500 500 556 222 556 222 556 292 556 334 556 222 722 556 722 556 722 556 604 723 556 778 556 778 556 778 556 1000 944 722 333 722 333 722 333 667 500 667 500 667 500 667 500 611 278 611 375 611 278 722 556 722 556 722 556 722 556 722 556 722 556 944 722 667 500 667 611 500 611 500 611 500 222 556 1000 222 222 333 333 350 1000 556
278 333 474 556 556 889 722 238 333 333 389 584 278 333 278 278 556 556 556 556 556 556 556 556 556 556 333 333 584 584 584 611 975 722 722 722 722 667 611 778 722 278 556 722 611 833 722 778 667 778 722 667 611 722 667 944 667 667 611 333 278 333 584 556 333 556 611 556 611 556 333 611 611 278 278 556 278 889 611 611 611 611 389 556 333 611 556 778 556 556 500 389 280 389 584 333 556 556 556 556 280 556 333 737 370 556 584 333 737 552 400 549 333 333 333 576 556 278 333 333 365 556 834 834 834 611 722 722 722 722 722 722 1000 722 667 667 667 667 278 278 278 278 722 722 778 778 778 778 778 584 778 722 722 722 722 667 667 611 556 556 556 556 556 556 889 556 556 556 556 556 278 278 278 278 611 611 611 611 611 611 611 549 611 611 611 611 611 556 611 556 722 556 722 556 722 556 722 556 722 556 722 556 722 556 722 719 722 611 667 556 667 556 667 556 667 556 667 556 778 611 778 611 778 611 778 611 722 611 722 611 278 278 278 278 278 278 278 278 278 278 785 556 556 278 722 556 556 611 278 611 278 611 385 611 479 611 278 722 611 722 611 722 611 708 723 611 778 611 778 611 778 611 1000 944 722 389 722 389 722 389 667 556 667 556 667 556 667 556 611 333 611 479 611 333 722 611 722 611 722 611 722 611 722 611 722 611 944 778 667 556 667 611 500 611 500 611 500 278 556 1000 278 278 500 500 350 1000 556
278 333 474 556 556 889 722 238 333 333 389 584 278 333 278 278 556 556 556 556 556 556 556 556 556 556 333 333 584 584 584 611 975 722 722 722 722 667 611 778 722 278 556 722 611 833 722 778 667 778 722 667 611 722 667 944 667 667 611 333 278 333 584 556 333 556 611 556 611 556 333 611 611 278 278 556 278 889 611 611 611 611 389 556 333 611 556 778 556 556 500 389 280 389 584 333 556 556 556 556 280 556 333 737 370 556 584 333 737 552 400 549 333 333 333 576 556 278 333 333 365 556 834 834 834 611 722 722 722 722 722 722 1000 722 667 667 667 667 278 278 278 278 722 722 778 778 778 778 778 584 778 722 722 722 722 667 667 611 556 556 556 556 556 556 889 556 556 556 556 556 278 278 278 278 611 611 611 611 611 611 611 549 611 611 611 611 611 556 611 556 722 556 722 556 722 556 722 556 722 556 722 556 722 556 722 740 722 611 667 556 667 556 667 556 667 556 667 556 778 611 778 611 778 611 778 611 722 611 722 611 278 278 278 278 278 278 278 278 278 278 782 556 556 278 722 556 556 611 278 611 278 611 396 611 479 611 278 722 611 722 611 722 611 708 723 611 778 611 778 611 778 611 1000 944 722 389 722 389 722 389 667 556 667 556 667 556 667 556 611 333 611 479 611 333 722 611 722 611 722 611 722 611 722 611 722 611 944 778 667 556 667 611 500 611 500 611 500 278 556 1000 278 278 500 500 350 1000 556
313 395 469 754 626 855 812 275 426 426 470 754 313 374 313 329 626 626 626 626 626 626 626 626 626 626 332 332 754 754 754 527 900 698 760 716 780 686 639 769 850 421 426 782 633 996 822 784 677 784 748 650 669 785 698 1011 698 642 657 426 329 426 754 450 450 583 629 548 629 572 387 629 654 342 325 624 342 952 654 600 629 629 474 506 416 654 523 774 536 523 511 579 327 579 754 395 626 626 572 626 327 470 450 900 438 562 754 374 900 450 450 754 394 394 450 659 572 313 450 394 450 562 938 938 938 527 698 698 698 698 698 698 931 716 686 686 686 686 421 421 421 421 787 822 784 784 784 784 784 754 784 785 785 785 785 642 681 684 583 583 583 583 583 583 877 548 572 572 572 572 342 342 342 342 600 654 600 600 600 600 600 754 600 654 654 654 654 523 629 523 698 583 698 583 698 583 716 548 716 548 716 548 716 548 780 629 787 629 686 572 686 572 686 572 686 572 686 572 769 629 769 629 769 629 769 629 850 654 850 654 421 342 421 342 421 342 421 342 421 342 848 676 426 325 782 624 624 633 342 633 342 633 342 633 342 639 346 822 654 822 654 822 654 907 785 654 784 600 784 600 784 600 1062 925 748 474 748 474 748 474 650 506 650 506 650 506 650 506 669 416 669 416 669 416 785 654 785 654 785 654 785 654 785 654 785 654 1011 774 642 523 642 657 511 657 511 657 511 387 450 900 313 313 518 518 575 900 626
313 410 469 754 626 901 785 275 411 411 470 754 342 374 342 329 626 626 626 626 626 626 626 626 626 626 360 360 754 754 754 522 900 696 686 660 747 615 615 738 753 334 334 697 573 896 753 765 659 765 693 648 614 730 696 993 694 651 652 411 329 411 754 450 450 607 644 533 644 610 391 644 641 308 308 598 308 938 641 618 644 644 444 536 430 641 586 831 580 586 523 641 329 641 754 410 626 626 572 626 329 450 450 900 507 581 754 374 900 450 450 754 394 394 450 662 572 342 450 394 507 581 932 932 932 522 696 696 696 696 696 696 976 660 615 615 615 615 334 334 334 334 754 753 765 765 765 765 765 754 765 730 730 730 730 651 664 647 607 607 607 607 607 607 943 533 610 610 610 610 308 308 308 308 618 641 618 618 618 618 618 754 618 641 641 641 641 586 644 586 696 607 696 607 696 607 660 533 660 533 660 533 660 533 747 644 754 644 615 610 615 610 615 610 615 610 615 610 738 644 738 644 738 644 738 644 753 641 876 711 334 308 334 308 334 308 334 308 334 308 669 617 334 308 697 598 598 573 308 573 308 573 431 573 501 578 334 753 641 753 641 753 641 884 753 641 765 618 765 618 765 618 1050 984 693 444 693 444 693 444 648 536 648 536 648 536 648 536 614 430 614 430 614 430 730 641 730 641 730 641 730 641 730 641 730 641 993 831 651 586 651 652 523 652 523 652 523 391 450 900 342 342 591 591 575 900 626
232 316 374 752 551 865 805 189 339 339 415 703 232 252 232 367 551 551 551 551 551 551 551 551 551 551 251 251 710 703 710 451 915 977 1100 819 1054 821 885 945 926 744 779 971 904 1438 1139 1058 1120 1099 1158 1006 943 1041 1138 1441 982 1032 771 334 367 334 752 415 415 648 547 456 654 469 471 668 548 442 365 526 318 1074 759 536 664 559 573 647 482 747 585 934 573 589 510 333 139 333 752 316 551 551 551 551 251 415 415 915 390 526 743 279 915 415 415 703 279 279 415 564 551 205 415 279 385 526 279 279 279 451 637 637 637 637 637 637 915 680 644 644 644 644 310 310 310 310 722 790 734 734 734 734 734 576 734 757 757 757 757 575 590 582 511 511 511 511 511 511 854 475 506 506 506 506 234 234 234 234 517 559 517 517 517 517 517 703 517 559 559 559 559 479 555 479 637 511 637 511 637 511 680 475 279 279 279 279 680 475 716 555 722 555 644 506 279 279 644 506 644 506 644 506 279 279 713 555 279 279 713 555 279 279 279 279 310 234 310 234 279 279 310 234 310 234 716 448 279 279 662 520 279 579 234 579 234 579 234 279 279 583 239 790 559 790 559 790 559 279 757 559 734 517 279 279 734 517 1052 903 667 393 667 393 667 393 600 428 279 279 600 428 600 428 581 316 581 316 279 279 757 559 757 559 279 279 757 559 757 559 757 559 279 279 279 279 575 609 441 609 441 609 441 285 415 915 232 232 426 426 355 825 551
