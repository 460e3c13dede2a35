0 655 655 655 725 666 666 655 694 694 655 565 104 273 105 660 666 661 663 663 659 655 663 655 666 663 470 470 574 458 574 663 667 661 655 663 655 655 655 663 655 655 655 655 655 655 655 663 655 663 655 663 655 655 655 655 655 655 655 694 660 694 655 0 696 470 694 472 694 472 705 514 694 663 663 694 694 472 472 472 472 481 472 472 563 459 459 459 459 459 459 694 694 694 414 470 655 663 535 655 694 679 632 666 666 417 357 273 666 755 666 565 660 660 696 459 655 391 9 658 666 417 658 658 660 470 859 859 859 837 811 820 655 663 859 859 859 811 859 859 859 811 655 837 859 859 859 837 811 537 680 859 859 859 811 859 655 705 696 696 696 674 632 725 472 472 696 696 696 632 696 696 696 632 706 674 696 696 696 674 632 566 500 696 696 696 632 696 694 632 774 611 847 684 661 470 859 696 859 696 826 663 859 696 859 695 655 694 774 611 847 684 826 663 655 472 859 696 859 696 847 684 826 663 663 727 859 879 655 694 837 674 774 611 847 684 655 663 826 459 655 663 859 696 655 694 459 859 878 655 694 655 695 655 694 655 694 859 696 655 472 859 696 694 660 472 774 611 847 684 859 696 659 472 859 696 655 472 859 696 859 696 859 696 663 472 859 696 655 563 859 707 655 563 837 674 774 611 847 684 888 725 859 696 655 459 859 696 859 696 811 859 696 826 663 859 696 705 667 667 667 667 667 667 667 667 667 667 667 667 667 667 667 470 706 720 661 391 656 656 656 667 663 667 656 663 720 661 655 655 661 655 655 655 663 655 655 661 655 655 655 663 655 655 667 655 655 655 655 655 655 663 811 811 706 706 706 706 720 472 705 459 699 472 703 472 700 459 459 705 459 459 699 472 459 470 472 512 459 471 472 459 602 469 632 632 706 706 706 859 813 655 859 663 663 655 813 655 655 655 655 859 857 848 655 661 655 655 655 655 655 655 663 655 848 655 655 655 655 663 655 655 663 655 655 655 655 655 655 655 655 655 655 655 663 663 655 470 716 459 459 459 472 459 472 459 685 459 459 459 459 472 459 472 472 459 459 694 459 459 459 459 459 459 459 459 472 472 459 685 632 694 696 472 472 663 632 663 459 459 694 696 685 685 459 667 667 667 667 667 667 821 582 667 667 667 667 667 667 667 667 667 667 667 667 667 667 667 667 667 667 667 667 667 667 667 667 667 667 667 667 667 667 667 667 667 667 667 667 667 667 667 667 667 667 667 667 667 667 667 667 667 667 667 667 667 667 667 667 667 667 667 667 667 667 667 667 667 667 667 667 667 667 667 667 667 667 667 667 667 667 667 667 667 667 667 667 667 667 667 667 667 667 667 667 667 667 667 667 667 667 667 667 667 667 667 667 667 667 667 667 667 667 667 667 667 667 667 667 667 667 667 667 667 667 667 667 667 667 667 667 667 667 667 667 667 667 667 667 667 667 667 667 667 667 667 667 667 667 667 667 667 667 667 667 667 667 667 667 667 667 667 667 667 667 667 667 667 667 667 667 667 667 667 667 667 667 667 667 667 667 667 667 667 667 667 667 667 667 667 667 667 667 667 667 667 667 667 667 667 667 667 667 667 667 667 667 667 667 667 667 667 667 667 667 667 667 667 667 667 667 667 667 667 667 667 667 667 667 667 667 667 667 859 696 667 667 667 667 667 667 258 258 667 666 667 666 104 451 105 667 663 667 667 655
0 15 0 0 77 14 10 0 213 213 0 0 154 0 15 10 10 0 0 10 0 10 10 0 10 10 15 154 0 0 0 15 190 0 3 10 2 0 0 10 0 0 10 0 0 0 0 10 0 163 0 10 0 10 16 16 0 0 0 134 10 134 0 129 0 10 10 10 10 10 0 216 0 0 213 0 0 0 0 10 213 213 0 10 10 10 10 10 0 216 0 134 216 134 0 201 0 0 0 0 216 125 0 10 0 0 0 0 10 0 0 0 0 0 0 213 126 0 213 0 0 0 0 0 0 208 0 0 0 0 0 0 0 213 0 0 0 0 0 0 0 0 2 0 10 10 10 10 10 0 27 10 10 10 10 0 0 10 10 10 10 10 10 10 10 213 10 10 10 10 0 0 0 0 10 0 10 10 10 10 10 0 42 10 10 10 10 216 213 216 0 10 0 10 197 197 10 10 10 10 10 10 10 10 2 10 2 10 0 10 0 10 0 10 197 197 0 10 10 216 10 216 10 216 213 216 0 0 0 0 0 0 0 0 0 0 197 197 0 0 10 213 10 213 213 213 0 0 0 213 213 0 0 0 0 0 0 0 0 213 213 0 0 0 10 213 10 10 10 10 10 10 3 10 0 0 213 213 0 0 10 10 10 10 213 213 10 10 213 213 0 10 0 10 10 10 10 10 10 10 10 10 10 10 200 197 16 10 0 216 0 0 0 0 0 0 0 0 0 0 0 0 0 0 0 0 0 0 0 0 0 0 0 154 0 0 0 0 0 0 0 0 10 0 0 0 10 0 3 0 0 0 0 0 10 0 0 0 0 0 0 10 0 0 0 0 0 0 0 0 0 0 0 0 10 10 213 10 10 10 213 213 10 10 177 213 10 10 0 0 214 10 177 10 10 213 177 10 10 10 213 213 213 10 10 10 10 10 10 0 0 213 0 10 10 0 0 10 10 0 0 0 0 10 213 0 0 3 0 213 0 0 10 0 0 0 10 0 0 10 0 0 10 0 10 0 0 213 0 0 213 0 0 0 10 10 0 10 10 0 0 194 10 0 10 0 0 0 10 0 0 10 0 213 10 0 216 213 0 194 0 0 209 0 0 0 10 10 0 10 10 213 0 10 10 0 0 213 10 0 0 0 0 216 197 0 0 0 0 0 0 0 0 0 0 0 0 0 0 0 0 0 0 0 0 0 0 0 0 0 0 0 0 0 0 0 0 0 0 0 0 0 0 0 0 0 0 0 0 0 0 0 0 0 0 0 0 0 0 0 0 0 0 0 0 0 0 0 0 0 0 0 0 0 0 0 0 0 0 0 0 0 0 0 0 0 0 0 0 0 0 0 0 0 0 0 0 0 0 0 0 0 0 0 0 0 0 0 0 0 0 0 0 0 0 0 0 0 0 0 0 0 0 0 0 0 0 0 0 0 0 0 0 0 0 0 0 0 0 0 0 0 0 0 0 0 0 0 0 0 0 0 0 0 0 0 0 0 0 0 0 0 0 0 0 0 0 0 0 0 0 0 0 0 0 0 0 0 0 0 0 0 0 0 0 0 0 0 0 0 0 0 0 0 0 0 0 0 0 0 0 0 0 0 0 0 0 0 0 0 0 0 0 0 0 0 0 0 0 0 0 0 0 0 0 0 0 0 0 0 0 0 0 0 0 0 0 0 0 0 0 0 0 0 216 0 0 0 0 0 0 0 0 0 0 0 0 154 0 15 0 10 0 0 0
0 655 655 655 725 666 666 655 694 694 655 565 104 273 105 660 666 661 663 663 659 655 663 655 666 663 469 469 574 458 574 663 667 661 655 663 655 655 655 663 655 655 655 655 655 655 655 663 655 663 655 663 655 655 655 655 655 655 655 694 660 694 655 0 695 471 694 472 694 472 705 471 694 663 663 694 694 472 472 472 472 472 472 472 563 459 459 459 459 459 459 694 694 694 414 470 655 663 535 655 694 679 650 666 666 417 357 273 666 755 666 565 660 660 695 459 655 391 14 658 666 417 658 658 660 470 858 858 859 851 813 820 655 663 858 858 859 829 858 858 859 829 655 851 858 858 859 851 829 537 680 858 858 859 829 858 655 705 695 695 696 675 650 723 472 472 695 695 696 650 695 695 696 650 706 675 695 695 696 675 650 566 500 695 695 696 650 695 694 650 784 621 847 684 661 471 858 695 859 696 826 663 859 696 859 694 655 694 784 621 847 684 826 663 655 472 859 696 859 696 847 684 826 663 663 727 859 883 655 694 838 675 784 621 847 684 655 663 826 459 655 663 859 696 655 694 459 858 883 655 694 655 694 655 694 655 694 858 695 655 472 859 696 666 660 472 784 621 847 684 869 706 659 472 858 695 655 472 859 696 858 695 859 696 663 472 859 696 655 563 859 694 655 563 838 675 784 621 847 684 886 723 869 706 655 459 859 696 859 696 829 858 695 826 663 859 696 705 667 667 667 667 667 667 667 667 667 667 667 667 667 667 667 469 705 720 661 391 656 656 656 667 663 667 656 663 720 661 655 655 661 655 655 655 663 655 655 661 655 655 655 663 655 655 667 655 655 655 655 655 655 663 829 829 705 705 705 705 720 472 705 459 699 472 701 472 700 459 459 705 459 459 699 472 459 470 472 516 459 471 472 459 602 469 650 650 705 705 705 858 846 655 881 663 663 655 832 655 655 655 655 858 857 875 655 661 655 655 655 655 655 655 662 655 875 655 655 655 655 663 655 655 663 655 655 655 655 655 655 655 655 655 655 655 663 663 655 471 716 473 469 694 472 472 472 459 712 459 471 459 459 472 472 472 472 472 459 694 459 459 459 459 459 459 459 459 472 472 469 699 650 694 695 472 472 663 650 663 471 459 694 695 699 712 459 667 667 667 667 667 667 821 582 667 667 667 667 667 667 667 667 667 667 667 667 667 667 667 667 667 667 667 667 667 667 667 667 667 667 667 667 667 667 667 667 667 667 667 667 667 667 667 667 667 667 667 667 667 667 667 667 667 667 667 667 667 667 667 667 667 667 667 667 667 667 667 667 667 667 667 667 667 667 667 667 667 667 667 667 667 667 667 667 667 667 667 667 667 667 667 667 667 667 667 667 667 667 667 667 667 667 667 667 667 667 667 667 667 667 667 667 667 667 667 667 667 667 667 667 667 667 667 667 667 667 667 667 667 667 667 667 667 667 667 667 667 667 667 667 667 667 667 667 667 667 667 667 667 667 667 667 667 667 667 667 667 667 667 667 667 667 667 667 667 667 667 667 667 667 667 667 667 667 667 667 667 667 667 667 667 667 667 667 667 667 667 667 667 667 667 667 667 667 667 667 667 667 667 667 667 667 667 667 667 667 667 667 667 667 667 667 667 667 667 667 667 667 667 667 667 667 667 667 667 667 667 667 667 667 667 667 667 667 858 695 667 667 667 667 667 667 258 258 666 666 666 666 104 451 105 667 663 667 667 655
0 15 0 0 77 14 10 0 213 213 0 0 154 0 15 10 10 0 0 10 0 10 10 0 10 10 15 154 0 0 0 15 190 0 3 10 2 0 0 9 0 0 10 0 0 0 0 10 0 163 0 10 0 10 16 16 0 0 0 134 10 134 0 129 0 11 10 10 11 10 213 213 0 0 213 0 0 0 0 10 213 213 0 10 10 12 10 10 0 216 0 134 216 134 0 200 0 0 0 0 216 125 0 10 0 0 0 0 10 0 0 0 0 0 0 213 126 0 209 0 0 0 0 0 0 208 0 0 0 0 0 0 0 209 0 0 0 0 0 0 0 0 2 0 10 10 10 10 10 0 27 10 10 10 10 0 0 10 11 11 11 11 11 11 11 209 10 10 10 10 0 0 0 0 13 0 10 10 10 10 10 0 42 12 12 12 12 216 213 216 0 11 0 11 197 197 10 10 10 10 10 10 10 10 2 11 2 11 0 10 0 10 0 10 197 197 0 10 9 213 9 213 9 213 213 213 0 0 0 0 0 0 0 0 0 0 197 197 0 0 10 213 10 213 213 213 0 0 0 213 213 0 0 0 0 0 0 0 0 213 213 0 0 0 10 213 10 10 10 10 10 10 3 10 0 0 213 213 0 0 10 10 10 10 209 209 10 10 209 209 0 10 0 10 10 12 10 12 10 12 10 12 10 12 197 197 16 10 0 216 0 0 0 0 0 0 0 213 0 0 0 0 0 0 0 0 0 0 0 0 0 0 0 154 0 0 0 0 0 0 0 0 10 0 0 0 10 0 3 0 0 0 0 0 10 0 0 0 0 0 0 10 0 0 0 0 0 0 0 0 0 0 0 0 11 10 214 10 10 11 213 213 10 10 172 214 10 10 0 0 214 10 177 10 10 213 172 10 10 10 213 213 213 10 10 10 10 10 10 0 0 213 0 10 10 0 0 10 10 0 0 0 0 10 204 0 0 3 0 204 0 0 10 0 0 0 10 0 0 10 0 0 10 0 10 0 0 204 0 0 204 0 0 0 10 10 0 11 10 10 10 10 10 10 10 12 12 0 10 10 0 10 0 213 10 0 216 213 0 200 0 13 200 10 10 10 10 10 0 10 10 213 0 10 10 0 0 213 10 10 0 0 12 216 200 0 0 0 0 0 0 0 0 0 0 0 0 0 0 0 0 0 0 0 0 0 0 0 0 0 0 0 0 0 0 0 0 0 0 0 0 0 0 0 0 0 0 0 0 0 0 0 0 0 0 0 0 0 0 0 0 0 0 0 0 0 0 0 0 0 0 0 0 0 0 0 0 0 0 0 0 0 0 0 0 0 0 0 0 0 0 0 0 0 0 0 0 0 0 0 0 0 0 0 0 0 0 0 0 0 0 0 0 0 0 0 0 0 0 0 0 0 0 0 0 0 0 0 0 0 0 0 0 0 0 0 0 0 0 0 0 0 0 0 0 0 0 0 0 0 0 0 0 0 0 0 0 0 0 0 0 0 0 0 0 0 0 0 0 0 0 0 0 0 0 0 0 0 0 0 0 0 0 0 0 0 0 0 0 0 0 0 0 0 0 0 0 0 0 0 0 0 0 0 0 0 0 0 0 0 0 0 0 0 0 0 0 0 0 0 0 0 0 0 0 0 0 0 0 0 0 0 0 0 0 0 0 0 0 0 0 0 0 0 216 0 0 0 0 0 0 0 0 0 0 0 0 154 0 15 0 10 0 0 0
0 655 655 655 725 666 666 655 694 694 660 565 147 278 148 659 666 661 663 663 659 655 663 655 666 663 469 469 583 467 583 663 667 661 655 663 655 655 655 663 655 655 655 655 655 655 655 663 655 663 655 663 655 655 655 655 655 655 655 694 659 694 655 0 695 470 694 472 694 471 705 514 694 694 694 694 694 472 472 472 472 481 474 472 563 459 459 459 459 459 459 694 694 694 423 470 655 663 542 655 694 679 669 666 666 417 368 278 666 753 666 565 660 659 695 459 655 412 28 658 665 417 658 658 659 470 858 858 869 859 833 829 655 663 858 858 869 833 858 858 869 833 655 859 858 858 869 859 833 542 680 858 858 869 833 858 655 705 695 695 706 697 669 725 472 472 695 695 706 669 695 695 706 669 713 697 695 695 706 697 669 575 500 695 695 706 669 695 694 669 784 621 868 705 661 470 858 695 901 706 857 694 869 706 869 695 655 694 784 621 868 705 857 694 655 471 869 706 901 706 868 705 857 694 663 768 869 908 655 694 859 696 784 621 868 705 655 694 857 459 655 694 869 706 655 694 459 858 897 655 694 666 694 655 694 655 694 858 695 655 472 869 706 693 660 472 784 621 868 705 869 706 659 472 858 695 655 474 869 706 858 695 869 706 663 472 869 706 655 563 869 699 655 563 859 696 784 621 868 705 888 725 869 706 655 459 869 706 869 706 833 858 695 857 694 869 706 705 667 667 667 667 667 667 667 667 667 667 667 667 667 667 667 469 744 744 661 412 656 656 656 667 663 667 656 663 744 661 655 655 661 655 655 655 663 655 655 661 655 655 655 663 655 655 667 655 655 655 655 655 655 663 833 833 744 744 744 744 744 472 705 459 699 472 703 472 700 459 459 705 459 459 703 472 459 470 472 521 459 471 472 459 602 471 669 669 744 744 744 858 833 655 858 663 663 655 833 655 655 655 655 858 858 852 655 661 655 655 655 655 655 655 663 655 852 655 655 655 655 663 655 655 663 655 655 655 655 655 655 655 655 655 655 655 663 663 655 470 716 459 459 459 471 459 472 459 689 459 459 459 459 472 459 472 472 459 459 694 459 459 459 459 459 459 459 459 472 472 459 701 669 694 695 472 472 694 669 694 459 459 694 695 701 689 459 667 667 667 667 667 667 819 602 667 667 667 667 667 667 667 667 667 667 667 667 667 667 667 667 667 667 667 667 667 667 667 667 667 667 667 667 667 667 667 667 667 667 667 667 667 667 667 667 667 667 667 667 667 667 667 667 667 667 667 667 667 667 667 667 667 667 667 667 667 667 667 667 667 667 667 667 667 667 667 667 667 667 667 667 667 667 667 667 667 667 667 667 667 667 667 667 667 667 667 667 667 667 667 667 667 667 667 667 667 667 667 667 667 667 667 667 667 667 667 667 667 667 667 667 667 667 667 667 667 667 667 667 667 667 667 667 667 667 667 667 667 667 667 667 667 667 667 667 667 667 667 667 667 667 667 667 667 667 667 667 667 667 667 667 667 667 667 667 667 667 667 667 667 667 667 667 667 667 667 667 667 667 667 667 667 667 667 667 667 667 667 667 667 667 667 667 667 667 667 667 667 667 667 667 667 667 667 667 667 667 667 667 667 667 667 667 667 667 667 667 667 667 667 667 667 667 667 667 667 667 667 667 667 667 667 667 667 667 858 695 667 667 667 667 667 667 269 269 666 666 666 666 147 467 148 667 663 667 667 655
0 15 0 0 77 14 10 0 213 213 0 0 155 0 15 10 10 0 0 10 0 10 10 0 10 10 15 155 0 0 0 15 190 0 3 10 2 0 0 10 0 0 10 0 0 0 0 10 0 163 0 10 0 10 16 16 0 0 0 134 10 134 0 140 0 10 10 10 10 10 0 221 0 0 213 0 0 0 0 10 213 213 0 10 10 13 10 10 0 216 0 134 216 134 0 200 0 0 0 0 216 125 0 10 0 0 0 0 10 0 0 0 0 0 0 213 126 0 207 0 0 0 1 0 1 208 0 0 0 0 0 0 0 207 0 0 0 0 0 0 0 0 2 0 10 10 10 10 10 0 27 10 10 10 10 0 0 10 10 10 10 10 10 10 10 207 10 10 10 10 0 0 0 0 10 0 10 10 10 10 10 0 42 13 13 13 13 216 213 216 0 10 0 10 210 210 10 10 10 10 10 10 10 10 2 10 2 10 0 10 0 10 0 10 210 210 0 10 10 221 10 221 10 221 256 221 0 0 0 0 0 0 0 0 0 0 210 210 0 0 10 213 10 213 256 256 0 0 0 256 256 0 0 0 0 0 0 0 0 256 256 0 0 0 10 213 10 10 10 10 10 10 4 10 0 0 256 256 0 0 10 10 10 10 207 207 10 10 207 207 0 10 0 10 10 13 10 13 10 13 10 13 10 13 210 210 16 10 0 216 0 0 0 0 0 0 0 0 0 0 0 0 0 0 0 0 0 0 0 0 0 0 0 155 0 0 0 0 0 0 0 0 10 0 0 0 10 0 3 0 0 0 0 0 10 0 0 0 0 0 0 10 0 0 0 0 0 0 0 0 0 0 0 0 10 10 213 10 10 10 213 213 15 10 191 213 10 10 0 0 213 10 191 10 10 213 191 10 10 10 213 213 213 10 10 10 10 10 10 0 0 220 0 10 10 0 0 10 10 0 0 0 0 10 204 0 0 3 0 214 0 0 10 0 0 0 10 0 0 10 0 0 10 0 10 0 0 214 0 0 214 0 0 0 10 10 0 10 10 0 0 174 10 0 10 0 0 0 10 0 0 10 0 213 10 0 216 213 0 174 0 0 174 0 0 0 10 10 0 10 10 215 0 10 10 0 0 213 10 0 0 0 0 216 178 0 0 0 0 0 0 0 0 0 0 0 0 0 0 0 0 0 0 0 0 0 0 0 0 0 0 0 0 0 0 0 0 0 0 0 0 0 0 0 0 0 0 0 0 0 0 0 0 0 0 0 0 0 0 0 0 0 0 0 0 0 0 0 0 0 0 0 0 0 0 0 0 0 0 0 0 0 0 0 0 0 0 0 0 0 0 0 0 0 0 0 0 0 0 0 0 0 0 0 0 0 0 0 0 0 0 0 0 0 0 0 0 0 0 0 0 0 0 0 0 0 0 0 0 0 0 0 0 0 0 0 0 0 0 0 0 0 0 0 0 0 0 0 0 0 0 0 0 0 0 0 0 0 0 0 0 0 0 0 0 0 0 0 0 0 0 0 0 0 0 0 0 0 0 0 0 0 0 0 0 0 0 0 0 0 0 0 0 0 0 0 0 0 0 0 0 0 0 0 0 0 0 0 0 0 0 0 0 0 0 0 0 0 0 0 0 0 0 0 0 0 0 0 0 0 0 0 0 0 0 0 0 0 0 0 0 0 0 0 216 0 0 0 0 0 0 0 0 0 0 0 0 155 0 15 0 10 0 0 0
0 655 655 655 725 666 665 655 694 694 667 565 147 278 148 659 666 661 663 663 659 655 663 655 666 662 469 469 583 467 583 663 667 661 655 663 655 655 655 663 655 655 655 655 655 655 655 663 655 663 655 663 655 655 655 655 655 655 655 694 659 694 655 0 695 471 694 472 694 472 705 472 694 694 694 694 694 472 472 472 472 472 472 472 563 459 460 459 459 459 459 694 694 694 423 470 655 663 542 655 694 679 669 666 666 417 368 278 666 755 666 565 660 660 695 459 655 412 23 658 666 417 658 658 660 468 858 858 869 845 833 812 655 663 858 858 869 833 858 858 869 833 655 845 858 858 869 845 833 542 680 858 858 869 833 858 655 705 695 695 706 682 669 725 472 472 695 695 706 669 695 695 706 669 713 682 695 695 706 682 669 575 500 695 695 706 669 695 694 669 799 636 867 704 661 471 858 695 869 706 857 694 869 706 869 694 655 694 799 636 867 704 857 694 655 472 869 706 869 706 867 704 857 694 663 768 869 893 655 694 845 682 832 636 900 704 655 694 857 459 655 694 869 706 655 694 459 858 883 655 694 666 694 655 694 655 694 858 695 655 472 869 706 665 660 472 799 636 867 704 869 706 659 472 858 695 655 472 869 706 858 695 869 706 663 472 869 706 655 563 869 694 655 563 845 682 799 636 867 704 888 725 869 706 655 459 869 706 869 706 865 858 695 857 694 869 706 705 667 667 667 667 667 667 667 667 667 667 667 667 667 667 667 469 739 739 661 412 656 656 656 667 663 667 656 663 739 661 655 655 661 655 655 655 663 655 655 661 655 655 655 663 655 655 667 655 655 655 655 655 655 663 833 833 739 739 739 739 739 472 705 459 699 472 701 472 700 459 459 705 459 460 699 472 459 470 472 526 459 471 472 459 602 469 669 669 739 739 739 858 833 655 858 663 663 655 833 655 655 655 655 858 858 884 656 661 655 655 655 655 655 655 662 655 884 655 655 655 655 663 655 655 663 655 655 655 655 656 655 655 655 655 655 655 663 663 655 471 716 472 469 694 472 472 472 459 721 459 471 459 459 472 472 472 472 472 459 694 459 459 459 459 459 459 459 459 472 472 469 702 669 694 695 472 472 694 669 694 471 459 694 695 702 721 459 667 667 667 667 667 667 821 592 667 667 667 667 667 667 667 667 667 667 667 667 667 667 667 667 667 667 667 667 667 667 667 667 667 667 667 667 667 667 667 667 667 667 667 667 667 667 667 667 667 667 667 667 667 667 667 667 667 667 667 667 667 667 667 667 667 667 667 667 667 667 667 667 667 667 667 667 667 667 667 667 667 667 667 667 667 667 667 667 667 667 667 667 667 667 667 667 667 667 667 667 667 667 667 667 667 667 667 667 667 667 667 667 667 667 667 667 667 667 667 667 667 667 667 667 667 667 667 667 667 667 667 667 667 667 667 667 667 667 667 667 667 667 667 667 667 667 667 667 667 667 667 667 667 667 667 667 667 667 667 667 667 667 667 667 667 667 667 667 667 667 667 667 667 667 667 667 667 667 667 667 667 667 667 667 667 667 667 667 667 667 667 667 667 667 667 667 667 667 667 667 667 667 667 667 667 667 667 667 667 667 667 667 667 667 667 667 667 667 667 667 667 667 667 667 667 667 667 667 667 667 667 667 667 667 667 667 667 667 858 695 667 667 667 667 667 667 269 269 665 665 665 665 147 467 148 667 663 667 667 655
0 15 0 0 77 14 10 0 213 213 0 0 155 0 15 10 10 0 0 10 0 10 10 0 10 10 15 155 0 0 0 15 190 0 3 10 2 0 0 10 0 0 10 0 0 0 0 10 0 163 0 10 0 10 16 16 0 0 0 134 10 134 0 140 0 11 12 10 10 10 213 213 0 0 213 0 0 0 0 10 213 213 0 10 10 12 10 10 0 216 0 134 216 134 0 200 0 0 0 0 216 125 0 10 0 0 0 0 10 0 0 0 0 0 0 213 126 0 211 0 0 0 1 0 1 209 0 0 0 0 0 0 0 211 0 0 0 0 0 0 0 0 2 0 10 10 10 10 10 0 27 10 10 10 10 0 0 10 11 11 11 11 11 11 11 211 10 10 10 10 0 0 0 0 10 0 10 10 10 10 10 0 42 12 12 12 12 216 213 216 0 11 0 11 210 210 10 10 10 10 10 10 10 10 2 10 2 10 0 10 0 10 0 10 210 210 0 10 10 213 10 213 10 213 256 213 0 0 0 0 0 0 0 0 0 0 210 210 0 0 10 213 10 213 256 256 0 0 0 256 256 0 0 0 0 0 0 0 0 256 256 0 0 0 10 213 10 10 10 10 10 10 4 10 0 0 256 256 0 0 10 10 10 10 211 211 10 10 211 211 0 10 0 10 10 12 10 12 10 12 10 12 10 12 210 210 16 10 0 216 0 0 0 0 0 0 0 213 0 0 0 0 0 0 0 0 0 0 0 0 0 0 0 155 0 0 0 0 0 0 0 0 10 0 0 0 10 0 3 0 0 0 0 0 10 0 0 0 0 0 0 10 0 0 0 0 0 0 0 0 0 0 0 0 11 10 214 10 10 11 213 213 10 10 182 214 10 10 0 0 213 10 182 10 10 213 183 10 10 10 213 213 213 10 0 10 10 10 10 0 0 213 0 10 10 0 0 10 10 0 0 0 0 10 213 0 0 3 0 214 0 0 10 0 0 0 10 0 0 10 0 0 10 0 10 0 0 214 0 0 214 0 0 0 10 10 0 11 10 10 10 10 10 10 10 12 12 1 10 10 0 10 0 213 10 0 216 213 0 200 0 12 200 10 10 10 10 10 0 10 10 213 0 10 10 0 0 213 10 10 0 1 12 216 213 0 0 0 0 0 0 0 0 0 0 0 0 0 0 0 0 0 0 0 0 0 0 0 0 0 0 0 0 0 0 0 0 0 0 0 0 0 0 0 0 0 0 0 0 0 0 0 0 0 0 0 0 0 0 0 0 0 0 0 0 0 0 0 0 0 0 0 0 0 0 0 0 0 0 0 0 0 0 0 0 0 0 0 0 0 0 0 0 0 0 0 0 0 0 0 0 0 0 0 0 0 0 0 0 0 0 0 0 0 0 0 0 0 0 0 0 0 0 0 0 0 0 0 0 0 0 0 0 0 0 0 0 0 0 0 0 0 0 0 0 0 0 0 0 0 0 0 0 0 0 0 0 0 0 0 0 0 0 0 0 0 0 0 0 0 0 0 0 0 0 0 0 0 0 0 0 0 0 0 0 0 0 0 0 0 0 0 0 0 0 0 0 0 0 0 0 0 0 0 0 0 0 0 0 0 0 0 0 0 0 0 0 0 0 0 0 0 0 0 0 0 0 0 0 0 0 0 0 0 0 0 0 0 0 0 0 0 0 0 216 0 0 0 0 0 0 0 0 0 0 0 0 155 0 15 0 10 0 0 0
0 688 688 685 741 694 692 688 725 725 688 578 107 305 107 725 699 688 699 699 688 688 699 688 699 699 529 529 584 491 584 699 725 688 688 699 688 688 688 699 688 688 688 688 688 688 688 699 688 699 688 699 688 688 688 688 688 688 688 725 725 725 688 0 737 539 725 539 725 539 724 537 725 725 725 725 725 539 539 539 538 539 539 537 647 529 529 529 529 529 529 725 725 725 395 529 688 699 557 688 725 725 686 699 700 459 369 305 699 755 699 596 694 694 737 529 688 326 0 688 700 459 688 688 694 529 868 868 875 878 837 873 688 699 868 868 875 837 868 868 875 837 688 878 868 868 875 878 837 557 716 868 868 875 837 868 688 725 737 737 729 718 686 807 539 539 737 737 729 686 737 737 729 686 740 718 737 737 729 718 686 558 545 737 737 729 686 737 725 686 829 666 869 738 688 539 868 737 875 729 868 725 875 729 875 725 688 725 829 666 869 738 868 725 688 539 875 729 875 729 869 738 868 725 699 766 875 906 688 725 878 718 829 666 869 738 688 725 868 529 688 725 875 729 688 725 529 868 906 688 725 688 725 688 725 688 725 868 737 688 539 875 729 688 698 539 829 666 869 738 868 737 694 539 868 737 688 539 875 729 897 737 888 729 699 537 875 729 688 647 875 725 688 647 878 718 827 666 869 738 906 807 868 737 688 529 875 729 875 729 837 868 737 868 725 875 729 724 667 667 667 667 667 667 667 667 667 667 667 667 667 667 667 529 754 782 689 326 689 689 689 667 699 667 689 699 782 688 688 689 688 688 688 688 699 688 688 689 688 688 688 699 688 688 667 688 688 688 693 688 688 699 837 837 754 754 754 754 782 539 725 529 725 539 725 539 725 529 529 725 529 529 725 539 529 539 539 529 529 529 541 540 655 539 686 686 754 754 754 868 837 688 868 699 699 688 837 688 688 688 688 868 868 904 688 688 688 688 689 688 688 688 698 688 904 688 688 688 688 699 688 688 699 688 688 693 688 688 688 688 688 688 688 688 699 699 688 539 734 529 529 529 539 529 539 529 743 529 529 529 529 539 529 538 539 529 529 725 529 529 529 529 529 529 529 529 539 539 529 745 686 725 737 539 537 725 686 725 529 529 725 737 737 743 529 667 667 667 667 667 667 889 725 667 667 667 667 667 667 667 667 667 667 667 667 667 667 667 667 667 667 667 667 667 667 667 667 667 667 667 667 667 667 667 667 667 667 667 667 667 667 667 667 667 667 667 667 667 667 667 667 667 667 667 667 667 667 667 667 667 667 667 667 667 667 667 667 667 667 667 667 667 667 667 667 667 667 667 667 667 667 667 667 667 667 667 667 667 667 667 667 667 667 667 667 667 667 667 667 667 667 667 667 667 667 667 667 667 667 667 667 667 667 667 667 667 667 667 667 667 667 667 667 667 667 667 667 667 667 667 667 667 667 667 667 667 667 667 667 667 667 667 667 667 667 667 667 667 667 667 667 667 667 667 667 667 667 667 667 667 667 667 667 667 667 667 667 667 667 667 667 667 667 667 667 667 667 667 667 667 667 667 667 667 667 667 667 667 667 667 667 667 667 667 667 667 667 667 667 667 667 667 667 667 667 667 667 667 667 667 667 667 667 667 667 667 667 667 667 667 667 667 667 667 667 667 667 667 667 667 667 667 667 868 737 667 667 667 667 667 667 288 288 688 688 688 688 96 467 107 667 699 667 667 688
0 0 0 0 70 6 10 0 208 208 0 0 128 0 0 10 10 0 0 10 0 10 10 0 10 10 0 128 0 0 0 0 139 0 0 10 0 0 0 10 0 0 10 0 0 0 0 10 0 189 0 10 0 10 0 0 0 0 0 208 10 208 0 199 0 10 10 10 10 10 0 208 0 0 208 0 0 0 0 10 208 208 0 10 8 10 0 0 0 208 0 208 212 208 0 160 16 0 0 0 212 84 0 8 0 0 0 0 8 0 0 0 0 0 0 208 129 0 212 0 0 0 0 0 0 170 0 0 0 0 0 0 0 212 0 0 0 0 0 0 0 0 0 0 10 10 10 10 10 0 26 10 10 10 10 0 0 10 10 10 10 10 10 10 10 212 10 10 10 10 0 0 0 0 10 0 10 10 10 10 10 0 19 10 10 10 10 208 208 208 0 10 0 10 204 209 10 10 10 10 10 10 10 10 0 10 0 10 0 10 0 10 0 10 209 209 0 10 10 208 10 208 10 208 212 208 0 0 0 0 0 0 0 0 0 0 209 209 0 0 10 208 10 208 212 212 0 0 0 212 212 0 0 0 0 0 0 0 0 212 212 0 0 0 10 208 10 10 10 10 10 10 5 10 0 0 212 212 0 0 10 10 10 10 212 212 10 10 212 212 0 8 0 8 10 10 10 10 10 10 10 10 10 10 209 209 0 0 0 208 0 0 0 0 0 0 0 0 0 0 0 0 0 0 0 0 0 0 0 0 0 0 0 128 0 0 0 0 0 0 0 0 10 0 0 0 0 0 0 0 0 0 0 0 10 0 0 0 0 0 0 10 0 0 0 0 0 0 6 0 0 0 0 0 10 10 208 0 10 10 208 208 10 10 173 208 10 0 0 0 192 0 173 10 10 208 173 10 10 10 208 208 208 10 0 10 10 10 10 0 0 10 0 10 10 0 0 10 8 0 0 0 0 10 200 0 0 0 0 200 0 0 10 0 0 0 8 0 0 10 0 0 10 0 10 6 0 200 0 0 200 0 0 0 10 10 0 10 10 0 0 200 10 0 10 0 0 0 10 0 0 10 0 208 10 0 208 208 0 200 0 0 200 0 0 0 10 10 0 10 10 208 0 10 10 0 0 208 10 0 0 0 0 208 200 0 0 0 0 0 0 0 0 0 0 0 0 0 0 0 0 0 0 0 0 0 0 0 0 0 0 0 0 0 0 0 0 0 0 0 0 0 0 0 0 0 0 0 0 0 0 0 0 0 0 0 0 0 0 0 0 0 0 0 0 0 0 0 0 0 0 0 0 0 0 0 0 0 0 0 0 0 0 0 0 0 0 0 0 0 0 0 0 0 0 0 0 0 0 0 0 0 0 0 0 0 0 0 0 0 0 0 0 0 0 0 0 0 0 0 0 0 0 0 0 0 0 0 0 0 0 0 0 0 0 0 0 0 0 0 0 0 0 0 0 0 0 0 0 0 0 0 0 0 0 0 0 0 0 0 0 0 0 0 0 0 0 0 0 0 0 0 0 0 0 0 0 0 0 0 0 0 0 0 0 0 0 0 0 0 0 0 0 0 0 0 0 0 0 0 0 0 0 0 0 0 0 0 0 0 0 0 0 0 0 0 0 0 0 0 0 0 0 0 0 0 0 0 0 0 0 0 0 0 0 0 0 0 0 0 0 0 0 0 208 0 0 0 0 0 0 0 0 0 0 0 0 128 0 0 0 10 0 0 0
0 688 688 682 743 696 692 688 725 725 688 587 149 319 149 725 699 688 699 699 688 688 699 688 699 699 505 505 601 521 601 699 710 688 688 699 688 688 688 699 688 688 688 688 688 688 688 699 688 699 688 699 688 688 688 688 688 688 688 725 726 725 688 0 734 539 725 539 725 539 725 539 725 725 725 725 725 539 539 539 540 539 539 539 653 529 529 529 529 529 529 725 725 725 411 529 688 699 584 688 710 697 693 699 693 459 388 319 699 755 696 621 697 697 734 529 688 409 0 691 693 459 691 691 697 529 887 887 896 891 855 882 688 699 887 887 896 855 887 887 896 855 688 891 887 887 896 891 855 584 720 887 887 896 855 887 688 725 734 734 747 721 693 823 539 539 734 734 747 693 734 734 747 693 734 721 734 734 747 721 693 584 554 734 734 747 693 734 725 693 833 670 883 736 688 539 887 734 896 747 857 725 896 747 896 725 688 725 833 670 883 736 857 725 688 539 896 747 896 747 883 736 857 725 699 786 896 935 688 725 891 721 833 670 883 736 688 725 857 529 688 725 896 747 688 725 529 887 925 688 725 688 725 688 725 688 725 887 734 688 539 896 747 688 698 539 833 670 883 736 887 725 694 539 887 734 688 539 896 747 887 734 896 747 699 539 896 747 688 653 896 725 688 653 891 721 831 670 883 736 966 803 887 725 688 529 896 747 896 747 855 887 734 857 725 896 747 725 667 667 667 667 667 667 667 667 667 667 667 667 667 667 667 505 737 792 689 409 689 689 689 667 699 667 689 699 792 688 688 688 688 688 688 688 699 688 688 689 688 688 688 699 688 688 667 688 688 688 693 688 688 699 855 855 737 737 737 737 792 539 725 529 725 539 725 539 725 529 529 751 529 529 725 539 529 539 539 529 529 529 541 540 655 539 693 693 737 737 737 887 855 688 887 699 699 688 855 688 688 688 688 887 886 906 688 688 688 688 688 688 688 688 698 688 906 688 688 688 688 699 688 688 699 688 688 693 688 688 688 688 688 688 688 688 699 699 688 539 734 529 529 529 539 529 539 529 745 529 529 529 529 539 529 540 539 529 529 725 529 529 529 529 529 529 529 529 539 539 529 739 693 725 734 539 539 725 693 725 529 529 725 734 739 745 529 667 667 667 667 667 667 889 728 667 667 667 667 667 667 667 667 667 667 667 667 667 667 667 667 667 667 667 667 667 667 667 667 667 667 667 667 667 667 667 667 667 667 667 667 667 667 667 667 667 667 667 667 667 667 667 667 667 667 667 667 667 667 667 667 667 667 667 667 667 667 667 667 667 667 667 667 667 667 667 667 667 667 667 667 667 667 667 667 667 667 667 667 667 667 667 667 667 667 667 667 667 667 667 667 667 667 667 667 667 667 667 667 667 667 667 667 667 667 667 667 667 667 667 667 667 667 667 667 667 667 667 667 667 667 667 667 667 667 667 667 667 667 667 667 667 667 667 667 667 667 667 667 667 667 667 667 667 667 667 667 667 667 667 667 667 667 667 667 667 667 667 667 667 667 667 667 667 667 667 667 667 667 667 667 667 667 667 667 667 667 667 667 667 667 667 667 667 667 667 667 667 667 667 667 667 667 667 667 667 667 667 667 667 667 667 667 667 667 667 667 667 667 667 667 667 667 667 667 667 667 667 667 667 667 667 667 667 667 887 734 667 667 667 667 667 667 318 318 688 688 688 688 127 474 149 667 699 667 667 688
0 0 0 0 75 8 10 0 208 208 0 0 155 0 0 21 10 0 0 12 0 10 10 0 10 10 0 155 0 0 0 0 159 0 0 10 0 0 0 10 0 0 10 0 0 0 0 10 0 197 0 10 0 10 0 0 0 0 0 208 21 208 0 123 0 10 10 10 10 10 0 212 0 0 208 0 0 0 0 10 208 208 0 10 9 10 0 0 0 208 0 208 223 208 0 160 16 0 0 0 223 112 0 8 0 0 0 0 8 0 0 0 0 0 0 209 129 0 208 0 0 0 0 1 0 170 0 0 0 0 0 0 0 208 0 0 0 0 0 0 0 0 0 0 10 10 10 10 10 0 36 10 10 10 10 0 0 10 10 10 10 10 10 10 10 208 10 10 10 10 0 0 0 0 9 0 10 10 10 10 10 0 27 10 10 10 10 208 208 208 0 10 0 10 203 208 10 10 10 10 10 10 10 10 0 10 0 10 0 10 0 10 0 10 208 200 0 10 10 212 10 212 10 212 223 212 0 0 0 0 0 0 0 0 0 0 208 208 0 0 10 208 10 208 223 223 0 0 0 223 223 0 0 0 0 0 0 0 0 223 223 0 0 0 10 208 10 10 10 10 10 10 5 10 0 0 223 223 0 0 10 10 10 10 208 208 10 10 208 208 0 9 0 9 10 10 10 10 10 10 10 10 10 10 208 208 0 0 0 208 0 0 0 0 0 0 0 0 0 0 0 0 0 0 0 0 0 0 0 0 0 0 0 155 0 0 0 0 0 0 0 0 10 0 0 0 0 0 0 0 0 0 0 0 10 0 0 0 0 0 0 10 0 0 0 0 0 0 6 0 0 0 0 0 10 10 208 0 10 10 208 208 10 10 196 208 10 0 0 0 204 0 196 10 10 208 196 10 11 10 208 208 208 10 0 10 10 10 10 0 0 10 0 10 10 0 0 10 8 0 0 0 0 10 200 0 0 0 0 200 0 0 10 0 0 0 8 0 0 10 0 0 10 0 10 6 0 200 0 0 200 0 0 0 10 10 0 10 10 0 0 200 10 0 10 0 0 0 10 0 0 10 0 208 10 0 208 208 0 200 0 0 200 0 0 0 10 10 0 10 10 208 0 10 10 0 0 208 10 0 0 0 0 208 200 0 0 0 0 0 0 0 0 0 0 0 0 0 0 0 0 0 0 0 0 0 0 0 0 0 0 0 0 0 0 0 0 0 0 0 0 0 0 0 0 0 0 0 0 0 0 0 0 0 0 0 0 0 0 0 0 0 0 0 0 0 0 0 0 0 0 0 0 0 0 0 0 0 0 0 0 0 0 0 0 0 0 0 0 0 0 0 0 0 0 0 0 0 0 0 0 0 0 0 0 0 0 0 0 0 0 0 0 0 0 0 0 0 0 0 0 0 0 0 0 0 0 0 0 0 0 0 0 0 0 0 0 0 0 0 0 0 0 0 0 0 0 0 0 0 0 0 0 0 0 0 0 0 0 0 0 0 0 0 0 0 0 0 0 0 0 0 0 0 0 0 0 0 0 0 0 0 0 0 0 0 0 0 0 0 0 0 0 0 0 0 0 0 0 0 0 0 0 0 0 0 0 0 0 0 0 0 0 0 0 0 0 0 0 0 0 0 0 0 0 0 0 0 0 0 0 0 0 0 0 0 0 0 0 0 0 0 0 0 208 0 0 0 0 0 0 0 0 0 0 0 0 155 0 0 0 10 0 0 0
0 688 688 682 743 694 692 688 725 725 688 587 149 319 149 725 699 688 699 699 688 688 699 688 698 699 505 505 601 521 601 699 725 688 688 699 688 688 688 699 688 688 688 688 688 688 688 699 688 699 688 699 688 688 688 688 688 688 688 725 726 725 688 0 734 539 725 539 725 539 725 538 725 725 725 725 725 538 538 538 539 539 539 537 653 529 529 529 529 529 529 725 725 726 411 529 688 699 584 688 725 697 693 699 693 459 388 319 699 755 696 621 697 697 734 529 688 409 0 690 693 459 690 690 697 529 883 883 896 891 855 875 688 699 883 883 896 855 883 883 896 855 688 891 883 883 896 891 855 584 716 883 883 896 855 883 688 725 734 734 747 721 693 823 539 539 734 734 747 693 734 734 747 693 732 721 734 734 747 721 693 584 545 734 734 747 693 734 725 691 833 670 891 736 688 539 883 734 896 747 854 725 896 747 896 725 688 725 833 670 891 736 857 725 688 539 896 747 896 747 891 736 857 725 699 786 896 935 688 725 890 721 833 670 891 736 688 725 857 529 688 725 896 747 688 725 529 883 922 688 725 688 725 688 725 688 725 883 734 688 538 896 747 688 698 538 833 670 891 736 884 734 694 539 883 734 688 539 896 747 883 734 896 747 699 537 896 747 688 653 896 725 688 653 890 721 831 670 891 736 966 803 884 734 688 529 896 747 896 747 855 883 734 854 725 896 747 725 667 667 667 667 667 667 667 667 667 667 667 667 667 667 667 505 737 792 689 409 689 689 689 667 699 667 689 699 792 688 688 688 688 688 688 688 699 688 688 689 688 688 688 699 688 688 667 688 688 688 693 688 688 699 855 855 737 737 737 737 792 538 725 529 725 538 725 538 725 529 529 751 529 529 725 538 529 539 539 529 529 529 541 540 655 539 693 693 737 737 737 883 855 688 883 699 699 688 855 688 688 688 688 883 883 910 688 688 688 688 688 688 688 688 698 688 910 688 688 688 688 699 688 688 699 688 688 693 688 688 688 688 688 688 688 688 699 699 688 539 734 534 539 725 539 529 539 529 749 529 529 529 529 538 538 539 539 538 529 725 529 529 529 529 529 529 529 529 538 540 529 739 693 725 734 539 537 725 693 725 529 529 725 734 734 749 529 667 667 667 667 667 667 889 728 667 667 667 667 667 667 667 667 667 667 667 667 667 667 667 667 667 667 667 667 667 667 667 667 667 667 667 667 667 667 667 667 667 667 667 667 667 667 667 667 667 667 667 667 667 667 667 667 667 667 667 667 667 667 667 667 667 667 667 667 667 667 667 667 667 667 667 667 667 667 667 667 667 667 667 667 667 667 667 667 667 667 667 667 667 667 667 667 667 667 667 667 667 667 667 667 667 667 667 667 667 667 667 667 667 667 667 667 667 667 667 667 667 667 667 667 667 667 667 667 667 667 667 667 667 667 667 667 667 667 667 667 667 667 667 667 667 667 667 667 667 667 667 667 667 667 667 667 667 667 667 667 667 667 667 667 667 667 667 667 667 667 667 667 667 667 667 667 667 667 667 667 667 667 667 667 667 667 667 667 667 667 667 667 667 667 667 667 667 667 667 667 667 667 667 667 667 667 667 667 667 667 667 667 667 667 667 667 667 667 667 667 667 667 667 667 667 667 667 667 667 667 667 667 667 667 667 667 667 667 883 734 667 667 667 667 667 667 318 318 688 688 688 688 127 474 149 667 699 667 667 688
0 0 0 0 75 8 10 0 208 208 0 0 155 0 0 21 10 0 0 10 0 10 10 0 10 10 0 155 0 0 0 0 144 0 0 10 0 0 0 10 0 0 10 0 0 0 0 10 0 196 0 10 0 10 0 0 0 0 0 208 21 208 0 123 0 10 10 10 11 10 0 208 0 0 208 0 0 0 0 10 208 208 0 10 8 10 0 0 0 208 0 208 208 208 0 160 16 0 0 0 208 112 0 8 0 0 0 0 8 0 0 0 0 0 0 208 129 0 208 0 0 0 0 0 0 170 0 0 0 0 0 0 0 208 0 0 0 0 0 0 0 0 0 0 10 10 10 10 10 0 26 10 10 10 10 0 0 10 10 10 10 10 10 10 10 208 10 10 10 10 0 0 0 0 10 0 10 10 10 10 10 0 19 10 10 10 10 208 208 208 0 10 0 10 203 208 10 10 10 10 10 10 10 10 0 11 0 11 0 10 0 10 0 10 208 198 0 10 10 208 10 208 10 208 223 208 0 0 0 0 0 0 0 0 0 0 208 208 0 0 10 208 10 208 223 223 0 0 0 223 223 0 0 0 0 0 0 0 0 223 223 0 0 0 10 208 10 10 10 10 10 10 5 10 0 0 223 223 0 0 10 10 10 10 208 208 10 10 208 208 0 8 0 8 10 10 10 10 10 10 10 10 10 10 208 208 0 0 0 208 0 0 0 0 0 0 0 0 0 0 0 0 0 0 0 0 0 0 0 0 0 0 0 155 0 0 0 0 0 0 0 0 10 0 0 0 0 0 0 0 0 0 0 0 10 0 0 0 0 0 0 10 0 0 0 0 0 0 6 0 0 0 0 0 11 10 208 0 10 11 208 208 10 10 197 208 10 0 0 0 208 0 196 10 10 208 197 10 10 10 208 208 208 10 0 10 10 10 10 0 0 10 0 10 10 0 0 10 8 0 0 0 0 10 200 0 0 0 0 200 0 0 10 0 0 0 8 0 0 10 0 0 10 0 10 6 0 200 0 0 200 0 0 0 10 10 0 10 10 10 10 10 10 0 10 10 10 0 10 0 0 10 0 208 10 0 208 208 0 200 0 10 200 10 10 10 10 10 0 10 10 208 0 10 10 0 0 208 10 10 0 0 10 208 200 0 0 0 0 0 0 0 0 0 0 0 0 0 0 0 0 0 0 0 0 0 0 0 0 0 0 0 0 0 0 0 0 0 0 0 0 0 0 0 0 0 0 0 0 0 0 0 0 0 0 0 0 0 0 0 0 0 0 0 0 0 0 0 0 0 0 0 0 0 0 0 0 0 0 0 0 0 0 0 0 0 0 0 0 0 0 0 0 0 0 0 0 0 0 0 0 0 0 0 0 0 0 0 0 0 0 0 0 0 0 0 0 0 0 0 0 0 0 0 0 0 0 0 0 0 0 0 0 0 0 0 0 0 0 0 0 0 0 0 0 0 0 0 0 0 0 0 0 0 0 0 0 0 0 0 0 0 0 0 0 0 0 0 0 0 0 0 0 0 0 0 0 0 0 0 0 0 0 0 0 0 0 0 0 0 0 0 0 0 0 0 0 0 0 0 0 0 0 0 0 0 0 0 0 0 0 0 0 0 0 0 0 0 0 0 0 0 0 0 0 0 0 0 0 0 0 0 0 0 0 0 0 0 0 0 0 0 0 0 208 0 0 0 0 0 0 0 0 0 0 0 0 155 0 0 0 9 0 0 0
0 730 730 718 762 743 743 730 760 760 743 627 156 334 172 730 743 743 743 743 743 730 743 730 743 743 491 491 596 480 596 743 704 730 730 743 730 730 730 743 730 730 730 730 730 730 730 743 730 743 730 743 730 730 730 730 730 730 730 760 730 760 730 0 800 534 760 534 760 534 760 534 760 760 760 760 760 534 534 534 534 534 534 534 681 520 520 520 520 520 520 760 765 760 406 561 663 743 597 730 700 743 789 726 743 522 441 334 726 756 750 627 743 743 800 520 730 440 0 743 743 522 743 743 743 561 928 928 928 930 939 929 730 743 928 928 928 939 928 928 928 939 730 930 928 928 928 930 939 605 767 928 928 928 939 928 730 760 800 800 800 792 789 889 534 534 800 800 800 789 800 800 800 789 765 792 800 800 800 792 789 567 567 800 800 800 789 800 760 789 915 763 937 776 730 534 928 800 928 800 939 789 928 800 928 760 730 760 915 763 928 776 939 789 730 534 931 800 928 800 928 776 939 789 743 754 928 928 730 760 930 792 915 764 928 776 730 760 939 520 730 760 928 800 730 760 518 928 928 730 760 730 760 730 760 730 760 928 777 730 534 928 800 743 743 534 915 763 928 776 928 800 730 534 928 777 730 534 928 800 928 777 928 800 743 534 928 800 730 681 928 781 730 681 930 792 915 763 928 776 928 855 928 800 730 520 931 800 931 800 939 928 777 939 759 928 800 760 758 548 816 548 743 800 800 800 792 756 776 789 866 548 0 491 800 996 800 440 800 800 800 706 800 706 800 800 996 730 730 730 730 730 730 730 743 730 730 730 730 730 730 743 730 730 706 730 730 730 730 730 730 743 939 939 800 800 800 800 996 534 771 520 766 535 760 534 772 520 520 740 520 520 760 534 520 535 534 520 520 520 547 534 520 520 789 789 800 800 800 928 939 730 928 743 743 730 939 730 730 730 730 928 928 998 730 730 730 730 730 730 730 730 743 730 999 730 730 730 730 743 730 730 743 730 730 730 730 730 730 730 730 730 730 730 743 743 730 534 777 520 520 520 534 520 534 520 817 520 520 520 520 534 520 534 534 520 520 760 520 520 520 520 520 520 520 520 534 534 520 800 789 760 800 534 534 760 789 760 520 520 760 800 800 824 520 928 765 730 760 730 561 873 668 730 520 730 520 730 520 743 534 730 520 730 547 730 760 730 520 730 520 730 520 730 520 743 560 743 534 730 520 730 520 730 520 730 520 730 520 730 520 730 547 730 760 743 561 743 561 730 928 776 730 520 730 547 730 520 730 547 730 520 730 547 760 937 776 939 789 730 534 928 776 742 534 939 789 939 789 939 789 730 520 915 763 939 789 939 789 743 534 939 789 939 789 915 763 939 789 928 800 939 789 730 520 939 789 730 547 730 547 730 547 730 547 730 547 743 561 743 561 730 547 730 547 743 547 730 547 743 534 730 520 730 520 730 561 730 561 743 534 730 520 730 547 730 547 730 547 730 547 730 534 1048 866 1055 873 1055 873 1116 934 1070 888 928 800 1058 901 1058 901 1146 989 1070 914 959 776 730 534 1048 866 950 792 1055 873 1055 873 1116 934 1070 888 928 800 1048 864 730 760 743 534 1048 866 1055 873 1055 873 1116 934 1070 888 982 800 928 800 928 800 1048 866 930 792 758 548 730 520 1048 866 928 800 928 800 1048 866 930 792 816 548 931 777 730 520 1052 866 930 792 325 325 743 730 743 730 156 547 172 760 743 743 730 731
0 15 0 0 146 15 15 0 156 156 0 0 166 0 15 93 15 0 0 15 0 15 15 0 15 15 15 162 0 0 0 15 174 0 0 15 0 0 0 15 0 0 209 0 0 0 0 15 0 181 0 15 0 15 0 0 0 0 0 132 93 132 0 236 0 15 15 15 15 15 0 223 0 0 223 0 0 0 0 15 209 209 0 15 15 15 0 0 0 223 0 164 236 164 0 183 146 0 0 0 171 96 0 0 0 0 0 0 0 0 0 0 0 0 0 209 97 0 196 0 0 0 15 15 15 197 0 0 0 0 0 0 0 196 0 0 0 0 0 0 0 0 0 0 15 15 15 15 15 0 39 15 15 15 15 0 0 15 15 15 15 15 15 15 15 196 15 15 15 15 0 0 0 0 15 0 15 15 15 15 15 0 50 15 15 15 15 223 209 223 0 15 0 15 196 196 15 15 15 15 15 15 15 15 0 15 0 15 0 15 0 15 0 15 196 196 0 15 15 223 15 223 15 223 240 223 0 0 0 0 0 0 0 0 0 0 196 196 0 0 209 223 209 223 226 226 0 0 0 226 226 0 0 0 0 0 0 0 0 226 226 0 0 0 209 223 15 15 15 15 15 15 0 15 0 0 226 226 0 0 15 15 15 15 196 196 15 15 196 196 0 15 0 15 15 15 15 15 15 15 15 15 15 15 204 196 0 0 0 223 0 0 0 0 0 0 0 0 15 15 15 15 0 0 0 0 0 0 0 0 0 0 214 162 0 0 0 0 0 0 0 177 15 177 0 0 40 0 0 0 0 0 0 0 15 0 0 0 0 0 0 15 0 0 177 0 0 0 0 0 0 0 0 0 38 13 209 40 2 38 209 211 15 13 209 209 18 40 0 0 209 0 209 15 0 209 209 15 40 2 209 223 209 4 40 2 15 2 4 0 0 214 0 15 15 0 0 209 15 0 0 0 0 15 157 0 0 0 0 157 0 0 15 0 0 0 15 0 0 15 0 0 15 0 15 0 0 157 0 0 157 0 0 0 15 15 0 15 15 0 0 139 15 0 15 0 0 0 15 0 0 15 0 209 15 0 223 209 0 139 0 0 139 0 0 0 15 15 0 15 15 223 0 15 15 0 0 223 15 0 0 0 0 223 139 209 209 0 0 0 209 0 0 0 0 214 223 157 139 196 196 157 139 0 0 0 0 0 0 157 139 0 0 214 223 15 15 196 196 157 139 0 209 0 209 157 139 157 139 157 139 0 0 0 0 15 15 185 161 0 0 0 214 223 209 209 214 223 209 209 157 139 209 209 0 0 15 0 15 0 15 0 15 15 15 15 15 0 0 15 15 15 204 0 0 0 0 15 15 15 15 15 15 15 15 15 223 15 223 15 223 0 0 157 139 0 0 217 218 201 216 0 0 0 0 15 15 15 15 209 209 15 15 15 15 15 15 15 15 15 15 209 223 15 15 0 209 0 15 181 209 0 0 0 0 201 216 201 216 157 139 214 214 0 15 0 15 0 15 0 15 0 15 214 214 0 15 0 15 0 15 0 15 214 214 214 214 0 15 0 15 0 15 0 15 0 15 0 15 214 214 0 0 214 214 214 214 15 15 15 15 15 15 15 15 15 15 214 214 15 15 15 15 15 15 15 15 214 214 214 214 15 15 15 15 15 15 15 15 15 15 214 214 0 223 214 223 0 223 0 223 0 0 0 0 0 0 130 0 15 183 15 15 0 15
0 730 730 718 760 743 743 730 759 759 743 627 189 359 189 730 743 730 743 743 730 730 742 730 743 742 547 547 598 482 598 743 704 730 730 743 730 730 730 743 730 730 730 730 730 730 730 743 730 743 730 743 730 730 730 730 730 730 730 760 730 760 730 0 800 561 760 561 760 561 760 560 760 760 760 760 760 561 561 561 561 560 561 561 703 547 547 547 547 547 547 760 765 760 416 547 700 743 597 730 700 743 774 726 743 520 444 359 726 760 750 627 743 743 800 547 730 442 0 734 743 520 743 743 743 547 928 928 928 932 928 929 730 743 928 928 928 928 928 928 928 928 730 929 928 928 928 929 928 607 766 928 928 928 928 928 730 760 800 800 800 778 774 889 561 561 800 800 800 774 800 800 800 774 760 778 800 800 800 778 774 585 595 800 800 800 774 800 760 774 914 763 935 780 730 561 928 800 928 800 928 760 928 800 928 760 730 760 914 764 928 785 928 760 730 561 928 800 928 800 928 785 928 760 743 766 928 928 730 760 929 778 914 764 928 785 730 760 928 547 730 760 928 800 730 760 547 928 928 730 760 730 760 730 760 730 760 928 804 730 561 928 800 730 743 561 914 764 928 788 928 800 730 561 928 804 730 561 928 800 928 804 928 800 743 561 928 800 730 703 931 814 730 703 929 778 914 763 928 785 929 882 928 800 730 547 931 800 931 800 928 928 804 930 760 928 800 760 762 610 762 610 730 800 800 800 778 760 785 774 844 610 0 547 800 978 800 442 800 800 800 706 800 706 800 800 978 730 730 730 730 730 730 730 743 730 730 730 730 730 730 743 730 730 706 730 730 730 730 730 730 743 928 928 800 800 800 800 978 561 774 547 768 561 760 561 768 547 547 760 547 547 760 561 547 562 561 547 547 547 553 547 547 547 774 774 800 800 800 928 928 730 928 743 743 730 928 730 730 730 730 928 928 928 730 730 730 730 730 730 730 730 743 730 928 730 730 730 730 743 730 730 743 730 730 730 730 730 730 730 730 730 730 730 743 743 730 561 793 547 547 547 561 547 561 547 765 547 547 547 547 561 547 561 561 547 547 760 547 547 547 547 547 547 547 547 561 561 547 804 774 760 804 561 561 760 774 760 547 547 760 804 804 765 547 928 765 730 703 730 561 879 701 730 547 730 547 730 547 743 561 730 547 730 547 730 760 730 547 730 547 730 547 730 547 743 560 743 561 730 547 730 547 730 547 730 547 730 547 730 547 730 547 730 760 743 561 743 561 730 928 785 730 547 730 547 730 547 730 547 730 547 730 547 760 935 780 928 774 730 561 928 785 743 561 928 774 928 774 928 774 730 547 914 763 928 774 928 774 743 561 928 774 928 774 914 763 928 774 928 800 928 774 730 547 928 774 730 547 730 547 730 547 730 547 730 547 743 561 743 561 730 547 730 547 743 547 730 547 743 561 730 547 730 547 730 561 730 561 743 560 730 547 730 547 730 547 730 547 730 547 730 561 1026 844 1055 873 1055 874 1094 912 1069 887 928 800 1058 892 1058 894 1123 959 1069 905 935 780 730 561 1026 844 929 779 1055 873 1055 874 1094 912 1069 887 928 800 1026 843 730 760 743 561 1026 844 1055 873 1055 874 1094 912 1069 887 928 800 928 800 928 800 1026 844 929 779 762 610 730 547 1026 844 928 800 928 800 1026 844 929 779 762 610 931 804 730 547 1029 844 929 779 337 337 730 730 730 730 189 547 189 760 743 743 730 730
0 0 0 0 147 15 15 0 132 132 0 0 143 0 0 93 15 0 0 15 0 15 15 0 15 15 0 143 0 0 0 0 174 0 0 15 0 0 0 15 0 0 201 0 0 0 0 15 0 146 0 15 0 15 0 0 0 0 0 132 93 132 0 236 0 15 15 15 15 15 0 216 0 0 216 0 0 0 0 15 209 209 0 15 0 15 0 0 0 216 0 164 236 164 0 183 153 0 0 0 171 96 0 0 0 0 0 0 0 0 0 0 0 0 0 209 97 0 196 0 0 0 15 15 15 197 0 0 0 0 0 0 0 196 0 0 0 0 0 0 0 0 0 0 15 15 15 15 15 0 37 15 15 15 15 0 0 15 15 15 15 15 15 15 15 196 15 15 15 15 0 0 0 0 15 0 15 15 15 15 15 0 46 15 15 15 15 216 209 216 0 15 0 15 196 196 15 15 15 15 15 15 15 15 0 15 0 15 0 15 0 15 0 15 196 196 0 15 15 216 15 216 15 216 224 216 0 0 0 0 0 0 0 0 0 0 196 196 0 0 201 216 201 216 210 210 0 0 0 210 210 0 0 0 0 0 0 0 0 210 210 0 0 0 201 216 15 15 15 15 15 15 1 15 0 0 210 210 0 0 15 15 15 15 196 196 15 15 196 196 0 0 0 0 15 15 15 15 15 15 15 15 15 15 196 196 0 0 0 216 0 0 0 0 0 0 0 0 15 15 15 15 0 0 0 0 0 0 0 0 0 0 213 143 0 0 0 0 0 0 0 177 15 177 0 0 20 0 0 0 0 0 0 0 15 0 0 0 0 0 0 15 0 0 177 0 0 0 0 0 0 0 0 0 14 15 209 20 10 14 209 209 15 15 209 209 12 20 0 0 209 0 209 15 20 209 209 15 20 10 209 209 209 15 20 10 15 10 15 0 0 201 0 15 15 0 0 201 0 0 0 0 0 0 157 0 0 0 0 157 0 0 15 0 0 0 0 0 0 15 0 0 15 0 0 0 0 157 0 0 157 0 0 0 15 15 0 15 15 0 0 139 15 0 15 0 0 0 0 0 0 15 0 209 15 0 216 209 0 139 0 0 139 0 0 0 15 15 0 15 15 216 0 15 15 0 0 216 0 0 0 0 0 216 139 209 209 0 0 0 209 0 0 0 0 201 216 157 139 196 196 157 139 0 0 0 0 0 0 157 139 0 0 201 216 15 15 196 196 157 139 0 216 0 216 157 139 157 139 157 139 0 0 0 0 15 15 185 161 0 0 0 201 216 209 209 201 216 209 209 157 139 209 209 0 0 15 0 15 0 15 0 15 15 15 15 15 0 0 15 15 33 215 0 0 0 0 15 15 15 15 15 15 15 15 0 216 0 216 0 216 0 0 157 139 0 0 217 218 201 216 0 0 0 0 15 15 15 15 209 209 15 15 15 15 15 15 15 15 15 15 201 216 0 0 0 209 0 15 146 209 0 0 0 0 201 216 201 216 157 139 213 213 0 15 0 15 0 15 0 15 0 15 213 213 0 15 0 15 0 15 0 15 213 213 213 213 0 15 0 15 0 15 0 15 0 15 0 15 213 213 0 0 213 213 213 213 15 15 15 15 15 15 15 15 15 15 213 213 15 15 15 15 15 15 15 15 213 213 213 213 15 15 15 15 15 15 15 15 15 15 213 213 0 216 213 216 0 216 0 216 0 0 0 0 0 0 123 0 0 183 15 15 0 0
0 729 729 718 760 742 742 729 726 726 735 589 111 306 116 697 742 742 742 742 742 729 742 729 742 742 434 434 539 415 539 742 704 777 774 765 774 776 773 782 773 772 770 771 773 775 770 820 774 820 779 774 781 779 776 771 771 779 811 723 697 723 729 0 799 533 781 534 714 532 770 534 776 775 772 772 771 538 536 545 631 548 534 542 739 534 617 620 532 632 533 723 697 723 394 743 662 742 582 729 699 742 766 725 742 517 315 666 725 745 742 589 666 666 800 519 729 340 0 666 742 517 666 666 666 743 927 927 927 921 920 928 729 742 927 927 927 920 927 927 927 920 729 921 927 927 927 921 920 525 757 927 927 927 920 927 729 760 799 800 800 777 766 878 533 533 799 800 800 766 799 800 800 766 760 777 799 800 800 777 766 541 565 799 800 800 766 800 760 766 899 745 926 772 729 533 927 800 666 666 666 666 927 800 927 760 729 760 899 745 666 666 921 766 729 533 927 800 666 666 928 785 666 666 742 742 666 666 666 666 921 777 899 745 666 666 729 736 921 519 729 736 666 666 729 760 666 928 928 729 760 729 760 666 666 729 760 928 777 729 533 932 800 666 743 533 899 745 666 666 927 800 729 533 928 777 729 533 927 800 928 777 666 666 742 533 927 800 729 680 927 788 666 666 921 777 899 745 666 666 1051 868 927 800 729 519 666 666 666 666 920 928 777 930 734 927 800 760 666 666 666 666 666 666 666 666 666 666 666 666 666 666 666 666 666 666 666 666 666 666 666 666 666 666 666 666 666 666 666 666 666 666 666 666 666 666 666 666 666 666 666 666 666 666 666 666 666 666 666 666 666 666 666 666 666 666 666 666 666 666 666 666 666 666 666 666 666 666 666 666 666 666 666 666 666 666 666 666 666 666 666 666 666 666 666 666 666 666 666 666 666 666 666 666 666 666 666 666 666 666 666 666 666 666 666 666 666 666 666 666 666 666 666 666 666 666 666 666 666 666 666 666 666 666 666 666 666 666 666 666 666 666 666 666 666 666 666 666 666 666 666 666 666 666 666 666 666 666 666 666 666 666 666 666 666 666 666 666 666 666 666 666 666 666 666 666 666 666 666 666 666 666 666 666 666 666 666 666 666 666 666 666 666 666 666 666 666 666 666 666 666 666 666 666 666 666 666 666 666 666 666 666 666 666 666 666 666 666 666 666 666 666 666 666 666 666 666 666 666 666 666 666 666 666 666 666 666 666 666 666 666 666 666 666 666 666 666 666 666 666 666 666 666 666 666 666 666 666 666 666 666 666 666 666 666 666 666 666 666 666 666 666 666 666 666 666 666 666 666 666 666 666 666 666 666 666 666 666 666 666 666 666 666 666 666 666 666 666 666 666 666 666 666 666 666 666 666 666 666 666 666 666 666 666 666 666 666 666 666 666 666 666 666 666 666 666 666 666 666 666 666 666 666 666 666 666 666 666 666 666 666 666 666 666 666 666 666 666 666 666 666 666 666 666 666 666 666 666 666 666 666 666 666 666 666 666 666 666 666 666 666 666 666 666 666 666 666 666 666 666 666 666 666 666 666 666 666 666 666 666 666 666 666 666 666 666 666 666 666 666 666 666 666 666 666 666 666 666 666 666 666 666 666 666 666 666 666 666 666 666 666 666 666 666 666 666 666 666 666 666 666 666 666 666 666 666 666 666 666 666 666 296 296 742 729 742 729 666 415 130 666 742 666 666 666
0 14 0 0 147 14 14 0 176 176 0 39 136 0 14 147 14 0 0 14 0 14 14 0 14 14 14 136 0 0 0 14 174 35 35 36 33 33 166 31 144 28 160 29 32 37 37 33 252 93 33 35 34 44 33 34 40 242 155 173 147 173 0 186 0 36 36 29 33 32 273 235 229 29 234 28 27 35 32 38 235 240 29 40 31 40 32 37 212 251 243 173 147 173 0 0 145 0 0 0 171 95 0 0 0 0 0 0 0 0 0 39 0 0 0 208 96 0 193 0 0 0 0 0 0 13 0 0 0 0 0 0 0 193 0 0 0 0 0 0 0 0 0 14 14 14 14 14 14 0 28 14 14 14 14 0 0 14 14 14 14 14 14 14 14 193 14 14 14 14 0 0 0 0 14 0 14 14 14 14 14 0 46 14 14 14 14 222 208 222 0 14 0 14 192 192 14 14 0 0 0 0 14 14 0 14 0 14 0 14 0 0 0 14 192 192 0 14 0 0 14 222 0 0 224 222 0 0 0 0 0 0 0 0 0 0 192 192 0 0 208 222 0 0 210 210 0 0 0 210 207 0 0 0 0 0 0 14 0 217 210 14 0 0 208 222 14 14 0 0 14 14 0 14 0 0 210 210 0 0 14 14 0 0 193 193 14 14 193 193 0 14 0 0 14 14 14 14 0 0 14 14 14 14 192 192 0 0 0 0 0 0 0 0 0 0 0 0 0 0 0 0 0 0 0 0 0 0 0 0 0 0 0 0 0 0 0 0 0 0 0 0 0 0 0 0 0 0 0 0 0 0 0 0 0 0 0 0 0 0 0 0 0 0 0 0 0 0 0 0 0 0 0 0 0 0 0 0 0 0 0 0 0 0 0 0 0 0 0 0 0 0 0 0 0 0 0 0 0 0 0 0 0 0 0 0 0 0 0 0 0 0 0 0 0 0 0 0 0 0 0 0 0 0 0 0 0 0 0 0 0 0 0 0 0 0 0 0 0 0 0 0 0 0 0 0 0 0 0 0 0 0 0 0 0 0 0 0 0 0 0 0 0 0 0 0 0 0 0 0 0 0 0 0 0 0 0 0 0 0 0 0 0 0 0 0 0 0 0 0 0 0 0 0 0 0 0 0 0 0 0 0 0 0 0 0 0 0 0 0 0 0 0 0 0 0 0 0 0 0 0 0 0 0 0 0 0 0 0 0 0 0 0 0 0 0 0 0 0 0 0 0 0 0 0 0 0 0 0 0 0 0 0 0 0 0 0 0 0 0 0 0 0 0 0 0 0 0 0 0 0 0 0 0 0 0 0 0 0 0 0 0 0 0 0 0 0 0 0 0 0 0 0 0 0 0 0 0 0 0 0 0 0 0 0 0 0 0 0 0 0 0 0 0 0 0 0 0 0 0 0 0 0 0 0 0 0 0 0 0 0 0 0 0 0 0 0 0 0 0 0 0 0 0 0 0 0 0 0 0 0 0 0 0 0 0 0 0 0 0 0 0 0 0 0 0 0 0 0 0 0 0 0 0 0 0 0 0 0 0 0 0 0 0 0 0 0 0 0 0 0 0 0 0 0 0 0 0 0 0 0 0 0 0 0 0 0 0 0 0 0 0 0 0 0 0 0 0 0 0 0 0 0 0 0 0 0 0 0 0 0 0 0 0 0 0 0 0 0 0 0 0 0 0 0 0 0 0 0 0 0 0 0 0 0 0 0 0 0 0 0 14 0 0 0
0 655 655 645 683 667 667 655 683 683 667 564 100 275 105 655 667 667 667 667 667 655 667 655 667 667 390 390 522 407 522 667 633 655 655 667 655 655 655 667 655 655 655 655 655 655 655 667 655 667 655 667 655 655 655 655 655 655 655 683 655 683 655 0 718 479 683 479 683 479 683 479 683 661 661 683 683 479 479 479 479 479 479 479 611 467 467 467 467 467 467 683 687 683 354 504 595 667 523 655 629 667 689 652 667 465 379 275 652 670 667 564 667 667 719 467 655 371 0 660 667 465 667 667 667 504 833 833 833 828 827 834 655 667 833 833 833 827 833 833 833 827 655 828 833 833 833 828 827 534 680 833 833 833 827 833 655 683 718 719 719 698 689 789 479 479 718 719 719 689 718 719 719 689 683 698 718 719 719 698 689 503 508 718 719 719 689 719 683 689 808 670 833 694 655 479 833 719 833 719 828 689 833 719 833 683 655 683 808 670 834 706 828 689 655 479 833 719 833 719 834 706 828 689 667 666 833 833 655 683 828 698 808 670 834 706 655 661 828 467 655 661 833 719 655 683 465 834 834 655 683 655 683 655 683 655 683 834 698 655 479 838 719 667 668 479 808 670 834 706 833 719 655 479 834 698 655 479 833 719 834 698 833 719 667 479 833 719 655 611 833 708 655 611 828 698 808 670 834 706 834 780 833 719 655 467 836 719 836 719 827 834 698 828 660 833 719 683 683 479 721 478 667 718 719 719 698 670 706 689 765 478 0 390 719 895 719 371 719 719 719 634 719 634 719 719 895 655 655 655 655 655 655 655 667 655 655 655 655 655 655 667 655 655 634 655 655 655 655 655 655 667 827 827 719 719 719 719 895 479 688 467 688 472 683 479 693 467 467 688 467 467 683 479 467 479 479 467 467 467 471 479 467 467 689 689 719 719 719 833 827 655 833 667 667 655 827 655 655 655 655 833 833 860 655 655 655 655 655 655 655 655 667 655 860 655 655 655 655 667 655 655 667 655 655 655 655 655 655 655 655 655 655 655 667 667 655 479 698 467 467 467 479 467 479 467 671 467 467 467 467 479 467 479 479 467 467 683 467 467 467 467 467 467 467 467 479 479 467 718 689 683 719 479 479 661 689 661 467 467 683 719 718 671 467 834 683 655 683 655 504 784 600 655 467 655 467 655 467 667 479 655 467 655 492 655 683 655 467 655 467 655 467 655 467 668 503 667 479 655 467 655 467 655 467 655 467 655 467 655 467 655 492 655 683 667 504 667 504 655 834 706 655 467 655 492 655 467 655 492 655 467 655 492 683 833 694 827 689 655 479 834 706 667 479 827 689 827 689 827 689 655 467 808 670 827 689 827 689 667 479 827 689 827 689 808 670 827 689 833 719 827 689 655 467 827 689 655 492 655 492 655 492 655 492 655 492 667 504 667 504 655 492 655 492 667 504 655 492 667 479 655 467 655 467 655 504 655 504 667 479 655 467 655 492 655 492 655 492 655 492 655 479 929 765 924 761 924 761 976 812 950 786 883 719 938 788 938 788 997 847 938 788 869 706 655 479 929 765 833 698 924 761 924 761 976 813 950 786 833 719 929 765 655 661 667 479 929 765 924 761 924 761 976 812 950 786 833 719 833 719 833 718 929 765 828 698 683 479 655 467 929 765 833 719 833 718 929 765 828 698 721 478 836 698 655 467 932 765 833 698 268 268 667 655 667 655 100 464 105 683 667 667 655 655
0 13 0 0 133 13 13 0 140 140 0 0 123 0 13 84 13 0 0 13 0 13 13 0 13 13 13 123 0 0 0 13 157 0 0 13 0 0 0 13 0 0 187 0 0 0 13 13 0 144 0 13 0 13 0 0 0 0 0 119 84 119 0 212 0 13 13 13 13 13 0 200 0 0 200 0 0 0 0 13 187 187 0 13 13 13 0 0 0 200 0 147 212 147 0 164 131 0 0 0 154 86 0 0 0 0 0 0 0 0 0 0 0 0 0 187 87 0 174 0 0 0 13 13 13 176 0 0 0 0 0 0 0 174 0 0 0 0 0 0 0 0 0 13 13 13 13 13 13 0 25 13 13 13 13 0 0 13 13 13 13 13 13 13 13 174 13 13 13 13 0 0 0 0 13 0 13 13 13 13 13 0 42 13 13 13 13 200 187 200 0 13 0 13 173 173 13 13 13 13 13 13 13 13 0 13 0 13 0 13 0 13 0 13 173 173 0 13 13 200 13 200 13 200 201 200 0 0 0 0 0 0 0 0 0 0 173 173 0 0 187 200 187 200 189 189 0 0 0 189 186 0 0 0 0 0 0 13 0 195 189 13 0 0 187 200 13 13 13 13 13 13 0 13 0 0 189 189 0 0 13 13 13 13 174 174 13 13 174 174 0 13 0 13 13 13 13 13 13 13 13 13 13 13 180 173 0 0 0 200 0 0 0 0 0 0 0 0 13 13 13 13 0 0 0 0 0 0 0 0 0 0 172 123 0 0 0 0 0 0 0 159 13 159 0 0 32 0 0 0 0 0 0 0 13 0 0 0 0 13 0 13 0 0 159 0 0 0 0 0 0 0 0 0 30 18 187 32 4 30 187 190 13 18 188 187 11 32 0 0 187 0 188 13 0 187 188 13 32 4 187 200 187 4 32 4 13 4 4 0 0 195 0 13 13 0 0 187 13 0 0 0 0 13 141 0 0 0 0 141 0 0 13 0 0 0 13 0 0 13 0 0 13 0 13 0 0 141 0 0 141 0 0 0 13 13 0 13 13 0 0 125 13 0 13 0 0 0 13 0 0 13 0 187 13 0 200 187 0 125 0 0 125 0 0 0 13 13 0 13 13 200 0 13 13 0 0 200 13 0 0 0 0 200 125 187 187 0 0 0 187 0 0 0 0 195 200 141 125 174 174 141 125 0 0 0 0 0 0 141 125 0 0 195 200 13 13 174 174 141 125 0 187 0 187 141 125 141 125 141 125 0 0 0 0 13 13 166 145 0 0 0 195 200 187 187 195 200 187 187 141 125 187 187 0 0 13 0 13 0 13 0 13 13 13 13 13 0 0 13 13 13 201 0 0 0 0 13 13 13 13 13 13 13 13 13 200 13 200 13 200 0 0 141 125 0 0 187 187 180 187 0 0 0 0 13 13 13 13 187 187 13 13 13 13 13 13 13 13 13 13 195 200 13 13 0 187 0 13 144 187 0 0 0 0 180 187 180 187 141 125 172 172 0 13 0 13 0 13 0 13 0 13 172 172 0 13 0 13 0 13 0 13 172 172 172 172 0 13 0 13 0 13 0 13 0 13 0 13 172 172 0 0 172 172 172 172 13 13 13 13 13 13 13 13 13 13 172 172 13 13 13 13 13 13 13 13 172 172 172 172 13 13 13 13 13 13 13 13 13 13 172 172 0 200 172 200 0 200 0 200 0 0 0 0 0 0 123 0 13 141 13 13 0 13
0 655 655 645 684 667 667 655 683 683 667 564 140 300 155 655 667 667 667 667 667 655 667 655 667 667 441 441 535 432 535 667 632 655 655 667 655 655 655 667 655 655 655 655 655 655 655 667 655 667 655 667 655 655 655 655 655 655 655 683 655 683 655 0 719 479 683 479 683 479 683 479 683 683 683 683 683 479 479 479 479 479 479 479 611 467 467 467 467 467 467 683 687 683 365 504 595 667 536 655 629 667 708 652 667 469 397 300 652 679 673 564 667 667 719 467 655 396 0 667 667 469 667 667 667 504 833 833 833 835 844 834 655 667 833 833 833 844 833 833 833 844 655 835 833 833 833 835 844 543 689 833 833 833 844 833 655 683 719 719 719 712 708 798 479 479 719 719 719 708 719 719 719 708 687 712 719 719 719 712 708 510 510 719 719 719 708 719 683 708 822 686 841 697 655 479 833 719 833 719 844 708 833 719 833 683 655 683 822 686 833 697 844 708 655 479 836 719 833 719 833 697 844 708 667 677 833 833 655 683 835 712 822 686 833 697 655 683 844 467 655 683 833 719 655 683 465 834 834 655 683 655 683 655 683 655 683 834 698 655 479 833 719 667 668 479 822 686 833 697 833 719 655 479 834 698 655 479 833 719 834 698 833 719 667 479 833 719 655 611 833 701 655 611 835 712 822 686 833 697 834 768 833 719 655 467 836 719 836 719 844 834 698 844 682 833 719 683 681 493 733 493 667 719 719 719 712 679 697 708 778 493 0 441 719 895 719 396 719 719 719 634 719 634 719 719 895 655 655 655 655 655 655 655 667 655 655 655 655 655 655 667 655 655 634 655 655 655 655 655 655 667 844 844 719 719 719 719 895 480 693 467 688 480 683 479 693 467 467 665 467 467 683 479 467 480 479 467 467 467 492 479 467 467 708 708 719 719 719 833 844 655 833 667 667 655 844 655 655 655 655 833 833 896 655 655 655 655 655 655 655 655 667 655 897 655 655 655 655 667 655 655 667 655 655 655 655 655 655 655 655 655 655 655 667 667 655 479 698 467 467 467 479 467 479 467 734 467 467 467 467 479 467 479 479 467 467 683 467 467 467 467 467 467 467 467 479 479 467 719 708 683 719 479 479 683 708 683 467 467 683 719 719 740 467 833 687 655 683 655 504 784 600 655 467 655 467 655 467 667 479 655 467 655 492 655 683 655 467 655 467 655 467 655 467 668 503 667 479 655 467 655 467 655 467 655 467 655 467 655 467 655 492 655 683 667 504 667 504 655 833 697 655 467 655 492 655 467 655 492 655 467 655 492 683 841 697 844 708 655 479 833 697 667 479 844 708 844 708 844 708 655 467 822 686 844 708 844 708 667 479 844 708 844 708 822 686 844 708 833 719 844 708 655 467 844 708 655 492 655 492 655 492 655 492 655 492 667 504 667 504 655 492 655 492 667 491 655 492 667 479 655 467 655 467 655 504 655 504 667 479 655 467 655 492 655 492 655 492 655 492 655 479 942 778 947 784 947 784 1003 839 961 797 833 719 950 810 950 810 1029 889 961 821 861 697 655 479 942 778 854 712 947 784 947 784 1003 839 961 797 833 719 942 776 655 683 667 479 942 778 947 784 947 784 1003 839 961 797 883 719 833 719 833 719 942 778 835 712 681 493 655 467 942 778 833 719 833 719 942 778 835 712 733 493 836 698 655 467 945 778 835 712 292 292 667 655 667 655 140 492 155 683 667 667 655 657
0 13 0 0 132 13 13 0 140 140 0 0 149 0 13 84 13 0 0 13 0 13 13 0 13 13 13 145 0 0 0 13 157 0 0 13 0 0 0 13 0 0 187 0 0 0 0 13 0 162 0 13 0 13 0 0 0 0 0 119 84 119 0 212 0 13 13 13 13 13 0 200 0 0 200 0 0 0 0 13 187 187 0 13 13 13 0 0 0 200 0 147 212 147 0 164 132 0 0 0 154 86 0 0 0 0 0 0 0 0 0 0 0 0 0 187 87 0 176 0 0 0 13 13 13 177 0 0 0 0 0 0 0 176 0 0 0 0 0 0 0 0 0 0 13 13 13 13 13 0 35 13 13 13 13 0 0 13 13 13 13 13 13 13 13 176 13 13 13 13 0 0 0 0 13 0 13 13 13 13 13 0 45 13 13 13 13 200 187 200 0 13 0 13 176 176 13 13 13 13 13 13 13 13 0 13 0 13 0 13 0 13 0 13 176 176 0 13 13 200 13 200 13 200 216 200 0 0 0 0 0 0 0 0 0 0 176 176 0 0 187 200 187 200 203 203 0 0 0 203 203 0 0 0 0 0 0 0 0 203 203 0 0 0 187 200 13 13 13 13 13 13 0 13 0 0 203 203 0 0 13 13 13 13 176 176 13 13 176 176 0 13 0 13 13 13 13 13 13 13 13 13 13 13 183 176 0 0 0 200 0 0 0 0 0 0 0 0 13 13 13 13 0 0 0 0 0 0 0 0 0 0 192 145 0 0 0 0 0 0 0 159 13 159 0 0 36 0 0 0 0 0 0 0 13 0 0 0 0 0 0 13 0 0 159 0 0 0 0 0 0 0 0 0 34 11 187 36 2 34 187 190 13 11 188 187 16 36 0 0 187 0 188 13 0 187 188 13 36 2 187 200 187 4 36 2 13 2 4 0 0 193 0 13 13 0 0 187 13 0 0 0 0 13 141 0 0 0 0 141 0 0 13 0 0 0 13 0 0 13 0 0 13 0 13 0 0 141 0 0 141 0 0 0 13 13 0 13 13 0 0 125 13 0 13 0 0 0 13 0 0 13 0 187 13 0 200 187 0 125 0 0 125 0 0 0 13 13 0 13 13 200 0 13 13 0 0 200 13 0 0 0 0 200 125 187 187 0 0 0 187 0 0 0 0 193 200 141 125 176 176 141 125 0 0 0 0 0 0 141 125 0 0 193 200 13 13 176 176 141 125 0 187 0 187 141 125 141 125 141 125 0 0 0 0 13 13 166 145 0 0 0 193 200 187 187 193 200 187 187 141 125 187 187 0 0 13 0 13 0 13 0 13 13 13 13 13 0 0 13 13 13 183 0 0 0 0 13 13 13 13 13 13 13 13 13 200 13 200 13 200 0 0 141 125 0 0 195 196 180 194 0 0 0 0 13 13 13 13 187 187 13 13 14 13 13 13 13 13 13 13 187 200 13 13 0 187 0 13 162 187 0 0 0 0 180 194 180 194 141 125 192 192 0 13 0 13 0 13 0 13 0 13 192 192 0 13 0 13 0 13 0 13 192 192 192 192 0 13 0 13 0 13 0 13 0 13 0 13 192 192 0 0 192 192 192 192 13 13 13 13 13 13 13 13 13 13 192 192 13 13 13 13 13 13 13 13 192 192 192 192 13 13 13 13 13 13 13 13 13 13 192 192 0 200 192 200 0 200 0 200 0 0 0 0 0 0 117 0 13 164 13 13 0 13
0 655 655 645 684 667 667 655 683 683 667 564 140 300 155 655 667 667 667 667 667 655 667 655 667 667 441 441 535 432 535 667 632 655 655 667 655 655 655 667 655 655 655 655 655 655 655 667 655 667 655 667 655 655 655 655 655 655 655 683 655 683 655 0 719 479 683 479 683 479 683 479 683 683 683 683 683 479 479 479 479 479 479 479 611 467 468 467 467 467 503 683 687 683 365 504 595 667 536 655 629 667 708 652 669 469 397 300 652 679 673 564 667 667 719 467 655 396 0 667 667 469 667 667 667 504 833 833 833 835 844 834 655 667 833 833 833 844 833 833 833 844 655 835 833 833 833 835 844 543 689 833 833 833 844 833 655 683 719 719 719 712 708 798 479 479 719 719 719 708 719 719 719 708 687 712 719 719 719 712 708 510 510 719 719 719 708 719 683 708 822 686 841 697 655 479 833 719 833 719 844 708 833 719 833 683 655 683 822 686 833 697 844 708 655 479 836 719 833 719 833 697 844 708 667 677 833 833 655 683 835 712 822 686 833 697 655 683 844 467 655 683 833 719 655 683 465 834 834 655 683 655 683 655 683 655 683 834 698 655 479 833 719 667 668 479 822 686 833 697 833 719 655 479 834 698 655 479 833 719 834 698 833 719 667 479 833 719 655 611 833 701 655 611 835 712 822 686 833 697 834 768 833 719 655 467 836 719 836 719 844 834 698 844 682 833 719 683 683 493 733 493 667 719 719 719 712 679 697 708 778 493 0 441 719 895 719 396 719 719 719 634 719 634 719 719 895 655 655 655 655 655 655 655 667 655 655 655 655 655 655 667 655 655 634 655 655 655 655 655 655 667 844 844 719 719 719 719 895 480 693 467 688 473 683 479 693 467 467 665 467 467 683 479 467 480 479 467 467 467 492 479 467 467 708 708 719 719 719 833 844 655 833 667 667 655 844 655 655 655 655 833 833 896 655 655 655 655 655 655 655 655 667 655 897 655 655 655 655 667 655 655 667 655 655 655 655 655 655 655 655 655 655 655 667 667 655 479 707 479 480 683 479 479 479 467 734 479 467 467 467 479 479 479 479 479 467 683 467 467 467 467 467 480 467 467 479 479 467 719 708 683 719 479 479 683 708 683 467 467 683 719 719 740 467 833 687 655 683 655 504 784 600 655 480 655 467 655 479 667 479 655 479 655 492 655 683 655 479 655 467 655 467 655 467 668 503 667 479 655 479 655 467 655 467 655 467 655 467 655 467 655 492 655 683 667 504 667 504 655 833 697 655 467 655 492 655 467 655 492 655 467 655 492 683 841 697 844 708 655 479 833 697 667 479 844 708 844 708 844 708 655 467 822 686 844 708 844 708 667 479 844 708 844 708 822 686 844 708 833 719 844 708 655 480 844 708 655 492 655 492 655 492 655 492 655 492 667 504 667 504 655 492 655 492 667 491 655 492 667 479 655 467 655 467 655 504 655 504 667 479 655 467 655 492 655 492 655 492 655 492 655 479 942 778 947 784 947 784 1003 839 961 797 883 719 950 810 950 810 1029 889 961 821 861 697 655 479 942 778 835 712 947 784 947 784 1003 839 961 797 883 719 942 994 655 683 667 479 942 778 947 784 947 784 1003 839 961 797 883 719 833 719 833 719 942 778 835 712 683 493 655 467 942 778 833 719 833 719 942 778 835 712 733 493 836 698 655 467 945 778 835 712 292 292 667 655 667 655 140 492 155 683 667 667 655 657
0 13 0 0 132 13 13 0 140 140 0 0 149 0 13 84 13 0 0 13 0 13 13 0 13 13 13 145 0 0 0 13 157 0 0 13 0 0 0 13 0 0 187 0 0 0 0 13 0 177 0 13 0 13 0 0 0 0 0 119 84 119 0 212 0 13 13 13 13 13 171 200 0 0 200 0 0 0 0 13 187 187 0 13 13 13 0 0 0 200 37 147 212 147 0 164 132 0 0 0 154 86 0 0 0 0 0 0 0 0 0 0 0 0 0 187 87 0 176 0 0 0 13 13 13 177 0 0 0 0 0 0 0 176 0 0 0 0 0 0 0 0 0 0 13 13 13 13 13 0 35 13 13 13 13 0 0 171 13 13 13 13 13 13 13 176 13 13 13 13 0 0 0 0 13 0 13 13 13 13 13 0 45 13 13 13 13 200 187 200 0 13 0 13 176 176 13 13 13 13 13 13 13 13 0 13 0 13 0 13 0 13 0 13 176 176 0 13 13 200 13 200 13 200 216 200 0 0 0 0 0 0 0 0 0 0 176 176 0 0 187 200 187 200 203 203 0 0 0 203 203 0 0 0 0 0 0 0 0 203 203 0 0 0 187 200 13 13 13 13 13 13 0 13 0 0 203 203 0 0 13 13 13 13 176 176 13 13 176 176 0 13 0 13 13 13 13 13 13 13 13 13 13 13 183 176 0 0 0 200 0 0 37 0 37 0 37 171 13 13 13 13 0 0 0 0 0 0 0 0 0 0 192 145 0 0 0 0 0 0 0 159 13 159 0 0 36 0 0 0 0 0 0 0 13 0 0 0 0 0 0 13 0 0 159 0 0 0 0 0 0 0 0 0 34 11 187 36 2 34 187 190 13 11 188 187 16 36 0 0 187 0 188 13 0 187 188 13 36 2 187 200 187 4 36 2 13 2 4 0 0 193 0 13 13 0 0 187 13 0 0 0 0 13 141 0 0 0 0 141 0 0 13 0 0 0 13 0 0 13 0 0 13 0 13 0 0 141 0 0 141 0 0 0 13 13 0 13 13 13 13 13 13 13 13 13 13 13 13 13 0 13 0 187 13 0 200 187 0 195 0 13 195 13 13 13 13 13 13 13 13 200 13 13 13 0 0 200 13 13 0 13 13 200 198 187 187 0 13 0 187 0 0 0 13 193 200 141 195 176 176 141 195 0 0 0 13 0 13 141 195 0 0 193 200 13 13 176 176 141 195 0 187 0 187 141 195 141 195 141 195 0 0 0 0 13 13 166 145 0 0 13 193 200 187 187 193 200 187 187 141 146 187 187 0 0 13 0 13 0 13 0 13 13 13 13 13 0 13 13 13 13 183 0 13 0 13 13 13 13 13 13 13 13 13 13 200 13 200 13 200 0 0 141 195 0 13 195 196 180 194 0 0 0 0 13 13 13 13 187 187 13 13 14 13 13 13 13 13 13 13 187 200 13 13 0 187 0 13 177 187 0 0 0 0 180 194 180 194 141 125 192 192 0 13 0 13 0 13 0 13 0 13 192 192 0 13 0 13 0 13 0 13 192 192 192 192 0 13 0 13 0 13 0 13 0 13 0 13 192 192 0 0 192 192 192 192 13 13 13 13 13 13 13 13 13 13 192 192 13 13 13 13 13 13 13 13 192 192 192 192 13 13 13 13 13 13 13 13 13 13 192 192 0 200 192 200 0 200 0 200 0 0 0 0 0 0 117 0 13 167 13 13 0 13
0 688 688 678 717 701 701 688 716 716 701 592 179 339 179 688 701 688 701 701 688 688 700 688 701 700 516 516 564 455 564 701 664 688 688 701 688 688 688 701 688 688 688 688 688 688 688 701 688 701 688 701 688 688 688 688 688 688 688 717 688 717 688 0 755 529 717 529 717 529 717 528 717 717 717 717 717 529 529 529 529 528 529 529 663 516 516 516 516 516 516 717 721 717 392 516 660 701 563 688 660 701 731 685 701 490 419 339 685 717 707 592 701 701 755 516 688 417 0 693 701 490 701 701 701 516 875 875 875 879 875 876 688 701 875 875 875 875 875 875 875 875 688 876 875 875 875 876 875 573 722 875 875 875 875 875 688 717 755 755 755 734 731 838 529 529 755 755 755 731 755 755 755 731 717 734 755 755 755 734 731 552 561 755 755 755 731 755 717 731 862 720 882 736 688 529 875 755 875 755 875 717 875 755 875 717 688 717 862 720 875 740 875 717 688 529 875 755 875 755 875 740 875 717 701 722 875 875 688 717 876 734 862 720 875 740 688 717 875 516 688 717 875 755 688 717 516 876 876 688 717 688 717 688 717 688 717 876 758 688 529 875 755 688 701 529 862 720 875 743 875 755 689 529 876 758 688 529 875 755 876 758 875 755 701 529 875 755 688 663 878 768 688 663 876 734 862 720 875 740 877 832 875 755 688 516 878 755 878 755 875 876 758 877 717 875 755 717 719 575 719 575 688 755 755 755 734 717 740 731 796 575 0 516 755 923 755 417 755 755 755 666 755 666 755 755 923 688 688 688 688 688 688 688 701 688 688 688 688 688 688 701 688 688 666 688 688 688 688 688 688 701 875 875 755 755 755 755 923 529 730 516 725 529 717 529 725 516 516 717 516 516 717 529 516 530 529 516 516 516 521 516 516 516 731 731 755 755 755 875 875 688 876 701 701 688 875 688 688 688 688 876 875 875 688 688 688 688 688 688 688 688 701 688 875 688 688 688 688 701 688 688 701 688 688 688 688 688 688 688 688 688 688 688 701 701 688 529 748 516 516 516 529 516 529 516 722 516 516 516 516 529 516 529 529 516 516 717 516 516 516 516 516 516 516 516 529 529 516 758 731 717 758 529 529 717 731 717 516 516 717 758 758 722 516 875 722 688 663 688 529 829 661 688 516 688 516 688 516 701 529 688 516 688 516 688 717 688 516 688 516 688 516 688 516 701 528 701 529 688 516 688 516 688 516 688 516 688 516 688 516 688 516 688 717 701 529 701 529 688 875 740 688 516 688 516 688 516 688 516 688 516 688 516 717 882 736 875 731 688 529 875 740 701 529 875 731 875 731 875 730 688 516 862 720 875 731 875 731 701 529 875 731 875 731 862 720 875 731 875 755 875 731 688 516 875 731 688 516 688 516 688 516 688 516 688 516 701 529 701 529 688 516 688 516 701 516 688 516 701 529 688 516 688 516 688 529 688 529 701 528 688 516 688 516 688 516 688 516 688 516 688 529 968 796 995 824 995 825 1032 860 1008 837 875 755 998 841 998 843 1059 905 1008 854 882 736 688 529 968 796 876 735 995 824 995 825 1032 860 1008 837 875 755 968 795 688 717 701 529 968 796 995 824 995 825 1032 860 1008 837 875 755 875 755 875 755 968 796 876 735 719 575 688 516 968 796 875 755 875 755 968 796 876 735 719 575 878 758 688 516 971 796 876 735 318 318 688 688 688 688 179 516 179 717 701 701 688 688
0 0 0 0 139 14 14 0 125 125 0 0 135 0 0 88 14 0 0 14 0 14 14 0 14 14 0 135 0 0 0 0 164 0 0 14 0 0 0 14 0 0 189 0 0 0 0 14 0 138 0 14 0 14 0 0 0 0 0 125 88 125 0 223 0 14 14 14 14 14 0 204 0 0 204 0 0 0 0 14 197 197 0 14 0 14 0 0 0 204 0 154 223 154 0 172 145 0 0 0 162 90 0 0 0 0 0 0 0 0 0 0 0 0 0 198 91 0 185 0 0 0 14 14 14 186 0 0 0 0 0 0 0 185 0 0 0 0 0 0 0 0 0 0 14 14 14 14 14 0 35 14 14 14 14 0 0 14 14 14 14 14 14 14 14 185 14 14 14 14 0 0 0 0 14 0 14 14 14 14 14 0 44 14 14 14 14 204 197 204 0 14 0 14 185 185 14 14 14 14 14 14 14 14 0 14 0 14 0 14 0 14 0 14 185 185 0 14 14 204 14 204 14 204 211 204 0 0 0 0 0 0 0 0 0 0 185 185 0 0 189 204 189 204 198 198 0 0 0 198 198 0 0 0 0 0 0 0 0 198 198 0 0 0 189 204 14 14 14 14 14 14 1 14 0 0 198 198 0 0 14 14 14 14 185 185 14 14 185 185 0 0 0 0 14 14 14 14 14 14 14 14 14 14 185 185 0 0 0 204 0 0 0 0 0 0 0 0 14 14 14 14 0 0 0 0 0 0 0 0 0 0 201 135 0 0 0 0 0 0 0 167 14 167 0 0 18 0 0 0 0 0 0 0 14 0 0 0 0 0 0 14 0 0 167 0 0 0 0 0 0 0 0 0 13 14 197 18 10 13 197 197 14 14 197 197 11 18 0 0 198 0 197 14 18 197 197 14 18 10 197 197 197 14 18 10 14 10 14 0 0 189 0 14 14 0 0 189 0 0 0 0 0 0 148 0 0 0 0 148 0 0 14 0 0 0 0 0 0 14 0 0 14 0 0 0 0 148 0 0 148 0 0 0 14 14 0 14 14 0 0 131 14 0 14 0 0 0 0 0 0 14 0 197 14 0 204 197 0 131 0 0 131 0 0 0 14 14 0 14 14 204 0 14 14 0 0 204 0 0 0 0 0 204 131 197 197 0 0 0 197 0 0 0 0 189 204 148 131 185 185 148 131 0 0 0 0 0 0 148 131 0 0 189 204 14 14 185 185 148 131 0 204 0 204 148 131 148 131 148 131 0 0 0 0 14 14 174 152 0 0 0 189 204 197 197 189 204 197 197 148 131 197 197 0 0 14 0 14 0 14 0 14 14 14 14 14 0 0 14 14 31 203 0 0 0 0 14 14 14 14 14 14 14 14 0 204 0 204 0 204 0 0 148 131 0 0 205 205 189 204 0 0 0 0 14 14 14 14 197 197 14 14 14 14 14 14 14 14 14 14 189 204 0 0 0 197 0 14 138 197 0 0 0 0 189 204 189 204 148 131 201 201 0 14 0 14 0 14 0 14 0 14 201 201 0 14 0 14 0 14 0 14 201 201 201 201 0 14 0 14 0 14 0 14 0 14 0 14 201 201 0 0 201 201 201 201 14 14 14 14 14 14 14 14 14 14 201 201 14 14 14 14 14 14 14 14 201 201 201 201 14 14 14 14 14 14 14 14 14 14 201 201 0 204 201 204 0 204 0 204 0 0 0 0 0 0 116 0 0 172 14 14 0 0
0 688 688 678 717 701 701 688 716 716 701 592 179 339 179 688 701 688 701 701 688 688 700 688 701 700 516 516 564 455 564 701 664 688 688 701 688 688 688 701 688 688 688 688 688 688 688 701 688 701 688 701 688 688 688 688 688 688 688 717 688 717 688 0 755 529 717 529 717 529 717 528 717 717 717 717 717 529 529 529 529 529 529 529 663 516 516 516 516 516 516 717 721 717 392 516 660 701 563 688 660 701 731 685 701 490 419 339 685 717 707 592 701 701 755 516 688 417 0 693 701 490 701 701 701 516 875 875 875 876 875 876 688 701 875 875 875 875 875 875 875 875 688 876 875 875 875 876 875 573 728 875 875 875 875 875 688 717 755 755 755 734 731 833 529 529 755 755 755 731 755 755 755 731 717 734 755 755 755 734 731 552 564 755 755 755 731 755 717 731 862 720 883 729 688 529 875 755 875 755 875 717 875 755 875 717 688 717 862 720 875 740 875 717 688 529 875 755 875 755 875 740 875 717 701 722 875 875 688 717 876 734 862 720 875 740 688 717 875 516 688 717 875 755 688 717 516 876 876 688 717 688 717 688 717 688 717 876 758 688 529 875 755 688 701 529 862 720 875 740 875 755 688 529 876 758 688 529 875 755 876 758 875 755 701 529 875 755 688 663 875 755 688 663 876 734 862 720 875 740 872 824 875 755 688 516 878 755 878 755 875 876 758 867 717 875 755 717 718 538 719 538 688 755 755 755 734 717 740 731 796 538 0 516 755 923 755 417 755 755 755 666 755 666 755 755 923 688 688 688 688 688 688 688 701 688 688 688 688 688 688 701 688 688 666 688 688 688 688 688 688 701 875 875 755 755 755 755 923 528 730 516 725 529 717 529 725 516 516 717 516 516 717 529 516 530 529 516 516 516 521 516 516 516 731 731 755 755 755 875 875 688 875 701 701 688 875 688 688 688 688 875 875 875 688 688 688 688 688 688 688 688 701 688 875 688 688 688 688 701 688 688 701 688 688 688 688 688 688 688 688 688 688 688 701 701 688 529 748 516 516 516 529 516 529 516 722 516 516 516 516 529 516 529 529 516 516 717 516 516 516 516 516 516 516 516 529 529 516 758 731 717 758 529 529 717 731 717 516 516 717 758 758 722 516 875 722 688 663 688 529 829 661 688 516 688 516 688 516 701 529 688 516 688 516 688 717 688 516 688 516 688 516 688 516 701 528 701 529 688 516 688 516 688 516 688 516 688 516 688 516 688 516 688 717 701 529 701 529 688 875 740 688 516 688 516 688 516 688 516 688 516 688 516 717 883 729 875 731 688 529 875 740 701 529 875 731 875 731 875 731 688 516 862 720 875 731 875 731 701 529 875 731 875 731 862 720 875 731 875 755 875 731 688 516 875 731 688 516 688 516 688 516 688 516 688 516 701 529 701 529 688 516 688 516 701 516 688 516 701 529 688 516 688 516 688 529 688 529 701 529 688 516 688 516 688 516 688 516 688 516 688 529 968 796 998 827 998 827 1032 861 1008 838 875 755 998 839 998 839 1058 900 1008 849 883 729 688 529 968 796 876 734 998 827 998 827 1032 861 1008 838 875 755 968 796 688 717 701 529 968 796 998 827 998 827 1032 861 1008 838 875 755 875 755 875 754 968 796 876 734 718 538 688 516 968 796 875 754 875 755 968 796 876 734 719 538 878 758 688 516 968 796 876 734 318 318 688 688 688 688 179 516 179 717 701 701 688 688
0 0 0 0 139 14 14 0 125 125 0 0 135 0 0 88 14 0 0 14 0 14 15 0 14 15 0 135 0 0 0 0 163 0 0 14 0 0 0 14 0 0 189 0 0 0 0 14 0 138 0 14 0 14 0 0 0 0 0 125 88 125 0 223 0 14 14 14 14 14 0 204 0 0 204 0 0 0 0 14 197 197 0 14 0 14 0 0 0 204 0 154 223 154 0 172 145 0 0 0 162 90 0 0 0 0 0 0 0 0 0 0 0 0 0 198 91 0 185 0 0 0 14 14 14 185 0 0 0 0 0 0 0 185 0 0 0 0 0 0 0 0 0 0 14 14 14 14 14 0 36 14 14 14 14 0 0 14 14 14 14 14 14 14 14 185 14 14 14 14 0 0 0 0 14 0 14 14 14 14 14 0 47 14 14 14 14 204 197 204 0 14 0 14 185 185 14 14 14 14 14 14 14 14 0 14 0 14 0 14 0 14 0 14 185 185 0 14 14 204 14 204 14 204 211 204 0 0 0 0 0 0 0 0 0 0 185 185 0 0 189 204 189 204 198 198 0 0 0 198 198 0 0 0 0 0 0 0 0 198 198 0 0 0 189 204 14 14 14 14 14 14 0 14 0 0 198 198 0 0 14 14 14 14 185 185 14 14 185 185 0 0 0 0 14 14 14 14 14 14 14 14 14 14 185 185 0 0 0 204 0 0 0 0 0 0 0 0 14 14 14 14 0 0 0 0 0 0 0 0 0 0 201 135 0 0 0 0 0 0 0 167 14 167 0 0 18 0 0 0 0 0 0 0 14 0 0 0 0 0 0 14 0 0 167 0 0 0 0 0 0 0 0 0 12 14 197 18 10 12 197 197 14 14 197 197 11 18 0 0 198 0 197 14 18 197 197 14 18 10 197 197 197 13 18 10 14 10 13 0 0 189 0 14 14 0 0 189 0 0 0 0 0 0 148 0 0 0 0 148 0 0 14 0 0 0 0 0 0 14 0 0 14 0 0 0 0 148 0 0 148 0 0 0 14 14 0 14 14 0 0 131 14 0 14 0 0 0 0 0 0 14 0 197 14 0 204 197 0 131 0 0 131 0 0 0 14 14 0 14 14 204 0 14 14 0 0 204 0 0 0 0 0 204 131 197 197 0 0 0 197 0 0 0 0 189 204 148 131 185 185 148 131 0 0 0 0 0 0 148 131 0 0 189 204 14 14 185 185 148 131 0 204 0 204 148 131 148 131 148 131 0 0 0 0 14 14 174 152 0 0 0 189 204 197 197 189 204 197 197 148 131 197 197 0 0 14 0 14 0 14 0 14 14 14 14 14 0 0 14 14 31 203 0 0 0 0 14 14 14 14 14 14 14 14 0 204 0 204 0 204 0 0 148 131 0 0 205 205 189 204 0 0 0 0 14 14 14 14 197 197 14 14 14 14 14 14 14 14 14 14 189 204 0 0 0 197 0 14 138 197 0 0 0 0 189 204 189 204 148 131 201 201 0 14 0 14 0 14 0 14 0 14 201 201 0 14 0 14 0 14 0 14 201 201 201 201 0 14 0 14 0 14 0 14 0 14 0 14 201 201 0 0 201 201 201 201 14 14 14 14 14 14 14 14 14 14 201 201 14 14 14 14 14 14 14 14 201 201 201 201 14 14 14 14 14 14 14 14 14 14 201 201 0 204 201 204 0 204 0 204 0 0 0 0 0 0 116 0 0 175 14 14 0 0
