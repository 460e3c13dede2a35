0 655 655 655 725 666 666 655 694 694 655 565 104 273 105 660 666 661 663 663 659 655 663 655 666 663 470 470 574 458 574 663 667 661 655 663 655 655 655 663 655 655 655 655 655 655 655 663 655 663 655 663 655 655 655 655 655 655 655 694 660 694 655 0 696 470 694 472 694 472 705 514 694 663 663 694 694 472 472 472 472 481 472 472 563 459 459 459 459 459 459 694 694 694 414 470 655 663 535 655 694 679 632 666 666 417 357 273 666 755 666 565 660 660 696 459 655 391 9 658 666 417 658 658 660 470 859 859 859 837 811 820 655 663 859 859 859 811 859 859 859 811 655 837 859 859 859 837 811 537 680 859 859 859 811 859 655 705 696 696 696 674 632 725 472 472 696 696 696 632 696 696 696 632 706 674 696 696 696 674 632 566 500 696 696 696 632 696 694 632 774 611 847 684 661 470 859 696 859 696 826 663 859 696 859 695 655 694 774 611 847 684 826 663 655 472 859 696 859 696 847 684 826 663 663 727 859 879 655 694 837 674 774 611 847 684 655 663 826 459 655 663 859 696 655 694 459 859 878 655 694 655 695 655 694 655 694 859 696 655 472 859 696 694 660 472 774 611 847 684 859 696 659 472 859 696 655 472 859 696 859 696 859 696 663 472 859 696 655 563 859 707 655 563 837 674 774 611 847 684 888 725 859 696 655 459 859 696 859 696 811 859 696 826 663 859 696 705 258 258 667 666 667 666 451 105 663
0 15 0 0 77 14 10 0 213 213 0 0 154 0 15 10 10 0 0 10 0 10 10 0 10 10 15 154 0 0 0 15 190 0 3 10 2 0 0 10 0 0 10 0 0 0 0 10 0 163 0 10 0 10 16 16 0 0 0 134 10 134 0 129 0 10 10 10 10 10 0 216 0 0 213 0 0 0 0 10 213 213 0 10 10 10 10 10 0 216 0 134 216 134 0 201 0 0 0 0 216 125 0 10 0 0 0 0 10 0 0 0 0 0 0 213 126 0 213 0 0 0 0 0 0 208 0 0 0 0 0 0 0 213 0 0 0 0 0 0 0 0 2 0 10 10 10 10 10 0 27 10 10 10 10 0 0 10 10 10 10 10 10 10 10 213 10 10 10 10 0 0 0 0 10 0 10 10 10 10 10 0 42 10 10 10 10 216 213 216 0 10 0 10 197 197 10 10 10 10 10 10 10 10 2 10 2 10 0 10 0 10 0 10 197 197 0 10 10 216 10 216 10 216 213 216 0 0 0 0 0 0 0 0 0 0 197 197 0 0 10 213 10 213 213 213 0 0 0 213 213 0 0 0 0 0 0 0 0 213 213 0 0 0 10 213 10 10 10 10 10 10 3 10 0 0 213 213 0 0 10 10 10 10 213 213 10 10 213 213 0 10 0 10 10 10 10 10 10 10 10 10 10 10 200 197 16 10 0 216 0 0 0 0 0 0 0 0 0 0 0 0 0 0 0 15 10
0 655 655 655 725 666 666 655 694 694 655 565 104 273 105 660 666 661 663 663 659 655 663 655 666 663 469 469 574 458 574 663 667 661 655 663 655 655 655 663 655 655 655 655 655 655 655 663 655 663 655 663 655 655 655 655 655 655 655 694 660 694 655 0 695 471 694 472 694 472 705 471 694 663 663 694 694 472 472 472 472 472 472 472 563 459 459 459 459 459 459 694 694 694 414 470 655 663 535 655 694 679 650 666 666 417 357 273 666 755 666 565 660 660 695 459 655 391 14 658 666 417 658 658 660 470 858 858 859 851 813 820 655 663 858 858 859 829 858 858 859 829 655 851 858 858 859 851 829 537 680 858 858 859 829 858 655 705 695 695 696 675 650 723 472 472 695 695 696 650 695 695 696 650 706 675 695 695 696 675 650 566 500 695 695 696 650 695 694 650 784 621 847 684 661 471 858 695 859 696 826 663 859 696 859 694 655 694 784 621 847 684 826 663 655 472 859 696 859 696 847 684 826 663 663 727 859 883 655 694 838 675 784 621 847 684 655 663 826 459 655 663 859 696 655 694 459 858 883 655 694 655 694 655 694 655 694 858 695 655 472 859 696 666 660 472 784 621 847 684 869 706 659 472 858 695 655 472 859 696 858 695 859 696 663 472 859 696 655 563 859 694 655 563 838 675 784 621 847 684 886 723 869 706 655 459 859 696 859 696 829 858 695 826 663 859 696 705 258 258 666 666 666 666 451 105 663
0 15 0 0 77 14 10 0 213 213 0 0 154 0 15 10 10 0 0 10 0 10 10 0 10 10 15 154 0 0 0 15 190 0 3 10 2 0 0 9 0 0 10 0 0 0 0 10 0 163 0 10 0 10 16 16 0 0 0 134 10 134 0 129 0 11 10 10 11 10 213 213 0 0 213 0 0 0 0 10 213 213 0 10 10 12 10 10 0 216 0 134 216 134 0 200 0 0 0 0 216 125 0 10 0 0 0 0 10 0 0 0 0 0 0 213 126 0 209 0 0 0 0 0 0 208 0 0 0 0 0 0 0 209 0 0 0 0 0 0 0 0 2 0 10 10 10 10 10 0 27 10 10 10 10 0 0 10 11 11 11 11 11 11 11 209 10 10 10 10 0 0 0 0 13 0 10 10 10 10 10 0 42 12 12 12 12 216 213 216 0 11 0 11 197 197 10 10 10 10 10 10 10 10 2 11 2 11 0 10 0 10 0 10 197 197 0 10 9 213 9 213 9 213 213 213 0 0 0 0 0 0 0 0 0 0 197 197 0 0 10 213 10 213 213 213 0 0 0 213 213 0 0 0 0 0 0 0 0 213 213 0 0 0 10 213 10 10 10 10 10 10 3 10 0 0 213 213 0 0 10 10 10 10 209 209 10 10 209 209 0 10 0 10 10 12 10 12 10 12 10 12 10 12 197 197 16 10 0 216 0 0 0 0 0 0 0 213 0 0 0 0 0 0 0 15 10
0 655 655 655 725 666 666 655 694 694 660 565 147 278 148 659 666 661 663 663 659 655 663 655 666 663 469 469 583 467 583 663 667 661 655 663 655 655 655 663 655 655 655 655 655 655 655 663 655 663 655 663 655 655 655 655 655 655 655 694 659 694 655 0 695 470 694 472 694 471 705 514 694 694 694 694 694 472 472 472 472 481 474 472 563 459 459 459 459 459 459 694 694 694 423 470 655 663 542 655 694 679 669 666 666 417 368 278 666 753 666 565 660 659 695 459 655 412 28 658 665 417 658 658 659 470 858 858 869 859 833 829 655 663 858 858 869 833 858 858 869 833 655 859 858 858 869 859 833 542 680 858 858 869 833 858 655 705 695 695 706 697 669 725 472 472 695 695 706 669 695 695 706 669 713 697 695 695 706 697 669 575 500 695 695 706 669 695 694 669 784 621 868 705 661 470 858 695 901 706 857 694 869 706 869 695 655 694 784 621 868 705 857 694 655 471 869 706 901 706 868 705 857 694 663 768 869 908 655 694 859 696 784 621 868 705 655 694 857 459 655 694 869 706 655 694 459 858 897 655 694 666 694 655 694 655 694 858 695 655 472 869 706 693 660 472 784 621 868 705 869 706 659 472 858 695 655 474 869 706 858 695 869 706 663 472 869 706 655 563 869 699 655 563 859 696 784 621 868 705 888 725 869 706 655 459 869 706 869 706 833 858 695 857 694 869 706 705 269 269 666 666 666 666 467 148 663
0 15 0 0 77 14 10 0 213 213 0 0 155 0 15 10 10 0 0 10 0 10 10 0 10 10 15 155 0 0 0 15 190 0 3 10 2 0 0 10 0 0 10 0 0 0 0 10 0 163 0 10 0 10 16 16 0 0 0 134 10 134 0 140 0 10 10 10 10 10 0 221 0 0 213 0 0 0 0 10 213 213 0 10 10 13 10 10 0 216 0 134 216 134 0 200 0 0 0 0 216 125 0 10 0 0 0 0 10 0 0 0 0 0 0 213 126 0 207 0 0 0 1 0 1 208 0 0 0 0 0 0 0 207 0 0 0 0 0 0 0 0 2 0 10 10 10 10 10 0 27 10 10 10 10 0 0 10 10 10 10 10 10 10 10 207 10 10 10 10 0 0 0 0 10 0 10 10 10 10 10 0 42 13 13 13 13 216 213 216 0 10 0 10 210 210 10 10 10 10 10 10 10 10 2 10 2 10 0 10 0 10 0 10 210 210 0 10 10 221 10 221 10 221 256 221 0 0 0 0 0 0 0 0 0 0 210 210 0 0 10 213 10 213 256 256 0 0 0 256 256 0 0 0 0 0 0 0 0 256 256 0 0 0 10 213 10 10 10 10 10 10 4 10 0 0 256 256 0 0 10 10 10 10 207 207 10 10 207 207 0 10 0 10 10 13 10 13 10 13 10 13 10 13 210 210 16 10 0 216 0 0 0 0 0 0 0 0 0 0 0 0 0 0 0 15 10
0 655 655 655 725 666 665 655 694 694 667 565 147 278 148 659 666 661 663 663 659 655 663 655 666 662 469 469 583 467 583 663 667 661 655 663 655 655 655 663 655 655 655 655 655 655 655 663 655 663 655 663 655 655 655 655 655 655 655 694 659 694 655 0 695 471 694 472 694 472 705 472 694 694 694 694 694 472 472 472 472 472 472 472 563 459 460 459 459 459 459 694 694 694 423 470 655 663 542 655 694 679 669 666 666 417 368 278 666 755 666 565 660 660 695 459 655 412 23 658 666 417 658 658 660 468 858 858 869 845 833 812 655 663 858 858 869 833 858 858 869 833 655 845 858 858 869 845 833 542 680 858 858 869 833 858 655 705 695 695 706 682 669 725 472 472 695 695 706 669 695 695 706 669 713 682 695 695 706 682 669 575 500 695 695 706 669 695 694 669 799 636 867 704 661 471 858 695 869 706 857 694 869 706 869 694 655 694 799 636 867 704 857 694 655 472 869 706 869 706 867 704 857 694 663 768 869 893 655 694 845 682 832 636 900 704 655 694 857 459 655 694 869 706 655 694 459 858 883 655 694 666 694 655 694 655 694 858 695 655 472 869 706 665 660 472 799 636 867 704 869 706 659 472 858 695 655 472 869 706 858 695 869 706 663 472 869 706 655 563 869 694 655 563 845 682 799 636 867 704 888 725 869 706 655 459 869 706 869 706 865 858 695 857 694 869 706 705 269 269 665 665 665 665 467 148 663
0 15 0 0 77 14 10 0 213 213 0 0 155 0 15 10 10 0 0 10 0 10 10 0 10 10 15 155 0 0 0 15 190 0 3 10 2 0 0 10 0 0 10 0 0 0 0 10 0 163 0 10 0 10 16 16 0 0 0 134 10 134 0 140 0 11 12 10 10 10 213 213 0 0 213 0 0 0 0 10 213 213 0 10 10 12 10 10 0 216 0 134 216 134 0 200 0 0 0 0 216 125 0 10 0 0 0 0 10 0 0 0 0 0 0 213 126 0 211 0 0 0 1 0 1 209 0 0 0 0 0 0 0 211 0 0 0 0 0 0 0 0 2 0 10 10 10 10 10 0 27 10 10 10 10 0 0 10 11 11 11 11 11 11 11 211 10 10 10 10 0 0 0 0 10 0 10 10 10 10 10 0 42 12 12 12 12 216 213 216 0 11 0 11 210 210 10 10 10 10 10 10 10 10 2 10 2 10 0 10 0 10 0 10 210 210 0 10 10 213 10 213 10 213 256 213 0 0 0 0 0 0 0 0 0 0 210 210 0 0 10 213 10 213 256 256 0 0 0 256 256 0 0 0 0 0 0 0 0 256 256 0 0 0 10 213 10 10 10 10 10 10 4 10 0 0 256 256 0 0 10 10 10 10 211 211 10 10 211 211 0 10 0 10 10 12 10 12 10 12 10 12 10 12 210 210 16 10 0 216 0 0 0 0 0 0 0 213 0 0 0 0 0 0 0 15 10
0 688 688 685 741 694 692 688 725 725 688 578 107 305 107 725 699 688 699 699 688 688 699 688 699 699 529 529 584 491 584 699 725 688 688 699 688 688 688 699 688 688 688 688 688 688 688 699 688 699 688 699 688 688 688 688 688 688 688 725 725 725 688 0 737 539 725 539 725 539 724 537 725 725 725 725 725 539 539 539 538 539 539 537 647 529 529 529 529 529 529 725 725 725 395 529 688 699 557 688 725 725 686 699 700 459 369 305 699 755 699 596 694 694 737 529 688 326 0 688 700 459 688 688 694 529 868 868 875 878 837 873 688 699 868 868 875 837 868 868 875 837 688 878 868 868 875 878 837 557 716 868 868 875 837 868 688 725 737 737 729 718 686 807 539 539 737 737 729 686 737 737 729 686 740 718 737 737 729 718 686 558 545 737 737 729 686 737 725 686 829 666 869 738 688 539 868 737 875 729 868 725 875 729 875 725 688 725 829 666 869 738 868 725 688 539 875 729 875 729 869 738 868 725 699 766 875 906 688 725 878 718 829 666 869 738 688 725 868 529 688 725 875 729 688 725 529 868 906 688 725 688 725 688 725 688 725 868 737 688 539 875 729 688 698 539 829 666 869 738 868 737 694 539 868 737 688 539 875 729 897 737 888 729 699 537 875 729 688 647 875 725 688 647 878 718 827 666 869 738 906 807 868 737 688 529 875 729 875 729 837 868 737 868 725 875 729 724 288 288 688 688 688 688 467 107 699
0 0 0 0 70 6 10 0 208 208 0 0 128 0 0 10 10 0 0 10 0 10 10 0 10 10 0 128 0 0 0 0 139 0 0 10 0 0 0 10 0 0 10 0 0 0 0 10 0 189 0 10 0 10 0 0 0 0 0 208 10 208 0 199 0 10 10 10 10 10 0 208 0 0 208 0 0 0 0 10 208 208 0 10 8 10 0 0 0 208 0 208 212 208 0 160 16 0 0 0 212 84 0 8 0 0 0 0 8 0 0 0 0 0 0 208 129 0 212 0 0 0 0 0 0 170 0 0 0 0 0 0 0 212 0 0 0 0 0 0 0 0 0 0 10 10 10 10 10 0 26 10 10 10 10 0 0 10 10 10 10 10 10 10 10 212 10 10 10 10 0 0 0 0 10 0 10 10 10 10 10 0 19 10 10 10 10 208 208 208 0 10 0 10 204 209 10 10 10 10 10 10 10 10 0 10 0 10 0 10 0 10 0 10 209 209 0 10 10 208 10 208 10 208 212 208 0 0 0 0 0 0 0 0 0 0 209 209 0 0 10 208 10 208 212 212 0 0 0 212 212 0 0 0 0 0 0 0 0 212 212 0 0 0 10 208 10 10 10 10 10 10 5 10 0 0 212 212 0 0 10 10 10 10 212 212 10 10 212 212 0 8 0 8 10 10 10 10 10 10 10 10 10 10 209 209 0 0 0 208 0 0 0 0 0 0 0 0 0 0 0 0 0 0 0 0 10
0 688 688 682 743 696 692 688 725 725 688 587 149 319 149 725 699 688 699 699 688 688 699 688 699 699 505 505 601 521 601 699 710 688 688 699 688 688 688 699 688 688 688 688 688 688 688 699 688 699 688 699 688 688 688 688 688 688 688 725 726 725 688 0 734 539 725 539 725 539 725 539 725 725 725 725 725 539 539 539 540 539 539 539 653 529 529 529 529 529 529 725 725 725 411 529 688 699 584 688 710 697 693 699 693 459 388 319 699 755 696 621 697 697 734 529 688 409 0 691 693 459 691 691 697 529 887 887 896 891 855 882 688 699 887 887 896 855 887 887 896 855 688 891 887 887 896 891 855 584 720 887 887 896 855 887 688 725 734 734 747 721 693 823 539 539 734 734 747 693 734 734 747 693 734 721 734 734 747 721 693 584 554 734 734 747 693 734 725 693 833 670 883 736 688 539 887 734 896 747 857 725 896 747 896 725 688 725 833 670 883 736 857 725 688 539 896 747 896 747 883 736 857 725 699 786 896 935 688 725 891 721 833 670 883 736 688 725 857 529 688 725 896 747 688 725 529 887 925 688 725 688 725 688 725 688 725 887 734 688 539 896 747 688 698 539 833 670 883 736 887 725 694 539 887 734 688 539 896 747 887 734 896 747 699 539 896 747 688 653 896 725 688 653 891 721 831 670 883 736 966 803 887 725 688 529 896 747 896 747 855 887 734 857 725 896 747 725 318 318 688 688 688 688 474 149 699
0 0 0 0 75 8 10 0 208 208 0 0 155 0 0 21 10 0 0 12 0 10 10 0 10 10 0 155 0 0 0 0 159 0 0 10 0 0 0 10 0 0 10 0 0 0 0 10 0 197 0 10 0 10 0 0 0 0 0 208 21 208 0 123 0 10 10 10 10 10 0 212 0 0 208 0 0 0 0 10 208 208 0 10 9 10 0 0 0 208 0 208 223 208 0 160 16 0 0 0 223 112 0 8 0 0 0 0 8 0 0 0 0 0 0 209 129 0 208 0 0 0 0 1 0 170 0 0 0 0 0 0 0 208 0 0 0 0 0 0 0 0 0 0 10 10 10 10 10 0 36 10 10 10 10 0 0 10 10 10 10 10 10 10 10 208 10 10 10 10 0 0 0 0 9 0 10 10 10 10 10 0 27 10 10 10 10 208 208 208 0 10 0 10 203 208 10 10 10 10 10 10 10 10 0 10 0 10 0 10 0 10 0 10 208 200 0 10 10 212 10 212 10 212 223 212 0 0 0 0 0 0 0 0 0 0 208 208 0 0 10 208 10 208 223 223 0 0 0 223 223 0 0 0 0 0 0 0 0 223 223 0 0 0 10 208 10 10 10 10 10 10 5 10 0 0 223 223 0 0 10 10 10 10 208 208 10 10 208 208 0 9 0 9 10 10 10 10 10 10 10 10 10 10 208 208 0 0 0 208 0 0 0 0 0 0 0 0 0 0 0 0 0 0 0 0 10
0 688 688 682 743 694 692 688 725 725 688 587 149 319 149 725 699 688 699 699 688 688 699 688 698 699 505 505 601 521 601 699 725 688 688 699 688 688 688 699 688 688 688 688 688 688 688 699 688 699 688 699 688 688 688 688 688 688 688 725 726 725 688 0 734 539 725 539 725 539 725 538 725 725 725 725 725 538 538 538 539 539 539 537 653 529 529 529 529 529 529 725 725 726 411 529 688 699 584 688 725 697 693 699 693 459 388 319 699 755 696 621 697 697 734 529 688 409 0 690 693 459 690 690 697 529 883 883 896 891 855 875 688 699 883 883 896 855 883 883 896 855 688 891 883 883 896 891 855 584 716 883 883 896 855 883 688 725 734 734 747 721 693 823 539 539 734 734 747 693 734 734 747 693 732 721 734 734 747 721 693 584 545 734 734 747 693 734 725 691 833 670 891 736 688 539 883 734 896 747 854 725 896 747 896 725 688 725 833 670 891 736 857 725 688 539 896 747 896 747 891 736 857 725 699 786 896 935 688 725 890 721 833 670 891 736 688 725 857 529 688 725 896 747 688 725 529 883 922 688 725 688 725 688 725 688 725 883 734 688 538 896 747 688 698 538 833 670 891 736 884 734 694 539 883 734 688 539 896 747 883 734 896 747 699 537 896 747 688 653 896 725 688 653 890 721 831 670 891 736 966 803 884 734 688 529 896 747 896 747 855 883 734 854 725 896 747 725 318 318 688 688 688 688 474 149 699
0 0 0 0 75 8 10 0 208 208 0 0 155 0 0 21 10 0 0 10 0 10 10 0 10 10 0 155 0 0 0 0 144 0 0 10 0 0 0 10 0 0 10 0 0 0 0 10 0 196 0 10 0 10 0 0 0 0 0 208 21 208 0 123 0 10 10 10 11 10 0 208 0 0 208 0 0 0 0 10 208 208 0 10 8 10 0 0 0 208 0 208 208 208 0 160 16 0 0 0 208 112 0 8 0 0 0 0 8 0 0 0 0 0 0 208 129 0 208 0 0 0 0 0 0 170 0 0 0 0 0 0 0 208 0 0 0 0 0 0 0 0 0 0 10 10 10 10 10 0 26 10 10 10 10 0 0 10 10 10 10 10 10 10 10 208 10 10 10 10 0 0 0 0 10 0 10 10 10 10 10 0 19 10 10 10 10 208 208 208 0 10 0 10 203 208 10 10 10 10 10 10 10 10 0 11 0 11 0 10 0 10 0 10 208 198 0 10 10 208 10 208 10 208 223 208 0 0 0 0 0 0 0 0 0 0 208 208 0 0 10 208 10 208 223 223 0 0 0 223 223 0 0 0 0 0 0 0 0 223 223 0 0 0 10 208 10 10 10 10 10 10 5 10 0 0 223 223 0 0 10 10 10 10 208 208 10 10 208 208 0 8 0 8 10 10 10 10 10 10 10 10 10 10 208 208 0 0 0 208 0 0 0 0 0 0 0 0 0 0 0 0 0 0 0 0 9
0 730 730 718 762 743 743 730 760 760 743 627 156 334 172 730 743 743 743 743 743 730 743 730 743 743 491 491 596 480 596 743 704 730 730 743 730 730 730 743 730 730 730 730 730 730 730 743 730 743 730 743 730 730 730 730 730 730 730 760 730 760 730 0 800 534 760 534 760 534 760 534 760 760 760 760 760 534 534 534 534 534 534 534 681 520 520 520 520 520 520 760 765 760 406 561 663 743 597 730 700 743 789 726 743 522 441 334 726 756 750 627 743 743 800 520 730 440 0 743 743 522 743 743 743 561 928 928 928 930 939 929 730 743 928 928 928 939 928 928 928 939 730 930 928 928 928 930 939 605 767 928 928 928 939 928 730 760 800 800 800 792 789 889 534 534 800 800 800 789 800 800 800 789 765 792 800 800 800 792 789 567 567 800 800 800 789 800 760 789 915 763 937 776 730 534 928 800 928 800 939 789 928 800 928 760 730 760 915 763 928 776 939 789 730 534 931 800 928 800 928 776 939 789 743 754 928 928 730 760 930 792 915 764 928 776 730 760 939 520 730 760 928 800 730 760 518 928 928 730 760 730 760 730 760 730 760 928 777 730 534 928 800 743 743 534 915 763 928 776 928 800 730 534 928 777 730 534 928 800 928 777 928 800 743 534 928 800 730 681 928 781 730 681 930 792 915 763 928 776 928 855 928 800 730 520 931 800 931 800 939 928 777 939 759 928 800 760 325 325 743 730 743 730 547 172 743
0 15 0 0 146 15 15 0 156 156 0 0 166 0 15 93 15 0 0 15 0 15 15 0 15 15 15 162 0 0 0 15 174 0 0 15 0 0 0 15 0 0 209 0 0 0 0 15 0 181 0 15 0 15 0 0 0 0 0 132 93 132 0 236 0 15 15 15 15 15 0 223 0 0 223 0 0 0 0 15 209 209 0 15 15 15 0 0 0 223 0 164 236 164 0 183 146 0 0 0 171 96 0 0 0 0 0 0 0 0 0 0 0 0 0 209 97 0 196 0 0 0 15 15 15 197 0 0 0 0 0 0 0 196 0 0 0 0 0 0 0 0 0 0 15 15 15 15 15 0 39 15 15 15 15 0 0 15 15 15 15 15 15 15 15 196 15 15 15 15 0 0 0 0 15 0 15 15 15 15 15 0 50 15 15 15 15 223 209 223 0 15 0 15 196 196 15 15 15 15 15 15 15 15 0 15 0 15 0 15 0 15 0 15 196 196 0 15 15 223 15 223 15 223 240 223 0 0 0 0 0 0 0 0 0 0 196 196 0 0 209 223 209 223 226 226 0 0 0 226 226 0 0 0 0 0 0 0 0 226 226 0 0 0 209 223 15 15 15 15 15 15 0 15 0 0 226 226 0 0 15 15 15 15 196 196 15 15 196 196 0 15 0 15 15 15 15 15 15 15 15 15 15 15 204 196 0 0 0 223 0 0 0 0 0 0 0 0 0 0 0 0 0 0 0 15 15
0 730 730 718 760 743 743 730 759 759 743 627 189 359 189 730 743 730 743 743 730 730 742 730 743 742 547 547 598 482 598 743 704 730 730 743 730 730 730 743 730 730 730 730 730 730 730 743 730 743 730 743 730 730 730 730 730 730 730 760 730 760 730 0 800 561 760 561 760 561 760 560 760 760 760 760 760 561 561 561 561 560 561 561 703 547 547 547 547 547 547 760 765 760 416 547 700 743 597 730 700 743 774 726 743 520 444 359 726 760 750 627 743 743 800 547 730 442 0 734 743 520 743 743 743 547 928 928 928 932 928 929 730 743 928 928 928 928 928 928 928 928 730 929 928 928 928 929 928 607 766 928 928 928 928 928 730 760 800 800 800 778 774 889 561 561 800 800 800 774 800 800 800 774 760 778 800 800 800 778 774 585 595 800 800 800 774 800 760 774 914 763 935 780 730 561 928 800 928 800 928 760 928 800 928 760 730 760 914 764 928 785 928 760 730 561 928 800 928 800 928 785 928 760 743 766 928 928 730 760 929 778 914 764 928 785 730 760 928 547 730 760 928 800 730 760 547 928 928 730 760 730 760 730 760 730 760 928 804 730 561 928 800 730 743 561 914 764 928 788 928 800 730 561 928 804 730 561 928 800 928 804 928 800 743 561 928 800 730 703 931 814 730 703 929 778 914 763 928 785 929 882 928 800 730 547 931 800 931 800 928 928 804 930 760 928 800 760 337 337 730 730 730 730 547 189 743
0 0 0 0 147 15 15 0 132 132 0 0 143 0 0 93 15 0 0 15 0 15 15 0 15 15 0 143 0 0 0 0 174 0 0 15 0 0 0 15 0 0 201 0 0 0 0 15 0 146 0 15 0 15 0 0 0 0 0 132 93 132 0 236 0 15 15 15 15 15 0 216 0 0 216 0 0 0 0 15 209 209 0 15 0 15 0 0 0 216 0 164 236 164 0 183 153 0 0 0 171 96 0 0 0 0 0 0 0 0 0 0 0 0 0 209 97 0 196 0 0 0 15 15 15 197 0 0 0 0 0 0 0 196 0 0 0 0 0 0 0 0 0 0 15 15 15 15 15 0 37 15 15 15 15 0 0 15 15 15 15 15 15 15 15 196 15 15 15 15 0 0 0 0 15 0 15 15 15 15 15 0 46 15 15 15 15 216 209 216 0 15 0 15 196 196 15 15 15 15 15 15 15 15 0 15 0 15 0 15 0 15 0 15 196 196 0 15 15 216 15 216 15 216 224 216 0 0 0 0 0 0 0 0 0 0 196 196 0 0 201 216 201 216 210 210 0 0 0 210 210 0 0 0 0 0 0 0 0 210 210 0 0 0 201 216 15 15 15 15 15 15 1 15 0 0 210 210 0 0 15 15 15 15 196 196 15 15 196 196 0 0 0 0 15 15 15 15 15 15 15 15 15 15 196 196 0 0 0 216 0 0 0 0 0 0 0 0 0 0 0 0 0 0 0 0 15
0 729 729 718 760 742 742 729 726 726 735 589 111 306 116 697 742 742 742 742 742 729 742 729 742 742 434 434 539 415 539 742 704 777 774 765 774 776 773 782 773 772 770 771 773 775 770 820 774 820 779 774 781 779 776 771 771 779 811 723 697 723 729 0 799 533 781 534 714 532 770 534 776 775 772 772 771 538 536 545 631 548 534 542 739 534 617 620 532 632 533 723 697 723 394 743 662 742 582 729 699 742 766 725 742 517 315 666 725 745 742 589 666 666 800 519 729 340 0 666 742 517 666 666 666 743 927 927 927 921 920 928 729 742 927 927 927 920 927 927 927 920 729 921 927 927 927 921 920 525 757 927 927 927 920 927 729 760 799 800 800 777 766 878 533 533 799 800 800 766 799 800 800 766 760 777 799 800 800 777 766 541 565 799 800 800 766 800 760 766 899 745 926 772 729 533 927 800 666 666 666 666 927 800 927 760 729 760 899 745 666 666 921 766 729 533 927 800 666 666 928 785 666 666 742 742 666 666 666 666 921 777 899 745 666 666 729 736 921 519 729 736 666 666 729 760 666 928 928 729 760 729 760 666 666 729 760 928 777 729 533 932 800 666 743 533 899 745 666 666 927 800 729 533 928 777 729 533 927 800 928 777 666 666 742 533 927 800 729 680 927 788 666 666 921 777 899 745 666 666 1051 868 927 800 729 519 666 666 666 666 920 928 777 930 734 927 800 760 296 296 742 729 742 729 415 130 742
0 14 0 0 147 14 14 0 176 176 0 39 136 0 14 147 14 0 0 14 0 14 14 0 14 14 14 136 0 0 0 14 174 35 35 36 33 33 166 31 144 28 160 29 32 37 37 33 252 93 33 35 34 44 33 34 40 242 155 173 147 173 0 186 0 36 36 29 33 32 273 235 229 29 234 28 27 35 32 38 235 240 29 40 31 40 32 37 212 251 243 173 147 173 0 0 145 0 0 0 171 95 0 0 0 0 0 0 0 0 0 39 0 0 0 208 96 0 193 0 0 0 0 0 0 13 0 0 0 0 0 0 0 193 0 0 0 0 0 0 0 0 0 14 14 14 14 14 14 0 28 14 14 14 14 0 0 14 14 14 14 14 14 14 14 193 14 14 14 14 0 0 0 0 14 0 14 14 14 14 14 0 46 14 14 14 14 222 208 222 0 14 0 14 192 192 14 14 0 0 0 0 14 14 0 14 0 14 0 14 0 0 0 14 192 192 0 14 0 0 14 222 0 0 224 222 0 0 0 0 0 0 0 0 0 0 192 192 0 0 208 222 0 0 210 210 0 0 0 210 207 0 0 0 0 0 0 14 0 217 210 14 0 0 208 222 14 14 0 0 14 14 0 14 0 0 210 210 0 0 14 14 0 0 193 193 14 14 193 193 0 14 0 0 14 14 14 14 0 0 14 14 14 14 192 192 0 0 0 0 0 0 0 0 0 0 0 0 0 0 0 0 0 0 0 0 14
