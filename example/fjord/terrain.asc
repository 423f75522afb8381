ncols 40
nrows 40
xllcorner 15.0
yllcorner 78.0
dx 0.02
dy 0.004
948 930 880 810 738 680 652 660 702 768 842 905 942 945 912 851 778 709 663 649 671 723 791 858 909 931 920 878 813 743 684 653 656 695 758 832 898 939 947 918
979 957 896 812 725 656 622 632 682 762 850 926 971 974 934 861 773 691 634 617 642 702 779 854 910 937 927 882 809 728 660 622 627 673 750 839 918 968 977 942
924 909 867 808 748 699 676 682 718 773 835 888 919 921 894 842 780 722 682 668 680 712 752 786 812 829 835 821 786 739 697 674 678 711 765 827 882 917 923 899
812 810 806 800 794 790 788 788 792 797 803 808 811 811 808 803 796 789 782 773 759 735 695 645 607 609 649 701 741 765 776 781 785 790 796 802 807 811 811 809
693 706 742 792 844 885 905 899 869 822 769 724 697 695 719 762 813 859 885 879 830 733 586 413 282 276 388 540 677 782 854 892 896 872 828 776 729 699 694 715
625 646 705 787 872 940 973 963 914 836 750 676 631 629 667 738 822 898 942 933 852 681 404  35   0   0  31 352 598 775 893 953 960 920 847 761 684 635 627 660
638 658 712 788 867 929 959 950 905 833 754 685 645 642 678 743 820 889 926 909 812 595 185   0   0   0   0 163 528 744 873 937 946 910 843 764 693 648 640 671
728 737 761 794 829 857 870 867 846 815 779 749 731 729 745 774 807 835 845 821 736 532  75   0   0   0   0  71 504 706 805 850 860 847 818 783 752 732 729 743
851 845 827 803 778 758 748 751 766 789 814 836 849 850 838 816 789 761 735 705 647 495  75   0   0   0   0  77 515 669 717 732 743 760 784 810 833 848 851 841
950 932 881 810 737 679 650 658 701 768 842 906 944 946 913 850 775 702 647 612 576 465  75   0   0   0   0  83 524 638 646 637 649 691 757 832 899 941 948 919
978 956 896 812 725 656 623 632 683 762 850 926 971 974 934 860 771 686 622 586 556 456  75   0   0   0   0  85 526 630 626 610 623 672 749 838 917 967 976 942
922 907 866 808 748 701 678 685 719 774 834 886 917 919 892 841 779 719 672 638 596 473  75   0   0   0   0  81 521 647 666 664 676 711 765 826 880 915 921 897
809 807 804 800 796 792 791 791 794 798 802 806 808 808 806 801 795 787 773 745 678 508  75   0   0   0   0  75 511 681 747 772 784 790 796 801 805 808 808 807
691 704 741 792 845 887 907 901 871 822 769 722 695 693 717 761 812 857 878 856 762 544  75   0   0   0   0  69 501 717 831 885 896 873 828 775 727 697 692 713
624 645 705 787 873 940 973 964 914 836 749 675 630 627 666 737 822 897 938 919 810 564  75   0   0   0   0  65 495 738 879 949 959 919 847 761 683 634 626 660
640 659 713 788 866 927 958 949 904 833 754 686 645 642 677 740 816 885 923 904 799 559  75   0   0   0   0  66 496 733 868 934 944 908 842 764 694 649 642 672
731 739 762 795 828 854 867 863 844 813 779 749 731 728 742 766 795 818 827 816 734 531  75   0   0   0   0  71 504 705 803 847 857 845 817 784 754 735 731 745
854 847 829 803 777 755 745 748 763 786 812 834 845 842 825 796 759 720 682 645 602 494  75   0   0   0   0  78 515 668 714 729 740 758 783 811 835 851 853 843
952 933 882 810 736 677 648 655 697 763 836 896 928 922 877 801 707 612 528 453 371 241   1   0   0   0   0  83 524 638 645 636 648 690 757 832 900 942 950 921
978 956 895 811 724 655 621 629 677 753 835 901 931 915 850 745 618 484 351 206   1   0   0   0   0   0   0  85 526 630 626 611 623 672 749 838 917 967 976 941
920 905 864 807 747 699 675 678 708 753 800 831 833 794 711 589 431 241   1   0   0   0   0   0   0   0   0 114 530 650 668 666 678 712 765 825 879 913 919 895
805 804 802 798 792 786 779 772 763 750 729 695 643 563 444 265   1   0   0   0   0   0   0   0   0   0   0 295 578 704 756 778 787 793 797 800 803 805 805 804
688 701 738 787 837 870 876 849 793 712 613 504 382 229   1   0   0   0   0   0   0   0   0   0   0   1 238 463 643 770 852 894 900 875 829 775 726 695 689 711
623 644 702 780 857 904 901 839 731 585 413 223   1   0   0   0   0   0   0   0   0   0   0   1 215 344 447 564 696 818 911 962 964 921 847 761 683 634 625 659
641 659 710 778 840 866 824 695 499 276   1   0   0   0   0   0   0   0   0   0   0   1 264 399 466 512 567 642 737 831 907 948 948 909 843 765 695 651 643 673
733 739 758 781 792 767 667 436  41   0   0   0   0   0   0   0   0   0   0   1 283 458 559 613 644 667 695 729 770 811 843 861 861 845 817 785 756 737 734 747
856 847 823 786 734 655 505 173   0   0   0   0   0   0   0   0   0   1 247 409 526 617 692 753 797 822 828 818 798 773 753 742 744 759 783 812 837 853 856 845
952 931 875 792 693 579 413  61   0   0   0   0   0   0   0   1 257 390 461 516 580 661 752 838 904 936 928 884 816 742 681 648 652 691 757 833 901 944 952 922
976 952 887 793 684 562 398  59   0   0   0   0   0   2 309 475 541 553 551 566 611 686 779 869 938 969 956 902 822 735 664 625 629 674 750 838 917 967 975 941
916 900 856 789 707 603 436  64   0   0   0   0  85 505 622 671 677 662 650 654 681 730 790 850 894 914 905 868 815 757 709 684 686 716 767 825 878 911 916 894
801 799 794 781 752 682 509  74   0   0   0   0  75 512 686 728 751 765 775 782 787 792 795 798 800 801 801 801 800 798 797 796 797 797 799 800 801 802 802 802
685 697 731 773 798 762 582  85   0   0   0   0  64 440 611 716 794 852 892 905 890 850 797 743 703 686 696 732 784 840 886 911 908 879 831 775 724 693 687 709
622 642 698 769 823 806 622  90   0   0   0   0  59 400 570 696 806 898 955 972 946 882 798 714 650 623 639 694 775 862 934 973 969 924 848 761 683 633 625 659
550 565 607 660 699 679 522  76   0   0   0   0  52 354 500 602 689 759 805 818 797 749 684 620 572 551 563 605 667 733 787 817 814 780 722 656 596 559 552 578
525 529 542 555 556 520 393  57   0   0   0   0  49 336 459 523 564 593 610 615 608 592 571 549 533 526 530 544 565 587 605 615 614 603 583 561 541 529 526 535
490 485 471 449 417 367 270  39   0   0   0   0  46 313 413 442 441 432 424 422 427 440 457 473 486 491 488 477 461 444 430 423 424 432 447 464 479 489 491 484
408 399 375 339 297 247 176  26   0   0   0   0  38 260 336 344 325 300 281 276 286 311 343 375 399 409 403 382 351 319 292 277 279 296 324 357 386 405 408 395
278 272 253 226 195 160 113  17   0   0   0   0  26 177 228 231 216 196 181 177 185 204 228 253 271 279 274 258 235 210 190 178 180 192 214 239 262 276 278 268
130 128 122 112 101  86  62   9   0   0   0   0  12  83 108 113 109 103  98  97 100 106 114 122 128 130 129 124 116 108 101  98  98 102 109 117 125 129 130 127
  0   0   0   0   0   0   0   0   0   0   0   0   0   0   0   0   0   0   0   0   0   0   0   0   0   0   0   0   0   0   0   0   0   0   0   0   0   0   0   0
