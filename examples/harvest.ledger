scale 2
member Ana 3
member Ben 2.5
member Chidi 1

sale corn 1200 bu at 4.3275    # to the mill
sale corn 800.5 bu for 3500.19
sale soybeans 640 bu at 10.125
bill diesel 940 L at 1.0495
bill feed 412.80

split dividend 1000
