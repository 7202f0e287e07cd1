member Ana 3
member Ben 2.5
delivery chidi 300.5 bu at 4.1025
member Chidi 1
reserve 12.5

sale corn 1200.5 bu at 4.3275
sale soybeans 640 bu at 10.125
bill diesel 940 L at 1.0495
bill feed 412.80

delivery Ana 1000 bu at 4.1
delivery ANA -100 bu at 4.1    # too wet
delivery Ben 640 bu for 6080
advance Ana 2000
advance Ana 500.250
advance Ben 3000
advance Ben -250
advance Chidi 1500
split dividend 1000
split grant 100
