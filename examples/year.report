Sales     Quantity  Unit       Total  Per unit
corn        1200.5  bu    5195.16375      4.33
soybeans     640    bu    6480.00        10.12

Bills   Quantity  Unit   Total  Per unit
diesel       940  L     986.53      1.05
feed                    412.80

Totals       Amount
Sales   11675.16375
Bills    1399.33
Net     10275.83375

Split of net  Shares         Part
Ana              3     4742.69250
Ben              2.5   3952.24375
Chidi            1     1580.89750
Total                 10275.83375

Split of dividend  Shares     Part
Ana                   3     461.54
Ben                   2.5   384.61
Chidi                 1     153.85
Total                      1000.00

Split of grant  Shares    Part
Ana                3     46.15
Ben                2.5   38.46
Chidi              1     15.39
Total                   100.00
