Sales     Quantity  Unit    Total  Per unit
corn        2000.5  bu    8693.19      4.35
soybeans     640    bu    6480.00     10.12

Bills   Quantity  Unit   Total  Per unit
diesel       940  L     986.53      1.05
feed                    412.80

Totals    Amount
Sales   15173.19
Bills    1399.33
Net     13773.86

Split of net  Shares      Part
Ana              3     6357.17
Ben              2.5   5297.64
Chidi            1     2119.05
Total                 13773.86

Split of dividend  Shares     Part
Ana                   3     461.54
Ben                   2.5   384.61
Chidi                 1     153.85
Total                      1000.00
