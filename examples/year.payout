Payout         Amount
Net       10275.83375
Fraction      0.00375
Reserve    1284.48
Shared     8991.35

Member    Delivered     Part   Splits  Advances      Pay    Owes
Ana      3690.00     3015.42   507.69   2500.25  1022.86    0.00
Ben      6080.00     4968.50   423.07   2750.00  2641.57    0.00
Chidi    1232.80125  1007.43   169.24   1500.00     0.00  323.33
Total   11002.80125  8991.35  1100.00   6750.25  3664.43  323.33
