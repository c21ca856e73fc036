Thin at age 8. Fell at age 12.

SCHEDULE
Work  Age  Lost  Standing  Cut  Share    Sales Rp  Costs Rp      Net Rp
Thin    8     8        92   27    29%   2,171,448     5,270   2,166,178
Fell   12     2        63   63    all  16,535,043     5,630  16,529,413
27 thinned + 10 lost + 63 felled = 100 planted

EACH TRUNK
Age  Diameter cm  Height m     m3       Rp  Logs in m, from the stump up
  8         16.0       8.0  0.080   80,424  A1 2.0+2.0
 12         23.6      12.0  0.262  262,461  A1 2.0+2.0+2.0

EXPECTED INCOME, Rp
Sales from one planting                  18,706,491
Planting, upkeep and cutting                122,900
Net income from one planting             18,583,591
  discounted at 25% a year                1,395,592
Land value, replanting forever            1,498,573
  per hectare                            14,985,730
  as a yearly income                        374,643
  if never thinned, and felled at age 8   1,366,243

FELLING EARLY
The cost is how much more it's worth, in that year, to keep to the schedule.
Age    Cash Rp    Cost Rp  Cost per Rp 100 of cash
  5  1,486,310  1,901,782                      128
  6  2,120,246  2,490,512                      117
  7  2,857,354  3,281,737                      115
  8  7,393,088    656,418                        9
  9  6,610,570  1,119,234                       17
 10  8,036,856  2,001,042                       25
 11  9,573,772  3,349,244                       35
