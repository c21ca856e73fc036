Don't thin. Fell at age 10.

WARNING: This harvest age is limited by the growth data, which ends at age 10.
A later harvest may be better. Add older ages to the growth curve.

WARNING: Teak doesn't pay here at a discount rate of 6%.
This schedule only loses the least.

SCHEDULE
Work  Age  Lost  Standing  Cut  Share  Sales Rp   Costs Rp      Net Rp
Fell   10    35       515  515    all         0  5,900,000  -5,900,000
0 thinned + 35 lost + 515 felled = 550 planted

EACH TRUNK
Age  Diameter cm  Height m     m3  Rp  Logs in m, from the stump up
 10         16.7      15.0  0.000   0  none that sell

EXPECTED INCOME, Rp
Sales from one planting                             0
Planting, upkeep and cutting               15,900,000
Net income from one planting              -15,900,000
  discounted at 6% a year                 -12,238,564
Land value, replanting forever            -27,713,812
  per hectare                             -55,427,623
  as a yearly income                       -1,662,829
  if never thinned, and felled at age 10  -27,713,812
The never-thinned harvest age is limited by the growth data, so its value may be understated.

FELLING EARLY
No earlier harvest would raise any cash.
