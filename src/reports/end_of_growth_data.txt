Don't thin. Fell at age 50.
Next planting: Thin at ages 10, 13 and 21. Fell at age 30.

WARNING: This harvest age is limited by the growth data, which ends at age 50.
A later harvest may be better. Add older ages to the growth curve.

SCHEDULE
So far: 0 thinned, 470 lost, 80 standing at age 50
Work  Age  Lost  Standing  Cut  Share     Sales Rp   Costs Rp       Net Rp
Fell   50     0        80   80    all  534,641,520  1,550,000  533,091,520
0 thinned + 470 lost + 80 felled = 550 planted

EACH TRUNK
Age  Diameter cm  Height m     m3         Rp  Logs in m, from the stump up
 50         45.0      27.0  1.570  6,683,019  A3 2.0+2.0+2.0+2.0+3.0, A2 2.5+2.5, A1 2.0

EXPECTED INCOME, Rp
Sales to come                              534,641,520
Upkeep and cutting to come                   1,550,000
Net income to come                         533,091,520
  discounted at 6% a year                  533,091,520
Land value, replanting forever              80,170,719
Trees and land today                       613,262,239
  if left unthinned, and felled at age 50  613,262,239
The never-thinned harvest age is limited by the growth data, so its value may be understated.

FAMILY EXPENSE of Rp 1,000,000 at age 50
The planned harvest at age 50 comes by then, so keep to the schedule.
It raises Rp 533,091,520, which covers the expense.
