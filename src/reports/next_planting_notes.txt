Don't thin. Fell at age 15.
Next planting: Don't thin. Fell at age 15.

WARNING: This harvest age is limited by the growth data, which ends at age 15.
A later harvest may be better. Add older ages to the growth curve.

WARNING: The stand reaches 39.4 m2/ha, but the crowding data ends at 15.
Its last row was used beyond that, which may overstate growth.

WARNING: Teak doesn't pay here at a discount rate of 6%.
This plan still assumes replanting.

SCHEDULE
So far: 0 thinned, 0 lost, 550 standing at age 2
Work  Age  Lost  Standing  Cut  Share     Sales Rp   Costs Rp       Net Rp
Fell   15    44       506  506    all  149,495,170  5,810,000  143,685,170
0 thinned + 44 lost + 506 felled = 550 planted

EACH TRUNK
Age  Diameter cm  Height m     m3       Rp  Logs in m, from the stump up
 15         23.3      18.5  0.288  295,445  A1 1.5+1.5+1.5+1.5+2.0+1.5, pole 3.0

EXPECTED INCOME, Rp
Sales to come                              149,495,170
Upkeep and cutting to come                  11,010,000
Net income to come                         138,485,170
  discounted at 6% a year                   63,824,141
Land value, replanting forever             -11,176,478
Trees and land today                        58,584,173
  if left unthinned, and felled at age 15   58,584,173
The never-thinned harvest age is limited by the growth data, so its value may be understated.
The never-thinned stand outgrows the crowding data, so its value may be overstated.
The next planting's harvest age is limited by the growth data.
The next planting outgrows the crowding data.

FELLING EARLY
The cost is how much more it's worth, in that year, to keep to the schedule.
Age      Cash Rp     Cost Rp  Cost per Rp 100 of cash
  6    1,955,241  84,932,251                    4,344
  7    5,664,115  86,166,038                    1,521
  8   19,458,020  77,611,354                      399
  9   34,933,296  67,689,651                      194
 10   52,616,780  55,892,955                      106
 11   69,781,417  44,968,314                       64
 12   86,464,281  34,899,845                       40
 13  104,630,973  23,744,412                       23
 14  124,988,970  10,818,349                        9
