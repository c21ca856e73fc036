Don't thin. Fell at age 24.
Next planting: Thin at ages 10, 13 and 21. Fell at age 30.

SCHEDULE
So far: 310 thinned, 40 lost, 200 standing at age 24
Work  Age  Lost  Standing  Cut  Share     Sales Rp   Costs Rp       Net Rp
Fell   24     0       200  200    all  184,363,400  2,750,000  181,613,400
310 thinned + 40 lost + 200 felled = 550 planted

EACH TRUNK
Age  Diameter cm  Height m     m3       Rp  Logs in m, from the stump up
 24         27.3      22.2  0.476  921,817  A2 2.0+2.0+2.0, A1 2.0+2.0+1.5+1.5, pole 2.0

EXPECTED INCOME, Rp
Sales to come                              184,363,400
Upkeep and cutting to come                   2,750,000
Net income to come                         181,613,400
  discounted at 6% a year                  181,613,400
Land value, replanting forever              80,170,719
Trees and land today                       261,784,119
  if left unthinned, and felled at age 24  261,784,119
