Don't thin. Fell at age 12.
Next planting: Thin at ages 13 and 20. Fell at age 25.

WARNING: The trees measure 50.3 cm, but an uncrowded tree has 18.9 cm at age 12.
Check that this is the diameter, not the girth.

WARNING: The crowding data starts at 15 m2/ha, where growth is already slowed.
Its first row was used below that, which may understate growth.

WARNING: The growth data starts at age 20, after the cut at age 12.
Add younger ages to the growth curve.

SCHEDULE
So far: 0 thinned, 150 lost, 400 standing at age 12
Work  Age  Lost  Standing  Cut  Share       Sales Rp   Costs Rp         Net Rp
Fell   12     0       400  400    all  1,611,630,000  4,750,000  1,606,880,000
0 thinned + 150 lost + 400 felled = 550 planted

EACH TRUNK
Age  Diameter cm  Height m     m3         Rp  Logs in m, from the stump up
 12         50.3      12.6  0.891  4,029,075  A3 3.0+3.0, A2 2.0

EXPECTED INCOME, Rp
Sales to come                              1,611,630,000
Upkeep and cutting to come                     4,750,000
Net income to come                         1,606,880,000
  discounted at 6% a year                  1,606,880,000
Land value, replanting forever                56,580,195
Trees and land today                       1,663,460,195
  if left unthinned, and felled at age 12  1,663,460,195
