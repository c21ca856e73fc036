Thin at age 17. Fell at age 21.
Next planting: Thin at ages 10, 13 and 21. Fell at age 30.

SCHEDULE
So far: 190 thinned, 30 lost, 330 standing at age 15
Work  Age  Lost  Standing  Cut  Share     Sales Rp   Costs Rp       Net Rp
Thin   17    10       320  128    40%   33,779,584  2,030,000   31,749,584
Fell   21     6       186  186    all  122,184,330  2,610,000  119,574,330
318 thinned + 46 lost + 186 felled = 550 planted

EACH TRUNK
Age  Diameter cm  Height m     m3       Rp  Logs in m, from the stump up
 17         21.6      19.5  0.263  263,903  A1 1.5+1.5+1.5+1.5+2.0+1.5, pole 2.0+2.0
 21         25.1      21.3  0.383  656,905  A2 2.0+2.0, A1 1.5+2.0+1.5+1.5+1.5, pole 2.0

EXPECTED INCOME, Rp
Sales to come                              155,963,914
Upkeep and cutting to come                   7,040,000
Net income to come                         148,923,914
  discounted at 6% a year                  110,585,271
Land value, replanting forever              80,170,719
Trees and land today                       167,102,465
  if left unthinned, and felled at age 21  148,432,713

FELLING EARLY
The cost is how much more it's worth, in that year, to keep to the schedule.
Age     Cash Rp     Cost Rp  Cost per Rp 100 of cash
 15  66,003,390  20,928,356                       32
 16  74,104,650  23,253,244                       31
 17  80,498,960  27,910,650                       35
 18  53,735,730  32,734,141                       61
 19  84,351,219  12,517,087                       15
 20  97,663,612  10,227,036                       10

FAMILY EXPENSE of Rp 20,000,000 at age 15
Felling then raises Rp 66,003,390, which covers the expense.
It costs Rp 20,928,356, against keeping to the schedule.
If it can wait, the planned thinning at age 17 raises Rp 31,749,584, with no early felling.
