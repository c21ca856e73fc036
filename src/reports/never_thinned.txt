Thin at ages 15, 18 and 22. Fell at age 32.
Next planting: Thin at ages 10, 13 and 21. Fell at age 30.

SCHEDULE
So far: 0 thinned, 94 lost, 456 standing at age 15
Work  Age  Lost  Standing  Cut  Share     Sales Rp   Costs Rp       Net Rp
Thin   15     0       456  182    40%   34,659,898  2,570,000   32,089,898
Thin   18     8       266  106    40%   29,809,214  1,810,000   27,999,214
Thin   22     4       156   62    40%   44,689,724  1,370,000   43,319,724
Fell   32     6        88   88    all  202,414,608  1,630,000  200,784,608
350 thinned + 112 lost + 88 felled = 550 planted

EACH TRUNK
Age  Diameter cm  Height m     m3         Rp  Logs in m, from the stump up
 15         19.5      18.5  0.202    190,439  A1 1.5+1.5+1.5+1.5+1.5, pole 2.0+3.0
 18         22.0      20.0  0.275    281,219  A1 1.5+1.5+1.5+1.5+2.0+2.0, pole 3.0
 22         25.6      21.6  0.406    720,802  A2 2.0+2.5, A1 1.5+1.5+1.5+2.0+1.5, pole 2.0
 32         33.5      24.4  0.789  2,300,166  A3 2.5, A2 2.0+2.0+2.0+2.5, A1 1.5+2.0+2.0

EXPECTED INCOME, Rp
Sales to come                              311,573,444
Upkeep and cutting to come                  14,180,000
Net income to come                         297,393,444
  discounted at 6% a year                  154,782,024
Land value, replanting forever              80,170,719
Trees and land today                       184,554,576
  if left unthinned, and felled at age 15  161,700,903

FELLING EARLY
The cost is how much more it's worth, in that year, to keep to the schedule.
Age      Cash Rp     Cost Rp  Cost per Rp 100 of cash
 15   81,530,184  22,853,673                       28
 16   56,697,488  25,144,352                       44
 17   63,382,828  28,579,766                       45
 18   71,394,254  31,296,338                       44
 19   48,251,097  36,132,007                       75
 20   79,646,404  15,009,930                       19
 21   85,760,454  19,785,503                       23
 22  110,135,112   6,953,845                        6
 23   73,779,270   9,626,360                       13
 24   84,678,219   8,941,992                       11
 25   95,095,876   9,351,791                       10
 26  103,905,369  12,019,401                       12
 27  115,639,273  12,451,227                       11
 28  124,398,330  16,587,843                       13
 29  135,972,510  18,683,076                       14
 30  144,660,870  24,484,295                       17
 31  152,222,864  32,281,254                       21

FAMILY EXPENSE of Rp 30,000,000 at age 15
That year's thinning raises Rp 32,089,898, which covers the expense.
Keep to the schedule.
