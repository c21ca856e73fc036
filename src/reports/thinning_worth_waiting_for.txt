Thin at age 17. Fell at age 32.

SCHEDULE
Work  Age  Lost  Standing  Cut  Share     Sales Rp   Costs Rp       Net Rp
Thin   17    39       261  104    40%   27,504,672  1,790,000   25,714,672
Fell   32    26       131  131    all  265,012,607  2,060,000  262,952,607
104 thinned + 65 lost + 131 felled = 300 planted

EACH TRUNK
Age  Diameter cm  Height m     m3         Rp  Logs in m, from the stump up
 17         24.0      19.5  0.102    264,468  A2 2.5
 32         33.1      24.4  0.638  2,022,997  A3 2.0, A2 2.0+2.0+2.5+2.5

EXPECTED INCOME, Rp
Sales from one planting                   292,517,279
Planting, upkeep and cutting               22,650,000
Net income from one planting              269,867,279
  discounted at 6% a year                  38,662,348
Land value, replanting forever             45,751,952
  per hectare                              91,503,903
  as a yearly income                        2,745,117
  if never thinned, and felled at age 24   35,371,675

FELLING EARLY
The cost is how much more it's worth, in that year, to keep to the schedule.
Age      Cash Rp     Cost Rp  Cost per Rp 100 of cash
 17   65,666,148  39,223,299                       60
 18   42,643,584  44,426,795                      104
 19   76,276,320  19,163,399                       25
 20   89,094,524  15,216,695                       17
 21  107,496,800   6,218,209                        6
 22  119,102,777   4,580,250                        4
 23  130,184,793   4,064,332                        3
 24  141,433,398   4,015,792                        3
 25  152,837,480   4,483,779                        3
 26  163,284,871   6,620,780                        4
 27  173,746,665   9,498,442                        5
 28  184,210,767  13,174,164                        7
 29  194,668,718  17,704,426                        9
 30  205,109,610  23,151,040                       11
 31  207,819,403  37,282,003                       18

FAMILY EXPENSE of Rp 25,714,672 at age 15
Felling then raises no cash.
The planned thinning at age 17 raises Rp 25,714,672, which covers the expense.
