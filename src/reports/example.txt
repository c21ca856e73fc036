Thin at ages 10, 13 and 21. Fell at age 30.

SCHEDULE
Work  Age  Lost  Standing  Cut  Share     Sales Rp   Costs Rp       Net Rp
Thin   10    35       515  206    40%   19,386,866  2,810,000   16,576,866
Thin   13     8       301  120    40%   22,129,080  1,950,000   20,179,080
Thin   21    12       169   67    40%   61,015,962  1,420,000   59,595,962
Fell   30     6        96   96    all  239,895,264  1,710,000  238,185,264
393 thinned + 61 lost + 96 felled = 550 planted

EACH TRUNK
Age  Diameter cm  Height m     m3         Rp  Logs in m, from the stump up
 10         16.7      15.0  0.115     94,111  A1 2.0+2.0, pole 2.0+3.0
 13         20.0      17.1  0.193    184,409  A1 1.5+2.0+1.5+2.0, pole 2.0+2.0
 21         27.5      21.3  0.464    910,686  A2 2.0+2.0+2.0, A1 1.5+1.5+1.5+2.0, pole 2.0
 30         34.3      24.0  0.817  2,498,909  A3 3.0, A2 2.0+2.0+2.0+2.5, A1 1.5+2.0+1.5

EXPECTED INCOME, Rp
Sales from one planting                   342,427,172
Planting, upkeep and cutting               25,890,000
Net income from one planting              316,537,172
  discounted at 6% a year                  66,212,185
Land value, replanting forever             80,170,719
  per hectare                             160,341,438
  as a yearly income                        4,810,243
  if never thinned, and felled at age 15   41,416,424

FELLING EARLY
The cost is how much more it's worth, in that year, to keep to the schedule.
Age      Cash Rp     Cost Rp  Cost per Rp 100 of cash
  6    1,408,962  43,445,258                    3,083
  7    4,928,950  47,826,767                      970
  8    9,097,522  52,033,781                      572
  9   26,137,698  43,871,726                      168
 10   42,567,165  36,853,068                       87
 11   33,876,837  37,947,375                      112
 12   42,954,864  38,389,044                       89
 13   51,747,109  39,687,676                       77
 14   38,923,980  41,817,311                      107
 15   46,775,395  44,020,616                       94
 16   52,468,974  48,985,041                       93
 17   86,951,199  25,800,300                       30
 18   95,517,850  29,208,982                       31
 19  122,941,367  14,479,319                       12
 20  136,618,404  14,257,766                       10
 21  151,465,934  13,673,049                        9
 22  100,797,120  16,288,726                       16
 23  111,854,294  17,466,946                       16
 24  121,091,500  21,199,257                       18
 25  132,163,200  23,875,246                       18
 26  142,309,851  28,301,145                       20
 27  151,787,000  34,270,898                       23
 28  164,990,050  37,441,565                       23
 29  218,875,751     912,005                        0
