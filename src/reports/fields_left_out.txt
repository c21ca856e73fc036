Thin at ages 7, 9 and 10. Fell at age 15.

WARNING: This harvest age is limited by the growth data, which ends at age 15.
A later harvest may be better. Add older ages to the growth curve.

SCHEDULE
Work  Age  Lost  Standing  Cut  Share    Sales Rp  Costs Rp      Net Rp
Thin    7    20       530  132    25%   2,792,724         0   2,792,724
Thin    9     4       394   98    25%   7,655,760         0   7,655,760
Thin   10     2       294   73    25%   8,723,938         0   8,723,938
Fell   15     8       213  213    all  91,647,510         0  91,647,510
303 thinned + 34 lost + 213 felled = 550 planted

EACH TRUNK
Age  Diameter cm  Height m     m3       Rp  Logs in m, from the stump up
  7         13.2      11.7  0.053   21,157  pole 3.0+3.0
  9         16.2      13.9  0.105   78,120  A1 1.5+1.5, pole 2.0+2.0+2.0
 10         17.7      15.0  0.136  119,506  A1 1.5+1.5+2.0, pole 2.0+3.0
 15         23.5      18.5  0.294  430,270  A2 2.0, A1 2.0+1.5+1.5+1.5+1.5, pole 2.0

EXPECTED INCOME, Rp
Sales from one planting                   110,819,932
Planting, upkeep and cutting                        0
Net income from one planting              110,819,932
  discounted at 6% a year                  49,501,459
Land value, replanting forever             84,946,784
  per hectare                             169,893,567
  as a yearly income                        5,096,807
  if never thinned, and felled at age 11   66,428,449

FELLING EARLY
The cost is how much more it's worth, in that year, to keep to the schedule.
Age     Cash Rp     Cost Rp  Cost per Rp 100 of cash
  5   3,869,384  24,861,791                      643
  6   7,673,580  27,878,272                      363
  7  11,213,210  31,568,561                      282
  8  18,916,524  28,568,672                      151
  9  30,779,280  24,651,835                       80
 10  35,134,764  20,603,920                       59
 11  33,047,319  21,885,118                       66
 12  40,766,000  22,559,191                       55
 13  48,801,781  23,419,728                       48
 14  57,477,240  24,174,367                       42
