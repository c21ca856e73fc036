# teak

Finds when to thin and fell a teak plot, for the best long-run value from the land. It grows the
stand year by year, cuts each trunk into its most valuable logs, and compares schedules by the value
of the land if it's replanted forever (Faustmann's formula). It prints the best schedule, the
expected income, and the cost of felling at each earlier age. It can start from bare land, or from
trees that are already standing.

## Running it
    stet build
    tmp/main examples/plot.json
    tmp/main examples/plot.json --expense 50000000 --at-age 15
    tmp/main examples/plot.json --expense 10000000 --at-age 15 --fewest-trees

The report begins with the schedule:

    Thin at ages 10, 13 and 21. Fell at age 30.

    SCHEDULE
    Work  Age  Lost  Standing  Cut  Share     Sales Rp   Costs Rp       Net Rp
    Thin   10    35       515  206    40%   19,386,866  2,810,000   16,576,866
    Thin   13     8       301  120    40%   22,129,080  1,950,000   20,179,080
    Thin   21    12       169   67    40%   61,015,962  1,420,000   59,595,962
    Fell   30     6        96   96    all  239,895,264  1,710,000  238,185,264
    393 thinned + 61 lost + 96 felled = 550 planted

`Lost` counts the trees lost since the row above. With an expense, the report ends:

    FAMILY EXPENSE of Rp 50,000,000 at age 15
    Felling then raises Rp 46,775,395, which is Rp 3,224,605 short.
    After age 15, felling first raises enough at age 16, at a cost of Rp 48,985,041.
    If it can wait, the planned thinning at age 21 raises Rp 59,595,962, with no early felling.

Whenever an early felling is offered, a third line names the first later planned cut that would cover
the expense by itself, or says that there's none. An expense at or after the planned harvest is compared
with that harvest's cash. The family is told to keep to the schedule only if that's enough, and to save
it if the expense comes in a later year.

**Expense answers don't try skipping a planned thinning,** though a felling might then raise more. If
no felling is enough, and a thinning is planned at or after the expense's age, the answer adds up the
net cash of the planned cuts from then on, with no interest or upkeep. For Rp 120 million at age 16, on
the standing plot [below](#a-plot-thats-already-standing), it ends:

    If the planned thinnings are made, no later felling up to the planned harvest raises enough.
    Saving the cash of every planned cut from age 17 to 21 raises Rp 151,323,914, which covers the expense.

Warnings come under the first line, in this order, if:
- the harvest age is limited by the growth data
- the stand outgrows the crowding data
- teak doesn't pay
- not every schedule was compared
- the standing trees' diameter is more than 1.5 times the growth curve's at today's age, as a girth
  would be. **A smaller slip isn't caught.**
- the crowding data starts late: its first row's basal area is above 0, and its `growth_percent` is
  below 100
- a planned cut, counting the next planting's, comes before the growth data's first age. The youngest
  is named.

They change no advice, and the exit code is 0 even then. It's 2 for a wrong option or plot file, and 3
if the output couldn't be written. An option that takes a value is refused if it's given twice, so run
the command once for each expense.

Only a harvest at the very end of the growth data is flagged, and the data can't tell what lies beyond
it. **With no flag, an age past the data may still be better,** once trunks reach a dearer price class.
With the example's data cut off at age 26, the advice is to fell at 21 with no warning, though the full
data's harvest at 30 makes the land worth 5% more.

The income is compared with the best harvest that has no thinnings. A note under it says if that one
is limited by the growth data, or outgrows the crowding data.

## Thinning to pay an expense
With `--fewest-trees`, the answer to an expense gets one more line. For Rp 10 million at age 15, it's:

    Thinning 41 of the 179 trees at age 15 raises Rp 10,135,705, which covers the expense.

That's the fewest whole trees whose cash, after `per_cut` and `per_tree_cut`, pays the expense if the
plan has been followed until then. This thinning may come at any age, however many others there are
and however near, but it keeps to `max_percent`. If that share of the trees isn't enough, the line is:

    No thinning at age 15 can cover the expense.

If that year's planned thinning raises too little, this one takes its place, and the count includes its
trees. No line is added if the planned one is enough, or if the expense comes at or after the planned
harvest. The option is refused without `--expense`.

If `standing` lists a thinning made today, and the expense is today's too, both thinnings together keep
to `max_percent` of the trees that stood before them. The line counts only the further trees, which pay
their own `per_cut`.

**The report doesn't count this thinning's effect on later income.** Once it's made, `standing`
([below](#a-plot-thats-already-standing)) gives a new plan. Enter the trees that are left, and list this
thinning in `thinned`, in one row with any other of that year.

## The plot file
Copy [examples/plot.json](examples/plot.json). **Its numbers are made up, so enter local ones.** Money
is in whole rupiah at today's prices, for the whole plot. A curve's rows are joined by straight lines.

| Field | Meaning |
|-|-|
| `area_ha`, `trees_planted` | The plot's size, and the seedlings in each planting. |
| `discount_percent` | The yearly rate, above inflation. |
| `growth` | By `age`, the `diameter_cm` at breast height and the `height_m` of a tree that's never been crowded. The last row is the oldest harvest that's tried. |
| `crowding` | By `basal_area_m2_per_ha`, the `growth_percent` of that diameter growth that trees keep, and the `loss_percent` of trees that are lost each year. |
| `taper` | By `height_percent` of the tree, from 0, the wood's `diameter_percent` of the diameter at breast height. Nothing above the last row is sold. |
| `stump_m` | The height that's left in the ground. It's 0 if left out. |
| `prices` | Each class's `name`, the `min_diameter_cm` of a log's small end, the `lengths_m` that are bought, and the `rupiah_per_m3` after hauling. Diameters and lengths have at most one decimal. |
| `costs` | `planting`, `upkeep_per_year`, `per_cut` for each thinning or harvest, and `per_tree_cut`. Each is 0 if left out. |
| `thinning` | `max_percent` is the allowed share of the standing trees. Shares are tried in steps of `step_percent` (10 if left out), at most `max_count` times (3), from `first_age` (1), and at least `min_years_apart` (1) from each other. |
| `standing` | The trees in the ground today, as below. If it's left out, the land is bare. |

## A plot that's already standing
Add what's there today to the plot file, as in this line for the example:

    "standing": {"age": 15, "trees": 330, "diameter_cm": 20.4,
      "thinned": [{"age": 8, "trees": 100}, {"age": 14, "trees": 90}]}

Today is the end of year `age`, after its growth, losses and upkeep, and a cut may come today.
`thinned` lists past thinnings, and may be left out. They count toward `max_count` and
`min_years_apart`, but are accepted even if they broke the rules. Planted trees that are neither
thinned nor standing were lost.

The advice is the plan whose trees and land are worth most today. Past money doesn't count, and after
the harvest the land is replanted forever on the best schedule from bare land:

    Thin at age 17. Fell at age 21.
    Next planting: Thin at ages 10, 13 and 21. Fell at age 30.

    SCHEDULE
    So far: 190 thinned, 30 lost, 330 standing at age 15
    Work  Age  Lost  Standing  Cut  Share     Sales Rp   Costs Rp       Net Rp
    Thin   17    10       320  128    40%   33,779,584  2,030,000   31,749,584
    Fell   21     6       186  186    all  122,184,330  2,610,000  119,574,330
    318 thinned + 46 lost + 186 felled = 550 planted

The first row's `Lost` counts from today, and the sum includes the past. The income is what's to come:

    EXPECTED INCOME, Rp
    Sales to come                              155,963,914
    Upkeep and cutting to come                   7,040,000
    Net income to come                         148,923,914
      discounted at 6% a year                  110,585,271
    Land value, replanting forever              80,170,719
    Trees and land today                       167,102,465
      if left unthinned, and felled at age 21  148,432,713

`Trees and land today` is the discounted income, plus the land value discounted from the harvest. Notes
under the table also say if the next planting is limited by the growth data, or outgrows the crowding
data.

The plot is refused unless `age` is from 1 to the growth data's last age, `diameter_cm` is above 0 and
at most 300, past thinnings' ages rise from 1 up to `age`, and the counts of trees are each at least 1
and together at most `trees_planted`. An `--at-age` before today is refused too.

## Loose thinning rules
Every allowed schedule is compared, as long as there are at most a million (`--search-width`). The
example takes under 2 seconds and 200 MB. Past that, the search keeps only the best of stands that are
nearly alike, and warns that a better schedule may exist. On the example, a search with a hundredth
of the usual width comes within 1% of the best land value, but that's no guarantee. Ten thinnings in
5% steps over 80 years take half a minute, and steps of 1% take minutes. A smaller width is quicker.
A standing plot takes two searches, one for its trees and one for the next planting.

## How sure it is
**Proved,** for every plot, in every run that finishes. These rules are about what the program decides
from the numbers that it has worked out. Most of those numbers, and all the printing, are only tested.

The schedule:
- The trees thinned, lost and finally felled, past and future, add up exactly to the number planted.
- No cut is advised for a past year.
- No advised thinning clears the plot, or takes its year's thinning past the allowed share of the trees
  that stood before it. That counts a thinning made today, and covers `--fewest-trees` too.
- The planned thinnings come in order and before the harvest, and keep to `max_count`, `first_age`
  and `min_years_apart`, counting those already made, however narrow the search.
- The advised harvest is never past the end of the growth data, and is flagged as limited by that data
  exactly when it's at the end.
- Each other warning is given exactly when it applies: the stand gets more crowded than the last row
  of the crowding data, the land value is 0 or less, a search says that it dropped schedules, the
  standing diameter is more than 1.5 times the one that was read from the growth curve, the crowding
  data starts where growth is already slowed, or a planned cut comes before the growth data. That last
  warning names the youngest cut, counting the next planting's.
- The cost of felling before the advised harvest is never negative, since the harvest is brought
  forward wherever it would be.

The logs:
- Each log lies between the stump and the top of the taper curve, and has a length and a small end
  that its class accepts. It sells for its volume times that class's price, to the nearest rupiah.
- No wood is sold twice, and no other choice of such logs, cut at any 10 cm marks, sells for more.

A family's expense:
- A thinning or a felling is said to cover an expense only if its cash is enough.
- An expense before the harvest is met by that year's planned thinning if that's enough, and otherwise
  by felling in that year. If that's too little as well, the answer names the first later age, up to
  the planned harvest, at which either is enough, and again prefers the thinning. It names no age only
  if there is none, with the planned thinnings made.
- In that case it gives the cash that could be saved, exactly when a thinning is planned at or after the
  expense's age. That's the sum of the planned cuts from then on, and the first of them is named.
- The words for an amount of cash, saved or not, say that it covers the expense exactly when it does.
- Whenever an early felling is offered, the answer also names the first planned cut after the expense
  that would cover it alone. It says that there's no such cut only if there is none.
- An expense at or after the harvest is called short exactly when the harvest's cash is too little.
- The thinning that `--fewest-trees` names covers the expense after the costs of cutting, and no fewer
  trees would. The family is told that no thinning will do only if none within the allowed share would.
  The line is left out exactly when that year's planned thinning is enough, or the planned harvest
  comes by then.

**Only tested:**
- That the schedule is the best one, and that a standing plot's plan is worth most today. Each is
  compared with trying every schedule on small generated plots.
- That a search says so when it has dropped schedules, and from which age.
- Reading the growth curve. Growth, crowding and losses, and so the number and size of the trees in
  any year.
- Working out a trunk's top, diameters and volumes from the taper curve.
- Each cut's cash, the income, the land value and the cost of felling early.
- The never-thinned comparison, the notes under it, and those on the next planting.
- Reading the plot file, the values of fields that are left out, and refusing an expense before today
  or an option that's given twice.
- That a warning changes no advice and no exit code.
- That `--fewest-trees` changes nothing else in the report, and is refused without an expense.
- That the report prints these numbers, warnings and answers faithfully. That includes the order of
  the warnings, and when it says to keep to the schedule, or to save the harvest's cash.

test/model.py is a separate model that tries every schedule. On three versions of the example and 200
generated plots, it checks the printed schedule, warnings, income, early fellings and the answers to
expenses, with and without `--fewest-trees`. All but two of the plots are tried both bare and with
standing trees. They're too small to narrow the search.

**Checked at run time:** the ranges and order of the numbers in the plot file, and that no sum
overflows.
