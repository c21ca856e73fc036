# teak

This command tells a cooperative adviser when a Javanese smallholder should thin and fell a teak plot,
to get the best long-run value from the land. It also says what it would cost to fell early, when the
family needs money.

It grows the trees year by year and cuts each trunk into its most valuable logs. Then it compares
schedules by the value of the land if it's replanted forever (Faustmann's formula). It can start from
bare land, or from trees that are already standing.

## Running it
Build it, and run it on the example plot:

    stet build
    tmp/main examples/plot.json

That takes a second or two, and the report begins:

    Thin at ages 10, 13 and 21. Fell at age 30.

    SCHEDULE
    Work  Age  Lost  Standing  Cut  Share     Sales Rp   Costs Rp       Net Rp
    Thin   10    35       515  206    40%   19,386,866  2,810,000   16,576,866
    Thin   13     8       301  120    40%   22,129,080  1,950,000   20,179,080
    Thin   21    12       169   67    40%   61,015,962  1,420,000   59,595,962
    Fell   30     6        96   96    all  239,895,264  1,710,000  238,185,264
    393 thinned + 61 lost + 96 felled = 550 planted

`Lost` counts the trees lost since the row above. The report goes on to the logs in each trunk, the
expected income, and the cost of felling at each earlier age. It compares the income with that of the
best harvest that has no thinnings.

The exit code is 0 for a report, even one with [warnings](#warnings). It's 2 for a wrong option or plot
file, and 3 if the report couldn't be written.

## The plot file
Copy [examples/plot.json](examples/plot.json). **Its numbers are made up, so enter local ones.** Money
is in whole rupiah at today's prices, for the whole plot. A curve's rows are joined by straight lines.

| Field | What to enter |
|-|-|
| `area_ha`, `trees_planted` | Give the plot's size, and the seedlings in each planting. |
| `discount_percent` | Give the yearly rate, above inflation. |
| `growth` | For each `age`, give the `diameter_cm` at breast height and the `height_m` of a tree that's never been crowded. The last row is the oldest harvest that's tried. |
| `crowding` | For each `basal_area_m2_per_ha`, give the `growth_percent` of that diameter growth that trees keep, and the `loss_percent` of trees that are lost each year. |
| `taper` | For each `height_percent` of the tree, from 0, give the wood's `diameter_percent` of the diameter at breast height. Nothing above the last row is sold. |
| `stump_m` | Give the height that's left in the ground. It's 0 if left out. |
| `prices` | Give each class's `name`, the `min_diameter_cm` of a log's small end, the `lengths_m` that are bought, and the `rupiah_per_m3` after hauling. Diameters and lengths have at most one decimal. |
| `costs` | Give `planting`, `upkeep_per_year`, `per_cut` for each thinning or harvest, and `per_tree_cut`. Each is 0 if left out. |
| `thinning` | `max_percent` is the allowed share of the standing trees. Shares are tried in steps of `step_percent` (10 if left out), at most `max_count` times (3), from `first_age` (1), and at least `min_years_apart` (1) from each other. |
| `standing` | Describe the trees in the ground today, as below. If it's left out, the land is bare. |

### Trees that are already standing
Add what's there today to the plot file. For instance, put this after the example's first line:

    "standing": {"age": 15, "trees": 330, "diameter_cm": 20.4,
      "thinned": [{"age": 8, "trees": 100}, {"age": 14, "trees": 90}]},

Today is the end of year `age`, after its growth, losses and upkeep, and a cut may come today.
`thinned` lists any past thinnings, oldest first. They count toward `max_count` and `min_years_apart`,
but are accepted even if they broke the rules. Planted trees that are neither thinned nor standing were
lost. The report now begins:

    Thin at age 17. Fell at age 21.
    Next planting: Thin at ages 10, 13 and 21. Fell at age 30.

That's the plan whose trees and land are worth most today. Past money doesn't count, and after the
harvest the land is replanted forever on the best schedule from bare land. In the income,
`Trees and land today` is the discounted income to come, plus the land value discounted from the harvest.

## A family expense
Give the amount in rupiah, and the trees' age when it's needed, which can't be before today:

    tmp/main examples/plot.json --expense 50000000 --at-age 15

The report then ends:

    FAMILY EXPENSE of Rp 50,000,000 at age 15
    Felling then raises Rp 46,775,395, which is Rp 3,224,605 short.
    After age 15, felling first raises enough at age 16, at a cost of Rp 48,985,041.
    If it can wait, the planned thinning at age 21 raises Rp 59,595,962, with no early felling.

The answer offers that year's planned thinning if it's enough, and otherwise felling the whole plot. If
that falls short too, it names the first later age at which either is enough. If there's none, and a
thinning is still planned, it adds up what saving the planned cuts' cash would raise. An expense at or
after the planned harvest is compared with that harvest's cash. A second expense is refused, so run the
command once for each.

Add `--fewest-trees` to learn how few trees could be thinned that year to pay the expense:

    tmp/main examples/plot.json --expense 10000000 --at-age 15 --fewest-trees

The answer gets one more line, unless that year's planned thinning is enough or the harvest comes by then:

    Thinning 41 of the 179 trees at age 15 raises Rp 10,135,705, which covers the expense.

This thinning takes the place of any that's planned for that year, and of the thinning rules it keeps
only to `max_percent`. If that share isn't enough, the line begins "No thinning". Once it's made, get a
new plan by entering the trees that are left under `standing`. List this thinning in `thinned`, in one
row with any other of that year.

## Warnings
Warnings come above the schedule, and change no advice. They're given, in this order, if:
- The harvest is at the end of the growth data, so a later one may be better.
- The stand outgrows the crowding data.
- Teak doesn't pay, since the land value is 0 or less.
- There were too many schedules to compare them all.
- The standing trees' diameter is more than 1.5 times the growth curve's at today's age, as a girth
  would be.
- The crowding data starts late: its first row has a basal area above 0, and already slows growth.
- A planned cut, counting the next planting's, comes before the growth data's first age.

Notes under the income say if either of the first two applies to the never-thinned harvest, or to the
next planting.

## Limits
The data:
- **Slips of unit aren't caught,** such as m2 for ha, or 0.06 for 6%. Nor is a wrong diameter that's at
  most 1.5 times the growth curve's.
- **An age past the growth data may be better even with no warning,** since only a harvest at its very
  end is flagged. With the example's data cut off at age 26, the advice is to fell at 21, though the full
  data's harvest at 30 makes the land worth 5% more.
- A cut for an expense, before the growth data's first age, gets no warning of its own.

Expenses and replanting:
- The answer doesn't try skipping a planned thinning, though a felling might then raise more.
- Saved cash is added up with no interest or upkeep, and may come in after the expense is due.
- An early felling's cost assumes replanting at once, even if the expense leaves no cash for it.
- Replanting at a loss can put off a standing plot's harvest.
- The report doesn't count what a thinning for an expense does to later income. Once it's listed in
  `thinned`, it uses up one of `max_count`.
- "No thinning" doesn't say whether the trees are too thin or the allowed share is too small.

The search:
- Every allowed schedule is compared, as long as there are at most a million (`--search-width`). Past
  that, the search keeps only the best of stands that are nearly alike, and warns. On the example, a
  hundredth of the usual width comes within 1% of the best land value, but that's no guarantee.
- Loose thinning rules are slow. Ten thinnings in 5% steps over 80 years take half a minute, and steps
  of 1% take minutes. A smaller width is quicker. A standing plot takes a second search, for its next
  planting.
- A wider search takes more memory. The example takes under 200 MB, but looser rules took 2.5 GB at a
  width of 10 million.

## What's proved, and what's only tested
`stet prove` checks the proofs, and `stet test --scripts` runs the tests.

### Proved
These rules hold for every plot, in every run that finishes. They're about what the program decides from
the numbers that it has worked out. Most of those numbers, and nearly all the printing, are only tested.

The schedule:
- The trees thinned, lost and finally felled, past and future, add up exactly to the number planted.
- No cut is advised for a past year.
- No advised thinning clears the plot, or takes its year's thinning past the allowed share of the trees
  that stood before it. That counts a thinning made today, and covers `--fewest-trees` too.
- The planned thinnings come in order and before the harvest, and keep to `max_count`, `first_age`
  and `min_years_apart`, counting those already made, however narrow the search.
- The advised harvest is never past the end of the growth data, and is flagged as limited by that data
  exactly when it's at the end.
- Each other [warning](#warnings) is given exactly when it applies, and the last names the youngest cut.
  The one on too many schedules goes by whether a search says that it dropped any.
- The cost of felling before the advised harvest is never negative, since the harvest is brought
  forward wherever it would be.

The logs:
- Each log lies between the stump and the top of the taper curve, and has a length and a small end
  that its class accepts. It sells for its volume times that class's price, to the nearest rupiah.
- No wood is sold twice, and no other choice of such logs, cut at any 10 cm marks, sells for more.

A family's expense:
- A thinning or a felling is offered for an expense only if its cash is enough. The words for any amount
  of cash, saved or not, say that it covers the expense exactly when it does.
- Before the harvest, the answer names the first age from the expense's on at which a planned thinning or
  a felling is enough, and prefers the thinning. It names no age only if there is none up to the
  harvest, with the planned thinnings made.
- In that case it gives the cash that could be saved, exactly when a thinning is planned at or after the
  expense's age. That's the sum of the planned cuts from then on, and the first of them is named.
- Whenever an early felling is offered, the answer also names the first planned cut after the expense
  that would cover it alone. It says that there's no such cut only if there is none.
- An expense at or after the harvest is called short exactly when the harvest's cash is too little.
- The thinning that `--fewest-trees` names covers the expense after the costs of cutting, and no fewer
  trees would. The family is told that no thinning will do only if none within the allowed share would.
  None is looked for exactly when that year's planned thinning is enough, or the harvest comes by then.

### Only tested
- **It isn't proved that the schedule is the best one,** or that a standing plot's plan is worth most
  today. Tests compare each with trying every schedule on small generated plots. They also check that a
  search says when it has dropped schedules, and from which age.
- Tests check how the growth curve is read, and the growth, crowding and losses that give the number and
  size of the trees in any year. They check a trunk's top, diameters and volumes too.
- Tests check each cut's cash, the income, the land value, the cost of felling early and the
  never-thinned comparison.
- Tests check how the plot file is read, the values of fields that are left out, and which command lines
  are refused.
- Tests check that the report prints these numbers, notes and answers faithfully. That includes the order
  of the warnings and the numbers in them, and when it says to keep to the schedule or to save the
  harvest's cash.
- Tests check that a warning changes no advice and no exit code, and that `--fewest-trees` changes
  nothing else in the report.

test/model.py is a separate model that tries every schedule. On three versions of the example and 200
generated plots, it checks the printed schedule, warnings, income, early fellings and the answers to
expenses. All but two of the plots are tried both bare and with standing trees. They're too small to
narrow the search.

The ranges and order of the numbers in the plot file are checked as the program runs, and so is any sum
that could overflow. [NOTES.md](NOTES.md) has the ranges, and the finer rules.
