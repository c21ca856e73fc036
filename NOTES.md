# Notes

## Open questions about the spec
None.

## Rules that must always hold
1. The trees thinned, lost and finally felled, past and future, add up exactly to the number planted.
2. No advised thinning removes more than the allowed share of the trees standing just before it. That
   includes the one that `--fewest-trees` names. With a thinning that was made today, the two together
   keep to that share of the trees that stood before both.
3. No cut is advised for a past year. The planned thinnings come in order and before the harvest, and
   keep to `max_count`, `first_age` and `min_years_apart`, counting those already made.
4. No other way of cutting a trunk would sell for more, and no wood is sold twice.
5. No allowed schedule gives the land more value than the advised one, and on a standing plot no
   allowed plan is worth more today, unless the report says that it couldn't compare them all.
6. Felling early is never shown as a gain.
7. Each warning appears exactly when it applies, and changes no advice and no exit code. A best harvest
   age at the end of the growth data is flagged as limited by that data: in the advice, in the
   never-thinned comparison and in the next planting.
8. Cash is said to cover an expense exactly when it does, whether it comes from one cut or is saved from
   several. A family is never told that too little will do, or to keep to the schedule for a cut that
   raises too little.
9. A family is never told to fell the plot in a year whose planned thinning would cover the expense. Nor
   is it offered an early felling without being told of the first later planned cut that would cover
   the expense, or that there is none.
10. A family is never told that no later felling up to the harvest will do when one would. If a thinning
    is still planned, that's only said of fellings that follow the planned thinnings.
11. `--fewest-trees` adds at most one line, at the end, and changes nothing else in the report. The
    thinning that it names covers the expense, and one tree fewer wouldn't.

## Other rules that a user would notice
Growth:
- Ages are whole years. A year's growth and losses follow from the basal area that it starts with,
  and any cut comes at its end. Planting is paid at age 0, and upkeep at the end of each year.
- A plot's trees are all one size. A thinning takes average trees, and all trunks reach a price class
  in the same year.
- Crowding slows diameter but not height, and growth that's lost is never made up.
- Before the growth curve's first row, a tree grows evenly from nothing. Beyond either end of the
  crowding curve, the nearest row holds.
- Only whole trees are lost. The fraction carries over, so the total is rounded to the nearest tree.
- Standing trees grow on from their measured diameter, even if it's above the growth curve's, and have
  the curve's height. Their carried fraction of a lost tree starts afresh, as at planting.

The schedule:
- A thinning is rounded down to whole trees, and one of no trees isn't made. The allowed share itself
  is always tried, even if it isn't a whole number of steps.
- `min_years_apart` holds only between thinnings, so a thinning can come a year before the harvest.
- Past thinnings don't lift `first_age`, and one that was made today rules out another today.
- On a standing plot, the first row's `Lost` counts from today, and the sum under the schedule includes
  the past.
- `per_cut` is paid at the harvest even if no tree is left, since the plot still has to be cleared.
- Diameters are measured to the nearest mm. A log may be sold in any class whose least diameter it meets.
- Of schedules that are worth the same, the earliest harvest wins, and then the fewest thinnings.
  Values are compared to about 15 digits, so years that are discounted by more than that all tie.
  Even so, neither the advised nor the never-thinned harvest is later than an age at which felling
  would be a gain.
- The land is replanted at once and forever, even where that loses money.

Warnings:
- The standing diameter is compared with 1.5 times the growth curve's to a billionth of a cm. The two
  are only rounded to be printed.
- A standing plot's warning and never-thinned note on crowding go by the years still to be grown. So
  trees that are cut today don't count, however crowded they are.
- If schedules were dropped for the standing trees or the next planting, that warning comes once, with
  the lower age. That age can be before today's.

Early fellings and expenses:
- Felling early is a surprise. The family has followed the advice until then, fells the whole plot
  once, and replants on the best schedule from bare land. The cost is what waiting was worth, less what
  felling gives, both in rupiah of that year.
- The table of early harvests leaves out the ages at which felling would raise no cash. On a standing
  plot it starts at today's age, and the section is left out if the plan is to fell today.
- An expense is a surprise too, so no year before it is offered, and income from earlier thinnings is
  taken to be spent.
- A planned cut that loses money counts against the cash that could be saved.
- If the planned harvest comes by the expense's age but raises too little, the answer says that no later
  harvest was tried. If it's enough and the expense comes in a later year, the cash has to be saved.
- The thinning that `--fewest-trees` names doesn't replace one that `standing` says was made today. It's
  then a cut of its own, with its own `per_cut`, and its line counts only the further trees.

Input:
- An option that takes a value is refused the second time, even if the value is the same. `--expense` and
  `--at-age` are refused without each other, and `--fewest-trees` without them.
- `"standing": null` means bare land, as if it were left out. Otherwise the plot is refused unless `age`
  is from 1 to the growth data's last age, `diameter_cm` is above 0, past thinnings' ages rise from 1 up
  to `age`, and the counts of trees are each at least 1 and together at most `trees_planted`.
- A plot file with an unknown name is refused. So is one beyond 200 years, 300 cm, 60 m, a million
  trees, 10,000 ha, Rp 1 billion for a m3 or a tree, or Rp 1 trillion for any other cost. The discount
  rate is 0.01% to 100%, and the allowed share is a whole percent up to 99.
