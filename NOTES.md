# Notes

## Open questions about the spec
- **What is "the allowed share" a share of?** Here it is a share of the trees that are standing just
  before that thinning, and not of the trees that were planted. The adviser sets it.
- **What does harvesting early cost?** Here the expense is a surprise. The family has followed the
  best schedule so far, fells the whole plot once, and replants on the best schedule. The cost is
  what waiting was worth, less what felling gives, both in rupiah of that year.
- **Should an expense be met from another year, if that's cheaper?** Here it isn't, and a family that
  falls short is told only of the first later age that will do. On the example, Rp 50 million at age
  15 is met a year late at a cost of 49 million, though felling at 13 is in time and costs 40 million.
  Rp 20 million at age 12 is met by felling at a cost of 38 million, though the thinning at 13 covers
  it. The answer could list such choices, or offer an extra thinning.
- **What about an expense at or after the planned harvest?** Here it's compared with that harvest's
  cash, however long ago that was, and the family is told to keep to the schedule even if it's short.
  The answer could try a later harvest, or count the age into the next planting.
- **Should a harvest before the end of the growth data ever be flagged?** Here it isn't, since the spec
  flags only one at the end. But value rises in jumps, as trunks reach a price class. With the example's
  data cut off at age 26, the advice is to fell at 21 with no warning, and 30 is worth 5% more.
- **Does `min_years_apart` hold between the last thinning and the harvest?** Here it holds only between
  thinnings, so a thinning can come a year before the harvest.
- **Do the trees of a plot differ in size?** The spec gives one growth curve, so here they don't. A
  thinning takes average trees, and all trunks reach a price class in the same year.

## Rules that must always hold
1. The trees thinned, lost and finally felled add up exactly to the number planted.
2. No thinning removes more than the allowed share.
3. A best harvest age at the end of the growth data is flagged as limited by that data, both in the
   advice and in the never-thinned comparison.
4. No other way of cutting a trunk would sell for more, and no wood is sold twice.
5. No allowed schedule gives the land more value than the advised one, unless the report says that
   it couldn't compare them all.
6. Felling early is never shown as a gain.
7. The advised thinnings come in order and before the harvest, and keep to `max_count`, `first_age`
   and `min_years_apart`.
8. A family is never told that too little cash will do, to fell the plot in a year whose thinning
   would cover the expense, or that no later felling up to the harvest will do when one would.

## Other rules that a user would notice
- Ages are whole years. A year's growth and losses follow from the basal area that it starts with,
  and any cut comes at its end. Planting is paid at age 0, and upkeep at the end of each year.
- Crowding slows diameter but not height, and growth that's lost is never made up.
- Before the growth curve's first row, a tree grows evenly from nothing. Beyond either end of the
  crowding curve, the nearest row holds.
- Only whole trees are lost. The fraction carries over, so the total is rounded to the nearest tree.
- A thinning is rounded down to whole trees, and one of no trees isn't made. The allowed share itself
  is always tried, even if it isn't a whole number of steps.
- `per_cut` is paid at the harvest even if no tree is left, since the plot still has to be cleared.
- Diameters are measured to the nearest mm, logs start at every 10 cm, and each log's price is rounded
  to a rupiah. A log may be sold in any class whose least diameter it meets.
- Of schedules that are worth the same, the earliest harvest wins, and then the fewest thinnings.
  Values are compared to about 15 digits, so years that are discounted by more than that all tie.
  Even so, neither the advised nor the never-thinned harvest is later than an age at which felling
  would be a gain.
- The land is replanted at once and forever, even where that loses money. The report then warns.
- The table of early harvests leaves out the ages at which felling would raise no cash.
- An expense before the harvest is met by that year's planned thinning if that's enough, and otherwise
  by felling the whole plot. Income from earlier thinnings is taken to be spent, and no extra thinning
  is offered. For an expense after the harvest, the harvest's cash is taken to be saved.
- A plot file with an unknown name is refused. So is one beyond 200 years, 300 cm, 60 m, a million
  trees, 10,000 ha, Rp 1 billion for a m3 or a tree, or Rp 1 trillion for any other cost. The discount
  rate is 0.01% to 100%, and the allowed share is a whole percent up to 99.
