# Reviews

## 2027-01-08, at db80f0e
**No bug was found.** These were tried on the built program:
- About 1,300 new plots against test/model.py, both bare and standing. All agreed.
- About 40,000 plots with values at the ends of their ranges, and search widths from 1 to 2,000. None
  panicked, showed early felling as a gain, or did worse than not thinning, and `--fewest-trees` never
  did more than add a line.
- Expenses at, and a rupiah above, what a cut or the allowed share raises. Standing trees that were
  thinned today, are due to be felled today, or are at the end of the data. Growth data that ends at
  each age from 12 to 31.
- Indonesian numbers such as `750.000`, repeated and misspelled names, odd class names, and files that
  were cut short, doubled, nested, in UTF-16, linked or piped. Each was read rightly or refused.
- On the example, 90 price classes took 4 seconds, and ten thinnings in 1% steps over 80 years took 17.
  The bare plot in test/largest.py took 4.5 minutes at the usual search width. README.md warns of that.

### For the owner to decide
None of these breaks a stated rule, but each could hurt a user. The worst come first, and each starts
from examples/plot.json.

1. **Should the allowed share cover all of one year's thinning?** Add
   `"standing": {"age": 13, "trees": 181, "diameter_cm": 20, "thinned": [{"age": 10, "trees": 206}, {"age": 13, "trees": 120}]}`
   and run with `--expense 11800000 --at-age 13 --fewest-trees`. It says to thin 72 of the 181 trees.
   With today's 120, that's 192 of 301, or 64% where 40% is allowed, and there's no warning. Enter that
   thinning as README.md says, and Rp 6,700,000 gets 43 more, which makes 78%. Without `standing`, anything
   beyond those 120 trees gets "No thinning at age 13 can cover the expense."
2. **Should a thinning for an expense use up one of `max_count`?** Rp 1 million at age 15 takes 7 of the
   179 trees (22.4 cm). Once it's listed in `thinned`, after those at 10 and 13, the plan changes from
   "Thin at age 21. Fell at age 30." to "Don't thin. Fell at age 21." Its worth falls from Rp 170.7
   million to 158.3 million, mostly because no thinning is left. The report says nothing of this cost,
   though it gives felling's cost just above.
3. **Should there be a warning where the data starts late?** Without the first two `crowding` rows, even
   seedlings grow at half speed. The advice becomes "Thin at age 29. Fell at age 37.", and the land
   value falls from Rp 80.2 million to 6.7 million, with no warning. With `growth` rows only from age 30,
   thinnings at 10, 16 and 22 are priced from a straight line, also with no warning.
4. **Should a diameter far above the growth curve's be questioned?** Give README.md's standing plot its
   girth by mistake, as `"diameter_cm": 64.1`, where an uncrowded tree has 25.5. With no warning, it
   says to fell today for Rp 3.35 billion. The right diameter gives a felling at 21.
5. **Should "No thinning" say when the share is the reason?** Rp 18,100,856 at age 15 gets that line,
   though one tree over the share would pay it. The only way that's offered in that year is to fell
   the plot, at a cost of Rp 44 million.
6. **Should a second `--expense` be refused?** With `--expense 50000000 --at-age 12 --expense 1000000
   --at-age 13`, the first is dropped, and the answer is "Keep to the schedule." Only the heading shows
   which expense that's for.
7. **Should standing trees wait, just to put off a replanting that loses money?** With `planting` at
   Rp 150 million, README.md's standing plot is felled at 31. At Rp 72 million, where bare land is worth
   about nothing, it's 25. The warning says that replanting is assumed, but not that it moves the harvest.

The owner has already settled that only a harvest at the very end of the growth data is flagged. Data
that ends at any age from 22 to 26 gives a harvest at 21 with no flag, as README.md describes.

## 2027-01-08, a second review, at 7b66753
**No bug was found.** These were tried on the built program:
- 29 full-size plots, both bare and standing, against a new model that tries every schedule (up to 1.7
  million). The cuts and the values agreed to the rupiah.
- On each of those bare plots, a search width that just fits, one less, and a random smaller one. The
  warning came just when it should, and named the right age.
- The example's plan, entered again as `standing` at each age from 1 to 30. No cut moved more than a year.
- The example with its price rows repeated or reversed, a growth row for each year, or all money times
  100. The schedule stayed the same. Also a plot where every schedule ties, and one where every tree dies.
- Exponents, quoted numbers, `null`, numbers past 64 bits, a byte order mark, options before the file,
  a file name that isn't UTF-8, and a full disk. Each was read rightly, refused or reported.
- Over 80 years, 220 price classes took 14 seconds, and a `max_count` of 99 took 31. Looser rules at
  the usual width never did worse than the tight ones that were searched in full.

### More for the owner to decide
These go on from the list above. Again the worst come first, and each starts from examples/plot.json.

8. **Should a family that falls short be told that skipping a thinning would do?** On README.md's
   standing plot, `--expense 120000000 --at-age 16` says "No later felling, up to the planned harvest,
   raises enough." But skipping the thinning at 17 and felling at 21 raises Rp 133,174,048, as
   `"max_count": 2` shows. Saving that thinning's cash would make Rp 151,323,914. NOTES.md says that the
   plan is followed and its income spent, but the report doesn't, and rule 8 reads more widely.
9. **Should an early felling leave enough to replant?** `--expense 46000000 --at-age 15` is "covered" by
   felling, at a cost of Rp 44 million. That cost assumes replanting at once for Rp 6 million, but only
   Rp 775,395 is left. The answer doesn't mention replanting.
10. **Should likely slips of unit be questioned?** The right advice gives a land value of Rp 80 million.
    None of these gets a warning:
    - `"area_ha": 5000`, in m2, gives "Don't thin. Fell at age 30." and Rp 440 million. That plot has
      one tree to 9 ha.
    - A3's `"min_diameter_cm": 0.3`, in m, gives "Thin at age 9. Fell at age 11." and Rp 352 million.
    - `"discount_percent": 0.06`, for 6%, gives a harvest at 35 and Rp 18 billion.
11. **Should "raise --search-width" come with a caution about memory?** With `step_percent` and
    `max_count` both 5, the warning offers that as a way to compare all, but there are up to 17 billion
    schedules. A width of 10 million took 2.5 GB, and 30 million took 7.3 GB and 2 minutes. Both gave the
    warning again, and the same advice that the usual width gives in 6 seconds.

The owner has since settled questions 1, 3, 4, 6 and 8, and README.md says what the program now does.
