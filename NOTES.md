# Notes

## Open questions about the spec
- **What is "the allowed share" a share of?** Here it is a share of the trees that are standing just
  before that thinning, and not of the trees that were planted. The adviser sets it.
- **What does harvesting early cost?** Here the expense is a surprise. The family has followed the
  best schedule so far, fells the whole plot once, and replants on the best schedule. The cost is
  what waiting was worth, less what felling gives, both in rupiah of that year.
- **Do the trees of a plot differ in size?** The spec gives one growth curve, so here they don't. A
  thinning takes average trees, and all trunks reach a price class in the same year.

## Rules that must always hold
1. The trees thinned, lost and finally felled add up exactly to the number planted.
2. No thinning removes more than the allowed share.
3. A best harvest age at the end of the growth data is flagged as limited by that data.
4. No other way of cutting a trunk would sell for more, and no wood is sold twice.
5. No allowed schedule gives the land more value than the advised one, unless the report says that
   it couldn't compare them all.
6. Felling early is never shown as a gain.
