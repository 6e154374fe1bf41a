# Notes

## Open questions about the spec
- **Does the last piece of a bar need room for a saw cut after it?** Taken as no. There's a whole
  kerf between each two pieces, and the last cut may run off the end of the bar. Otherwise a 6000 mm
  piece couldn't come from a 6000 mm bar.
- **What does "cheap" count?** Taken as the price of the bars that are bought. Offcuts on hand are
  free, what's left over is worth nothing, and the shop has any number of each bar on sale.
- **May a piece be made of two lengths that overlap?** Taken as no. A lap is the engineer's choice,
  so it's entered as two pieces.

## Rules that must always hold
1. Every piece that I asked for is cut exactly once, from steel of its own diameter.
2. The pieces on a bar fit it, with room for each saw cut.
3. The plan uses no more offcuts than I have, and the shopping list has every other bar that it
   cuts, at the right total.
4. A plan is called cheapest only if no plan is cheaper. Likewise, no plan costs less than a lower
   bound that's printed, and a job is called impossible only if it is.
5. The same job and budget give the same output, at any number of threads.
6. The search takes no more steps than its budget.
