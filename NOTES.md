# Notes

## Open questions about the spec
None.

## Rules that must always hold
1. Every piece that I asked for is cut exactly once, from steel of its own diameter, and the pieces
   on a bar fit it with room for each saw cut.
2. The plan uses no more offcuts than I have, and the shopping list has every other bar that it
   cuts, at the right total.
3. A plan is called cheapest only if no plan is cheaper. Likewise, no plan costs less than a lower
   bound that's printed, and a job is called impossible only if it is.
4. The same job and budget give the same output, at any number of threads.
5. The search takes no more steps than its budget, and a larger budget never gives a dearer plan.
6. A price is read as I wrote it, with at most two decimals, or it's refused.
7. An empty job, with nothing but blank lines and comments, never gets a plan.
8. No plan buys a bar if all of its pieces, from every stage, would fit on one cheaper bar on sale.
9. No offcut is cut when a shorter leftover in the plan would hold all of its pieces.
10. What I buy never depends on `stage` or `scrap` lines, on sparing offcuts or on sharing diagrams.
11. No stage cuts steel that I don't have by then, and the stages' shopping lists add up to the
    whole job's.
12. `--after` prints a well-formed job with exactly the pieces still to cut and the steel that I
    then have, and never steel that I've thrown out as scrap.

## Other rules
These are the ones that neither SPEC.md nor README.md gives.

**Reading a job**
- So that sums can't overflow, a job has at most 1,000,000 pieces, a length is at most 1,000,000 mm,
  a diameter at most 1000 mm, and a price at most 1,000,000,000.
- A diameter or a price may have an exponent. Its decimals are the digits after the point, so
  `7.4e1` is 74, and `7.400e1` is refused.
- A stage's name is read as a piece's is, and two are the same only if their words match exactly.
- A bad stage is refused at its own line, and pieces before the first stage at the first of them.

**Planning**
- The last piece of a bar needs no room for a saw cut after it. There's a whole kerf between each
  two pieces, and the last cut may run off the end of the bar.
- A piece is never made of lapped lengths. A lap is entered as two pieces.
- Cost is the price of the bars that are bought. Offcuts are free, and leftovers are worth nothing.
  Apart from rule 9, no plan is preferred to another of its cost, for fewer cuts or longer
  leftovers.
- An offcut is spared by moving all of its pieces to what's left of one other bar or offcut after
  the last stage, even if that would have been scrap. The longest offcuts are tried first, each in
  the shortest leftover that will do.
- Rules 8 and 9 never spread a bar's pieces over several cheaper bars or leftovers, though the
  search may find such a plan.
- These take no steps, and happen at any budget: the first greedy plan, a bound from the total
  length of steel, swapping a bar for a cheaper one, sparing offcuts, and all the checks. So a
  budget of 0 usually still gives a plan. The greedy plan's time grows with the square of the number
  of different lengths: about 2 seconds for 50,000, and 45 for 200,000.
- At most 16 diameters are searched at a time, thinnest first.
- A diameter with over about 10,000 different lengths and offcuts keeps its greedy plan whatever the
  budget, since searching it would take too much memory. Once there's nothing else to search, the
  output says that the job is too large, and doesn't advise a larger budget.

**Printing**
- If any diameter has no plan, nothing is printed for the others, with or without `--after`.
- Bars from one stock line that give the same numbers of the same piece lines share one diagram.
  Lines that the job repeats stay apart. In a stage, only its own pieces count, and kept lengths of
  one diameter and length are one stock line.
- Diagrams are in order of stock, and then have the most bars first. Within a diameter, that's new
  bars, offcuts and then kept lengths, each longest first. They're to the scale of the longest steel
  of that diameter that the job or the stage cuts. On a bar, the longest pieces come first.
- The end of an offcut or of a kept length can be scrap, just as a new bar's can.
- `Lengths to keep` has a row for each diameter, length and stage that next cuts it: thinnest first,
  then longest, then earliest.
- `--after` takes a stage's number, from 1 to the last. Anything else, even 0 or a stage's name, is
  refused before the search begins.
- `--after` lists offcuts thinnest first, then longest. Over 1,000,000 of one diameter and length
  take several lines, with the full ones first.
