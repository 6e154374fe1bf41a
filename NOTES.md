# Notes

## Open questions about the spec
None.

## Rules that must always hold
1. Every piece that I asked for is cut exactly once, from steel of its own diameter.
2. The pieces on a bar fit it, with room for each saw cut.
3. The plan uses no more offcuts than I have, and the shopping list has every other bar that it
   cuts, at the right total.
4. A plan is called cheapest only if no plan is cheaper. Likewise, no plan costs less than a lower
   bound that's printed, and a job is called impossible only if it is.
5. The same job and budget give the same output, at any number of threads.
6. The search takes no more steps than its budget.
7. A price is read as I wrote it, with at most two decimals, or it's refused.
8. No offcut is cut when a shorter leftover in the plan would hold all of its pieces.
9. Sparing offcuts and sharing diagrams never changes what I buy.
10. No stage cuts steel that I don't have by then.
11. The stages' shopping lists add up to the whole job's, which stages never change.
12. `--after` prints a well-formed job with exactly the pieces still to cut and the steel that I
    then have.
13. A plan buys the same bars with a `scrap` line as without it.
14. `--after` never lists steel that I've thrown out as scrap.
15. An empty job, with nothing but blank lines and comments, never gets a plan.
16. No plan buys a bar if all of its pieces, from every stage, would fit on one cheaper bar on sale.
17. A larger budget never gives a dearer plan.

## Other rules
- The last piece of a bar needs no room for a saw cut after it. There's a whole kerf between each
  two pieces, and the last cut may run off the end of the bar.
- Cost is the price of the bars that are bought. Offcuts on hand are free, what's left over is worth
  nothing, and the shop has any number of each bar on sale.
- A piece is never made of lapped lengths. A lap is entered as two pieces.
- So that sums can't overflow, a job has at most 1,000,000 pieces, a length is at most 1,000,000 mm,
  a diameter at most 1000 mm, and a price at most 1,000,000,000.
- A diameter or a price may have an exponent. Its decimals are the digits after the point, so
  `7.4e1` is 74, and `7.400e1` is refused.
- The first greedy plan, and a bound from the total length of steel, take no steps. So a budget of 0
  usually still gives a plan. The greedy plan's time grows with the square of the number of
  different lengths: about 2 seconds for 50,000, and 45 for 200,000.
- Checking the plan and its bound takes no steps either, so a budget doesn't limit the time that
  those take.
- A bar is swapped for a cheaper one at any budget, and that takes no steps. Its pieces aren't spread
  over several cheaper bars, unless the search finds that.
- An offcut is spared if all of its pieces fit, with a saw cut between each two, in what's left over
  on one other bar or offcut of its diameter, and that leftover is shorter than the offcut. This
  holds at any budget, and takes no steps. The longest offcuts are tried first, each in the shortest
  leftover that will do. Pieces aren't spread over several leftovers.
- Apart from that, among plans of the same cost none is preferred: not fewer cuts, and not longer
  leftovers.
- Bars from one stock line that give the same numbers of the same piece lines share one diagram.
  Lines that the job repeats stay apart. In a stage, only its own pieces count, and kept lengths of
  one diameter and length are one stock line.
- Diagrams are in order of stock, and then have the most bars first. Within a diameter, that's new
  bars, offcuts and then kept lengths, each longest first. They're to the scale of the longest steel
  of that diameter that the job or the stage cuts. On a bar, the longest pieces come first.
- If any diameter has no plan, nothing is printed for the others.
- A diameter with over about 10,000 different lengths and offcuts keeps its greedy plan whatever the
  budget, since searching it would take too much memory. Once there's nothing else to search, the
  output says that the job is too large, and doesn't advise a larger budget.
- At most 16 diameters are searched at a time, thinnest first.
- A word that begins with `#` starts a comment, even `#4`. A `#` inside a word doesn't, so a name
  can be `lintel#2`.
- A space always ends a number, so `piece 12 2 450 4` is 450 pieces of 2 mm, named 4.
- A stage's name is read as a piece's is, and two are the same only if their words match exactly.
- A stage with no name, with an earlier stage's name or with no pieces is refused at its own line.
  Pieces before the first stage are refused at the first of them.
- Offcuts are spared by what's left after the last stage.
- `Lengths to keep` has a row for each diameter, length and stage that next cuts it: thinnest first,
  then longest, then earliest.
- `--after` takes a stage's number, from 1 to the last. Anything else, even 0 or a stage's name, is
  refused before the search begins. If the job has no plan, it fails as it would without `--after`.
- `--after` lists offcuts thinnest first, then longest. Over 1,000,000 of one diameter and length
  take several lines, with the full ones first.
- A leftover that's shorter than the `scrap` length is scrap, unless a later stage cuts it. That
  goes for the end of an offcut or of a kept length too, but not for an offcut that I haven't cut.
- Bars that are cut alike still share a diagram when only some of their ends are scrap. It then
  counts both, as in `197 mm left over: keep 1, scrap 2`.
- A `scrap` line changes nothing else in a plan. So an offcut is still spared by a leftover that
  would have been scrap.
