# barcut

Finds a cheap way to cut a house's reinforcing bars. Give it the pieces that you need, the bars on
sale and your offcuts, and it prints a shopping list and cutting diagrams.

    stet build -o tmp/barcut
    tmp/barcut examples/house.txt
    tmp/barcut examples/house.txt --budget 1000000 --threads 2

## A job

A job is a text file, or standard input. Lengths are whole millimetres, and `#` starts a comment.
A price or a diameter has at most two decimals, so `2.000` is refused. Lines end with LF or CR LF.
A line that has any other kind of line break inside it is refused. So is an empty job, with nothing
but blank lines and comments. A job that has other lines needs no pieces.

| Line | Meaning |
|-|-|
| `piece DIAMETER LENGTH COUNT [NAME]` | pieces that you need |
| `bar DIAMETER LENGTH PRICE` | a bar that you can buy any number of |
| `offcut DIAMETER LENGTH [COUNT]` | steel that you already have |
| `kerf WIDTH` | what one saw cut takes, which is 3 unless you say |
| `scrap LENGTH` | a leftover shorter than this is scrap, which you throw out |
| `stage NAME` | begins a stage, which has the piece lines up to the next one |

Two slips are easy to make, and may not be refused:
- Numbers take no thousands separators, and a space always ends a number. So `piece 12 2 450 4` is
  450 pieces of 2 mm, named 4. Write `piece 12 2450 4`.
- Any word that begins with `#` starts a comment, even a bar size such as `#4`. So
  `piece 12 900 2 #4 tie` has no name. Write `no.4 tie` or `tie#4`.

```
$ tmp/barcut <<END
bar 12 6000 7.40
offcut 12 2500
piece 12 2450 5 footing
piece 12 900 2 starter
END
Shopping list
  Bars  Diameter   Length  Price   Cost
     2     12 mm  6000 mm   7.40  14.80
                           Total  14.80

Offcuts to use
  Bars  Diameter   Length
     1     12 mm  2500 mm

This is the cheapest plan, as the search proved in 0 steps.

Cutting diagrams, allowing 3 mm for each saw cut

12 mm steel: 2 new bars of 6000 mm
  [=============2450=============|=============2450=============|===900====|..]
  2 x 2450 mm  footing
  1 x 900 mm  starter
  191 mm left over

12 mm steel: 1 offcut of 2500 mm
  [=============2450=============|]
  1 x 2450 mm  footing
  47 mm left over
```

At any budget, each bar that you're told to buy is the cheapest on sale that holds its pieces.

To mark a bar as sold out, you can give it a huge price. It's then bought only where the search
finds nothing else that will do, and doesn't spoil the rest of the plan.

An offcut is left whole if all of its pieces fit in what's left over on one other bar or offcut of
the plan, and that leftover is shorter than the offcut. They're cut from the leftover instead.

The search stops when it has proved a plan cheapest, when it has used up `--budget`, or when what's
left is too large to search. Then it prints the best plan so far, and the most that any other could
save.

A large house usually takes under a quarter of a second. The default budget of 100,000 steps lasts
about 0.6 seconds for such a house on four cores, and is enough for about 300 different lengths of
one diameter, which take about 6 seconds. Many stock lengths at almost the same price a metre are
harder.

It exits with 0 for a plan, 1 if there can't be one, 2 for bad input, 3 if the output was lost, and
4 if no plan was found, because the budget ran out or the job is too large to search.

## Stages

To buy and cut a house in stages, put a `stage` line before each stage's pieces. Stages are numbered
from 1, and cut in that order. Each needs some pieces and a name of its own, and no piece may come
before the first. Bars, offcuts, the kerf and the scrap length belong to the whole job, wherever
they stand.

```
$ cat examples/stages.txt
bar 12 6000 7.40
stage footings
piece 12 2450 4 footing
piece 12 5800 1 long wall
stage columns
piece 12 900 2 starter
```

The plan is the one that the job would get without its stage lines. After the whole job's lists and
verdict, each stage has its own shopping list, offcuts to use and diagrams. A bar is bought in the
first stage that takes a piece from it. If a later stage needs what's left over, it's listed, and
that stage's diagrams call it a *kept length*:

```
$ tmp/barcut examples/stages.txt | grep -A 2 'Lengths to keep'
Lengths to keep
  Bars  Diameter   Length  For stage
     2     12 mm  1094 mm          2
```

When the drawings change, `--after N` prints only the job that remains once stages 1 to N are cut,
for you to edit and plan again. Its offcuts are all the steel that you then have, but no scrap.
Give it the job and the `--budget` that you cut from, or it may follow another plan. A job without
stage lines counts as one stage, so `--after 1` lists its leftovers.

```
$ tmp/barcut examples/stages.txt --after 1
kerf 3
bar 12 6000 7.40
offcut 12 1094 2
offcut 12 197 1
stage columns
piece 12 900 2 starter
```

Since it prints a job, `--after` gives names just as they were read, with any control characters
that a plan would hide.

## Scrap

With a line such as `scrap 300`, a leftover of any diameter that's shorter than 300 mm is scrap,
which you throw out when its stage is cut. Its diagram reads `197 mm scrap`, and `--after` leaves it
out, and repeats the `scrap` line after the kerf. The length is from 1 to 1,000,000, and may be
given once. The plan is the one that the job would get without it.

Two kinds of short steel aren't scrap:
- An offcut that you listed and haven't cut.
- A leftover that a later stage cuts, since the plan buys nothing else for that piece. It still
  reads `left over`, and is in `Lengths to keep`. If only some of a diagram's ends are needed, it
  reads `197 mm left over: keep 1, scrap 2`.

## How it works

Each diameter starts from a greedy plan, and is searched by branch and bound: first on how many bars
of each length to buy, and then on how to cut them (src/branch.stet). A linear program suggests
values for the pieces (src/relaxation.stet, src/simplex.stet), and a vectorized knapsack
(src/knapsack.stet) turns those into a lower bound in whole numbers (src/lower_bound.stet), so rounding
can't make a bound wrong. The knapsack has three tables, which give the same answers: a small one
for lengths in coarse steps such as 25 mm, a single row for any others, and a full one to fall back
on.

A dear bar would make all the other prices look alike to the linear program. So the search first
rules out those that no better plan could afford (src/lane.stet), and settles how many of the rest
to buy. Then it weighs the other bars without them.

Up to 16 lanes each search their own branches for 50 steps. Then they share the best cost, and the
branches are dealt out again (src/search.stet). Threads only decide how many lanes run at once, and
how far one diameter gets ahead of another (src/stretch.stet). A step is a fixed amount of work, as
the plain versions in src/plain_*.tests would do it, and takes some 20 to 60 microseconds in a
house. An unusual job can take 150. That work includes going through the patterns that a branch has
banned, which pile up in a long search, so time grows in step with the budget.

The search leaves a note at each branch that it visits (src/certificate.stet). Before a bound is
printed, a verifier follows those notes and works the bound out again (src/verifier.stet). It uses
none of the search's branching code, and of the three tables only the full one. It tries a coarse
table first, and fills an exact one only if that leaves a doubt (src/worth.stet).

Last, pieces are moved off the offcuts that can be spared (src/sparing.stet), and the bars that are
cut alike are gathered into one diagram (src/sharing.stet).

The search never sees the stages or the scrap length. Its plan is split afterwards, into a small job
and plan for each stage (src/stages/staging.stet), which are checked (src/stages/schedule.stet) and printed as any
other.

## Speed

bench/load.sh plans twenty large houses, two of which use up the budget. On four cores with AVX-512
it takes 4 to 5 seconds and at most 20 MB, and with only AVX2 about half as long again. Most of that
time is spent waiting for one diameter, whose first dive can't be shared among threads.

Verifying the bounds is a few percent of that. An unusual job whose proof is long may take half as
long again, and the worst that's been measured took nearly double. The notes take up to about 50 MB
for each million steps.

Stages take time in step with their number. A million of them take about 4 seconds and 900 MB.

## How sure it is

**Checked on every run, by checks that are proved right.** If one fails, the program stops with a
panic, and prints no plan and no verdict.
- Every piece is cut exactly once, from its own diameter. The pieces on each bar fit it, with a kerf
  between each two. The plan uses no more offcuts than you have (src/plan.stet).
- A plan is called cheapest only if no plan is cheaper. No plan costs less than a lower bound that's
  printed, and a job is called impossible only if it has no plan. That covers every way to cut the
  bars that keeps the rules above, and not just those that the search tried (src/planner.stet).
- No bar is bought if all of its pieces, from every stage, would fit on one cheaper bar on sale
  (src/price_check.stet).
- No offcut is cut if all of its pieces would fit in a shorter leftover on another bar. With stages,
  that means what's left after the last one (src/sparing.stet).
- Each stage cuts exactly its own pieces, and they fit. It cuts only bars that it buys and steel
  that you have when it begins, so never scrap. Between them, the stages use just the whole job's
  bars and offcuts, for the same total (src/stages/schedule.stet).
- `--after` prints a well-formed job, with the same kerf, scrap length and bars on sale, and exactly
  the later stages and their pieces. Its offcuts are the steel that the earlier stages leave you,
  less their scrap (src/stages/remainder.stet, src/job_file.stet).
- `--after` lists nothing shorter than the scrap length, except offcuts that you haven't cut and
  ends that a later stage cuts (src/stages/schedule.stet).

**Proved.**
- If a job is accepted, it's read just as its lines say, and only blank lines and comments are
  passed over (src/job_file.stet).
- An empty job is bad input, with or without `--after`, and no plan or job is printed for it. No
  other job is refused as empty (src/main.stet, src/job_file.stet).
- These are refused: a price or a diameter with a third decimal, a second `scrap` line, a piece
  before the first stage, and a stage with no name, an earlier one's name or no pieces.
- The search is given the same job with or without your `stage` and `scrap` lines, so it can't take
  them into account in what you buy (src/main.stet).
- The search takes no more steps than its budget. How long a step takes isn't proved, and the first
  greedy plan and the checks take no steps. So a budget isn't a limit on time or memory.
- The search's work is shared among diameters in the same way, whichever thread finishes first, and
  the diameters never all wait for each other (src/stretch.stet).
- Each `bar` or `offcut` line that the plan uses has one row, with the right count, and the rows'
  costs add up to the total. That goes for each stage's lists too (src/report.stet).
- Bars from one stock line that give the same numbers of the same piece lines share one diagram. Its
  heading, list of pieces and length left over match the plan (src/sharing.stet, src/report.stet).
- A diagram calls an end scrap if it's shorter than the scrap length and its stage doesn't keep it,
  and never otherwise. Without stages, no end is kept (src/report.stet, src/planner.stet).
- Neither sharing diagrams nor sparing offcuts changes how many of any bar you buy.
- A run that succeeds prints only the report on the job that it read, or with `--after`, the job
  that remains (src/main.stet).

**Where those proofs stop.**
- Each is about a single run. The same job and budget should give the same plan on every run, at any
  number of threads, but only part of that is proved, and the rest is tested (below). You rely on it
  when you add a `stage` or `scrap` line and expect to buy the same bars, and when you expect
  `--after` to follow the plan that you cut from.
- They trust Stet's standard library and its threads, including `parallel.work_through`, which runs
  the search and has no proofs of its own. A few checks at run time back them up.

**Only tested.**
- That the search finds a cheapest plan, and that its plans and bounds pass the checks. It's
  compared with two solvers that try everything: one on jobs of up to 11 pieces, and one on up to 40
  pieces at real lengths. test/known_plans.sh compares the bounds of large jobs with the plans that
  they were made from.
- That a round of the search ends the same way whichever thread finishes first. That's tested in
  random orders, and on real threads by test/threads.sh. The compiler does check that the search
  reads no clock or anything else outside it.
- That the tuned knapsack, simplex solver and bound give exactly what their plain versions do.
  test/same_plans.sh also compares 96 whole outputs with recorded ones.
- That a larger budget never gives a dearer plan, and that one is advised only while the search has
  work left.
- That the search never picks a needlessly dear bar, so that its plans pass that check.
- That a bar which costs more than the whole greedy plan changes neither the plan nor the steps, and
  that dear bars which a piece needs leave a small job as well planned as if they were offcuts.
- That steps don't get slower as a search goes on, and that verifying doesn't double a run's time.
  test/steady_steps.sh and test/long_proofs.sh compare processor times. The scripts in slow/ do that
  at a budget of a million, and are run by hand.
- That sparing offcuts goes on until its check passes, and moves pieces only as its rule says. It's
  compared with a model that tries every move.
- That the stages pass their checks, and that the same pieces share each bar as in the whole plan.
  Also the rows of `Lengths to keep`, and that kept lengths of one diameter and length are one stock
  line. These are compared with a model that takes every bar through every stage, and
  test/audit_stages.awk follows printed stages as a builder would.
- Which diagram's short ends a stage keeps, when several leave the same length.
- That `--after 1` of a job without stages agrees with its diagrams, on both leftovers and scrap.
  test/audit_scrap.awk compares the two.
- The order of the diagrams, of the pieces on a bar, and of the lines that `--after` prints.
- Which piece or diameter is blamed when there's no plan.
- That a well-formed job is accepted, and what's said of one that isn't. That a job with other line
  endings is either read whole or refused.
- How the digits of a diameter or a price become its value, and how those and names are written.
- That the rows all appear in the printed tables, and the picture of each bar. test/audit_plan.awk checks
  printed plans against their jobs.
