# barcut

Finds a cheap way to cut a house's reinforcing bars. Give it the pieces that you need, the bars on
sale and your offcuts, and it prints a shopping list and cutting diagrams.

    stet build -o tmp/barcut
    tmp/barcut examples/house.txt
    tmp/barcut examples/house.txt --budget 1000000 --threads 2

## A job

A job is a text file, or standard input. Lengths are whole millimetres, and `#` starts a comment.

| Line | Meaning |
|-|-|
| `piece DIAMETER LENGTH COUNT [NAME]` | pieces that you need |
| `bar DIAMETER LENGTH PRICE` | a bar that you can buy any number of |
| `offcut DIAMETER LENGTH [COUNT]` | steel that you already have |
| `kerf WIDTH` | what one saw cut takes, which is 3 unless you say |

```
$ tmp/barcut <<END
bar 12 6000 7.40
offcut 12 2500
piece 12 2450 5 footing
piece 12 900 2 starter
END
Shopping list
  Bars  Diameter   Length  Price   Cost
     2     12 mm  6000 mm   7.40  14.80
                           Total  14.80

Offcuts to use
  Bars  Diameter   Length
     1     12 mm  2500 mm

This is the cheapest plan, as the search proved in 0 steps.

Cutting diagrams, allowing 3 mm for each saw cut

12 mm steel: 2 new bars of 6000 mm
  [=============2450=============|=============2450=============|===900====|..]
  2 x 2450 mm  footing
  1 x 900 mm  starter
  191 mm left over

12 mm steel: 1 offcut of 2500 mm
  [=============2450=============|]
  1 x 2450 mm  footing
  47 mm left over
```

The search stops when it has proved a plan cheapest, or after `--budget` steps. Then it prints the
best plan so far, and the most that any other could save. A large house usually takes under a
quarter of a second. The default budget of 100,000 steps lasts about 0.6 seconds for such a house on
four cores, and is enough for about 300 different lengths of one diameter, which take about 6
seconds. Many stock lengths at almost the same price a metre are harder.

It exits with 0 for a plan, 1 if there can't be one, 2 for bad input, 3 if the output was lost, and
4 if the budget ran out before any plan was found.

## How it works

Each diameter starts from a greedy plan, and is searched by branch and bound: first on how many bars
of each length to buy, and then on how to cut them (src/branch.stet). A linear program suggests
values for the pieces (src/relaxation.stet, src/simplex.stet), and a vectorized knapsack
(src/knapsack.stet) turns those into a lower bound in whole numbers (src/shopping.stet), so rounding
can't make a bound wrong. The knapsack has three tables, which give the same answers: a small one
for lengths in coarse steps such as 25 mm, a single row for any others, and a full one to fall back
on.

Up to 16 lanes each search their own branches for 50 steps. Then they share the best cost, and the
branches are dealt out again (src/search.stet). Threads only decide how many lanes run at once, and
how far one diameter gets ahead of another (src/stretch.stet). A step is a fixed amount of work, as
the plain versions in src/plain_*.tests would do it, and takes some 20 to 60 microseconds.

## Speed

bench/load.sh plans twenty large houses, two of which use up the budget. On four cores with AVX-512
it takes 4 to 5 seconds and at most 15 MB, and with only AVX2 about half as long again. Most of that
time is spent waiting for one diameter, whose first dive can't be shared among threads.

## How sure it is

**Checked on every run, by a check that's proved right** (src/plan.stet). A plan is printed only if:
- every piece is cut exactly once, from its own diameter
- the pieces on each bar fit it, with a kerf between each two
- it uses no more offcuts than you have

**Proved.** The plan's count of each bar, and its total, match its cuts.

**Partly proved, and partly checked on every run.** The steps that the search takes never exceed the
budget. That's proved for rounds that keep in step, as the last ones do when the budget runs out.
For those that run ahead, it's checked after each stretch of them.

**Only tested.**
- That a plan called cheapest is cheapest, that a lower bound is true, and that a job called
  impossible is. The search establishes these in exact arithmetic, but its code isn't proved. It's
  compared with a solver that tries everything, on thousands of jobs of up to 11 pieces.
- That the output is the same at any thread count. Lanes can finish in any order, so that's tested
  in random orders against plain rounds, and on real threads by test/threads.sh. The compiler does
  check that the search reads no clock or anything else outside it.
- That the tuned knapsack, simplex solver and bound give exactly what their plain versions do.
  test/same_plans.sh also compares 96 whole outputs with those from before the tuning.
- Reading the job, and printing the plan. test/audit.awk checks printed plans against their jobs.
