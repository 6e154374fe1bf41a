# barcut

barcut is a command for someone who is building a house, and pays for every wasted length of steel.
You tell it the reinforcing pieces that you need, the bars that are on sale and any offcuts that you
have. It searches for the cheapest way to cut them, and prints a shopping list and cutting diagrams.

## Running it

Build the program with Stet, and then plan the example house:

    stet build -o tmp/barcut
    tmp/barcut examples/house.txt

If you name no file, it reads the job from standard input. In this job, 12 mm bars that are 6000 mm
long cost 7.40 each, there's one offcut, and seven pieces are needed.

```
$ tmp/barcut <<END
bar 12 6000 7.40
offcut 12 2500
piece 12 2450 5 footing
piece 12 900 2 starter
END
Shopping list
  Bars  Diameter   Length  Price   Cost
     2     12 mm  6000 mm   7.40  14.80
                           Total  14.80

Offcuts to use
  Bars  Diameter   Length
     1     12 mm  2500 mm

This is the cheapest plan, as the search proved in 0 steps.

Cutting diagrams, allowing 3 mm for each saw cut

12 mm steel: 2 new bars of 6000 mm
  [=============2450=============|=============2450=============|===900====|..]
  2 x 2450 mm  footing
  1 x 900 mm  starter
  191 mm left over

12 mm steel: 1 offcut of 2500 mm
  [=============2450=============|]
  1 x 2450 mm  footing
  47 mm left over
```

| Option | Meaning |
|-|-|
| `--budget STEPS` | The search may take this many steps, and not the usual 100,000. |
| `--threads N` | It uses at most N threads, and not every core. The plan is the same. |
| `--after N` | It prints only the job that remains once [stages](#stages) 1 to N are cut. |

The search stops when it has proved a plan cheapest, when it has used up its budget, or when what's
left is too large to search. If it has no proof, it prints the best plan so far, and the most that
any other could save. A large house usually takes under a quarter of a second.

An offcut is left whole if all of its pieces fit in what's left over on one other bar or offcut of
the plan, and that leftover is shorter than the offcut. They're cut from the leftover instead.

It exits with 0 for a plan, 1 if there can't be one, 2 for bad input, 3 if the output was lost, and
4 if no plan was found, because the budget ran out or the job is too large to search.

## What is proved, and what is only tested

**These are checked on every run, by checks that are proved right.** If one fails, the program stops
with a panic and prints no plan.
- Every piece is cut exactly once, from its own diameter, with room for a saw cut between each two.
  The plan uses no more offcuts than you have.
- A plan is called cheapest only if no plan at all is cheaper. A lower bound that's printed is true,
  and a job is called impossible only if it is.
- No bar is bought if one cheaper bar would hold its pieces, and no offcut is cut if a shorter
  leftover on another bar would hold them.
- Each stage cuts just its own pieces, from steel that you have by then, and the stages' lists add
  up to the whole job's. `--after` prints just the later pieces, and your steel without its scrap.

**These are proved.**
- A job that's accepted is read as its lines say. An empty job, a third decimal in a price or a
  diameter, and stages that break the rules below are all refused.
- The search takes no more steps than its budget, and never sees your `stage` and `scrap` lines.
- The shopping list's rows and total match the checked plan, and so do each diagram's heading,
  pieces and leftover or scrap. Bars that are cut alike, from the same lines, share a diagram.
- Neither sharing diagrams nor leaving offcuts whole changes what you buy.

**The rest is only tested,** mostly against slow models and by audits of what's printed.
- The search finds a cheapest plan, and its answers pass the checks above. It's compared with
  solvers that try everything, on jobs of up to 40 pieces.
- The same job and budget give the same plan on every run, at any number of threads. Only part of
  that is proved, and you rely on it when you use `--after`, or add `stage` or `scrap` lines.
- A larger budget never gives a dearer plan, and a bar with a huge price doesn't spoil one.
- A well-formed job is accepted, and its prices and diameters are read and written correctly.
- The stages leave each piece on the bar that the whole plan gave it, and keep the right lengths.
- The printed tables have all their rows, in order, and the pictures and messages are right.
- Steps don't get slower as a search goes on.

The proofs trust Stet's compiler, its standard library and its threads.

## Writing a job

A job is a text file, or standard input. Lengths are whole millimetres, and `#` starts a comment.
A price or a diameter has at most two decimals, so `2.000` is refused. Lines end with LF or CR LF.
A line that has any other kind of line break inside it is refused. So is an empty job, with nothing
but blank lines and comments. A job that has other lines needs no pieces.

| Line | Meaning |
|-|-|
| `piece DIAMETER LENGTH COUNT [NAME]` | pieces that you need |
| `bar DIAMETER LENGTH PRICE` | a bar that you can buy any number of |
| `offcut DIAMETER LENGTH [COUNT]` | steel that you already have |
| `kerf WIDTH` | what one saw cut takes, which is 3 unless you say |
| `scrap LENGTH` | a leftover shorter than this is scrap, which you throw out |
| `stage NAME` | begins a stage, which has the piece lines up to the next one |

Two slips are easy to make, and may not be refused:
- Numbers take no thousands separators, and a space always ends a number. So `piece 12 2 450 4` is
  450 pieces of 2 mm, named 4. Write `piece 12 2450 4`.
- Any word that begins with `#` starts a comment, even a bar size such as `#4`. So
  `piece 12 900 2 #4 tie` has no name. Write `no.4 tie` or `tie#4`.

To mark a bar as sold out, you can give it a huge price. It's then bought only where the search
finds nothing else that will do.

## Stages

To buy and cut a house in stages, put a `stage` line before each stage's pieces. Stages are numbered
from 1, and cut in that order. Each needs some pieces and a name of its own, and no piece may come
before the first. Bars, offcuts, the kerf and the scrap length belong to the whole job, wherever
they stand.

```
$ cat examples/stages.txt
bar 12 6000 7.40
stage footings
piece 12 2450 4 footing
piece 12 5800 1 long wall
stage columns
piece 12 900 2 starter
```

The plan is the one that the job would get without its stage lines. After the whole job's lists and
verdict, each stage has its own shopping list, offcuts to use and diagrams. A bar is bought in the
first stage that takes a piece from it. If a later stage needs what's left over, it's listed, and
that stage's diagrams call it a *kept length*:

```
$ tmp/barcut examples/stages.txt | grep -A 2 'Lengths to keep'
Lengths to keep
  Bars  Diameter   Length  For stage
     2     12 mm  1094 mm          2
```

Since the plan is made for the whole job, an early stage may buy more than it would by itself.

When the drawings change, `--after N` prints only the job that remains once stages 1 to N are cut,
for you to edit and plan again. Its offcuts are all the steel that you then have, but no scrap.
Give it the job and the `--budget` that you cut from, or it may follow another plan. A job without
stage lines counts as one stage, so `--after 1` lists its leftovers.

```
$ tmp/barcut examples/stages.txt --after 1
kerf 3
bar 12 6000 7.40
offcut 12 1094 2
offcut 12 197 1
stage columns
piece 12 900 2 starter
```

Since it prints a job, `--after` gives names just as they were read, with any control characters
that a plan would hide.

## Scrap

With a line such as `scrap 300`, a leftover of any diameter that's shorter than 300 mm is scrap,
which you throw out when its stage is cut. Its diagram reads `197 mm scrap`, and `--after` leaves it
out, and repeats the `scrap` line after the kerf. The length is from 1 to 1,000,000, and may be
given once. The plan is the one that the job would get without it.

Two kinds of short steel aren't scrap:
- An offcut that you listed and haven't cut.
- A leftover that a later stage cuts, since the plan buys nothing else for that piece. It still
  reads `left over`, and is in `Lengths to keep`. If only some of a diagram's ends are needed, it
  reads `197 mm left over: keep 1, scrap 2`.

## Time and memory

The budget limits the steps of the search, and not its time or its memory. A step takes some 20 to
60 microseconds in a house, and can take 150 in an unusual job. These figures are for four cores.

**The default budget is enough for most houses,** and one that uses it all takes about 0.6 seconds.
It may not be enough for a couple of hundred different lengths of one diameter, above all if they're
short, or for many stock lengths at almost the same price a metre. This job of 250 short lengths
costs 814.20 at the default budget, and needs five times as many steps, or 11 seconds, to do better:

    awk 'BEGIN { print "bar 12 9000 10.13\nbar 12 12000 13.61\nbar 12 14000 14.98"
      for (i = 1; i <= 250; i++) print "piece 12", 200 + i * 37 % 701, 1 + i % 10 }' > tmp/short.txt
    tmp/barcut tmp/short.txt --budget 1000000    # proves 806.18 cheapest in 512,944 steps

**Memory grows with the budget, and a short job can take gigabytes.** A large house takes up to
20 MB at the default budget. But examples/bulk.txt, which has only three piece lines, takes about
250 MB at the default budget, and 2,400 MB for a million steps.

Verifying the lower bound is a few percent of a house's time. An unusual job whose proof is long may
take half as long again, and the worst that's been measured took nearly double. Stages take time in
step with their number, and a million of them take about 4 seconds and 900 MB.

## How it works

Each diameter starts from a greedy plan, and is searched by branch and bound: first on how many bars
of each length to buy, and then on how to cut them (src/branch.stet). A linear program suggests
values for the pieces (src/relaxation.stet, src/simplex.stet), and a vectorized knapsack
(src/knapsack.stet) turns those into a lower bound in whole numbers (src/lower_bound.stet), so
rounding can't make a bound wrong. The knapsack has three tables, which give the same answers: a
small one for lengths in coarse steps such as 25 mm, a single row for any others, and a full one to
fall back on.

A dear bar would make all the other prices look alike to the linear program, so the search settles
how many of those to buy first (src/dear_bars.stet).

Up to 16 lanes each search their own branches for 50 steps. Then they share the best cost, and the
branches are dealt out again (src/search.stet). Threads only decide how many lanes run at once, and
how far one diameter gets ahead of another (src/stretch.stet). A step is a fixed amount of work, as
the slow models would do it. That includes going through the patterns that a branch has banned,
which pile up in a long search, so time grows in step with the budget.

The search leaves a note at each branch that it visits (src/certificate.stet). Before a bound is
printed, a verifier follows those notes and works the bound out again (src/verifier.stet). It uses
none of the search's branching code, and of the three tables only the full one. It tries a coarse
table first, and fills an exact one only if that leaves a doubt (src/worth.stet).

Last, pieces are moved off the offcuts that can be spared (src/sparing.stet), and the bars that are
cut alike are gathered into one diagram (src/sharing.stet).

The search never sees the stages or the scrap length. Its plan is split afterwards, into a small job
and plan for each stage, and those are checked too (src/stages/). The whole job or each stage then
makes a sheet (src/sheet.stet), and all sheets are printed alike (src/report.stet).

## Working on it

    stet prove --thorough
    stet test --thorough --scripts

| To find | Look in |
|-|-|
| the rules that the proofs are about | src/plan.stet, src/stages/rules.stet and src/main.stet |
| the checks of each run | `Plan.checked`, src/verifier.stet and the files named `*_check.stet` |
| the slow models | src/model.tests and the files named `plain_*.tests` |
| the tests of the whole command | src/main.tests and src/end_to_end/ |
| the scripts that try the built program | test/, and slow/ for those that are run by hand |

The rules, the checks and the models are apart from the code that they judge, however alike they
look, so that one slip can't change both. test/same_plans.sh compares 96 whole outputs with recorded
ones, so it fails if a change alters a plan or even a count of steps.

bench/load.sh plans twenty large houses, two of which use up the budget. On four cores with AVX-512
it takes 4 to 5 seconds, and with only AVX2 about half as long again. Most of that time is spent
waiting for one diameter, whose first dive can't be shared among threads.
