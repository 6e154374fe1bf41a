# Reviews

## 2027-01-07, after the `scrap` ticket

One bug, which is about time. I found no wrong plan, wrong verdict, lost piece or panic.

### What I tried
- About 10,000 small jobs against an exact solver of my own, and about 45,000 larger ones through an
  audit of my own, which follows the printed diagrams and lists through each stage. For the quick
  ones it also compared `--after`. They had stages, scrap, coils, tight offcuts, near ties and
  numbers at the limits.
- Changing the threads, raising the budget, dropping the `stage` and `scrap` lines, and planning
  again from `--after`.
- Odd numbers, names and line breaks, the edges of `scrap`, a missing file and a full disk.
- Up to 12,000 offcuts, 9,000 lengths and 100,000 diameters, and the time of about 12,000 jobs of
  ordinary sizes.

### Bug: steps get slower as the search goes on, so a job of 58 pieces takes 7 minutes

    { echo kerf 2
      printf 'bar 12 %s %s\n' 12192 14.77  12000 14.87  6096 7.35  12000 14.76
      printf 'offcut 12 %s %s\n' 4355 8  716 1  3007 6  669 1  2256 9  2362 8  4086 2  3236 2 \
        383 9  4093 8  2220 7  3047 8  1582 7  465 1  3059 3  4949 3  3407 8  2359 9  3003 7  3063 9
      printf 'piece 12 %s %s\n' 2875 3  280 2  3575 2  8161 3  2079 2  2248 2  9475 2  217 2 \
        223 3  433 1  373 1  7487 1  497 1  286 3  224 3  11306 1  10997 3  2467 1  140 2  4934 2 \
        9475 2  3025 1  2586 2  8640 3  393 1  4179 2  205 2  4872 1  4612 3  231 1
    } > job
    barcut job --budget 1000000

At the default budget this job advises a larger one, and 1,000,000 is the one in README.md's example.

**Right:** README.md says that a step is a fixed amount of work, which takes 20 to 60 microseconds,
or 150 in an unusual job. So ten times the budget should take about ten times as long, and a million
steps no more than about 150 seconds even on one core.

**Seen:** 7 minutes on four cores, with nothing printed meanwhile. Every run gave the same plan cost
and bound. With `--threads 1`, 200,000 steps took 58 seconds, or 290 microseconds each.

| Budget | Time on four cores | Memory |
|-|-|-|
| 100,000 | 6 s | 135 MB |
| 200,000 | 28 s | 250 MB |
| 400,000 | 135 s | 590 MB |
| 1,000,000 | 422 s | 1500 MB |

It's rare: this was the slowest of those 12,000 jobs. The next two took about 40 seconds for a
million steps, but one of them took 1700 MB. The only memory that README.md gives for a larger
budget is 50 MB of notes for each million steps.

### For the owner to decide
1. **You can be told to keep a short end that you don't need.** NOTES.md keeps a short leftover that
   a later stage cuts, because otherwise you'd have to buy more. But it's kept even when an offcut
   would do, for nothing. With `scrap 1000`, `bar 12 6000 7.40`, `offcut 12 1200`, and pieces of
   5100 in stage 1 and 800 in stage 2, you keep the 897 mm end and the offcut isn't cut. By the
   ticket, that end is scrap. `--after 1` lists it as an ordinary offcut, so if the 800 mm piece
   then changes, it's never called scrap.
2. **`--after` plans afresh, and can list steel that you don't have, with no warning.** README.md
   says to give it the job and budget that you cut from, but it's easy to edit first. With
   `bar 12 6000 7.40`, six pieces of 900 in stage 1 and six of 5000 in stage 2, you're left with six
   lengths of 5097. Change 5000 to 5200, and `--after 1` lists one of 582 instead.
3. **An early stage can buy far more than it needs.** Stage 1 of that job buys all six bars, for
   pieces that fit on one. With the example house's footings, starters and chairs as stage 1, it
   pays 573.55, where 419.55 would cut them.
4. **Planning again can cost a little more than keeping to the plan.** In 2 of 1,816 houses, the
   unedited output of `--after 1` got a plan about 1.10 dearer than the stages that were left. It
   wasn't called cheapest.
5. **An empty job succeeds.** So `barcut missing.txt --after 1 | barcut` ends with "Nothing to buy",
   calls that the cheapest plan and exits with 0, though the first command does print its error.
6. **A space in a number is still read as two numbers,** as README.md warns. `piece 12 2 450 4` is
   planned as 450 pieces of 2 mm, and the four that you meant aren't bought.

## 2027-01-07, a second review of the same code

One small bug, again about time. I found no wrong plan, lost piece or panic. The bug above is still
open.

### What I tried
- About 26,000 jobs of 20 sorts, looking at exit codes, time, memory and plans that are plainly
  wasteful. They had up to 120,000 pieces of one length, dozens of bars on sale, free or very dear
  bars, repeated or useless offcuts, offcuts alone, inch lengths, wide kerfs and hundreds of short
  lengths. I ran 95 of the hardest again with a budget of 1,000,000.
- About 2,400 jobs of 2 to 35 diameters, each at five budgets close together and two thread counts.
  The threads never changed the output, and a larger budget never raised the cost or lowered the
  bound. The last plan of each passed test/audit.awk.
- 130 jobs without AVX-512 (under valgrind) and on one core. The output was the same.
- 20,000 staged jobs with odd characters put in, each planned, run with `--after 1`, and planned
  again from that.
- Odd options, a link, a folder, closed input and output, UTF-16, the same job twice, a plan given
  as a job, a million lines and a name of 20 MB.

### Bug (small): a long proof makes a run take four times as long, where README.md says nearly two

    { echo kerf 4
      printf 'bar 12 %s %s\n' 9000 10.31  6000 6.59  12000 13.09
      printf 'piece 12 %s %s\n' 4575 900  5975 1903  4175 2264  5475 2420
    } > job
    barcut job --budget 809000
    barcut job --budget 1000000

**Right:** README.md says that verifying "can nearly double the time of an unusual job whose proof
is long". The second run takes only 634 more steps than the first, so it should take at most twice
as long: about 12 seconds on four cores, or 28 on one.

**Seen:** 24 seconds, or 64 on one thread. Both runs give a plan for 44604.50.

| Budget | Steps | Verdict | Four cores | `--threads 1` |
|-|-|-|-|-|
| 809,000 | 808,989 | at most 0.01 could be saved | 6 s | 14 s |
| 1,000,000 | 809,623 | cheapest | 24 s | 64 s |

Of 70 jobs whose proofs took over 20,000 steps, four more than doubled, and this was the worst. All
four had thousands of pieces of a few lengths, which few houses have.

### For the owner to decide
1. **A file that's cut short is planned with no warning.** If `piece 8 980 190` is cut off after
   `19`, with no newline, you buy for 19 pieces and for none of the later lines, and that's called
   cheapest. And `barcut job --after 1 > job` loses the job: the shell empties it, and barcut writes
   `kerf 3` and exits with 0. That follows from item 5 above, that an empty job succeeds.
2. **The default budget isn't enough for 300 lengths if they're short.** README.md says that it's
   enough for "about 300". With pieces under 3500 mm, it ran out in 46 of 124 jobs that had 230 or
   more lengths, and in one that had 180. The job below has 250. It keeps its greedy plan of 814.20,
   and needs 512,944 steps to get to 806.18. The verdict does advise a larger budget.

       awk 'BEGIN { print "bar 12 9000 10.13\nbar 12 12000 13.61\nbar 12 14000 14.98"
         for (i = 1; i <= 250; i++) print "piece 12", 200 + i * 37 % 701, 1 + i % 10 }' | barcut

3. **A plan that isn't proved cheapest can have waste that you'd see at a glance.** One of those
   jobs buys a 14000 mm bar for 16.11 and leaves 5416 mm of it, when a 12000 mm bar is on sale for
   13.06. Only 2 of the 26,000 had a bar that could be swapped like that.
4. **A short job can take gigabytes, if the budget is large.** The bug's job takes 770 MB, and 16 of
   the 95 that I ran at 1,000,000 took over 1000 MB. One of only three piece lines took 2400 MB. Its
   lines are `kerf 5`, 12 mm bars of 14000 at 15.82 and 12000 at 13.32, and 57,635 pieces of 2490,
   90,301 of 4540 and 17,132 of 2300. README.md says that a budget doesn't limit memory, but its only
   figure is 50 MB of notes for a million steps.
5. **An impossible job can use its whole budget before it says so.** Add `bar 20 6000 18`,
   `offcut 20 9000` and `piece 20 7000 2` to the bug's job. It's refused at once with a budget of
   1,000, but takes 6 seconds and 600 MB to give the same message with 1,000,000.
6. **Ruling a bar out with a huge price can spoil the plan.** Adding a bar at 1,000,000,000, which
   no plan buys, made 41 of 80 jobs dearer, by up to 3%. At 99,999 it made 3 of them dearer, and at
   9,999 none. Those plans weren't called cheapest. Leaving the line out is safe.
