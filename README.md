# Goblin Candy Swap Village

Will a village of goblins learn to share its candy? This command lets a class find out. Students
write personalities that say when to share or cheat, and the goblins play each other. The successful
ones are copied, and a chart shows trust rising or collapsing over the generations.

Build it in this folder, and run a village of the starter goblins:

    stet build -o tmp/goblins
    tmp/goblins run

```text
200 goblins, 100 rounds a match, 5% accidents, 3% turnover, seed 1
Personalities: the starters

Trust (how many of the moves were shares)
      100% │                                                  │
           │                                                  │
       80% │                                                  │
           │          ▁▃▅▅▂                 ▁▃▂               │
       60% │        ▂▆██████▆▂            ▃▆████▆▂           ▃│
           │       ▅██████████▅▁        ▂▇████████▆▁       ▂▆█│
       40% │█▃   ▃██████████████▅▃   ▁▃▆████████████▅▂   ▂▅███│
           │██▇▆███████████████████▆▇██████████████████▆██████│
       20% │██████████████████████████████████████████████████│
           │██████████████████████████████████████████████████│
        0% └──────────────────────────────────────────────────┘
Generation  1                                              100

Personalities (how many goblins had each)
     Sunny │▁▁                                                │  23 →   0
   Grabber │▁▁▁▁▁▁▁▁                                          │  23 →   0
   Copycat │▁▁▁▁▁▁▁▁▁▁▁▁▁▁▁▁▁▁▁▁▁▁▁▁▁▁▁▁▁▁▁▁▁▁▁▁▁▁▁▁▁▁▁▁▁▁▁▁▁▁│  22 →  22
  Patience │▁▁▁▁▂▂▂▃▃▄▄▄▄▃▃▂▂▁▁▁▁▁▁▁▁▁▁▂▂▃▃▃▃▃▃▃▂▂▁▁▁▁▁▁▁▁▂▂▃▃│  22 →  75
    Grudge │▁▁▁▁▁▁▁▁▁▁                                        │  22 →   0
  Switcher │▁▁▁▁▁▁▁▁▁▁▁▁▁▁▁▁▁▁▁▁▁▁▁▁▁▁▁▁                      │  22 →   0
     Sneak │▁▁▁▁▁▁▁▁▁▁▁                                       │  22 →   0
      Wary │▁▁▁▂▂▂▂▂▂▂▂▁▁▁▁▁▁▁▂▂▃▃▃▄▄▄▄▄▄▃▃▂▂▁▁▁▁▁▂▂▃▃▄▄▄▄▄▃▃▃│  22 →  60
 Trickster │▁▁▁▁▁▁▁▁▁▁▁▁▂▂▃▃▄▄▄▄▄▃▃▂▂▁▁▁▁▁▁▂▂▂▃▃▄▄▄▄▄▄▃▃▂▂▁▁▁▂│  22 →  43

Trust began at 42.4% and ended at 53.9%.
It was lowest in generation 7 (27.2%), and highest in generation 26 (67.2%).
```

Trust is the percentage of the moves made that were shares, accidents included. With the starter
goblins it comes in waves. Ask the class what will happen if they change one thing:

    tmp/goblins run --accidents 1          # trust wins
    tmp/goblins run --accidents 20         # trust collapses
    tmp/goblins run --start Trickster=0    # who was making the waves?

`--goblins`, `--rounds`, `--generations`, `--turnover` and `--seed` change the other settings, and
`--help` describes them all.

## How the village works

- In each generation, every goblin meets every other for one match. In each round of it, both choose
  at once. If both share, each gets 3 pieces of candy. If both cheat, each gets 1. If only one
  cheats, it gets 5 and the other gets 0.
- Any move may go wrong by accident and turn into its opposite (5% of them, by default). Goblins are
  paid for what happened and remember what happened, whatever they meant.
- Then the poorest goblin copies the personality of the richest, the second poorest copies the
  second richest, and so on, for the poorest 3% (the turnover, rounded up). Ties are settled by lot,
  and nobody copies a goblin who earned the same. Candy and memories don't carry over.

## Write a goblin

    cat > tmp/mine.txt <<'END'
    goblin Peacemaker
      at first: share
      if I cheated two rounds ago and they cheated: share  # I deserved that
      if they cheated: cheat
      otherwise: share
    END
    tmp/goblins run tmp/mine.txt --with-starters

A goblin follows the first line that fits, and has to end with `otherwise`. A clue is `I` or `they`,
then `shared` or `cheated`. That's about the last round, unless you add `two rounds ago`, or `twice`
for both rounds. Join clues with `and`. A clue about a round that hasn't been played is false. An
`if` or `at first` rule that could never be used is refused, with the line to mend.
`tmp/goblins starters` prints the starter goblins, to learn from or to save and change.

`#` begins a comment. A name is one word and can't have a `#` in it, so `goblin Bot#1` is refused. To
put a comment after a name, leave a space before the `#`.

Name as many files as you like, such as one for each student. If you name any, only their goblins
play, unless you add `--with-starters`. Then the starters play too and come first, so your goblins
can't have their names. The village is shared evenly among all who play, apart from what
`--start NAME=N` asks for, which may name a starter too.

## Whose goblin won?

One run can mislead, since another seed may have another winner. `contest VILLAGES [FILES...]` takes
`run`'s options, and plays that many villages. The first has `--seed`, and each next one has the next
seed. This is what `tmp/goblins contest 3` prints:

```text
200 goblins, 100 rounds a match, 5% accidents, 3% turnover, seed 1
Personalities: the starters

3 villages of 100 generations

Seed  Trust  Winner
   1  53.9%  Patience
   2  33.1%  Wary
   3  39.7%  Wary

Trust ended high in 0, mixed in 1 and low in 2.

Place  Personality  Points  Wins  Survived  Began  Ended  Lasted
    1  Wary             46     2         3     22  60-88     100
    2  Trickster        40     0         3     22  43-73     100
    3  Patience         38     1         3     22  17-75     100
    4  Copycat          32     0         3     22     22     100
    5  Switcher         24     0         0     22      0   50-55
    6  Sneak            18     0         0     22      0      21
    7  Grudge           12     0         0     22      0      20
    8  Grabber           6     0         0     23      0      15
    9  Sunny             0     0         0     23      0       4

Some began with an extra goblin. For an even start, use --goblins 207.
```

- In a village, a personality finishes ahead of another if it has more goblins in the last
  generation. If both have none, the one that was alive later is ahead. Otherwise they tie. The
  winners are those that nobody finished ahead of. One that starts with no goblins takes no part.
- It gets 2 points for each that it finished ahead of, and 1 for each other that it tied with. Equal
  points share a place.
- Wins counts the villages that it won, alone or jointly, and Survived those whose last generation
  had it. Began and Ended are its goblins in the first and the last generation, and Lasted is the last
  generation in which it had any. `60-88` is the least and the most over the villages.
- Trust is the last generation's. High is 60.0% or more, and low is under 40.0%.

A contest takes as long as a run for each village, and prints nothing until the end. Until then it
keeps about 1 KB of memory for each village of a class's goblins, so a million villages need about
1 GB.

To look into one village, give any other command the same files and options, with that row's seed:

    tmp/goblins run --seed 2        # the chart of the village in which trust fell to 33.1%
    tmp/goblins history --seed 2    # its numbers, which the league was worked out from

## Check the candy

Give these the same files, in the same order, and the same options as the run that you're checking.

    tmp/goblins history             # each generation's numbers
    tmp/goblins standings 26        # generation 26: each goblin's candy, and who copies whom
    tmp/goblins matches 26 60       # goblin 60's matches, which add up to its candy
    tmp/goblins replay 26 60 190    # one match: each round's rules, accidents and candy
    tmp/goblins run --plain         # the same history, played one match at a time

`run`, `standings`, `matches` and `replay` begin with a heading that says which village it is, and
`contest` with one that says which is its first. If your check's heading isn't your run's, you've
changed or left out a file or an option. For instance,
`tmp/goblins run tmp/mine.txt --with-starters --seed 7 --start sunny=0` begins:

```text
200 goblins, 100 rounds a match, 5% accidents, 3% turnover, seed 7
Personalities: the starters, tmp/mine.txt; starting with Sunny=0
```

The heading names the files, and not what's in them, so it can't show an edit. If you change a
goblin after a run, a check is of another village, and still passes under the same heading. So after
any edit, run again before you check.

A file's name is put in double quotes if it has a comma, as in `"ann, bo.txt"`. NOTES.md has the
other names that are quoted, and the odd ones that can still mislead.

`history` has no heading, so that you can paste it into a spreadsheet. Only spaces part its columns,
so you may have to tell the spreadsheet to split them.

## Speed

src/fast.stet plays 512 matches at once, one in each bit of a vector, on all cores. A lesson (200
goblins, 100 rounds, 100 generations) is 199 million rounds, which take about 11 s with `--plain`.
`bench/lessons.sh tmp/goblins` times the starters and 30 students' goblins. On four cores of an AMD
EPYC:

| Load                         | AVX-512 | Only AVX2 | Memory |
|------------------------------|---------|-----------|--------|
| 300 lessons, one at a time   | 2.1 s   | 4.2 s     | 2.7 MB |
| A lesson with 3,000 goblins  | 0.6 s   | 1.7 s     | 3.3 MB |

Two thirds of the playing is rolling the accidents, in src/dice.stet. The compiler decides which
functions get a version for AVX-512, and a small edit can change its mind. So after any edit, see
that `stet build -v` still lists `Dice.roll`, `play_stretch` and `Part.play`.

## What's proved, and what's only tested

A proof covers every input, within the limits at the end of this page, while a test only tries some.
`stet prove --thorough` checks the proofs, and `stet test --thorough --scripts` runs the tests.

src/rulebook.stet says what a tournament comes to: every pair meets once, each goblin chooses from
the moves made in the last two rounds, an accident turns a move into its opposite, and a goblin's
candy is the sum of its payoffs. Read that first, since the main proofs are about it.

### My goblin does what I wrote

It's proved that a goblin means to make the move of its first rule that fits, or else its
`otherwise`. Each clue means what "Write a goblin" says, and no other words are taken for a clue. An
`if` or `at first` rule is refused as useless exactly when it could never decide a move.

Cutting a file into goblins, rules and clues is only tested. So are reading and matching names, and
naming the line of a mistake.

### The candy is counted right

It's proved that the vector version and the plain one both give exactly the rulebook's candy and
count of shares, in every generation, for any personalities, size and number of cores. It's also
proved that cheating pays more in any one round, but that nothing earns a pair as much as sharing.

It's only tested that the payoffs are 3, 1, 5 and 0, that accidents are fair, that a percentage
becomes the right chance, and that each seed and generation has its own accidents. The tests compare
whole histories with a separate model of the village, which has its own payoffs but borrows the
program's accidents and lots.

### A run can be repeated and checked

It's proved that the same personalities, settings and seed give the same history, with or without
`--plain`, and that `--plain` never plays with vectors. The code that plays a history can't reach a
clock, a file or any randomness but the seed's. When you check a generation, it's the one in that
history. A replay has the moves and accidents of the match that was counted, from either side. A
goblin's replayed matches, one with each other goblin, add up to its candy.

Reading the command line is only tested, and so is handing the right `--start`, generation and
goblins to the proved parts. A test also pins one lesson's history by a checksum.

### The village starts as I asked, and only success spreads

It's proved that the first generation has `--goblins` goblins. Each `--start` is met, and the other
personalities share the rest evenly, with at least one each. Sharing them out only fails if that
can't be done, or if `--start` names an unknown personality, or the same one twice. With no files,
the personalities are just the starters. With `--with-starters`, they begin with those same starters,
in the same order.

It's also proved that the ranking lists each goblin once, from richest to poorest. Within the
turnover, each of the poorest copies the goblin as far from the top, if that one earned more. Nobody
else copies anyone, and the village keeps its size.

It's only tested that the lots are fair, that the starters who play are the ones that `starters`
prints, and that the files' goblins follow them in the order written and can't have their names. The
tests compare `--with-starters` with saving the starters to a file and naming that first.

### A contest is fair

It's proved that a contest has one village for each seed in turn, and that the seeds run out exactly
when the last would pass 18446744073709551615. Just the personalities that start with goblins take
part. Each village's last generation, and how each personality ended and how long it lasted, are
those of that seed's own history, with or without `--plain`. Its winners and points are as "Whose
goblin won?" says, and every pair of personalities shares exactly 2 points there.

It's also proved that the league lists each personality once, with its total points. The most come
first, and equals come in the order written. A personality's place is one more than the number that
have more points. If it never finishes behind another, it's never placed below that one.

The league's Wins, Survived, Ended and Lasted are only tested. So are the count of how trust ended,
the advice for an even start, and handing a contest its seeds and generations. The tests compare a
contest with what a class would work out from each seed's `history`.

### I can believe what's printed

It's proved that the figure for a generation's trust is its shares over its moves, as a percentage
that's rounded to one decimal, with a half going up. It's 0.0% or 100.0% only if that's exact, so
99.99% is 99.9%. It's also proved that the program only chooses exit code 0 after a write to its
output has succeeded, and chooses 3 exactly when such a write has failed, even for the help.

All the rest of what's printed is only tested: the heading, the chart, the tables, the replays, and
putting each generation's trust in its place. It's also only tested that the write is given the whole
answer, and notices a full disk or a closed output.

### Where the proofs stop

- They cover runs that finish. Some indexes, sums and sizes are checked at run time, where a failure
  would stop the program. That none does is only tested, and so is that good files and options are
  accepted.
- The rulebook uses the program's own payoff table, and its own way of making random numbers from
  the seed and the generation. A slip there would change both, and no proof would notice.
- They trust Stet's compiler and libraries, and that parallel work has a plain loop's result. So
  test/run.sh and slow/lesson.sh also compare the built program with `--plain`.
