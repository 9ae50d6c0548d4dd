# Shelves in the Kiln

A firing costs the same whether the kiln is full or half empty. This command plans how to load a
small round kiln. You give it your kiln, with the shelves and posts that you own, and a list of the
pots that are ready. It chooses the temperature, the posts and each pot's place, with promised pots
first, and draws every shelf. It also shows what's left for next time, beside what an older Python
module would have left by loading the tallest pots first.

## Planning one firing
To build it you need Stet, Python 3.11 or later, and a C compiler. Run these in this folder:

    stet build -o out/shelves
    out/shelves examples/kiln.json examples/pots.csv

After about two seconds it prints a page that begins like this:

```text
Fire at cone 6: 29 pots on 4 shelves.

Shelf 1 is the lowest. Each is drawn from above, with the back at the top.
Solid circles are posts, * marks a promised pot, and lengths are in mm.

The posts' centers, from the middle of each shelf but the top one:
0 right, 182 back; 157 left, 91 front; 157 right, 91 front.

Shelf 1: 100 mm posts
                 ⣀⡠⠤⠒⠒⠚⢉⣿⣿⣿⣿⡉⠓⠒⠒⠤⢄⣀
             ⣀⡤⠒⠛⠉⠓⠒⠦⣄ ⠘⣿⣿⣿⣿⠃⢀⣀⡠⠤⠤⠤⣍⣒⠤⣀
          ⢀⢴⡿⠁       ⠈⢳⡀⠈⠉⠉⣡⠖⠉      ⠈⠙⠪⣝⠦⡀
        ⢠⠖⠁⡼           ⢳ ⢠⠞⠁           ⠈⢣⡈⠲⡄
      ⢀⡔⠁  ⡇     5     ⢸⢀⡏               ⢣ ⠈⢢⡀
     ⢠⠏    ⠹⡀         ⢀⡞⢸        6       ⢸   ⠹⡄
    ⢠⠃      ⠙⢦⡀     ⢀⣠⠎ ⢸⡀               ⢸    ⠘⡄
   ⢠⠃ ⣀⡤⠴⠒⠒⠒⠒⠦⢍⡓⠒⠒⠒⠚⠉    ⢧              ⢀⡞     ⠘⡄
   ⡎⣠⠞⠁        ⠈⠳⣄       ⠈⢧⡀           ⣠⠞       ⢱
  ⢸⡞⠁            ⠈⢦        ⠙⠢⣄⡀     ⣀⡤⠞⠁⣀⡤⠤⠤⠤⢤⣀  ⡇
  ⡾               ⠈⡇      ⣀⣠⠤⠤⠬⣍⡉⠉⠉⠉⠁ ⣰⠊⠁     ⠈⠓⣄⢳
  ⡇       6        ⣳    ⣠⠞⠁     ⠈⠳⣄  ⡼⠁         ⠈⣿
  ⣧                ⡇   ⣸⠁         ⠘⡆ ⡇     5     ⢸
  ⢿⣆              ⡼⠁   ⡇     5     ⢸ ⢧           ⡾
  ⢸⠈⠣⡀          ⣠⠞⠁    ⢧           ⡞ ⠈⢧⡀       ⢀⡜⡇
   ⢇ ⠈⠓⠤⣄⣀⣀⣀⣀⡠⠴⠚⠁      ⠈⢦⡀       ⢀⡼⠁   ⠉⠲⠤⢤⣀⡤⠤⠚⠁⡸
   ⠘⡄⣠⣶⣶⣦⡀  ⡠⠖⠊⠉⠉⠉⠒⠦⣀    ⠙⠲⠤⣀⣀⣠⠤⠖⠋        ⢀⣴⣶⣶⣄⢠⠃
    ⠘⣿⣿⣿⣿⡇⢠⠎        ⠈⢧    ⣀⠤⠖⠒⠲⠤⣄⡀        ⢸⣿⣿⣿⣿⠃
     ⠘⣟⠛⠛⠁⡏          ⠈⡇ ⣰⠋⠁      ⠙⢦⡀      ⠈⠛⠛⣻⠃
      ⠈⠣⡀ ⡇     5     ⡇⢰⠃          ⢳       ⢀⠜⠁
        ⠘⠦⣳⡀         ⣰⠃⣏     5     ⢸     ⢀⠴⠃
          ⠈⠳⣤⡀     ⣠⠴⠃ ⢸⡀          ⡼  ⢀⣠⠖⠁
             ⠉⠛⠶⣒⠚⠉⠁    ⠳⣄       ⢀⡼⣁⠤⠒⠉
                 ⠉⠑⠒⠤⠤⢤⣀⣀⣈⣙⣲⣤⡤⠤⠴⠚⠋⠉
No.  Pot          Wide  Tall  From the middle
  5  Mug           105    88  147 right, 11 front
  5  Mug           105    88  82 left, 122 front
  5  Mug           105    88  71 left, 129 back
  5  Mug           105    88  29 right, 29 front
  5  Mug           105    88  31 right, 144 front
  6  Cereal bowl   145    70  127 left, 6 back
  6  Cereal bowl   145    70  62 right, 102 back
```

Three more shelves follow, and the page ends by comparing the two plans. The whole of it is in
[examples/page.txt](examples/page.txt).

```text
                       New plan  Old plan
Pots fired                   29        29
Pots waiting                  9         9
Promised pots waiting         0         1
Space filled                37%       30%
Shelves                       4         4
Posts                         9         9

Left for next time
No.  Pot                       Why                 New plan  Old plan
  2  Wedding plate (promised)  no room                    0         1
  3  Bud vase                  no room                    2         0
  6  Cereal bowl               no room                    0         5
  8  Spoon rest                no room                    4         0
 10  Platter                   wider than a shelf         1         1
 11  Planter                   fires at cone 04           2         2
```

The best load is the one with the most pots of the earliest date, then of the next date, and so on,
and then the most `yes` pots. After that it's the one that fills the most space, and then the one
with the most pots. No pot is left out of a load if one more shelf, slid under the others on posts
that are free, would hold it.

If you move the program, keep the folder out/shelves.foreign beside it, since that has its Python.
To make a build to ship, use `stet release -o out/shelves`, which also proves and tests it.

## The two files
Every length in them is a whole number of millimetres, up to 10,000.

**The kiln** is JSON, as in [examples/kiln.json](examples/kiln.json).

| Field | Meaning |
|-|-|
| `height` | from the underside of the bottom shelf to the lid |
| `shelf_diameter`, `shelf_thickness` | the size of every shelf |
| `shelves` | how many you own, counting the bottom one |
| `gap` | the least space between a pot and another pot, a post, the shelf above or the lid |
| `post_diameter` | a post's width, or a square post's diagonal |
| `posts` | how many single posts you own of each height |

Each shelf but the top one carries three posts of one height, at its edge: back, front left and
front right. The plan gives their places, and the gap is measured from those.

**The pots** are CSV, as in [examples/pots.csv](examples/pots.csv). All six columns have to be
there. The separator is the first of comma, semicolon, tab and bar that gives the heading all six.

| Column | Meaning |
|-|-|
| `name` | what to call it |
| `diameter`, `height` | at its widest and tallest, with any handle, spout or lid |
| `temperature` | any label, such as `cone 6` or `1240`. Pots share a load only if theirs match |
| `promised` | the last day to fire it, as in `2027-02-14`, or `yes`, `no` or empty |
| `count` | how many are alike, up to 1,000 a row. Empty means one |

A cell in quotation marks may have several lines. But two ditto marks (`"`) would make one cell of
the rows between them, so a row is refused if two of its lines each have enough separators to be a
whole row, as many as the heading has. That's all that it goes by: a real note with such a line is
refused too, and a row that's typed with too few separators can still be taken for part of a note.

## Options
You can add these to the command above.

**`--temperature LABEL`**, or `-t`, fires at that temperature, as in `--temperature "cone 04"`.
Without it, the program fires whichever temperature makes the best load. A tie goes to the first in
the list.

**`--rest FILE`** also writes the waiting pots as next time's list. That has your own heading and
rows, with lower counts, and without finished or blank rows. FILE has to be new. It's saved just
before the page is printed, and removed if printing fails, so only a run that's killed just then
leaves it behind.

**`--from DATE`** prints a schedule instead of the page. Firings start that day, and go on until no
pot that's left fits. `--every DAYS` says how far apart they are, from 1 to 365, and is 7 if you
leave it out. `--firings N` is the most that there can be, from 1 to 100, and is 20 if you leave it
out. Each firing is the load that you'd get by using `--rest` after every earlier one, which is also
how to see its shelves. A pot that's fired after its date reads `Urn (due 2027-02-14, 3 days late)`.
With `--from 2027-02-01`, the example ends like this:

```text
Firing 3 on 2027-02-15, at cone 6: 3% full.
No.  Pot         Count
  3  Bud vase        2
  8  Spoon rest      4

                       New plan  Old plan
Firings                       3         3
Pots fired                   37        37
Pots fired late               0         0
Pots waiting                  1         1
Promised pots waiting         0         0

Left for next time
No.  Pot      Why                 New plan  Old plan
 10  Platter  wider than a shelf         1         1
```

The old plan works through its own leftovers, so its totals can be better, though no load of the new
plan is worse than the old module's for the same pots.

**`--min-fill PERCENT`**, from 1 to 100, holds back any load whose "Space filled", as printed, is
under that, even one with promised pots. The old plan has the same minimum. A temperature's load is
then its best one that's big enough. Promised pots are left out if that's the way to reach the
minimum, and those that fit still go in. The temperature is passed over for another only if no such
load is found, even with every promise ignored.

If every load is too small, a schedule ends, and a page has no shelves and begins
`Don't fire yet: no load fills 20% of the kiln.` That isn't an error. The pots wait, and are in the
rest list. With `--min-fill 20`, the schedule above ends after its first firing.

## Exit codes
| Code | Meaning |
|-|-|
| 0 | The page or the schedule was printed, even if it fires nothing. |
| 1 | The old module reported an error, or objected to the new plan. |
| 2 | A file or an option has a mistake, the `--rest` file exists, or shelves.foreign is missing. |
| 3 | The output or the rest list couldn't be written. |
| 101 | The old module's Python process was killed while it was working, or the program met a bug of its own. |

## Limits
**Time.** Each temperature takes a search of its own, and so does each different date. If pots with
dates don't all go in, they may be tried again as if they were all `yes`. A minimum that no load
reaches costs another search for each date. These times were measured on a small four-core machine,
and varied by about a quarter from run to run. They're for the example's kiln unless the row says
not.

| What's planned | Time |
|-|-|
| The example | 2 seconds |
| 100 ordinary pots with no promises | 3 seconds |
| The same pots with 28 different dates | 25 seconds |
| The same pots and dates, with a `--min-fill 70` that no load reaches | 50 seconds |
| A schedule for 60 pots, with ten dates and two temperatures | 15 seconds |
| A million ordinary pots | 11 seconds |
| 5,000 beads from 3 to 7 mm wide | 12 seconds |
| 5,000 beads 4 mm wide, with a gap of 2 mm, so that thousands share a shelf | 100 seconds |

**Very many shelves.** The program isn't practical for 100,000 pots in a kiln with practically
unlimited shelves and posts. One such list took from four to six minutes, and with `--min-fill 50`
it hadn't finished when we stopped it after more than nine. With only three shelves, that run took
four seconds.

**A better load may exist,** even one with more promised pots, so "no room" means that the search
found none. After a dated pot has found no room, or it took ignoring the dates to find some, the
search spends a twentieth as long on each less urgent group.

**Very rarely, dates cost a pot its place.** The pots are tried as if they were all `yes` date by
date, and those tries stop once one has left a pot out, so that a list with many dates doesn't take
longer still. If the search misses a load for the earlier dates' pots, then pots can wait that would
all have gone in as `yes`. In trials of a prototype, that happened to one of 597 full loads, which
had 16 dates.

## What's proved, checked and tested
Stet's compiler proves the claims that are written in the code, for every input. `stet prove` does
that, and `stet test --scripts` runs the tests.

### Checked on every run
No plan is printed, by itself or in a schedule, unless it passes a check, which is proved to accept
exactly the plans in which:
- every pot is wholly on its shelf, and keeps the gap from the other pots, the posts, and the shelf
  above or the lid
- every pot that's placed has the load's temperature
- the posts and shelves are ones that you own, and the lid closes.

The new plan also has to pass the old module's clearance check.

### Proved
The proofs begin once the files have been read, and end where the load is turned into text. They say
what's true of any plan that's printed. That a run ends with a plan is only tested.
- In a load, every pot is either on one shelf, once, or waiting. The pots, places and heights that
  the report is given for a shelf are the checked plan's.
- With a gap above zero, circles that keep it share no point, and no pot comes within the gap of the
  lid, whichever shelf it's on.
- The three posts are on the shelf, within 2 mm of its edge, and evenly spaced apart from
  rounding. They don't overlap, and on any shelf wider than 4 mm they surround its middle.
- Each new load is no worse than the old module's plan for the same pots and temperature: by
  promised pots date by date, then volume, then the number of pots. An old plan that breaks a rule
  or is under `--min-fill` doesn't count. A schedule's totals may still be worse than the old one's.
- Neither plan fires a load under `--min-fill`, by itself or in a schedule. The percentage is the
  pots' share of the kiln, with a half rounded up.
- Without `--temperature`, a load is planned for every temperature in the list, and the best one
  that's big enough is fired.
- Adding less urgent pots to the list never makes the load worse for the more urgent ones, counted
  date by date and then `yes`. It may change which of them go in. This assumes that the old module
  gives the same plan when it's asked twice. With `--min-fill`, urgent pots that are too small a
  load by themselves aren't protected: less urgent pots may be fired while they wait.
- In both schedules, every pot is fired once or left once. Each firing is planned from what the one
  before it left, and keeps to `--temperature`, and there are no more than `--firings`. The new
  plan's are planned just as a single firing is.
- When a run succeeds, its page or schedule is printed whole, with nothing else.
- The only file that's written is a new one, which is made from the list and the pots that the
  printed load leaves. A run that finds the name taken removes nothing.
- A pot that's too wide or too tall is in no valid load, and any other would fit by itself.

### Only tested
- The page says what the load is. The tests follow the page as a potter would, and expect to build
  the very load that passed the check. They also compare the drawings dot by dot, and both plans'
  totals and waiting pots.
- The rest list's text has just the waiting pots and keeps every other cell, so it can be read back
  and gets the schedule's next firing. A failed run leaves no file.
- A schedule goes on while a pot fits and a load is big enough, and the printed days, counts and
  lateness are the schedule's.
- The old schedule is made of the old module's plans, each at its best temperature.
- If the load that you'd get without `--min-fill` is big enough, you still get it, or a better one.
- "Don't fire yet" and "load too small" are printed when they should be, and nothing is held back if
  the same pots get a big enough load with no promises.
- No pot waits that one more shelf would hold.
- The search's plans pass the check, and its best one is used. It's compared with trying every stack
  on small cases, with and without a minimum, and has to find tall stacks that are known to fit.
- Pots that all go in as `yes` all go in with dates too, apart from the rare miss under Limits.
- The files and the options are read correctly, including which labels count as one temperature, and
  ditto marks swallow no whole row.
- A tie between temperatures goes to the first.
- None of the Python is proved. The original module wasn't supplied, so legacy/kiln_loader.py is
  written from its description. To use the original, call it from src/old_module.py. The program
  assumes that it pays no heed to promises.

## The code
[NOTES.md](NOTES.md) has the rules that a change has to keep. The modules are in src/, and a run
goes through them in this order:

1. main.stet is the command. kiln.stet and pot_list.stet read the two files, and pots.stet says what
   a pot is and how urgent.
2. firing.stet tries each temperature, and has the old module check each load. For `--from`,
   schedule.stet repeats that.
3. stage.stet plans one temperature's load, from the most urgent pots to the least. `Stage.outcome`
   there lists the loads that it tries, and renumber.stet carries a load from one stage to the next.
4. improve.stet makes each of those loads with search.stet, which edits a draft (draft.stet) with
   places from packing.stet. score.stet says which of two loads is better.
5. load.stet has the check. A `Load` is a plan that has passed it for a `Batch` (batch.stet), which
   is a kiln, a list of pots and a temperature.
6. report.stet and sketch.stet print the page, timetable.stet prints a schedule, and rest.stet makes
   the rest list.

Each module's tests are beside it, and samples.tests has the kilns and pots that they share. The
scripts in test/ run the built program.
