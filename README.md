# Shelves in the Kiln

Chooses post heights and pot positions together for a small round kiln, with the most urgent pieces
first. It draws each shelf, or schedules every firing, and compares what it leaves for next time with
what the old Python module's tallest-first loading leaves.

## Running it
Building needs Python 3.11 or later, and a C compiler. Keep out/shelves.foreign beside the program.

    stet release -o out/shelves
    out/shelves examples/kiln.json examples/pots.csv
    out/shelves examples/kiln.json examples/pots.csv --temperature "cone 04"
    out/shelves examples/kiln.json examples/pots.csv --rest next.csv
    out/shelves examples/kiln.json examples/pots.csv --min-fill 20
    out/shelves examples/kiln.json examples/pots.csv --from 2027-02-01

Without `--temperature`, it fires whichever makes the best load, and takes a second or two for each.
Thousands of beads to a shelf take far longer: 5,000 can take from 20 seconds to two minutes.
Each different date adds up to a second or so, and a few seconds in a list of thousands. If pots with
dates don't all go in, they're also tried as if they were all `yes`, which can double the time.

The best load has the most pots of the earliest date, then of the next, and so on, then the most
`yes` pots, then fills the most space, and then has the most pots. No pot is left out of a load if one more shelf, slid under
the others on posts that are free, would hold it. The first example prints where the posts stand, four
shelves like this one, and then the comparison:

```text
Shelf 1: 100 mm posts
                 ⣀⡠⠤⠒⠒⠚⢉⣿⣿⣿⣿⡉⠓⠒⠒⠤⢄⣀
             ⣀⡤⠒⠛⠉⠓⠒⠦⣄ ⠘⣿⣿⣿⣿⠃⢀⣀⡠⠤⠤⠤⣍⣒⠤⣀
          ⢀⢴⡿⠁       ⠈⢳⡀⠈⠉⠉⣡⠖⠉      ⠈⠙⠪⣝⠦⡀
        ⢠⠖⠁⡼           ⢳ ⢠⠞⠁           ⠈⢣⡈⠲⡄
      ⢀⡔⠁  ⡇     5     ⢸⢀⡏               ⢣ ⠈⢢⡀
     ⢠⠏    ⠹⡀         ⢀⡞⢸        6       ⢸   ⠹⡄
    ⢠⠃      ⠙⢦⡀     ⢀⣠⠎ ⢸⡀               ⢸    ⠘⡄
   ⢠⠃ ⣀⡤⠴⠒⠒⠒⠒⠦⢍⡓⠒⠒⠒⠚⠉    ⢧              ⢀⡞     ⠘⡄
   ⡎⣠⠞⠁        ⠈⠳⣄       ⠈⢧⡀           ⣠⠞       ⢱
  ⢸⡞⠁            ⠈⢦        ⠙⠢⣄⡀     ⣀⡤⠞⠁⣀⡤⠤⠤⠤⢤⣀  ⡇
  ⡾               ⠈⡇      ⣀⣠⠤⠤⠬⣍⡉⠉⠉⠉⠁ ⣰⠊⠁     ⠈⠓⣄⢳
  ⡇       6        ⣳    ⣠⠞⠁     ⠈⠳⣄  ⡼⠁         ⠈⣿
  ⣧                ⡇   ⣸⠁         ⠘⡆ ⡇     5     ⢸
  ⢿⣆              ⡼⠁   ⡇     5     ⢸ ⢧           ⡾
  ⢸⠈⠣⡀          ⣠⠞⠁    ⢧           ⡞ ⠈⢧⡀       ⢀⡜⡇
   ⢇ ⠈⠓⠤⣄⣀⣀⣀⣀⡠⠴⠚⠁      ⠈⢦⡀       ⢀⡼⠁   ⠉⠲⠤⢤⣀⡤⠤⠚⠁⡸
   ⠘⡄⣠⣶⣶⣦⡀  ⡠⠖⠊⠉⠉⠉⠒⠦⣀    ⠙⠲⠤⣀⣀⣠⠤⠖⠋        ⢀⣴⣶⣶⣄⢠⠃
    ⠘⣿⣿⣿⣿⡇⢠⠎        ⠈⢧    ⣀⠤⠖⠒⠲⠤⣄⡀        ⢸⣿⣿⣿⣿⠃
     ⠘⣟⠛⠛⠁⡏          ⠈⡇ ⣰⠋⠁      ⠙⢦⡀      ⠈⠛⠛⣻⠃
      ⠈⠣⡀ ⡇     5     ⡇⢰⠃          ⢳       ⢀⠜⠁
        ⠘⠦⣳⡀         ⣰⠃⣏     5     ⢸     ⢀⠴⠃
          ⠈⠳⣤⡀     ⣠⠴⠃ ⢸⡀          ⡼  ⢀⣠⠖⠁
             ⠉⠛⠶⣒⠚⠉⠁    ⠳⣄       ⢀⡼⣁⠤⠒⠉
                 ⠉⠑⠒⠤⠤⢤⣀⣀⣈⣙⣲⣤⡤⠤⠴⠚⠋⠉
No.  Pot          Wide  Tall  From the middle
  5  Mug           105    88  147 right, 11 front
  5  Mug           105    88  82 left, 122 front
  5  Mug           105    88  71 left, 129 back
  5  Mug           105    88  29 right, 29 front
  5  Mug           105    88  31 right, 144 front
  6  Cereal bowl   145    70  127 left, 6 back
  6  Cereal bowl   145    70  62 right, 102 back

                       New plan  Old plan
Pots fired                   29        29
Pots waiting                  9         9
Promised pots waiting         0         1
Space filled                37%       30%
Shelves                       4         4
Posts                         9         9

Left for next time
No.  Pot                       Why                 New plan  Old plan
  2  Wedding plate (promised)  no room                    0         1
  3  Bud vase                  no room                    2         0
  6  Cereal bowl               no room                    0         5
  8  Spoon rest                no room                    4         0
 10  Platter                   wider than a shelf         1         1
 11  Planter                   fires at cone 04           2         2
```

**`--rest FILE`** also writes the waiting pots as next time's list: your own heading and rows, with
lower counts, and without finished or blank rows. FILE has to be new. It's saved just before the page
is printed, and removed if printing fails, so only a run that's killed just then leaves it behind.

**`--from DATE`** prints a schedule instead of the page. Firings start that day, `--every DAYS` apart
(1 to 365, or 7), until no pot that's left fits or there have been `--firings N` (1 to 100, or 20).
Each is the load that you'd get by using `--rest` after every firing, which is also how to see its
shelves. A pot that's fired after its date reads `Urn (due 2027-02-14, 3 days late)`. Sixty ordinary
pots with ten dates and two temperatures take about ten seconds. The last example ends:

```text
Firing 3 on 2027-02-15, at cone 6: 3% full.
No.  Pot         Count
  3  Bud vase        2
  8  Spoon rest      4

                       New plan  Old plan
Firings                       3         3
Pots fired                   37        37
Pots fired late               0         0
Pots waiting                  1         1
Promised pots waiting         0         0

Left for next time
No.  Pot      Why                 New plan  Old plan
 10  Platter  wider than a shelf         1         1
```

The old plan works through its own leftovers, so its totals can be better, though no load of the new
plan is worse than the old module's for the same pots.

**`--min-fill PERCENT`** (1 to 100) holds back any load whose "Space filled", as printed, is under
that, even one with promised pots, and fires the best of the other temperatures. The old plan has the
same minimum. If every load is too small, a schedule ends, and the page has no shelves and begins
`Don't fire yet: no load fills 20% of the kiln.` That isn't an error. The pots wait, and are in the
rest list. With a minimum of 20, the schedule above ends after its first firing.

A temperature's load is its best one that's big enough. Promised pots are left out if that's the way
to reach the minimum, and those that fit still go in. The temperature is passed over only if no such
load is found, even with every promise ignored. Finding that out can take another second for each date.

It exits with 2 for a mistake in the input or a `--rest` file that exists, 1 if the old module fails
or objects to the plan, and 3 if the output or the rest list can't be written.

## The two files
Lengths are whole millimetres, up to 10,000.

**The kiln** is JSON, as in [examples/kiln.json](examples/kiln.json).

| Field | Meaning |
|-|-|
| `height` | from the underside of the bottom shelf to the lid |
| `shelf_diameter`, `shelf_thickness` | the size of every shelf |
| `shelves` | how many you own, counting the bottom one |
| `gap` | the least space between a pot and another pot, a post, the shelf above or the lid |
| `post_diameter` | a post's width, or a square post's diagonal |
| `posts` | how many single posts you own of each height |

Each shelf but the top one carries three posts of one height, at its edge: back, front left and front
right. The plan gives their places, and the gap is measured from those.

**The pots** are CSV, as in [examples/pots.csv](examples/pots.csv). All six columns have to be there.
The separator is the first of comma, semicolon, tab and bar that gives the heading all six.

| Column | Meaning |
|-|-|
| `name` | what to call it |
| `diameter`, `height` | at its widest and tallest, with any handle, spout or lid |
| `temperature` | any label, such as `cone 6` or `1240`. Pots share a load only if theirs match |
| `promised` | the last day to fire it, as in `2027-02-14`, or `yes`, `no` or empty |
| `count` | how many are alike, up to 1,000 a row. Empty means one |

A cell in quotation marks may have several lines. But two ditto marks (`"`) would make one cell of
the rows between them, so a row is refused if two of its lines each have enough separators to be a
whole row, as many as the heading has. That's all that it goes by: a real note with such a line is
refused too, and a row that's typed with too few separators can still be taken for part of a note.

## What's proved, checked and tested
**Checked on every run.** No plan is printed, by itself or in a schedule, unless it passes a check,
which is proved to accept exactly the plans in which:
- every pot is wholly on its shelf, and keeps the gap from the other pots, the posts, and the shelf
  above or the lid
- every pot that's placed has the load's temperature
- the posts and shelves are ones that you own, and the lid closes.

The new plan also has to pass the old module's clearance check.

**Proved.** These begin once the files have been read, and end where the load is turned into text.
They say what's true of any plan that's printed. That a run ends with a plan is only tested.
- In a load, every pot is either on one shelf, once, or waiting. The pots, places and heights that
  the report is given for a shelf are the checked plan's.
- With a gap above zero, circles that keep it share no point, and no pot comes within the gap of the
  lid, whichever shelf it's on.
- The three posts are on the shelf, within 2 mm of its edge, and evenly spaced apart from
  rounding. They don't overlap, and on any shelf wider than 4 mm they surround its middle.
- Each new load is no worse than the old module's plan for the same pots and temperature: by promised
  pots date by date, then volume, then the number of pots. An old plan that breaks a rule or is under
  `--min-fill` doesn't count. A schedule's totals may still be worse than the old one's.
- Neither plan fires a load under `--min-fill`, by itself or in a schedule. The percentage is the
  pots' share of the kiln, with a half rounded up.
- Without `--temperature`, a load is planned for every temperature in the list, and the best one
  that's big enough is fired.
- Adding less urgent pots to the list never makes the load worse for the more urgent ones, counted
  date by date and then `yes`. It may change which of them go in. This assumes that the old module
  gives the same plan when it's asked twice. With `--min-fill`, urgent pots that are too small a load
  by themselves aren't protected: less urgent pots may be fired while they wait.
- In both schedules, every pot is fired once or left once. Each firing is planned from what the one
  before it left, and keeps to `--temperature`, and there are no more than `--firings`. The new
  plan's are planned just as a single firing is.
- When a run succeeds, its page or schedule is printed whole, with nothing else.
- The only file that's written is a new one, which is made from the list and the pots that the
  printed load leaves. A run that finds the name taken removes nothing.
- A pot that's too wide or too tall is in no valid load, and any other would fit by itself.

**Only tested.**
- That the page says what the load is. The tests follow the page as a potter would, and expect to
  build the very load that passed the check. They also compare the drawings dot by dot, and both
  plans' totals and waiting pots.
- That the rest list's text has just the waiting pots and keeps every other cell, so that it can
  be read back and gets the schedule's next firing, and that a failed run leaves no file.
- That a schedule goes on while a pot fits and a load is big enough, and that the printed days, counts
  and lateness are the schedule's.
- That the old schedule is made of the old module's plans, each at its best temperature.
- That if the load you'd get without `--min-fill` is big enough, you still get it, or a better one.
- When "Don't fire yet" and "load too small" are printed, and that nothing is held back if the same
  pots get a big enough load with no promises.
- That no pot waits that one more shelf would hold.
- The search: that its plans pass the check, that its best one is used, and how good they are. It's
  compared with trying every stack on small cases, with and without a minimum, and has to find tall
  stacks that are known to fit. A better load may exist, even one with more promised pots, so "no
  room" means that the search found none. After a dated pot has found no room, or it took ignoring the
  dates to find some, the search spends a twentieth as long on each less urgent group.
- That pots which all go in as `yes` all go in with dates too. This needs the pots up to each date to
  go in as `yes` as well, which the search very rarely misses. Trying on after a miss would cost
  a whole search for each later date, so pots then wait that would go in as `yes`.
- Reading the files and the options, including which labels count as one temperature, and that ditto
  marks swallow no whole row.
- That a tie between temperatures goes to the first.
- All of the Python. The original module wasn't supplied, so legacy/kiln_loader.py is written from
  its description. To use the original, call it from src/old_module.py. It's taken to pay no heed to
  promises.

## The code
src/load.stet has the rules. src/search.stet proposes a plan, by editing a src/draft.stet with places
from src/packing.stet. src/firing.stet sets it beside the old module's, first for the earliest date's
pots alone, and then adding each less urgent group, and holds both to the minimum. At each step it
fills any spare shelves, and may also try the pots without their dates, or without their promises.
src/report.stet and src/sketch.stet print it, and src/rest.stet writes what's left. src/schedule.stet
repeats that, and src/timetable.stet prints it.
