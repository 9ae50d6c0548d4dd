# Reviews

## 2027-01-09, of 3ba40dd
The kiln below is examples/kiln.json. A list that's shown without a heading has the usual one.

### What was tried
- 160 random kilns and lists, with and without `--min-fill`, often at the load's own percentage or one
  above it. A separate checker rebuilt each page, and checked its gaps, furniture, fill, waiting pots
  and rest list. It also compared each schedule with repeated `--rest`, and looked for a waiting pot
  that would go in as the load stands. It found nothing.
- 1,500 generated lists through `--rest` and back, with all four separators, quotes and line breaks
  in cells. Four were refused, which led to the bug below. None lost or changed a cell.
- Odd encodings, line endings, dates, numbers, labels and options, a cut file, and the same row twice.
- `--rest` to the list itself, through links, from four runs at once, and with full or closed output.
- Tight fits that are known to exist, a stack of 39 shelves, 1,000 mugs, and up to 365 dates.

### Bug: a list with a note of several lines is refused, even a rest list that the program wrote
pots.csv is separated by semicolons, and has a customer's address in a column of notes:

```text
name;diameter;height;temperature;promised;count;notes
Mug;105;88;cone 6;yes;2;
Bowl;145;70;cone 6;;3;
Planter;180;160;cone 04;;2;"Smith, Ann
1 High St, Flat 2
Leeds, LS1 1AA"
```

`shelves kiln.json pots.csv --rest rest.csv` fires the five cone 6 pots, and rightly saves the heading
and the planters' row. Then run `shelves kiln.json rest.csv`.

- **The right answer** is to fire the two planters at cone 04. NOTES.md allows semicolons and says
  that other columns are ignored. Rule 7 says that this is the schedule's second firing, and
  `--from 2027-02-01` on pots.csv does print that firing.
- **The program** exits with 2: `rest.csv: the first line has no heading for the column name`. The
  heading is there, so the potter isn't told what to change. No pot is lost.

These are refused too:
- The same rest list with tabs.
- A rest list with commas, whose one row has a quoted note of four lines that each end in `;`.
- A potter's own semicolon list of six rows, each with a note of two lines: `Blue, glossy` and
  `For Ann, paid`.
- With no line break at all, a semicolon list whose last heading is
  `glaze (red, blue, green, white, black, brown, celadon, clear)`, and whose one row ends `;red, white`.

### For the owner to decide
README.md or NOTES.md allows each of these, so they aren't counted as bugs.

1. **One promised pot can stop all firing, under a headline that isn't true.** With `--min-fill 20`,
   the list below gets `Don't fire yet: no load fills 20% of the kiln.`, although the urn alone fills
   70%. With five urns, the schedule has no firings, and each urn reads "load too small". Without the
   candlestick, which isn't promised, the urn is fired. This is NOTES.md's second question.

   ```text
   Dish,400,50,cone 6,yes,
   Urn,400,400,cone 6,,
   Candlestick,50,520,cone 6,,
   ```
2. **A temperature whose load is too small isn't always passed over, as the ticket asks.** In that
   list, replace the candlestick with `Tub,400,200,cone 04,,`. Cone 6's best load is the dish, at 9%,
   so the ticket's rule would fire the tub. The program fires the urn, and the promised dish reads
   "no room". This is NOTES.md's first question.
3. **Giving pots dates can make one late when they'd all fit at once.** We took 24 sets of 13 to 20
   pots that the program had itself fired as one full load. Marked `yes`, one set lost a pot. Given up
   to five dates, 11 sets did. For example, these 14 (diameter × height, at cone 6) are all fired if
   they're `yes`. With these dates, `--from 2027-02-01` fires the last one by itself, 3 days late, in
   a kiln that's 2% full. README.md says only that a better load may exist.

   ```text
   93×51 Feb 1, 162×73 Feb 2, 148×94 Feb 3, 124×185 Feb 2, 79×178 Feb 2, 110×140 Feb 5,
   170×160 Feb 5, 165×169 Feb 3, 183×158 Feb 5, 77×123 Feb 5, 189×111 Feb 2, 167×138 Feb 4,
   213×75 Feb 4, 130×89 Feb 5
   ```
4. **Many dates take minutes, with no sign of progress.** That agrees with README.md's second or so
   for each date. These were four runs at once on four cores, with ordinary pots:

   | Pots | Dates | Temperatures | Page | Schedule |
   |-|-|-|-|-|
   | 100 | 30 | 2 | 15 s | 40 s |
   | 150 | 60 | 3 | 42 s | 119 s |
   | 300 | 120 | 3 | 145 s | stopped at 380 s |
   | 365 | 365 | 1 | stopped at 200 s | stopped at 380 s |

## 2027-01-09, a second review, of c7fa035
This one looked where the first didn't, and found no new bug. The code hasn't changed, so the bug above
is still there. The kiln and the heading are as above.

### What was tried
- 100 schedules and 34 pages without `--min-fill`, against a build from before that option (7586616).
  They were the same, and the schedules took as long. Their days and lateness were worked out again,
  also with a minimum.
- 300 lists of wide pots, with dates and various posts, against trying every load. Each got the best
  one. From 2 to 19 equal pots go on one shelf at within about 1 mm of the widest that could.
- 600 lists of a few large pots and up to hundreds of small ones, looking for a shelf left unused.
- 6,000 lists with stray quotes, line endings, byte-order marks and control characters. None caused a
  panic. Each of the 1,902 that were accepted had a rest list with as many pots as its page left.
- Names such as `#1 mug` and `10" plate`, a repeated heading, ditto marks, and mistakes in the kiln.
- Lists from pipes, the program through a link or with another Python's settings, and runs that were
  interrupted, killed or paused. No run that failed left a rest list.
- A million pots (6 s), 30 temperatures, 60 heights of post, and 100 firings (25 s).

### For the owner to decide
README.md or NOTES.md allows the first three, so they aren't counted as bugs.

1. **Ditto marks in a column of notes make a pot vanish, with no warning.** In CSV, two of them
   enclose one note of two lines, so the urn's row is read as part of the bowl's note:

   ```text
   name,diameter,height,temperature,promised,count,for
   Mug,100,90,cone 6,,,Ann
   Bowl,140,70,cone 6,,,"
   Urn,100,200,cone 6,2027-02-01,,"
   ```

   The program fires two pots, says `Nothing is left for next time.` and exits with 0. The urn isn't on
   the page, in the schedule or in the rest list. One ditto mark alone is refused. This needs a list
   that's typed by hand, since a spreadsheet would quote the marks. Should a note that holds what looks
   like a whole row be refused?
2. **Promised pots can read "no room" while a shelf that would hold them is left out.** This list gets
   two jars and 139 pendants on two shelves. With `--from 2027-02-01`, the other 61 are 3 days late.

   ```text
   Jar,200,200,cone 6,2027-02-01,3
   Pendant,25,10,cone 6,2027-02-05,200
   ```

   The page shows 290 mm above the top shelf, for a jar of 200, and the 50 mm posts are free. List only
   the two jars that go in, and the program itself adds that shelf and fires all 200 pendants. Five of
   300 lists with dated large pots and less urgent small ones left out such a shelf. It can happen with
   no promises too: `Jar,200,200,cone 6,,2` and `Bead,12,10,cone 6,,500` leave 198 beads waiting, which
   all go in if the jars are `yes`. README.md says that a better load may exist.
3. **With a minimum, the new schedule can strand a promised pot that the old one fires.** With
   `--from 2027-02-01 --min-fill 20`, the list below gets one firing, of the jars, and the vase is left
   as "load too small". The old plan fires all five pots in two firings, with none late.

   ```text
   Vase,190,320,cone 6,yes,
   Jar,190,210,cone 6,2027-02-08,4
   ```

   README.md says that the old schedule's totals can be better, and that's rare. Of 100 random lists,
   the new one left more promised pots under that minimum in 1, and fewer in 35. With no minimum, it
   had more firings in 2 and fewer in 35, and more late pots in 2 and fewer in 15.
4. **An old module that can't run doesn't give README.md's exit code of 1.** Without shelves.foreign
   the program exits with 2, as for a mistake in the input. If the module's process is killed, it exits
   with 101. These come from Stet's runtime, and the messages are clear, so only a script would notice.
