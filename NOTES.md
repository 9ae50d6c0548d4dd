# Notes

## Rules that must always hold
1. No pot is closer than the gap to another pot, a post, the shelf above it or the lid, and none
   hangs over the edge of its shelf.
2. A load never mixes firing temperatures.
3. A load never needs more posts or shelves than I own, and the lid closes on it.
4. Every pot is either placed once or listed as waiting, even one that's held back by `--min-fill`.
   Across a schedule, or a page and its rest list, every pot is fired once or left once.
5. Less urgent pots never cost more urgent ones a place. For each date, and for `yes` after them
   all, the load does as well by the promises up to there as if I'd listed only those.
6. The new plan is never worse than the old one. That's about each load, and not a schedule's
   totals.
7. Every firing of a schedule keeps these rules, and is exactly the load that I'd get without
   `--from`, having used `--rest` after each earlier firing. So a rest list that has pots in it can
   always be read back.
8. `--rest` never changes a file that exists, and a failed run leaves no new file.
9. No load under my `--min-fill` is ever fired, by either plan, even with promised pots in it. It's
   measured by "Space filled", as printed.
10. I'm never told "Don't fire yet" if the same pots, with no promises, get a load that's big
    enough.
11. No row of my list is swallowed by another without a word.

## Other rules
**The list and the kiln**
- Temperatures match whatever their case, the spaces around them, or the kind and number of spaces
  between their words. They're printed in lower case. Nothing is converted: `cone 6`, `cone6`,
  `cone 06`, `6` and `1222` are five temperatures.
- There's no year 0, so a date in it is refused.
- If no separator gives all six columns, the one that's named as missing is the first that the
  separator with the most of them lacks.
- Other columns are ignored, but no two headings may be the same. A row that has only spaces and
  separators is blank.
- A list with no pots is refused, even a rest list that has only its heading, and so is a
  `--temperature` that no pot has.
- A post may be at most a third as wide as a shelf. Posts of one height that are listed twice add
  up.

**The load**
- The same files always give the same plan.
- A date that has passed still comes first.
- A pot counts as a solid upright cylinder, so nothing is nested or stacked. "Space filled" is those
  cylinders' share of a cylinder as wide as a shelf and as tall as the kiln.
- Shelves are whole, and a pot may reach the edge of one. The space to the kiln's wall is the
  shelf's own.
- Positions are whole millimetres, so a hole with less than 2 mm to spare may be missed. The
  posts stand at such positions too, up to 1.5 mm from exact thirds of the edge.
- The search leaves no shelf empty, and puts the shortest posts lowest.

**The old plan**
- It's made for the same temperature as the new one. If it's better, it becomes the new plan. If it
  breaks a rule, the report says so and leaves it out. If it's under `--min-fill`, it counts as
  firing nothing.
- The old module also plans the pots up to each date, and all the promised pots, by themselves. The
  new plan may build on those plans, but the report compares only the one for the whole list.
- The old module's schedule is left out whole if any plan that it weighed breaks a rule, even one
  for a temperature that it wouldn't have fired.

**The page and the rest list**
- A pot's number is its row in the list, not counting the heading or blank rows. In a drawing, a
  number that would run into another is left out, and the table below it still has the pot.
- If there are pots but none fits, the page says so, and that isn't an error. If no pot of the
  `--temperature` fits, it says that and not "Don't fire yet", even if other pots would fit.
- "No room" reads "load too small" on the "Don't fire yet" page, and in a schedule with `--min-fill`
  whose new plan has fewer firings than its limit. In both, "fires at" needs `--temperature`.
- With `--rest`, a page that's lost to a closed pipe exits with 3, and the rest list is removed.
- The rest list keeps the list's quotes, its first line's ending and any byte-order mark. A count is
  rewritten only if it's lowered.

**A schedule**
- It doesn't skip a day, or hold a pot back for its date. A pot fired on its date isn't late, and
  one that's never fired counts as waiting and not as late. Days late are written without commas.
- It never says "Don't fire yet", even if it has no firings.
- One that would run past 9999-12-31 is refused.
