# Notes

## Open questions
- **Where is the old Python module?** It didn't come with the spec. legacy/kiln_loader.py is written
  from the spec's description, so "the old plan" is that file's plan.
- **What makes one load better than another?** We took: the most promised pots, then the most space
  filled, then the most pots. So one large jar can win over two egg cups.
- **Do promises have dates?** We took them all to be equal. So two small promised pots go in ahead
  of one large one.
- **Is a promised pot's place its own?** We took rule 5 to be about how many are fired. If they don't
  all go in, other pots may change which of them do, or which temperature is fired. In the example
  kiln, a promised urn (320 wide, 400 tall) and cup (80, 200) don't both fit, and the urn is fired.
  Add an unpromised jar (300, 540), and the cup and the jar are fired while the urn waits. We could
  instead settle the promised pots first, and fire an emptier kiln.
- **Is `cone6` the same as `cone 6`?** We took it not to be, since labels aren't interpreted. A pot
  with the other spelling waits, and the report gives its label as the reason.
- **May posts be stacked, or shelves be halves?** We took neither. Each shelf above the first is
  whole, and stands on three single posts of one height.

## Rules that must always hold
1. No pot is closer than the gap to another pot, a post, the shelf above it or the lid, and none
   hangs over the edge of its shelf.
2. A load never mixes firing temperatures.
3. A load never needs more posts or shelves than I own, and the lid closes on it.
4. Every pot is either placed once or listed as waiting.
5. Promised pots come first: other pots never cost me a promised pot's place. At least as many are
   fired as if I'd listed only the promised pots.
6. The new plan is never worse than the old one.

## Other rules
- The same files always give the same plan.
- Temperatures match whatever their case, the spaces around them, or the kind and number of spaces
  between their words. They're printed in lower case. Nothing is converted: `cone 6`, `cone6`,
  `cone 06`, `6` and `1222` are five temperatures.
- If two temperatures make equally good loads, the one that's first in the list is fired.
- The old plan is made for the same temperature as the new one. If it's better, it becomes the new
  plan. If it breaks a rule, the report says so and leaves it out.
- The old module also plans the promised pots by themselves. The new plan may build on that plan,
  but the report compares only the one for the whole list.
- A pot counts as a solid upright cylinder, so nothing is nested or stacked. "Space filled" is those
  cylinders' share of a cylinder as wide as a shelf and as tall as the kiln.
- A pot may reach the edge of its shelf. The space to the kiln's wall is the shelf's own.
- Positions are whole millimetres, so a hole with less than 2 mm to spare may be missed. The
  posts stand at such positions too, up to 1.5 mm from exact thirds of the edge.
- The search leaves no shelf empty, and puts the shortest posts lowest.
- A pot's number is its row in the list, not counting the heading or blank rows. In a drawing, a
  number that would run into another is left out, and the table below it still has the pot.
- The list may be separated by commas, semicolons, tabs or bars. Other columns are ignored, but no
  two headings may be the same. A row that has only spaces and separators is blank.
- A list with no pots is refused, and so is a `--temperature` that no pot has. If there are pots but
  none fits, the report says so, and that isn't an error.
- A post may be at most a third as wide as a shelf. Posts of one height that are listed twice add up.
