# Notes

## Open questions
- **Where is the old Python module?** It didn't come with the spec. legacy/kiln_loader.py is written
  from the spec's description, so "the old plan" is that file's plan.
- **What makes one load better than another?** We took: the most promised pots, then the most space
  filled, then the most pots. So one large jar can win over two egg cups.
- **Do promises have dates?** We took them all to be equal. So two small promised pots go in ahead
  of one large one.
- **May posts be stacked, or shelves be halves?** We took neither. Each shelf above the first is
  whole, and stands on three single posts of one height.

## Rules that must always hold
1. No pot is closer than the gap to another pot, a post, the shelf above it or the lid, and none
   hangs over the edge of its shelf.
2. A load never mixes firing temperatures.
3. A load never needs more posts or shelves than I own, and the lid closes on it.
4. Every pot is either placed once or listed as waiting.
5. Promised pots come first: other pots never cost me a promised pot's place.
6. The new plan is never worse than the old one.
