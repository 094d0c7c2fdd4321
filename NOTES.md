# Notes

## Open questions
SPEC.md leaves these open. Each has the answer that the program gives today.
- **When is a split worthwhile?** Part of a case goes to a shelf or a display if it's at least a
  quarter of the case, or at least as many units as are there already. So an empty shelf is always
  served. The ledge takes all that's left of a case or nothing, since a split there sells nothing.
- **What is "already out"?** The product's stock on home shelves and displays, including tonight's
  earlier cases, but not on ledges. A case is warned about if it expires before any of that stock.
- **What if a case's code comes again with other contents?** That scan is refused, and the first stands.

## Rules that must always hold
1. Every unit in a case is sent somewhere, and no more than the case holds.
2. No shelf, display or ledge is given more than fits beside its count and tonight's earlier cases.
3. Chilled goods never go overhead.
4. Scanning a case again repeats its instruction, and claims no more space.
5. I'm warned when a case expires sooner than stock that's already out.
6. I'm not sent to the back room with a case that would all fit on one of its shelves.
