# Notes

## Open questions about the spec
- **What is odd?** The spec names an outlier, a repeat and a reversal, and defines none of them. The
  definitions in README.md are ours, chosen so that ordinary noise stays nearly all Js.
- **Is ZZZ one mishap or three?** Here it's three: each row that isn't a J has its own note and its
  own bandage, so the three can be counted against each other.
- **Where is the foot of a hanging stem?** Here it's the lower end, so a W never turns into an M.

## Rules that must always hold
1. Every row leaves exactly one mark, in the file's order, and a missing value leaves a dent and no
   stem.
2. Every accident has a real cause, and a row that has a cause is never a plain J.
3. All stems share one scale, and negatives hang below the ridge.
4. Tracks never hide one another, and the snake lies on none of them.
5. Every accident is explained in the border, with its row's label.
6. The snake wears one bandage for each mishap.
7. Nothing in the file can break the picture, and the picture never overwrites the file.
