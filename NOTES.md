# Notes

## Rules that must always hold
1. A selector finds every node that it describes, and no other. So a demand with a boundary finds every fitting relative within reach, and none beyond. Each match appears once, in document order, however many routes lead to it.
2. An answer doesn't depend on how it's asked for. A selector finds the same nodes alone as among others, and a node gets the same witnesses and explanation alone as in a list. Both kinds of set give the same matches, witnesses and explanations. A name changes no match and no witness.
3. Each distinct node test is asked at most once per node. Witnesses and explanations ask none again, for one node or for many.
4. What selectors have in common is worked out once, in one upward and one downward pass, apart from the selectors that README.md says get further passes. A set that prefers further passes never rewrites a selector, so its steps grow in proportion to the selectors as written.
5. A chain of witnesses is real: each link joins two nodes that are related as it says, and crosses no boundary of its demand.
6. An explanation says only what's true of the tree, and never disagrees with the matches:
   - No relative of that kind within reach met more conditions in a row than the one that's said to come closest.
   - A node that's said to cut off a relative lies between the two and matches the boundary, and that relative fits.
   - A node is said to count as a name only if it matches the part that has that name, and not to count only if it doesn't.
7. Answers are prompt, within the limits that README.md gives. An explanation stays prompt for a selector that's very long or reuses a part many times, and takes at most a few times as long with a boundary as without. A list of nodes takes at most a few times as long as a loop over it, give or take a few milliseconds.
8. Indexing with a limit gives the whole tree if it fits and the user's function doesn't fail. Otherwise it fails, and never gives part of a tree.

## Other rules
- "Every second row" counts among siblings, as CSS's `:nth-child(2n of row)` does. So a table with a head and a body starts counting again in each. Siblings that aren't rows aren't counted.
- No node is its own ancestor, descendant or sibling. The root has no siblings, so `nth` counts it as first and last.
- A boundary on a demand about a parent, a child, or the previous or next sibling is dropped. The selector gets the id that it would have without one, and the boundary's tests aren't asked for its sake.
- Adding a selector that was built in the same way as an earlier one, with the same names in the same places, returns the same id. One that differs only in its names gets an id of its own, and shares all of the earlier one's steps.
- A name is only a label. It may be empty or have line breaks, and two different parts may have the same one.
- One node's tests are asked in no promised order. A run that a test ends fails with that test's own failure.
- Indexing with a limit fails as soon as the children given so far put it over, and doesn't say whether there was a circle. It asks for children level by level, and that order decides whether it meets the user's failure or too many nodes first.
- The witness is the nearest ancestor or sibling that fits, or the first child or descendant in document order, among those within reach. Of the two sides of an `or_else`, it's from the first that fits. What a selector rules out has no witness, and nor has a boundary.
- An explanation of a miss gives the first condition that was missed, and covers both sides of an `or_else`. Conditions are in the order that they're written, except that in `a.child(b)` and its like, `b`'s come before the demand for an `a`.
- Where no relative fits, an explanation follows the one within reach that met the most conditions in a row, for every relation and at every depth:
  - A node test is one condition, as is `root`, and `any_node` is none. Each `except`, `nth`, `nth_last` or demand about a relative adds one, whatever is inside it or its boundary. `also` joins its sides' conditions, however it's bracketed. A name is no condition, and hides none.
  - Counting stops at the first miss. A missed `or_else` counts as its better side. One that's met counts as all the conditions of its longer side.
  - Ties go to the nearest, or to the first child or descendant in document order. Counts above a billion may tie, and those that are too large for an Int always do.
- A missed demand with a boundary says "within reach" whenever the node has such a relative, even if no boundary node is in the way. Any "cut off" follows that reason's grounds. The two reasons are one part, so one "as above" stands for both.
- Within one explanation, a part of a selector is spelled out once for a node, and after that is "as above". A node test is the exception: it's spelled out each time that it comes up, and is never "as above". A part that fits by `any_node` alone gives no reason, however often it's used, unless the explanation comes to a name in it.
- Parts that differ in their names, at any depth, are different parts, so "as above" never hides a name that hasn't been shown. A part that has been spelled out, and then comes up under a new name, has that name's reason with "as above" as its grounds.
