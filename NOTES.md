# Notes

## Open questions about the spec
- **What does "every second row" count?** Here it counts among siblings, as CSS's `:nth-child(2n of row)` does. So a table with a head and a body starts counting again in each. Siblings that aren't rows aren't counted.
- **How far may a selector inside `contains` look?** Here a selector means the same wherever it's used, so `table.contains(div.descendant(p))` is content with a div that's around the table. CSS's `:has(div p)` wants the div inside it, which is written `table.contains(div.contains(p))`.
- **Must every selector fit in two passes?** One that looks down at nodes that look back up is rewritten to fit, but that can double its steps for each condition on ancestors that's negated or counted. Past a fixed amount of work, such a selector gets further passes instead. It's never refused, and its matches are the same. `pass_count` tells.
- **When are two node tests the same test?** Here a test is a value of the user's own type, and two are the same if they're equal.

## Rules that must always hold
1. A selector finds every node that it describes, and no other.
2. Each match appears once, in document order, however many routes lead to it.
3. A selector finds the same nodes alone as it does among others.
4. Each distinct node test is asked at most once per node.
5. What selectors have in common is worked out once, in one upward and one downward pass, apart from the case above.
6. A chain of witnesses is real: each link joins two nodes that are related as it says.
7. An explanation says only what's true of the tree, and never disagrees with the matches.
