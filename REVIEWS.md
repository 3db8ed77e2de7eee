# Reviews

## 2027-01-07, at e537e10
**No bug found.**

Tried, all from a separate program that imports the package:
- Matches, chains and the whole text of explanations against a new model, written apart from the one in tests/, on about 60,000 random trees and sets with names, boundaries and reused parts. Some 9,000 of the trees had 300 to 9,000 nodes, and were asked about 300 nodes at once. Nothing differed, alone or together.
- 20,000 random sets with and without their names. They took the same steps and passes, from 2 passes to 10.
- README.md's examples. Names that are empty, are shared by two parts, or have line breaks, braces and control characters. The largest rank and step, an empty list of nodes, and links in a circle.
- Selectors of 20,000 links, grown in 19 ways, with and without names. Each was built and added in a quarter of a second or less.
- Explaining all of a million nodes in a shuffled order, on five shapes of tree. That took 1 to 9 s, and the slowest tree was a thousand lines of a thousand nodes.

### For the owner to decide
README.md or the tests allow each of these, but a user could be hurt or surprised. The worst is first.
1. **Keeping to two passes can take gigabytes.** Take rules such as `s.contains(p.having(:ancestor, a).having(:ancestor, b)…)`, drawn from 100 cheap tests, on a tree with eight children to a node. README.md says that the work can double with each condition, but its only figure for a thousand selectors is half a second and 350 MB on a million nodes. A rule with six conditions is cheaper than one with five, since it mostly takes a third pass, and a user can't ask for that. The second row would need about 69 GB on a million nodes, which wasn't run.

   | Rules | Conditions in each | Nodes | Steps | Passes | Run | Memory |
   |-|-|-|-|-|-|-|
   | 1,000 | 3 | 1,000,000 | 71,875 | 2 | 12 s | 7.7 GB |
   | 1,000 | 5 | 100,000 | 552,876 | 2 | 13 s | 6.4 GB |
   | 1,000 | 6 | 100,000 | 92,528 | 3 | 1.7 s | 1.1 GB |
2. **An id from another set gives a wrong answer with no warning.** On doc(h1 p), the id that one set gave for `p` returned the h1 from the results of a set that began with `h1`.
3. **`outline` grows with the square of an explanation's depth.** One miss of a chain of 20,000 `descendant` links made 401 MB of text from 20,001 reasons.
4. **`Tree.of` expands a shared node each time that it's given.** 23 nodes, each of which but the last gives the next one twice, became 8,388,607. `of_at_most` is the only guard against that, or against a circle.
5. **A node test is repeated, and never "as above".** On a doc, `p.having(:child, em).or_else(p.having(:child, code))` gives "doc 0 fails the test p" twice. NOTES.md says that a part is spelled out once for a node, and makes no exception for a test.
