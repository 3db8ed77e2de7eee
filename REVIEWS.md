# Reviews

## 2027-01-07, at e537e10
**No bug found.**

Tried, all from a separate program that imports the package:
- Matches, chains and the whole text of explanations against a new model, written apart from the one in tests/, on about 60,000 random trees and sets with names, boundaries and reused parts. Some 9,000 of the trees had 300 to 9,000 nodes, and were asked about 300 nodes at once. Nothing differed, alone or together.
- 20,000 random sets with and without their names. They took the same steps and passes, from 2 passes to 10.
- README.md's examples. Names that are empty, are shared by two parts, or have line breaks, braces and control characters. The largest rank and step, an empty list of nodes, and links in a circle.
- Selectors of 20,000 links, grown in 19 ways, with and without names. Each was built and added in a quarter of a second or less.
- Explaining all of a million nodes in a shuffled order, on five shapes of tree. That took 1 to 9 s, and the slowest tree was a thousand lines of a thousand nodes.

### For the owner to decide
README.md or the tests allow each of these, but a user could be hurt or surprised. The worst is first.
1. **Keeping to two passes can take gigabytes.** Take rules such as `s.contains(p.having(:ancestor, a).having(:ancestor, b)…)`, drawn from 100 cheap tests, on a tree with eight children to a node. README.md says that the work can double with each condition, but its only figure for a thousand selectors is half a second and 350 MB on a million nodes. A rule with six conditions is cheaper than one with five, since it mostly takes a third pass, and a user can't ask for that. The second row would need about 69 GB on a million nodes, which wasn't run.

   | Rules | Conditions in each | Nodes | Steps | Passes | Run | Memory |
   |-|-|-|-|-|-|-|
   | 1,000 | 3 | 1,000,000 | 71,875 | 2 | 12 s | 7.7 GB |
   | 1,000 | 5 | 100,000 | 552,876 | 2 | 13 s | 6.4 GB |
   | 1,000 | 6 | 100,000 | 92,528 | 3 | 1.7 s | 1.1 GB |
2. **An id from another set gives a wrong answer with no warning.** On doc(h1 p), the id that one set gave for `p` returned the h1 from the results of a set that began with `h1`.
3. **`outline` grows with the square of an explanation's depth.** One miss of a chain of 20,000 `descendant` links made 401 MB of text from 20,001 reasons.
4. **`Tree.of` expands a shared node each time that it's given.** 23 nodes, each of which but the last gives the next one twice, became 8,388,607. `of_at_most` is the only guard against that, or against a circle.
5. **A node test is repeated, and never "as above".** On a doc, `p.having(:child, em).or_else(p.having(:child, code))` gives "doc 0 fails the test p" twice. NOTES.md says that a part is spelled out once for a node, and makes no exception for a test.

## 2027-01-07, a second review, at e820fa2
**Three bugs, all in how long an answer takes.** No wrong answer was found.

Tried, where the first review didn't look:
- Selectors of hundreds of links that grow on either side, with names, boundaries and reused parts, in 5,700 sets that took from 2 passes to 49. Each set was run, added to, and run on another tree. Matches, chains and whole explanations agreed with a new model, alone and together.
- The time to explain one node by a very long selector, and to ask about a short list.
- Reporting on every node of nine more shapes of tree, such as a broom and a spine with short branches. None grew with the square of the tree.
- A program that adds the package and is released. Tests that hold lists, tuples, optionals or nothing, functions that have effects or fail, an empty set, a copied set, and 64 tasks that run one set.

### Bugs
Times are from `stet build`. Nodes are numbers, and `t(n)` is `Selector.of(n)`.

1. **With boundaries, explaining one node by a long selector takes minutes.** This is a rule such as "the file has none of these banned things, outside a code block". The tree has a million nodes, where node n's parent is `(n - 1) / 8`, and a node passes the test `node % 200`. So no node matches the boundary.
   ```stet
   var s = Selector<Int>.root()
   for i in 0..k { s = s.lacking(:descendant, t(i % 50).also(t(50 + i / 50)), boundary: t(999)) }
   ```
   `explain` of the root should take a few seconds, as it does with no boundary. Rule 9 in NOTES.md says that an explanation stays prompt for a selector that's very long, and README.md's only figure for one is 50 ms.

   | k | Run | Reasons | `explain` | The same with no boundary |
   |-|-|-|-|-|
   | 100 | 0.06 s | 302 | 4.2 s | |
   | 1,000 | 0.3 s | 3,002 | 41 s | 1.3 s |
   | 3,000 | 1.0 s | 9,002 | 131 s | 3.7 s |
2. **Explaining a selector that reuses a part takes a time that grows with the cube of its length.** This one means "an `a` that's also a `b`, or up to k siblings after one". The tree is a root with 3,999 children, and every node passes `a` and fails `b`.
   ```stet
   var s = a.also(b)
   for _ in 0..k { s = (copy s).or_else(s.next_sibling(Selector.any_node())) }
   ```
   With k = 3,000, building it takes 0.4 s and the run takes 2 ms, but `explain` of the last child took 148 s. On 3,000 nodes, it took 5.4 s for k = 1,000 and 44 s for 2,000. Rule 9 says that it stays prompt for a selector that reuses a part many times. The answer is huge, at 9,003,001 reasons, but that isn't what takes the time: starting from `b` alone gives just as many in 2.2 s.
3. **For a short list on a deep tree, asking together is thousands of times slower than a loop.** The tree is a line of 100,000 nodes that all pass `a`, and the selector is `a` followed by `.descendant(a)` 1,000 times. For the last 8 nodes, `witnesses_of_each` and `explain_each` took 2.8 s each, where a loop over `witnesses` or `explain` took 1 ms. README.md tells users to prefer those two calls, and says that a short list "can take a few times as long as a loop would". A small selector shows it too: with one link, the last 2 nodes of a line of a million took 10 ms, against 0.002 ms for their witnesses in a loop.

### For the owner to decide
- **README.md's example for links that can't be trusted panics on a link to a missing node.** With `links = [[1], [7], []]`, it stops at `links[node]`, in the user's own function. The plain mend, `links.get(node) else fail …`, doesn't compile, since `children` isn't allowed to fail, as `passes_test` is. So a tool has to check its links first, or note the fault in a variable, and README.md doesn't say so.

The first review's points 2 and 3 need no decision. The ticket added in a88ed64 says that both stay as built.
