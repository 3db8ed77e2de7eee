# selectors
This package finds the nodes of your own tree that fit rules such as "every second row inside a table that has a caption", and explains why a node was passed over. It suits a linter or a document tool. Each rule is a *selector*, which you build from your own node tests and from relations such as ancestor, sibling and descendant. Many selectors are matched together, and what they have in common is worked out once.

It's proved that a selector finds exactly the nodes that it describes, and that what's said about them is true of the tree. Speed and wording are only tested. [What's proved](#whats-proved) and [What's only tested](#whats-only-tested) give the details.

## Getting started
Add the package to a program with `stet add DIR local/selectors`, where DIR is this folder. Then add your selectors to a set, index your tree, run the set on it, and ask the results. This is a whole program, followed by what it prints:
```stet
import local/selectors { NodeId, Selector, SelectorSet, nested_tree }

data Element { tag: Text, children: List<Element> = [] }

// A node test is any value that can be a Map's key. Here it's a tag's name.
fn tag(name: Text) -> Selector<Text> { Selector.of(name) }

fn main() {
  // Every second row inside a table that has a caption.
  var set = SelectorSet<Text>.new()
  striped = set.add(tag("table").having(:child, tag("caption")).descendant(tag("row").nth(2, step: 2)))

  row = Element { tag: "row" }
  captioned = Element { tag: "table", children: [Element { tag: "caption" }, row, row] }
  page = Element { tag: "page", children: [captioned, Element { tag: "table", children: [row, row] }] }

  tree = nested_tree(page, element => element.children)
  results = set.run(tree, (element, name) => element.tag == name)
  for node in results.matches(striped) { Console.print("stripe row {node.position}") }

  why = results.explain(striped, NodeId { position: 7 })
  Console.print(why.outline(node => "{tree.node(node).tag} {node.position}"))
}
```
```text
stripe row 4
row 7 has no ancestor that fits, and table 5 comes closest
  table 5 has no child that fits, and row 6 comes closest
    row 6 fails the test caption
```
demo/main.stet is a small linter, with several rules, a variant for its tests, and witnesses.

## Selectors
| Write | To select |
|-|-|
| `Selector.of(test)` | the nodes that pass a test |
| `Selector<Test>.any_node()`, `Selector<Test>.root()` | every node, or the root |
| `a.child(b)`, `a.descendant(b)` | each `b` that's a child, or a descendant, of an `a` |
| `a.next_sibling(b)`, `a.later_sibling(b)` | each `b` that's just after, or anywhere after, a sibling `a` |
| `a.contains(b)` | each `a` that has a descendant `b` |
| `a.having(relation, b)`, `a.lacking(relation, b)` | each `a` that has, or hasn't, such a relative `b` |
| `a.having(relation, b, boundary: c)` | each `a` that has such a relative `b` with no `c` between them. `lacking`, `contains`, `descendant` and `later_sibling` take a boundary too |
| `a.also(b)`, `a.or_else(b)`, `a.except(b)` | what's in both, in either, or in `a` alone |
| `a.nth(3)`, `a.nth(2, step: 2)`, `a.nth_last(1)` | the third `a` among its siblings, every second, or the last |
| `a.named("a loop")` | the same nodes as `a`, which an explanation calls by that name |

The relations are `:parent`, `:ancestor`, `:child`, `:descendant`, `:previous_sibling`, `:next_sibling`, `:earlier_sibling` and `:later_sibling`. Any selector can go inside any other, and means the same there. So `table.contains(div.descendant(p))` is content with a div around the table. To want the div inside it, write `table.contains(div.contains(p))`.

### Stopping at a boundary
An await is only in a loop if no function comes between them. To go on with the first example's `Element` and `tag`:
```stet
var rules = SelectorSet<Text>.new()
in_loop = rules.add(tag("await").having(:ancestor, tag("loop"), boundary: tag("fn")))

// fn(loop(fn(await) await) await)
wait = Element { tag: "await" }
body = Element { tag: "loop", children: [Element { tag: "fn", children: [wait] }, wait] }
source = Element { tag: "fn", children: [body, wait] }

code = nested_tree(source, element => element.children)
found = rules.run(code, (element, name) => element.tag == name)
for node in found.matches(in_loop) { Console.print("await {node.position} is in a loop") }

why_not = found.explain(in_loop, NodeId { position: 3 })
Console.print(why_not.outline(node => "{code.node(node).tag} {node.position}"))
```
```text
await 4 is in a loop
await 3 has no ancestor within reach that fits, and fn 2 comes closest
  fn 2 fails the test loop
await 3 is cut off from the ancestor loop 1 by fn 2
  fn 2 passes the test fn
```
- A relative is *within reach* unless a node strictly between the two matches the boundary. Those are the nodes on the path to an ancestor or a descendant, or the siblings in between, without what's inside them. Only a relative within reach can meet the demand, be its witness or come closest.
- Neither end is ever in the way, so a boundary node can be reached, and can look outward. For a parent, a child, or the previous or next sibling, a boundary changes nothing.
- A boundary is any selector, and may have boundaries of its own. It limits its own demand alone, and not those inside it.
- As data, the two reasons are `:no_relative_in_reach_fits(relation, closest)` and `:cut_off(relation, relative, blocker)`. The second is only there if a relative out of reach fits. It names the one that would be the witness with no boundary, and the boundary node between them that's nearest to the node.

### Naming a part
Give a part a name, and explanations use your own words for it. With the same `Element` and `tag`:
```stet
a_loop = tag("for").or_else(tag("while")).named("a loop")
a_function = tag("def").or_else(tag("lambda")).named("a function")
var lints = SelectorSet<Text>.new()
awaited = lints.add(tag("await").having(:ancestor, a_loop, boundary: a_function))

// while(lambda(await))
lambda = Element { tag: "lambda", children: [Element { tag: "await" }] }
script = Element { tag: "while", children: [lambda] }

syntax = nested_tree(script, element => element.children)
linted = lints.run(syntax, (element, name) => element.tag == name)
excuse = linted.explain(awaited, NodeId { position: 2 })
Console.print(excuse.outline(node => "{syntax.node(node).tag} {node.position}"))
```
```text
await 2 has no ancestor within reach that fits, and lambda 1 comes closest
  lambda 1 doesn't count as a loop
    lambda 1 fails the test for
    lambda 1 fails the test while
await 2 is cut off from the ancestor while 0 by lambda 1
  lambda 1 counts as a function
    lambda 1 passes the test lambda
```
- A name is any text, and is shown as you gave it. The result is a selector like any other, and can be named again. The outer name then comes first.
- A name changes no match, no witness and no relative that comes closest. It takes no step of a run.
- Within one explanation, a named part is spelled out once for a node, and after that is "as above".
- As data, the reason is `:counts_as(name)` or `:does_not_count_as(name)`, beside its `node`. The part's own reasons follow, one level deeper.

## Trees and results
| Call | What it does |
|-|-|
| `nested_tree(root, node => node.children)` | Indexes a tree whose nodes hold lists of their children, without copying them. |
| `Tree<Node>.of(root, children)` | Indexes any other tree. Node can be an id, or a borrow such as `read Expr`. |
| `Tree<Node>.of_at_most(root, limit, children)` | Does the same, but fails with `TooManyNodes` if there are more nodes than the limit, or with your own failure if `children` fails. |
| `tree.node(id)`, `tree.parent(id)`, `tree.find(is_wanted)` | Go between your nodes and NodeIds. An id's `position` counts from 0 in document order. |
| `SelectorSet<Test>.new()`, `.new(prefers_further_passes: true)` | Make an ordinary set, or one that takes further passes to save memory. See [Selectors that look down and back up](#selectors-that-look-down-and-back-up). |
| `set.add(selector)` | Merges a selector into the set, and returns its id, which is only good for that set. |
| `set.run(tree, passes_test)` | Matches them all. Every test is asked about every node, in document order, so each has to cope with any node. If one fails, the run ends. |
| `results.matches(id)`, `results.is_match(id, node)` | Return the matches in document order, or say whether one node is among them. |
| `results.witnesses(id, node)` | Returns the links that a match rests on, such as row to table and table to caption. |
| `results.explain(id, node)` | Returns the reasons for a miss or a match, as data. `outline` writes them as text. |
| `results.witnesses_of_each(id, nodes)`, `results.explain_each(id, nodes)` | Return one such answer for each node listed, in the list's order. |

There are two limits to know of, besides those in [What it costs](#what-it-costs):
- **An id is only good for its own set.** One from another set isn't detected, and can silently give another selector's answers.
- **`outline` indents at every depth,** however long the text gets. A chain that's followed through 20,000 links makes 400 MB, nearly all spaces, though its reasons stay small.

### Reporting on every match
Ask about all the nodes in one call, so that they share their searches. A loop over `witnesses` or `explain` gives the same answers, but its time can grow with the square of the tree. The list may be in any order, repeat a node, and mix matches with misses. To go on from the first example:
```stet
rows = results.matches(striped)
for i, chain in results.witnesses_of_each(striped, rows) {
  Console.print("stripe row {rows[i].position}")
  for link in chain else panic("only a miss has no chain") {
    Console.print("  {link.from.position} has the {link.relation} {link.to.position}")
  }
}

for explanation in results.explain_each(striped, rows) {
  Console.print(explanation.outline(node => "{tree.node(node).tag} {node.position}"))
}
```

### Links that can't be trusted
Use `Tree.of_at_most` for links that come from a file or a peer. `Tree.of` and `nested_tree` have no limit, so links that lead in a circle would fill memory. The limit is at least 1, and `children` is called at most that many times. A node that's given in two places counts twice.

Here `children` may fail, with a failure of your own that isn't a `TooManyNodes`. Indexing then stops and hands it back. You get the whole tree or the first failure that's met, and never part of a tree.
```stet
import local/selectors { TooManyNodes, Tree }

data MissingNode { node: Int }

fn check_links(links: List<List<Int>>) {
  tree = Tree<Int>.of_at_most(0, 1_000_000, node => {
    links.get(node) else fail MissingNode { node }
  }) catch problem {
    match problem {
      MissingNode { node } => Console.print("the file links to node {node}, which isn't there")
      TooManyNodes { limit } => Console.print("the file has a circle, or more than {limit} nodes")
    }

    return
  }

  Console.print("the file has {tree.size()} nodes")
}

fn main() {
  check_links([[1], [2], []])
  check_links([[1], [7], []])
  check_links([[1], [2], [0]])
}
```
```text
the file has 3 nodes
the file links to node 7, which isn't there
the file has a circle, or more than 1000000 nodes
```

## What it costs
A thousand selectors with 100 cheap tests take about half a second and 350 MB on a million nodes, and up to twice as long with boundaries. A run takes one upward and one downward pass, and keeps a bit per node for each of the set's `step_count()` steps. Neither a tree's depth nor a selector's is limited.

Most programs need only that, and one habit: to report on many nodes, ask about them all in one call. The other limits concern you if:

| You have | See |
|-|-|
| many nodes to explain, or to get witnesses for | [Asking about many nodes](#asking-about-many-nodes) |
| a question about one node of a large tree, or a boundary to explain | [Asking about one node](#asking-about-one-node) |
| a tree that's very deep and narrow | [Deep trees](#deep-trees) |
| a `contains` with `child`, `descendant` or `root` inside it | [Selectors that look down and back up](#selectors-that-look-down-and-back-up) |
| selectors of hundreds of links, or that reuse a part at each link | [Very long selectors](#very-long-selectors) |

### Asking about many nodes
For a given selector, `witnesses_of_each` and `explain_each` take a time that's roughly in proportion to the tree plus the answers. The list's order matters too. These are rough times to explain all of a million nodes by a small selector, and their witnesses take no longer:

| The tree | In document order | In a scrambled order |
|-|-|-|
| wide or bushy | up to 1 s | 1 to 2 s |
| a single line of nodes | about 1 s | 2 to 3 s |
| a thousand lines of a thousand nodes | 1 to 2 s | 3 to 4 s |

If most of the nodes are cut off by a boundary, it can take two or three times as long. A very long selector gains less from sharing. Any list takes at most a few times as long as a loop would, give or take a few milliseconds, and a short one usually takes about the same. What the nodes share is dropped when the call returns.

### Asking about one node
A call of `witnesses` or `explain` searches the node's relatives, which at worst are the whole tree.

With a boundary, a search takes at most a few times as long as it would with none, whether or not any node matches the boundary. The exception is where the boundary changes the answer. If it cuts off a relative that fits and is close by, the search goes on through all those within reach, as it would if that relative didn't fit. The explanation then also has to say why the node in the way matches the boundary.

### Deep trees
A pass handles up to 64 nodes of a level at once, so a run on a single line of nodes is about 100 times slower.

If no relative fits a part that has several conditions, `explain` has to compare them to find the closest. On a line of nodes, that takes about ten times as long as a search for one test, whether or not the part is reused. It doesn't apply to a parent, or to the previous or next sibling.

### Selectors that look down and back up
One kind of selector can take many steps, or more than two passes. It asks about a parent or an ancestor, as `child`, `descendant` and `root` do, inside a demand about a child or a descendant, such as `contains`, or inside that demand's boundary.

**Prefer further passes if you have many such rules, or large trees,** or if other people write the rules. An ordinary set rewrites such a selector to fit two passes, but the work can double with each condition on ancestors, negated or not. Each step takes 125 KB on a million nodes, so many rewritten selectors can fill memory.

A set that's made with `SelectorSet<Test>.new(prefers_further_passes: true)` never rewrites one. It gives such a selector further passes, and at most two steps for each test or operator that's written. A further pass only takes its own steps, and asks no node test again. Other selectors still take two passes, common parts are still shared, and matches, witnesses and explanations are the same. Here are 1,000 rules like "an `s` that contains a `p` with these ancestors", from 100 cheap tests, on a million nodes:

| Ancestors in each rule | An ordinary set | One that prefers further passes |
|-|-|-|
| 3 | 2 passes, 72,702 steps, 8 GB, 10 to 20 s | 3 passes, 5,202 steps, 0.6 GB, 1 s |
| 5 | 2 passes, 585,102 steps, which would need some 70 GB | 3 passes, 7,202 steps, 0.8 GB, 1 s |
| 6 | 3 passes, 8,202 steps, 1 GB, 1.5 s | 3 passes, 8,202 steps, 1 GB, 1.2 s |

Keep an ordinary set if it's the number of passes that matters to you. To choose, compare their `step_count()` before you run them.

Even an ordinary set gives up a rewrite past a fixed amount of work. The selector then gets a third pass, or more if it's nested in others like it. It's never refused, its matches are the same, and `pass_count()` tells. Such a selector can be small:

| Alone in an ordinary set, `s.contains(inner)` where inner is | Passes |
|-|-|
| `p` followed by `.having(:ancestor, …)` for each of five different tests | 2 |
| the same for six different tests | 3 |
| the same for four, if they and the `contains` all have one test as their boundary | 2 |
| the same for five, with those boundaries | 3 |
| `p.lacking(:ancestor, a.child(b).child(c).child(d).child(e))`, which has five operators | 3 |
| a plain chain of 100 `descendant` links | 2 |
| a plain chain of 300 | 3 |

With no boundaries, five operators inside the `contains` is the fewest that's known to take a third pass. A search of selectors with up to four found none.

### Very long selectors
A selector can grow on either side of an operator, and 100,000 links take about 0.1 s to build. One that you use again afterwards is copied, so it's slow to use a long one twice at every link.

To find the relative that comes closest, `explain` takes them all through that part of the selector together, and no node tries a reused part twice in one search. With 50,000 alternatives and 10,000 relatives, that takes about 50 ms.

A selector may reuse a part at each link, as `s = s.or_else(s.next_sibling(any_node))` does. With 2,000 such links and 3,000 siblings, an explanation of 4 million reasons takes a second or two, however many conditions `s` began with.

It's slower if each link has a test of its own, as in `s.or_else(s.later_sibling(row))`. Each search then takes its relatives through all the earlier links, so the time grows with the cube of their number, and 500 links on 3,000 nodes take 4 to 8 s. That doesn't apply to a parent, or to the previous or next sibling.

## What's proved
These hold for every tree, for every selector and both kinds of set, however large, with boundaries and names or without.

### Trees and matches
- **The tree is yours.** It has your root, and each node has the children that your function gave, in that order. Each node has one position, and positions are document order.
- **Indexing with a limit gives that whole tree if it fits, and fails if it doesn't.** It never gives part of a tree. It asks for children at most as many times as the limit, even if the links lead in a circle. If your function fails, it isn't asked again, and indexing fails with that type of failure.
- **A selector finds exactly the nodes that it describes,** as the table of selectors above says, each once and in document order, however many passes it takes. `is_match` agrees with the list.
- **A demand with a boundary finds every fitting relative within reach, and none beyond.**
- **A selector finds the same nodes alone as among others,** whatever is added before or after it, and the same in both kinds of set.
- **A run asks each test at most once per node,** and calls your function in no other way. Equal tests count as one. Witnesses and explanations can't ask again, since results don't hold your function.

### Witnesses and explanations
- **Witnesses are real.** There's a chain exactly when the node matches. Each link joins two nodes that are related as it says, and starts at the node or at the end of an earlier link. Those links are enough for the match, leaving aside what the selector rules out or counts.
- **No witness link crosses its boundary.** Each link ends at a relative that fits a demand and is within its reach, and the match needs no link that's out of reach.
- **An explanation gives the same verdict as the matches.** A miss has at least one reason. The reasons at the top are about that node, and all support the verdict.
- **Each reason is true of its node.** A test was passed or failed as it says, and a rank is the node's real rank. A relative that's said to fit does, and is within reach. If it says that no relative fits, none within reach does.
- **A node that's said to cut off a relative really does.** The relative fits, and of the boundary nodes between the two, this is the nearest to the node being explained.
- **A node is said to count as a name only if it matches a part with that name,** and not to count only if it misses one.
- **A name changes no match and no witness.** For matches, that's proved in full. For witnesses, it's proved that they come from the set's copy of the selector with the names left out.
- **A search for a relative finds the closest within reach.** That's one that fits if any does, or else one that met the most conditions in a row. A name is no condition, and hides none. That a chain or an explanation shows the relative that this search finds is only tested, and so is which one wins a tie.
- **A node gets the same witnesses and the same explanation alone as among others.** There's one answer for each node listed, in the list's order.

These rules share two gaps, which only tests cover:
- **That a link or a reason is about the right part.** It's proved true of some part of some selector in the set. So the proofs say almost nothing of "is ruled out" and "as above", nor which part is meant if several have one name.
- **That a set keeps a selector as you wrote it.** Its copy is proved to match the same nodes, and to put no name on another part. It isn't proved to keep your conditions and alternatives in order, to keep your names, or to be otherwise the same with names as without.

### Where the proofs stop
- They're about calls that return, so they don't rule out a panic or a call that never ends. In a few places they rely on a check that's made on every call, such as that an index is in range, which would panic instead of giving a wrong answer.
- What's proved of your nodes and their answers is for a `children` and a `passes_test` that have no effects.
- They're checked for the types and functions that the demo, the scripts in test/ and proved.stet use, and not again for yours. proved.stet allows any answers and any links at all.
- They assume the claims of std and bitset.

To read the claims, run `stet prove --list-claims`. meaning.stet and rows.stet define most of their words.

## What's only tested
Besides the gaps that are named above, these are tested and not proved:
- that calls end without a panic, that tests are asked in document order, and that a failed test ends the run
- that indexing hands back your failure unchanged, and which comes first of that and too many nodes
- that selectors share their common parts, how many passes and steps they take, and that names add none
- that both kinds of set give the same witnesses and explanations
- that long selectors are built and explained promptly, and how the time for many nodes grows
- that neither a boundary, a reused part nor asking together makes a question more than a few times slower
- that a boundary on a parent, a child, or the previous or next sibling changes no explanation
- which links a chain has, and that none is needless
- which reasons an explanation gives, in what order and at what depth. That includes giving a name's reason or a "cut off" whenever it's due, which relative is said to be cut off, and that an "as above" has something above it
- the text of `outline`, and `tree.find`

The tests compare matches, witnesses and whole explanations with a slow, plain model on generated trees and selectors, and run trees of a million nodes. It's checked at run time that a rank or a limit is at least 1, and that a NodeId's position is in the tree.
