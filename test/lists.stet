// Checks that asking about a list of nodes takes at most a few times as long as a loop over it.

import selectors { NodeId, Results, Selector, SelectorId, SelectorSet }

import ./pace { Test, confirm, expect_pace, one_in, passes, tree_of }

fn check_list(what: Str, results: Results<Int, Test>, id: SelectorId, nodes: [NodeId]) {
  expect_pace(
    "the witnesses of {what}",
    () => _ = results.witnesses_of_each(id, nodes),
    () => _ = nodes.map(node => results.witnesses(id, node)),
  )
  expect_pace(
    "the explanations of {what}",
    () => _ = results.explain_each(id, nodes),
    () => _ = nodes.map(node => results.explain(id, node)),
  )
}

// Every search ends at the node just above.
fn check_long_chain() {
  var chain = one_in(1), set = SelectorSet<Test>.new()
  for _ in 0..1000 { chain = chain.descendant(one_in(1)) }
  id = set.add(chain)
  tree = tree_of(100_000, 1)
  results = set.run(tree, (node, test) => passes(node, test, tree.size()))
  for count in [8, 1000] {
    nodes = List.filled_by(count, i => NodeId { position: tree.size() - count + i })
    check_list("a line's last {count} nodes", results, id, nodes)
    confirm("the chains", results.witnesses_of_each(id, nodes).all(found => {
      found is some(links)
        and links.size == 1000
        and links.all(link => link.to.position == link.from.position - 1)
    }))
  }
}

fn main() { check_long_chain() }
