// Checks that a selector that reuses a part at each link is explained as promptly if that part has
// two conditions as if it has one.

import selectors { NodeId, Selector, SelectorSet, Tree }

import ./pace { confirm, expect_pace, tree_of }

fn a() -> Selector<Char> { Selector.of('a') }

// Every node passes a and fails b, so both selectors are missed for just as many reasons.
fn check_reuse(
  what: Str,
  tree: Tree<Int>,
  node: NodeId,
  links: Size,
  grow: fn(take Selector<Char>) -> Selector<Char>,
) -> Size {
  var set = SelectorSet<Char>.new()
  ids = [a().also(Selector.of('b')), Selector.of('b')].map(start => {
    var selector = copy start
    for _ in 0..links { selector = grow(selector) }
    set.add(selector)
  })

  (from_both, from_b) = (ids[0], ids[1])
  results = set.run(tree, (_, letter) => letter == 'a')
  var ours = 0, theirs = 0
  expect_pace(
    what,
    () => ours = results.explain(from_both, node).reasons.size,
    () => theirs = results.explain(from_b, node).reasons.size,
  )
  confirm(what, ours == theirs and not results.is_match(from_both, node))
  ours
}

fn check_siblings_after() {
  reason_count = check_reuse(
    "up to 2,000 siblings after",
    tree_of(3000, 2999),
    NodeId { position: 2999 },
    2000,
    part => (copy part).or_else(part.next_sibling(Selector.any_node())),
  )
  confirm("the number of reasons", reason_count == 4_002_001)
}

fn main() { check_siblings_after() }
