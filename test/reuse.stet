// Checks that a selector that reuses a part at each link is explained as promptly if that part has
// two conditions as if it has one.

import selectors { NodeId, Relation, Selector, SelectorSet, Tree }

import ./pace { Test, confirm, expect_pace, missing, one_in, run, tree_in }

fn a() -> Selector<Test> { one_in(1) }
fn b() -> Selector<Test> { missing() }

// Every node passes a and fails b, so both selectors are missed for just as many reasons.
fn check_reuse(
  what: Str,
  tree: Tree<Int>,
  node: NodeId,
  links: Size,
  grow: fn(take Selector<Test>) -> Selector<Test>,
) -> Size {
  var set = SelectorSet<Test>.new()
  ids = [a().also(b()), b()].map(start => {
    var selector = copy start
    for _ in 0..links { selector = grow(selector) }
    set.add(selector)
  })

  (from_both, from_b) = (ids[0], ids[1])
  results = run(set, tree)
  var ours = 0, theirs = 0
  expect_pace(
    what,
    () => ours = results.explain(from_both, node).reasons.size,
    () => theirs = results.explain(from_b, node).reasons.size,
  )
  confirm(what, ours == theirs and not results.is_match(from_both, node))
  ours
}

fn check_siblings_after() {
  reason_count = check_reuse(
    "up to 2,000 siblings after",
    tree_in(:wide, 3000),
    NodeId { position: 2999 },
    2000,
    part => (copy part).or_else(part.next_sibling(Selector.any_node())),
  )
  confirm("the number of reasons", reason_count == 4_002_001)
}

// The ways to write "itself, or else a node that has it as such a relative".
type Way = plain | reversed | named | bounded | narrowed | with_own_test

fn grown(take part: Selector<Test>, relation: Relation, way: Way) -> Selector<Test> {
  any_node = Selector<Test>.any_node()
  match way {
    :plain => (copy part).or_else(any_node.having(relation, part))
    :reversed => any_node.having(relation, part).or_else(part)
    :named => (copy part).or_else(any_node.having(relation, part)).named("near one")
    :bounded => (copy part).or_else(any_node.having(relation, part, boundary: missing(1)))
    :narrowed => (copy part).or_else(any_node.having(relation, part.also(a())))
    :with_own_test => (copy part).or_else(a().having(relation, part))
  }
}

// A few relatives in that direction are enough, since each is searched again for every link.
fn check_every_way(relation: Relation) {
  size = 12
  is_upright = relation is :parent | :ancestor | :child | :descendant
  tree = tree_in(if is_upright { :deep } else { :wide }, size)
  looks_back = relation is :parent | :ancestor | :previous_sibling | :earlier_sibling
  node = NodeId { position: if looks_back { size - 1 } else { 1 } }
  for way in Way.all {
    // README.md gives this limit: several relatives have to be compared at each link.
    is_only_one = relation is :parent | :child | :previous_sibling | :next_sibling
    if way is :with_own_test and not is_only_one { continue }
    _ = check_reuse("a {way} {relation}", tree, node, 1000, part => grown(part, relation, way))
  }
}

fn main() {
  for relation in Relation.all { check_every_way(relation) }
  check_siblings_after()
}
