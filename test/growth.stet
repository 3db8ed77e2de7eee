// Checks that the time to report on many nodes grows with the tree, and not with its square, for
// each kind of search on each shape of tree. It also checks that asking about nodes together is
// never far slower than asking one at a time. It only compares times, so a slow machine passes too.

import selectors { NodeId, Relation, Selector, SelectorSet, Tree }

const small_size = 15_000
const scale = 64

// A time that's linear grows by `scale`, and one that's quadratic by its square. This is midway.
const most_growth = scale * 8

type Form = wide | deep | comb | bushy

fn tree_of(form: Form, size: Int) -> Tree<Int> {
  Tree<Int>.of(0, node => {
    (first, count) = match form {
      :wide => (1, if node == 0 { size } else { 0 })
      :deep => (node + 1, 1)
      :comb => (node + 1, if node % 2 == 0 { 2 } else { 0 })
      :bushy => (node * 8 + 1, 8)
    }

    List.filled_by((size - first).clamp(0, count), i => first + i)
  })
}

// Few nodes pass these, so a search for one has to go a long way.
type Test = is_at_an_end | is_beside_an_end | is_missing | is_below(Int)

fn passes(node: Int, test: Test, size: Int) -> Bool {
  match test {
    :is_at_an_end => node <= 1 or node == size - 1
    :is_beside_an_end => node == 2 or node == size - 2
    :is_missing => false
    :is_below(limit) => node < limit
  }
}

const far_relations = [Relation.ancestor, :descendant, :earlier_sibling, :later_sibling]

fn searches() -> List<(Text, Selector<Test>)> {
  any_node = Selector<Test>.any_node()
  (end, missing) = (Selector.of(Test.is_at_an_end), Selector.of(Test.is_missing))
  var searches: List<(Text, Selector<Test>)> = [
    ("a rank", any_node.nth(2, step: 2)),
    ("a rank from the end", any_node.nth_last(2, step: 2)),
  ]

  for relation in Relation.all {
    searches.push(("a far {relation}", any_node.having(relation, end)))
    searches.push(("a missing {relation}", any_node.having(relation, missing)))
    searches.push(("the closest {relation}", any_node.having(relation, end.also(missing))))
  }

  fence = Selector.of(Test.is_beside_an_end)
  for relation in far_relations {
    searches.push(("a far {relation} in reach", any_node.having(relation, end, boundary: missing)))
    searches.push(
      ("a far {relation} that's cut off", any_node.having(relation, end, boundary: fence))
    )
    searches.push(
      ("a far {relation} past many boundaries", any_node.having(relation, end, boundary: any_node))
    )
    searches.push(
      (
        "the closest {relation} in reach",
        any_node.having(relation, end.also(missing), boundary: fence),
      )
    )
  }

  searches
}

// Asks about nodes from all over the tree in no order, and about the root again and again.
fn time_to_report(selector: Selector<Test>, tree: Tree<Int>) -> Duration {
  var set = SelectorSet<Test>.new()
  id = set.add(selector)
  results = set.run(tree, (node, test) => passes(node, test, tree.size()))
  nodes = List.filled_by(tree.size() / 100, i => {
    NodeId { position: if i % 2 == 0 { 0 } else { i * 7919 % tree.size() } }
  })

  start = Clock.monotonic()
  chains = results.witnesses_of_each(id, nodes)
  explanations = results.explain_each(id, nodes)
  elapsed = Clock.monotonic() - start
  if chains.map(chain => chain is not none) != explanations.map(why => why.is_match) {
    panic("the chains and the explanations disagree")
  }

  elapsed
}

data TooSlow { what: Text }

// A busy machine can stall one measurement, but a quadratic time is slow on every try.
fn growth(selector: Selector<Test>, small: Tree<Int>, large: Tree<Int>) -> Int? {
  for _ in 0..3 {
    ratio = time_to_report(selector, large).micros() / time_to_report(selector, small).micros()
    if ratio <= most_growth { return ratio }
  }

  none
}

// Sharing may cost this many times as much as it would to ask about each node alone.
const most_overhead = 10

// Returns an or_else of many pairs of tests, which no node gets through.
fn long_miss() -> Selector<Test> {
  var selector = Selector.of(Test.is_missing)
  for n in 0..1000 {
    selector = selector.or_else(Selector.of(Test.is_below(-n)).also(Selector.of(Test.is_missing)))
  }

  selector
}

// Asks about a few nodes and about many, taking them from the tree's two ends in turn.
fn is_worth_sharing(selector: Selector<Test>, tree: Tree<Int>) -> Bool {
  var set = SelectorSet<Test>.new()
  id = set.add(selector)
  results = set.run(tree, (node, test) => passes(node, test, tree.size()))
  [2, 6, 20, 60].all(count => {
    nodes = List.filled_by(count, i => {
      NodeId { position: if i % 2 == 0 { i / 2 } else { tree.size() - 1 - i / 2 } }
    })

    for _ in 0..3 {
      start = Clock.monotonic()
      alone = nodes.map(node => results.explain(id, node))
      middle = Clock.monotonic()
      together = results.explain_each(id, nodes)
      elapsed = Clock.monotonic() - middle
      if together != alone { panic("the explanations differ") }
      if elapsed <= (middle - start) * most_overhead + 1ms { return true }
    }

    false
  })
}

fn main() {
  for form in Form.all {
    (small, large) = (tree_of(form, small_size), tree_of(form, small_size * scale))
    var worst = 0
    for (name, selector) in searches() {
      ratio = growth(selector, small, large) else fail TooSlow { what: "{name} in a {form} tree" }
      worst = max(worst, ratio)
    }

    Console.print("{form}: {scale} times the nodes take at most {worst} times as long")
    for relation in Relation.all {
      if not is_worth_sharing(Selector<Test>.any_node().having(relation, long_miss()), small) {
        fail TooSlow { what: "a long selector's closest {relation} in a {form} tree" }
      }
    }

    for relation in far_relations {
      for boundary in [Selector.of(Test.is_beside_an_end), Selector.any_node()] {
        if not is_worth_sharing(
          Selector<Test>.any_node().having(relation, long_miss(), boundary),
          small,
        ) {
          fail TooSlow { what: "a long selector's closest {relation} in reach in a {form} tree" }
        }
      }
    }
  }
}
