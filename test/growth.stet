// Checks that the time to report on many nodes grows with the tree, and not with its square, for
// each kind of search.

import selectors { NodeId, Relation, Selector, SelectorSet, Tree }

import ./pace {
  Test, Timing, confirm, expect_in_time, far_relations, missing, plain_forms, run, tree_in,
}

const small_size = 15_000
const scale = 64

// A time that's linear grows by `scale`, and one that's quadratic by its square. This is midway.
const most_growth = scale * 8

// Few nodes pass these tests, so a search has to go a long way.
fn searches() -> List<(Text, Selector<Test>)> {
  any_node = Selector<Test>.any_node()
  end = Selector.of(Test.is_at_an_end)
  var searches: List<(Text, Selector<Test>)> = [
    ("a rank", any_node.nth(2, step: 2)),
    ("a rank from the end", any_node.nth_last(2, step: 2)),
  ]

  for relation in Relation.all {
    searches.push(("a far {relation}", any_node.having(relation, end)))
    searches.push(("a missing {relation}", any_node.having(relation, missing())))
    searches.push(("the closest {relation}", any_node.having(relation, end.also(missing()))))
  }

  fence = Selector.of(Test.is_beside_an_end)
  for relation in far_relations {
    searches.push(
      ("a far {relation} in reach", any_node.having(relation, end, boundary: missing()))
    )
    searches.push(
      ("a far {relation} that's cut off", any_node.having(relation, end, boundary: fence))
    )
    searches.push(
      ("a far {relation} past many boundaries", any_node.having(relation, end, boundary: any_node))
    )
    searches.push(
      (
        "the closest {relation} in reach",
        any_node.having(relation, end.also(missing()), boundary: fence),
      )
    )
  }

  searches
}

// Asks about nodes from all over the tree in no order, and about the root again and again.
fn time_to_report(selector: Selector<Test>, tree: Tree<Int>) -> Duration {
  var set = SelectorSet<Test>.new()
  id = set.add(selector)
  results = run(set, tree)
  nodes = List.filled_by(tree.size() / 100, i => {
    NodeId { position: if i % 2 == 0 { 0 } else { i * 7919 % tree.size() } }
  })

  start = Clock.monotonic()
  chains = results.witnesses_of_each(id, nodes)
  explanations = results.explain_each(id, nodes)
  elapsed = Clock.monotonic() - start
  confirm(
    "the chains agree with the explanations",
    chains.map(chain => chain is not none) == explanations.map(why => why.is_match),
  )
  elapsed
}

fn main() {
  for form in plain_forms {
    (small, large) = (tree_in(form, small_size), tree_in(form, small_size * scale))
    var worst = 0
    for (name, selector) in searches() {
      timing = expect_in_time("{name} in a {form} tree", 3, () => Timing {
        time: time_to_report(selector, large),
        allowed: time_to_report(selector, small) * most_growth,
      })

      worst = max(worst, timing.time.micros() * most_growth / timing.allowed.micros())
    }

    Console.print("{form}: {scale} times the nodes take at most {worst} times as long")
  }
}
