// Checks that an explanation takes at most a few times as long with a boundary as without.

import selectors { NodeId, Selector, SelectorId, SelectorSet }

import ./pace {
  Form, Test, confirm, expect_pace, far_relations, missing, one_in, run, tree_in, wanted_relatives,
}

fn remainder(wanted: Int) -> Selector<Test> { Selector.of(Test.remainder_by_200(wanted)) }

// The file has none of 1,000 banned things, outside a code block.
fn nothing_banned(code_block: Selector<Test>?) -> Selector<Test> {
  var selector = Selector<Test>.root()
  for i in 0..1000 {
    banned = remainder(i % 50).also(remainder(50 + i / 50))
    selector = selector.lacking(:descendant, banned, boundary: code_block)
  }

  selector
}

// No node passes the test 999, and 5,000 pass 199.
fn check_banned_things() {
  var set = SelectorSet<Test>.new()
  unbounded = set.add(nothing_banned(none))
  bounded = [999, 199].map(test => set.add(nothing_banned(remainder(test))))
  tree = tree_in(:bushy, 1_000_000)
  results = run(set, tree)
  root = NodeId { position: 0 }
  for id in bounded {
    expect_pace(
      "banned things outside a boundary",
      () => {
        why = results.explain(id, root)
        confirm("banned things", why.is_match and why.reasons.size == 3002)
      },
      () => _ = results.explain(unbounded, root),
    )
  }
}

// Explains every kind of search, with boundary nodes that are absent, rare, common or everywhere.
fn check_boundaries(form: Form) {
  tree = tree_in(form, 100_000)
  any_node = Selector<Test>.any_node()
  var set = SelectorSet<Test>.new(), pairs = List<(Text, SelectorId, SelectorId)>()
  for relation in far_relations {
    for (name, wanted) in wanted_relatives() {
      unbounded = set.add((copy any_node).having(relation, wanted))
      for i, boundary in [missing(), one_in(1000), one_in(10), one_in(2), one_in(1)] {
        bounded = set.add((copy any_node).having(relation, wanted, boundary))
        pairs.push(("{name} {relation} with boundary {i}, in a {form} tree", bounded, unbounded))
      }
    }
  }

  results = run(set, tree)
  for (what, bounded, unbounded) in pairs {
    for position in [0, tree.size() / 2, tree.size() - 1] {
      expect_pace(
        "{what}, from {position}",
        () => _ = results.explain(bounded, NodeId { position }),
        () => _ = results.explain(unbounded, NodeId { position }),
      )
    }
  }
}

fn main() {
  for form in Form.all { check_boundaries(form) }
  check_banned_things()
}
