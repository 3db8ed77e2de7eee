// Checks that asking about a list of nodes takes at most a few times as long as a loop over it.

import selectors { NodeId, Relation, Results, Selector, SelectorId, SelectorSet }

import ./pace {
  Form, Test, confirm, expect_pace, far_relations, missing, one_in, plain_forms, run, tree_in,
  wanted_relatives,
}

fn check_list(what: Str, results: Results<Int, Test>, id: SelectorId, nodes: [NodeId]) {
  confirm(what, results.explain_each(id, nodes) == nodes.map(node => results.explain(id, node)))
  expect_pace(
    "the witnesses of {what}",
    () => _ = results.witnesses_of_each(id, nodes),
    () => _ = nodes.map(node => results.witnesses(id, node)),
  )
  expect_pace(
    "the explanations of {what}",
    () => _ = results.explain_each(id, nodes),
    () => _ = nodes.map(node => results.explain(id, node)),
  )
}

// Every search ends at the node just above.
fn check_long_chain() {
  var chain = one_in(1), set = SelectorSet<Test>.new()
  for _ in 0..1000 { chain = chain.descendant(one_in(1)) }
  id = set.add(chain)
  tree = tree_in(:deep, 100_000)
  results = run(set, tree)
  for count in [8, 1000] {
    nodes = List.filled_by(count, i => NodeId { position: tree.size() - count + i })
    check_list("a line's last {count} nodes", results, id, nodes)
    confirm("the chains", results.witnesses_of_each(id, nodes).all(found => {
      found is some(links)
        and links.size == 1000
        and links.all(link => link.to.position == link.from.position - 1)
    }))
  }
}

// Returns an or_else of many selectors, so that a miss asks about each.
fn any_of(count: Size, make: fn(Int) -> Selector<Test>) -> Selector<Test> {
  var selector = make(0)
  for n in 1..count { selector = selector.or_else(make(n)) }
  selector
}

fn questions() -> List<(Text, Selector<Test>)> {
  any_node = Selector<Test>.any_node()
  var questions: List<(Text, Selector<Test>)> = [
    ("many ranks", any_of(50, n => (copy any_node).except(missing(n)).nth(1_000_000))),
  ]

  long_miss = any_of(100, n => missing(n).also(missing()))
  for relation in far_relations.list() + [Relation.child] {
    for (name, wanted) in wanted_relatives() + [("a long miss's closest", copy long_miss)] {
      questions.push(("{name} {relation}", (copy any_node).having(relation, wanted)))
      questions.push(
        ("{name} {relation} in reach", (copy any_node).having(relation, wanted, one_in(1000)))
      )
    }
  }

  questions
}

// Asks every kind of question about lists that are too short for sharing to pay, or only just long
// enough. Their nodes are from the top of the tree, or from all over it.
fn check_questions(form: Form) {
  tree = tree_in(form, 20_000)
  var set = SelectorSet<Test>.new()
  asked = questions().map(((name, selector)) => (name, set.add(selector)))
  results = run(set, tree)
  for (count, stride) in [(2, 19_999), (10, 7919), (50, 1), (50, 7919)] {
    nodes = List.filled_by(count, i => NodeId { position: i * stride % tree.size() })
    for (name, id) in asked {
      check_list("{name}, for {count} nodes {stride} apart in a {form} tree", results, id, nodes)
    }
  }
}

// Asks which relative comes closest to fitting a thousand alternatives, for a few nodes and for
// many. They're taken from the tree's two ends in turn.
fn check_long_misses(form: Form) {
  any_node = Selector<Test>.any_node()
  long_miss = missing().or_else(any_of(1000, n => missing(n + 1).also(missing())))
  var set = SelectorSet<Test>.new(), asked = List<(Text, SelectorId)>()
  for relation in Relation.all {
    asked.push(("{relation}", set.add((copy any_node).having(relation, copy long_miss))))
  }

  for relation in far_relations {
    for i, boundary in [Selector.of(Test.is_beside_an_end), copy any_node] {
      bounded = set.add((copy any_node).having(relation, copy long_miss, boundary))
      asked.push(("{relation} with boundary {i}", bounded))
    }
  }

  tree = tree_in(form, 15_000)
  results = run(set, tree)
  for count in [2, 6, 20, 60] {
    nodes = List.filled_by(count, i => {
      NodeId { position: if i % 2 == 0 { i / 2 } else { tree.size() - 1 - i / 2 } }
    })

    for (name, id) in asked {
      check_list("a long miss's {name}, for {count} nodes in a {form} tree", results, id, nodes)
    }
  }
}

fn main() {
  for form in Form.all { check_questions(form) }
  for form in plain_forms { check_long_misses(form) }
  check_long_chain()
}
