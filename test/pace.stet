// Checks that questions take at most a few times as long as others that are just as hard. It only
// compares times, so a slow machine passes too.

import selectors { NodeId, Relation, Selector, SelectorId, SelectorSet, Tree }

data TooSlow { what: Text, time: Duration, yardstick: Duration }

data WrongAnswer { what: Text }

const a_few = 6

fn time_of<E>(call: fn() fails E, repeats: Int) -> Duration fails E {
  start = Clock.monotonic()
  for _ in 0..repeats { call() }
  Clock.monotonic() - start
}

// Quick calls are repeated until they can be measured. A busy machine can stall one measurement,
// but a slow call is slow on every try.
fn expect_pace<E>(what: Str, call: fn() fails E, yardstick: fn() fails E) fails TooSlow | E {
  var repeats = 1, tries = 0
  loop {
    allowed = time_of(yardstick, repeats)
    if allowed < 500us {
      repeats *= 4
      continue
    }

    time = time_of(call, repeats)
    if time <= allowed * a_few + 1ms { return }
    tries += 1
    if tries == 8 or time > 30s { fail TooSlow { what, time, yardstick: allowed } }
  }
}

fn confirm(what: Str, is_right: Bool) {
  if not is_right { fail WrongAnswer { what } }
}

// Node n's parent is (n - 1) / fan_out.
fn tree_of(size: Int, fan_out: Int) -> Tree<Int> {
  Tree<Int>.of(0, parent => {
    first = parent * fan_out + 1
    List.filled_by((size - first).clamp(0, fan_out), i => first + i)
  })
}

// The file has none of 1,000 banned things, outside a code block.
fn nothing_banned(code_block: Selector<Int>?) -> Selector<Int> {
  var selector = Selector<Int>.root()
  for i in 0..1000 {
    banned = Selector<Int>.of(i % 50).also(Selector.of(50 + i / 50))
    selector = selector.lacking(:descendant, banned, boundary: code_block)
  }

  selector
}

// No node passes the test 999, and 5,000 pass 199.
fn check_banned_things() {
  var set = SelectorSet<Int>.new()
  unbounded = set.add(nothing_banned(none))
  bounded = [999, 199].map(test => set.add(nothing_banned(Selector<Int>.of(test))))
  tree = tree_of(1_000_000, 8)
  results = set.run(tree, (node, test) => node % 200 == test)
  root = NodeId { position: 0 }
  for id in bounded {
    expect_pace(
      "banned things outside a boundary",
      () => {
        why = results.explain(id, root)
        confirm("banned things", why.is_match and why.reasons.size == 3002)
      },
      () => _ = results.explain(unbounded, root),
    )
  }
}

type Form = wide | deep | comb | bushy | binary | broom | star | strands

// Returns a tree whose nodes are numbered level by level.
fn tree_in(form: Form, size: Int) -> Tree<Int> {
  Tree<Int>.of(0, node => {
    (first, count) = match form {
      :wide => (1, if node == 0 { size } else { 0 })
      :deep => (node + 1, 1)
      :comb => (node + 1, if node % 2 == 0 { 2 } else { 0 })
      :bushy => (node * 8 + 1, 8)
      :binary => (node * 2 + 1, 2)
      :broom => (node + 1, if node < 60 { 1 } else if node == 60 { size } else { 0 })
      :star => if node == 0 { (1, size / 2) } else { (node + size / 2, 1) }
      :strands => if node == 0 { (1, 300) } else { (node + 300, 1) }
    }

    List.filled_by((size - first).clamp(0, count), i => first + i)
  })
}

// Some nodes all over the tree pass `one_in`, with no pattern.
type Test = is_at_an_end | one_in(Int) | is_missing(Int)

fn passes(node: Int, test: Test, size: Int) -> Bool {
  match test {
    :is_at_an_end => node <= 1 or node == size - 1
    :one_in(n) => node * node % 1_000_003 % n == 0
    :is_missing(_) => false
  }
}

fn one_in(n: Int) -> Selector<Test> { Selector.of(Test.one_in(n)) }
fn missing(n: Int = 0) -> Selector<Test> { Selector.of(Test.is_missing(n)) }

fn wanted_relatives() -> List<(Text, Selector<Test>)> {
  [
    ("the next", one_in(1)),
    ("a far", Selector.of(Test.is_at_an_end)),
    ("a missing", missing()),
    ("the closest", one_in(4).also(missing())),
  ]
}

const far_relations = [Relation.ancestor, :descendant, :earlier_sibling, :later_sibling]

// Explains every kind of search, with boundary nodes that are absent, rare, common or everywhere.
fn check_boundaries(form: Form) {
  tree = tree_in(form, 100_000)
  any_node = Selector<Test>.any_node()
  var set = SelectorSet<Test>.new(), pairs = List<(Text, SelectorId, SelectorId)>()
  for relation in far_relations {
    for (name, wanted) in wanted_relatives() {
      unbounded = set.add((copy any_node).having(relation, wanted))
      for i, boundary in [missing(), one_in(1000), one_in(10), one_in(2), one_in(1)] {
        bounded = set.add((copy any_node).having(relation, wanted, boundary))
        pairs.push(("{name} {relation} with boundary {i}, in a {form} tree", bounded, unbounded))
      }
    }
  }

  results = set.run(tree, (node, test) => passes(node, test, tree.size()))
  for (what, bounded, unbounded) in pairs {
    for position in [0, 60, tree.size() / 2, tree.size() - 1] {
      expect_pace(
        "{what}, from {position}",
        () => _ = results.explain(bounded, NodeId { position }),
        () => _ = results.explain(unbounded, NodeId { position }),
      )
    }
  }
}

fn main() {
  for form in Form.all { check_boundaries(form) }
  check_banned_things()
}
