// What the scripts share that check one question's time against another's. They only compare times,
// so a slow machine passes too.

import selectors { Relation, Results, Selector, SelectorSet, Tree }

pub data TooSlow { what: Text, time: Duration, yardstick: Duration }

pub data WrongAnswer { what: Text }

const a_few = 6

fn time_of<E>(call: fn() fails E, repeats: Int) -> Duration fails E {
  start = Clock.monotonic()
  for _ in 0..repeats { call() }
  Clock.monotonic() - start
}

// Quick calls are repeated until they can be measured. A busy machine can stall one measurement,
// but a slow call is slow on every try.
pub fn expect_pace<E>(what: Str, call: fn() fails E, yardstick: fn() fails E) fails TooSlow | E {
  var repeats = 1, tries = 0
  loop {
    allowed = time_of(yardstick, repeats)
    if allowed < 500us {
      repeats *= 2
      continue
    }

    time = time_of(call, repeats)
    if time <= allowed * a_few + 1ms { return }
    tries += 1
    if tries == 8 or time > 30s { fail TooSlow { what, time, yardstick: allowed } }
  }
}

pub fn confirm(what: Str, is_right: Bool) {
  if not is_right { fail WrongAnswer { what } }
}

pub type Form = wide | deep | comb | bushy | binary | broom | star | strands

// Returns a tree whose nodes are numbered level by level.
pub fn tree_in(form: Form, size: Int) -> Tree<Int> {
  Tree<Int>.of(0, node => {
    (first, count) = match form {
      :wide => (1, if node == 0 { size } else { 0 })
      :deep => (node + 1, 1)
      :comb => (node + 1, if node % 2 == 0 { 2 } else { 0 })
      :bushy => (node * 8 + 1, 8)
      :binary => (node * 2 + 1, 2)
      :broom => (node + 1, if node < 60 { 1 } else if node == 60 { size } else { 0 })
      :star => if node == 0 { (1, size / 2) } else { (node + size / 2, 1) }
      :strands => if node == 0 { (1, 300) } else { (node + 300, 1) }
    }

    List.filled_by((size - first).clamp(0, count), i => first + i)
  })
}

// Some nodes all over the tree pass `one_in`, with no pattern.
pub type Test = is_at_an_end | one_in(Int) | is_missing(Int) | remainder_by_200(Int)

pub fn run(set: SelectorSet<Test>, tree: Tree<Int>) -> Results<Int, Test> {
  from set, tree

  set.run(tree, (node, test) => passes(node, test, tree.size()))
}

fn passes(node: Int, test: Test, size: Int) -> Bool {
  match test {
    :is_at_an_end => node <= 1 or node == size - 1
    :one_in(n) => node * node % 1_000_003 % n == 0
    :is_missing(_) => false
    :remainder_by_200(wanted) => node % 200 == wanted
  }
}

pub fn one_in(n: Int) -> Selector<Test> { Selector.of(Test.one_in(n)) }
pub fn missing(n: Int = 0) -> Selector<Test> { Selector.of(Test.is_missing(n)) }

pub fn wanted_relatives() -> List<(Text, Selector<Test>)> {
  [
    ("the next", one_in(1)),
    ("a far", Selector.of(Test.is_at_an_end)),
    ("a missing", missing()),
    ("the closest", one_in(4).also(missing())),
  ]
}

pub const far_relations = [Relation.ancestor, :descendant, :earlier_sibling, :later_sibling]
