// What the scripts share: forms of tree, node tests, and checks of answers and of times. A time is
// only ever compared with another, so a slow machine passes too.

import selectors { Relation, Results, Selector, SelectorSet, Tree }

pub data Timing { time: Duration, allowed: Duration }

pub data TooSlow { what: Text, timing: Timing }

pub data WrongAnswer { what: Text }

const a_few = 6

fn time_of<E>(call: fn() fails E, repeats: Int) -> Duration fails E {
  start = Clock.monotonic()
  for _ in 0..repeats { call() }
  Clock.monotonic() - start
}

// A busy machine can stall one measurement, but a slow call is slow on every try. Returns the
// first timing that's good enough.
pub fn expect_in_time<E>(what: Str, most_tries: Int, measure: fn() -> Timing fails E) -> Timing
    fails TooSlow | E {
  var tries = 0
  loop {
    timing = measure()
    if timing.time <= timing.allowed { return timing }
    tries += 1
    if tries == most_tries or timing.time > 30s { fail TooSlow { what, timing } }
  }
}

// Expects a call to take at most a few times as long as another. Quick calls are repeated until
// they can be measured.
pub fn expect_pace<E>(what: Str, call: fn() fails E, yardstick: fn() fails E) fails TooSlow | E {
  var repeats = 1
  _ = expect_in_time(what, 8, () => {
    var usual = time_of(yardstick, repeats)
    while usual < 500us {
      repeats *= 2
      usual = time_of(yardstick, repeats)
    }

    Timing { time: time_of(call, repeats), allowed: usual * a_few + 1ms }
  })
}

pub fn confirm(what: Str, is_right: Bool) {
  if not is_right { fail WrongAnswer { what } }
}

pub type Form = wide | deep | comb | bushy | binary | broom | star | strands

// These are the extremes of width and depth, and two forms in between.
pub const plain_forms = [Form.wide, :deep, :comb, :bushy]

// Returns a tree whose nodes are numbered level by level.
pub fn tree_in(form: Form, size: Int) -> Tree<Int> {
  Tree<Int>.of(0, node => {
    (first, count) = match form {
      :wide => (1, if node == 0 { size } else { 0 })
      :deep => (node + 1, 1)
      :comb => (node + 1, if node % 2 == 0 { 2 } else { 0 })
      :bushy => (node * 8 + 1, 8)
      :binary => (node * 2 + 1, 2)
      :broom => (node + 1, if node < 60 { 1 } else if node == 60 { size } else { 0 })
      :star => if node == 0 { (1, size / 2) } else { (node + size / 2, 1) }
      :strands => if node == 0 { (1, 300) } else { (node + 300, 1) }
    }

    List.filled_by((size - first).clamp(0, count), i => first + i)
  })
}

// Some nodes all over the tree pass `one_in`, with no pattern.
pub type Test =
  | is_at_an_end
  | is_beside_an_end
  | one_in(Int)
  | is_missing(Int)
  | remainder_by_200(Int)

pub fn run(set: SelectorSet<Test>, tree: Tree<Int>) -> Results<Int, Test> {
  from set, tree

  set.run(tree, (node, test) => passes(node, test, tree.size()))
}

fn passes(node: Int, test: Test, size: Int) -> Bool {
  match test {
    :is_at_an_end => node <= 1 or node == size - 1
    :is_beside_an_end => node == 2 or node == size - 2
    :one_in(n) => node * node % 1_000_003 % n == 0
    :is_missing(_) => false
    :remainder_by_200(wanted) => node % 200 == wanted
  }
}

pub fn one_in(n: Int) -> Selector<Test> { Selector.of(Test.one_in(n)) }
pub fn missing(n: Int = 0) -> Selector<Test> { Selector.of(Test.is_missing(n)) }

pub fn wanted_relatives() -> List<(Text, Selector<Test>)> {
  [
    ("the next", one_in(1)),
    ("a far", Selector.of(Test.is_at_an_end)),
    ("a missing", missing()),
    ("the closest", one_in(4).also(missing())),
  ]
}

pub const far_relations = [Relation.ancestor, :descendant, :earlier_sibling, :later_sibling]
