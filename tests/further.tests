// A set that prefers further passes to rewriting a selector.

import selectors { Selector, SelectorSet }

// Returns the kind of set that takes the least memory.
fn lean_set() -> SelectorSet<Int> { SelectorSet.new() }

// Adds 1,000 rules like "a section that contains a paragraph with these ancestors".
fn add_rules(edit set: SelectorSet<Int>, ancestors: Size) {
  for i in 0..1000 {
    parts = List.filled_by(2 + ancestors, j => Selector<Int>.of((i + j * (1 + i / 100)) % 100))
    var inner = copy parts[1]
    for ancestor in parts[2..] { inner = inner.having(:ancestor, ancestor) }
    _ = set.add((copy parts[0]).contains(inner))
  }
}

test "a thousand rules about ancestors inside a contains take a few steps each" {
  (ancestors, most_steps) = each((3, 8000), (5, 10_000))
  var set = lean_set()
  add_rules(edit set, ancestors)
  expect set.step_count() < most_steps
  expect set.pass_count() == 3
}

test "an ordinary set keeps them to two passes, with more steps" {
  var set = SelectorSet<Int>.new()
  add_rules(edit set, 3)
  expect set.step_count() == 72_702 and set.pass_count() == 2
}
