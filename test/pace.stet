// Checks that questions take at most a few times as long as others that are just as hard. It only
// compares times, so a slow machine passes too.

import selectors { NodeId, Selector, SelectorSet, Tree }

data TooSlow { what: Text, time: Duration, yardstick: Duration }

data WrongAnswer { what: Text }

const a_few = 6

fn time_of<E>(call: fn() fails E) -> Duration fails E {
  start = Clock.monotonic()
  call()
  Clock.monotonic() - start
}

// A busy machine can stall one measurement, but a slow call is slow on every try.
fn expect_pace<E>(what: Str, call: fn() fails E, yardstick: fn() fails E) fails TooSlow | E {
  for tries_left in reverse 0..5 {
    (time, allowed) = (time_of(call), time_of(yardstick))
    if time <= allowed * a_few + 1ms { return }
    if tries_left == 0 or time > 20s { fail TooSlow { what, time, yardstick: allowed } }
  }
}

fn confirm(what: Str, is_right: Bool) {
  if not is_right { fail WrongAnswer { what } }
}

// Node n's parent is (n - 1) / fan_out.
fn tree_of(size: Int, fan_out: Int) -> Tree<Int> {
  Tree<Int>.of(0, parent => {
    first = parent * fan_out + 1
    List.filled_by((size - first).clamp(0, fan_out), i => first + i)
  })
}

// The file has none of 1,000 banned things, outside a code block.
fn nothing_banned(code_block: Selector<Int>?) -> Selector<Int> {
  var selector = Selector<Int>.root()
  for i in 0..1000 {
    banned = Selector<Int>.of(i % 50).also(Selector.of(50 + i / 50))
    selector = selector.lacking(:descendant, banned, boundary: code_block)
  }

  selector
}

// No node passes the test 999, and 5,000 pass 199.
fn check_banned_things() {
  var set = SelectorSet<Int>.new()
  unbounded = set.add(nothing_banned(none))
  bounded = [999, 199].map(test => set.add(nothing_banned(Selector<Int>.of(test))))
  tree = tree_of(1_000_000, 8)
  results = set.run(tree, (node, test) => node % 200 == test)
  root = NodeId { position: 0 }
  for id in bounded {
    expect_pace(
      "banned things outside a boundary",
      () => {
        why = results.explain(id, root)
        confirm("banned things", why.is_match and why.reasons.size == 3002)
      },
      () => _ = results.explain(unbounded, root),
    )
  }
}

fn main() { check_banned_things() }
