// Runs large trees of extreme shapes and large selectors, checks the answers, and prints the times.

import selectors { NodeId, Selector, SelectorSet, Tree }

import ./pace { Form, WrongAnswer, confirm, far_relations, tree_in }

const size = 1_000_000

// A node is a number, and a test asks for its remainder by 100.
fn remainder(wanted: Int) -> Selector<Int> { Selector.of(wanted) }
fn has_remainder(node: Int, wanted: Int) -> Bool { node % 100 == wanted }

// Adds `copies` selectors of each of four kinds, and checks one of each by arithmetic. In
// this form of tree, node n's parent has to be (n - 1) / fan_out.
fn run_shape(form: Form, fan_out: Int, copies: Int) {
  start = Clock.monotonic()
  tree = tree_in(form, size)
  var set = SelectorSet<Int>.new()
  ids = List.filled_by(copies, n => {
    (a, b) = (remainder(n % 100), remainder((n + 1 + n / 100) % 100))
    [
      set.add(a.child(b)),
      set.add(a.next_sibling(b)),
      set.add(a.descendant(b.nth(1))),
      set.add(Selector<Int>.root().contains(a.child(b))),
    ]
  })

  results = set.run(tree, has_remainder)
  found = ids.sum(kinds => kinds.sum(id => results.matches(id).size))
  Console.print(
    "{form}: {copies * 4} selectors, {set.step_count()} steps, {found} matches in {Clock.monotonic() - start}"
  )

  var children = 0, neighbors = 0, firsts = 0
  for node in 1..size by 100 {
    children += Int((node - 1) / fan_out % 100 == 0)
    neighbors += Int((node - 1) % fan_out > 0)
    firsts += Int((node - 1) % fan_out < 100)
  }

  counts = ids[0].map(id => results.matches(id).size)
  confirm("{form}'s counts", counts == [children, neighbors, firsts, 1] and set.pass_count() == 2)
  last = results.matches(ids[0][2]).last() else fail WrongAnswer { what: "{form}'s last match" }
  confirm("{form}'s witnesses", results.witnesses(ids[0][3], NodeId { position: 0 })?.size == 2)
  confirm("{form}'s explanation", results.explain(ids[0][2], last).is_match)
}

// Runs 1,000 rules like "a section that contains a paragraph with these ancestors".
fn run_further_passes(ancestors: Size, match_count: Int) {
  start = Clock.monotonic()
  var set = SelectorSet<Int>.new(prefers_further_passes: true)
  ids = List.filled_by(1000, i => {
    parts = List.filled_by(2 + ancestors, j => remainder((i + j * (1 + i / 100)) % 100))
    var inner = copy parts[1]
    for ancestor in parts[2..] { inner = inner.having(:ancestor, ancestor) }
    set.add((copy parts[0]).contains(inner))
  })

  tree = tree_in(:bushy, size)
  results = set.run(tree, has_remainder)
  found = ids.sum(id => results.matches(id).size)
  Console.print("{ancestors} ancestors: {set.step_count()} steps in {Clock.monotonic() - start}")
  confirm("the rules with {ancestors} ancestors", found == match_count and set.pass_count() == 3)
}

// Nothing may recurse over a selector, or copy it at each link.
fn run_long_selector() {
  links = 50_000
  start = Clock.monotonic()
  var chain = Selector<Int>.root()
  for _ in 0..links {
    chain = chain.next_sibling(remainder(0)).or_else(remainder(1))
  }

  var set = SelectorSet<Int>.new()
  id = set.add(Selector<Int>.any_node().contains(chain))
  tree = tree_in(:wide, 1000)
  results = set.run(tree, has_remainder)
  root = NodeId { position: 0 }
  confirm("the long selector", results.matches(id) == [root] and results.explain(id, root).is_match)
  Console.print("a selector of {links} links in {Clock.monotonic() - start}")
}

// Explains why the root has no descendant that fits, and checks which one is named.
fn run_miss(name: Str, selector: Selector<Int>, tree: Tree<Int>, closest: Int) {
  var set = SelectorSet<Int>.new()
  id = set.add(selector)
  results = set.run(tree, (node, wanted) => node == wanted)
  start = Clock.monotonic()
  reasons = results.explain(id, NodeId { position: 0 }).reasons
  Console.print("{name}: explained in {Clock.monotonic() - start}")
  confirm(name, reasons[0].fact is :no_relative_fits(_, named) and tree.node(named) == closest)
}

// Here a test asks for one node by its number, and only the tree's last node gets anywhere.
fn run_misses() {
  any_node = Selector<Int>.any_node()
  for form in [Form.deep, :bushy, :wide] {
    run_miss(
      "a million nodes in a {form} tree",
      Selector<Int>.any_node().contains(choices(10, size - 1)),
      tree_in(form, size),
      size - 1,
    )
  }

  (tree, last) = (tree_in(:bushy, 10_000), 9999)
  run_miss("a long or_else", any_node.contains(choices(50_000, last)), tree, last)

  var chain = Selector<Int>.of(last)
  for _ in 0..50_000 { chain = chain.also(Selector.of(last)) }
  run_miss("a long also", any_node.contains(chain.also(Selector.of(-1))), tree, last)

  part = choices(500, last)
  var uses = any_node.contains(part)
  for n in 0..500 {
    uses = uses.or_else(Selector<Int>.any_node().contains((copy part).also(Selector.of(n))))
  }

  run_miss("a long part that's used many times", uses, tree, last)

  var renamed = choices(1, last)
  for n in 0..50_000 { renamed = renamed.named("name {n}") }
  run_miss("a part with many names", any_node.contains(renamed), tree, last)
}

// Returns an or_else of many pairs of tests. Only one node passes any first test, and none passes a
// second.
fn choices(count: Int, node: Int) -> Selector<Int> {
  var selector = Selector<Int>.of(node).also(Selector.of(-1))
  for n in 1..count {
    selector = selector.or_else(Selector<Int>.of(-1 - n % 250).also(Selector.of(-1 - n / 250)))
  }

  selector
}

// Reports on every node, of which all but the root have to look at the whole tree if asked alone.
fn run_reports(form: Form) {
  tree = tree_in(form, size)
  var set = SelectorSet<Int>.new()
  has_last = Selector<Int>.of(0).contains(Selector.of(size - 1))
  has_near_miss = Selector<Int>.of(0).contains(choices(1, size - 1))
  (hit, miss) = (
    set.add(has_last.descendant(Selector.any_node())),
    set.add(has_near_miss.descendant(Selector.any_node())),
  )
  results = set.run(tree, (node, wanted) => node == wanted)
  nodes = results.matches(hit)
  start = Clock.monotonic()
  linked = results.witnesses_of_each(hit, nodes).count(chain => {
    chain is some([up, down]) and up.to.position == 0 and tree.node(down.to) == size - 1
  })

  explained = results.explain_each(miss, nodes).count(why => {
    why.reasons[1].fact is :no_relative_fits(_, named) and tree.node(named) == size - 1
  })

  Console.print("{form}: reported on every node in {Clock.monotonic() - start}")
  confirm("the reports in a {form} tree", linked == size - 1 and explained == size - 1)
}

// Looks in every direction for the nodes at the tree's ends, and reports on every node. A node is a
// boundary if its number is a multiple of `gap`.
fn run_boundaries(form: Form, gap: Int) {
  tree = tree_in(form, size)
  nodes = List.filled_by(size, position => NodeId { position })
  for relation in far_relations {
    start = Clock.monotonic()
    var set = SelectorSet<Bool>.new()
    (end, boundary) = (Selector.of(true), Selector.of(false))
    within = set.add(Selector<Bool>.any_node().having(relation, end, boundary))
    anywhere = set.add(Selector<Bool>.any_node().having(relation, end))
    results = set.run(tree, (node, is_end) => if is_end {
      node <= 1 or node == size - 1
    } else {
      node > 0 and node % gap == 0
    })

    linked = results.witnesses_of_each(within, nodes).count(chain => chain is not none)
    cut_off = results.explain_each(within, nodes)
      .count(why => why.reasons.any(reason => reason.fact is :cut_off(_, _, _)))
    Console.print(
      "{form}, {relation}: {linked} in reach and {cut_off} cut off in {Clock.monotonic() - start}"
    )
    confirm(
      "the boundaries in a {form} tree",
      linked == results.matches(within).size and linked + cut_off == results.matches(anywhere).size,
    )
  }
}

// Reports on every node by a selector with names. Only the root counts as the ancestor that's
// wanted.
fn run_names(form: Form) {
  tree = tree_in(form, size)
  var set = SelectorSet<Int>.new()
  holder =
    Selector<Int>.of(0).contains(Selector<Int>.of(size - 1).named("the last")).named("the top")
  held = set.add(holder.descendant(Selector.any_node()).named("held"))
  results = set.run(tree, (node, wanted) => node == wanted)
  nodes = results.matches(held)
  start = Clock.monotonic()
  linked = results.witnesses_of_each(held, nodes).count(chain => chain?.size == 2)
  explained = results.explain_each(held, nodes).count(why => {
    why.reasons[0].fact is :counts_as("held") and why.reasons[2].fact is :counts_as("the top")
  })

  Console.print("{form}: reported with names in {Clock.monotonic() - start}")
  confirm("the names in a {form} tree", linked == size - 1 and explained == size - 1)
}

fn main() {
  run_shape(:bushy, 8, 250)
  run_shape(:wide, size, 250)
  run_shape(:deep, 1, 10)
  run_further_passes(3, 35)
  run_further_passes(5, 0)
  run_long_selector()
  run_misses()
  for form in [Form.deep, :bushy, :wide] { run_reports(form) }
  for form in [Form.deep, :wide] { run_names(form) }
  for (form, gap) in [(Form.deep, 300_000), (:bushy, 3), (:wide, 300_000)] {
    run_boundaries(form, gap)
  }
}
