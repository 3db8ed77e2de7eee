// Which relative an explanation says comes closest.

import selectors { Selector, SelectorSet }

import ./documents { id, parse }

fn named(name: Text) -> Selector<Text> { Selector.of(name) }

// Explains a node of a tree such as "doc(a.b c)", where the node a.b passes the tests a and b.
fn why(tree_text: Str, selector: Selector<Text>, node: Int) -> Text {
  names = tree_text.replace("(", " ").replace(")", " ").words().map(name => "{name}")

  // parse wants one letter for each node.
  var skeleton = "{tree_text}"
  for name in names {
    (before, after) = skeleton.cut_text(name)
    skeleton = "{before}*{after else ""}"
  }

  tree = parse(skeleton).tree()

  var set = SelectorSet<Text>.new()
  added = set.add(selector)
  set
    .run(tree, (each, wanted) => names[each].split('.').has(wanted))
    .explain(added, id(node))
    .outline(each => "{names[each.position]} {each.position}")
}

fn rows() -> Selector<Text> {
  named("table")
    .having(:child, named("caption"))
    .or_else(named("grid").having(:child, named("label")))
    .descendant(named("row"))
}

test "an ancestor that gets part of the way through one side of an or_else comes closest" {
  expect why("doc(table(body(row)))", rows(), 3) == """
    row 3 has no ancestor that fits, and table 1 comes closest
      table 1 has no child that fits, and body 2 comes closest
        body 2 fails the test caption
      table 1 fails the test grid
    """
}

test "so does such a descendant" {
  picture = named("img").also(named("alt")).or_else(named("svg").also(named("title")))
  expect why("section(p img)", named("section").contains(picture), 0) == """
    section 0 has no descendant that fits, and img 2 comes closest
      img 2 fails the test alt
      img 2 fails the test svg
    """
}

test "it makes no difference how also is bracketed" {
  (a, b, c) = (named("a"), named("b"), named("c"))
  all_three = if each(false, true) { a.also(b.also(c)) } else { a.also(b).also(c) }
  expect why("doc(a.b(a(x)))", all_three.descendant(named("x")), 3) == """
    x 3 has no ancestor that fits, and a.b 1 comes closest
      a.b 1 fails the test c
    """
}

test "a tie between the sides of an or_else goes to the nearer relative" {
  expect why("doc(table(grid(body(row))))", rows(), 4) == """
    row 4 has no ancestor that fits, and grid 2 comes closest
      grid 2 fails the test table
      grid 2 has no child that fits, and body 3 comes closest
        body 3 fails the test label
    """
}

test "if no relative meets a condition, the nearest comes closest" {
  expect why("doc(div(body(row)))", rows(), 3) == """
    row 3 has no ancestor that fits, and body 2 comes closest
      body 2 fails the test table
      body 2 fails the test grid
    """
}

fn abc() -> Selector<Text> { named("a").also(named("b")).also(named("c")) }

test "a missed or_else counts as its better side" {
  selector = abc().or_else(named("d").also(named("e"))).later_sibling(named("x"))
  expect why("doc(a.b d p x)", selector, 4) == """
    x 4 has no earlier sibling that fits, and a.b 1 comes closest
      a.b 1 fails the test c
      a.b 1 fails the test d
    """
}

test "an or_else that's met counts as its longer side" {
  selector = abc().or_else(named("d")).also(named("e")).later_sibling(named("x"))
  expect why("doc(d a.b p x)", selector, 4) == """
    x 4 has no earlier sibling that fits, and d 1 comes closest
      d 1 fails the test e
    """
}
