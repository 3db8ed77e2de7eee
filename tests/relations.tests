import selectors { Selector }

import ./documents { parse, tag }

test "a child is one level down, and a descendant is any number" {
  document = parse("a(b c(b) a(b))")
  expect document.select(tag("a").child(tag("b"))) == [1, 5]
  expect document.select(tag("a").descendant(tag("b"))) == [1, 3, 5]
  expect document.select(Selector<Text>.root().child(tag("b"))) == [1]
  expect document.select(tag("b").lacking(:ancestor, tag("c"))) == [1, 5]
}

test "a node isn't its own descendant" {
  expect parse("a(a)").select(tag("a").descendant(tag("a"))) == [1]
}

test "a match with many routes appears once, in document order" {
  document = parse("a(a(a(a(b)) b) b)")
  expect document.select(tag("a").descendant(tag("a")).descendant(tag("b"))) == [4, 5]
}

test "the nearest ancestor isn't the only one that's tried" {
  expect parse("a(b(x(b(c))))").select(tag("a").child(tag("b")).descendant(tag("c"))) == [4]
}

test "a next sibling is adjacent, and a later one needn't be" {
  document = parse("x(b a b c b)")
  expect document.select(tag("a").next_sibling(tag("b"))) == [3]
  expect document.select(tag("a").later_sibling(tag("b"))) == [3, 5]
  expect document.select(tag("b").having(:next_sibling, tag("c"))) == [3]
  expect document.select(tag("b").having(:later_sibling, tag("c"))) == [1, 3]
}

test "cousins aren't siblings" {
  document = parse("x(x(a) x(b))")
  expect document.select(tag("a").next_sibling(tag("b"))) == []
  expect document.select(tag("a").later_sibling(tag("b"))) == []
  expect document.select(tag("a").having(:next_sibling, tag("b"))) == []
  expect document.select(tag("a").having(:later_sibling, tag("b"))) == []
}

test "nth counts only the siblings that match, and starts again under each parent" {
  document = parse("t(h(r r) b(r x r r x r r))")
  expect document.select(tag("r").nth(2, step: 2)) == [3, 7, 10]
  expect document.select(tag("r").nth(1)) == [2, 5]
  expect document.select(tag("r").nth_last(1)) == [3, 11]
  expect document.select(tag("r").nth_last(4, step: 1)) == [5, 7]
  expect document.select(Selector<Text>.any_node().nth(2).also(tag("r"))) == [3]
}

test "the root is first and last" { expect parse("a").select(tag("a").nth(1).nth_last(1)) == [0] }

test "a huge rank or step is just never reached" {
  document = parse("x(a a)")
  expect document.select(tag("a").nth(Int.max_value(), step: 1)) == []
  expect document.select(tag("a").nth(1, step: 1 << 56)) == [1]
}
