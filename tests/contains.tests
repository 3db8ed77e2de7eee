// Selectors that look down the tree.

import ./documents { parse, tag }

test "every second row inside a table that has a caption" {
  document = parse("d(t(r r) t(c b(r r r r)) r r)")
  rows = tag("t").having(:child, tag("c")).descendant(tag("r").nth(2, step: 2))
  expect document.select(rows) == [8, 10]
}

test "contains looks at any depth, but not at the node itself" {
  document = parse("a(a(x(b)) a)")
  expect document.select(tag("a").contains(tag("b"))) == [0, 1]
  expect document.select(tag("a").contains(tag("a"))) == [0]
  expect document.select(tag("a").having(:child, tag("b"))) == []
}

test "a selector inside contains means what it does outside" {
  document = parse("x(d(t(p)) t(d(p)) t(p))")
  expect document.select(tag("t").contains(tag("d").descendant(tag("p")))) == [2, 4]
  expect document.select(tag("t").contains(tag("d").contains(tag("p")))) == [4]
  expect document.select(tag("t").contains(tag("p").lacking(:ancestor, tag("d")))) == [7]
}

test "a selector can go down and up any number of times" {
  document = parse("x(a(b(c) d) a(b d) a(b(c)))")
  d_beside_full_b = tag("a").contains(tag("b").child(tag("c"))).child(tag("d"))
  expect document.select(d_beside_full_b) == [4]
  expect document.select(tag("a").contains(d_beside_full_b).descendant(tag("c"))) == [3]
}
