import selectors { Selector }

import ./documents { parse, tag }

test "a child is one level down, and a descendant is any number" {
  document = parse("a(b c(b) a(b))")
  expect document.select(tag('a').child(tag('b'))) == [1, 5]
  expect document.select(tag('a').descendant(tag('b'))) == [1, 3, 5]
  expect document.select(Selector<Char>.root().child(tag('b'))) == [1]
  expect document.select(tag('b').lacking(:ancestor, tag('c'))) == [1, 5]
}

test "a node isn't its own descendant" {
  expect parse("a(a)").select(tag('a').descendant(tag('a'))) == [1]
}

test "a match with many routes appears once, in document order" {
  document = parse("a(a(a(a(b)) b) b)")
  expect document.select(tag('a').descendant(tag('a')).descendant(tag('b'))) == [4, 5]
}

test "the nearest ancestor isn't the only one that's tried" {
  expect parse("a(b(x(b(c))))").select(tag('a').child(tag('b')).descendant(tag('c'))) == [4]
}

test "a next sibling is adjacent, and a later one needn't be" {
  document = parse("x(b a b c b)")
  expect document.select(tag('a').next_sibling(tag('b'))) == [3]
  expect document.select(tag('a').later_sibling(tag('b'))) == [3, 5]
  expect document.select(tag('b').having(:next_sibling, tag('c'))) == [3]
  expect document.select(tag('b').having(:later_sibling, tag('c'))) == [1, 3]
}

test "cousins aren't siblings" {
  document = parse("x(x(a) x(b))")
  expect document.select(tag('a').next_sibling(tag('b'))) == []
  expect document.select(tag('a').later_sibling(tag('b'))) == []
  expect document.select(tag('a').having(:next_sibling, tag('b'))) == []
  expect document.select(tag('a').having(:later_sibling, tag('b'))) == []
}
