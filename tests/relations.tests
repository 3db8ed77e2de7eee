import selectors { Selector }

import ./documents { parse, tag }

test "a child is one level down, and a descendant is any number" {
  document = parse("a(b c(b) a(b))")
  expect document.select(tag('a').child(tag('b'))) == [1, 5]
  expect document.select(tag('a').descendant(tag('b'))) == [1, 3, 5]
  expect document.select(Selector<Char>.root().child(tag('b'))) == [1]
  expect document.select(tag('b').lacking(:ancestor, tag('c'))) == [1, 5]
}

test "a node isn't its own descendant" {
  expect parse("a(a)").select(tag('a').descendant(tag('a'))) == [1]
}

test "a match with many routes appears once, in document order" {
  document = parse("a(a(a(a(b)) b) b)")
  expect document.select(tag('a').descendant(tag('a')).descendant(tag('b'))) == [4, 5]
}

test "the nearest ancestor isn't the only one that's tried" {
  expect parse("a(b(x(b(c))))").select(tag('a').child(tag('b')).descendant(tag('c'))) == [4]
}
