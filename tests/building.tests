// Long selectors are built promptly. A test that copied one at each link would run out of time.

import ./documents { parse, tag }

test "a long list of alternatives can be built from its end" {
  var choices = tag('b')
  for _ in 0..20_000 { choices = tag('a').or_else(choices) }
  expect parse("x(a b c)").select(choices) == [1, 2]
}
