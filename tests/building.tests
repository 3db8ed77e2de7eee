// Long selectors are built promptly. If one were copied at each link, these would run out of time.

import selectors { Selector }

import ./documents { Document, parse, tag }
import ./model { Recipe }

const links = 40_000

test "a long list of alternatives can be built from its end" {
  var choices = tag("b")
  for _ in 0..links { choices = tag("a").or_else(choices) }
  expect parse("x(a b c)").select(choices) == [1, 2]
}

test "a selector can grow on either side of any operator" {
  (operator, is_on_left) = (each(Operator.all), each(true, false))
  document = parse("a.b(a(a.b b) a.b a)")
  var long = tag("b")
  for _ in 0..links {
    long = if is_on_left { operator.join(long, tag("a")) } else { operator.join(tag("a"), long) }
  }

  (a, b) = (Recipe.tag(:a), Recipe.tag(:b))
  link = if is_on_left { operator.recipe(b, a) } else { operator.recipe(a, b) }
  expect document.select(long) == expected_of_chain(link, document)
}

test "a selector can grow through its boundary, or beside one" {
  side = each(0..3)
  var long = tag("a")
  for _ in 0..links {
    long = match side {
      0 => long.having(:ancestor, tag("x"), boundary: tag("b"))
      1 => tag("a").contains(tag("a").or_else(long), boundary: tag("b"))
      else => tag("a").having(:earlier_sibling, tag("b"), boundary: long)
    }
  }

  expect parse("x(b(a) a(a) a)").select(long) == match side {
    0 => [3, 4, 5]
    1 => [3]
    else => [3]
  }
}

test "a selector can get a new name at each link, on either side or with no operator" {
  side = each(0..3)
  var long = tag("a")
  for link in 0..links {
    long = match side {
      0 => long.named("part {link}").or_else(tag("b"))
      1 => tag("b").or_else(long.named("part {link}"))
      else => long.named("part {link}")
    }
  }

  expect parse("x(a b c)").select(long) == if side < 2 { [1, 2] } else { [1] }
}

// Takes the model through a chain one link at a time, with the tag b on the matches so far.
fn expected_of_chain(link: Recipe, start: Document) -> List<Int> {
  var document = copy start
  for _ in 0..links {
    found = link.expected(document)
    if found == Recipe.tag(:b).expected(document) { break }
    for node in 0..document.size() {
      document.tags[node].retain(name => name != "b")
      if found.has(node) { document.tags[node].push("b") }
    }
  }

  Recipe.tag(:b).expected(document)
}

// Each way to join two selectors.
type Operator =
  | also
  | or_else
  | except
  | having
  | lacking
  | contains
  | child
  | descendant
  | next_sibling
  | later_sibling

fn Operator.join(self, take a: Selector<Text>, take b: Selector<Text>) -> Selector<Text> {
  match self {
    :also => a.also(b)
    :or_else => a.or_else(b)
    :except => a.except(b)
    :having => a.having(:next_sibling, b)
    :lacking => a.lacking(:child, b)
    :contains => a.contains(b)
    :child => a.child(b)
    :descendant => a.descendant(b)
    :next_sibling => a.next_sibling(b)
    :later_sibling => a.later_sibling(b)
  }
}

fn Operator.recipe(self, a: Recipe, b: Recipe) -> Recipe {
  match self {
    :also => :also(a, b)
    :or_else => :or_else(a, b)
    :except => :except(a, b)
    :having => :having(a, :next_sibling, b)
    :lacking => :lacking(a, :child, b)
    :contains => :contains(a, b)
    :child => :child(a, b)
    :descendant => :descendant(a, b)
    :next_sibling => :next_sibling(a, b)
    :later_sibling => :later_sibling(a, b)
  }
}
