// A small linter for a document. It lists what each rule finds, shows what some matches rest on,
// and says why a row was passed over.

import selectors { NodeId, Selector, SelectorSet, nested_tree }

data Element { tag: Text, id: Text? = none, children: List<Element> = [] }

// Node tests are plain values, so that equal ones can be merged.
type Test = tag(Text) | has_id

fn passes(element: Element, test: Test) -> Bool {
  match test {
    :tag(name) => element.tag == name
    :has_id => element.id is not none
  }
}

fn tag(name: Str) -> Selector<Test> { Selector.of(Test.tag(name)) }

fn main() {
  captioned = tag("table").having(:child, tag("caption"))
  var set = SelectorSet<Test>.new()
  striped = set.add(captioned.descendant(tag("row").nth(2, step: 2)))
  rules = [
    ("gets a stripe", striped),
    ("needs a caption", set.add(tag("table").except(captioned))),
    (
      "needs an id",
      set.add(tag("heading").next_sibling(tag("table")).except(Selector.of(:has_id))),
    ),
    ("has a nested table", set.add(tag("table").contains(tag("table")))),
  ]

  page = sample_page()
  tree = nested_tree(page, element => element.children)
  results = set.run(tree, passes)
  for (message, rule) in rules {
    for node in results.matches(rule) { Console.print("{label(tree.node(node))} {message}") }
  }

  stripes = results.matches(striped)
  for i, chain in results.witnesses_of_each(striped, stripes) {
    Console.print("\nWhy the stripe on {label(tree.node(stripes[i]))}?")
    for link in chain else panic("that row is a match") {
      Console.print(
        "{label(tree.node(link.from))} has the {link.relation} {label(tree.node(link.to))}"
      )
    }
  }

  sunday = tree.find(element => element.id == "sunday") else panic("the page has that row")
  Console.print("\nWhy none on row#sunday?")
  Console.print(results.explain(striped, sunday).outline(node => label(tree.node(node))))
}

fn label(element: Element) -> Text {
  if element.id is some(id) { "{element.tag}#{id}" } else { element.tag }
}

fn sample_page() -> Element {
  prices = Element {
    tag: "table",
    id: "prices",
    children: [Element { tag: "caption" }, body(["apples", "pears", "plums", "figs"])],
  }

  hours = Element { tag: "table", children: [body(["saturday", "sunday"])] }
  Element { tag: "page", children: [prices, Element { tag: "heading" }, hours] }
}

fn body(row_ids: [Str]) -> Element {
  Element { tag: "body", children: row_ids.map(id => Element { tag: "row", id }) }
}
