// Trees whose nodes have whole words for names.

import selectors { Selector, SelectorSet }

import ./documents { Document, id, parse }

pub fn named(name: Text) -> Selector<Text> { Selector.of(name) }

pub data Page { names: List<Text>, document: Document }

// Reads a tree such as "doc(a.b c)", where the node a.b passes the tests a and b.
pub fn page(text: Str) -> Page {
  names = text.replace("(", " ").replace(")", " ").words().map(name => "{name}")

  // parse wants one letter for each node.
  var skeleton = "{text}"
  for name in names {
    (before, after) = skeleton.cut_text(name)
    skeleton = "{before}*{after else ""}"
  }

  Page { names, document: parse(skeleton) }
}

pub fn Page.passes(self, node: Int, wanted: Text) -> Bool { @names[node].split('.').has(wanted) }

pub fn why(within: Page, selector: Selector<Text>, node: Int) -> Text {
  var set = SelectorSet<Text>.new()
  added = set.add(selector)
  tree = within.document.tree()
  set
    .run(tree, (each, wanted) => within.passes(each, wanted))
    .explain(added, id(node))
    .outline(each => "{within.names[each.position]} {each.position}")
}

pub fn found(within: Page, selector: Selector<Text>) -> List<Int> {
  var set = SelectorSet<Text>.new()
  added = set.add(selector)
  tree = within.document.tree()
  set
    .run(tree, (node, wanted) => within.passes(node, wanted))
    .matches(added)
    .map(node => node.position)
}

// Returns a match's links as text.
pub fn links(within: Page, selector: Selector<Text>, node: Int) -> List<Text> {
  var set = SelectorSet<Text>.new()
  added = set.add(selector)
  tree = within.document.tree()
  results = set.run(tree, (each, wanted) => within.passes(each, wanted))
  chain = results.witnesses(added, id(node)) else panic("that node is a match")
  chain.map(link => "{link.from.position} {link.relation} {link.to.position}")
}
