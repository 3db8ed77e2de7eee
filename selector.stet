// Selectors as values, and the ways to combine them.

import ./terms { Term, TermId, Terms }

// Describes some of the nodes of any tree. `Test` is the user's type of node tests.
pub type Selector<Test: Key + Copy + Owned> { internal table: Terms<Test>, internal top: TermId }

// Selects the nodes that pass a test.
pub fn Selector.of(test: Test) -> Selector<Test> {
  var table = Terms<Test>.new()
  top = table.terms.add(:passes(table.tests.add(test)))
  Selector { table, top }
}

// Selects every node.
pub fn Selector.any_node() -> Selector<Test> {
  var table = Terms<Test>.new()
  top = table.terms.add(:any_node)
  Selector { table, top }
}

// Selects the nodes that both selectors do.
pub fn Selector.also(take self, other: Selector<Test>) -> Selector<Test> {
  @joined(other, (ours, theirs) => :both(ours, theirs))
}

// Selects the nodes that one selector or the other does.
pub fn Selector.or_else(take self, other: Selector<Test>) -> Selector<Test> {
  @joined(other, (ours, theirs) => :either(ours, theirs))
}

// Selects the nodes that this selector does and `other` doesn't.
pub fn Selector.except(take self, other: Selector<Test>) -> Selector<Test> {
  @joined(other, (ours, theirs) => :without(ours, theirs))
}

fn Selector.joined(
  take self,
  other: Selector<Test>,
  join: fn(TermId, TermId) -> Term,
) -> Selector<Test> {
  var joined = take self
  theirs = joined.table.merge(other.table, other.top)
  joined.top = joined.table.terms.add(join(joined.top, theirs))
  joined
}
