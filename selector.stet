// Selectors as values, and the ways to combine them.

import ./counting { Rank, Ranks }
import ./pool { Pool }
import ./shape { Relation }
import ./terms { Term, TermId, Terms }

// Describes some of the nodes of any tree. `Test` is the user's type of node tests.
pub type Selector<Test: Key + Copy + Owned> { internal table: Terms<Test>, internal top: TermId }

// Selects the nodes that pass a test.
pub fn Selector.of(test: Test) -> Selector<Test> {
  var table = Terms<Test>.new()
  top = table.terms.add(:passes(table.tests.add(test)))
  Selector { table, top }
}

// Selects every node.
pub fn Selector.any_node() -> Selector<Test> {
  var table = Terms<Test>.new()
  top = table.terms.add(:any_node)
  Selector { table, top }
}

// Selects the tree's root.
pub fn Selector.root() -> Selector<Test> {
  Selector<Test>.any_node().lacking(:parent, Selector.any_node())
}

// Selects the nodes that both selectors do.
pub fn Selector.also(take self, other: Selector<Test>) -> Selector<Test> {
  @joined(other, (edit _, ours, theirs) => :both(ours, theirs))
}

// Selects the nodes that one selector or the other does.
pub fn Selector.or_else(take self, other: Selector<Test>) -> Selector<Test> {
  @joined(other, (edit _, ours, theirs) => :either(ours, theirs))
}

// Selects the nodes that this selector does and `other` doesn't.
pub fn Selector.except(take self, other: Selector<Test>) -> Selector<Test> {
  @joined(other, (edit _, ours, theirs) => :without(ours, theirs))
}

// Keeps the nodes that have such a relative among the matches of `relative`.
pub fn Selector.having(take self, relation: Relation, relative: Selector<Test>) -> Selector<Test> {
  @joined(relative, (edit terms, ours, theirs) => :both(ours, terms.add(:has(relation, theirs))))
}

// Keeps the nodes that have no such relative among the matches of `relative`.
pub fn Selector.lacking(take self, relation: Relation, relative: Selector<Test>) -> Selector<Test> {
  @joined(relative, (edit terms, ours, theirs) => :without(ours, terms.add(:has(relation, theirs))))
}

// Keeps the nodes that have a descendant among the matches of `inner`. That selector means what it
// does anywhere else, so the ancestors that it asks for may be outside the node.
pub fn Selector.contains(take self, inner: Selector<Test>) -> Selector<Test> {
  @having(:descendant, inner)
}

// Selects the children of these nodes that `child` matches, as CSS's `a > b` does.
pub fn Selector.child(take self, child: Selector<Test>) -> Selector<Test> {
  @leading_to(child, :parent)
}

// Selects the descendants of these nodes that `descendant` matches, as CSS's `a b` does.
pub fn Selector.descendant(take self, descendant: Selector<Test>) -> Selector<Test> {
  @leading_to(descendant, :ancestor)
}

// Selects the siblings just after these nodes that `next` matches, as CSS's `a + b` does.
pub fn Selector.next_sibling(take self, next: Selector<Test>) -> Selector<Test> {
  @leading_to(next, :previous_sibling)
}

// Selects the siblings anywhere after these nodes that `later` matches, as CSS's `a ~ b` does.
pub fn Selector.later_sibling(take self, later: Selector<Test>) -> Selector<Test> {
  @leading_to(later, :earlier_sibling)
}

// Counts this selector's matches in each group of siblings, from 1, and keeps number `first`. With
// a step it also keeps first + step and so on, so `row.nth(2, step: 2)` is every second row.
pub fn Selector.nth(take self, first: Rank, step: Size = 0) -> Selector<Test> {
  @wrapped(top => :nth(Ranks { first, step, is_from_end: false }, top))
}

// Does what `nth` does, but counts back from the last sibling.
pub fn Selector.nth_last(take self, first: Rank, step: Size = 0) -> Selector<Test> {
  @wrapped(top => :nth(Ranks { first, step, is_from_end: true }, top))
}

// Means `next.having(back, self)`, but adds to this selector, so that a chain isn't copied at each
// link.
fn Selector.leading_to(take self, next: Selector<Test>, back: Relation) -> Selector<Test> {
  @joined(next, (edit terms, ours, theirs) => :both(theirs, terms.add(:has(back, ours))))
}

fn Selector.wrapped(take self, wrap: fn(TermId) -> Term) -> Selector<Test> {
  var wrapped = take self
  wrapped.top = wrapped.table.terms.add(wrap(wrapped.top))
  wrapped
}

fn Selector.joined(
  take self,
  other: Selector<Test>,
  join: fn(edit Pool<Term>, TermId, TermId) -> Term,
) -> Selector<Test> {
  var joined = take self
  theirs = joined.table.merge(other.table, other.top)
  term = join(edit joined.table.terms, joined.top, theirs)
  joined.top = joined.table.terms.add(term)
  joined
}
