// Selectors as values, and the ways to combine them.

import ./counting { Rank, Ranks }
import ./meaning { NamedPart, Scene }
import ./rows { Row, all_nodes, with_rank, with_reachable, with_relative }
import ./shape { Relation }
import ./terms { Term, TermId, Terms }

// Describes some of the nodes of any tree. `Test` is the user's type of node tests.
pub type Selector<Test: Key + Copy + Owned> {
  internal readonly table: Terms<Test>,
  internal readonly top: TermId,
}
  claim @top < @table.size()

// Returns the nodes that a selector describes. Each way to build one claims what those are.
pub spec fn Selector.nodes(self, scene: Scene<Test>) -> Row { @table.row(scene, @top) }

// Returns the nodes that have one of a selector's nodes as such a relative.
pub spec fn Selector.seen_as(self, scene: Scene<Test>, relation: Relation) -> Row {
  with_relative(scene.shape, relation, @nodes(scene))
}

// Does the same for the relatives within reach, which with no boundary is all of them.
pub spec fn Selector.seen_within(
  self,
  scene: Scene<Test>,
  relation: Relation,
  boundary: Selector<Test>?,
) -> Row {
  match boundary {
    some(limit) => with_reachable(scene.shape, relation, @nodes(scene), limit.nodes(scene))
    none => @seen_as(scene, relation)
  }
}

// Says that a selector has such a named part, at any depth.
pub spec fn Selector.has_part(self, part: NamedPart<Test>) -> Bool { @table.has_part(part) }

// Says that a selector describes just these nodes, in every tree.
spec fn Selector.means(self, nodes: fn(Scene<Test>) -> Row) -> Bool {
  every scene: Scene<Test> { @nodes(scene) == nodes(scene) }
}

// Selects the nodes that pass a test.
pub fn Selector.of(test: Test) -> Selector<Test> {
  claim result.means(scene => scene.passing(test))

  var table = Terms<Test>.new()
  top = table.add_test(test)
  Selector { table, top }
}

// Selects every node.
pub fn Selector.any_node() -> Selector<Test> {
  claim result.means(scene => all_nodes(scene.shape))

  var table = Terms<Test>.new()
  top = table.add(:any_node)
  Selector { table, top }
}

// Selects the tree's root.
pub fn Selector.root() -> Selector<Test> {
  claim every scene: Scene<Test> {
    every slot in 0..scene.shape.size() { result.nodes(scene).has(slot) == (slot == 0) }
  }

  Selector<Test>.any_node().lacking(:parent, Selector.any_node())
}

// Selects the nodes that both selectors do.
pub fn Selector.also(take self, take other: Selector<Test>) -> Selector<Test> {
  claim result.means(scene => (old self).nodes(scene).intersection((old other).nodes(scene)))

  @joined(other, (edit _, ours, theirs) => :both(ours, theirs))
}

// Selects the nodes that one selector or the other does.
pub fn Selector.or_else(take self, take other: Selector<Test>) -> Selector<Test> {
  claim result.means(scene => (old self).nodes(scene).union((old other).nodes(scene)))

  @joined(other, (edit _, ours, theirs) => :either(ours, theirs))
}

// Selects the nodes that this selector does and `other` doesn't.
pub fn Selector.except(take self, take other: Selector<Test>) -> Selector<Test> {
  claim result.means(scene => (old self).nodes(scene).difference((old other).nodes(scene)))

  @joined(other, (edit _, ours, theirs) => :without(ours, theirs))
}

// Keeps the nodes that have such a relative among the matches of `relative`. With a boundary, the
// relative has to be *within reach*: no node strictly between the two may match the boundary.
pub fn Selector.having(
  take self,
  relation: Relation,
  take relative: Selector<Test>,
  take boundary: Selector<Test>? = none,
) -> Selector<Test> {
  claim result.means(
    scene => (old self).nodes(scene)
      .intersection((old relative).seen_within(scene, relation, old boundary))
  )

  if relation.can_be_far() and take boundary is some(limit) {
    return @also(relative.reached(relation, limit))
  }

  @joined(
    relative,
    (edit table, ours, theirs) => :both(ours, table.add(:has(relation, theirs, none))),
  )
}

// Keeps the nodes that have no such relative within reach among the matches of `relative`.
pub fn Selector.lacking(
  take self,
  relation: Relation,
  take relative: Selector<Test>,
  take boundary: Selector<Test>? = none,
) -> Selector<Test> {
  claim result.means(
    scene => (old self).nodes(scene)
      .difference((old relative).seen_within(scene, relation, old boundary))
  )

  if relation.can_be_far() and take boundary is some(limit) {
    return @except(relative.reached(relation, limit))
  }

  @joined(
    relative,
    (edit table, ours, theirs) => :without(ours, table.add(:has(relation, theirs, none))),
  )
}

// Keeps the nodes that have a descendant among the matches of `inner`. That selector means what it
// does anywhere else, so the ancestors that it asks for may be outside the node.
pub fn Selector.contains(
  take self,
  take inner: Selector<Test>,
  take boundary: Selector<Test>? = none,
) -> Selector<Test> {
  claim result.means(
    scene => (old self).nodes(scene)
      .intersection((old inner).seen_within(scene, :descendant, old boundary))
  )

  @having(:descendant, inner, boundary)
}

// Selects the children of these nodes that `child` matches, as CSS's `a > b` does.
pub fn Selector.child(take self, take child: Selector<Test>) -> Selector<Test> {
  claim result.means(
    scene => (old child).nodes(scene).intersection((old self).seen_as(scene, :parent))
  )

  @leading_to(child, :parent)
}

// Selects the descendants of these nodes that `descendant` matches, as CSS's `a b` does.
pub fn Selector.descendant(
  take self,
  take descendant: Selector<Test>,
  take boundary: Selector<Test>? = none,
) -> Selector<Test> {
  claim result.means(
    scene => (old descendant).nodes(scene)
      .intersection((old self).seen_within(scene, :ancestor, old boundary))
  )

  @leading_to(descendant, :ancestor, boundary)
}

// Selects the siblings just after these nodes that `next` matches, as CSS's `a + b` does.
pub fn Selector.next_sibling(take self, take next: Selector<Test>) -> Selector<Test> {
  claim result.means(
    scene => (old next).nodes(scene).intersection((old self).seen_as(scene, :previous_sibling))
  )

  @leading_to(next, :previous_sibling)
}

// Selects the siblings anywhere after these nodes that `later` matches, as CSS's `a ~ b` does.
pub fn Selector.later_sibling(
  take self,
  take later: Selector<Test>,
  take boundary: Selector<Test>? = none,
) -> Selector<Test> {
  claim result.means(
    scene => (old later).nodes(scene)
      .intersection((old self).seen_within(scene, :earlier_sibling, old boundary))
  )

  @leading_to(later, :earlier_sibling, boundary)
}

// Counts this selector's matches in each group of siblings, from 1, and keeps number `first`. With
// a step it also keeps first + step and so on, so `row.nth(2, step: 2)` is every second row.
pub fn Selector.nth(take self, first: Rank, step: Size = 0) -> Selector<Test> {
  claim result.means(
    scene => with_rank(
      scene.shape,
      Ranks { first, step, is_from_end: false },
      (old self).nodes(scene),
    )
  )

  @wrapped(top => :nth(Ranks { first, step, is_from_end: false }, top))
}

// Does what `nth` does, but counts back from the last sibling.
pub fn Selector.nth_last(take self, first: Rank, step: Size = 0) -> Selector<Test> {
  claim result.means(
    scene => with_rank(
      scene.shape,
      Ranks { first, step, is_from_end: true },
      (old self).nodes(scene),
    )
  )

  @wrapped(top => :nth(Ranks { first, step, is_from_end: true }, top))
}

// Selects the same nodes. An explanation that comes to this part says whether the node counts as
// `name`, so write one that can follow those words, such as "a loop".
pub fn Selector.named(take self, name: Text) -> Selector<Test> {
  claim result.means(scene => (old self).nodes(scene))
  claim every part: NamedPart<Test> {
    if result.has_part(part) {
      (old self).has_part(part)
        or (part.name == name and part.nodes == (old self).nodes(part.scene))
    }
  }

  var named = take self
  named.top = named.table.add_name(name, named.top)
  named
}

// Means `next.having(back, self, boundary)`, but keeps the terms in the order that they were
// written.
fn Selector.leading_to(
  take self,
  take next: Selector<Test>,
  back: Relation,
  take boundary: Selector<Test>? = none,
) -> Selector<Test> {
  claim result.means(
    scene => (old next).nodes(scene).intersection((old self).seen_within(scene, back, old boundary))
  )

  if take boundary is some(limit) {
    return @reached(back, limit).joined(next, (edit _, ours, theirs) => :both(theirs, ours))
  }

  @joined(next, (edit table, ours, theirs) => :both(theirs, table.add(:has(back, ours, none))))
}

// Selects the nodes that have one of these as such a relative, within reach.
fn Selector.reached(
  take self,
  relation: Relation,
  take boundary: Selector<Test>,
) -> Selector<Test> {
  claim result.means(scene => (old self).seen_within(scene, relation, old boundary))

  @joined(boundary, (edit _, ours, theirs) => :has(relation, ours, theirs))
}

fn Selector.wrapped(take self, wrap: fn(TermId) -> Term) -> Selector<Test> {
  claim result.table.has_names_from((old self).table, (old self).table)

  var wrapped = take self
  wrapped.top = wrapped.table.add(wrap(wrapped.top))
  wrapped
}

// A table of up to this many terms is cheap to copy. Putting the larger side first even then would
// make a few more selectors take a third pass, since a rewrite's work depends on the terms' order.
const small_table = 256

// Adds the other table to this one, unless it's the larger and isn't small. So a long selector
// isn't copied at each link, whichever side it grows on. Only bare terms count, so that names don't
// change their order.
fn Selector.joined(
  take self,
  take other: Selector<Test>,
  join: fn(edit Terms<Test>, TermId, TermId) -> Term,
) -> Selector<Test> {
  claim result.table.has_names_from((old self).table, (old other).table)

  is_swapped = other.table.bare_count() > max(@table.bare_count(), small_table)
  var joined = take self, added = take other
  if is_swapped { swap(edit joined, edit added) }
  merged = joined.table.merge(added.table, added.top)
  (ours, theirs) = if is_swapped { (merged, joined.top) } else { (joined.top, merged) }
  term = join(edit joined.table, ours, theirs)
  joined.top = joined.table.add(term)
  joined
}
