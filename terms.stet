// What selectors say, as a table in which no part is stored twice.

import ./bare { BareIds, are_bare_ids, bare_id, one_more_term, with_bare_operands }
import ./counting { Ranks }
import ./meaning { Meaning, NamedPart, Scene, rows_are_kept }
import ./pool { Pool }
import ./rows { Row, all_nodes, no_nodes, with_rank, with_reachable, with_relative }
import ./shape { Relation }

pub type TestId = Size
pub type NameId = Size
pub type TermId = Size

// A statement about a node. It only refers to terms that are earlier in its table.
pub type Term =
  | any_node
  | passes(TestId)
  | both(TermId, TermId)
  | either(TermId, TermId)
  | without(TermId, TermId)
  // The first term holds for at least one such relative. The second is a boundary, which mustn't
  // hold for any node in between.
  | has(Relation, TermId, TermId?)
  // The term holds, and the node has such a rank among siblings where it does.
  | nth(Ranks, TermId)
  // The term holds, and an explanation calls it by a name.
  | named(NameId, TermId)

pub fn Term.operands(self) -> List<TermId> {
  match self {
    :any_node | :passes(_) => []
    :both(a, b) | :either(a, b) | :without(a, b) | :has(_, a, some(b)) => [a, b]
    :has(_, a, none) | :nth(_, a) | :named(_, a) => [a]
  }
}

// Says that a term only refers to so many terms and tests.
pub spec fn Term.is_in_range(self, term_count: Int, test_count: Int) -> Bool {
  match self {
    :any_node => true
    :passes(test) => test < test_count
    :both(a, b) | :either(a, b) | :without(a, b) | :has(_, a, some(b)) =>
      a < term_count and b < term_count
    :has(_, a, none) | :nth(_, a) | :named(_, a) => a < term_count
  }
}

pub type Terms<Test: Key + Copy + Owned> {
  pub readonly tests: Pool<Test>,
  pub readonly names: Pool<Text>,
  pub readonly terms: Pool<Term>,
  pub readonly bare_ids: BareIds = Map(),
}
  claim every id, term in @terms.items { term.is_in_range(id, @tests.items.size) }
  claim every term in @terms.items {
    if term is :named(name, _) { name < @names.items.size }
  }
  claim are_bare_ids(@bare_ids, @terms.items)
  claim every method { @extends(old self) }

pub spec fn Terms.size(self) -> Int { @terms.items.size }

pub spec fn Terms.meaning(self, scene: Scene<Test>) -> Meaning {
  Meaning {
    shape: scene.shape,
    tests: @tests.items.map(test => scene.passing(test)),
    terms: @terms.items,
  }
}

// Returns the nodes that a term describes.
pub spec fn Terms.row(self, scene: Scene<Test>, id: Int) -> Row {
  opaque

  @meaning(scene).row(id)
}

// Returns the nodes that a term describes, going by the rows of its parts.
pub spec fn Terms.row_by_parts(self, scene: Scene<Test>, term: Term) -> Row {
  match term {
    :any_node => all_nodes(scene.shape)
    :passes(id) => if @tests.items.get(id) is some(test) { scene.passing(test) } else { no_nodes() }
    :both(a, b) => @row(scene, a).intersection(@row(scene, b))
    :either(a, b) => @row(scene, a).union(@row(scene, b))
    :without(a, b) => @row(scene, a).difference(@row(scene, b))
    :has(relation, a, none) => with_relative(scene.shape, relation, @row(scene, a))
    :has(relation, a, some(b)) =>
      with_reachable(scene.shape, relation, @row(scene, a), @row(scene, b))
    :nth(ranks, a) => with_rank(scene.shape, ranks, @row(scene, a))
    :named(_, a) => @row(scene, a)
  }
}

proof fn goes_by_parts<Test: Key + Copy + Owned>(table: Terms<Test>, id: Size) {
  require id < table.size()
  claim every scene: Scene<Test> {
    table.row(scene, id) == table.row_by_parts(scene, table.terms.items[id])
  }
}

// Says that one of the terms gives this name to a part that describes these nodes.
pub spec fn Terms.has_part(self, part: NamedPart<Test>) -> Bool {
  opaque

  any term in @terms.items { @gives_name(term, part) }
}

pub spec fn Terms.gives_name(self, term: Term, part: NamedPart<Test>) -> Bool {
  term is :named(name, a)
    and @names.items.get(name) == part.name
    and @row(part.scene, a) == part.nodes
}

// Says that each of the named parts was in one of two other tables.
pub spec fn Terms.has_names_from(self, one: Terms<Test>, other: Terms<Test>) -> Bool {
  every part: NamedPart<Test> {
    if @has_part(part) { one.has_part(part) or other.has_part(part) }
  }
}

// Says that this table has all that an earlier one did, with the same ids and the same meanings.
pub spec fn Terms.extends(self, earlier: Terms<Test>) -> Bool {
  earlier.terms.items.is_prefix_of(@terms.items) and every scene: Scene<Test> {
    every id in 0..earlier.size() { @row(scene, id) == earlier.row(scene, id) }
  }
}

proof fn grows<Test: Key + Copy + Owned>(earlier: Terms<Test>, later: Terms<Test>) {
  require earlier.terms.items.is_prefix_of(later.terms.items),
    earlier.tests.items.is_prefix_of(later.tests.items)
  claim later.extends(earlier)

  prove every scene: Scene<Test> {
    every id in 0..earlier.size() { later.row(scene, id) == earlier.row(scene, id) }
  } by {
    rows_are_kept(earlier.meaning(scene), later.meaning(scene), id)
  }
}

pub fn Terms.new() -> Terms<Test> {
  claim every part: NamedPart<Test> { not result.has_part(part) }

  Terms { tests: Pool(), names: Pool(), terms: Pool() }
}

pub fn Terms.bare_count(self) -> Int { @terms.items.size - @bare_ids.size }

// Returns the id of a term that says that a node passes a test.
pub fn Terms.add_test(edit self, test: Test) -> TermId {
  claim result < @size() and every scene: Scene<Test> { @row(scene, result) == scene.passing(test) }
  claim @has_names_from(old self, old self)

  id = @terms.add(:passes(@tests.add(test)))
  proof grows(old self, self)
  id
}

// Returns the id of a term that gives a name to another.
internal fn Terms.add_name(edit self, name: Text, id: TermId) -> TermId {
  proved require id < @size()
  claim result < @size() and every scene: Scene<Test> { @row(scene, result) == @row(scene, id) }
  claim every part: NamedPart<Test> {
    if @has_part(part) {
      (old self).has_part(part) or (part.name == name and part.nodes == @row(part.scene, id))
    }
  }

  @add(:named(@names.add(name), id))
}

internal fn Terms.add(edit self, term: Term) -> TermId {
  proved require term.is_in_range(@size(), 0),
    if term is :named(name, _) { name < @names.items.size }
  claim result < @size()
  claim every scene: Scene<Test> { @row(scene, result) == @row_by_parts(scene, term) }
  claim every part: NamedPart<Test> {
    if @has_part(part) { (old self).has_part(part) or @gives_name(term, part) }
  }

  has_names = term is :named(_, _) or not @bare_ids.is_empty()
  id = if has_names { @add_after_bare_form(term) } else { @terms.add(term) }
  proof grows(old self, self)
  proof goes_by_parts(self, id)
  id
}

fn Terms.add_after_bare_form(edit self, term: Term) -> TermId {
  proved require term.is_in_range(@size(), 0),
    if term is :named(name, _) { name < @names.items.size }
  claim result < @size() and @terms.items[result] == term
  claim every added in @terms.items[(old self).size()..] {
    added == term or added is not :named(_, _)
  }

  bare = match term {
    :named(_, a) => bare_id(@bare_ids, a)
    else => @terms.add(with_bare_operands(@bare_ids, term))
  }

  spec with_bare = @terms.items
  prove are_bare_ids(@bare_ids, with_bare) by {
    if with_bare.size > (old self).size() {
      one_more_term(@bare_ids, @bare_ids, old @terms.items, with_bare, @tests.items.size)
    }
  }

  id = @terms.add(term)
  if bare != id { @bare_ids[id] = bare }
  prove are_bare_ids(@bare_ids, @terms.items) by {
    if id == with_bare.size {
      one_more_term(old @bare_ids, @bare_ids, with_bare, @terms.items, @tests.items.size)
    } else {
      prove bare_id(old @bare_ids, id) == bare
    }
  }

  proof grows(old self, self)
  id
}

// Copies in what's new in another table, and returns the id that its term `wanted` has here.
pub fn Terms.merge(edit self, other: Terms<Test>, wanted: TermId) -> TermId {
  claim result < @size()
    and every scene: Scene<Test> { @row(scene, result) == other.row(scene, wanted) }
  claim @has_names_from(old self, other)

  var ids = List<TermId>()
  for at in 0..other.terms.items.size {
    invariant ids.size == at and @extends(old self) and every id in ids { id < @size() }

    // The copies bring no other names with them.
    invariant @has_names_from(old self, other)

    // They mean what their originals do.
    invariant every scene: Scene<Test> {
      every theirs, ours in ids { @row(scene, ours) == other.row(scene, theirs) }
    }

    ids.push(@add_copy(other, at, ids))
  }

  ids[wanted]
}

// Copies in one term of another table. `ids` has the ids here of those that come before it there.
inline fn Terms.add_copy(edit self, other: Terms<Test>, at: TermId, ids: [TermId]) -> TermId {
  proved require at < other.size(), ids.size == at, every id in ids { id < @size() }
  proved require every scene: Scene<Test> {
    every theirs, ours in ids { @row(scene, ours) == other.row(scene, theirs) }
  }

  claim result < @size()
    and every scene: Scene<Test> { @row(scene, result) == other.row(scene, at) }
  claim @has_names_from(old self, other)

  proof goes_by_parts(other, at)
  match other.terms.items[at] {
    :any_node => @add(:any_node)
    :passes(test) => @add_test(other.tests.items[test])
    :both(a, b) => @add(:both(ids[a], ids[b]))
    :either(a, b) => @add(:either(ids[a], ids[b]))
    :without(a, b) => @add(:without(ids[a], ids[b]))
    :has(relation, a, none) => @add(:has(relation, ids[a], none))
    :has(relation, a, some(b)) => @add(:has(relation, ids[a], ids[b]))
    :nth(ranks, a) => @add(:nth(ranks, ids[a]))
    :named(name, a) => @add_name(other.names.items[name], ids[a])
  }
}
