// What selectors say, as a table in which no part is stored twice.

import ./counting { Ranks }
import ./pool { Pool }
import ./shape { Relation }

pub type TestId = Size
pub type TermId = Size

// A statement about a node. It only refers to terms that are earlier in its table.
pub type Term =
  | any_node
  | passes(TestId)
  | both(TermId, TermId)
  | either(TermId, TermId)
  | without(TermId, TermId)
  | has(Relation, TermId)  // The term holds for at least one such relative.
  // The term holds, and the node has such a rank among siblings where it does.
  | nth(Ranks, TermId)

pub fn Term.operands(self) -> List<TermId> {
  match self {
    :any_node | :passes(_) => []
    :both(a, b) | :either(a, b) | :without(a, b) => [a, b]
    :has(_, a) | :nth(_, a) => [a]
  }
}

pub type Terms<Test: Key + Copy + Owned> { pub tests: Pool<Test>, pub terms: Pool<Term> }

pub fn Terms.new() -> Terms<Test> { Terms { tests: Pool(), terms: Pool() } }

// Copies in what's new in another table, and returns the id that its term `wanted` has here.
pub fn Terms.merge(edit self, other: Terms<Test>, wanted: TermId) -> TermId {
  var ids = List<TermId>()
  for term in other.terms.items {
    renumbered: Term = match term {
      :any_node => :any_node
      :passes(test) => :passes(@tests.add(other.tests.items[test]))
      :both(a, b) => :both(ids[a], ids[b])
      :either(a, b) => :either(ids[a], ids[b])
      :without(a, b) => :without(ids[a], ids[b])
      :has(relation, a) => :has(relation, ids[a])
      :nth(ranks, a) => :nth(ranks, ids[a])
    }

    ids.push(@terms.add(renumbered))
  }

  ids[wanted]
}
