// A term's *bare* form is the term that it would be with no names in it, at any depth. Only bare
// terms are planned, so a name takes no step, and doesn't keep two selectors from sharing theirs.

import ./terms { Term, TermId }

// Says which term is each one's bare form. It leaves out those that are bare already, so a table
// with no names keeps nothing here.
pub type BareIds = Map<TermId, TermId>

pub fn bare_id(bare_ids: BareIds, id: TermId) -> TermId { bare_ids.get(id) else id }

pub fn with_bare_operands(bare_ids: BareIds, term: Term) -> Term {
  match term {
    :any_node | :passes(_) => term
    :both(a, b) => :both(bare_id(bare_ids, a), bare_id(bare_ids, b))
    :either(a, b) => :either(bare_id(bare_ids, a), bare_id(bare_ids, b))
    :without(a, b) => :without(bare_id(bare_ids, a), bare_id(bare_ids, b))
    :has(relation, a, none) => :has(relation, bare_id(bare_ids, a), none)
    :has(relation, a, some(b)) => :has(relation, bare_id(bare_ids, a), bare_id(bare_ids, b))
    :nth(ranks, a) => :nth(ranks, bare_id(bare_ids, a))
    :named(name, a) => :named(name, bare_id(bare_ids, a))
  }
}
