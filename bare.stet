// A term's *bare* form is the term that it would be with no names in it, at any depth. Only bare
// terms are planned, so a name takes no step, and doesn't keep two selectors from sharing theirs.
// Witnesses are read from them too.

import ./meaning { Meaning }
import ./terms { Term, TermId }

// Says which term is each one's bare form. It leaves out those that are bare already, so a table
// with no names keeps nothing here.
pub type BareIds = Map<TermId, TermId>

pub fn bare_id(bare_ids: BareIds, id: TermId) -> TermId { bare_ids.get(id) else id }

pub fn with_bare_operands(bare_ids: BareIds, term: Term) -> Term {
  match term {
    :any_node | :passes(_) => term
    :both(a, b) => :both(bare_id(bare_ids, a), bare_id(bare_ids, b))
    :either(a, b) => :either(bare_id(bare_ids, a), bare_id(bare_ids, b))
    :without(a, b) => :without(bare_id(bare_ids, a), bare_id(bare_ids, b))
    :has(relation, a, none) => :has(relation, bare_id(bare_ids, a), none)
    :has(relation, a, some(b)) => :has(relation, bare_id(bare_ids, a), bare_id(bare_ids, b))
    :nth(ranks, a) => :nth(ranks, bare_id(bare_ids, a))
    :named(name, a) => :named(name, bare_id(bare_ids, a))
  }
}

// Says that each term's bare form is the same term with every name left out.
pub spec fn are_bare_ids(bare_ids: BareIds, terms: [Term]) -> Bool {
  opaque

  (every id, bare in bare_ids { bare < id < terms.size and not bare_ids.has(bare) })
    and every id, term in terms {
      match term {
        :named(_, a) => a < id and bare_id(bare_ids, id) == bare_id(bare_ids, a)
        else => terms[bare_id(bare_ids, id)] == with_bare_operands(bare_ids, term)
      }
    }
}

pub proof fn bare_means_the_same(meaning: Meaning, bare_ids: BareIds, terms: [Term], id: Size) {
  require are_bare_ids(bare_ids, terms), terms.is_prefix_of(meaning.terms), id < terms.size
  decreases id
  claim meaning.row(bare_id(bare_ids, id)) == meaning.row(id)

  if terms[id] is :both(a, b) | :either(a, b) | :without(a, b) | :has(_, a, some(b)) {
    bare_means_the_same(meaning, bare_ids, terms, a)
    bare_means_the_same(meaning, bare_ids, terms, b)
  }

  if terms[id] is :has(_, a, none) | :nth(_, a) | :named(_, a) {
    bare_means_the_same(meaning, bare_ids, terms, a)
  }
}
