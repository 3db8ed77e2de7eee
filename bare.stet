// A term's *bare* form is the term that it would be with no names in it, at any depth. Only bare
// terms are planned, so a name takes no step, and doesn't keep two selectors from sharing theirs.
// Witnesses are read from them too.

import ./meaning { Meaning }
import ./terms { Term, TermId }

// Says which term is each one's bare form. It leaves out those that are bare already, so a table
// with no names keeps nothing here.
pub type BareIds = Map<TermId, TermId>

pub fn bare_id(bare_ids: BareIds, id: TermId) -> TermId { bare_ids.get(id) else id }

pub fn with_bare_operands(bare_ids: BareIds, term: Term) -> Term {
  match term {
    :any_node | :passes(_) => term
    :both(a, b) => :both(bare_id(bare_ids, a), bare_id(bare_ids, b))
    :either(a, b) => :either(bare_id(bare_ids, a), bare_id(bare_ids, b))
    :without(a, b) => :without(bare_id(bare_ids, a), bare_id(bare_ids, b))
    :has(relation, a, none) => :has(relation, bare_id(bare_ids, a), none)
    :has(relation, a, some(b)) => :has(relation, bare_id(bare_ids, a), bare_id(bare_ids, b))
    :nth(ranks, a) => :nth(ranks, bare_id(bare_ids, a))
    :named(name, a) => :named(name, bare_id(bare_ids, a))
  }
}

// Says that each term's bare form is the same term with every name left out.
pub spec fn are_bare_ids(bare_ids: BareIds, terms: [Term]) -> Bool {
  opaque

  (every id, bare in bare_ids { bare < id < terms.size and not bare_ids.has(bare) })
    and every id in 0..terms.size { has_right_bare_id(bare_ids, terms, id) }
}

spec fn has_right_bare_id(bare_ids: BareIds, terms: [Term], id: Size) -> Bool {
  bare = bare_id(bare_ids, id)
  match terms.get(id) {
    some(:named(_, a)) => a < id and bare == bare_id(bare_ids, a)
    some(term) => terms.get(bare) == with_bare_operands(bare_ids, term)
    none => false
  }
}

// A new term leaves the bare forms of the others as they were.
pub proof fn one_more_term(
  old_ids: BareIds,
  new_ids: BareIds,
  old_terms: [Term],
  new_terms: [Term],
  test_count: Int,
) {
  spec added = old_terms.size

  require are_bare_ids(old_ids, old_terms),
    every id, term in old_terms { term.is_in_range(id, test_count) }
  require old_terms.is_prefix_of(new_terms), new_terms.size == added + 1
  require every id: TermId { id == added or new_ids.get(id) == old_ids.get(id) }
  require if new_ids.get(added) is some(bare) { bare < added and not old_ids.has(bare) }
  require has_right_bare_id(new_ids, new_terms, added)

  claim are_bare_ids(new_ids, new_terms)
}

pub proof fn bare_means_the_same(meaning: Meaning, bare_ids: BareIds, terms: [Term], id: Size) {
  require are_bare_ids(bare_ids, terms), terms.is_prefix_of(meaning.terms), id < terms.size
  decreases id
  claim meaning.row(bare_id(bare_ids, id)) == meaning.row(id)

  if terms[id] is :both(a, b) | :either(a, b) | :without(a, b) | :has(_, a, some(b)) {
    bare_means_the_same(meaning, bare_ids, terms, a)
    bare_means_the_same(meaning, bare_ids, terms, b)
  }

  if terms[id] is :has(_, a, none) | :nth(_, a) | :named(_, a) {
    bare_means_the_same(meaning, bare_ids, terms, a)
  }
}
