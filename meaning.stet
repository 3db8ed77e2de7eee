// What terms mean, for claims. It's written to be plainly right, and nothing here is built.

import ./rows { Row, all_nodes, no_nodes, with_rank, with_reachable, with_relative }
import ./shape { Shape }
import ./terms { Term }

// All that a selector can see of a tree: how its nodes are linked, and which pass each test.
pub spec data Scene<Test: Key + Copy + Owned> { shape: Shape, tests: List<Test>, rows: List<Row> }

pub spec fn Scene.passing(self, test: Test) -> Row {
  opaque

  at = @tests.find(test) else return no_nodes()
  @rows.get(at) else no_nodes()
}

// A name, and the nodes of a scene that match a part with that name.
pub spec data NamedPart<Test: Key + Copy + Owned> { name: Text, scene: Scene<Test>, nodes: Row }

// A table of terms, beside a tree and the nodes that pass each of the table's tests.
pub spec data Meaning { shape: Shape, tests: List<Row>, terms: List<Term> }
  where every id, term in terms { term.is_in_range(id, tests.size) }

pub spec fn Meaning.passing(self, test: Int) -> Row { @tests.get(test) else no_nodes() }

// Returns the nodes that a term describes.
pub spec fn Meaning.row(self, id: Int) -> Row {
  decreases id

  term = @terms.get(id) else return no_nodes()
  match term {
    :any_node => all_nodes(@shape)
    :passes(test) => @passing(test)
    :both(a, b) => @row(a).intersection(@row(b))
    :either(a, b) => @row(a).union(@row(b))
    :without(a, b) => @row(a).difference(@row(b))
    :has(relation, a, none) => with_relative(@shape, relation, @row(a))
    :has(relation, a, some(b)) => with_reachable(@shape, relation, @row(a), @row(b))
    :nth(ranks, a) => with_rank(@shape, ranks, @row(a))
    :named(_, a) => @row(a)
  }
}

// Adding to a table doesn't change what its terms mean.
pub proof fn rows_are_kept(earlier: Meaning, later: Meaning, id: Int) {
  require identical(earlier.shape, later.shape), 0 <= id < earlier.terms.size
  require earlier.tests.is_prefix_of(later.tests), earlier.terms.is_prefix_of(later.terms)
  decreases id
  claim later.row(id) == earlier.row(id)

  term = earlier.terms[id]
  if term is :both(a, b) | :either(a, b) | :without(a, b) | :has(_, a, some(b)) {
    rows_are_kept(earlier, later, a)
    rows_are_kept(earlier, later, b)
  }

  if term is :has(_, a, none) | :nth(_, a) | :named(_, a) { rows_are_kept(earlier, later, a) }
}
