// Finds a step for each term, which holds for exactly the same nodes.

part cases, rewriting, proofs/planner

import ./bare { BareIds, are_bare_ids, bare_means_the_same }
import ./counting { Ranks }
import ./plan { Plan, StepId, always, first_downward, first_upward, nowhere }
import ./rows {
  Row, all_are_in_reach, ancestors_by_parent, no_nodes, only_descendants, reachable_by_parent,
  same_reach,
}
import ./shape { Relation }
import ./terms { Term, TermId }
import ./world { World }

pub type Planner {
  pub readonly plan: Plan,
  // By TermId.
  pub readonly steps: List<StepId>,
  // If not, a term that doesn't fit two passes as it's written takes further ones.
  may_rewrite: Bool,
  // Only has the terms that a rewrite has needed, since cases can be many.
  known_cases: Map<TermId, Cases> = Map(),
  // How much more work the current rewrite may do.
  budget: Int = 0,
}
  claim every method { @plan.extends(old @plan) }

// Says that the steps and the known cases are right, in any tree, for a table that starts with
// these terms.
pub spec fn Planner.is_right(self, terms: [Term]) -> Bool {
  every world: World {
    if world.obeys(@plan) and terms.is_prefix_of(world.meaning.terms) {
      are_right_steps(world, @steps) and are_right_cases(world, @known_cases)
    }
  }
}

pub fn Planner.new(may_rewrite: Bool) -> Planner {
  claim result.steps.is_empty() and result.is_right([])

  Planner { plan: Plan(), steps: [], may_rewrite }
}

// Plans the terms that have been added to a table since the last call.
internal fn Planner.catch_up(edit self, terms: [Term], bare_ids: BareIds) {
  proved require @steps.size <= terms.size, @is_right(terms), are_bare_ids(bare_ids, terms)
  claim @steps.size == terms.size and @is_right(terms)

  for id in @steps.size..terms.size {
    invariant @steps.size == id and @plan.extends(old @plan) and @is_right(terms)

    prove every world: World {
      if terms.is_prefix_of(world.meaning.terms) and bare_ids.get(id) is some(bare) {
        world.meaning.row(bare) == world.meaning.row(id)
      }
    } by {
      bare_means_the_same(world.meaning, bare_ids, terms, id)
    }

    step = if bare_ids.get(id) is some(bare) { @steps[bare] } else { @step_for(terms, id) }
    @steps.push(step)
  }
}

fn Planner.step_for(edit self, terms: [Term], id: TermId) -> StepId {
  proved require @is_right(terms)
  claim @is_right(terms) and @steps == old @steps
  claim @is_step_for(terms, id, result)

  match terms[id] {
    :any_node => always
    :passes(test) => @plan.test(test)
    :both(a, b) => @plan.both(@steps[a], @steps[b])
    :either(a, b) => @plan.either(@steps[a], @steps[b])
    :without(a, b) => @plan.without(@steps[a], @steps[b])
    :has(relation, a, boundary) => {
      ready =
        max(@plan.pass_of(@steps[a]), boundary.map(b => @plan.pass_of(@steps[b])) else first_upward)

      // Looking down at what the downward pass works out would take a third pass.
      needs_third_pass = relation is :child | :descendant and ready == first_downward
      if needs_third_pass and @may_rewrite and @rewrite(terms, id) is some(step) { return step }
      if boundary is some(b) { return @step_within(terms, id, relation, a, b) }
      step = @plan.has(relation, @steps[a])
      prove @ensures(
        terms,
        (world, s) => world.grid.row(@steps[a]).has(s) == world.meaning.row(a).has(s),
      )
      step
    }
    :nth(ranks, a) => @plan.nth(ranks, @steps[a])
    :named(_, a) => @steps[a]
  }
}

// Takes a demand with a boundary, and its parts.
fn Planner.step_within(
  edit self,
  terms: [Term],
  id: TermId,
  relation: Relation,
  a: TermId,
  b: TermId,
) -> StepId {
  proved require @is_right(terms), terms.get(id) == :has(relation, a, b)
  claim @is_right(terms) and @steps == old @steps
  claim @is_step_for(terms, id, result)

  step = @plan.reaches(relation, @steps[a], @steps[b])
  prove every world: World {
    if world.obeys(@plan) and terms.is_prefix_of(world.meaning.terms) {
      every s in 0..world.size() { world.bit(step, s) == world.meaning.row(id).has(s) }
    }
  } by {
    prove every s in 0..world.size() { world.bit(step, s) == world.meaning.row(id).has(s) } by {
      same_reach(
        world.grid.row(@steps[a]),
        world.grid.row(@steps[b]),
        world.meaning.row(a),
        world.meaning.row(b),
        world.meaning.shape,
        s,
        relation,
      )
    }
  }

  step
}
