// Finds a step for each term, which holds for exactly the same nodes.

part cases, rewriting, proofs/planner

import ./plan { Plan, StepId, always, first_downward, first_upward, nowhere }
import ./shape { Relation }
import ./terms { Term, TermId }
import ./world { World }

pub type Planner {
  pub readonly plan: Plan,
  // By TermId.
  pub readonly steps: List<StepId>,
  // Only has the terms that a rewrite has needed, since cases can be many.
  known_cases: Map<TermId, Cases> = Map(),
  // How much more work the current rewrite may do.
  budget: Int = 0,
}
  claim every method { @plan.extends(old @plan) }

pub fn Planner.new() -> Planner { Planner { plan: Plan(), steps: [] } }

// Plans the terms that have been added to a table since the last call.
pub fn Planner.catch_up(edit self, terms: [Term]) {
  for id in @steps.size..terms.size {
    step = match terms[id] {
      :any_node => always
      :passes(test) => @plan.test(test)
      :both(a, b) => @plan.both(@steps[a], @steps[b])
      :either(a, b) => @plan.either(@steps[a], @steps[b])
      :without(a, b) => @plan.without(@steps[a], @steps[b])
      :has(relation, a)
        if relation is :child | :descendant and @plan.pass_of(@steps[a]) == first_downward =>
          @rewrite(terms, id) else @plan.has(relation, @steps[a])
      :has(relation, a) => @plan.has(relation, @steps[a])
      :nth(ranks, a) => @plan.nth(ranks, @steps[a])
    }

    @steps.push(step)
  }
}
