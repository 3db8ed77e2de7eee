// Finds a step for each term, which holds for exactly the same nodes.

import ./plan { Plan, StepId, always }
import ./terms { Term }

// `steps` is indexed by TermId.
pub type Planner { pub readonly plan: Plan, pub readonly steps: List<StepId> }

pub fn Planner.new() -> Planner { Planner { plan: Plan(), steps: [] } }

// Plans the terms that have been added to a table since the last call.
pub fn Planner.catch_up(edit self, terms: [Term]) {
  for id in @steps.size..terms.size {
    step = match terms[id] {
      :any_node => always
      :passes(test) => @plan.test(test)
      :both(a, b) => @plan.both(@steps[a], @steps[b])
      :either(a, b) => @plan.either(@steps[a], @steps[b])
      :without(a, b) => @plan.without(@steps[a], @steps[b])
      :has(relation, a) => @plan.has(relation, @steps[a])
      :nth(ranks, a) => @plan.nth(ranks, @steps[a])
    }

    @steps.push(step)
  }
}
