// A plan is made before any tree is known, so what's claimed of it is claimed for every world in
// which it has been carried out. Nothing here is built.

import ./grid { Grid }
import ./meaning { Meaning }
import ./plan { Plan, Step, always, nowhere }

// A tree and some terms, and the rows of some steps.
pub spec data World { meaning: Meaning, grid: Grid }

pub spec fn World.size(self) -> Int { @meaning.shape.size() }
pub spec fn World.bit(self, step: Int, slot: Int) -> Bool { @grid.bit(step, slot) }

// Says that each of a plan's steps has the right row.
pub spec fn World.obeys(self, plan: Plan) -> Bool {
  opaque

  every id, step in plan.steps { @has_row_for(id, step) }
}

// Nothing is asked of a step that's only reserved.
pub spec fn World.has_row_for(self, id: Int, step: Step) -> Bool {
  every slot in 0..@size() {
    match step {
      :reserved => true
      :passes(test) => @bit(id, slot) == @meaning.passing(test).has(slot)
      else => @bit(id, slot) == step.holds(@meaning.shape, @grid, slot)
    }
  }
}

pub proof fn obeys_earlier_plan(world: World, later: Plan, earlier: Plan) {
  about world.obeys(later), later.extends(earlier)

  require world.obeys(later), later.extends(earlier)

  claim world.obeys(earlier)
}

pub proof fn obeys_first_steps(world: World, plan: Plan) {
  about world.obeys(plan)

  require world.obeys(plan)

  claim every slot in 0..world.size() { world.bit(always, slot) and not world.bit(nowhere, slot) }
}
