// Carries out a plan on a tree, filling in a row of bits for each step.

import ./grid { Grid }
import ./plan { Plan, Step, StepId }
import ./shape { Shape, Span }

// The rows for node tests have to be filled in already.
pub fn run(plan: Plan, shape: Shape, edit grid: Grid) {
  for depth in reverse 0..shape.level_count() {
    for row, step in plan.steps { fill(edit grid, row, step, shape.level(depth)) }
  }
}

// Works out one step for one level of the tree.
fn fill(edit grid: Grid, row: StepId, step: Step, level: Span) {
  match step {
    :always => grid.add_span(row, level)
    :nowhere | :passes(_) => {}
    :both(a, b) => grid.add_mixed(row, a, b, level, (x, y) => x & y)
    :either(a, b) => grid.add_mixed(row, a, b, level, (x, y) => x | y)
    :without(a, b) => grid.add_mixed(row, a, b, level, (x, y) => x & ~y)
  }
}
