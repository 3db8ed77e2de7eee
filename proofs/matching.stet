// Why a run's rows are the nodes that its selectors describe.

part of matching

// The grid has a scene's answers in the rows for node tests.
spec fn has_answers<Test: Key + Copy + Owned>(
  set: SelectorSet<Test>,
  shape: Shape,
  grid: Grid,
  scene: Scene<Test>,
) -> Bool {
  opaque

  identical(scene.shape, shape) and every id, step in set.planner.plan.steps {
    if step is :passes(test) and test < set.tests().size {
      every slot in 0..shape.size() {
        grid.bit(id, slot) == scene.passing(set.tests()[test]).has(slot)
      }
    }
  }
}

spec fn has_right_rows<Test: Key + Copy + Owned>(
  set: SelectorSet<Test>,
  grid: Grid,
  scene: Scene<Test>,
) -> Bool {
  every term, step in set.planner.steps {
    every slot in 0..scene.shape.size() {
      grid.bit(step, slot) == set.table.row(scene, term).has(slot)
    }
  }
}

spec fn only_has_answers(plan: Plan, shape: Shape, grid: Grid, test_count: Int) -> Bool {
  every id, step in plan.steps {
    (step is :passes(test) and test < test_count)
      or every slot in 0..shape.size() { not grid.bit(id, slot) }
  }
}

// The grid has the answers to the questions that come before this position and test, and no others.
spec fn is_answered<Node, Test, E>(
  tree: Tree<Node>,
  tests: [Test],
  rows: [StepId],
  grid: Grid,
  position: Int,
  test_id: Int,
  passes_test: fn(Node, Test) -> Bool fails E,
) -> Bool {
  rows.size == tests.size and every id, test in tests {
    every slot, node in tree.nodes {
      at = tree.shape.position_of(slot)
      if at < position or (at == position and id < test_id) {
        passes_test(node, test) returns answer and grid.bit(rows[id], slot) == answer
      } else {
        not grid.bit(rows[id], slot)
      }
    }
  }
}

proof fn rows_are_right<Test: Key + Copy + Owned>(
  set: SelectorSet<Test>,
  shape: Shape,
  answers: Grid,
  grid: Grid,
) {
  spec plan = set.planner.plan

  require only_has_answers(plan, shape, answers, set.tests().size)
  require every id, step in plan.steps {
    every slot in 0..shape.size() {
      grid.bit(id, slot) == (answers.bit(id, slot) or step.holds(shape, grid, slot))
    }
  }

  claim every scene: Scene<Test> {
    if has_answers(set, shape, grid, scene) { has_right_rows(set, grid, scene) }
  } by {
    world = World { meaning: set.table.meaning(scene), grid }
    prove every id, step in plan.steps { world.has_row_for(id, step) }
    prove world.obeys(plan)
  }
}
