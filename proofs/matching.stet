// Why a run's rows are the nodes that its selectors describe.

part of matching

// The grid has a scene's answers in the rows for node tests.
spec fn has_answers<Test: Key + Copy + Owned>(
  set: SelectorSet<Test>,
  shape: Shape,
  grid: Grid,
  scene: Scene<Test>,
) -> Bool {
  opaque

  identical(scene.shape, shape) and every id, step in set.planner.plan.steps {
    if step is :passes(test) and test < set.tests().size {
      every slot in 0..shape.size() {
        grid.bit(id, slot) == scene.passing(set.tests()[test]).has(slot)
      }
    }
  }
}

spec fn has_right_rows<Test: Key + Copy + Owned>(
  set: SelectorSet<Test>,
  grid: Grid,
  scene: Scene<Test>,
) -> Bool {
  every term, step in set.planner.steps {
    every slot in 0..scene.shape.size() {
      grid.bit(step, slot) == set.table.row(scene, term).has(slot)
    }
  }
}

spec fn only_has_answers(plan: Plan, shape: Shape, grid: Grid, test_count: Int) -> Bool {
  every id, step in plan.steps {
    (step is :passes(test) and test < test_count)
      or every slot in 0..shape.size() { not grid.bit(id, slot) }
  }
}

// The grid has the answers to the questions that come before this position and test, and no others.
spec fn is_answered<Node, Test, E>(
  tree: Tree<Node>,
  tests: [Test],
  rows: [StepId],
  grid: Grid,
  position: Int,
  test_id: Int,
  passes_test: fn(Node, Test) -> Bool fails E,
) -> Bool {
  rows.size == tests.size and every id, test in tests {
    every slot, node in tree.nodes {
      at = tree.shape.position_of(slot)
      if at < position or (at == position and id < test_id) {
        passes_test(node, test) returns answer and grid.bit(rows[id], slot) == answer
      } else {
        not grid.bit(rows[id], slot)
      }
    }
  }
}

proof fn rows_are_right<Test: Key + Copy + Owned>(
  set: SelectorSet<Test>,
  shape: Shape,
  answers: Grid,
  grid: Grid,
) {
  spec plan = set.planner.plan

  require only_has_answers(plan, shape, answers, set.tests().size)
  require every id, step in plan.steps {
    every slot in 0..shape.size() {
      grid.bit(id, slot) == (answers.bit(id, slot) or step.holds(shape, grid, slot))
    }
  }

  claim every scene: Scene<Test> {
    if has_answers(set, shape, grid, scene) { has_right_rows(set, grid, scene) }
  } by {
    world = World { meaning: set.table.meaning(scene), grid }
    prove world.obeys(plan)
  }
}

// Returns a scene that has the answers that the run was given.
spec fn Results.scene(self) -> Scene<Test> {
  opaque

  claim @is_of(result)

  steps = @set.planner.plan.steps
  rows = @set.tests().map(
    test => @grid.row(
      steps.find_where(step => step is :passes(id) and @set.tests().get(id) == test) else 0
    )
  )
  Scene { shape: @tree.shape, tests: @set.tests(), rows }
}

proof fn fits_by_its_parts<Node, Test: Key + Copy + Owned>(
  results: Results<Node, Test>,
  id: Size,
  slot: Size,
) {
  require slot < results.tree.size()
  claim if results.set.table.terms.items.get(id) is some(term) {
    results.fits(id, slot) == match term {
      :any_node => true
      :passes(test) => results.scene().passing(results.set.tests()[test]).has(slot)
      :both(a, b) => results.fits(a, slot) and results.fits(b, slot)
      :either(a, b) => results.fits(a, slot) or results.fits(b, slot)
      :without(a, b) => results.fits(a, slot) and not results.fits(b, slot)
      :has(relation, a, boundary) => results.has_fitting(slot, relation, a, boundary)
      :nth(ranks, a) => results.nodes(a).has_ranked(results.tree.shape, slot, ranks)
      :named(_, a) => results.fits(a, slot)
    }
  }
}

// Does what `is_shown` does for one term, and leaves its parts to `is_covered`.
spec fn Results.rests_on(
  self,
  links: [Link],
  id: Int,
  slot: Size,
  is_covered: fn((TermId, Size)) -> Bool,
) -> Bool {
  term = @set.table.terms.items.get(id) else return false
  @fits(id, slot) and match term {
    :any_node | :passes(_) => true
    :both(a, b) => is_covered((a, slot)) and is_covered((b, slot))
    :either(a, b) => is_covered((a, slot)) or is_covered((b, slot))
    :without(a, _) | :nth(_, a) | :named(_, a) => is_covered((a, slot))
    :has(relation, a, boundary) => any link in links {
      other = @tree.slot(link.to)
      @tree.slot(link.from) == slot
        and link.relation == relation
        and other >= 0
        and @reaches(slot, relation, boundary, other)
        and is_covered((a, other))
    }
  }
}

proof fn all_are_shown<Node, Test: Key + Copy + Owned>(
  results: Results<Node, Test>,
  links: [Link],
  seen: Set<(TermId, Size)>,
  id: Size,
  slot: Size,
) {
  require seen.has((id, slot))
  require every (t, s) in seen { results.rests_on(links, t, s, part => seen.has(part)) }

  decreases id
  claim results.is_shown(links, id, slot)

  prove every (t, s) in seen {
    if t < id { results.is_shown(links, t, s) }
  } by {
    all_are_shown(results, links, seen, t, s)
  }
}
