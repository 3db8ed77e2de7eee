// Carries out a plan on a tree, filling in a row of bits for each step.

part proofs/passes

import ./counting { Ranks }
import ./grid { Grid }
import ./plan { Plan, Step, StepId, can_run, is_upward }
import ./rows {
  ancestors_by_parent, descendants_by_child, reachable_by_child, reachable_by_parent, same_rank,
  same_reach,
}
import ./shape { Relation, Shape, Span, siblings_in_reach }

// The rows for node tests have to be filled in already, and the others have to be clear.
internal fn run(plan: Plan, shape: Shape, edit grid: Grid) {
  proved require shape.size() <= grid.width(), is_clear(plan, shape, grid)
  claim grid.width() == (old grid).width()

  // Each row gains exactly the nodes that its step holds for.
  claim every id, step in plan.steps {
    every slot in 0..shape.size() {
      grid.bit(id, slot) == ((old grid).bit(id, slot) or step.holds(shape, grid, slot))
    }
  }

  levels = shape.level_count()
  spec job = Job { plan, shape, start: grid }
  for pass, ids in steps_by_pass(plan) {
    invariant job.has_reached(grid, start_of(pass, 0))

    for round in 0..levels {
      depth = if is_upward(pass) { levels - 1 - round } else { round }
      for done, id in ids {
        // Every turn before this one has been taken.
        invariant job.has_reached(grid, start_of(pass, round).after(ids, done))

        spec before = grid
        spec turn = Turn { pass, round, id }
        proof skips_to(job, grid, start_of(pass, round).after(ids, done), turn)
        proof is_ready_at(job, grid, turn, depth)
        fill(edit grid, id, plan.steps[id], shape, depth)
        proof takes_turn(job, before, grid, turn, depth)
      }

      spec last = start_of(pass, round).after(ids, ids.size)
      proof skips_to(job, grid, last, start_of(pass, round + 1))
    }

    proof skips_to(job, grid, start_of(pass, levels), start_of(pass + 1, 0))
  }
}

// Leaves out the node tests.
fn steps_by_pass(plan: Plan) -> List<List<StepId>> {
  claim every pass in plan.passes { pass < result.size }
  claim every pass, ids in result { are_steps_of_pass(plan, pass, ids, plan.steps.size) }

  var by_pass = List.filled(plan.pass_count(), List<StepId>())
  for id, step in plan.steps {
    invariant every pass, ids in by_pass { are_steps_of_pass(plan, pass, ids, id) }

    if step is not :passes(_) { by_pass[plan.pass_of(id)].push(id) }
  }

  by_pass
}

// Works out one step for one level of the tree.
fn fill(edit grid: Grid, row: StepId, step: Step, shape: Shape, depth: Size) {
  proved require shape.size() <= grid.width(), can_fill(grid, row, step, shape, depth)
  claim is_filled(old grid, grid, row, step, shape, depth)

  level = shape.level(depth)
  proof levels_can_be_marked(grid, shape, level, depth)
  match step {
    :always => grid.add_span(row, level)
    :nowhere | :passes(_) | :reserved => {}
    :both(a, b) => grid.add_mixed(row, a, b, level, (x, y) => x & y)
    :either(a, b) => grid.add_mixed(row, a, b, level, (x, y) => x | y)
    :without(a, b) => grid.add_mixed(row, a, b, level, (x, y) => x & ~y)
    :has(:parent, a) => if depth > 0 {
      mark_children(edit grid, row, a, shape, shape.level(depth - 1))
    }
    :has(:ancestor, a) => if depth > 0 {
      proof ancestors_by_parent(grid.row(a), shape)
      mark_children(edit grid, row, a, shape, shape.level(depth - 1))
      mark_children(edit grid, row, row, shape, shape.level(depth - 1))
    }
    :has(:child, a) => mark_parents(edit grid, row, a, shape, shape.children(level))
    :has(:descendant, a) => {
      proof descendants_by_child(grid.row(a), shape)
      mark_parents(edit grid, row, a, shape, shape.children(level))
      mark_parents(edit grid, row, row, shape, shape.children(level))
    }
    :has(:previous_sibling, a) => mark_neighbors(edit grid, row, a, shape, level, 1)
    :has(:next_sibling, a) => mark_neighbors(edit grid, row, a, shape, level, -1)
    :has(:earlier_sibling, a) => mark_later_siblings(edit grid, row, a, shape, level)
    :has(:later_sibling, a) => mark_earlier_siblings(edit grid, row, a, shape, level)
    :reaches(:ancestor, a, b) => if depth > 0 {
      proof reach_goes_by_levels(grid, a, b, shape)
      mark_children(edit grid, row, a, shape, shape.level(depth - 1))
      hand_down(edit grid, row, b, shape, shape.level(depth - 1))
    }
    :reaches(:descendant, a, b) => {
      proof reach_goes_by_levels(grid, a, b, shape)
      mark_parents(edit grid, row, a, shape, shape.children(level))
      hand_up(edit grid, row, b, shape, shape.children(level))
    }
    :reaches(:earlier_sibling, a, b) => {
      proof siblings_reach_each_other(grid, a, b, shape, level)
      mark_later_in_reach(edit grid, row, a, b, shape, level)
    }
    :reaches(:later_sibling, a, b) => {
      proof siblings_reach_each_other(grid, a, b, shape, level)
      mark_earlier_in_reach(edit grid, row, a, b, shape, level)
    }
    :reaches(_, _, _) => panic("no other relation is planned with a boundary")
    :nth(ranks, a) => mark_ranks(edit grid, row, a, shape, level, ranks)
  }
}

// Each function below adds to `row` what follows from the nodes that `source` has in one level. It
// only visits those nodes, so a step that finds little costs little.

// Neighbors have their children side by side, so each run of them is handled as one span.
fn mark_children(edit grid: Grid, row: StepId, source: StepId, shape: Shape, level: Span) {
  proved require can_mark_part(grid, shape, level)
  claim gains(old grid, grid, row, s => is_child_of(old grid, source, shape, level, s))

  var rest = level
  while grid.first(source, rest) is some(start) {
    spec done = Span { start: level.start, end: rest.start }

    invariant is_divided(level, done, rest)
    invariant gains(old grid, grid, row, s => is_child_of(old grid, source, shape, done, s))

    end = grid.first(source, Span { start, end: level.end }, wanted: false) else level.end
    grid.add_span(row, shape.children(Span { start, end }))
    rest.start = end
  }
}

fn mark_parents(edit grid: Grid, row: StepId, source: StepId, shape: Shape, level: Span) {
  proved require can_mark_part(grid, shape, level)
  claim gains(old grid, grid, row, s => is_parent_of(old grid, source, shape, level, s))

  var rest = level
  while grid.first(source, rest) is some(slot) {
    spec done = Span { start: level.start, end: rest.start }

    invariant is_divided(level, done, rest)
    invariant gains(old grid, grid, row, s => is_parent_of(old grid, source, shape, done, s))

    grid.add(row, shape.parent(slot) else panic("a level of children doesn't have the root"))
    rest.start = min(shape.siblings(slot).end, rest.end)
  }
}

// Marks the children of the nodes that `row` has in a level, apart from boundary nodes.
fn hand_down(edit grid: Grid, row: StepId, boundary: StepId, shape: Shape, level: Span) {
  proved require can_mark_part(grid, shape, level), boundary != row
  claim gains(old grid, grid, row, s => is_handed_down(old grid, row, boundary, shape, level, s))

  var rest = level
  while grid.first(row, rest) is some(start) {
    spec done = Span { start: level.start, end: rest.start }

    invariant is_divided(level, done, rest)
    invariant gains(
      old grid,
      grid,
      row,
      s => is_handed_down(old grid, row, boundary, shape, done, s),
    )

    end = grid.first(boundary, Span { start, end: level.end }) else level.end
    mark_children(edit grid, row, row, shape, Span { start, end })
    rest.start = min(end + 1, level.end)
  }
}

// Does the same for their parents.
fn hand_up(edit grid: Grid, row: StepId, boundary: StepId, shape: Shape, level: Span) {
  proved require can_mark_part(grid, shape, level), boundary != row
  claim gains(old grid, grid, row, s => is_handed_up(old grid, row, boundary, shape, level, s))

  var rest = level
  while grid.first(row, rest) is some(start) {
    spec done = Span { start: level.start, end: rest.start }

    invariant is_divided(level, done, rest)
    invariant gains(old grid, grid, row, s => is_handed_up(old grid, row, boundary, shape, done, s))

    end = grid.first(boundary, Span { start, end: level.end }) else level.end
    mark_parents(edit grid, row, row, shape, Span { start, end })
    rest.start = min(end + 1, level.end)
  }
}

fn mark_neighbors(
  edit grid: Grid,
  row: StepId,
  source: StepId,
  shape: Shape,
  level: Span,
  offset: Int,
) {
  proved require can_mark(grid, shape, level), source != row
  claim gains(old grid, grid, row, s => is_beside(old grid, source, shape, level, s, offset))

  var rest = level
  while grid.first(source, rest) is some(slot) {
    spec done = Span { start: level.start, end: rest.start }

    invariant is_divided(level, done, rest)
    invariant gains(old grid, grid, row, s => is_beside(old grid, source, shape, done, s, offset))

    siblings = shape.siblings(slot)
    if siblings.start <= slot + offset < siblings.end { grid.add(row, slot + offset) }
    rest.start = slot + 1
  }
}

fn mark_later_siblings(edit grid: Grid, row: StepId, source: StepId, shape: Shape, level: Span) {
  spec step = Step.has(:earlier_sibling, source)
  proved require can_mark(grid, shape, level), source != row
  claim gains(old grid, grid, row, s => level.has(s) and step.holds(shape, old grid, s))

  var rest = level
  while grid.first(source, rest) is some(slot) {
    spec done = Span { start: level.start, end: rest.start }

    invariant is_divided(level, done, rest) and is_between_families(shape, rest.start)
    invariant gains(old grid, grid, row, s => done.has(s) and step.holds(shape, old grid, s))

    proof family_is_in_level(shape, rest, slot)
    later = shape.later_siblings(slot)
    grid.add_span(row, later)
    rest.start = later.end
  }
}

fn mark_earlier_siblings(edit grid: Grid, row: StepId, source: StepId, shape: Shape, level: Span) {
  spec step = Step.has(:later_sibling, source)
  proved require can_mark(grid, shape, level), source != row
  claim gains(old grid, grid, row, s => level.has(s) and step.holds(shape, old grid, s))

  var rest = level
  while grid.last(source, rest) is some(slot) {
    spec done = Span { start: rest.end, end: level.end }

    invariant is_divided(level, rest, done) and is_between_families(shape, rest.end)
    invariant gains(old grid, grid, row, s => done.has(s) and step.holds(shape, old grid, s))

    proof family_is_in_level(shape, rest, slot)
    earlier = shape.earlier_siblings(slot)
    grid.add_span(row, earlier)
    rest.end = earlier.start
  }
}

// A node that's marked on the way to a boundary reaches no further itself, so it's passed over.
fn mark_later_in_reach(
  edit grid: Grid,
  row: StepId,
  source: StepId,
  boundary: StepId,
  shape: Shape,
  level: Span,
) {
  proved require can_mark(grid, shape, level), source != row, boundary != row
  claim gains(
    old grid,
    grid,
    row,
    s => is_reached_later(old grid, source, boundary, shape, level, s),
  )

  var rest = level
  while grid.first(source, rest) is some(slot) {
    spec done = Span { start: level.start, end: rest.start }

    invariant is_divided(level, done, rest)
    invariant gains(
      old grid,
      grid,
      row,
      s => is_reached_later(old grid, source, boundary, shape, done, s),
    )

    proof family_is_in_level(shape, level, slot)
    later = shape.later_in_reach(slot, grid, boundary)
    grid.add_span(row, later)
    rest.start = max(later.start, later.end - 1)
  }
}

fn mark_earlier_in_reach(
  edit grid: Grid,
  row: StepId,
  source: StepId,
  boundary: StepId,
  shape: Shape,
  level: Span,
) {
  proved require can_mark(grid, shape, level), source != row, boundary != row
  claim gains(
    old grid,
    grid,
    row,
    s => is_reached_earlier(old grid, source, boundary, shape, level, s),
  )

  var rest = level
  while grid.last(source, rest) is some(slot) {
    spec done = Span { start: rest.end, end: level.end }

    invariant is_divided(level, rest, done)
    invariant gains(
      old grid,
      grid,
      row,
      s => is_reached_earlier(old grid, source, boundary, shape, done, s),
    )

    proof family_is_in_level(shape, level, slot)
    earlier = shape.earlier_in_reach(slot, grid, boundary)
    grid.add_span(row, earlier)
    rest.end = min(earlier.end, earlier.start + 1)
  }
}

fn mark_ranks(
  edit grid: Grid,
  row: StepId,
  source: StepId,
  shape: Shape,
  level: Span,
  ranks: Ranks,
) {
  spec counted = (old grid).row(source)
  proved require can_mark(grid, shape, level), source != row
  claim gains(old grid, grid, row, s => level.has(s) and counted.has_ranked(shape, s, ranks))

  var rest = level
  while grid.first(source, rest) is some(first) {
    spec done = Span { start: level.start, end: rest.start }

    invariant is_divided(level, done, rest) and is_between_families(shape, rest.start)
    invariant gains(old grid, grid, row, s => done.has(s) and counted.has_ranked(shape, s, ranks))

    var siblings = shape.siblings(first), seen = 0
    total = grid.count(source, siblings)
    spec family = siblings
    proof family_is_in_level(shape, rest, first)
    proof same_count(grid, old grid, source, family.start, family.end)
    while grid.first(source, siblings) is some(slot) {
      spec ranked = Span { start: level.start, end: siblings.start }

      invariant family.start <= siblings.start <= family.end and siblings.end == family.end
      invariant seen == (old grid).bit_count(source, family.start, siblings.start)
      invariant gains(
        old grid,
        grid,
        row,
        s => ranked.has(s) and counted.has_ranked(shape, s, ranks),
      )

      proof next_rank(old grid, source, shape, family, siblings.start, slot)
      if ranks.has(if ranks.is_from_end { total - seen } else { seen + 1 }) { grid.add(row, slot) }
      seen += 1
      siblings.start = slot + 1
    }

    rest.start = siblings.end
  }
}
