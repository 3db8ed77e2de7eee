// Carries out a plan on a tree, filling in a row of bits for each step.

import ./counting { Ranks }
import ./grid { Grid }
import ./plan { Plan, Step, StepId, is_upward }
import ./shape { Shape, Span }

// The rows for node tests have to be filled in already.
pub fn run(plan: Plan, shape: Shape, edit grid: Grid) {
  proved require shape.size() <= grid.width()

  var by_pass = List.filled(plan.pass_count(), List<StepId>())
  for id, step in plan.steps {
    if step is not :passes(_) { by_pass[plan.pass_of(id)].push(id) }
  }

  levels = shape.level_count()
  for pass, ids in by_pass {
    for done in 0..levels {
      depth = if is_upward(pass) { levels - 1 - done } else { done }
      for id in ids { fill(edit grid, id, plan.steps[id], shape, depth) }
    }
  }
}

// Works out one step for one level of the tree.
fn fill(edit grid: Grid, row: StepId, step: Step, shape: Shape, depth: Size) {
  proved require shape.size() <= grid.width()

  level = shape.level(depth)
  match step {
    :always => grid.add_span(row, level)
    :nowhere | :passes(_) | :reserved => {}
    :both(a, b) => grid.add_mixed(row, a, b, level, (x, y) => x & y)
    :either(a, b) => grid.add_mixed(row, a, b, level, (x, y) => x | y)
    :without(a, b) => grid.add_mixed(row, a, b, level, (x, y) => x & ~y)
    :has(:parent, a) => if depth > 0 {
      mark_children(edit grid, row, a, shape, shape.level(depth - 1))
    }
    :has(:ancestor, a) => if depth > 0 {
      mark_children(edit grid, row, a, shape, shape.level(depth - 1))
      mark_children(edit grid, row, row, shape, shape.level(depth - 1))
    }
    :has(:child, a) => mark_parents(edit grid, row, a, shape, shape.children(level))
    :has(:descendant, a) => {
      mark_parents(edit grid, row, a, shape, shape.children(level))
      mark_parents(edit grid, row, row, shape, shape.children(level))
    }
    :has(:previous_sibling, a) => mark_neighbors(edit grid, row, a, shape, level, 1)
    :has(:next_sibling, a) => mark_neighbors(edit grid, row, a, shape, level, -1)
    :has(:earlier_sibling, a) => mark_later_siblings(edit grid, row, a, shape, level)
    :has(:later_sibling, a) => mark_earlier_siblings(edit grid, row, a, shape, level)
    :nth(ranks, a) => mark_ranks(edit grid, row, a, shape, level, ranks)
  }
}

// Each function below adds to `row` what follows from the nodes that `source` has in one level. It
// only visits those nodes, so a step that finds little costs little.

// Neighbors have their children side by side, so each run of them is handled as one span.
fn mark_children(edit grid: Grid, row: StepId, source: StepId, shape: Shape, level: Span) {
  proved require shape.fits(level), shape.size() <= grid.width()

  var rest = level
  while grid.first(source, rest) is some(start) {
    end = grid.first(source, Span { start, end: level.end }, wanted: false) else level.end
    grid.add_span(row, shape.children(Span { start, end }))
    rest.start = end
  }
}

fn mark_parents(edit grid: Grid, row: StepId, source: StepId, shape: Shape, level: Span) {
  proved require shape.fits(level), shape.size() <= grid.width()

  var rest = level
  while grid.first(source, rest) is some(slot) {
    grid.add(row, shape.parent(slot) else panic("a level of children doesn't have the root"))
    rest.start = shape.siblings(slot).end
  }
}

fn mark_neighbors(
  edit grid: Grid,
  row: StepId,
  source: StepId,
  shape: Shape,
  level: Span,
  offset: Int,
) {
  proved require shape.fits(level), shape.size() <= grid.width()

  var rest = level
  while grid.first(source, rest) is some(slot) {
    siblings = shape.siblings(slot)
    if siblings.start <= slot + offset < siblings.end { grid.add(row, slot + offset) }
    rest.start = slot + 1
  }
}

fn mark_later_siblings(edit grid: Grid, row: StepId, source: StepId, shape: Shape, level: Span) {
  proved require shape.fits(level), shape.size() <= grid.width()

  var rest = level
  while grid.first(source, rest) is some(slot) {
    later = shape.later_siblings(slot)
    grid.add_span(row, later)
    rest.start = later.end
  }
}

fn mark_earlier_siblings(edit grid: Grid, row: StepId, source: StepId, shape: Shape, level: Span) {
  proved require shape.fits(level), shape.size() <= grid.width()

  var rest = level
  while grid.last(source, rest) is some(slot) {
    earlier = shape.earlier_siblings(slot)
    grid.add_span(row, earlier)
    rest.end = earlier.start
  }
}

fn mark_ranks(
  edit grid: Grid,
  row: StepId,
  source: StepId,
  shape: Shape,
  level: Span,
  ranks: Ranks,
) {
  proved require shape.fits(level), shape.size() <= grid.width()

  var rest = level
  while grid.first(source, rest) is some(first) {
    var siblings = shape.siblings(first), seen = 0
    total = grid.count(source, siblings)
    while grid.first(source, siblings) is some(slot) {
      if ranks.has(if ranks.is_from_end { total - seen } else { seen + 1 }) { grid.add(row, slot) }
      seen += 1
      siblings.start = slot + 1
    }

    rest.start = siblings.end
  }
}
