// Why each step comes out right, and why the passes take the steps in a good order.

part of passes

// No group of siblings has slots on both sides of this edge.
spec fn is_between_families(shape: Shape, edge: Int) -> Bool {
  every later in edge..shape.size() {
    every earlier in 0..edge { shape.parent_of(earlier) != shape.parent_of(later) }
  }
}

// A row has gained exactly the slots that `is_new` accepts, and no other row has changed.
spec fn gains(before: Grid, after: Grid, row: Int, is_new: fn(Int) -> Bool) -> Bool {
  after.width() == before.width() and every r: Size, s: Size {
    after.bit(r, s) == (before.bit(r, s) or (r == row and is_new(s)))
  }
}

// Says that a span is made of two others, side by side.
spec fn is_divided(whole: Span, left: Span, right: Span) -> Bool {
  whole.start == left.start
    and left.start <= left.end
    and left.end == right.start
    and right.start <= right.end
    and right.end == whole.end
}

// These three ask about the nodes that `source` has in a span.
spec fn is_child_of(grid: Grid, source: Int, shape: Shape, span: Span, slot: Int) -> Bool {
  span.has(shape.parent_of(slot)) and grid.bit(source, shape.parent_of(slot))
}

spec fn is_parent_of(grid: Grid, source: Int, shape: Shape, span: Span, slot: Int) -> Bool {
  any child in span.start..span.end { shape.parent_of(child) == slot and grid.bit(source, child) }
}

spec fn is_beside(
  grid: Grid,
  source: Int,
  shape: Shape,
  span: Span,
  slot: Int,
  offset: Int,
) -> Bool {
  other = slot - offset
  slot < shape.size()
    and span.has(other)
    and shape.parent_of(other) == shape.parent_of(slot)
    and grid.bit(source, other)
}

// These four also ask about a boundary.
spec fn is_handed_down(
  grid: Grid,
  source: Int,
  boundary: Int,
  shape: Shape,
  span: Span,
  slot: Int,
) -> Bool {
  is_child_of(grid, source, shape, span, slot) and not grid.bit(boundary, shape.parent_of(slot))
}

spec fn is_handed_up(
  grid: Grid,
  source: Int,
  boundary: Int,
  shape: Shape,
  span: Span,
  slot: Int,
) -> Bool {
  any child in span.start..span.end {
    shape.parent_of(child) == slot and grid.bit(source, child) and not grid.bit(boundary, child)
  }
}

spec fn is_reached_later(
  grid: Grid,
  source: Int,
  boundary: Int,
  shape: Shape,
  span: Span,
  slot: Int,
) -> Bool {
  any other in span.start..span.end {
    grid.bit(source, other) and shape.are_in_reach(grid, boundary, other, slot)
  }
}

spec fn is_reached_earlier(
  grid: Grid,
  source: Int,
  boundary: Int,
  shape: Shape,
  span: Span,
  slot: Int,
) -> Bool {
  any other in span.start..span.end {
    grid.bit(source, other) and shape.are_in_reach(grid, boundary, slot, other)
  }
}

proof fn siblings_reach_each_other(
  grid: Grid,
  source: Int,
  boundary: Int,
  shape: Shape,
  level: Span,
) {
  spec row = grid.row(source)
  spec stops = grid.row(boundary)

  require can_mark(grid, shape, level)

  claim every s: Size {
    is_reached_later(grid, source, boundary, shape, level, s)
      == (level.has(s) and row.has_reachable(shape, s, :earlier_sibling, stops))
  } by {
    prove every other in 0..shape.size() {
      stops.lets_reach(shape, s, :earlier_sibling, other)
        == shape.are_in_reach(grid, boundary, other, s)
    } by {
      siblings_in_reach(shape, grid, boundary, other, s)
    }
  }

  claim every s: Size {
    is_reached_earlier(grid, source, boundary, shape, level, s)
      == (level.has(s) and row.has_reachable(shape, s, :later_sibling, stops))
  } by {
    prove every other in 0..shape.size() {
      stops.lets_reach(shape, s, :later_sibling, other)
        == shape.are_in_reach(grid, boundary, s, other)
    } by {
      siblings_in_reach(shape, grid, boundary, s, other)
    }
  }
}

proof fn reach_goes_by_levels(grid: Grid, source: Int, boundary: Int, shape: Shape) {
  spec row = grid.row(source)
  spec stops = grid.row(boundary)
  claim every s in 0..shape.size() {
    parent = shape.parent_of(s)
    row.has_reachable(shape, s, :ancestor, stops)
      == (parent >= 0
        and (row.has(parent)
          or (not stops.has(parent) and row.has_reachable(shape, parent, :ancestor, stops))))
  } by {
    reachable_by_parent(row, stops, shape, s)
  }

  claim every s in 0..shape.size() {
    row.has_reachable(shape, s, :descendant, stops) == any child in 0..shape.size() {
      shape.parent_of(child) == s
        and (row.has(child)
          or (not stops.has(child) and row.has_reachable(shape, child, :descendant, stops)))
    }
  } by {
    reachable_by_child(row, stops, shape, s)
  }
}

proof fn family_is_in_level(shape: Shape, span: Span, slot: Size) {
  require shape.is_in_range(span),
    span.has(slot),
    is_between_families(shape, span.start),
    is_between_families(shape, span.end)
  claim span.start <= shape.siblings(slot).start and shape.siblings(slot).end <= span.end
  claim is_between_families(shape, shape.siblings(slot).start)
  claim is_between_families(shape, shape.siblings(slot).end)

  family = shape.siblings(slot)
  prove shape.parent_of(family.start) == shape.parent_of(slot)
    and shape.parent_of(family.end - 1) == shape.parent_of(slot)
}

// Gives the rank of the first node from `from` on that a row has in a group of siblings.
proof fn next_rank(grid: Grid, row: Size, shape: Shape, family: Span, from: Int, slot: Size) {
  require slot < shape.size(), family == shape.siblings(slot), family.start <= from <= slot
  require grid.bit(row, slot), every s in from..slot { not grid.bit(row, s) }

  spec seen = grid.bit_count(row, family.start, from)
  claim grid.row(row).rank(shape, slot, false) == seen + 1
  claim grid.row(row).rank(shape, slot, true)
    == grid.bit_count(row, family.start, family.end) - seen
  claim grid.bit_count(row, family.start, slot + 1) == seen + 1

  ranks_are_counts(grid, row, shape, slot)
  counts_add_up(grid, row, family.start, from, slot)
  counts_add_up(grid, row, family.start, slot + 1, family.end)
  nothing_to_count(grid, row, from, slot)
}

// The span has whole groups of siblings, and none of their parents, and the grid has room for them.
spec fn can_mark(grid: Grid, shape: Shape, span: Span) -> Bool {
  can_mark_part(grid, shape, span)
    and is_between_families(shape, span.start)
    and is_between_families(shape, span.end)
}

// This allows the span to end within a group.
spec fn can_mark_part(grid: Grid, shape: Shape, span: Span) -> Bool {
  shape.size() <= grid.width()
    and shape.is_in_range(span)
    and every s in span.start..span.end { not span.has(shape.parent_of(s)) }
}

proof fn counts_add_up(grid: Grid, row: Int, start: Int, middle: Int, end: Int) {
  require start <= middle <= end
  decreases end - middle
  claim grid.bit_count(row, start, end)
    == grid.bit_count(row, start, middle) + grid.bit_count(row, middle, end)

  if middle < end { counts_add_up(grid, row, start, middle, end - 1) }
}

proof fn nothing_to_count(grid: Grid, row: Int, start: Int, end: Int) {
  require every s in start..end { not grid.bit(row, s) }
  claim grid.bit_count(row, start, end) == 0
}

proof fn same_count(a: Grid, b: Grid, row: Int, start: Int, end: Int) {
  require every s in start..end { a.bit(row, s) == b.bit(row, s) }
  claim a.bit_count(row, start, end) == b.bit_count(row, start, end)
}

// A rank is a count of the bits in a span of siblings.
pub proof fn ranks_are_counts(grid: Grid, row: Size, shape: Shape, slot: Size) {
  require slot < shape.size()
  claim grid.row(row).rank(shape, slot, false)
    == 1 + grid.bit_count(row, shape.siblings(slot).start, slot)
  claim grid.row(row).rank(shape, slot, true)
    == 1 + grid.bit_count(row, slot + 1, shape.siblings(slot).end)

  counts_span(grid, row, shape, slot, :earlier_sibling, shape.earlier_siblings(slot), shape.size())
  counts_span(grid, row, shape, slot, :later_sibling, shape.later_siblings(slot), shape.size())
}

proof fn counts_span(
  grid: Grid,
  row: Size,
  shape: Shape,
  slot: Size,
  relation: Relation,
  span: Span,
  end: Int,
) {
  require 0 <= end <= shape.size()
  require every s in 0..shape.size() { span.has(s) == shape.is_related(slot, relation, s) }
  decreases end
  claim grid.row(row).count_relatives(shape, slot, relation, end)
    == grid.bit_count(row, span.start, min(end, span.end))

  if end > 0 { counts_span(grid, row, shape, slot, relation, span, end - 1) }
}

// These are the steps before `end` that a pass works out, in order.
spec fn are_steps_of_pass(plan: Plan, pass: Int, ids: [StepId], end: Int) -> Bool {
  0 <= end <= plan.steps.size
    and (every id in ids {
      id < end and plan.passes[id] == pass and plan.steps[id] is not :passes(_)
    })
    and (every j in 0..ids.size {
      every i in 0..j { ids[i] < ids[j] }
    })
    and every id in 0..end {
      if plan.passes[id] == pass and plan.steps[id] is not :passes(_) { ids.has(id) }
    }
}

// Only the rows for node tests have any bits set.
spec fn is_clear(plan: Plan, shape: Shape, grid: Grid) -> Bool {
  every id, step in plan.steps {
    step is :passes(_) or every slot in 0..shape.size() { not grid.bit(id, slot) }
  }
}

// A step about ancestors or descendants builds on its own row, one level away.
spec fn can_fill(grid: Grid, row: Int, step: Step, shape: Shape, depth: Int) -> Bool {
  match step {
    :has(:parent | :child, _) => true
    :has(:ancestor, a) => a != row and is_right_at(grid, row, step, shape, depth - 1)
    :has(:descendant, a) => a != row and is_right_at(grid, row, step, shape, depth + 1)
    :has(_, a) | :nth(_, a) => a != row
    :reaches(relation, a, b) => a != row and b != row and match relation {
      :ancestor => is_right_at(grid, row, step, shape, depth - 1)
      :descendant => is_right_at(grid, row, step, shape, depth + 1)
      else => true
    }
    else => true
  }
}

spec fn is_right_at(grid: Grid, row: Int, step: Step, shape: Shape, depth: Int) -> Bool {
  every s in 0..shape.size() {
    if shape.depth_of(s) == depth { grid.bit(row, s) == step.holds(shape, grid, s) }
  }
}

spec fn is_filled(
  before: Grid,
  after: Grid,
  row: Int,
  step: Step,
  shape: Shape,
  depth: Int,
) -> Bool {
  after.width() == before.width() and every r: Size, s: Size {
    after.bit(r, s)
      == (before.bit(r, s)
        or (r == row
          and s < shape.size()
          and shape.depth_of(s) == depth
          and step.holds(shape, before, s)))
  }
}

// When one step is worked out for one level. A round is a level, counted in the pass's direction.
spec data Turn { pass: Int, round: Int, id: Int }

spec fn start_of(pass: Int, round: Int) -> Turn { Turn { pass, round, id: 0 } }

// Returns how far a round has got once it has taken this many of its steps.
spec fn Turn.after(self, ids: [StepId], count: Int) -> Turn {
  Turn { ..self, id: if 0 < count <= ids.size { ids[count - 1] + 1 } else { 0 } }
}

spec fn Turn.is_before(self, other: Turn) -> Bool {
  @pass < other.pass
    or (@pass == other.pass
      and (@round < other.round or (@round == other.round and @id < other.id)))
}

// A plan, and the tree and the grid that it starts from.
spec data Job { plan: Plan, shape: Shape, start: Grid }

spec fn Job.turn_of(self, id: Int, slot: Int) -> Turn {
  pass = @plan.passes.get(id) else 0
  depth = @shape.depth_of(slot)
  Turn { pass, round: if is_upward(pass) { @shape.level_count() - 1 - depth } else { depth }, id }
}

// Every bit whose turn is before `now` is right, and the others are as they were.
spec fn Job.has_reached(self, grid: Grid, now: Turn) -> Bool {
  opaque

  grid.width() == @start.width() and every id, step in @plan.steps {
    every s in 0..@shape.size() {
      grid.bit(id, s)
        == (@start.bit(id, s) or (@turn_of(id, s).is_before(now) and step.holds(@shape, grid, s)))
    }
  }
}

// Turns at which there's nothing to work out can be passed over.
proof fn skips_to(job: Job, grid: Grid, from: Turn, to: Turn) {
  require job.has_reached(grid, from)
  require every id, step in job.plan.steps {
    every s in 0..job.shape.size() {
      step is :passes(_) or job.turn_of(id, s).is_before(from) == job.turn_of(id, s).is_before(to)
    }
  }

  claim job.has_reached(grid, to)
}

spec fn Job.is_turn(self, now: Turn, depth: Int) -> Bool {
  0 <= now.id < @plan.steps.size
    and now.pass == @plan.passes[now.id]
    and @plan.steps[now.id] is not :passes(_)
    and now.round
      == if is_upward(@plan.passes[now.id]) { @shape.level_count() - 1 - depth } else { depth }
}

proof fn is_ready_at(job: Job, grid: Grid, now: Turn, depth: Int) {
  require job.has_reached(grid, now),
    job.is_turn(now, depth),
    is_clear(job.plan, job.shape, job.start)
  claim grid.width() == job.start.width()
  claim can_fill(grid, now.id, job.plan.steps[now.id], job.shape, depth)
}

// A step only reads bits whose turn is before its own.
proof fn reads_earlier_bits(job: Job, a: Grid, b: Grid, id: Int, slot: Int) {
  require 0 <= id < job.plan.steps.size, 0 <= slot < job.shape.size()
  require every r in 0..job.plan.steps.size {
    every s in 0..job.shape.size() {
      if job.turn_of(r, s).is_before(job.turn_of(id, slot)) { a.bit(r, s) == b.bit(r, s) }
    }
  }

  claim job.plan.steps[id].holds(job.shape, a, slot) == job.plan.steps[id].holds(job.shape, b, slot)

  step = job.plan.steps[id]
  prove can_run(step, id, job.plan.passes)
  if step is :nth(ranks, counted) {
    same_rank(a.row(counted), b.row(counted), job.shape, slot, ranks.is_from_end)
  }

  if step is :has(relation, source) {
    prove every s in 0..job.shape.size() {
      if job.shape.is_related(slot, relation, s) { a.bit(source, s) == b.bit(source, s) }
    } by {
      depths_of_relatives(job.shape, slot, relation, s)
    }
  }

  if step is :reaches(relation, source, boundary) {
    prove every s in 0..job.shape.size() {
      if job.shape.is_related(slot, relation, s) {
        a.bit(source, s) == b.bit(source, s) and a.bit(boundary, s) == b.bit(boundary, s)
      }
    } by {
      depths_of_relatives(job.shape, slot, relation, s)
    }

    same_reach(
      a.row(source),
      a.row(boundary),
      b.row(source),
      b.row(boundary),
      job.shape,
      slot,
      relation,
    )
  }
}

proof fn depths_of_relatives(shape: Shape, slot: Int, relation: Relation, other: Int) {
  require shape.is_related(slot, relation, other)
  claim match relation {
    :parent | :ancestor => shape.depth_of(other) < shape.depth_of(slot)
    :child | :descendant => shape.depth_of(other) > shape.depth_of(slot)
    else => shape.depth_of(other) == shape.depth_of(slot)
  }
}

proof fn takes_turn(job: Job, before: Grid, after: Grid, now: Turn, depth: Int) {
  require job.has_reached(before, now), job.is_turn(now, depth)
  require is_filled(before, after, now.id, job.plan.steps[now.id], job.shape, depth)
  claim job.has_reached(after, Turn { ..now, id: now.id + 1 })

  prove every id, step in job.plan.steps {
    every s in 0..job.shape.size() {
      if not now.is_before(job.turn_of(id, s)) {
        step.holds(job.shape, before, s) == step.holds(job.shape, after, s)
      }
    }
  } by {
    reads_earlier_bits(job, before, after, id, s)
  }
}

proof fn levels_can_be_marked(grid: Grid, shape: Shape, level: Span, depth: Int) {
  require shape.size() <= grid.width(), shape.is_in_range(level), depth >= 0
  require every s in 0..shape.size() {
    (s < level.start) == (shape.depth_of(s) < depth)
      and (s < level.end) == (shape.depth_of(s) <= depth)
  }

  claim can_mark(grid, shape, level) and can_mark(grid, shape, shape.children(level))
  claim every s in 0..shape.size() {
    shape.depth_of(s) == if s == 0 { 0 } else { shape.depth_of(shape.parent_of(s)) + 1 }
  }
}
