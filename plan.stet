// The steps that the passes take. Each step works out one bit for every node.

import ./counting { Ranks }
import ./grid { Grid }
import ./shape { Relation, Shape }
import ./terms { TestId }
import ./world { World }

pub type StepId = Size

pub type Step =
  | always
  | nowhere
  | passes(TestId)
  | both(StepId, StepId)
  | either(StepId, StepId)
  | without(StepId, StepId)
  | has(Relation, StepId)
  | reaches(Relation, StepId, StepId)  // This is `has` with a boundary, which is the second step.
  | nth(Ranks, StepId)
  | reserved  // It will be about a node's children. See `reserve_child_step`.

// Says whether a step holds for a node, going by the rows of the steps that it reads. No pass works
// out a test's row, or a reserved one.
pub spec fn Step.holds(self, shape: Shape, grid: Grid, slot: Int) -> Bool {
  match self {
    :always => true
    :nowhere | :passes(_) | :reserved => false
    :both(a, b) => grid.bit(a, slot) and grid.bit(b, slot)
    :either(a, b) => grid.bit(a, slot) or grid.bit(b, slot)
    :without(a, b) => grid.bit(a, slot) and not grid.bit(b, slot)
    :has(relation, a) => grid.row(a).has_relative(shape, slot, relation)
    :reaches(relation, a, b) => grid.row(a).has_reachable(shape, slot, relation, grid.row(b))
    :nth(ranks, a) => grid.row(a).has_ranked(shape, slot, ranks)
  }
}

// Passes go upward and downward in turn. There are only two, unless a term went without a rewrite.
pub type Pass = Size

pub const first_upward: Pass = 0
pub const first_downward: Pass = 1

pub fn is_upward(pass: Pass) -> Bool { pass % 2 == 0 }

// Every plan starts with these two steps.
pub const always: StepId = 0
pub const nowhere: StepId = 1

pub type Plan {
  pub readonly steps: List<Step>,
  pub readonly passes: List<Pass>,
  ids: Map<Step, StepId>,
}
  claim @steps.size >= 2 and @steps[always] == :always and @steps[nowhere] == :nowhere
  // Whatever a step reads has been worked out by then.
  claim @passes.size == @steps.size and every id, step in @steps { can_run(step, id, @passes) }
  claim every step, id in @ids {
    id < @steps.size and @steps[id] == step and step != :reserved
  }
  // No test has two steps.
  claim every id, step in @steps {
    if step is :passes(_) { @ids.get(step) == id }
  }
  claim every method except [complete_child_step, truncate] { @extends(old self) }

// On each level, a pass takes its steps in order. A step about children may read a later step, or
// itself, since their whole level is finished first.
pub spec fn can_run(step: Step, id: Int, passes: [Pass]) -> Bool {
  0 <= id < passes.size and match step {
    :always | :nowhere | :passes(_) => true
    :reserved => passes[id] == first_upward
    :both(a, b) | :either(a, b) | :without(a, b) =>
      is_ready(a, id, passes) and is_ready(b, id, passes)
    :has(:child, a) => a < passes.size and passes[a] <= passes[id] and is_upward(passes[id])
    :has(:descendant, a) => is_ready(a, id, passes) and is_upward(passes[id])
    :has(:parent | :ancestor, a) => is_ready(a, id, passes) and not is_upward(passes[id])
    :has(_, a) | :nth(_, a) => is_ready(a, id, passes)
    :reaches(relation, a, b) => is_ready(a, id, passes)
      and is_ready(b, id, passes)
      and match relation {
        :ancestor => not is_upward(passes[id])
        :descendant => is_upward(passes[id])
        else => relation.can_be_far()
      }
  }
}

spec fn is_ready(operand: Int, id: Int, passes: [Pass]) -> Bool {
  0 <= operand < id < passes.size and passes[operand] <= passes[id]
}

// Says that this plan only differs from an earlier one by having more steps.
pub spec fn Plan.extends(self, earlier: Plan) -> Bool {
  earlier.steps.size <= @steps.size
    and every id in 0..earlier.steps.size { @steps[id] == earlier.steps[id] }
}

// Says that something is true of every node, wherever this plan has been carried out.
pub spec fn Plan.ensures(self, is_true: fn(World, Int) -> Bool) -> Bool {
  every world: World {
    if world.obeys(self) {
      every slot in 0..world.size() { is_true(world, slot) }
    }
  }
}

// Says that a row holds for the same nodes as a step would, which may have been simplified away.
pub spec fn Plan.stands_for(self, id: Int, step: Step) -> Bool {
  @ensures((world, s) => world.bit(id, s) == step.holds(world.meaning.shape, world.grid, s))
}

pub fn Plan.new() -> Plan {
  Plan { steps: [:always, :nowhere], passes: [first_upward, first_upward], ids: Map() }
}

pub fn Plan.pass_of(self, step: StepId) -> Pass { @passes[step] }
pub fn Plan.pass_count(self) -> Size { max(@passes.max() else first_upward, first_downward) + 1 }

pub fn Plan.test(edit self, test: TestId) -> StepId {
  claim @ensures((world, s) => world.bit(result, s) == world.meaning.passing(test).has(s))

  @add(:passes(test))
}

pub fn Plan.step_for_test(self, test: TestId) -> StepId {
  claim result < @steps.size
    and every id, step in @steps { (step == :passes(test)) == (id == result) }

  @ids.get(:passes(test)) else panic("each test comes with a term, and each term is planned")
}

// The operands are put in order here and in `either`, so that the two orders share a step.
pub fn Plan.both(edit self, a: StepId, b: StepId) -> StepId {
  claim @stands_for(result, :both(a, b))

  if a == nowhere or b == nowhere { return nowhere }
  if a == always or a == b { return b }
  if b == always { return a }
  @add(:both(min(a, b), max(a, b)))
}

pub fn Plan.either(edit self, a: StepId, b: StepId) -> StepId {
  claim @stands_for(result, :either(a, b))

  if a == always or b == always { return always }
  if a == nowhere or a == b { return b }
  if b == nowhere { return a }
  @add(:either(min(a, b), max(a, b)))
}

pub fn Plan.without(edit self, a: StepId, b: StepId) -> StepId {
  claim @stands_for(result, :without(a, b))

  if a == nowhere or b == always or a == b { return nowhere }
  if b == nowhere { return a }
  @add(:without(a, b))
}

pub fn Plan.has(edit self, relation: Relation, a: StepId) -> StepId {
  claim @stands_for(result, :has(relation, a))

  if a == nowhere { nowhere } else { @add(:has(relation, a)) }
}

pub fn Plan.reaches(edit self, relation: Relation, a: StepId, boundary: StepId) -> StepId {
  claim @stands_for(result, :reaches(relation, a, boundary))

  if a == nowhere or boundary == nowhere or not relation.can_be_far() { return @has(relation, a) }
  @add(:reaches(relation, a, boundary))
}

// Adds a step about a node's children, whose operand is given later and may depend on the step
// itself. That's safe because the children's whole level is finished first.
pub fn Plan.reserve_child_step(edit self) -> StepId {
  claim result == old @steps.size and @steps == old @steps + [:reserved]

  @steps.push(:reserved)
  @passes.push(first_upward)
  @steps.size - 1
}

pub fn Plan.complete_child_step(edit self, reserved: StepId, a: StepId) {
  require @steps[reserved] == :reserved, @pass_of(a) == first_upward
  claim @steps == (old @steps).with_item_at(reserved, :has(:child, a))
  claim every world: World {
    if world.obeys(self) { world.obeys(old self) }
  }

  @steps[reserved] = :has(:child, a)
}

pub fn Plan.nth(edit self, ranks: Ranks, a: StepId) -> StepId {
  claim @stands_for(result, :nth(ranks, a))

  if a == nowhere { nowhere } else { @add(:nth(ranks, a)) }
}

// Forgets the newest steps.
internal fn Plan.truncate(edit self, step_count: Size) {
  proved require 2 <= step_count <= @steps.size
  proved require every step in @steps[..step_count] {
    if step is :has(_, a) { a < step_count }
  }

  claim @steps == (old @steps)[..step_count]

  for id in step_count..@steps.size {
    invariant every step, at in @ids { (old @ids).get(step) == at and not (step_count <= at < id) }
    invariant every step, at in old @ids {
      if at < step_count { @ids.get(step) == at }
    }

    if @ids.get(@steps[id]) == id { _ = @ids.swap_remove(@steps[id]) }
  }

  @steps.truncate(step_count)
  @passes.truncate(step_count)
}

fn Plan.add(edit self, step: Step) -> StepId {
  proved require step != :reserved, if step is :reaches(relation, _, _) { relation.can_be_far() }
  claim result < @steps.size and @steps[result] == step
  claim every world: World {
    if world.obeys(self) { world.has_row_for(result, step) }
  }

  if @ids.get(step) is some(id) { return id }
  @passes.push(@earliest_pass(step))
  @ids[step] = @steps.size
  @steps.push(step)
  @steps.size - 1
}

fn Plan.earliest_pass(self, step: Step) -> Pass {
  match step {
    :always | :nowhere | :passes(_) | :reserved => first_upward
    :both(a, b) | :either(a, b) | :without(a, b) => max(@passes[a], @passes[b])
    :has(relation, a) => pass_for(relation, @passes[a])
    :reaches(relation, a, b) => pass_for(relation, max(@passes[a], @passes[b]))
    :nth(_, a) => @passes[a]
  }
}

// A step that reads another level needs a pass that has been to that level already.
fn pass_for(relation: Relation, ready: Pass) -> Pass {
  match relation {
    :parent | :ancestor => ready + Int(is_upward(ready))
    :child | :descendant => ready + Int(not is_upward(ready))
    else => ready
  }
}
