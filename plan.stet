// The steps that the passes take. Each step works out one bit for every node.

import ./counting { Ranks }
import ./shape { Relation }
import ./terms { TestId }

pub type StepId = Size

pub type Step =
  | always
  | nowhere
  | passes(TestId)
  | both(StepId, StepId)
  | either(StepId, StepId)
  | without(StepId, StepId)
  | has(Relation, StepId)
  | nth(Ranks, StepId)

// A step is in the downward pass if it depends on a node's ancestors, even indirectly.
pub type Pass = upward | downward

// Every plan starts with these two steps.
pub const always: StepId = 0
pub const nowhere: StepId = 1

// A step only reads the steps before it.
pub type Plan { pub readonly steps: List<Step>, passes: List<Pass>, ids: Map<Step, StepId> }

pub fn Plan.new() -> Plan {
  Plan { steps: [:always, :nowhere], passes: [:upward, :upward], ids: Map() }
}

pub fn Plan.pass_of(self, step: StepId) -> Pass { @passes[step] }

pub fn Plan.test(edit self, test: TestId) -> StepId { @add(:passes(test)) }

pub fn Plan.step_for_test(self, test: TestId) -> StepId {
  @ids.get(:passes(test)) else panic("each test comes with a term, and each term is planned")
}

// The operands are put in order here and in `either`, so that the two orders share a step.
pub fn Plan.both(edit self, a: StepId, b: StepId) -> StepId {
  if a == nowhere or b == nowhere { return nowhere }
  if a == always or a == b { return b }
  if b == always { return a }
  @add(:both(min(a, b), max(a, b)))
}

pub fn Plan.either(edit self, a: StepId, b: StepId) -> StepId {
  if a == always or b == always { return always }
  if a == nowhere or a == b { return b }
  if b == nowhere { return a }
  @add(:either(min(a, b), max(a, b)))
}

pub fn Plan.without(edit self, a: StepId, b: StepId) -> StepId {
  if a == nowhere or b == always or a == b { return nowhere }
  if b == nowhere { return a }
  @add(:without(a, b))
}

pub fn Plan.has(edit self, relation: Relation, a: StepId) -> StepId {
  if a == nowhere { nowhere } else { @add(:has(relation, a)) }
}

pub fn Plan.nth(edit self, ranks: Ranks, a: StepId) -> StepId {
  if a == nowhere { nowhere } else { @add(:nth(ranks, a)) }
}

fn Plan.add(edit self, step: Step) -> StepId {
  if @ids.get(step) is some(id) { return id }
  @ids[step] = @steps.size
  @passes.push(if @needs_ancestors(step) { :downward } else { :upward })
  @steps.push(step)
  @steps.size - 1
}

fn Plan.needs_ancestors(self, step: Step) -> Bool {
  match step {
    :always | :nowhere | :passes(_) => false
    :both(a, b) | :either(a, b) | :without(a, b) =>
      @passes[a] == :downward or @passes[b] == :downward
    :has(:parent | :ancestor, _) => true
    :has(_, a) | :nth(_, a) => @passes[a] == :downward
  }
}
