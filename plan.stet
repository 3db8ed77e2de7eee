// The steps that the passes take. Each step works out one bit for every node.

import ./terms { TestId }

pub type StepId = Size

pub type Step =
  | always
  | nowhere
  | passes(TestId)
  | both(StepId, StepId)
  | either(StepId, StepId)
  | without(StepId, StepId)

// Every plan starts with these two steps.
pub const always: StepId = 0
pub const nowhere: StepId = 1

// A step only reads the steps before it.
pub type Plan { pub readonly steps: List<Step>, ids: Map<Step, StepId> }

pub fn Plan.new() -> Plan { Plan { steps: [:always, :nowhere], ids: Map() } }

pub fn Plan.passes(edit self, test: TestId) -> StepId { @add(:passes(test)) }

pub fn Plan.step_for_test(self, test: TestId) -> StepId {
  @ids.get(:passes(test)) else panic("each test comes with a term, and each term is planned")
}

// The operands are put in order here and in `either`, so that the two orders share a step.
pub fn Plan.both(edit self, a: StepId, b: StepId) -> StepId {
  if a == nowhere or b == nowhere { return nowhere }
  if a == always or a == b { return b }
  if b == always { return a }
  @add(:both(min(a, b), max(a, b)))
}

pub fn Plan.either(edit self, a: StepId, b: StepId) -> StepId {
  if a == always or b == always { return always }
  if a == nowhere or a == b { return b }
  if b == nowhere { return a }
  @add(:either(min(a, b), max(a, b)))
}

pub fn Plan.without(edit self, a: StepId, b: StepId) -> StepId {
  if a == nowhere or b == always or a == b { return nowhere }
  if b == nowhere { return a }
  @add(:without(a, b))
}

fn Plan.add(edit self, step: Step) -> StepId {
  if @ids.get(step) is some(id) { return id }
  @ids[step] = @steps.size
  @steps.push(step)
  @steps.size - 1
}
