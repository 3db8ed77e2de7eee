// A selector as a list of cases, each of which keeps what it asks of a node's ancestors apart from
// what the upward pass can work out.

part of planner

// Says whether a term about a node's parent or ancestors holds.
data Condition { term: TermId, holds: Bool }

// Conditions that all have to be met, in order of their terms. Siblings meet the same ones.
type Context = List<Condition>

// Holds for a node if, in some case, the node meets the context and the step holds for it. Every
// step is in the first upward pass.
type Cases = Map<Context, StepId>

data TooManyCases {}

fn one_case(take context: Context, step: StepId) -> Cases {
  var cases = Cases()
  if step != nowhere { cases[context] = step }
  cases
}

fn Planner.spend(edit self, work: Size) {
  @budget -= work
  if @budget < 0 { fail TooManyCases {} }
}

fn Planner.add_case(edit self, edit cases: Cases, context: Context, step: StepId) {
  @spend(1 + context.size)
  if step != nowhere {
    cases[context] = @plan.either(cases.get(context) else nowhere, step)
  }
}

fn Planner.either(edit self, take a: Cases, b: Cases) -> Cases {
  var union = take a
  for context, step in b { @add_case(edit union, context, step) }
  union
}

fn Planner.both(edit self, a: Cases, b: Cases) -> Cases {
  var product = Cases()
  for a_context, a_step in a {
    for b_context, b_step in b {
      context = @combine(a_context, b_context) else continue
      @add_case(edit product, context, @plan.both(a_step, b_step))
    }
  }

  product
}

fn Planner.negated(edit self, cases: Cases) -> Cases {
  var opposite = Cases()
  for (context, step) in @partition(cases) {
    @add_case(edit opposite, context, @plan.without(always, step))
  }

  opposite
}

// Returns the same cases, cut up so that every node meets exactly one context. Negating and
// counting need that, since they aren't decided by any one case that holds.
fn Planner.partition(edit self, cases: Cases) -> List<(Context, StepId)> {
  var regions: List<(Context, StepId)> = [([], nowhere)]
  for context, step in cases {
    var finer = List<(Context, StepId)>()
    for (region, so_far) in regions {
      if @combine(region, context) is none or so_far == step or so_far == always {
        finer.push((region, so_far))
        continue
      }

      // Each new condition cuts off the part of the region that fails it.
      var rest = copy region
      for condition in context {
        if rest.has(condition) { continue }
        finer.push((including(rest, condition.opposite()), so_far))
        rest = including(rest, condition)
      }

      finer.push((rest, @plan.either(so_far, step)))
    }

    regions = finer
  }

  regions
}

// Returns none if the two contradict each other.
fn Planner.combine(edit self, a: Context, b: Context) -> Context? {
  @spend(1 + a.size + b.size)
  if a.any(condition => b.has(condition.opposite())) { return none }
  var combined = copy a
  for condition in b {
    if not a.has(condition) { combined = including(combined, condition) }
  }

  combined
}

fn Condition.opposite(self) -> Condition { Condition { term: @term, holds: not @holds } }

fn including(take context: Context, condition: Condition) -> Context {
  var longer = take context
  longer.insert(longer.partition_point(each => each.term < condition.term), condition)
  longer
}
