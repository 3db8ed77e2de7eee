// A selector as a list of cases, each of which keeps what it asks of a node's ancestors apart from
// what the upward pass can work out.

part of planner

// Says whether a term about a node's parent or ancestors holds.
data Condition { term: TermId, holds: Bool }

// Conditions that all have to be met, in order of their terms. Siblings meet the same ones.
type Context = List<Condition>

// Holds for a node if, in some case, the node meets the context and the step holds for it. Every
// step is in the first upward pass.
type Cases = Map<Context, StepId>

// A context, and the step that holds for the nodes in it.
type Region = (Context, StepId)

data TooManyCases {}

fn one_case(take context: Context, step: StepId) -> Cases {
  claim every world: World {
    every s in 0..world.size() {
      if step != nowhere or not world.bit(nowhere, s) {
        fits(world, s, result) == fits_case(world, s, old context, step)
      }
    }
  }

  var cases = Cases()
  if step != nowhere { cases[context] = step }
  cases
}

fn Planner.spend(edit self, work: Size) {
  @budget -= work
  if @budget < 0 { fail TooManyCases {} }
}

fn Planner.add_case(edit self, edit cases: Cases, context: Context, step: StepId) {
  claim if succeeds {
    @plan.ensures(
      (world, s) => fits(world, s, cases)
        == (fits(world, s, old cases) or fits_case(world, s, context, step))
    )
  }

  claim every key, _ in cases { (old cases).has(key) or key == context }

  @spend(1 + context.size)
  if step != nowhere {
    cases[context] = @plan.either(cases.get(context) else nowhere, step)
  }
}

fn Planner.either(edit self, take a: Cases, b: Cases) -> Cases {
  claim if succeeds {
    @plan.ensures(
      (world, s) => fits(world, s, result) == (fits(world, s, old a) or fits(world, s, b))
    )
  }

  claim if succeeds {
    every key, _ in result { (old a).has(key) or b.has(key) }
  }

  var union = take a
  for context, step in b {
    invariant @plan.extends(old @plan) and every key, _ in union { (old a).has(key) or b.has(key) }
    invariant @plan.ensures(
      (world, s) => fits(world, s, union)
        == (fits(world, s, old a) or fits_done(world, s, b, _rest))
    )

    @add_case(edit union, context, step)
  }

  union
}

fn Planner.both(edit self, a: Cases, b: Cases) -> Cases {
  claim if succeeds {
    @plan.ensures((world, s) => fits(world, s, result) == (fits(world, s, a) and fits(world, s, b)))
  }

  var product = Cases()
  for context, step in a {
    invariant @plan.ensures(
      (world, s) => fits(world, s, product) == (fits_done(world, s, a, _rest) and fits(world, s, b))
    )

    @add_narrowed(edit product, b, context, step)
  }

  product
}

// Adds each of `more`, but only for the nodes that also fit one other case.
fn Planner.add_narrowed(edit self, edit cases: Cases, more: Cases, context: Context, step: StepId) {
  claim if succeeds {
    @plan.ensures(
      (world, s) => fits(world, s, cases)
        == (fits(world, s, old cases)
          or (fits(world, s, more) and fits_case(world, s, context, step)))
    )
  }

  for more_context, more_step in more {
    invariant @plan.ensures(
      (world, s) => fits(world, s, cases)
        == (fits(world, s, old cases)
          or (fits_done(world, s, more, _rest) and fits_case(world, s, context, step)))
    )

    combined = @combine(context, more_context) else continue
    @add_case(edit cases, combined, @plan.both(step, more_step))
  }
}

fn Planner.negated(edit self, cases: Cases) -> Cases {
  claim if succeeds {
    @plan.ensures((world, s) => fits(world, s, result) != fits(world, s, cases))
  }

  var opposite = Cases()
  regions = @partition(cases)
  spec partitioned = @plan
  for at, (context, step) in regions {
    invariant @plan.extends(partitioned)
    invariant @plan.ensures(
      (world, s) => fits(world, s, opposite)
        == (is_in_any(world, s, regions, at) and not fits(world, s, cases))
    )

    @add_case(edit opposite, context, @plan.without(always, step))
  }

  opposite
}

// Returns the same cases, cut up so that every node meets exactly one context. Negating and
// counting need that, since they aren't decided by any one case that holds.
fn Planner.partition(edit self, cases: Cases) -> List<Region> {
  claim if succeeds {
    @plan.ensures(
      (world, s) => is_in_any(world, s, result, result.size)
        and all_say(world, s, result, fits(world, s, cases))
    )
  }

  var regions: List<Region> = [([], nowhere)]
  for context, step in cases {
    invariant @plan.extends(old @plan)
    invariant @plan.ensures(
      (world, s) => is_in_any(world, s, regions, regions.size)
        and all_say(world, s, regions, fits_done(world, s, cases, _rest))
    )

    regions = @cut_all(regions, context, step)
  }

  regions
}

// Returns finer regions, which take one more case into account.
fn Planner.cut_all(edit self, regions: [Region], context: Context, step: StepId) -> List<Region> {
  claim if succeeds {
    @plan.ensures(
      (world, s) => is_cut(
        world,
        s,
        regions,
        regions.size,
        result,
        fits_case(world, s, context, step),
      )
    )
  }

  var finer = List<Region>()
  for at, (region, so_far) in regions {
    invariant @plan.extends(old @plan)
    invariant @plan.ensures(
      (world, s) => is_cut(world, s, regions, at, finer, fits_case(world, s, context, step))
    )

    finer.append(@cut(region, so_far, context, step))
  }

  finer
}

fn Planner.cut(
  edit self,
  region: Context,
  so_far: StepId,
  context: Context,
  step: StepId,
) -> List<Region> {
  claim if succeeds {
    @plan.ensures((world, s) => is_in_any(world, s, result, result.size) == is_in(world, s, region))
  }

  claim if succeeds {
    @plan.ensures(
      (world, s) => all_say(
        world,
        s,
        result,
        world.bit(so_far, s) or fits_case(world, s, context, step),
      )
    )
  }

  if @combine(region, context) is none or so_far == step or so_far == always {
    return [(region, so_far)]
  }

  // Each new condition cuts off the part of the region that fails it.
  var pieces = List<Region>(), rest = copy region
  for at, condition in context {
    invariant is_cut_so_far(region, context, at, pieces, rest)
      and every (_, piece_step) in pieces { piece_step == so_far }

    if rest.has(condition) { continue }
    pieces.push((including(rest, condition.opposite()), so_far))
    rest = including(rest, condition)
  }

  pieces.push((rest, @plan.either(so_far, step)))
  pieces
}

// Returns none if the two contradict each other.
fn Planner.combine(edit self, a: Context, b: Context) -> Context? {
  claim if succeeds {
    every world: World {
      every s in 0..world.size() {
        (result is some(both) and is_in(world, s, both))
          == (is_in(world, s, a) and is_in(world, s, b))
      }
    }
  }

  @spend(1 + a.size + b.size)
  if a.any(condition => b.has(condition.opposite())) { return none }
  var combined = copy a
  for at, condition in b {
    invariant every each: Condition { combined.has(each) == (a.has(each) or b[..at].has(each)) }

    if not a.has(condition) { combined = including(combined, condition) }
  }

  combined
}

fn Condition.opposite(self) -> Condition { Condition { term: @term, holds: not @holds } }

fn including(take context: Context, condition: Condition) -> Context {
  claim every each: Condition {
    result.has(each) == ((old context).has(each) or each == condition)
  }

  var longer = take context
  longer.insert(longer.partition_point(each => each.term < condition.term), condition)
  longer
}
