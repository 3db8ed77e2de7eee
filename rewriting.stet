// Fits a term into two passes although it looks down at nodes that look back up, as
// `table.contains(head.child(row))` does. The upward pass works out the answer for each context
// that the node might be in, and the downward pass picks the one that it is in.

part of planner

// Each condition on ancestors can double the cases. A rewrite gives up after this much work, in
// cases and conditions handled, and the term takes further passes instead.
const rewrite_budget = 5000

// Returns a step that picks among a term's cases, or none if there are too many.
fn Planner.rewrite(edit self, terms: [Term], id: TermId) -> StepId? {
  proved require @is_right(terms)
  claim @is_right(terms)
  claim if result is some(step) { @is_step_for(terms, id, step) }

  step_count = @plan.steps.size
  unknown = @terms_without_cases(terms, id)
  @budget = rewrite_budget
  {
    for each in unknown {
      invariant @plan.extends(old @plan) and @is_right(terms)
      invariant is_kept_from(@known_cases, old @known_cases, unknown)

      @known_cases[each] = @work_out_cases(terms, each)
    }
  } catch _ {
    for at, each in unknown {
      invariant is_kept_from(@known_cases, old @known_cases, unknown[at..])

      _ = @known_cases.swap_remove(each)
    }

    @plan.truncate(step_count)
    prove @plan.extends(old @plan)
    return none
  }

  @step_for_cases(terms, @known(id))
}

// Returns a step for the downward pass, which holds for the nodes that fit any of the cases.
fn Planner.step_for_cases(edit self, terms: [Term], cases: Cases) -> StepId {
  proved require @is_right(terms)
  claim @is_right(terms)
  claim @ensures(terms, (world, s) => world.bit(result, s) == fits(world, s, cases))

  var any_case = nowhere
  for context, step in cases {
    invariant @plan.extends(old @plan) and @is_right(terms)
    invariant @ensures(
      terms,
      (world, s) => world.bit(any_case, s) == fits_done(world, s, cases, _rest),
    )

    this_case = @step_for_case(terms, context, step)
    any_case = @plan.either(any_case, this_case)
  }

  any_case
}

fn Planner.step_for_case(edit self, terms: [Term], context: Context, step: StepId) -> StepId {
  proved require @is_right(terms)
  claim @is_right(terms)
  claim @ensures(terms, (world, s) => world.bit(result, s) == fits_case(world, s, context, step))

  var so_far = step
  for at, condition in context {
    invariant @plan.extends(old @plan) and @is_right(terms)
    invariant @ensures(
      terms,
      (world, s) => world.bit(so_far, s) == fits_case(world, s, context[..at], step),
    )

    // This checks that it's about a parent or an ancestor, which the proof doesn't keep track of.
    _ = condition.demand(terms)
    so_far = if condition.holds {
      @plan.both(so_far, @steps[condition.term])
    } else {
      @plan.without(so_far, @steps[condition.term])
    }
  }

  so_far
}

// Returns this term and those under it whose cases are needed, each after its own operands.
fn Planner.terms_without_cases(self, terms: [Term], id: TermId) -> List<TermId> {
  var found = Set.of([id]), waiting = terms[id].operands()
  while waiting.pop() is some(each) {
    if @is_upward(each) or @known_cases.has(each) or found.has(each) { continue }
    found.add(each)
    waiting.append(terms[each].operands())
  }

  found.keys().sorted()
}

fn Planner.is_upward(self, id: TermId) -> Bool { @plan.pass_of(@steps[id]) == first_upward }

fn Planner.cases_of(self, terms: [Term], id: TermId) -> Cases {
  proved require @is_right(terms)
  claim @are_cases_for(terms, id, result)

  if @is_upward(id) { one_case([], @steps[id]) } else { @known(id) }
}

fn Planner.known(self, id: TermId) -> Cases {
  @known_cases.get(id) else panic("a term's cases are worked out before they're used")
}

fn Planner.work_out_cases(edit self, terms: [Term], id: TermId) -> Cases {
  proved require @is_right(terms)
  claim if succeeds { @are_cases_for(terms, id, result) }

  match terms[id] {
    :any_node | :passes(_) => @cases_of(terms, id)
    :both(a, b) => @both(@cases_of(terms, a), @cases_of(terms, b))
    :either(a, b) => @either(@cases_of(terms, a), @cases_of(terms, b))
    :without(a, b) => @both(@cases_of(terms, a), @negated(@cases_of(terms, b)))
    :has(:parent | :ancestor, _, _) => {
      proof conditions_are_terms(terms, id)
      one_case([Condition { term: id, holds: true }], always)
    }
    :has(relation, a, boundary) => {
      stops = if boundary is some(b) { @cases_of(terms, b) } else { Cases() }
      wanted = @cases_of(terms, a)
      proof demands_by_cases(terms, id, relation, a, boundary, wanted, stops)
      @has_relative(terms, relation, wanted, stops)
    }
    :nth(ranks, a) => @nth(ranks, @cases_of(terms, a))
    :named(_, a) => @cases_of(terms, a)
  }
}

// A demand with no boundary has no cases for one.
fn Planner.has_relative(
  edit self,
  terms: [Term],
  relation: Relation,
  wanted: Cases,
  boundary: Cases,
) -> Cases {
  proved require @is_right(terms), relation is not :parent | :ancestor
  claim if succeeds {
    @ensures(
      terms,
      (world, s) => fits(world, s, result)
        == has_fitting_within(world, s, relation, wanted, row_of(world, boundary)),
    )
  }

  match relation {
    :descendant => @has_descendant(terms, wanted, boundary)
    :child => @has_child(terms, wanted)
    _ if boundary.is_empty() => {
      proof nowhere_is_no_boundary(relation, wanted, boundary)
      @has_sibling(relation, wanted, nowhere)
    }
    else => @reaches_sibling(relation, wanted, boundary)
  }
}

// Siblings are in the same context, so this and `nth` leave it as it is.
fn Planner.has_sibling(edit self, sibling: Relation, wanted: Cases, boundary: StepId) -> Cases {
  proved require sibling is not :parent | :ancestor | :child | :descendant
  claim if succeeds {
    @plan.ensures(
      (world, s) => fits(world, s, result)
        == has_fitting_within(world, s, sibling, wanted, world.grid.row(boundary))
    )
  }

  var cases = Cases()
  for context, step in wanted {
    invariant @plan.ensures(
      (world, s) => fits(world, s, cases)
        == has_sibling_done(world, s, sibling, wanted, boundary, _rest)
    )

    @add_case(edit cases, context, @plan.reaches(sibling, step, boundary))
  }

  proof siblings_can_be_taken_apart(sibling, wanted, boundary)
  cases
}

// Within a region, one step says which siblings match the boundary.
fn Planner.reaches_sibling(edit self, sibling: Relation, wanted: Cases, boundary: Cases) -> Cases {
  proved require sibling is not :parent | :ancestor | :child | :descendant
  claim if succeeds {
    @plan.ensures(
      (world, s) => fits(world, s, result)
        == has_fitting_within(world, s, sibling, wanted, row_of(world, boundary))
    )
  }

  var cases = Cases()
  regions = @partition(boundary)
  spec partitioned = @plan
  for at, (context, step) in regions {
    invariant @plan.extends(partitioned)
    invariant @plan.ensures(
      (world, s) => fits(world, s, cases)
        == (is_in_any(world, s, regions, at)
          and has_fitting_within(world, s, sibling, wanted, row_of(world, boundary)))
    )

    in_region = @both(wanted, one_case(context, always))
    found = @has_sibling(sibling, in_region, step)
    prove every world: World {
      if world.obeys(@plan) {
        every s in 0..world.size() {
          fits(world, s, found)
            == (is_in(world, s, context)
              and has_fitting_within(world, s, sibling, wanted, row_of(world, boundary)))
        }
      }
    } by {
      region_by_itself(world, sibling, context, wanted, boundary, in_region, step)
    }

    cases = @either(cases, found)
  }

  cases
}

fn Planner.nth(edit self, ranks: Ranks, counted: Cases) -> Cases {
  claim if succeeds {
    @plan.ensures(
      (world, s) => fits(world, s, result)
        == row_of(world, counted).has_ranked(world.meaning.shape, s, ranks)
    )
  }

  var cases = Cases()
  regions = @partition(counted)
  spec partitioned = @plan
  for at, (context, step) in regions {
    invariant @plan.extends(partitioned)
    invariant @plan.ensures(
      (world, s) => fits(world, s, cases)
        == (is_in_any(world, s, regions, at)
          and row_of(world, counted).has_ranked(world.meaning.shape, s, ranks))
    )

    prove @plan.ensures((world, s) => if is_in(world, s, context) {
      world.bit(step, s) == fits(world, s, counted)
    })

    @add_case(edit cases, context, @plan.nth(ranks, step))
  }

  cases
}

fn Planner.has_child(edit self, terms: [Term], wanted: Cases) -> Cases {
  proved require @is_right(terms)
  claim if succeeds {
    @ensures(terms, (world, s) => fits(world, s, result) == has_fitting(world, s, :child, wanted))
  }

  var cases = Cases()
  for context, step in wanted {
    invariant @plan.extends(old @plan) and @is_right(terms)
    invariant @ensures(
      terms,
      (world, s) => fits(world, s, cases) == has_child_done(world, s, wanted, _rest),
    )

    has_child = @plan.has(:child, step)
    @add_where(edit cases, @seen_from_parent(terms, context), has_child)
  }

  proof children_can_be_taken_apart(wanted)
  cases
}

// Adds each of `more`, but only for the nodes that a step holds for.
fn Planner.add_where(edit self, edit cases: Cases, more: Cases, step: StepId) {
  claim if succeeds {
    @plan.ensures(
      (world, s) => fits(world, s, cases)
        == (fits(world, s, old cases) or (fits(world, s, more) and world.bit(step, s)))
    )
  }

  claim every key, _ in cases { (old cases).has(key) or more.has(key) }

  for context, own_step in more {
    invariant @plan.ensures(
      (world, s) => fits(world, s, cases)
        == (fits(world, s, old cases) or (fits_done(world, s, more, _rest) and world.bit(step, s)))
    )

    @add_case(edit cases, context, @plan.both(own_step, step))
  }
}

// A search from the descendants up to a node. It *carries* a context, which is what's still asked
// of the ancestors.
data Ascent {
  // Each context that the search can carry gets a step, which says that a child is carrying it.
  carried: Map<Context, StepId> = Map(),
  // The nodes that the search comes to from a child.
  below: Cases = Cases(),
  gate: Gate?,
}

// With a boundary, a node only passes the search on if it's `open`, which is to say no boundary
// node. What that asks of its ancestors joins the context.
data Gate { open: Cases, passed_on: Cases = Cases() }

fn Ascent.passed_on(self) -> read Cases {
  if @gate is some(gate) { gate.passed_on } else { @below }
}

fn Planner.has_descendant(edit self, terms: [Term], wanted: Cases, boundary: Cases) -> Cases {
  proved require @is_right(terms)
  claim if succeeds {
    @ensures(
      terms,
      (world, s) => fits(world, s, result)
        == has_fitting_within(world, s, :descendant, wanted, row_of(world, boundary)),
    )
  }

  // A gate that's open everywhere would give the same matches. But it would use up more of the
  // budget, so some selectors with no boundary would no longer fit two passes.
  gate: Gate? = if boundary.is_empty() { none } else { Gate { open: @negated(boundary) } }
  var ascent = Ascent { gate }, waiting = wanted.keys()
  while waiting.pop() is some(context) {
    invariant @plan.extends(old @plan) and @is_right(terms) and @is_ascent(terms, boundary, ascent)
    invariant every _, step in ascent.carried { step >= old @plan.steps.size }
    invariant every key: Context {
      if wanted.has(key) or ascent.passed_on().has(key) {
        ascent.carried.has(key) or waiting.has(key)
      }
    }

    if ascent.carried.has(context) { continue }
    waiting.append(@carry(terms, context, edit ascent, proof_only(boundary)))
  }

  here_or_below = @either(wanted, ascent.passed_on())
  Ascent { carried, below, .. } = take ascent
  prove @ensures(
    terms,
    (world, s) => fits(world, s, here_or_below)
      == (fits(world, s, wanted) or (fits(world, s, below) and not fits(world, s, boundary))),
  )
  complete_child_steps(edit @plan, carried, here_or_below)
  prove every world: World {
    if world.obeys(@plan) and terms.is_prefix_of(world.meaning.terms) {
      every s in 0..world.size() {
        fits(world, s, below)
          == has_fitting_within(world, s, :descendant, wanted, row_of(world, boundary))
      }
    }
  } by {
    children_carry(world, @plan, carried, here_or_below)
    carrying_finds_descendants(world, wanted, boundary, below)
  }

  below
}

// Lets a search carry one more context, from a child to its parent. Returns the contexts that the
// parent may carry on from there.
fn Planner.carry(
  edit self,
  terms: [Term],
  context: Context,
  edit ascent: Ascent,
  boundary: ProofOnly<Cases>,
) -> List<Context> {
  proved require @is_right(terms), @is_ascent(terms, boundary, ascent)
  proved require not ascent.carried.has(context)
  claim if succeeds { @is_ascent(terms, boundary, ascent) }
  claim if succeeds {
    every key: Context {
      ascent.carried.get(key)
        == if key == context { old @plan.steps.size } else { (old ascent).carried.get(key) }
    }
  }

  claim if succeeds {
    every key, _ in ascent.passed_on() { (old ascent).passed_on().has(key) or result.has(key) }
  }

  from_child = @plan.reserve_child_step()
  ascent.carried[context] = from_child
  above = @seen_from_parent(terms, context)
  @add_where(edit ascent.below, above, from_child)
  edit gate = ascent.gate else return above.keys()
  onward = @both(above, gate.open)
  @add_where(edit gate.passed_on, onward, from_child)
  onward.keys()
}

// Has each context's reserved step ask whether a child fits the case with that context.
inline fn complete_child_steps(edit plan: Plan, carried: Map<Context, StepId>, cases: Cases) {
  claim keeps_other_steps(plan, old plan, carried)
  claim every world: World {
    if world.obeys(plan) { world.obeys(old plan) }
  }

  claim every key, step in carried {
    plan.steps.get(step) == :has(:child, cases.get(key) else nowhere)
  }

  for context, from_child in carried {
    plan.complete_child_step(from_child, cases.get(context) else nowhere)
  }
}

// Returns the cases in which a node's children meet a context.
fn Planner.seen_from_parent(edit self, terms: [Term], context: Context) -> Cases {
  proved require @is_right(terms)
  claim if succeeds {
    @ensures(terms, (world, s) => fits(world, s, result) == is_context_under(world, s, context))
  }

  var all_met = one_case([], always)
  for condition in context {
    all_met = @both(all_met, @condition_seen_from_parent(terms, condition))
  }

  all_met
}

fn Planner.condition_seen_from_parent(edit self, terms: [Term], condition: Condition) -> Cases {
  proved require @is_right(terms)
  claim if succeeds {
    @ensures(terms, (world, s) => fits(world, s, result) == is_met_under(world, s, condition))
  }

  (relation, a, boundary) = condition.demand(terms)
  parent_fits = @cases_of(terms, a)
  by_parent = if condition.holds { parent_fits } else { @negated(parent_fits) }
  if relation == :parent { return by_parent }

  // The ancestor is either the parent or one of the parent's. If there's none, it's neither.
  var higher = one_case([condition], always)
  if boundary is some(b) {
    // The parent's are out of reach if it matches the boundary.
    stops = @cases_of(terms, b)
    higher = if condition.holds { @both(higher, @negated(stops)) } else { @either(higher, stops) }
  }

  if condition.holds { @either(by_parent, higher) } else { @both(by_parent, higher) }
}

// Returns the kind of relative that a condition is about, the term that's asked of it, and any
// boundary.
fn Condition.demand(self, terms: [Term]) -> (Relation, TermId, TermId?) {
  claim result.0 is :parent | :ancestor and terms[@term] == :has(result.0, result.1, result.2)
  claim is_condition(terms, @term)

  match terms[@term] {
    :has(relation, a, boundary) if relation is :parent | :ancestor => {
      proof conditions_are_terms(terms, @term)
      (relation, a, boundary)
    }
    else => panic("a condition is about a parent or an ancestor")
  }
}
