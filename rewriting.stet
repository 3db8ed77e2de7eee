// Fits a term into two passes although it looks down at nodes that look back up, as
// `table.contains(head.child(row))` does. The upward pass works out the answer for each context
// that the node might be in, and the downward pass picks the one that it is in.

part of planner

// Each condition on ancestors can double the cases. A rewrite gives up after this much work, in
// cases and conditions handled, and the term takes further passes instead.
const rewrite_budget = 5000

// Returns a step that picks among a term's cases, or none if there are too many.
fn Planner.rewrite(edit self, terms: [Term], id: TermId) -> StepId? {
  step_count = @plan.steps.size
  unknown = @terms_without_cases(terms, id)
  @budget = rewrite_budget
  {
    for each in unknown { @known_cases[each] = @work_out_cases(terms, each) }
  } catch _ {
    for each in unknown { _ = @known_cases.swap_remove(each) }
    @plan.truncate(step_count)
    return none
  }

  var any_case = nowhere
  for context, step in @known(id) {
    var this_case = step
    for Condition { term, holds } in context {
      this_case = if holds {
        @plan.both(this_case, @steps[term])
      } else {
        @plan.without(this_case, @steps[term])
      }
    }

    any_case = @plan.either(any_case, this_case)
  }

  any_case
}

// Returns this term and those under it whose cases are needed, each after its own operands.
fn Planner.terms_without_cases(self, terms: [Term], id: TermId) -> List<TermId> {
  var found = Set.of([id]), waiting = terms[id].operands()
  while waiting.pop() is some(each) {
    if @is_upward(each) or @known_cases.has(each) or found.has(each) { continue }
    found.add(each)
    waiting.append(terms[each].operands())
  }

  found.keys().sorted()
}

fn Planner.is_upward(self, id: TermId) -> Bool { @plan.pass_of(@steps[id]) == first_upward }

fn Planner.cases_of(self, id: TermId) -> Cases {
  if @is_upward(id) { one_case([], @steps[id]) } else { @known(id) }
}

fn Planner.known(self, id: TermId) -> Cases {
  @known_cases.get(id) else panic("a term's cases are worked out before they're used")
}

fn Planner.work_out_cases(edit self, terms: [Term], id: TermId) -> Cases {
  var cases = Cases()
  match terms[id] {
    :any_node | :passes(_) => return @cases_of(id)
    :both(a, b) => return @both(@cases_of(a), @cases_of(b))
    :either(a, b) => return @either(@cases_of(a), @cases_of(b))
    :without(a, b) => return @both(@cases_of(a), @negated(@cases_of(b)))
    :has(:parent | :ancestor, _) => return one_case([Condition { term: id, holds: true }], always)
    :has(:descendant, a) => return @has_descendant(terms, @cases_of(a))
    :has(:child, a) => for context, step in @cases_of(a) {
      has_child = @plan.has(:child, step)
      for above, fits in @seen_from_parent(terms, context) {
        @add_case(edit cases, above, @plan.both(fits, has_child))
      }
    }
    // Siblings are in the same context, so these two leave it as it is.
    :has(sibling, a) => for context, step in @cases_of(a) {
      @add_case(edit cases, context, @plan.has(sibling, step))
    }
    :nth(ranks, a) => for (context, step) in @partition(@cases_of(a)) {
      @add_case(edit cases, context, @plan.nth(ranks, step))
    }
  }

  cases
}

// A search from a descendant up to the node carries a context, which is what's still asked of the
// ancestors. Each context that it can carry gets a step, which says that a child is carrying it.
fn Planner.has_descendant(edit self, terms: [Term], wanted: Cases) -> Cases {
  var below = Cases(), carried = Map<Context, StepId>(), waiting = wanted.keys()
  while waiting.pop() is some(context) {
    invariant @plan.extends(old @plan) and every _, step in carried { step >= old @plan.steps.size }

    if carried.has(context) { continue }
    from_child = @plan.reserve_child_step()
    carried[context] = from_child
    for above, fits in @seen_from_parent(terms, context) {
      @add_case(edit below, above, @plan.both(fits, from_child))
      waiting.push(above)
    }
  }

  here_or_below = @either(wanted, below)
  for context, from_child in carried {
    invariant @plan.extends(old @plan)

    @plan.complete_child_step(from_child, here_or_below.get(context) else nowhere)
  }

  below
}

// Returns the cases in which a node's children meet a context.
fn Planner.seen_from_parent(edit self, terms: [Term], context: Context) -> Cases {
  var all_met = one_case([], always)
  for condition in context {
    :has(relation, a) = terms[condition.term] else panic("a condition is about a relative")
    var met = if condition.holds { @cases_of(a) } else { @negated(@cases_of(a)) }
    if relation == :ancestor {
      // The ancestor is either the parent or one of the parent's. If there's none, it's neither.
      higher = one_case([condition], always)
      met = if condition.holds { @either(met, higher) } else { @both(met, higher) }
    }

    all_met = @both(all_met, met)
  }

  all_met
}
