// What contexts and cases mean, and why a rewrite selects the same nodes as the term it's for.

part of planner

// Says whether the children of `parent` meet a condition. For the root, `parent` is -1.
spec fn is_met_under(world: World, parent: Int, condition: Condition) -> Bool {
  is_true_under(world, parent, condition.term) == condition.holds
}

spec fn is_true_under(world: World, parent: Int, term: Int) -> Bool {
  opaque

  meaning = world.meaning
  parent >= 0
    and meaning.terms.get(term) is some(:has(relation, a, boundary))
    and (meaning.row(a).has(parent)
      or (relation == :ancestor
        and meaning.row(term).has(parent)
        and if boundary is some(b) { not meaning.row(b).has(parent) }))
}

spec fn is_context_under(world: World, parent: Int, context: [Condition]) -> Bool {
  every condition in context { is_met_under(world, parent, condition) }
}

// Says whether a node meets a context. That only depends on its parent, so its siblings agree.
spec fn is_in(world: World, slot: Int, context: [Condition]) -> Bool {
  is_context_under(world, world.meaning.shape.parent_of(slot), context)
}

spec fn fits_case(world: World, slot: Int, context: [Condition], step: Int) -> Bool {
  is_in(world, slot, context) and world.bit(step, slot)
}

spec fn fits(world: World, slot: Int, cases: Cases) -> Bool {
  any context, step in cases { fits_case(world, slot, context, step) }
}

// Says whether a node fits one of the cases that a loop has been through.
spec fn fits_done(world: World, slot: Int, cases: Cases, rest: SpecMap<Context, StepId>) -> Bool {
  any context, step in cases {
    not rest.has(context) and fits_case(world, slot, context, step)
  }
}

// Says whether a node is in one of the regions before `end`.
spec fn is_in_any(world: World, slot: Int, regions: [Region], end: Int) -> Bool {
  any at in 0..min(end, regions.size) { is_in(world, slot, regions[at].0) }
}

// Every region that a node is in gives this answer for it.
spec fn all_say(world: World, slot: Int, regions: [Region], answer: Bool) -> Bool {
  every (context, step) in regions {
    if is_in(world, slot, context) { world.bit(step, slot) == answer }
  }
}

// The finer regions have the same nodes as the regions before `end`, and their steps hold for the
// same nodes, and also for a node that `is_added`.
spec fn is_cut(
  world: World,
  slot: Int,
  regions: [Region],
  end: Int,
  finer: [Region],
  is_added: Bool,
) -> Bool {
  is_in_any(world, slot, finer, finer.size) == is_in_any(world, slot, regions, end)
    and (if all_say(world, slot, regions, true) { all_say(world, slot, finer, true) })
    and (if all_say(world, slot, regions, false) { all_say(world, slot, finer, is_added) })
}

// `rest` is the part of a region that meets the conditions before `end`, and the pieces are the
// part that doesn't.
spec fn is_cut_so_far(
  region: [Condition],
  context: [Condition],
  end: Int,
  pieces: [Region],
  rest: [Condition],
) -> Bool {
  0 <= end <= context.size and every world: World {
    every s in 0..world.size() {
      is_in(world, s, rest) == (is_in(world, s, region) and is_in(world, s, context[..end]))
        and is_in_any(world, s, pieces, pieces.size)
          == (is_in(world, s, region) and not is_in(world, s, rest))
    }
  }
}

spec fn are_right_steps(world: World, steps: [StepId]) -> Bool {
  every term, step in steps {
    every s in 0..world.size() { world.bit(step, s) == world.meaning.row(term).has(s) }
  }
}

spec fn are_right_cases(world: World, known: Map<TermId, Cases>) -> Bool {
  every term, cases in known {
    every s in 0..world.size() { fits(world, s, cases) == world.meaning.row(term).has(s) }
  }
}

// Does what the plan's `ensures` does, for a table that starts with these terms.
spec fn Planner.ensures(self, terms: [Term], is_true: fn(World, Int) -> Bool) -> Bool {
  every world: World {
    if world.obeys(@plan) and terms.is_prefix_of(world.meaning.terms) {
      every s in 0..world.size() { is_true(world, s) }
    }
  }
}

spec fn Planner.is_step_for(self, terms: [Term], id: Int, step: Int) -> Bool {
  @ensures(terms, (world, s) => world.bit(step, s) == world.meaning.row(id).has(s))
}

spec fn Planner.are_cases_for(self, terms: [Term], id: Int, cases: Cases) -> Bool {
  @ensures(terms, (world, s) => fits(world, s, cases) == world.meaning.row(id).has(s))
}

// Apart from the terms that are listed, all of these cases were known before.
spec fn is_kept_from(
  known: Map<TermId, Cases>,
  before: Map<TermId, Cases>,
  except: [TermId],
) -> Bool {
  every term, cases in known {
    except.has(term) or (before.has(term) and identical(before[term], cases))
  }
}

spec fn has_relative(
  world: World,
  slot: Int,
  relation: Relation,
  is_wanted: fn(Int) -> Bool,
) -> Bool {
  any other in 0..world.size() {
    world.meaning.shape.is_related(slot, relation, other) and is_wanted(other)
  }
}

spec fn row_of(world: World, cases: Cases) -> Row {
  opaque

  claim every s in 0..world.size() { result.has(s) == fits(world, s, cases) }

  Row { bits: range_list(0, world.size()).map(s => fits(world, s, cases)) }
}

spec fn has_fitting(world: World, slot: Int, relation: Relation, cases: Cases) -> Bool {
  row_of(world, cases).has_relative(world.meaning.shape, slot, relation)
}

spec fn has_fitting_within(
  world: World,
  slot: Int,
  relation: Relation,
  cases: Cases,
  boundary: Row,
) -> Bool {
  row_of(world, cases).has_reachable(world.meaning.shape, slot, relation, boundary)
}

// Says whether a sibling within reach fits one of the cases that a loop has been through.
spec fn has_sibling_done(
  world: World,
  slot: Int,
  sibling: Relation,
  cases: Cases,
  boundary: Int,
  rest: SpecMap<Context, StepId>,
) -> Bool {
  any context, step in cases {
    not rest.has(context) and has_sibling_in_case(world, slot, sibling, context, step, boundary)
  }
}

spec fn has_sibling_in_case(
  world: World,
  slot: Int,
  sibling: Relation,
  context: [Condition],
  step: Int,
  boundary: Int,
) -> Bool {
  is_in(world, slot, context)
    and world.grid.row(step)
      .has_reachable(world.meaning.shape, slot, sibling, world.grid.row(boundary))
}

// A node's siblings all have one parent, so each case can be tried by itself.
proof fn siblings_can_be_taken_apart(sibling: Relation, cases: Cases, boundary: Int) {
  require sibling is not :parent | :ancestor | :child | :descendant
  claim every world: World {
    every s in 0..world.size() {
      has_fitting_within(world, s, sibling, cases, world.grid.row(boundary))
        == any context, step in cases {
          has_sibling_in_case(world, s, sibling, context, step, boundary)
        }
    }
  } by {
    one_sibling_apart(world, s, sibling, cases, boundary)
  }
}

proof fn one_sibling_apart(
  world: World,
  slot: Int,
  sibling: Relation,
  cases: Cases,
  boundary: Int,
) {
  require sibling is not :parent | :ancestor | :child | :descendant, 0 <= slot < world.size()
  claim has_fitting_within(world, slot, sibling, cases, world.grid.row(boundary))
    == any context, step in cases {
      has_sibling_in_case(world, slot, sibling, context, step, boundary)
    }
}

// A node's siblings are in a region just if it is.
proof fn region_by_itself(
  world: World,
  sibling: Relation,
  region: Context,
  wanted: Cases,
  boundary: Cases,
  in_region: Cases,
  step: Int,
) {
  require sibling is not :parent | :ancestor | :child | :descendant
  require every s in 0..world.size() {
    fits(world, s, in_region) == (fits(world, s, wanted) and is_in(world, s, region))
  }

  require every s in 0..world.size() {
    if is_in(world, s, region) { world.bit(step, s) == fits(world, s, boundary) }
  }

  claim every s in 0..world.size() {
    has_fitting_within(world, s, sibling, in_region, world.grid.row(step))
      == (is_in(world, s, region)
        and has_fitting_within(world, s, sibling, wanted, row_of(world, boundary)))
  } by {
    shape = world.meaning.shape

    if is_in(world, s, region) {
      same_reach(
        row_of(world, in_region),
        world.grid.row(step),
        row_of(world, wanted),
        row_of(world, boundary),
        shape,
        s,
        sibling,
      )
    }
  }
}

// Says whether a child fits one of the cases that a loop has been through.
spec fn has_child_done(
  world: World,
  slot: Int,
  cases: Cases,
  rest: SpecMap<Context, StepId>,
) -> Bool {
  any context, step in cases {
    not rest.has(context) and has_child_in_case(world, slot, context, step)
  }
}

spec fn has_child_in_case(world: World, slot: Int, context: [Condition], step: Int) -> Bool {
  is_context_under(world, slot, context)
    and world.grid.row(step).has_relative(world.meaning.shape, slot, :child)
}

// A node's children all have one parent, so each case can be tried by itself.
proof fn children_can_be_taken_apart(cases: Cases) {
  claim every world: World {
    every s in 0..world.size() {
      has_fitting(world, s, :child, cases)
        == any context, step in cases { has_child_in_case(world, s, context, step) }
    }
  } by {
    one_parent_apart(world, s, cases)
  }
}

proof fn one_parent_apart(world: World, slot: Int, cases: Cases) {
  require 0 <= slot < world.size()
  claim has_fitting(world, slot, :child, cases)
    == any context, step in cases { has_child_in_case(world, slot, context, step) }
}

// The term holds for a node exactly when it's true under the node's parent.
spec fn is_condition(terms: [Term], id: Int) -> Bool {
  every world: World {
    if terms.is_prefix_of(world.meaning.terms) {
      every s in 0..world.size() {
        world.meaning.row(id).has(s) == is_true_under(world, world.meaning.shape.parent_of(s), id)
      }
    }
  }
}

proof fn conditions_are_terms(terms: [Term], id: Int) {
  require 0 <= id < terms.size, terms[id] is :has(:parent | :ancestor, _, _)
  claim is_condition(terms, id)

  prove every world: World {
    if terms.is_prefix_of(world.meaning.terms) {
      every s in 0..world.size() {
        world.meaning.row(id).has(s) == is_true_under(world, world.meaning.shape.parent_of(s), id)
      }
    }
  } by {
    prove every s in 0..world.size() {
      world.meaning.row(id).has(s) == is_true_under(world, world.meaning.shape.parent_of(s), id)
    } by {
      condition_goes_by_parent(world, id, s)
    }
  }
}

proof fn condition_goes_by_parent(world: World, id: Int, slot: Int) {
  spec meaning = world.meaning

  require 0 <= slot < world.size(), meaning.terms.get(id) is some(:has(:parent | :ancestor, _, _))

  claim meaning.row(id).has(slot) == is_true_under(world, meaning.shape.parent_of(slot), id)

  if meaning.terms[id] is :has(_, a, boundary) {
    ancestors_by_parent(meaning.row(a), meaning.shape)
    if boundary is some(b) {
      reachable_by_parent(meaning.row(a), meaning.row(b), meaning.shape, slot)
    }
  }
}

// A demand holds where its cases say so, if those of its two parts are right.
proof fn demands_by_cases(
  terms: [Term],
  id: Int,
  relation: Relation,
  a: TermId,
  boundary: TermId?,
  wanted: Cases,
  stops: Cases,
) {
  require terms.get(id) == :has(relation, a, boundary)
  claim every world: World {
    if terms.is_prefix_of(world.meaning.terms) and are_parts(world, a, boundary, wanted, stops) {
      every s in 0..world.size() {
        world.meaning.row(id).has(s)
          == has_fitting_within(world, s, relation, wanted, row_of(world, stops))
      }
    }
  } by {
    prove every s in 0..world.size() {
      world.meaning.row(id).has(s)
        == has_fitting_within(world, s, relation, wanted, row_of(world, stops))
    } by {
      shape = world.meaning.shape
      row = world.meaning.row(a)
      fence = if boundary is some(b) { world.meaning.row(b) } else { no_nodes() }
      same_reach(row, fence, row_of(world, wanted), row_of(world, stops), shape, s, relation)
      if boundary is none { all_are_in_reach(row, fence, shape, s, relation) }
    }
  }
}

spec fn are_parts(world: World, a: Int, boundary: TermId?, wanted: Cases, stops: Cases) -> Bool {
  every s in 0..world.size() {
    fits(world, s, wanted) == world.meaning.row(a).has(s)
      and fits(world, s, stops) == (boundary is some(b) and world.meaning.row(b).has(s))
  }
}

// The step that holds nowhere stands for a boundary with no cases.
proof fn nowhere_is_no_boundary(relation: Relation, wanted: Cases, boundary: Cases) {
  require boundary.is_empty()
  claim every world: World {
    if (every s in 0..world.size() { not world.bit(nowhere, s) }) {
      every s in 0..world.size() {
        has_fitting_within(world, s, relation, wanted, world.grid.row(nowhere))
          == has_fitting_within(world, s, relation, wanted, row_of(world, boundary))
      }
    }
  } by {
    prove every s in 0..world.size() {
      has_fitting_within(world, s, relation, wanted, world.grid.row(nowhere))
        == has_fitting_within(world, s, relation, wanted, row_of(world, boundary))
    } by {
      row = row_of(world, wanted)
      same_reach(
        row,
        world.grid.row(nowhere),
        row,
        row_of(world, boundary),
        world.meaning.shape,
        s,
        relation,
      )
    }
  }
}

// Says that a node's children meet some context, and one of them is carrying it.
spec fn is_carried(world: World, slot: Int, carried: Map<Context, StepId>) -> Bool {
  any context, step in carried {
    is_context_under(world, slot, context) and world.bit(step, slot)
  }
}

// Says that a search comes to just the nodes that a child carries it to, and that those pass it on
// unless they match the boundary.
spec fn Planner.is_ascent(self, terms: [Term], boundary: Cases, ascent: Ascent) -> Bool {
  @ensures(
    terms,
    (world, s) => fits(world, s, ascent.below) == is_carried(world, s, ascent.carried),
  )
    and match ascent.gate {
      some(gate) => @ensures(
        terms,
        (world, s) => fits(world, s, gate.open) != fits(world, s, boundary)
          and fits(world, s, gate.passed_on)
            == (fits(world, s, ascent.below) and fits(world, s, gate.open)),
      )
      none => boundary.is_empty()
    }
}

spec fn keeps_other_steps(plan: Plan, earlier: Plan, carried: Map<Context, StepId>) -> Bool {
  plan.steps.size == earlier.steps.size and every id, step in earlier.steps {
    plan.steps[id] == step or any _, reserved in carried { reserved == id }
  }
}

proof fn children_carry(world: World, plan: Plan, carried: Map<Context, StepId>, cases: Cases) {
  require world.obeys(plan), every context, _ in cases { carried.has(context) }
  require every context, step in carried {
    plan.steps.get(step) == :has(:child, cases.get(context) else nowhere)
  }

  claim every s in 0..world.size() {
    is_carried(world, s, carried)
      == has_relative(world, s, :child, child => fits(world, child, cases))
  }

  prove every context, step in carried {
    world.has_row_for(step, :has(:child, cases.get(context) else nowhere))
  }
}

// Only "has a wanted descendant within reach" holds for just the nodes that have a child that's
// wanted, or that it holds for and is no boundary node.
proof fn carrying_finds_descendants(world: World, wanted: Cases, boundary: Cases, below: Cases) {
  require every s in 0..world.size() {
    fits(world, s, below) == has_relative(
      world,
      s,
      :child,
      child => fits(world, child, wanted)
        or (fits(world, child, below) and not fits(world, child, boundary)),
    )
  }

  claim every s in 0..world.size() {
    fits(world, s, below)
      == has_fitting_within(world, s, :descendant, wanted, row_of(world, boundary))
  }

  only_descendants(
    row_of(world, wanted),
    row_of(world, boundary),
    row_of(world, below),
    world.meaning.shape,
    0,
  )
}
