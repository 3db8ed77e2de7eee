// What contexts and cases mean, and why a rewrite selects the same nodes as the term it's for.

part of planner

// Says whether the children of `parent` meet a condition. For the root, `parent` is -1.
spec fn is_met_under(world: World, parent: Int, condition: Condition) -> Bool {
  is_true_under(world, parent, condition.term) == condition.holds
}

spec fn is_true_under(world: World, parent: Int, term: Int) -> Bool {
  opaque

  parent >= 0
    and world.meaning.terms.get(term) is some(:has(relation, a))
    and (world.meaning.row(a).has(parent)
      or (relation == :ancestor
        and world.meaning.row(a).has_relative(world.meaning.shape, parent, :ancestor)))
}

spec fn is_context_under(world: World, parent: Int, context: [Condition]) -> Bool {
  every condition in context { is_met_under(world, parent, condition) }
}

// Says whether a node meets a context. That only depends on its parent, so its siblings agree.
spec fn is_in(world: World, slot: Int, context: [Condition]) -> Bool {
  is_context_under(world, world.meaning.shape.parent_of(slot), context)
}

spec fn fits_case(world: World, slot: Int, context: [Condition], step: Int) -> Bool {
  is_in(world, slot, context) and world.bit(step, slot)
}

spec fn fits(world: World, slot: Int, cases: Cases) -> Bool {
  any context, step in cases { fits_case(world, slot, context, step) }
}

// Says whether a node fits one of the cases that a loop has been through.
spec fn fits_done(world: World, slot: Int, cases: Cases, rest: SpecMap<Context, StepId>) -> Bool {
  any context, step in cases {
    not rest.has(context) and fits_case(world, slot, context, step)
  }
}

// Says whether a node is in one of the regions before `end`.
spec fn is_in_any(world: World, slot: Int, regions: [Region], end: Int) -> Bool {
  any at in 0..min(end, regions.size) { is_in(world, slot, regions[at].0) }
}

// Every region that a node is in gives this answer for it.
spec fn all_say(world: World, slot: Int, regions: [Region], answer: Bool) -> Bool {
  every (context, step) in regions {
    if is_in(world, slot, context) { world.bit(step, slot) == answer }
  }
}

// The finer regions have the same nodes as the regions before `end`, and their steps hold for the
// same nodes, and also for a node that `is_added`.
spec fn is_cut(
  world: World,
  slot: Int,
  regions: [Region],
  end: Int,
  finer: [Region],
  is_added: Bool,
) -> Bool {
  is_in_any(world, slot, finer, finer.size) == is_in_any(world, slot, regions, end)
    and (if all_say(world, slot, regions, true) { all_say(world, slot, finer, true) })
    and (if all_say(world, slot, regions, false) { all_say(world, slot, finer, is_added) })
}

// `rest` is the part of a region that meets the conditions before `end`, and the pieces are the
// part that doesn't.
spec fn is_cut_so_far(
  region: [Condition],
  context: [Condition],
  end: Int,
  pieces: [Region],
  rest: [Condition],
) -> Bool {
  0 <= end <= context.size and every world: World {
    every s in 0..world.size() {
      is_in(world, s, rest) == (is_in(world, s, region) and is_in(world, s, context[..end]))
        and is_in_any(world, s, pieces, pieces.size)
          == (is_in(world, s, region) and not is_in(world, s, rest))
    }
  }
}
