// What's known along the way as relatives are taken through a term together.

part of matching

spec fn are_counts(terms: [Term], counts: [Count]) -> Bool {
  counts.size <= terms.size and every id, count in counts {
    count >= 0 and match terms[id] {
      :any_node => count == 0
      :passes(_) | :has(_, _, _) => count == 1
      :both(a, b) => a < id and b < id and count == min(counts[a] + counts[b], Int.max_value())
      :either(a, b) => a < id and b < id and count == max(counts[a], counts[b])
      :without(a, _) | :nth(_, a) => a < id and count == min(counts[a] + 1, Int.max_value())
      :named(_, a) => a < id and count == counts[a]
    }
  }
}

spec fn are_cores(terms: [Term], counts: [Count], cores: [TermId]) -> Bool {
  opaque

  cores.size <= counts.size <= terms.size and every id, core in cores {
    core == id or match terms[id] {
      :named(_, a) => a < id and core == cores[a]
      :either(a, b) => a < id
        and b < id
        and ((counts[b] <= 1 and core == cores[a]) or (counts[a] <= 1 and core == cores[b]))
      else => false
    }
  }
}

// A node that misses a term misses its core too, and comes just as close.
proof fn core_is_as_close<Node, Test: Key + Copy + Owned>(results: Results<Node, Test>, id: Size) {
  require id < results.set.table.size()
  decreases id
  claim results.is_core(id, results.set.cores[id])

  term = results.set.table.terms.items[id]
  if term is :named(_, a) | :either(a, _) { core_is_as_close(results, a) }
  if term is :either(_, b) { core_is_as_close(results, b) }
  misses_fall_short(results)
}

spec fn Results.is_core(self, term: Int, core: Int) -> Bool {
  0 <= core <= term and every slot in 0..@tree.size() {
    if not @fits(term, slot) {
      not @fits(core, slot) and @score(core, slot) == @score(term, slot)
    }
  }
}

// A node that misses a term meets fewer than all of its conditions, unless they're too many to
// count.
proof fn miss_falls_short<Node, Test: Key + Copy + Owned>(
  results: Results<Node, Test>,
  id: Size,
  slot: Size,
) {
  require id < results.set.table.size(), slot < results.tree.size()
  decreases id

  spec count = results.set.condition_counts[id]
  claim results.fits(id, slot) or results.score(id, slot) < count or count == Int.max_value()

  term = results.set.table.terms.items[id]
  if term is :both(a, b) | :either(a, b) {
    miss_falls_short(results, a, slot)
    miss_falls_short(results, b, slot)
  }

  if term is :without(a, _) | :nth(_, a) | :named(_, a) { miss_falls_short(results, a, slot) }
}

proof fn misses_fall_short<Node, Test: Key + Copy + Owned>(results: Results<Node, Test>) {
  claim every id, count in results.set.condition_counts {
    every slot in 0..results.tree.size() {
      results.fits(id, slot) or results.score(id, slot) < count or count == Int.max_value()
    }
  } by {
    miss_falls_short(results, id, slot)
  }
}

spec fn Results.is_in_tree(self, batch: [Block]) -> Bool {
  (every block in batch { block.index * 64 < @tree.size() }) and every bit: Int {
    if is_in_blocks(batch, bit) { 0 <= slot_for(batch, bit) < @tree.size() }
  }
}

spec fn Results.all_miss(self, term: Int, batch: [Block]) -> Bool {
  @is_in_tree(batch) and every bit: Int {
    if is_in_blocks(batch, bit) { not @fits(term, slot_for(batch, bit)) }
  }
}

spec fn Results.is_unbeaten(self, relation: Relation, term: Int, slot: Int, block: Block) -> Bool {
  every other in 0..@tree.size() {
    if block.has(other) { not @is_closer(relation, term, other, slot) }
  }
}

// Returns the count that a node would end with by way of an attempt.
spec fn Results.score_by(self, batch: [Block], attempt: Attempt, bit: Int) -> Int {
  min(attempt.met + @score(attempt.term, slot_for(batch, bit)), Int.max_value())
}

spec fn Results.leads_to(self, batch: [Block], attempt: Attempt, bit: Int, score: Int) -> Bool {
  attempt.nodes.has(bit) and @score_by(batch, attempt, bit) == score
}

spec fn Results.is_miss(self, batch: [Block], attempt: Attempt) -> Bool {
  attempt.met >= 0 and every bit: Int {
    if attempt.nodes.has(bit) {
      is_in_blocks(batch, bit) and not @fits(attempt.term, slot_for(batch, bit))
    }
  }
}

// Says that an attempt's nodes miss its term, and that it takes none of them past its real score.
spec fn Results.is_real(self, whole: Int, batch: [Block], attempt: Attempt) -> Bool {
  @is_miss(batch, attempt) and every bit: Int {
    if attempt.nodes.has(bit) {
      @score_by(batch, attempt, bit) <= @score(whole, slot_for(batch, bit))
    }
  }
}

// Says that what an attempt's nodes have met so far has been weighed against the leaders.
spec fn is_counted(attempt: Attempt, most: Int, leaders: BitSet) -> Bool {
  every bit: Int {
    if attempt.nodes.has(bit) {
      attempt.met < most or (attempt.met == most and leaders.has(bit))
    }
  }
}

spec fn has_reached(gain: (Count, BitSet)?, bit: Int, met: Int) -> Bool {
  gain is some((further, past)) and further == met and past.has(bit)
}

// Says that `next` takes some of an attempt's nodes to an earlier term, with no count that they
// haven't earned.
spec fn Results.follows_from(
  self,
  batch: [Block],
  attempt: Attempt,
  gain: (Count, BitSet)?,
  next: Attempt,
) -> Bool {
  next.term < attempt.term and @is_miss(batch, next) and every bit: Int {
    if next.nodes.has(bit) {
      attempt.nodes.has(bit)
        and @score_by(batch, next, bit) <= @score_by(batch, attempt, bit)
        and (next.met == attempt.met or has_reached(gain, bit, next.met))
    }
  }
}

// Says that a node has got as far as an attempt will take it, has been beaten, or is still
// followed.
spec fn Results.is_dealt_with(
  self,
  batch: [Block],
  attempt: Attempt,
  gain: (Count, BitSet)?,
  waiting: [Attempt],
  bit: Int,
) -> Bool {
  score = @score_by(batch, attempt, bit)
  score == attempt.met
    or has_reached(gain, bit, score)
    or (gain is some((further, _)) and score < further)
    or any next in waiting {
      next.term < attempt.term and @leads_to(batch, next, bit, score)
    }
}

spec fn is_among(attempts: [Attempt], wanted: Attempt) -> Bool {
  any attempt in attempts { identical(attempt, wanted) }
}

// Says that `first` joins some of the attempts that were furthest ahead, and the others are left.
spec fn is_taken_from(before: [Attempt], first: Attempt, left: [Attempt]) -> Bool {
  (every attempt in before { not is_ahead(attempt, first) })
    and (any attempt in before { attempt.term == first.term and attempt.met == first.met })
    and (every attempt in left { is_among(before, attempt) })
    and (every bit: Int {
      if first.nodes.has(bit) {
        any attempt in before {
          attempt.term == first.term and attempt.met == first.met and attempt.nodes.has(bit)
        }
      }
    })
    and every attempt in before {
      is_among(left, attempt)
        or (attempt.term == first.term and attempt.met == first.met and every bit: Int {
          if attempt.nodes.has(bit) { first.nodes.has(bit) }
        })
    }
}

proof fn none_is_closest<Node, Test: Key + Copy + Owned>(
  results: Results<Node, Test>,
  slot: Size,
  search: Search,
) {
  spec shape = results.tree.shape

  require results.is_closest(slot, search, none), not search.must_fit

  claim every other in 0..shape.size() { not shape.is_related(slot, search.relation, other) } by {
    if search.boundary is some(b) and shape.is_related(slot, search.relation, other) {
      one_is_in_reach(results.nodes(b), shape, slot, search.relation, other)
    }
  }
}
