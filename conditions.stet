// What a set works out about each term's conditions, so that a search can tell how close a miss
// comes. NOTES.md says how they're counted.

part of matching

// A number of conditions. Reusing a part can double it, so a sum stops at the largest Int, and
// counts that are that large tie.
type Count = Int

// Takes the counts of the terms before this one.
fn count_conditions(term: Term, counts: [Count]) -> Count {
  match term {
    :any_node => 0
    :passes(_) | :has(_, _, _) => 1
    :both(a, b) => counts[a].saturating_add(counts[b])
    :either(a, b) => max(counts[a], counts[b])
    :without(a, _) | :nth(_, a) => counts[a].saturating_add(1)
    :named(_, a) => counts[a]
  }
}

// A term's *core* is the part that decides how close a miss comes. It leaves out the names around
// it, and the alternatives that can't be partly met, so a search skips any number of those at once.
// This takes the counts and the cores of the terms before this one.
fn core_of(id: TermId, term: Term, counts: [Count], cores: [TermId]) -> TermId {
  match term {
    :named(_, a) => cores[a]
    :either(a, b) if counts[b] <= 1 => cores[a]
    :either(a, b) if counts[a] <= 1 => cores[b]
    else => id
  }
}

// Returns how many conditions a node meets in a row of a term that it misses.
spec fn Results.score(self, id: Int, slot: Int) -> Int {
  decreases id
  claim 0 <= result <= Int.max_value()

  term = @set.table.terms.items.get(id) else return 0
  match term {
    :any_node | :passes(_) | :has(_, _, _) => 0
    :either(a, b) => max(@score(a, slot), @score(b, slot))
    :both(a, _) | :without(a, _) | :nth(_, a) if not @fits(a, slot) => @score(a, slot)
    :both(a, b) => min(@set.condition_counts[a] + @score(b, slot), Int.max_value())
    :without(a, _) | :nth(_, a) => @set.condition_counts[a]
    :named(_, a) => @score(a, slot)
  }
}

fn Results.can_be_partly_met(self, term: TermId) -> Bool {
  claim result or every slot in 0..@tree.size() { @fits(term, slot) or @score(term, slot) == 0 }

  proof misses_fall_short(self)
  @set.condition_counts[term] > 1
}

fn Results.core(self, term: TermId) -> TermId {
  claim @is_core(term, result) by { core_is_as_close(self, term) }

  @set.cores[term]
}
