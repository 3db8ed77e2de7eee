// Compares relatives that all miss a term, to find the one that meets the most of its conditions in
// a row.

part of matching

// Relatives go through a term together, but can split up into as many attempts as there are nodes.
// Taking this many blocks at a time keeps each of those attempts small.
const batch_size = 64

// Takes relatives that all miss the term.
fn Results.closest_miss(
  self,
  spans: List<Span>,
  relation: Relation,
  term: TermId,
  edit work: Work,
) -> Size? {
  proved require every span in spans { @tree.shape.is_in_range(span) }
  proved require every s in 0..@tree.size() {
    if covers(spans, s) { not @fits(term, s) }
  }

  claim @is_best(relation, term, result, other => covers(spans, other))

  // Taking a lone relative through a long term would only show that it has no rival.
  if spans is [only] and only.end == only.start + 1 { return only.start }

  blocks = blocks_of(spans)
  work += spans.size * span_work
  var finalists = List<(Count, Size)>()
  for start in 0..blocks.size by batch_size {
    invariant every (met, finalist) in finalists {
      covers(spans, finalist) and met == @score(term, finalist)
    }

    invariant finalists.size * batch_size == start
    invariant every at, block in blocks {
      if at < start {
        @is_unbeaten(relation, term, finalists[at / batch_size].1, block)
      }
    }

    finalists.push(
      @finalist(
        relation,
        term,
        blocks[start..].first_items(batch_size),
        edit work,
        proof_only(spans),
      )
    )
  }

  (_, relative) =
    try finalists.min_by(((met, finalist)) => (-met, @tree.shape.tie_break(relation, finalist)))
  relative
}

// Returns the batch's closest node, after the number of conditions that it met.
fn Results.finalist(
  self,
  relation: Relation,
  term: TermId,
  batch: [Block],
  edit work: Work,
  spans: ProofOnly<List<Span>>,
) -> (Count, Size) {
  proved require every block in batch { block.is_within(spans) }
  proved require @all_miss(term, batch)
  claim covers(spans, result.1) and result.0 == @score(term, result.1)
  claim every block in batch { @is_unbeaten(relation, term, result.1, block) }

  (met, leaders) = @furthest(term, batch, edit work)
  leader = if relation is :descendant {
    leaders.list()
      .min_by(bit => @tree.shape.tie_break(relation, slot_in(batch, bit)))
      .map(bit => slot_in(batch, bit))
  } else {
    end_slot(batch, leaders, relation.looks_back())
  }

  best = leader else panic("no block is empty, so some node leads")
  prove every at, block in batch {
    every other in 0..@tree.size() {
      if block.has(other) { not @is_closer(relation, term, other, best) }
    }
  } by {
    bit = at * 64 + other - block.index * 64
    prove is_in_blocks(batch, bit) and slot_for(batch, bit) == other
  }

  (met, best)
}

// Some nodes of a batch, which met this many conditions on their way to a term, and miss it.
data Attempt { term: TermId, met: Count, nodes: BitSet }

// Takes nodes that all miss a term. Returns the most conditions that any of them meets in a row,
// and those that do.
fn Results.furthest(self, whole: TermId, batch: [Block], edit work: Work) -> (Count, BitSet) {
  proved require @all_miss(whole, batch)
  claim every bit: Int {
    result.1.has(bit)
      == (is_in_blocks(batch, bit) and @score(whole, slot_for(batch, bit)) == result.0)
  }

  claim every bit: Int {
    if is_in_blocks(batch, bit) { @score(whole, slot_for(batch, bit)) <= result.0 }
  }

  var most: Count = 0, leaders = @grid.among(always, batch)
  var waiting = Heap<Attempt>(), current = whole, tried = BitSet.new()
  waiting.push(Attempt { term: whole, met: 0, nodes: leaders }, is_ahead)
  while next_attempt(edit waiting) is some(first) {
    invariant every next in waiting.items() {
      next.term <= current and @is_real(whole, batch, next)
    }

    invariant every next in waiting.items() { is_counted(next, most, leaders) }
    invariant every bit: Int {
      if leaders.has(bit) {
        is_in_blocks(batch, bit) and @score(whole, slot_for(batch, bit)) >= most
      }
    }

    // A node that should lead does, or else is on its way to its score.
    invariant every bit: Int {
      score = @score(whole, slot_for(batch, bit))
      if is_in_blocks(batch, bit) and score >= most {
        (score == most and leaders.has(bit)) or any next in waiting.items() {
          @leads_to(batch, next, bit, score) and not (next.term == current and tried.has(bit))
        }
      }
    }

    var attempt = take first
    prove attempt.term <= current
      and @is_real(whole, batch, attempt)
      and is_counted(attempt, most, leaders)
    prove every bit: Int {
      score = @score(whole, slot_for(batch, bit))
      if is_in_blocks(batch, bit) and score >= most {
        (score == most and leaders.has(bit))
          or (@leads_to(batch, attempt, bit, score)
            and not (attempt.term == current and tried.has(bit)))
          or any next in waiting.items() {
            @leads_to(batch, next, bit, score)
              and not (next.term == current and tried.has(bit))
              and not (next.term == attempt.term and attempt.nodes.has(bit))
          }
      }
    }

    // There can be exponentially many ways to a term, so a node only tries it by its best one.
    if attempt.term != current { tried.clear() }
    current = attempt.term
    attempt.nodes.remove_all(tried)
    if attempt.nodes.is_empty() { continue }
    tried.add_all(attempt.nodes)

    work += attempt_work + batch.size
    (further, past) = @advance(attempt, batch, edit waiting) else continue
    if further > most { leaders.clear() }
    most = max(most, further)
    if further == most { leaders.add_all(past) }
  }

  (most, leaders)
}

// Sends an attempt's nodes on to its term's parts. If some get past the first part, returns the
// count that they've reached, and those nodes.
fn Results.advance(
  self,
  attempt: Attempt,
  batch: [Block],
  edit waiting: Heap<Attempt>,
) -> (Count, BitSet)? {
  spec before = (old waiting).items()
  proved require is_heap(waiting.items(), is_ahead), @is_in_tree(batch), @is_miss(batch, attempt)
  claim is_heap(waiting.items(), is_ahead)
  claim every earlier in before { is_among(waiting.items(), earlier) }
  claim every next in waiting.items() {
    is_among(before, next) or @follows_from(batch, attempt, result, next)
  }

  claim if result is some((further, past)) {
    every bit: Int {
      if past.has(bit) {
        attempt.nodes.has(bit) and further <= @score_by(batch, attempt, bit)
      }
    }
  }

  claim every bit: Int {
    if attempt.nodes.has(bit) { @is_dealt_with(batch, attempt, result, waiting.items(), bit) }
  }

  Attempt { term, met, nodes } = attempt
  proof misses_fall_short(self)
  prove every slot in 0..@tree.size() {
    match @set.table.terms.items.get(term) {
      some(:both(a, b)) => @fits(term, slot) == (@fits(a, slot) and @fits(b, slot))
      some(:either(a, b)) => @fits(term, slot) == (@fits(a, slot) or @fits(b, slot))
      some(:named(_, a)) => @fits(term, slot) == @fits(a, slot)
      else => true
    }
  } by {
    fits_by_its_parts(self, term, slot)
  }

  match @term(term) {
    :any_node | :passes(_) | :has(_, _, _) => none
    :either(a, b) => {
      @follow(@core(a), met, nodes, edit waiting)
      @follow(@core(b), met, nodes, edit waiting)
      none
    }
    :named(_, a) => {
      @follow(@core(a), met, nodes, edit waiting)
      none
    }
    :both(a, _) | :without(a, _) | :nth(_, a) => {
      // If any node gets past `a`, those that don't are behind it, and needn't be followed.
      var past = @grid.among(@row(a), batch)
      past.retain_all(nodes)
      prove every bit: Int {
        past.has(bit) == (nodes.has(bit) and @fits(a, slot_for(batch, bit)))
      }

      if past.is_empty() {
        @follow(a, met, nodes, edit waiting)
        return none
      }

      further = met.saturating_add(@set.condition_counts[a])
      if @term(term) is :both(_, b) { @follow(b, further, past, edit waiting) }

      // But once the count can't grow, they may tie. Which of two nodes is closer mustn't depend on
      // whether they're in one batch.
      if further == Int.max_value() {
        var behind = copy nodes
        behind.remove_all(past)
        @follow(a, met, behind, edit waiting)
      }

      (further, past)
    }
  }
}

fn Results.follow(self, term: TermId, met: Count, nodes: BitSet, edit waiting: Heap<Attempt>) {
  spec before = (old waiting).items()
  spec added = Attempt { term, met, nodes }
  proved require is_heap(waiting.items(), is_ahead)
  claim is_heap(waiting.items(), is_ahead)
  claim every earlier in before { is_among(waiting.items(), earlier) }
  claim every next in waiting.items() { is_among(before, next) or identical(next, added) }
  claim is_among(waiting.items(), added)
    or every slot in 0..@tree.size() { @fits(term, slot) or @score(term, slot) == 0 }

  if @can_be_partly_met(term) { waiting.push(Attempt { term, met, nodes }, is_ahead) }
}

// Removes the first attempt, and joins to it any others with the same term and count.
fn next_attempt(edit waiting: Heap<Attempt>) -> Attempt? {
  spec before = (old waiting).items()
  proved require is_heap(waiting.items(), is_ahead)
  claim is_heap(waiting.items(), is_ahead)
  claim if result is some(first) {
    is_taken_from(before, first, waiting.items())
  } else {
    before.is_empty() and waiting.items().is_empty()
  }

  var first = try waiting.pop(is_ahead)
  while waiting.peek() is some(next) and next.term == first.term and next.met == first.met {
    first.nodes.add_all(next.nodes)
    waiting.pop(is_ahead)
  }

  first
}

// A term only refers to earlier ones, so in this order all the attempts at a term come together,
// with the best first.
fn is_ahead(a: Attempt, b: Attempt) -> Bool { (a.term, a.met) > (b.term, b.met) }
