// Finds the relative that comes closest to fitting a term, which is the one that meets the most of
// its conditions in a row. NOTES.md says how they're counted.

part of matching

// A number of conditions. Reusing a part can double it, so a sum stops at the largest Int, and
// counts that are that large tie.
type Count = Int

// Takes the counts of the terms before this one.
fn count_conditions(term: Term, counts: [Count]) -> Count {
  match term {
    :any_node => 0
    :passes(_) | :has(_, _) => 1
    :both(a, b) => counts[a].saturating_add(counts[b])
    :either(a, b) => max(counts[a], counts[b])
    :without(a, _) | :nth(_, a) => counts[a].saturating_add(1)
  }
}

// Relatives go through a term together, but can split up into as many attempts as there are nodes.
// Taking this many blocks at a time keeps each of those attempts small.
const batch_size = 64

// Says that `a` is a better choice than `b`.
spec fn Results.is_closer(self, relation: Relation, term: Int, a: Int, b: Int) -> Bool {
  @fits(term, a) and (not @fits(term, b) or @tree.shape.is_nearer(relation, a, b))
}

spec fn Results.is_closest(self, slot: Int, relation: Relation, term: Int, choice: Size?) -> Bool {
  @is_best(relation, term, choice, other => @tree.shape.is_related(slot, relation, other))
}

// Says that a choice is the best of the candidates, and is only none if there aren't any.
spec fn Results.is_best(
  self,
  relation: Relation,
  term: Int,
  choice: Size?,
  is_candidate: fn(Int) -> Bool,
) -> Bool {
  (if choice is some(best) { best < @tree.size() and is_candidate(best) })
    and every other in 0..@tree.size() {
      if is_candidate(other) {
        choice is some(best) and not @is_closer(relation, term, other, best)
      }
    }
}

// Returns a relative that fits, or else the one that comes closest.
fn Results.closest(self, slot: Size, relation: Relation, term: TermId) -> Size? {
  require slot < @tree.size()
  claim @is_closest(slot, relation, term, result)

  if @nearest(slot, relation, @row(term)) is some(relative) { return relative }
  if not @can_be_partly_met(term) { return @nearest(slot, relation, always) }
  @closest_miss(@tree.shape.relatives(slot, relation), relation, term)
}

// Takes relatives that all miss the term, in order of their slots.
fn Results.closest_miss(self, spans: List<Span>, relation: Relation, term: TermId) -> Size? {
  proved require every span in spans { @tree.shape.fits(span) }
  proved require every s in 0..@tree.size() {
    if covers(spans, s) { not @fits(term, s) }
  }

  claim @is_best(relation, term, result, other => covers(spans, other))

  blocks = blocks_of(spans)
  var finalists = List<(Count, Size)>()
  for start in 0..blocks.size by batch_size {
    invariant (start == 0) == finalists.is_empty()
    invariant every (_, finalist) in finalists { covers(spans, finalist) }

    finalists.push(
      @finalist(relation, term, blocks[start..].first_items(batch_size), proof_only(spans))
    )
  }

  (_, relative) =
    try finalists.min_by(((met, finalist)) => (-met, @tree.shape.tie_break(relation, finalist)))
  relative
}

// Returns the batch's closest node, after the number of conditions that it met.
fn Results.finalist(
  self,
  relation: Relation,
  term: TermId,
  batch: [Block],
  spans: ProofOnly<List<Span>>,
) -> (Count, Size) {
  proved require every block in batch { block.is_within(spans) }
  claim covers(spans, result.1)

  (met, leaders) = @furthest(term, batch)
  leader = match relation {
    // Proofs know nothing of a BitSet's own `last`.
    _ if relation.looks_back() => leaders.list().last()
    :descendant =>
      leaders.list().min_by(bit => @tree.shape.tie_break(relation, slot_in(batch, bit)))
    else => leaders.first_from(0)
  }

  (met, slot_in(batch, leader else panic("no block is empty, so some node leads")))
}

fn Results.can_be_partly_met(self, term: TermId) -> Bool { @set.condition_counts[term] > 1 }

// Some nodes of a batch, which met this many conditions on their way to a term, and miss it.
data Attempt { term: TermId, met: Count, nodes: BitSet }

// Takes nodes that all miss a term. Returns the most conditions that any of them meets in a row,
// and those that do.
fn Results.furthest(self, whole: TermId, batch: [Block]) -> (Count, BitSet) {
  claim every bit: Int {
    if result.1.has(bit) { is_in_blocks(batch, bit) }
  }

  var most: Count = 0, leaders = @grid.among(always, batch)
  var waiting = Heap<Attempt>(), current = whole, tried = BitSet.new()
  waiting.push(Attempt { term: whole, met: 0, nodes: leaders }, is_ahead)
  while waiting.pop(is_ahead) is some(attempt) {
    (term, met) = (attempt.term, attempt.met)
    var nodes = take attempt.nodes
    while waiting.peek() is some(next) and next.term == term and next.met == met {
      nodes.add_all(next.nodes)
      waiting.pop(is_ahead)
    }

    // There can be exponentially many ways to a term, so a node only tries it by its best one.
    if term != current { tried.clear() }
    current = term
    nodes.remove_all(tried)
    if nodes.is_empty() { continue }
    tried.add_all(nodes)

    match @term(term) {
      :any_node | :passes(_) | :has(_, _) => {}
      :either(a, b) => {
        @follow(a, met, nodes, edit waiting)
        @follow(b, met, nodes, edit waiting)
      }
      :both(a, _) | :without(a, _) | :nth(_, a) => {
        // If any node gets past `a`, those that don't are behind it, and needn't be followed.
        var past = @grid.among(@row(a), batch)
        past.retain_all(nodes)
        if past.is_empty() {
          @follow(a, met, nodes, edit waiting)
          continue
        }

        further = met.saturating_add(@set.condition_counts[a])
        if further > most { leaders.clear() }
        most = max(most, further)
        if further == most { leaders.add_all(past) }
        if @term(term) is :both(_, b) { @follow(b, further, past, edit waiting) }

        // But once the count can't grow, they may tie. Which of two nodes is closer mustn't depend
        // on whether they're in one batch.
        if further == Int.max_value() {
          nodes.remove_all(past)
          @follow(a, met, nodes, edit waiting)
        }
      }
    }
  }

  (most, leaders)
}

fn Results.follow(self, term: TermId, met: Count, nodes: BitSet, edit waiting: Heap<Attempt>) {
  if @can_be_partly_met(term) { waiting.push(Attempt { term, met, nodes }, is_ahead) }
}

// A term only refers to earlier ones, so in this order all the attempts at a term come together,
// with the best first.
fn is_ahead(a: Attempt, b: Attempt) -> Bool { (a.term, a.met) > (b.term, b.met) }
