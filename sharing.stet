// Shares the searches for relatives among questions about many nodes.

part of matching

// What the searches in one call have found so far. It's filled as they need it, so a few nodes and
// a long selector don't cost a table of the whole tree for each term.
type Memo {
  // By the arguments of `closest`.
  closest: Map<(Size, Relation, TermId), Size?> = Map(),
  // The running totals of each row that a rank has been counted in.
  totals: Map<StepId, List<Size>> = Map(),
}

// Says that all that a memo holds is right.
spec fn Results.agrees_with(self, memo: Memo?) -> Bool {
  known = memo else return true
  (every (slot, relation, term), choice in known.closest {
    @is_closest(slot, relation, term, choice)
  }) and every row, totals in known.totals { @grid.has_totals(row, totals) }
}

// One node has nothing to share, and is faster without a memo.
fn memo_for(nodes: [NodeId]) -> Memo? {
  if nodes.size > 1 { Memo {} } else { none }
}

// Returns what `closest` does. It only looks as far as the node's landmarks, and beyond each of
// those takes the relative that's closest for the landmark.
fn Results.shared_closest(
  self,
  slot: Size,
  relation: Relation,
  term: TermId,
  edit memo: Memo,
) -> Size? {
  require slot < @tree.size()
  proved require @agrees_with(memo)
  claim @agrees_with(memo) and @is_closest(slot, relation, term, result)

  // Landmarks can lead to others for the whole length of a tree, which is too far to recurse.
  var waiting: List<Size> = [slot]
  while waiting.pop() is some(next) {
    invariant @agrees_with(memo)

    if memo.closest.has((next, relation, term)) { continue }
    Split { near, landmarks } = @tree.shape.split(next, relation)

    // Nothing beyond a relative that fits can beat it.
    fitting = @nearest_among(near, relation, @row(term))
    spec near_spans = near
    var shortlist = take near, unknown = List<Size>()
    for done, landmark in landmarks {
      invariant @tree.shape.are_runs(relation, shortlist)
      invariant every s in 0..@tree.size() {
        (if covers(near_spans, s) { covers(shortlist, s) })
          and if covers(shortlist, s) { @tree.shape.is_related(next, relation, s) }
      }

      invariant if unknown.is_empty() {
        every passed in landmarks[..done] {
          any rival in 0..@tree.size() {
            covers(shortlist, rival) and every s in 0..@tree.size() {
              if @tree.shape.is_related(passed, relation, s) {
                not @is_closer(relation, term, s, rival)
              }
            }
          }
        }
      }

      proof landmark_is_nearer(@tree.shape, relation, landmark)
      if fitting is some(found)
          and @tree.shape.tie_break(relation, found) <= @tree.shape.tie_break(relation, landmark) {
        continue
      }

      match memo.closest.get((landmark, relation, term)) {
        some(closest) => if closest is some(beyond) { shortlist.push(Span.of(beyond)) }
        none => unknown.push(landmark)
      }
    }

    if unknown.is_empty() {
      memo.closest[(next, relation, term)] = @closest_among(shortlist, relation, term)
    } else {
      waiting.push(next)
      waiting.append(unknown)
    }
  }

  memo.closest.get((slot, relation, term)) else panic("a node waits until it has an answer")
}

// Does what `closest` does, for just some relatives.
fn Results.closest_among(self, spans: [Span], relation: Relation, term: TermId) -> Size? {
  proved require @tree.shape.are_runs(relation, spans)
  claim @is_best(relation, term, result, other => covers(spans, other))

  if @nearest_among(spans, relation, @row(term)) is some(relative) { return relative }
  if not @can_be_partly_met(term) { return @nearest_among(spans, relation, always) }
  @closest_miss(spans.sorted_by(span => span.start), relation, term)
}

// Does what `nearest` does, for just some relatives.
fn Results.nearest_among(self, spans: [Span], relation: Relation, row: StepId) -> Size? {
  proved require @tree.shape.are_runs(relation, spans)
  claim if result is some(found) { covers(spans, found) and @grid.bit(row, found) }
  claim every s in 0..@tree.size() {
    if covers(spans, s) and @grid.bit(row, s) {
      result is some(found) and not @tree.shape.is_nearer(relation, s, found)
    }
  }

  shape = @tree.shape
  var nearest: Size? = none
  for done, span in spans {
    invariant if nearest is some(found) { covers(spans, found) and @grid.bit(row, found) }
    invariant every s in 0..@tree.size() {
      if covers(spans[..done], s) and @grid.bit(row, s) {
        nearest is some(found) and not shape.is_nearer(relation, s, found)
      }
    }

    in_span = if relation.looks_back() { @grid.last(row, span) } else { @grid.first(row, span) }
    found = in_span else continue
    if nearest is some(best)
        and shape.tie_break(relation, best) < shape.tie_break(relation, found) {
      continue
    }

    nearest = found
  }

  nearest
}

// Returns how many of a span's slots have their bit set in a row.
fn Results.shared_count(self, row: StepId, span: Span, edit memo: Memo) -> Size {
  proved require span.start <= span.end <= @grid.width(), @agrees_with(memo)
  claim @agrees_with(memo) and result == @grid.bit_count(row, span.start, span.end)

  totals = memo.totals.get_or_insert_by(row, () => @grid.running_totals(row))
  proof counts_add_up(@grid, row, span.start, span.end)
  @grid.count_before(row, span.end, totals) - @grid.count_before(row, span.start, totals)
}
