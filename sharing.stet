// Shares the searches for relatives among questions about many nodes.

part of matching

// What the searches in one call have found so far. It's filled as they need it, so a few nodes and
// a long selector don't cost a table of the whole tree for each term.
type Memo {
  // By the arguments of `closest`.
  closest: Map<(Size, Relation, TermId), Size?> = Map(),
  // The running totals of each row that a rank has been counted in.
  totals: Map<StepId, List<Size>> = Map(),
}

// One node has nothing to share, and is faster without a memo.
fn memo_for(nodes: [NodeId]) -> Memo? {
  if nodes.size > 1 { Memo {} } else { none }
}

// Returns what `closest` does. It only looks as far as the node's landmarks, and beyond each of
// those takes the relative that's closest for the landmark.
fn Results.shared_closest(
  self,
  slot: Size,
  relation: Relation,
  term: TermId,
  edit memo: Memo,
) -> Size? {
  require slot < @tree.size()

  // Landmarks can lead to others for the whole length of a tree, which is too far to recurse.
  var waiting: List<Size> = [slot]
  while waiting.pop() is some(next) {
    if memo.closest.has((next, relation, term)) { continue }
    split = @tree.shape.split(next, relation)

    // Nothing beyond a relative that fits can beat it.
    fitting = @nearest_among(split.near, relation, @row(term))
    var shortlist = take split.near, unknown = List<Size>()
    for landmark in split.landmarks {
      if fitting is some(found) and @tie_break(relation, found) <= @tie_break(relation, landmark) {
        continue
      }

      match memo.closest.get((landmark, relation, term)) {
        some(closest) => if closest is some(beyond) { shortlist.push(Span.of(beyond)) }
        none => unknown.push(landmark)
      }
    }

    if unknown.is_empty() {
      memo.closest[(next, relation, term)] = @closest_among(shortlist, relation, term)
    } else {
      waiting.push(next)
      waiting.append(unknown)
    }
  }

  memo.closest.get((slot, relation, term)) else panic("a node waits until it has an answer")
}

// Does what `closest` does, for just some relatives.
fn Results.closest_among(self, spans: [Span], relation: Relation, term: TermId) -> Size? {
  if @nearest_among(spans, relation, @row(term)) is some(relative) { return relative }
  if not @can_be_partly_met(term) { return @nearest_among(spans, relation, always) }
  @closest_miss(spans.sorted_by(span => span.start), relation, term)
}

// Does what `nearest` does, for just some relatives.
fn Results.nearest_among(self, spans: [Span], relation: Relation, row: StepId) -> Size? {
  spans
    .filter_map(span => {
      if relation is :ancestor | :earlier_sibling {
        @grid.last(row, span)
      } else {
        @grid.first(row, span)
      }
    })
    .min_by(relative => @tie_break(relation, relative))
}

// Returns how many of a span's slots have their bit set in a row.
fn Results.shared_count(self, row: StepId, span: Span, edit memo: Memo) -> Size {
  proved require span.start <= span.end <= @grid.width()

  totals = memo.totals.get_or_insert_by(row, () => @grid.running_totals(row))
  @grid.count_before(row, span.end, totals) - @grid.count_before(row, span.start, totals)
}
