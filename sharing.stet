// Shares the searches for relatives among questions about many nodes.

part of matching

// What the searches in one call have found so far. It's filled as they need it, so a few nodes and
// a long selector don't cost a table of the whole tree for each term.
type Memo<Node, Test: Key + Copy + Owned> {
  results: read Results<Node, Test>,
  findings: Map<Search, Findings> = Map(),
  // How many slots ranks have been counted over, in each row.
  counted: Map<StepId, Int> = Map(),
  // The running totals of each row that has been counted over often.
  totals: Map<StepId, List<Size>> = Map(),
  // By the descendant that's cut off, and the boundary.
  climbs: Map<(Size, TermId), Climb> = Map(),
}
  claim every search, found in @findings { @results.are_closest(search, found.choices) }
  claim every row, totals in @totals { @results.grid.has_totals(row, totals) }
  claim every (descendant, term), climb in @climbs { @results.is_climb(descendant, term, climb) }
  claim every method { identical(@results, old @results) }

// What one search has found from different nodes.
data Findings {
  // By slot.
  choices: Map<Size, Size?> = Map(),
  // The nodes whose search by landmarks has begun. The last is taken up first.
  waiting: List<Size> = [],
  // How much work the search by landmarks may still do.
  credit: Work = 0,
}

spec fn Results.are_closest(self, search: Search, choices: Map<Size, Size?>) -> Bool {
  every slot, choice in choices { @is_closest(slot, search, choice) }
}

// Says that a memo, if there is one, is for these results.
spec fn Results.owns(self, memo: Memo<Node, Test>?) -> Bool {
  if memo is some(known) { identical(known.results, self) } else { true }
}

// One node has nothing to share, and is faster without a memo.
fn Results.memo_for(self, nodes: [NodeId]) -> Memo<Node, Test>? {
  from self

  if nodes.size > 1 { Memo { results: self } } else { none }
}

// A search that takes no more work than this is about as quick to do again as to remember.
const little_work = 64

// A search by landmarks can be far slower than a plain one, and only pays if other nodes use what
// it finds. So it may only do this many times the work that the plain ones have done. Then a short
// list costs little more than a loop, and a long one little more than the landmarks do.
const credit_rate = 2

// Returns what `closest` does.
fn Memo.closest(edit self, slot: Size, search: Search) -> Size? {
  require slot < @results.tree.size()
  claim @results.is_closest(slot, search, result)

  results = @results
  if edit @findings.get(search) is some(found) {
    results.search_by_landmarks(slot, search, edit found)
    if found.choices.get(slot) is some(choice) { return choice }
  }

  var work = 0
  choice = results.closest(slot, search, edit work)
  if work > little_work {
    edit found = @findings.get_or_insert_by(search, () => Findings {})
    found.choices[slot] = choice
    found.credit += work * credit_rate
  }

  choice
}

// Goes on until the node has its answer, or there may not be the credit for another split.
// Landmarks can lead to others for the whole length of a tree, so what's left waits for the next
// call.
fn Results.search_by_landmarks(self, slot: Size, search: Search, edit found: Findings) {
  proved require @are_closest(search, found.choices)
  claim @are_closest(search, found.choices)

  while not found.choices.has(slot) {
    // A split's spans are listed, and then gone through up to three times.
    next = found.waiting.last() else slot
    most_spans = @tree.shape.most_near(next, search.relation)
    if found.credit < split_work + 4 * most_spans * span_work { return }
    found.waiting.pop()
    if found.choices.has(next) { continue }
    @closest_by_landmarks(next, search, next == slot, edit found)
  }
}

// Most splits have no more spans than this.
const few_spans = 64

// Only looks as far as the node's landmarks, and beyond each of those takes the relative that's
// closest for the landmark. If any of those isn't known yet, the node waits for it.
fn Results.closest_by_landmarks(
  self,
  slot: Size,
  search: Search,
  is_asked_about: Bool,
  edit found: Findings,
) {
  require slot < @tree.size()
  proved require @are_closest(search, found.choices)
  claim @are_closest(search, found.choices)

  Search { relation, term, .. } = search
  shape = @tree.shape
  Split { near, landmarks } = shape.split(slot, relation, @grid, @boundary_row(search))

  // Nothing beyond a relative that fits can beat it.
  var work = split_work + near.size * span_work
  fitting = @nearest_among(near, relation, @row(term), edit work)

  // If none does, a plain search would have looked at them all too. So once its landmarks are
  // known, a node that's asked about seldom needs a plain search to pay for it.
  is_free = is_asked_about and fitting is none and near.size <= few_spans
  spec near_spans = near
  var shortlist = take near, unknown = List<Size>()
  for done, landmark in landmarks {
    invariant every s in 0..@tree.size() {
      (if covers(near_spans, s) { covers(shortlist, s) })
        and if covers(shortlist, s) { @reaches(slot, relation, search.boundary, s) }
    }

    // For each landmark so far, the shortlist has a relative that none beyond it can beat.
    invariant if unknown.is_empty() {
      every passed in landmarks[..done] {
        any rival in 0..@tree.size() {
          covers(shortlist, rival) and every s in 0..@tree.size() {
            if @is_candidate(passed, search, s) { not @is_closer(relation, term, s, rival) }
          }
        }
      }
    }

    proof landmark_is_nearer(@tree.shape, relation, landmark)
    if fitting is some(best)
        and shape.tie_break(relation, best) <= shape.tie_break(relation, landmark) {
      continue
    }

    match found.choices.get(landmark) {
      some(closest) => {
        // The proof is slow and unsteady without these two steps.
        prove @is_closest(landmark, search, closest)
        beyond = closest else continue
        shortlist.push(Span.of(beyond))
        prove beyond < shape.size() and covers(shortlist, beyond)  // It's the rival.
      }
      none => unknown.push(landmark)
    }
  }

  if unknown.is_empty() {
    choice = @closest_among(shortlist, search, edit work)
    proof best_of_shortlist(self, slot, search, shortlist, choice)
    found.choices[slot] = choice
  } else {
    found.waiting.push(slot)
    found.waiting.append(unknown)
  }

  if not is_free { found.credit -= work }
}

// The nodes that are cut off from one descendant share a climb. Every node on its way has that
// descendant as the first that fits, so no two climbs for one demand go through the same node.
fn Memo.highest_between(edit self, slot: Size, descendant: Size, term: TermId) -> Size? {
  claim @results.is_highest(slot, descendant, term, result)

  edit climb = @climbs.get_or_insert((descendant, term), Climb { top: descendant })
  @results.climb_to(slot, descendant, term, edit climb)
}

// Returns how many of a span's slots have their bit set in a row.
fn Memo.count(edit self, row: StepId, span: Span) -> Size {
  require span.start <= span.end <= @results.tree.size()
  claim result == @results.grid.bit_count(row, span.start, span.end)

  // Running totals take as long as going over the whole row a few times.
  grid = @results.grid
  edit counted = @counted.get_or_insert(row, 0)
  counted += span.end - span.start
  if counted <= 2 * @results.tree.size() { return grid.count(row, span) }

  totals = @totals.get_or_insert_by(row, () => grid.running_totals(row))
  grid.count_before(row, span.end, totals) - grid.count_before(row, span.start, totals)
}
