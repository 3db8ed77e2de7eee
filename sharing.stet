// Shares the searches for relatives among questions about many nodes.

part of matching

// What the searches in one call have found so far. It's filled as they need it, so a few nodes and
// a long selector don't cost a table of the whole tree for each term.
type Memo<Node, Test: Key + Copy + Owned> {
  results: read Results<Node, Test>,
  findings: Map<Search, Findings> = Map(),
  // How many slots ranks have been counted over, in each row.
  counted: Map<StepId, Int> = Map(),
  // The running totals of each row that has been counted over often.
  totals: Map<StepId, List<Size>> = Map(),
  // By the descendant that's cut off, and the boundary.
  climbs: Map<(Size, TermId), Climb> = Map(),
}
  claim every search, found in @findings { @results.are_closest(search, found.choices) }
  claim every row, totals in @totals { @results.grid.has_totals(row, totals) }
  claim every (descendant, term), climb in @climbs { @results.is_climb(descendant, term, climb) }
  claim every method { identical(@results, old @results) }

// What one search has found from different nodes.
data Findings {
  // By slot.
  choices: Map<Size, Size?> = Map(),
  // The nodes whose search by landmarks has begun. The last is taken up first.
  waiting: List<Size> = [],
  account: Account = Account.new(),
}

// Says that a memo, if there is one, is for these results.
spec fn Results.owns(self, memo: Memo<Node, Test>?) -> Bool {
  if memo is some(known) { identical(known.results, self) } else { true }
}

// One node has nothing to share, and is faster without a memo.
fn Results.memo_for(self, nodes: [NodeId]) -> Memo<Node, Test>? {
  from self

  if nodes.size > 1 { Memo { results: self } } else { none }
}

// Returns what `closest` does.
fn Memo.closest(edit self, slot: Size, search: Search) -> Size? {
  require slot < @results.tree.size()
  claim @results.is_closest(slot, search, result)

  results = @results
  if edit @findings.get(search) is some(found) {
    results.search_by_landmarks(slot, search, edit found)
    if found.choices.get(slot) is some(choice) { return choice }
  }

  var work = 0
  choice = results.closest(slot, search, edit work)
  if work > little_work {
    edit found = @findings.get_or_insert_by(search, () => Findings {})
    found.choices[slot] = choice
    found.account.earn(work)
  }

  choice
}

// Goes on until the node has its answer, or there may not be the credit for another split.
// Landmarks can lead to others for the whole length of a tree, so what's left waits for the next
// call.
fn Results.search_by_landmarks(self, slot: Size, search: Search, edit found: Findings) {
  proved require @are_closest(search, found.choices)
  claim @are_closest(search, found.choices)

  while not found.choices.has(slot) {
    next = found.waiting.last() else slot
    if not found.account.can_afford_split(@tree.shape.most_near(next, search.relation)) { return }
    found.waiting.pop()
    if found.choices.has(next) { continue }

    (outcome, cost) = @closest_by_landmarks(next, search, found.choices)
    found.account.pay_for_split(cost, is_asked_about: next == slot)
    match take outcome {
      :closest(choice) => found.choices[next] = choice
      :waits_for(landmarks) => {
        found.waiting.push(next)
        found.waiting.append(landmarks)
      }
    }
  }
}

// The nodes that are cut off from one descendant share a climb. Every node on its way has that
// descendant as the first that fits, so no two climbs for one demand go through the same node.
fn Memo.highest_between(edit self, slot: Size, descendant: Size, term: TermId) -> Size? {
  claim @results.is_highest(slot, descendant, term, result)

  edit climb = @climbs.get_or_insert((descendant, term), Climb { top: descendant })
  @results.climb_to(slot, descendant, term, edit climb)
}

// Returns how many of a span's slots have their bit set in a row.
fn Memo.count(edit self, row: StepId, span: Span) -> Size {
  require span.start <= span.end <= @results.tree.size()
  claim result == @results.grid.bit_count(row, span.start, span.end)

  // Running totals take as long as going over the whole row a few times.
  grid = @results.grid
  edit counted = @counted.get_or_insert(row, 0)
  counted += span.end - span.start
  if counted <= 2 * @results.tree.size() { return grid.count(row, span) }

  totals = @totals.get_or_insert_by(row, () => grid.running_totals(row))
  grid.count_before(row, span.end, totals) - grid.count_before(row, span.start, totals)
}
