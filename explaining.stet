// Works out an explanation from a run's bits, so no node test is asked again.

part of matching

// A term to explain for a node. With `is_excluded`, it's one that the selector rules out.
data Question { term: TermId, slot: Size, depth: Size, is_excluded: Bool = false }

// A term that's being spelled out for a node. It's finished when one of the other questions, which
// were waiting as it began, is taken up.
data OpenPart { term: TermId, slot: Size, others_waiting: Size }

// Says why a node was passed over, or why it matched. It gives the first condition that the node
// missed, and for an `or_else` does so for both sides. Where no relative fits, it follows the one
// that met the most conditions in a row.
pub fn Results.explain(self, selector: SelectorId, node: NodeId) -> Explanation<Test> {
  claim result.is_match == @is_match(selector, node)

  var reasons = List<Reason<Test>>(), seen = Set<(TermId, Size)>()
  var waiting: List<Question> = [
    Question { term: selector.term, slot: @tree.slot_of(node), depth: 0 },
  ]

  // A part that fits by `any_node` alone is *silent*: it gives no reason, so it can't be "as
  // above".
  var silent = Set<(TermId, Size)>(), silent_so_far = List<OpenPart>()
  while waiting.pop() is some(question) {
    while silent_so_far.last() is some(part) and waiting.size < part.others_waiting {
      silent.add((part.term, part.slot))
      silent_so_far.pop()
    }

    Question { term, slot, depth, is_excluded } = question
    holds = @holds(term, slot)
    fact: Fact<Test>? = if is_excluded {
      waiting.push(Question { term, slot, depth: depth + 1 })
      if holds { :ruled_out } else { :not_ruled_out }
    } else if @term(term) is :any_node | :passes(_) {
      @answer(question, edit waiting)
    } else if seen.add((term, slot)) {
      silent_so_far.push(OpenPart { term, slot, others_waiting: waiting.size })
      @answer(question, edit waiting)
    } else if silent.has((term, slot)) {
      none
    } else {
      // A selector can use one part many times, and spelling it out each time could take forever.
      if holds { :fits_as_above } else { :misses_as_above }
    }

    if fact is some(found) {
      reasons.push(Reason { depth, node: @tree.id_of(slot), fact: found })
      silent_so_far.clear()
    }
  }

  Explanation { is_match: @is_match(selector, node), reasons }
}

// Returns the term's own fact, if it has one, and pushes the questions that follow from it. The
// last that's pushed is answered first.
fn Results.answer(self, question: Question, edit waiting: List<Question>) -> Fact<Test>? {
  Question { term, slot, depth, .. } = question
  holds = @holds(term, slot)
  match @term(term) {
    :any_node => none
    :passes(id) => {
      test = @set.table.tests.items[id]
      if holds { :passed(test) } else { :failed(test) }
    }
    :both(a, b) => {
      if @holds(a, slot) { waiting.push(Question { term: b, slot, depth }) }
      if @holds(a, slot) == holds { waiting.push(Question { term: a, slot, depth }) }
      none
    }
    :either(a, b) => {
      if not @holds(a, slot) { waiting.push(Question { term: b, slot, depth }) }
      if @holds(a, slot) == holds { waiting.push(Question { term: a, slot, depth }) }
      none
    }
    :without(a, b) => {
      if @holds(a, slot) {
        waiting.push(Question { term: b, slot, depth, is_excluded: true })
      }

      if @holds(a, slot) == holds { waiting.push(Question { term: a, slot, depth }) }
      none
    }
    :has(relation, a) => {
      relative = @closest(slot, relation, a) else return :no_relative(relation)
      waiting.push(Question { term: a, slot: relative, depth: depth + 1 })
      id = @tree.id_of(relative)
      if holds { :relative_fits(relation, id) } else { :no_relative_fits(relation, id) }
    }
    :nth(ranks, a) => {
      if @holds(a, slot) == holds { waiting.push(Question { term: a, slot, depth }) }
      if not @holds(a, slot) { return none }
      shape = @tree.shape
      ahead = if ranks.is_from_end {
        shape.later_siblings(slot)
      } else {
        shape.earlier_siblings(slot)
      }

      rank = 1 + @grid.count(@row(a), ahead)
      if holds { :right_rank(rank, ranks) } else { :wrong_rank(rank, ranks) }
    }
  }
}
