// Works out an explanation from a run's bits, so no node test is asked again.

part of matching

// A term to explain for a node.
data Question { term: TermId, slot: Size, depth: Size, topic: Topic = :fit }

type Topic =
  | fit
  | exclusion  // The term is one that the selector rules out.
  | boundary   // The term is a demand that was missed, and its boundary may be to blame.
  | end(Size)  // The term has been spelled out, and there were this many reasons before it.

// Says why a node was passed over, or why it matched. It gives the first condition that the node
// missed, and for an `or_else` does so for both sides. Where no relative fits, it follows the one
// within reach that met the most conditions in a row, and then names any that's cut off.
pub fn Results.explain(self, selector: SelectorId, node: NodeId) -> Explanation<Test> {
  claim result.is_match == @is_match(selector, node)
  claim @is_explanation(selector, node, result)
  claim every scene: Scene<Test> {
    if @is_of(scene) {
      every reason in result.reasons { @is_true_of_name(reason, scene) }
    }
  } by {
    names_are_true(self, result, scene)
  }

  var memo: Memo<Node, Test>? = none
  @explanation(selector, node, edit memo)
}

// Returns what `explain` does for each node, in the list's order. The nodes share their searches,
// so the time grows with the tree plus the answers.
pub fn Results.explain_each(
  self,
  selector: SelectorId,
  nodes: [NodeId],
) -> List<Explanation<Test>> {
  claim result.size == nodes.size
  claim every i, node in nodes { @is_explanation(selector, node, result[i]) }
  claim every i, node in nodes {
    if @explain(selector, node) returns alone { identical(result[i], alone) }
  }

  var memo = @memo_for(nodes), explanations = List<Explanation<Test>>()
  for done, node in nodes {
    invariant @owns(memo) and explanations.size == done
    invariant every i, why in explanations { @is_explanation(selector, nodes[i], why) }
    invariant every i, why in explanations {
      if @explain(selector, nodes[i]) returns alone { identical(why, alone) }
    }

    spec before = memo
    explanations.push(@explanation(selector, node, edit memo))
    prove if @explain(selector, node) returns alone { identical(explanations[done], alone) } by {
      explanations_keep_step(
        self,
        selector,
        node,
        before,
        min(
          Results.explanation<Node, Test>.given(self, selector, node, before).passes(),
          Results.explanation<Node, Test>.given(self, selector, node, none).passes(),
        ),
      )
    }
  }

  explanations
}

// Takes up the questions in turn, and each gives at most one reason. This and the helpers that take
// the memo are inline, so that `explain` pays nothing for the one that it lacks.
inline fn Results.explanation(
  self,
  selector: SelectorId,
  node: NodeId,
  edit memo: Memo<Node, Test>?,
) -> Explanation<Test> {
  proved require @owns(memo)
  claim @owns(memo) and @is_explanation(selector, node, result)

  var reasons = List<Reason<Test>>(), history = History {}
  var waiting: List<Question> = [
    Question { term: selector.term, slot: @tree.slot_of(node), depth: 0 },
  ]

  spec top = @tree.slot(node)
  spec verdict = @fits(selector.term, top)
  while waiting.pop() is some(question) {
    invariant @owns(memo)
    invariant every reason in reasons { @is_true(reason) }
    invariant every reason in reasons {
      if reason.depth == 0 { reason.node == node and is_in_favor(reason.fact) == verdict }
    }

    invariant every next in waiting {
      if next.depth == 0 { next.slot == top and @is_met(next) == verdict }
    }

    invariant every next in waiting {
      if next.topic == :boundary { not reasons.is_empty() and not @fits(next.term, next.slot) }
    }

    invariant if not verdict and reasons.is_empty() {
      history.silent.is_empty()
        and not waiting.is_empty()
        and every next in waiting { next.depth == 0 and next.topic is not :end(_) }
    }

    Question { term, slot, depth, topic } = question
    fact: Fact<Test>? = match topic {
      :fit => match @treatment(question, reasons.size, edit history, edit waiting) {
        :spelled_out => @answer(question, edit waiting, edit memo)
        :as_above => if @holds(term, slot) { :fits_as_above } else { :misses_as_above }
        :left_out => none
      }
      :exclusion => {
        waiting.push(Question { term, slot, depth: depth + 1 })
        if @holds(term, slot) { :ruled_out } else { :not_ruled_out }
      }
      :boundary => @cut_off(question, edit waiting, edit memo)
      :end(reasons_before) => {
        history.end_part(term, slot, reasons.size - reasons_before)
        none
      }
    }

    if fact is some(found) {
      prove @is_true_of(term, slot, found)
      reasons.push(Reason { depth, node: @tree.id_of(slot), fact: found })
    }
  }

  Explanation { is_match: @is_match(selector, node), reasons }
}

// Says that an explanation has the right verdict and true reasons. Those at the top are about the
// node, and they're all on the side of the verdict.
spec fn Results.is_explanation(
  self,
  selector: SelectorId,
  node: NodeId,
  why: Explanation<Test>,
) -> Bool {
  node.position < @tree.size()
    and why.is_match == @fits(selector.term, @tree.slot(node))
    and (why.is_match or not why.reasons.is_empty())
    and (every reason in why.reasons { @is_true(reason) })
    and every reason in why.reasons {
      if reason.depth == 0 {
        reason.node == node and is_in_favor(reason.fact) == why.is_match
      }
    }
}

// Says that a reason is true of the tree, for some part of one of the set's selectors.
spec fn Results.is_true(self, reason: Reason<Test>) -> Bool {
  any term in 0..@set.table.size() { @is_true_of(term, @tree.slot(reason.node), reason.fact) }
}

spec fn Results.is_true_of(self, id: Int, slot: Int, fact: Fact<Test>) -> Bool {
  opaque

  term = @set.table.terms.items.get(id) else return false
  shape = @tree.shape
  0 <= slot < shape.size() and match fact {
    :passed(test) => term is :passes(_) and @scene().passing(test).has(slot)
    :failed(test) => term is :passes(asked)
      and @set.tests()[asked] == test
      and not @scene().passing(test).has(slot)
    :relative_fits(relation, other) => term is :has(wanted, a, boundary)
      and wanted == relation
      and @reaches(slot, relation, boundary, @tree.slot(other))
      and @fits(a, @tree.slot(other))
    :no_relative_fits(relation, other) => term is :has(wanted, a, none)
      and wanted == relation
      and shape.is_related(slot, relation, @tree.slot(other))
      and not @nodes(a).has_relative(shape, slot, relation)
    :no_relative_in_reach_fits(relation, other) => term is :has(wanted, a, some(b))
      and wanted == relation
      and @reaches(slot, relation, b, @tree.slot(other))
      and not @nodes(a).has_reachable(shape, slot, relation, @nodes(b))
    :cut_off(relation, other, blocker) => term is :has(wanted, a, some(b))
      and wanted == relation
      and shape.is_related(slot, relation, @tree.slot(other))
      and @fits(a, @tree.slot(other))
      and @is_blocker(slot, relation, b, @tree.slot(other), @tree.slot(blocker))
    :no_relative(relation) => term is :has(wanted, _, _)
      and wanted == relation
      and every other in 0..shape.size() { not shape.is_related(slot, relation, other) }
    :right_rank(rank, ranks) | :wrong_rank(rank, ranks) => term is :nth(wanted, a)
      and wanted == ranks
      and @fits(a, slot)
      and rank == @nodes(a).rank(shape, slot, ranks.is_from_end)
      and ranks.wants(rank) == is_in_favor(fact)
    :counts_as(name) | :does_not_count_as(name) => term is :named(given, a)
      and @set.table.names.items.get(given) == name
      and @fits(a, slot) == is_in_favor(fact)
    :ruled_out | :fits_as_above => @fits(id, slot)
    :not_ruled_out | :misses_as_above => not @fits(id, slot)
  }
}

// Says that a node counts as a name only if it matches a part with that name, and doesn't count
// only if it misses one.
pub spec fn Results.is_true_of_name(self, reason: Reason<Test>, scene: Scene<Test>) -> Bool {
  if reason.fact is :counts_as(name) | :does_not_count_as(name) {
    any nodes: Row {
      @set.has_part(NamedPart { name, scene, nodes })
        and nodes.has(@tree.slot(reason.node)) == (reason.fact is :counts_as(_))
    }
  } else {
    true
  }
}

spec fn is_in_favor<Test>(fact: Fact<Test>) -> Bool {
  fact is :passed(_)
    | :relative_fits(_, _)
    | :not_ruled_out
    | :right_rank(_, _)
    | :counts_as(_)
    | :fits_as_above
}

spec fn Results.is_met(self, question: Question) -> Bool {
  @fits(question.term, question.slot) != (question.topic is :exclusion)
}

// Returns the term's own fact, if it has one, and pushes the questions that follow from it. The
// last that's pushed is answered first.
inline fn Results.answer(
  self,
  question: Question,
  edit waiting: List<Question>,
  edit memo: Memo<Node, Test>?,
) -> Fact<Test>? {
  claim (memo is none) == (old memo is none)
  claim if @owns(old memo) { @owns(memo) }

  spec is_met = @fits(question.term, question.slot)
  claim if result is some(fact) and @owns(old memo) {
    @is_true_of(question.term, question.slot, fact) and is_in_favor(fact) == is_met
  }

  claim (old waiting).is_prefix_of(waiting)
  claim every next in waiting[(old waiting).size..] {
    if next.depth == question.depth {
      next.slot == question.slot and @is_met(next) == is_met and next.topic is not :end(_)
    } else {
      next.depth > question.depth and result is not none
    }
  }

  claim every next in waiting[(old waiting).size..] {
    if next.topic == :boundary { result is not none and not @fits(next.term, next.slot) }
  }

  claim is_met or result is not none or waiting.size > (old waiting).size

  Question { term, slot, depth, .. } = question
  holds = @holds(term, slot)
  proof fits_by_its_parts(self, term, slot)
  match @term(term) {
    :any_node => none
    :passes(id) => {
      test = @set.table.tests.items[id]
      if holds { :passed(test) } else { :failed(test) }
    }
    :both(a, b) => {
      if @holds(a, slot) { waiting.push(Question { term: b, slot, depth }) }
      if @holds(a, slot) == holds { waiting.push(Question { term: a, slot, depth }) }
      none
    }
    :either(a, b) => {
      if not @holds(a, slot) { waiting.push(Question { term: b, slot, depth }) }
      if @holds(a, slot) == holds { waiting.push(Question { term: a, slot, depth }) }
      none
    }
    :without(a, b) => {
      if @holds(a, slot) {
        waiting.push(Question { term: b, slot, depth, topic: :exclusion })
      }

      if @holds(a, slot) == holds { waiting.push(Question { term: a, slot, depth }) }
      none
    }
    :has(relation, a, boundary) => {
      relative = @relative_to_follow(slot, Search { relation, term: a, boundary }, edit memo)
        else return :no_relative(relation)
      is_bounded_miss = not holds and boundary is not none
      if is_bounded_miss {
        waiting.push(Question { term, slot, depth, topic: :boundary })
      }

      waiting.push(Question { term: a, slot: relative, depth: depth + 1 })
      id = @tree.id_of(relative)
      if is_bounded_miss { return :no_relative_in_reach_fits(relation, id) }
      if holds { :relative_fits(relation, id) } else { :no_relative_fits(relation, id) }
    }
    :nth(ranks, a) => {
      if @holds(a, slot) == holds { waiting.push(Question { term: a, slot, depth }) }
      if not @holds(a, slot) { return none }
      rank = @rank(slot, a, ranks.is_from_end, edit memo)
      if holds { :right_rank(rank, ranks) } else { :wrong_rank(rank, ranks) }
    }
    :named(id, a) => {
      waiting.push(Question { term: a, slot, depth: depth + 1 })
      name = @set.table.names.items[id]
      if holds { :counts_as(name) } else { :does_not_count_as(name) }
    }
  }
}

// Returns a node's number among its siblings that fit a term.
inline fn Results.rank(
  self,
  slot: Size,
  term: TermId,
  is_from_end: Bool,
  edit memo: Memo<Node, Test>?,
) -> Int {
  require slot < @tree.size()
  claim (memo is none) == (old memo is none)
  claim if @owns(old memo) {
    @owns(memo) and result == @nodes(term).rank(@tree.shape, slot, is_from_end)
  }

  shape = @tree.shape
  row = @row(term)
  ahead = if is_from_end { shape.later_siblings(slot) } else { shape.earlier_siblings(slot) }
  proof passes.ranks_are_counts(@grid, row, shape, slot)
  edit known = memo else return 1 + @grid.count(row, ahead)
  1 + known.count(row, ahead)
}
