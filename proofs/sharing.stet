// Why a memo changes no answer: a search has only one right result, so a question that has a memo
// goes through the same steps as one that hasn't.

part of matching

// Returns the slot of the one relative that's closest, or -1 if there's none.
spec fn Results.the_closest(self, slot: Int, search: Search) -> Int {
  opaque

  range_list(0, @tree.size())
      .find_where(s => Size.of(s) is some(choice) and @is_closest(slot, search, choice))
    else -1
}

proof fn one_is_closest<Node, Test: Key + Copy + Owned>(
  results: Results<Node, Test>,
  slot: Size,
  search: Search,
  choice: Size?,
) {
  require results.is_closest(slot, search, choice)
  claim (choice else -1) == results.the_closest(slot, search)

  positions_and_slots_agree(results.tree.shape)
  prove every other: Size { results.is_closest(slot, search, other) == (choice == other) }

  prove if choice is some(best) { range_list(0, results.tree.size())[best] == best }
}

// If a shortlist has a match for each candidate, the best on it is the closest of them all.
proof fn best_of_shortlist<Node, Test: Key + Copy + Owned>(
  results: Results<Node, Test>,
  slot: Size,
  search: Search,
  shortlist: [Span],
  choice: Size?,
) {
  spec size = results.tree.size()

  require results.is_best(
    search.relation,
    search.term,
    choice,
    other => covers(shortlist, other) and results.allows(search, other),
  )
  require every s in 0..size {
    if covers(shortlist, s) { results.reaches(slot, search.relation, search.boundary, s) }
  }

  require every s in 0..size {
    if results.is_candidate(slot, search, s) {
      any rival in 0..size {
        covers(shortlist, rival) and not results.is_closer(search.relation, search.term, s, rival)
      }
    }
  }

  claim results.is_closest(slot, search, choice)
}

proof fn chains_keep_step<Node, Test: Key + Copy + Owned>(
  results: Results<Node, Test>,
  selector: SelectorId,
  node: NodeId,
  memo: Memo<Node, Test>?,
  n: Int,
) {
  require n >= 0, results.owns(memo)
  require Results.chain<Node, Test>.given(results, selector, node, memo).reaches(n)
  require Results.chain<Node, Test>.given(results, selector, node, none).reaches(n)
  decreases n
  claim Results.chain<Node, Test>.given(results, selector, node, none).after(n).memo is none
  claim results.owns(Results.chain<Node, Test>.given(results, selector, node, memo).after(n).memo)
  claim identical(
    Results.chain<Node, Test>.given(results, selector, node, memo).after(n).links,
    Results.chain<Node, Test>.given(results, selector, node, none).after(n).links,
  )
  claim identical(
    Results.chain<Node, Test>.given(results, selector, node, memo).after(n).seen,
    Results.chain<Node, Test>.given(results, selector, node, none).after(n).seen,
  )
  claim identical(
    Results.chain<Node, Test>.given(results, selector, node, memo).after(n).waiting,
    Results.chain<Node, Test>.given(results, selector, node, none).after(n).waiting,
  )

  if n > 0 { chains_keep_step(results, selector, node, memo, n - 1) }
}

proof fn explanations_keep_step<Node, Test: Key + Copy + Owned>(
  results: Results<Node, Test>,
  selector: SelectorId,
  node: NodeId,
  memo: Memo<Node, Test>?,
  n: Int,
) {
  require n >= 0, results.owns(memo)
  require Results.explanation<Node, Test>.given(results, selector, node, memo).reaches(n)
  require Results.explanation<Node, Test>.given(results, selector, node, none).reaches(n)
  decreases n
  claim Results.explanation<Node, Test>.given(results, selector, node, none).after(n).memo is none
  claim results.owns(
    Results.explanation<Node, Test>.given(results, selector, node, memo).after(n).memo
  )
  claim identical(
    Results.explanation<Node, Test>.given(results, selector, node, memo).after(n).reasons,
    Results.explanation<Node, Test>.given(results, selector, node, none).after(n).reasons,
  )
  claim identical(
    Results.explanation<Node, Test>.given(results, selector, node, memo).after(n).history,
    Results.explanation<Node, Test>.given(results, selector, node, none).after(n).history,
  )
  claim identical(
    Results.explanation<Node, Test>.given(results, selector, node, memo).after(n).waiting,
    Results.explanation<Node, Test>.given(results, selector, node, none).after(n).waiting,
  )

  if n > 0 { explanations_keep_step(results, selector, node, memo, n - 1) }
}
