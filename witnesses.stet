// The relatives that made a node match. They're read back from a run's bits, so no node test is
// asked again.

part of matching

// Says that `to` is such a relative of `from`, as in "the ancestor of this row is that table".
pub data Link { from: NodeId, relation: Relation, to: NodeId }

// Returns the links that a match rests on, or none if the node isn't a match. Each link starts at
// the node, or at the end of an earlier link. Where several relatives within reach would do, it
// takes the nearest, or of children and descendants the first. What a selector rules out has no
// witness, and nor has a boundary.
pub fn Results.witnesses(self, selector: SelectorId, node: NodeId) -> List<Link>? {
  claim (result is not none) == @is_match(selector, node)
  claim @are_witnesses(selector, node, result)

  if not @is_match(selector, node) { return none }
  var memo: Memo<Node, Test>? = none
  proof bare_has_same_witnesses(self, selector)
  @chain(@set.bare(selector), node, edit memo)
}

// Returns what `witnesses` does for each node, in the list's order. The nodes share their searches,
// so the time grows with the tree plus the answers.
pub fn Results.witnesses_of_each(self, selector: SelectorId, nodes: [NodeId]) -> List<List<Link>?> {
  claim result.size == nodes.size
  claim every i, node in nodes { @are_witnesses(selector, node, result[i]) }
  claim every i, node in nodes {
    if @witnesses(selector, node) returns alone { identical(result[i], alone) }
  }

  bare = @set.bare(selector)
  proof bare_has_same_witnesses(self, selector)
  var memo = @memo_for(nodes), chains = List<List<Link>?>()
  for done, node in nodes {
    invariant @owns(memo) and chains.size == done
    invariant every i, chain in chains { @are_witnesses(selector, nodes[i], chain) }
    invariant every i, chain in chains {
      if @witnesses(selector, nodes[i]) returns alone { identical(chain, alone) }
    }

    spec before = memo
    chains.push(if @is_match(selector, node) { @chain(bare, node, edit memo) } else { none })
    prove if @witnesses(selector, node) returns alone { identical(chains[done], alone) } by {
      if chains[done] is not none {
        chains_keep_step(
          self,
          bare,
          node,
          before,
          min(
            Results.chain<Node, Test>.given(self, bare, node, before).passes(),
            Results.chain<Node, Test>.given(self, bare, node, none).passes(),
          ),
        )
      }
    }
  }

  chains
}

// Takes a node that matches. This and `relative_to_follow` are inline so that `witnesses` pays
// nothing for the memo that it lacks.
inline fn Results.chain(
  self,
  selector: SelectorId,
  node: NodeId,
  edit memo: Memo<Node, Test>?,
) -> List<Link> {
  proved require @owns(memo), node.position < @tree.size(), @fits(selector.term, @tree.slot(node))
  claim @owns(memo) and @are_witnesses(selector, node, result)

  var links = Set<Link>(), seen = Set<(TermId, Size)>()
  var waiting: List<(TermId, Size)> = [(selector.term, @tree.slot_of(node))]
  spec start = waiting[0]
  while waiting.pop() is some((term, slot)) {
    invariant @owns(memo)
    invariant every link in links.keys() { @tree.is_related(link.from, link.relation, link.to) }
    invariant every link in links.keys() { @serves_a_demand(link) }
    invariant is_connected(links.keys(), node)
    invariant every (_, at) in waiting {
      at < @tree.size() and is_reached(links.keys(), node, @tree.id_of(at))
    }

    invariant seen.has(start) or waiting.has(start)
    invariant every (t, s) in waiting { @fits(t, s) }
    invariant every (t, s) in seen {
      @rests_on(links.keys(), t, s, part => seen.has(part) or waiting.has(part))
    }

    if not seen.add((term, slot)) { continue }
    proof fits_by_its_parts(self, term, slot)
    match @term(term) {
      :any_node | :passes(_) => {}
      :both(a, b) => waiting.extend([(b, slot), (a, slot)])
      :either(a, b) => waiting.push((if @holds(a, slot) { a } else { b }, slot))
      :without(a, _) | :nth(_, a) | :named(_, a) => waiting.push((a, slot))
      :has(relation, a, boundary) => {
        relative = @relative_to_follow(slot, Search { relation, term: a, boundary }, edit memo)
          else panic("the passes found such a relative")
        link = Link { from: @tree.id_of(slot), relation, to: @tree.id_of(relative) }
        prove @fits(a, relative) and @reaches(slot, relation, boundary, relative)
        prove @serves_a_demand(link)
        links.add(link)
        waiting.push((a, relative))
      }
    }
  }

  proof all_are_shown(self, links.keys(), seen, start.0, start.1)
  links.keys()
}

// Says that there's a chain just if the node matches, and that it's real and shows the match.
spec fn Results.are_witnesses(
  self,
  selector: SelectorId,
  node: NodeId,
  answer: List<Link>?,
) -> Bool {
  node.position < @tree.size()
    and (answer is not none) == @fits(selector.term, @tree.slot(node))
    and if answer is some(chain) {
      (every link in chain { @tree.is_related(link.from, link.relation, link.to) })
        and (every link in chain { @serves_a_demand(link) })
        and is_connected(chain, node)
        and @is_shown(chain, selector.term, @tree.slot(node))
    }
}

// Says that a link meets some demand of one of the set's selectors, without crossing its boundary.
spec fn Results.serves_a_demand(self, link: Link) -> Bool {
  opaque

  any term in @set.table.terms.items {
    term is :has(relation, a, boundary)
      and relation == link.relation
      and @reaches(@tree.slot(link.from), relation, boundary, @tree.slot(link.to))
      and @fits(a, @tree.slot(link.to))
  }
}

// Each link starts at the node, or at the end of an earlier link.
spec fn is_connected(links: [Link], node: NodeId) -> Bool {
  every at, link in links { is_reached(links[..at], node, link.from) }
}

spec fn is_reached(links: [Link], start: NodeId, node: NodeId) -> Bool {
  node == start or any link in links { link.to == node }
}

// Says that a term holds for a node, and would if these were the only links that it could follow.
// No demand may follow one across its boundary.
spec fn Results.is_shown(self, links: [Link], id: Int, slot: Int) -> Bool {
  decreases id

  term = @set.table.terms.items.get(id) else return false
  @fits(id, slot) and match term {
    :any_node | :passes(_) => true
    :both(a, b) => @is_shown(links, a, slot) and @is_shown(links, b, slot)
    :either(a, b) => @is_shown(links, a, slot) or @is_shown(links, b, slot)
    :without(a, _) | :nth(_, a) | :named(_, a) => @is_shown(links, a, slot)
    :has(relation, a, boundary) => any link in links {
      @tree.slot(link.from) == slot
        and link.relation == relation
        and @reaches(slot, relation, boundary, @tree.slot(link.to))
        and @is_shown(links, a, @tree.slot(link.to))
    }
  }
}
