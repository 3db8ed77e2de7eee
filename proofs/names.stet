// Why what's said of a name is true of the part that has it, and why a chain needn't look at names.

part of matching

proof fn names_are_true<Node, Test: Key + Copy + Owned>(
  results: Results<Node, Test>,
  why: Explanation<Test>,
  scene: Scene<Test>,
) {
  require every reason in why.reasons { results.is_true(reason) }
  claim if results.is_of(scene) {
    every reason in why.reasons { results.is_true_of_name(reason, scene) }
  } by {
    prove every reason in why.reasons { results.is_true_of_name(reason, scene) } by {
      prove every id in 0..results.set.table.size() {
        if results.is_true_of(id, results.tree.slot(reason.node), reason.fact) {
          results.is_true_of_name(reason, scene)
        }
      } by {
        name_is_true(results, reason, scene, id)
      }
    }
  }
}

proof fn name_is_true<Node, Test: Key + Copy + Owned>(
  results: Results<Node, Test>,
  reason: Reason<Test>,
  scene: Scene<Test>,
  id: Size,
) {
  require results.is_of(scene), results.is_true_of(id, results.tree.slot(reason.node), reason.fact)
  claim results.is_true_of_name(reason, scene)

  table = results.set.table
  if reason.fact is :counts_as(name) | :does_not_count_as(name)
      and table.terms.items[id] is :named(_, a) {
    nodes = table.row(scene, a)
    prove results.set.has_part(NamedPart { name, scene, nodes })
  }
}

proof fn bare_has_same_witnesses<Node, Test: Key + Copy + Owned>(
  results: Results<Node, Test>,
  selector: SelectorId,
) {
  claim results.nodes(results.set.bare(selector).term) == results.nodes(selector.term) by {
    bare_has_same_nodes(results, selector.term)
  }

  claim every node: NodeId {
    every answer: List<Link>? {
      if results.are_witnesses(results.set.bare(selector), node, answer) {
        results.are_witnesses(selector, node, answer)
      }
    }
  } by {
    if answer is some(links) { bare_is_shown_alike(results, links, selector.term) }
  }
}

proof fn bare_has_same_nodes<Node, Test: Key + Copy + Owned>(
  results: Results<Node, Test>,
  id: Size,
) {
  spec table = results.set.table
  claim results.nodes(bare_id(table.bare_ids, id)) == results.nodes(id)

  if id < table.size() {
    bare_means_the_same(table.meaning(results.scene()), table.bare_ids, table.terms.items, id)
  }
}

proof fn bare_is_shown_alike<Node, Test: Key + Copy + Owned>(
  results: Results<Node, Test>,
  links: [Link],
  id: Size,
) {
  spec table = results.set.table

  decreases id

  claim every slot: Int {
    if results.is_shown(links, bare_id(table.bare_ids, id), slot) {
      results.is_shown(links, id, slot)
    }
  }

  bare_has_same_nodes(results, id)
  if table.terms.items.get(id) is some(term) {
    if term is :both(a, b) | :either(a, b) {
      bare_is_shown_alike(results, links, a)
      bare_is_shown_alike(results, links, b)
    }

    if term is :without(a, _) | :has(_, a, _) | :nth(_, a) | :named(_, a) {
      bare_is_shown_alike(results, links, a)
    }

    if term is :has(_, _, some(boundary)) { bare_has_same_nodes(results, boundary) }
  }
}

// The two calls go through the same loop from the same start.
internal proof fn one_bare_form_has_one_chain<Node, Test: Key + Copy + Owned>(
  results: Results<Node, Test>,
  one: SelectorId,
  other: SelectorId,
  node: NodeId,
) {
  require results.differ_only_in_names(one, other)
  claim if results.witnesses(one, node) returns ours
      and results.witnesses(other, node) returns theirs {
    identical(ours, theirs)
  }

  bare = results.set.bare(one)
  bare_has_same_nodes(results, one.term)
  bare_has_same_nodes(results, other.term)
  prove if results.witnesses(one, node) returns some(_) {
    Results.chain<Node, Test>.given(results, bare, node, none).passes() >= 0
  }
}
