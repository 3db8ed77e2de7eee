// Why what's said of a name is true of the part that has it.

part of matching

proof fn names_are_true<Node, Test: Key + Copy + Owned>(
  results: Results<Node, Test>,
  why: Explanation<Test>,
  scene: Scene<Test>,
) {
  require every reason in why.reasons { results.is_true(reason) }
  claim if results.is_of(scene) {
    every reason in why.reasons { results.is_true_of_name(reason, scene) }
  } by {
    prove every reason in why.reasons { results.is_true_of_name(reason, scene) } by {
      prove every id in 0..results.set.table.size() {
        if results.is_true_of(id, results.tree.slot(reason.node), reason.fact) {
          results.is_true_of_name(reason, scene)
        }
      } by {
        name_is_true(results, reason, scene, id)
      }
    }
  }
}

proof fn name_is_true<Node, Test: Key + Copy + Owned>(
  results: Results<Node, Test>,
  reason: Reason<Test>,
  scene: Scene<Test>,
  id: Size,
) {
  require results.is_of(scene), results.is_true_of(id, results.tree.slot(reason.node), reason.fact)
  claim results.is_true_of_name(reason, scene)

  table = results.set.table
  if reason.fact is :counts_as(name) | :does_not_count_as(name)
      and table.terms.items[id] is :named(_, a) {
    nodes = table.row(scene, a)
    prove results.set.has_part(NamedPart { name, scene, nodes })
    prove nodes.has(results.tree.slot(reason.node)) == (reason.fact is :counts_as(_))
  }
}
