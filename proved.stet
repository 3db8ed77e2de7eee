// Rules about several calls, proved by making those calls as a user would.

import ./matching
import ./meaning { NamedPart, Scene }
import ./rows { Row, with_reachable, with_relative }
import ./selectors {
  Explanation, NodeId, NodeLimit, Relation, Results, Selector, SelectorId, SelectorSet, Tree,
}
import ./shape { positions_and_slots_agree }

// A node passes a test if the pair is in the set, so this can stand for any answers at all.
pub type Answers = Set<(Int, Int)>

// This follows one kind of selector all the way from the user's answers to the list of matches, so
// it also shows that the claims in between fit together, and that their conditions can be met.
pub fn find_with_relative(
  own: Int,
  relation: Relation,
  theirs: Int,
  earlier: SelectorSet<Int>,
  tree: Tree<Int>,
  answers: Answers,
) -> List<NodeId> {
  claim every node: NodeId {
    result.has(node)
      == (passes(tree, answers, tree.slot(node), own) and any other in 0..tree.size() {
        tree.shape.is_related(tree.slot(node), relation, other)
          and passes(tree, answers, other, theirs)
      })
  }

  var set = copy earlier
  id = set.add(Selector<Int>.of(own).having(relation, Selector.of(theirs)))
  spec scene = scene_of(tree, set.tests() + [own, theirs], answers)
  results = set.run(tree, (node, test) => answers.has((node, test)))
  prove results.is_of(scene)
  prove every slot in 0..tree.size() {
    scene.passing(own).has(slot) == passes(tree, answers, slot, own)
      and scene.passing(theirs).has(slot) == passes(tree, answers, slot, theirs)
  }

  prove set.nodes(id, scene)
    == scene.passing(own).intersection(with_relative(tree.shape, relation, scene.passing(theirs)))
  prove every node: NodeId {
    slot = tree.slot(node)
    results.is_described(id, node, scene)
      == (passes(tree, answers, slot, own)
        and scene.passing(theirs).has_relative(tree.shape, slot, relation))
  } by {
    positions_and_slots_agree(tree.shape)
  }

  results.matches(id)
}

// This does the same for a demand with a boundary, which finds every fitting relative within reach
// and none beyond.
pub fn find_within_reach(
  own: Int,
  relation: Relation,
  theirs: Int,
  boundary: Int,
  earlier: SelectorSet<Int>,
  tree: Tree<Int>,
  answers: Answers,
) -> List<NodeId> {
  claim every node: NodeId {
    result.has(node)
      == (passes(tree, answers, tree.slot(node), own) and any other in 0..tree.size() {
        tree.shape.is_related(tree.slot(node), relation, other)
          and passes(tree, answers, other, theirs)
          and every middle in 0..tree.size() {
            if tree.shape.is_between(tree.slot(node), relation, other, middle) {
              not passes(tree, answers, middle, boundary)
            }
          }
      })
  }

  var set = copy earlier
  id = set.add(
    Selector<Int>.of(own).having(relation, Selector.of(theirs), Selector<Int>.of(boundary))
  )
  spec scene = scene_of(tree, set.tests() + [own, theirs, boundary], answers)
  results = set.run(tree, (node, test) => answers.has((node, test)))
  prove results.is_of(scene)
  prove every slot in 0..tree.size() {
    scene.passing(own).has(slot) == passes(tree, answers, slot, own)
      and scene.passing(theirs).has(slot) == passes(tree, answers, slot, theirs)
      and scene.passing(boundary).has(slot) == passes(tree, answers, slot, boundary)
  }

  prove set.nodes(id, scene) == scene.passing(own).intersection(
    with_reachable(tree.shape, relation, scene.passing(theirs), scene.passing(boundary))
  )
  prove every node: NodeId {
    slot = tree.slot(node)
    results.is_described(id, node, scene)
      == (passes(tree, answers, slot, own)
        and scene.passing(theirs)
          .has_reachable(tree.shape, slot, relation, scene.passing(boundary)))
  } by {
    positions_and_slots_agree(tree.shape)
  }

  results.matches(id)
}

// This follows two names from the tests that they're given to, all the way to an explanation.
pub fn explain_with_names(
  own: Int,
  relation: Relation,
  theirs: Int,
  their_name: Text,
  boundary: Int,
  boundary_name: Text,
  prefers_further_passes: Bool,
  tree: Tree<Int>,
  answers: Answers,
  node: NodeId,
) -> Explanation<Int> {
  claim every reason in result.reasons {
    if reason.fact is :counts_as(name) | :does_not_count_as(name) {
      slot = tree.slot(reason.node)
      counts = reason.fact is :counts_as(_)
      (name == their_name and passes(tree, answers, slot, theirs) == counts)
        or (name == boundary_name and passes(tree, answers, slot, boundary) == counts)
    }
  }

  var set = SelectorSet<Int>.new(prefers_further_passes)
  wanted = Selector<Int>.of(theirs).named(their_name)
  id = set.add(
    Selector<Int>.of(own).having(relation, wanted, Selector<Int>.of(boundary).named(boundary_name))
  )
  spec scene = scene_of(tree, set.tests() + [theirs, boundary], answers)
  prove every part: NamedPart<Int> {
    if set.has_part(part) {
      (part.name == their_name and part.nodes == part.scene.passing(theirs))
        or (part.name == boundary_name and part.nodes == part.scene.passing(boundary))
    }
  }

  results = set.run(tree, (each, test) => answers.has((each, test)))
  prove results.is_of(scene)
  prove every slot in 0..tree.size() {
    scene.passing(theirs).has(slot) == passes(tree, answers, slot, theirs)
      and scene.passing(boundary).has(slot) == passes(tree, answers, slot, boundary)
  }

  results.explain(id, node)
}

pub proof fn names_change_no_witness(
  results: Results<Int, Int>,
  one: SelectorId,
  other: SelectorId,
  node: NodeId,
) {
  require results.differ_only_in_names(one, other)
  claim if results.witnesses(one, node) returns ours
      and results.witnesses(other, node) returns theirs {
    identical(ours, theirs)
  }

  matching.one_bare_form_has_one_chain(results, one, other, node)
}

spec fn passes(tree: Tree<Int>, answers: Answers, slot: Int, test: Int) -> Bool {
  tree.nodes.get(slot) is some(node) and answers.has((node, test))
}

// A selector finds the same nodes alone, in either kind of set, as it does in any other set,
// whatever is added before or after.
pub fn is_same_alone(
  selector: Selector<Int>,
  prefers_further_passes: Bool,
  earlier: SelectorSet<Int>,
  later: [Selector<Int>],
  tree: Tree<Int>,
  answers: Answers,
) -> Bool {
  claim result

  var alone = SelectorSet<Int>.new(prefers_further_passes), crowd = copy earlier
  alone_id = alone.add(selector)
  crowd_id = crowd.add(selector)
  for other in later {
    invariant crowd.has(crowd_id)
    invariant every scene: Scene<Int> { crowd.nodes(crowd_id, scene) == selector.nodes(scene) }

    _ = crowd.add(other)
  }

  spec scene = scene_of(tree, alone.tests() + crowd.tests(), answers)
  by_itself = alone.run(tree, (node, test) => answers.has((node, test)))
  among_others = crowd.run(tree, (node, test) => answers.has((node, test)))
  prove by_itself.is_of(scene) and among_others.is_of(scene)
  (ours, theirs) = (by_itself.matches(alone_id), among_others.matches(crowd_id))
  prove every node: NodeId { ours.has(node) == theirs.has(node) }

  proof same_nodes(ours, theirs)
  ours == theirs
}

proof fn same_nodes(a: [NodeId], b: [NodeId]) {
  require every i in 1..a.size { a[i - 1].position < a[i].position }
  require every i in 1..b.size { b[i - 1].position < b[i].position }
  require (every node in a { b.has(node) }), (every node in b { a.has(node) })
  claim a == b

  same_members_sorted(a, b, (x, y) => x.position < y.position)
}

spec fn scene_of(tree: Tree<Int>, tests: [Int], answers: Answers) -> Scene<Int> {
  opaque

  claim identical(result.shape, tree.shape)
  claim every test in tests {
    every slot, node in tree.nodes { result.passing(test).has(slot) == answers.has((node, test)) }
  }

  rows = tests.map(test => Row { bits: tree.nodes.map(node => answers.has((node, test))) })
  Scene { shape: tree.shape, tests, rows }
}

// A run only calls the user's function through `ask`, and once each time. So what `run` claims of
// `ask`, that no question comes twice, is true of that function too.
pub fn run_with_answers(set: SelectorSet<Int>, tree: Tree<Int>, answers: Map<(Int, Int), Bool>) {
  claim if succeeds { users_function.calls.size == matching.ask.calls.size }
  claim if fails { users_function.calls.size == matching.ask.calls.size }

  _ = set.run(tree, (node, test) => users_function(node, test, answers))
}

pub data NoAnswer {}

// It can fail, so that `run` is also proved for a function that does.
fn users_function(node: Int, test: Int, answers: Map<(Int, Int), Bool>) -> Bool {
  answers.get((node, test)) else fail NoAnswer {}
}

// Whatever the links are, children are asked for at most as many times as the limit. If the user's
// function fails, it isn't asked again, and the caller gets its failure.
pub fn index_links(links: Map<Int, List<Int>>, limit: NodeLimit) {
  claim linked_from.calls.size <= limit
  claim before linked_from(_, _) { not linked_from failed }
  claim (linked_from failed) == (fails MissingNode)

  _ = Tree<Int>.of_at_most(0, limit, node => linked_from(links, node))
}

pub data MissingNode { node: Int }

fn linked_from(links: Map<Int, List<Int>>, node: Int) -> List<Int> {
  links.get(node) else fail MissingNode { node }
}
