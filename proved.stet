// Rules about several calls, proved by making those calls as a user would.

import ./matching
import ./meaning { Scene }
import ./rows { Row }
import ./selectors { NodeId, Selector, SelectorSet, Tree }

// A node passes a test if the pair is in the set, so this can stand for any answers at all.
pub type Answers = Set<(Int, Int)>

// A selector finds the same nodes alone as it does in any set, whatever is added before or after.
pub fn is_same_alone(
  selector: Selector<Int>,
  earlier: SelectorSet<Int>,
  later: [Selector<Int>],
  tree: Tree<Int>,
  answers: Answers,
) -> Bool {
  claim result

  var alone = SelectorSet<Int>.new(), crowd = copy earlier
  alone_id = alone.add(selector)
  crowd_id = crowd.add(selector)
  for other in later {
    invariant crowd.has(crowd_id)
    invariant every scene: Scene<Int> { crowd.nodes(crowd_id, scene) == selector.nodes(scene) }

    _ = crowd.add(other)
  }

  spec scene = scene_of(tree, alone.tests() + crowd.tests(), answers)
  by_itself = alone.run(tree, (node, test) => answers.has((node, test)))
  among_others = crowd.run(tree, (node, test) => answers.has((node, test)))
  prove by_itself.is_of(scene) and among_others.is_of(scene)
  (ours, theirs) = (by_itself.matches(alone_id), among_others.matches(crowd_id))
  prove every node: NodeId { ours.has(node) == theirs.has(node) }

  proof same_nodes(ours, theirs)
  ours == theirs
}

proof fn same_nodes(a: [NodeId], b: [NodeId]) {
  require every i in 1..a.size { a[i - 1].position < a[i].position }
  require every i in 1..b.size { b[i - 1].position < b[i].position }
  require (every node in a { b.has(node) }), (every node in b { a.has(node) })
  claim a == b

  same_members_sorted(a, b, (x, y) => x.position < y.position)
}

spec fn scene_of(tree: Tree<Int>, tests: [Int], answers: Answers) -> Scene<Int> {
  opaque

  claim identical(result.shape, tree.shape)
  claim every test in tests {
    every slot, node in tree.nodes { result.passing(test).has(slot) == answers.has((node, test)) }
  }

  rows = tests.map(test => Row { bits: tree.nodes.map(node => answers.has((node, test))) })
  Scene { shape: tree.shape, tests, rows }
}

// A run only calls the user's function through `ask`, and once each time. So what `run` claims of
// `ask`, that no question comes twice, is true of that function too.
pub fn run_with_answers(set: SelectorSet<Int>, tree: Tree<Int>, answers: Answers) {
  claim if succeeds { users_function.calls.size == matching.ask.calls.size }

  _ = set.run(tree, (node, test) => users_function(node, test, answers))
}

fn users_function(node: Int, test: Int, answers: Answers) -> Bool { answers.has((node, test)) }
