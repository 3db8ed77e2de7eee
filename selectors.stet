// Matches many selectors against your own tree together. Index the tree with `nested_tree` or
// `Tree.of`, add each `Selector` to a `SelectorSet`, run that, and ask its `Results`.

pub module

import ./counting
import ./explanation
import ./matching
import ./meaning
import ./rows
import ./selector
import ./shape
import ./tree

pub type Tree<Node> = tree.Tree<Node>
pub type NodeId = tree.NodeId
pub type NodeLimit = tree.NodeLimit
pub type TooManyNodes = tree.TooManyNodes
pub type Relation = shape.Relation
pub type Rank = counting.Rank
pub type Selector<Test: Key + Copy + Owned> = selector.Selector<Test>
pub type SelectorSet<Test: Key + Copy + Owned> = matching.SelectorSet<Test>
pub type SelectorId = matching.SelectorId
pub type Results<Node, Test: Key + Copy + Owned> = matching.Results<Node, Test>
pub type Link = matching.Link
pub type Explanation<Test> = explanation.Explanation<Test>
pub type Reason<Test> = explanation.Reason<Test>
pub type Fact<Test> = explanation.Fact<Test>
pub type Ranks = counting.Ranks

// Indexes a tree in which each node holds a list of its children. No node is copied.
pub fn nested_tree<Node>(root: Node, children: fn(Node) -> [Node]) -> Tree<read Node> {
  claim tree.is_index_of(result, root, children)

  tree.nested(root, children)
}

// These are only here because the claims speak of them. You need them only for claims of your own.
pub type NamedPart<Test> = meaning.NamedPart<Test>
pub type Row = rows.Row
pub type Span = shape.Span
pub type Shape = shape.Shape
pub type Scene<Test> = meaning.Scene<Test>
