// Why a selector chose a node or passed it over, as data and as text.

import ./counting { Rank, Ranks }
import ./shape { Relation }
import ./tree { NodeId }

// The reasons are an outline: the deeper ones that follow a reason are the grounds for it. For a
// node that was passed over, those at depth 0 are what stood in its way.
pub data Explanation<Test> { is_match: Bool, reasons: List<Reason<Test>> }

pub data Reason<Test> { depth: Size, node: NodeId, fact: Fact<Test> }

pub type Fact<Test> =
  | passed(Test)
  | failed(Test)
  // This relative fits, and the grounds say why.
  | relative_fits(Relation, NodeId)
  // It has such relatives, but none fits. The grounds say why the one that came closest doesn't.
  | no_relative_fits(Relation, NodeId)
  // It's the same for a demand with a boundary, among the relatives within reach.
  | no_relative_in_reach_fits(Relation, NodeId)
  // The first node is such a relative and fits, but the second lies between them and matches the
  // boundary. The grounds say why it matches.
  | cut_off(Relation, NodeId, NodeId)
  | no_relative(Relation)
  // Whether it matches what an `except` or a `lacking` rules out. The grounds say why.
  | ruled_out
  | not_ruled_out
  // Its number among the siblings that are counted, and the numbers that are wanted.
  | right_rank(Rank, Ranks)
  | wrong_rank(Rank, Ranks)
  // Whether it matches a part that was given this name. The grounds, if there are any, say why.
  | counts_as(Text)
  | does_not_count_as(Text)
  // This part of the selector has been explained for this node already.
  | fits_as_above
  | misses_as_above

// Writes a line for each reason, with its grounds indented below it. `name` says what to call a
// node.
pub fn Explanation.outline<Test: Shown>(self, name: fn(NodeId) -> Text) -> Text {
  @reasons
    .map(reason => {
      "{"  ".repeat(reason.depth)}{name(reason.node)} {reason.fact.words(name)}"
    })
    .join("\n")
}

fn Fact.words<Test: Shown>(self, name: fn(NodeId) -> Text) -> Text {
  match self {
    :passed(test) => "passes the test {test}"
    :failed(test) => "fails the test {test}"
    :relative_fits(relation, relative) => "has the {noun(relation)} {name(relative)}, which fits"
    :no_relative_fits(relation, closest) => match relation {
      :parent | :previous_sibling | :next_sibling =>
        "has the {noun(relation)} {name(closest)}, which doesn't fit"
      else => "has no {noun(relation)} that fits, and {name(closest)} comes closest"
    }
    :no_relative_in_reach_fits(relation, closest) =>
      "has no {noun(relation)} within reach that fits, and {name(closest)} comes closest"
    :cut_off(relation, relative, blocker) =>
      "is cut off from the {noun(relation)} {name(relative)} by {name(blocker)}"
    :no_relative(relation) => "has no {noun(relation)}"
    :ruled_out => "is ruled out"
    :not_ruled_out => "isn't ruled out"
    :right_rank(rank, ranks) => "{rank_words(rank, ranks)}, which is wanted"
    :wrong_rank(rank, ranks) => "{rank_words(rank, ranks)}, and not {wanted_words(ranks)}"
    :counts_as(given) => "counts as {given}"
    :does_not_count_as(given) => "doesn't count as {given}"
    :fits_as_above => "fits, as above"
    :misses_as_above => "doesn't fit, as above"
  }
}

fn noun(relation: Relation) -> Text { relation.name.replace("_", " ") }

fn rank_words(rank: Rank, ranks: Ranks) -> Text {
  "is number {rank}{if ranks.is_from_end { " from the end" } else { "" }} among siblings like it"
}

fn wanted_words(ranks: Ranks) -> Text {
  if ranks.step == 0 { return "number {ranks.first}" }
  "one of {ranks.first}, {i128(ranks.first) + ranks.step} and so on"
}
