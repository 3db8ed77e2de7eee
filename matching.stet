// Selectors that are matched together, and what they found in a tree.

part blocking
part closeness
part conditions
part explaining
part repeats
part search
part sharing
part witnesses
part proofs/blocking, proofs/closeness
part proofs/matching, proofs/names
part proofs/sharing

import bitset { BitSet }

import ./bare { are_bare_ids, bare_id, bare_means_the_same }
import ./explanation { Explanation, Fact, Reason }
import ./grid { Block, Grid, blocks_of, end_slot, is_in_blocks, slot_for, slot_in }
import ./meaning { NamedPart, Scene }
import ./passes
import ./plan { Plan, StepId, always, nowhere }
import ./planner { Planner }
import ./rows { Row, ancestors_are_in_line, one_is_in_reach }
import ./selector { Selector }
import ./shape {
  Relation, Shape, Span, Split, climbs_miss_nothing, covers, landmark_is_nearer,
  positions_and_slots_agree,
}
import ./terms { Term, TermId, Terms, TestId }
import ./tree { NodeId, Tree }
import ./work { Account, SplitCost, Work, attempt_work, little_work, span_work, split_work }
import ./world { World }

// Names a selector in the set that it was added to. Use it only with that set's results.
pub type SelectorId { term: TermId }

SelectorId is Equal

// Selectors with their common parts merged. Build one once, and run it on any number of trees.
pub type SelectorSet<Test: Key + Copy + Owned> {
  table: Terms<Test>,
  planner: Planner,
  // How many conditions each term has, by TermId. An explanation counts those that a relative
  // meets, to find the one that comes closest.
  condition_counts: List<Count> = [],
  // The part of each term that decides how close a miss comes, by TermId. See `core_of`.
  cores: List<TermId> = [],
}
  // Each term has a step, which selects the same nodes in any tree.
  claim @planner.steps.size == @table.size() and @planner.is_right(@table.terms.items)
  claim @condition_counts.size == @table.size()
    and are_counts(@table.terms.items, @condition_counts)
  claim @cores.size == @table.size() and are_cores(@table.terms.items, @condition_counts, @cores)

// What a set found in a tree. It borrows them both.
pub type Results<Node, Test: Key + Copy + Owned> {
  set: read SelectorSet<Test>,
  tree: read Tree<Node>,
  grid: Grid,
}
  claim @tree.size() <= @grid.width()
  claim every slot in 0..@tree.size() { @grid.bit(always, slot) and not @grid.bit(nowhere, slot) }
  // Each term's row has exactly the nodes that the term describes.
  claim every scene: Scene<Test> {
    if has_answers(@set, @tree.shape, @grid, scene) { has_right_rows(@set, @grid, scene) }
  }

// Returns the nodes that the selector with this id describes.
pub spec fn SelectorSet.nodes(self, selector: SelectorId, scene: Scene<Test>) -> Row {
  @table.row(scene, selector.term)
}

// Says whether an id could have come from this set.
pub spec fn SelectorSet.has(self, selector: SelectorId) -> Bool { selector.term < @table.size() }
pub spec fn SelectorSet.tests(self) -> [Test] { @table.tests.items }

// Says that one of the set's selectors has such a named part.
pub spec fn SelectorSet.has_part(self, part: NamedPart<Test>) -> Bool { @table.has_part(part) }

// Says that these are a set's results for a tree, whose tests were answered as they are in a scene.
pub spec fn Results.is_of(self, scene: Scene<Test>) -> Bool {
  has_answers(@set, @tree.shape, @grid, scene)
}

// Says that two of the set's selectors are the same but for their names, at any depth.
pub spec fn Results.differ_only_in_names(self, one: SelectorId, other: SelectorId) -> Bool {
  @set.bare(one) == @set.bare(other)
}

// Says whether a selector describes a node.
pub spec fn Results.is_described(
  self,
  selector: SelectorId,
  node: NodeId,
  scene: Scene<Test>,
) -> Bool {
  node.position < @tree.size() and @set.nodes(selector, scene).has(@tree.slot(node))
}

// An ordinary set rewrites a selector that looks down at nodes that look back up, to fit it into
// two passes, which can take many steps. One that prefers further passes never does, and has the
// same answers.
pub fn SelectorSet.new(prefers_further_passes: Bool = false) -> SelectorSet<Test> {
  SelectorSet { table: Terms(), planner: Planner(may_rewrite: not prefers_further_passes) }
}

// Adds a selector. One that was built in the same way as an earlier one gets the same id.
pub fn SelectorSet.add(edit self, selector: Selector<Test>) -> SelectorId {
  claim @has(result) and every scene: Scene<Test> { @nodes(result, scene) == selector.nodes(scene) }

  // The selectors that were there already mean what they did.
  claim every earlier: SelectorId {
    if (old self).has(earlier) {
      @has(earlier)
        and every scene: Scene<Test> { @nodes(earlier, scene) == (old self).nodes(earlier, scene) }
    }
  }

  // No name moves to another part.
  claim every part: NamedPart<Test> {
    if @has_part(part) { (old self).has_part(part) or selector.has_part(part) }
  }

  term = @table.merge(selector.table, selector.top)
  @planner.catch_up(@table.terms.items, @table.bare_ids)
  for id in @condition_counts.size..@table.terms.items.size {
    invariant @condition_counts.size == id and are_counts(@table.terms.items, @condition_counts)
    invariant @cores.size == id and are_cores(@table.terms.items, @condition_counts, @cores)

    added = @table.terms.items[id]
    @cores.push(core_of(id, added, @condition_counts, @cores))
    @condition_counts.push(count_conditions(added, @condition_counts))
  }

  SelectorId { term }
}

// Returns the id of the same selector with no names in it.
fn SelectorSet.bare(self, selector: SelectorId) -> SelectorId {
  SelectorId { term: bare_id(@table.bare_ids, selector.term) }
}

// Returns how many steps are left after merging. A run keeps one bit per node for each.
pub fn SelectorSet.step_count(self) -> Size { @planner.plan.steps.size }

// Returns how many passes a run takes. That's 2, unless a selector looks down at nodes that look
// back up, and either the set prefers further passes or fitting it into two is too much work. Five
// conditions on ancestors can be too much.
pub fn SelectorSet.pass_count(self) -> Size { @planner.plan.pass_count() }

// Matches all the selectors. `passes_test` is asked about each distinct test once for every node,
// in document order, and never again. If it fails, so does the run.
pub fn SelectorSet.run<Test: Key + Copy + Owned, Node, E>(
  self,
  tree: Tree<Node>,
  passes_test: fn(Node, Test) -> Bool fails E,
) -> Results<Node, Test> fails E {
  from self, tree

  claim before ask(asked, test) {
    not ask(position: asked, test_id: test) returned _ and not ask failed
  }

  // For any scene that has the user's answers, `matches` and `is_match` give the nodes described.
  claim if succeeds { identical(result.set, self) and identical(result.tree, tree) }
  claim if succeeds {
    every scene: Scene<Test> {
      if tree.is_seen_in(scene, @tests(), passes_test) { result.is_of(scene) }
    }
  }

  plan = @planner.plan
  var grid = Grid(@step_count(), tree.size())
  rows = List.filled_by(@table.tests.items.size, test => plan.step_for_test(test))
  proof positions_and_slots_agree(tree.shape)
  for position in 0..tree.size() {
    invariant tree.size() <= grid.width() and only_has_answers(plan, tree.shape, grid, rows.size)
    invariant is_answered(tree, @tests(), rows, grid, position, 0, passes_test)

    for test_id in 0..@table.tests.items.size {
      invariant tree.size() <= grid.width() and only_has_answers(plan, tree.shape, grid, rows.size)
      invariant is_answered(tree, @tests(), rows, grid, position, test_id, passes_test)
      invariant every ask(asked, test) returned _ {
        asked < position or (asked == position and test < test_id)
      }

      if ask(position, test_id, tree, @table.tests.items, passes_test) {
        grid.add(rows[test_id], tree.shape.slot_at(position))
      }
    }
  }

  spec answers = grid
  passes.run(plan, tree.shape, edit grid)
  proof rows_are_right(self, tree.shape, answers, grid)
  Results { set: self, tree, grid }
}

// This is the only call of the user's function. It has a name so that a claim can speak of it,
// and proved.stet shows that nothing goes around it.
fn ask<Node, Test, E>(
  position: Size,
  test_id: TestId,
  tree: Tree<Node>,
  tests: [Test],
  passes_test: fn(Node, Test) -> Bool fails E,
) -> Bool fails E {
  passes_test(tree.node(NodeId { position }), tests[test_id])
}

// Returns a selector's matches, each once, in document order.
pub fn Results.matches(self, selector: SelectorId) -> List<NodeId> {
  claim every i in 1..result.size { result[i - 1].position < result[i].position }
  claim every scene: Scene<Test> {
    if @is_of(scene) {
      every node: NodeId { result.has(node) == @is_described(selector, node, scene) }
    }
  }

  var positions = BitSet.new()
  slots = @grid.list(@row(selector.term), Span { start: 0, end: @tree.size() })
  proof positions_and_slots_agree(@tree.shape)
  for done, slot in slots {
    invariant every position: Int {
      positions.has(position)
        == (0 <= position < @tree.size() and slots[..done].has(@tree.shape.slot_at(position)))
    }

    positions.add(@tree.shape.position_of(slot))
  }

  positions.list().map(position => NodeId { position })
}

pub fn Results.is_match(self, selector: SelectorId, node: NodeId) -> Bool {
  claim every scene: Scene<Test> {
    if @is_of(scene) { result == @is_described(selector, node, scene) }
  }

  @holds(selector.term, @tree.slot_of(node))
}

// Returns the nodes that a term describes.
spec fn Results.nodes(self, term: Int) -> Row { @set.table.row(@scene(), term) }
spec fn Results.fits(self, term: Int, slot: Int) -> Bool { @nodes(term).has(slot) }

fn Results.row(self, term: TermId) -> StepId {
  claim every slot in 0..@tree.size() { @grid.bit(result, slot) == @fits(term, slot) }

  @set.planner.steps[term]
}

fn Results.term(self, term: TermId) -> Term { @set.table.terms.items[term] }

fn Results.holds(self, term: TermId, slot: Size) -> Bool {
  require slot < @tree.size()
  claim result == @fits(term, slot)

  @grid.has(@row(term), slot)
}
