// Finds the relatives that are within a node's reach. The boundary is given as a row of a grid.

part of shape

internal fn Shape.earlier_in_reach(self, slot: Size, grid: Grid, boundary: Size) -> Span {
  proved require @size() <= grid.width()
  claim @fits(result) and result.end == slot
  claim every s in 0..@size() {
    result.has(s) == grid.row(boundary).lets_reach(self, slot, :earlier_sibling, s)
  }

  earlier = @earlier_siblings(slot)
  Span { start: grid.last(boundary, earlier) else earlier.start, end: slot }
}

internal fn Shape.later_in_reach(self, slot: Size, grid: Grid, boundary: Size) -> Span {
  proved require @size() <= grid.width()
  claim @fits(result) and result.start == slot + 1
  claim every s in 0..@size() {
    result.has(s) == grid.row(boundary).lets_reach(self, slot, :later_sibling, s)
  }

  later = @later_siblings(slot)
  last = grid.first(boundary, later) else return later
  Span { start: later.start, end: last + 1 }
}
