// These are at and around the edges of words, where a mask would go wrong.
const edges = [0, 1, 30, 63, 64, 65, 127, 128, 129, 191, 192]
const slot_count = 192

type Edge = Int where 0 <= it < edges.size
type RowId = Int where 0 <= it < 3
type Slot = Int where 0 <= it < slot_count

type Change =
  | add(RowId, Slot)
  | add_span(RowId, Edge, Edge)
  | add_difference(RowId, RowId, RowId, Edge, Edge)

fn span_between(a: Edge, b: Edge) -> Span {
  Span { start: edges[min(a, b)], end: edges[max(a, b)] }
}

fn slots_in(span: Span) -> List<Size> { List.filled_by(span.end - span.start, i => span.start + i) }

test "a grid agrees with lists of Bools" (changes: List<Change>, from: Edge, to: Edge) {
  var grid = Grid(3, slot_count), model = List.filled(3, List.filled(slot_count, false))
  for change in changes {
    match change {
      :add(row, slot) => {
        grid.add(row, slot)
        model[row][slot] = true
      }
      :add_span(row, a, b) => {
        grid.add_span(row, span_between(a, b))
        for slot in slots_in(span_between(a, b)) { model[row][slot] = true }
      }
      :add_difference(row, left, right, a, b) => {
        grid.add_mixed(row, left, right, span_between(a, b), (x, y) => x & ~y)
        for slot in slots_in(span_between(a, b)) {
          if model[left][slot] and not model[right][slot] { model[row][slot] = true }
        }
      }
    }
  }

  span = span_between(from, to)
  for row, bits in model {
    expect List.filled_by(slot_count, slot => grid.has(row, slot)) == bits
    expected = slots_in(span).filter(slot => bits[slot])
    expect grid.list(row, span) == expected and grid.count(row, span) == expected.size
    expect grid.first(row, span) == expected.first() and grid.last(row, span) == expected.last()
    expect grid.first(row, span, wanted: false)
      == slots_in(span).first_where(slot => not bits[slot])
  }
}
