// The walk up a node's ancestors. It's here twice, since a search that only wants one of them would
// be far slower if it listed the rest. Of two ancestors, the nearer has the higher slot.

part of shape

// Returns the nearest ancestor that `is_wanted` accepts.
internal inline fn Shape.nearest_ancestor(
  self,
  slot: Size,
  is_wanted: fn(Size) -> Bool,
  edit work: Work,
) -> Size? {
  require slot < @size()

  var ancestor = try @parent(slot)
  while not is_wanted(ancestor) {
    invariant @is_ancestor(ancestor, slot)
    invariant every s in ancestor + 1..@size() {
      if @is_ancestor(s, slot) { not is_wanted(s) }
    }

    proof climbs_miss_nothing(self, ancestor, slot)
    work += 1
    ancestor = try @parent(ancestor)
  }

  ancestor
}

// Lists the ancestors from the nearest, up to the first that `is_last` accepts or else the root.
inline fn Shape.ancestors_until(self, slot: Size, is_last: fn(Size) -> Bool) -> List<Span> {
  require slot < @size()

  var spans = List<Span>(), below = slot
  while @parent(below) is some(ancestor) {
    invariant below == (spans.last()?.start else slot) and @are_ancestors_up_to(slot, below, spans)
    invariant every s in below..@size() {
      if @is_ancestor(s, slot) { not is_last(s) }
    }

    proof climbs_miss_nothing(self, below, slot)
    spans.push(Span.of(ancestor))
    if is_last(ancestor) { break }
    below = ancestor
  }

  spans
}

// Says that the spans have just a node's ancestors as far as `top`, which is one of them or itself.
spec fn Shape.are_ancestors_up_to(self, slot: Int, top: Int, spans: [Span]) -> Bool {
  @is_within(top, slot)
    and (top == slot) == spans.is_empty()
    and (every span in spans { @is_in_range(span) })
    and every s in 0..@size() { covers(spans, s) == (s >= top and @is_ancestor(s, slot)) }
}
