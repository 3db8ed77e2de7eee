// Decides what's "as above". A selector can use one part many times, and spelling it out each time
// could take forever. So a part is spelled out the first time that it comes up for a node, and is
// "as above" after that. There are two exceptions:
// - A node test is spelled out every time.
// - A part that fits by `any_node` alone is *silent*: it gives no reason. There's then nothing
//   above to refer to, so it's left out.

part of matching

type Treatment = spelled_out | as_above | left_out

// The parts that have come up in one explanation, each with its node's slot.
data History { seen: Set<(TermId, Size)> = Set(), silent: Set<(TermId, Size)> = Set() }

// Says what to do with a part that comes up after so many reasons. If it may turn out to be silent,
// this pushes a question for its end, which is taken up after all those that the part leads to.
// It's inline for speed, and then `explanations_keep_step` is only proved if it has claims.
inline fn Results.treatment(
  self,
  question: Question,
  reason_count: Size,
  edit history: History,
  edit waiting: List<Question>,
) -> Treatment {
  claim (old waiting).is_prefix_of(waiting) and identical(history.silent, old history.silent)
  claim every next in waiting[(old waiting).size..] {
    next == Question { ..question, topic: :end(reason_count) } and @fits(next.term, next.slot)
  }

  claim if result is :left_out { not history.silent.is_empty() }

  Question { term, slot, depth, .. } = question
  if @term(term) is :any_node | :passes(_) { return :spelled_out }
  if not history.seen.add((term, slot)) {
    return if history.silent.has((term, slot)) { :left_out } else { :as_above }
  }

  if @may_be_silent(term, slot) {
    waiting.push(Question { term, slot, depth, topic: :end(reason_count) })
  }

  :spelled_out
}

// Most parts plainly give a reason, and it would slow every explanation to watch them.
inline fn Results.may_be_silent(self, term: TermId, slot: Size) -> Bool {
  match @term(term) {
    :both(a, b) if @has_own_reason(a) or @has_own_reason(b) => false
    :either(a, b) if @has_own_reason(a) and @has_own_reason(b) => false
    :both(_, _) | :either(_, _) => @holds(term, slot)
    else => false
  }
}

inline fn Results.has_own_reason(self, term: TermId) -> Bool {
  @term(term) is not :any_node | :both(_, _) | :either(_, _)
}

fn History.end_part(edit self, term: TermId, slot: Size, reasons_given: Int) {
  if reasons_given == 0 { @silent.add((term, slot)) }
}
