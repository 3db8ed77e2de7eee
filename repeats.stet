// Decides what's "as above". A selector can use one part many times, and spelling it out each time
// could take forever. So a part is spelled out the first time that it comes up for a node, and is
// "as above" after that. There are two exceptions:
// - A node test is spelled out every time.
// - A part that fits by `any_node` alone is *silent*: it gives no reason. There's then nothing
//   above to refer to, so it's left out.

part of matching

type Treatment = spelled_out | as_above | left_out

// The parts that have come up in one explanation, each with its node's slot.
data History { seen: Set<(TermId, Size)> = Set(), silent: Set<(TermId, Size)> = Set() }

// Says what to do with a part that comes up after so many reasons. If it may turn out to be silent,
// this pushes a question for its end, which is taken up after all those that the part leads to.
fn Results.treatment(
  self,
  question: Question,
  reason_count: Size,
  edit history: History,
  edit waiting: List<Question>,
) -> Treatment {
  Question { term, slot, depth, .. } = question
  if @term(term) is :any_node | :passes(_) { return :spelled_out }
  if not history.seen.add((term, slot)) {
    return if history.silent.has((term, slot)) { :left_out } else { :as_above }
  }

  // A miss always gives a reason, and so does every other kind of term.
  if @term(term) is :both(_, _) | :either(_, _) and @holds(term, slot) {
    waiting.push(Question { term, slot, depth, topic: :end(reason_count) })
  }

  :spelled_out
}

fn History.end_part(edit self, term: TermId, slot: Size, reasons_given: Int) {
  if reasons_given == 0 { @silent.add((term, slot)) }
}
