// Searches add up their work, so that a list of nodes can tell when sharing them pays. The figures
// are rough, and decide no answer.

// Looking at one node's bit counts as 1, and so does looking at a word of them.
pub type Work = Int

// Listing a span, or going through it in a list.
pub const span_work = 4

// Taking some relatives one step through a term, on top of the words that they fill.
pub const attempt_work = 50

// Splitting a node's relatives at landmarks and keeping the answer, on top of the spans.
pub const split_work = 200

// A search that takes no more work than this is about as quick to do again as to remember.
pub const little_work = 64

// A search by landmarks can be far slower than a plain one, and only pays if other nodes use what
// it finds. So it may only spend the credit that plain ones have earned. Then a short list costs
// little more than a loop, and a long one little more than the landmarks do.
pub type Account { credit: Work }

pub fn Account.new() -> Account { Account { credit: 0 } }

const credit_rate = 2

// Takes the work of a plain search.
pub fn Account.earn(edit self, work: Work) { @credit += work * credit_rate }

// A split's spans are listed, and then gone through up to three times.
pub fn Account.can_afford_split(self, most_spans: Size) -> Bool {
  @credit >= split_work + 4 * most_spans * span_work
}

// What it took to split one node's relatives and search the near ones, and whether any of those
// fitted.
pub data SplitCost { work: Work, span_count: Size, has_near_fit: Bool }

// Most splits have no more spans than this.
const few_spans = 64

// If no near relative fits, a plain search would have looked at them all too. So a small split is
// then free for the node that's asked about, though not for a landmark on its way. Otherwise that
// node would often need a plain search to pay for it, even once its landmarks were known.
pub fn Account.pay_for_split(edit self, cost: SplitCost, is_asked_about: Bool) {
  is_free = is_asked_about and not cost.has_near_fit and cost.span_count <= few_spans
  if not is_free { @credit -= cost.work }
}
