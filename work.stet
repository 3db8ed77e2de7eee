// Searches add up their work, so that a list of nodes can tell when sharing them pays. The figures
// are rough, and decide no answer.

// Looking at one node's bit counts as 1, and so does looking at a word of them.
pub type Work = Int

// Listing a span, or going through it in a list.
pub const span_work = 4

// Taking some relatives one step through a term, on top of the words that they fill.
pub const attempt_work = 50

// Splitting a node's relatives at landmarks and keeping the answer, on top of the spans.
pub const split_work = 200
