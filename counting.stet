// Which places among siblings a selector wants.

// A place among siblings. The first is 1.
pub type Rank = Int where it >= 1

// Wants the ranks first, first + step, first + 2 * step and so on. A step of 0 wants just `first`.
pub data Ranks { first: Rank, step: Size, is_from_end: Bool }

// This is `has`, for claims.
pub spec fn Ranks.wants(self, rank: Int) -> Bool {
  opaque

  if @step == 0 { rank == @first } else { rank >= @first and (rank - @first) % @step == 0 }
}

pub fn Ranks.has(self, rank: Rank) -> Bool {
  claim result == @wants(rank)
  claim every n: Size {
    if rank == @first + n * @step { result }
  }

  claim if result {
    any n: Int { n >= 0 and rank == @first + n * @step }
  }

  if @step == 0 { rank == @first } else { rank >= @first and (rank - @first) % @step == 0 }
}
