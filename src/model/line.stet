// The order in which waiting children are offered places.
import time { Date }

// A waiting child. A lower ticket has waited longer.
pub data Candidate { child_id: Text, turns: Int, ticket: Int, days_away: Set<Date> = Set() }

// The brief's rule: the fewest turns come first, and a tie goes to the longest wait.
pub fn Candidate.is_ahead_of(self, other: Candidate) -> Bool {
  @turns < other.turns or (@turns == other.turns and @ticket < other.ticket)
}

pub fn in_order(take candidates: List<Candidate>) -> List<Candidate> {
  claim is_permutation(result, old candidates)
  claim every i in 0..result.size {
    every later in result[i..] { not later.is_ahead_of(result[i]) }
  }

  candidates.sort_by(it => (it.turns, it.ticket))
  candidates
}
