// Puts the layouts in order, best first.
import ./trip { Outcome }

pub fn rank(take outcomes: List<Outcome>) -> List<Outcome> {
  claim is_permutation(result, old outcomes)

  // A layout that freezes any medicine never outranks one that freezes none.
  claim every worse in 0..result.size {
    every better in 0..worse {
      if result[better].frozen is not none { result[worse].frozen is not none }
    }
  }

  // Freezing is the only reason that a layout can come after one that's safe for less time.
  claim every worse in 0..result.size {
    every better in 0..worse {
      if result[better].safe_minutes < result[worse].safe_minutes {
        result[better].frozen is none and result[worse].frozen is not none
      }
    }
  }

  outcomes.sort_with(outranks)
  outcomes
}

fn outranks(a: Outcome, b: Outcome) -> Bool {
  if (a.frozen is none) != (b.frozen is none) { return a.frozen is none }
  if a.safe_minutes != b.safe_minutes { return a.safe_minutes > b.safe_minutes }
  if a.margin != b.margin { return a.margin > b.margin }
  a.ice_left > b.ice_left
}
