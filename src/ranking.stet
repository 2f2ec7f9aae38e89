// Puts the layouts in order, best first.
import ./day { Day }
import ./packing { Medicine }
import ./plan { Plan }
import ./schedule { is_true, simulate_all, trip_in }
import ./trip { Outcome, own_time_is_true, verdicts_are_true }

// Whether one of the layout's cartons is ever below its freezing point: in a cell, at a face, at an
// edge or a corner, or under an open lid.
spec fn freezes(plan: Plan, outcome: Outcome) -> Bool {
  trip_in(plan, outcome) is some(its) and not its.stays_unfrozen(its.length())
}

spec fn is_safe_for(plan: Plan, outcome: Outcome, minutes: Int) -> Bool {
  trip_in(plan, outcome) is some(its) and its.stays_safe(minutes)
}

spec fn keeps_safe(plan: Plan, outcome: Outcome, medicine: Medicine, minutes: Int) -> Bool {
  trip_in(plan, outcome) is some(its) and its.keeps_safe(medicine, minutes)
}

// Whether they keep the priority safe for equally long, or else there's no priority.
spec fn are_tied(plan: Plan, a: Outcome, b: Outcome, priority: Medicine?) -> Bool {
  medicine = priority else return true
  every minutes in 0..=plan.day.minutes.size {
    keeps_safe(plan, a, medicine, minutes) == keeps_safe(plan, b, medicine, minutes)
  }
}

// Whether one comes nearer to freezing than the other, at the spots for which that counts.
spec fn is_nearer_to_freezing(one: Outcome, other: Outcome) -> Bool {
  one.cold_margin is some(near) and (other.cold_margin else near + 1) > near
}

// Whether neither wins by freezing, by a safe time or by its margin.
spec fn tie_on_margin(a: Outcome, b: Outcome, day: Day, priority: Medicine?) -> Bool {
  (a.frozen is none) == (b.frozen is none)
    and safe_times(a, day, priority) == safe_times(b, day, priority)
    and a.margin == b.margin
}

// Whether, of any two that tie on margin, the first is no nearer to freezing, whatever their ice.
spec fn ties_shun_frost(ranked: [Outcome], day: Day, priority: Medicine?) -> Bool {
  every worse in 0..ranked.size {
    every better in 0..worse {
      not tie_on_margin(ranked[better], ranked[worse], day, priority)
        or not is_nearer_to_freezing(ranked[better], ranked[worse])
    }
  }
}

// Simulates the layouts and ranks them. These claims are about the cells' temperatures, so they
// hold whatever the outcomes say, and on any number of cores.
pub fn compare(plan: Plan, cores: Size, priority: Medicine? = none) -> List<Outcome> {
  require cores >= 1
  claim is_permutation(result.map(outcome => Int(outcome.layout)), range_list(0, plan.layouts.size))
  claim every outcome in result { is_true(plan, outcome) }

  // The priority changes nothing but the order.
  claim is_permutation(result, simulate_all(plan, cores))

  // It's called safe up to its own first harm: no longer, and no shorter.
  claim if priority is some(medicine) {
    every outcome in result {
      outcome.own_time(medicine, plan.day) <= plan.day.minutes.size
        and every minutes in 0..=plan.day.minutes.size {
          keeps_safe(plan, outcome, medicine, minutes)
            == (minutes <= outcome.own_time(medicine, plan.day))
        }
    }
  }

  // A layout that freezes any medicine never outranks one that freezes none.
  claim every worse in 0..result.size {
    every better in 0..worse {
      not freezes(plan, result[better]) or freezes(plan, result[worse])
    }
  }

  // Otherwise, the layout that keeps the priority safe for longer comes first.
  claim if priority is some(medicine) {
    every worse in 0..result.size {
      every better in 0..worse {
        every minutes in 0..=plan.day.minutes.size {
          if keeps_safe(plan, result[worse], medicine, minutes)
              and not keeps_safe(plan, result[better], medicine, minutes) {
            freezes(plan, result[worse]) and not freezes(plan, result[better])
          }
        }
      }
    }
  }

  // If that leaves a tie, the layout that keeps every medicine safe for longer comes first.
  claim every worse in 0..result.size {
    every better in 0..worse {
      every minutes in 0..=plan.day.minutes.size {
        if are_tied(plan, result[better], result[worse], priority)
            and is_safe_for(plan, result[worse], minutes)
            and not is_safe_for(plan, result[better], minutes) {
          freezes(plan, result[worse]) and not freezes(plan, result[better])
        }
      }
    }
  }

  // If they also tie on margin, the one that stays further from freezing comes first.
  claim ties_shun_frost(result, plan.day, priority)

  ranked = rank(simulate_all(plan, cores), plan.day, priority)
  prove every outcome in ranked { freezes(plan, outcome) == (outcome.frozen is not none) } by {
    verdicts_are_true(trip_in(plan, outcome) else never, outcome, 0)
  }

  prove every outcome in ranked {
    every minutes in 0..=plan.day.minutes.size {
      is_safe_for(plan, outcome, minutes) == (minutes <= outcome.safe_minutes)
    }
  } by {
    verdicts_are_true(trip_in(plan, outcome) else never, outcome, minutes)
  }

  if priority is some(medicine) {
    prove every outcome in ranked {
      every minutes in 0..=plan.day.minutes.size {
        0 <= outcome.own_time(medicine, plan.day) <= plan.day.minutes.size
          and keeps_safe(plan, outcome, medicine, minutes)
            == (minutes <= outcome.own_time(medicine, plan.day))
      }
    } by {
      own_time_is_true(trip_in(plan, outcome) else never, outcome, medicine, minutes)
    }

    prove every a in ranked {
      every b in ranked {
        if are_tied(plan, a, b, priority) {
          a.own_time(medicine, plan.day) == b.own_time(medicine, plan.day)
        }
      }
    } by {
      longer = max(a.own_time(medicine, plan.day), b.own_time(medicine, plan.day))
      prove keeps_safe(plan, a, medicine, longer) == keeps_safe(plan, b, medicine, longer)
    }
  }

  ranked
}

spec fn safe_times(outcome: Outcome, day: Day, priority: Medicine?) -> (Int, Int) {
  medicine = priority else return (0, outcome.safe_minutes)
  (outcome.own_time(medicine, day), outcome.safe_minutes)
}

fn rank(take outcomes: List<Outcome>, day: Day, priority: Medicine?) -> List<Outcome> {
  require priority is none or every outcome in outcomes {
    any fate in outcome.fates { fate.medicine == priority }
  }

  claim is_permutation(result, old outcomes)

  // A layout that freezes any medicine never outranks one that freezes none.
  claim every worse in 0..result.size {
    every better in 0..worse {
      if result[better].frozen is not none { result[worse].frozen is not none }
    }
  }

  // Freezing is the only reason that a layout can come after one that's safe for less time. The
  // priority's time counts first.
  claim every worse in 0..result.size {
    every better in 0..worse {
      if safe_times(result[better], day, priority) < safe_times(result[worse], day, priority) {
        result[better].frozen is none and result[worse].frozen is not none
      }
    }
  }

  claim ties_shun_frost(result, day, priority)

  outcomes.sort_with((a, b) => outranks(a, b, day, priority))
  outcomes
}

fn outranks(a: Outcome, b: Outcome, day: Day, priority: Medicine?) -> Bool {
  // This comes before the priority, since no medicine may be frozen to save another.
  if (a.frozen is none) != (b.frozen is none) { return a.frozen is none }
  if priority is some(medicine) {
    (in_a, in_b) = (a.safe_minutes_of(medicine, day), b.safe_minutes_of(medicine, day))
    if in_a != in_b { return in_a > in_b }
  }

  if a.safe_minutes != b.safe_minutes { return a.safe_minutes > b.safe_minutes }
  if a.margin != b.margin { return a.margin > b.margin }

  // A layout in which nothing could freeze is the furthest from it.
  match (a.cold_margin, b.cold_margin) {
    (none, some(_)) => true
    (some(_), none) => false
    (some(in_a), some(in_b)) if in_a != in_b => in_a > in_b
    else => a.ice_left > b.ice_left
  }
}
