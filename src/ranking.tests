import ./contents { Limits }
import ./geometry { Point }
import ./trip { Harm }
import ./watch { Record, Spot }

data Result { freezes: Bool = false, safe_minutes: Size, margin: Int = 0, ice_left: Int = 0 }

// Returns the results' positions, best first.
fn order(results: [Result]) -> List<Int> {
  limits = Limits { freezes: 0, warm: 800 }
  spot = Spot { piece: 0, point: Point { x: 0, y: 0, z: 0 }, limits, can_freeze: true }
  var outcomes = List<Outcome>()
  for layout, Result { freezes, safe_minutes, margin, ice_left } in results {
    outcomes.push(Outcome {
      layout,
      frozen: if freezes { Harm { minute: safe_minutes, spot } } else { none },
      too_warm: none,
      fates: [],
      safe_minutes,
      coldest: 0,
      warmest: 0,
      margin,
      ice_packed: 100,
      ice_left,
      gained: 0,
      exchanges: [],
      thermometer: Record { spot, lowest: 0, highest: 0, coldest: 0 },
      readings: [],
    })
  }

  rank(outcomes).map(outcome => Int(outcome.layout))
}

test "freezing in the last minute is worse than being too warm from the first" {
  late_frost = Result { freezes: true, safe_minutes: 719, margin: -1, ice_left: 100 }
  early_frost = Result { freezes: true, safe_minutes: 5 }
  expect order([early_frost, late_frost, Result { safe_minutes: 0, margin: -3000 }]) == [2, 1, 0]
}

test "ties go to the wider margin, then to more ice, then to the plan's order" {
  expect order([
    Result { safe_minutes: 720, margin: 10, ice_left: 90 },
    Result { safe_minutes: 720, margin: 50, ice_left: 10 },
    Result { safe_minutes: 720, margin: 50, ice_left: 20 },
    Result { safe_minutes: 720, margin: 50, ice_left: 10 },
  ]) == [2, 1, 3, 0]
  expect order([]).is_empty()
}
