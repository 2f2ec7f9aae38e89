import ./contents { Limits }
import ./day { Minute }
import ./geometry { Point }
import ./history { History }
import ./spot { Record, Spot }
import ./trip { Fate, Harm }

data Result {
  freezes: Bool = false,
  safe_minutes: Size,
  insulin_warms: Size? = none,
  margin: Int = 0,
  cold_margin: Int? = none,
  ice_left: Int = 0,
}

const limits = Limits { freezes: 0, warm: 800 }
const insulin = Medicine { name: "insulin", limits }

// Returns the results' positions, best first, on a day of 720 minutes.
fn order(results: [Result], priority: Medicine? = none) -> List<Int> {
  spot = Spot { piece: 0, point: Point { x: 0, y: 0, z: 0 }, limits, can_freeze: true }
  var outcomes = List<Outcome>()
  for layout, result in results {
    Result { freezes, safe_minutes, insulin_warms, margin, cold_margin, ice_left } = result
    outcomes.push(Outcome {
      layout,
      frozen: if freezes { Harm { minute: safe_minutes, spot } } else { none },
      too_warm: none,
      fates: [Fate { medicine: insulin, too_warm: insulin_warms }],
      safe_minutes,
      coldest: 0,
      warmest: 0,
      margin,
      cold_margin,
      ice_packed: 100,
      ice_left,
      gained: 0,
      exchanges: [],
      thermometer: Record { spot, history: History { lowest: 0, highest: 0, coldest: 0 } },
      readings: [],
    })
  }

  day = Day { start: 0, minutes: List.filled(720, Minute { air: 500, is_open: false }) }
  rank(outcomes, day, priority).map(outcome => Int(outcome.layout))
}

test "freezing in the last minute is worse than being too warm from the first" {
  late_frost = Result { freezes: true, safe_minutes: 719, margin: -1, ice_left: 100 }
  early_frost = Result { freezes: true, safe_minutes: 5 }
  expect order([early_frost, late_frost, Result { safe_minutes: 0, margin: -3000 }]) == [2, 1, 0]
}

test "ties go by margin, then by distance from freezing, then by ice, then by the plan's order" {
  expect order([
    Result { safe_minutes: 720, margin: 10, ice_left: 90 },
    Result { safe_minutes: 720, margin: 50, ice_left: 10 },
    Result { safe_minutes: 720, margin: 50, ice_left: 20 },
    Result { safe_minutes: 720, margin: 50, ice_left: 10 },
    Result { safe_minutes: 720, margin: 50, cold_margin: 60, ice_left: 90 },
    Result { safe_minutes: 720, margin: 50, cold_margin: 70, ice_left: 80 },
  ]) == [2, 1, 3, 5, 4, 0]
  expect order([]).is_empty()
}

test "the priority's own safe time comes before that of every medicine" {
  results = [
    Result { safe_minutes: 50, insulin_warms: 55, margin: -600 },
    Result { safe_minutes: 38, insulin_warms: 121, margin: -1000 },
    Result { safe_minutes: 20, insulin_warms: 719, margin: -1100 },
    Result { safe_minutes: 10, margin: -1200 },
  ]

  expect order(results) == [0, 1, 2, 3]
  expect order(results, insulin) == [3, 2, 1, 0]
}

test "a layout that saves the priority by freezing another medicine still comes last" {
  results = [
    Result { freezes: true, safe_minutes: 300, insulin_warms: 300 },
    Result { freezes: true, safe_minutes: 5 },
    Result { safe_minutes: 0, insulin_warms: 0, margin: -3000 },
  ]

  expect order(results, insulin) == [2, 1, 0]
}

type Few = Int where 0 <= it <= 2

test "a tie on margin goes to the one further from freezing, and only then to more ice" (
  draws: List<(Few, Few?, Few)>,
) {
  results = draws.map(((margin, above, ice_left)) => {
    Result { safe_minutes: 720, margin, cold_margin: above.map(it => margin + it), ice_left }
  })

  expected = List.filled_by(results.size, at => Int(at)).sorted_by(at => {
    Result { margin, cold_margin, ice_left, .. } = results[at]
    (-margin, -(cold_margin else 10_000), -ice_left)
  })

  expect order(results) == expected and order(results, insulin) == expected
}

test "layouts that tie for the priority keep their usual order" (
  draws: List<(Bool, Few, Few, Few, Few)>,
) {
  results = draws.map(((freezes, safe_minutes, longer, margin, ice_left)) => {
    Result { freezes, safe_minutes, insulin_warms: safe_minutes + longer, margin, ice_left }
  })

  expect order(results, insulin)
    == order(results).sorted_by(at => (results[at].freezes, -(results[at].insulin_warms else 720)))
}
