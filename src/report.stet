// Writes the results for the clinic's staff.
import unicode
import ./day { Day, time_text }
import ./heat { Temperature }
import ./plan { Plan }
import ./trip { Harm, Outcome }

// `ranked` has the best layout first.
pub fn summary(plan: Plan, ranked: [Outcome]) -> Text {
  var rows: List<List<Text>> = [
    ["", "Layout", "Safe for", "Coldest", "Warmest", "Ice left", "Verdict"],
  ]

  for at, outcome in ranked {
    rows.push([
      "{at + 1}",
      plan.layouts[outcome.layout].name,
      duration_text(outcome.safe_minutes),
      degrees(outcome.coldest, :down),
      degrees(outcome.warmest, :up),
      if outcome.ice_packed == 0 { "-" } else { "{100 * outcome.ice_left / outcome.ice_packed}%" },
      verdict(plan, outcome),
    ])
  }

  columns = unicode.format_table(rows, [:right, :left, :right, :right, :right, :right, :left])
  warning = if ranked.any(outcome => outcome.is_safe()) {
    ""
  } else {
    "\nNo layout keeps every medicine safe until {time_text(plan.day.end())}.\n"
  }

  "{day_text(plan.day)}\n\n{columns}{warning}"
}

fn day_text(day: Day) -> Text {
  open_minutes = day.minutes.count(minute => minute.is_open)
  "From {time_text(day.start)} to {time_text(day.end())}, with the lid open for {open_minutes} min."
}

fn verdict(plan: Plan, outcome: Outcome) -> Text {
  var harms = List<Text>()
  if outcome.frozen is some(harm) { harms.push(harm_text(plan, outcome, harm, "FREEZES")) }
  if outcome.too_warm is some(harm) { harms.push(harm_text(plan, outcome, harm, "too warm")) }
  if harms.is_empty() { "safe throughout" } else { harms.join("; ") }
}

fn harm_text(plan: Plan, outcome: Outcome, harm: Harm, what: Str) -> Text {
  carton = plan.layouts[outcome.layout].pieces[harm.spot.piece].item.name
  "{carton} {what} at {time_text(plan.day.start + harm.minute)}"
}

fn duration_text(minutes: Size) -> Text { "{minutes / 60} h {(minutes % 60).zero_pad(2)}" }

type Rounding = down | up

// Extremes are rounded outward, so that one that's past a limit never prints as the limit itself.
fn degrees(temperature: Temperature, rounding: Rounding) -> Text {
  hundredths = Int(temperature)
  tenths = match rounding {
    :down => hundredths.floor_div(10)
    :up => hundredths.ceil_div(10)
  }

  "{Tenths.units(tenths)} °C"
}

type Tenths = Decimal(1)

expect degrees(-1, :down) == "-0.1 °C" and degrees(801, :up) == "8.1 °C"
expect degrees(0, :down) == "0.0 °C" and degrees(-9, :up) == "0.0 °C"
