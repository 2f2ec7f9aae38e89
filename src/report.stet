// Writes the results for the clinic's staff.
import unicode
import ./day { Day, Reading, time_text }
import ./drawing
import ./exchange { Exchange }
import ./geometry { Point }
import ./heat { CellSize, Temperature, joules }
import ./history { History }
import ./packing { Medicine, Piece, Stop }
import ./plan { Plan }
import ./spot { Record }
import ./trip { Fate, Outcome }

// `ranked` has the best layout first. The first `guides` of them get a guide to their thermometer.
pub fn text(plan: Plan, ranked: [Outcome], guides: Size, priority: Medicine?) -> Text {
  var report = summary(plan, ranked, priority)
  for outcome in ranked[..guides] { report.add("\n{thermometer_guide(plan, outcome)}") }
  report
}

fn summary(plan: Plan, ranked: [Outcome], priority: Medicine? = none) -> Text {
  var headings: List<Text> = ["Safe for", "Coldest", "Warmest", "Ice left"]
  if priority is some(medicine) { headings.insert(0, "{medicine.name} safe") }
  var rows: List<List<Text>> = [["", "Layout"] + headings + ["Verdict"]]
  for at, outcome in ranked {
    (name, lines) = (plan.layouts[outcome.layout].name, verdict(plan, outcome))
    rows.push(["{at + 1}", name] + figures(outcome, plan.day, priority) + [lines[0]])
    for line in lines[1..] { rows.push(["", ""] + headings.map(_ => "") + [line]) }
  }

  columns = unicode.format_table(rows, [:right, :left] + headings.map(_ => :right) + [:left])
  warning = if ranked.any(outcome => outcome.is_safe()) {
    ""
  } else {
    "\nNo layout keeps every medicine safe until {time_text(plan.day.end())}.\n"
  }

  "{day_text(plan.day)}\n\n{columns}{warning}"
}

// The columns between a layout's name and its verdict.
fn figures(outcome: Outcome, day: Day, priority: Medicine?) -> List<Text> {
  usual: List<Text> = [
    duration_text(outcome.safe_minutes),
    degrees(outcome.coldest, :down),
    degrees(outcome.warmest, :up),
    if outcome.ice_packed == 0 { "-" } else { "{100 * outcome.ice_left / outcome.ice_packed}%" },
  ]

  medicine = priority else return usual
  [duration_text(outcome.safe_minutes_of(medicine, day))] + usual
}

fn day_text(day: Day) -> Text {
  open_minutes = day.minutes.count(minute => minute.is_open)
  "From {time_text(day.start)} to {time_text(day.end())}, with the lid open for {open_minutes} min."
}

// Has a line for each harm, or else one that says that there's none.
fn verdict(plan: Plan, outcome: Outcome) -> List<Text> {
  if outcome.is_safe() { return ["safe throughout"] }
  harm_lines(plan, outcome.fates, "FREEZES", fate => fate.frozen)
    + harm_lines(plan, outcome.fates, "too warm", fate => fate.too_warm)
}

// The harms of one kind go by time, and then by the order of the plan's `carton` lines.
fn harm_lines(plan: Plan, fates: [Fate], what: Str, minute_of: fn(Fate) -> Size?) -> List<Text> {
  var harms = List<(Size, Size)>()
  for fate in fates {
    minute = minute_of(fate) else continue
    harms.push((minute, plan.names.find(fate.medicine.name) else panic("a carton has a line")))
  }

  harms.sort()
  harms.map(((minute, at)) => "{plan.names[at]} {what} at {time_text(plan.day.start + minute)}")
}

// Says where to put a thermometer in one layout, and what it should show.
fn thermometer_guide(plan: Plan, outcome: Outcome) -> Text {
  layout = plan.layouts[outcome.layout]
  Record { spot, history: History { lowest, highest, .. } } = outcome.thermometer
  carton = layout.pieces[spot.piece]
  place = place_text(carton.item.name, carton.block.faces_at(spot.point))
  cell_size = plan.box.cell_size
  (x, y, z) = middle_mm(spot.point, cell_size)
  scale = drawing.scale(plan.box)
  readings = outcome.readings.map(reading => reading_row(reading))
  """
    To check "{layout.name}":
    Put a thermometer {place}.
    That's {x} mm from the left wall, {y} mm from the front and {z} mm above the floor.
    {reason(outcome)}

    From above, with the back at the top:
    {drawing.from_above(plan.box, layout, spot.point)}
    From the front:
    {drawing.from_front(plan.box, layout, spot.point)}  {drawing.legend}
      Each square is {if scale > 1 { "up to " } else { "" }}{scale * cell_size} mm.

    Its lowest should be {degrees(lowest, :down)} and its highest {degrees(highest, :up)}. It should read:
    {unicode.format_table(readings, [:left, :left, :right])}{departure(plan.day, outcome, carton)}
    {stops_and_heat(plan, outcome)}

    """
}

// Has a line if the thermometer's carton is taken out.
fn departure(day: Day, outcome: Outcome, carton: Piece) -> Text {
  exchange = outcome.exchanges.first_where(it => it.stop.removes(carton)) else return ""
  "It comes out with {carton.item.name} at {time_text(day.start + exchange.stop.minute)}.\n"
}

fn stops_and_heat(plan: Plan, outcome: Outcome) -> Text {
  (exchanges, cell_size) = (outcome.exchanges, plan.box.cell_size)
  gained = gain_text(outcome.gained, cell_size)
  if exchanges.is_empty() { return "The box {gained} in all." }
  at_stops = gain_text(exchanges.sum(exchange => exchange.gained), cell_size)
  """
    {exchanges.map(exchange => stop_text(plan.day, exchange)).join("\n")}

    The box {gained} through its walls and lid, and {at_stops} at stops.
    """
}

fn stop_text(day: Day, exchange: Exchange) -> Text {
  Stop { minute, name, fresh } = exchange.stop
  time = time_text(day.start + minute)
  if fresh.kind is :air { return "At {time}, take out {name}." }
  if fresh.kind is :spacer { return "At {time}, take out {name} and put in {fresh.name}." }
  if exchange.ice_packed == 0 { return "At {time}, swap {name} for {fresh.name}." }
  share = 100 * exchange.ice_left / exchange.ice_packed
  "At {time}, swap {name} ({share}% ice left) for {fresh.name}."
}

fn gain_text(heat: Int, cell_size: CellSize) -> Text {
  kilojoules = joules(heat, cell_size) / 1000.0
  "{if heat < 0 { "loses" } else { "gains" }} {kilojoules.abs().to_fixed(1)} kJ"
}

fn place_text(carton: Str, faces: [Text]) -> Text {
  if faces.is_empty() { return "inside {carton}, halfway through its thickness" }
  part = ["face", "edge", "corner"][faces.size - 1]
  "just inside {carton}, at its {faces.join(" ")} {part}"
}

expect place_text("polio", []) == "inside polio, halfway through its thickness"

fn middle_mm(cell: Point, size: CellSize) -> (Int, Int, Int) {
  (cell.x * size + size / 2, cell.y * size + size / 2, cell.z * size + size / 2)
}

fn reading_row(reading: Reading) -> List<Text> {
  ["", time_text(reading.time), degrees(reading.temperature, :nearest)]
}

fn reason(outcome: Outcome) -> Text {
  record = outcome.thermometer
  surface = "The carton's surface there falls to {degrees(record.history.coldest, :down)}."
  if outcome.frozen is not none { return "No medicine freezes sooner than there.\n{surface}" }
  if outcome.too_warm is not none { return "No medicine gets too warm sooner than there." }
  if record.margin() == record.warm_margin() {
    "No medicine comes nearer to being too warm than there."
  } else {
    "No medicine comes nearer to freezing than there.\n{surface}"
  }
}

fn duration_text(minutes: Size) -> Text { "{minutes / 60} h {(minutes % 60).zero_pad(2)}" }

type Rounding = down | up | nearest

// Extremes are rounded outward, so that one that's past a limit never prints as the limit itself.
fn degrees(temperature: Temperature, rounding: Rounding) -> Text {
  hundredths = Int(temperature)
  tenths = match rounding {
    :down => hundredths.floor_div(10)
    :up => hundredths.ceil_div(10)
    :nearest => (hundredths + 5).floor_div(10)
  }

  "{Tenths.units(tenths)} °C"
}

type Tenths = Decimal(1)

expect degrees(-1, :down) == "-0.1 °C" and degrees(801, :up) == "8.1 °C"
expect degrees(0, :down) == "0.0 °C" and degrees(-9, :up) == "0.0 °C"
