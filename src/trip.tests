import sim
import ./blocks { any_block }
import ./contents { Limits }
import ./day { Minute }
import ./geometry { Block, Extent, Point }
import ./heat { Material, carton, ice_pack }
import ./history { History }
import ./model
import ./packing { Item, Kind, Piece }
import ./plan { Plan }
import ./walk { Walk }

fn outcome_of(described: Plan) -> Outcome {
  simulate(described.box, described.day, described.layouts, 0)
}

// A carton on a slab of ice, with a pad between them if `pad` is above 0.
fn stack(ice: Int, pad: Int, air: Int, end: Str) -> Plan {
  plan.read("""
    box 60x60x100 wall 20 polystyrene at 5 cell 20
    ice pack 60x60x20 70 g at {ice}
    spacer pad 60x60x{max(pad, 20)} polystyrene at 5
    carton measles 60x40x40 50 g at 5 freezes 0 warm 8
    air 00:00 {air}
    air {end} {air}
    layout stack
    put pack at 0,0,0
    {if pad > 0 { "put pad at 0,0,20" } else { "" }}
    put measles at 0,0,{20 + pad}
    """)
}

test "ice from the freezer freezes a carton that it touches, but not one behind a pad" {
  touching = outcome_of(stack(-20, 0, 5, "01:00"))
  expect touching.frozen is some(harm)
    and harm.spot.point.z == 1
    and harm.minute == touching.safe_minutes
  expect touching.too_warm is none and touching.coldest < 0 and touching.margin == touching.coldest

  padded = outcome_of(stack(-20, 40, 5, "01:00"))
  expect padded.frozen is none and padded.safe_minutes == 60 and padded.margin > 0
}

test "melting ice freezes nothing, even in air at 0 °C" {
  outcome = outcome_of(stack(0, 0, 0, "12:00"))
  expect outcome.frozen is none and outcome.safe_minutes == 720 and outcome.coldest == 0
}

test "nearness to freezing only counts if something is cold enough to freeze the carton" {
  expect outcome_of(stack(0, 0, 5, "01:00")).margin == 300

  outcome = outcome_of(stack(-1, 0, 5, "01:00"))
  expect outcome.margin == outcome.coldest and outcome.margin < 300
}

test "two cartons of one medicine have a face between them" {
  described = plan.read("""
    box 160x20x20 wall 20 polystyrene at 5 cell 20
    ice pack 20x20x20 8 g at -20
    carton polio 40x20x20 2 g at 5 freezes -30 warm 8
    air 00:00 5
    air 00:01 5
    layout row
    put pack at 0,0,0
    put polio at 20,0,0
    put polio at 60,0,0
    put polio at 100,0,0
    put pack at 140,0,0
    """)
  (box, layout) = (described.box, described.layouts[0])
  cartons = layout.medicines().map(medicine => box.cartons_of(layout, medicine))
  var grid = Grid(box.pack(layout), 1, cartons)
  for _ in 0..20 { grid.step(500, false) }
  grid.observe()

  spot = Spot {
    piece: 2,
    point: Point { x: 4, y: 0, z: 0 },
    limits: cartons[0].limits,
    can_freeze: false,
  }

  record = SpotWatch(box, layout, described.day, grid).record(grid, spot)
  beyond = grid.history(box.grid_point(spot.point.beyond(:right))).lowest
  expect beyond < record.history.coldest < record.history.lowest
  expect record.history.coldest == (record.history.lowest + beyond).floor_div(2)
}

test "hard ice freezes a carton at once, from whichever side, edge or corner it touches" {
  (x, y, z, minute) = (each(0..3), each(0..3), each(0..3), each(0, 1))
  if (x, y, z) == (1, 1, 1) { return }
  described = plan.read("""
    box 60x60x60 wall 20 polystyrene at 5 cell 20
    ice soft 20x20x20 8 g at 0
    ice hard 20x20x20 8 g at -1
    carton vial 20x20x20 8 g at 5 freezes 0 warm 8
    air 00:00 5
    air 00:02 5
    layout items
    put vial at 0,0,0
    put soft at 20,0,0
    put hard at 40,0,0
    """)
  [vial, soft, hard] = described.layouts[0].pieces else panic("three are put")
  var layout = Layout("afloat", described.box.inside)
  layout.add(Piece { ..vial, block: Block { ..vial.block, corner: Point { x: 1, y: 1, z: 1 } } })
  layout.add(Piece {
    item: if minute == 0 { hard.item } else { soft.item },
    block: Block { ..soft.block, corner: Point { x, y, z } },
  })

  if minute > 0 {
    layout.stops.push(Stop { minute, name: "soft", fresh: hard.item })
  }

  outcome = simulate(described.box, described.day, [layout], 0)
  expect outcome.frozen?.minute == minute and outcome.safe_minutes == minute
}

test "a bitter minute with the lid open freezes a carton once its cover has been taken out" {
  (cell, line) = each((20, "take 00:02 cover"), (10, "take 00:02 cover"), (20, ""))
  described = plan.read("""
    box 20x20x60 wall 20 polystyrene at 5 cell {cell}
    carton vial 20x20x20 20 g at 5 freezes 0 warm 8
    carton cover 20x20x20 20 g at 5 freezes -40 warm 8
    air 00:00 5
    air 00:02 5
    air 00:03 -20
    air 00:04 5
    open 00:00 for 4 min
    {line}
    layout stack
    put vial at 0,0,0
    put cover at 0,0,20
    """)
  expect outcome_of(described).safe_minutes == if line.is_empty() { 4 } else { 3 }
}

test "on a hot day the ice melts, and the side away from it gets too warm" {
  outcome = outcome_of(stack(0, 0, 40, "08:00"))  // About 1 W reaches 23 kJ of ice.
  expect outcome.too_warm is some(harm) and harm.spot.point.z == 2
  expect outcome.frozen is none and outcome.ice_packed > 0 and outcome.ice_left == 0
}

test "a frost that comes after a carton has got too warm still counts as freezing" {
  var described = stack(30, 0, 40, "00:01")
  described.day.minutes =
    List.filled_by(300, at => Minute { air: if at < 30 { 4000 } else { -3000 }, is_open: false })

  outcome = outcome_of(described)
  expect (outcome.too_warm, outcome.frozen) is (some(warm), some(frozen))
    and outcome.safe_minutes == warm.minute
    and warm.minute < frozen.minute
}

test "a medicine is safe until its own first harm, whichever kind that is" {
  var described = plan.read("""
    box 100x20x20 wall 20 polystyrene at 5 cell 20
    carton tender 20x20x20 1 g at 5 freezes 0 warm 8
    carton hardy 20x20x20 1 g at 5 freezes -40 warm 60
    carton early 20x20x20 1 g at 5 freezes 0 warm 8
    air 00:00 5
    air 01:00 5
    open 00:05 for 1 min
    take 00:05 early
    layout row
    put hardy at 0,0,0
    put tender at 40,0,0
    put early at 80,0,0
    """)
  (first, second) = each((Temperature(6000), Temperature(-4000)), (-4000, 6000))
  for at in 10..60 {
    described.day.minutes[at] = Minute { air: if at < 20 { first } else { second }, is_open: true }
  }

  outcome = outcome_of(described)
  expect outcome.frozen is not none and outcome.too_warm is not none
  (name, minutes) = each(("tender", 10), ("hardy", 60), ("early", 60))
  medicine = described.medicine(name) else panic("it's in the row")
  expect outcome.safe_minutes_of(medicine, described.day) == minutes
}

test "the thermometer's readings are for each hour of the clock, and the end" {
  var described = stack(0, 0, 20, "02:00")
  described.day.start = 390
  expect outcome_of(described).readings.map(reading => Int(reading.time)) == [420, 480, 510]
}

type Degrees = Int where -40 <= it <= 60
type Grams = Int where 11 <= it <= 100
type Slack = Int where 0 <= it <= 6

// Two cartons with limits of their own. One is thick enough to have an inside.
fn two_cartons(
  cell: Int,
  ice: Degrees,
  grams: Grams,
  slack: Slack,
  from: Degrees,
  to: Degrees,
) -> Plan {
  plan.read("""
    box {4 * cell}x{3 * cell}x{4 * cell} wall {cell} polystyrene at 5 cell {cell}
    ice pack {3 * cell}x{3 * cell}x{cell} 30 g at {ice}
    carton thick {3 * cell}x{3 * cell}x{3 * cell} {grams} g at 5 freezes {5 - slack} warm 8
    carton thin {cell}x{2 * cell}x{cell} 2 g at 4 freezes 0 warm {4 + slack}
    air 00:00 {from}
    air 00:12 {to}
    open 00:05 for 2 min
    layout both
    put thin at {3 * cell},0,0
    put pack at 0,0,0
    put thick at 0,0,{cell}
    """)
}

test "agrees with looking at every cell and face of every carton after every step" (
  is_fine: Bool,
  ice: Degrees,
  grams: Grams,
  slack: Slack,
  from: Degrees,
  to: Degrees,
) {
  cell = if is_fine { 15 } else { 20 }  // A step for 15 mm cells doesn't divide a minute.
  described = two_cartons(cell, ice, grams, slack, from, to)
  expect step_milliseconds(described.box.cell_size) == 30 * cell * cell

  var walk = Walk(described.box, described.day, described.layouts[0], :all)
  var frozen = List<Int>(), too_warm = List<Int>()
  for minute in 0..12 {
    air = described.day.minutes[minute].air
    walk.step_through(minute, Minute { air, is_open: minute == 5 or minute == 6 })
    if not walk.frozen().is_empty() { frozen.push(minute) }
    if not walk.too_warm().is_empty() { too_warm.push(minute) }
  }

  outcome = outcome_of(described)
  expect outcome.frozen?.minute == frozen.first() and outcome.too_warm?.minute == too_warm.first()
  expect outcome.safe_minutes == ((frozen + too_warm).min() else 12)
  expect (outcome.margin < 0) == (outcome.safe_minutes < 12)
  expect outcome.coldest == walk.records.map(record => record.history.coldest).min()
  expect outcome.warmest == walk.records.map(record => record.history.highest).max()
  expect outcome.gained == walk.grid.gained

  // The thermometer is shown at the harm that decides the verdict.
  Record { spot, history: History { coldest, highest, .. } } = outcome.thermometer
  carton = described.layouts[0].pieces[spot.piece]
  expect carton.block.has(spot.point) and carton.item.kind == :carton(spot.limits)
  expect (coldest < spot.limits.freezes) == not frozen.is_empty()
  expect not frozen.is_empty() or (highest > spot.limits.warm) == not too_warm.is_empty()
  expect not outcome.is_safe() or outcome.thermometer.margin() == outcome.margin

  expect outcome.readings == [Reading { time: 12, temperature: walk.temperature_at(spot) }]
}

fn any_temperature() -> Temperature {
  sim.one_of([Temperature(-4000), -1800, 0, 0, 500, 500, 2500, 6000])
}

fn any_item(kind: Kind, size: Extent) -> Item {
  liter = 1_000_000
  substance = match kind {
    :ice => ice_pack(sim.one_of([u32(250), 877, 1000]), liter)
    :spacer => sim.one_of(Material.all).substance()
    :air => heat.air
    :carton(_) => carton(sim.one_of([u32(50), 440, 2500]), liter)
  }

  Item {
    name: "item",
    kind,
    size,
    substance: substance else panic("each of these weights is allowed"),
    temperature: if kind is :carton(_) { 500 } else { any_temperature() },
  }
}

fn any_carton() -> Kind {
  freezes = sim.one_of([Temperature(0), 490])
  :carton(Limits { freezes, warm: sim.one_of([Temperature(510), 800]) })
}

fn any_between(bounds: (Int, Int)) -> Int { bounds.0 + Sim.below(bounds.1 - bounds.0 + 1) }

// A polyurethane box at 5 °C, whose walls are one cell thick. Each pair is a side's least and most.
fn any_box(width: (Int, Int), depth: (Int, Int), height: (Int, Int), cell_size: Int) -> CoolBox {
  inside = Extent {
    width: any_between(width),
    depth: any_between(depth),
    height: any_between(height),
  }

  CoolBox { inside, wall: 1, cell_size, material: :polyurethane, temperature: 500 }
}

// Its walls and its cells are drawn too. A long one has rows that about fill a vector.
fn any_kind_of_box(is_long: Bool, temperature: Temperature) -> CoolBox {
  box = any_box(if is_long { (28, 33) } else { (1, 6) }, (1, 6), (1, 6), sim.one_of([15, 20]))
  CoolBox { ..box, wall: 1 + Sim.below(2), material: sim.one_of(Material.all), temperature }
}

// Its pieces may have mirror images, from left to right, from front to back, or both.
fn any_layout(room: Extent) -> Layout {
  is_left_like_right = Sim.below(2) == 0
  is_front_like_back = Sim.below(2) == 0
  part = Extent {
    ..room,
    width: if is_left_like_right { room.width.ceil_div(2) } else { room.width },
    depth: if is_front_like_back { room.depth.ceil_div(2) } else { room.depth },
  }

  var layout = Layout("any", room)
  for kind in [any_carton(), :ice, :spacer, any_carton(), :ice] {
    block = any_block(part.block())
    item = any_item(kind, block.size)
    for x in [block.corner.x, if is_left_like_right { room.width - block.right() } else { -1 }] {
      for y in [block.corner.y, if is_front_like_back { room.depth - block.back() } else { -1 }] {
        if x < 0 or y < 0 { continue }
        piece = Piece { item, block: Block { ..block, corner: Point { ..block.corner, x, y } } }
        layout.add(piece) catch :overlaps(_) {}
      }
    }
  }

  layout
}

// With no parameter, it would run only once.
test "any trip has the outcome that the plain model gives it" (is_long_box: Bool) {
  box = any_kind_of_box(is_long_box, any_temperature())
  minutes = List.filled_by(1 + Sim.below(6), _ => {
    Minute { air: any_temperature(), is_open: Sim.below(3) == 0 }
  })

  day = Day { start: 57, minutes }
  layouts = [any_layout(box.inside)]
  expect simulate(box, day, layouts, 0, bands: 1 + Sim.below(4))
    == model.simulate(box, day, layouts, 0)
}

// The grid empties its outside lanes every 1,000 steps, and the logbook gets a page every hour.
test "so does a trip of many hours, in which harm can come late" (is_fine: Bool) {
  set_time_limit(120s)
  small = any_box((1, 4), (1, 4), (2, 4), if is_fine { 19 } else { 20 })
  box = CoolBox { ..small, material: sim.one_of(Material.all) }

  // The air stays mild for hours, and then changes twice.
  spells = [
    (Temperature(500), 150 + Sim.below(200)),
    (any_temperature(), 60),
    (any_temperature(), 200),
  ]
  minutes = spells.flat_map(((air, length)) => {
    List.filled_by(length, at => Minute { air, is_open: at % 45 == 44 })
  })

  day = Day { start: Sim.below(1440), minutes }
  layouts = [any_layout(box.inside)]
  expect simulate(box, day, layouts, 0, bands: 1 + Sim.below(3))
    == model.simulate(box, day, layouts, 0)
}

// Like `any_layout`, but the pieces have names, which mirror images needn't share, and there are
// stops. They may swap a pack for one just like it, or take out the last carton.
fn any_layout_with_stops(room: Extent, minutes: [Size]) -> Layout {
  var layout = Layout("any", room)
  for Piece { item, block } in any_layout(room).pieces {
    name = "{item.kind} {Sim.below(2)}"
    layout.add(Piece { item: Item { ..item, name }, block })
  }

  for _ in 0..1 + Sim.below(5) {
    (minute, old_item) = (sim.one_of(minutes), sim.one_of(layout.pieces).item)
    if layout.stops.any(stop => stop.minute == minute and stop.name == old_item.name) { continue }
    fresh = match old_item.kind {
      :ice => Item {
        ..sim.one_of([old_item, any_item(:ice, old_item.size)]),
        name: "ice {Sim.below(2)}",
      }
      else => any_item(sim.one_of([Kind.air, :spacer]), old_item.size)
    }

    layout.stops.push(Stop { minute, name: old_item.name, fresh })
  }

  layout
}

test "so does a trip with stops" (is_long_box: Bool) {
  set_time_limit(120s)
  box = any_kind_of_box(is_long_box, sim.one_of([500, any_temperature()]))
  minutes = List.filled_by(6, _ => {
    Minute { air: sim.one_of([500, any_temperature()]), is_open: Sim.below(3) == 0 }
  })

  day = Day { start: 57, minutes }
  layouts = [any_layout_with_stops(box.inside, [1, 2, 3, 4, 5])]
  expect simulate(box, day, layouts, 0, bands: 1 + Sim.below(4))
    == model.simulate(box, day, layouts, 0)
}

test "so does a trip with hours between its stops" (is_fine: Bool) {
  set_time_limit(120s)
  box = any_box((1, 4), (1, 3), (2, 3), if is_fine { 19 } else { 20 })
  air = sim.one_of([500, any_temperature()])
  day = Day { start: 0, minutes: List.filled_by(310, at => Minute { air, is_open: at % 30 == 0 }) }
  layouts = [any_layout_with_stops(box.inside, [30, 60, 90, 210, 240, 300])]
  expect simulate(box, day, layouts, 0, bands: 1 + Sim.below(3))
    == model.simulate(box, day, layouts, 0)
}

// Every carton is taken out in minute 3. The two trips are alike until then.
test "nothing in or after the minute that a medicine leaves changes its margin" (is_fine: Bool) {
  box = any_box((1, 5), (1, 4), (1, 4), if is_fine { 15 } else { 20 })
  first = any_layout_with_stops(box.inside, [1, 2])
  earlier = List.filled_by(3, _ => Minute { air: sim.one_of([0, 500]), is_open: true })
  outcomes = List.filled_by(2, _ => {
    var layout = copy first
    for Piece { item, .. } in first.pieces {
      if item.kind is :spacer { continue }
      (minute, kind) = if item.kind is :ice { (3 + Sim.below(3), Kind.ice) } else { (3, :spacer) }
      if layout.stops.any(stop => stop.minute == minute and stop.name == item.name) { continue }
      layout.stops.push(Stop { minute, name: item.name, fresh: any_item(kind, item.size) })
    }

    later = List.filled_by(3, _ => Minute { air: any_temperature(), is_open: Sim.below(2) == 0 })
    simulate(box, Day { start: 0, minutes: earlier + later }, [layout], 0)
  })

  [one, other] = outcomes else panic("there are two")
  expect (one.margin, one.cold_margin) == (other.margin, other.cold_margin)
  expect one.thermometer == other.thermometer
}

test "a frost in the last minute of the longest trip is found, at the thermometer" {
  var described = plan.read("""
    box 20x20x20 wall 20 polystyrene at 5 cell 20
    carton vial 20x20x20 1 g at 5 freezes 4 warm 8
    air 00:00 5
    air 99:59 5
    layout bare
    put vial at 0,0,0
    """)
  described.day.minutes[5998] = Minute { air: -4000, is_open: true }

  outcome = outcome_of(described)
  expect outcome.frozen is some(harm)
    and harm.minute == 5998
    and harm.spot == outcome.thermometer.spot
  expect outcome.safe_minutes == 5998 and outcome.too_warm is none
  expect outcome.readings.size == 100 and outcome.readings[..99].all(it => it.temperature == 500)
  expect outcome.readings[99]
    == Reading { time: 5999, temperature: outcome.thermometer.history.lowest }
}
