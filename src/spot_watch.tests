import ./day { Reading }
import ./heat { air }
import ./packing { Item, Stop }
import ./plan
import ./thermometer_log { ThermometerLog }

test "a spot's record and readings go on past a stop, unless its carton is taken out" {
  described = plan.read("""
    box 40x20x20 wall 20 polystyrene at 5 cell 20
    carton hexa 20x20x20 2 g at 5 freezes 0 warm 8
    carton polio 20x20x20 2 g at 5 freezes 0 warm 8
    air 00:00 5
    air 02:00 5
    layout row
    put hexa at 0,0,0
    put polio at 20,0,0
    """)
  box = described.box
  var layout = copy described.layouts[0]
  gap = Item { ..layout.pieces[0].item, name: "", kind: :air, substance: air }
  layout.stops.push(Stop { minute: 90, name: "hexa", fresh: gap })
  medicines = layout.medicines()
  limits = medicines[0].limits
  hexa = Spot { piece: 0, point: Point { x: 0, y: 0, z: 0 }, limits, can_freeze: false }
  polio = Spot { ..hexa, piece: 1, point: Point { x: 1, y: 0, z: 0 } }

  // Both get warm before the stop, and the one that's left gets cold after it.
  var grid = Grid(box.pack(layout), 1, medicines.map(it => box.cartons_of(layout, it)))
  var watch = SpotWatch(box, layout, described.day, grid)
  var log = ThermometerLog(box, layout, watch.spots_in(layout), grid)
  for _ in 0..20 { grid.step(3000, false) }
  grid.observe()
  log.add(60, grid)
  warm = watch.record(grid, hexa).history
  rest = layout.after(layout.stops)
  log.end_leg(watch.spots_in(layout), grid, 90, rest)
  watch.end_leg(grid, 90, rest)

  cartons = medicines.map(it => box.cartons_of(rest, it))
  grid = grid.repacked(box.pack(rest), box.refills(layout.pieces, layout.stops), cartons)
  watch.begin_leg(rest, grid)
  log.begin_leg(watch.spots_in(rest), grid)
  for _ in 0..200 { grid.step(-3000, false) }
  grid.observe()
  log.add(120, grid)

  cold = watch.record(grid, polio).history
  expect warm.highest > 500 and watch.record(grid, hexa).history == warm
  expect cold.highest >= warm.highest and cold.coldest <= cold.lowest < 0
  first = Reading { time: 60, temperature: warm.highest }
  expect log.readings(grid, hexa) == [first, Reading { ..first, time: 90 }]
  expect log.readings(grid, polio) == [first, Reading { time: 120, temperature: cold.lowest }]
}
