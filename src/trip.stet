// Takes one layout through the day.
part verdict, legs_proof, taken_margin_proof

import ./day { Day, Reading }
import ./edge_lid_watch { EdgeLidWatch }
import ./exchange { Exchange, ice_when_fresh }
import ./grid { Grid }
import ./heat { Temperature, step_milliseconds }
import ./packing { CoolBox, Layout, Medicine, Piece, Stop, repacking_refills }
import ./spot { Record, Spot }
import ./spot_watch { SpotWatch }
import ./thermometer_log { ThermometerLog }

// The minute of the day in which a harm first happened, and the spot that it was worst at.
pub data Harm { minute: Size, spot: Spot }

// The first minutes in which any carton of a medicine froze, and got too warm.
pub data Fate { medicine: Medicine, frozen: Size? = none, too_warm: Size? = none }

pub data Outcome {
  layout: Size,  // its position in the plan
  frozen: Harm?,
  too_warm: Harm?,
  fates: List<Fate>,  // one for each medicine
  safe_minutes: Size,
  coldest: Temperature,  // of any medicine, at any time
  warmest: Temperature,
  margin: Int,        // the nearest that any medicine came to a limit, or below 0 if one went past
  cold_margin: Int?,  // the nearest to freezing, of the spots for which that counts, if any does
  ice_packed: Int,    // what the last packs held when they went in, as the heat that would melt it
  ice_left: Int,
  gained: Int,                // through the walls and the lid
  exchanges: List<Exchange>,  // one for each stop, by time and then by line
  thermometer: Record,
  readings: List<Reading>,  // what it should show, on each hour and at the end
}

pub fn Outcome.is_safe(self) -> Bool { @frozen is none and @too_warm is none }

// The minutes before one medicine's first harm. With none it's the whole day, even for a medicine
// that's taken out.
pub fn Outcome.safe_minutes_of(self, medicine: Medicine, day: Day) -> Size {
  claim result == @own_time(medicine, day)

  fate = @fates.first_where(it => it.medicine == medicine) else panic("every layout carries it")
  min(fate.frozen else day.minutes.size, fate.too_warm else day.minutes.size)
}

// It runs to the end of the day whatever happens, since a medicine that gets too warm may still
// be frozen later.
pub fn simulate(
  box: CoolBox,
  day: Day,
  layouts: [Layout],
  position: Size,
  bands: Size = 1,
) -> Outcome {
  require position < layouts.size
  claim result.layout == position

  // No harm goes unnoticed, and none is made up.
  claim trip_of(box, day, layouts[position]) is some(trip) and trip.has_verdict(result)

  // Every medicine that's harmed has its own first minute, and no other has one.
  claim trip_of(box, day, layouts[position]) is some(trip) and trip.has_fates(result)

  // The thermometer goes on a carton, at the spot that decides the verdict.
  claim trip_of(box, day, layouts[position]) is some(trip)
    and trip.has_thermometer(result)
    and trip.has_extremes(result)
    and trip.has_cold_margin(result)

  claim if result.frozen is some(harm) { result.safe_minutes <= harm.minute }
  claim if result.too_warm is some(harm) { result.safe_minutes <= harm.minute }

  // The range of temperatures is checked after the last step too.
  claim last Grid.is_in_range returned true
  claim before Grid.step { Grid.is_in_range never called }

  layout = layouts[position]
  medicines = layout.medicines()
  cartons = medicines.map(medicine => box.cartons_of(layout, medicine))
  var grid = Grid(packed_box(box, layout) else panic("the layout is for this box"), bands, cartons)
  var watch = SpotWatch(box, layout, day, grid)
  var log = ThermometerLog(box, layout, watch.spots_in(layout), grid)
  spec trip = Trip { box, layout, day, contents: grid.world.contents }

  packed = grid.totals()
  var frozen: Harm? = none, too_warm: Harm? = none, milliseconds = 0
  var fates = medicines.map(medicine => Fate { medicine })
  var now = copy layout, exchanges = List<Exchange>(), gained = 0
  for minute, weather in day.minutes {
    invariant now == layout.during(minute - 1) and trip.can_repack(minute)
    invariant trip.is_watched(watch, grid, trip.after(minute), now, medicines)
    invariant milliseconds == trip.steps_in(minute) * step_milliseconds(box.cell_size)
    invariant trip.first_freezes(frozen, minute) and trip.first_overheats(too_warm, minute)
    invariant trip.follows_fates(fates, medicines, minute)

    stops = layout.stops_in(minute)
    if not stops.is_empty() {
      for stop in stops { exchanges.push(Exchange(box, now, grid, stop)) }
      gained += grid.totals().gained
      next = now.after(stops)
      log.end_leg(watch.spots_in(now), grid, day.start + minute, next)
      watch.end_leg(grid, minute, next)
      grid = repack(proof_only(trip), proof_only(minute), box, now, stops, medicines, grid)
      now = next
      watch.begin_leg(now, grid)
      log.begin_leg(watch.spots_in(now), grid)
    }

    prove now == layout.during(minute) and trip.can_repack(minute + 1)
    prove trip.is_watched(watch, grid, trip.begun(minute), now, medicines)

    // A step belongs to the minute that it starts in.
    spec (begun, first) = (trip.begun(minute).world, trip.steps_in(minute))
    spec var steps = first
    while milliseconds < (minute + 1) * 60_000 {
      invariant milliseconds == steps * step_milliseconds(box.cell_size)
        and grid.world == begun.after_steps(steps - first, weather)
      invariant first <= steps <= trip.steps_in(minute + 1)

      grid.step(weather.air, weather.is_open)
      milliseconds += step_milliseconds(box.cell_size)
      spec steps += 1
    }

    grid.observe()
    prove weather == trip.weather(minute) and grid.world == trip.after(minute + 1).world
    prove watch.snapshot(grid) == Snapshot { ..trip.begun(minute), world: grid.world }
    if weather.is_open { watch.look_under_lid(grid, weather.air) }
    prove watch.snapshot(grid) == trip.after(minute + 1)
    note_harms(
      proof_only(trip),
      proof_only(medicines),
      edit fates,
      grid,
      watch.edge_lid_watch,
      minute,
    )
    proof unharmed_fates_are_safe(trip, fates, medicines, minute + 1)
    if frozen is none and fates.any(fate => fate.frozen is not none) {
      frozen =
        find_harm(watch, grid, minute, record => (record.cold_margin(), record.history.lowest))
    }

    if too_warm is none and fates.any(fate => fate.too_warm is not none) {
      too_warm = find_harm(watch, grid, minute, record => (record.warm_margin(), 0))
    }

    time = day.start + minute + 1
    if time % 60 == 0 or time == day.end() { log.add(time, grid) }
  }

  prove trip_of(box, day, layout) == trip
  if not grid.is_in_range() { panic("a cell overshot its neighbors' temperatures") }
  arrived = grid.totals()
  gained += arrived.gained
  if arrived.held != packed.held + gained + exchanges.sum(exchange => exchange.gained) {
    panic("the box didn't gain exactly what crossed its outside")
  }

  // Of the spots that came equally near to a limit, the least cooled would be the first to warm.
  nearest = watch.least(grid, record => (record.margin(), -record.history.lowest))
  deciding = frozen?.spot else too_warm?.spot else nearest.spot
  frostiest = watch.least(grid, record => (not record.spot.can_freeze, record.cold_margin()))
  whole_day = day.minutes.size
  Outcome {
    layout: position,
    frozen,
    too_warm,
    fates,
    safe_minutes: min(frozen?.minute else whole_day, too_warm?.minute else whole_day),
    coldest: watch.least(grid, record => record.history.coldest).history.coldest,
    warmest: watch.least(grid, record => -record.history.highest).history.highest,
    margin: nearest.margin(),
    cold_margin: if frostiest.spot.can_freeze { frostiest.cold_margin() } else { none },
    ice_packed: now.pieces.sum(piece => ice_when_fresh(piece)),
    ice_left: arrived.unmelted,
    gained,
    exchanges,
    thermometer: watch.record(grid, deciding),
    readings: log.readings(grid, deciding),
  }
}

// Returns the grid straight after a minute's stops. `now` is what was in the box just before them.
fn repack(
  trip: ProofOnly<Trip>,
  minute: ProofOnly<Size>,
  box: CoolBox,
  now: Layout,
  stops: [Stop],
  medicines: [Medicine],
  take grid: Grid,
) -> Grid {
  spec ended = trip.after(minute)
  proved require box == trip.box, now == trip.layout.during(minute - 1)
  proved require stops == trip.layout.due(minute), stops.size > 0
  proved require grid.world == ended.world, box.is_packed(grid.world.contents, now)
  claim trip.repacking(minute) is not none
    and trip.begun(minute) == ended.then(minute, result.world)
  claim box.is_packed(result.world.contents, now.changed(stops)) and result.is_observed()
  claim result.world.contents == box.pack(now.after(stops))
  claim box.has_medicines(now.changed(stops), medicines, result.cartons)

  (contents, refills) = repacked_box(box, now, stops) else panic("the layout is for this box")
  next = now.after(stops)
  proof repacking_refills(box, now, stops, grid.world.contents, contents, refills)
  grid.repacked(contents, refills, medicines.map(medicine => box.cartons_of(next, medicine)))
}

// Gives this minute to each harm that has no earlier one.
fn note_harms(
  trip: ProofOnly<Trip>,
  medicines: ProofOnly<List<Medicine>>,
  edit fates: [Fate],
  grid: Grid,
  edge_lid_watch: EdgeLidWatch,
  minute: Size,
) {
  proved require trip.is_sound(), grid.world == trip.after(minute + 1).world, grid.is_observed()
  proved require trip.box.has_medicines(trip.layout.during(minute), medicines, grid.cartons)
  proved require edge_lid_watch.checks == trip.after(minute + 1).checks
  proved require trip.follows_fates(fates, medicines, minute)
  claim trip.follows_fates(fates, medicines, minute + 1)

  frozen_at_edge_or_lid = edge_lid_watch.frozen()
  for at, harms in grid.harms() {
    // The fates before this one are up to date.
    invariant every each, its in fates {
      its.medicine == (old fates)[each].medicine
        and trip.has_fate(its, if each < at { minute + 1 } else { minute })
    }

    proof minute_adds_harm(trip, fates[at].medicine, grid.cartons[at], minute)
    edit fate = fates[at]
    is_frozen = harms.is_frozen or frozen_at_edge_or_lid.has(fate.medicine)
    if is_frozen and fate.frozen is none { fate.frozen = minute }
    if harms.is_too_warm and fate.too_warm is none { fate.too_warm = minute }
  }
}

// Only a carton's surface has spots, and what's inside it never fares worse than that.
// `score` gives a spot's margin, and then what breaks a tie.
fn find_harm(watch: SpotWatch, grid: Grid, minute: Size, score: fn(Record) -> (Int, Int)) -> Harm {
  proved require watch.can_read(grid)
  claim result.minute == minute and any record: Record {
    watch.snapshot(grid).has_record(record) and record.spot == result.spot and score(record).0 < 0
  }

  worst = watch.least(grid, score)
  if score(worst).0 >= 0 { panic("a carton was harmed inside before its surface was") }
  Harm { minute, spot: worst.spot }
}
