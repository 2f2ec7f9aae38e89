// The stages that `simulate` takes a layout through.
part of trip

import ./band { Totals }
import ./edge_lid_watch { EdgeLidWatch }
import ./exchange { ice_when_fresh }
import ./grid { Grid }
import ./heat { step_milliseconds }
import ./packing { Stop, repacking_refills }
import ./spot_watch { SpotWatch }
import ./thermometer_log { ThermometerLog }

// A trip that's under way.
type Run {
  trip: ProofOnly<Trip>,
  box: CoolBox,
  day: read Day,
  layout: read Layout,
  medicines: List<Medicine>,

  now: Layout,  // what's in the box
  grid: Grid,
  milliseconds: Int = 0,
  watch: SpotWatch,
  log: ThermometerLog,

  frozen: Harm? = none,
  too_warm: Harm? = none,
  fates: List<Fate>,

  packed_heat: Int,
  gained: Int = 0,  // through the walls and the lid, before the last stop
  exchanges: List<Exchange> = [],
}

fn Run.new(box: CoolBox, day: Day, layout: Layout, bands: Size) -> Run {
  from day, layout
  claim box.try_pack(layout) is some(contents)
    and result.trip == Trip { box, layout, day, contents }
  claim result.is_after(0) and result.has_harms(0)

  medicines = layout.medicines()
  cartons = medicines.map(medicine => box.cartons_of(layout, medicine))
  grid = Grid(box.try_pack(layout) else panic("the layout is for this box"), bands, cartons)
  watch = SpotWatch(box, layout, day, grid)
  Run {
    trip: proof_only(Trip { box, layout, day, contents: grid.world.contents }),
    box,
    day,
    layout,
    now: copy layout,
    log: ThermometerLog(box, layout, watch.spots_in(layout), grid),
    fates: medicines.map(medicine => Fate { medicine }),
    packed_heat: grid.totals().held,
    medicines,
    grid,
    watch,
  }
}

// A minute with stops ends one leg and begins the next, on a new grid. It takes the run, so that
// the old grid's memory is freed before the new one's is needed.
fn Run.after_stops(take self, minute: Size) -> Run {
  proved require @is_after(minute), @has_harms(minute)
  claim result.trip == old @trip and result.has_begun(minute) and result.has_harms(minute)

  stops = @layout.stops_in(minute)
  if stops.is_empty() { return self }
  for stop in stops { @exchanges.push(Exchange(@box, @now, @grid, stop)) }
  @gained += @grid.totals().gained

  next = @now.after(stops)
  @log.end_leg(@watch.spots_in(@now), @grid, @day.start + minute, next)
  @watch.end_leg(@grid, minute, next)
  @grid = repack(@trip, proof_only(minute), @box, @now, stops, @medicines, take @grid)
  @now = next
  @watch.begin_leg(@now, @grid)
  @log.begin_leg(@watch.spots_in(@now), @grid)
  self
}

// Returns the grid straight after a minute's stops. `now` is what was in the box just before them.
fn repack(
  trip: ProofOnly<Trip>,
  minute: ProofOnly<Size>,
  box: CoolBox,
  now: Layout,
  stops: [Stop],
  medicines: [Medicine],
  take grid: Grid,
) -> Grid {
  spec ended = trip.after(minute)
  proved require box == trip.box, now == trip.layout.during(minute - 1)
  proved require stops == trip.layout.due(minute), stops.size > 0
  proved require grid.world == ended.world, box.is_packed(grid.world.contents, now)
  claim trip.repacking(minute) is not none
    and trip.begun(minute) == ended.then(minute, result.world)
  claim box.is_packed(result.world.contents, now.changed(stops)) and result.is_observed()
  claim result.world.contents == box.pack(now.after(stops))
  claim box.has_medicines(now.changed(stops), medicines, result.cartons)

  (contents, refills) = box.try_repack(now, stops) else panic("the layout is for this box")
  next = now.after(stops)
  proof repacking_refills(box, now, stops, grid.world.contents, contents, refills)
  grid.repacked(contents, refills, medicines.map(medicine => box.cartons_of(next, medicine)))
}

// Takes every step that starts in the minute, and brings the watches up to its end.
fn Run.step_through(edit self, minute: Size) {
  proved require @has_begun(minute), minute < @day.minutes.size
  claim @is_after(minute + 1)

  weather = @day.minutes[minute]
  spec (begun, first) = (@trip.begun(minute).world, @trip.steps_in(minute))
  spec var steps = first
  while @milliseconds < (minute + 1) * 60_000 {
    invariant @milliseconds == steps * step_milliseconds(@box.cell_size)
      and @grid.world == begun.after_steps(steps - first, weather)

    // It takes no step that belongs to the next minute.
    invariant first <= steps <= @trip.steps_in(minute + 1)

    @grid.step(weather.air, weather.is_open)
    @milliseconds += step_milliseconds(@box.cell_size)
    spec steps += 1
  }

  @grid.observe()
  prove steps == @trip.steps_in(minute + 1) and weather == @trip.weather(minute)
  prove @grid.world == @trip.after(minute + 1).world
  prove @watch.snapshot(@grid) == Snapshot { ..@trip.begun(minute), world: @grid.world }
  if weather.is_open { @watch.look_under_lid(@grid, weather.air) }
}

// Notes the harms that first happened in the minute that has just ended.
fn Run.note_harms(edit self, minute: Size) {
  proved require @is_after(minute + 1), @has_harms(minute)
  claim @has_harms(minute + 1)

  note_fates(@trip, proof_only(@medicines), edit @fates, @grid, @watch.edge_lid_watch, minute)
  proof unharmed_fates_are_safe(@trip, @fates, @medicines, minute + 1)
  if @frozen is none and @fates.any(fate => fate.frozen is not none) {
    @frozen = find_harm(@watch, @grid, minute, it => (it.cold_margin(), it.history.lowest))
  }

  if @too_warm is none and @fates.any(fate => fate.too_warm is not none) {
    @too_warm = find_harm(@watch, @grid, minute, it => (it.warm_margin(), 0))
  }
}

// Gives this minute to each harm that has no earlier one.
fn note_fates(
  trip: ProofOnly<Trip>,
  medicines: ProofOnly<List<Medicine>>,
  edit fates: [Fate],
  grid: Grid,
  edge_lid_watch: EdgeLidWatch,
  minute: Size,
) {
  proved require trip.is_sound(), grid.world == trip.after(minute + 1).world, grid.is_observed()
  proved require trip.box.has_medicines(trip.layout.during(minute), medicines, grid.cartons)
  proved require edge_lid_watch.checks == trip.after(minute + 1).checks
  proved require trip.follows_fates(fates, medicines, minute)
  claim trip.follows_fates(fates, medicines, minute + 1)

  frozen_at_edge_or_lid = edge_lid_watch.frozen()
  for at, harms in grid.harms() {
    // The fates before this one are up to date.
    invariant every each, its in fates {
      its.medicine == (old fates)[each].medicine
        and trip.has_fate(its, if each < at { minute + 1 } else { minute })
    }

    proof minute_adds_harm(trip, fates[at].medicine, grid.cartons[at], minute)
    edit fate = fates[at]
    is_frozen = harms.is_frozen or frozen_at_edge_or_lid.has(fate.medicine)
    if is_frozen and fate.frozen is none { fate.frozen = minute }
    if harms.is_too_warm and fate.too_warm is none { fate.too_warm = minute }
  }
}

// Only a carton's surface has spots, and what's inside it never fares worse than that.
// `score` gives a spot's margin, and then what breaks a tie.
fn find_harm(watch: SpotWatch, grid: Grid, minute: Size, score: fn(Record) -> (Int, Int)) -> Harm {
  proved require watch.can_read(grid)
  claim result.minute == minute and any record: Record {
    watch.snapshot(grid).has_record(record) and record.spot == result.spot and score(record).0 < 0
  }

  worst = watch.least(grid, score)
  if score(worst).0 >= 0 { panic("a carton was harmed inside before its surface was") }
  Harm { minute, spot: worst.spot }
}

// The thermometer is read on each hour, and at the end.
fn Run.log_readings(edit self, minute: Size) {
  time = @day.start + minute + 1
  if time % 60 == 0 or time == @day.end() { @log.add(time, @grid) }
}

// `arrived` has the grid's totals at the end of the day.
fn Run.check_heat(self, arrived: Totals) {
  claim last Grid.is_in_range returned true

  if not @grid.is_in_range() { panic("a cell overshot its neighbors' temperatures") }
  at_stops = @exchanges.sum(exchange => exchange.gained)
  if arrived.held != @packed_heat + @gained + arrived.gained + at_stops {
    panic("the box didn't gain exactly what crossed its outside")
  }
}

fn Run.outcome(take self, position: Size, arrived: Totals) -> Outcome {
  spec trip = old @trip
  proved require @is_after(trip.length()), @has_harms(trip.length())
  claim result.layout == position and trip.has_verdict(result) and trip.has_fates(result)
  claim trip.has_thermometer(result) and trip.has_extremes(result) and trip.has_cold_margin(result)

  // Of the spots that came equally near to a limit, the least cooled would be the first to warm.
  nearest = @watch.least(@grid, it => (it.margin(), -it.history.lowest))
  deciding = @frozen?.spot else @too_warm?.spot else nearest.spot
  frostiest = @watch.least(@grid, it => (not it.spot.can_freeze, it.cold_margin()))
  whole_day = @day.minutes.size
  Outcome {
    layout: position,
    frozen: @frozen,
    too_warm: @too_warm,
    fates: @fates,
    safe_minutes: min(@frozen?.minute else whole_day, @too_warm?.minute else whole_day),
    coldest: @watch.least(@grid, it => it.history.coldest).history.coldest,
    warmest: @watch.least(@grid, it => -it.history.highest).history.highest,
    margin: nearest.margin(),
    cold_margin: if frostiest.spot.can_freeze { frostiest.cold_margin() } else { none },
    ice_packed: @now.pieces.sum(piece => ice_when_fresh(piece)),
    ice_left: arrived.unmelted,
    gained: @gained + arrived.gained,
    exchanges: @exchanges,
    thermometer: @watch.record(@grid, deciding),
    readings: @log.readings(@grid, deciding),
  }
}

// Whether it has been through so many whole minutes.
spec fn Run.is_after(self, minutes: Int) -> Bool {
  @is_at(@trip.after(minutes), minutes)
    and @now == @layout.during(minutes - 1)
    and @trip.can_repack(minutes)
}

// Whether it has made a minute's stops, and none of its steps.
spec fn Run.has_begun(self, minute: Int) -> Bool {
  @is_at(@trip.begun(minute), minute)
    and @now == @layout.during(minute)
    and @trip.can_repack(minute + 1)
}

// Whether the watch and the grid are at this moment of its trip, with so many minutes stepped.
spec fn Run.is_at(self, moment: Snapshot, minutes: Int) -> Bool {
  @trip.box == @box
    and @trip.day == @day
    and @trip.layout == @layout
    and @trip.is_sound()
    and @layout.has_medicines(@medicines)
    and @milliseconds == @trip.steps_in(minutes) * step_milliseconds(@box.cell_size)
    and @watch.snapshot(@grid) == moment
    and @watch.can_read(@grid)
    and @box.is_packed(@grid.world.contents, @now)
    and @box.has_medicines(@now, @medicines, @grid.cartons)
}

// Whether it has noted just the harms of so many minutes.
spec fn Run.has_harms(self, minutes: Int) -> Bool {
  @trip.first_freezes(@frozen, minutes)
    and @trip.first_overheats(@too_warm, minutes)
    and @trip.follows_fates(@fates, @medicines, minutes)
}
