// Says what a trip's outcome has to be, by the physics. None of this is compiled.
//
// `simulate` claims these of its outcome. The lemmas that help are in src/verdict_proof.stet.
part of trip

import ./contents { Contents, Refill }
import ./day { Minute }
import ./edge_lid_watch { EdgeLidChecks }
import ./frost_risk { could_freeze }
import ./geometry { Point }
import ./physics { World }
import ./snapshot { Snapshot }

// A layout in its box, on a day.
pub spec data Trip { box: CoolBox, layout: Layout, day: Day, contents: Contents }

// It's none if the layout can't be packed in the box, at first or at a stop.
pub spec fn trip_of(box: CoolBox, day: Day, layout: Layout) -> Trip? {
  contents = try box.try_pack(layout)
  trip = Trip { box, layout, day, contents }
  if trip.can_repack(trip.length()) { trip } else { none }
}

spec fn Trip.repacking(self, minute: Int) -> (Contents, List<Refill>)? {
  @box.try_repack(@layout.during(minute - 1), @layout.due(minute))
}

spec fn Trip.can_repack(self, minutes: Int) -> Bool {
  opaque

  every minute in 0..minutes {
    @layout.due(minute).size == 0 or @repacking(minute) is not none
  }
}

// Whether nearness to freezing counts, for each piece.
spec fn Trip.can_freeze(self) -> [Bool] {
  @layout.pieces.map(piece => could_freeze(@box, @layout, @day, piece.item))
}

pub spec fn Trip.length(self) -> Int { @day.minutes.size }

spec fn Trip.weather(self, minute: Int) -> Minute {
  @day.minutes.get(minute) else Minute { air: 0, is_open: false }
}

// A step belongs to the minute that it starts in.
spec fn Trip.steps_in(self, minutes: Int) -> Int {
  opaque

  claim (result - 1) * step_milliseconds(@box.cell_size) < minutes * 60_000
  claim minutes * 60_000 <= result * step_milliseconds(@box.cell_size)

  (minutes * 60_000).ceil_div(step_milliseconds(@box.cell_size))
}

spec fn Trip.steps_of(self, minute: Int) -> Int { @steps_in(minute + 1) - @steps_in(minute) }

// The box after every step of so many minutes.
pub spec fn Trip.after(self, minutes: Int) -> Snapshot {
  opaque

  decreases (minutes, 0)
  claim result.box == @box and result.layout == @layout and result.can_freeze == @can_freeze()
  claim result.previous is not none or result.since == 0
  claim result.checks.are_of(@box, @layout.during(minutes - 1), result.world)

  if minutes <= 0 {
    return Snapshot {
      box: @box,
      layout: @layout,
      can_freeze: @can_freeze(),
      world: World { contents: @contents },
      checks: EdgeLidChecks {
        box: @box,
        pieces: @layout.pieces,
        first: World { contents: @contents },
      },
    }
  }

  (begun, weather) = (@begun(minutes - 1), @weather(minutes - 1))
  world = begun.world.after_steps(@steps_of(minutes - 1), weather)
  ended = Snapshot { ..begun, world }
  if weather.is_open { ended.aired(weather.air) } else { ended }
}

// The box after a minute's stops, and before its first step.
pub spec fn Trip.begun(self, minute: Int) -> Snapshot {
  opaque

  decreases (minute, 1)
  claim result.box == @box and result.layout == @layout and result.can_freeze == @can_freeze()
  claim result.previous is not none or result.since == 0
  claim result.checks.are_of(@box, @layout.during(minute), result.world)

  ended = @after(minute)
  if @layout.due(minute).size == 0 { return ended }
  (contents, refills) = @repacking(minute) else return ended.then(minute, ended.world)
  ended.then(minute, ended.world.repacked(contents, refills))
}

// Whether no carton has been below its freezing point in those minutes, in a cell, at a face or an
// edge, or under the lid. The moment when it's packed counts as the first minute. Like all that
// follows, it only counts the time that a carton is in the box.
pub spec fn Trip.stays_unfrozen(self, minutes: Int) -> Bool {
  opaque

  minutes == 0 or every piece in @layout.pieces {
    every point: Point {
      if piece.item.kind is :carton(limits) {
        not @after(minutes).has_been_below(piece, point, limits.freezes)
      }
    }
  }
}

pub spec fn Trip.stays_cool(self, minutes: Int) -> Bool {
  opaque

  minutes == 0 or every piece in @layout.pieces {
    every point: Point {
      if piece.item.kind is :carton(limits) and piece.block.has(point) {
        @after(minutes).highest(piece.item.name, point) <= limits.warm
      }
    }
  }
}

// Whether it names the first minute in which a carton froze, and a spot that did, or else none has.
pub spec fn Trip.first_freezes(self, frozen: Harm?, minutes: Int) -> Bool {
  Harm { minute, spot } = frozen else return @stays_unfrozen(minutes)
  then = @after(minute + 1)
  minute < minutes
    and @stays_unfrozen(minute)
    and then.has_spot(spot)
    and then.coldest_at(spot) < spot.limits.freezes
}

pub spec fn Trip.first_overheats(self, too_warm: Harm?, minutes: Int) -> Bool {
  Harm { minute, spot } = too_warm else return @stays_cool(minutes)
  then = @after(minute + 1)
  minute < minutes
    and @stays_cool(minute)
    and then.has_spot(spot)
    and then.highest(then.name_at(spot), spot.point) > spot.limits.warm
}

// Whether each harm is found in its first minute, and the safe time ends at the first of them.
pub spec fn Trip.has_verdict(self, outcome: Outcome) -> Bool {
  @first_freezes(outcome.frozen, @length())
    and @first_overheats(outcome.too_warm, @length())
    and outcome.safe_minutes
      == min(outcome.frozen?.minute else @length(), outcome.too_warm?.minute else @length())
}

// Whether any part of a medicine's cartons has been below its freezing point by then.
pub spec fn Trip.has_frozen(self, medicine: Medicine, minutes: Int) -> Bool {
  opaque

  minutes != 0 and any piece in @layout.pieces {
    piece.item.holds(medicine) and any point: Point {
      @after(minutes).has_been_below(piece, point, medicine.limits.freezes)
    }
  }
}

pub spec fn Trip.has_overheated(self, medicine: Medicine, minutes: Int) -> Bool {
  opaque

  minutes != 0 and any piece in @layout.pieces {
    piece.item.holds(medicine) and any point: Point {
      piece.block.has(point)
        and @after(minutes).highest(medicine.name, point) > medicine.limits.warm
    }
  }
}

// Whether `first` is the minute in which something came true, or else it hasn't after `minutes`.
spec fn is_first(first: Size?, minutes: Int, is_true_after: fn(Int) -> Bool) -> Bool {
  minute = first else return not is_true_after(minutes)
  minute < minutes and not is_true_after(minute) and is_true_after(minute + 1)
}

pub spec fn Trip.has_fate(self, fate: Fate, minutes: Int) -> Bool {
  is_first(fate.frozen, minutes, count => @has_frozen(fate.medicine, count))
    and is_first(fate.too_warm, minutes, count => @has_overheated(fate.medicine, count))
}

// Whether each medicine that's carried has just one fate, with the first minute of each harm.
pub spec fn Trip.has_fates(self, outcome: Outcome) -> Bool {
  (every fate in outcome.fates { @has_fate(fate, @length()) })
    and @layout.has_medicines(outcome.fates.map(fate => fate.medicine))
}

// Whether the thermometer is on a carton where one first froze, or else first got too warm, or
// else has the least margin. Its lowest and highest are that spot's.
pub spec fn Trip.has_thermometer(self, outcome: Outcome) -> Bool {
  (end, thermometer) = (@after(@length()), outcome.thermometer)
  end.has_record(thermometer) and match (outcome.frozen, outcome.too_warm) {
    (some(harm), _) | (none, some(harm)) => thermometer.spot == harm.spot
    (none, none) => every other: Record {
      not end.has_record(other) or thermometer.margin() <= other.margin()
    }
  }
}

// Whether it has the coldest and the warmest that any spot has been, and the least margin.
pub spec fn Trip.has_extremes(self, outcome: Outcome) -> Bool {
  end = @after(@length())
  (any record: Record {
    end.has_record(record) and record.history.coldest == outcome.coldest
  })
    and (any record: Record {
      end.has_record(record) and record.history.highest == outcome.warmest
    })
    and (any record: Record { end.has_record(record) and record.margin() == outcome.margin })
    and every other: Record {
      not end.has_record(other)
        or (outcome.coldest <= other.history.coldest
          and other.history.highest <= outcome.warmest
          and outcome.margin <= other.margin())
    }
}

// Whether it has the least distance above a freezing point, of the spots for which that counts.
pub spec fn Trip.has_cold_margin(self, outcome: Outcome) -> Bool {
  end = @after(@length())
  (outcome.cold_margin is none or any record: Record {
    end.has_record(record)
      and record.spot.can_freeze
      and record.cold_margin() == outcome.cold_margin
  })
    and every other: Record {
      not (end.has_record(other) and other.spot.can_freeze)
        or (outcome.cold_margin is some(least) and least <= other.cold_margin())
    }
}

// Whether no medicine is harmed in those minutes.
pub spec fn Trip.stays_safe(self, minutes: Int) -> Bool {
  @stays_unfrozen(minutes) and @stays_cool(minutes)
}

// Whether none of one medicine's cartons is harmed in those minutes, whatever happens to others.
pub spec fn Trip.keeps_safe(self, medicine: Medicine, minutes: Int) -> Bool {
  not @has_frozen(medicine, minutes) and not @has_overheated(medicine, minutes)
}

// How long an outcome says that a medicine stays safe.
pub spec fn Outcome.own_time(self, medicine: Medicine, day: Day) -> Int {
  fate = @fates.first_where(it => it.medicine == medicine)
  min(fate?.frozen else day.minutes.size, fate?.too_warm else day.minutes.size)
}

// The last three say what follows from all that, in a user's terms. Their claims are the promises,
// and the lines below those are only the proofs.

// A layout is called frozen just when it is, and is called safe for just as long as it is.
pub proof fn verdicts_are_true(trip: Trip, outcome: Outcome, minutes: Int) {
  require trip.has_verdict(outcome), 0 <= minutes <= trip.length()
  claim (outcome.frozen is none) == trip.stays_unfrozen(trip.length())
  claim (minutes <= outcome.safe_minutes) == trip.stays_safe(minutes)

  harm_lasts(trip, minutes, outcome.frozen?.minute else trip.length())
  harm_lasts(trip, minutes, outcome.too_warm?.minute else trip.length())
  if outcome.frozen is some(harm) {
    harm_lasts(trip, harm.minute + 1, trip.length())
    harm_lasts(trip, harm.minute + 1, minutes)
  }

  if outcome.too_warm is some(harm) { harm_lasts(trip, harm.minute + 1, minutes) }
}

// By any time in the trip, the medicines that are said to be harmed are just those that are.
pub proof fn fates_are_true(trip: Trip, outcome: Outcome, medicine: Medicine, minutes: Int) {
  require trip.has_fates(outcome), 0 <= minutes <= trip.length()
  claim trip.has_frozen(medicine, minutes) == any fate in outcome.fates {
    fate.medicine == medicine and fate.frozen is some(minute) and minute < minutes
  }

  claim trip.has_overheated(medicine, minutes) == any fate in outcome.fates {
    fate.medicine == medicine and fate.too_warm is some(minute) and minute < minutes
  }

  prove outcome.fates.map(fate => fate.medicine).has(medicine)
    == any piece in trip.layout.pieces { piece.item.holds(medicine) }
  prove every fate in outcome.fates {
    if fate.medicine == medicine {
      trip.has_frozen(medicine, minutes) == ((fate.frozen else minutes) < minutes)
        and trip.has_overheated(medicine, minutes) == ((fate.too_warm else minutes) < minutes)
    }
  } by {
    (frozen, too_warm) = (fate.frozen else trip.length(), fate.too_warm else trip.length())
    medicine_stays_harmed(trip, medicine, minutes, frozen)
    medicine_stays_harmed(trip, medicine, frozen + 1, minutes)
    medicine_stays_harmed(trip, medicine, minutes, too_warm)
    medicine_stays_harmed(trip, medicine, too_warm + 1, minutes)
  }
}

// A medicine is called safe for just as long as it is.
pub proof fn own_time_is_true(trip: Trip, outcome: Outcome, medicine: Medicine, minutes: Int) {
  require trip.has_fates(outcome), 0 <= minutes <= trip.length()
  claim 0 <= outcome.own_time(medicine, trip.day) <= trip.length()
  claim (minutes <= outcome.own_time(medicine, trip.day)) == trip.keeps_safe(medicine, minutes)

  fates_are_true(trip, outcome, medicine, minutes)
  if outcome.fates.first_where(it => it.medicine == medicine) is some(fate) {
    medicine_stays_harmed(trip, medicine, minutes, fate.frozen else trip.length())
    medicine_stays_harmed(trip, medicine, minutes, fate.too_warm else trip.length())
  }
}
