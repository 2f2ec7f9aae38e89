// Takes one layout through the day.
part stages, verdict, verdict_proof, legs_proof, taken_margin_proof

import ./day { Day, Reading }
import ./exchange { Exchange }
import ./heat { Temperature }
import ./packing { CoolBox, Layout, Medicine }
import ./spot { Record, Spot }

// The minute of the day in which a harm first happened, and the spot that it was worst at.
pub data Harm { minute: Size, spot: Spot }

// The first minutes in which any carton of a medicine froze, and got too warm.
pub data Fate { medicine: Medicine, frozen: Size? = none, too_warm: Size? = none }

pub data Outcome {
  layout: Size,  // its position in the plan
  frozen: Harm?,
  too_warm: Harm?,
  fates: List<Fate>,  // one for each medicine
  safe_minutes: Size,
  coldest: Temperature,  // of any medicine, at any time
  warmest: Temperature,
  margin: Int,        // the nearest that any medicine came to a limit, or below 0 if one went past
  cold_margin: Int?,  // the nearest to freezing, of the spots for which that counts, if any does
  ice_packed: Int,    // what the last packs held when they went in, as the heat that would melt it
  ice_left: Int,
  gained: Int,                // through the walls and the lid
  exchanges: List<Exchange>,  // one for each stop, by time and then by line
  thermometer: Record,
  readings: List<Reading>,  // what it should show, on each hour and at the end
}

pub fn Outcome.is_safe(self) -> Bool { @frozen is none and @too_warm is none }

// The minutes before one medicine's first harm. With none it's the whole day, even for a medicine
// that's taken out.
pub fn Outcome.safe_minutes_of(self, medicine: Medicine, day: Day) -> Size {
  claim result == @own_time(medicine, day)

  fate = @fates.first_where(it => it.medicine == medicine) else panic("every layout carries it")
  min(fate.frozen else day.minutes.size, fate.too_warm else day.minutes.size)
}

// It runs to the end of the day whatever happens, since a medicine that gets too warm may still
// be frozen later.
pub fn simulate(
  box: CoolBox,
  day: Day,
  layouts: [Layout],
  position: Size,
  bands: Size = 1,
) -> Outcome {
  require position < layouts.size
  claim result.layout == position

  // No harm goes unnoticed, and none is made up.
  claim trip_of(box, day, layouts[position]) is some(trip) and trip.has_verdict(result)

  // Every medicine that's harmed has its own first minute, and no other has one.
  claim trip_of(box, day, layouts[position]) is some(trip) and trip.has_fates(result)

  // The thermometer goes on a carton, at the spot that decides the verdict.
  claim trip_of(box, day, layouts[position]) is some(trip)
    and trip.has_thermometer(result)
    and trip.has_extremes(result)
    and trip.has_cold_margin(result)

  // The range of temperatures is checked after the last step too.
  claim last Grid.is_in_range returned true
  claim before Grid.step { Grid.is_in_range never called }

  var run = Run(box, day, layouts[position], bands)
  spec trip = run.trip
  for minute in 0..day.minutes.size {
    invariant run.trip == trip and run.is_after(minute) and run.has_harms(minute)

    run = run.after_stops(minute)
    run.step_through(minute)
    run.note_harms(minute)
    run.log_readings(minute)
  }

  prove trip_of(box, day, layouts[position]) == trip
  arrived = run.grid.totals()
  run.check_heat(arrived)
  run.outcome(position, arrived)
}
