// Proves that nothing later changes a taken medicine's margin. None of this is compiled.
part of trip

import ./packing { Item }

// Whether two trips are packed alike, and have the same air, lid and stops before a minute. In that
// minute and later, they may differ in any way.
pub spec fn Trip.agrees_before(self, other: Trip, minute: Int) -> Bool {
  @box == other.box
    and @contents == other.contents
    and are_packed_alike(@layout, other.layout)
    and 0 < minute <= min(@length(), other.length())
    and every earlier in 0..minute {
      @weather(earlier) == other.weather(earlier)
        and @layout.due(earlier) == other.layout.due(earlier)
    }
}

spec fn are_packed_alike(one: Layout, other: Layout) -> Bool {
  one.name == other.name and one.room == other.room and one.pieces == other.pieces
}

// Whether the cartons of this name are taken out in just this minute.
pub spec fn Trip.takes(self, name: Text, minute: Int) -> Bool {
  @layout.carries(name, minute - 1) and not @layout.carries(name, minute)
}

// Nothing in or after the minute that a medicine is taken out changes its spots' records. A record
// has all that a margin depends on, including whether its nearness to freezing counts.
pub proof fn taken_keeps_margin(one: Trip, other: Trip, minute: Int, record: Record) {
  spec (end, other_end) = (one.after(one.length()), other.after(other.length()))
  spec name = end.name_at(record.spot)

  require one.agrees_before(other, minute), one.takes(name, minute), other.takes(name, minute)
  require end.has_record(record)

  claim other_end.has_record(record)

  piece = one.layout.pieces.get(record.spot.piece) else never
  trips_run_alike(one, other, name, minute, minute)
  taken_is_left_alone(one, name, minute, one.length())
  taken_is_left_alone(other, name, minute, other.length())
  prove have_same_past(end, other_end, name)
  frost_is_shared(one, other, piece.item, minute)
  frost_is_shared(other, one, piece.item, minute)
}

spec fn have_same_past(one: Snapshot, other: Snapshot, name: Text) -> Bool {
  (every point: Point { one.highest(name, point) == other.highest(name, point) })
    and (every point: Point {
      one.edge_lid_lowest(name, point) == other.edge_lid_lowest(name, point)
    })
    and every point: Point {
      every site: Site {
        one.lowest_at(name, point, site) == other.lowest_at(name, point, site)
      }
    }
}

proof fn trips_run_alike(one: Trip, other: Trip, name: Text, minute: Int, minutes: Int) {
  require one.agrees_before(other, minute), 0 <= minutes <= minute
  require one.layout.carries(name, minute - 1), other.layout.carries(name, minute - 1)
  decreases minutes

  claim have_same_past(one.after(minutes), other.after(minutes), name)

  boxes_run_alike(one, other, minute, minutes)
  if minutes > 0 {
    trips_run_alike(one, other, name, minute, minutes - 1)
    minute_is_recorded(one, name, minutes - 1)
    minute_is_recorded(other, name, minutes - 1)
  }
}

proof fn boxes_run_alike(one: Trip, other: Trip, minute: Int, minutes: Int) {
  spec (now, other_now) = (one.after(minutes), other.after(minutes))

  require one.agrees_before(other, minute), 0 <= minutes <= minute
  decreases minutes

  claim are_packed_alike(one.layout.during(minutes - 1), other.layout.during(minutes - 1))
  claim now.world == other_now.world and now.checks == other_now.checks

  if minutes > 0 {
    last = minutes - 1
    boxes_run_alike(one, other, minute, last)
    prove one.begun(last).world == other.begun(last).world
    prove one.begun(last).checks == other.begun(last).checks
    prove one.steps_of(last) == other.steps_of(last)
  }
}

proof fn frost_is_shared(one: Trip, other: Trip, item: Item, minute: Int) {
  require one.agrees_before(other, minute)
  require one.takes(item.name, minute), other.takes(item.name, minute)
  claim if could_freeze(one.box, one.layout, one.day, item) {
    could_freeze(other.box, other.layout, other.day, item)
  }

  prove every at, weather in one.day.minutes {
    if one.layout.carries(item.name, at) {
      other.day.minutes.get(at) == weather and other.layout.carries(item.name, at)
    }
  }
}
