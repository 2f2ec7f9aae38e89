// Proves that a medicine is judged for just as long as it's in the box. None of this is compiled.
part of trip

import ./edge_lid_watch { Airing, airing_is_checked, edges_are_checked }
import ./packing { Piece, cartons_stay_until_taken }
import ./physics { steps_widen_extremes }

// Whether a cell or a face of a medicine's cartons, where they were put, has been below its
// freezing point since the last stop. That includes the moment straight after it.
pub spec fn leg_freezes(moment: Snapshot, medicine: Medicine) -> Bool {
  opaque

  any piece in moment.layout.pieces {
    piece.item.holds(medicine) and any point: Point {
      any site: Site {
        piece.block.has_site(point, site)
          and moment.leg_lowest(point, site) < medicine.limits.freezes
      }
    }
  }
}

pub spec fn leg_overheats(moment: Snapshot, medicine: Medicine) -> Bool {
  opaque

  any piece in moment.layout.pieces {
    piece.item.holds(medicine) and any point: Point {
      piece.block.has(point) and moment.leg_highest(point) > medicine.limits.warm
    }
  }
}

// Whether a medicine's cartons have frozen at an edge or under the lid since the last stop.
pub spec fn leg_freezes_at_edge_or_lid(moment: Snapshot, medicine: Medicine) -> Bool {
  any piece in moment.layout.pieces { moment.checks.freezes(piece, medicine) }
}

// A minute counts against a medicine just when it's in the box then. Earlier harm always does.
pub proof fn judged_while_carried(trip: Trip, medicine: Medicine, minute: Int) {
  spec (next, is_carried) = (trip.after(minute + 1), trip.layout.carries(medicine.name, minute))

  require minute >= 0

  claim trip.has_frozen(medicine, minute + 1)
    == (trip.has_frozen(medicine, minute)
      or (is_carried
        and (leg_freezes(next, medicine) or leg_freezes_at_edge_or_lid(next, medicine))))
  claim trip.has_overheated(medicine, minute + 1)
    == (trip.has_overheated(medicine, minute) or (is_carried and leg_overheats(next, medicine)))

  minute_is_recorded(trip, medicine.name, minute)
}

// A face that fresh ice freezes is frozen in the stop's own minute, however soon it thaws.
pub proof fn fresh_frost_counts(trip: Trip, piece: Piece, point: Point, site: Site, minute: Int) {
  spec (begun, cell) = (trip.begun(minute).world, trip.box.to_grid(point))

  require trip.layout.pieces.has(piece), piece.block.has_site(point, site)
  require minute >= 0, trip.layout.carries(piece.item.name, minute)

  claim if piece.item.kind is :carton(limits)
      and begun.temperature_at(site, cell.x, cell.y, cell.z) < limits.freezes {
    not trip.stays_unfrozen(minute + 1)
  }

  minute_is_recorded(trip, piece.item.name, minute)
  Coordinates { x, y, z } = cell
  steps_widen_extremes(begun, trip.steps_of(minute), trip.weather(minute), site, x, y, z)
}

// So is an edge or a corner, when it's packed or straight after a stop. `other` is the cell beyond.
pub proof fn edge_frost_counts(trip: Trip, piece: Piece, point: Point, other: Point, minute: Int) {
  spec checks = EdgeLidChecks {
    box: trip.box,
    pieces: trip.layout.during(minute).pieces,
    first: trip.begun(minute).world,
  }

  require trip.layout.pieces.has(piece), piece.block.has(point), checks.has_edge(point, other)
  require minute == 0 or trip.layout.due(minute).size > 0
  require trip.layout.carries(piece.item.name, minute)

  claim if piece.item.kind is :carton(limits) and checks.edge(point, other) < limits.freezes {
    not trip.stays_unfrozen(minute + 1)
  }

  edges_are_checked(checks, point, other)
  edge_lid_is_recorded(trip, piece.item.name, minute, point)
  prove every limit: Int {
    limit <= checks.edge(point, other) or trip.after(minute + 1).has_been_below(piece, point, limit)
  }
}

// A face that an open lid's air has frozen as a minute ends is frozen in that minute.
pub proof fn lid_frost_counts(trip: Trip, piece: Piece, point: Point, minute: Int) {
  spec (checks, next) = (trip.begun(minute).checks, trip.after(minute + 1))
  spec face = checks.lid_face(Airing { world: next.world, air: trip.weather(minute).air }, point)

  require trip.layout.pieces.has(piece), piece.block.has(point), checks.is_exposed(point)
  require trip.weather(minute).is_open, trip.layout.carries(piece.item.name, minute)

  claim if piece.item.kind is :carton(limits) and face < limits.freezes {
    not trip.stays_unfrozen(minute + 1)
  }

  airing_is_checked(checks, next.world, trip.weather(minute).air, point)
  edge_lid_is_recorded(trip, piece.item.name, minute, point)
  prove every limit: Int { limit <= face or next.has_been_below(piece, point, limit) }
}

// Once a medicine is out of the box, nothing changes what it has been through, even in that minute.
pub proof fn taken_is_left_alone(trip: Trip, name: Text, minute: Int, later: Int) {
  spec (then, end) = (trip.after(minute), trip.after(later))

  require not trip.layout.carries(name, minute), minute <= later
  decreases later - minute

  claim every point: Point {
    end.highest(name, point) == then.highest(name, point)
      and end.edge_lid_lowest(name, point) == then.edge_lid_lowest(name, point)
      and every site: Site {
        end.lowest_at(name, point, site) == then.lowest_at(name, point, site)
      }
  }

  if minute < later {
    taken_is_left_alone(trip, name, minute, later - 1)
    minute_is_recorded(trip, name, later - 1)
  }
}

// There's no stop within a leg.
proof fn leg_is_unbroken(trip: Trip, minutes: Int) {
  spec since = trip.after(minutes).since

  decreases minutes

  claim 0 <= since <= max(minutes - 1, 0)
  claim every stop in trip.layout.stops { not (since < stop.minute < minutes) }

  unfold trip.after(minutes)
  if minutes > 0 { leg_is_unbroken(trip, minutes - 1) }
}

// What one more minute adds to the record of each point, for a medicine.
proof fn minute_is_recorded(trip: Trip, name: Text, minute: Int) {
  spec (was, next) = (trip.after(minute), trip.after(minute + 1))
  spec is_carried = trip.layout.carries(name, minute)

  require minute >= 0

  claim every point: Point {
    every site: Site {
      (before, now) = (was.lowest_at(name, point, site), next.leg_lowest(point, site))
      next.lowest_at(name, point, site) == (if is_carried { min(before, now) } else { before })
        and (minute > 0 or now <= before)
    }
  } by {
    point_is_recorded(trip, name, minute, point, site)
  }

  claim every point: Point {
    (before, now) = (was.highest(name, point), next.leg_highest(point))
    next.highest(name, point) == (if is_carried { max(before, now) } else { before })
      and (minute > 0 or now >= before)
  } by {
    point_is_recorded(trip, name, minute, point, :middle)
  }

  claim every point: Point {
    (before, now) = (was.edge_lid_lowest(name, point), next.checks.lowest(point))
    next.edge_lid_lowest(name, point) == (if is_carried { min(before, now) } else { before })
      and (minute > 0 or now <= before)
  } by {
    edge_lid_is_recorded(trip, name, minute, point)
  }
}

proof fn edge_lid_is_recorded(trip: Trip, name: Text, minute: Int, point: Point) {
  spec (was, next) = (trip.after(minute), trip.after(minute + 1))
  spec (before, now) = (was.edge_lid_lowest(name, point), next.checks.lowest(point))

  require minute >= 0

  claim next.edge_lid_lowest(name, point)
    == if trip.layout.carries(name, minute) { min(before, now) } else { before }
  claim minute > 0 or now <= before

  leg_is_unbroken(trip, minute)
  if trip.layout.due(minute).size > 0 { prove next.previous == was and minute > 0 }
}

proof fn point_is_recorded(trip: Trip, name: Text, minute: Int, point: Point, site: Site) {
  spec (was, next) = (trip.after(minute), trip.after(minute + 1))
  spec is_carried = trip.layout.carries(name, minute)
  spec (low, high) = (was.lowest_at(name, point, site), was.highest(name, point))

  require minute >= 0

  claim next.lowest_at(name, point, site)
    == if is_carried { min(low, next.leg_lowest(point, site)) } else { low }
  claim next.highest(name, point)
    == if is_carried { max(high, next.leg_highest(point)) } else { high }
  claim minute > 0 or (next.leg_lowest(point, site) <= low and next.leg_highest(point) >= high)

  begun = trip.begun(minute)
  Coordinates { x, y, z } = trip.box.to_grid(point)
  steps_widen_extremes(begun.world, trip.steps_of(minute), trip.weather(minute), site, x, y, z)
  leg_is_unbroken(trip, minute)

  // A stop starts a new leg, and the old one stays as it ended.
  if trip.layout.due(minute).size > 0 { prove next.previous == was and minute > 0 }
}

// The grid watches just the cartons that are in the box.
proof fn cartons_are_carried(trip: Trip, medicine: Medicine, cartons: Cartons, minute: Int) {
  require trip.box.has_cartons(trip.layout.during(minute).pieces, medicine, cartons)
  claim if trip.layout.carries(medicine.name, minute) {
    trip.box.has_cartons(trip.layout.pieces, medicine, cartons)
  } else {
    cartons.blocks.size == 0
  }

  cartons_stay_until_taken(trip.layout, minute)
}

// So does the watch on edges and the lid.
proof fn checks_are_of_carried(trip: Trip, medicine: Medicine, minute: Int) {
  spec next = trip.after(minute + 1)
  claim next.checks.has_frozen(medicine)
    == (trip.layout.carries(medicine.name, minute) and leg_freezes_at_edge_or_lid(next, medicine))

  cartons_stay_until_taken(trip.layout, minute)
}

// What the grid and that watch say of a medicine's cartons is what a minute adds to its harm.
proof fn minute_adds_harm(trip: Trip, medicine: Medicine, cartons: Cartons, minute: Int) {
  spec next = trip.after(minute + 1)

  require trip.box.has_cartons(trip.layout.during(minute).pieces, medicine, cartons)
  require trip.is_sound(), minute >= 0

  claim trip.has_frozen(medicine, minute + 1)
    == (trip.has_frozen(medicine, minute)
      or next.world.has_frozen(cartons)
      or next.checks.has_frozen(medicine))
  claim trip.has_overheated(medicine, minute + 1)
    == (trip.has_overheated(medicine, minute) or next.world.has_overheated(cartons))

  judged_while_carried(trip, medicine, minute)
  cartons_are_carried(trip, medicine, cartons, minute)
  checks_are_of_carried(trip, medicine, minute)
  if trip.layout.carries(medicine.name, minute) {
    cartons_share_frost(trip, next, medicine, cartons)
    cartons_share_warmth(trip, next, medicine, cartons)
  }
}
