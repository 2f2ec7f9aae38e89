// Lemmas that help to prove what src/verdict.stet promises. None of this is compiled.
part of trip

import ./contents { Cartons }
import ./geometry { Coordinates, Site }

spec fn Trip.is_sound(self) -> Bool {
  @layout.room == @box.inside and @contents.extent == @box.outside()
}

// Whether each medicine has its fate so far, in order.
spec fn Trip.follows_fates(self, fates: [Fate], medicines: [Medicine], minutes: Int) -> Bool {
  opaque

  fates.map(fate => fate.medicine) == medicines and every fate in fates { @has_fate(fate, minutes) }
}

proof fn cartons_share_frost(trip: Trip, then: Snapshot, medicine: Medicine, cartons: Cartons) {
  require trip.box.has_cartons(trip.layout.pieces, medicine, cartons)
  require trip.is_sound(), then.box == trip.box, then.layout == trip.layout
  claim leg_freezes(then, medicine) == then.world.has_frozen(cartons)

  limits = medicine.limits
  prove every piece in trip.layout.pieces {
    every point: Point {
      every site: Site {
        if piece.item.holds(medicine) and piece.block.has_site(point, site) {
          then.leg_lowest(point, site) >= limits.freezes or then.world.has_frozen(cartons)
        }
      }
    }
  } by {
    block = cartons.blocks.first_where(it => trip.box.puts(piece.block, it)) else never
    prove block.has_site(trip.box.grid_point(point), site)
  }

  prove every block in cartons.blocks {
    every point: Point {
      every site: Site {
        if block.has_site(point, site) {
          then.world.lowest_at(site, point.x, point.y, point.z) >= limits.freezes
            or leg_freezes(then, medicine)
        }
      }
    }
  } by {
    piece = trip.layout.pieces.first_where(
      it => it.item.holds(medicine) and trip.box.puts(it.block, block)
    ) else never
    Coordinates { x, y, z } = trip.box.from_grid(point)
    prove piece.block.has_site(Point { x, y, z }, site)
  }
}

proof fn cartons_share_warmth(trip: Trip, then: Snapshot, medicine: Medicine, cartons: Cartons) {
  require trip.box.has_cartons(trip.layout.pieces, medicine, cartons)
  require trip.is_sound(), then.box == trip.box, then.layout == trip.layout
  claim leg_overheats(then, medicine) == then.world.has_overheated(cartons)

  limits = medicine.limits
  prove every block in cartons.blocks {
    every point: Point {
      if block.has(point) {
        then.world.highest(point.x, point.y, point.z) <= limits.warm
          or leg_overheats(then, medicine)
      }
    }
  } by {
    Coordinates { x, y, z } = trip.box.from_grid(point)
    prove then.leg_highest(Point { x, y, z }) == then.world.highest(point.x, point.y, point.z)
  }
}

proof fn unharmed_fates_are_safe(trip: Trip, fates: [Fate], medicines: [Medicine], minutes: Int) {
  require trip.follows_fates(fates, medicines, minutes), trip.layout.has_medicines(medicines)
  claim trip.stays_unfrozen(minutes) or any fate in fates { fate.frozen is not none }
  claim trip.stays_cool(minutes) or any fate in fates { fate.too_warm is not none }

  prove every piece in trip.layout.pieces {
    if piece.item.kind is :carton(_) {
      any fate in fates { piece.item.holds(fate.medicine) }
    }
  } by {
    :carton(limits) = piece.item.kind else never
    medicine = Medicine { name: piece.item.name, limits }
    prove fates.map(fate => fate.medicine).count_of(medicine) == 1
  }
}

proof fn medicine_stays_harmed(trip: Trip, medicine: Medicine, early: Int, late: Int) {
  claim if 0 <= early <= late and trip.has_frozen(medicine, early) {
    trip.has_frozen(medicine, late)
  }

  claim if 0 <= early <= late and trip.has_overheated(medicine, early) {
    trip.has_overheated(medicine, late)
  }

  records_only_widen(trip, early, late)
}

proof fn harm_lasts(trip: Trip, early: Int, late: Int) {
  claim if 0 <= early <= late and trip.stays_unfrozen(late) { trip.stays_unfrozen(early) }
  claim if 0 <= early <= late and trip.stays_cool(late) { trip.stays_cool(early) }

  records_only_widen(trip, early, late)
}

// What's been harmed stays harmed.
proof fn records_only_widen(trip: Trip, early: Int, late: Int) {
  claim every name: Text {
    if 0 <= early <= late { widens_to(trip.after(early), trip.after(late), name) }
  } by {
    record_only_widens(trip, name, early, late)
  }
}

spec fn widens_to(moment: Snapshot, later: Snapshot, name: Text) -> Bool {
  (every point: Point { later.highest(name, point) >= moment.highest(name, point) })
    and (every point: Point {
      later.edge_lid_lowest(name, point) <= moment.edge_lid_lowest(name, point)
    })
    and every point: Point {
      every site: Site {
        later.lowest_at(name, point, site) <= moment.lowest_at(name, point, site)
      }
    }
}

proof fn record_only_widens(trip: Trip, name: Text, early: Int, late: Int) {
  require 0 <= early <= late
  decreases late - early
  claim widens_to(trip.after(early), trip.after(late), name)

  if early < late {
    record_only_widens(trip, name, early, late - 1)
    minute_is_recorded(trip, name, late - 1)
  }
}
