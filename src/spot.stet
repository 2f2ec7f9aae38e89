// The places on a carton that are judged, and how near each has come to its limits.
import ./contents { Limits }
import ./geometry { Point }
import ./heat { Temperature }

// A cell of a carton.
pub data Spot {
  piece: Size,  // the carton's position in its layout
  point: Point,
  limits: Limits,
  can_freeze: Bool,  // whether anything below the carton's freezing point comes before it leaves
}

// What a spot has been through. `lowest` and `highest` are its cell's, which a thermometer shows.
// `coldest` is the lowest that it has been in its cell, at a face or an edge, or under the lid.
pub data Record { spot: Spot, lowest: Temperature, highest: Temperature, coldest: Temperature }

// These are below 0 once the medicine is harmed.
pub fn Record.cold_margin(self) -> Int { Int(@coldest) - @spot.limits.freezes }
pub fn Record.warm_margin(self) -> Int { Int(@spot.limits.warm) - @highest }

// A carton that lies on melting ice gets very near to 0 °C, but that alone is no danger.
pub fn Record.margin(self) -> Int {
  if @spot.can_freeze { min(@cold_margin(), @warm_margin()) } else { @warm_margin() }
}

pub fn Record.joined(self, later: Record) -> Record {
  Record {
    spot: @spot,
    lowest: min(@lowest, later.lowest),
    highest: max(@highest, later.highest),
    coldest: min(@coldest, later.coldest),
  }
}
