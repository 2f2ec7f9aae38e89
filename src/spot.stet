// The places on a carton that are judged, and how near each has come to its limits.
import ./contents { Limits }
import ./geometry { Point }
import ./history { History }
import ./packing { Piece }

// A cell on a carton's surface. All of a carton starts at one temperature and heat gets in through
// the surface, so the inside never gets colder or warmer than the surface has been.
pub data Spot {
  piece: Size,  // the carton's position in its layout
  point: Point,
  limits: Limits,
  can_freeze: Bool,  // whether anything below the carton's freezing point comes before it leaves
}

// Whether it's on the surface of one of the pieces that's a carton, and has that carton's limits.
pub spec fn Spot.is_among(self, pieces: [Piece], can_freeze: [Bool]) -> Bool {
  pieces.get(@piece) is some(carton)
    and carton.item.kind == :carton(@limits)
    and carton.block.has(@point)
    and carton.block.is_on_surface(@point)
    and can_freeze.get(@piece) == @can_freeze
}

// Goes through the spots a carton at a time, from its lowest, frontmost and leftmost cell.
pub type Spots { pieces: [Piece], can_freeze: [Bool], piece: Size = 0, last: Point? = none }
  claim if @last is some(point) { @pieces.get(@piece) is some(its) and its.block.has(point) }

// `can_freeze` has that of each piece's spots.
pub fn Spots.new(pieces: [Piece], can_freeze: [Bool]) -> Spots {
  claim every spot: Spot { result.has_left(spot) == spot.is_among(pieces, can_freeze) }

  Spots { pieces, can_freeze }
}

// Whether the spot is still to come.
pub spec fn Spots.has_left(self, spot: Spot) -> Bool {
  spot.is_among(@pieces, @can_freeze)
    and (spot.piece > @piece or (spot.piece == @piece and spot.point.is_after(@last)))
}

pub Spots is Iterator {
  fn next(edit self) -> Spot? {
    claim every spot: Spot {
      (old self).has_left(spot) == (result == spot or @has_left(spot))
    }

    claim every spot: Spot { result is not none or not @has_left(spot) }

    while @pieces.get(@piece) is some(piece) {
      invariant every spot: Spot { @has_left(spot) == (old self).has_left(spot) }

      if piece.item.kind is :carton(limits) and piece.block.next_on_surface(@last) is some(point) {
        @last = point
        return Spot { piece: @piece, point, limits, can_freeze: @can_freeze[@piece] }
      }

      (@piece, @last) = (@piece + 1, none)
    }

    none
  }
}

// What a spot has been through.
pub data Record { spot: Spot, history: History }

// These are below 0 once the medicine is harmed.
pub fn Record.cold_margin(self) -> Int { Int(@history.coldest) - @spot.limits.freezes }
pub fn Record.warm_margin(self) -> Int { Int(@spot.limits.warm) - @history.highest }

// A carton that lies on melting ice gets very near to 0 °C, but that alone is no danger.
pub fn Record.margin(self) -> Int {
  if @spot.can_freeze { min(@cold_margin(), @warm_margin()) } else { @warm_margin() }
}
