// Says what a spot has really been through, by the physics. None of this is compiled.
import ./edge_lid_watch { EdgeLidChecks }
import ./geometry { Coordinates, Point, Site }
import ./packing { CoolBox, Layout, Piece }
import ./physics { World }
import ./spot { Record, Spot }

// A layout in its box, at one moment. `can_freeze` has that of each piece's spots.
//
// Stops divide a trip into *legs*. `world` is the present one, which began in the minute `since`.
pub spec data Snapshot {
  box: CoolBox,
  layout: Layout,
  can_freeze: List<Bool>,
  world: World,
  checks: EdgeLidChecks,
  since: Int = 0,
  previous: Snapshot? = none,  // as the leg before it ended
}

// The same trip, as a new leg begins.
pub spec fn Snapshot.then(self, minute: Int, world: World) -> Snapshot {
  checks = EdgeLidChecks { box: @box, pieces: @layout.during(minute).pieces, first: world }
  Snapshot { ..self, world, checks, since: minute, previous: self }
}

// The same moment, as the end of a minute in which the lid was open to this air.
pub spec fn Snapshot.aired(self, air: Int) -> Snapshot {
  Snapshot { ..self, checks: @checks.aired(@world, air) }
}

// What a point of the box's inside has been through in the present leg.
pub spec fn Snapshot.leg_lowest(self, point: Point, site: Site) -> Int {
  Coordinates { x, y, z } = @box.to_grid(point)
  @world.lowest_at(site, x, y, z)
}

pub spec fn Snapshot.leg_highest(self, point: Point) -> Int {
  Coordinates { x, y, z } = @box.to_grid(point)
  @world.highest(x, y, z)
}

// The same, in all of the legs that carried a medicine.
pub spec fn Snapshot.lowest_at(self, name: Text, point: Point, site: Site) -> Int {
  opaque

  now = @leg_lowest(point, site)
  ended = @previous else return now
  before = ended.lowest_at(name, point, site)
  if @layout.carries(name, @since) { min(before, now) } else { before }
}

pub spec fn Snapshot.highest(self, name: Text, point: Point) -> Int {
  opaque

  now = @leg_highest(point)
  ended = @previous else return now
  before = ended.highest(name, point)
  if @layout.carries(name, @since) { max(before, now) } else { before }
}

// The coldest that it has been at its edges, at its corners or under an open lid, in those legs.
pub spec fn Snapshot.edge_lid_lowest(self, name: Text, point: Point) -> Int {
  opaque

  now = @checks.lowest(point)
  ended = @previous else return now
  before = ended.edge_lid_lowest(name, point)
  if @layout.carries(name, @since) { min(before, now) } else { before }
}

// Whether a carton's cell has been below a temperature, anywhere that it's judged.
pub spec fn Snapshot.has_been_below(self, piece: Piece, point: Point, limit: Int) -> Bool {
  (piece.block.has(point) and @edge_lid_lowest(piece.item.name, point) < limit) or any site: Site {
    piece.block.has_site(point, site) and @lowest_at(piece.item.name, point, site) < limit
  }
}

pub spec fn Snapshot.name_at(self, spot: Spot) -> Text {
  @layout.pieces.get(spot.piece)?.item.name else ""
}

// The lowest that a spot has been in its cell, at a face or an edge, or under the lid.
pub spec fn Snapshot.coldest_at(self, spot: Spot) -> Int {
  opaque

  claim if @layout.pieces.get(spot.piece) is some(piece) and piece.block.has(spot.point) {
    (every site: Site {
      not piece.block.has_site(spot.point, site)
        or result <= @lowest_at(piece.item.name, spot.point, site)
    })
      and result <= @edge_lid_lowest(piece.item.name, spot.point)
      and (result == @edge_lid_lowest(piece.item.name, spot.point) or any site: Site {
        piece.block.has_site(spot.point, site)
          and result == @lowest_at(piece.item.name, spot.point, site)
      })
  }

  var least = @edge_lid_lowest(@name_at(spot), spot.point)
  piece = @layout.pieces.get(spot.piece) else return least
  for site in Site.all {
    if piece.block.has_site(spot.point, site) {
      least = min(least, @lowest_at(piece.item.name, spot.point, site))
    }
  }

  least
}

pub spec fn Snapshot.has_spot(self, spot: Spot) -> Bool {
  spot.is_among(@layout.pieces, @can_freeze)
}

// Whether it says what a spot has really been through.
pub spec fn Snapshot.has_record(self, record: Record) -> Bool {
  @has_spot(record.spot)
    and record.history.lowest == @lowest_at(@name_at(record.spot), record.spot.point, :middle)
    and record.history.highest == @highest(@name_at(record.spot), record.spot.point)
    and record.history.coldest == @coldest_at(record.spot)
}

// Whether it's what a spot of this trip had been through when the last leg ended.
pub spec fn Snapshot.had_record(self, record: Record) -> Bool {
  @previous is some(ended)
    and ended.layout == @layout
    and ended.can_freeze == @can_freeze
    and ended.has_record(record)
}
