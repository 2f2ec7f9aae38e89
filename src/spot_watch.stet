// Finds the part of a carton that has fared worst.
part earlier_legs_proof

import ./day { Day }
import ./edge_lid_watch { EdgeLidChecks, EdgeLidWatch }
import ./frost_risk { could_freeze, meets_frost }
import ./geometry { Point, Site, cells_read_back }
import ./grid { Grid }
import ./heat { Temperature }
import ./history { History }
import ./packing { CoolBox, Layout, Stop }
import ./snapshot { Snapshot }
import ./spot { Record, Spot, Spots }

pub spec fn SpotWatch.snapshot(self, grid: Grid) -> Snapshot {
  Snapshot {
    box: @box,
    layout: @layout,
    can_freeze: @can_freeze,
    world: grid.world,
    checks: @edge_lid_watch.checks,
    since: @since,
    previous: @previous,
  }
}

// Whether the grid is this layout's box, and has been observed since its last step.
pub spec fn SpotWatch.can_read(self, grid: Grid) -> Bool {
  grid.is_observed()
    and @layout.room == @box.inside
    and grid.world.contents.extent == @box.outside()
}

// What a piece had been through by the last stop, and whether it's still in the box.
// `cells` is in the order of its block, and has a History for each spot.
data Past { cells: List<History?> = [], is_carried: Bool = true }

pub type SpotWatch {
  pub readonly box: CoolBox,
  pub readonly layout: read Layout,
  pub readonly can_freeze: List<Bool>,  // for each piece

  pub readonly edge_lid_watch: EdgeLidWatch,  // of the present leg

  // Each leg has a grid of its own, so these keep what the earlier ones knew.
  pasts: List<Past> = [],  // one for each piece, once there has been a stop
  pub readonly since: Size = 0,
  pub readonly previous: ProofOnly<Snapshot?> = proof_only(none),
}
  claim @can_freeze.size == @layout.pieces.size
  claim match @previous {
    none => @pasts.is_empty() and @since == 0
    some(ended) => ended.layout == @layout
      and ended.can_freeze == @can_freeze
      and @pasts.size == @layout.pieces.size
      and every at, past in @pasts { has_past(ended, at, past, @since) }
  }

pub fn SpotWatch.new(box: CoolBox, layout: Layout, day: Day, grid: Grid) -> SpotWatch {
  from layout
  proved require grid.world.contents == box.pack(layout)
  claim result.edge_lid_watch.checks
    == EdgeLidChecks { box, pieces: layout.pieces, first: grid.world }
  claim result.box == box and result.layout == layout
  claim result.can_freeze == layout.pieces.map(piece => could_freeze(box, layout, day, piece.item))
  claim result.since == 0 and result.previous is none

  SpotWatch {
    box,
    layout,
    can_freeze: layout.pieces.map(piece => meets_frost(box, layout, day, piece.item)),
    edge_lid_watch: EdgeLidWatch(box, layout, grid),
  }
}

// Takes up the cartons that are in the grid, straight after stops have left `now` in the box.
pub fn SpotWatch.begin_leg(edit self, now: Layout, grid: Grid) {
  spec checks = EdgeLidChecks { box: old @box, pieces: now.pieces, first: grid.world }
  proved require grid.world.contents == @box.pack(now)
  claim @snapshot(grid) == Snapshot { ..(old self).snapshot(grid), checks }

  @edge_lid_watch = EdgeLidWatch(@box, now, grid)
}

// Takes in the grid as a minute ends in which the lid was open to this air.
pub fn SpotWatch.look_under_lid(edit self, grid: Grid, air: Temperature) {
  proved require @box == @edge_lid_watch.checks.box,
    grid.world.contents == @edge_lid_watch.checks.first.contents
  claim @snapshot(grid) == (old self).snapshot(grid).aired(air)

  @edge_lid_watch.look_under_lid(@box, grid, air)
}

// Keeps all that the grid knows of the cartons, just before the stops of `minute`.
pub fn SpotWatch.end_leg(edit self, grid: Grid, minute: Size) {
  proved require @can_read(grid), @leg_ends(minute)
  claim @box == old @box and @layout == old @layout and @can_freeze == old @can_freeze
  claim @since == minute and @previous == (old self).snapshot(grid)

  stops = @layout.stops_in(minute)
  ended: ProofOnly<Snapshot?> = proof_only(@snapshot(grid))
  @pasts = List.filled_by(@layout.pieces.size, at => @past_of(grid, at, stops, minute))
  @since = minute
  @previous = ended
}

fn SpotWatch.past_of(self, grid: Grid, at: Size, stops: [Stop], minute: Size) -> Past {
  spec moment = @snapshot(grid)
  proved require @can_read(grid), @leg_ends(minute), stops == @layout.due(minute)
  claim has_past(moment, at, result, minute)

  piece = @layout.pieces[at]
  :carton(limits) = piece.item.kind else return Past {}
  prove @layout.carries(piece.item.name, minute)
    == (@is_carried(at) and not stops.any(stop => stop.removes(piece)))
  if not @is_carried(at) {
    proof taken_keeps_past(moment, at, @pasts[at], minute)
    return @pasts[at]
  }

  can_freeze = @can_freeze[at]
  cells = List.filled_by(piece.block.size.volume(), index => {
    @see(grid, Spot { piece: at, point: piece.block.point_at(index), limits, can_freeze })
  })

  prove every spot: Spot {
    if spot.piece == at and moment.has_spot(spot) {
      cells.get(piece.block.position(spot.point)) is some(some(seen))
        and moment.has_record(Record { spot, history: seen })
    }
  } by {
    cells_read_back(piece.block, spot.point)
  }

  Past { cells, is_carried: not stops.any(stop => stop.removes(piece)) }
}

// It's none for a cell that's inside its carton.
fn SpotWatch.see(self, grid: Grid, spot: Spot) -> History? {
  proved require @can_read(grid)
  claim if @snapshot(grid).has_spot(spot) {
    result is some(seen) and @snapshot(grid).has_record(Record { spot, history: seen })
  }

  if not @layout.pieces[spot.piece].block.is_on_surface(spot.point) { return none }
  @record(grid, spot).history
}

// Whether no stop comes between the present leg's start and this later minute.
pub spec fn SpotWatch.leg_ends(self, minute: Int) -> Bool {
  @since < minute and every stop in @layout.stops { not (@since < stop.minute < minute) }
}

// Whether a carton is still in the box.
fn SpotWatch.is_carried(self, piece: Size) -> Bool { @pasts.get(piece)?.is_carried else true }

// What a spot had been through by the last stop.
fn SpotWatch.seen(self, spot: Spot) -> History {
  claim if @previous is some(ended) and ended.has_spot(spot) {
    ended.has_record(Record { spot, history: result })
      and @is_carried(spot.piece) == @layout.carries(ended.name_at(spot), @since)
  }

  @pasts[spot.piece].cells[@layout.pieces[spot.piece].block.index_of(spot.point)]
    else panic("a carton's past has each of its spots")
}

// The spots of the cartons that are in the box when it holds `now`.
pub fn SpotWatch.spots_in(self, now: Layout) -> Spots {
  claim every spot: Spot {
    result.has_left(spot) == spot.is_among(now.pieces, @can_freeze)
  }

  Spots(now.pieces, @can_freeze)
}

// Returns the record with the least score, or the first of them if there's a tie.
pub fn SpotWatch.least<K: Ordered>(self, grid: Grid, score: fn(Record) -> K) -> Record {
  spec now = @snapshot(grid)
  proved require @can_read(grid)
  claim now.has_record(result)
  claim every other: Record { not now.has_record(other) or score(result) <= score(other) }

  var least: Record? = none
  for spot in @spots_in(@layout) {
    invariant if least is some(best) { now.has_record(best) }
    invariant every other: Record {
      not now.has_record(other)
        or _rest.has_left(other.spot)
        or (least is some(best) and score(best) <= score(other))
    }

    invariant every other: Spot { not _rest.has_left(other) or now.has_spot(other) }

    record = @record(grid, spot)
    if least is none or (least is some(best) and score(record) < score(best)) { least = record }
  }

  least else panic("a layout has a carton")
}

pub fn SpotWatch.record(self, grid: Grid, spot: Spot) -> Record {
  proved require @can_read(grid)
  claim result.spot == spot
  claim if @snapshot(grid).has_spot(spot) { @snapshot(grid).has_record(result) }

  spec moment = @snapshot(grid)
  if @pasts.is_empty() { return @record_of_leg(grid, spot) }
  before = Record { spot, history: @seen(spot) }
  if not @is_carried(spot.piece) {
    proof if moment.has_spot(spot) { taken_keeps_record(moment, before) }
    return before
  }

  now = @record_of_leg(grid, spot)
  proof if moment.has_spot(spot) { legs_join(moment, before, now) }
  Record { spot, history: before.history.joined(now.history) }
}

// What a spot has been through since the last stop.
fn SpotWatch.record_of_leg(self, grid: Grid, spot: Spot) -> Record {
  spec leg = Snapshot { ..@snapshot(grid), previous: none }
  proved require @can_read(grid)
  claim result.spot == spot
  claim if leg.has_spot(spot) { leg.has_record(result) }

  (block, point) = (@layout.pieces[spot.piece].block, @box.grid_point(spot.point))
  history = grid.history(point)
  var coldest = min(history.coldest, @edge_lid_watch.lowest(spot.piece, spot.point))
  for site in Site.all {
    if site is not :middle and block.is_judged_at(spot.point, site) {
      coldest = min(coldest, grid.lowest_at(point, site))
    }
  }

  Record { spot, history: History { ..history, coldest } }
}
