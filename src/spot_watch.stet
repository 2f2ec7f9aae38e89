// Puts together what each spot has been through, to find the one that has fared worst.
//
// The grid watches a leg's cells and faces, an EdgeLidWatch its edges and the lid, and EarlierLegs
// has what came before the last stop. src/snapshot.stet says what they have to add up to.
import ./day { Day }
import ./earlier_legs {
  EarlierLegs, has_history, legs_join, only_carried_change, taken_keeps_record,
}
import ./edge_lid_watch { EdgeLidChecks, EdgeLidWatch }
import ./frost_risk { could_freeze, meets_frost }
import ./geometry { Point, Site }
import ./grid { Grid }
import ./heat { Temperature }
import ./history { History }
import ./packing { CoolBox, Layout }
import ./snapshot { Snapshot }
import ./spot { Record, Spot, Spots }
import ./spot_table { SpotTable }

pub type SpotWatch {
  pub readonly box: CoolBox,
  pub readonly layout: read Layout,
  pub readonly can_freeze: List<Bool>,        // for each piece
  pub readonly edge_lid_watch: EdgeLidWatch,  // of the present leg
  pub readonly earlier: EarlierLegs? = none,  // none until there has been a stop
}
  claim @can_freeze.size == @layout.pieces.size
  claim if @earlier is some(legs) {
    legs.ended.layout == @layout and legs.ended.can_freeze == @can_freeze
  }

pub spec fn SpotWatch.snapshot(self, grid: Grid) -> Snapshot {
  Snapshot {
    box: @box,
    layout: @layout,
    can_freeze: @can_freeze,
    world: grid.world,
    checks: @edge_lid_watch.checks,
    since: @earlier?.minute else 0,
    previous: @earlier?.ended,
  }
}

// Whether the grid is this layout's box, and has been observed since its last step.
pub spec fn SpotWatch.can_read(self, grid: Grid) -> Bool {
  grid.is_observed()
    and @layout.room == @box.inside
    and grid.world.contents.extent == @box.outside()
}

pub fn SpotWatch.new(box: CoolBox, layout: Layout, day: Day, grid: Grid) -> SpotWatch {
  from layout
  proved require grid.world.contents == box.pack(layout)
  claim result.edge_lid_watch.checks
    == EdgeLidChecks { box, pieces: layout.pieces, first: grid.world }
  claim result.box == box and result.layout == layout
  claim result.can_freeze == layout.pieces.map(piece => could_freeze(box, layout, day, piece.item))
  claim result.earlier is none

  SpotWatch {
    box,
    layout,
    can_freeze: layout.pieces.map(piece => meets_frost(box, layout, day, piece.item)),
    edge_lid_watch: EdgeLidWatch(box, layout, grid),
  }
}

// Takes up the cartons that are in the grid, straight after stops have left `now` in the box.
pub fn SpotWatch.begin_leg(edit self, now: Layout, grid: Grid) {
  spec checks = EdgeLidChecks { box: old @box, pieces: now.pieces, first: grid.world }
  proved require grid.world.contents == @box.pack(now)
  claim @snapshot(grid) == Snapshot { ..(old self).snapshot(grid), checks }

  @edge_lid_watch = EdgeLidWatch(@box, now, grid)
}

// Takes in the grid as a minute ends in which the lid was open to this air.
pub fn SpotWatch.look_under_lid(edit self, grid: Grid, air: Temperature) {
  proved require @box == @edge_lid_watch.checks.box,
    grid.world.contents == @edge_lid_watch.checks.first.contents
  claim @snapshot(grid) == (old self).snapshot(grid).aired(air)

  @edge_lid_watch.look_under_lid(@box, grid, air)
}

// Keeps all that the grid knows of the cartons, just before the stops of `minute` leave `next`.
pub fn SpotWatch.end_leg(edit self, grid: Grid, minute: Size, next: Layout) {
  spec moment = (old self).snapshot(grid)
  proved require @can_read(grid), next == @layout.during(minute)
  claim @box == old @box and @layout == old @layout and @can_freeze == old @can_freeze
  claim @earlier is some(legs) and legs.minute == minute and legs.ended == moment

  // Only the cartons that are in the box have anything to add.
  proof if @earlier is some(legs) { only_carried_change(moment, legs) }
  var histories = copy @earlier?.histories else SpotTable<History>(@layout.pieces)
  for spot in Spots(@earlier?.pieces else @layout.pieces, @can_freeze) {
    invariant every other: Spot { not _rest.has_left(other) or moment.has_spot(other) }
    invariant every other: Spot {
      not moment.has_spot(other) or _rest.has_left(other) or has_history(histories, moment, other)
    }

    histories.put(spot, @record(grid, spot).history)
  }

  @earlier = EarlierLegs(proof_only(moment), minute, histories, next)
}

// The spots of the cartons that are in the box when it holds `now`.
pub fn SpotWatch.spots_in(self, now: Layout) -> Spots {
  claim every spot: Spot {
    result.has_left(spot) == spot.is_among(now.pieces, @can_freeze)
  }

  Spots(now.pieces, @can_freeze)
}

// Returns the record with the least score, or the first of them if there's a tie.
pub fn SpotWatch.least<K: Ordered>(self, grid: Grid, score: fn(Record) -> K) -> Record {
  spec now = @snapshot(grid)
  proved require @can_read(grid)
  claim now.has_record(result)
  claim every other: Record { not now.has_record(other) or score(result) <= score(other) }

  var least: Record? = none
  for spot in @spots_in(@layout) {
    invariant if least is some(best) { now.has_record(best) }
    invariant every other: Record {
      not now.has_record(other)
        or _rest.has_left(other.spot)
        or (least is some(best) and score(best) <= score(other))
    }

    invariant every other: Spot { not _rest.has_left(other) or now.has_spot(other) }

    record = @record(grid, spot)
    if least is none or (least is some(best) and score(record) < score(best)) { least = record }
  }

  least else panic("a layout has a carton")
}

// What a spot has been through, in all the legs that it was in the box for.
pub fn SpotWatch.record(self, grid: Grid, spot: Spot) -> Record {
  proved require @can_read(grid)
  claim result.spot == spot
  claim if @snapshot(grid).has_spot(spot) { @snapshot(grid).has_record(result) }

  spec moment = @snapshot(grid)
  earlier = @earlier else return @record_of_leg(grid, spot)
  before = earlier.record(spot)
  if not earlier.carries(spot) {
    proof if moment.has_spot(spot) { taken_keeps_record(moment, before) }
    return before
  }

  now = @record_of_leg(grid, spot)
  proof if moment.has_spot(spot) { legs_join(moment, before, now) }
  Record { spot, history: before.history.joined(now.history) }
}

// What a spot has been through since the last stop.
fn SpotWatch.record_of_leg(self, grid: Grid, spot: Spot) -> Record {
  spec leg = Snapshot { ..@snapshot(grid), previous: none }
  proved require @can_read(grid)
  claim result.spot == spot
  claim if leg.has_spot(spot) { leg.has_record(result) }

  (block, point) = (@layout.pieces[spot.piece].block, @box.grid_point(spot.point))
  history = grid.history(point)
  var coldest = min(history.coldest, @edge_lid_watch.lowest(spot.piece, spot.point))
  for site in Site.all {
    if site is not :middle and block.is_judged_at(spot.point, site) {
      coldest = min(coldest, grid.lowest_at(point, site))
    }
  }

  Record { spot, history: History { ..history, coldest } }
}
