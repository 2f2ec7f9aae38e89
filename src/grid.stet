// A box as a three-dimensional grid of cells, which pass heat to their neighbors.
import parallel
import ./band { Band, Borders, Harms, Totals }
import ./contents { Cartons, Contents, Refill, is_refilled }
import ./day { Minute }
import ./fold { Fold, folding_is_exact, folding_keeps_extremes, folding_starts_alike }
import ./geometry { Extent, Point, Site }
import ./heat { Temperature }
import ./heats { Heats, starts_with, world_of }
import ./history { History }
import ./lanes { Lane, lanes }
import ./patterns { Patterns, Tables }
import ./physics { World, heat_is_conserved, melting_ice_stays_at_zero }
import ./physics { stops_conserve_heat, stops_keep_heat }
import ./shape { Shape }
import ./split { band_bounds }
import ./zone { Folding, Zone, faces_in, locate, sites_agree, zone_is_exact }

pub type Grid {
  fold: Fold,
  tables: Tables,
  bands: List<Band>,  // from the bottom
  borders: List<Borders>,
  most_watched: Size,  // the most vectors with part of a carton that any band has
  zones: List<Zone>,   // one for each medicine

  pub readonly world: ProofOnly<World>,  // the whole box, and the steps that it has been through
  folded: ProofOnly<World>,              // the part that's simulated
  pub readonly cartons: ProofOnly<List<Cartons>>,
}
  // Each band follows the physics of the folded box, and has its neighbors' latest temperatures.
  claim @fold.follows(@world, @folded)
  claim are_stacked(@bands, @folded, @tables)
  claim @borders.size == @bands.size
  claim every k, band in @bands { @borders[k].are_of(@folded, band.shape, 1) }
  claim @zones.size == @cartons.size and every k, zone in @zones { zone.is_of(@fold, @cartons[k]) }

// Whether the bands lie one on another, from the bottom of the box to its top.
spec fn are_stacked(bands: [Band], world: World, tables: Tables) -> Bool {
  bands.last() is some(highest)
    and highest.shape.top() == world.contents.extent.height
    and every k, band in bands {
      band.world == world
        and band.follows(tables)
        and band.shape.fits(world.contents)
        and band.shape.bottom == if k == 0 { 0 } else { bands[k - 1].shape.top() }
    }
}

// Finds what's known about a cell of a carton. Cells that mirror each other have the same one.
pub type Gauge = Size

pub spec fn Grid.is_observed(self) -> Bool {
  every band in @bands { band.is_observed(@tables) }
}

// The number of bands only affects speed. `cartons` has an item for each medicine.
pub fn Grid.new(contents: Contents, bands: Size = 1, cartons: [Cartons] = []) -> Grid {
  require contents.is_whole(), contents.extent.volume() > 0
  claim result.world == World { contents } and result.cartons == cartons and result.is_observed()

  start(proof_only(World { contents }), contents, none, bands, cartons)
}

// The grid straight after a stop. What it knows of its cartons starts again from there.
pub fn Grid.repacked(take self, contents: Contents, refills: [Refill], cartons: [Cartons]) -> Grid {
  spec before = old @world
  require contents.is_whole(), contents.extent.volume() > 0
  proved require contents.is_refill_of(@world.contents, refills)
  claim result.world == before.repacked(contents, refills)
  claim result.cartons == cartons and result.is_observed()

  // The box gains exactly what's carried in, less what's carried out.
  claim result.world.total_heat()
      == before.total_heat() + result.world.heat_in(refills) - before.heat_in(refills) by {
    stops_conserve_heat(before, contents, refills)
  }

  world: ProofOnly<World> = proof_only(before.repacked(contents, refills))
  bands = @bands.size
  var heats = @into_heats(contents.extent)
  for at, refill in refills {
    invariant heats.extent == contents.extent and every point: Point {
      (x, y, z) = (point.x, point.y, point.z)
      is_fresh = is_refilled(refills[..at], x, y, z)
      not contents.has(x, y, z)
        or heats.held(x, y, z)
          == if is_fresh { contents.cell_at(x, y, z).heat() } else { before.heat(x, y, z) }
    }

    heats.fill(refill.block, refill.cell.heat())
  }

  prove every point: Point {
    if contents.has(point.x, point.y, point.z) {
      heats.held(point.x, point.y, point.z) == world.heat(point.x, point.y, point.z)
    }
  } by {
    stops_keep_heat(before, contents, refills, point)
  }

  start(world, contents, heats, bands, cartons)
}

// It takes the grid, so that its memory is freed before the next one's is needed.
fn Grid.into_heats(take self, extent: Extent) -> Heats {
  proved require extent == @world.contents.extent
  claim result.are_of(old @world)

  Heats(extent, point => @heat_at(point))
}

fn start(
  world: ProofOnly<World>,
  contents: Contents,
  heats: Heats?,
  bands: Size,
  cartons: [Cartons],
) -> Grid {
  require contents.is_whole(), contents.extent.volume() > 0
  proved require world.contents == contents, starts_with(world, heats)
  claim result.world == world and result.cartons == cartons and result.is_observed()

  fold = Fold(contents, heats)
  zones = cartons.map(medicine => Zone(fold, medicine))
  faces = faces_in(zones)
  patterns = Patterns(fold.apply(contents))
  kept = heats.map(whole => fold.apply_to_heats(whole))
  folded: ProofOnly<World> = proof_only(world_of(patterns.contents, kept))
  proof folding_starts_alike(fold, world, heats, patterns.contents, kept)
  bounds = band_bounds(patterns, bands.clamp(1, patterns.height))
  parts = parallel.filled_by(bounds.size - 1, k => {
    shape = Shape { bottom: bounds[k], rows: bounds[k + 1] - bounds[k], columns: patterns.columns }
    Band(patterns, shape, faces, kept)
  })

  prove are_stacked(parts, folded, patterns.tables)
  borders = List.filled_by(parts.size, k => borders_of(folded, parts, k, patterns.tables))
  most_watched = parts.map(band => band.cell_watch.size()).max() else panic("there's a band")
  var grid = Grid {
    fold,
    tables: patterns.tables,
    bands: parts,
    borders,
    most_watched,
    zones,
    world,
    folded,
    cartons: proof_only(cartons),
  }

  grid.observe()
  grid
}

fn borders_of(world: ProofOnly<World>, bands: [Band], k: Size, tables: Tables) -> Borders {
  proved require are_stacked(bands, world, tables), k < bands.size
  claim result.are_of(world, bands[k].shape, 1)

  Borders {
    below: if k > 0 { bands[k - 1].row(tables, bands[k - 1].shape.rows - 1) } else { [] },
    above: if k + 1 < bands.size { bands[k + 1].row(tables, 0) } else { [] },
  }
}

pub fn Grid.step(edit self, outside: Temperature, is_open: Bool) {
  claim @world == (old @world).after(Minute { air: outside, is_open })
  claim @cartons == old @cartons

  // The box gains exactly what crosses its outside. `heat_at` ties each cell to `world`.
  claim @world.total_heat()
      == (old @world).total_heat() + (old @world).crossing(Minute { air: outside, is_open }) by {
    heat_is_conserved(old @world, Minute { air: outside, is_open })
  }

  weather = Minute { air: outside, is_open }
  spec (before, after) = (@bands, @folded.after(weather))
  tables = @tables
  edit bands = @bands[..]
  edit borders = @borders[..]
  parallel.each_index(bands.size, k => {
    invariant every done in 0..k {
      bands[done].world == after
        and bands[done].shape == before[done].shape
        and bands[done].follows(tables)
        and borders[done].are_of(after, before[done].shape, 0)
    }

    bands[k].step(tables, weather, edit borders[k])
  })

  spec given = borders
  for k in 1..borders.size {
    invariant every at in 0..borders.size {
      borders[at].below == (if 0 < at < k { given[at - 1].above } else { given[at].below })
        and borders[at].above == if at + 1 < k { given[at + 1].below } else { given[at].above }
    }

    swap(edit borders[k - 1].above, edit borders[k].below)
  }

  @world = proof_only(@world.after(weather))
  @folded = proof_only(after)
}

// Each step records the cartons' temperatures from before it. This adds those after the last one.
pub fn Grid.observe(edit self) {
  claim @world == old @world and @cartons == old @cartons and @is_observed()

  tables = @tables
  borders = @borders
  edit bands = @bands[..]
  parallel.each_index(bands.size, k => { bands[k].observe(tables, borders[k]) })
}

pub fn Grid.heat_at(self, point: Point) -> i32 {
  // Every cell has exactly the heat that the physics gives it, however the box is folded and split.
  claim if @world.contents.has(point.x, point.y, point.z) {
    result == @world.heat(point.x, point.y, point.z)
  }

  proof folding_is_exact(@fold, @world, @folded, point.x, point.y, point.z)
  kept = @fold.point(point)
  @bands[@band_at(kept.z)].heat_at(proof_only(@tables), kept)
}

// Says how each medicine has been harmed, as of the last `observe`.
pub fn Grid.harms(self) -> List<Harms> {
  proved require @is_observed()
  claim result.size == @cartons.size and every at, harms in result {
    harms.is_frozen == @world.has_frozen(@cartons[at])
      and harms.is_too_warm == @world.has_overheated(@cartons[at])
  }

  // Each core reads the band that's in its own cache.
  found = parallel.filled_by(@bands.size, k => @harms_in(k))
  List.filled_by(@zones.size, at => @harms_of(at, found))
}

// How each medicine has been harmed in one band.
fn Grid.harms_in(self, k: Size) -> List<Harms> {
  proved require @is_observed()
  claim @are_harms_in(k, result)

  prove every at, zone in @zones { zone.is_in(@folded) } by {
    zone_is_exact(@folding(), zone, @cartons[at])
  }

  band = @bands[k]
  List.filled_by(@zones.size, at => band.harms(@tables, @zones[at]))
}

// Puts together what each band has found of one medicine.
fn Grid.harms_of(self, at: Size, found: [List<Harms>]) -> Harms {
  proved require at < @zones.size, found.size == @bands.size
  proved require every k, harms in found { @are_harms_in(k, harms) }
  claim result.is_frozen == @world.has_frozen(@cartons[at])
  claim result.is_too_warm == @world.has_overheated(@cartons[at])

  proof zone_is_exact(@folding(), @zones[at], @cartons[at])
  proof bands_share_zone(@bands, @folded, @tables, @zones[at])
  Harms {
    is_frozen: found.any(harms => harms[at].is_frozen),
    is_too_warm: found.any(harms => harms[at].is_too_warm),
  }
}

spec fn Grid.are_harms_in(self, k: Int, found: [Harms]) -> Bool {
  band = @bands.get(k) else return false
  (bottom, top) = (band.shape.bottom, band.shape.top())
  found.size == @zones.size and every at, zone in @zones {
    found[at].is_frozen == zone.has_frozen(@folded, bottom, top)
      and found[at].is_too_warm == zone.has_overheated(@folded, bottom, top)
  }
}

spec fn Grid.folding(self) -> Folding { Folding { fold: @fold, whole: @world, folded: @folded } }

proof fn bands_share_zone(bands: [Band], world: World, tables: Tables, zone: Zone) {
  spec top = world.contents.extent.height

  require are_stacked(bands, world, tables)

  claim zone.has_frozen(world, 0, top)
    == any band in bands { zone.has_frozen(world, band.shape.bottom, band.shape.top()) }
  claim zone.has_overheated(world, 0, top) == any band in bands {
    zone.has_overheated(world, band.shape.bottom, band.shape.top())
  }

  prove every strip, _ in zone.masks {
    if strip.z < top {
      any band in bands { band.shape.has_row(strip.z) }
    }
  }
}

pub spec fn Grid.has(self, point: Point) -> Bool { @world.contents.has(point.x, point.y, point.z) }

pub fn Grid.is_in_range(self) -> Bool { @bands.all(band => band.is_in_range(@tables)) }

// What a cell of a carton has been through, as of the last `observe`.
pub fn Grid.history(self, point: Point) -> History {
  claim if @is_observed() and @has(point) {
    result.lowest == @world.lowest(point.x, point.y, point.z)
      and result.highest == @world.highest(point.x, point.y, point.z)
      and result.coldest == result.lowest
  }

  proof if @has(point) {
    folding_keeps_extremes(@fold, @world, @folded, point.x, point.y, point.z)
  }

  (band, vector, lane) = @find_watched(point)
  @bands[band].cell_watch.history(vector, lane)
}

// The temperature of a cell of a carton, as of the last `observe`.
pub fn Grid.latest_at(self, point: Point) -> Temperature {
  claim if @is_observed() and @has(point) {
    result == @world.temperature(point.x, point.y, point.z)
  }

  // Melting ice stays at its melting point until it is gone.
  claim if @is_observed() and @has(point) and @world.is_melting(point.x, point.y, point.z) {
    result == 0
  } by {
    melting_ice_stays_at_zero(@world, point.x, point.y, point.z)
  }

  proof if @has(point) {
    folding_is_exact(@fold, @world, @folded, point.x, point.y, point.z)
  }

  (band, vector, lane) = @find_watched(point)
  @bands[band].cell_watch.temperature(vector, lane)
}

// Returns the band that has a carton's cell, its vector's position in the watch, and its lane.
inline fn Grid.find_watched(self, point: Point) -> (Size, Size, Lane) {
  kept = @fold.point(point)
  band = @band_at(kept.z)
  (vector, lane) = @bands[band].find_watched(proof_only(@tables), kept)
  (band, vector, lane)
}

// The coldest that a site of a medicine's carton has been, as of the last `observe`.
pub fn Grid.lowest_at(self, point: Point, site: Site) -> Temperature {
  proved require @is_observed()
  claim result == @world.lowest_at(site, point.x, point.y, point.z)

  (strip, lane) = locate(@fold, point, site)
  proof sites_agree(@folding(), strip, lane, point, site)
  @bands[@band_at(strip.z)].lowest_at(@tables, strip, lane)
}

pub fn Grid.gauge(self, point: Point) -> Gauge {
  (band, vector, lane) = @find_watched(point)
  (band * @most_watched + vector) * lanes + lane
}

fn Grid.band_at(self, z: Size) -> Size {
  claim result < @bands.size and @bands[result].shape.bottom <= z < @bands[result].shape.top()

  @bands.find_where(band => z < band.shape.top()) else panic("the cell is in the box")
}

// A gauge's temperature at the last `observe`.
pub fn Grid.latest(self, gauge: Gauge) -> Temperature {
  band = @bands[gauge / lanes / @most_watched]
  band.cell_watch.temperature(gauge / lanes % @most_watched, gauge % lanes)
}

pub fn Grid.totals(self) -> Totals {
  parts = parallel.map(@bands, band => band.totals(@tables))
  copies = @fold.copies()
  Totals {
    held: copies * parts.sum(part => part.held),
    unmelted: copies * parts.sum(part => part.unmelted),
    gained: copies * parts.sum(part => part.gained),
  }
}
