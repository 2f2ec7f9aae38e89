// Says which constants are the right ones for a vector of cells. None of this is compiled.
part of patterns

import ./lanes { Sides }
import ./physics { is_under_lid, substance, surface, weights }

// Where a vector is in a box.
pub spec data Place { contents: Contents, column: Int, y: Int, z: Int }

pub spec fn Place.x(self, lane: Int) -> Int { @column * lanes + lane - 1 }

// The other lanes stand for the air outside.
pub spec fn Place.is_cell(self, lane: Int) -> Bool { 0 <= @x(lane) < @contents.extent.width }

pub spec fn Place.cell(self, lane: Int) -> Cell { @contents.cell_at(@x(lane), @y, @z) }

// At the back of the box, a sheet is its own neighbor.
pub spec fn Place.behind(self) -> Place {
  Place { ..self, y: min(@y + 1, @contents.extent.depth - 1) }
}

// The conductance of the face on the left of a lane.
pub spec fn Place.left_face(self, lane: Int) -> Int {
  (x, width) = (@x(lane), @contents.extent.width)
  if x < 0 or x > width or (x == width and @contents.has_mirror_on_right) { return 0 }
  if x == 0 { return surface(@contents, 0, @y, @z) }
  if x == width { return surface(@contents, width - 1, @y, @z) }
  side_conductance(substance(@contents, x - 1, @y, @z), substance(@contents, x, @y, @z))
}

pub spec fn Place.sides(self, lane: Int) -> Sides {
  (x, left, right) = (@x(lane), @left_face(lane), @left_face(lane + 1))
  if not @is_cell(lane) {
    return Sides { left, right, front: 0, back: 0, downward: 0, upward: 0 }
  }

  here = @cell(lane).substance
  Sides {
    left,
    right,
    front: side_conductance(here, substance(@contents, x, max(@y - 1, 0), @z)),
    back: side_conductance(here, substance(@contents, x, @behind().y, @z)),
    downward: downward_conductance(here, here),
    upward: upward_conductance(here, here),
  }
}

pub spec fn Place.has_faces(self, faces: Faces, is_even: Bool) -> Bool {
  every k in 0..lanes {
    faces.is_sound(k) and faces.sides(k) == @sides(k) and (not is_even or @sides(k).is_even())
  }
}

// What `sides` leaves out of the face toward the row at `z`, downward and upward.
pub spec fn Place.seam(self, lane: Int, z: Int) -> (Int, Int) {
  if not @is_cell(lane) { return (0, 0) }
  here = @cell(lane).substance
  there = substance(@contents, @x(lane), @y, max(min(z, @contents.extent.height - 1), 0))
  (
    downward_conductance(here, there) - downward_conductance(here, here),
    upward_conductance(here, there) - upward_conductance(here, here),
  )
}

// The conductances outward and inward. A face that's left out conducts nothing.
pub spec fn conductances(face: Face?, lane: Lane) -> (Int, Int) {
  if face is some(it) { (it.outward(lane), it.inward(lane)) } else { (0, 0) }
}

pub spec fn Place.has_seam(self, seam: Face?, z: Int) -> Bool {
  every k in 0..lanes {
    (down, up) = @seam(k, z)
    conductances(seam, k) == if z < @z { (down, up) } else { (up, down) }
  }
}

// A lane's conductance to the air outside, other than to the left and right.
pub spec fn Place.exposure(self, lane: Int, is_open: Bool) -> Int {
  if not @is_cell(lane) { return 0 }
  extent = @contents.extent
  faces = Int(@y == 0)
    + Int(@y == extent.depth - 1 and not @contents.has_mirror_behind)
    + Int(@z == 0)
    + Int(@z == extent.height - 1)
    + Int(is_open and is_under_lid(@contents, @x(lane), @y, @z))
  faces * surface(@contents, @x(lane), @y, @z)
}

pub spec fn Place.has_exposure(self, exposure: Face?, is_open: Bool) -> Bool {
  every k in 0..lanes {
    conductances(exposure, k) == (@exposure(k, is_open), @exposure(k, is_open))
  }
}

pub spec fn Place.has_matter(self, matter: Matter, has_ice: Bool) -> Bool {
  every k in 0..lanes {
    (has_ice or matter.latent.at(k) == 0)
      and if @is_cell(k) {
        matter.is_made_of(k, @cell(k).substance)
      } else {
        matter.is_air_outside(k)
      }
  }
}

pub spec fn Place.has_start(self, start: Wide) -> Bool {
  every k in 0..lanes {
    start.at(k) == if @is_cell(k) { @cell(k).substance.heat_at(@cell(k).temperature) } else { 0 }
  }
}

// Whether a lane's site has a cell of the box on both sides.
pub spec fn Place.has_site(self, lane: Int, site: Site) -> Bool {
  @contents.has(@x(lane), @y, @z) and @contents.has(@x(lane) + site.x, @y + site.y, @z + site.z)
}

pub spec fn Place.has_weights(self, site: Site, found: Pairs) -> Bool {
  opaque

  every k in 0..lanes {
    not @has_site(k, site)
      or (found.first(k), found.second(k)) == weights(@contents, site, @x(k), @y, @z)
  }
}

pub spec fn item_at<T: Exact>(items: [T], position: u32?) -> T? {
  if position is some(at) { items.get(at) } else { none }
}

spec fn is_listed(position: u32?, size: Int) -> Bool { (position else -1) < size }

// Whether each of a pattern's positions is in its list.
pub spec fn Tables.has(self, pattern: Pattern) -> Bool {
  pattern.faces < @faces.size
    and pattern.matter < @matters.size
    and pattern.start < @starts.size
    and is_listed(pattern.seam_below, @seams.size)
    and is_listed(pattern.seam_above, @seams.size)
    and is_listed(pattern.shut_exposure, @exposures.size)
    and is_listed(pattern.open_exposure, @exposures.size)
    and pattern.weights.right < @weights.size
    and pattern.weights.back < @weights.size
    and pattern.weights.top < @weights.size
}

pub spec fn Place.has_pattern(self, tables: Tables, pattern: Pattern) -> Bool {
  opaque

  tables.has(pattern)
    and @has_faces(tables.faces[pattern.faces], pattern.is_even)
    and @has_seam(item_at(tables.seams, pattern.seam_below), @z - 1)
    and @has_seam(item_at(tables.seams, pattern.seam_above), @z + 1)
    and @has_matter(tables.matters[pattern.matter], pattern.has_ice)
    and @has_start(tables.starts[pattern.start])
    and @has_exposure(item_at(tables.exposures, pattern.shut_exposure), false)
    and @has_exposure(item_at(tables.exposures, pattern.open_exposure), true)
    and @has_weights(:right, tables.weights[pattern.weights.right])
    and @has_weights(:back, tables.weights[pattern.weights.back])
    and @has_weights(:top, tables.weights[pattern.weights.top])
}

// Whether these are the first patterns of the sheet at `y`.
pub spec fn are_patterns(patterns: [Pattern], tables: Tables, contents: Contents, y: Int) -> Bool {
  height = contents.extent.height
  height > 0 and every at, pattern in patterns {
    Place { contents, column: at / height, y, z: at % height }.has_pattern(tables, pattern)
  }
}

// Whether the sheets at `y` and at `other` have the same cells.
pub spec fn are_alike(contents: Contents, y: Int, other: Int) -> Bool {
  every z in 0..contents.extent.height {
    every x in 0..contents.extent.width { contents.id_at(x, y, z) == contents.id_at(x, other, z) }
  }
}

// Whether its patterns serve the sheet at `y`, and the next stretch's cells are behind that.
pub spec fn Stretch.serves(self, tables: Tables, contents: Contents, y: Int) -> Bool {
  last = contents.extent.depth - 1
  are_patterns(@patterns, tables, contents, y)
    and are_alike(contents, min(y + 1, last), min(@end(), last))
}

spec fn Tables.grows_to(self, more: Tables) -> Bool {
  @faces.is_prefix_of(more.faces)
    and @seams.is_prefix_of(more.seams)
    and @matters.is_prefix_of(more.matters)
    and @starts.is_prefix_of(more.starts)
    and @exposures.is_prefix_of(more.exposures)
    and @weights.is_prefix_of(more.weights)
}

proof fn patterns_outlast_growth(place: Place, pattern: Pattern, tables: Tables, more: Tables) {
  about place.has_pattern(tables, pattern), tables.grows_to(more)

  require place.has_pattern(tables, pattern), tables.grows_to(more)

  claim place.has_pattern(more, pattern)
}

// Whether it describes the sheet at `y`. It may describe others too.
spec fn Sheet.is_at(self, contents: Contents, y: Int) -> Bool {
  last = contents.extent.depth - 1
  contents.is_sheet(@front, max(y - 1, 0))
    and contents.is_sheet(@here, y)
    and contents.is_sheet(@back, min(y + 1, last))
    and @outer_faces == Int(y == 0) + Int(y == last and not contents.has_mirror_behind)
    and @under_lid.size == contents.extent.width
    and every x in 0..contents.extent.width {
      every z in 0..contents.extent.height {
        (@under_lid[x] == z) == is_under_lid(contents, x, y, z)
      }
    }
}

// Whether something is true of each place that a vector may be at.
spec fn Vector.wherever(self, holds: fn(Place) -> Bool) -> Bool {
  @z >= @contents.extent.height or every y in 0..@contents.extent.depth {
    not @sheet.is_at(@contents, y)
      or holds(Place { contents: @contents, column: @column, y, z: @z })
  }
}
