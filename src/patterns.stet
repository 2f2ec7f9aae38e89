// Cuts a box's contents into vectors, and works out the constants that a step needs for each.
//
// A *sheet* is the cells at one distance from the front. Each of its rows takes a few vectors, and
// the vectors that lie above one another are a *column*. A row has a lane before its first cell and
// one after its last, which stand for the air outside. They pass heat like any cell, so they also
// count what has crossed the left and right sides.
//
// A box is made of a few large blocks, so most vectors have the same constants as many others. Each
// set is kept just once, and so stays in the processor's cache.
part place

import ./contents { Cell, CellId, Contents }
import ./geometry { Site }
import ./heat { Conductance, Substance }
import ./heat { downward_conductance, side_conductance, surface_conductance, upward_conductance }
import ./lanes { Face, Faces, Lane, Matter, Narrow, Pairs, Wide, lanes, minus, narrow, pairs, wide }

// Something for each of a cell's right, back and top faces. Its other three are its neighbors'.
pub data Trio<T> { right: T, back: T, top: T }

pub inline fn Trio.at(self, site: Site) -> read T {
  require site is :right | :back | :top

  match site {
    :right => @right
    :back => @back
    else => @top
  }
}

// A vector's constants, as positions in the lists of a Tables. It has a *seam* where its block lies
// on another, or under one.
pub data Pattern {
  faces: u32,
  is_even: Bool,
  seam_below: u32?,
  seam_above: u32?,
  matter: u32,
  has_ice: Bool,
  start: u32,
  shut_exposure: u32?,
  open_exposure: u32?,
  weights: Trio<u32>,
  has_carton: Bool,
}

pub data Tables {
  faces: List<Faces>,
  seams: List<Face>,
  matters: List<Matter>,
  starts: List<Wide>,     // the heat when packed
  exposures: List<Face>,  // conductances to the air outside, other than to the left and right
  weights: List<Pairs>,   // the conductivities on the two sides of a face
}

// Sheets in a row that have the same patterns. Those are listed a column at a time from the bottom.
pub data Stretch { front: Size, sheets: Size, patterns: List<Pattern> }

pub fn Stretch.end(self) -> Int { @front + @sheets }

pub type Patterns {
  pub readonly columns: Size,
  pub readonly height: Size,
  pub readonly tables: Tables,
  pub readonly stretches: List<Stretch>,
  pub readonly contents: ProofOnly<Contents>,
}
  claim @columns == columns_for(@contents.extent.width) and @height == @contents.extent.height
  claim reach(@stretches, @contents.extent.depth)

  // Every vector has the constants that its cells call for.
  claim every stretch in @stretches {
    stretch.patterns.size == @columns * @height
      and every y in stretch.front..stretch.end() { stretch.serves(@tables, @contents, y) }
  }

// Whether the stretches follow one another from the front to `end`.
pub spec fn reach(stretches: [Stretch], end: Int) -> Bool {
  (stretches.last()?.end() else 0) == end and every at, stretch in stretches {
    stretch.sheets > 0
      and stretch.end() <= end
      and stretch.front == if at == 0 { 0 } else { stretches[at - 1].end() }
  }
}

pub fn columns_for(width: Size) -> Size { (width + 2).ceil_div(lanes) }

// Returns the column and the lane of a cell that's `x` from the left.
pub fn lane_of(x: Size) -> (Size, Lane) { ((x + 1) / lanes, (x + 1) % lanes) }

pub fn Patterns.new(contents: Contents) -> Patterns {
  require contents.extent.height > 0
  claim result.contents == contents

  columns = columns_for(contents.extent.width)
  height = contents.extent.height
  var catalog = Catalog {}, stretches = List<Stretch>(), previous: Sheet? = none
  for y in 0..contents.extent.depth {
    invariant reach(stretches, y)
    invariant every stretch in stretches {
      stretch.patterns.size == columns * height and every served in stretch.front..stretch.end() {
        stretch.serves(catalog.tables(), contents, served)
      }
    }

    invariant if previous is some(same) {
      stretches.last() is some(stretch)
        and same.is_at(contents, y - 1)
        and every other in 0..contents.extent.depth {
          not same.is_at(contents, other)
            or are_patterns(stretch.patterns, catalog.tables(), contents, other)
        }
    }

    sheet = Sheet(contents, y)
    if previous is some(same) and same == sheet {
      prove same.is_at(contents, y)
      prove are_alike(contents, y, min(y + 1, contents.extent.depth - 1))
      stretches[stretches.size - 1].sheets += 1
      continue
    }

    patterns = catalog.add_sheet(contents, sheet, columns)
    stretches.push(Stretch { front: y, sheets: 1, patterns })
    previous = sheet
  }

  Patterns { columns, height, tables: catalog.tables(), stretches, contents: proof_only(contents) }
}

// The pattern of one vector in each of a stretch's sheets.
pub fn Patterns.at(self, stretch: Size, column: Size, z: Size) -> Pattern {
  require stretch < @stretches.size, column < @columns, z < @height
  claim every y in @stretches[stretch].front..@stretches[stretch].end() {
    Place { contents: @contents, column, y, z }.has_pattern(@tables, result)
  }

  at = column * @height + z
  @stretches[stretch].patterns[at]
}

// All that a sheet's patterns depend on. At the front and back of the box, a sheet is its own
// neighbor, which passes no heat.
data Sheet {
  front: List<CellId>,
  here: List<CellId>,
  back: List<CellId>,
  outer_faces: Size,       // how many of its two sides are the box's outside
  under_lid: List<Size?>,  // for each x, the height of the cell that an open lid uncovers
}

fn Sheet.new(contents: Contents, y: Size) -> Sheet {
  claim result.is_at(contents, y)

  last = contents.extent.depth - 1
  here = contents.sheet(y)
  under_lid = List.filled_by(contents.extent.width, x => find_under_lid(contents, here, x, y))
  Sheet {
    front: contents.sheet(max(y - 1, 0)),
    back: contents.sheet(min(y + 1, last)),
    here,
    outer_faces: Int(y == 0) + Int(y == last and not contents.has_mirror_behind),
    under_lid,
  }
}

// The height of the cell that an open lid uncovers, for each y and then each x.
pub fn heights_under_lid(contents: Contents) -> List<List<Size?>> {
  claim are_under_lid(result, contents)

  List.filled_by(contents.extent.depth, y => {
    sheet = contents.sheet(y)
    List.filled_by(contents.extent.width, x => find_under_lid(contents, sheet, x, y))
  })
}

pub spec fn are_under_lid(heights: [List<Size?>], contents: Contents) -> Bool {
  heights.size == contents.extent.depth and every y, row in heights {
    row.size == contents.extent.width and every x, height in row {
      every z in 0..contents.extent.height { (height == z) == is_under_lid(contents, x, y, z) }
    }
  }
}

fn find_under_lid(contents: Contents, sheet: [CellId], x: Size, y: Size) -> Size? {
  claim if contents.is_sheet(sheet, y) {
    every z in 0..contents.extent.height { (result == z) == is_under_lid(contents, x, y, z) }
  }

  inside = contents.inside
  if not (inside.corner.x <= x < inside.right() and inside.corner.y <= y < inside.back()) {
    return none
  }

  for z in reverse 0..inside.top() {
    invariant if contents.is_sheet(sheet, y) {
      every above in z..inside.top() { substance(contents, x, y, above).is_air }
    }

    cell = contents.cells[sheet[x + contents.extent.width * z]]
    prove if contents.is_sheet(sheet, y) { cell == contents.cell_at(x, y, z) }
    if not cell.substance.is_air {
      prove if contents.is_sheet(sheet, y) {
        every below in 0..z { not is_under_lid(contents, x, y, below) }
      }

      return z
    }
  }

  none
}

type Vector { contents: read Contents, sheet: read Sheet, column: Size, z: Size }

fn Vector.x(self, lane: Lane) -> Int { @column * lanes + lane - 1 }
fn Vector.width(self) -> Size { @contents.extent.width }
fn Vector.top(self) -> Int { @contents.extent.height - 1 }

fn Vector.cell(self, ids: [CellId], x: Int, z: Int) -> Cell {
  @contents.cells[ids[x + @width() * z]]
}

// Gives `value` of each cell and its x, and `blank` for the lanes that aren't cells.
fn Vector.each<T: Plain>(self, lane: Lane, blank: T, value: fn(Cell, Int) -> T) -> T {
  x = @x(lane)
  if 0 <= x < @width() { value(@cell(@sheet.here, x, @z), x) } else { blank }
}

// The conductance between each cell and its neighbor in `ids` at the height `z`. At the top and
// bottom of the box, a cell is its own neighbor.
fn Vector.toward(
  self,
  ids: [CellId],
  z: Int,
  conductance: fn(Substance, Substance) -> Conductance,
) -> Narrow {
  claim @wherever(place => every y in 0..@contents.extent.depth {
    not @contents.is_sheet(ids, y) or every k in 0..lanes {
      there = substance(@contents, place.x(k), y, max(min(z, @top()), 0))
      result[k] == if place.is_cell(k) { conductance(place.cell(k).substance, there) } else { 0 }
    }
  })

  narrow(lane => @each(lane, i16(0), (cell, x) => {
    conductance(cell.substance, @cell(ids, x, z.clamp(0, @top())).substance)
  }))
}

// The conductance of the face on the left of the lane at `x`.
fn Vector.left_face(self, x: Int) -> Conductance {
  claim @wherever(place => result == place.left_face(x - place.x(0)))

  if x < 0 or x > @width() or (x == @width() and @contents.has_mirror_on_right) { return 0 }
  left = @cell(@sheet.here, max(x - 1, 0), @z).substance
  right = @cell(@sheet.here, min(x, @width() - 1), @z).substance
  if x == 0 or x == @width() { return surface_conductance(left, @contents.cell_size) }
  side_conductance(left, right)
}

// These are the faces that the cells would have if those above and below were like themselves, so
// all the rows of a block have the same. Also returns whether `conduct_evenly` can be used.
fn Vector.faces(self) -> (Faces, Bool) {
  claim @wherever(place => place.has_faces(result.0, result.1))

  left = narrow(lane => @left_face(@x(lane)))
  right = narrow(lane => @left_face(@x(lane) + 1))
  front = @toward(@sheet.front, @z, side_conductance)
  back = @toward(@sheet.back, @z, side_conductance)
  downward = @toward(@sheet.here, @z, downward_conductance)
  upward = @toward(@sheet.here, @z, upward_conductance)
  prove @wherever(place => every k in 0..lanes { left[k] == place.left_face(k) })
  prove @wherever(place => every k in 0..lanes { right[k] == place.left_face(k + 1) })
  prove @wherever(place => every k in 0..lanes { front[k] == place.sides(k).front })
  prove @wherever(place => every k in 0..lanes { back[k] == place.sides(k).back })
  prove @wherever(place => every k in 0..lanes { downward[k] == place.sides(k).downward })
  prove @wherever(place => every k in 0..lanes { upward[k] == place.sides(k).upward })

  faces = Faces(left, right, front, back, downward, upward)
  (faces, front == back and front == downward and front == upward)
}

// What `faces` leaves out of the face toward the row at `z`, if the cells there aren't alike.
fn Vector.seam(self, z: Int) -> Face? {
  claim @wherever(place => place.has_seam(result, z))

  down = minus(
    @toward(@sheet.here, z, downward_conductance),
    @toward(@sheet.here, @z, downward_conductance),
  )
  up = minus(
    @toward(@sheet.here, z, upward_conductance),
    @toward(@sheet.here, @z, upward_conductance),
  )
  prove @wherever(place => every k in 0..lanes { down[k] == place.seam(k, z).0 })
  prove @wherever(place => every k in 0..lanes { up[k] == place.seam(k, z).1 })

  if down == [0; lanes] and up == [0; lanes] { return none }
  if z < @z { Face(outward: down, inward: up) } else { Face(outward: up, inward: down) }
}

fn Vector.matter(self) -> Matter {
  claim @wherever(place => place.has_matter(result, true))

  Matter {
    slope: wide(lane => @each(lane, i32(0), (cell, _) => cell.substance.slope())),
    latent: wide(lane => @each(lane, i32(0), (cell, _) => cell.substance.latent)),
    is_outside: narrow(lane => @each(lane, i16(-1), (_, _) => 0)),
  }
}

fn Vector.start(self) -> Wide {
  claim @wherever(place => place.has_start(result))

  wide(lane => @each(lane, i32(0), (cell, _) => cell.substance.heat_at(cell.temperature)))
}

fn Vector.exposure(self, is_open: Bool) -> Face? {
  claim @wherever(place => place.has_exposure(result, is_open))

  shut_faces = @sheet.outer_faces + Int(@z == 0) + Int(@z == @top())
  exposure = narrow(lane => @each(lane, i16(0), (cell, x) => {
    faces = shut_faces + Int(is_open and @sheet.under_lid[x] == @z)
    if faces == 0 {
      0
    } else {
      i16(faces * surface_conductance(cell.substance, @contents.cell_size))
    }
  }))

  if exposure.any(conductance => conductance > 0) { Face(exposure, exposure) } else { none }
}

fn Vector.weights(self) -> Trio<Pairs> {
  claim @wherever(place => place.has_weights(:right, result.right))
  claim @wherever(place => place.has_weights(:back, result.back))
  claim @wherever(place => place.has_weights(:top, result.top))

  own = @toward(@sheet.here, @z, (_, there) => there.conductivity)
  right = narrow(lane => @each(lane, i16(0), (_, x) => {
    @cell(@sheet.here, min(x + 1, @width() - 1), @z).substance.conductivity
  }))

  Trio {
    right: pairs(own, right),
    back: pairs(own, @toward(@sheet.back, @z, (_, there) => there.conductivity)),
    top: pairs(own, @toward(@sheet.here, @z + 1, (_, there) => there.conductivity)),
  }
}

fn Vector.has_carton(self) -> Bool {
  any lane in 0..lanes { @each(lane, false, (cell, _) => cell.limits is not none) }
}

// A list that has each item just once.
type Pool<T: Key + Plain> { items: List<T> = [], positions: Map<T, u32> = Map() }
  claim every item, at in @positions { @items.get(at) == item }

fn Pool.position(edit self, item: T) -> u32 {
  claim @items.get(result) == item and (old @items).is_prefix_of(@items)

  if @positions.get(item) is some(known) { return known }
  next = u32(@items.size)
  @items.push(item)
  @positions[item] = next
  next
}

fn Pool.position_if_any(edit self, item: T?) -> u32? {
  claim item_at(@items, result) == item and is_listed(result, @items.size)
  claim (old @items).is_prefix_of(@items)

  @position(try item)
}

// The Tables so far.
type Catalog {
  faces: Pool<Faces> = Pool {},
  seams: Pool<Face> = Pool {},
  matters: Pool<Matter> = Pool {},
  starts: Pool<Wide> = Pool {},
  exposures: Pool<Face> = Pool {},
  weights: Pool<Pairs> = Pool {},
}

fn Catalog.add_sheet(edit self, contents: Contents, sheet: Sheet, columns: Size) -> List<Pattern> {
  require contents.extent.height > 0
  claim result.size == columns * contents.extent.height
  claim (old self).tables().grows_to(@tables())
  claim every y in 0..contents.extent.depth {
    not sheet.is_at(contents, y) or are_patterns(result, @tables(), contents, y)
  }

  height = contents.extent.height
  var patterns = List<Pattern>()
  for at in 0..columns * height {
    invariant patterns.size == at and (old self).tables().grows_to(@tables())

    patterns.push(@add(Vector { contents, sheet, column: at / height, z: at % height }))
  }

  patterns
}

fn Catalog.add(edit self, vector: Vector) -> Pattern {
  claim (old self).tables().grows_to(@tables())
  claim vector.wherever(place => place.has_pattern(@tables(), result))

  (faces, is_even) = vector.faces()
  (matter, weights) = (vector.matter(), vector.weights())
  Pattern {
    faces: @faces.position(faces),
    is_even,
    seam_below: @seams.position_if_any(vector.seam(vector.z - 1)),
    seam_above: @seams.position_if_any(vector.seam(vector.z + 1)),
    matter: @matters.position(matter),
    has_ice: matter.latent != wide(_ => 0),
    start: @starts.position(vector.start()),
    shut_exposure: @exposures.position_if_any(vector.exposure(false)),
    open_exposure: @exposures.position_if_any(vector.exposure(true)),
    weights: Trio {
      right: @weights.position(weights.right),
      back: @weights.position(weights.back),
      top: @weights.position(weights.top),
    },
    has_carton: vector.has_carton(),
  }
}

fn Catalog.tables(self) -> Tables {
  Tables {
    faces: @faces.items,
    seams: @seams.items,
    matters: @matters.items,
    starts: @starts.items,
    exposures: @exposures.items,
    weights: @weights.items,
  }
}
