// Cuts a box's contents into vectors, and works out the constants that a step needs for each.
//
// A *sheet* is the cells at one distance from the front. Each of its rows takes a few vectors, and
// the vectors that lie above one another are a *column*. A row has a lane before its first cell and
// one after its last, which stand for the air outside. They pass heat like any cell, so they also
// count what has crossed the left and right sides.
//
// A box is made of a few large blocks, so most vectors have the same constants as many others. Each
// set is kept just once, and so stays in the processor's cache.
import ./contents { Cell, CellId, Contents }
import ./heat { Conductance, Substance }
import ./heat { downward_conductance, side_conductance, surface_conductance, upward_conductance }
import ./lanes { Face, Faces, Lane, Matter, Narrow, Wide, lanes, minus, narrow, pairs, wide }

// The limits of a vector's cells. A cell that isn't in a carton can't pass its own.
pub data Bounds { freezes: Narrow, warm: Narrow }

// A vector's constants, as positions in the lists of a Tables. It has a *seam* where its block lies
// on another, or under one.
pub data Pattern {
  faces: u32,
  is_even: Bool,
  seam_below: u32?,
  seam_above: u32?,
  matter: u32,
  has_ice: Bool,
  start: u32,
  shut_exposure: u32?,
  open_exposure: u32?,
  bounds: u32?,
}

pub data Tables {
  faces: List<Faces>,
  seams: List<Face>,
  matters: List<Matter>,
  starts: List<Wide>,     // the heat when packed
  exposures: List<Face>,  // conductances to the air outside, other than to the left and right
  bounds: List<Bounds>,
}

// Sheets in a row that have the same patterns. Those are listed a column at a time from the bottom.
pub data Stretch { sheets: Size, patterns: List<Pattern> }

pub data Patterns { columns: Size, height: Size, tables: Tables, stretches: List<Stretch> }

pub fn columns_for(width: Size) -> Size { (width + 2).ceil_div(lanes) }

// Returns the column and the lane of a cell that's `x` from the left.
pub fn lane_of(x: Size) -> (Size, Lane) { ((x + 1) / lanes, (x + 1) % lanes) }

pub fn Patterns.new(contents: Contents) -> Patterns {
  columns = columns_for(contents.extent.width)
  height = contents.extent.height
  var catalog = Catalog {}, stretches = List<Stretch>(), previous: Sheet? = none
  for y in 0..contents.extent.depth {
    sheet = Sheet(contents, y)
    if previous is some(same) and same == sheet {
      stretches[stretches.size - 1].sheets += 1
      continue
    }

    var patterns = List<Pattern>()
    for column in 0..columns {
      for z in 0..height {
        patterns.push(catalog.add(Vector { contents, sheet, column, z }))
      }
    }

    stretches.push(Stretch { sheets: 1, patterns })
    previous = sheet
  }

  Patterns { columns, height, tables: catalog.tables(), stretches }
}

// All that a sheet's patterns depend on. At the front and back of the box, a sheet is its own
// neighbor, which passes no heat.
data Sheet {
  front: List<CellId>,
  here: List<CellId>,
  back: List<CellId>,
  outer_faces: Size,       // how many of its two sides are the box's outside
  under_lid: List<Size?>,  // for each x, the height of the cell that an open lid uncovers
}

fn Sheet.new(contents: Contents, y: Size) -> Sheet {
  width = contents.extent.width
  last = contents.extent.depth - 1
  inside = contents.inside
  here = contents.sheet(y)
  var under_lid = List<Size?>.filled(width, none)
  if inside.corner.y <= y < inside.back() {
    for x in inside.corner.x..inside.right() {
      for z in 0..inside.top() {
        if not contents.cells[here[x + width * z]].substance.is_air { under_lid[x] = z }
      }
    }
  }

  Sheet {
    front: contents.sheet(max(y - 1, 0)),
    back: contents.sheet(min(y + 1, last)),
    here,
    outer_faces: Int(y == 0) + Int(y == last and not contents.has_mirror_behind),
    under_lid,
  }
}

type Vector { contents: read Contents, sheet: read Sheet, column: Size, z: Size }

fn Vector.x(self, lane: Lane) -> Int { @column * lanes + lane - 1 }
fn Vector.width(self) -> Size { @contents.extent.width }
fn Vector.top(self) -> Int { @contents.extent.height - 1 }

fn Vector.cell(self, ids: [CellId], x: Int, z: Int) -> Cell {
  @contents.cells[ids[x + @width() * z]]
}

// Gives `value` of each cell and its x, and `blank` for the lanes that aren't cells.
fn Vector.each<T: Plain>(self, lane: Lane, blank: T, value: fn(Cell, Int) -> T) -> T {
  x = @x(lane)
  if 0 <= x < @width() { value(@cell(@sheet.here, x, @z), x) } else { blank }
}

// The conductance between each cell and its neighbor in `ids` at the height `z`. At the top and
// bottom of the box, a cell is its own neighbor.
fn Vector.toward(
  self,
  ids: [CellId],
  z: Int,
  conductance: fn(Substance, Substance) -> Conductance,
) -> Narrow {
  narrow(lane => @each(lane, i16(0), (cell, x) => {
    conductance(cell.substance, @cell(ids, x, z.clamp(0, @top())).substance)
  }))
}

// The conductance of the face on the left of the lane at `x`.
fn Vector.left_face(self, x: Int) -> Conductance {
  if x < 0 or x > @width() or (x == @width() and @contents.has_mirror_on_right) { return 0 }
  left = @cell(@sheet.here, max(x - 1, 0), @z).substance
  right = @cell(@sheet.here, min(x, @width() - 1), @z).substance
  if x == 0 or x == @width() { return surface_conductance(left, @contents.cell_size) }
  side_conductance(left, right)
}

// These are the faces that the cells would have if those above and below were like themselves, so
// all the rows of a block have the same. Also returns whether `conduct_evenly` can be used.
fn Vector.faces(self) -> (Faces, Bool) {
  left = narrow(lane => @left_face(@x(lane)))
  right = narrow(lane => @left_face(@x(lane) + 1))
  front = @toward(@sheet.front, @z, side_conductance)
  back = @toward(@sheet.back, @z, side_conductance)
  downward = @toward(@sheet.here, @z, downward_conductance)
  upward = @toward(@sheet.here, @z, upward_conductance)
  faces = Faces {
    across: pairs(left, right),
    around: pairs(front, narrow(k => -(left[k] + right[k] + 4 * front[k]))),
    along: pairs(front, back),
    vertical: pairs(downward, narrow(k => -downward[k])),
    rising: pairs(minus(upward, downward), minus(downward, upward)),
  }

  (faces, front == back and front == downward and front == upward)
}

// What `faces` leaves out of the face toward the row at `z`, if the cells there aren't alike.
fn Vector.seam(self, z: Int) -> Face? {
  down = minus(
    @toward(@sheet.here, z, downward_conductance),
    @toward(@sheet.here, @z, downward_conductance),
  )
  up = minus(
    @toward(@sheet.here, z, upward_conductance),
    @toward(@sheet.here, @z, upward_conductance),
  )
  if down == [0; lanes] and up == [0; lanes] { return none }
  if z < @z { Face(outward: down, inward: up) } else { Face(outward: up, inward: down) }
}

fn Vector.matter(self) -> Matter {
  Matter {
    slope: wide(lane => @each(lane, i32(0), (cell, _) => cell.substance.slope())),
    latent: wide(lane => @each(lane, i32(0), (cell, _) => cell.substance.latent)),
    is_outside: narrow(lane => @each(lane, i16(-1), (_, _) => 0)),
  }
}

fn Vector.start(self) -> Wide {
  wide(lane => @each(lane, i32(0), (cell, _) => cell.substance.heat_at(cell.temperature)))
}

fn Vector.exposure(self, is_open: Bool) -> Face? {
  shut_faces = @sheet.outer_faces + Int(@z == 0) + Int(@z == @top())
  exposure = narrow(lane => @each(lane, i16(0), (cell, x) => {
    faces = shut_faces + Int(is_open and @sheet.under_lid[x] == @z)
    if faces == 0 {
      0
    } else {
      i16(faces * surface_conductance(cell.substance, @contents.cell_size))
    }
  }))

  if exposure.any(conductance => conductance > 0) { Face(exposure, exposure) } else { none }
}

fn Vector.bounds(self) -> Bounds? {
  (least, most) = (i16.min_value(), i16.max_value())
  freezes = narrow(lane => @each(lane, least, (cell, _) => cell.limits?.freezes else least))
  warm = narrow(lane => @each(lane, most, (cell, _) => cell.limits?.warm else most))
  if warm.any(limit => limit < most) { Bounds { freezes, warm } } else { none }
}

// The Tables so far, with each item's position.
type Catalog {
  faces: Map<Faces, u32> = Map(),
  seams: Map<Face, u32> = Map(),
  matters: Map<Matter, u32> = Map(),
  starts: Map<Wide, u32> = Map(),
  exposures: Map<Face, u32> = Map(),
  bounds: Map<Bounds, u32> = Map(),
}

fn position<T: Key + Plain>(edit items: Map<T, u32>, item: T) -> u32 {
  next = u32(items.size)
  items.get_or_insert(item, next)
}

fn Catalog.add(edit self, vector: Vector) -> Pattern {
  (faces, is_even) = vector.faces()
  matter = vector.matter()
  Pattern {
    faces: position(edit @faces, faces),
    is_even,
    seam_below: vector.seam(vector.z - 1).map(seam => position(edit @seams, seam)),
    seam_above: vector.seam(vector.z + 1).map(seam => position(edit @seams, seam)),
    matter: position(edit @matters, matter),
    has_ice: matter.latent != wide(_ => 0),
    start: position(edit @starts, vector.start()),
    shut_exposure: vector.exposure(false).map(exposure => position(edit @exposures, exposure)),
    open_exposure: vector.exposure(true).map(exposure => position(edit @exposures, exposure)),
    bounds: vector.bounds().map(bounds => position(edit @bounds, bounds)),
  }
}

fn Catalog.tables(self) -> Tables {
  Tables {
    faces: @faces.keys(),
    seams: @seams.keys(),
    matters: @matters.keys(),
    starts: @starts.keys(),
    exposures: @exposures.keys(),
    bounds: @bounds.keys(),
  }
}
