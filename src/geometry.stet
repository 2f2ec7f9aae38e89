// Places and sizes, in cells. x runs from left to right, y from front to back, and z upward.

pub const max_length = 2000

// Large enough for the longest box and both of its walls.
pub type Length = Int where 0 <= it <= 3 * max_length

pub data Point { x: Length, y: Length, z: Length }
pub data Extent { width: Length, depth: Length, height: Length }

// A point in a proof, whose numbers have no limits.
pub spec data Coordinates { x: Int, y: Int, z: Int }

// A cell's middle or one of its faces, and the way to the cell that's beyond that face.
pub table Site | x: Int | y: Int | z: Int {
  middle       | 0      | 0      | 0
  left         | -1     | 0      | 0
  right        | 1      | 0      | 0
  front        | 0      | -1     | 0
  back         | 0      | 1      | 0
  bottom       | 0      | 0      | -1
  top          | 0      | 0      | 1
}

pub fn Point.beyond(self, site: Site) -> Point {
  Point { x: @x + site.x, y: @y + site.y, z: @z + site.z }
}

// Whether it comes before the cell at x, y and z, going a row at a time and a layer at a time.
pub spec fn Point.is_before(self, x: Int, y: Int, z: Int) -> Bool {
  @z < z or (@z == z and (@y < y or (@y == y and @x < x)))
}

pub spec fn Point.is_after(self, last: Point?) -> Bool {
  if last is some(other) { other.is_before(@x, @y, @z) } else { true }
}

pub fn Extent.volume(self) -> Size { @width * @depth * @height }

// Lists the cells a row at a time, and a layer at a time from the bottom.
pub fn Extent.index_of(self, point: Point) -> Size {
  point.x + @width * (point.y + @depth * point.z)
}

pub fn Extent.point_at(self, index: Size) -> Point {
  require index < @volume()
  claim @block().has(result) and @index_of(result) == index

  Point { x: index % @width, y: index / @width % @depth, z: index / @width / @depth }
}

pub proof fn points_read_back(extent: Extent, point: Point) {
  require extent.block().has(point)
  claim extent.index_of(point) < extent.volume()
  claim extent.point_at(extent.index_of(point)) == point
}

pub data Block { corner: Point, size: Extent }

pub fn Block.right(self) -> Int { @corner.x + @size.width }
pub fn Block.back(self) -> Int { @corner.y + @size.depth }
pub fn Block.top(self) -> Int { @corner.z + @size.height }

pub fn Block.has(self, point: Point) -> Bool {
  @corner.x <= point.x < @right()
    and @corner.y <= point.y < @back()
    and @corner.z <= point.z < @top()
}

// These list a block's cells in the order that an Extent's are.
pub spec fn Block.position(self, point: Point) -> Int {
  opaque

  point.x - @corner.x + @size.width * (point.y - @corner.y + @size.depth * (point.z - @corner.z))
}

pub fn Block.index_of(self, point: Point) -> Size {
  claim result == @position(point)

  @size.index_of(Point { x: point.x - @corner.x, y: point.y - @corner.y, z: point.z - @corner.z })
}

pub fn Block.point_at(self, index: Size) -> Point {
  claim @has(result) and @position(result) == index

  Point { x, y, z } = @size.point_at(index)
  Point { x: @corner.x + x, y: @corner.y + y, z: @corner.z + z }
}

// Each cell has a position of its own.
pub proof fn cells_read_back(block: Block, point: Point) {
  require block.has(point)
  claim 0 <= block.position(point) < block.size.volume()
  claim every other: Point {
    if block.has(other) and block.position(other) == block.position(point) { other == point }
  }
}

pub fn Block.each_point(self, visit: fn(Point)) {
  for z in @corner.z..@top() {
    for y in @corner.y..@back() {
      for x in @corner.x..@right() { visit(Point { x, y, z }) }
    }
  }
}

pub fn Extent.block(self) -> Block { Block { corner: Point { x: 0, y: 0, z: 0 }, size: self } }

pub fn Block.fits_in(self, room: Extent) -> Bool {
  claim every point: Point {
    if result and @has(point) { room.block().has(point) }
  }

  claim if room.block().holds(@right() - 1, @back() - 1, @top() - 1) { result }

  @right() <= room.width and @back() <= room.depth and @top() <= room.height
}

// The part of the block, perhaps an empty one, that isn't to the right of the room or behind it.
pub fn Block.cut_to(self, room: Extent) -> Block {
  x = min(@corner.x, room.width)
  y = min(@corner.y, room.depth)
  width = min(@right(), room.width) - x
  depth = min(@back(), room.depth) - y
  Block { corner: Point { ..@corner, x, y }, size: Extent { ..@size, width, depth } }
}

// The block's cells that are in the other or touch it, if only at a corner. It's none if none do.
pub fn Block.around(self, other: Block) -> Block? {
  claim every point: Point {
    (result is some(near) and near.has(point))
      == (@has(point)
        and other.corner.x - 1 <= point.x <= other.right()
        and other.corner.y - 1 <= point.y <= other.back()
        and other.corner.z - 1 <= point.z <= other.top())
  }

  x = max(@corner.x, other.corner.x - 1)
  y = max(@corner.y, other.corner.y - 1)
  z = max(@corner.z, other.corner.z - 1)
  width = min(@right(), other.right() + 1) - x
  depth = min(@back(), other.back() + 1) - y
  height = min(@top(), other.top() + 1) - z
  if width <= 0 or depth <= 0 or height <= 0 { return none }
  Block { corner: Point { x, y, z }, size: Extent { width, depth, height } }
}

// Exchanges x and y.
pub fn Block.turned(self) -> Block {
  Block {
    corner: Point { ..@corner, x: @corner.y, y: @corner.x },
    size: Extent { ..@size, width: @size.depth, depth: @size.width },
  }
}

// Whether the two overlap as seen from above.
fn Block.shares_column(self, other: Block) -> Bool {
  max(@corner.x, other.corner.x) < min(@right(), other.right())
    and max(@corner.y, other.corner.y) < min(@back(), other.back())
}

pub fn Block.overlaps(self, other: Block) -> Bool {
  claim result == any point: Point { @has(point) and other.has(point) }

  spec first = Point {
    x: max(@corner.x, other.corner.x),
    y: max(@corner.y, other.corner.y),
    z: max(@corner.z, other.corner.z),
  }

  prove if @shares_column(other) and first.z < min(@top(), other.top()) {
    @has(first) and other.has(first)
  }

  @shares_column(other) and max(@corner.z, other.corner.z) < min(@top(), other.top())
}

pub spec fn Block.covers(self, x: Int, y: Int) -> Bool {
  @corner.x <= x < @right() and @corner.y <= y < @back()
}

pub spec fn Block.holds(self, x: Int, y: Int, z: Int) -> Bool {
  @covers(x, y) and @corner.z <= z < @top()
}

// Whether it's the middle of one of the block's cells, or a face between that and a cell outside.
pub spec fn Block.has_site(self, point: Point, site: Site) -> Bool {
  @has(point)
    and (site is :middle or not @holds(point.x + site.x, point.y + site.y, point.z + site.z))
}

// Whether a carton that fills the block is judged for frost at this site of one of its cells.
pub fn Block.is_judged_at(self, point: Point, site: Site) -> Bool {
  claim if @has(point) { result == @has_site(point, site) }

  match site {
    :middle => true
    :left => point.x == @corner.x
    :right => point.x == @right() - 1
    :front => point.y == @corner.y
    :back => point.y == @back() - 1
    :bottom => point.z == @corner.z
    :top => point.z == @top() - 1
  }
}

// Whether some part of its bottom is on the other's top.
pub spec fn Block.lies_on(self, other: Block) -> Bool {
  @corner.z == other.top() and any x in @corner.x..@right() {
    any y in @corner.y..@back() { other.covers(x, y) }
  }
}

pub fn Block.rests_on(self, other: Block) -> Bool {
  claim result == @lies_on(other)

  prove if @shares_column(other) {
    other.covers(max(@corner.x, other.corner.x), max(@corner.y, other.corner.y))
  }

  @corner.z == other.top() and @shares_column(other)
}

// Whether turning one gives the other.
pub fn Extent.is_turned(self, other: Extent) -> Bool {
  claim is_permutation([@width, @depth, @height], [other.width, other.depth, other.height])
    == result

  [@width, @depth, @height].sorted() == [other.width, other.depth, other.height].sorted()
}

// Whether a cell of the block lies on one of its faces.
pub fn Block.is_on_surface(self, point: Point) -> Bool {
  // Those are the cells that have a neighbor outside the block.
  claim result == any step in [-1, 1] {
    not @holds(point.x + step, point.y, point.z)
      or not @holds(point.x, point.y + step, point.z)
      or not @holds(point.x, point.y, point.z + step)
  }

  not (@corner.x < point.x < @right() - 1
    and @corner.y < point.y < @back() - 1
    and @corner.z < point.z < @top() - 1)
}

// The first cell on its surface that comes after one of its cells, or the first of all.
pub fn Block.next_on_surface(self, last: Point?) -> Point? {
  proved require if last is some(cell) { @has(cell) }
  claim if result is some(next) { @has(next) and @is_on_surface(next) and next.is_after(last) }
  claim every point: Point {
    if @has(point) and @is_on_surface(point) and point.is_after(last) {
      result is some(next) and (point == next or point.is_after(next))
    }
  }

  Point { x, y, z } = last else return if @has(@corner) { @corner } else { none }
  if x + 1 < @right() {
    beside = Point { x: x + 1, y, z }
    return if @is_on_surface(beside) { beside } else { Point { x: @right() - 1, y, z } }
  }

  if y + 1 < @back() { return Point { x: @corner.x, y: y + 1, z } }
  if z + 1 < @top() { Point { ..@corner, z: z + 1 } } else { none }
}

// Names the faces that a cell of the block lies on. Where the block is one cell thick, the cell is
// halfway between two faces, so neither is named.
pub fn Block.faces_at(self, point: Point) -> List<Text> {
  require @has(point)

  // It never sends a thermometer to one side when the cell is just as near to the other.
  claim names_ends(result, "bottom", "top", point.z - @corner.z, @size.height)
  claim names_ends(result, "front", "back", point.y - @corner.y, @size.depth)
  claim names_ends(result, "left", "right", point.x - @corner.x, @size.width)

  var faces = List<Text>()
  if @size.height > 1 and point.z == @corner.z { faces.push("bottom") }
  if @size.height > 1 and point.z == @top() - 1 { faces.push("top") }
  if @size.depth > 1 and point.y == @corner.y { faces.push("front") }
  if @size.depth > 1 and point.y == @back() - 1 { faces.push("back") }
  if @size.width > 1 and point.x == @corner.x { faces.push("left") }
  if @size.width > 1 and point.x == @right() - 1 { faces.push("right") }
  faces
}

// Whether an end of a row of cells is named just when the cell `at` is there, and not at the other.
spec fn names_ends(names: [Text], first: Str, last: Str, at: Int, length: Int) -> Bool {
  names.has(first) == (at == 0 and at != length - 1)
    and names.has(last) == (at == length - 1 and at != 0)
}
