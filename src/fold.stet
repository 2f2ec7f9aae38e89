// Finds the least part of a box that has to be simulated, and the quickest way to hold it.
//
// A step treats left and right, and front and back, exactly alike. So if one half of a box is the
// mirror image of the other, it stays so to the last unit, and no heat crosses between them.
part mirror

import ./contents { Contents }
import ./geometry { Block, Extent, Point }
import ./heats { Heats }
import ./patterns { columns_for }

pub type Fold {
  whole: Extent,
  kept: Extent,     // at the front left
  is_turned: Bool,  // whether width and depth then change places, so that vectors are fuller
}
  claim @kept.width == @whole.width or 2 * @kept.width == @whole.width
  claim @kept.depth == @whole.depth or 2 * @kept.depth == @whole.depth

spec fn mirrors_sideways(contents: Contents) -> Bool {
  Extent { width, depth, height } = contents.extent
  contents.inside.corner.x == width - contents.inside.right() and every y in 0..depth {
    every z in 0..height {
      every x in 0..width {
        contents.id_at(x, y, z) == contents.id_at(width - 1 - x, y, z)
      }
    }
  }
}

spec fn mirrors_lengthways(contents: Contents) -> Bool {
  Extent { width, depth, height } = contents.extent
  contents.inside.corner.y == depth - contents.inside.back() and every y in 0..depth / 2 {
    every z in 0..height {
      every x in 0..width {
        contents.id_at(x, y, z) == contents.id_at(x, depth - 1 - y, z)
      }
    }
  }
}

// Whether it only halves a box that mirrors itself.
pub spec fn Fold.suits(self, contents: Contents) -> Bool {
  @whole == contents.extent
    and @kept.height == @whole.height
    and (@kept.width == @whole.width
      or (2 * @kept.width == @whole.width and mirrors_sideways(contents)))
    and (@kept.depth == @whole.depth
      or (2 * @kept.depth == @whole.depth and mirrors_lengthways(contents)))
}

// Whether each cell has the heat of its mirror images, in any half that's left out.
pub spec fn Fold.suits_heats(self, heats: Heats) -> Bool {
  Extent { width, depth, .. } = @whole
  (@kept.width == width or is_mirrored(heats, true))
    and (@kept.depth == depth or is_mirrored(heats, false))
}

spec fn is_mirrored(heats: Heats, is_sideways: Bool) -> Bool {
  every point: Point {
    not heats.extent.block().has(point) or has_twin(heats, point, is_sideways)
  }
}

spec fn has_twin(heats: Heats, point: Point, is_sideways: Bool) -> Bool {
  (x, y, z) = (point.x, point.y, point.z)
  (a, b) = if is_sideways {
    (heats.extent.width - 1 - x, y)
  } else {
    (x, heats.extent.depth - 1 - y)
  }

  heats.held(x, y, z) == heats.held(a, b, z)
}

// A mirror has to lie between two cells, so a length that's odd isn't halved. After a stop, cells
// of one kind needn't have the same heat, so the `heats` that they start with have to mirror too.
pub fn Fold.new(contents: Contents, heats: Heats? = none) -> Fold {
  claim result.suits(contents)
  claim if heats is some(given) { result.suits_heats(given) }

  whole = contents.extent
  width = if whole.width % 2 == 0 and is_left_like_right(contents) and mirrors(heats, true) {
    whole.width / 2
  } else {
    whole.width
  }

  depth = if whole.depth % 2 == 0 and is_front_like_back(contents) and mirrors(heats, false) {
    whole.depth / 2
  } else {
    whole.depth
  }

  is_turned = columns_for(depth) * width < columns_for(width) * depth
  Fold { whole, kept: Extent { ..whole, width, depth }, is_turned }
}

fn is_left_like_right(contents: Contents) -> Bool {
  claim if result { mirrors_sideways(contents) }

  Extent { width, depth, height } = contents.extent
  for y in 0..depth {
    sheet = contents.sheet(y)
    for z in 0..height {
      for x in 0..width {
        if sheet[x + width * z] != sheet[width - 1 - x + width * z] { return false }
      }
    }
  }

  contents.inside.corner.x == width - contents.inside.right()
}

fn is_front_like_back(contents: Contents) -> Bool {
  claim if result { mirrors_lengthways(contents) }

  depth = contents.extent.depth
  for y in 0..depth / 2 {
    if contents.sheet(y) != contents.sheet(depth - 1 - y) { return false }
  }

  contents.inside.corner.y == depth - contents.inside.back()
}

fn mirrors(heats: Heats?, is_sideways: Bool) -> Bool {
  claim if result and heats is some(given) { is_mirrored(given, is_sideways) }

  given = heats else return true
  Extent { width, depth, height } = given.extent
  for z in 0..height {
    for y in 0..depth {
      for x in 0..width {
        (a, b) = if is_sideways { (width - 1 - x, y) } else { (x, depth - 1 - y) }
        if given.at(Point { x, y, z }) != given.at(Point { x: a, y: b, z }) { return false }
      }
    }
  }

  true
}

pub fn Fold.apply(self, contents: Contents) -> Contents {
  claim if @suits(contents) and contents.is_whole() { @maps(contents, result) }

  kept = contents.cut_to(@kept)
  if @is_turned { kept.turned() } else { kept }
}

// The heat of the cells that are kept, as they lie in the folded box.
pub fn Fold.apply_to_heats(self, heats: Heats) -> Heats {
  claim @keeps(heats, result)

  extent = if @is_turned { @kept.block().turned().size } else { @kept }
  Heats(extent, point => {
    heats.at(if @is_turned { Point { ..point, x: point.y, y: point.x } } else { point })
  })
}

// Returns the cell that stands for one of the whole box's.
pub fn Fold.point(self, point: Point) -> Point {
  require @whole.block().has(point)
  claim result.x == @x(point.x, point.y) and result.y == @y(point.x, point.y)
  claim result.z == point.z

  x = if point.x < @kept.width { point.x } else { @whole.width - 1 - point.x }
  y = if point.y < @kept.depth { point.y } else { @whole.depth - 1 - point.y }
  if @is_turned { Point { ..point, x: y, y: x } } else { Point { ..point, x, y } }
}

// How many of the whole box's cells each stands for.
pub fn Fold.copies(self) -> Int { @whole.volume() / @kept.volume() }

// How many vectors a step has to go through.
pub fn Fold.vectors(self) -> Size {
  Extent { width, depth, height } = @kept
  min(columns_for(width) * depth, columns_for(depth) * width) * height
}
