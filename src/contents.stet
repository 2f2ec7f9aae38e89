// What a grid starts with, as blocks of cells. That takes far less memory than a list of cells.
import ./geometry { Block, Extent, Point }
import ./heat { CellSize, Substance, Temperature }

pub const max_cells = 16_000_000

// A medicine is harmed below `freezes` or above `warm`.
pub data Limits { freezes: Temperature, warm: Temperature }

// Where the cartons of one medicine are.
pub data Cartons { limits: Limits, blocks: List<Block> }

// A cell as it starts. It has limits if it's part of a carton.
pub data Cell { substance: Substance, temperature: Temperature, limits: Limits? = none }

pub fn Cell.heat(self) -> i32 { @substance.heat_at(@temperature) }

// A block whose cells are replaced at a stop.
pub data Refill { block: Block, cell: Cell }

pub spec fn is_refilled(refills: [Refill], x: Int, y: Int, z: Int) -> Bool {
  any refill in refills { refill.block.holds(x, y, z) }
}

// A position in a Contents' `cells`.
pub type CellId = u32

pub type Contents {
  pub readonly extent: Extent,
  pub readonly inside: Block,  // the space that the lid opens on
  pub readonly cell_size: CellSize,
  pub readonly cells: List<Cell>,  // no two are equal
  blocks: List<(Block, CellId)> = [],

  // A side that has been cut off faces its own mirror image, and not the air outside.
  pub readonly has_mirror_on_right: Bool = false,
  pub readonly has_mirror_behind: Bool = false,
}
  claim @cells.size > 0 and @inside.fits_in(@extent)
  claim every entry in @blocks { entry.0.fits_in(@extent) and entry.1 < @cells.size }

pub spec fn Contents.has(self, x: Int, y: Int, z: Int) -> Bool {
  0 <= x < @extent.width and 0 <= y < @extent.depth and 0 <= z < @extent.height
}

pub fn Contents.is_whole(self) -> Bool { not @has_mirror_on_right and not @has_mirror_behind }

// The id of the last block that holds the cell, or else the wall's.
spec fn id_in(blocks: [(Block, CellId)], x: Int, y: Int, z: Int) -> Int {
  claim result == 0 or any entry in blocks { entry.1 == result }

  (block, id) = blocks.last() else return 0
  if block.holds(x, y, z) { id } else { id_in(blocks[..blocks.size - 1], x, y, z) }
}

pub spec fn Contents.id_at(self, x: Int, y: Int, z: Int) -> Int {
  claim 0 <= result < @cells.size

  id_in(@blocks, x, y, z)
}

pub spec fn Contents.cell_at(self, x: Int, y: Int, z: Int) -> Cell { @cells[@id_at(x, y, z)] }

// Whether it has the refills' cells, and is otherwise just as it was `before`.
pub spec fn Contents.is_refill_of(self, before: Contents, refills: [Refill]) -> Bool {
  @extent == before.extent and every point: Point {
    (x, y, z) = (point.x, point.y, point.z)
    if @has(x, y, z) {
      (is_refilled(refills, x, y, z) or @cell_at(x, y, z) == before.cell_at(x, y, z))
        and every refill in refills {
          not refill.block.holds(x, y, z) or @cell_at(x, y, z) == refill.cell
        }
    }
  }
}

// All of it is `wall` until it's filled with something else.
pub fn Contents.new(extent: Extent, inside: Block, cell_size: CellSize, wall: Cell) -> Contents {
  require inside.fits_in(extent)

  Contents { extent, inside, cell_size, cells: [wall] }
}

// Replaces whatever was in the block.
pub fn Contents.fill(edit self, block: Block, cell: Cell) {
  require block.fits_in(@extent)
  claim every z in 0..@extent.height {
    every y in 0..@extent.depth {
      every x in 0..@extent.width {
        @cell_at(x, y, z) == if block.holds(x, y, z) { cell } else { (old self).cell_at(x, y, z) }
      }
    }
  }

  id = @cells.find(cell) else @cells.size
  if id == @cells.size { @cells.push(cell) }
  @blocks.push((block, CellId(id)))
}

// Keeps the part at the front left.
pub fn Contents.cut_to(self, extent: Extent) -> Contents {
  require extent.height == @extent.height
  claim every z in 0..extent.height {
    every y in 0..extent.depth {
      every x in 0..extent.width { result.cell_at(x, y, z) == @cell_at(x, y, z) }
    }
  }

  blocks = @blocks.map(((block, id)) => (block.cut_to(extent), id))
  prove every z in 0..extent.height {
    every y in 0..extent.depth {
      every x in 0..extent.width { id_in(blocks, x, y, z) == id_in(@blocks, x, y, z) }
    }
  }

  Contents {
    ..self,
    extent,
    inside: @inside.cut_to(extent),
    blocks,
    has_mirror_on_right: extent.width < @extent.width,
    has_mirror_behind: extent.depth < @extent.depth,
  }
}

// Exchanges x and y.
pub fn Contents.turned(self) -> Contents {
  claim every z in 0..@extent.height {
    every y in 0..@extent.depth {
      every x in 0..@extent.width { result.cell_at(y, x, z) == @cell_at(x, y, z) }
    }
  }

  Contents {
    ..self,
    extent: @extent.block().turned().size,
    inside: @inside.turned(),
    blocks: @blocks.map(((block, id)) => (block.turned(), id)),
    has_mirror_on_right: @has_mirror_behind,
    has_mirror_behind: @has_mirror_on_right,
  }
}

pub spec fn Contents.is_sheet(self, ids: [CellId], y: Int) -> Bool {
  lists(ids, @extent.width, @extent.height, @blocks, y)
}

spec fn lists(ids: [CellId], width: Int, height: Int, blocks: [(Block, CellId)], y: Int) -> Bool {
  ids.size == width * height and every z in 0..height {
    every x in 0..width { ids[x + width * z] == id_in(blocks, x, y, z) }
  }
}

// Lists the cells that are `y` from the front, a row at a time from the bottom.
pub fn Contents.sheet(self, y: Size) -> List<CellId> {
  claim @is_sheet(result, y)

  Extent { width, height, .. } = @extent
  var sheet = List.filled(width * height, CellId(0))
  for at, (block, id) in @blocks {
    if block.corner.y <= y < block.back() {
      for z in block.corner.z..block.top() {
        invariant every row in 0..height {
          every x in 0..width {
            sheet[x + width * row]
              == if row < z and block.holds(x, y, row) {
                id
              } else {
                id_in(@blocks[..at], x, y, row)
              }
          }
        }

        sheet[z * width + block.corner.x..z * width + block.right()].fill(id)
      }
    }
  }

  sheet
}
