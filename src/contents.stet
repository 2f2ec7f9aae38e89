// What a grid starts with, as blocks of cells. That takes far less memory than a list of cells.
import ./geometry { Block, Extent }
import ./heat { CellSize, Substance, Temperature }

pub const max_cells = 16_000_000

// A medicine is harmed below `freezes` or above `warm`.
pub data Limits { freezes: Temperature, warm: Temperature }

// A cell as it starts. It has limits if it's part of a carton.
pub data Cell { substance: Substance, temperature: Temperature, limits: Limits? = none }

// A position in a Contents' `cells`.
pub type CellId = u32

pub type Contents {
  pub readonly extent: Extent,
  pub readonly inside: Block,  // the space that the lid opens on
  pub readonly cell_size: CellSize,
  pub readonly cells: List<Cell>,  // no two are equal
  blocks: List<(Block, CellId)> = [],

  // A side that has been cut off faces its own mirror image, and not the air outside.
  pub readonly has_mirror_on_right: Bool = false,
  pub readonly has_mirror_behind: Bool = false,
}

// All of it is `wall` until it's filled with something else.
pub fn Contents.new(extent: Extent, inside: Block, cell_size: CellSize, wall: Cell) -> Contents {
  Contents { extent, inside, cell_size, cells: [wall] }
}

// Replaces whatever was in the block.
pub fn Contents.fill(edit self, block: Block, cell: Cell) {
  id = @cells.find(cell) else @cells.size
  if id == @cells.size { @cells.push(cell) }
  @blocks.push((block, CellId(id)))
}

// Keeps the part at the front left.
pub fn Contents.cut_to(self, extent: Extent) -> Contents {
  Contents {
    ..self,
    extent,
    inside: @inside.cut_to(extent),
    blocks: @blocks.map(((block, id)) => (block.cut_to(extent), id)),
    has_mirror_on_right: extent.width < @extent.width,
    has_mirror_behind: extent.depth < @extent.depth,
  }
}

// Exchanges x and y.
pub fn Contents.turned(self) -> Contents {
  Contents {
    ..self,
    extent: @extent.block().turned().size,
    inside: @inside.turned(),
    blocks: @blocks.map(((block, id)) => (block.turned(), id)),
    has_mirror_on_right: @has_mirror_behind,
    has_mirror_behind: @has_mirror_on_right,
  }
}

// Lists the cells that are `y` from the front, a row at a time from the bottom.
pub fn Contents.sheet(self, y: Size) -> List<CellId> {
  Extent { width, height, .. } = @extent
  var sheet = List.filled(width * height, CellId(0))
  for (block, id) in @blocks {
    if block.corner.y <= y < block.back() {
      for z in block.corner.z..block.top() {
        sheet[z * width + block.corner.x..z * width + block.right()].fill(id)
      }
    }
  }

  sheet
}
