// Draws blocks for the tests of other modules.
import sim
import ./geometry { Block, Extent, Length, Point }

pub fn any_block(room: Block) -> Block { any_block_by(room, most => 1 + Sim.below(most)) }

// `any_length` draws each side, given the most that would fit.
pub fn any_block_by(room: Block, any_length: fn(Length) -> Length) -> Block {
  Extent { width, depth, height } = room.size
  (x, y, z) = (Sim.below(width), Sim.below(depth), Sim.below(height))
  Block {
    corner: Point { x: room.corner.x + x, y: room.corner.y + y, z: room.corner.z + z },
    size: Extent {
      width: any_length(width - x),
      depth: any_length(depth - y),
      height: any_length(height - z),
    },
  }
}
