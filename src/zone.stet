// Finds some cartons among the grid's vectors, so that they can be checked a vector at a time.
//
// A lane can be in several zones, since one medicine may be the mirror image of another.
import ./fold { Fold }
import ./geometry { Block, Point }
import ./lanes { Lane, lanes }
import ./patterns { lane_of }

// A vector of the folded box.
pub data Strip { column: u16, y: u16, z: u16 }

// Returns the vector and the lane that stand for a cell of the whole box.
pub fn locate(fold: Fold, point: Point) -> (Strip, Lane) {
  kept = fold.point(point)
  (column, lane) = lane_of(kept.x)
  (Strip { column: u16(column), y: u16(kept.y), z: u16(kept.z) }, lane)
}

// Each mask has a bit for each of the vector's lanes.
pub type Zone { masks: Map<Strip, u32> }

spec fn Zone.has(self, strip: Strip, lane: Int) -> Bool {
  @masks.get(strip) is some(mask) and has_bit(mask, lane)
}

// Whether it has just the lanes that stand for these blocks.
pub spec fn Zone.is_of(self, fold: Fold, blocks: [Block]) -> Bool {
  opaque

  every strip: Strip {
    every lane in 0..lanes {
      @has(strip, lane) == any block in blocks {
        any point: Point { block.has(point) and locate(fold, point) == (strip, lane) }
      }
    }
  }
}

pub fn Zone.new(fold: Fold, blocks: [Block]) -> Zone {
  claim result.is_of(fold, blocks)

  var masks = Map<Strip, u32>()
  for block in blocks {
    block.each_point(point => {
      (strip, lane) = locate(fold, point)
      masks.get_or_insert(strip, 0) |= u32(1) << lane
    })
  }

  Zone { masks }
}

// Whether `flags` sets the bit of any of its lanes.
pub inline fn Zone.any(self, flags: fn(Strip) -> u32) -> Bool {
  @masks.any((strip, mask) => (flags(strip) & mask) != 0)
}
