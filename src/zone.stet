// Finds a medicine's cartons among the grid's vectors, to check them a vector at a time.
//
// A lane can be in several zones, since one medicine may be the mirror image of another.
part coverage

import ./contents { Cartons, Limits }
import ./fold { Fold }
import ./geometry { Block, Point, Site }
import ./lanes { Lane, lanes }
import ./patterns { lane_of }

// The middles of a vector's cells in the folded box, or their right, back or top faces.
pub data Strip { site: Site, column: u16, y: u16, z: u16 }

// Returns the strip and the lane that stand for a site in the whole box. A face on a mirror has the
// same cell on both sides, so it's just like that cell's middle.
pub fn locate(fold: Fold, point: Point, site: Site) -> (Strip, Lane) {
  claim stands_for(fold, result.0, result.1, point, site)

  (near, far) = (fold.point(point), fold.point(point.beyond(site)))
  (column, lane) = lane_of(min(near.x, far.x))
  (y, z) = (min(near.y, far.y), min(near.z, far.z))
  (Strip { site: site_between(near, far), column: u16(column), y: u16(y), z: u16(z) }, lane)
}

fn site_between(one: Point, other: Point) -> Site {
  if one.x != other.x { return :right }
  if one.y != other.y { return :back }
  if one.z != other.z { :top } else { :middle }
}

// Each mask has a bit for each of the vector's lanes.
pub type Zone { pub readonly limits: Limits, pub readonly masks: Map<Strip, u32> }

pub fn Zone.new(fold: Fold, cartons: Cartons) -> Zone {
  claim result.is_of(fold, cartons)

  var masks = Map<Strip, u32>()
  for at, block in cartons.blocks {
    for z in block.corner.z..block.top() {
      for y in block.corner.y..block.back() {
        for x in block.corner.x..block.right() {
          invariant has_only(masks, fold, cartons.blocks)
          invariant has_all_before(masks, fold, cartons.blocks, at, z, y, x)

          add_cell(edit masks, fold, proof_only(cartons.blocks), block, Point { x, y, z })
        }
      }
    }
  }

  Zone { limits: cartons.limits, masks }
}

inline fn add_cell(
  edit masks: Map<Strip, u32>,
  fold: Fold,
  blocks: ProofOnly<List<Block>>,
  block: Block,
  point: Point,
) {
  proved require has_only(masks, fold, blocks), blocks.has(block), block.has(point)
  claim has_only(masks, fold, blocks) and grows_to(old masks, masks)
  claim has_cell(masks, fold, block, point)

  for at, site in Site.all {
    invariant every done: Site {
      Int(done) >= at or not block.has_site(point, done) or has_site(masks, fold, point, done)
    }

    if not block.is_judged_at(point, site) { continue }
    (strip, lane) = locate(fold, point, site)
    add_lane(edit masks, strip, lane)
  }
}

inline fn add_lane(edit masks: Map<Strip, u32>, strip: Strip, lane: Lane) {
  claim every other: Strip {
    every k in 0..lanes {
      has_lane(masks, other, k) == (has_lane(old masks, other, k) or (other == strip and k == lane))
    }
  }

  masks.get_or_insert(strip, 0) |= u32(1) << lane
}

pub fn faces_in(zones: [Zone]) -> Set<Strip> {
  var faces = Set<Strip>()
  for zone in zones {
    for strip, _ in zone.masks {
      if strip.site is not :middle { faces.add(strip) }
    }
  }

  faces
}
