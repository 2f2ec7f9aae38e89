// Finds a medicine's cartons among the grid's vectors, to check them a vector at a time.
//
// A lane can be in several zones, since one medicine may be the mirror image of another.
import ./contents { Cartons, Limits }
import ./fold { Fold }
import ./geometry { Block, Point, Site }
import ./lanes { Lane, lanes }
import ./patterns { lane_of }

// The middles of a vector's cells in the folded box, or their right, back or top faces.
pub data Strip { site: Site, column: u16, y: u16, z: u16 }

// Returns the strip and the lane that stand for a site in the whole box. A face on a mirror has the
// same cell on both sides, so it's just like that cell's middle.
pub fn locate(fold: Fold, point: Point, site: Site) -> (Strip, Lane) {
  (near, far) = (fold.point(point), fold.point(point.beyond(site)))
  (column, lane) = lane_of(min(near.x, far.x))
  (y, z) = (min(near.y, far.y), min(near.z, far.z))
  (Strip { site: site_between(near, far), column: u16(column), y: u16(y), z: u16(z) }, lane)
}

fn site_between(one: Point, other: Point) -> Site {
  if one.x != other.x { return :right }
  if one.y != other.y { return :back }
  if one.z != other.z { :top } else { :middle }
}

// Each mask has a bit for each of the vector's lanes.
pub type Zone { pub readonly limits: Limits, masks: Map<Strip, u32> }

spec fn Zone.has(self, strip: Strip, lane: Int) -> Bool {
  @masks.get(strip) is some(mask) and has_bit(mask, lane)
}

// Whether it has just the lanes that stand for these blocks' cells and faces.
pub spec fn Zone.is_of(self, fold: Fold, cartons: Cartons) -> Bool {
  opaque

  @limits == cartons.limits and every strip: Strip {
    every lane in 0..lanes {
      @has(strip, lane) == any block in cartons.blocks {
        any point: Point {
          any site: Site {
            block.has_site(point, site) and locate(fold, point, site) == (strip, lane)
          }
        }
      }
    }
  }
}

pub fn Zone.new(fold: Fold, cartons: Cartons) -> Zone {
  claim result.is_of(fold, cartons)

  var masks = Map<Strip, u32>()
  for block in cartons.blocks {
    block.each_point(point => {
      for site in Site.all {
        if not block.is_judged_at(point, site) { continue }
        (strip, lane) = locate(fold, point, site)
        masks.get_or_insert(strip, 0) |= u32(1) << lane
      }
    })
  }

  Zone { limits: cartons.limits, masks }
}

pub fn faces_in(zones: [Zone]) -> Set<Strip> {
  var faces = Set<Strip>()
  for zone in zones {
    for strip, _ in zone.masks {
      if strip.site is not :middle { faces.add(strip) }
    }
  }

  faces
}

// Whether `flags` sets the bit of any of its lanes.
pub inline fn Zone.any(self, flags: fn(Strip) -> u32) -> Bool {
  @masks.any((strip, mask) => (flags(strip) & mask) != 0)
}
