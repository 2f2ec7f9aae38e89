// Proves that a zone is harmed just when its medicine's cartons are. None of this is compiled.
part of zone

import ./fold { folding_is_exact, folding_keeps_extremes }
import ./patterns { Place }
import ./physics { World }

spec fn Strip.x(self, lane: Int) -> Int { @column * lanes + lane - 1 }

pub spec fn Strip.place(self, world: World) -> Place {
  Place { contents: world.contents, column: @column, y: @y, z: @z }
}

pub spec fn Strip.lowest(self, world: World, lane: Int) -> Int {
  world.lowest_at(@site, @x(lane), @y, @z)
}

pub spec fn Strip.is_in(self, world: World, mask: u32) -> Bool {
  every k in 0..lanes { not has_bit(mask, k) or @place(world).has_site(k, @site) }
}

pub spec fn Strip.is_colder(self, world: World, mask: u32, limit: Int) -> Bool {
  opaque

  any k in 0..lanes { has_bit(mask, k) and @lowest(world, k) < limit }
}

pub spec fn Strip.is_warmer(self, world: World, mask: u32, limit: Int) -> Bool {
  opaque

  @site is :middle
    and any k in 0..lanes { has_bit(mask, k) and world.highest(@x(k), @y, @z) > limit }
}

pub spec fn Zone.is_in(self, world: World) -> Bool {
  every strip, mask in @masks { strip.is_in(world, mask) }
}

// These are about the rows of the folded box from `bottom` up to `top`.
pub spec fn Zone.has_frozen(self, world: World, bottom: Int, top: Int) -> Bool {
  opaque

  any strip, mask in @masks {
    bottom <= strip.z < top and strip.is_colder(world, mask, @limits.freezes)
  }
}

pub spec fn Zone.has_overheated(self, world: World, bottom: Int, top: Int) -> Bool {
  opaque

  any strip, mask in @masks {
    bottom <= strip.z < top and strip.is_warmer(world, mask, @limits.warm)
  }
}

// Whether the cells on the two sides of a lane's site stand for those of a site in the whole box.
pub spec fn stands_for(fold: Fold, strip: Strip, lane: Int, point: Point, site: Site) -> Bool {
  opaque

  (x, y, z) = (point.x + site.x, point.y + site.y, point.z + site.z)
  near = (fold.x(point.x, point.y), fold.y(point.x, point.y), Int(point.z))
  far = (fold.x(x, y), fold.y(x, y), z)
  first = (strip.x(lane), Int(strip.y), Int(strip.z))
  second = (first.0 + strip.site.x, first.1 + strip.site.y, first.2 + strip.site.z)
  ((near, far) == (first, second) or (far, near) == (first, second))
    and (site is not :middle or strip.site is :middle)
    and fold.has(point.x, point.y, point.z)
    and fold.has(x, y, z)
}

spec fn has_lane(masks: Map<Strip, u32>, strip: Strip, lane: Int) -> Bool {
  opaque

  masks.get(strip) is some(mask) and has_bit(mask, lane)
}

spec fn grows_to(masks: Map<Strip, u32>, more: Map<Strip, u32>) -> Bool {
  every strip: Strip {
    every lane in 0..lanes {
      not has_lane(masks, strip, lane) or has_lane(more, strip, lane)
    }
  }
}

spec fn has_site(masks: Map<Strip, u32>, fold: Fold, point: Point, site: Site) -> Bool {
  any strip: Strip {
    any lane in 0..lanes {
      has_lane(masks, strip, lane) and stands_for(fold, strip, lane, point, site)
    }
  }
}

spec fn has_cell(masks: Map<Strip, u32>, fold: Fold, block: Block, point: Point) -> Bool {
  opaque

  every site: Site {
    not block.has_site(point, site) or has_site(masks, fold, point, site)
  }
}

proof fn cells_outlast_growth(
  masks: Map<Strip, u32>,
  more: Map<Strip, u32>,
  fold: Fold,
  block: Block,
  point: Point,
) {
  about has_cell(masks, fold, block, point), grows_to(masks, more)

  require has_cell(masks, fold, block, point), grows_to(masks, more)

  claim has_cell(more, fold, block, point)
}

// Whether it has each cell that comes before a cell of a block, and that cell's faces.
spec fn has_all_before(
  masks: Map<Strip, u32>,
  fold: Fold,
  blocks: [Block],
  end: Int,
  z: Int,
  y: Int,
  x: Int,
) -> Bool {
  every at, block in blocks {
    every point: Point {
      is_earlier = at < end or (at == end and point.is_before(x, y, z))
      not (block.has(point) and is_earlier) or has_cell(masks, fold, block, point)
    }
  }
}

spec fn is_from(fold: Fold, blocks: [Block], strip: Strip, lane: Int) -> Bool {
  opaque

  any block in blocks {
    any point: Point {
      any site: Site {
        block.has_site(point, site) and stands_for(fold, strip, lane, point, site)
      }
    }
  }
}

spec fn has_only(masks: Map<Strip, u32>, fold: Fold, blocks: [Block]) -> Bool {
  every strip: Strip {
    every lane in 0..lanes {
      not has_lane(masks, strip, lane) or is_from(fold, blocks, strip, lane)
    }
  }
}

// Whether it has just the lanes that stand for these cartons' cells and faces.
pub spec fn Zone.is_of(self, fold: Fold, cartons: Cartons) -> Bool {
  opaque

  @limits == cartons.limits
    and has_only(@masks, fold, cartons.blocks)
    and has_all_before(@masks, fold, cartons.blocks, cartons.blocks.size, 0, 0, 0)
}

// A whole box, and the part of it that's simulated, after the same steps.
pub spec data Folding { fold: Fold, whole: World, folded: World }

pub spec fn Folding.is_sound(self) -> Bool {
  opaque

  @fold.follows(@whole, @folded)
}

// A site has been through the same temperatures as the lane that stands for it.
pub proof fn sites_agree(folding: Folding, strip: Strip, lane: Int, point: Point, site: Site) {
  spec (fold, whole, folded) = (folding.fold, folding.whole, folding.folded)
  spec (x, y, z) = (point.x, point.y, point.z)

  require folding.is_sound(), stands_for(fold, strip, lane, point, site)
  decreases whole.steps.size

  claim strip.place(folded).has_site(lane, strip.site)
  claim strip.lowest(folded, lane) == whole.lowest_at(site, x, y, z)
  claim if site is :middle { strip.site is :middle }
  claim if strip.site is :middle {
    folded.highest(strip.x(lane), strip.y, strip.z) == whole.highest(x, y, z)
  }

  folding_keeps_extremes(fold, whole, folded, x, y, z)
  folding_is_exact(fold, whole, folded, x + site.x, y + site.y, z + site.z)
  prove folded.temperature_at(strip.site, strip.x(lane), strip.y, strip.z)
    == whole.temperature_at(site, x, y, z)
  if whole.steps.size > 0 {
    earlier = Folding { fold, whole: whole.earlier(), folded: folded.earlier() }
    sites_agree(earlier, strip, lane, point, site)
  }
}

// No harm is made up.
proof fn lane_is_real(folding: Folding, cartons: Cartons, strip: Strip, lane: Int) {
  spec (fold, whole, folded) = (folding.fold, folding.whole, folding.folded)
  spec is_real = strip.place(folded).has_site(lane, strip.site)
    and (strip.lowest(folded, lane) >= cartons.limits.freezes or whole.has_frozen(cartons))
    and (strip.site is not :middle
      or folded.highest(strip.x(lane), strip.y, strip.z) <= cartons.limits.warm
      or whole.has_overheated(cartons))

  require folding.is_sound(), is_from(fold, cartons.blocks, strip, lane)

  claim is_real

  prove every block in cartons.blocks {
    every point: Point {
      every site: Site {
        if block.has_site(point, site) and stands_for(fold, strip, lane, point, site) { is_real }
      }
    }
  } by {
    sites_agree(folding, strip, lane, point, site)
  }
}

// No harm goes unnoticed.
proof fn site_is_watched(folding: Folding, zone: Zone, point: Point, site: Site) {
  spec (fold, whole, folded) = (folding.fold, folding.whole, folding.folded)
  spec (x, y, z, top) = (point.x, point.y, point.z, folded.contents.extent.height)
  spec is_watched = (whole.lowest_at(site, x, y, z) >= zone.limits.freezes
      or zone.has_frozen(folded, 0, top))
    and (site is not :middle
      or whole.highest(x, y, z) <= zone.limits.warm
      or zone.has_overheated(folded, 0, top))

  require folding.is_sound(), has_site(zone.masks, fold, point, site)

  claim is_watched

  prove every strip: Strip {
    every lane in 0..lanes {
      if has_lane(zone.masks, strip, lane) and stands_for(fold, strip, lane, point, site) {
        is_watched
      }
    }
  } by {
    sites_agree(folding, strip, lane, point, site)
  }
}

pub proof fn zone_is_exact(folding: Folding, zone: Zone, cartons: Cartons) {
  spec (fold, whole, folded) = (folding.fold, folding.whole, folding.folded)
  spec top = folded.contents.extent.height

  require folding.is_sound(), zone.is_of(fold, cartons)

  claim zone.is_in(folded)
  claim zone.has_frozen(folded, 0, top) == whole.has_frozen(cartons)
  claim zone.has_overheated(folded, 0, top) == whole.has_overheated(cartons)

  Limits { freezes, warm } = cartons.limits
  prove every strip, mask in zone.masks {
    every k in 0..lanes {
      if has_bit(mask, k) {
        strip.place(folded).has_site(k, strip.site)
          and (strip.lowest(folded, k) >= freezes or whole.has_frozen(cartons))
          and (strip.site is not :middle
            or folded.highest(strip.x(k), strip.y, strip.z) <= warm
            or whole.has_overheated(cartons))
      }
    }
  } by {
    lane_is_real(folding, cartons, strip, k)
  }

  prove every block in cartons.blocks {
    every point: Point {
      every site: Site {
        if block.has_site(point, site) {
          (whole.lowest_at(site, point.x, point.y, point.z) >= freezes
            or zone.has_frozen(folded, 0, top))
        }
      }
    }
  } by {
    site_is_watched(folding, zone, point, site)
  }

  prove every block in cartons.blocks {
    every point: Point {
      if block.has(point) {
        whole.highest(point.x, point.y, point.z) <= warm or zone.has_overheated(folded, 0, top)
      }
    }
  } by {
    prove has_cell(zone.masks, fold, block, point)

    // Warmth is judged at the cell's middle.
    site_is_watched(folding, zone, point, :middle)
  }
}
