// Each cell's heat, as it's carried from before a stop to after it.
import ./contents { Contents }
import ./geometry { Block, Extent, Point, points_read_back }
import ./physics { World, world_from }

pub type Heats { pub readonly extent: Extent, units: List<i32> }
  claim @units.size == @extent.volume()

pub spec fn Heats.held(self, x: Int, y: Int, z: Int) -> Int {
  opaque

  @units.get(x + @extent.width * (y + @extent.depth * z)) else 0
}

// Whether each cell has the heat that it has in the world.
pub spec fn Heats.are_of(self, world: World) -> Bool {
  @extent == world.contents.extent and every point: Point {
    (x, y, z) = (point.x, point.y, point.z)
    not world.contents.has(x, y, z) or @held(x, y, z) == world.heat(x, y, z)
  }
}

// Whether the world has had no step yet, and starts with these heats, or else as it was packed.
pub spec fn starts_with(world: World, heats: Heats?) -> Bool {
  given = heats else return world == World { contents: world.contents }
  world.steps.size == 0 and given.are_of(world)
}

pub spec fn world_of(contents: Contents, heats: Heats?) -> World {
  given = heats else return World { contents }
  world_from(contents, (x, y, z) => given.held(x, y, z))
}

pub fn Heats.new(extent: Extent, heat_at: fn(Point) -> i32) -> Heats {
  claim result.extent == extent
  claim every point: Point {
    if extent.block().has(point) { result.held(point.x, point.y, point.z) == heat_at(point) }
  }

  Heats { extent, units: List.filled_by(extent.volume(), at => heat_at(extent.point_at(at))) }
}

pub fn Heats.at(self, point: Point) -> i32 {
  claim result == @held(point.x, point.y, point.z)

  @units[@extent.index_of(point)]
}

pub fn Heats.fill(edit self, block: Block, heat: i32) {
  require block.fits_in(@extent)
  claim @extent == old @extent
  claim every point: Point {
    (x, y, z) = (point.x, point.y, point.z)
    not @extent.block().has(point)
      or @held(x, y, z) == if block.has(point) { heat } else { (old self).held(x, y, z) }
  }

  for z in block.corner.z..block.top() {
    for y in block.corner.y..block.back() {
      for x in block.corner.x..block.right() {
        invariant @extent == old @extent and every point: Point {
          was = (old self).held(point.x, point.y, point.z)
          not @extent.block().has(point)
            or @held(point.x, point.y, point.z)
              == if block.has(point) and point.is_before(x, y, z) { heat } else { was }
        }

        @set(Point { x, y, z }, heat)
      }
    }
  }
}

fn Heats.set(edit self, cell: Point, heat: i32) {
  require @extent.block().has(cell)
  claim @extent == old @extent
  claim every point: Point {
    (x, y, z) = (point.x, point.y, point.z)
    if @extent.block().has(point) {
      @held(x, y, z) == if point == cell { heat } else { (old self).held(x, y, z) }
    }
  }

  @units[@extent.index_of(cell)] = heat
}
