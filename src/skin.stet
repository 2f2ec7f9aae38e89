// Keeps the coldest that each face of a band's cartons has been.
//
// A face is kept once, as the right, the back or the top of the cell before it. Its temperature is
// a weighted mean, but vectors can't divide, so this keeps the least of the weighted sums.
import ./contents { Contents }
import ./day { Minute }
import ./geometry { Site }
import ./heat { Temperature }
import ./lanes { Means, Narrow, Pairs, Wide, lanes, load, pairs, wide }
import ./patterns { Place, Tables }
import ./physics { World }
import ./route { Route, are_routes, reached }
import ./shape { Shape, slot_of }
import ./sheet { Scene, shows }
import ./zone { Strip }

// One side of a vector. `at` is where it is in a sheet of temperatures.
data Side { site: Site, slot: u32, at: u32, weights: u32 }

// The sides that are watched in one sheet, in order of site and slot, and their least sums.
data Patch { sides: List<Side>, sums: List<Wide> }

pub type Skin { patches: List<Patch> }  // one for each sheet

// It only watches the `wanted` faces.
pub fn Skin.new(shape: Shape, routes: [Route], wanted: Set<Strip>) -> Skin {
  var patches = List<Patch>()
  for route in routes {
    for y in route.front..route.end { patches.push(Patch(shape, route, y, wanted)) }
  }

  Skin { patches }
}

fn Patch.new(shape: Shape, route: Route, y: Size, wanted: Set<Strip>) -> Patch {
  var sides = List<Side>()
  for site in [Site.right, :back, :top] {
    for at, slot in route.slots {
      (column, z) = (at / shape.rows, shape.bottom + at % shape.rows)
      if wanted.has(Strip { site, column: u16(column), y: u16(y), z: u16(z) }) {
        sides.push(Side { site, slot: u32(at), at: shape.offset(at), weights: slot.weights })
      }
    }
  }

  Patch { sums: List.filled(sides.size, wide(_ => i32.max_value())), sides }
}

// Takes in the temperatures of the sheet at `y`, with its spare rows, and of the one behind it.
pub inline fn Skin.take_in(
  edit self,
  tables: Tables,
  y: Size,
  pitch: Size,
  here: [i16],
  behind: [i16],
) {
  edit patch = @patches[y]
  for at, side in patch.sides {
    beyond = match side.site {
      :right => load(here, Int(side.at) + 1)
      :back => load(behind, side.at)
      else => load(here, side.at + pitch)
    }

    weights = tables.weights[side.weights].at(side.site)
    patch.sums[at].lower(weights, load(here, side.at), beyond)
  }
}

// The coldest that one side of a vector has been. That side has to be watched.
pub inline fn Skin.lowest(self, tables: Tables, site: Site, y: Size, slot: Size) -> Means {
  patch = @patches[y]
  at = patch.sides.partition_point(side => (Int(side.site), Int(side.slot)) < (Int(site), slot))
  side = patch.sides[at]
  if side.site != site or side.slot != slot { panic("a carton's faces are watched") }
  Means { sums: patch.sums[at], weights: tables.weights[side.weights].at(site) }
}
