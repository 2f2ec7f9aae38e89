// Keeps the coldest that each face of a band's cartons has been.
//
// A face is kept once, as the right, the back or the top of the cell before it. Its temperature is
// a weighted mean, but vectors can't divide, so this keeps the least of the weighted sums.
import ./contents { Contents }
import ./day { Minute }
import ./geometry { Site }
import ./heat { Temperature }
import ./lanes { Means, Narrow, Pairs, Wide, lanes, load, pairs, wide }
import ./patterns { Place, Tables, Trio }
import ./physics { World }
import ./route { Mark, Route, are_routes, reached }
import ./shape { Shape, slot_of }
import ./sheet { Scene, shows }
import ./zone { Strip }

// The vectors of one sheet that are watched at one site, in order. A mark's item is its weights.
data Patch { marks: List<Mark>, sums: List<Wide> } where sums.size == marks.size

pub type Skin { sheets: List<Trio<Patch>> }

// It only watches the `wanted` faces.
pub fn Skin.new(routes: [Route], wanted: Set<Strip>) -> Skin {
  var sheets = List<Trio<Patch>>()
  for route in routes {
    for y in route.front..route.end {
      sheets.push(Trio {
        right: Patch(route, y, :right, wanted),
        back: Patch(route, y, :back, wanted),
        top: Patch(route, y, :top, wanted),
      })
    }
  }

  Skin { sheets }
}

fn Patch.new(route: Route, y: Size, site: Site, wanted: Set<Strip>) -> Patch {
  shape = route.shape
  var marks = List<Mark>()
  for at, slot in route.slots {
    (column, z) = (at / shape.rows, shape.bottom + at % shape.rows)
    if wanted.has(Strip { site, column: u16(column), y: u16(y), z: u16(z) }) {
      marks.push(Mark { slot: u32(at), at: shape.offset(at), item: slot.weights.at(site) })
    }
  }

  Patch { sums: List.filled(marks.size, wide(_ => i32.max_value())), marks }
}

// Whether it needs the temperatures of the sheet at `y`.
pub inline fn Skin.needs(self, y: Size) -> Bool {
  Trio { right, back, top } = @sheets[y]
  right.marks.size + back.marks.size + top.marks.size > 0
    or (y > 0 and @sheets[y - 1].back.marks.size > 0)
}

// Takes in the temperatures of the sheet at `y`, with its spare rows, and of the one behind it.
pub inline fn Skin.take_in(
  edit self,
  tables: Tables,
  y: Size,
  pitch: Size,
  here: [i16],
  behind: [i16],
) {
  edit sheet = @sheets[y]
  sheet.right.take_in(tables.weights, here, here[1..])
  sheet.back.take_in(tables.weights, here, behind)
  sheet.top.take_in(tables.weights, here, here[pitch..])
}

inline fn Patch.take_in(edit self, weights: [Pairs], here: [i16], beyond: [i16]) {
  edit sums = @sums[..]
  for at, mark in @marks {
    sums[at].lower(weights[mark.item], load(here, mark.at), load(beyond, mark.at))
  }
}

// The coldest that a vector's faces have been at one site. They have to be watched.
pub inline fn Skin.lowest(self, tables: Tables, site: Site, y: Size, slot: Size) -> Means {
  patch = @sheets[y].at(site)
  at = patch.marks.partition_point(mark => mark.slot < slot)
  if patch.marks[at].slot != slot { panic("a carton's faces are watched") }
  Means { sums: patch.sums[at], weights: tables.weights[patch.marks[at].item] }
}
