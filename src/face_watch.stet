// Keeps the coldest that each face of a band's cartons has been.
//
// A face is kept once, as the right, the back or the top of the cell before it. Its temperature is
// a weighted mean, but vectors can't divide, so this keeps the least of the weighted sums.
part face_watch_proof

import ./geometry { Site }
import ./heat { Temperature }
import ./lanes { Means, Pairs, Wide, load, wide }
import ./patterns { Tables, Trio }
import ./route { Mark, Route, are_routes, reached }
import ./sheet { Scene }
import ./zone { Strip }

// The vectors of one sheet that are watched at one site, in order. A mark's item is its weights.
data Patch { marks: List<Mark>, sums: List<Wide> } where sums.size == marks.size

pub type FaceWatch { sheets: List<Trio<Patch>> }

// It only watches the `wanted` faces.
pub fn FaceWatch.new(
  start: ProofOnly<Scene>,
  tables: ProofOnly<Tables>,
  routes: [Route],
  wanted: Set<Strip>,
) -> FaceWatch {
  spec is_routed = start.world.steps.size == 0
    and start.shape.fits(start.world.contents)
    and are_routes(routes, start.shape, tables, start.world.contents)
  claim if is_routed { result.keeps_up(start.shape, tables, start.world) }

  var sheets = List<Trio<Patch>>()
  for index, route in routes {
    invariant if is_routed { sheets.size == reached(routes, index) }
    invariant every done, patches in sheets {
      not is_routed or layer_of(start.at(done)).has_patches(tables, patches, false)
    }

    for y in route.front..route.end {
      scene: ProofOnly<Scene> = proof_only(start.at(y))
      sheets.push(Trio {
        right: Patch(scene, tables, route, y, :right, wanted),
        back: Patch(scene, tables, route, y, :back, wanted),
        top: Patch(scene, tables, route, y, :top, wanted),
      })
    }
  }

  FaceWatch { sheets }
}

fn Patch.new(
  scene: ProofOnly<Scene>,
  tables: ProofOnly<Tables>,
  route: Route,
  y: Size,
  site: Site,
  wanted: Set<Strip>,
) -> Patch {
  spec is_start = scene.is_served(route, tables) and scene.world.steps.size == 0
  claim if is_start { layer_of(scene).has_patch(tables, site, result, false) }

  shape = route.shape
  var marks = List<Mark>()
  for at, slot in route.slots {
    invariant if is_start { layer_of(scene).has_marks(tables, site, marks) }

    (column, z) = (at / shape.rows, shape.bottom + at % shape.rows)
    if wanted.has(Strip { site, column: u16(column), y: u16(y), z: u16(z) }) {
      prove if is_start { scene.place(at).has_pattern(tables, route.patterns[at]) }
      marks.push(Mark { slot: u32(at), at: shape.offset(at), item: slot.weights.at(site) })
    }
  }

  unseen = wide(_ => i32.max_value())
  prove every mark in marks {
    if is_start { trails(scene.place(mark.slot), scene.world, site, unseen) }
  } by {
    unseen_trails_start(scene.place(mark.slot), scene.world, site, unseen)
  }

  Patch { sums: List.filled(marks.size, unseen), marks }
}

// Whether it needs the temperatures of the sheet at `y`.
pub inline fn FaceWatch.needs(self, y: Size) -> Bool {
  Trio { right, back, top } = @sheets[y]
  right.marks.size + back.marks.size + top.marks.size > 0
    or (y > 0 and @sheets[y - 1].back.marks.size > 0)
}

// Takes in the temperatures of the sheet at `y`, with its spare rows, and of the one behind it.
pub inline fn FaceWatch.take_in(
  edit self,
  scene: ProofOnly<Scene>,
  weather: ProofOnly<Minute>,
  tables: Tables,
  y: Size,
  pitch: Size,
  here: [i16],
  behind: [i16],
) {
  spec shape = scene.shape
  spec air = weather.air
  spec world = scene.world
  proved require scene.is_real(), y == scene.y, pitch == shape.pitch()
  proved require scene.has_temperatures(here, air)
  proved require every column in 0..shape.columns { scene.has_spare_rows(here, air, column) }
  proved require behind.size == here.size
  proved require not @is_needed(y + 1) or scene.behind().has_temperatures(behind, air)
  proved require @is_split(scene, tables, weather) or @has_seen(shape, tables, world, y + 1)
  claim @is_needed(y) == (old self).is_needed(y)

  // It serves both a step, which goes from the front, and a look between steps, from the back.
  claim if (old self).is_split(scene, tables, weather) {
    @is_split(scene.at(y + 1), tables, weather)
  }

  claim if (old self).has_seen(shape, tables, world, y + 1) { @has_seen(shape, tables, world, y) }

  proof finds_beyond(scene, air, here, behind)
  spec layer = layer_of(scene)
  edit patches = @sheets[y]
  patches.right.take_in(scene, proof_only(air), proof_only(:right), tables, here, here[1..])
  patches.back.take_in(scene, proof_only(air), proof_only(:back), tables, here, behind)
  patches.top.take_in(scene, proof_only(air), proof_only(:top), tables, here, here[pitch..])

  // All three are now up to date, so they're ready for the next step too.
  proof {
    seen_trails_next(layer, tables, weather, :right, patches.right)
    seen_trails_next(layer, tables, weather, :back, patches.back)
    seen_trails_next(layer, tables, weather, :top, patches.top)
  }
}

inline fn Patch.take_in(
  edit self,
  scene: ProofOnly<Scene>,
  air: ProofOnly<Temperature>,
  site: ProofOnly<Site>,
  tables: Tables,
  here: [i16],
  beyond: [i16],
) {
  spec layer = layer_of(scene)
  proved require layer.has_patch(tables, site, self, false), scene.has_temperatures(here, air)
  proved require @marks.is_empty() or is_beyond(scene, site, beyond)
  claim layer.has_patch(tables, site, self, true) and @marks == old @marks

  edit sums = @sums[..]
  for at, mark in @marks {
    invariant every each, its in @marks {
      trails(layer.place(its.slot), layer.world, site, sums[each])
        and (each >= at or is_current(layer.place(its.slot), layer.world, site, sums[each]))
    }

    spec before = sums[at]
    weights = tables.weights[mark.item]
    (near, far) = (load(here, mark.at), load(beyond, mark.at))
    sums[at].lower(weights, near, far)
    proof {
      place = layer.place(mark.slot)
      lowering_catches_up(place, layer.world, site, weights, air, near, far, before, sums[at])
    }
  }
}

// The coldest that a vector's faces have been at one site. They have to be watched.
pub inline fn FaceWatch.lowest(
  self,
  scene: ProofOnly<Scene>,
  tables: Tables,
  site: Site,
  y: Size,
  slot: Size,
) -> Means {
  proved require y == scene.y, @has_seen(scene.shape, tables, scene.world, 0)
  claim is_lowest(scene.place(slot), scene.world, site, result)

  patch = @sheets[y].at(site)
  at = patch.marks.partition_point(mark => mark.slot < slot)
  if patch.marks[at].slot != slot { panic("a carton's faces are watched") }
  found = Means { sums: patch.sums[at], weights: tables.weights[patch.marks[at].item] }
  prove layer_of(scene).has_patch(tables, site, patch, true)
  proof current_is_lowest(scene.place(slot), scene.world, site, found)
  found
}
