// Says what a FaceWatch holds between steps, and partway through one. None of this is compiled.
part of face_watch

import ./day { Minute }
import ./lanes { Lane, Narrow, is_temperature, lanes }
import ./patterns { Place }
import ./physics { World, face_is_in_range, is_in_range }
import ./shape { Shape, slot_of }
import ./sheet { shows, shows_cells }

spec fn mean(place: Place, site: Site, sums: Wide, k: Lane) -> Int {
  (near, far) = physics.weights(place.contents, site, place.x(k), place.y, place.z)
  Int(sums.at(k)).floor_div(near + far)
}

// Whether the sums lack nothing but, perhaps, the present temperatures.
spec fn trails(place: Place, world: World, site: Site, sums: Wide) -> Bool {
  opaque

  every k in 0..lanes {
    (x, y, z) = (place.x(k), place.y, place.z)
    not place.has_site(k, site)
      or min(mean(place, site, sums, k), world.temperature_at(site, x, y, z))
        == world.lowest_at(site, x, y, z)
  }
}

spec fn is_current(place: Place, world: World, site: Site, sums: Wide) -> Bool {
  opaque

  every k in 0..lanes {
    not place.has_site(k, site)
      or mean(place, site, sums, k) == world.lowest_at(site, place.x(k), place.y, place.z)
  }
}

// Whether each lane has the coldest that its face has been.
pub spec fn is_lowest(place: Place, world: World, site: Site, found: Means) -> Bool {
  every k in 0..lanes {
    not place.has_site(k, site)
      or (found.weights.are_weights(k)
        and is_temperature(found.at(k))
        and found.at(k) == world.lowest_at(site, place.x(k), place.y, place.z))
  }
}

// Whether each lane has the temperature of the cell beyond its face.
spec fn shows_beyond(place: Place, world: World, site: Site, found: Narrow) -> Bool {
  opaque

  every k in 0..lanes {
    not place.has_site(k, site)
      or found[k] == world.temperature(place.x(k) + site.x, place.y + site.y, place.z + site.z)
  }
}

// One sheet of a band, at one moment.
spec data Layer { world: World, shape: Shape, y: Int }

spec fn layer_of(scene: Scene) -> Layer {
  Layer { world: scene.world, shape: scene.shape, y: scene.y }
}

spec fn Layer.place(self, slot: Int) -> Place { @shape.place(@world.contents, @y, slot) }

spec fn Layer.has_marks(self, tables: Tables, site: Site, marks: [Mark]) -> Bool {
  every mark in marks {
    mark.slot < @shape.slots()
      and mark.at == @shape.at(mark.slot)
      and mark.item < tables.weights.size
      and @place(mark.slot).has_weights(site, tables.weights[mark.item])
  }
}

// Whether the patch has missed no step, and has the present temperatures too if `is_seen`.
spec fn Layer.has_patch(self, tables: Tables, site: Site, patch: Patch, is_seen: Bool) -> Bool {
  opaque

  @has_marks(tables, site, patch.marks) and every at, mark in patch.marks {
    trails(@place(mark.slot), @world, site, patch.sums[at])
      and (not is_seen or is_current(@place(mark.slot), @world, site, patch.sums[at]))
  }
}

spec fn Layer.has_patches(self, tables: Tables, patches: Trio<Patch>, is_seen: Bool) -> Bool {
  @has_patch(tables, :right, patches.right, is_seen)
    and @has_patch(tables, :back, patches.back, is_seen)
    and @has_patch(tables, :top, patches.top, is_seen)
}

// Whether it has missed no step, and the sheets from `first` on have the present temperatures too.
pub spec fn FaceWatch.has_seen(
  self,
  shape: Shape,
  tables: Tables,
  world: World,
  first: Int,
) -> Bool {
  opaque

  @sheets.size == world.contents.extent.depth and every y, patches in @sheets {
    Layer { world, shape, y }.has_patches(tables, patches, y >= first)
  }
}

pub spec fn FaceWatch.keeps_up(self, shape: Shape, tables: Tables, world: World) -> Bool {
  @has_seen(shape, tables, world, world.contents.extent.depth)
}

// Whether the sheets in front of the scene's are ready for the step after this one, and the rest
// are ready for this one.
pub spec fn FaceWatch.is_split(self, scene: Scene, tables: Tables, weather: Minute) -> Bool {
  opaque

  @sheets.size == scene.world.contents.extent.depth and every y, patches in @sheets {
    world = if y < scene.y { scene.world.after(weather) } else { scene.world }
    Layer { world, shape: scene.shape, y }.has_patches(tables, patches, false)
  }
}

pub proof fn FaceWatch.starts_and_ends(self, scene: Scene, tables: Tables, weather: Minute) {
  spec shape = scene.shape
  spec world = scene.world
  claim if @keeps_up(shape, tables, world) { @is_split(scene.at(0), tables, weather) }
  claim if @is_split(scene.at(world.contents.extent.depth), tables, weather) {
    @keeps_up(shape, tables, world.after(weather))
  }
}

pub proof fn FaceWatch.seen_keeps_up(self, shape: Shape, tables: Tables, world: World) {
  require @has_seen(shape, tables, world, 0)
  claim @keeps_up(shape, tables, world)
}

pub proof fn FaceWatch.can_skip(self, shape: Shape, tables: Tables, world: World, y: Size) {
  require @has_seen(shape, tables, world, y + 1), y < world.contents.extent.depth
  claim @is_needed(y) or @has_seen(shape, tables, world, y)
}

pub spec fn FaceWatch.is_needed(self, y: Int) -> Bool { 0 <= y < @sheets.size and @needs(y) }

proof fn unseen_trails_start(place: Place, world: World, site: Site, sums: Wide) {
  require place.contents == world.contents, world.steps.size == 0
  require every k in 0..lanes { sums.at(k) == i32.max_value() }
  claim trails(place, world, site, sums)

  prove every k in 0..lanes {
    if place.has_site(k, site) {
      world.temperature_at(site, place.x(k), place.y, place.z) <= mean(place, site, sums, k)
    }
  } by {
    face_is_in_range(world, site, place.x(k), place.y, place.z)
  }
}

proof fn lowering_catches_up(
  place: Place,
  world: World,
  site: Site,
  weights: Pairs,
  air: Temperature,
  near: Narrow,
  far: Narrow,
  before: Wide,
  sums: Wide,
) {
  require place.contents == world.contents, place.has_weights(site, weights)
  require shows(place, world, air, near), shows_beyond(place, world, site, far)
  require trails(place, world, site, before), sums.is_lowered(before, weights, near, far)
  claim is_current(place, world, site, sums) and trails(place, world, site, sums)

  prove every k in 0..lanes {
    if place.has_site(k, site) {
      mean(place, site, sums, k) == min(
        mean(place, site, before, k),
        world.temperature_at(site, place.x(k), place.y, place.z),
      )
    }
  } by {
    (x, y, z) = (place.x(k), place.y, place.z)
    is_in_range(world, x, y, z)
    (own, other) = physics.weights(world.contents, site, x, y, z)
    prove weights.first(k) == own and weights.second(k) == other
    prove near[k] == world.temperature(x, y, z)
    sum = own * near[k] + other * far[k]
    least_sum_has_least_mean(before.at(k), sum, own + other)
  }
}

proof fn least_sum_has_least_mean(one: Int, other: Int, weight: Int) {
  require weight > 0
  claim min(one, other).floor_div(weight) == min(one.floor_div(weight), other.floor_div(weight))
}

proof fn current_trails_next(place: Place, world: World, weather: Minute, site: Site, sums: Wide) {
  require is_current(place, world, site, sums)
  claim trails(place, world.after(weather), site, sums)

  prove world.after(weather).earlier() == world
}

proof fn seen_trails_next(layer: Layer, tables: Tables, weather: Minute, site: Site, patch: Patch) {
  spec next = Layer { ..layer, world: layer.world.after(weather) }

  require layer.has_patch(tables, site, patch, true)

  claim next.has_patch(tables, site, patch, false)

  prove every at, mark in patch.marks {
    trails(next.place(mark.slot), next.world, site, patch.sums[at])
  } by {
    current_trails_next(layer.place(mark.slot), layer.world, weather, site, patch.sums[at])
  }
}

proof fn current_is_lowest(place: Place, world: World, site: Site, found: Means) {
  require place.contents == world.contents, place.has_weights(site, found.weights)
  require is_current(place, world, site, found.sums)
  claim is_lowest(place, world, site, found)

  prove every k in 0..lanes {
    if place.has_site(k, site) {
      is_temperature(world.lowest_at(site, place.x(k), place.y, place.z))
    }
  } by {
    face_is_in_range(world, site, place.x(k), place.y, place.z)
  }
}

// Whether `beyond` has, in each slot's place, the temperatures beyond its faces.
spec fn is_beyond(scene: Scene, site: Site, beyond: [i16]) -> Bool {
  every slot in 0..scene.shape.slots() {
    at = scene.shape.at(slot)
    at + lanes <= beyond.size
      and shows_beyond(scene.place(slot), scene.world, site, load(beyond, at))
  }
}

proof fn finds_right(scene: Scene, air: Temperature, here: [i16], slot: Int) {
  spec shape = scene.shape

  require scene.is_real(), scene.has_temperatures(here, air), 0 <= slot < shape.slots()

  claim shows_beyond(scene.place(slot), scene.world, :right, load(here[1..], shape.at(slot)))

  (column, row) = (slot / shape.rows, slot % shape.rows)
  (place, found) = (scene.place(slot), load(here[1..], shape.at(slot)))
  slot_of(shape, column, row)
  prove shows(place, scene.world, air, load(here, shape.at(slot)))
  prove every k in 0..lanes {
    if place.has_site(k, :right) {
      found[k] == scene.world.temperature(place.x(k) + 1, place.y, place.z)
    }
  } by {
    if k == lanes - 1 {
      slot_of(shape, column + 1, row)
      beside = load(here, shape.at(slot + shape.rows))
      prove shows(scene.place(slot + shape.rows), scene.world, air, beside)
    }
  }
}

proof fn finds_top(scene: Scene, air: Temperature, here: [i16], slot: Int) {
  spec shape = scene.shape

  require scene.is_real(), scene.has_temperatures(here, air), 0 <= slot < shape.slots()
  require scene.has_spare_rows(here, air, slot / shape.rows)

  claim shows_beyond(
    scene.place(slot),
    scene.world,
    :top,
    load(here[shape.pitch()..], shape.at(slot)),
  )

  (column, row) = (slot / shape.rows, slot % shape.rows)
  (place, above) = (scene.place(slot), load(here, shape.at(slot) + shape.pitch()))
  top = scene.world.contents.extent.height - 1
  prove shows_cells(Place { ..place, z: min(place.z + 1, top) }, scene.world, air, above) by {
    if row + 1 < shape.rows { slot_of(shape, column, row + 1) }
  }
}

proof fn finds_beyond(scene: Scene, air: Temperature, here: [i16], behind: [i16]) {
  spec shape = scene.shape

  require scene.is_real(), scene.has_temperatures(here, air)
  require every column in 0..shape.columns { scene.has_spare_rows(here, air, column) }

  claim is_beyond(scene, :right, here[1..]) and is_beyond(scene, :top, here[shape.pitch()..])
  claim if scene.behind().has_temperatures(behind, air) { is_beyond(scene, :back, behind) }
  claim if scene.behind() == scene and behind.size == here.size { is_beyond(scene, :back, behind) }

  prove every slot in 0..shape.slots() {
    (place, at) = (scene.place(slot), shape.at(slot))
    shows_beyond(place, scene.world, :right, load(here[1..], at))
      and shows_beyond(place, scene.world, :top, load(here[shape.pitch()..], at))
  } by {
    finds_right(scene, air, here, slot)
    finds_top(scene, air, here, slot)
  }
}
