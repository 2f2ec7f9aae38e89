// Proves that the plain step, on a box's mesh, gives each cell the physics' heat.
part of flat

import ./plain { gain, to_back, to_right, to_top }

spec fn index(extent: Extent, x: Int, y: Int, z: Int) -> Int {
  extent.width * extent.depth + x + extent.width * (y + extent.depth * z)
}

spec fn padded_size(extent: Extent) -> Int { extent.volume() + 2 * extent.width * extent.depth }

spec fn lists(cells: [Cell], contents: Contents) -> Bool {
  every point: Point {
    not contents.extent.block().has(point)
      or cells.get(contents.extent.index_of(point)) == contents.cell_at(point.x, point.y, point.z)
  }
}

spec fn are_faces(
  faces: [Conductance],
  contents: Contents,
  right: Int,
  back: Int,
  up: Int,
  conductance: fn(Substance, Substance) -> Conductance,
) -> Bool {
  faces.size == padded_size(contents.extent) and every point: Point {
    (x, y, z) = (point.x, point.y, point.z)
    expected = if contents.has(x + right, y + back, z + up) {
      conductance(substance(contents, x, y, z), substance(contents, x + right, y + back, z + up))
    } else {
      0
    }

    not contents.has(x, y, z) or faces.get(index(contents.extent, x, y, z)) == expected
  }
}

spec fn joins(mesh: Mesh, contents: Contents) -> Bool {
  extent = contents.extent
  mesh.row == extent.width
    and mesh.layer == extent.width * extent.depth
    and are_faces(mesh.right, contents, 1, 0, 0, side_conductance)
    and are_faces(mesh.back, contents, 0, 1, 0, side_conductance)
    and are_faces(mesh.upward, contents, 0, 0, 1, upward_conductance)
    and are_faces(mesh.downward, contents, 0, 0, 1, downward_conductance)
    and every point: Point {
      (at, made_of) =
        (index(extent, point.x, point.y, point.z), substance(contents, point.x, point.y, point.z))
      not extent.block().has(point)
        or (mesh.latent.get(at) == made_of.latent and mesh.slope.get(at) == made_of.slope())
    }
}

spec fn exposes(exposure: [Conductance], mesh: Mesh, contents: Contents, is_open: Bool) -> Bool {
  exposure.size == mesh.size() and every point: Point {
    (x, y, z) = (point.x, point.y, point.z)
    not contents.has(x, y, z)
      or (exposure.get(index(contents.extent, x, y, z)) is some(found)
        and found == open_faces(contents, is_open, x, y, z) * surface(contents, x, y, z))
  }
}

spec fn cell_follows(
  heat: [i32],
  temperatures: [Temperature],
  mesh: Mesh,
  world: World,
  point: Point,
) -> Bool {
  at = mesh.layer + world.contents.extent.index_of(point)
  at < heat.size
    and at < temperatures.size
    and heat[at] == world.heat(point.x, point.y, point.z)
    and temperatures[at] == world.temperature(point.x, point.y, point.z)
}

spec fn follows(heat: [i32], temperatures: [Temperature], mesh: Mesh, world: World) -> Bool {
  heat.size == mesh.size() and temperatures.size == mesh.size() and every point: Point {
    not world.contents.extent.block().has(point)
      or cell_follows(heat, temperatures, mesh, world, point)
  }
}

proof fn flows_agree(
  mesh: Mesh,
  heat: [i32],
  before: [Temperature],
  world: World,
  x: Int,
  y: Int,
  z: Int,
) {
  spec at = index(world.contents.extent, x, y, z)

  require joins(mesh, world.contents),
    follows(heat, before, mesh, world),
    world.contents.has(x, y, z)

  claim mesh.layer <= at < mesh.end()
  claim to_right(mesh, before, at) == world.rightward(x, y, z)
  claim to_back(mesh, before, at) == world.backward(x, y, z)
  claim to_top(mesh, before, at) == world.upward(x, y, z)

  (contents, point) = (world.contents, Point { x, y, z })
  points_read_back(contents.extent, point)
  prove cell_follows(heat, before, mesh, world, point)
  if contents.has(x + 1, y, z) {
    prove cell_follows(heat, before, mesh, world, Point { ..point, x: x + 1 })
  }

  if contents.has(x, y + 1, z) {
    prove cell_follows(heat, before, mesh, world, Point { ..point, y: y + 1 })
  }

  if contents.has(x, y, z + 1) {
    prove cell_follows(heat, before, mesh, world, Point { ..point, z: z + 1 })
  }
}

proof fn gains_agree(
  mesh: Mesh,
  exposure: [Conductance],
  heat: [i32],
  before: [Temperature],
  world: World,
  weather: Minute,
  point: Point,
) {
  spec (x, y, z) = (point.x, point.y, point.z)
  spec at = index(world.contents.extent, x, y, z)

  require joins(mesh, world.contents),
    follows(heat, before, mesh, world),
    world.contents.has(x, y, z)
  require exposes(exposure, mesh, world.contents, weather.is_open)

  claim mesh.layer <= at < mesh.end()
    and gain(mesh, exposure, weather.air, before, at, mesh.end()) == world.gain(weather, x, y, z)

  Extent { width, depth, .. } = world.contents.extent
  flows_agree(mesh, heat, before, world, x, y, z)
  prove cell_follows(heat, before, mesh, world, point)
  prove exposure[at] * (Int(weather.air) - before[at]) == world.inflow(weather, x, y, z)

  // What comes before a row's first cell is another row's last, or the margin. Neither conducts.
  prove to_right(mesh, before, at - 1) == world.rightward(x - 1, y, z) by {
    if x > 0 {
      flows_agree(mesh, heat, before, world, x - 1, y, z)
    } else if y > 0 {
      flows_agree(mesh, heat, before, world, width - 1, y - 1, z)
    } else if z > 0 {
      flows_agree(mesh, heat, before, world, width - 1, depth - 1, z - 1)
    }
  }

  prove to_back(mesh, before, at - mesh.row) == world.backward(x, y - 1, z) by {
    if y > 0 {
      flows_agree(mesh, heat, before, world, x, y - 1, z)
    } else if z > 0 {
      flows_agree(mesh, heat, before, world, x, depth - 1, z - 1)
    }
  }

  prove to_top(mesh, before, at - mesh.layer) == world.upward(x, y, z - 1) by {
    if z > 0 { flows_agree(mesh, heat, before, world, x, y, z - 1) }
  }

  unfold world.gain(weather, x, y, z)
}
