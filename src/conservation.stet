// Proves that the box gains exactly what crosses its outside.
part of physics

spec fn sum_to(end: Int, amount: fn(Int) -> Int) -> Int { range_list(0, end).sum(amount) }

pub spec fn World.total_heat(self) -> Int {
  Extent { width, depth, height } = @contents.extent
  sum_to(height, z => sum_to(depth, y => sum_to(width, x => @heat(x, y, z))))
}

// What the day's air gives the box in the next step.
pub spec fn World.crossing(self, weather: Minute) -> Int {
  Extent { width, depth, height } = @contents.extent
  sum_to(height, z => sum_to(depth, y => sum_to(width, x => @inflow(weather, x, y, z))))
}

// The box gains exactly what crosses its outside.
pub proof fn heat_is_conserved(world: World, weather: Minute) {
  claim world.after(weather).total_heat() == world.total_heat() + world.crossing(weather)

  Extent { width, depth, height } = world.contents.extent
  layers_balance(world, weather, height)
  prove every y in 0..depth { sum_to(width, x => world.upward(x, y, height - 1)) == 0 }
  prove world.rising(height - 1) == 0
}

// The heat in the cells that a stop replaces.
pub spec fn World.heat_in(self, refills: [Refill]) -> Int {
  Extent { width, depth, height } = @contents.extent
  sum_to(height, z => sum_to(depth, y => sum_to(width, x => @refilled_heat(refills, x, y, z))))
}

spec fn World.refilled_heat(self, refills: [Refill], x: Int, y: Int, z: Int) -> Int {
  opaque

  if is_refilled(refills, x, y, z) { @heat(x, y, z) } else { 0 }
}

// At a stop, the box gains exactly the heat in all that goes in, less that in all that comes out.
pub proof fn stops_conserve_heat(world: World, contents: Contents, refills: [Refill]) {
  spec next = world.repacked(contents, refills)

  require contents.is_refill_of(world.contents, refills)

  claim next.total_heat() == world.total_heat() + next.heat_in(refills) - world.heat_in(refills)

  Extent { width, depth, height } = contents.extent
  prove every z in 0..height {
    every y in 0..depth {
      every x in 0..width { keeps_heat(world, next, refills, x, y, z) }
    }
  } by {
    stops_keep_heat(world, contents, refills, Point { x, y, z })
  }

  box_keeps_heat(world, next, refills)
}

proof fn box_keeps_heat(world: World, next: World, refills: [Refill]) {
  spec (width, depth, height) =
    (world.contents.extent.width, world.contents.extent.depth, world.contents.extent.height)

  require next.contents.extent == world.contents.extent
  require every z in 0..height {
    every y in 0..depth {
      every x in 0..width { keeps_heat(world, next, refills, x, y, z) }
    }
  }

  claim next.total_heat() - next.heat_in(refills) == world.total_heat() - world.heat_in(refills)

  layers_keep_heat(world, next, refills, width, depth, height)
  prove next.total_heat()
    == sum_to(height, z => sum_to(depth, y => sum_to(width, x => next.heat(x, y, z))))
  prove next.heat_in(refills) == sum_to(
    height,
    z => sum_to(depth, y => sum_to(width, x => next.refilled_heat(refills, x, y, z))),
  )
}

spec fn keeps_heat(world: World, next: World, refills: [Refill], x: Int, y: Int, z: Int) -> Bool {
  is_refilled(refills, x, y, z) or next.heat(x, y, z) == world.heat(x, y, z)
}

// In each of these, the cells that aren't replaced cancel out.
proof fn cells_keep_heat(world: World, next: World, refills: [Refill], end: Int, y: Int, z: Int) {
  require end >= 0, every x in 0..end { keeps_heat(world, next, refills, x, y, z) }
  claim sum_to(end, x => next.heat(x, y, z))
      - sum_to(end, x => next.refilled_heat(refills, x, y, z))
    == sum_to(end, x => world.heat(x, y, z))
      - sum_to(end, x => world.refilled_heat(refills, x, y, z))

  if end > 0 { cells_keep_heat(world, next, refills, end - 1, y, z) }
}

proof fn rows_keep_heat(
  world: World,
  next: World,
  refills: [Refill],
  width: Int,
  end: Int,
  z: Int,
) {
  require width >= 0, end >= 0
  require every y in 0..end {
    every x in 0..width { keeps_heat(world, next, refills, x, y, z) }
  }

  claim sum_to(end, y => sum_to(width, x => next.heat(x, y, z)))
      - sum_to(end, y => sum_to(width, x => next.refilled_heat(refills, x, y, z)))
    == sum_to(end, y => sum_to(width, x => world.heat(x, y, z)))
      - sum_to(end, y => sum_to(width, x => world.refilled_heat(refills, x, y, z)))

  if end > 0 {
    rows_keep_heat(world, next, refills, width, end - 1, z)
    cells_keep_heat(world, next, refills, width, end - 1, z)
  }
}

proof fn layers_keep_heat(
  world: World,
  next: World,
  refills: [Refill],
  width: Int,
  depth: Int,
  end: Int,
) {
  require width >= 0, depth >= 0, end >= 0
  require every z in 0..end {
    every y in 0..depth {
      every x in 0..width { keeps_heat(world, next, refills, x, y, z) }
    }
  }

  claim sum_to(end, z => sum_to(depth, y => sum_to(width, x => next.heat(x, y, z)))) - sum_to(
    end,
    z => sum_to(depth, y => sum_to(width, x => next.refilled_heat(refills, x, y, z))),
  )
    == sum_to(end, z => sum_to(depth, y => sum_to(width, x => world.heat(x, y, z)))) - sum_to(
      end,
      z => sum_to(depth, y => sum_to(width, x => world.refilled_heat(refills, x, y, z))),
    )

  if end > 0 {
    layers_keep_heat(world, next, refills, width, depth, end - 1)
    rows_keep_heat(world, next, refills, width, depth, end - 1)
  }
}

// What rises out of a layer.
spec fn World.rising(self, z: Int) -> Int {
  extent = @contents.extent
  sum_to(extent.depth, y => sum_to(extent.width, x => @upward(x, y, z)))
}

// In each of these, what passes between two of the cells that are counted cancels out.
proof fn cells_balance(world: World, weather: Minute, end: Int, y: Int, z: Int) {
  require end >= 0
  claim sum_to(end, x => world.after(weather).heat(x, y, z))
    == sum_to(end, x => world.heat(x, y, z))
      + sum_to(end, x => world.inflow(weather, x, y, z))
      - world.rightward(end - 1, y, z)
      + sum_to(end, x => world.backward(x, y - 1, z))
      - sum_to(end, x => world.backward(x, y, z))
      + sum_to(end, x => world.upward(x, y, z - 1))
      - sum_to(end, x => world.upward(x, y, z))

  if end > 0 {
    cells_balance(world, weather, end - 1, y, z)
    one_step(world, weather, end - 1, y, z)
  }
}

proof fn rows_balance(world: World, weather: Minute, end: Int, z: Int) {
  spec width = world.contents.extent.width

  require end >= 0

  claim sum_to(end, y => sum_to(width, x => world.after(weather).heat(x, y, z)))
    == sum_to(end, y => sum_to(width, x => world.heat(x, y, z)))
      + sum_to(end, y => sum_to(width, x => world.inflow(weather, x, y, z)))
      - sum_to(width, x => world.backward(x, end - 1, z))
      + sum_to(end, y => sum_to(width, x => world.upward(x, y, z - 1)))
      - sum_to(end, y => sum_to(width, x => world.upward(x, y, z)))

  if end > 0 {
    rows_balance(world, weather, end - 1, z)
    cells_balance(world, weather, width, end - 1, z)
  }
}

proof fn layers_balance(world: World, weather: Minute, end: Int) {
  spec width = world.contents.extent.width
  spec depth = world.contents.extent.depth

  require end >= 0

  claim sum_to(end, z => sum_to(depth, y => sum_to(width, x => world.after(weather).heat(x, y, z))))
    == sum_to(end, z => sum_to(depth, y => sum_to(width, x => world.heat(x, y, z))))
      + sum_to(end, z => sum_to(depth, y => sum_to(width, x => world.inflow(weather, x, y, z))))
      - world.rising(end - 1)

  if end > 0 {
    layers_balance(world, weather, end - 1)
    rows_balance(world, weather, depth, end - 1)
    prove sum_to(width, x => world.backward(x, depth - 1, end - 1)) == 0
  }
}
