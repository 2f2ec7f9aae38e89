import ./model

fn alone(vectors: [Size], cores: Size) -> Size {
  count_alone(vectors.map(size => Job { position: 0, vectors: size, rows: 76 }), cores)
}

test "a layout only runs by itself if the other cores would have too little to do" {
  expect alone([25_000], 4) == 1 and alone([25_000, 6000], 4) == 2
  expect alone([25_000; 4], 4) == 0 and alone([25_000; 5], 4) == 1
  expect alone([3200, 3200, 1600, 1600, 800, 800, 800, 800], 4) == 0
  expect alone([100], 4) == 0 and alone([25_000, 6000], 1) == 0
}

test "any number of cores gives the plain model's outcomes, in the plan's order" {
  // The second layout has no mirror, so it's the larger, and is split if there are cores to spare.
  described = plan.read("""
    box 600x760x760 wall 20 polystyrene at 5 cell 20
    carton tall 40x40x440 300 g at 5 freezes 0 warm 5.1
    air 00:00 40
    air 00:01 40
    layout in the middle
    put tall at 280,360,0
    layout in a corner
    put tall at 0,0,0
    """)

  vectors = Fold(described.box.pack(described.layouts[1])).vectors()
  corner = Job { position: 1, vectors, rows: 40 }
  expect corner.bands(4) == 3 and count_alone([corner], 4) == 1
  expect simulate_all(described, each(1, 4))
    == List.filled_by(2, at => model.simulate(described.box, described.day, described.layouts, at))
}
