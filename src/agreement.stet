// Ties the vector step, which the program runs, to the plain one. The program doesn't use this.
import ./contents { Contents, max_cells }
import ./day { Minute }
import ./flat { FlatGrid }
import ./grid { Grid }
import ./physics { World }

// The SIMD step gives every cell the heat that the plain step does, in any number of bands.
pub proof fn steps_agree(contents: Contents, steps: [Minute], bands: Size) {
  require contents.is_whole(), 0 < contents.extent.volume() <= max_cells
  claim if plain_heat(contents, steps) returns expected
      and vector_heat(contents, steps, bands) returns found {
    found == expected
  }
}

// Each cell's heat after some steps, in the order of `Extent.index_of`.
pub fn plain_heat(contents: Contents, steps: [Minute]) -> List<i32> {
  require contents.is_whole(), 0 < contents.extent.volume() <= max_cells
  claim is_heat_of(result, World { contents, steps })

  var flat_grid = FlatGrid(contents)
  for at, weather in steps {
    invariant flat_grid.world == World { contents, steps: steps[..at] }

    flat_grid.step(weather.air, weather.is_open)
  }

  List.filled_by(contents.extent.volume(), at => flat_grid.heat_at(contents.extent.point_at(at)))
}

pub fn vector_heat(contents: Contents, steps: [Minute], bands: Size) -> List<i32> {
  require contents.is_whole(), 0 < contents.extent.volume() <= max_cells
  claim is_heat_of(result, World { contents, steps })

  // Beyond what `steps_agree` proves, this says that it doesn't panic where the plain step doesn't.
  tested claim same as plain_heat

  var grid = Grid(contents, bands)
  for at, weather in steps {
    invariant grid.world == World { contents, steps: steps[..at] }

    grid.step(weather.air, weather.is_open)
  }

  List.filled_by(contents.extent.volume(), at => grid.heat_at(contents.extent.point_at(at)))
}

spec fn is_heat_of(heat: [i32], world: World) -> Bool {
  extent = world.contents.extent
  heat.size == extent.volume() and every at in 0..heat.size {
    point = extent.point_at(at)
    heat[at] == world.heat(point.x, point.y, point.z)
  }
}
