import ./contents { Cell, Contents }
import ./geometry { Extent }
import ./heat { air }

test "one cell that's left out of range is noticed, wherever it is" {
  extent = Extent { width: 40, depth: 4, height: 2 }
  patterns = Patterns(Contents(extent, extent.block(), 10, Cell { substance: air, temperature: 0 }))
  var band = Band(patterns, Shape { bottom: 0, rows: 2, columns: 2 })
  (vector, lane) = (each(0..4 * 2 * 2), each(1, 8))
  for limit in [Temperature(coldest), warmest] {
    band.heat[vector] = wide(k => if k == lane { air.heat_at(limit) } else { 0 })
    expect band.is_in_range(patterns.tables)

    past = i32(air.heat_at(limit) + limit.sign() * air.capacity)
    band.heat[vector] = wide(k => if k == lane { past } else { 0 })
    expect not band.is_in_range(patterns.tables)
  }
}
