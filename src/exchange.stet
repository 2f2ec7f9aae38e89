// Counts the heat and the ice that go in and come out at a stop.
import ./grid { Grid }
import ./packing { CoolBox, Layout, Piece, Stop }

pub data Exchange {
  stop: Stop,
  gained: Int = 0,  // the heat in what went in, less that in what came out
  // what the old pieces held when they went in, as the heat that would melt it
  ice_packed: Int = 0,
  ice_left: Int = 0,
}

// `layout` and `grid` are as they were just before the stop.
pub fn Exchange.new(box: CoolBox, layout: Layout, grid: Grid, stop: Stop) -> Exchange {
  var exchange = Exchange { stop }
  for piece in layout.pieces {
    if not stop.removes(piece) { continue }
    exchange.gained += piece.block.size.volume() * stop.fresh.cell().heat()
    exchange.ice_packed += ice_when_fresh(piece)
    piece.block.each_point(point => {
      heat = grid.heat_at(box.grid_point(point))
      exchange.gained -= heat
      exchange.ice_left += piece.item.substance.unmelted(heat)
    })
  }

  exchange
}

pub fn ice_when_fresh(piece: Piece) -> Int {
  piece.block.size.volume() * piece.item.substance.unmelted(piece.item.cell().heat())
}
