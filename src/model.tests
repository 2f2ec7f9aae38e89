// A whole trip written the obvious way, for tests to compare the fast one with.
import ./day { Day, Reading }
import ./exchange { Exchange }
import ./flat { FlatGrid }
import ./packing { CoolBox, Layout, Medicine, Piece }
import ./spot { Record }
import ./trip { Fate, Harm, Outcome }
import ./walk { Walk }

// Does what `trip.simulate` does, from a slow walk that looks at every spot.
pub fn simulate(box: CoolBox, day: Day, layouts: [Layout], position: Size) -> Outcome {
  layout = layouts[position]
  var walk = Walk(box, day, layout, :surface)
  var readings = walk.records.map(_ => List<Reading>())
  var ice_packed = walk.pieces.map(piece => ice_in(box, piece, walk.grid))
  var frozen: Harm? = none, too_warm: Harm? = none
  var fates = Map<Medicine, Fate>(), exchanges = List<Exchange>(), gained = 0
  for minute, weather in day.minutes {
    stops = layout.stops.filter(stop => stop.minute == minute)
    if not stops.is_empty() {
      before = copy walk
      gained += walk.grid.gained
      walk.make_stops(stops)
      for stop in stops {
        var exchange = Exchange { stop }
        for at, piece in before.pieces {
          if piece.item.name != stop.name { continue }
          exchange.gained += heat_in(box, piece, walk.grid) - heat_in(box, piece, before.grid)
          exchange.ice_left += ice_in(box, piece, before.grid)
          fresh = ice_in(box, walk.pieces[at], walk.grid)
          exchange.ice_packed += replace(edit ice_packed[at], fresh)
        }

        exchanges.push(exchange)
      }

      // A thermometer that comes out is read one last time.
      time = day.start + minute
      for at, Record { spot, .. } in walk.records {
        if before.carries(spot) and not walk.carries(spot) and time % 60 != 0 {
          readings[at].push(Reading { time, temperature: before.temperature_at(spot) })
        }
      }
    }

    walk.step_through(minute, weather)
    records = walk.records
    for record in records {
      name = layout.pieces[record.spot.piece].item.name
      medicine = Medicine { name, limits: record.spot.limits }
      edit fate = fates.get_or_insert(medicine, Fate { medicine })
      if record.cold_margin() < 0 { fate.frozen = fate.frozen else minute }
      if record.warm_margin() < 0 { fate.too_warm = fate.too_warm else minute }
    }

    coldest = least(records, record => (record.cold_margin(), record.history.lowest))
    if frozen is none and coldest.cold_margin() < 0 { frozen = Harm { minute, spot: coldest.spot } }

    warmest = least(records, record => record.warm_margin())
    if too_warm is none and warmest.warm_margin() < 0 {
      too_warm = Harm { minute, spot: warmest.spot }
    }

    time = day.start + minute + 1
    if time % 60 == 0 or time == day.end() {
      for at, Record { spot, .. } in records {
        if not walk.carries(spot) { continue }
        readings[at].push(Reading { time, temperature: walk.temperature_at(spot) })
      }
    }
  }

  records = walk.records
  nearest = least(records, record => (record.margin(), -record.history.lowest))
  spot = frozen?.spot else too_warm?.spot else nearest.spot
  deciding = records.find_where(record => record.spot == spot) else panic("each spot has a record")
  whole_day = day.minutes.size
  Outcome {
    layout: position,
    frozen,
    too_warm,
    fates: fates.values(),
    safe_minutes: min(frozen?.minute else whole_day, too_warm?.minute else whole_day),
    coldest: least(records, record => record.history.coldest).history.coldest,
    warmest: least(records, record => -record.history.highest).history.highest,
    margin: nearest.margin(),
    cold_margin: records.filter(it => it.spot.can_freeze).map(it => it.cold_margin()).min(),
    ice_packed: ice_packed.sum(),
    ice_left: walk.grid.unmelted(),
    gained: gained + walk.grid.gained,
    exchanges,
    thermometer: records[deciding],
    readings: readings[deciding],
  }
}

fn heat_in(box: CoolBox, piece: Piece, grid: FlatGrid) -> Int {
  var heat = 0
  piece.block.each_point(point => { heat += grid.heat_at(box.grid_point(point)) })
  heat
}

fn ice_in(box: CoolBox, piece: Piece, grid: FlatGrid) -> Int {
  var ice = 0
  latent = Int(piece.item.substance.latent)
  piece.block.each_point(point => {
    ice += (latent - grid.heat_at(box.grid_point(point))).clamp(0, latent)
  })

  ice
}

fn least<K: Ordered>(records: [Record], score: fn(Record) -> K) -> Record {
  records.min_by(score) else panic("a carton has a surface")
}
