// Proves that a spot's record is carried from leg to leg. None of this is compiled.
part of spot_watch

// Whether a carton's past has its spots' records, and says if it's still there in a later minute.
spec fn has_past(moment: Snapshot, at: Int, past: Past, minute: Int) -> Bool {
  opaque

  piece = moment.layout.pieces.get(at) else return false
  piece.item.kind is not :carton(_)
    or (past.is_carried == moment.layout.carries(piece.item.name, minute) and every spot: Spot {
      if spot.piece == at and moment.has_spot(spot) {
        past.cells.get(piece.block.position(spot.point)) is some(some(seen))
          and moment.has_record(Record { spot, history: seen })
      }
    })
}

proof fn taken_keeps_record(moment: Snapshot, before: Record) {
  spec (name, point) = (moment.name_at(before.spot), before.spot.point)

  require moment.had_record(before), not moment.layout.carries(name, moment.since)

  claim moment.has_record(before)

  ended = moment.previous else never
  prove every site: Site {
    moment.lowest_at(name, point, site) == ended.lowest_at(name, point, site)
  }
}

proof fn legs_join(moment: Snapshot, before: Record, now: Record) {
  spec (name, point) = (moment.name_at(before.spot), before.spot.point)
  spec leg = Snapshot { ..moment, previous: none }

  require moment.had_record(before), moment.layout.carries(name, moment.since)
  require leg.has_record(now), now.spot == before.spot

  claim moment.has_record(Record { ..now, history: before.history.joined(now.history) })

  ended = moment.previous else never
  prove every site: Site {
    moment.lowest_at(name, point, site)
      == min(ended.lowest_at(name, point, site), leg.lowest_at(name, point, site))
  }

  prove moment.highest(name, point) == max(ended.highest(name, point), leg.highest(name, point))
  prove moment.coldest_at(now.spot) == min(ended.coldest_at(now.spot), leg.coldest_at(now.spot))
}

proof fn taken_keeps_past(moment: Snapshot, at: Int, past: Past, minute: Int) {
  require moment.previous is some(ended)
    and ended.layout == moment.layout
    and ended.can_freeze == moment.can_freeze
    and has_past(ended, at, past, moment.since)
  require not past.is_carried, moment.since <= minute
  claim has_past(moment, at, past, minute)

  piece = moment.layout.pieces.get(at) else never
  prove every spot: Spot {
    if spot.piece == at and moment.has_spot(spot) {
      past.cells.get(piece.block.position(spot.point)) is some(some(seen))
        and moment.has_record(Record { spot, history: seen })
    }
  } by {
    some(some(seen)) = past.cells.get(piece.block.position(spot.point)) else never
    taken_keeps_record(moment, Record { spot, history: seen })
  }
}
