// Proves that a spot's record is carried from leg to leg. None of this is compiled.
part of earlier_legs

import ./geometry { Site }

pub proof fn taken_keeps_record(moment: Snapshot, before: Record) {
  spec (name, point) = (moment.name_at(before.spot), before.spot.point)

  require moment.had_record(before), not moment.layout.carries(name, moment.since)

  claim moment.has_record(before)

  ended = moment.previous else never
  prove every site: Site {
    moment.lowest_at(name, point, site) == ended.lowest_at(name, point, site)
  }
}

// The earlier legs' histories are still true of every spot that isn't in the box now.
pub proof fn only_carried_change(moment: Snapshot, legs: EarlierLegs) {
  require moment.previous == legs.ended, moment.since == legs.minute
  require moment.layout == legs.ended.layout, moment.can_freeze == legs.ended.can_freeze

  claim every spot: Spot {
    if spot.is_among(legs.pieces, moment.can_freeze) {
      moment.has_spot(spot)
    } else {
      not moment.has_spot(spot) or has_history(legs.histories, moment, spot)
    }
  }

  cartons_stay_until_taken(moment.layout, moment.since)
  prove every spot: Spot {
    if moment.has_spot(spot) and not moment.layout.carries(moment.name_at(spot), moment.since) {
      has_history(legs.histories, moment, spot)
    }
  } by {
    taken_keeps_record(moment, Record { spot, history: legs.histories.at(spot) else never })
  }
}

pub proof fn legs_join(moment: Snapshot, before: Record, now: Record) {
  spec (name, point) = (moment.name_at(before.spot), before.spot.point)
  spec leg = Snapshot { ..moment, previous: none }

  require moment.had_record(before), moment.layout.carries(name, moment.since)
  require leg.has_record(now), now.spot == before.spot

  claim moment.has_record(Record { ..now, history: before.history.joined(now.history) })

  ended = moment.previous else never
  prove every site: Site {
    moment.lowest_at(name, point, site)
      == min(ended.lowest_at(name, point, site), leg.lowest_at(name, point, site))
  }

  prove moment.highest(name, point) == max(ended.highest(name, point), leg.highest(name, point))
  prove moment.coldest_at(now.spot) == min(ended.coldest_at(now.spot), leg.coldest_at(now.spot))
}
