// Carries what the spots have been through across a stop, since each leg has a grid of its own.
part earlier_legs_proof

import ./history { History }
import ./packing { Layout, cartons_stay_until_taken }
import ./snapshot { Snapshot }
import ./spot { Record, Spot }
import ./spot_table { SpotTable }

// The trip up to the stops of `minute`.
pub type EarlierLegs {
  pub readonly ended: ProofOnly<Snapshot>,  // as the last of them ended
  pub readonly minute: Size,
  histories: SpotTable<History>,
  is_carried: List<Bool>,  // for each piece, whether it's a carton that's still in the box
}
  claim every spot: Spot {
    not @ended.has_spot(spot) or has_history(@histories, @ended, spot)
  }
  claim every at, piece in @ended.layout.pieces {
    piece.item.kind is not :carton(_)
      or @is_carried.get(at) == @ended.layout.carries(piece.item.name, @minute)
  }

// Whether the table says what the spot had really been through.
pub spec fn has_history(histories: SpotTable<History>, moment: Snapshot, spot: Spot) -> Bool {
  histories.at(spot) is some(history) and moment.has_record(Record { spot, history })
}

// `next` is what the stops leave in the box.
pub fn EarlierLegs.new(
  ended: ProofOnly<Snapshot>,
  minute: Size,
  take histories: SpotTable<History>,
  next: Layout,
) -> EarlierLegs {
  from histories
  proved require every spot: Spot {
    not ended.has_spot(spot) or has_history(histories, ended, spot)
  }

  proved require next == ended.layout.during(minute)
  claim result.ended == ended and result.minute == minute

  proof cartons_stay_until_taken(ended.layout, minute)
  is_carried = next.pieces.map(piece => piece.item.kind is :carton(_))
  EarlierLegs { ended, minute, histories, is_carried }
}

pub fn EarlierLegs.record(self, spot: Spot) -> Record {
  claim result.spot == spot
  claim if @ended.has_spot(spot) { @ended.has_record(result) }

  Record { spot, history: @histories.get(spot) else panic("each spot has a history") }
}

// Whether the spot's carton goes on into the next leg.
pub fn EarlierLegs.carries(self, spot: Spot) -> Bool {
  claim if @ended.has_spot(spot) {
    result == @ended.layout.carries(@ended.name_at(spot), @minute)
  }

  @is_carried[spot.piece]
}
