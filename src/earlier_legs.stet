// Carries what the spots have been through across a stop, since each leg has a grid of its own.
part earlier_legs_proof

import ./history { History }
import ./packing { Layout, Piece, cartons_stay_until_taken }
import ./snapshot { Snapshot }
import ./spot { Record, Spot }
import ./spot_table { SpotTable }

// The trip up to the stops of `minute`.
pub type EarlierLegs {
  pub readonly ended: ProofOnly<Snapshot>,  // as the last of them ended
  pub readonly minute: Size,
  pub readonly histories: SpotTable<History>,
  pub readonly pieces: List<Piece>,  // what those stops left in the box
}
  claim @histories.pieces == @ended.layout.pieces
  claim @pieces == @ended.layout.during(@minute).pieces
  claim every spot: Spot {
    not @ended.has_spot(spot) or has_history(@histories, @ended, spot)
  }

// Whether the table says what the spot had really been through.
pub spec fn has_history(histories: SpotTable<History>, moment: Snapshot, spot: Spot) -> Bool {
  histories.at(spot) is some(history) and moment.has_record(Record { spot, history })
}

// `next` is what the stops leave in the box.
pub fn EarlierLegs.new(
  ended: ProofOnly<Snapshot>,
  minute: Size,
  take histories: SpotTable<History>,
  next: Layout,
) -> EarlierLegs {
  from histories
  proved require every spot: Spot {
    not ended.has_spot(spot) or has_history(histories, ended, spot)
  }

  proved require histories.pieces == ended.layout.pieces, next == ended.layout.during(minute)
  claim result.ended == ended and result.minute == minute

  EarlierLegs { ended, minute, histories, pieces: copy next.pieces }
}

pub fn EarlierLegs.record(self, spot: Spot) -> Record {
  claim result.spot == spot
  claim if @ended.has_spot(spot) { @ended.has_record(result) }

  Record { spot, history: @histories.get(spot) else panic("each spot has a history") }
}

// Whether the spot's carton goes on into the next leg.
pub fn EarlierLegs.carries(self, spot: Spot) -> Bool {
  claim if @ended.has_spot(spot) {
    result == @ended.layout.carries(@ended.name_at(spot), @minute)
  }

  proof cartons_stay_until_taken(@ended.layout, @minute)
  @pieces[spot.piece].item.kind is :carton(_)
}
