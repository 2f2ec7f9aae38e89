// Decides whether a carton's nearness to freezing counts toward its margin.
import ./contents { Limits }
import ./day { Day }
import ./packing { CoolBox, Item, Layout }

// Whether anything below a carton's freezing point comes before the minute that it leaves.
pub spec fn could_freeze(box: CoolBox, layout: Layout, day: Day, item: Item) -> Bool {
  opaque

  :carton(Limits { freezes, .. }) = item.kind else return false
  box.temperature < freezes
    or (any piece in layout.pieces { piece.item.temperature < freezes })
    or (any minute, weather in day.minutes {
      layout.carries(item.name, minute) and weather.air < freezes
    })
    or any stop in layout.stops {
      stop.minute < day.minutes.size
        and layout.carries(item.name, stop.minute)
        and stop.fresh.temperature < freezes
    }
}

// The program's own way to find that, which is kept apart so that a slip in one shows in the other.
pub fn meets_frost(box: CoolBox, layout: Layout, day: Day, item: Item) -> Bool {
  claim result == could_freeze(box, layout, day, item)

  :carton(Limits { freezes, .. }) = item.kind else return false
  var leaves = day.minutes.size
  for at, stop in layout.stops {
    invariant leaves <= day.minutes.size and every minute in 0..day.minutes.size {
      (minute < leaves)
        == every done in layout.stops[..at] { done.name != item.name or done.minute > minute }
    }

    if stop.name == item.name { leaves = min(leaves, stop.minute) }
  }

  box.temperature < freezes
    or layout.pieces.any(piece => piece.item.temperature < freezes)
    or day.minutes[..leaves].any(minute => minute.air < freezes)
    or layout.stops.any(stop => { stop.minute < leaves and stop.fresh.temperature < freezes })
}
