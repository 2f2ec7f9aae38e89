// Keeps the hourly temperatures of thousands of cells, in about a byte each.
import bitset { BitSet }
import leb128
import ./day { Reading, Time }
import ./grid { Gauge }
import ./heat { Temperature }

// Each page has, for each gauge in order, how much warmer it was than the one before. They're
// mostly neighbors, so that's small.
pub type Logbook { gauges: BitSet, pages: List<(Time, List<u8>)> = [] }

pub fn Logbook.new(take gauges: BitSet) -> Logbook { Logbook { gauges } }

pub fn Logbook.add(edit self, time: Time, temperature_at: fn(Gauge) -> Temperature) {
  var page = List<u8>(), previous = 0
  for gauge in @gauges.iter() {
    temperature = temperature_at(gauge)
    leb128.put_signed(edit page, temperature - previous)
    previous = temperature
  }

  // The copy has no spare room.
  @pages.push((time, copy page[..]))
}

pub fn Logbook.is_empty(self) -> Bool { @pages.is_empty() }
pub fn Logbook.has(self, gauge: Gauge) -> Bool { @gauges.has(gauge) }

// The same pages for other gauges, each of which reads as one of these does.
pub fn Logbook.renumbered(self, take gauges: BitSet, source: fn(Gauge) -> Gauge) -> Logbook {
  var other = Logbook(gauges)
  var temperatures = List.filled((@gauges.last() else 0) + 1, Temperature(0))
  for (time, page) in @pages {
    var at = 0, sum = 0
    for gauge in @gauges.iter() {
      sum += leb128.read_signed(page, edit at) else panic("each is on the page")
      temperatures[gauge] = Temperature(sum)
    }

    other.add(time, gauge => temperatures[source(gauge)])
  }

  other
}

pub fn Logbook.readings(self, gauge: Gauge) -> List<Reading> {
  require @gauges.has(gauge)

  count = @gauges.count_in(0, gauge + 1)
  @pages.map(((time, page)) => {
    var at = 0, sum = 0
    for _ in 0..count {
      sum += leb128.read_signed(page, edit at) else panic("each is on the page")
    }

    Reading { time, temperature: Temperature(sum) }
  })
}
