type Hours = List<[Temperature; 4]> where it.size <= 100

test "each gauge's readings are the temperatures that were logged for it" (hours: Hours) {
  gauges: List<Gauge> = [0, 63, 64, 5000]
  var logbook = Logbook(BitSet.of(gauges))
  for hour, temperatures in hours {
    logbook.add(hour, gauge => temperatures[gauges.find(gauge) else panic("it's one of them")])
  }

  for at, gauge in gauges {
    expect logbook.readings(gauge)
      == List.filled_by(hours.size, time => Reading { time, temperature: hours[time][at] })
  }

  sources: List<Gauge> = [5000, 63, 63, 0]
  renumbered = logbook.renumbered(BitSet.of([0, 1, 2, 3]), gauge => sources[gauge])
  for gauge, source in sources {
    expect renumbered.readings(gauge) == logbook.readings(source)
  }
}
