test "the air changes evenly from each reading to the next" {
  readings = [
    Reading { time: 360, temperature: 1000 },
    Reading { time: 364, temperature: 2000 },
    Reading { time: 366, temperature: -1000 },
  ]

  day = Day(readings, [])
  expect day.minutes.map(minute => Int(minute.air)) == [1000, 1250, 1500, 1750, 2000, 500]
  expect (day.start, day.end()) == (360, 366)
}

test "openings may overlap, and come in any order" {
  readings = [Reading { time: 10, temperature: 0 }, Reading { time: 17, temperature: 0 }]
  openings = [
    Opening { from: 16, until: 17 },
    Opening { from: 11, until: 13 },
    Opening { from: 12, until: 14 },
  ]

  expect Day(readings, openings).minutes.map(minute => Int(minute.is_open)) == [0, 1, 1, 1, 0, 0, 1]
}

test "times" {
  expect read_time("6:30") == 390 and read_time("00:00") == 0 and read_time("99:59") == 5999
  expect read_time(each("", "6", "6:3", "6:60", ":30", "-1:30", "100:00", "6:30:00", "6h30"))
    is none
  expect time_text(390) == "06:30" and time_text(1439) == "23:59"
  expect time_text(1440) == "00:00 on day 2"
}
