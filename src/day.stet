// The day's air temperatures and lid openings, minute by minute.
import ./heat { Temperature }

// Minutes since midnight on the first day. The hours go on past 24, as far as 99:59.
pub type Time = Int where 0 <= it < 100 * 60

pub data Reading { time: Time, temperature: Temperature }

// The lid is open from `from` up to `until`.
pub data Opening { from: Time, until: Size }

pub data Minute { air: Temperature, is_open: Bool }

pub data Day { start: Time, minutes: List<Minute> }

// The day runs from the first reading to the last, and the air changes evenly between them.
pub fn Day.new(readings: [Reading], openings: [Opening]) -> Day {
  require readings.size >= 2
  require every at in 1..readings.size { readings[at - 1].time < readings[at].time }
  claim result.start == readings[0].time
  claim result.start + result.minutes.size == readings[readings.size - 1].time

  // The lid is open in just the minutes that an opening covers.
  claim follows_lid(result.minutes, result.start, openings)

  // The air is a reading's at its time, and then stays between that and the next.
  claim follows_air(result.minutes, result.start, readings)

  var minutes = List<Minute>()
  for at in 1..readings.size {
    invariant readings[0].time + minutes.size == readings[at - 1].time

    from = readings[at - 1]
    to = readings[at]
    for time in from.time..to.time {
      invariant follows_lid(minutes, readings[0].time, openings)
        and follows_air(minutes, readings[0].time, readings)

      change = (Int(to.temperature) - from.temperature) * (time - from.time) / (to.time - from.time)
      is_open = openings.any(opening => opening.from <= time < opening.until)
      minutes.push(Minute { air: Temperature(from.temperature + change), is_open })
    }
  }

  Day { start: readings[0].time, minutes }
}

spec fn follows_lid(minutes: [Minute], start: Int, openings: [Opening]) -> Bool {
  every at, minute in minutes {
    minute.is_open == any opening in openings { opening.from <= start + at < opening.until }
  }
}

spec fn follows_air(minutes: [Minute], start: Int, readings: [Reading]) -> Bool {
  every at, minute in minutes {
    any next in 1..readings.size {
      is_between(start + at, minute.air, readings[next - 1], readings[next])
    }
  }
}

spec fn is_between(time: Int, air: Int, from: Reading, to: Reading) -> Bool {
  from.time <= time < to.time
    and min(from.temperature, to.temperature) <= air <= max(from.temperature, to.temperature)
    and (time > from.time or air == from.temperature)
}

pub fn Day.end(self) -> Time { @start + @minutes.size }

// Reads a time such as 6:30 or 14:05.
pub fn read_time(text: Str) -> Time? {
  (hour_digits, some(minute_digits)) = text.cut(':') else return none
  if hour_digits.size > 2 or minute_digits.size != 2 { return none }
  hours = try hour_digits.parse_digits(10)
  minutes = try minute_digits.parse_digits(10)
  if minutes >= 60 { return none }
  Time.of(hours * 60 + minutes)
}

// Writes a time as a clock would show it, with the day if that isn't the first.
pub fn time_text(time: Time) -> Text {
  clock = "{(time / 60 % 24).zero_pad(2)}:{(time % 60).zero_pad(2)}"
  if time < 24 * 60 { clock } else { "{clock} on day {time / (24 * 60) + 1}" }
}
