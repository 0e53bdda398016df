// The geometry of the close-up. A day is one unit wide, and a plot is 100 units high.
import ../rules/series { Reading }

// Rain is on a square-root scale, so that a threshold of 1 mm shows beside a downpour.
pub data Scale { least: Int, most: Int, is_root: Bool = false } where least < most

const degree = 100
const max_tick_gaps = 6
const rain_ticks: List<Int> = [0, 100, 500, 2000, 5000, 10_000]

pub fn temperature_scale(readings: [Reading]) -> Scale {
  (least, most) = (readings.min() else 0, readings.max() else 0)
  Scale { least: least - degree, most: most + degree }
}

pub fn rain_scale(readings: [Reading]) -> Scale {
  Scale { least: 0, most: max(readings.max() else 0, 500) * 11 / 10, is_root: true }
}

pub fn Scale.y(self, reading: Int) -> F64 {
  share = F64(reading - @least) / F64(@most - @least)
  (100.0 * (1.0 - if @is_root { share.sqrt() } else { share })).round_to(1)
}

pub fn Scale.ticks(self) -> List<Int> {
  if @is_root {
    return rain_ticks.filter(tick => tick <= @most and (tick == 0 or tick * 50 >= @most))
  }

  finest = (@most - @least).ceil_div(max_tick_gaps)
  step = if finest <= degree { degree } else { finest.round_up(5 * degree) }
  var ticks = List<Int>()
  for multiple in @least.ceil_div(step)..=@most.floor_div(step) { ticks.push(multiple * step) }
  ticks
}

// The line is broken at a missing day, and never drawn across it.
pub fn line_path(readings: [Reading?], scale: Scale) -> Text {
  path_of(
    readings,
    (at, reading, is_joined) => "{if is_joined { "L" } else { "M" }}{at}.5 {scale.y(reading)}",
  )
}

// A threshold is level across each day, so a dot is plainly above or below it.
pub fn steps_path(limits: [Reading?], scale: Scale) -> Text {
  path_of(
    limits,
    (at, limit, is_joined) => "{if is_joined { "L" } else { "M" }}{at} {scale.y(limit)}h1",
  )
}

// A line of no length with round ends is a dot, however the plot is stretched.
pub fn dots_path(readings: [Reading?], scale: Scale) -> Text {
  path_of(readings, (at, reading, _) => "M{at}.5 {scale.y(reading)}h0")
}

pub fn bars_path(readings: [Reading?], scale: Scale) -> Text {
  path_of(readings, (at, reading, _) => "M{at}.2 100V{scale.y(reading)}h0.6V100z")
}

fn path_of(readings: [Reading?], segment: fn(Int, Reading, Bool) -> Text) -> Text {
  var path = ""
  for at, found in readings {
    if found is some(reading) {
      path.add(segment(at, reading, at > 0 and readings[at - 1] is not none))
    }
  }

  path
}
