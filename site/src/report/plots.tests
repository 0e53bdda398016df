const scale = Scale { least: 2000, most: 4000 }
const readings: List<Reading?> = [2000, 3500, none, 4000]

expect line_path(readings, scale) == "M0.5 100L1.5 25M3.5 0"
expect steps_path(readings, scale) == "M0 100h1L1 25h1M3 0h1"
expect temperature_scale([-620, 1140]).ticks() == [-500, 0, 500, 1000]
expect temperature_scale([3220]).ticks() == [3200, 3300]
expect Scale { least: 0, most: 1600, is_root: true }.y(100) == 75.0

test "a scale has room for all of its readings, and a tick to read them by" (all: List<Reading>) {
  fitted = temperature_scale(all)
  for reading in all { expect 0.0 <= fitted.y(reading) <= 100.0 }
  expect 1 <= fitted.ticks().size <= 7
}
