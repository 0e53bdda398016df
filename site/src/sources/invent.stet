// Invents a daily series from a recipe. It looks like weather, and is no real place's.
import json { Json }
import math { tau }
import random
import ../rules/calendar { Calendar, Date }
import ../rules/series { Reading, Series, Weather }

// Temperatures are in °C. `swing` is how far summer's mean is above the year's, and `noise` is the
// standard deviation from day to day. `peak` is the hottest part of the year, from 0 to 1.
pub table Climate | label: Str | mean_high: F64 | swing: F64 | noise: F64 | night_drop: F64
    | peak: F64 | wet_in_summer: F64 | wet_in_winter: F64 {
  continental   | "Continental city"         | 15.0 | 11.5 | 4.0 | 10.0 | 0.555 | 0.3  | 0.3
  maritime      | "Maritime port"            | 14.5 | 7.5  | 3.2 | 7.0  | 0.57  | 0.32 | 0.48
  mediterranean | "Mediterranean coast"      | 21.5 | 8.5  | 2.7 | 9.0  | 0.58  | 0.05 | 0.33
  southern      | "Southern-hemisphere city" | 21.5 | 7.0  | 4.4 | 10.5 | 0.04  | 0.12 | 0.4
}

pub Climate is Json

// The upper limits keep every reading plausible, and the page quick.
pub type FirstYear = Int where 1 <= it <= 2900, "Choose a year from 1 to 2900."
pub type YearCount = Int where 1 <= it <= 150, "Choose from 1 to 150 years."
pub type Warming = Int where 0 <= it <= 80
pub type MissingPercent = Int where 0 <= it <= 30

pub data Recipe is Json {
  climate: Climate = :continental,
  calendar: Calendar = :standard,
  first_year: FirstYear = 1991,
  years: YearCount = 35,
  // This is in tenths of a degree, from the first day to the last.
  warming: Warming = 15,
  missing_percent: MissingPercent = 1,
  seed: u32 = 1,
}

// How much of today's departure from normal is still there tomorrow.
const persistence = 0.78
const longest_outage = 9

pub fn invent(recipe: Recipe) -> Series {
  claim result.calendar == recipe.calendar
  claim result.years().first == recipe.first_year and result.years().count() == recipe.years

  calendar = recipe.calendar
  last_year = recipe.first_year + recipe.years - 1
  first = Date { year: recipe.first_year, month: 1, day: 1 }
  last = Date { year: last_year, month: 12, day: calendar.days_in_month(last_year, 12) }

  // Outages have their own random numbers, so that adding some leaves the weather as it was.
  var sky = Sky { rng: random.stream(recipe.seed, 0) }
  var outages = Outages { rng: random.stream(recipe.seed, 1) }
  var known = Map<Date, Weather>(), date = first
  while date <= last {
    weather = sky.next_day(recipe, date)
    if not outages.is_down(recipe.missing_percent) { known[date] = weather }
    date = calendar.next(date)
  }

  Series(calendar, first, last, known)
}

// The anomalies are in standard deviations.
type Sky { rng: random.Rng, heat: F64 = 0.0, humidity: F64 = 0.0, was_wet: Bool = false }

fn Sky.next_day(edit self, recipe: Recipe, date: Date) -> Weather {
  climate = recipe.climate
  part_of_year =
    F64(recipe.calendar.day_of_year(date)) / F64(recipe.calendar.days_in_year(date.year))
  summer = (tau * (part_of_year - climate.peak)).cos()
  part_of_series = (F64(date.year - recipe.first_year) + part_of_year) / F64(recipe.years)
  normal = climate.mean_high + climate.swing * summer + F64(recipe.warming) / 10.0 * part_of_series

  @heat = drift(@heat, @rng.normal())
  @humidity = drift(@humidity, @rng.normal())
  high = normal + climate.noise * @heat
  low = normal - climate.night_drop + climate.noise * (0.6 * @heat + 0.4 * @humidity)
  rain = @rainfall(climate, summer)
  Weather { date, high: to_tenth(high), low: to_tenth(min(low, high - 1.0)), rain: to_tenth(rain) }
}

// Rain is likelier after rain, and less likely in the heat.
fn Sky.rainfall(edit self, climate: Climate, summer: F64) -> F64 {
  usual = (climate.wet_in_summer * (1.0 + summer) + climate.wet_in_winter * (1.0 - summer)) / 2.0
  chance = usual * (if @was_wet { 1.6 } else { 0.7 }) * (-0.35 * @heat).exp()
  @was_wet = @rng.float() < chance
  amount = 0.1 - 5.5 * (1.0 - @rng.float()).ln()
  if @was_wet { amount } else { 0.0 }
}

fn drift(anomaly: F64, shock: F64) -> F64 {
  persistence * anomaly + (1.0 - persistence * persistence).sqrt() * shock
}

// A station reports to a tenth, so ties with a threshold do happen.
fn to_tenth(value: F64) -> Reading {
  tenths = (value * 10.0).round().to_int() else panic("invented weather is finite")
  tenths * 10
}

type Outages { rng: random.Rng, days_left: Int = 0 }

// A station that fails stays down for a few days.
fn Outages.is_down(edit self, percent: MissingPercent) -> Bool {
  mean_length = F64(1 + longest_outage) / 2.0
  share = F64(percent) / 100.0
  chance = share / (share + mean_length * (1.0 - share))
  if @days_left == 0 and @rng.float() < chance { @days_left = 1 + @rng.below(longest_outage) }
  if @days_left == 0 { return false }
  @days_left -= 1
  true
}
