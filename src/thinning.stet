// How fast one tube is thinning, and how long it has left. Rates are exact fractions, so the only
// rounding is of a life down to whole days.
import ./days { Day }

pub type Millimeters = Decimal(3)
pub type Wall = Millimeters where 0 <= it <= 100, "must be from 0 to 100 mm"

// A tube's wall on one day.
pub data Sample { on: Day, wall: Wall }

pub spec fn is_oldest_first(samples: [Sample]) -> Bool {
  every i in 0..samples.size {
    every j in i + 1..samples.size { samples[i].on < samples[j].on }
  }
}

// A loss can't be negative, so no rate says that metal grows back.
pub data Rate { loss: Wall, days: Span }

type Span = Int where 1 <= it <= 3_652_424  // from the first Day to the last

pub fn Rate.is_faster_than(self, other: Rate) -> Bool {
  @loss.units * other.days > other.loss.units * @days
}

pub type MillimetersPerYear = Decimal(4)

// For people to read, rounded up, with a year of 365.25 days. No deadline is worked out from this.
pub fn Rate.per_year(self) -> MillimetersPerYear {
  MillimetersPerYear.units((@loss.units * 36_525).ceil_div(10 * @days))
}

// A tube's state at its latest reading.
pub data Trend { as_of: Day, wall: Wall, lifetime: Rate, recent: Rate }

// `new` is the nominal wall on the day that the bundle was installed.
//
// A tube is often made thicker than nominal. That earns it no extra life, but its losses are
// counted from its own readings, so that they show before it's down to nominal.
pub fn trend_of(new: Sample, readings: [Sample]) -> Trend {
  require not readings.is_empty() and new.on < readings[0].on
  require every i in 1..readings.size { readings[i - 1].on < readings[i].on }

  spec latest = readings[readings.size - 1]
  claim result.as_of == latest.on

  // The wall is the thinnest that it's ever been seen to be.
  claim result.wall <= new.wall and every reading in readings { result.wall <= reading.wall }
  claim result.wall == new.wall or any reading in readings { result.wall == reading.wall }

  claim result.lifetime.loss == max(new.wall, readings[0].wall) - thinnest(readings)
    and result.lifetime.days == Int(latest.on) - Int(new.on)
  claim if readings.size == 1 {
    result.recent == result.lifetime
  } else {
    result.recent.loss == max(thinnest(readings[..readings.size - 1]) - latest.wall, 0)
      and result.recent.days == Int(latest.on) - Int(readings[readings.size - 2].on)
  }

  last = readings[readings.size - 1]
  earlier = readings[..readings.size - 1]
  wall = thinnest(readings)
  original = max(new.wall, readings[0].wall)
  lifetime = Rate { loss: original - wall, days: Int(last.on - new.on) }
  recent = if earlier.last() is some(previous) {
    Rate { loss: thinnest(earlier) - wall, days: Int(last.on - previous.on) }
  } else {
    lifetime
  }

  Trend { as_of: last.on, wall: min(wall, new.wall), lifetime, recent }
}

fn thinnest(readings: [Sample]) -> Wall {
  require not readings.is_empty()
  claim every reading in readings { result <= reading.wall }
  claim any reading in readings { result == reading.wall }

  var wall = readings[0].wall
  for reading in readings { wall = min(wall, reading.wall) }
  wall
}

// Whether the latest reading is thicker than an earlier one, which means that one of them is off.
pub fn reads_thicker(readings: [Sample]) -> Bool {
  readings.last() is some(latest) and latest.wall > thinnest(readings)
}

// The day of the first reading that's down to `minimum`.
pub fn found_worn_on(readings: [Sample], minimum: Wall) -> Day? {
  proved require is_oldest_first(readings)

  claim every reading in readings {
    if reading.wall <= minimum { result is some(day) and day <= reading.on }
  }

  claim if result is some(day) {
    any reading in readings { reading.on == day and reading.wall <= minimum }
  }

  readings.first_where(reading => reading.wall <= minimum)?.on
}

pub fn Trend.governing_rate(self) -> Rate {
  if @recent.is_faster_than(@lifetime) { @recent } else { @lifetime }
}

// Returns the last day on which the wall is still at least `minimum`, or the day of the reading if
// it's already down to that. Returns none if it would outlast the year 9999.
pub fn Trend.worn_out_on(self, minimum: Wall) -> Day? {
  claim if @wall <= minimum { result == @as_of }

  // The tube lasts until then at both rates, and at one of them it doesn't last a day longer.
  claim if @wall > minimum and result is some(day) {
    day >= @as_of and lasts(self, minimum, Int(day)) and not lasts(self, minimum, Int(day) + 1)
  }

  claim if result is none { lasts(self, minimum, Int(days.last_day) + 1) }

  if @wall <= minimum { return @as_of }
  rate = @governing_rate()
  if rate.loss == 0 { return none }
  @as_of.plus_days((@wall - minimum).units * rate.days / rate.loss.units)
}

// Whether the wall is at least `minimum` on that day, whichever rate turns out to be right.
spec fn lasts(trend: Trend, minimum: Wall, day: Int) -> Bool {
  elapsed = day - Int(trend.as_of)
  spare = trend.wall.units - minimum.units
  trend.lifetime.loss.units * elapsed <= spare * trend.lifetime.days
    and trend.recent.loss.units * elapsed <= spare * trend.recent.days
}

// A thicker reading that isn't set aside is the same as an unchanged one, then and later. Like that
// one, it can still slow the rates and put a deadline off.
pub proof fn thicker_reading_gains_nothing(new: Sample, a: [Sample], b: [Sample], at: Int) {
  require a.size == b.size and 1 <= at < a.size and new.on < a[0].on
  require every i in 1..a.size { a[i - 1].on < a[i].on }
  require every i in 0..a.size { a[i].on == b[i].on and (i == at or a[i].wall == b[i].wall) }
  require any i in 0..at { a[i].wall <= a[at].wall and a[i].wall <= b[at].wall }

  claim trend_of(new, a) == trend_of(new, b)
}
