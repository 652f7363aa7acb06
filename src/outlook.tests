import ./inspections { Reading }
import ./thinning { Wall }

// One row of four tubes, which were 2 mm thick on day 0.
const bundle = Bundle { installed_on: Day(0), nominal_wall_mm: 2, rows: [4] }

const limits = Limits {
  minimum_wall_mm: 1,
  max_plugged_tubes: 1,
  inspection_fraction: 0.5,
  max_interval_days: 3_650,
  lead_time_days: 100,
}

fn found(day: Int, readings: [(Int, Wall)], plugged: [Int] = []) -> Inspection {
  Inspection {
    on: Day(day),
    readings: readings.map(((column, wall_mm)) => Reading { row: 1, column, wall_mm }),
    plugged: plugged.map(column => Tube { row: 1, column }),
  }
}

fn after(history: [Inspection]) -> Outlook { outlook_for(bundle, limits, history) }

// These wear out on days 2,000, 4,000, 5,000 and 10,000.
const walls: List<(Int, Wall)> = [(1, 1.5), (2, 1.75), (3, 1.8), (4, 1.9)]

test "the worst tube sets the inspection, and the first one past the limit ends the bundle" {
  outlook = after([found(1_000, walls)])
  expect outlook.inspect_by == Day(1_500) and outlook.replace_by == Day(4_000)
  expect outlook.to_plug
    == [Wear { tube: Tube { row: 1, column: 1 }, worn_out_on: Day(2_000), is_estimate: false }]
}

test "plugging the worst tube defers the inspection, and doesn't count it a second time" {
  outlook = after([found(1_000, walls, [1, 1]), found(1_200, [], [1])])
  expect outlook.plugged_tubes == 1 and outlook.to_plug.is_empty()
  expect outlook.inspect_by == Day(2_500) and outlook.replace_by == Day(4_000)
}

test "plugging a sound tube uses up the limit" {
  expect after([found(1_000, walls, [4])]).replace_by == Day(2_000)
}

test "a bundle is due from the day that it goes over its limit" {
  outlook = after([found(1_000, walls, [4]), found(1_100, [], [3]), found(1_200, [], [2, 3])])
  expect outlook.replace_by == Day(1_100) and outlook.to_plug.is_empty()
}

test "an unmeasured neighbor of a thin tube counts against the bundle" {
  outlook = after([found(1_000, [(1, 1.5), (3, 1.9)])])
  expect outlook.replace_by == Day(2_000) and outlook.to_plug.is_empty()
}

test "with no readings or no loss, only the longest interval applies" {
  expect after([]).inspect_by == Day(3_650) and after([]).replace_by is none
  expect after([found(1_000, [], [1])]).inspect_by == Day(3_650)
  expect after([found(1_000, [(1, 2)])]).inspect_by == Day(4_650)
}

test "a tube that's found worn out is due at once" {
  outlook = after([found(1_000, [(1, 0.9), (2, 1.9)])])
  expect outlook.inspect_by == Day(1_000) and outlook.to_plug[0].worn_out_on == Day(1_000)
}

// ## A plain model
// It steps through the days one at a time, and calls none of the code that it checks. The bundle is
// one row of six tubes, which were 40 microns thick on day 0 and are worn out at 20.

type Column = Int where 1 <= it <= 6
type Visit = Int where 1 <= it <= 4  // Shutdowns are five days apart.
type Microns = Int where 15 <= it <= 44
type Event = measure(Visit, Column, Microns) | plug(Visit, Column)

// Any tube that's thinning at all wears out before this.
const far_off = 500

// A tube's thinnest reading at each visit, as (day, microns).
fn model_readings(events: [Event], column: Int) -> List<(Int, Int)> {
  var readings = List<(Int, Int)>()
  for visit in 1..=4 {
    seen = events.filter_map(event => match event {
      :measure(when, which, microns) if when == visit and which == column => some(Int(microns))
      else => none
    })

    if seen.min() is some(thinnest) { readings.push((5 * visit, thinnest)) }
  }

  readings
}

fn model_own_end(readings: [(Int, Int)]) -> Int {
  original = max(40, readings[0].1)
  var then = 0, was = original, now = 0, thinnest = original
  for (day, microns) in readings {
    (then, was) = (now, thinnest)
    (now, thinnest) = (day, min(thinnest, microns))
  }

  spare = min(thinnest, 40) - 20
  if spare <= 0 { return now }
  for day in now..far_off {
    ahead = day + 1 - now
    if (original - thinnest) * ahead > spare * now { return day }
    if (was - thinnest) * ahead > spare * (now - then) { return day }
  }

  far_off
}

fn model_end(events: [Event], column: Int) -> Int {
  own = model_readings(events, column)
  var ends = List<Int>()
  if not own.is_empty() { ends.push(model_own_end(own)) }
  for distance in 1..6 {
    for other in [column - distance, column + distance] {
      theirs = model_readings(events, other)
      if (theirs.last()?.0 else 0) > (own.last()?.0 else 0) { ends.push(model_own_end(theirs)) }
    }

    if ends.min() is some(end) { return end }
  }

  far_off
}

type SmallLimit = Int where 0 <= it <= 5

test "the deadlines agree with a day-by-day model" (
  events: List<Event>,
  limit: SmallLimit,
  fraction: Fraction,
) {
  var history = List<Inspection>(), plugged_on = Map<Int, Int>(), since = 0
  for event in events {
    match event {
      :measure(visit, column, microns) => {
        history.push(found(5 * visit, [(column, thinning.Millimeters.units(microns))]))
        since = max(since, 5 * visit)
      }
      :plug(visit, column) => {
        history.push(found(5 * visit, [], [column]))
        plugged_on[column] = min(plugged_on.get(column) else far_off, 5 * visit)
      }
    }
  }

  outlook = outlook_for(
    Bundle { installed_on: Day(0), nominal_wall_mm: 0.04, rows: [6] },
    Limits {
      ..limits,
      minimum_wall_mm: 0.02,
      max_plugged_tubes: limit,
      inspection_fraction: fraction,
      max_interval_days: 30,
    },
    history,
  )

  ends = [1, 2, 3, 4, 5, 6]
    .filter(column => not plugged_on.has(column))
    .map(column => model_end(events, column))
  all_days = List.filled_by(far_off, day => day)
  replace_by = all_days.first_where(day => if plugged_on.size > limit {
    plugged_on.count((_, on) => on <= day) > limit
  } else {
    plugged_on.size + ends.count(end => end <= day) > limit
  })

  inspect_by = all_days.last_where(
    day => day <= since + 30 and ends.all(end => {
      end == far_off
        or (day <= end and 100 * (day - since) <= max(fraction.units * (end - since), 0))
    })
  )
  to_plug = ends.filter(end => plugged_on.size <= limit and end < (replace_by else far_off))

  expect outlook.plugged_tubes == plugged_on.size
  expect outlook.replace_by.map(day => Int(day)) == replace_by
  expect outlook.inspect_by.map(day => Int(day)) == inspect_by
  expect outlook.to_plug.map(wear => Int(wear.worn_out_on)) == to_plug.sorted()
}
