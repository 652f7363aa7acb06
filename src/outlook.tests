import ./inspections { Reading }
import ./layout { Position, Rows }
import ./thinning { Millimeters, Wall }

// One row of four tubes, which were 2 mm thick on day 0.
const bundle = Bundle { installed_on: Day(0), nominal_wall_mm: 2, rows: [4] }

const limits = Limits {
  minimum_wall_mm: 1,
  max_plugged_tubes: 1,
  inspection_fraction: 0.5,
  max_interval_days: 3_650,
  lead_time_days: 100,
}

fn found(day: Int, readings: [(Int, Wall)], plugged: [Int] = []) -> Inspection {
  Inspection {
    on: Day(day),
    readings: readings.map(((column, wall_mm)) => Reading { row: 1, column, wall_mm }),
    plugged: plugged.map(column => Tube { row: 1, column }),
  }
}

fn after(history: [Inspection]) -> Outlook { outlook_for(bundle, limits, history) }

// These wear out on days 2,000, 4,000, 5,000 and 10,000.
const walls: List<(Int, Wall)> = [(1, 1.5), (2, 1.75), (3, 1.8), (4, 1.9)]

test "the worst tube sets the inspection, and the first one past the limit ends the bundle" {
  outlook = after([found(1_000, walls)])
  expect outlook.inspect_by == Day(1_500) and outlook.replace_by == Day(4_000)
  expect outlook.to_plug
    == [Wear { tube: Tube { row: 1, column: 1 }, worn_out_on: Day(2_000), is_estimate: false }]
}

test "plugging the worst tube defers the inspection, and doesn't count it a second time" {
  outlook = after([found(1_000, walls, [1, 1]), found(1_200, [], [1])])
  expect outlook.plugged_tubes == 1 and outlook.to_plug.is_empty()
  expect outlook.inspect_by == Day(2_500) and outlook.replace_by == Day(4_000)
}

test "plugging a sound tube uses up the limit" {
  expect after([found(1_000, walls, [4])]).replace_by == Day(2_000)
}

test "a bundle is due from the day that it goes over its limit" {
  outlook = after([found(1_000, walls, [4]), found(1_100, [], [3]), found(1_200, [], [2, 3])])
  expect outlook.replace_by == Day(1_100) and outlook.to_plug.is_empty()
}

test "plugging an overdue bundle past its limit doesn't put off its replacement" {
  worn = found(1_000, [(1, 0.9), (2, 0.9), (3, 1.9), (4, 1.9)])
  expect after([worn]).replace_by == Day(1_000)
  expect after([worn, found(2_000, [], [1, 2])]).replace_by == Day(1_000)
  expect after([worn, found(2_000, [], [3, 4])]).replace_by == Day(1_000)
}

test "an unmeasured neighbor of a thin tube counts against the bundle" {
  outlook = after([found(1_000, [(1, 1.5), (3, 1.9)])])
  expect outlook.replace_by == Day(2_000) and outlook.to_plug.map(wear => wear.tube.column) == [1]
}

test "a reading that's been overruled doesn't vouch for the tubes beyond it" {
  three_plugs = Limits { ..limits, max_plugged_tubes: 3 }
  thin = found(1_000, [(1, 1.5)])
  expect outlook_for(bundle, three_plugs, [thin]).replace_by == Day(2_000)
  expect outlook_for(bundle, three_plugs, [found(10, [(2, 2)]), thin]).replace_by == Day(2_000)
}

test "with no readings or no loss, only the longest interval applies" {
  expect after([]).inspect_by == Day(3_650) and after([]).replace_by is none
  expect after([found(1_000, [], [1])]).inspect_by == Day(3_650)
  expect after([found(1_000, [(1, 2)])]).inspect_by == Day(4_650)
}

test "a tube that's found worn out is due at once" {
  outlook = after([found(1_000, [(1, 0.9), (2, 1.9)])])
  expect outlook.inspect_by == Day(1_000) and outlook.to_plug[0].worn_out_on == Day(1_000)
}

test "a tube that was found worn out stays due from then, however thick it reads later" {
  worn = found(1_000, [(1, 0.9), (2, 1), (3, 1.9)])
  later_walls: List<Wall> = [1.95, 0.9, 0.8]
  for wall in later_walls {
    outlook = after([worn, found(2_000, [(1, wall), (2, wall), (3, 1.9)])])
    expect outlook.replace_by == Day(1_000) and outlook.inspect_by == Day(1_000)
  }
}

test "a tube is disputed while it's open and its latest reading is set aside" {
  (thin, thick) = (found(1_000, [(1, 1.5), (2, 1.5)]), found(2_000, [(1, 1.9), (2, 1.9)]))
  expect after([thin, thick]).disputed_tubes == 2
  expect after([thin, thick, found(2_000, [], [1])]).disputed_tubes == 1
  expect after([thin, thick, found(2_000, [(1, 1.6)])]).disputed_tubes == 1
  expect after([thin, thick, found(3_000, [(1, 1.4)])]).disputed_tubes == 1
}

test "readings can't creep up by gauge noise at a time" {
  history = [found(1_000, [(1, 1.5)]), found(2_000, [(1, 1.6)]), found(3_000, [(1, 1.7)])]
  expect after(history).last_measured_on == Day(2_000)
}

test "a reading that's set aside is no part of an inspection's sample" {
  history = [found(1_000, [(1, 1.5)]), found(2_000, [(1, 1.9), (2, 1.9)]), found(1_000, [], [2])]
  expect after(history).last_measured_on == Day(1_000)
  expect after(history).last_inspected_on == Day(1_000)
}

test "a bundle whose tubes are all plugged can't be inspected" {
  outlook = after([found(1_000, [], [1, 2, 3, 4]), found(2_000, walls)])
  expect outlook.last_inspected_on is none and outlook.inspect_by == Day(3_650)
}

test "a thin reading counts up to the shutdown that plugs its tube, and no later" {
  plugged = found(1_000, walls, [4])
  expect after([found(1_000, [(4, 0.1)], [4])]).replace_by == Day(1_000)
  expect after([plugged, found(1_001, [(4, 0.1)])]) == after([plugged])
}

fn installed_with(plugged: [Int]) -> Bundle {
  Bundle { ..bundle, plugged_at_installation: plugged.map(column => Tube { row: 1, column }) }
}

test "a tube that was plugged at installation isn't listed for plugging, however thin it reads" {
  three_plugs = Limits { ..limits, max_plugged_tubes: 3 }
  outlook = outlook_for(installed_with([1]), three_plugs, [found(1_000, walls + [(1, 0.9)])])
  expect outlook.to_plug.map(wear => wear.tube.column) == [2, 3]
  expect outlook.inspect_by == Day(2_500) and outlook.replace_by == Day(10_000)
}

test "a bundle that goes in over its limit is due from then, whatever is found later" {
  outlook = outlook_for(installed_with([3, 4]), limits, [found(1_000, walls, [2, 3])])
  expect outlook.plugged_tubes == 3 and outlook.replace_by == Day(0) and outlook.to_plug.is_empty()
}

type Column = Int where 1 <= it <= 4
type Tenths = Int where 8 <= it <= 22
type Excess = Int where 101 <= it <= 800  // in microns

test "a reading that's set aside changes no wall, rate, estimate or date" (
  first: (Visit, Column, Tenths),
  others: List<(Visit, Column, Tenths)>,
  visits_later: Visit,
  excess: Excess,
) {
  history = ([first] + others).map(((visit, column, wall)) => found(1_000 * visit, [
    (column, Millimeters.units(100 * wall)),
  ]))
  thicker =
    found(1_000 * (first.0 + visits_later), [(first.1, Millimeters.units(100 * first.2 + excess))])
  expect survey(bundle, limits, [thicker] + history).judged
    == survey(bundle, limits, history).judged
  expect Outlook { ..after([thicker] + history), disputed_tubes: 0 }
    == Outlook { ..after(history), disputed_tubes: 0 }
}

// ## A plain model
// It steps through the days one at a time, and calls none of the code that it checks. Walls are in
// hundredths of a millimeter. The tubes were 40 thick on day 0, and are worn out at 20.

type Place = Int where 0 <= it < 30  // It counts tubes row by row, and starts again after the last.
type Visit = Int where 1 <= it <= 4  // Shutdowns are five days apart.
type Thickness = Int where 15 <= it <= 44
type Event = measure(Visit, Place, Thickness) | plug(Visit, Place) | install_plugged(Place)

// Any tube that's thinning at all wears out before this.
const far_off = 500

// `across` is in half pitches from the middle of the tubesheet, and a reading is (day, wall).
data ModelTube { tube: Tube, across: Int, readings: List<(Int, Int)>, plugged_on: Int? }

fn Event.plugs_on(self) -> Int? {
  match self {
    :measure(_, _, _) => none
    :plug(visit, _) => 5 * visit
    :install_plugged(_) => 0
  }
}

fn model_tubes(rows: [Position], events: [Event]) -> List<ModelTube> {
  var tubes = List<ModelTube>()
  for at, length in rows {
    for column in 1..=length {
      own = events.filter(event => match event {
        :measure(_, place, _) | :plug(_, place) | :install_plugged(place) =>
          place % rows.sum() == tubes.size
      })

      plugged_on = own.filter_map(event => event.plugs_on()).min()
      tubes.push(ModelTube {
        tube: Tube { row: at + 1, column },
        across: (column - 1) - (length - column),
        readings: model_readings(own).filter(((day, _)) => day <= (plugged_on else far_off)),
        plugged_on,
      })
    }
  }

  tubes
}

// The thinnest reading at each visit, unless that's more than 0.1 mm over an earlier one.
fn model_readings(events: [Event]) -> List<(Int, Int)> {
  var readings = List<(Int, Int)>()
  for visit in 1..=4 {
    seen = events.filter_map(event => match event {
      :measure(when, _, wall) if when == visit => some(Int(wall))
      else => none
    })

    thinnest = seen.min() else continue
    if readings.all(earlier => thinnest <= earlier.1 + 10) { readings.push((5 * visit, thinnest)) }
  }

  readings
}

fn ModelTube.last_read(self) -> Int { @readings.last()?.0 else 0 }

fn ModelTube.touches(self, other: ModelTube) -> Bool {
  (@tube.row - other.tube.row).abs() <= 1 and (@across - other.across).abs() <= 2
}

fn model_own_end(readings: [(Int, Int)]) -> Int {
  original = max(40, readings[0].1)
  var then = 0, was = original, now = 0, thinnest = original
  for (day, wall) in readings {
    if wall <= 20 { return day }
    (then, was) = (now, thinnest)
    (now, thinnest) = (day, min(thinnest, wall))
  }

  spare = min(thinnest, 40) - 20
  for day in now..far_off {
    ahead = day + 1 - now
    if (original - thinnest) * ahead > spare * now { return day }
    if (was - thinnest) * ahead > spare * (now - then) { return day }
  }

  far_off
}

// A measured tube heeds newer readings beside it. For any other, this widens a circle until it has
// some measured tubes to go by.
fn model_end(tubes: [ModelTube], center: ModelTube) -> Int {
  if center.last_read() > 0 {
    newer = tubes.filter(tube => center.touches(tube) and tube.last_read() > center.last_read())
    return min(
      model_own_end(center.readings),
      newer.map(tube => model_own_end(tube.readings)).min() else far_off,
    )
  }

  var circle: List<ModelTube> = [center]
  for _ in tubes {
    circle = tubes.filter(tube => circle.any(inside => inside.touches(tube)))
    heeded = circle.filter(tube => tube.last_read() > 0)
    if heeded.map(tube => model_end(tubes, tube)).min() is some(end) { return end }
  }

  far_off
}

fn model_wear(tubes: [ModelTube], center: ModelTube) -> Wear {
  end = model_end(tubes, center)
  is_estimate = center.readings.is_empty() or end < model_own_end(center.readings)
  Wear { tube: center.tube, worn_out_on: Day(end), is_estimate }
}

// The last visit that read enough of the tubes that were open until then, or else day 0.
fn model_last_inspected(tubes: [ModelTube]) -> Int {
  for day in [20, 15, 10, 5] {
    open = tubes.filter(tube => (tube.plugged_on else day) >= day)
    measured = open.count(tube => tube.readings.any(reading => reading.0 == day))
    if measured >= max(open.size.ceil_div(20), 1) { return day }
  }

  0
}

fn as_inspection(tubes: [ModelTube], event: Event) -> Inspection? {
  match event {
    :measure(visit, place, wall) => {
      Tube { row, column } = tubes[place % tubes.size].tube
      reading = Reading { row, column, wall_mm: Millimeters.units(10 * wall) }
      Inspection { on: Day(5 * visit), readings: [reading], plugged: [] }
    }
    :plug(visit, place) => Inspection {
      on: Day(5 * visit),
      readings: [],
      plugged: [tubes[place % tubes.size].tube],
    }
    :install_plugged(_) => none
  }
}

fn expect_model_agrees(rows: Rows, events: [Event], limit: PlugLimit, fraction: Fraction) {
  tubes = model_tubes(rows, events)
  plugged_at_installation = tubes.filter(each => each.plugged_on == 0).map(each => each.tube)
  thin_bundle = Bundle { installed_on: Day(0), nominal_wall_mm: 0.4, rows, plugged_at_installation }
  its_limits = Limits {
    ..limits,
    minimum_wall_mm: 0.2,
    max_plugged_tubes: limit,
    inspection_fraction: fraction,
    max_interval_days: 30,
  }

  history = events.filter_map(event => as_inspection(tubes, event))
  outlook = outlook_for(thin_bundle, its_limits, history)
  shown = survey(thin_bundle, its_limits, history)

  since = model_last_inspected(tubes)
  plugs = tubes.filter_map(tube => tube.plugged_on.map(on => min(on, model_end(tubes, tube))))
  open = tubes.filter(tube => tube.plugged_on is none).map(tube => model_wear(tubes, tube))
  ends = open.map(wear => Int(wear.worn_out_on))
  all_days = List.filled_by(far_off, day => day)
  replace_by = all_days.first_where(day => if plugs.size > limit {
    plugs.count(on => on <= day) > limit or ends.any(end => end <= day)
  } else {
    plugs.size + ends.count(end => end <= day) > limit
  })

  // A tube that isn't thinning has no life to take a fraction of.
  inspect_by = all_days.last_where(
    day => day <= since + 30 and ends.all(end => {
      end == far_off
        or (day <= end and 100 * (day - since) <= max(fraction.units * (end - since), 0))
    })
  )

  // These start row by row, and each sort keeps the order of its ties. The walls are those that
  // are shown, since an estimate may come from either of two tubes that wear out together.
  worst_first = open
    .filter(wear => Int(wear.worn_out_on) < far_off)
    .sorted_by(wear => shown.judged[wear.tube].trend.wall)
    .sorted_by(wear => wear.is_estimate)
    .sorted_by(wear => wear.worn_out_on)

  expect Int(outlook.clock_starts_on) == since
  expect outlook.plugged_tubes == plugs.size
  expect outlook.replace_by.map(day => Int(day)) == replace_by
  expect outlook.inspect_by.map(day => Int(day)) == inspect_by
  expect outlook.to_plug == worst_first.first_items(max(limit - plugs.size, 0))
  expect shown.run_to(Day(far_off), limit).tubes == worst_first
}

type SmallLimit = Int where 0 <= it <= 5

test "the deadlines agree with a day-by-day model" (
  events: List<Event>,
  limit: SmallLimit,
  fraction: Fraction,
) {
  expect_model_agrees([6], events, limit, fraction)
}

type RowLength = Int where 1 <= it <= 7

// Rows line up if their lengths are both odd or both even, and are staggered if not.
test "they also agree for rows that line up, are staggered or overhang" (
  lengths: [RowLength; 4],
  events: List<Event>,
  limit: PlugLimit,
  fraction: Fraction,
) {
  rows = lengths.map(length => Position(length))
  expect_model_agrees(rows, events, limit % rows.sum(), fraction)
}

type Extra = Int where 0 <= it <= 3

// A plug or two decides how many of these have to be read.
test "they also agree for bundles of just over 20 and 40 tubes" (
  extra: Extra,
  is_double: Bool,
  events: List<Event>,
  limit: SmallLimit,
) {
  rows: Rows = if is_double { [20, 20 + extra] } else { [20 + extra] }
  expect_model_agrees(rows, events, limit, 0.5)
}
