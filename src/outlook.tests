import ./inspections { Reading }
import ./thinning { Wall }

// One row of four tubes, which were 2 mm thick on day 0.
const bundle = Bundle { installed_on: Day(0), nominal_wall_mm: 2, rows: [4] }

const limits = Limits {
  minimum_wall_mm: 1,
  max_plugged_tubes: 1,
  inspection_fraction: 0.5,
  max_interval_days: 3_650,
  lead_time_days: 100,
}

fn found(day: Int, readings: [(Int, Wall)], plugged: [Int] = []) -> Inspection {
  Inspection {
    on: Day(day),
    readings: readings.map(((column, wall_mm)) => Reading { row: 1, column, wall_mm }),
    plugged: plugged.map(column => Tube { row: 1, column }),
  }
}

fn after(history: [Inspection]) -> Outlook { outlook_for(bundle, limits, history) }

// These wear out on days 2,000, 4,000, 5,000 and 10,000.
const walls: List<(Int, Wall)> = [(1, 1.5), (2, 1.75), (3, 1.8), (4, 1.9)]

test "the worst tube sets the inspection, and the first one past the limit ends the bundle" {
  outlook = after([found(1_000, walls)])
  expect outlook.inspect_by == Day(1_500) and outlook.replace_by == Day(4_000)
  expect outlook.to_plug
    == [Wear { tube: Tube { row: 1, column: 1 }, worn_out_on: Day(2_000), is_estimate: false }]
}

test "plugging the worst tube defers the inspection, and doesn't count it a second time" {
  outlook = after([found(1_000, walls, [1, 1]), found(1_200, [], [1])])
  expect outlook.plugged_tubes == 1 and outlook.to_plug.is_empty()
  expect outlook.inspect_by == Day(2_500) and outlook.replace_by == Day(4_000)
}

test "plugging a sound tube uses up the limit" {
  expect after([found(1_000, walls, [4])]).replace_by == Day(2_000)
}

test "a bundle is due from the day that it goes over its limit" {
  outlook = after([found(1_000, walls, [4]), found(1_100, [], [3]), found(1_200, [], [2, 3])])
  expect outlook.replace_by == Day(1_100) and outlook.to_plug.is_empty()
}

test "an unmeasured neighbor of a thin tube counts against the bundle" {
  outlook = after([found(1_000, [(1, 1.5), (3, 1.9)])])
  expect outlook.replace_by == Day(2_000) and outlook.to_plug.is_empty()
}

test "with no readings or no loss, only the longest interval applies" {
  expect after([]).inspect_by == Day(3_650) and after([]).replace_by is none
  expect after([found(1_000, [], [1])]).inspect_by == Day(3_650)
  expect after([found(1_000, [(1, 2)])]).inspect_by == Day(4_650)
}

test "a tube that's found worn out is due at once" {
  outlook = after([found(1_000, [(1, 0.9), (2, 1.9)])])
  expect outlook.inspect_by == Day(1_000) and outlook.to_plug[0].worn_out_on == Day(1_000)
}
