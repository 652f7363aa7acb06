import ./calendar { calendar_on }

const limits = Limits {
  minimum_wall_mm: 1,
  max_plugged_tubes: 4,
  inspection_fraction: 0.5,
  max_interval_days: 100,
  lead_time_days: 30,
}

// The bundle is due on day 450.
fn order_day(calendar: Calendar, ready_on: Day = Day(30)) -> Int {
  Int(plan_replacement(Day(450), limits, ready_on, calendar).order_by)
}

test "a bundle is ordered for its shutdown, or for its deadline if that comes first" {
  expect order_day(calendar_on(0, [400, 500])) == 370
  expect order_day(calendar_on(0, [500])) == 420
}

test "only a provisional shutdown is passed over for being too long before the deadline" {
  expect order_day(calendar_on(0, [350])) == 320
  expect order_day(calendar_on(0, [349])) == 420
  expect order_day(calendar_on(0, [349, 500])) == 319
}

test "an order deadline doesn't depend on when the bundle is ready" (ready_on: Day) {
  for starts in [[400, 500], [500], [350], [349]] {
    calendar = calendar_on(0, starts)
    expect order_day(calendar, ready_on) == order_day(calendar, ready_on: Day(0))
  }
}

test "an order is counted back from the same shutdown, whether or not it's over" {
  today = each(0, 355, 361, 411, 451, 511)
  cases: List<(List<Int>, Int)> = [
    ([], 420),
    ([451], 420),
    ([500, 400, 100], 370),
    ([100, 350], 320),
    ([100, 349], 420),
    ([349, 500], 319),
  ]
  for (starts, order_by) in cases { expect order_day(calendar_on(today, starts)) == order_by }

  // However long before the deadline it starts, one that lasts until then is still the one.
  for (ends_on, order_by) in [(450, 70), (449, 420)] {
    long = Shutdown { name: "long", starts_on: Day(100), ends_on: Day(ends_on) }
    expect order_day(Calendar([long], Day(today))) == order_by
  }
}
