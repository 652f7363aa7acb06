// Each shutdown lasts from the day that it's named for until ten days later.
pub fn calendar_on(today: Int, starts: [Int]) -> Calendar {
  shutdowns =
    starts.map(day => Shutdown { name: "s{day}", starts_on: Day(day), ends_on: Day(day + 10) })
  Calendar(shutdowns, Day(today))
}

fn Calendar.choice(self, deadline: Int, after: Day? = none) -> Text {
  slot = @slot_for(Day(deadline), after)
  "{slot.timing} {slot.shutdown?.name else "-"}"
}

test "work goes in the last shutdown that starts by its deadline" {
  calendar = calendar_on(0, [300, 100, 200])
  expect calendar.choice(199) == "on_time s100" and calendar.choice(200) == "on_time s200"
  expect calendar.choice(310) == "on_time s300" and calendar.choice(311) == "provisional s300"
}

test "work that no shutdown is in time for is late" {
  expect calendar_on(0, [100, 200]).choice(99) == "late s100"
  expect calendar_on(0, []).choice(99) == "late -"
}

test "a shutdown can be used until it ends" {
  expect calendar_on(110, [100, 200]).choice(150) == "on_time s100"
  expect calendar_on(111, [100, 200]).choice(150) == "late s200"
  expect calendar_on(110, [100, 200]).choice(150, after: Day(100)) == "late s200"
}

fn Calendar.bundle_choice(self, deadline: Int, ready_on: Int) -> Text {
  slot = @slot_for_bundle(Day(deadline), Day(ready_on))
  "{slot.timing} {slot.shutdown?.name else "-"}, missed {slot.missed?.name else "-"}"
}

test "a replacement that misses its shutdown goes in the first that can take the bundle" {
  calendar = calendar_on(0, [100, 200, 300])
  expect calendar.bundle_choice(150, ready_on: 100) == "on_time s100, missed -"
  expect calendar.bundle_choice(150, ready_on: 101) == "late s200, missed s100"
  expect calendar.bundle_choice(150, ready_on: 300) == "late s300, missed s100"
  expect calendar.bundle_choice(150, ready_on: 301) == "late -, missed s100"
  expect calendar.bundle_choice(99, ready_on: 100) == "late s100, missed -"
  expect calendar.bundle_choice(99, ready_on: 101) == "late s200, missed s100"
  expect calendar_on(0, []).bundle_choice(99, ready_on: 50) == "late -, missed -"
}

test "a shutdown that's under way takes a bundle that's ready by today" {
  expect calendar_on(105, [100, 200]).bundle_choice(150, ready_on: 105) == "on_time s100, missed -"
  expect calendar_on(105, [100, 200]).bundle_choice(150, ready_on: 106) == "late s200, missed s100"
}

test "a provisional replacement stays so while its bundle is ready by its deadline" {
  calendar = calendar_on(0, [100])
  expect calendar.bundle_choice(150, ready_on: 100) == "provisional s100, missed -"
  expect calendar.bundle_choice(150, ready_on: 150) == "provisional -, missed s100"
  expect calendar.bundle_choice(150, ready_on: 151) == "late -, missed s100"
  expect calendar.bundle_choice(110, ready_on: 105) == "late -, missed s100"
}
