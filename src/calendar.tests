// Each shutdown lasts from the day that it's named for until ten days later.
fn calendar_on(today: Int, starts: [Int]) -> Calendar {
  shutdowns =
    starts.map(day => Shutdown { name: "s{day}", starts_on: Day(day), ends_on: Day(day + 10) })
  Calendar(shutdowns, Day(today))
}

fn Calendar.choice(self, deadline: Int, after: Day? = none) -> Text {
  slot = @slot_for(Day(deadline), after)
  "{slot.timing} {slot.shutdown?.name else "-"}"
}

test "work goes in the last shutdown that starts by its deadline" {
  calendar = calendar_on(0, [300, 100, 200])
  expect calendar.choice(199) == "on_time s100" and calendar.choice(200) == "on_time s200"
  expect calendar.choice(310) == "on_time s300" and calendar.choice(311) == "provisional s300"
}

test "work that no shutdown is in time for is late" {
  expect calendar_on(0, [100, 200]).choice(99) == "late s100"
  expect calendar_on(0, []).choice(99) == "late -"
}

test "a shutdown can be used until it ends" {
  expect calendar_on(110, [100, 200]).choice(150) == "on_time s100"
  expect calendar_on(111, [100, 200]).choice(150) == "late s200"
  expect calendar_on(110, [100, 200]).choice(150, after: Day(100)) == "late s200"
}
