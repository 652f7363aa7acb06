import ./layout { Tube }
import ./outlook { Wear }

const worn = Outlook {
  clock_starts_on: Day(100),
  last_measured_on: Day(100),
  plugged_tubes: 0,
  inspect_by: Day(175),
  replace_by: Day(450),
  to_plug: [250, 420].map(day => Wear {
    tube: Tube { row: 1, column: day / 10 },
    worn_out_on: Day(day),
    is_estimate: false,
  }),
}

fn on(day: Int) -> Shutdown {
  Shutdown { name: "s{day}", starts_on: Day(day), ends_on: Day(day) }
}

fn moving(from: Int, to: Int?, starts: [Int], ready_on: Int = 120) -> Text {
  calendar = Calendar(starts.map(on), Day(120))
  new_starts = starts.filter_map(day => if day == from { to } else { some(day) })
  new_calendar = Calendar(new_starts.map(on), Day(120))
  move = Postponement { shutdown: on(from), to: to.map(day => Day(day)), calendar, new_calendar }
  move.passed_deadlines(worn, Day(ready_on))
    .map(passed => "{passed.work} {Int(passed.due_by)}")
    .join(", ")
}

test "a shutdown may start on a deadline, but not the day after" {
  expect moving(150, 175, [150, 400]) == ""
  expect moving(150, 176, [150, 400]) == "inspect 175"
  expect moving(175, 176, [175, 400]) == "inspect 175"
}

test "every kind of deadline is passed, but not one that an earlier shutdown deals with" {
  expect moving(150, 500, [150, 400]) == "inspect 175, plug 250, replace 450"
  expect moving(400, none, [150, 400]) == "plug 420, replace 450"
  expect moving(500, 600, [150, 400, 500]) == ""
}

test "a tube is flagged if it would wear out while it waits for the new bundle" {
  expect moving(400, 430, [150, 400]) == "plug 420"
}

test "late work is flagged if it was waiting for this shutdown" {
  expect moving(200, 210, [200, 400]) == "inspect 175"
  expect moving(400, 410, [200, 400]) == ""
}

test "a late replacement waits for the shutdown that it's planned in" {
  expect moving(600, 610, [150, 500, 600], ready_on: 501) == "replace 450"
  expect moving(600, none, [150, 500, 600], ready_on: 501) == "replace 450"
  expect moving(500, 510, [150, 500, 600], ready_on: 520) == ""
  expect moving(500, 510, [500, 600], ready_on: 520) == "inspect 175, plug 250"
  expect moving(600, 610, [150, 500, 600], ready_on: 700) == ""
}

test "a replacement's deadline is flagged when it's passed, even if the bundle couldn't be there" {
  expect moving(430, 451, [150, 430, 600], ready_on: 500) == "replace 450"
}
