// These tests break the rules in `State.rules` on purpose. The routes never do, so nothing else
// would notice if one were weakened.
import ./days { Day }
import ./layout { Tube }
import ./roles { Role }

fn is_allowed(role: Role, before: State, make_edit: fn(edit State)) -> Bool {
  var after = copy before, tx = saved_state.fake_tx("ann", Moment.epoch(), Int(role))
  make_edit(edit after)
  saved_state.run_rules(before, after, edit tx)
  tx.broken_rule is none
}

fn add_shutdown(edit state: State, day: Int) {
  state.shutdowns.put("s{day}", Period { starts_on: Day(day), ends_on: Day(day) })
}

test "only an engineer changes the calendar" {
  expect is_allowed(:engineer, State {}, state => add_shutdown(edit state, 1))
  expect not is_allowed(:inspector, State {}, state => add_shutdown(edit state, 1))
}

test "there are at most 1,000 shutdowns" {
  var before = State {}
  for day in 1..1_000 { add_shutdown(edit before, day) }
  expect is_allowed(:engineer, before, state => add_shutdown(edit state, 0))

  add_shutdown(edit before, 0)
  expect not is_allowed(:engineer, before, state => add_shutdown(edit state, 1_000))
}

const exchanger = Exchanger {
  bundle: Bundle { installed_on: Day(0), nominal_wall_mm: 2, rows: [4] },
  limits: Limits {
    minimum_wall_mm: 1,
    max_plugged_tubes: 1,
    inspection_fraction: 0.5,
    max_interval_days: 3_650,
    lead_time_days: 100,
  },
}

fn add_exchanger(edit state: State, tag: Name) {
  state.exchangers.put(tag, exchanger)
  state.refresh_outlook(tag)
}

test "only an engineer changes an exchanger, and its deadlines have to follow" {
  expect is_allowed(:engineer, State {}, state => add_exchanger(edit state, "E-1"))
  expect not is_allowed(:inspector, State {}, state => add_exchanger(edit state, "E-1"))
  expect not is_allowed(:engineer, State {}, state => state.exchangers.put("E-1", exchanger))
}

test "there are at most 5,000 exchangers" {
  var before = State {}
  for i in 0..5_000 { add_exchanger(edit before, "E-{i}") }
  expect is_allowed(:engineer, before, state => add_exchanger(edit state, "E-0"))
  expect not is_allowed(:engineer, before, state => add_exchanger(edit state, "E-5000"))
}

const report = Report {
  shutdown: "s10",
  inspector: "ian",
  inspection: Inspection { on: Day(10), readings: [], plugged: [Tube { row: 1, column: 1 }] },
}

fn put_report(edit state: State, id: Str, take row: Report) {
  state.reports.put(("E-1", id), row)
  state.refresh_outlook("E-1")
}

fn with_reports(count: Int) -> State {
  var state = State {}
  add_shutdown(edit state, 10)
  for id in 0..count { state.reports.put(("E-1", "{id}"), report) }
  add_exchanger(edit state, "E-1")
  state
}

test "a report is never rewritten or removed, and only an engineer withdraws it" {
  before = with_reports(2)
  withdrawn = Report { ..report, withdrawn_because: "typo" }
  expect is_allowed(:engineer, before, state => put_report(edit state, "0", withdrawn))
  expect not is_allowed(:inspector, before, state => put_report(edit state, "0", withdrawn))
  expect not is_allowed(:admin, before, state => put_report(edit state, "0", Report {
    ..withdrawn,
    inspector: "ada",
  }))

  expect not is_allowed(:admin, before, state => state.reports.remove(("E-1", "0")))
}

test "deadlines have to follow a report" {
  expect is_allowed(:inspector, with_reports(0), state => put_report(edit state, "0", report))
  expect not is_allowed(
    :inspector,
    with_reports(0),
    state => state.reports.put(("E-1", "0"), report),
  )
}

test "an exchanger has at most 2,000 reports" {
  expect is_allowed(:inspector, with_reports(1_999), state => put_report(edit state, "new", report))
  expect not is_allowed(
    :inspector,
    with_reports(2_000),
    state => put_report(edit state, "new", report),
  )
}

test "only an engineer clears a flag" {
  var before = with_reports(0)
  before.flags.put(("E-1", "0"), Flag {
    shutdown: "s10",
    postponed_from: Day(5),
    postponed_to: Day(10),
    passed: [],
  })

  expect is_allowed(:engineer, before, state => state.flags.remove(("E-1", "0")))
  expect not is_allowed(:inspector, before, state => state.flags.remove(("E-1", "0")))
}
