// These tests break the rules in `State.rules` on purpose. The routes never do, so nothing else
// would notice if one were weakened.
import ./days { Day }
import ./roles { Role }

fn is_allowed(role: Role, before: State, make_edit: fn(edit State)) -> Bool {
  var after = copy before, tx = saved_state.fake_tx("ann", Moment.epoch(), Int(role))
  make_edit(edit after)
  saved_state.run_rules(before, after, edit tx)
  tx.broken_rule is none
}

fn add_shutdown(edit state: State, day: Int) {
  state.shutdowns.put("s{day}", Period { starts_on: Day(day), ends_on: Day(day) })
}

test "only an engineer changes the calendar" {
  expect is_allowed(:engineer, State {}, state => add_shutdown(edit state, 1))
  expect not is_allowed(:inspector, State {}, state => add_shutdown(edit state, 1))
}

test "there are at most 1,000 shutdowns" {
  var before = State {}
  for day in 1..1_000 { add_shutdown(edit before, day) }
  expect is_allowed(:engineer, before, state => add_shutdown(edit state, 0))

  add_shutdown(edit before, 0)
  expect not is_allowed(:engineer, before, state => add_shutdown(edit state, 1_000))
}

const exchanger = Exchanger {
  bundle: Bundle { installed_on: Day(0), nominal_wall_mm: 2, rows: [4] },
  limits: Limits {
    minimum_wall_mm: 1,
    max_plugged_tubes: 1,
    inspection_fraction: 0.5,
    max_interval_days: 3_650,
    lead_time_days: 100,
  },
}

fn add_exchanger(edit state: State, tag: Name) {
  state.exchangers.put(tag, exchanger)
  state.refresh_outlook(tag)
}

test "only an engineer changes an exchanger, and its deadlines have to follow" {
  expect is_allowed(:engineer, State {}, state => add_exchanger(edit state, "E-1"))
  expect not is_allowed(:inspector, State {}, state => add_exchanger(edit state, "E-1"))
  expect not is_allowed(:engineer, State {}, state => state.exchangers.put("E-1", exchanger))
}

test "there are at most 5,000 exchangers" {
  var before = State {}
  for i in 0..5_000 { add_exchanger(edit before, "E-{i}") }
  expect is_allowed(:engineer, before, state => add_exchanger(edit state, "E-0"))
  expect not is_allowed(:engineer, before, state => add_exchanger(edit state, "E-5000"))
}
