// These tests break the rules in `State.rules` on purpose. The routes never do, so nothing else
// would notice if one were weakened.
import ./days { Day }
import ./roles { Role }

fn is_allowed(role: Role, before: State, make_edit: fn(edit State)) -> Bool {
  var after = copy before, tx = saved_state.fake_tx("ann", Moment.epoch(), Int(role))
  make_edit(edit after)
  saved_state.run_rules(before, after, edit tx)
  tx.broken_rule is none
}

fn add_shutdown(edit state: State, day: Int) {
  state.shutdowns.put("s{day}", Period { starts_on: Day(day), ends_on: Day(day) })
}

test "only an engineer changes the calendar" {
  expect is_allowed(:engineer, State {}, state => add_shutdown(edit state, 1))
  expect not is_allowed(:inspector, State {}, state => add_shutdown(edit state, 1))
}

test "there are at most 1,000 shutdowns" {
  var before = State {}
  for day in 1..1_000 { add_shutdown(edit before, day) }
  expect is_allowed(:engineer, before, state => add_shutdown(edit state, 0))

  add_shutdown(edit before, 0)
  expect not is_allowed(:engineer, before, state => add_shutdown(edit state, 1_000))
}
