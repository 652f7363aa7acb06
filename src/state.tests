// These tests break the rules in `State.rules` on purpose. The routes never do, so nothing else
// would notice if one were weakened.
import ./days { Day }
import ./inspections { Reading }
import ./layout { Tube }
import ./roles { Role }
import ./thinning { Wall }

fn is_allowed(role: Role, before: State, make_edit: fn(edit State)) -> Bool {
  var after = copy before, tx = saved_state.fake_tx("ann", Moment.epoch(), Int(role))
  make_edit(edit after)
  saved_state.run_rules(before, after, edit tx)
  tx.broken_rule is none
}

fn add_shutdown(edit state: State, day: Int) {
  state.shutdowns.put("s{day}", Period { starts_on: Day(day), ends_on: Day(day) })
}

test "only an engineer changes the calendar" {
  expect is_allowed(:engineer, State {}, state => add_shutdown(edit state, 1))
  expect not is_allowed(:inspector, State {}, state => add_shutdown(edit state, 1))
}

test "there are at most 1,000 shutdowns" {
  var before = State {}
  for day in 1..1_000 { add_shutdown(edit before, day) }
  expect is_allowed(:engineer, before, state => add_shutdown(edit state, 0))

  add_shutdown(edit before, 0)
  expect not is_allowed(:engineer, before, state => add_shutdown(edit state, 1_000))
}

const exchanger = Exchanger {
  bundle: Bundle { installed_on: Day(0), nominal_wall_mm: 2, rows: [4] },
  limits: Limits {
    minimum_wall_mm: 1,
    max_plugged_tubes: 1,
    inspection_fraction: 0.5,
    max_interval_days: 3_650,
    lead_time_days: 100,
  },
}

fn add_exchanger(edit state: State, tag: Name) {
  state.exchangers.put(tag, exchanger)
  state.refresh_outlook(tag)
}

test "only an engineer changes an exchanger, and its deadlines have to follow" {
  expect is_allowed(:engineer, State {}, state => add_exchanger(edit state, "E-1"))
  expect not is_allowed(:inspector, State {}, state => add_exchanger(edit state, "E-1"))
  expect not is_allowed(:engineer, State {}, state => state.exchangers.put("E-1", exchanger))
}

test "there are at most 5,000 exchangers" {
  var before = State {}
  for i in 0..5_000 { add_exchanger(edit before, "E-{i}") }
  expect is_allowed(:engineer, before, state => add_exchanger(edit state, "E-0"))
  expect not is_allowed(:engineer, before, state => add_exchanger(edit state, "E-5000"))
}

const report = Report {
  shutdown: "s10",
  inspector: "ian",
  inspection: Inspection { on: Day(10), readings: [], plugged: [Tube { row: 1, column: 1 }] },
}

fn put_report(edit state: State, id: Str, take row: Report) {
  state.reports.put(("E-1", id), row)
  state.refresh_outlook("E-1")
}

fn with_reports(count: Int) -> State {
  var state = State {}
  add_shutdown(edit state, 10)
  for id in 0..count { state.reports.put(("E-1", "{id}"), report) }
  add_exchanger(edit state, "E-1")
  state
}

test "a report is never rewritten or removed, and only an engineer withdraws it" {
  before = with_reports(2)
  withdrawn = Report { ..report, withdrawn_because: "typo" }
  expect is_allowed(:engineer, before, state => put_report(edit state, "0", withdrawn))
  expect not is_allowed(:inspector, before, state => put_report(edit state, "0", withdrawn))
  expect not is_allowed(:admin, before, state => put_report(edit state, "0", Report {
    ..withdrawn,
    inspector: "ada",
  }))

  expect not is_allowed(:admin, before, state => state.reports.remove(("E-1", "0")))

  // With its deadlines refreshed, only this rule stands in the way.
  expect not is_allowed(:admin, before, state => {
    state.reports.remove(("E-1", "0"))
    state.refresh_outlook("E-1")
  })
}

test "deadlines have to follow a report" {
  expect is_allowed(:inspector, with_reports(0), state => put_report(edit state, "0", report))
  expect not is_allowed(
    :inspector,
    with_reports(0),
    state => state.reports.put(("E-1", "0"), report),
  )
}

test "deadlines don't change by themselves" {
  before = with_reports(1)
  other = with_reports(0).outlook("E-1")
  expect is_allowed(:inspector, before, state => state.refresh_outlook("E-1"))
  expect not is_allowed(:admin, before, state => state.outlooks.put("E-1", other))
  expect not is_allowed(:admin, before, state => state.outlooks.remove("E-1"))
}

test "deadlines that another release saved are found, and need no engineer to refresh them" {
  var before = with_reports(1)
  add_exchanger(edit before, "E-2")
  expect before.out_of_date().is_empty()

  before.outlooks.put("E-1", with_reports(0).outlook("E-1"))
  expect before.out_of_date() == ["E-1"]
  expect is_allowed(:inspector, before, state => state.refresh_outlook("E-1"))
}

test "a new report is dated by the first day of a shutdown in the calendar" {
  misdated = Report { ..report, inspection: Inspection { ..report.inspection, on: Day(11) } }
  for bad in [misdated, Report { ..report, shutdown: "s11" }] {
    expect not is_allowed(:admin, with_reports(0), state => put_report(edit state, "0", bad))
  }
}

fn reading(wall_mm: Wall) -> Report {
  readings: List<Reading> = [Reading { row: 1, column: 1, wall_mm }]
  Report { ..report, inspection: Inspection { ..report.inspection, readings } }
}

test "a new reading is at most one and a half times nominal, and a saved one blocks nothing" {
  var before = with_reports(0)
  put_report(edit before, "0", reading(13))
  expect is_allowed(:inspector, before, state => put_report(edit state, "1", reading(3)))
  expect not is_allowed(:admin, before, state => put_report(edit state, "1", reading(3.001)))

  withdrawn = Report { ..reading(13), withdrawn_because: "typo" }
  expect is_allowed(:engineer, before, state => put_report(edit state, "0", withdrawn))
}

test "a bundle has at most 20,000 reports" {
  history = with_reports(20_000).history("E-1")
  exchanger.bundle.check_history(history)
  expect exchanger.bundle.check_history(history + [report.inspection]) fails error.Error {
    status: 409,
    ..,
  }

  expect is_allowed(
    :inspector,
    with_reports(19_999),
    state => put_report(edit state, "new", report),
  )
}

test "reports that no longer count never keep a new one out" {
  spent = each(
    Report { ..report, withdrawn_because: "typo" },
    Report { ..report, inspection: Inspection { ..report.inspection, on: Day(-10) } },
  )

  var before = with_reports(0)
  for id in 0..each(1, 100, 10_000, 250_000) { before.reports.put(("E-1", "{id}"), spent) }
  exchanger.bundle.check_history(before.history("E-1") + [report.inspection])
  expect is_allowed(:inspector, before, state => put_report(edit state, "new", report))
}

test "only an engineer clears a flag" {
  var before = with_reports(0)
  before.flags.put(("E-1", "0"), Flag {
    shutdown: "s10",
    postponed_from: Day(5),
    postponed_to: Day(10),
    passed: [],
  })

  expect is_allowed(:engineer, before, state => state.flags.remove(("E-1", "0")))
  expect not is_allowed(:inspector, before, state => state.flags.remove(("E-1", "0")))
}

// Neither exchanger has been measured, so each is due for inspection on day 3,650.
fn with_two_due(starts: [Int]) -> State {
  var state = State {}
  for day in starts { add_shutdown(edit state, day) }
  for tag in ["E-1", "E-2"] { add_exchanger(edit state, tag) }
  state
}

fn move_s100(edit state: State, day: Int) {
  state.shutdowns.put("s100", Period { starts_on: Day(day), ends_on: Day(day) })
}

const flag = Flag {
  shutdown: "s100",
  postponed_from: Day(100),
  postponed_to: Day(4_000),
  passed: [Passed { work: :inspect, due_by: Day(3_650) }],
}

test "a shutdown only moves past a deadline with a flag on every exchanger that's due" {
  before = with_two_due([100])
  expect is_allowed(:engineer, before, state => move_s100(edit state, 50))
  expect is_allowed(:engineer, before, state => move_s100(edit state, 3_650))
  expect not is_allowed(:engineer, before, state => move_s100(edit state, 3_651))
  for flagged in [["E-1"], ["E-2"], ["E-1", "E-2"]] {
    expect (flagged.size == 2) == is_allowed(:engineer, before, state => {
      move_s100(edit state, 4_000)
      for tag in flagged { state.flags.put((tag, "0"), flag) }
    })
  }
}

test "a flag that's about something else doesn't let a shutdown move" {
  others = [
    Flag { ..flag, shutdown: "s99" },
    Flag { ..flag, postponed_from: Day(99) },
    Flag { ..flag, postponed_to: Day(3_999) },
    Flag { ..flag, passed: [] },
    Flag { ..flag, cause: :order },
  ]

  for other in others {
    expect not is_allowed(:engineer, with_two_due([100]), state => {
      move_s100(edit state, 4_000)
      state.flags.put(("E-1", "0"), flag)
      state.flags.put(("E-2", "0"), other)
    })
  }
}

test "a shutdown is only canceled without flags if the next one is in time" {
  expect is_allowed(
    :engineer,
    with_two_due([100, 3_650, 4_000]),
    state => state.shutdowns.remove("s100"),
  )
  for starts in [[100], [50, 100], [100, 3_651]] {
    expect not is_allowed(:engineer, with_two_due(starts), state => state.shutdowns.remove("s100"))
  }

  expect is_allowed(:engineer, with_two_due([100, 4_000]), state => {
    state.shutdowns.remove("s100")
    for tag in ["E-1", "E-2"] { state.flags.put((tag, "0"), flag) }
  })
}

fn arriving(day: Int) -> Order {
  Order { reference: "PO-1", ordered_on: Day(0), arrives_on: Day(day) }
}

test "an order only puts a replacement off with a flag that says so" {
  // The bundle is due on day 20, and the new one is there for s15.
  var before = with_reports(0)
  for day in [15, 200] { add_shutdown(edit before, day) }
  put_report(edit before, "0", reading(1.5))
  before.set_order("E-1", arriving(14), Day(0), "0")
  in_time = Exchanger { ..exchanger, order: arriving(15) }
  expect is_allowed(:engineer, before, state => state.exchangers.put("E-1", in_time))
  expect not is_allowed(:inspector, before, state => state.exchangers.put("E-1", in_time))

  lost = Flag {
    shutdown: "s15",
    postponed_from: Day(15),
    postponed_to: Day(200),
    passed: [Passed { work: :replace, due_by: Day(20) }],
    cause: :order,
  }

  for late in [exchanger, Exchanger { ..exchanger, order: arriving(16) }] {
    expect not is_allowed(:engineer, before, state => state.exchangers.put("E-1", late))
    for raised in [lost, Flag { ..lost, cause: :shutdown }, Flag { ..lost, shutdown: "s10" }] {
      expect (raised == lost) == is_allowed(:engineer, before, state => {
        state.exchangers.put("E-1", late)
        state.flags.put(("E-1", "1"), raised)
      })
    }
  }
}
