// These tests start the real server on data that an earlier release saved. Today's rules refuse to
// save a wrong deadline, so the data is written through stand-ins for State that have no rules.
import json
import server/rules
import server/saved_state { Tx }
import server/scenarios { TestClient, kill, run_command, start }
import server/store
import ./bundles { Bundle, Limits }
import ./calendar { Period }
import ./days { Day, RecordedDay }
import ./inspections { Inspection, Reading }
import ./layout { Rows }
import ./main
import ./names { Name }
import ./outlook { Outlook, RunTo, Wear }
import ./postponement { Passed }
import ./scenes/requests { five_tubes, log_in, put_bundle }
import ./state { Exchanger, Flag, Report }
import ./thinning { Wall }

// The rows as the first release saved them. They had no orders, tubes plugged at installation,
// causes of flags, disputed tubes or day of the last inspection.
data FirstFormatState {
  shutdowns: store.Table<Name, Period> = store.Table(),
  exchangers: store.Table<Name, FirstFormatExchanger> = store.Table(),
  reports: store.Table<(Name, Text), Report> = store.Table(),
  flags: store.Table<(Name, Text), FirstFormatFlag> = store.Table(),
  outlooks: store.Table<Name, FirstFormatOutlook> = store.Table(),
}

FirstFormatState is store.Tables

FirstFormatState is saved_state.Stored {
  fn rules(_before: FirstFormatState, _after: FirstFormatState, edit _tx: Tx) {}
}

data FirstFormatBundle { installed_on: RecordedDay, nominal_wall_mm: Wall, rows: Rows }
data FirstFormatExchanger { bundle: FirstFormatBundle, limits: Limits }

data FirstFormatFlag {
  shutdown: Name,
  postponed_from: Day,
  postponed_to: Day?,
  passed: List<Passed>,
}

data FirstFormatOutlook {
  known_as_of: Day,
  last_measured_on: Day?,
  plugged_tubes: Int,
  inspect_by: Day?,
  replace_by: Day?,
  to_plug: List<Wear>,
}

fn date(text: Str) -> Day { Day.read(text) else panic("that isn't a date") }

const limits = Limits {
  minimum_wall_mm: 1,
  max_plugged_tubes: 0,
  inspection_fraction: 0.5,
  max_interval_days: 3_650,
  lead_time_days: 200,
}

// The tube reads 1.95, 1.6 and then 1.95 mm, and that release took the last reading at its word.
fn FirstFormatState.add_exchanger(edit self, tag: Name) {
  @exchangers.put(tag, FirstFormatExchanger {
    bundle: FirstFormatBundle { installed_on: date("2016-03-01"), nominal_wall_mm: 2, rows: [1] },
    limits,
  })

  walls: List<(Int, Wall)> = [(2019, 1.95), (2022, 1.6), (2025, 1.95)]
  for (year, wall_mm) in walls {
    readings: List<Reading> = [Reading { row: 1, column: 1, wall_mm }]
    inspection = Inspection { on: date("{year}-03-01"), readings, plugged: [] }
    @reports.put((tag, "{year}"), Report { shutdown: "y{year}", inspector: "ian", inspection })
  }

  @outlooks.put(tag, FirstFormatOutlook {
    known_as_of: date("2025-03-01"),
    last_measured_on: date("2025-03-01"),
    plugged_tubes: 0,
    inspect_by: date("2031-11-30"),
    replace_by: date("2038-08-30"),
    to_plug: [],
  })
}

fn FirstFormatState.add_shutdown(edit self, year: Int) {
  period = Period { starts_on: date("{year}-03-01"), ends_on: date("{year}-03-20") }
  @shutdowns.put("y{year}", period)
}

fn FirstFormatState.set_up_misjudged(edit self) {
  for year in 2019..=2031 by 3 { @add_shutdown(year) }
  for tag in ["E-1", "E-2"] { @add_exchanger(tag) }
  @flags.put(("E-1", "0"), FirstFormatFlag {
    shutdown: "y2028",
    postponed_from: date("2027-04-01"),
    postponed_to: date("2028-03-01"),
    passed: [Passed { work: :replace, due_by: date("2027-04-22") }],
  })
}

// E's fifth tube was plugged at installation, which that release couldn't record.
fn FirstFormatState.set_up_plugged(edit self) {
  for year in [2025, 2027, 2030, 2033] { @add_shutdown(year) }
  @exchangers.put("E", FirstFormatExchanger {
    bundle: FirstFormatBundle { installed_on: date("2016-03-01"), nominal_wall_mm: 2, rows: [5] },
    limits: Limits { ..limits, max_plugged_tubes: 1 },
  })

  walls: List<Wall> = [1.25, 1.3, 1.34, 1.8]
  readings = List.filled_by(4, i => Reading { row: 1, column: i + 1, wall_mm: walls[i] })
  inspection = Inspection { on: date("2025-03-01"), readings, plugged: [] }
  @reports.put(("E", "2025"), Report { shutdown: "y2025", inspector: "ian", inspection })
  @outlooks.put("E", FirstFormatOutlook {
    known_as_of: date("2025-03-01"),
    last_measured_on: date("2025-03-01"),
    plugged_tubes: 0,
    inspect_by: date("2026-08-30"),
    replace_by: date("2029-01-07"),
    to_plug: [
      Wear { tube: readings[0].tube(), worn_out_on: date("2028-02-29"), is_estimate: false },
    ],
  })
}

// The rows as they're saved today, for a release that only worked its deadlines out another way.
data CurrentFormatState {
  shutdowns: store.Table<Name, Period> = store.Table(),
  exchangers: store.Table<Name, Exchanger> = store.Table(),
  reports: store.Table<(Name, Text), Report> = store.Table(),
  flags: store.Table<(Name, Text), Flag> = store.Table(),
  outlooks: store.Table<Name, Outlook> = store.Table(),
}

CurrentFormatState is store.Tables

CurrentFormatState is saved_state.Stored {
  fn rules(_before: CurrentFormatState, _after: CurrentFormatState, edit _tx: Tx) {}
}

// E's fourth tube was plugged at installation, and that release let it vouch for the first three.
fn CurrentFormatState.set_up_vouched_for(edit self) {
  on = date("2025-03-01")
  @shutdowns.put("y2025", Period { starts_on: on, ends_on: date("2025-03-20") })
  readings: List<Reading> = [
    Reading { row: 1, column: 4, wall_mm: 2 },
    Reading { row: 1, column: 5, wall_mm: 1.25 },
  ]
  bundle = Bundle {
    installed_on: date("2016-03-01"),
    nominal_wall_mm: 2,
    rows: [5],
    plugged_at_installation: [readings[0].tube()],
  }

  @exchangers.put("E", Exchanger { bundle, limits: Limits { ..limits, max_plugged_tubes: 2 } })
  inspection = Inspection { on, readings, plugged: [] }
  @reports.put(("E", "2025"), Report { shutdown: "y2025", inspector: "ian", inspection })
  @outlooks.put("E", Outlook {
    clock_starts_on: on,
    last_measured_on: on,
    plugged_tubes: 1,
    inspect_by: date("2026-08-30"),
    replace_by: none,
    to_plug: [
      Wear { tube: readings[1].tube(), worn_out_on: date("2028-02-29"), is_estimate: false },
    ],
    last_inspected_on: on,
  })
}

type Refinery = misjudged | plugged | vouched_for

fn earlier_release(refinery: Refinery) {
  match refinery {
    :misjudged => save<FirstFormatState>(saved => saved.set_up_misjudged())
    :plugged => save<FirstFormatState>(saved => saved.set_up_plugged())
    :vouched_for => save<CurrentFormatState>(saved => saved.set_up_vouched_for())
  }
}

fn save<S: saved_state.Stored>(set_up: pure fn(edit S)) {
  database = saved_state.Database<S>.new()
  with saved_state.Store = database.open() {
    database.change(rules.no_caller(), (saved, _) => set_up(edit saved))
  }
}

fn either_release() -> u8 {
  [name] = Env.args() else return main.main()
  refinery = Refinery.all.first_where(each => name == each.name) else return 2
  earlier_release(refinery) catch _ { return 1 }
  0
}

with scenarios

// Gives the scene an admin.
fn after_upgrade(refinery: Refinery, scene: fn(TestClient)) {
  settings = ["ADMIN_NAME=ada", "ADMIN_PASSWORD=ada password"]
  scenarios.run(either_release, autostart: false, settings, () => {
    expect run_command(refinery.name).exit_code == 0
    start([])
    scene(log_in("ada"))
  })
}

test "a start corrects the deadlines that an earlier release saved" {
  after_upgrade(:misjudged, ada => {
    (orders, work) = (ada.get("/orders"), ada.get("/shutdowns/y2028/work"))
    for at, tag in ["E-1", "E-2"] {
      shown = ada.get("/exchangers/{tag}")
      expect shown.text_at("replace_by") == "2027-04-22"
      expect shown.text_at("last_inspected_on") == "2022-03-01"
      expect shown.int_at("disputed_tubes") == 1
      expect orders.text_at("orders.{at}.replace_by") == "2027-04-22"
      expect work.json_at("items.{at}.jobs.1")
        == `{"work":"replace","due_by":"2027-04-22","timing":"late","shutdown":"y2028",`
          + `"order_by":"2024-08-13"}`
    }
  })
}

test "an earlier release's flags are from shutdowns, and its exchangers take orders" {
  after_upgrade(:misjudged, ada => {
    expect ada.get("/flags").text_at("items.0.cause") == "shutdown"
    expect ada.get("/exchangers/E-1").json_at("order") == "null"

    order =
      `{"reference":"PO-1","ordered_on":"2026-08-01","arrives_on":"2027-03-01","received":true}`
    expect ada.put("/exchangers/E-1/order", order).status() == 200
    kill()
    start([])
    expect ada.get("/exchangers/E-1").json_at("order") == order
  })
}

fn expect_fifth_tube_counts(ada: TestClient) {
  shown = ada.get("/exchangers/E")
  expect shown.int_at("plugged_tubes") == 1 and shown.text_at("replace_by") == "2028-02-29"
  expect not shown.json_at("jobs").contains(`"plug"`)
  expect ada.get("/exchangers/E/tubes").text_at("tubes.4.plugged_on") == "2016-03-01"

  run_to = json.decode<RunTo>(ada.get("/exchangers/E/run-to/y2030").body)
  expect run_to.tubes.map(wear => wear.tube.column) == [1, 2, 3]
  expect run_to.plugs_needed == 4 and run_to.over_limit_by == 3
}

test "an earlier release's bundle has no tubes plugged at installation, until they're put in" {
  after_upgrade(:plugged, ada => {
    shown = ada.get("/exchangers/E")
    expect shown.json_at("bundle.plugged_at_installation") == "[]"
    expect shown.text_at("replace_by") == "2029-01-07"

    expect put_bundle(ada, "E", five_tubes(plugged: [5])).status() == 200
    expect_fifth_tube_counts(ada)
    kill()
    start([])
    expect_fifth_tube_counts(ada)
  })
}

test "a start brings back a replacement that a plugged tube's reading had canceled" {
  after_upgrade(:vouched_for, ada => {
    expect ada.get("/exchangers/E").json_at("replace_by") == `"2028-02-29"`
  })
}
