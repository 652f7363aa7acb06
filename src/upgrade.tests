// These tests start the real server on data that an earlier release saved.
import server/rules
import server/saved_state { Tx }
import server/scenarios { TestClient, anonymous, as_user, kill, run_command, start }
import server/store
import ./bundles { Limits }
import ./calendar { Period }
import ./days { Day, RecordedDay }
import ./inspections { Inspection, Reading }
import ./layout { Rows }
import ./main
import ./names { Name }
import ./outlook { Wear }
import ./postponement { Passed }
import ./state { Report }
import ./thinning { Wall }

// Today's rules refuse to save a wrong deadline, so this stands in for that release's State.
data EarlierState {
  shutdowns: store.Table<Name, Period> = store.Table(),
  exchangers: store.Table<Name, EarlierExchanger> = store.Table(),
  reports: store.Table<(Name, Text), Report> = store.Table(),
  flags: store.Table<(Name, Text), EarlierFlag> = store.Table(),
  outlooks: store.Table<Name, EarlierOutlook> = store.Table(),
}

EarlierState is store.Tables

EarlierState is saved_state.Stored {
  fn rules(_before: EarlierState, _after: EarlierState, edit _tx: Tx) {}
}

data EarlierBundle { installed_on: RecordedDay, nominal_wall_mm: Wall, rows: Rows }
data EarlierExchanger { bundle: EarlierBundle, limits: Limits }
data EarlierFlag { shutdown: Name, postponed_from: Day, postponed_to: Day?, passed: List<Passed> }

data EarlierOutlook {
  known_as_of: Day,
  last_measured_on: Day?,
  plugged_tubes: Int,
  inspect_by: Day?,
  replace_by: Day?,
  to_plug: List<Wear>,
}

fn date(text: Str) -> Day { Day.read(text) else panic("that isn't a date") }

// The tube reads 1.95, 1.6 and then 1.95 mm, and that release took the last reading at its word.
fn EarlierState.add_exchanger(edit self, tag: Name) {
  @exchangers.put(tag, EarlierExchanger {
    bundle: EarlierBundle { installed_on: date("2016-03-01"), nominal_wall_mm: 2, rows: [1] },
    limits: Limits {
      minimum_wall_mm: 1,
      max_plugged_tubes: 0,
      inspection_fraction: 0.5,
      max_interval_days: 3_650,
      lead_time_days: 200,
    },
  })

  walls: List<(Int, Wall)> = [(2019, 1.95), (2022, 1.6), (2025, 1.95)]
  for (year, wall_mm) in walls {
    readings: List<Reading> = [Reading { row: 1, column: 1, wall_mm }]
    inspection = Inspection { on: date("{year}-03-01"), readings, plugged: [] }
    @reports.put((tag, "{year}"), Report { shutdown: "y{year}", inspector: "ian", inspection })
  }

  @outlooks.put(tag, EarlierOutlook {
    known_as_of: date("2025-03-01"),
    last_measured_on: date("2025-03-01"),
    plugged_tubes: 0,
    inspect_by: date("2031-11-30"),
    replace_by: date("2038-08-30"),
    to_plug: [],
  })
}

fn earlier_release() {
  database = saved_state.Database<EarlierState>.new()
  with saved_state.Store = database.open() {
    database.change(rules.no_caller(), (saved, _) => {
      for year in 2019..=2031 by 3 {
        period = Period { starts_on: date("{year}-03-01"), ends_on: date("{year}-03-20") }
        saved.shutdowns.put("y{year}", period)
      }

      for tag in ["E-1", "E-2"] { saved.add_exchanger(tag) }
      saved.flags.put(("E-1", "0"), EarlierFlag {
        shutdown: "y2028",
        postponed_from: date("2027-04-01"),
        postponed_to: date("2028-03-01"),
        passed: [Passed { work: :replace, due_by: date("2027-04-22") }],
      })
    })
  }
}

fn either_release() -> u8 {
  if Env.args().is_empty() { return main.main() }
  earlier_release() catch _ { return 1 }
  0
}

with scenarios

// Gives the scene an admin.
fn after_upgrade(scene: fn(TestClient)) {
  settings = ["ADMIN_NAME=ada", "ADMIN_PASSWORD=ada password"]
  scenarios.run(either_release, autostart: false, settings, () => {
    expect run_command("earlier").exit_code == 0
    start([])
    login = anonymous().post("/login", `{"name":"ada","password":"ada password"}`)
    scene(as_user("ada").with_login(login))
  })
}

test "a start corrects the deadlines that an earlier release saved" {
  after_upgrade(ada => {
    (orders, work) = (ada.get("/orders"), ada.get("/shutdowns/y2028/work"))
    for at, tag in ["E-1", "E-2"] {
      shown = ada.get("/exchangers/{tag}")
      expect shown.text_at("replace_by") == "2027-04-22"
      expect shown.text_at("last_inspected_on") == "2022-03-01"
      expect shown.int_at("disputed_tubes") == 1
      expect orders.text_at("orders.{at}.replace_by") == "2027-04-22"
      expect work.json_at("items.{at}.jobs.1")
        == `{"work":"replace","due_by":"2027-04-22","timing":"late","shutdown":"y2028",`
          + `"order_by":"2026-10-04"}`
    }
  })
}

test "an earlier release's flags are from shutdowns, and its exchangers take orders" {
  after_upgrade(ada => {
    expect ada.get("/flags").text_at("items.0.cause") == "shutdown"
    expect ada.get("/exchangers/E-1").json_at("order") == "null"

    order =
      `{"reference":"PO-1","ordered_on":"2026-08-01","arrives_on":"2027-03-01","received":true}`
    expect ada.put("/exchangers/E-1/order", order).status() == 200
    kill()
    start([])
    expect ada.get("/exchangers/E-1").json_at("order") == order
  })
}
