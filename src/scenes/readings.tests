// Which readings count, and the rates and estimates that come from them.
import server/scenarios { TestClient }
import ./refinery { every_third_year, in_march, mid_shutdown, with_refinery, with_unread_e1 }
import ./replies { deadlines_in, work_in }
import ./requests {
  BundleBody, LimitsBody, ReadingBody, ReportBody, add_exchanger, add_row_of, add_shutdown,
  five_tubes, post_report, put_bundle, put_limits, report, report_columns, reschedule, withdraw,
}

with scenarios

// ## Rates and estimates

test "each tube shows its wall, its rates and where they came from" {
  with_unread_e1((eve, ian) => {
    expect ian.get("/exchangers/E-1/tubes").json_at("tubes.0.condition") == "null"

    _ = add_shutdown(eve, "y2022", "2022-11-26", "2022-12-10")
    _ = report(ian, "E-1", "y2025", [1.9, 1.5], [4])
    _ = report(ian, "E-1", "y2022", [1.8, 1.9])
    shown = ian.get("/exchangers/E-1/tubes")
    expect shown.json_at("tubes.0.condition.wall_mm") == "1.800"
    expect shown.json_at("tubes.0.condition.recent_mm_per_year") == "0.0000"
    expect shown.json_at("tubes.0.read_thicker") == "true"
    expect shown.json_at("tubes.1.read_thicker") == "false"
    expect shown.json_at("tubes.1.condition.lifetime_mm_per_year") == "0.0914"
    expect shown.json_at("tubes.1.condition.governing_mm_per_year") == "0.1461"
    expect shown.json_at("tubes.1.condition.estimated_from") == "null"
    expect shown.int_at("tubes.2.condition.estimated_from.column") == 2
    expect shown.text_at("tubes.2.condition.worn_out_on") == "2029-01-23"
    expect shown.text_at("tubes.3.plugged_on") == "2025-08-22"
  })
}

test "the nearest measured tube is counted in steps between neighbors, and the worse one wins a tie" {
  with_refinery(mid_shutdown, eve => {
    add_exchanger(eve, "E", BundleBody { rows: List.filled(9, 9) })
    readings: List<ReadingBody> = [
      ReadingBody { row: 1, column: 7, wall_mm: 0.9 },
      ReadingBody { row: 6, column: 6, wall_mm: 2 },
    ]
    expect post_report(eve, "E", ReportBody { shutdown: "now", readings }).status() == 201

    listed = eve.get("/exchangers/E/tubes")
    expect listed.json_at("tubes.0.condition.estimated_from") == `{"row":6,"column":6}`
    expect listed.json_at("tubes.0.condition.worn_out_on") == "null"
    expect listed.json_at("tubes.1.condition.estimated_from") == `{"row":1,"column":7}`
    expect listed.text_at("tubes.1.condition.worn_out_on") == "2027-01-04"
  })
}

test "an unchanged reading ends a fast recent rate, however soon it comes" {
  with_refinery(mid_shutdown, eve => {
    add_row_of(eve, "E", 1)
    expect report(eve, "E", "y2022", [1.95]).status() == 201
    expect report(eve, "E", "y2025", [1.5]).status() == 201
    expect eve.get("/exchangers/E").text_at("replace_by") == "2028-06-30"

    expect add_shutdown(eve, "stop", "2025-03-25", "2025-03-26").status() == 201
    expect report(eve, "E", "stop", [1.5]).status() == 201
    expect eve.get("/exchangers/E").text_at("replace_by") == "2034-04-18"
  })
}

// ## Readings that are too thick, or too few

// Adds E-1, whose one tube thins fast and then reads `wall`. Returns the id of its thinnest report.
fn add_tube_that_thickens(eve: TestClient, wall: F64) -> Text {
  add_row_of(eve, "E-1", 1)
  expect report(eve, "E-1", "y2019", [1.95]).status() == 201
  thinnest = report(eve, "E-1", "y2022", [1.6]).text_at("id")
  expect report(eve, "E-1", "y2025", [wall]).status() == 201
  thinnest
}

test "a reading that's too much thicker is set aside, until what it contradicts is withdrawn" {
  wall = each(1.95, 1.701)
  with_refinery(every_third_year, eve => {
    thinnest = add_tube_that_thickens(eve, wall)
    shown = eve.get("/exchangers/E-1")
    expect deadlines_in(shown) == "inspect 2024-09-25, replace 2027-04-22"
    expect work_in(eve, "y2028") == "E-1 inspect late, E-1 replace late"
    expect shown.text_at("last_measured_on") == "2022-03-01"
    expect shown.text_at("last_inspected_on") == "2022-03-01"
    expect shown.int_at("disputed_tubes") == 1
    expect eve.get("/exchangers/E-1/reports").int_at("items.size") == 3

    listed = eve.get("/exchangers/E-1/tubes")
    expect listed.json_at("tubes.0.read_thicker") == "true"
    expect listed.text_at("tubes.0.condition.measured_on") == "2022-03-01"

    expect withdraw(eve, "E-1", thinnest).status() == 200
    restored = eve.get("/exchangers/E-1")
    expect restored.text_at("last_measured_on") == "2025-03-01"
    expect restored.int_at("disputed_tubes") == 0
    if wall == 1.95 {
      expect deadlines_in(restored) == "inspect 2035-02-27, replace 2196-02-26"
    }
  })
}

test "a reading that's thicker by no more than gauge noise counts as unchanged" {
  with_refinery(every_third_year, eve => {
    _ = add_tube_that_thickens(eve, 1.7)
    shown = eve.get("/exchangers/E-1")
    expect deadlines_in(shown) == "inspect 2031-11-30, replace 2038-08-30"
    expect shown.text_at("last_inspected_on") == "2025-03-01"
    expect shown.int_at("disputed_tubes") == 0
  })
}

test "a shutdown only counts as an inspection once one open tube in twenty has been read" {
  with_refinery(every_third_year, eve => {
    add_row_of(eve, "E-1", 42, max_plugged: 4)
    expect report(eve, "E-1", "y2019", List.filled(42, 1.8), [42]).status() == 201
    expect eve.get("/exchangers/E-1").text_at("inspect_by") == "2025-02-27"

    expect report_columns(eve, "E-1", "y2025", [(42, 1.8)]).status() == 201
    shown = eve.get("/exchangers/E-1")
    expect shown.text_at("inspect_by") == "2025-02-27"
    expect shown.text_at("last_inspected_on") == "2019-03-01"
    expect shown.text_at("last_measured_on") == "2019-03-01"

    // 41 tubes are open, so three are needed.
    expect report(eve, "E-1", "y2025", [1.8, 1.8]).status() == 201
    expect report(eve, "E-1", "y2025", [1.8]).status() == 201
    expect eve.get("/exchangers/E-1").text_at("inspect_by") == "2025-02-27"
    expect eve.get("/exchangers/E-1").text_at("last_measured_on") == "2025-03-01"

    expect report_columns(eve, "E-1", "y2025", [(3, 1.8)], [3]).status() == 201
    inspected = eve.get("/exchangers/E-1")
    expect inspected.text_at("last_inspected_on") == "2025-03-01"
    expect inspected.text_at("inspect_by") == "2028-02-28"
  })
}

test "too small a sample leaves the inspection on its shutdown's list, and a postponement flags it" {
  with_refinery(every_third_year, eve => {
    _ = add_shutdown(eve, "now", "2027-01-08", "2027-01-27")
    add_row_of(eve, "E-1", 21)
    expect report(eve, "E-1", "now", [2]).status() == 201
    expect work_in(eve, "now") == "E-1 inspect late"
    expect eve.get("/exchangers/E-1").json_at("last_inspected_on") == "null"

    // It's due after 4,400 days, in March 2028.
    longer = LimitsBody { max_interval_days: 4_400 }
    expect put_limits(eve, "E-1", longer).text_at("inspect_by") == "2028-03-18"
    expect reschedule(eve, "y2028", "2028-03-19", "2028-04-01").json_at("flagged")
      == `[{"exchanger":"E-1","passed":[{"work":"inspect","due_by":"2028-03-18"}]}]`
  })
}

// ## Readings of plugged tubes

fn dates_of_e(client: TestClient) -> Text {
  shown = client.get("/exchangers/E")
  "{deadlines_in(shown)}, measured {shown.text_at("last_measured_on")}"
}

test "a reading of a tube that's out of service is kept, and only counts if its plug is withdrawn" {
  with_refinery(mid_shutdown, eve => {
    add_row_of(eve, "E", 5, max_plugged: 1)
    expect report(eve, "E", "y2019", [1.7]).status() == 201
    plug = report(eve, "E", "y2019", [], [1]).text_at("id")

    again = report(eve, "E", "y2025", [1.7])
    expect again.status() == 201
    expect again.json_at("readings") == `[{"row":1,"column":1,"wall_mm":1.700}]`
    expect eve.get("/exchangers/E/reports").json_at("items.2") == again.body
    expect dates_of_e(eve) == "inspect 2022-08-29, replace 2026-02-27, measured 2019-03-01"

    expect withdraw(eve, "E", plug).status() == 200
    expect dates_of_e(eve) == "inspect 2035-02-27, replace 2046-02-28, measured 2025-03-01"
  })
}

test "a reading of a tube that was plugged at installation only counts once it's off the list" {
  with_refinery(mid_shutdown, eve => {
    add_row_of(eve, "E", 5, max_plugged: 2)
    expect put_bundle(eve, "E", five_tubes(plugged: [4])).status() == 200
    expect report_columns(eve, "E", "y2025", [(4, 2.0), (5, 1.25)]).status() == 201
    expect eve.get("/exchangers/E").json_at("replace_by") == `"2028-02-29"`
    expect put_bundle(eve, "E", BundleBody { rows: [5] }).json_at("replace_by") == "null"
  })
}

type Visit = Int where 1 <= it <= 4
type PlugVisit = Int where 0 <= it <= 2
type Column = Int where 1 <= it <= 4
type Tenths = Int where 9 <= it <= 21
type SmallLimit = Int where 1 <= it <= 3

// Returns all that's worked out for an exchanger.
fn answers_about(client: TestClient, tag: Str) -> List<Text> {
  ["", "/tubes", "/run-to/y2033"].map(path => {
    reply = client.get("/exchangers/{tag}{path}")
    expect reply.status() == 200
    reply.body.replace(tag, "")
  })
}

// A tube is plugged at visit 0 if that was at installation.
test "no reading of a tube that's out of service changes an answer" (
  plugs: [(PlugVisit, Column); 2],
  readings: [(Visit, Column, Tenths); 8],
  limit: SmallLimit,
) {
  with_refinery(in_march([2019, 2021, 2023, 2025, 2030, 2033]), eve => {
    shutdowns = ["y2019", "y2021", "y2023", "y2025"]
    for tag in ["all-read", "open-read"] {
      add_row_of(eve, tag, 5, max_plugged: limit)
      for (visit, column, wall) in readings {
        is_open = plugs.all(plug => plug.1 != column or plug.0 >= visit)
        if tag == "open-read" and not is_open { continue }
        wall_mm = F64(wall) / 10
        expect report_columns(eve, tag, shutdowns[visit - 1], [(column, wall_mm)]).status() == 201
      }

      listed = plugs.filter(plug => plug.0 == 0).map(plug => Int(plug.1))
      expect put_bundle(eve, "{tag}", five_tubes(plugged: listed)).status() == 200
      for (visit, column) in plugs.filter(plug => plug.0 > 0) {
        expect report(eve, tag, shutdowns[visit - 1], [], [column]).status() == 201
      }
    }

    expect answers_about(eve, "all-read") == answers_about(eve, "open-read")
  })
}
