// Sending and withdrawing reports. readings.tests has what's made of them.
import tasks
import server/scenarios { Reply, TestClient }
import ./refinery { every_third_year, mid_shutdown, usual_walls, with_refinery, with_unread_e1 }
import ./requests {
  BundleBody, add_exchanger, add_row_of, add_shutdown, put_bundle, report, report_columns, withdraw,
}

with scenarios

test "a report sets the deadlines, and withdrawing it takes them back" {
  with_unread_e1((eve, ian) => {
    expect report(ian, "E-1", "y2025", usual_walls).text_at("inspector") == "ian"
    expected = ian.get("/exchangers/E-1")
    expect expected.text_at("inspect_by") == "2028-05-18"
    expect expected.text_at("replace_by") == "2033-11-08"

    typo = report(ian, "E-1", "y2025", [0.15], [4]).text_at("id")
    expect ian.get("/exchangers/E-1").text_at("replace_by") == "2025-08-22"

    expect withdraw(ian, "E-1", typo).status() == 403
    expect withdraw(eve, "E-1", typo).status() == 200
    expect withdraw(eve, "E-1", typo, reason: "again").status() == 409
    expect ian.get("/exchangers/E-1").body == expected.body
    expect ian.get("/exchangers/E-1/reports").text_at("items.1.withdrawn_because") == "typo"
  })
}

test "a report has to be of the bundle's tubes, in a shutdown that has started" {
  with_unread_e1((eve, ian) => {
    _ = add_shutdown(eve, "y2020", "2020-03-01", "2020-03-20")
    expect report(ian, "E-1", "y2028", usual_walls).text_at("error") == "not_started"
    expect report(ian, "E-1", "y2020", usual_walls).text_at("error") == "before_installation"
    expect report(ian, "E-1", "y2025", usual_walls, [5]).text_at("error") == "no_such_tube"
    expect report(ian, "E-1", "y2025", usual_walls + [1]).text_at("error") == "no_such_tube"
    expect report(ian, "E-1", "never", usual_walls).status() == 400
    expect report(ian, "E-1", "y2025", [-1]).status() == 400
    expect report(ian, "E-1", "y2025", []).status() == 400
    expect report(ian, "E-9", "y2025", usual_walls).status() == 404
    expect ian.get("/exchangers/E-1/reports").int_at("items.size") == 0
  })
}

test "an inspector can send thousands of readings one at a time, and then go on to a new bundle" {
  set_time_limit(5m)
  with_unread_e1((eve, ian) => {
    _ = add_shutdown(eve, "y2022", "2022-11-26", "2022-12-10")
    for _ in 0..2_001 { expect report(ian, "E-1", "y2022", [1.9]).status() == 201 }

    new_bundle = BundleBody { installed_on: "2022-12-01" }
    expect put_bundle(eve, "E-1", new_bundle).status() == 200
    expect report(ian, "E-1", "y2025", [0.9]).status() == 201
    expect ian.get("/exchangers/E-1").text_at("replace_by") == "2025-08-22"
  })
}

// Every one of these plugs tube 1, and one other.
fn report_plugs(client: TestClient, i: Int) -> Reply {
  report(client.with_header("idempotency-key", "key-{i}"), "E-1", "y2025", [], [1, i + 2])
}

test "whatever fails, reports sent at once are each kept once, and each plug counts once" {
  set_time_limit(5m)
  with_unread_e1((_, ian) => {
    replies = simulate(() => tasks.map_index(2, i => report_plugs(ian, i)))
    saved = ian.get("/exchangers/E-1/reports")
    for reply in replies {
      if reply.end is :status(201) { expect saved.contains(reply.text_at("id")) }
    }

    expect tasks.map_index(2, i => report_plugs(ian, i).status()) == [201, 201]
    expect ian.get("/exchangers/E-1/reports").int_at("items.size") == 2
    expect ian.get("/exchangers/E-1").int_at("plugged_tubes") == 3
  })
}

test "a report is refused if a reading is over one and a half times nominal, but only as it arrives" {
  with_refinery(every_third_year, eve => {
    add_row_of(eve, "E-1", 1)
    add_row_of(eve, "E-2", 3)
    before = eve.get("/exchangers").body
    for wall in [13.0, 3.001] { expect report(eve, "E-1", "y2025", [wall]).status() == 400 }

    refused = report(eve, "E-2", "y2025", [1.3, 13, 1.3], [1])
    expect refused.status() == 400 and refused.text_at("message").contains("row 1, column 2")
    expect eve.get("/exchangers").body == before
    for tag in ["E-1", "E-2"] {
      expect eve.get("/exchangers/{tag}/reports").int_at("items.size") == 0
    }

    saved = report(eve, "E-1", "y2025", [3])
    expect saved.status() == 201
    thinner = BundleBody { nominal_wall_mm: 1.9, rows: [1] }
    expect put_bundle(eve, "E-1", thinner).text_at("last_measured_on") == "2025-03-01"
    expect report(eve, "E-1", "y2025", [3]).status() == 400
    expect report(eve, "E-1", "y2025", [1.8]).status() == 201
    expect withdraw(eve, "E-1", saved.text_at("id")).status() == 200
  })
}

test "a report that doesn't fit its bundle or shutdown is told that, even if a reading is too thick" {
  with_refinery(mid_shutdown, eve => {
    add_exchanger(eve, "E")
    outside = report_columns(eve, "E", "y2025", [(5, 13)])
    expect outside.status() == 409 and outside.text_at("error") == "no_such_tube"
    early = report(eve, "E", "y2030", [13])
    expect early.status() == 409 and early.text_at("error") == "not_started"
    expect report(eve, "E", "y2025", [13]).status() == 400
    expect eve.get("/exchangers/E/reports").int_at("items.size") == 0
  })
}
