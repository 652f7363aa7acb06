// Which tubes to plug, and how plugged tubes count toward the limit.
import json
import tasks
import server/scenarios { TestClient }
import ./refinery {
  mid_shutdown, misses_y2027, next_in_march, with_e_reading, with_plugged_e, with_refinery,
  with_unread_e1, with_worn_e,
}
import ./replies { flags_raised, plan_for_e, run_e_to, work_in }
import ./requests {
  BundleBody, LimitsBody, OrderBody, TubeBody, add_row_of, add_shutdown, arriving, five_tubes, hire,
  in_first_row, post_exchanger, put_bundle, put_limits, received_on, report, report_columns,
  set_order, withdraw,
}

with scenarios

// ## Which tubes to plug

test "a tube that's found worn out is listed for plugging when no bundle can be ordered in time" {
  with_unread_e1((eve, ian) => {
    _ = add_shutdown(eve, "now", "2027-01-08", "2027-01-27")
    _ = report(ian, "E-1", "now", [0.9, 1.1, 2, 2])
    expect ian.get("/orders").int_at("orders.0.days_left") == -200
    expect work_in(ian, "now") == "E-1 plug on_time"
    expect work_in(ian, "y2028") == "E-1 inspect late, E-1 replace late"
  })
}

test "the last plug goes to the thinner of two worn tubes, while the new bundle is late" {
  with_refinery(mid_shutdown, eve => {
    add_row_of(eve, "E", 3, max_plugged: 1)
    expect report(eve, "E", "now", [1.0, 0.5, 1.9]).status() == 201
    late = "replace late y2030, missed now, order by 2026-06-18"
    expect work_in(eve, "now") == "E plug on_time"
    expect plan_for_e(eve) == "plug [2] on_time now, {late}"
    for job in [1, 2] {
      expect eve.get("/exchangers/E").text_at("jobs.{job}.due_by") == "2027-01-04"
    }

    expect run_e_to(eve, "y2030") == "[2, 1], 2 needed, 1 over"

    expect report(eve, "E", "now", [], [2]).status() == 201
    expect plan_for_e(eve) == late
  })
}

test "measured tubes are plugged before estimates, and none is once the bundle is there" {
  with_refinery(mid_shutdown, eve => {
    add_row_of(eve, "E", 6, max_plugged: 3)
    expect report_columns(eve, "E", "now", [(1, 0.9), (6, 0.5)]).status() == 201
    expect plan_for_e(eve)
      == "plug [6, 1, 4] on_time now, replace late y2030, missed now, order by 2026-06-18"
    expect run_e_to(eve, "y2030") == "[6, 1, 4, 5, 2, 3], 6 needed, 3 over"

    _ = set_order(eve, "E", OrderBody { ..received_on("2027-01-02"), ordered_on: "2026-06-01" })
    expect plan_for_e(eve) == "replace on_time now, order by 2026-06-18"
  })
}

test "tubes that last as long as a provisional replacement aren't plugged" {
  with_refinery(mid_shutdown, eve => {
    add_row_of(eve, "E", 6, max_plugged: 3)
    expect report_columns(eve, "E", "now", [(1, 1.9), (6, 1.9)]).status() == 201
    expect eve.get("/exchangers/E").text_at("replace_by") == "2124-08-12"
    expect plan_for_e(eve) == "replace provisional y2033, order by 2124-01-25"
  })
}

// ## Getting by until a shutdown

test "running to a shutdown takes a plug for each tube that wouldn't last, whatever the limit" {
  with_worn_e(_ => {
    ian = hire("ian", "inspector")
    expect run_e_to(ian, "y2030") == "[1, 2, 3], 3 needed, 2 over"
    expect run_e_to(ian, "y2027") == "[], 0 needed, 0 over"
    expect ian.get("/exchangers/E/run-to/y2030").json_at("tubes.0")
      == ian.get("/exchangers/E").json_at("jobs.1.tubes.0")

    for _ in 0..2 { expect report(ian, "E", "y2025", [], [1, 4]).status() == 201 }
    expect run_e_to(ian, "y2030") == "[2, 3], 4 needed, 3 over"
  })
}

test "the worst tubes come first, estimates count, and one that lasts to the first day doesn't" {
  with_e_reading([1.34, 1.3, 1.25], eve => {
    expect add_shutdown(eve, "y2029", "2029-10-19", "2029-10-30").status() == 201
    expect run_e_to(eve, "y2029") == "[3, 4, 2], 3 needed, 2 over"
    expect run_e_to(eve, "y2030") == "[3, 4, 2, 1], 4 needed, 3 over"
  })
}

test "a bundle can only be run to a known shutdown that isn't over" {
  with_worn_e(eve => {
    expect add_shutdown(eve, "ending", "2027-01-04", "2027-01-08").status() == 201
    expect eve.get("/exchangers/E/run-to/ending").status() == 200
    expect eve.get("/exchangers/E/run-to/y2025").status() == 409
    for path in ["E/run-to/y2099", "F/run-to/y2030", "F/run-to/y2025"] {
      expect eve.get("/exchangers/{path}").status() == 404
    }
  })
}

// ## Tubes that were plugged at installation

const without_list = BundleBody { rows: [5] }

test "a bundle shows the tubes that were plugged at installation once each, by row and then column" {
  with_refinery(next_in_march, eve => {
    in_second_row = TubeBody { row: 2, column: 1 }
    jumbled = [in_second_row] + in_first_row([5, 4]) + [in_second_row]
    added = post_exchanger(eve, "F", BundleBody { rows: [5, 2], plugged_at_installation: jumbled })
    expect added.json_at("bundle.plugged_at_installation")
      == `[{"row":1,"column":4},{"row":1,"column":5},{"row":2,"column":1}]`
    expect eve.get("/exchangers/F").body == added.body
    expect eve.get("/exchangers").json_at("items.0") == added.body
  })
}

test "each request gives the whole list, and leaving it out means none" {
  with_plugged_e(eve => {
    list = "bundle.plugged_at_installation"
    expect put_limits(eve, "E", LimitsBody {}).json_at(list) == json.encode(in_first_row([5]))
    expect put_bundle(eve, "E", five_tubes(plugged: [2])).json_at(list)
      == json.encode(in_first_row([2]))
    expect put_bundle(eve, "E", without_list).json_at(list) == "[]"
  })
}

test "a list is refused if it has a tube outside its request's rows, or isn't an engineer's" {
  with_plugged_e(eve => {
    before = eve.get("/exchangers").body
    mistakes: List<(List<Int>, Int, Int)> = [
      ([5], 1, 6),
      ([4], 1, 5),
      ([3], 1, 5),  // E's report doesn't fit this either.
      ([5], 2, 1),
      ([5, 2], 2, 3),
      ([5], 0, 1),
      ([5], 1, -1),
      ([100], 1, 101),
    ]
    for (rows, row, column) in mistakes {
      listed = in_first_row([1]) + [TubeBody { row, column }]
      body = BundleBody { rows, plugged_at_installation: listed }
      for refused in [put_bundle(eve, "E", body), post_exchanger(eve, "F", body)] {
        expect refused.status() == 400
        expect refused.text_at("message").contains("row {row}, column {column},")
      }
    }

    ian = hire("ian", "inspector")
    expect put_bundle(ian, "E", five_tubes(plugged: [4])).status() == 403
    expect eve.get("/exchangers").body == before
    expect_fifth_tube_counts(eve)
  })
}

// E has used its one plug, so it's finished when its first tube wears out.
fn expect_fifth_tube_counts(client: TestClient) {
  shown = client.get("/exchangers/E")
  expect shown.int_at("plugged_tubes") == 1 and shown.text_at("replace_by") == "2028-02-29"
  expect client.get("/exchangers/E/tubes").text_at("tubes.4.plugged_on") == "2016-03-01"
  expect plan_for_e(client) == "replace late y2030, missed y2027, order by 2026-08-13"
  expect run_e_to(client, "y2030") == "[1, 2, 3], 4 needed, 3 over"
}

test "a tube that was plugged at installation counts once and from then, even if it's reported" {
  with_plugged_e(eve => {
    expect_fifth_tube_counts(eve)
    expect report(eve, "E", "y2025", [], [5]).status() == 201
    expect_fifth_tube_counts(eve)
  })
}

test "changing the list updates the plan at once, but flags nothing and keeps the order" {
  with_plugged_e(eve => {
    order = set_order(eve, "E", arriving("2027-06-01")).json_at("order")
    emptied = put_bundle(eve, "E", without_list)
    expect emptied.int_at("plugged_tubes") == 0 and emptied.text_at("replace_by") == "2029-01-07"
    expect eve.get("/deliveries").text_at("deliveries.0.replace_by") == "2029-01-07"
    expect plan_for_e(eve) == misses_y2027

    restored = put_bundle(eve, "E", five_tubes(plugged: [5]))
    expect_fifth_tube_counts(eve)
    expect emptied.json_at("order") == order and restored.json_at("order") == order
    expect flags_raised(eve).is_empty()
  })
}

test "a reported plug adds to those from installation, until it's withdrawn" {
  with_plugged_e(eve => {
    id = report(eve, "E", "y2025", [], [1]).text_at("id")
    shown = eve.get("/exchangers/E")
    expect shown.int_at("plugged_tubes") == 2 and shown.text_at("replace_by") == "2025-03-01"
    expect withdraw(eve, "E", id).status() == 200
    expect_fifth_tube_counts(eve)
  })
}

test "a new bundle has just its own plugs, and takes no report from the shutdown that installed it" {
  with_plugged_e(eve => {
    expect add_shutdown(eve, "now", "2027-01-04", "2027-01-25").status() == 201
    new_bundle = BundleBody { ..five_tubes(plugged: [2]), installed_on: "2027-01-08" }
    replaced = put_bundle(eve, "E", new_bundle)
    expect replaced.int_at("plugged_tubes") == 1 and replaced.json_at("replace_by") == "null"

    listed = eve.get("/exchangers/E/tubes")
    expect listed.text_at("tubes.1.plugged_on") == "2027-01-08"
    expect listed.json_at("tubes.4.plugged_on") == "null"
    expect report(eve, "E", "now", [2]).status() == 409
  })
}

test "a list that's over the limit is accepted, and doesn't stop its exchanger being removed" {
  with_refinery(next_in_march, eve => {
    added = post_exchanger(eve, "F", five_tubes(plugged: [5, 4]))
    expect added.json_at("bundle.plugged_at_installation") == json.encode(in_first_row([4, 5]))
    expect added.int_at("plugged_tubes") == 2 and added.text_at("replace_by") == "2016-03-01"
    expect eve.delete("/exchangers/F").status() == 204
  })
}

test "a tube that was plugged at installation is no part of a sample, or of how large it has to be" {
  with_refinery(next_in_march, eve => {
    add_row_of(eve, "G", 21, max_plugged: 1)
    expect report(eve, "G", "y2025", [1.8]).status() == 201
    expect eve.get("/exchangers/G").json_at("last_inspected_on") == "null"

    for (column, last_inspected_on) in [(21, `"2025-03-01"`), (1, "null")] {
      bundle = BundleBody { rows: [21], plugged_at_installation: in_first_row([column]) }
      expect put_bundle(eve, "G", bundle).json_at("last_inspected_on") == last_inspected_on
    }
  })
}

test "whatever fails, a tube that's listed and reported at once counts once" {
  set_time_limit(5m)
  with_plugged_e(eve => {
    replies = simulate(() => tasks.map_index(2, i => {
      if i == 0 {
        put_bundle(eve, "E", five_tubes(plugged: [1, 5]))
      } else {
        report(eve, "E", "y2025", [], [1])
      }
    }))

    shown = eve.get("/exchangers/E")
    is_listed = shown.int_at("bundle.plugged_at_installation.size") == 2
    is_reported = eve.get("/exchangers/E/reports").int_at("items.size") == 2
    if replies[0].end is :status(200) { expect is_listed }
    if replies[1].end is :status(201) { expect is_reported }
    expect shown.int_at("plugged_tubes") == 1 + Int(is_listed or is_reported)
    expect shown.text_at("replace_by")
      == if is_listed { "2016-03-01" } else if is_reported { "2025-03-01" } else { "2028-02-29" }
  })
}
