// The shutdown for each job, and the day to order each bundle.
import server/scenarios { TestClient, day, kill, start, wait }
import ./refinery {
  every_third_year, from_2020, in_march, makes_y2027, misses_y2027, shut_down_now, usual_walls,
  with_provisional_e, with_refinery, with_unread_e1, with_worn_e,
}
import ./replies { plan_for_e, work_in }
import ./requests {
  LimitsBody, add_exchanger, add_row_of, add_shutdown, arriving, log_in, put_limits, received_on,
  report, reschedule, set_order,
}

with scenarios

// ## Jobs and work lists

test "an exchanger shows the shutdown for each job, and when to order its next bundle" {
  with_unread_e1((_, ian) => {
    _ = report(ian, "E-1", "y2025", usual_walls)
    shown = ian.get("/exchangers/E-1")
    expect shown.int_at("jobs.size") == 3
    expect shown.json_at("jobs.0")
      == `{"work":"inspect","due_by":"2028-05-18","timing":"on_time","shutdown":"y2028"}`
    expect shown.text_at("jobs.1.shutdown") == "y2028"
    expect shown.json_at("jobs.1.tubes")
      == `[{"tube":{"row":1,"column":1},"worn_out_on":"2031-02-12","is_estimate":false}]`
    expect shown.text_at("jobs.2.shutdown") == "y2031"
    expect shown.text_at("jobs.2.order_by") == "2030-08-13"
  })
}

test "each shutdown lists its work, and work that's skipped moves to the next as late" {
  with_unread_e1((eve, ian) => {
    add_exchanger(eve, "E-2", from_2020)
    _ = report(ian, "E-1", "y2025", usual_walls)
    expect work_in(ian, "y2028") == "E-1 inspect on_time, E-1 plug on_time, E-2 inspect on_time"
    expect work_in(ian, "y2031") == "E-1 replace on_time"
    expect work_in(ian, "y2034") == ""
    expect ian.get("/shutdowns/y2025/work").status() == 409
    expect ian.get("/shutdowns/y2099/work").status() == 404

    kill()
    wait(452 * day)
    start([])
    expect work_in(log_in("ian"), "y2031")
      == "E-1 inspect late, E-1 plug late, E-1 replace on_time, E-2 inspect late"
  })
}

// ## Order deadlines

test "bundles to order are listed with the most urgent first" {
  with_unread_e1((eve, ian) => {
    for tag in ["E-2", "E-3"] { add_exchanger(eve, tag, from_2020) }
    _ = report(ian, "E-1", "y2025", usual_walls)
    _ = report(ian, "E-2", "y2025", [1.2])
    orders = ian.get("/orders")
    expect orders.int_at("orders.size") == 2
    expect orders.json_at("orders.0")
      == `{"exchanger":"E-2","order_by":"2025-02-03","days_left":-704,`
        + `"replace_by":"2027-01-04","shutdown":"y2028","timing":"late","missed_shutdown":null}`
    expect orders.text_at("orders.1.order_by") == "2030-08-13"
  })
}

// Returns the replacement's job, once it has checked that the work list and /orders agree.
fn replacement_in_y2031(client: TestClient) -> Text {
  shown = client.get("/exchangers/E-1")
  expect client.get("/shutdowns/y2031/work").contains(shown.json_at("jobs.1"))
  expect client.get("/orders").text_at("orders.0.order_by") == shown.text_at("jobs.1.order_by")
  ["due_by", "timing", "shutdown", "order_by"]
    .map(field => shown.text_at("jobs.1.{field}"))
    .join(" ")
}

test "a bundle that's good for centuries isn't ordered for the last shutdown in the calendar" {
  with_refinery(every_third_year, eve => {
    add_row_of(eve, "E-1", 1)
    _ = report(eve, "E-1", "y2025", [1.97])
    expect replacement_in_y2031(eve) == "2316-02-24 provisional y2031 2315-08-08"
  })
}

test "a provisional bundle is ordered for its shutdown unless another has to come first" {
  (interval, order_by) = each((1_096, "2030-08-13"), (1_095, "2033-08-13"))
  with_refinery(every_third_year, eve => {
    add_row_of(eve, "E-1", 1)
    _ = report(eve, "E-1", "y2025", [1.5])
    changed = LimitsBody { max_plugged_tubes: 0, max_interval_days: interval }
    expect put_limits(eve, "E-1", changed).status() == 200
    expect replacement_in_y2031(eve) == "2034-03-01 provisional y2031 {order_by}"
  })
}

test "a missed order deadline stays overdue once the shutdown that it missed is over" {
  with_refinery(in_march([2019, 2025, 2030, 2033]), eve => {
    expect add_shutdown(eve, "winter", "2026-12-20", "2027-01-08").status() == 201
    add_row_of(eve, "E", 4, max_plugged: 1)
    expect report(eve, "E", "y2025", [1.25, 1.3, 1.34, 1.8]).status() == 201
    overdue = `[{"exchanger":"E","order_by":"2026-06-03","days_left":-219,`
      + `"replace_by":"2029-01-07","shutdown":"y2030","timing":"late",`
    expect eve.get("/orders").json_at("orders") == overdue + `"missed_shutdown":"winter"}]`

    expect reschedule(eve, "winter", "2026-12-20", "2027-01-07").status() == 200
    expect eve.get("/orders").json_at("orders") == overdue + `"missed_shutdown":null}]`
    expect plan_for_e(eve) == "plug [1] late y2030, replace late y2030, order by 2026-06-03"
  })
}

test "a bundle that's good for centuries isn't overdue for a last shutdown that's over" {
  with_refinery(in_march([2025]), eve => {
    add_row_of(eve, "E", 1)
    expect report(eve, "E", "y2025", [1.97]).status() == 201
    orders = eve.get("/orders")
    expect orders.text_at("orders.0.replace_by") == "2316-02-24"
    expect orders.text_at("orders.0.order_by") == "2315-08-08"
  })
}

// ## When the bundle can be there

test "a bundle that isn't ordered takes its lead time from today" {
  with_worn_e(eve => {
    expect plan_for_e(eve) == misses_y2027
    expect work_in(eve, "y2027") == "E inspect late, E plug on_time"
    expect eve.get("/orders").json_at("orders")
      == `[{"exchanger":"E","order_by":"2026-08-13","days_left":-148,"replace_by":"2029-01-07",`
        + `"shutdown":"y2030","timing":"late","missed_shutdown":"y2027"}]`

    expect put_limits(eve, "E", LimitsBody { lead_time_days: 52 }).status() == 200
    expect plan_for_e(eve) == "replace on_time y2027, order by 2027-01-08"
    expect put_limits(eve, "E", LimitsBody { lead_time_days: 53 }).status() == 200
    expect plan_for_e(eve)
      == "plug [1] on_time y2027, replace late y2030, missed y2027, order by 2027-01-07"
    expect eve.get("/flags").int_at("items.size") == 0
  })
}

test "a bundle that's ordered is planned by its arrival, and isn't listed to order" {
  with_worn_e(eve => {
    for (arrives_on, plan) in [("2027-03-01", makes_y2027), ("2027-03-02", misses_y2027)] {
      _ = set_order(eve, "E", arriving(arrives_on))
      expect plan_for_e(eve) == plan
      expect eve.get("/orders").json_at("orders") == "[]"
    }
  })
}

test "a shutdown that's under way only takes a bundle once it's received" {
  with_worn_e(eve => {
    shut_down_now(eve)
    expect set_order(eve, "E", arriving("2027-01-06")).text_at("bundle_ready_on") == "2027-01-09"
    expect plan_for_e(eve)
      == "plug [1] on_time now, replace late y2030, missed now, order by 2026-06-18"
    expect set_order(eve, "E", received_on("2027-01-06")).text_at("bundle_ready_on") == "2027-01-06"
    expect plan_for_e(eve) == "replace on_time now, order by 2026-06-18"
  })
}

test "a provisional replacement that misses its shutdown is only late if it misses its deadline" {
  (arrives_on, plan) = each(
    ("2034-03-01", "replace provisional"),
    ("2034-03-02", "plug [1] provisional y2033, replace late"),
  )
  with_provisional_e(eve => {
    expect plan_for_e(eve) == "replace provisional y2033, order by 2032-08-13"
    expect set_order(eve, "E", arriving(arrives_on)).text_at("replace_by") == "2034-03-01"
    expect plan_for_e(eve) == "{plan} -, missed y2033, order by 2032-08-13"
  })
}
