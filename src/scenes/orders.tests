// Recording orders. planning.tests has how they place a replacement.
import server/scenarios
import ./refinery { shut_down_now, with_worn_e }
import ./requests {
  LimitsBody, OrderBody, add_exchanger, arriving, hire, install_on, post_exchanger, put_limits,
  put_order, received_on, set_order,
}

with scenarios

// ## Orders

test "an order says when the bundle is ready, until it's overwritten or canceled" {
  with_worn_e(eve => {
    before = eve.get("/exchangers/E")
    expect before.json_at("order") == "null" and before.text_at("bundle_ready_on") == "2027-07-27"
    expect eve.delete("/exchangers/E/order").status() == 404

    ordered = set_order(eve, "E", arriving("2027-03-01"))
    expect ordered.text_at("bundle_ready_on") == "2027-03-01"
    expect ordered.json_at("order")
      == `{"reference":"PO-1","ordered_on":"2026-08-01","arrives_on":"2027-03-01","received":false}`
    expect eve.get("/exchangers").json_at("items.0") == ordered.body
    expect put_limits(eve, "E", LimitsBody {}).body == ordered.body

    expect set_order(eve, "E", arriving("2027-01-08")).text_at("bundle_ready_on") == "2027-01-09"
    expect set_order(eve, "E", received_on("2027-01-08")).text_at("bundle_ready_on") == "2027-01-08"

    canceled = eve.delete("/exchangers/E/order")
    expect canceled.status() == 200 and canceled.json_at("order") == "null"
    expect canceled.text_at("bundle_ready_on") == "2027-07-27"
  })
}

test "an order is refused if it makes no sense, or isn't an engineer's" {
  with_worn_e(eve => {
    longest = "é".repeat(50)
    same_day = OrderBody { reference: longest, ordered_on: "2027-01-08", arrives_on: "2027-01-08" }
    saved = set_order(eve, "E", same_day)
    ian = hire("ian", "inspector")
    expect put_order(ian, "E", arriving("2027-03-01")).status() == 403
    expect ian.delete("/exchangers/E/order").status() == 403
    expect put_order(eve, "F", arriving("2027-03-01")).status() == 404
    expect eve.delete("/exchangers/F/order").status() == 404

    mistakes = [
      OrderBody { ordered_on: "2027-01-09" },
      OrderBody { ordered_on: "0226-08-01" },
      OrderBody { ordered_on: "2026-08-01", arrives_on: "2026-07-31" },
      received_on("2027-01-09"),
      OrderBody { reference: "" },
      OrderBody { reference: " \t" },
      OrderBody { reference: longest + "x" },
    ]
    for body in mistakes { expect put_order(eve, "E", body).status() == 400 }
    expect ian.get("/exchangers/E").body == saved.body
  })
}

test "a bundle uses an order up for good, if it goes in later and not before it was ordered" {
  installed_on = each("2026-08-01", "2027-01-08")
  with_worn_e(eve => {
    order = set_order(eve, "E", received_on("2027-01-06")).json_at("order")
    for date in ["2016-03-02", "2026-07-31"] {
      expect install_on(eve, date).json_at("order") == order
    }

    expect install_on(eve, "2027-01-09").status() == 400
    expect eve.get("/exchangers/E").json_at("order") == order
    expect install_on(eve, installed_on).json_at("order") == "null"
    expect install_on(eve, "2016-03-01").json_at("order") == "null"
    expect eve.get("/deliveries").json_at("deliveries") == "[]"
  })
}

test "a bundle whose date gets no later leaves an order alone" {
  with_worn_e(eve => {
    expect install_on(eve, "2027-01-08").status() == 200
    order = set_order(eve, "E", arriving("2027-03-01")).json_at("order")
    for date in ["2027-01-08", "2027-01-07"] {
      expect install_on(eve, date).json_at("order") == order
    }
  })
}

test "a removed exchanger's order goes with it" {
  with_worn_e(eve => {
    add_exchanger(eve, "F")
    _ = set_order(eve, "F", arriving("2027-03-01"))
    expect eve.delete("/exchangers/F").status() == 204
    expect post_exchanger(eve, "F").json_at("order") == "null"
    expect eve.get("/deliveries").json_at("deliveries") == "[]"
  })
}

// ## Deliveries

test "every order is a delivery, by its arrival and then its tag" {
  with_worn_e(eve => {
    for (tag, arrives_on) in [("G", "2027-03-01"), ("F", "2027-03-01"), ("D", "2027-03-03")] {
      add_exchanger(eve, tag)
      _ = set_order(eve, tag, arriving(arrives_on))
    }

    _ = set_order(eve, "E", arriving("2027-03-02"))
    listed = hire("ian", "inspector").get("/deliveries")
    tags = List.filled_by(
      listed.int_at("deliveries.size"),
      i => listed.text_at("deliveries.{i}.exchanger"),
    )
    expect tags == ["F", "G", "E", "D"]
    expect listed.json_at("deliveries.0")
      == `{"exchanger":"F","reference":"PO-1","ordered_on":"2026-08-01","arrives_on":"2027-03-01",`
        + `"received":false,"is_overdue":false,"replace_by":null,"shutdown":null,"timing":null,`
        + `"missed_shutdown":null}`
    expect listed.json_at("deliveries.2").ends_with(
      `"replace_by":"2029-01-07","shutdown":"y2030","timing":"late","missed_shutdown":"y2027"}`
    )
  })
}

test "a delivery is overdue from the day after it's due, until it's received" {
  with_worn_e(eve => {
    shut_down_now(eve)
    for (order, is_overdue, shutdown) in [
      (arriving("2027-01-08"), "false", "y2030"),
      (arriving("2027-01-07"), "true", "y2030"),
      (arriving("2027-01-06"), "true", "y2030"),
      (received_on("2027-01-06"), "false", "now"),
    ] {
      _ = set_order(eve, "E", order)
      listed = eve.get("/deliveries")
      expect listed.json_at("deliveries.0.is_overdue") == is_overdue
      expect listed.text_at("deliveries.0.shutdown") == shutdown
    }
  })
}
