// Writes refuse what they would otherwise ignore, such as a preview that's asked for wrongly.
import json
import server/scenarios { TestClient, anonymous }
import ./refinery { mid_shutdown, with_refinery, with_worn_e }
import ./requests {
  BundleBody, ExchangerBody, LimitsBody, OrderBody, add_exchanger, add_row_of, arriving, hire,
  set_order,
}

with scenarios

const new_dates = `{"starts_on":"2033-06-01","ends_on":"2033-06-20"}`

fn all_that_is_saved(client: TestClient) -> List<Text> {
  ["/shutdowns", "/exchangers", "/exchangers/E/reports", "/flags"].map(
    path => client.get(path).body
  )
}

test "a preview that's asked for wrongly is refused, and saves nothing" {
  with_refinery(mid_shutdown, eve => {
    add_row_of(eve, "E", 4, max_plugged: 1)
    ian = hire("ian", "inspector")
    before = all_that_is_saved(eve)
    mistakes: List<(Str, Str, Text)> = [
      ("PUT", "/shutdowns/y2033?preveiw=true", new_dates),
      ("PUT", "/shutdowns/y2033?Preview=true", new_dates),
      ("PUT", "/exchangers/E/order?preview=true", json.encode(OrderBody {})),
      ("DELETE", "/shutdowns/y2030", `{"preview": true}`),
    ]
    for (method, path, body) in mistakes {
      expect eve.call(method, path, body).status() == 400
      expect ian.call(method, path, body).status() == 403
    }

    expect eve.put("/shutdowns/y2033?preview=true", new_dates).status() == 200
    expect all_that_is_saved(eve) == before
    for path in ["/orders", "/shutdowns", "/exchangers/E"] {
      expect eve.get("{path}?x=1").status() == 200
    }
  })
}

test "a stray parameter is refused first, then an impossible name, and then a bad preview" {
  with_refinery(mid_shutdown, eve => {
    for (method, body) in [("PUT", new_dates), ("DELETE", "")] {
      for (target, field) in [
        ("a.b?preview=maybe&x=1", "x"),
        ("a.b?preview=maybe", "name"),
        ("y2033?preview=maybe", "preview"),
      ] {
        expect eve.call(method, "/shutdowns/{target}", body).text_at("field") == field
      }
    }
  })
}

// Returns a path and a body that the route accepts. A new route has to be added here.
fn good_request(route: Str, report_id: Str, flag_id: Str) -> (Text, Text) {
  match route {
    "POST /shutdowns" =>
      ("/shutdowns", `{"name":"extra","starts_on":"2052-02-20","ends_on":"2052-02-20"}`)
    "PUT /shutdowns/:name" => ("/shutdowns/y2033", new_dates)
    "DELETE /shutdowns/:name" => ("/shutdowns/y2030", "")
    "POST /exchangers" => ("/exchangers", json.encode(ExchangerBody { tag: "G" }))
    "DELETE /exchangers/:tag" => ("/exchangers/F", "")
    "PUT /exchangers/:tag/limits" =>
      ("/exchangers/E/limits", json.encode(LimitsBody { lead_time_days: 100 }))
    "PUT /exchangers/:tag/bundle" => ("/exchangers/E/bundle", json.encode(BundleBody { rows: [5] }))
    "PUT /exchangers/:tag/order" => ("/exchangers/E/order", json.encode(OrderBody {}))
    "DELETE /exchangers/:tag/order" => ("/exchangers/E/order", "")
    "DELETE /exchangers/:tag/flags/:id" => ("/exchangers/E/flags/{flag_id}", "")
    "POST /exchangers/:tag/reports" =>
      ("/exchangers/E/reports", `{"shutdown":"y2025","plugged":[{"row":1,"column":1}]}`)
    "POST /exchangers/:tag/reports/:id/withdrawal" =>
      ("/exchangers/E/reports/{report_id}/withdrawal", `{"reason":"typo"}`)
    else => panic("there's no request for this route")
  }
}

// Each is a query, and the parameter in it that no route takes.
const stray_queries: List<(Str, Str)> = [
  ("dry_run=true", "dry_run"),
  ("PREVIEW=true", "PREVIEW"),
  ("previews", "previews"),
  ("preview%5B%5D=true", "preview[]"),
  ("?preview=true", "?preview"),
  ("&limit=", "limit"),
  ("x=1&preview=true", "x"),
]

test "no write to a shutdown or an exchanger ignores a parameter or a body" {
  with_worn_e(eve => {
    ian = hire("ian", "inspector")
    add_exchanger(eve, "F")
    _ = set_order(eve, "E", arriving("2030-03-02"))
    report_id = eve.get("/exchangers/E/reports").text_at("items.0.id")
    flag_id = eve.get("/flags").text_at("items.0.id")
    writes = scenarios.served_routes().filter(((method, pattern)) => {
      method != "GET" and (pattern.starts_with("/shutdowns") or pattern.starts_with("/exchangers"))
    })

    expect not writes.is_empty()
    for (method, pattern) in writes {
      (path, body) = good_request("{method} {pattern}", report_id, flag_id)
      var mistakes = stray_queries.map(((query, name)) => ("{path}?{query}", body, "{name}: "))
      if pattern == "/shutdowns/:name" {
        mistakes.push(("{path}?preview=false&x=1", body, "x: "))
      } else {
        mistakes.push(("{path}?preview=true", body, "preview: "))
      }

      if method == "DELETE" {
        for stray in [`{"preview":true}`, "\{}", " "] { mistakes.push((path, stray, "body")) }
      }

      before = all_that_is_saved(eve)
      for (target, sent, named) in mistakes {
        refused = eve.call(method, target, sent)
        expect refused.status() == 400 and refused.text_at("message").contains(named)
        expect anonymous().call(method, target, sent).status() == 401
        expect ian.call(method, target, sent).status()
          == if pattern == "/exchangers/:tag/reports" { 400 } else { 403 }
      }

      expect all_that_is_saved(eve) == before
      expect eve.call(method, path, body).status() < 300
      expect all_that_is_saved(eve) != before
    }
  })
}
