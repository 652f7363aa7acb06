// These two tests find the routes by themselves, including any that are added later. The server's
// other tests are in scenes/, by topic.
import server/access_test { Customer }
import server/request_search
import server/scenarios
import ./scenes/refinery { from_2020, usual_walls, with_server }
import ./scenes/requests {
  add_exchanger, add_shutdown, hire, log_in, received_on, report, reschedule, set_order,
}

with scenarios

// They ask for several customers, and here those are crews at the same refinery.
fn set_up_crew(name: Str) -> Customer {
  (engineer, inspector) =
    (hire("{name}-engineer", "engineer"), hire("{name}-inspector", "inspector"))
  year = 2021 + engineer.get("/shutdowns").int_at("shutdowns.size")
  add_exchanger(engineer, name, from_2020)
  _ = add_shutdown(engineer, "{name}-past", "{year}-03-01", "{year}-03-20")
  _ = add_shutdown(engineer, "{name}-next", "{year + 8}-03-01", "{year + 8}-03-20")
  _ = report(inspector, name, "{name}-past", usual_walls, [4])
  _ = reschedule(engineer, "{name}-next", "{year + 20}-03-01", "{year + 20}-03-20")
  _ = set_order(engineer, name, received_on("2027-01-06"))
  Customer {
    people: [engineer, inspector],
    staff: [log_in("ada")],
    staff_only: ["/accounts/*"],
    refused: [
      (inspector, "POST PUT DELETE /* except /exchangers/:tag/reports /login /logout /password"),
    ],
  }
}

test "a stranger can do nothing, and an inspector can only read and report" {
  set_time_limit(5m)
  access_test.run(with_server, set_up_crew, [:shared("/*")])
}

test "no sequence of requests breaks a rule, panics or gets a 500" (seed: request_search.Seed) {
  set_time_limit(120s)
  request_search.run(with_server, seed, set_up_crew)
}
