// Runs the built server at its limits, with real sockets and files.
// PROGRAM is its path, and URL its address.
import exec
import json { Json }
import settings
import unix
import web

data Login is Json { name: Text, password: Text }
data Session is Json { token: Text }

const admin = Login { name: "ada", password: "a long password" }

// Starts the server, and waits until it says that it's ready.
fn start() -> exec.Child {
  program = settings.program("PROGRAM") else panic("PROGRAM isn't set")
  options = exec.Start {
    output: :pipe,
    error: :inherit,
    overrides: exec.any_environment(),
    settings: [
      exec.EnvVar { name: "ADMIN_NAME", value: "ada" },
      exec.EnvVar { name: "ADMIN_PASSWORD", value: "a long password" },
    ],
  }

  :started(server) = exec.start(program, options) else panic("the server didn't start")
  if Exec.stream(server, :output)?.next() is none { panic("the server didn't start") }
  server
}

fn post(api: web.Client, path: Url, body: Str) -> u16? {
  api.send(path, web.Request { method: "POST", body: :json(body) }).status()
}

fn check(holds: Bool, what: Str) {
  if not holds { panic("expected that {what}") }
}

fn add_shutdown(api: web.Client, year: Int) {
  body = json.object()
    .put("name", "y{year}")
    .put("starts_on", "{year}-03-01")
    .put("ends_on", "{year}-03-20")
  check(post(api, "/shutdowns", body.finish()) == 201, "a shutdown is added")
}

data Tube is Json { row: Int, column: Int }

data Bundle is Json {
  installed_on: Text,
  nominal_wall_mm: Int,
  rows: List<Int>,
  plugged_at_installation: List<Tube>,
}

// Its plugged tubes are listed from the last one back.
fn largest_bundle(plugged: Size) -> Bundle {
  Bundle {
    installed_on: "1999-01-01",
    nominal_wall_mm: 3,
    rows: List.filled(100, 100),
    plugged_at_installation: List.filled_by(plugged, i => Tube {
      row: 100 - i / 100,
      column: 100 - i % 100,
    }),
  }
}

// Its next inspection is due by 2099 at the latest.
fn add_exchanger(api: web.Client, tag: Str, plugged: Size = 0) -> u16? {
  bundle = largest_bundle(plugged)
  limits = json.object()
    .put("minimum_wall_mm", 1)
    .put("max_plugged_tubes", 9_999)
    .put("inspection_fraction", 1)
    .put("max_interval_days", 36_500)
    .put("lead_time_days", 200)
  post(
    api,
    "/exchangers",
    json.object().put("tag", tag).put("bundle", bundle).object("limits", limits).finish(),
  )
}

type Millimeters = Decimal(3)
data Reading is Json { row: Int, column: Int, wall_mm: Millimeters }
data Report is Json { shutdown: Text, readings: List<Reading> }

// Measures all 10,000 tubes, each a little thinner than the year before.
fn report_every_tube(api: web.Client, year: Int) -> u16? {
  readings = List.filled_by(10_000, i => Reading {
    row: i / 100 + 1,
    column: i % 100 + 1,
    wall_mm: Millimeters.units(2_900 - 40 * (year - 2000) - i % 37),
  })

  post(api, "/exchangers/E-0/reports", json.encode(Report { shutdown: "y{year}", readings }))
}

// The bundle misses the shutdown of that year.
fn order_bundle(api: web.Client, tag: Str, year: Int) {
  body = json.object()
    .put("reference", "P".repeat(100))
    .put("ordered_on", "2020-01-01")
    .put("arrives_on", "{year}-12-01")
  _ = api.request("/exchangers/{tag}/order", web.Request {
    method: "PUT",
    body: :json(body.finish()),
  })
}

fn main() {
  url = settings.url("URL") else panic("URL isn't set")
  var api = web.Client { site: web.site(url) }, server = start()
  token = api.post_json<Session>("/login", json.encode(admin)).token
  api.auth = web.bearer_from_secret(copy token, url)

  for year in 2000..=2020 { add_shutdown(api, year) }
  for year in 3000..3979 { add_shutdown(api, year) }
  check(add_exchanger(api, "plugged", plugged: 10_000) == 201, "a full list of plugs is taken")
  _ = api.request("/exchangers/plugged", web.Request { method: "DELETE" })
  for i in 0..5_000 {
    check(add_exchanger(api, "E-{i}") == 201, "an exchanger is added")
  }

  check(add_exchanger(api, "one-more") == 409, "there's a limit on exchangers")
  for year in 2000..2020 {
    check(report_every_tube(api, year) == 201, "a full report is taken")
  }

  check(report_every_tube(api, 2020) == 409, "there's a limit on readings")

  tubes = api.get("/exchangers/E-0/tubes").json()
  check(tubes.at("tubes").item(9_999).at("row").int() == 100, "every tube is shown")
  work = api.get("/shutdowns/y3000/work").json()
  check(
    work.at("items").item(0).at("jobs").items().count() == 3,
    "the worn bundle has all three jobs",
  )
  check(api.get("/orders").json().at("orders").items().count() == 1, "one bundle is to be ordered")

  // Every exchanger is waiting for this shutdown.
  later = `{"starts_on":"3000-06-01","ends_on":"3000-06-20"}`
  moved = api.request("/shutdowns/y3000", web.Request { method: "PUT", body: :json(later) }).json()
  check(moved.at("flagged").items().count() == 5_000, "every exchanger is flagged")

  for i in 0..5_000 { order_bundle(api, "E-{i}", 3977 - i % 900) }
  deliveries = api.get("/deliveries").json()
  check(deliveries.at("deliveries").items().count() == 5_000, "every order is listed")
  shown = api.get("/exchangers/E-0").json()
  check(
    shown.at("jobs").item(2).at("shutdown").text() == "y3978",
    "the replacement waits for its bundle",
  )
  run_to = api.get("/exchangers/E-0/run-to/y3978").json()
  check(run_to.at("plugs_needed").int() == 10_000, "no tube lasts until then")

  // This bundle has all the readings that it may, and the list doesn't count among them.
  all_plugged = web.Request { method: "PUT", body: :json(json.encode(largest_bundle(10_000))) }
  corrected = api.request("/exchangers/E-0/bundle", all_plugged).json()
  check(corrected.at("plugged_tubes").int() == 10_000, "every tube is plugged at installation")

  before = api.get("/exchangers/E-0").body
  _ = exec.stop(server, :kill, 0s)
  server = start()
  check(api.get("/exchangers/E-0").body == before, "nothing is lost in a crash")

  // On Windows, :term is a kill.
  stopped = exec.stop(server, :term, 10s)
  if stopped is not :exited(0) and Process.system() is not :windows {
    panic("the server didn't stop cleanly")
  }
}
