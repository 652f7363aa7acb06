// The requests that scenes make. `hire`, `add_exchanger`, `add_row_of` and `set_order` expect to
// succeed, and the others leave the reply for their caller to check.
import json { Json }
import server/scenarios { Reply, TestClient, anonymous, as_user }

// ## Bodies
// These aren't the server's own types, so that they can hold values that it refuses, and so
// that the tests fail if it renames a field. A field that's none is left out.

pub data TubeBody is Json { row: Int, column: Int }
pub data ReadingBody is Json { row: Int, column: Int, wall_mm: F64 }

pub data BundleBody is Json {
  installed_on: Text = "2016-03-01",
  nominal_wall_mm: F64 = 2,
  rows: List<Int> = [4],
  plugged_at_installation: List<TubeBody>? = none,
}

pub data LimitsBody is Json {
  minimum_wall_mm: F64 = 1,
  max_plugged_tubes: Int = 1,
  inspection_fraction: F64 = 0.5,
  max_interval_days: Int = 3_650,
  lead_time_days: Int = 200,
}

pub data ExchangerBody is Json {
  tag: Text,
  bundle: BundleBody = BundleBody {},
  limits: LimitsBody = LimitsBody {},
}

pub data ReportBody is Json {
  shutdown: Text,
  readings: List<ReadingBody>? = none,
  plugged: List<TubeBody>? = none,
}

pub data OrderBody is Json {
  reference: Text = "PO-1",
  ordered_on: Text = "2026-08-01",
  arrives_on: Text = "2027-03-01",
  received: Bool? = none,
}

pub fn in_first_row(columns: [Int]) -> List<TubeBody> {
  columns.map(column => TubeBody { row: 1, column })
}

pub fn five_tubes(plugged: [Int]) -> BundleBody {
  BundleBody { rows: [5], plugged_at_installation: in_first_row(plugged) }
}

pub fn arriving(arrives_on: Str) -> OrderBody { OrderBody { arrives_on } }
pub fn received_on(arrives_on: Str) -> OrderBody { OrderBody { arrives_on, received: true } }

// ## Accounts

pub fn try_login(name: Str, password: Str) -> Reply {
  anonymous().post("/login", json.object().put("name", name).put("password", password).finish())
}

pub fn log_in(name: Str) -> TestClient {
  as_user(name).with_login(try_login(name, "{name} password"))
}

pub fn hire(name: Str, role: Str) -> TestClient {
  body = json.object().put("name", name).put("password", "{name} password").put("role", role)
  expect log_in("ada").post("/accounts", body.finish()).status() == 201
  log_in(name)
}

// ## Shutdowns

pub fn add_shutdown(client: TestClient, name: Str, starts_on: Str, ends_on: Str) -> Reply {
  body = json.object().put("name", name).put("starts_on", starts_on).put("ends_on", ends_on)
  client.post("/shutdowns", body.finish())
}

pub fn reschedule(client: TestClient, shutdown: Str, starts_on: Str, ends_on: Str) -> Reply {
  client.put(
    "/shutdowns/{shutdown}",
    json.object().put("starts_on", starts_on).put("ends_on", ends_on).finish(),
  )
}

// ## Exchangers

pub fn post_exchanger(
  client: TestClient,
  tag: Str,
  bundle: BundleBody = BundleBody {},
  limits: LimitsBody = LimitsBody {},
) -> Reply {
  client.post("/exchangers", json.encode(ExchangerBody { tag, bundle, limits }))
}

pub fn add_exchanger(
  client: TestClient,
  tag: Str,
  bundle: BundleBody = BundleBody {},
  limits: LimitsBody = LimitsBody {},
) {
  expect post_exchanger(client, tag, bundle, limits).status() == 201
}

// Adds an exchanger from 2016 that has one row of tubes.
pub fn add_row_of(client: TestClient, tag: Str, tubes: Int, max_plugged: Int = 0) {
  limits = LimitsBody { max_plugged_tubes: max_plugged }
  add_exchanger(client, tag, BundleBody { rows: [tubes] }, limits)
}

pub fn put_bundle(client: TestClient, tag: Str, bundle: BundleBody) -> Reply {
  client.put("/exchangers/{tag}/bundle", json.encode(bundle))
}

pub fn install_on(client: TestClient, installed_on: Str) -> Reply {
  put_bundle(client, "E", BundleBody { installed_on })
}

pub fn put_limits(client: TestClient, tag: Str, limits: LimitsBody) -> Reply {
  client.put("/exchangers/{tag}/limits", json.encode(limits))
}

pub fn put_order(client: TestClient, tag: Str, order: OrderBody) -> Reply {
  client.put("/exchangers/{tag}/order", json.encode(order))
}

pub fn set_order(client: TestClient, tag: Str, order: OrderBody) -> Reply {
  reply = put_order(client, tag, order)
  expect reply.status() == 200
  reply
}

// ## Reports

pub fn post_report(client: TestClient, tag: Str, body: ReportBody) -> Reply {
  client.post("/exchangers/{tag}/reports", json.encode(body))
}

// `walls` has the readings of the first tubes in the row.
pub fn report(
  client: TestClient,
  tag: Str,
  shutdown: Str,
  walls: [F64],
  plugged: [Int] = [],
) -> Reply {
  readings = List.filled_by(walls.size, i => (i + 1, walls[i]))
  report_columns(client, tag, shutdown, readings, plugged)
}

pub fn report_columns(
  client: TestClient,
  tag: Str,
  shutdown: Str,
  walls: [(Int, F64)],
  plugged: [Int] = [],
) -> Reply {
  readings = walls.map(((column, wall_mm)) => ReadingBody { row: 1, column, wall_mm })
  post_report(client, tag, ReportBody { shutdown, readings, plugged: in_first_row(plugged) })
}

pub fn withdraw(client: TestClient, tag: Str, id: Str, reason: Str = "typo") -> Reply {
  body = json.object().put("reason", reason)
  client.post("/exchangers/{tag}/reports/{id}/withdrawal", body.finish())
}
