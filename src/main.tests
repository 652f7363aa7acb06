// These tests run the real server on a simulated network, disk and clock, from 2027-03-01.
import json
import server/scenarios { Reply, TestClient, anonymous, as_user, kill, start }

with scenarios

fn with_server(scene: fn()) {
  scenarios.run(main, settings: ["ADMIN_NAME=ada", "ADMIN_PASSWORD=ada password"], scene)
}

fn try_login(name: Str, password: Str) -> Reply {
  anonymous().post("/login", json.object().put("name", name).put("password", password).finish())
}

fn log_in(name: Str) -> TestClient { as_user(name).with_login(try_login(name, "{name} password")) }

fn hire(name: Str, role: Str) -> TestClient {
  body = json.object().put("name", name).put("password", "{name} password").put("role", role)
  expect log_in("ada").post("/accounts", body.finish()).status() == 201
  log_in(name)
}

fn add_shutdown(client: TestClient, name: Str, starts_on: Str, ends_on: Str) -> Reply {
  body = json.object().put("name", name).put("starts_on", starts_on).put("ends_on", ends_on)
  client.post("/shutdowns", body.finish())
}

// ## Accounts

test "only an admin gives out accounts, and removing one ends its sessions" {
  with_server(() => {
    eve = hire("eve", "engineer")
    new_admin = `{"name":"mal","password":"mal password","role":"admin"}`
    expect anonymous().post("/accounts", new_admin).status() == 401
    expect eve.post("/accounts", new_admin).status() == 403

    ada = log_in("ada")
    expect ada.delete("/accounts/ada").status() == 403
    expect ada.delete("/accounts/eve").status() == 204
    expect add_shutdown(eve, "spring", "2028-03-01", "2028-03-20").status() == 401
  })
}

test "people can change the password that they were given" {
  with_server(() => {
    change = `{"old_password":"ian password","password":"only ian knows"}`
    expect hire("ian", "inspector").post("/password", change).status() == 200
    expect try_login("ian", "ian password").status() == 401
    expect try_login("ian", "only ian knows").status() == 200
  })
}

// ## The calendar

test "an inspector can't add a shutdown" {
  with_server(() => {
    ian = hire("ian", "inspector")
    expect add_shutdown(ian, "spring", "2028-03-01", "2028-03-20").status() == 403
  })
}

test "a shutdown needs its own name and days, even after a crash" {
  with_server(() => {
    eve = hire("eve", "engineer")
    added = add_shutdown(eve, "spring", "2028-03-01", "2028-03-20")
    expect added.body == `{"name":"spring","starts_on":"2028-03-01","ends_on":"2028-03-20"}`

    kill()
    start([])
    expect add_shutdown(eve, "spring", "2029-03-01", "2029-03-20").text_at("error") == "taken"
    expect add_shutdown(eve, "other", "2028-03-20", "2028-03-25").status() == 409
    expect add_shutdown(eve, "other", "2028-02-01", "2028-04-01").status() == 409
    expect add_shutdown(eve, "other", "2028-03-25", "2028-03-21").status() == 400
    expect add_shutdown(eve, "other", "2028-02-30", "2028-03-21").status() == 400
    expect add_shutdown(eve, "other", "2028-03-21", "2028-03-21").status() == 201
  })
}

// ## Exchangers

// One row of four tubes.
const bundle = `{"installed_on":"2020-03-01","nominal_wall_mm":2,"rows":[4]}`

const limits = `{"minimum_wall_mm":1,"max_plugged_tubes":1,"inspection_fraction":0.5,`
  + `"max_interval_days":3650,"lead_time_days":200}`

fn exchanger_json(tag: Str) -> Text {
  "\{\"tag\":\"{tag}\",\"bundle\":{bundle},\"limits\":{limits}}"
}

fn add_exchanger(client: TestClient, tag: Str) {
  expect client.post("/exchangers", exchanger_json(tag)).status() == 201
}

test "an engineer adds exchangers and sets their limits, and an inspector only reads them" {
  with_server(() => {
    (eve, ian) = (hire("eve", "engineer"), hire("ian", "inspector"))
    for tag in ["E-1", "E-2"] { add_exchanger(eve, tag) }
    expect eve.post("/exchangers", exchanger_json("E-1")).status() == 409
    expect ian.post("/exchangers", exchanger_json("E-3")).status() == 403
    expect ian.get("/exchangers/E-1").text_at("inspect_by") == "2030-02-27"
    expect ian.get("/exchangers/E-3").status() == 404

    sooner = limits.replace("3650", "365")
    expect ian.put("/exchangers/E-1/limits", sooner).status() == 403
    expect eve.put("/exchangers/E-1/limits", sooner).text_at("inspect_by") == "2021-03-01"

    cursor = ian.get("/exchangers?limit=1").text_at("next")
    rest = ian.get("/exchangers?from={cursor}")
    expect rest.text_at("items.0.tag") == "E-2" and rest.json_at("next") == "null"
  })
}

test "an exchanger that makes no sense is refused" {
  with_server(() => {
    eve = hire("eve", "engineer")
    mistakes = [
      ("2020-03-01", "2027-03-02"),
      ("[4]", "[]"),
      ("[4]", "[4,0]"),
      (`"minimum_wall_mm":1`, `"minimum_wall_mm":2`),
      (`"minimum_wall_mm":1`, `"minimum_wall_mm":1.0005`),
      (`"max_plugged_tubes":1`, `"max_plugged_tubes":4`),
      ("0.5", "0"),
      ("0.5", "1.01"),
    ]
    for (good, bad) in mistakes {
      expect eve.post("/exchangers", exchanger_json("E-1").replace(good, bad)).status() == 400
    }
  })
}
