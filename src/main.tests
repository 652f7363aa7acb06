// These tests run the real server on a simulated network, disk and clock, from 2027-03-01.
import json
import server/scenarios { Reply, TestClient, anonymous, as_user, kill, start }

with scenarios

fn with_server(scene: fn()) { scenarios.run(main, scene) }

fn sign_up(name: Str) -> TestClient {
  as_user(name).with_login(anonymous().post("/join", "name={name}&password={name}+password", :form))
}

fn add_shutdown(client: TestClient, name: Str, starts_on: Str, ends_on: Str) -> Reply {
  body = json.object().put("name", name).put("starts_on", starts_on).put("ends_on", ends_on)
  client.post("/shutdowns", body.finish())
}

// ## The calendar

test "a shutdown needs its own name and days, even after a crash" {
  with_server(() => {
    eve = sign_up("eve")
    added = add_shutdown(eve, "spring", "2028-03-01", "2028-03-20")
    expect added.body == `{"name":"spring","starts_on":"2028-03-01","ends_on":"2028-03-20"}`

    kill()
    start([])
    expect add_shutdown(eve, "spring", "2029-03-01", "2029-03-20").text_at("error") == "taken"
    expect add_shutdown(eve, "other", "2028-03-20", "2028-03-25").status() == 409
    expect add_shutdown(eve, "other", "2028-02-01", "2028-04-01").status() == 409
    expect add_shutdown(eve, "other", "2028-03-25", "2028-03-21").status() == 400
    expect add_shutdown(eve, "other", "2028-02-30", "2028-03-21").status() == 400
    expect add_shutdown(eve, "other", "2028-03-21", "2028-03-21").status() == 201
  })
}
