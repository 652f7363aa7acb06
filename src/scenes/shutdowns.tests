// Keeping the calendar. flags.tests has what a postponement flags.
import server/scenarios { kill, start }
import ./refinery { with_server }
import ./requests { add_shutdown, hire }

with scenarios

test "an inspector can't add a shutdown" {
  with_server(() => {
    ian = hire("ian", "inspector")
    expect add_shutdown(ian, "spring", "2028-03-01", "2028-03-20").status() == 403
  })
}

test "a shutdown needs its own name and days, even after a crash" {
  with_server(() => {
    eve = hire("eve", "engineer")
    added = add_shutdown(eve, "spring", "2028-03-01", "2028-03-20")
    expect added.body == `{"name":"spring","starts_on":"2028-03-01","ends_on":"2028-03-20"}`

    kill()
    start([])
    expect add_shutdown(eve, "spring", "2029-03-01", "2029-03-20").text_at("error") == "taken"
    expect add_shutdown(eve, "other", "2028-03-20", "2028-03-25").status() == 409
    expect add_shutdown(eve, "other", "2028-02-01", "2028-04-01").status() == 409
    expect add_shutdown(eve, "other", "2028-03-25", "2028-03-21").status() == 400
    expect add_shutdown(eve, "other", "2028-02-30", "2028-03-21").status() == 400
    expect add_shutdown(eve, "other", "2028-03-21", "2028-03-21").status() == 201
    expect eve.get("/shutdowns").text_at("shutdowns.1.name") == "other"
  })
}
