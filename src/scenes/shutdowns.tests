// Keeping the calendar. flags.tests has what a postponement flags.
import server/scenarios { kill, start }
import ./refinery { mid_shutdown, with_refinery, with_server }
import ./requests { add_exchanger, add_shutdown, hire, report, reschedule, withdraw }

with scenarios

test "an inspector can't add a shutdown" {
  with_server(() => {
    ian = hire("ian", "inspector")
    expect add_shutdown(ian, "spring", "2028-03-01", "2028-03-20").status() == 403
  })
}

test "a shutdown needs its own name and days, even after a crash" {
  with_server(() => {
    eve = hire("eve", "engineer")
    added = add_shutdown(eve, "spring", "2028-03-01", "2028-03-20")
    expect added.body == `{"name":"spring","starts_on":"2028-03-01","ends_on":"2028-03-20"}`

    kill()
    start([])
    expect add_shutdown(eve, "spring", "2029-03-01", "2029-03-20").text_at("error") == "taken"
    expect add_shutdown(eve, "other", "2028-03-20", "2028-03-25").status() == 409
    expect add_shutdown(eve, "other", "2028-02-01", "2028-04-01").status() == 409
    expect add_shutdown(eve, "other", "2028-03-25", "2028-03-21").status() == 400
    expect add_shutdown(eve, "other", "2028-02-30", "2028-03-21").status() == 400
    expect add_shutdown(eve, "other", "2028-03-21", "2028-03-21").status() == 201
    expect eve.get("/shutdowns").text_at("shutdowns.1.name") == "other"
  })
}

test "a shutdown can move or go once its reports are withdrawn, and they stay on record" {
  with_refinery(mid_shutdown, eve => {
    add_exchanger(eve, "E")
    id = report(eve, "E", "y2025", [1.5]).text_at("id")
    expect reschedule(eve, "y2025", "2025-03-02", "2025-03-20").status() == 409
    expect eve.delete("/shutdowns/y2025").status() == 409

    expect withdraw(eve, "E", id).status() == 200
    expect reschedule(eve, "y2025", "2025-03-02", "2025-03-20").status() == 200
    expect eve.delete("/shutdowns/y2025").status() == 200

    listed = eve.get("/exchangers/E/reports")
    expect listed.text_at("items.0.shutdown") == "y2025"
    expect listed.text_at("items.0.dated") == "2025-03-01"
    refused = eve.delete("/exchangers/E")
    expect refused.status() == 409 and refused.text_at("error") == "has_reports"
  })
}
