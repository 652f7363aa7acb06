// Where every scene starts. A scene runs the real server on a simulated network, disk and clock.
import server/scenarios { TestClient, day, move_clock }
import ../days { Day, day_of }
import ../main
import ./requests {
  BundleBody, add_exchanger, add_row_of, add_shutdown, five_tubes, hire, post_exchanger, report,
}

// The simulated clock starts on another day, so `with_server` moves it to this one.
pub const today = Day.read("2027-01-08") else panic("that isn't a date")

pub fn with_server(scene: fn()) {
  scenarios.run(main.main, settings: ["ADMIN_NAME=ada", "ADMIN_PASSWORD=ada password"], () => {
    move_clock(Int(today - day_of(Clock.now())) * day)
    scene()
  })
}

// A shutdown's name, first day and last day.
pub type Dates = (Text, Text, Text)

pub fn in_march(years: [Int]) -> List<Dates> {
  years.map(year => ("y{year}", "{year}-03-01", "{year}-03-20"))
}

const under_way: Dates = ("now", "2027-01-04", "2027-01-25")

// The calendars that several scenes share.
pub const mid_shutdown = in_march([2019, 2022, 2025, 2030, 2033]) + [under_way]
pub const every_third_year = in_march([2019, 2022, 2025, 2028, 2031])
pub const next_in_march = in_march([2025, 2027, 2030, 2033])

// Gives the scene an engineer, at a refinery that has these shutdowns and no exchangers.
pub fn with_refinery(calendar: [Dates], scene: fn(TestClient)) {
  with_server(() => {
    eve = hire("eve", "engineer")
    for (name, starts_on, ends_on) in calendar {
      expect add_shutdown(eve, name, starts_on, ends_on).status() == 201
    }

    scene(eve)
  })
}

pub const from_2020 = BundleBody { installed_on: "2020-03-01" }

// Gives the scene an engineer and an inspector. E-1 has no reports yet, and y2025 began 2,000 days
// after it was installed.
pub fn with_unread_e1(scene: fn(TestClient, TestClient)) {
  y2025: Dates = ("y2025", "2025-08-22", "2025-09-10")
  with_refinery(in_march([2028, 2031, 2034]) + [y2025], eve => {
    add_exchanger(eve, "E-1", from_2020)
    scene(eve, hire("ian", "inspector"))
  })
}

// Read in y2025, these wear out on 2031-02-12, 2033-11-08, 2047-07-18 and never.
pub const usual_walls: List<F64> = [1.5, 1.6, 1.8, 2]

// E's tubes read `walls` in y2025.
pub fn with_e_reading(walls: [F64], scene: fn(TestClient)) {
  with_refinery(next_in_march, eve => {
    add_row_of(eve, "E", 4, max_plugged: 1)
    expect report(eve, "E", "y2025", walls).status() == 201
    scene(eve)
  })
}

// The first three tubes wear out on 2028-02-29, 2029-01-07 and 2029-10-19.
pub fn with_worn_e(scene: fn(TestClient)) { with_e_reading([1.25, 1.3, 1.34, 1.8], scene) }

// That E's plan, as `plan_for_e` gives it, if its new bundle is there for y2027 and if it isn't.
pub const makes_y2027 = "replace on_time y2027, order by 2026-08-13"

pub const misses_y2027 =
  "plug [1] on_time y2027, replace late y2030, missed y2027, order by 2026-08-13"

// Puts a shutdown that's under way in place of y2027.
pub fn shut_down_now(eve: TestClient) {
  expect add_shutdown(eve, "now", "2027-01-04", "2027-01-25").status() == 201
  expect eve.delete("/shutdowns/y2027").status() == 200
  id = eve.get("/flags").text_at("items.0.id")
  expect eve.delete("/exchangers/E/flags/{id}").status() == 204
}

// The bundle is due on 2034-03-01, after the calendar ends.
pub fn with_provisional_e(scene: fn(TestClient)) { with_e_reading([1.5, 1.5, 1.5, 1.5], scene) }

// As `with_worn_e`, but E has a fifth tube, which was plugged at installation.
pub fn with_plugged_e(scene: fn(TestClient)) {
  with_refinery(next_in_march, eve => {
    expect post_exchanger(eve, "E", five_tubes(plugged: [5])).status() == 201
    expect report(eve, "E", "y2025", [1.25, 1.3, 1.34, 1.8]).status() == 201
    scene(eve)
  })
}
