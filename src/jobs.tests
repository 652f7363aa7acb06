import ./calendar { calendar_on }
import ./layout { Tube }

const limits = Limits {
  minimum_wall_mm: 1,
  max_plugged_tubes: 4,
  inspection_fraction: 0.5,
  max_interval_days: 100,
  lead_time_days: 30,
}

// It was inspected on day 100.
const worn = Outlook {
  clock_starts_on: Day(100),
  last_measured_on: Day(100),
  plugged_tubes: 0,
  inspect_by: Day(175),
  replace_by: Day(450),
  to_plug: [250, 260, 350, 420].map(day => Wear {
    tube: Tube { row: 1, column: day / 10 },
    worn_out_on: Day(day),
    is_estimate: false,
  }),
}

fn plan(today: Int, starts: [Int], ready_in: Int = 30) -> Text {
  jobs = jobs_for(worn, limits, Day(today + ready_in), calendar_on(today, starts))
  jobs
    .map(job => {
      count = job.tubes.map(tubes => " {tubes.size}") else ""
      "{job.work}{count} {job.timing} {job.shutdown else "-"}"
    })
    .join(", ")
}

test "tubes are plugged shutdown by shutdown, until the bundle is replaced" {
  expect plan(120, [150, 300, 400, 500])
    == "inspect on_time s150, plug 2 on_time s150, plug 1 on_time s300, replace on_time s400"
}

test "a provisional replacement doesn't excuse the plugs" {
  expect plan(120, [150])
    == "inspect provisional s150, plug 4 provisional s150, replace provisional s150"
}

test "nor does one whose bundle can't be there" {
  expect plan(370, [400, 500]) == "inspect late s400, plug 3 late s400, replace on_time s400"
  expect plan(371, [400, 500])
    == "inspect late s400, plug 3 late s400, plug 1 on_time s400, replace late s500"
}

test "a bundle that's on its way excuses them, even once its order deadline has passed" {
  for (today, ready_in) in [(371, 29), (405, 0)] {
    expect plan(today, [400, 500], ready_in)
      == "inspect late s400, plug 3 late s400, replace on_time s400"
  }
}

test "a tube that wears out before the next shutdown is late, even if the bundle comes out then" {
  expect plan(120, [400, 500]) == "inspect late s400, plug 3 late s400, replace on_time s400"
  expect plan(120, []) == "inspect late -, plug 4 late -, replace late -"
}

test "the shutdown that's under way can take plugs, but not a second inspection" {
  expect plan(105, [100, 400, 500])
    == "inspect late s400, plug 3 on_time s100, replace on_time s400"
}
