// What an engineer says about an exchanger: the bundle that's in it, and the limits that it runs
// to.
import error
import json { Json }
import ./days { Day, RecordedDay }
import ./inspections { Inspection, Reading }
import ./layout { Layout, Rows, Tube }
import ./thinning { Wall }

pub data Bundle is Json {
  installed_on: RecordedDay,
  nominal_wall_mm: Wall,
  rows: Rows,
  plugged_at_installation: List<Tube> = [],
}

pub fn Bundle.layout(self) -> Layout { Layout { rows: @rows } }

// Unlike a Tube, this takes any numbers, so that a refusal can name row 0 or column 101.
pub data GivenTube is Json { row: Int, column: Int }

// A bundle as a request gives it.
pub data GivenBundle is Json {
  installed_on: RecordedDay,
  nominal_wall_mm: Wall,
  rows: Rows,
  plugged_at_installation: List<GivenTube> = [],
}

// Fails with 400 if it lists a tube that isn't in its rows.
pub fn Bundle.new(given: GivenBundle) -> Bundle {
  claim succeeds == every tube in given.plugged_at_installation {
    any inside: Tube {
      Layout { rows: given.rows }.has(inside) and tube == as_given(inside)
    }
  }

  // It keeps just the tubes that were given, once each, by row and then column.
  claim if succeeds {
    is_row_by_row(result.plugged_at_installation) and every tube: Tube {
      result.plugged_at_installation.has(tube) == given.plugged_at_installation.has(as_given(tube))
    }
  }

  GivenBundle { installed_on, nominal_wall_mm, rows, plugged_at_installation } = given
  var plugged = List<Tube>()
  for tube in plugged_at_installation {
    GivenTube { row, column } = tube
    if not (1 <= row <= rows.size and 1 <= column <= rows[row - 1]) {
      fail error.bad_request(
        "plugged_at_installation names row {row}, column {column}, which isn't in the bundle"
      )
    }

    plugged.push(Tube { row, column })
  }

  plugged.sort_by(tube => (tube.row, tube.column))
  plugged.dedup()
  Bundle { installed_on, nominal_wall_mm, rows, plugged_at_installation: plugged }
}

spec fn as_given(tube: Tube) -> GivenTube { GivenTube { row: tube.row, column: tube.column } }

spec fn is_row_by_row(tubes: [Tube]) -> Bool {
  every i in 0..tubes.size {
    every j in i + 1..tubes.size {
      (tubes[i].row, tubes[i].column) < (tubes[j].row, tubes[j].column)
    }
  }
}

// A rate is a loss divided by the days since installation, so there has to be at least one.
pub spec fn Bundle.predates(self, history: [Inspection]) -> Bool {
  every inspection in history { @installed_on < inspection.on }
}

// Returns the day that each plugged tube counts from.
pub fn Bundle.plugged_tubes(self, history: [Inspection]) -> Map<Tube, Day> {
  // Each counts once, even if it was both listed and reported.
  claim every tube: Tube {
    result.has(tube)
      == (@plugged_at_installation.has(tube) or any each in history { each.plugged.has(tube) })
  }

  // One that was listed counts from installation, and any other from its first report.
  claim every tube, day in result {
    if @plugged_at_installation.has(tube) {
      day == @installed_on
    } else {
      (any each in history { each.on == day and each.plugged.has(tube) })
        and every each in history { each.on >= day or not each.plugged.has(tube) }
    }
  }

  claim if @plugged_at_installation.is_empty() {
    identical(result, inspections.plugged_tubes(history))
  }

  var plugged = inspections.plugged_tubes(history)
  for tube in @plugged_at_installation { plugged[tube] = @installed_on }
  plugged
}

// The tube was in service until that day.
pub spec fn was_open(bundle: Bundle, history: [Inspection], tube: Tube, day: Day) -> Bool {
  (bundle.installed_on >= day or not bundle.plugged_at_installation.has(tube))
    and every inspection in history { inspection.on >= day or not inspection.plugged.has(tube) }
}

pub proof fn plugs_ignore_readings(bundle: Bundle, a: [Inspection], b: [Inspection]) {
  require a.size == b.size
  require every i in 0..a.size { a[i].on == b[i].on and a[i].plugged == b[i].plugged }

  claim bundle.plugged_tubes(a) == bundle.plugged_tubes(b)
}

// So that working out one exchanger's deadlines never holds up other writers for long. Withdrawn
// reports and an earlier bundle's don't count. They're never removed, so a limit on them would
// shut an exchanger's inspectors out for good.
const max_reports = 20_000
const max_readings_and_plugs = 200_000

// Fails unless these could all be inspections of this bundle.
pub fn Bundle.check_history(self, history: [Inspection]) {
  // What's accepted has no reading or plug that the deadlines would overlook or miscount.
  claim if succeeds {
    @predates(history) and every inspection in history { @has_tubes_of(inspection) }
  }

  // Nothing else is refused, unless there's too much of it.
  claim if fails {
    history.size > max_reports
      or history.sum(each => each.readings.size + each.plugged.size) > max_readings_and_plugs
      or any inspection in history {
        inspection.on <= @installed_on or not @has_tubes_of(inspection)
      }
  }

  if history.size > max_reports {
    fail error.conflict("this bundle has too many reports", code: "too_many")
  }

  if history.sum(inspection => inspection.size()) > max_readings_and_plugs {
    fail error.conflict("this bundle has too many readings", code: "too_many")
  }

  for inspection in history { @check_fits(inspection) }
}

spec fn Bundle.has_tubes_of(self, inspection: Inspection) -> Bool {
  (every tube in inspection.plugged { @layout().has(tube) })
    and every reading in inspection.readings { @layout().has(reading.tube()) }
}

fn Bundle.check_fits(self, inspection: Inspection) {
  claim succeeds == (@installed_on < inspection.on and @has_tubes_of(inspection))

  if inspection.on <= @installed_on {
    fail error.conflict(
      "a report's shutdown must start after the bundle was installed",
      code: "before_installation",
    )
  }

  tubesheet = @layout()
  for tube in inspection.readings.map(reading => reading.tube()) + inspection.plugged {
    if not tubesheet.has(tube) {
      fail error.conflict(
        "a report names row {tube.row}, column {tube.column}, which isn't in the bundle",
        code: "no_such_tube",
      )
    }
  }
}

// Catches a slipped decimal point as a report arrives. It's no part of `check_history`, since a
// saved report has to go on counting if the nominal wall is corrected.
pub fn Bundle.check_walls(self, readings: [Reading]) {
  claim succeeds
    == every reading in readings { 2 * reading.wall_mm.units <= 3 * @nominal_wall_mm.units }

  for reading in readings {
    if reading.wall_mm * 2 > @nominal_wall_mm * 3 {
      fail error.bad_request(
        "row {reading.row}, column {reading.column} reads over 1.5 times the nominal wall"
      )
    }
  }
}

pub type Hundredths = Decimal(2)
pub type Fraction = Hundredths where 0 < it <= 1, "must be from 0.01 to 1"
pub type PlugLimit = Int where 0 <= it < 10_000
pub type Interval = Int where 1 <= it <= 36_500
pub type LeadTime = Int where 0 <= it <= 3_650

pub data Limits is Json {
  minimum_wall_mm: Wall,
  max_plugged_tubes: PlugLimit,   // A bundle may run with exactly this many.
  inspection_fraction: Fraction,  // of the remaining life
  max_interval_days: Interval,    // between inspections, however slowly the tubes thin
  lead_time_days: LeadTime,       // from ordering a bundle to having it
}
