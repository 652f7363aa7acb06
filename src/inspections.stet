// What inspectors find, gathered tube by tube.
import json { Json }
import ./days { Day }
import ./layout { Position, Tube }
import ./thinning { Sample, Wall, is_oldest_first }

pub data Reading is Json { row: Position, column: Position, wall_mm: Wall }

pub fn Reading.tube(self) -> Tube { Tube { row: @row, column: @column } }

// `on` is the first day of the shutdown, when the tubes stopped thinning. If readings had their own
// days, a gauge's noise between Monday and Tuesday would look like a very fast rate.
pub data Inspection { on: Day, readings: List<Reading>, plugged: List<Tube> }

pub fn Inspection.size(self) -> Int { @readings.size + @plugged.size }

// Returns each measured tube's thinnest reading at each shutdown, oldest first.
pub fn samples_by_tube(inspections: [Inspection]) -> Map<Tube, List<Sample>> {
  claim every _, samples in result { not samples.is_empty() and is_oldest_first(samples) }

  // No sample is made up, or given to the wrong tube or day.
  claim were_all_read(result, inspections)

  // No reading is left out, unless its tube has one at least as thin on the same day.
  claim every inspection in inspections { covers(result, inspection.on, inspection.readings) }

  var by_tube = Map<Tube, List<Sample>>()
  in_order = inspections.sorted_by(each => each.on)
  for at, inspection in in_order {
    invariant were_all_read(by_tube, inspections)
    invariant by_tube.is_empty() or at > 0 and are_in_order_until(by_tube, in_order[at - 1].on)
    invariant every done in in_order[..at] { covers(by_tube, done.on, done.readings) }

    for next, reading in inspection.readings {
      invariant were_all_read(by_tube, inspections) and are_in_order_until(by_tube, inspection.on)
      invariant every done in in_order[..at] { covers(by_tube, done.on, done.readings) }
      invariant covers(by_tube, inspection.on, inspection.readings[..next])

      edit samples = by_tube.get_or_insert(reading.tube(), [])
      if edit samples.last() is some(latest) and latest.on == inspection.on {
        latest.wall = min(latest.wall, reading.wall_mm)
      } else {
        samples.push(Sample { on: inspection.on, wall: reading.wall_mm })
      }
    }
  }

  by_tube
}

spec fn are_in_order_until(by_tube: Map<Tube, List<Sample>>, day: Day) -> Bool {
  every _, samples in by_tube {
    not samples.is_empty()
      and is_oldest_first(samples)
      and every sample in samples { sample.on <= day }
  }
}

spec fn were_all_read(by_tube: Map<Tube, List<Sample>>, inspections: [Inspection]) -> Bool {
  every tube, samples in by_tube {
    every sample in samples { was_read(inspections, tube, sample) }
  }
}

pub spec fn was_read(inspections: [Inspection], tube: Tube, sample: Sample) -> Bool {
  reading = Reading { row: tube.row, column: tube.column, wall_mm: sample.wall }
  any inspection in inspections {
    inspection.on == sample.on and inspection.readings.has(reading)
  }
}

spec fn covers(by_tube: Map<Tube, List<Sample>>, day: Day, readings: [Reading]) -> Bool {
  every reading in readings {
    by_tube.get(Tube { row: reading.row, column: reading.column }) is some(samples)
      and any sample in samples { sample.on == day and sample.wall <= reading.wall_mm }
  }
}

// Returns the day that each plugged tube was first reported.
pub fn plugged_tubes(inspections: [Inspection]) -> Map<Tube, Day> {
  // A Map has each key once, so its size counts each plugged tube exactly once.
  claim every tube: Tube {
    result.has(tube) == any inspection in inspections { inspection.plugged.has(tube) }
  }

  // Its day is that of a report that names it, and no such report is earlier.
  claim every tube, day in result {
    any inspection in inspections { inspection.on == day and inspection.plugged.has(tube) }
  }

  claim every inspection in inspections {
    every tube in inspection.plugged { result.get(tube) is some(day) and day <= inspection.on }
  }

  var plugged = Map<Tube, Day>()
  for inspection in inspections {
    for tube in inspection.plugged {
      plugged[tube] = min(plugged.get(tube) else inspection.on, inspection.on)
    }
  }

  plugged
}
