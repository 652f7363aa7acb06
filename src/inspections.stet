// What inspectors find, gathered tube by tube.
import json { Json }
import ./days { Day }
import ./layout { Position, Tube }
import ./thinning { Sample, Wall, is_contradicted, is_oldest_first, without_contradictions }

pub data Reading is Json { row: Position, column: Position, wall_mm: Wall }

pub fn Reading.tube(self) -> Tube { Tube { row: @row, column: @column } }

// `on` is the first day of the shutdown, when the tubes stopped thinning. If readings had their own
// days, a gauge's noise between Monday and Tuesday would look like a very fast rate.
pub data Inspection { on: Day, readings: List<Reading>, plugged: List<Tube> }

pub fn Inspection.size(self) -> Int { @readings.size + @plugged.size }

// Returns each measured tube's thinnest reading at each shutdown, oldest first.
pub fn samples_by_tube(inspections: [Inspection]) -> Map<Tube, List<Sample>> {
  claim every _, samples in result { not samples.is_empty() and is_oldest_first(samples) }

  // No sample is made up, or given to the wrong tube or day.
  claim were_all_read(result, inspections)

  // No reading is left out, unless its tube has one at least as thin on the same day.
  claim every inspection in inspections { covers(result, inspection.on, inspection.readings) }

  var by_tube = Map<Tube, List<Sample>>()
  in_order = inspections.sorted_by(each => each.on)
  for at, inspection in in_order {
    invariant were_all_read(by_tube, inspections)
    invariant by_tube.is_empty() or at > 0 and are_in_order_until(by_tube, in_order[at - 1].on)
    invariant every done in in_order[..at] { covers(by_tube, done.on, done.readings) }

    for next, reading in inspection.readings {
      invariant were_all_read(by_tube, inspections) and are_in_order_until(by_tube, inspection.on)
      invariant every done in in_order[..at] { covers(by_tube, done.on, done.readings) }
      invariant covers(by_tube, inspection.on, inspection.readings[..next])

      edit samples = by_tube.get_or_insert(reading.tube(), [])
      if edit samples.last() is some(latest) and latest.on == inspection.on {
        latest.wall = min(latest.wall, reading.wall_mm)
      } else {
        samples.push(Sample { on: inspection.on, wall: reading.wall_mm })
      }
    }
  }

  by_tube
}

spec fn are_in_order_until(by_tube: Map<Tube, List<Sample>>, day: Day) -> Bool {
  every _, samples in by_tube {
    not samples.is_empty()
      and is_oldest_first(samples)
      and every sample in samples { sample.on <= day }
  }
}

spec fn were_all_read(by_tube: Map<Tube, List<Sample>>, inspections: [Inspection]) -> Bool {
  every tube, samples in by_tube {
    every sample in samples { was_read(inspections, tube, sample) }
  }
}

pub spec fn was_read(inspections: [Inspection], tube: Tube, sample: Sample) -> Bool {
  reading = Reading { row: tube.row, column: tube.column, wall_mm: sample.wall }
  any inspection in inspections {
    inspection.on == sample.on and inspection.readings.has(reading)
  }
}

spec fn covers(by_tube: Map<Tube, List<Sample>>, day: Day, readings: [Reading]) -> Bool {
  every reading in readings {
    by_tube.get(Tube { row: reading.row, column: reading.column }) is some(samples)
      and any sample in samples { sample.on == day and sample.wall <= reading.wall_mm }
  }
}

// `samples` leaves out the readings that are set aside. A tube is `disputed` if its latest one is.
pub data Sifted { samples: Map<Tube, List<Sample>>, disputed: Set<Tube> }

pub fn sift(inspections: [Inspection]) -> Sifted {
  claim every _, samples in result.samples { not samples.is_empty() and is_oldest_first(samples) }

  // No reading that's set aside is kept.
  claim every tube, samples in result.samples {
    every sample in samples { is_evidence(inspections, tube, sample) }
  }

  // No other is left out, unless its tube has one at least as thin on the same day.
  claim every tube: Tube {
    every reading: Sample {
      if is_evidence(inspections, tube, reading) {
        result.samples.get(tube) is some(samples)
          and any sample in samples { sample.on == reading.on and sample.wall <= reading.wall }
      }
    }
  }

  // Setting readings aside never hides how thin a tube was, or how soon.
  claim every tube: Tube {
    every reading: Sample {
      if was_read(inspections, tube, reading) {
        result.samples.get(tube) is some(samples)
          and any sample in samples { sample.on <= reading.on and sample.wall <= reading.wall }
      }
    }
  }

  claim every tube: Tube { result.disputed.has(tube) == is_disputed(inspections, tube) } by {
    if samples_by_tube(inspections).get(tube) is some(readings) {
      kept = result.samples[tube]
      prove was_read(inspections, tube, readings[readings.size - 1])
      prove is_evidence(inspections, tube, kept[kept.size - 1])
    }
  }

  var samples = Map<Tube, List<Sample>>(), disputed = Set<Tube>()
  by_tube = samples_by_tube(inspections)
  for tube, readings in by_tube {
    invariant every each: Tube {
      samples.has(each) == (by_tube.has(each) and not _rest.has(each))
    }

    invariant every each in disputed { samples.has(each) }
    invariant every each, done in samples {
      by_tube.get(each) is some(all)
        and done == without_contradictions(all)
        and disputed.has(each) == (done.last() != all.last())
    }

    kept = without_contradictions(readings)
    if kept.last() != readings.last() { disputed.add(tube) }
    samples[tube] = kept
  }

  Sifted { samples, disputed }
}

// Metal doesn't grow back, so a reading is set aside if it's more than gauge noise over one from an
// earlier shutdown.
pub spec fn is_set_aside(inspections: [Inspection], tube: Tube, sample: Sample) -> Bool {
  any earlier: Sample {
    was_read(inspections, tube, earlier)
      and earlier.on < sample.on
      and sample.wall.units - earlier.wall.units > 100
  }
}

pub spec fn is_evidence(inspections: [Inspection], tube: Tube, sample: Sample) -> Bool {
  was_read(inspections, tube, sample) and not is_set_aside(inspections, tube, sample)
}

// The tube has a reading that's newer than all of its evidence.
spec fn is_disputed(inspections: [Inspection], tube: Tube) -> Bool {
  any latest: Sample {
    was_read(inspections, tube, latest) and every other: Sample {
      if is_evidence(inspections, tube, other) { other.on < latest.on }
    }
  }
}

// Returns the day that each plugged tube was first reported.
pub fn plugged_tubes(inspections: [Inspection]) -> Map<Tube, Day> {
  // A Map has each key once, so its size counts each plugged tube exactly once.
  claim every tube: Tube {
    result.has(tube) == any inspection in inspections { inspection.plugged.has(tube) }
  }

  // Its day is that of a report that names it, and no such report is earlier.
  claim every tube, day in result {
    any inspection in inspections { inspection.on == day and inspection.plugged.has(tube) }
  }

  claim every inspection in inspections {
    every tube in inspection.plugged { result.get(tube) is some(day) and day <= inspection.on }
  }

  var plugged = Map<Tube, Day>()
  for inspection in inspections {
    for tube in inspection.plugged {
      plugged[tube] = min(plugged.get(tube) else inspection.on, inspection.on)
    }
  }

  plugged
}
