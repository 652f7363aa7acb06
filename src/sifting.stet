// Which readings count. Those of tubes that were already plugged are dropped, and of the rest,
// those that are too thick to be true are set aside.
import ./bundles { Bundle, was_open }
import ./days { is_sooner }
import ./inspections { Inspection, samples_by_tube, was_read }
import ./layout { Tube }
import ./thinning { Sample, Wall, is_oldest_first, reads_thicker }

// A tube that's out of service doesn't wear, so a reading of it says nothing about the others.
pub fn without_plugged_readings(bundle: Bundle, history: [Inspection]) -> List<Inspection> {
  proved require bundle.predates(history)

  claim result.size == history.size and every at, inspection in history {
    result[at] == Inspection {
      ..inspection,
      readings: inspection.readings.filter(
        reading => was_open(bundle, history, reading.tube(), inspection.on)
      ),
    }
  }

  plugged = bundle.plugged_tubes(history)
  history.map(inspection => Inspection {
    on: inspection.on,
    readings: inspection.readings.filter(
      reading => not is_sooner(plugged.get(reading.tube()), inspection.on)
    ),
    plugged: inspection.plugged,
  })
}

pub data Sifted {
  samples: Map<Tube, List<Sample>>,  // without the readings that are set aside
  disputed: Set<Tube>,  // the tubes whose latest readings are set aside
  read_thicker: Set<Tube>,  // those whose latest is over an earlier one, even by gauge noise
}

pub fn sift(inspections: [Inspection]) -> Sifted {
  claim every _, samples in result.samples { not samples.is_empty() and is_oldest_first(samples) }

  // No reading that's set aside is kept.
  claim every tube, samples in result.samples {
    every sample in samples { is_evidence(inspections, tube, sample) }
  }

  // No other is left out, unless its tube has one at least as thin on the same day.
  claim every tube: Tube {
    every reading: Sample {
      if is_evidence(inspections, tube, reading) {
        result.samples.get(tube) is some(samples)
          and any sample in samples { sample.on == reading.on and sample.wall <= reading.wall }
      }
    }
  }

  // Setting readings aside never hides how thin a tube was, or how soon.
  claim every tube: Tube {
    every reading: Sample {
      if was_read(inspections, tube, reading) {
        result.samples.get(tube) is some(samples)
          and any sample in samples { sample.on <= reading.on and sample.wall <= reading.wall }
      }
    }
  }

  claim every tube: Tube { result.disputed.has(tube) == is_disputed(inspections, tube) } by {
    if samples_by_tube(inspections).get(tube) is some(readings) {
      kept = result.samples[tube]
      prove was_read(inspections, tube, readings[readings.size - 1])
      prove is_evidence(inspections, tube, kept[kept.size - 1])
    }
  }

  var samples = Map<Tube, List<Sample>>(), disputed = Set<Tube>(), read_thicker = Set<Tube>()
  by_tube = samples_by_tube(inspections)
  for tube, readings in by_tube {
    invariant every each: Tube {
      samples.has(each) == (by_tube.has(each) and not _rest.has(each))
    }

    invariant every each in disputed { samples.has(each) }
    invariant every each, done in samples {
      by_tube.get(each) is some(all)
        and done == without_set_aside(all)
        and disputed.has(each) == (done.last() != all.last())
    }

    kept = without_set_aside(readings)
    if kept.last() != readings.last() { disputed.add(tube) }
    if reads_thicker(readings) { read_thicker.add(tube) }
    samples[tube] = kept
  }

  Sifted { samples, disputed, read_thicker }
}

// Metal doesn't grow back, so a reading is set aside if it's more than gauge noise over one from an
// earlier shutdown.
pub spec fn is_set_aside(inspections: [Inspection], tube: Tube, sample: Sample) -> Bool {
  any earlier: Sample {
    was_read(inspections, tube, earlier)
      and earlier.on < sample.on
      and sample.wall.units - earlier.wall.units > 100
  }
}

pub spec fn is_evidence(inspections: [Inspection], tube: Tube, sample: Sample) -> Bool {
  was_read(inspections, tube, sample) and not is_set_aside(inspections, tube, sample)
}

// The tube has a reading that's newer than all of its evidence.
spec fn is_disputed(inspections: [Inspection], tube: Tube) -> Bool {
  any latest: Sample {
    was_read(inspections, tube, latest) and every other: Sample {
      if is_evidence(inspections, tube, other) { other.on < latest.on }
    }
  }
}

const gauge_noise: Wall = 0.1

// Leaves out each of a tube's readings that's more than gauge noise over an earlier one.
fn without_set_aside(readings: [Sample]) -> List<Sample> {
  proved require not readings.is_empty() and is_oldest_first(readings)

  claim not result.is_empty() and is_oldest_first(result)
  claim every sample: Sample {
    result.has(sample) == (readings.has(sample) and not is_set_aside_among(readings, sample))
  }

  claim every reading in readings {
    any sample in result { sample.on <= reading.on and sample.wall <= reading.wall }
  }

  var kept = List<Sample>(), wall = readings[0].wall
  for at, reading in readings {
    invariant every done in readings[..at] { wall <= done.wall }
    invariant if at == 0 {
      wall == readings[0].wall
    } else {
      any done in kept { wall == done.wall }
    }

    // So far, it has kept just the readings that aren't set aside.
    invariant every sample: Sample {
      kept.has(sample) == (readings[..at].has(sample) and not is_set_aside_among(readings, sample))
    }

    if reading.wall - wall <= gauge_noise { kept.push(reading) }
    wall = min(wall, reading.wall)
  }

  kept
}

// As `is_set_aside`, for one tube's readings once they've been gathered.
spec fn is_set_aside_among(readings: [Sample], sample: Sample) -> Bool {
  any earlier in readings {
    earlier.on < sample.on and sample.wall - earlier.wall > gauge_noise
  }
}
