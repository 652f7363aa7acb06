// Which shutdowns read enough of a bundle to count as its inspection.
import ./bundles { Bundle, was_open }
import ./days { Day }
import ./inspections { Inspection }
import ./layout { Tube }
import ./sifting { is_evidence, sift, without_plugged_readings }
import ./thinning { Sample, is_oldest_first }

// The reports of that day read at least one in twenty of the tubes that were open until then.
pub spec fn is_inspected_on(bundle: Bundle, history: [Inspection], day: Day) -> Bool {
  tubes = bundle.layout().tubes()
  open = tubes.count(tube => was_open(bundle, history, tube, day))
  read =
    tubes.count(tube => was_open(bundle, history, tube, day) and was_measured(history, tube, day))
  read >= 1 and 20 * read >= open
}

spec fn was_measured(history: [Inspection], tube: Tube, day: Day) -> Bool {
  any sample: Sample { sample.on == day and is_evidence(history, tube, sample) }
}

// Returns the first day of the latest shutdown that counts. `tubes` is the whole bundle.
pub fn last_inspected_on(
  tubes: [Tube],
  samples: Map<Tube, List<Sample>>,
  plugged: Map<Tube, Day>,
) -> Day? {
  proved require every _, own in samples { is_oldest_first(own) }
  proved require were_all_open(samples, plugged)

  claim if result is some(day) { is_enough(tubes, samples, plugged, day) }
  claim every day: Day {
    if is_enough(tubes, samples, plugged, day) { result is some(last) and day <= last }
  }

  plug_days = tubes.filter_map(tube => plugged.get(tube))
  prove every day: Day {
    tubes.size - plug_days.count(on => on < day) == tubes.count(tube => is_open(plugged, tube, day))
  }

  count_read(tubes, samples)
    .filter_map((day, read) => {
      open = tubes.size - plug_days.count(on => on < day)
      if read >= max(open.ceil_div(20), 1) { some(day) } else { none }
    })
    .max()
}

// Returns how many tubes were read on each day.
fn count_read(tubes: [Tube], samples: Map<Tube, List<Sample>>) -> Map<Day, Int> {
  proved require every _, own in samples { is_oldest_first(own) }

  claim every day: Day {
    (result.get(day) else 0) == tubes.count(tube => has_sample(samples, tube, day))
  }

  var read = Map<Day, Int>()
  for at, tube in tubes {
    invariant every day: Day {
      (read.get(day) else 0) == tubes[..at].count(done => has_sample(samples, done, day))
    }

    own = samples.get(tube) else continue
    spec so_far = read
    for next, sample in own {
      invariant every day: Day {
        (read.get(day) else 0)
          == (so_far.get(day) else 0) + Int(any done in own[..next] { done.on == day })
      }

      read.increment(sample.on)
    }
  }

  read
}

spec fn is_enough(
  tubes: [Tube],
  samples: Map<Tube, List<Sample>>,
  plugged: Map<Tube, Day>,
  day: Day,
) -> Bool {
  read = tubes.count(tube => counts(samples, plugged, tube, day))
  read >= 1 and 20 * read >= tubes.count(tube => is_open(plugged, tube, day))
}

spec fn is_open(plugged: Map<Tube, Day>, tube: Tube, day: Day) -> Bool {
  if plugged.get(tube) is some(on) { on >= day }
}

spec fn counts(
  samples: Map<Tube, List<Sample>>,
  plugged: Map<Tube, Day>,
  tube: Tube,
  day: Day,
) -> Bool {
  is_open(plugged, tube, day) and has_sample(samples, tube, day)
}

spec fn has_sample(samples: Map<Tube, List<Sample>>, tube: Tube, day: Day) -> Bool {
  samples.get(tube) is some(own) and any sample in own { sample.on == day }
}

// The readings of plugged tubes have already been dropped.
spec fn were_all_open(samples: Map<Tube, List<Sample>>, plugged: Map<Tube, Day>) -> Bool {
  every tube, own in samples {
    every sample in own { is_open(plugged, tube, sample.on) }
  }
}

// Counting what's been gathered by tube is the same as counting from the reports.
pub proof fn follows_the_reports(bundle: Bundle, history: [Inspection]) {
  require bundle.predates(history)

  spec in_service = without_plugged_readings(bundle, history)
  spec tubes = bundle.layout().tubes()
  spec samples = sift(in_service).samples
  spec plugged = bundle.plugged_tubes(in_service)
  claim were_all_open(samples, plugged)
  claim every day: Day {
    is_enough(tubes, samples, plugged, day) == is_inspected_on(bundle, in_service, day)
  } by {
    prove every tube: Tube {
      is_open(plugged, tube, day) == was_open(bundle, in_service, tube, day)
    }

    prove every tube: Tube {
      counts(samples, plugged, tube, day)
        == (was_open(bundle, in_service, tube, day) and was_measured(in_service, tube, day))
    }
  }
}
