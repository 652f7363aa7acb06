// Which shutdowns read enough of a bundle to count as its inspection.
import ./bundles { Bundle, was_open }
import ./days { Day, is_sooner }
import ./inspections { Inspection }
import ./layout { Tube }
import ./sifting { is_evidence, sift }
import ./thinning { Sample, is_oldest_first }

// The reports of that day read at least one in twenty of the tubes that were open until then.
pub spec fn is_inspected_on(bundle: Bundle, history: [Inspection], day: Day) -> Bool {
  tubes = bundle.layout().tubes()
  open = tubes.count(tube => was_open(bundle, history, tube, day))
  read =
    tubes.count(tube => was_open(bundle, history, tube, day) and was_measured(history, tube, day))
  read >= 1 and 20 * read >= open
}

spec fn was_measured(history: [Inspection], tube: Tube, day: Day) -> Bool {
  any sample: Sample { sample.on == day and is_evidence(history, tube, sample) }
}

// Returns the first day of the latest shutdown that counts. `tubes` is the whole bundle.
pub fn last_inspected_on(
  tubes: [Tube],
  samples: Map<Tube, List<Sample>>,
  plugged: Map<Tube, Day>,
) -> Day? {
  proved require every _, own in samples { is_oldest_first(own) }

  claim if result is some(day) { is_enough(tubes, samples, plugged, day) }
  claim every day: Day {
    if is_enough(tubes, samples, plugged, day) { result is some(last) and day <= last }
  }

  plug_days = tubes.filter_map(tube => plugged.get(tube))
  prove every day: Day {
    tubes.size - plug_days.count(on => on < day) == tubes.count(tube => is_open(plugged, tube, day))
  }

  count_read(tubes, samples, plugged)
    .filter_map((day, read) => {
      open = tubes.size - plug_days.count(on => on < day)
      if read >= max(open.ceil_div(20), 1) { some(day) } else { none }
    })
    .max()
}

// Returns how many open tubes were read on each day.
fn count_read(
  tubes: [Tube],
  samples: Map<Tube, List<Sample>>,
  plugged: Map<Tube, Day>,
) -> Map<Day, Int> {
  proved require every _, own in samples { is_oldest_first(own) }

  claim every day: Day {
    (result.get(day) else 0) == tubes.count(tube => counts(samples, plugged, tube, day))
  }

  var read = Map<Day, Int>()
  for at, tube in tubes {
    invariant every day: Day {
      (read.get(day) else 0) == tubes[..at].count(done => counts(samples, plugged, done, day))
    }

    own = samples.get(tube) else continue
    plugged_on = plugged.get(tube)
    spec so_far = read
    for next, sample in own {
      invariant every day: Day {
        (read.get(day) else 0)
          == (so_far.get(day) else 0)
            + Int(is_open(plugged, tube, day) and any done in own[..next] { done.on == day })
      }

      if not is_sooner(plugged_on, sample.on) { read.increment(sample.on) }
    }
  }

  read
}

spec fn is_enough(
  tubes: [Tube],
  samples: Map<Tube, List<Sample>>,
  plugged: Map<Tube, Day>,
  day: Day,
) -> Bool {
  read = tubes.count(tube => counts(samples, plugged, tube, day))
  read >= 1 and 20 * read >= tubes.count(tube => is_open(plugged, tube, day))
}

spec fn is_open(plugged: Map<Tube, Day>, tube: Tube, day: Day) -> Bool {
  if plugged.get(tube) is some(on) { on >= day }
}

spec fn counts(
  samples: Map<Tube, List<Sample>>,
  plugged: Map<Tube, Day>,
  tube: Tube,
  day: Day,
) -> Bool {
  is_open(plugged, tube, day)
    and samples.get(tube) is some(own)
    and any sample in own { sample.on == day }
}

// Counting what's been gathered by tube is the same as counting from the reports.
pub proof fn follows_the_reports(bundle: Bundle, history: [Inspection]) {
  require bundle.predates(history)

  spec tubes = bundle.layout().tubes()
  spec samples = sift(history).samples
  spec plugged = bundle.plugged_tubes(history)
  claim every day: Day {
    is_enough(tubes, samples, plugged, day) == is_inspected_on(bundle, history, day)
  } by {
    prove every tube: Tube {
      is_open(plugged, tube, day) == was_open(bundle, history, tube, day)
    }

    prove every tube: Tube {
      counts(samples, plugged, tube, day)
        == (was_open(bundle, history, tube, day) and was_measured(history, tube, day))
    }
  }
}
