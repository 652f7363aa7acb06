// Which shutdowns read enough of a bundle to count as its inspection.
import ./days { Day }
import ./inspections { Inspection, is_evidence }
import ./layout { Tube }
import ./thinning { Sample }

// The reports of that day read at least one in twenty of the tubes that were open until then.
pub spec fn is_inspected_on(tubes: [Tube], history: [Inspection], day: Day) -> Bool {
  open = tubes.count(tube => was_open(history, tube, day))
  read = tubes.count(tube => was_open(history, tube, day) and was_measured(history, tube, day))
  read >= 1 and 20 * read >= open
}

spec fn was_open(history: [Inspection], tube: Tube, day: Day) -> Bool {
  every inspection in history { inspection.on >= day or not inspection.plugged.has(tube) }
}

spec fn was_measured(history: [Inspection], tube: Tube, day: Day) -> Bool {
  any sample: Sample { sample.on == day and is_evidence(history, tube, sample) }
}
