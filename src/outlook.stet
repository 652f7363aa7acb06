// An exchanger's deadlines. They follow from its bundle, limits and inspections alone, and not from
// the calendar or today's date.
import json { Json }
import ./bundles { Bundle, Fraction, Interval, Limits, PlugLimit }
import ./days { Day, is_sooner }
import ./estimates { Evidence }
import ./inspections { Inspection }
import ./layout { Tube }
import ./thinning { Sample }

// What's known about each of a bundle's tubes.
pub data Survey { plugged: Map<Tube, Day>, judged: Map<Tube, Evidence>, last_measured_on: Day? }

pub fn survey(bundle: Bundle, limits: Limits, history: [Inspection]) -> Survey {
  new = Sample { on: bundle.installed_on, wall: bundle.nominal_wall_mm }
  var measured = Map<Tube, Evidence>()
  for source, samples in inspections.samples_by_tube(history) {
    trend = thinning.trend_of(new, samples)
    measured[source] = Evidence {
      source,
      trend,
      worn_out_on: trend.worn_out_on(limits.minimum_wall_mm),
    }
  }

  Survey {
    plugged: inspections.plugged_tubes(history),
    judged: estimates.judge_tubes(bundle.layout(), measured),
    last_measured_on: measured.map((_, evidence) => evidence.trend.as_of).max(),
  }
}

// An open tube, and the last day that it can run.
pub data Wear is Json { tube: Tube, worn_out_on: Day, is_estimate: Bool }

// A deadline is none if it never comes.
pub data Outlook {
  known_as_of: Day,  // its latest readings, or else its installation
  last_measured_on: Day?,
  plugged_tubes: Int,
  inspect_by: Day?,
  replace_by: Day?,
  to_plug: List<Wear>,  // the tubes that wear out before the bundle does, soonest first
}

pub fn outlook_for(bundle: Bundle, limits: Limits, history: [Inspection]) -> Outlook {
  claim result.plugged_tubes == inspections.plugged_tubes(history).size

  // Nobody is told to plug more tubes than the limit allows.
  claim result.to_plug.is_empty()
    or result.plugged_tubes + result.to_plug.size <= limits.max_plugged_tubes

  found = survey(bundle, limits, history)
  wear = found.open_tubes_by_wear()
  since = found.last_measured_on else bundle.installed_on
  inspect_by = inspection_deadline(
    since,
    wear.first()?.worn_out_on,
    limits.inspection_fraction,
    limits.max_interval_days,
  )
  (replace_by, to_plug) = if found.plugged.size > limits.max_plugged_tubes {
    // The day that it went over the limit.
    (some(found.plugged.values().sorted()[limits.max_plugged_tubes]), List<Wear>())
  } else {
    end_of_bundle(wear, limits.max_plugged_tubes - found.plugged.size)
  }

  Outlook {
    known_as_of: since,
    last_measured_on: found.last_measured_on,
    plugged_tubes: found.plugged.size,
    inspect_by,
    replace_by,
    to_plug,
  }
}

// A plugged tube is left out, or it would count again when it wore out.
fn Survey.open_tubes_by_wear(self) -> List<Wear> {
  claim is_soonest_first(result)
  claim every wear in result { not @plugged.has(wear.tube) }

  open = @judged.filter_map((tube, evidence) => {
    if @plugged.has(tube) { return none }
    Wear { tube, worn_out_on: try evidence.worn_out_on, is_estimate: evidence.source != tube }
  })

  open.sorted_by(wear => (wear.worn_out_on, wear.tube.row, wear.tube.column))
}

spec fn is_soonest_first(wear: [Wear]) -> Bool {
  every i in 0..wear.size {
    every j in i..wear.size { wear[i].worn_out_on <= wear[j].worn_out_on }
  }
}

// `since` is the latest measurement, and `first_worn` is when the first open tube wears out.
fn inspection_deadline(
  since: Day,
  first_worn: Day?,
  fraction: Fraction,
  max_interval: Interval,
) -> Day? {
  // No tube wears out before the inspection that should have caught it.
  claim if first_worn is some(worn) { result is some(day) and day <= worn }
  claim if result is some(day) { Int(day) - Int(since) <= max_interval }

  // It's the last whole day within both the fraction and the interval.
  claim if first_worn is some(worn) and worn >= since and result is some(day) {
    spec waited = Int(day) - Int(since)
    spec share = fraction.units * (Int(worn) - Int(since))
    100 * waited <= share and (100 * (waited + 1) > share or waited == max_interval)
  }

  worn = first_worn else return since.plus_days(max_interval)
  if worn <= since { return worn }
  since.plus_days(min(Int(worn - since) * fraction.units / 100, max_interval))
}

// Each tube that wears out uses a spare plug, and the bundle is finished by the first that finds
// none left. Returns that day, and the tubes to plug before it.
fn end_of_bundle(wear: [Wear], spare_plugs: PlugLimit) -> (Day?, List<Wear>) {
  proved require is_soonest_first(wear)

  claim result.1.size <= spare_plugs
  claim if result.0 is some(end) { wear.count(tube => tube.worn_out_on <= end) > spare_plugs }

  // No tube runs past its day: it's either plugged, or gone with the bundle.
  claim every tube in wear {
    result.1.has(tube) or result.0 is some(end) and end <= tube.worn_out_on
  }

  end = wear.get(spare_plugs)?.worn_out_on
  (end, wear.first_items(spare_plugs).filter(tube => is_sooner(tube.worn_out_on, end)))
}
