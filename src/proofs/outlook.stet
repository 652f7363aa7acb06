// Joins the claims of each step, from the inspectors' readings to an exchanger's deadlines.
part of outlook

// The harm that the deadlines are there to prevent, from the inspectors' own figures. Take the last
// reading of a tube that counts as evidence, and carry on the line to it from when it was new, or
// from its thinnest reading before. If that's below the minimum after `day`, then neither it nor an
// unmeasured neighbor is left to run past that day.
pub proof fn no_tube_runs_until_it_leaks(
  bundle: Bundle,
  limits: Limits,
  history: [Inspection],
  source: Tube,
  earlier: Sample,
  latest: Sample,
  tube: Tube,
  day: Day,
) {
  require bundle.predates(history) and bundle.layout().has(source)

  spec in_service = without_plugged_readings(bundle, history)

  require is_line_of_readings(bundle, in_service, source, earlier, latest)
  require day >= latest.on and is_below(earlier, latest, limits.minimum_wall_mm, Int(day) + 1)
  require tube == source
    or bundle.layout().are_beside(tube, source) and is_unmeasured(in_service, tube)
  require not bundle.plugged_at_installation.has(tube)
  require every inspection in history { not inspection.plugged.has(tube) }
  require sift(in_service) returns _

  spec outlook = outlook_for(bundle, limits, history)
  claim outlook.inspect_by is some(due) and due <= day
  claim (any wear in outlook.to_plug { wear.tube == tube and wear.worn_out_on <= day })
    or outlook.replace_by is some(due) and due <= day

  samples = sift(in_service).samples[source]
  new = Sample { on: bundle.installed_on, wall: bundle.nominal_wall_mm }
  trend = thinning.trend_of(new, samples)
  follows_the_line(bundle, in_service, source, earlier, latest, samples)
  wears_out_by_the_line(trend, earlier, latest, limits.minimum_wall_mm, day)
  measured = measure(bundle, limits, sift(in_service).samples)
  prove measured.get(source)?.worn_out_on is some(end) and end <= day
  prove every sample in sift(in_service).samples.get(tube) else [] {
    was_read(in_service, tube, sample)
  }

  prove tube == source or not measured.has(tube)
  found = survey(bundle, limits, history)
  prove found.end_of(tube) is some(end) and end <= day
  if found.end_of(tube) is some(end) {
    prove found.has_wear(Wear {
      tube,
      worn_out_on: end,
      is_estimate: found.judged.get(tube)?.source != tube,
    })

    prove if found.plugged.size > limits.max_plugged_tubes {
      found.is_used_up(limits.max_plugged_tubes, days.last_day)
    }
  }
}

spec fn is_line_of_readings(
  bundle: Bundle,
  history: [Inspection],
  tube: Tube,
  earlier: Sample,
  latest: Sample,
) -> Bool {
  new = Sample { on: bundle.installed_on, wall: bundle.nominal_wall_mm }
  earlier.on < latest.on
    and is_evidence(history, tube, latest)
    and (earlier == new or is_evidence(history, tube, earlier))
    and every other: Sample {
      if is_evidence(history, tube, other) {
        other.on <= latest.on
          and (earlier == new or other.on == latest.on or other.wall >= earlier.wall)
      }
    }
}

// Whether the wall is already down to `minimum`, or the line through the samples is below it then.
spec fn is_below(a: Sample, b: Sample, minimum: Wall, day: Int) -> Bool {
  b.wall <= minimum
    or (a.wall.units - b.wall.units) * (day - Int(b.on))
      > (b.wall.units - minimum.units) * (Int(b.on) - Int(a.on))
}

spec fn is_unmeasured(history: [Inspection], tube: Tube) -> Bool {
  every sample: Sample { not was_read(history, tube, sample) }
}

spec fn is_as_steep(rate: Rate, earlier: Sample, latest: Sample) -> Bool {
  rate.loss.units >= earlier.wall.units - latest.wall.units
    and rate.days <= Int(latest.on) - Int(earlier.on)
}

spec fn is_as_bad(trend: Trend, earlier: Sample, latest: Sample) -> Bool {
  trend.as_of == latest.on
    and trend.wall <= latest.wall
    and (is_as_steep(trend.lifetime, earlier, latest) or is_as_steep(trend.recent, earlier, latest))
}

proof fn follows_the_line(
  bundle: Bundle,
  history: [Inspection],
  tube: Tube,
  earlier: Sample,
  latest: Sample,
  samples: [Sample],
) {
  require bundle.predates(history) and is_line_of_readings(bundle, history, tube, earlier, latest)
  require sift(history).samples.get(tube) == samples

  spec new = Sample { on: bundle.installed_on, wall: bundle.nominal_wall_mm }
  claim is_as_bad(thinning.trend_of(new, samples), earlier, latest)

  prove samples[samples.size - 1].on == latest.on and samples[samples.size - 1].wall <= latest.wall
}

proof fn wears_out_by_the_line(
  trend: Trend,
  earlier: Sample,
  latest: Sample,
  minimum: Wall,
  day: Day,
) {
  require is_as_bad(trend, earlier, latest) and earlier.on < latest.on
  require day >= latest.on and is_below(earlier, latest, minimum, Int(day) + 1)

  claim trend.worn_out_on(minimum) is some(end) and end <= day

  if trend.wall > minimum {
    rate = if is_as_steep(trend.lifetime, earlier, latest) { trend.lifetime } else { trend.recent }
    ahead = Int(day) + 1 - Int(latest.on)
    spare = trend.wall.units - minimum.units

    // The rate loses at least as much as the line.
    prove rate.loss.units * ahead >= (earlier.wall.units - latest.wall.units) * ahead

    // And the tube has no more to spare than the line does.
    prove (latest.wall.units - minimum.units) * (Int(latest.on) - Int(earlier.on))
      >= spare * rate.days

    // So by the day after, that rate has lost more than the tube has to spare.
    prove rate.loss.units * ahead > spare * rate.days
  }
}

// A bundle that goes in over its limit is due from then, whatever is reported later.
pub proof fn no_bundle_starts_over_its_limit_unnoticed(
  bundle: Bundle,
  limits: Limits,
  history: [Inspection],
) {
  require bundle.predates(history) and bundle.plugged_at_installation.all_distinct(tube => tube)
  require bundle.plugged_at_installation.size > limits.max_plugged_tubes
  require survey(bundle, limits, history) returns _

  claim outlook_for(bundle, limits, history).replace_by is some(due) and due <= bundle.installed_on

  found = survey(bundle, limits, history)

  // Each listed tube is among the plugs that count from installation.
  prove every tube in bundle.plugged_at_installation {
    found.plugged.get(tube) == bundle.installed_on
  }

  first_plugs = found.plugged.entry_list().filter(plug => plug.value <= bundle.installed_on)
  pigeonhole(bundle.plugged_at_installation, tube => tube, first_plugs.map(plug => plug.key))
  prove found.count_plugged_out_by(bundle.installed_on) >= first_plugs.size
}

// Two histories that differ only in their readings of tubes that were out of service have the same
// estimates and deadlines, and so the same jobs.
pub proof fn no_plugged_tube_sways_a_deadline(
  bundle: Bundle,
  limits: Limits,
  a: [Inspection],
  b: [Inspection],
) {
  require bundle.predates(a) and bundle.predates(b) and a.size == b.size
  require every i in 0..a.size {
    a[i].on == b[i].on
      and a[i].plugged == b[i].plugged
      and a[i].readings.filter(reading => was_open(bundle, a, reading.tube(), a[i].on))
        == b[i].readings.filter(reading => was_open(bundle, b, reading.tube(), b[i].on))
  }

  claim identical(survey(bundle, limits, a), survey(bundle, limits, b))
  claim outlook_for(bundle, limits, a) == outlook_for(bundle, limits, b)

  prove without_plugged_readings(bundle, a) == without_plugged_readings(bundle, b)
}
