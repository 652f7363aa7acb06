// An exchanger's deadlines. They follow from its bundle, limits and inspections alone, and not from
// the calendar or today's date.
part proofs/outlook

import json { Json }
import server/store
import ./bundles { Bundle, Fraction, Interval, Limits, PlugLimit, was_open }
import ./coverage { is_inspected_on }
import ./days { Day, is_sooner }
import ./estimates { Evidence }
import ./inspections { Inspection, was_read }
import ./layout { Tube }
import ./sifting { is_evidence, sift, without_plugged_readings }
import ./thinning { Rate, Sample, Trend, Wall, found_worn_on, is_oldest_first }

// What's known about each of a bundle's tubes.
pub data Survey {
  plugged: Map<Tube, Day>,
  judged: Map<Tube, Evidence>,
  disputed: Set<Tube>,
  read_thicker: Set<Tube>,
  last_measured_on: Day?,
  last_inspected_on: Day?,
}

pub fn survey(bundle: Bundle, limits: Limits, history: [Inspection]) -> Survey {
  proved require bundle.predates(history)

  claim result.plugged == bundle.plugged_tubes(history)

  spec in_service = without_plugged_readings(bundle, history)
  claim identical(
    result.judged,
    estimates.judge_tubes(bundle.layout(), measure(bundle, limits, sift(in_service).samples)),
  )
  claim identical(result.disputed, sift(in_service).disputed)

  // A tube that's found worn out is so from that day at the latest, whatever is read afterward.
  claim every tube: Tube {
    every sample: Sample {
      if bundle.layout().has(tube)
          and was_read(in_service, tube, sample)
          and sample.wall <= limits.minimum_wall_mm {
        result.judged.get(tube)?.worn_out_on is some(end) and end <= sample.on
      }
    }
  }

  // It's the day of the latest reading that isn't set aside.
  claim if result.last_measured_on is some(day) {
    any tube: Tube {
      any sample: Sample { is_evidence(in_service, tube, sample) and sample.on == day }
    }
  }

  claim every tube: Tube {
    every sample: Sample {
      if is_evidence(in_service, tube, sample) {
        result.last_measured_on is some(day) and sample.on <= day
      }
    }
  }

  claim if result.last_inspected_on is some(day) { is_inspected_on(bundle, in_service, day) }
  claim every day: Day {
    if is_inspected_on(bundle, in_service, day) {
      result.last_inspected_on is some(last) and day <= last
    }
  }

  in_service = without_plugged_readings(bundle, history)
  sifted = sift(in_service)
  plugged = bundle.plugged_tubes(in_service)
  tubes = bundle.layout().tubes()
  proof coverage.follows_the_reports(bundle, history)
  last_inspected_on = coverage.last_inspected_on(tubes, sifted.samples, plugged)
  proof bundles.plugs_ignore_readings(bundle, without_plugged_readings(bundle, history), history)
  Survey {
    plugged,
    judged: estimates.judge_tubes(bundle.layout(), measure(bundle, limits, sifted.samples)),
    disputed: sifted.disputed,
    read_thicker: sifted.read_thicker,
    last_measured_on: latest_day(sifted.samples),
    last_inspected_on,
  }
}

fn latest_day(by_tube: Map<Tube, List<Sample>>) -> Day? {
  proved require every _, samples in by_tube { is_oldest_first(samples) }

  claim if result is some(day) {
    any _, samples in by_tube {
      any sample in samples { sample.on == day }
    }
  }

  claim every _, samples in by_tube {
    every sample in samples { result is some(day) and sample.on <= day }
  }

  by_tube.filter_map((_, samples) => samples.last()?.on).max()
}

// Returns what each measured tube's own readings show.
fn measure(
  bundle: Bundle,
  limits: Limits,
  by_tube: Map<Tube, List<Sample>>,
) -> Map<Tube, Evidence> {
  proved require every _, samples in by_tube {
    not samples.is_empty() and is_oldest_first(samples) and bundle.installed_on < samples[0].on
  }

  claim every tube: Tube { result.has(tube) == by_tube.has(tube) }
  claim every tube, samples in by_tube {
    result.get(tube) is some(evidence)
      and evidence.source == tube
      and evidence.trend == thinning.trend_of(
        Sample { on: bundle.installed_on, wall: bundle.nominal_wall_mm },
        samples,
      )
      and evidence.worn_out_on
        == (found_worn_on(samples, limits.minimum_wall_mm)
          else evidence.trend.worn_out_on(limits.minimum_wall_mm))
  }

  new = Sample { on: bundle.installed_on, wall: bundle.nominal_wall_mm }
  minimum = limits.minimum_wall_mm
  var measured = Map<Tube, Evidence>()
  for source, samples in by_tube {
    trend = thinning.trend_of(new, samples)
    measured[source] = Evidence {
      source,
      trend,
      worn_out_on: found_worn_on(samples, minimum) else trend.worn_out_on(minimum),
    }
  }

  measured
}

// An open tube, and the last day that it can run.
pub data Wear is Json { tube: Tube, worn_out_on: Day, is_estimate: Bool }

// A deadline is none if it never comes.
pub data Outlook {
  // The time to the next inspection is counted from the last one, or else from installation.
  clock_starts_on: Day,
  last_measured_on: Day?,
  plugged_tubes: Int,
  inspect_by: Day?,
  replace_by: Day?,
  to_plug: List<Wear>,      // the first tubes to wear out, as many as there are plugs for
  disputed_tubes: Int = 0,  // the open tubes whose latest readings are set aside
  last_inspected_on: Day? = none,
}

pub Outlook is store.Row { clock_starts_on as "known_as_of" }  // its name in saved rows

pub fn outlook_for(bundle: Bundle, limits: Limits, history: [Inspection]) -> Outlook {
  proved require bundle.predates(history)

  claim result.plugged_tubes == bundle.plugged_tubes(history).size

  // Nobody is told to plug more tubes than the limit allows.
  claim result.to_plug.is_empty()
    or result.plugged_tubes + result.to_plug.size <= limits.max_plugged_tubes

  // Only a large enough sample restarts the inspection clock, and the latest one always does.
  spec in_service = without_plugged_readings(bundle, history)
  claim result.clock_starts_on == bundle.installed_on
    or is_inspected_on(bundle, in_service, result.clock_starts_on)
  claim every day: Day {
    if is_inspected_on(bundle, in_service, day) { day <= result.clock_starts_on }
  }

  spec tubes = survey(bundle, limits, history)
  claim result.last_measured_on == tubes.last_measured_on
    and result.last_inspected_on == tubes.last_inspected_on
    and result.clock_starts_on == (tubes.last_inspected_on else bundle.installed_on)

  claim result.disputed_tubes == tubes.disputed.keys().count(tube => not tubes.plugged.has(tube))

  // The inspection is on the last day that it can wait until.
  claim if result.inspect_by is some(day) {
    tubes.can_wait(limits, result.clock_starts_on, Int(day))
      and not tubes.can_wait(limits, result.clock_starts_on, Int(day) + 1)
  } else {
    tubes.can_wait(limits, result.clock_starts_on, Int(days.last_day) + 1)
  }

  // The replacement is on the first day that too many tubes are out of service.
  claim every day: Day {
    (result.replace_by is some(end) and end <= day)
      == tubes.is_used_up(limits.max_plugged_tubes, day)
  }

  // However many plugs follow, it never runs on with too many tubes that are plugged or worn out.
  claim every day: Day {
    if tubes.count_plugged_out_by(day) + tubes.count_worn_by(day) > limits.max_plugged_tubes {
      result.replace_by is some(end) and end <= day
    }
  }

  claim tubes.is_worst_first(result.to_plug) and has_no_tube_twice(result.to_plug)
  claim every wear in result.to_plug {
    tubes.has_wear(wear) and not is_sooner(result.replace_by, wear.worn_out_on)
  }

  // A tube that wears out is only left out if worse ones take every plug. It then lasts as long as
  // the bundle, unless there are too many plugs already.
  claim every wear: Wear {
    if tubes.has_wear(wear) and not result.to_plug.has(wear) {
      tubes.plugged.size + result.to_plug.size >= limits.max_plugged_tubes
        and (every listed in result.to_plug { tubes.goes_before(listed, wear) })
        and (tubes.plugged.size > limits.max_plugged_tubes
          or not is_sooner(wear.worn_out_on, result.replace_by))
    }
  }

  found = survey(bundle, limits, history)
  wear = found.open_tubes_by_wear()
  clock_starts_on = found.last_inspected_on else bundle.installed_on
  inspect_by = inspection_deadline(
    clock_starts_on,
    wear.first()?.worn_out_on,
    limits.inspection_fraction,
    limits.max_interval_days,
  )

  Outlook {
    clock_starts_on,
    last_measured_on: found.last_measured_on,
    plugged_tubes: found.plugged.size,
    inspect_by,
    replace_by: found.replacement_deadline(wear, limits.max_plugged_tubes),
    to_plug: copy wear.first_items(found.spare_plugs(limits.max_plugged_tubes)),
    disputed_tubes: found.disputed.keys().count(tube => not found.plugged.has(tube)),
    last_inspected_on: found.last_inspected_on,
  }
}

// What it takes to keep a bundle in service.
pub data RunTo is Json { tubes: List<Wear>, plugs_needed: Int, over_limit_by: Int }

pub fn Survey.run_to(self, day: Day, limit: PlugLimit) -> RunTo {
  // It lists each open tube that wouldn't last, whatever the limit, and counts no tube twice.
  claim every wear: Wear {
    result.tubes.has(wear) == (@has_wear(wear) and wear.worn_out_on < day)
  }

  claim @is_worst_first(result.tubes) and has_no_tube_twice(result.tubes)
  claim result.plugs_needed == @plugged.size + result.tubes.size
  claim result.over_limit_by == max(result.plugs_needed - limit, 0)

  tubes = @open_tubes_by_wear().filter(wear => wear.worn_out_on < day)
  plugs_needed = @plugged.size + tubes.size
  RunTo { tubes, plugs_needed, over_limit_by: max(plugs_needed - limit, 0) }
}

// The day that an open tube wears out. It's none for a plugged one.
spec fn Survey.end_of(self, tube: Tube) -> Day? {
  if @plugged.has(tube) { none } else { @judged.get(tube)?.worn_out_on }
}

pub spec fn Survey.has_wear(self, wear: Wear) -> Bool {
  @end_of(wear.tube) == wear.worn_out_on
    and wear.is_estimate == (@judged.get(wear.tube)?.source != wear.tube)
}

// Whether that day is within the longest interval, and the chosen fraction of each open tube's
// life.
spec fn Survey.can_wait(self, limits: Limits, since: Day, day: Int) -> Bool {
  day - Int(since) <= limits.max_interval_days and every tube: Tube {
    if @end_of(tube) is some(end) {
      day <= Int(end)
        and 100 * (day - Int(since))
          <= max(limits.inspection_fraction.units * (Int(end) - Int(since)), 0)
    }
  }
}

// An open tube has worn out with no plug left for it, or the plugged ones alone are too many.
spec fn Survey.is_used_up(self, limit: PlugLimit, day: Day) -> Bool {
  @count_worn_by(day) > max(limit - @plugged.size, 0) or @count_plugged_out_by(day) > limit
}

// How many of the plugged tubes were already plugged or worn out by that day.
spec fn Survey.count_plugged_out_by(self, day: Day) -> Int {
  @plugged.entry_list().count(
    plug => plug.value <= day or @judged.get(plug.key)?.worn_out_on is some(end) and end <= day
  )
}

spec fn Survey.count_worn_by(self, day: Day) -> Int {
  @judged.entry_list().count(
    entry => not @plugged.has(entry.key) and entry.value.worn_out_on is some(end) and end <= day
  )
}

// A plugged tube is left out, or it would count again when it wore out.
fn Survey.open_tubes_by_wear(self) -> List<Wear> {
  claim @is_worst_first(result) and has_no_tube_twice(result)
  claim every wear in result { not @plugged.has(wear.tube) }
  claim every wear: Wear { result.has(wear) == @has_wear(wear) }
  claim every tube: Tube {
    if @end_of(tube) is some(end) {
      any wear in result { wear.tube == tube and wear.worn_out_on == end }
    }
  }

  claim every day: Day {
    result.count(wear => wear.worn_out_on <= day) == @count_worn_by(day)
  }

  open = @judged.filter_map((tube, evidence) => {
    if @plugged.has(tube) { return none }
    is_estimate = evidence.source != tube
    (Wear { tube, worn_out_on: try evidence.worn_out_on, is_estimate }, evidence.trend.wall)
  })

  prove every day: Day {
    open.count(each => each.0.worn_out_on <= day) == @count_worn_by(day)
  }

  in_order = open.sorted_by(
    ((wear, wall)) => (wear.worn_out_on, wear.is_estimate, wall, wear.tube.row, wear.tube.column)
  )
  prove every day: Day {
    in_order.count(each => each.0.worn_out_on <= day) == @count_worn_by(day)
  }

  in_order.map(((wear, _)) => wear)
}

// Whether `a` is the one to plug, if there's only a plug for one.
spec fn Survey.goes_before(self, a: Wear, b: Wear) -> Bool {
  if a.worn_out_on != b.worn_out_on { return a.worn_out_on < b.worn_out_on }
  if a.is_estimate != b.is_estimate { return b.is_estimate }
  a_wall = @judged.get(a.tube)?.trend.wall else return false
  b_wall = @judged.get(b.tube)?.trend.wall else return false
  if a_wall != b_wall { return a_wall < b_wall }
  (a.tube.row, a.tube.column) < (b.tube.row, b.tube.column)
}

spec fn Survey.is_worst_first(self, wear: [Wear]) -> Bool {
  every i in 0..wear.size {
    every j in i + 1..wear.size { @goes_before(wear[i], wear[j]) }
  }
}

// This follows from `is_worst_first`. A proof that has no Survey, such as one about jobs or flags,
// needs this weaker order, since it doesn't know the walls that break ties.
pub spec fn is_soonest_first(wear: [Wear]) -> Bool {
  every i in 0..wear.size {
    every j in i..wear.size { wear[i].worn_out_on <= wear[j].worn_out_on }
  }
}

spec fn has_no_tube_twice(wear: [Wear]) -> Bool {
  every i in 0..wear.size {
    every j in i + 1..wear.size { wear[i].tube != wear[j].tube }
  }
}

// `since` is the last inspection, and `first_worn` is when the first open tube wears out.
fn inspection_deadline(
  since: Day,
  first_worn: Day?,
  fraction: Fraction,
  max_interval: Interval,
) -> Day? {
  // No tube wears out before the inspection that should have caught it.
  claim if first_worn is some(worn) { result is some(day) and day <= worn }
  claim if result is some(day) { Int(day) - Int(since) <= max_interval }

  // It's the last whole day within both the fraction and the interval.
  claim if first_worn is some(worn) and worn >= since and result is some(day) {
    spec waited = Int(day) - Int(since)
    spec share = fraction.units * (Int(worn) - Int(since))
    100 * waited <= share and (100 * (waited + 1) > share or waited == max_interval)
  }

  claim if first_worn is some(worn) and worn <= since { result == worn }
  claim if first_worn is none { result == since.plus_days(max_interval) }

  worn = first_worn else return since.plus_days(max_interval)
  if worn <= since { return worn }
  since.plus_days(min(Int(worn - since) * fraction.units / 100, max_interval))
}

fn Survey.spare_plugs(self, limit: PlugLimit) -> PlugLimit { max(limit - @plugged.size, 0) }

// The bundle is due when it runs out of plugs, or when its plugs alone went over the limit if that
// came first.
fn Survey.replacement_deadline(self, wear: [Wear], limit: PlugLimit) -> Day? {
  proved require wear == @open_tubes_by_wear()

  claim every day: Day {
    (result is some(end) and end <= day) == @is_used_up(limit, day)
  }

  claim if @plugged.size <= limit { result == wear.get(limit - @plugged.size)?.worn_out_on }

  runs_out_on = plugs_run_out_on(wear, @spare_plugs(limit))
  if @plugged.size <= limit { return runs_out_on }
  over_on = @went_over_on(limit)
  min(over_on, runs_out_on else over_on)
}

// Each tube that wears out uses a spare plug. This is the day of the first that finds none left.
fn plugs_run_out_on(wear: [Wear], spare_plugs: PlugLimit) -> Day? {
  proved require is_soonest_first(wear)

  claim every day: Day {
    (result is some(end) and end <= day)
      == (wear.count(tube => tube.worn_out_on <= day) > spare_plugs)
  }

  wear.get(spare_plugs)?.worn_out_on
}

// A tube that wore out before it was plugged counts from then, so plugging it puts nothing off.
fn Survey.went_over_on(self, limit: PlugLimit) -> Day {
  require @plugged.size > limit
  claim every day: Day { (result <= day) == (@count_plugged_out_by(day) > limit) }

  out_on: List<Day> = @plugged.entry_list()
    .map(plug => min(plug.value, @judged.get(plug.key)?.worn_out_on else plug.value))

  first_day_over(out_on, limit)
}

// The first day by which more than `limit` of these have come.
fn first_day_over(dates: [Day], limit: PlugLimit) -> Day {
  require dates.size > limit
  claim every day: Day { (result <= day) == (dates.count(on => on <= day) > limit) }

  in_order = dates.sorted()
  prove every day: Day {
    in_order.count(on => on <= day) == dates.count(on => on <= day)
  }

  prove every day: Day {
    (in_order[limit] <= day) == (in_order.count(on => on <= day) > limit)
  } by {
    count_join(in_order[..limit + 1], in_order[limit + 1..], on => on <= day)
    prove if in_order[limit] <= day { in_order[..limit + 1].count(on => on <= day) == limit + 1 }
  }

  in_order[limit]
}
