// An exchanger's deadlines, placed in the calendar.
import json { Json }
import ./bundles { Bundle, Limits }
import ./calendar { Calendar, Slot, Timing }
import ./days { Day, is_sooner }
import ./inspections { Inspection }
import ./names { Name }
import ./outlook { Outlook, Wear, is_soonest_first, outlook_for, survey }
import ./replacements { Replacement, plan_replacement }

pub type Work = inspect | plug | replace
pub Work is Json

// `shutdown` is none if the calendar has none left, or none that can take the bundle.
pub data Job {
  work: Work,
  due_by: Day,
  timing: Timing,
  shutdown: Name?,
  tubes: List<Wear>? = none,      // to plug
  order_by: Day? = none,          // for a replacement
  missed_shutdown: Name? = none,  // the one that a replacement's bundle can't be there for
}

pub Job is Json

fn Job.new(work: Work, due_by: Day, slot: Slot) -> Job {
  Job {
    work,
    due_by,
    timing: slot.timing,
    shutdown: slot.shutdown?.name,
    missed_shutdown: slot.missed?.name,
  }
}

// `ready_on` is the first day that a new bundle can be there.
pub fn jobs_for(outlook: Outlook, limits: Limits, ready_on: Day, calendar: Calendar) -> List<Job> {
  // No inspection or replacement is dropped, whatever the calendar holds.
  claim if outlook.inspect_by is some(day) {
    any job in result { job.work == :inspect and job.due_by == day }
  }

  claim if outlook.replace_by is some(day) {
    any job in result { job.work == :replace and job.due_by == day }
  }

  // Nor is a tube: it has a job, or its bundle is replaced in time.
  claim every wear in outlook.to_plug { is_seen_to(result, outlook, ready_on, calendar, wear) }

  // Each job is one that's due, in the shutdown that's chosen for its deadline.
  claim every job in result {
    match job.work {
      :inspect => outlook.inspect_by == job.due_by
        and job.is_in(calendar.slot_for(job.due_by, after: outlook.clock_starts_on))
      :plug => job.plugs_tubes_of(outlook, ready_on, calendar)
      :replace => outlook.replace_by == job.due_by
        and job.carries_out(plan_replacement(job.due_by, limits, ready_on, calendar))
    }
  }

  var jobs = List<Job>()
  if outlook.inspect_by is some(day) {
    // Inspecting it again in the same shutdown would show nothing new.
    jobs.push(Job(:inspect, day, calendar.slot_for(day, after: outlook.clock_starts_on)))
  }

  jobs.append(plug_jobs(outlook, ready_on, calendar))
  if outlook.replace_by is some(day) {
    Replacement { slot, order_by } = plan_replacement(day, limits, ready_on, calendar)
    jobs.push(Job { ..Job(:replace, day, slot), order_by })
  }

  jobs
}

spec fn Job.is_in(self, slot: Slot) -> Bool {
  @timing == slot.timing
    and @shutdown == slot.shutdown?.name
    and @missed_shutdown == slot.missed?.name
}

spec fn Job.carries_out(self, plan: Replacement) -> Bool {
  @is_in(plan.slot) and @order_by == plan.order_by and @tubes is none
}

spec fn Job.plugs(self, wear: Wear) -> Bool {
  @work == :plug and @tubes is some(tubes) and tubes.has(wear)
}

spec fn is_seen_to(
  jobs: [Job],
  outlook: Outlook,
  ready_on: Day,
  calendar: Calendar,
  wear: Wear,
) -> Bool {
  (any job in jobs { job.plugs(wear) }) or leaves_with_bundle(outlook, ready_on, calendar, wear)
}

spec fn leaves_with_bundle(
  outlook: Outlook,
  ready_on: Day,
  calendar: Calendar,
  wear: Wear,
) -> Bool {
  if outlook.replace_by == wear.worn_out_on {
    return calendar.slot_for_bundle(wear.worn_out_on, ready_on).timing != :late
  }

  slot = calendar.slot_for(wear.worn_out_on)
  slot.timing == :on_time
    and outlook.replace_by is some(day)
    and calendar.slot_for(day) == slot
    and slot.shutdown is some(shutdown)
    and calendar.can_take(shutdown, ready_on)
}

// The job is in the right shutdown for every one of its tubes, and is due with the first.
spec fn Job.plugs_tubes_of(self, outlook: Outlook, ready_on: Day, calendar: Calendar) -> Bool {
  @tubes is some(tubes) and tubes.first()?.worn_out_on == @due_by and every wear in tubes {
    outlook.to_plug.has(wear)
      and @is_in(calendar.slot_for(wear.worn_out_on))
      and not leaves_with_bundle(outlook, ready_on, calendar, wear)
      and if is_soonest_first(outlook.to_plug) { @due_by <= wear.worn_out_on }
  }
}

// Groups the tubes that need plugs into jobs, by shutdown and timing.
fn plug_jobs(outlook: Outlook, ready_on: Day, calendar: Calendar) -> List<Job> {
  claim every wear in outlook.to_plug { is_seen_to(result, outlook, ready_on, calendar, wear) }
  claim every job in result {
    job.work == :plug and job.plugs_tubes_of(outlook, ready_on, calendar)
  }

  needed = tubes_needing_plugs(outlook, ready_on, calendar)
  groups = needed.chunks_by(wear => calendar.slot_for(wear.worn_out_on))
  prove every wear in needed {
    any tubes in groups { tubes.has(wear) }
  }

  prove every tubes in groups {
    every wear in tubes {
      needed.has(wear)
        and calendar.slot_for(wear.worn_out_on) == calendar.slot_for(tubes[0].worn_out_on)
    }
  }

  prove if is_soonest_first(outlook.to_plug) {
    every tubes in groups { is_soonest_first(tubes) }
  } by {
    runs_keep_order(needed, wear => calendar.slot_for(wear.worn_out_on))
  }

  groups.map(tubes => {
    due_by = tubes[0].worn_out_on
    Job { ..Job(:plug, due_by, calendar.slot_for(due_by)), tubes: copy tubes }
  })
}

// Leaves out the tubes that leave with their bundle, and so need no plugs.
fn tubes_needing_plugs(outlook: Outlook, ready_on: Day, calendar: Calendar) -> List<Wear> {
  claim every wear: Wear {
    result.has(wear)
      == (outlook.to_plug.has(wear) and not leaves_with_bundle(outlook, ready_on, calendar, wear))
  }

  claim if is_soonest_first(outlook.to_plug) { is_soonest_first(result) }

  replace_by = outlook.replace_by else return outlook.to_plug
  replaced_in = calendar.slot_for_bundle(replace_by, ready_on)
  match replaced_in.timing {
    :late => outlook.to_plug

    // The replacement may yet move to a later shutdown, so a tube has to last as long as the
    // bundle.
    :provisional => outlook.to_plug.filter(wear => wear.worn_out_on != replace_by)

    // A tube leaves if it would be plugged in the same shutdown. The two tests of its day only save
    // searching the calendar for each tube.
    :on_time => outlook.to_plug.filter(wear => {
      day = wear.worn_out_on
      if day == replace_by { return false }
      is_sooner(day, replaced_in.shutdown?.starts_on) or calendar.slot_for(day) != replaced_in
    })
  }
}

proof fn runs_keep_order(wear: [Wear], slot_of: fn(Wear) -> Slot) {
  require is_soonest_first(wear)

  claim every run in wear.chunks_by(slot_of) { is_soonest_first(run) }
  decreases wear.size

  if wear.chunks_by(slot_of).first() is some(run) { runs_keep_order(wear[run.size..], slot_of) }
}

// The harm that planning is there to prevent: a tube wears out in service, with no warning. Some
// job plugs it or replaces its bundle in a shutdown that starts in time, or is shown as late
// because none does. A replacement only counts if its bundle can be there. It may be waiting for a
// shutdown to be added, but only if the tube lasts until the replacement's own deadline.
pub proof fn no_tube_wears_out_unannounced(
  outlook: Outlook,
  limits: Limits,
  ready_on: Day,
  calendar: Calendar,
  wear: Wear,
) {
  require outlook.to_plug.has(wear) and jobs_for(outlook, limits, ready_on, calendar) returns _

  claim any job in jobs_for(outlook, limits, ready_on, calendar) {
    (job.plugs(wear) or job.work == :replace)
      and if job.timing == :late {
        job.plugs(wear) and every each in calendar.open { each.starts_on > wear.worn_out_on }
      } else if job.work == :replace and job.shutdown is none {
        job.timing == :provisional and ready_on <= job.due_by and job.due_by == wear.worn_out_on
      } else {
        any each in calendar.open {
          job.shutdown == each.name
            and each.starts_on <= wear.worn_out_on
            and (job.plugs(wear) or calendar.can_take(each, ready_on))
        }
      }
  }

  prove is_seen_to(jobs_for(outlook, limits, ready_on, calendar), outlook, ready_on, calendar, wear)
}

// While a replacement is late, a tube that wears out is only left off the lists once other tubes on
// them have taken every plug. They never take more than that.
pub proof fn no_plug_is_held_back(
  bundle: Bundle,
  limits: Limits,
  history: [Inspection],
  ready_on: Day,
  calendar: Calendar,
  wear: Wear,
) {
  require bundle.predates(history) and survey(bundle, limits, history).has_wear(wear)
  require outlook_for(bundle, limits, history).replace_by is some(deadline)
    and calendar.slot_for_bundle(deadline, ready_on).timing == :late
  require jobs_for(outlook_for(bundle, limits, history), limits, ready_on, calendar) returns _

  spec outlook = outlook_for(bundle, limits, history)
  spec jobs = jobs_for(outlook, limits, ready_on, calendar)
  spec spare_plugs = max(limits.max_plugged_tubes - bundle.plugged_tubes(history).size, 0)
  claim every each: Wear {
    outlook.to_plug.has(each) == any job in jobs { job.plugs(each) }
  }

  claim outlook.to_plug.has(wear) or outlook.to_plug.size == spare_plugs
  claim outlook.to_plug.size <= spare_plugs
}

// Nobody is sent to plug a tube that went in plugged, by a job or to get by until some day.
pub proof fn no_tube_is_plugged_again(
  bundle: Bundle,
  limits: Limits,
  history: [Inspection],
  ready_on: Day,
  calendar: Calendar,
  day: Day,
  wear: Wear,
) {
  require bundle.predates(history) and bundle.plugged_at_installation.has(wear.tube)
  require outlook_for(bundle, limits, history) returns _

  claim every job in jobs_for(outlook_for(bundle, limits, history), limits, ready_on, calendar) {
    not job.plugs(wear)
  }

  claim not survey(bundle, limits, history).run_to(day, limits.max_plugged_tubes).tubes.has(wear)

  prove not outlook_for(bundle, limits, history).to_plug.has(wear)
}
