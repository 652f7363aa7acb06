// An exchanger's deadlines, placed in the calendar.
import json { Json }
import ./bundles { LeadTime, Limits }
import ./calendar { Calendar, Slot, Timing }
import ./days { Day }
import ./names { Name }
import ./outlook { Outlook, Wear, is_soonest_first }

pub type Work = inspect | plug | replace
pub Work is Json

// `shutdown` is none if the calendar has none left.
pub data Job {
  work: Work,
  due_by: Day,
  timing: Timing,
  shutdown: Name?,
  tubes: List<Wear>? = none,  // to plug
  order_by: Day? = none,      // for a replacement
}

pub Job is Json

fn Job.new(work: Work, due_by: Day, slot: Slot) -> Job {
  Job { work, due_by, timing: slot.timing, shutdown: slot.shutdown?.name }
}

pub fn jobs_for(outlook: Outlook, limits: Limits, calendar: Calendar) -> List<Job> {
  // No inspection or replacement is dropped, whatever the calendar holds.
  claim if outlook.inspect_by is some(day) {
    any job in result { job.work == :inspect and job.due_by == day }
  }

  claim if outlook.replace_by is some(day) {
    any job in result { job.work == :replace and job.due_by == day }
  }

  // Nor is a tube: it has a job, or its bundle can still be ordered and replaced in time.
  spec lead_time = limits.lead_time_days
  claim every wear in outlook.to_plug { is_seen_to(result, outlook, lead_time, calendar, wear) }

  // Each job is one that's due, in the shutdown that's chosen for its deadline.
  claim every job in result {
    match job.work {
      :inspect => outlook.inspect_by == job.due_by
        and job.is_in(calendar.slot_for(job.due_by, after: outlook.known_as_of))
      :plug => job.plugs_tubes_of(outlook, lead_time, calendar)
      :replace =>
        outlook.replace_by == job.due_by and job == replacement(job.due_by, limits, calendar)
    }
  }

  var jobs = List<Job>()
  if outlook.inspect_by is some(day) {
    // Inspecting it again in the same shutdown would show nothing new.
    jobs.push(Job(:inspect, day, calendar.slot_for(day, after: outlook.known_as_of)))
  }

  jobs.append(plug_jobs(outlook, limits.lead_time_days, calendar))
  if outlook.replace_by is some(day) { jobs.push(replacement(day, limits, calendar)) }
  jobs
}

spec fn Job.is_in(self, slot: Slot) -> Bool {
  @timing == slot.timing and @shutdown == slot.shutdown?.name
}

spec fn Job.plugs(self, wear: Wear) -> Bool {
  @work == :plug and @tubes is some(tubes) and tubes.has(wear)
}

spec fn is_seen_to(
  jobs: [Job],
  outlook: Outlook,
  lead_time: LeadTime,
  calendar: Calendar,
  wear: Wear,
) -> Bool {
  (any job in jobs { job.plugs(wear) }) or leaves_with_bundle(outlook, lead_time, calendar, wear)
}

spec fn leaves_with_bundle(
  outlook: Outlook,
  lead_time: LeadTime,
  calendar: Calendar,
  wear: Wear,
) -> Bool {
  slot = calendar.slot_for(wear.worn_out_on)
  slot.timing == :on_time
    and outlook.replace_by is some(day)
    and calendar.slot_for(day) == slot
    and slot.shutdown is some(shutdown)
    and Int(calendar.today) + lead_time <= Int(shutdown.starts_on)
}

// The job is in the right shutdown for every one of its tubes, and is due with the first.
spec fn Job.plugs_tubes_of(
  self,
  outlook: Outlook,
  lead_time: LeadTime,
  calendar: Calendar,
) -> Bool {
  @tubes is some(tubes) and tubes.first()?.worn_out_on == @due_by and every wear in tubes {
    outlook.to_plug.has(wear)
      and @is_in(calendar.slot_for(wear.worn_out_on))
      and not leaves_with_bundle(outlook, lead_time, calendar, wear)
      and if is_soonest_first(outlook.to_plug) { @due_by <= wear.worn_out_on }
  }
}

// One job for each shutdown, apart from the one in which the bundle comes out anyway. Nothing
// records whether a bundle was ordered, so that's only relied on until its order deadline.
fn plug_jobs(outlook: Outlook, lead_time: LeadTime, calendar: Calendar) -> List<Job> {
  claim every wear in outlook.to_plug { is_seen_to(result, outlook, lead_time, calendar, wear) }
  claim every job in result {
    job.work == :plug and job.plugs_tubes_of(outlook, lead_time, calendar)
  }

  replaced_in = outlook.replace_by.map(day => calendar.slot_for(day))
  can_order = replaced_in?.shutdown is some(shutdown)
    and Int(shutdown.starts_on - calendar.today) >= lead_time
  groups = outlook.to_plug.chunks_by(wear => calendar.slot_for(wear.worn_out_on))
  prove every wear in outlook.to_plug {
    any tubes in groups { tubes.has(wear) }
  }

  prove every tubes in groups {
    every wear in tubes {
      calendar.slot_for(wear.worn_out_on) == calendar.slot_for(tubes[0].worn_out_on)
    }
  }

  prove if is_soonest_first(outlook.to_plug) {
    every tubes in groups { is_soonest_first(tubes) }
  }

  groups.filter_map(tubes => {
    due_by = tubes[0].worn_out_on
    slot = calendar.slot_for(due_by)
    if slot.timing == :on_time and replaced_in == slot and can_order { return none }
    Job { ..Job(:plug, due_by, slot), tubes: copy tubes }
  })
}

pub fn replacement(deadline: Day, limits: Limits, calendar: Calendar) -> Job {
  claim result.work == :replace and result.due_by == deadline
  claim result.is_in(calendar.slot_for(deadline))

  // A bundle that's ordered by then arrives by its deadline and by the start of its shutdown, and
  // one that's ordered a day later doesn't. But it needn't arrive for a provisional shutdown that
  // another has to follow.
  spec start = calendar.slot_for(deadline).shutdown?.starts_on else deadline
  spec is_far_off =
    result.timing == :provisional and Int(deadline) - Int(start) > limits.max_interval_days
  claim result.order_by is some(day)
    and Int(day) + limits.lead_time_days
      == Int(if is_far_off { deadline } else { min(deadline, start) })

  // No order is too late, and a short calendar never has one come more than an interval too soon.
  claim result.order_by is some(day)
    and 0 <= Int(deadline) - (Int(day) + limits.lead_time_days)
    and if result.timing == :provisional {
      Int(deadline) - (Int(day) + limits.lead_time_days) <= limits.max_interval_days
    }

  slot = calendar.slot_for(deadline)
  starts_on: Day = slot.shutdown?.starts_on else deadline
  another_comes_first =
    slot.timing == :provisional and Int(deadline - starts_on) > limits.max_interval_days
  needed_on: Day = if another_comes_first { deadline } else { min(starts_on, deadline) }
  order_by =
    needed_on.plus_days(-limits.lead_time_days) else panic("recorded days are in 1900 or later")
  Job { ..Job(:replace, deadline, slot), order_by }
}

// The harm that planning is there to prevent: a tube wears out in service, with no warning. Some
// job plugs it or replaces its bundle in a shutdown that starts in time, or is shown as late
// because none does. A replacement only counts while its bundle can still be ordered.
pub proof fn no_tube_wears_out_unannounced(
  outlook: Outlook,
  limits: Limits,
  calendar: Calendar,
  wear: Wear,
) {
  require outlook.to_plug.has(wear) and jobs_for(outlook, limits, calendar) returns _

  claim any job in jobs_for(outlook, limits, calendar) {
    (job.plugs(wear)
        or job.work == :replace and job.order_by is some(day) and day >= calendar.today)
      and if job.timing == :late {
        job.plugs(wear) and every each in calendar.open { each.starts_on > wear.worn_out_on }
      } else {
        any each in calendar.open {
          job.shutdown == each.name and each.starts_on <= wear.worn_out_on
        }
      }
  }

  prove is_seen_to(
    jobs_for(outlook, limits, calendar),
    outlook,
    limits.lead_time_days,
    calendar,
    wear,
  )
}
