// An exchanger's deadlines, placed in the calendar.
import json { Json }
import ./bundles { LeadTime }
import ./calendar { Calendar, Slot, Timing }
import ./days { Day }
import ./names { Name }
import ./outlook { Outlook, Wear }

pub type Work = inspect | plug | replace
pub Work is Json

// `shutdown` is none if the calendar has none left.
pub data Job {
  work: Work,
  due_by: Day,
  timing: Timing,
  shutdown: Name?,
  tubes: List<Wear>? = none,  // to plug
  order_by: Day? = none,      // for a replacement
}

pub Job is Json

fn Job.new(work: Work, due_by: Day, slot: Slot) -> Job {
  Job { work, due_by, timing: slot.timing, shutdown: slot.shutdown?.name }
}

pub fn jobs_for(outlook: Outlook, lead_time: LeadTime, calendar: Calendar) -> List<Job> {
  // No inspection or replacement is dropped, whatever the calendar holds.
  claim if outlook.inspect_by is some(day) {
    any job in result { job.work == :inspect and job.due_by == day }
  }

  claim if outlook.replace_by is some(day) {
    any job in result { job.work == :replace and job.due_by == day }
  }

  var jobs = List<Job>()
  if outlook.inspect_by is some(day) {
    // Measuring it again in the same shutdown would show nothing new.
    jobs.push(Job(:inspect, day, calendar.slot_for(day, after: outlook.known_as_of)))
  }

  jobs.append(plug_jobs(outlook, calendar))
  if outlook.replace_by is some(day) { jobs.push(replacement(day, lead_time, calendar)) }
  jobs
}

// One job for each shutdown, apart from the one in which the bundle comes out anyway.
fn plug_jobs(outlook: Outlook, calendar: Calendar) -> List<Job> {
  replaced_in = outlook.replace_by.map(day => calendar.slot_for(day))
  outlook.to_plug.chunks_by(wear => calendar.slot_for(wear.worn_out_on)).filter_map(tubes => {
    due_by = tubes[0].worn_out_on
    slot = calendar.slot_for(due_by)
    if slot.timing == :on_time and replaced_in == slot { return none }
    Job { ..Job(:plug, due_by, slot), tubes: copy tubes }
  })
}

pub fn replacement(deadline: Day, lead_time: LeadTime, calendar: Calendar) -> Job {
  claim result.work == :replace and result.due_by == deadline

  // A bundle that's ordered by then arrives by its deadline and by the start of its shutdown, and
  // one that's ordered a day later doesn't.
  spec shutdown = calendar.slot_for(deadline).shutdown
  claim result.shutdown == shutdown?.name
  claim result.order_by is some(day)
    and Int(day) + lead_time == Int(min(deadline, shutdown?.starts_on else deadline))

  slot = calendar.slot_for(deadline)
  needed_on: Day = min(slot.shutdown?.starts_on else deadline, deadline)
  order_by = needed_on.plus_days(-lead_time) else panic("recorded days are in 1900 or later")
  Job { ..Job(:replace, deadline, slot), order_by }
}
