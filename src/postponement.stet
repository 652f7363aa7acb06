// Which of an exchanger's deadlines a shutdown passes when it's put off.
import json { Json }
import ./bundles { Limits }
import ./calendar { Calendar, Shutdown }
import ./days { Day, is_sooner }
import ./jobs { Job, Work, jobs_for }
import ./outlook { Outlook, is_soonest_first }

// `to` is none if the shutdown is canceled and none follows it. `calendar` is as it was before.
pub data Postponement { shutdown: Shutdown, to: Day?, calendar: Calendar, new_calendar: Calendar }

pub data Passed is Json { work: Work, due_by: Day }

// Of the tubes to plug, this names just the first that's passed. `ready_on` is the first day that
// a new bundle can be there.
pub fn Postponement.passed_deadlines(self, outlook: Outlook, ready_on: Day) -> List<Passed> {
  claim if @must_flag(outlook) { not result.is_empty() }

  // Each kind of work that's passed is named, by its first deadline that is.
  claim every work: Work {
    every day: Day {
      if @delays(outlook, ready_on, work, day) {
        any passed in result {
          passed.work == work and if is_soonest_first(outlook.to_plug) { passed.due_by <= day }
        }
      }
    }
  }

  // Nothing is flagged that the shutdown is still in time for, or that an earlier one deals with.
  claim every passed in result { @delays(outlook, ready_on, passed.work, passed.due_by) }

  var passed = List<Passed>()
  if outlook.inspect_by is some(due_by) and @passes(due_by, after: outlook.clock_starts_on) {
    passed.push(Passed { work: :inspect, due_by })
  }

  if outlook.to_plug.first_where(wear => @passes(wear.worn_out_on)) is some(wear) {
    passed.push(Passed { work: :plug, due_by: wear.worn_out_on })
  }

  if outlook.replace_by is some(due_by) and @passes_replacement(due_by, ready_on) {
    passed.push(Passed { work: :replace, due_by })
  }

  passed
}

// If this is the next shutdown, work that's already late is waiting for it, and gets later still.
fn Postponement.passes(self, deadline: Day, after: Day? = none) -> Bool {
  is_sooner(deadline, @to)
    and (deadline >= @shutdown.starts_on or @calendar.next_start(after) == @shutdown.starts_on)
}

// A late replacement waits for the shutdown that it's planned in, which needn't be the next.
fn Postponement.passes_replacement(self, deadline: Day, ready_on: Day) -> Bool {
  was = @calendar.slot_for_bundle(deadline, ready_on)
  if is_sooner(deadline, @to) and (deadline >= @shutdown.starts_on or was.shutdown == @shutdown) {
    return true
  }

  // A provisional one also turns late if the shutdown now spans its deadline, but starts before the
  // bundle is ready.
  was.timing != :late and @new_calendar.slot_for_bundle(deadline, ready_on).timing == :late
}

// Whether the old start was in time for one of the deadlines, and the new start isn't.
pub spec fn Postponement.must_flag(self, outlook: Outlook) -> Bool {
  has_deadline_in(outlook, @shutdown.starts_on, @to)
}

pub spec fn has_deadline_in(outlook: Outlook, from: Day, to: Day?) -> Bool {
  any day: Day {
    has_deadline(outlook, day) and from <= day and if to is some(start) { day < start }
  }
}

// This is for the rule that checks the saved flags, so it doesn't use the code that raises them.
pub fn is_due_in(outlook: Outlook, from: Day, to: Day?) -> Bool {
  claim result == has_deadline_in(outlook, from, to)

  (outlook.inspect_by is some(day) and is_in(day, from, to))
    or (outlook.replace_by is some(day) and is_in(day, from, to))
    or outlook.to_plug.any(wear => is_in(wear.worn_out_on, from, to))
}

fn is_in(day: Day, from: Day, to: Day?) -> Bool { from <= day and is_sooner(day, to) }

// The new start is too late for the work, and the old one was in time for it or was its next
// chance. Or the work is a replacement, and has turned late.
spec fn Postponement.delays(self, outlook: Outlook, ready_on: Day, work: Work, day: Day) -> Bool {
  was_next_chance = match work {
    :inspect => @calendar.next_start(outlook.clock_starts_on) == @shutdown.starts_on
    :plug => @calendar.next_start(none) == @shutdown.starts_on
    :replace => @calendar.slot_for_bundle(day, ready_on).shutdown == @shutdown
  }

  is_passed =
    (if @to is some(start) { day < start }) and (@shutdown.starts_on <= day or was_next_chance)
  turns_late = work == :replace
    and @calendar.slot_for_bundle(day, ready_on).timing != :late
    and @new_calendar.slot_for_bundle(day, ready_on).timing == :late
  is_due(outlook, work, day) and (is_passed or turns_late)
}

spec fn has_deadline(outlook: Outlook, day: Day) -> Bool {
  is_due(outlook, :inspect, day) or is_due(outlook, :plug, day) or is_due(outlook, :replace, day)
}

spec fn is_due(outlook: Outlook, work: Work, day: Day) -> Bool {
  match work {
    :inspect => outlook.inspect_by == day
    :plug => any wear in outlook.to_plug { wear.worn_out_on == day }
    :replace => outlook.replace_by == day
  }
}

// The harm that a flag is there to prevent: work that had a shutdown in time loses it unnoticed.
pub proof fn no_work_becomes_late_unflagged(
  move: Postponement,
  after: Calendar,
  outlook: Outlook,
  ready_on: Day,
  deadline: Day,
) {
  require has_deadline(outlook, deadline)
  require every each in move.calendar.open { each == move.shutdown or after.open.has(each) }
  require if move.to is some(start) {
    any each in after.open { each.starts_on == start }
  }

  claim if move.calendar.slot_for(deadline).timing != :late
      and after.slot_for(deadline).timing == :late {
    not move.passed_deadlines(outlook, ready_on).is_empty()
  }
}

// The same harm, as a planner would see it: a job on the shutdown's work list, even one that's
// already late, is put off past its deadline with no flag.
pub proof fn no_listed_job_slips_unflagged(
  move: Postponement,
  outlook: Outlook,
  limits: Limits,
  ready_on: Day,
  job: Job,
) {
  require every each in move.calendar.open {
    if each.name == move.shutdown.name { each == move.shutdown }
  }

  require jobs_for(outlook, limits, ready_on, move.calendar).has(job)
    and job.shutdown == move.shutdown.name
  require if move.to is some(start) { job.due_by < start }

  claim any passed in move.passed_deadlines(outlook, ready_on) { passed.work == job.work }

  prove move.delays(outlook, ready_on, job.work, job.due_by)
}

// And for a bundle, whenever it's ready: unless it's flagged, a replacement that's late afterward
// was late already, and waits no longer than it did.
pub proof fn no_replacement_slips_unflagged(
  move: Postponement,
  outlook: Outlook,
  ready_on: Day,
  deadline: Day,
) {
  require outlook.replace_by == deadline and move.new_calendar.today == move.calendar.today
  require every each in move.calendar.open {
    each == move.shutdown or move.new_calendar.open.has(each)
  }

  require if move.to is some(start) { start > move.shutdown.starts_on }

  spec was = move.calendar.slot_for_bundle(deadline, ready_on)
  spec now = move.new_calendar.slot_for_bundle(deadline, ready_on)
  claim now.is_no_worse_than(was)
    or move.passed_deadlines(outlook, ready_on).has(Passed { work: :replace, due_by: deadline })
}
