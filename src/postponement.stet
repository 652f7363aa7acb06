// Which of an exchanger's deadlines a shutdown passes when it's put off.
import json { Json }
import ./calendar { Calendar, Shutdown }
import ./days { Day, is_sooner }
import ./jobs { Work }
import ./outlook { Outlook }

// `to` is none if the shutdown is canceled and none follows it. `calendar` is as it was before.
pub data Postponement { shutdown: Shutdown, to: Day?, calendar: Calendar }

pub data Passed is Json { work: Work, due_by: Day }

// Of the tubes to plug, this names just the first that's passed.
pub fn Postponement.passed_deadlines(self, outlook: Outlook) -> List<Passed> {
  claim if @must_flag(outlook) { not result.is_empty() }

  // Nothing is flagged that the shutdown is still in time for.
  claim every passed in result {
    has_deadline(outlook, passed.due_by) and if @to is some(start) { passed.due_by < start }
  }

  var passed = List<Passed>()
  if outlook.inspect_by is some(due_by) and @passes(due_by, after: outlook.known_as_of) {
    passed.push(Passed { work: :inspect, due_by })
  }

  if outlook.to_plug.first_where(wear => @passes(wear.worn_out_on)) is some(wear) {
    passed.push(Passed { work: :plug, due_by: wear.worn_out_on })
  }

  if outlook.replace_by is some(due_by) and @passes(due_by) {
    passed.push(Passed { work: :replace, due_by })
  }

  passed
}

// If this is the next shutdown, work that's already late is waiting for it, and gets later still.
fn Postponement.passes(self, deadline: Day, after: Day? = none) -> Bool {
  is_sooner(deadline, @to)
    and (deadline >= @shutdown.starts_on or @calendar.next_start(after) == @shutdown.starts_on)
}

// Whether the old start was in time for one of the deadlines, and the new start isn't.
pub spec fn Postponement.must_flag(self, outlook: Outlook) -> Bool {
  any day: Day {
    has_deadline(outlook, day)
      and @shutdown.starts_on <= day
      and if @to is some(start) { day < start }
  }
}

spec fn has_deadline(outlook: Outlook, day: Day) -> Bool {
  outlook.inspect_by == day
    or outlook.replace_by == day
    or any wear in outlook.to_plug { wear.worn_out_on == day }
}

// The harm that a flag is there to prevent: work that had a shutdown in time loses it unnoticed.
pub proof fn no_work_becomes_late_unflagged(
  move: Postponement,
  after: Calendar,
  outlook: Outlook,
  deadline: Day,
) {
  require has_deadline(outlook, deadline)
  require every each in move.calendar.open { each == move.shutdown or after.open.has(each) }
  require if move.to is some(start) {
    any each in after.open { each.starts_on == start }
  }

  claim if move.calendar.slot_for(deadline).timing != :late
      and after.slot_for(deadline).timing == :late {
    not move.passed_deadlines(outlook).is_empty()
  }
}
