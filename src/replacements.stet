// The plan for replacing a bundle, which its job, /orders and /deliveries all show.
import ./bundles { Limits }
import ./calendar { Calendar, Shutdown, Slot }
import ./days { Day, RecordedDay }

pub data Replacement { slot: Slot, order_by: Day }

// `ready_on` is the first day that a new bundle can be there.
pub fn plan_replacement(
  deadline: Day,
  limits: Limits,
  ready_on: Day,
  calendar: Calendar,
) -> Replacement {
  claim result.slot == calendar.slot_for_bundle(deadline, ready_on)
  claim Int(result.order_by) + limits.lead_time_days
    == Int(calendar.bundle_needed_on(deadline, limits.max_interval_days))

  // No order is too late, and a short calendar never has one come more than an interval too soon.
  claim Int(result.order_by) + limits.lead_time_days <= Int(deadline)
  claim if every each in calendar.periods { each.ends_on < deadline } {
    Int(deadline) - (Int(result.order_by) + limits.lead_time_days) <= limits.max_interval_days
  }

  needed_on = calendar.bundle_needed_on(deadline, limits.max_interval_days)
  order_by =
    needed_on.plus_days(-limits.lead_time_days) else panic("recorded days are in 1900 or later")
  Replacement { slot: calendar.slot_for_bundle(deadline, ready_on), order_by }
}

// Passing days never change an order deadline, so one that's missed stays overdue.
pub proof fn no_order_deadline_drifts(
  deadline: RecordedDay,
  limits: Limits,
  shutdowns: [Shutdown],
  today: Day,
  ready_on: Day,
  other_day: Day,
  other_ready_on: Day,
) {
  claim plan_replacement(deadline, limits, ready_on, Calendar(shutdowns, today)).order_by
    == plan_replacement(deadline, limits, other_ready_on, Calendar(shutdowns, other_day)).order_by
}
