// An order for an exchanger's next bundle, and the day that the bundle can be there.
import json { Json }
import ./bundles { Bundle, LeadTime }
import ./calendar { Shutdown, Slot }
import ./days { Day, RecordedDay, is_sooner }

pub type Reference = Text where not it.is_blank() and it.size <= 100, "must have 1 to 100 bytes"

pub data Order is Json {
  reference: Reference,
  ordered_on: RecordedDay,
  arrives_on: RecordedDay,
  received: Bool = false,
} where ordered_on <= arrives_on, "can't arrive before it's ordered"

pub fn ready_on(order: Order?, lead_time: LeadTime, today: Day) -> Day {
  claim Int(result) == match order {
    none => Int(today) + lead_time
    some(placed) if placed.received => Int(placed.arrives_on)
    some(placed) => max(Int(placed.arrives_on), Int(today) + 1)
  }

  match order {
    none => Day(Int(today) + lead_time)
    some(placed) if placed.received or placed.arrives_on > today => placed.arrives_on
    some(_) => Day(Int(today) + 1)
  }
}

// Any other change to a bundle is a correction, or records one that went in before this was
// ordered.
pub fn Order.is_used_up(self, was: Bundle, now: Bundle) -> Bool {
  now.installed_on > was.installed_on and now.installed_on >= @ordered_on
}

// The shutdown to flag as lost, when a change to an order moves its replacement from `was` to
// `now`.
pub fn lost_shutdown(was: Slot, now: Slot) -> Shutdown? {
  if now.timing != :late { return none }

  // A provisional one may already have missed its shutdown, which did no harm until now.
  if was.timing != :late { return was.shutdown else was.missed }
  if is_sooner(was.shutdown?.starts_on, now.shutdown?.starts_on) { was.shutdown } else { none }
}
