// How the rules check that a change saved the flags that it had to. None of this uses the code
// that raises flags, so that one slip can't get past both.
part of state

// Whether the replacement is no worse off than it was with `old_order`, or has a flag that says so.
fn State.has_flagged_order(self, tag: Name, old_order: Order?, today: Day) -> Bool {
  exchanger = @exchangers.get(tag) else return true
  due_by = @outlooks.get(tag)?.replace_by else return true
  calendar = @calendar(today)
  earlier = Exchanger { ..exchanger, order: old_order }
  was = calendar.slot_for_bundle(due_by, earlier.bundle_ready_on(today))
  now = calendar.slot_for_bundle(due_by, exchanger.bundle_ready_on(today))
  now.is_no_worse_than(was)
    or (was.shutdown else was.missed) is some(lost)
      and @has_flag(tag, :order, lost.name, lost.starts_on, now.shutdown?.starts_on)
}

// Whether each exchanger with a deadline from `from` to the day before `to` has a flag that says
// so.
fn State.has_flagged_all(self, shutdown: Name, from: Day, to: Day?) -> Bool {
  claim result == every (tag, outlook) in @outlooks.entries() {
    if has_deadline_in(outlook, from, to) {
      any (key, flag) in @flags.entries() {
        key.0 == tag and flag.warns_of(:shutdown, shutdown, from, to)
      }
    }
  }

  for row in @outlooks.all() {
    if is_due_in(row.value(), from, to)
        and not @has_flag(row.key(), :shutdown, shutdown, from, to) {
      return false
    }
  }

  true
}

// The newest come first, so this seldom looks at more than one.
fn State.has_flag(self, tag: Name, cause: Cause, shutdown: Name, from: Day, to: Day?) -> Bool {
  claim result == any (key, flag) in @flags.entries() {
    key.0 == tag and flag.warns_of(cause, shutdown, from, to)
  }

  for row in @flags.all().under(tag).reversed() {
    if row.value().warns_of(cause, shutdown, from, to) { return true }
  }

  false
}

fn Flag.warns_of(self, cause: Cause, shutdown: Name, from: Day, to: Day?) -> Bool {
  @cause == cause
    and @shutdown == shutdown
    and @postponed_from == from
    and not is_sooner(@postponed_to, to)
    and not @passed.is_empty()
}
