// The refinery's shutdowns, which are the only times that a tube can be reached.
import json { Json }
import ./bundles { Interval }
import ./days { Day, RecordedDay, is_sooner }
import ./names { Name }

// Both days are part of the shutdown.
pub data Period is Json { starts_on: RecordedDay, ends_on: RecordedDay }
  where starts_on <= ends_on, "can't end before it starts"

pub fn Period.overlaps(self, other: Period) -> Bool {
  @starts_on <= other.ends_on and other.starts_on <= @ends_on
}

pub data Shutdown is Json { name: Name, starts_on: RecordedDay, ends_on: RecordedDay }
  where starts_on <= ends_on, "can't end before it starts"

pub fn Shutdown.new(name: Name, period: Period) -> Shutdown {
  Shutdown { name, starts_on: period.starts_on, ends_on: period.ends_on }
}

pub fn Shutdown.period(self) -> Period { Period { starts_on: @starts_on, ends_on: @ends_on } }

// Both lists are in order.
pub type Calendar {
  pub readonly open: List<Shutdown>,   // the shutdowns that work can still be planned for
  pub readonly periods: List<Period>,  // every shutdown's days, even if it's over
  pub readonly today: Day,
}
  claim is_in_order(@open)
  claim every i in 0..@periods.size {
    every j in i..@periods.size { @periods[i].starts_on <= @periods[j].starts_on }
  }

  // The two lists agree on the shutdowns that aren't over.
  claim every each in @open { each.ends_on >= @today and @periods.has(each.period()) }
  claim every period in @periods {
    period.ends_on < @today or any each in @open { each.period() == period }
  }

spec fn is_in_order(shutdowns: [Shutdown]) -> Bool {
  every i in 0..shutdowns.size {
    every j in i..shutdowns.size { shutdowns[i].starts_on <= shutdowns[j].starts_on }
  }
}

// A shutdown that's under way is still open.
pub fn Calendar.new(shutdowns: [Shutdown], today: Day) -> Calendar {
  claim result.today == today
  claim every shutdown: Shutdown {
    result.open.has(shutdown) == (shutdowns.has(shutdown) and shutdown.ends_on >= today)
  }

  claim every period: Period {
    result.periods.has(period) == any shutdown in shutdowns { shutdown.period() == period }
  }

  open = shutdowns.filter(shutdown => shutdown.ends_on >= today)
  periods = shutdowns.map(shutdown => shutdown.period())
  Calendar {
    open: open.sorted_by(shutdown => shutdown.starts_on),
    periods: periods.sorted_by(period => period.starts_on),
    today,
  }
}

// - `on_time`: the last shutdown that starts by the deadline.
// - `provisional`: the same, but the calendar ends first, so one that's added later may do.
// - `late`: no shutdown starts by the deadline, so the work waits for the next one, if any. Or none
//   that does can take the bundle, so a replacement waits for the first that can.
pub type Timing = on_time | provisional | late
pub Timing is Json

// `missed` is where a replacement would have gone, if its bundle could be there.
pub data Slot { timing: Timing, shutdown: Shutdown?, missed: Shutdown? = none }

// It isn't late, or it already was, and waits no longer than it did. This is for the claims and the
// rule that check flags, so the code that raises them doesn't use it.
pub fn Slot.is_no_worse_than(self, was: Slot) -> Bool {
  @timing != :late
    or was.timing == :late and not is_sooner(was.shutdown?.starts_on, @shutdown?.starts_on)
}

// Chooses the shutdown for some work. If `after` is given, only one that starts later will do.
pub fn Calendar.slot_for(self, deadline: Day, after: Day? = none) -> Slot {
  claim result.missed is none
  claim (result.timing == :late)
    == not any each in @open { may_use(each, after) and each.starts_on <= deadline }
  claim (result.shutdown is none) == not any each in @open { may_use(each, after) }
  claim if result.shutdown is some(chosen) {
    @open.has(chosen)
      and may_use(chosen, after)
      and if result.timing == :late {
        every each in @open {
          if may_use(each, after) { chosen.starts_on <= each.starts_on }
        }
      } else {
        chosen.starts_on <= deadline
          and every each in @open { not chosen.starts_on < each.starts_on <= deadline }
      }
  }

  claim (result.timing == :provisional)
    == (result.timing != :late
      and result.shutdown is some(chosen)
      and chosen.ends_on < deadline
      and every each in @open { each.starts_on <= deadline })

  first = @first_usable(after)
  in_time = @count_starting_by(deadline)
  if in_time <= first { return Slot { timing: :late, shutdown: @open.get(first) } }

  last = @open[in_time - 1]
  is_provisional = @ends_before(deadline, last.period())
  Slot { timing: if is_provisional { :provisional } else { :on_time }, shutdown: last }
}

// Whether the calendar runs out before the deadline. `last` is the last shutdown to start by then.
fn Calendar.ends_before(self, deadline: Day, last: Period) -> Bool {
  another_follows = @periods.last() is some(latest) and latest.starts_on > deadline
  last.ends_on < deadline and not another_follows
}

// Chooses the shutdown for a replacement, whose bundle can't be there before `ready_on`.
pub fn Calendar.slot_for_bundle(self, deadline: Day, ready_on: Day) -> Slot {
  claim if result.shutdown is some(chosen) { @open.has(chosen) and @can_take(chosen, ready_on) }

  // It goes where other work would, or else in the first shutdown that can take the bundle.
  spec usual = @slot_for(deadline)
  claim if usual.shutdown is some(wanted) and not @can_take(wanted, ready_on) {
    result.missed == wanted
      and if usual.timing == :provisional and ready_on <= deadline {
        result.timing == :provisional and result.shutdown is none
      } else {
        result.timing == :late
      }
  } else {
    result == usual
  }

  // It's never called late if a shutdown could take it in time, or kept waiting past one that can.
  claim if result.timing == :late or result.shutdown is none {
    every each in @open {
      if @can_take(each, ready_on) {
        result.shutdown is some(chosen) and deadline < chosen.starts_on <= each.starts_on
      }
    }
  }

  slot = @slot_for(deadline)
  missed = slot.shutdown else return slot
  if ready_on <= missed.starts_on or ready_on <= @today { return slot }

  // A shutdown that's added later may yet be in time.
  if slot.timing == :provisional and ready_on <= deadline {
    return Slot { timing: :provisional, shutdown: none, missed }
  }

  too_soon = @open.partition_point(shutdown => shutdown.starts_on < ready_on)
  Slot { timing: :late, shutdown: @open.get(too_soon), missed }
}

pub spec fn Calendar.can_take(self, shutdown: Shutdown, ready_on: Day) -> Bool {
  Int(ready_on) <= max(Int(shutdown.starts_on), Int(@today))
}

// The day that a bundle's order is counted back from. It takes no account of today or of when the
// bundle is ready, so that an order deadline that's missed stays overdue.
pub fn Calendar.bundle_needed_on(self, deadline: Day, max_interval: Interval) -> Day {
  claim if every each in @periods { each.starts_on > deadline } {
    result == deadline
  } else {
    any last in @periods {
      spec is_far_off = (every each in @periods { each.starts_on <= last.starts_on })
        and last.ends_on < deadline
        and Int(last.starts_on) + max_interval < Int(deadline)
      last.starts_on <= deadline
        and (every each in @periods { not last.starts_on < each.starts_on <= deadline })
        and Int(result) == if is_far_off { Int(deadline) } else { Int(last.starts_on) }
    }
  }

  in_time = @periods.partition_point(period => period.starts_on <= deadline)
  last = @periods[..in_time].last() else return deadline
  another_comes_first =
    @ends_before(deadline, last) and Int(deadline - last.starts_on) > max_interval
  if another_comes_first { deadline } else { last.starts_on }
}

// The start of the shutdown that late work waits for.
pub fn Calendar.next_start(self, after: Day?) -> Day? {
  claim if result is some(day) {
    any each in @open { may_use(each, after) and each.starts_on == day }
  }

  claim every each in @open {
    if may_use(each, after) { result is some(day) and day <= each.starts_on }
  }

  @open.get(@first_usable(after))?.starts_on
}

fn Calendar.first_usable(self, after: Day?) -> Size {
  if after is some(day) { @count_starting_by(day) } else { 0 }
}

spec fn may_use(shutdown: Shutdown, after: Day?) -> Bool {
  if after is some(day) { shutdown.starts_on > day }
}

fn Calendar.count_starting_by(self, day: Day) -> Size {
  claim result <= @open.size
  claim every i in 0..@open.size { (i < result) == (@open[i].starts_on <= day) }

  @open.partition_point(shutdown => shutdown.starts_on <= day)
}
