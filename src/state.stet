// The stored tables, and how to read them. The parts in state/ have the rules that every change has
// to follow, and the code that raises and checks flags.
part state/change_rules, state/flag_checks, state/flag_raising

import error
import json { Json }
import server/saved_state { Tx }
import server/store
import ./bundles { Bundle, Limits }
import ./calendar { Calendar, Period, Shutdown }
import ./days { Day, day_of, is_sooner }
import ./inspections { Inspection }
import ./jobs { Job, jobs_for }
import ./names { Name }
import ./orders { Order }
import ./outlook { Outlook, outlook_for }
import ./postponement { Passed, Postponement, has_deadline_in, is_due_in }
import ./roles

pub data Exchanger { bundle: Bundle, limits: Limits, order: Order? = none }

pub fn Exchanger.bundle_ready_on(self, today: Day) -> Day {
  orders.ready_on(@order, @limits.lead_time_days, today)
}

pub type Reason = Text where not it.is_blank() and it.size <= 1_000, "must have 1 to 1,000 bytes"

// `inspector` is a name, so that it outlasts their account.
pub data Report {
  shutdown: Name,
  inspector: Text,
  inspection: Inspection,
  withdrawn_because: Reason? = none,
}

pub data ReportIndexes { shutdown: store.Index<Name> }

pub ReportIndexes is store.Indexes<(Name, Text), Report> {
  fn add_keys(edit self, _key: (Name, Text), report: Report) {
    if report.withdrawn_because is none { @shutdown.add(report.shutdown) }
  }
}

// What changed. For an order, a flag's `shutdown` is the one that the replacement lost.
pub type Cause = shutdown | order
pub Cause is Json

pub data Flag {
  shutdown: Name,
  postponed_from: Day,
  postponed_to: Day?,
  passed: List<Passed>,
  cause: Cause = :shutdown,
}

pub type State {
  pub shutdowns: store.Table<Name, Period> = store.Table(),
  pub exchangers: store.Table<Name, Exchanger> = store.Table(),

  // These two are keyed by exchanger and id.
  pub reports: store.Table<(Name, Text), Report, store.InMemory, ReportIndexes> = store.Table(),
  pub flags: store.Table<(Name, Text), Flag> = store.Table(),

  // Each exchanger's deadlines are saved, so that a work list or a postponement doesn't have to go
  // through every tube in the refinery.
  outlooks: store.Table<Name, Outlook> = store.Table(),
}

pub State is store.Tables

pub const database = saved_state.Database<State>.new()

// Fails with 404 if there's no such shutdown.
pub fn State.shutdown(self, name: Name) -> Shutdown {
  Shutdown(name, error.found(@shutdowns.get(name)))
}

pub fn State.all_shutdowns(self) -> List<Shutdown> {
  @shutdowns.all().to_list().map(((name, period)) => Shutdown(name, period))
}

pub fn State.calendar(self, today: Day) -> Calendar {
  // It has each saved shutdown that isn't over, and no other.
  claim every shutdown: Shutdown {
    result.open.has(shutdown)
      == (@shutdowns.row(shutdown.name) == shutdown.period() and shutdown.ends_on >= today)
  }

  // And it has the days of all of them.
  claim every period: Period {
    result.periods.has(period) == any (_, saved) in @shutdowns.entries() { saved == period }
  }

  Calendar(@all_shutdowns(), today)
}

pub fn State.first_start_after(self, day: Day) -> Day? {
  claim if result is some(first) {
    first > day and any (_, period) in @shutdowns.entries() { period.starts_on == first }
  }

  claim every (_, period) in @shutdowns.entries() {
    if period.starts_on > day { result is some(first) and first <= period.starts_on }
  }

  @shutdowns.all()
    .values()
    .filter_map(period => if period.starts_on > day { some(Day(period.starts_on)) } else { none })
    .min()
}

pub fn State.has_reports_from(self, shutdown: Name) -> Bool {
  @reports.count_by(it => it.shutdown, shutdown) > 0
}

// Fails with 404 if there's no such exchanger.
pub fn State.exchanger(self, tag: Name) -> Exchanger { error.found(@exchangers.get(tag)) }

// Fails with 404 too, for a route that doesn't need the row.
pub fn State.check_exchanger_exists(self, tag: Name) {
  if not @exchangers.has(tag) { fail error.not_found() }
}

pub fn State.outlook(self, tag: Name) -> Outlook { error.found(@outlooks.get(tag)) }

pub fn State.jobs(self, tag: Name, calendar: Calendar) -> List<Job> {
  // No crew is sent to fit a bundle that isn't there.
  claim if succeeds {
    every job in result {
      if job.work == :replace and job.shutdown is some(name) {
        @exchangers.row(tag) is some(saved) and any each in calendar.open {
          each.name == name and saved.can_have_bundle_for(each, calendar.today)
        }
      }
    }
  }

  exchanger = @exchanger(tag)
  jobs_for(@outlook(tag), exchanger.limits, exchanger.bundle_ready_on(calendar.today), calendar)
}

// A shutdown that has begun can't count on a delivery that hasn't come.
spec fn Exchanger.can_have_bundle_for(self, shutdown: Shutdown, today: Day) -> Bool {
  needed_on = max(Int(shutdown.starts_on), Int(today))
  match @order {
    none => Int(today) + @limits.lead_time_days <= needed_on
    some(order) =>
      Int(order.arrives_on) <= needed_on and (order.received or shutdown.starts_on > today)
  }
}

// What has been found in the exchanger's current bundle. That leaves out withdrawn reports, and
// those from before the bundle was installed, which were of an earlier one.
pub fn State.history(self, tag: Name) -> List<Inspection> {
  // No report that counts is left out, so none of its readings or plugs can drop out here.
  claim every (key, report) in @reports.entries() {
    if key.0 == tag and @counts(tag, report) { result.has(report.inspection) }
  }

  claim every inspection in result { @has_reported(tag, inspection) }

  installed_on = @exchangers.get(tag)?.bundle.installed_on else return []
  var found = List<Inspection>()
  for row in @reports.all().under(tag) {
    invariant every (key, each) in @reports.entries() {
      if key.0 == tag and @counts(tag, each) and not _rest.rows_left().has(key) {
        found.has(each.inspection)
      }
    }

    invariant every inspection in found { @has_reported(tag, inspection) }

    report = row.value()
    if report.withdrawn_because is none and report.inspection.on > installed_on {
      found.push(report.inspection)
    }
  }

  found
}

spec fn State.counts(self, tag: Name, report: Report) -> Bool {
  report.withdrawn_because is none
    and @exchangers.row(tag) is some(exchanger)
    and report.inspection.on > exchanger.bundle.installed_on
}

spec fn State.has_reported(self, tag: Name, inspection: Inspection) -> Bool {
  any (key, report) in @reports.entries() {
    key.0 == tag and @counts(tag, report) and report.inspection == inspection
  }
}

// Call this after any change to an exchanger or its reports. A change that forgets breaks a rule.
pub fn State.refresh_outlook(edit self, tag: Name) {
  match @current_outlook(tag) {
    some(fresh) => @outlooks.put(tag, fresh)
    none => @outlooks.remove(tag)
  }
}

fn State.current_outlook(self, tag: Name) -> Outlook? {
  exchanger = try @exchangers.get(tag)
  outlook_for(exchanger.bundle, exchanger.limits, @history(tag))
}

fn State.is_up_to_date(self, tag: Name) -> Bool { @outlooks.get(tag) == @current_outlook(tag) }

// The exchangers whose deadlines were saved by a release that worked them out another way.
pub fn State.out_of_date(self) -> List<Name> {
  @exchangers.all().keys().filter(tag => not @is_up_to_date(tag))
}
