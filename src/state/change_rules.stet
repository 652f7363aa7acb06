// The rules that every change to the tables has to follow.
part of state

pub State is saved_state.Stored {
  keeps_members = true

  fn rules(before: State, after: State, edit tx: Tx) {
    // A new table won't compile until it's listed here, as a reminder to give it rules.
    State { shutdowns: _, exchangers: _, reports: _, flags: _, outlooks: _ } = after

    // These are checked on every write.
    guard_roles(before, after, edit tx)
    guard_shutdowns(before, after, edit tx)
    guard_sizes(after, edit tx)

    // The rest are also proved of every route. That only works if the `proved require` is here.
    kept_flagged = tx.keeps_rule(
      "a postponement flags every exchanger whose deadline it passes",
      flags_postponements(before, after),
    )
    proved require kept_flagged

    kept_orders = tx.keeps_rule(
      "an order that puts a replacement off flags it",
      flags_orders(before, after, day_of(tx.now)),
    )
    proved require kept_orders

    kept_reports = tx.keeps_rule("a report stays as it was written", keeps_reports(before, after))
    proved require kept_reports

    kept_dated = tx.keeps_rule(
      "a new report is dated by its shutdown's first day",
      dates_new_reports(before, after),
    )
    proved require kept_dated

    kept_plausible = tx.keeps_rule(
      "no new reading is over 1.5 times nominal",
      has_plausible_readings(before, after),
    )
    proved require kept_plausible

    kept_fresh =
      tx.keeps_rule("saved deadlines are never out of date", refreshes_deadlines(before, after))
    proved require kept_fresh
  }
}

// ## Roles

fn guard_roles(before: State, after: State, edit tx: Tx) {
  is_engineer = tx.role >= roles.engineer_rank

  same_calendar = is_unchanged(before.shutdowns, after.shutdowns)
  tx.guard_rule("only an engineer changes the calendar", is_engineer or same_calendar)

  same_exchangers = is_unchanged(before.exchangers, after.exchangers)
  tx.guard_rule("only an engineer changes an exchanger", is_engineer or same_exchangers)

  same_flags = keeps_old_rows(before.flags, after.flags)
  tx.guard_rule("only an engineer clears a flag", is_engineer or same_flags)

  same_reports = keeps_old_rows(before.reports, after.reports)
  tx.guard_rule("only an engineer withdraws a report", is_engineer or same_reports)
}

// No row was added, edited or removed. The closure is only called for one that was.
fn is_unchanged<K: store.SavedKey, V: Copy + Owned + Equal>(
  before: store.Table<K, V>,
  after: store.Table<K, V>,
) -> Bool {
  after.all_changes(before, (_, _, _) => false)
}

// Rows may have been added, but none was edited or removed.
fn keeps_old_rows<K: store.SavedKey, V: Copy + Owned + Equal, By: store.Indexes<K, V>>(
  before: store.Table<K, V, store.InMemory, By>,
  after: store.Table<K, V, store.InMemory, By>,
) -> Bool {
  after.all_old_rows(before, _ => false)
}

// ## Shutdowns

fn guard_shutdowns(before: State, after: State, edit tx: Tx) {
  dates_hold = after.shutdowns.all_changes(before.shutdowns, (name, was, now) => {
    was?.starts_on == now?.starts_on or not before.has_reports_from(name)
  })

  tx.guard_rule(
    "a shutdown that has reports keeps its first day",
    dates_hold,
    message: "That shutdown has reports, so only its end can change.",
  )

  are_apart = after.shutdowns.all_changes(before.shutdowns, (name, _, changed) => {
    period = changed else return true
    after.shutdowns.all()
      .to_list()
      .all(((other, dates)) => other == name or not dates.overlaps(period))
  })

  tx.guard_rule("shutdowns don't overlap", are_apart, message: "That overlaps another shutdown.")
}

// ## Sizes

fn guard_sizes(after: State, edit tx: Tx) {
  tx.guard_rule(
    "at most 1,000 shutdowns",
    after.shutdowns.size() <= 1_000,
    message: "There are too many shutdowns.",
  )
  tx.guard_rule(
    "at most 5,000 exchangers",
    after.exchangers.size() <= 5_000,
    message: "There are too many exchangers.",
  )
}

// ## Flags

// The work of a shutdown that's canceled waits for the next one.
fn flags_postponements(before: State, after: State) -> Bool {
  after.shutdowns.all_changes(before.shutdowns, (name, old_period, new_period) => {
    from = old_period?.starts_on else return true
    if new_period is some(period) {
      period.starts_on <= from or after.has_flagged_all(name, from, period.starts_on)
    } else {
      after.has_flagged_all(name, from, after.first_start_after(from))
    }
  })
}

// An order that a new bundle uses up has done its job.
fn flags_orders(before: State, after: State, today: Day) -> Bool {
  after.exchangers.all_changes(before.exchangers, (tag, old_row, new_row) => {
    was = old_row else return true
    now = new_row else return true
    now.order == was.order
      or now.order is none and now.bundle.installed_on > was.bundle.installed_on
      or after.has_flagged_order(tag, was.order, today)
  })
}

// ## Reports

// A saved report may be withdrawn, and nothing else.
fn keeps_reports(before: State, after: State) -> Bool {
  after.reports.all_changes(before.reports, (_, old_report, new_report) => {
    was = old_report else return true
    now = new_report else return false
    Report { ..now, withdrawn_because: none } == was
  })
}

fn dates_new_reports(before: State, after: State) -> Bool {
  after.reports.all_changes(before.reports, (_, old_report, new_report) => {
    report = new_report else return true
    old_report is not none
      or after.shutdowns.get(report.shutdown)?.starts_on == report.inspection.on
  })
}

fn has_plausible_readings(before: State, after: State) -> Bool {
  after.reports.all_changes(before.reports, ((tag, _), old_report, new_report) => {
    if old_report is not none { return true }
    report = new_report else return true
    nominal = after.exchangers.get(tag)?.bundle.nominal_wall_mm else return false
    report.inspection.readings.all(reading => 2 * reading.wall_mm.units <= 3 * nominal.units)
  })
}

// ## Deadlines

fn refreshes_deadlines(before: State, after: State) -> Bool {
  after.exchangers.all_changes(before.exchangers, (tag, _, _) => after.is_up_to_date(tag))
    and after.reports.all_changes(before.reports, ((tag, _), _, _) => after.is_up_to_date(tag))
    and after.outlooks.all_changes(before.outlooks, (tag, _, _) => {
      // The first two skip a tag that was tested above, since a large bundle takes a while.
      after.exchangers.get(tag) != before.exchangers.get(tag)
        or after.reports.count_under(tag) != before.reports.count_under(tag)
        or after.is_up_to_date(tag)
    })
}
