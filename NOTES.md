# Notes

## Rules that must always hold
Rules 1 to 4 are about the readings of tubes that were still in service.

1. The faster of a tube's recent and lifetime thinning rates governs its life.
2. A thicker reading never means that metal grew back. One that's set aside changes no deadline, and
   counts again if the thinner report is withdrawn.
3. A tube that nobody measured is never given longer than the measured tubes nearest to it.
4. Too small a sample never restarts the inspection clock.
5. A reading of a tube that was already out of service changes no deadline or job.
6. Each plugged tube counts exactly once toward the limit, however often it's reported. One that was
   plugged at installation is never listed for plugging.
7. Work is planned for the last shutdown that starts by its deadline, except that no replacement is
   planned in one that can't take its bundle. If no shutdown starts in time, the work is shown as late.
   It's never dropped.
8. No tube is left off a plug list for a bundle that can't be there. While a replacement is late, every
   worn tube that there's a plug for is listed. The listed tubes never take a bundle over its limit.
9. Postponing a shutdown flags every exchanger whose deadline it would pass, and no postponement or
   changed order puts a replacement off past its deadline without a flag.
10. Passing days never change an order deadline.
11. Only an engineer sets limits and shutdown dates, and an inspector's report is never lost or
    rewritten.
12. One admin always remains.

## Other rules

### Reports
- A report needs a shutdown that has started, and that started after the bundle was installed. So
  baseline readings of a new bundle aren't taken, and its nominal wall stands in for them. Its plugs
  from the shutdown that installed it go in `plugged_at_installation`.
- A report belongs to the current bundle if its shutdown started after `installed_on`. So enter an
  old bundle's last reports before recording its replacement.
- Readings and plugs are dated by the first day of their shutdown. If a tube is read more than once
  in a shutdown, the thinnest reading counts. A plug counts from its earliest report.
- A report with a reading over one and a half times nominal gets a 400 that names the tube. That's
  only checked as it arrives, so one that's already saved still counts.
- A report that doesn't fit the bundle or its shutdown gets 409, even if a reading is too thick.

### Readings and estimates
- A tube that first reads thicker than nominal is given no more wall than nominal, but its losses
  count from that first reading.
- A tube shows `read_thicker` while its latest reading is over an earlier one, even by gauge noise.
  An exchanger's `disputed_tubes` is how many open tubes' latest readings are set aside.
- A tube that's found at or below the minimum is due from the first day of that shutdown, whatever it
  reads later.
- A plugged tube's readings count up to and including the shutdown that plugged it, for its neighbors
  too. Later ones count again if the plug is withdrawn, or taken off the bundle's list. Until then
  they're still checked and shown in their reports, and count toward the limit on readings.
- A tube that was measured before is judged by a neighbor if that neighbor was measured more
  recently and wears out sooner. So are the unmeasured tubes that would be estimated from it.
- An estimate has no further margin, however far off the measured tubes are.
- If two of an unmeasured tube's nearest tubes wear out on one day, it may be estimated from either. So
  the `wall_mm` that places it among the tubes to plug needn't be the thinner one's.

### Inspections
- A shutdown's reports together make its sample. The one in twenty is rounded up, and is of the tubes
  that weren't plugged at installation or in an earlier shutdown. Readings that are set aside are no
  part of it. A bundle whose tubes are all plugged can't have another inspection.
- A smaller sample still counts for the rates, and sets `last_measured_on` but not `last_inspected_on`.
- The longest interval is all that applies to a bundle that has no readings or no loss.
- An inspection is never due after the first open tube wears out. It stays on its shutdown's list until
  enough tubes have been read, and the next is only planned in a later shutdown.

### Plugs
- Among tubes that wear out on one day, estimates are plugged last. After that, they go by the thinnest
  `wall_mm`, and then by row and column. Plug jobs and run-to list them in this order.
- A tube to plug that wears out before `replace_by` is left off a shutdown's list just when its
  plugging and the replacement are both on time in it, even once the order deadline has passed.
- One that wears out on `replace_by` itself is in a plug job only while the replacement is late, but
  counts for flags either way.
- While a bundle is within its limit, all its plugs count against any day. So plugging a sound tube
  can make the replacement due from an earlier day, when an open tube wore out.
- Plugs are recorded even past the limit, and no more of the bundle's tubes are then listed for
  plugging. For the day that it went over, a plugged tube counts from when it wore out, if that came
  first. An open tube that wore out sooner still makes the bundle due then.
- A bundle's `plugged_at_installation` lists tubes by `row` and `column`. They're plugged from
  `installed_on`, even if a report plugs them too. If they exceed the limit, the bundle is due from then.
- A request that gives a bundle gives that whole list, and leaving it out means none. The list is saved
  and shown by row and then column, with each tube once.
- A list that has a tube outside the bundle's rows gets 400, even if the reports don't fit either.
- Changing just that list raises no flag and uses up no order, even if it leaves work late.

### Orders and replacements
- An order deadline is counted back from its shutdown even if that's over, and takes no account of when
  the bundle is ready, so one that's missed stays overdue. Adding or removing a past shutdown can
  change it.
- It's counted back from `replace_by` itself in just two cases. One is when no shutdown starts by then.
  The other is when its shutdown is the calendar's last, ends before `replace_by`, and starts more than
  `max_interval_days` before it, so that another has to come first.
- With no order, `bundle_ready_on` is `lead_time_days` from today. With one, it's `arrives_on`, but
  tomorrow at the soonest until it's `received`. A shutdown that isn't over can take the bundle if it's
  ready by the shutdown's first day, or by today.
- A replacement that misses its shutdown is late, and has no shutdown if none can take its bundle. But a
  provisional one stays provisional, with no shutdown, if the bundle is ready by its deadline.
- An exchanger has one order at most. It gets 400 if it's ordered after today, arrives before it's
  ordered, or is received and arrives after today. Its `reference` is 1 to 100 bytes, and not blank.
- Recording a bundle uses its order up if `installed_on` gets later and is on or after `ordered_on`.
  That flags nothing, and putting the old date back doesn't bring the order back.

### Shutdowns and flags
- A shutdown takes work until its last day.
- A shutdown that has reports can't be canceled or start on another day, unless all are withdrawn.
- A postponement's flag names each kind of work whose deadline it passes, even if another shutdown is
  still in time for it.
- A postponement also flags work that was already late and was waiting for that shutdown. A
  replacement waits for the one that it's planned in, and other work for the next.
- A flag's `cause` is `shutdown` if a shutdown was postponed or canceled, and `order` if an order was
  recorded, changed or canceled. An order's flag names the `shutdown` that was lost, and its
  `postponed_from` and `postponed_to` are the first days of the old and new ones.
- A provisional replacement whose bundle misses the last shutdown has none to lose, but is still
  flagged when it turns late. That's when its order slips past the deadline, and the flag names the
  shutdown that was missed. It's also when a shutdown is postponed to span the deadline, and still
  starts before the bundle is ready.
- Adding a shutdown flags nothing, and nor does changing just its last day.
- A flag stays until an engineer clears it, even if the shutdown is moved back. There's no limit on
  how many there are.

### Requests and accounts
- "Today" is the date in UTC. Every date that's entered is in 1900 or later.
- A write under /shutdowns or /exchangers gets 400 if it has a query parameter that its route doesn't
  take, and the message names the parameter. A `DELETE` there that has a body gets 400 too.
- One server is one refinery, with one calendar. Everyone who has an account sees it all.
- An account that the `ADMIN_` settings made stays removed at the next start.
