# Notes

## Open questions
SPEC.md is a brief, so each of these was decided here. An inspection engineer should confirm them.

- **Is a replacement on time if its order deadline has passed?** It's shown so, since nothing records
  orders or spares, and its tubes are listed for plugging in case no bundle comes. Worn tubes beyond
  the plug limit aren't. If orders were recorded, the list could say which of the two to do.
- **How cautious is an estimate?** An unmeasured tube is as bad as the worst of the measured tubes
  nearest to it, with no further margin. An old reading stands until a newer one right beside it is
  worse. And rates come from one tube's readings, so if each shutdown samples different tubes, a
  recent speed-up isn't seen. The alternative is to let old readings expire, and to compare neighbors.
- **What if a bundle has no readings, or shows no loss?** It has no remaining life to take a
  fraction of. So each exchanger also has a longest interval between inspections.
- **Should moving a shutdown earlier flag anything?** It doesn't, since it's no postponement. But one
  that's moved into the past takes no more work, so its jobs can become late with no flag. Any move
  earlier also brings its order deadlines forward, perhaps into the past.
- **Can a new bundle have plugs from the shutdown that installed it?** They're refused, as its
  baseline readings are, so they don't count until the next shutdown. To take them, a report would
  have to say which bundle it's of.
- **Who uses one server?** One refinery, with one calendar. Everyone who has an account sees it all.

## Rules that must always hold
1. The faster of a tube's recent and lifetime thinning rates governs its life.
2. A thicker reading never means that metal grew back.
3. A tube that nobody measured is never given longer than the measured tubes nearest to it.
4. Each plugged tube counts exactly once toward the limit, however often it's reported.
5. Work is planned for the last shutdown that starts by its deadline. If none does, it's shown as
   late, and never dropped.
6. Postponing a shutdown flags every exchanger whose deadline it would pass.
7. Only an engineer sets limits and shutdown dates, and an inspector's report is never lost or
   rewritten.
8. A reading that's set aside changes no deadline, and withdrawing the report that it contradicts
   makes it count again.
9. Too small a sample never restarts the inspection clock.
10. One admin always remains.

## Other rules
- A tube that first reads thicker than nominal is given no more wall than nominal, but its losses
  count from that first reading.
- A tube shows `read_thicker` while its latest reading is over an earlier one, even by gauge noise.
- A tube whose wall is exactly at the minimum is worn out. One that's found so is due from the
  first day of that shutdown, whatever it reads later.
- A plugged tube's readings still count as evidence about its neighbors.
- A tube that was measured before is judged by a neighbor if that neighbor was measured more
  recently and wears out sooner. So are the unmeasured tubes that would be estimated from it.
- Readings and plugs are dated by the first day of their shutdown. If a tube is read more than once
  in a shutdown, the thinnest reading counts.
- The remaining life that sets an inspection is that of the worst open tube, counted from the
  last shutdown that counts as one. A bundle whose tubes are all plugged can't have another.
- While a bundle is within its limit, all its plugs count against any day. So plugging a sound tube
  can make the replacement due from an earlier day, when an open tube wore out.
- Plugs are recorded even past the limit. The bundle is then due from the day that it went over, and
  no more of its tubes are listed for plugging. A plugged tube counts from the day that it wore out,
  if that came first, and an open tube that wore out sooner still makes it due then.
- A report needs a shutdown that has started, and that started after the bundle was installed. So
  baseline readings of a new bundle aren't taken, and its nominal wall stands in for them.
- A report that doesn't fit the bundle or its shutdown gets that 409, even if a reading is too thick.
- "Today" is the date in UTC.
- A report belongs to the current bundle if its shutdown started after `installed_on`. So enter an
  old bundle's last reports before recording its replacement.
- A shutdown takes work until its last day. An inspection stays on its list until enough tubes have
  been read.
- Tubes aren't listed for plugging in the shutdown that their bundle comes out in, unless they're
  late, the replacement is provisional, or its order deadline has passed.
- If a replacement is late, its order deadline is counted back from the bundle's own deadline.
- A postponement also flags work that was already late and was waiting for that shutdown.
- A flag stays until an engineer clears it, even if the shutdown is moved back. There's no limit on
  how many there are.
- Canceling a shutdown flags what postponing it to the next one would.
- A shutdown that has reports keeps its first day and can't be canceled, unless all are withdrawn.
- Accounts come from an admin. One that the `ADMIN_` settings made stays removed at the next start.
