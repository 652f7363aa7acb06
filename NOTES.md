# Notes

## Open questions
None.

## Rules that must always hold
1. The faster of a tube's recent and lifetime thinning rates governs its life.
2. A thicker reading never means that metal grew back.
3. A tube that nobody measured is never given longer than the measured tubes nearest to it.
4. Each plugged tube counts exactly once toward the limit, however often it's reported.
5. Work is planned for the last shutdown that starts by its deadline. If none does, it's shown as
   late, and never dropped. Only a replacement goes elsewhere, and only because of rule 11.
6. Postponing a shutdown flags every exchanger whose deadline it would pass.
7. Only an engineer sets limits and shutdown dates, and an inspector's report is never lost or
   rewritten.
8. A reading that's set aside changes no deadline, and withdrawing the report that it contradicts
   makes it count again.
9. Too small a sample never restarts the inspection clock.
10. One admin always remains.
11. No replacement is planned in a shutdown that can't take its bundle, and none is dropped.
12. No tube is left off a plug list for a bundle that can't be there.
13. No postponement or changed order puts a replacement off past its deadline without a flag.
14. A tube that was plugged at installation is never listed for plugging.
15. An empty `plugged_at_installation` changes no deadline or job.
16. While a replacement is late, no worn tube goes unlisted if there's a plug left for it, and the
    listed tubes never take a bundle over its limit.
17. A reading of a tube that was already out of service changes no deadline or job. Rules 1 to 3 and 8
    are about the other readings.
18. Passing days never change an order deadline.

## Other rules
- A tube that first reads thicker than nominal is given no more wall than nominal, but its losses
  count from that first reading.
- A tube shows `read_thicker` while its latest reading is over an earlier one, even by gauge noise.
- A tube whose wall is exactly at the minimum is worn out. One that's found so is due from the
  first day of that shutdown, whatever it reads later.
- A rate comes from one tube's readings. So if each shutdown samples different tubes, a recent
  speed-up isn't seen.
- An estimate has no further margin, and old readings don't expire.
- If two of an unmeasured tube's nearest tubes wear out on one day, it may be estimated from either. So
  the `wall_mm` that places it among the tubes to plug needn't be the thinner one's.
- Each exchanger has a longest interval, which is all that applies if it has no readings or no loss.
- A reading of a tube that's out of service still counts toward a bundle's limit on readings.
- A tube that was measured before is judged by a neighbor if that neighbor was measured more
  recently and wears out sooner. So are the unmeasured tubes that would be estimated from it.
- Readings and plugs are dated by the first day of their shutdown. If a tube is read more than once
  in a shutdown, the thinnest reading counts.
- The remaining life that sets an inspection is that of the worst open tube, counted from the
  last shutdown that counts as one. A bundle whose tubes are all plugged can't have another.
- While a bundle is within its limit, all its plugs count against any day. So plugging a sound tube
  can make the replacement due from an earlier day, when an open tube wore out.
- Plugs are recorded even past the limit. The bundle is then due from the day that it went over, and
  no more of its tubes are listed for plugging. A plugged tube counts from the day that it wore out,
  if that came first, and an open tube that wore out sooner still makes it due then.
- A report needs a shutdown that has started, and that started after the bundle was installed. So
  baseline readings of a new bundle aren't taken, and its nominal wall stands in for them. Its plugs
  from the shutdown that installed it go in `plugged_at_installation`.
- A tube that's in `plugged_at_installation` twice is saved once. A report may still plug it, and it
  stays plugged from `installed_on`.
- A bundle whose list has a tube outside its rows gets that 400, even if its reports don't fit either.
- Changing just that list raises no flag and uses up no order, even if it leaves work late.
- A report that doesn't fit the bundle or its shutdown gets that 409, even if a reading is too thick.
- "Today" is the date in UTC.
- A report belongs to the current bundle if its shutdown started after `installed_on`. So enter an
  old bundle's last reports before recording its replacement.
- A shutdown takes work until its last day. An inspection stays on its list until enough tubes have
  been read.
- Worn tubes beyond the plug limit aren't listed for plugging, even if the replacement is late. Only
  run-to lists them.
- A tube to plug that wears out before `replace_by` is left off a shutdown's list just when its
  plugging and the replacement are both on time in it, even once the order deadline has passed.
- An order deadline takes no account of when the bundle is ready, so one that's missed stays overdue.
  Adding a past shutdown to the calendar can change it, and so can removing one.
- Recording a bundle uses its order up if `installed_on` gets later and is on or after `ordered_on`.
  That flags nothing, and putting the old date back doesn't bring the order back.
- An order's dates, like all that are entered, are in 1900 or later.
- A postponement also flags work that was already late and was waiting for that shutdown. A
  replacement waits for the one that it's planned in, and other work for the next.
- A provisional replacement whose bundle misses the last shutdown has none to lose, but is still
  flagged when it turns late. That's when its order slips past the deadline, and the flag names the
  shutdown that was missed. It's also when a shutdown is postponed to span the deadline, and still
  starts before the bundle is ready.
- New limits, passing days and moving a shutdown earlier flag nothing, even if that leaves work late
  or an order overdue. Nor does adding a shutdown, or changing just its last day.
- A flag stays until an engineer clears it, even if the shutdown is moved back. There's no limit on
  how many there are.
- Canceling a shutdown flags what postponing it to the next one would.
- A shutdown that has reports keeps its first day and can't be canceled, unless all are withdrawn.
- One server is one refinery, with one calendar. Everyone who has an account sees it all.
- Accounts come from an admin. One that the `ADMIN_` settings made stays removed at the next start.
