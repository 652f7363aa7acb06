# Reviews

Bugs 1 to 3 have since been fixed, and so have the findings on readings of plugged tubes and on previews
that were saved. The rest stand.

## 2027-01-08, at f3afbb7

Two bugs were found. Everything here was seen on the built server.

Unless an example says otherwise, today is 2027-01-08. A shutdown named now runs from 2027-01-04 to
2027-01-25, and y2019, y2022, y2025, y2030 and y2033 each run from 1 to 20 March. The bundle has one
row, and was installed on 2016-03-01 with a 2 mm wall. Its minimum is 1 mm, its plug limit 1, its
fraction 0.5, its longest interval 3,650 days and its lead time 200 days. It has no order.

### Bugs, worst first

**1. An account whose name is an email address can't be removed, so it keeps its access.**

- Input: the admin ada sends `POST /accounts` with
  `{"name": "bob@example.com", "password": "a long password", "role": "engineer"}`, and gets 201. Bob
  logs in. Ada sends `DELETE /accounts/bob@example.com`.
- Right answer: 204, and then 401 for Bob's token. README.md says that an admin removes "anyone's but
  their own", and there's no other way to end someone's access.
- What it did: 404 `not_found`, also with `%40` for the `@`, with his id, and after a restart. His token
  still changed an exchanger's limits, and he could still log in. The same went for `bob@plant`, and
  for an admin named `eve@example.com`, who could then remove ada.

**2. When worn tubes tie at the plug limit, none of them is listed, though there are plugs to spare
and the new bundle can't be there.**

- Input: three tubes read 0.5, 1.0 and 1.9 in now. Then `GET /shutdowns/now/work`.
- Right answer: column 1, at half its minimum wall, is to be plugged in now. No plug has been used, and
  the replacement misses now and waits for y2030. NOTES.md's rule 12 is "No tube is left off a plug list
  for a bundle that can't be there", and the only worn tubes that it excuses are those beyond the limit.
  README.md's "just the open ones that wear out before then" describes what the program does, and
  conflicts with that rule on a tie.
- What it did: the work list is empty. The exchanger has only a late inspection and a late replacement,
  both in y2030, and only run-to for a later shutdown lists the tube. With a better reading of 1.001 in
  column 2, column 1 is listed in now.
- Ties are usual, since an estimate shares its source's day. Take 20 rows of 20, with a limit of 20. In
  now, read rows and columns 2, 6, 10, 14 and 18 at 1.9, but row 10, column 10 at 0.5. That work list is
  empty too, with all 20 plugs unused.

### For the owner to decide

No written rule forbids these, and several are deliberate, but each could hurt a user.

- **Reading a plugged tube can clear overdue work.** Column 1 of five reads 1.7 in y2019, and is plugged.
  The inspection is due by 2022-08-29 and the replacement by 2026-02-27. That tube alone, now out of
  service, reads 1.7 again in y2025. They move to 2029-02-26 and 2046-02-28, and neither is late.
- **So can reading one that was plugged at installation,** which is NOTES.md's open question. With a
  limit of 2, column 4 of five is in the list, and column 5 reads 1.25 in y2025. `replace_by` is
  2028-02-29. Once column 4 reads 2.0 it's null, and the bundle leaves /orders.
- **An old reading vouches for tubes for good.** With a limit of 3, column 3 of nine reads 2.0 in y2019,
  and column 1 reads 1.25 in y2025. Columns 3 to 9 never wear out, and no replacement is due.
- **Sampling different tubes hides a speed-up.** With two tubes and a limit of 0, 1.95 in y2022 and 1.5
  in y2025 give `replace_by` 2028-06-30 if they're of one tube, and 2034-03-01 if one is of each.
- **Gauge noise can add eleven years.** With a limit of 0, one tube reads 1.95 in y2019 and 1.6 in y2022.
  Then 1.7 in y2025 moves `replace_by` from 2027-04-22 to 2038-08-30, and the tube isn't disputed.
- **Going over the limit can put a replacement off.** Three tubes read 0.9, 1.9 and 1.9 in y2022, and
  column 3 is plugged in now. `replace_by` is 2022-03-01. Plugging column 1 too makes it 2027-01-04. If
  the bundle has been received, the job goes from late to on time.
- **Moving a shutdown earlier can cost five years, with no flag.** The calendar is y2025, y2028 and
  y2033. A bundle is due by 2029-01-07, and arrives on 2028-02-25. Starting y2028 on 20 February makes
  the replacement late, in y2033, and the reply's `flagged` is empty.
- **A mistyped `installed_on` passes for a replacement.** Changing the list of plugs means sending that
  date again. With 2026 for 2016, the reply is 200, and no reading or reported plug counts any more.
- **A misspelled preview is saved.** `?Preview=true` or `?preveiw=true` moves the shutdown, and the
  reply doesn't say whether it was saved.
- **A journal that's cut short after a crash still opens.** Cut in half, it gave 37 of 100 reports, and
  the log spoke only of 118 torn bytes. After a clean stop, the server refuses to start on such a file.

### What else was tried, with no fault found

- A separate model of the dates and jobs, over 6,000 random steps on 320 exchangers: reports,
  withdrawals, bundles, lists of plugs, orders, moves and cancellations, many within days of today.
  Jobs, paged work lists, run-to's count, and who is in /orders and /deliveries all agreed. No
  postponement, cancellation or changed order made work late without a flag.
- Odd numbers, dates from 1900 to 9999, unknown and repeated fields, odd names, and other lists' cursors.
- Strangers, an inspector on others' routes, repeated idempotency keys, and eight callers at once.
- Three kills amid writes, which lost no accepted report. A second server on the same data is refused,
  and data reached through a link opens.
- 5,000 exchangers of 2,000 tubes with 1,000 shutdowns, and bundles of 10,000 tubes with every tube read
  or plugged. The slowest request that was timed took 0.08 s, and a restart took 1.9 s.

## 2027-01-08, again, at d37f9ce

This looked where the first review didn't, and found two more bugs, both smaller than its two. The code
hasn't changed, so those are still open. The examples have the same defaults as above. The clock was
moved in a scene that runs the real `main`, and everything else was seen on the built server.

### Bugs, worst first

**3. A missed order deadline stops being overdue when the shutdown that it missed ends.**

- Input: the calendar is y2025, y2027, y2030 and y2033, each from 1 to 20 March. Four tubes read 1.25,
  1.3, 1.34 and 1.8 in y2025, so `replace_by` is 2029-01-07. Nothing is ordered. `GET /orders` on
  2027-03-20, and again the next day.
- Right answer: `order_by` is 2026-08-13 on both days, and `days_left` goes from -219 to -220. NOTES.md
  says that "one that's missed stays overdue", and so did the owner's ticket on orders (cb258ea).
  NOTES.md counts back from the bundle's own deadline only "if no shutdown starts by" it, and y2027
  does. If that means just the shutdowns that aren't over, its two sentences conflict here.
- What it did: overnight, `order_by` became 2028-06-21, `days_left` went from -219 to 458, and
  `missed_shutdown` became null. The bundle fell below one that's on time with 376 days left, in a list
  that's "most urgent first". Its `timing` is still `late`, but nothing says that the order is overdue.
- Without moving the clock: in place of y2027, have a shutdown from 2026-12-20 to today. `days_left` is
  -219. Make it end yesterday, and that's 530.

**4. Repeating `POST /accounts` with its idempotency key doesn't get the first reply.**

- Input: an admin twice sends `{"name": "bob", "password": "a long password", "role": "inspector"}`,
  with `idempotency-key: hire-bob`.
- Right answer: the same 201 twice. README.md says, with no exception, "A write that repeats an
  `idempotency-key` header gets its first reply".
- What it did: 201, and then 409 `already_done`. Nothing is lost or done twice, so it may be README.md
  that should change. A repeated `POST /password` gets 401, since its token has ended.

### For the owner to decide

- **A short stop soon after a shutdown wipes out a fast rate.** With a limit of 0, one tube reads 1.95
  in y2022 and 1.5 in y2025, so `replace_by` is 2028-06-30. It reads 1.5 again in a stop on 2025-03-25,
  and that becomes 2034-04-18. Had it read 1.45, within gauge noise, it would be 2025-10-27.
- **Entering an old inspection can do the same.** In place of that stop, add 1.55 for y2019. The 1.95 is
  set aside, and `replace_by` is 2034-03-01. `disputed_tubes` is 0 and `read_thicker` is false, so
  nothing shows that a reading was set aside.
- **A sample that finds only a worn tube can earn the longest interval.** With a limit of 5, twenty tubes
  read 1.95 in y2019, and the inspection is due by 2029-02-26. In now, just column 10 is read, at 0.9.
  Once columns 9 to 11 are plugged, as listed, it's due by 2037-01-01. No open tube has been read since
  2019.
- **"Nearest" is counted in steps, and a diagonal is one.** In nine rows of nine, row 1, column 7 reads
  0.9 in now, and row 6, column 6 reads 2.0. Row 1, column 1 is 6 pitches from the worn tube and 7.07
  from the sound one, but never wears out. That breaks NOTES.md's rule 3 if it means distance.
- **A short calendar has a sound tube plugged now.** The calendar is just y2025 and now. Four tubes read
  1.97, 1.99, 1.99 and 1.99 in y2025. The work list for now plugs column 1, as `provisional`, though it's
  good until 2316. Orders have an exception for deadlines so far off, and plugs don't.
- **A mistyped nominal wall cancels a replacement.** Put bug 3's bundle again with 1.2 for 2. Every saved
  reading is then over nominal, but the reply is 200, and `replace_by` is null.
- **A preview is saved if it's asked for in the wrong place.** `?preview=true` on an order records it, and
  `DELETE /shutdowns/y2030` with the body `{"preview": true}` cancels the shutdown.

### What else was tried, with no fault found

- Data written by builds of four earlier releases, with 600 exchangers, after a clean stop and after a
  kill followed by nine starts that were killed too. Deadlines, jobs, tubes, reports and lists matched a
  fresh server's. Flags, roles, tokens and idempotency keys carried over. The last two releases refuse
  data that has both an order and a list of plugs, and leave it whole.
- The clock, over six years and a day back: a shutdown's first and last days, a delivery that never
  comes, and the end of the calendar. A token had expired by 51 days, which README.md doesn't mention.
- 35 account names with accents, other scripts and URL characters. Each that was taken could log in
  and be removed. Twelve other kinds of write, and reports of up to 10,000 readings, repeat exactly.
- A data file that can't grow. The write gets 507, and every accepted report is there after a kill.
- 5,000 exchangers of 10,000 tubes, each with 9,000 to plug. The slowest request that was timed took
  1.4 s, and a restart took 20 s. One bundle with 200,000 readings over 999 shutdowns answered 40 callers
  at once, each within 2 s.
- The example in README.md, run as it's written.
