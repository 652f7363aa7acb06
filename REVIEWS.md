# Reviews

## 2027-01-08, at f3afbb7

Two bugs were found. Everything here was seen on the built server.

Unless an example says otherwise, today is 2027-01-08. A shutdown named now runs from 2027-01-04 to
2027-01-25, and y2019, y2022, y2025, y2030 and y2033 each run from 1 to 20 March. The bundle has one
row, and was installed on 2016-03-01 with a 2 mm wall. Its minimum is 1 mm, its plug limit 1, its
fraction 0.5, its longest interval 3,650 days and its lead time 200 days. It has no order.

### Bugs, worst first

**1. An account whose name is an email address can't be removed, so it keeps its access.**

- Input: the admin ada sends `POST /accounts` with
  `{"name": "bob@example.com", "password": "a long password", "role": "engineer"}`, and gets 201. Bob
  logs in. Ada sends `DELETE /accounts/bob@example.com`.
- Right answer: 204, and then 401 for Bob's token. README.md says that an admin removes "anyone's but
  their own", and there's no other way to end someone's access.
- What it did: 404 `not_found`, also with `%40` for the `@`, with his id, and after a restart. His token
  still changed an exchanger's limits, and he could still log in. The same went for `bob@plant`, and
  for an admin named `eve@example.com`, who could then remove ada.

**2. When worn tubes tie at the plug limit, none of them is listed, though there are plugs to spare
and the new bundle can't be there.**

- Input: three tubes read 0.5, 1.0 and 1.9 in now. Then `GET /shutdowns/now/work`.
- Right answer: column 1, at half its minimum wall, is to be plugged in now. No plug has been used, and
  the replacement misses now and waits for y2030. NOTES.md's rule 12 is "No tube is left off a plug list
  for a bundle that can't be there", and the only worn tubes that it excuses are those beyond the limit.
  README.md's "just the open ones that wear out before then" describes what the program does, and
  conflicts with that rule on a tie.
- What it did: the work list is empty. The exchanger has only a late inspection and a late replacement,
  both in y2030, and only run-to for a later shutdown lists the tube. With a better reading of 1.001 in
  column 2, column 1 is listed in now.
- Ties are usual, since an estimate shares its source's day. Take 20 rows of 20, with a limit of 20. In
  now, read rows and columns 2, 6, 10, 14 and 18 at 1.9, but row 10, column 10 at 0.5. That work list is
  empty too, with all 20 plugs unused.

### For the owner to decide

No written rule forbids these, and several are deliberate, but each could hurt a user.

- **Reading a plugged tube can clear overdue work.** Column 1 of five reads 1.7 in y2019, and is plugged.
  The inspection is due by 2022-08-29 and the replacement by 2026-02-27. That tube alone, now out of
  service, reads 1.7 again in y2025. They move to 2029-02-26 and 2046-02-28, and neither is late.
- **So can reading one that was plugged at installation,** which is NOTES.md's open question. With a
  limit of 2, column 4 of five is in the list, and column 5 reads 1.25 in y2025. `replace_by` is
  2028-02-29. Once column 4 reads 2.0 it's null, and the bundle leaves /orders.
- **An old reading vouches for tubes for good.** With a limit of 3, column 3 of nine reads 2.0 in y2019,
  and column 1 reads 1.25 in y2025. Columns 3 to 9 never wear out, and no replacement is due.
- **Sampling different tubes hides a speed-up.** With two tubes and a limit of 0, 1.95 in y2022 and 1.5
  in y2025 give `replace_by` 2028-06-30 if they're of one tube, and 2034-03-01 if one is of each.
- **Gauge noise can add eleven years.** With a limit of 0, one tube reads 1.95 in y2019 and 1.6 in y2022.
  Then 1.7 in y2025 moves `replace_by` from 2027-04-22 to 2038-08-30, and the tube isn't disputed.
- **Going over the limit can put a replacement off.** Three tubes read 0.9, 1.9 and 1.9 in y2022, and
  column 3 is plugged in now. `replace_by` is 2022-03-01. Plugging column 1 too makes it 2027-01-04. If
  the bundle has been received, the job goes from late to on time.
- **Moving a shutdown earlier can cost five years, with no flag.** The calendar is y2025, y2028 and
  y2033. A bundle is due by 2029-01-07, and arrives on 2028-02-25. Starting y2028 on 20 February makes
  the replacement late, in y2033, and the reply's `flagged` is empty.
- **A mistyped `installed_on` passes for a replacement.** Changing the list of plugs means sending that
  date again. With 2026 for 2016, the reply is 200, and no reading or reported plug counts any more.
- **A misspelled preview is saved.** `?Preview=true` or `?preveiw=true` moves the shutdown, and the
  reply doesn't say whether it was saved.
- **A journal that's cut short after a crash still opens.** Cut in half, it gave 37 of 100 reports, and
  the log spoke only of 118 torn bytes. After a clean stop, the server refuses to start on such a file.

### What else was tried, with no fault found

- A separate model of the dates and jobs, over 6,000 random steps on 320 exchangers: reports,
  withdrawals, bundles, lists of plugs, orders, moves and cancellations, many within days of today.
  Jobs, paged work lists, run-to's count, and who is in /orders and /deliveries all agreed. No
  postponement, cancellation or changed order made work late without a flag.
- Odd numbers, dates from 1900 to 9999, unknown and repeated fields, odd names, and other lists' cursors.
- Strangers, an inspector on others' routes, repeated idempotency keys, and eight callers at once.
- Three kills amid writes, which lost no accepted report. A second server on the same data is refused,
  and data reached through a link opens.
- 5,000 exchangers of 2,000 tubes with 1,000 shutdowns, and bundles of 10,000 tubes with every tube read
  or plugged. The slowest request that was timed took 0.08 s, and a restart took 1.9 s.
