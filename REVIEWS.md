# Reviews

## 2027-01-09, after the grace (5b1940a)
**No bug found.**

### What I tried
I ran the release build on Postgres, over HTTP. For consent in advance, I moved the decision's time back in a scratch database.
- **Random histories.** 379 runs of 70 steps mixed approvals, corrections, supplements, changes of the grace and closings, against a count that went minute by minute. Each minute counted once over all reports, no approval was exceeded, requests' pages agreed with the reports, time off added up, and no closed month changed.
- **Callers.** A stranger, the wrong side, a revoked token, and one `Idempotency-Key` eight times at once. 80 races of a closing, a new grace and a supplement. A restart.
- **Odd input.** Misspelled and repeated fields, the years 0 and 9999, a leap second, paging, and control characters and emoji in a reason that was then signed.
- **Size.** With twelve open months of 75,000 timesheets each, loaded by SQL, a report took 3 seconds and each closing under 2. A report with a supplement for each of those months took 4. A month with 1,000 one-head lines for 1,000 people on each of 24 days took 1.

### For the owner to decide
README.md or NOTES.md names each of these, so none counts as a bug, but each could hurt someone. I saw them all, and the worst come first. Unless it says otherwise, the day is 5 October, the shift is 480 minutes from 06:00, the consent came at 10:00 with 100 percent time off, and the grace is 0.

1. **A manager alone can make late consent look timely again.** With 2 × 120 agreed, Anna's 06:00–16:00 is signed as in advance. A supplement for 05:00–16:00 is signed in November with `now_late_minutes` 120, and the request's page shows her as late. After another for 06:00–17:00, the page at once shows her and the approval as in advance. December lists that supplement with all zeros. SPEC.md says that such consent is always shown as late.
2. **A report and a request's page can disagree about the same minutes.** With 2 × 120 agreed, Anna's 05:00–14:30 is signed as 90 late. After a supplement for 06:00–16:00, November has 30 in advance, while the page has all 120 as late.
3. **A closed month keeps its grace,** though the ticket says that a change holds for every timesheet. With 1 × 120 agreed, October is closed with Anna's 05:57–16:00 and Ben's 06:00–14:02. After a grace of 5 is set, Ben still has the place, and Anna has 123 minutes without consent and is owed nothing. So set the grace before closing a trial month.
4. **A supplement is counted by today's grace, against minutes that were signed under another.** With 2 × 240 agreed, 05:57–16:00 is signed as 123. With a grace of 5, half an hour more adds 27, and two minutes more get `takes_away`. If it was signed with a grace of 5 that's now 0, sending the same times again adds 3 minutes and gives `now_late_minutes` 120.
5. **Promised time off can go to someone else, or to nobody.** With 1 × 120 agreed, Anna works 60 minutes and is owed 60. Once Ben's 61 are handed in, she's owed nothing. And with 1 × 60 agreed without time off and then 1 × 60 with it, 60 minutes earn none.
6. **A closed day can't be put right, or get consent.** A supplement that shortens signed overtime or changes its department gets `takes_away`. Overtime that only a supplement brings to light stays without consent unless a place was left over, since a request for its date gets `month_closed`. So the council can't attach time off to it.
7. **Time off that's reported late can settle nothing.** Anna earns 60 on 1 October and 60 on 7 October, takes 60 on 9 October, and October is closed. A supplement for 60 off on 5 October is all unmatched, so she's still owed 60, having taken all 120.
8. **Minutes can show as without consent though everyone had a fitting place.** With 1 × 60 and then 1 × 120 agreed late, and 60 and 120 worked, 60 are without consent and 60 are unused.
9. **The shift is the manager's word.** Correcting a 06:00–16:00 day's shift from 480 to 600 minutes takes its 120 minutes without consent out of the report. Only the list of timesheets shows that.
10. **The admin can act for both sides, and revoking a token doesn't undo it.** A new council account signed October and was revoked. The manager's signature then closed the month.

## 2027-01-09, a second look (c808175)
**One bug found.** I looked where the review above didn't, and its ten gaps still stand.

### Bug: one person's claim for three past years stops every open month's report
**Input.** A plant of the size that README.md gives: 3,000 people in 20 departments, with 75,000 timesheets a month. Every shift is 480 minutes from 06:00.
- On days 1 to 23 everyone works until 15:30. Each department has two approvals a day for 150 × 30 minutes, one of them with 100 percent time off.
- On days 24 and 25 everyone works until 08:15 and takes 345 minutes off, so no month leaves anything owed.
- January 2023 to December 2025 are closed, and January 2026 is open, with the same work. Its report takes 0.4 seconds.

A manager then sends 36 supplements, all for one person: 06:00–15:45 on the 3rd of each closed month. Each gets 204.

**The right answer** is January's report within seconds, with those 36 supplements and 540 more minutes without consent. SPEC.md has both sides see the report before closing, and NOTES.md takes a supplement for any closed date. README.md says that older ones are slower, but not that the report can fail. Three years is the usual time limit for a wage claim in Germany.

**What it did.** `GET /months/2026-01` got 504 "the request took too long" after 30 seconds, every time, on an idle server. So did `GET /months/2026-02`, and `GET /time-off`, even for another person. Neither side can get January's fingerprint, so neither it nor any later month can be closed.
- I found no way back through the API. Sending all 36 again with their signed times got 204, and the report still got 504. Voiding one got `takes_away`. A restart and `analyze` didn't help.
- It comes on gradually. The report took 12 seconds with just the supplement for January 2023, 18 with those for 2023, and 29.8 with those for 2023 and 2024. By contrast, 24,000 supplements for December 2025 took under 4.

This was on four cores, with Postgres 15 as `stet run` starts it. I loaded the ordinary timesheets by SQL, and sent the requests, decisions, signatures and supplements over HTTP.

### For the owner to decide
The first two follow from NOTES.md's rules for a day's date and its one shift, but neither it nor README.md warns of them. A person's two shifts can begin on one date, and a timesheet has room for only one.

1. **Clocking in just before a midnight shift loses a day, even within the grace.** The grace is 5, shifts are 480 minutes from 00:00, and 5 and 6 October each have 1 × 120 agreed in advance, with 100 percent time off. Anna works 00:00–10:00 on the 5th, and from 23:57 that night until 10:00 on the 6th. She should have 240 minutes with consent, and be owed 240. No way of sending her clocked times that I tried gives that, and each leaves the 6th's approval unused and her owed 120:
   - Sent for the 6th, the second day gets `wrong_date`.
   - Sent for the 5th, as that error asks, it gets 204 and replaces the first day, whose overtime leaves the report. The 6th's overtime then uses the 5th's approval.
   - Sent as one timesheet, the two days have 603 minutes without consent, or 123 if the shift is given as 960 minutes.

   A night shift from 22:00 has the same trouble. Someone who arrives at 00:05 has it on the later date, and that evening's timesheet replaces it.
2. **A second shift on the same date makes late consent look timely.** On 5 October Anna works 06:00–16:00 on a shift of 480, and the council agrees to 1 × 120 at 18:00, which is shown as late. She also has that night's shift, 22:00–06:00, which can only go on the same timesheet. With 960 minutes scheduled, her 120 minutes are in advance, begun at 04:00 the next day. SPEC.md says that such consent is always shown as late.
3. **With about 1.2 million open promises, a month can't be closed.** README.md only says that it takes longer. In the plant above, with time off on both approvals and none ever taken, the eighth month closed in 58 seconds with 1,104,000. With 1,242,000, the ninth's second signature got 500 for the memory limit, also after a restart, and the month stayed open. I don't count it as a bug, since that's over 400 open promises for each of 3,000 people.

### What else I tried, and found right
- **Upgrades.** Databases that were filled by the builds of 33384b7 and 82150cc kept their reports, fingerprints, requests' pages and a first signature. An old copy that was still running couldn't close a month past a new grace. A `pg_dump` and restore kept the answers and a rule of the database.
- **Failures.** Killing the server, or its database connections, at six points in a large closing. Each retry closed the month, with the same report and the same time off owed.
- **Time.** Consent by the real clock, between two people's starts. A decision whose body came four seconds after its headers. Both nights when the clocks change, and a night across a month's end.
- **Callers.** One `Idempotency-Key` for another path, body or account, after a refusal, and after a correction. 64 writers at once, 32 readers of a large report at once, and paging during corrections.
- **Odd input.** Stray fields in a supplement, NUL, half a surrogate pair and invisible reasons, other forms of a time, and odd paths and filters.
