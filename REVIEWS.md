# Reviews

## 2027-01-09, after the grace (5b1940a)
**No bug found.**

### What I tried
I ran the release build on Postgres, over HTTP. For consent in advance, I moved the decision's time back in a scratch database.
- **Random histories.** 379 runs of 70 steps mixed approvals, corrections, supplements, changes of the grace and closings, against a count that went minute by minute. Each minute counted once over all reports, no approval was exceeded, requests' pages agreed with the reports, time off added up, and no closed month changed.
- **Callers.** A stranger, the wrong side, a revoked token, and one `Idempotency-Key` eight times at once. 80 races of a closing, a new grace and a supplement. A restart.
- **Odd input.** Misspelled and repeated fields, the years 0 and 9999, a leap second, paging, and control characters and emoji in a reason that was then signed.
- **Size.** With twelve open months of 75,000 timesheets each, loaded by SQL, a report took 3 seconds and each closing under 2. A report with a supplement for each of those months took 4. A month with 1,000 one-head lines for 1,000 people on each of 24 days took 1.

### For the owner to decide
README.md or NOTES.md names each of these, so none counts as a bug, but each could hurt someone. I saw them all, and the worst come first. Unless it says otherwise, the day is 5 October, the shift is 480 minutes from 06:00, the consent came at 10:00 with 100 percent time off, and the grace is 0.

1. **A manager alone can make late consent look timely again.** With 2 × 120 agreed, Anna's 06:00–16:00 is signed as in advance. A supplement for 05:00–16:00 is signed in November with `now_late_minutes` 120, and the request's page shows her as late. After another for 06:00–17:00, the page at once shows her and the approval as in advance. December lists that supplement with all zeros. SPEC.md says that such consent is always shown as late.
2. **A report and a request's page can disagree about the same minutes.** With 2 × 120 agreed, Anna's 05:00–14:30 is signed as 90 late. After a supplement for 06:00–16:00, November has 30 in advance, while the page has all 120 as late.
3. **A closed month keeps its grace,** though the ticket says that a change holds for every timesheet. With 1 × 120 agreed, October is closed with Anna's 05:57–16:00 and Ben's 06:00–14:02. After a grace of 5 is set, Ben still has the place, and Anna has 123 minutes without consent and is owed nothing. So set the grace before closing a trial month.
4. **A supplement is counted by today's grace, against minutes that were signed under another.** With 2 × 240 agreed, 05:57–16:00 is signed as 123. With a grace of 5, half an hour more adds 27, and two minutes more get `takes_away`. If it was signed with a grace of 5 that's now 0, sending the same times again adds 3 minutes and gives `now_late_minutes` 120.
5. **Promised time off can go to someone else, or to nobody.** With 1 × 120 agreed, Anna works 60 minutes and is owed 60. Once Ben's 61 are handed in, she's owed nothing. And with 1 × 60 agreed without time off and then 1 × 60 with it, 60 minutes earn none.
6. **A closed day can't be put right, or get consent.** A supplement that shortens signed overtime or changes its department gets `takes_away`. Overtime that only a supplement brings to light stays without consent unless a place was left over, since a request for its date gets `month_closed`. So the council can't attach time off to it.
7. **Time off that's reported late can settle nothing.** Anna earns 60 on 1 October and 60 on 7 October, takes 60 on 9 October, and October is closed. A supplement for 60 off on 5 October is all unmatched, so she's still owed 60, having taken all 120.
8. **Minutes can show as without consent though everyone had a fitting place.** With 1 × 60 and then 1 × 120 agreed late, and 60 and 120 worked, 60 are without consent and 60 are unused.
9. **The shift is the manager's word.** Correcting a 06:00–16:00 day's shift from 480 to 600 minutes takes its 120 minutes without consent out of the report. Only the list of timesheets shows that.
10. **The admin can act for both sides, and revoking a token doesn't undo it.** A new council account signed October and was revoked. The manager's signature then closed the month.
