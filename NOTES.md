# Notes

## Rules that must always hold
1. Over all months' reports together, no overtime minute is counted twice or goes missing. It's under exactly one approval, or shown as without consent.
2. Over all months' reports together, an approval never covers more people, or more minutes for a person, than the council agreed to, nor another department or date.
3. Consent that was given after the overtime began is always shown as late. Once a signed report shows it as late for someone's day, nothing makes it look timely.
4. Time off that someone is owed only goes away when they take it afterward, or when the overtime is matched anew in an open month. Closing a month never erases it, and no minute off settles twice.
5. Only the council gives consent, never for more than was asked, and its answer is final.
6. A month closes only when both sides have signed the same, current report, and then that report never changes.
7. No order of handing in or correcting timesheets splits one day's work over two dates, even if both arrive at once. Only a break of more than 60 minutes, or a double shift, begins a new day.
8. A supplement only adds to what was signed, and takes no signed place from anyone. One that arrives during a closing is either in the report that both sides signed, or booked in the next month.
9. Old supplements never keep an open month from being read and closed.
10. Only the council sets the grace. It never adds overtime to a day, takes none from a day without a shift, and no change of it changes what a supplement adds.

## Other rules
These are the ones that neither SPEC.md nor README.md gives.

**Accounts**
- Both sides see everything, and the admin sees only the accounts. Both trust the admin, who can make an account for either side, or take a new token for someone's account and act in their name.
- A revoked token is refused at once, but a request that had already begun with it may still finish.

**Requests**
- A line's hours are an amount for each person on one date, and not a window on the clock or a pool. Three heads for two hours lets three people work up to two hours each.
- A request may be for a past date in an open month. It can't be edited, and any manager may withdraw it while it's pending. Any council account decides for the council.
- A request has at most 1,000 lines, and a line at most 100,000 heads. Time off is 1 to 1,000 percent, and has to be due after its line's date.
- A request's or a supplement's reason has at most 2,000 characters, and a supplement's can't be blank. Dates are in the years 2000 to 2199.

**Timesheets**
- A timesheet is for time that has passed, in whole minutes, and has one department. A mistaken one is voided by a correction with no work and no time off.
- It spans at most 48 hours, and has at most 50 periods. The rest of a longer day is refused on a later date too, unless it's a double shift. Overtime that breaks the law's limits is recorded like any other.
- A shift is taken on the manager's word, as the hours are. A timesheet doesn't give its breaks, so it lasts just its scheduled minutes.
- Overtime begins on arrival for someone who starts before their shift, and otherwise once the scheduled minutes have been worked. README.md gives the exceptions for the grace and for two shifts.
- Timesheets are checked and listed by their own clocked times. Everything else goes by the overtime that counts.
- No minute can be worked on two of a person's timesheets. Their shifts can't overlap either, nor can one have work in the other's shift if that has time off. Whichever comes second gets `overlap`, even if it also splits a day's work. A void timesheet holds no shift.
- Someone who is late for a night shift may work it after a later date's work. Those two are never a double shift.

**Matching**
- Lateness goes by when the council's decision reached the service. If that's while overtime is under way, all of that person's minutes under it are late. So for someone who arrives earlier than the grace allows and stays two hours late, consent at noon is late for all of it.
- An approval as a whole is late if it was late for anyone who used it, or if nobody did and it came after its date.
- Consent given in advance is matched first, the longest approval first, and then the earliest decided. Late consent is matched to what's left, in the order in which it was given. A consent that's in advance for some and late for others takes part in both rounds.
- An approval's places go to those with the most overtime still uncovered, and nobody gets two. Ties go by personnel number, compared as text. So in an open month, a colleague's longer overtime can take a person's place, and the time off with it.
- Matching doesn't try every split. Everyone is covered if each has a long enough place, in approvals that came before any of them began their overtime. Otherwise it may show minutes as without consent that another split would cover:
  - *With late consent,* even if each person has a place that fits. Two people work 60 and 120 minutes, with 1 × 60 agreed in advance or first, and 1 × 120 agreed late. The short place goes to the longer overtime, so each has 60 minutes left, and the late place covers only one of them. One more late consent would cover the other.
  - *Where approvals have to be added together.* Two people work 70 and 60 minutes, with 1 × 60, 1 × 40 and 1 × 30 agreed. 10 minutes are left, though 40 and 30 would fit.

**Time off**
- Only a condition of the council's earns time off, and it can attach one to a late consent too. Overtime without consent earns none.
- Time off is marked on the timesheet of the day on which it's taken. It settles what's due first, and then the oldest overtime. Any more than was owed is shown as unmatched, and isn't set against later overtime.
- It's overdue from the day after it's due, and stays owed. A past month's report shows it as it stood at that month's end.

**Closing**
- A month can be signed once it's over, no request for it is pending, and each earlier month that has a timesheet, a supplement booked in it, or a request that wasn't withdrawn, is closed. Earlier months that have none of those close with it, and keep its grace. Nothing checks that all timesheets are in.
- A signature counts whenever the report is the one that was signed, even after a correction that's undone. It can't be taken back, even by revoking its account's token.
- A report gives `grace_minutes` unless that's 0, and the list `supplements` unless that's empty.
- A closed month takes no more ordinary timesheets, requests or consent, and can't be reopened. So overtime that a supplement brings can only use the places that were left over.
- Closing a large month can take a minute if other writes keep coming, and those may wait up to 15 seconds for it. A closing that takes longer than that by itself needs a quiet moment. A write that gets 503 with `Retry-After` wasn't saved, and can be sent again.

**Supplements**
- Any closed date takes one, even if its month was closed empty, and an open date gets `month_open`. It has to pass every other check on a timesheet, and is then compared with its day as last signed, where a missing day is empty.
- It becomes that day's current timesheet, and is listed with its `reason` and `booked_in`. Until that month is closed, another can replace it, down to what was signed.
- A day that was signed under another date than its shift's takes a supplement there whose work begins in or near that shift. The shift's times may be corrected, so long as it overlaps the signed one and begins on the same date.
- The added minutes are rows in the report's usual lists, under their own date, and are in its totals. A request's page shows signed and added minutes together.
- Added overtime first fills the room in that person's own signed place. The places that no signed report has used are then matched among that month's supplements, by their added minutes. The time off that it earns is owed in the same row as what was earned there before.
- A supplemented day's overtime begins at the earliest of its own start and the starts that its signed versions had, as those counted then. A version that had no overtime, or was replaced before it was signed, has none.
- The list `supplements` has each one's `date`, `employee`, `reason`, `added_overtime_minutes`, `added_time_off_minutes` and `now_late_minutes`. That last is the minutes signed as in advance whose consent has turned out to be late. It's in no total, and a later month's supplement for that day gives it again, so it can't be added up over months.
- Added time off, and time off that signed reports left unmatched, settle what's owed in the order of their dates. The latter is listed again only as far as it now settles something. A day that has both gets one row, and its added minutes are used first. What was signed as settled stands, so added time off may find nothing left that it can settle.
