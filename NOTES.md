# Notes

## Rules that must always hold
1. Over all months' reports together, no overtime minute is counted twice or goes missing. It's under exactly one approval, or shown as without consent.
2. Over all months' reports together, an approval never covers more people, or more minutes for a person, than the council agreed to, nor another department or date.
3. Consent that was given after the overtime began is always shown as late.
4. Time off that I'm owed only goes away when I take it afterward, or when the overtime is matched anew in an open month. Closing a month never erases it, and no minute off settles twice.
5. Only the council gives consent, never for more than was asked, and its answer is final.
6. A month closes only when both sides have signed the same, current report, and then that report never changes.
7. No order of handing in or correcting timesheets splits one day's work over two dates, even if both arrive at once. Only a break of more than 60 minutes begins a new day. The one exception is a double shift. Timesheets that are already stored stay as they are.
8. A supplement only adds to what was signed. It never changes a closed month's report, nor takes a signed place from anyone.
9. A supplement that arrives during a closing is either in the report that both sides signed, or booked in the next month.
10. Only the council sets the grace.
11. Grace never adds overtime to a day, and takes none from a day without a shift.
12. Until a grace is set, every report and fingerprint is as it was before there was one.
13. Old supplements never keep an open month from being read and closed.
14. Once a signed report shows consent as late for someone's day, nothing makes it look timely.
15. No change of the grace changes what a supplement adds.

## Other rules
- A line's hours are an amount for each person on one date, and not a window on the clock or a pool. Three heads for two hours lets three people work up to two hours each. One person can't use another's share.
- Overtime is the minutes worked in a day beyond those scheduled for it. It begins on arrival for someone who starts before their shift, and otherwise once the scheduled minutes have been worked. But if over 720 minutes are scheduled and a break lasts over 60, it begins with the first minute of work that counts. A timesheet that was stored before that rule keeps its start until it's sent again.
- On a day with a shift, work that begins no more than the grace before it counts only from the shift's start, and overtime that's then no more than the grace is none. Wherever these rules speak of overtime, they mean what counts. Only the checks on a timesheet and the list of timesheets go by the clock.
- Open months go by the current grace. A closed month keeps the one that it was closed with, and its supplements count by that too. A month that was closed empty keeps the grace of the month that closed it.
- If consent comes while overtime is under way, all of that person's minutes under it are late. So for someone who arrives earlier than the grace allows and stays two hours late, consent at noon is late for all of it.
- Consent given in advance is matched first, the longest approval first, and then the earliest decided. Late consent is matched to what's left, in the order in which it was given. A consent that's in advance for some and late for others takes part in both rounds, so its places go to the former first.
- An approval's places go to those with the most overtime still uncovered. Ties go by personnel number, compared as text.
- Matching doesn't try every split. Everyone is covered if each has a long enough place, in approvals that came before any of them began their overtime. Otherwise it may show minutes as without consent that another split would cover:
  - *With late consent,* even if each person has a place that fits. Two people work 60 and 120 minutes, with 1 × 60 agreed in advance or first, and 1 × 120 agreed late. The short place goes to the longer overtime, so each has 60 minutes left, and the late place covers only one of them. One more late consent would cover the other.
  - *Where approvals have to be added together.* Two people work 70 and 60 minutes, with 1 × 60, 1 × 40 and 1 × 30 agreed. 10 minutes are left, though 40 and 30 would fit.
- Matching ignores time-off conditions. With 1 × 60 agreed without time off, and then 1 × 60 with it, someone who works 60 minutes is owed nothing. And in an open month, a colleague's timesheet with longer overtime can take a person's place, and the time off with it.
- Overtime without consent earns no time off. Only a condition of the council's does, which it can attach to a late consent too.
- Lateness goes by when the council's decision reached the service. An approval as a whole is late if it was late for anyone who used it, or if nobody did and it came after its date.
- A request may be for a past date in an open month. It can't be edited, and any manager may withdraw it while it's pending. Any council account decides for the council.
- Dates are those in Europe/Berlin. Work that begins during its shift, or at most four hours before it, belongs to the date on which that shift begins. Other work belongs to the date on which it began. That goes for all the work on a timesheet, even past midnight, but work that resumes after 11 hours' rest on a later date than the timesheet's is a new day. A timesheet has one department, and spans at most 48 hours. If its work and its shift begin on different dates, some of that shift has to be worked.
- A stored timesheet stays on its date. If it's signed under another date than its shift's, that date still takes a supplement whose work begins in or near that shift. The shift's times may be corrected, so long as it overlaps the signed one and begins on the same date.
- Someone who is late for a night shift may work it after a later date's work. Those are one day's work too if they're 60 minutes or less apart, and never a double shift.
- One day's work that goes on for over 48 hours, or has over 50 periods, fits on no timesheet. Its rest is refused on a later date too, unless it's a double shift.
- A timesheet is for time that has passed, in whole minutes. A mistaken one is voided by a correction with no work and no time off. Overtime that breaks the law's limits is recorded like any other.
- A shift is taken on the manager's word, as the hours are. A timesheet doesn't give its breaks, so it lasts just its scheduled minutes.
- Time off is scheduled time that wasn't worked, and is marked on that day's timesheet once the shift has passed. It settles what's due first, and then the oldest overtime. Any more than was owed is shown as unmatched, and isn't set against later overtime. It does settle earlier overtime that a supplement brings.
- A shift can't overlap the shift on another of that person's timesheets, nor the work there if it has time off. Whichever comes second is refused. A void timesheet holds no shift.
- A timesheet that has an overlap and also splits a day's work is refused for the overlap.
- Time off has to be due after its line's date. It's overdue from the day after it's due, and stays owed. A past month's report shows it as it stood at that month's end.
- A month can be signed once it's over, no request for it is pending, and each earlier month that has a timesheet, a supplement booked in it, or a request that wasn't withdrawn, is closed. Earlier months that have none of those close with it.
- A closed month takes no more ordinary timesheets, requests or consent, and can't be reopened. Nothing checks that all timesheets are in. One that's missing or too short at the closing takes a supplement, even if its month was closed empty.
- A supplement is booked in the month after the last closed one. It has to pass every other check on a timesheet, and is then compared with its day as last signed, where a missing day is empty. Its reason can't be blank, and has at most 2,000 characters, as a request's does.
- A supplement's added overtime first fills the room in that person's own signed place. The places that no signed report has used are then matched among that month's supplements, by their added minutes. Nobody gets two places in one approval.
- A supplemented day's overtime begins at the earliest of its own start and the starts that its signed versions had, as those counted then. A version that had no overtime, or was replaced before it was signed, has none.
- A supplement that an earlier build signed under its booking month's grace stands as it counted then, and later ones are compared with all that was signed. If one that was waiting then counts less than was signed, it adds none.
- Time off is earned on all of a person's minutes under an approval, rounded up once. A supplement earns that less what was earned there before, with the same due date and in the same row.
- Added time off, and time off that signed reports left unmatched, settle what's owed in the order of their dates. The latter is listed again only as far as it now settles something. A day that has both gets one row, and its added minutes are used first. What was signed as settled stands.
- A night that's stored in halves has to be mended from its later date before a supplement can give it whole. If that date is closed too, and its half was signed as overtime, a supplement can't take that away.
- Closing a large month can take a minute if other writes keep coming, and those may wait up to 15 seconds for it. A closing that takes longer than that by itself needs a quiet moment. A write that gets 503 with `Retry-After` wasn't saved, and can be sent again.
- A signature only counts while the report is the one that was signed. It can't be taken back, even by revoking its account's token.
- A revoked token is refused at once, but a request that had already begun with it may still finish.
- Both sides trust the admin, who can make an account for either side, or take a new token for someone's account and act in their name.
- Both sides see everything. The admin sees only the accounts.
- A request has at most 1,000 lines, a line at most 100,000 heads, and time off is 1 to 1,000 percent. Dates are in the years 2000 to 2199.
