# Overtime With Council Consent

An HTTP service on Postgres for one plant. Managers ask the works council for overtime, and the council approves, trims or refuses each line, and may require time off in return. The service matches timesheets to those approvals. Both sides see the hours worked without consent, the unused approvals and the time off still owed, and a month closes when both have signed that report. Hours that turn up after that are booked in the next open month. [NOTES.md](NOTES.md) has the rules.

## Running it
Postgres 14 or later has to be installed.

    export ADMIN_TOKEN=$(openssl rand -hex 16)
    stet run        # serves http://127.0.0.1:8080, on a development database
    stet release    # builds it into out/, to run on the Postgres that DATABASE_URL names

On a database from an earlier build, the first start copies rows out of each signed report before it serves. That takes one or two seconds for each month of 75,000 timesheets.

`HOST` and `PORT` say where it listens, and `HOSTS` lists the names that it answers to. Then, on a new database, with the same `ADMIN_TOKEN`:

```sh
call() { curl -s -X "$2" "127.0.0.1:8080$3" -H "Authorization: Bearer $1" --json "${4:-}"; echo; }
field() { python3 -c "import json, sys; print(json.load(sys.stdin)['$1'])"; }

call $ADMIN_TOKEN POST /accounts '{"name": "Meier", "role": "manager"}'
call $ADMIN_TOKEN POST /accounts '{"name": "Roth", "role": "council"}'
MANAGER=$(call $ADMIN_TOKEN POST /accounts/2/token | field token)
COUNCIL=$(call $ADMIN_TOKEN POST /accounts/3/token | field token)
call $MANAGER PUT /departments/paint '{"name": "Paint shop"}'
call $MANAGER PUT /employees/0042 '{"name": "Anna Groß"}'

# Three people for two hours each, trimmed to two for 90 minutes, with time off in return.
call $MANAGER POST /requests '{"reason": "A rush order", "lines": [
  {"department": "paint", "date": "2026-12-01", "head_count": 3, "minutes_each": 120}]}'
call $COUNCIL POST /requests/1/decision '{"refused": [], "approved": [
  {"line": 1, "head_count": 2, "minutes_each": 90, "time_off": {"percent": 100, "due_on": "2027-02-28"}}]}'

call $MANAGER PUT /timesheets/0042/2026-12-01 '{"department": "paint",
  "scheduled": {"start": "2026-12-01T07:00:00+01:00", "minutes": 480},
  "worked": [{"start": "2026-12-01T07:00:00+01:00", "end": "2026-12-01T12:00:00+01:00"},
             {"start": "2026-12-01T12:45:00+01:00", "end": "2026-12-01T17:45:00+01:00"}]}'

# 90 minutes have late consent, 30 have none, one place is unused, and 90 minutes off are owed.
call $COUNCIL GET /months/2026-12
SEEN=$(call $COUNCIL GET /months/2026-12 | field fingerprint)
call $COUNCIL POST /months/2026-12/signatures "{\"fingerprint\": \"$SEEN\"}"
call $MANAGER POST /months/2026-12/signatures "{\"fingerprint\": \"$SEEN\"}"

# Anna leaves an hour early, so 30 minutes are still owed.
call $MANAGER PUT /timesheets/0042/2027-01-04 '{"department": "paint", "time_off_minutes": 60,
  "scheduled": {"start": "2027-01-04T07:00:00+01:00", "minutes": 480},
  "worked": [{"start": "2027-01-04T07:00:00+01:00", "end": "2027-01-04T14:00:00+01:00"}]}'
call $COUNCIL GET /time-off
```

## Routes
| Who | Route | What it does |
|-|-|-|
| Admin | `POST /accounts`; `POST` or `DELETE /accounts/:id/token` | Adds an account; replaces or revokes its token |
| Any account | `GET /accounts` | Lists who acts for each side |
| Manager | `PUT /departments/:code`, `PUT /employees/:number` | Adds or renames one |
| Manager | `POST /requests`; `POST /requests/:id/withdrawal` | Asks for overtime; withdraws a pending request |
| Council | `POST /requests/:id/decision` | Puts each line, numbered from 1, in `approved` or `refused`. It may have a `note` |
| Council | `PUT /grace` | Sets the plant's grace, as in `{"minutes": 5}` |
| Manager | `PUT /timesheets/:employee/:date` | Submits or corrects a day's work and time off. A free day has no `scheduled` |
| Manager | `PUT /supplements/:employee/:date` | Does that for a closed date, with a `reason` |
| Both sides | `GET /departments`, `GET /employees`, `GET /requests?status=` | Lists them |
| Both sides | `GET /grace` | Shows the grace, in the form that sets it |
| Both sides | `GET /requests/:id` | Shows each line's approval, who used it, and whether it was late |
| Both sides | `GET /timesheets?employee=&department=&from=&to=&is_current=` | Lists every version. A supplement has its `reason` and `booked_in` |
| Both sides | `GET /months/:month`; `POST /months/:month/signatures` | Shows the report; signs its `fingerprint` |
| Both sides | `GET /time-off?employee=` | Shows what's owed today |

Amounts are in minutes. A list takes `limit`, and `after` with the last page's `next`. A write that's repeated with the same `Idempotency-Key` header is done once, apart from making a token. An error is `{"error": …}`, and has a `code` if a rule refused the request. `GET /healthz` needs no token.

## A few minutes' grace at the clock
The council sets the plant's grace, from 0 to 15 minutes. It starts at 0. On a day that has a shift:
- If work begins no more than the grace before the shift, the minutes before the shift don't count, toward overtime or toward when it began. Someone who comes earlier has all of them counted.
- If the overtime is then no more than the grace, the day has none. Otherwise all of it counts.

Open months follow a change at once, with their requests' pages and what's owed. So a report that one side signed under another grace has to be signed again. A report gives `grace_minutes`, unless that's 0. Timesheets are checked and listed by their clocked times, overtime included.

**A closed month keeps the grace that it was closed with,** in its report, on its requests' pages and in the time off that it left owed. Its supplements count by that grace too, also for `takes_away`, so no change of the grace changes what one adds. What an earlier build signed under another grace stands, and later supplements are compared with all that was signed.

## Hours that turn up after their month is closed
Send the whole day as a supplement: a timesheet's body, and a `reason` that isn't blank. It becomes that day's current timesheet. An open date gets 409 `month_open`.

**A supplement only adds.** If it has less overtime that counts, or less time off, than the day as last signed, or moves signed overtime to another department, it gets 409 `takes_away`. So a timesheet that was signed too long, or in the wrong department, can't be put right.

It's booked in the month after the last closed one, which then has to be closed before any later month. Until then another supplement can replace it, down to what was signed. The closed month's report stays as it is.

In the report of the month that it's booked in, the added minutes are rows in the usual lists, under their own date, and are in the totals. Time off that was signed as unmatched is listed again as far as it now settles something. The list `supplements` has each one's `date`, `employee`, `reason`, `added_overtime_minutes`, `added_time_off_minutes` and `now_late_minutes`. That last is the minutes signed as in advance whose consent a supplement has shown to be late, and is in no total. A later month's supplement for the same day gives those minutes again, so `now_late_minutes` can't be added up over months. A report with no supplements has no such list.

**A supplement can't make late consent look timely.** Its day's overtime begins at the earliest of its own start and the starts that the day's signed versions had, as those counted then. That goes for matching, reports, `now_late_minutes` and requests' pages, which show signed and added minutes together. The list of timesheets goes by each version's clock.

## For whoever connects a time clock
**Send work for the date on which its shift begins,** if it begins during that shift or at most four hours before it. So clocking in at 23:57 for a shift from 00:00 goes on the later date, and at 00:05 for a shift from 22:00 on the earlier. If work begins on another date than its shift, some of that shift has to be worked. Other work goes on the date on which it begins. Any other date gets 400 `wrong_date`.

A timesheet that an earlier build stored under another date stays there. To correct it in an open month, void it and send it for its shift's date. Do that before you send another day for the date that it's on, which would replace it. Once it's signed, send its supplements for the date that it's on.

**Send a night whole.** Work from 14:00 to 02:00 is one timesheet, even if the clock ends its day at midnight or the department changes.

If a person's work on one date begins 60 minutes or less after their work on an earlier date ends, it's one day's work. Whichever timesheet comes second, even as a correction, gets 409 `same_day`, which names the other, and nothing is saved. The service never joins or moves work. If the later date already has a part of the night, correct or void that timesheet first, and then send the whole night.

If the first date's month is closed, send the whole night as a supplement. The one exception is **a double shift,** where the later work begins during its own timesheet's shift, and that shift starts on that timesheet's date.

After a break of more than 60 minutes, the date is taken on the manager's word. Timesheets that are already stored aren't checked again, and their months can be reported and closed as they are.

**Two shifts on one date** go on one timesheet, with their scheduled minutes added up. It can't say where the first one ends. So if over 720 minutes are scheduled and a break lasts over 60, its overtime begins with the first minute of work that counts. The amount of overtime is the same. Timesheets that an earlier build stored keep their start until they're sent again.

**One second shift can't be recorded as it was scheduled.** Say Anna works 06:00–12:00, and comes back at 00:05 for that night's shift from 22:00. After 11 hours' rest that's a new day, so the first date's timesheet gets `wrong_date`, and so does the next date's with the shift from 22:00. Send the night for the later date, with what's left of its shift from 00:00.

## For the council
**Consent that's given during a day that may hold two shifts is shown as late, even if it was timely.** That's any day with over 720 minutes scheduled and a break of over 60 minutes, so decide before its work begins. Two shifts that come to 720 minutes or less, or have no such break, count as one, and consent after the first one's overtime can then be shown as in advance.

Matching ignores time-off conditions when it picks an approval. To be sure of time off, attach the condition to every approval for that department and date.

## What's proved
These rules hold for every input to the code that checks a day or works out a report. The proofs don't cover what's read from the database, saved there or sent as JSON, nor, apart from signing, that a route calls that code and acts on its answer. The next two sections say how those are checked.

**Timesheets.** Here a shift lasts just its scheduled minutes, since its breaks aren't known.
- **A day's date.** Work that begins in its shift, or at most four hours before it, is only accepted for that shift's date, or as a supplement where that shift was signed. Other work is only accepted for the date on which it begins. A shift only counts for another date's timesheet or work if some of it was worked.
- **Overtime by the clock.** It's exactly what was worked beyond the schedule. It begins on arrival for someone who came in early, and on a day with over 720 minutes scheduled and a break of over 60. Otherwise it begins at the first moment of work after the scheduled minutes.
- **Grace.** On any accepted timesheet, the overtime that counts and its start follow [the two rules for the grace](#a-few-minutes-grace-at-the-clock) exactly, and the rule for two shifts unless it was stored before that. Grace never adds overtime, takes none from a day without a shift, and takes at most twice its own length from any other. That reports and requests' pages apply it, and which grace each timesheet gets, is only tested.
- **Taking time off.** It's only accepted for a shift that has passed, and only as far as the day's work leaves room.
- **No shift counts twice.** The shifts on two of a person's timesheets can't overlap, unless one timesheet is void. Nor can one have work during the other's shift, if that has time off. That no minute is *worked* on both isn't proved, but the database checks it.
- **One day's work stays on one date.** Work on a later date passes as a new day exactly when it all comes more than 60 minutes after the earlier date's work, or more than 60 before it, or is a double shift.

For the last two, the proof is about comparing two timesheets. Finding the ones to compare is only tested, and checked by the database.

**Matching,** in a report and on a request's page. This relies on the database keeping one current timesheet for a person and date.
- **Each minute counts once.** A person's minutes with and without consent add up to exactly their overtime in that department on that date, apart from what's already signed.
- **No approval is exceeded.** It covers only its own department and date, no more people than its head count, and no more minutes for each than it allows.
- **No place is held back.** Nobody is left without consent while an approval has a free place for them, or their own place has room.
- **Unused approvals.** For each approval of a report's own month, the used and unused minutes add up to what was agreed. One from an earlier month isn't listed as unused again.
- **Supplements.** Nobody loses a minute of a signed place, and signed and added minutes together stay within the approval.
- **Late consent.** Each row shows when the council decided and when that person's overtime began, and is late exactly when the decision came after that. The same goes for a report's total of late minutes, and for its late mark on a partly used approval.
- **Signed as late.** If a signed row has someone's overtime begin before a consent, that consent is late for their day, in every later report and on its request's page. This rests on a check as it runs, that a day's start is never after a signed row's. Finding the starts of signed versions that have no such row, as when minutes were only signed as `now_late_minutes`, is only tested.

Finding what was signed, and working out what a supplement adds, is only tested. So is counting the places that are signed for a person's colleagues, which a report takes off the head count before it matches supplements.

**Time off that's owed.**
- **Earning it.** It's the council's percentage of all of a person's minutes under an approval, rounded up, less what their signed minutes already earned.
- **None is lost in a report.** For each person, approval and due date, what a month began with and earned is exactly what its report shows as settled or still owed. The list that it hands on has all that's still owed, to the minute. That a closing saves this list is checked by the database, and that the next month begins with it is only tested.
- **No day off settles too much.** Each counts once, settles no more than was taken, and settles only that person's overtime from earlier dates. On a closed date it can only use the minutes that a supplement adds, and those that were signed as unmatched. Finding those is only tested.
- **A day off settles all that it can, beginning with what's due first.** This is proved only of the step that settles one day off. That a report puts all of each day's minutes through that step is only tested.

**Signing.** A month is only closed with the report that was worked out in that same transaction, and whose fingerprint the caller sent. That both sides signed it, and that it's the report that's saved, isn't proved, but the database checks it.

## What's checked as it runs
Every report's totals have to add up, for the overtime and for the time off, and the signed places that it begins from have to be within their approvals. A supplemented day's overtime can't begin after any of its signed rows says. The database refuses these, whichever route or program sends them:
- **Consent.** A decision that isn't a council account's, or is backdated. An approval that's above what was asked, or isn't saved together with its decision. An edit to a request, a decision or an approval, and a line that's added or removed later.
- **Timesheets.** A minute that's worked on two of a person's timesheets, or scheduled on two, and work in a shift that has time off on another. A new timesheet that splits one day's work over two dates, apart from a double shift. Any change to a timesheet but replacing it with a new version.
- **Grace.** A change that isn't a council account's. A closing whose report doesn't give the current grace.
- **Supplements.** One for an open date, or that isn't booked in the month after the last closed one. One that takes away from its day as last signed, or misstates what was signed, both by the overtime that counts. A closing that leaves out a supplement or its added minutes, or skips the month that it's booked in.
- **Closing.** A signature by the other side's account, and any change to one. A closing that lacks a side's signature, has a request pending, keeps another report than the signed one, or doesn't carry over exactly the promises that its report shows as owed.
- **A closed month.** A new or replaced timesheet other than by a supplement, a request, a signature, and any change to its closing, to what it carried over, or to the copies of its report's rows that supplements build on.

The database doesn't check that a timesheet's totals follow from its periods, that its times fit its date, or that a signed report follows from the rows. Someone who can alter its tables can also remove its rules.

## What's only tested
- Saving a timesheet and a decision with the right values, reading the right rows for a month, a request or the tests for overlap and for a split day, and sending the result. That includes working through the open months since the last closing. Generated runs compare the server with a plain model, row by row, with two departments, with consent that's late for only some, and with supplements through three closings.
- That open months follow the grace, that closed ones and their supplements keep theirs, even if it changes during a closing, and that reports and fingerprints are unchanged while it's 0. Generated runs compare the server with the model while the grace changes between supplements and closings.
- That the route answers `same_day` just for a split day. Generated runs compare it with a second plain model, through corrections, a closing, supplements and the nights when the clocks change. Other tests send both halves at once.
- Which date a moment has at the plant, that work after a night's rest is a new day, and that a valid timesheet is accepted, for just one date. That time off comes after the overtime that it settles rests on the dates, and on the test for overlap.
- Who gets a place first, that consent in advance is used first, and that days off are taken in the order of their dates. Many more runs compare the report alone with the model.
- That added minutes fill their own signed place first, that a promise is owed in one row, and the list of supplements with its `now_late_minutes`. That over all months' reports together each minute counts once and no approval is exceeded, and that a closed month's report stays as it is.
- When time off is overdue, whether an approval that nobody used is late, the count of unused heads, the totals of unused and overdue minutes, and an approval's late mark on a request's page.
- When a month may be signed, closing through crashes, races and a stream of other writes, a supplement that arrives during a closing, and who may call each route.
- Size. A month of 75,000 timesheets, each with overtime under two approvals, took under 2 seconds to report and about 13 to close while other writes kept coming. Closing takes longer with each promise of time off that's still open: 450,000 took about 15 seconds, and copying its report's rows adds one or two. With a supplement for each of those 75,000 timesheets, the next month took about 5 seconds to report and 10 to close. A grace added under 0.2 seconds to that month's report, and about a second if every timesheet had 50 periods. test/large_plant.py runs a smaller month.
- That old supplements don't hold up an open month. No open month or request's page reads a whole signed report. With three closed years of that size, a month with a supplement for each of them took about a second to report, and one with 16,560, for every department on every day with overtime, 3 to 6. slow/three_years.py runs that, by hand.
