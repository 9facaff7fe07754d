# Overtime With Council Consent

This is an HTTP service for one German plant, which shows whether the overtime that was worked had the works council's consent. Managers ask for overtime, and the council approves, trims or refuses each line, and may require time off in return. The service matches timesheets to those approvals. Both sides see the hours worked without consent, the unused approvals and the time off that's still owed, and a month closes when both have signed that report.

## From a request to a closed month
You need Stet, and Postgres 14 or later. The example also uses curl 7.82 or later, and Python 3. Start the server, which listens on http://127.0.0.1:8080 and makes its own development database:

    export ADMIN_TOKEN=a-token-just-for-trying-it
    stet run

Then run this in a second shell with the same `ADMIN_TOKEN`, while the database is still new:

```sh
call() { curl -sS -X "$2" "127.0.0.1:${PORT:-8080}$3" -H "Authorization: Bearer $1" --json "${4:-}"; }
field() { python3 -c "import json, sys; print(json.load(sys.stdin)['$1'])"; }

# The admin makes an account for each side, and the manager names a department and an employee.
ID=$(call "$ADMIN_TOKEN" POST /accounts '{"name": "Meier", "role": "manager"}' | field id)
MANAGER=$(call "$ADMIN_TOKEN" POST /accounts/$ID/token | field token)
ID=$(call "$ADMIN_TOKEN" POST /accounts '{"name": "Roth", "role": "council"}' | field id)
COUNCIL=$(call "$ADMIN_TOKEN" POST /accounts/$ID/token | field token)
call $MANAGER PUT /departments/paint '{"name": "Paint shop"}'
call $MANAGER PUT /employees/0042 '{"name": "Anna Groß"}'

# The manager asks for three people for two hours each. The council allows two for 90 minutes,
# with as much time off in return.
REQUEST=$(call $MANAGER POST /requests '{"reason": "A rush order", "lines": [
  {"department": "paint", "date": "2025-12-01", "head_count": 3, "minutes_each": 120}]}' | field id)
call $COUNCIL POST /requests/$REQUEST/decision '{"approved": [
  {"line": 1, "head_count": 2, "minutes_each": 90, "time_off": {"percent": 100, "due_on": "2026-02-28"}}]}'

# Anna works ten hours on a shift of eight, and a week later takes an hour off.
call $MANAGER PUT /timesheets/0042/2025-12-01 '{"department": "paint",
  "scheduled": {"start": "2025-12-01T07:00:00+01:00", "minutes": 480},
  "worked": [{"start": "2025-12-01T07:00:00+01:00", "end": "2025-12-01T12:00:00+01:00"},
             {"start": "2025-12-01T12:45:00+01:00", "end": "2025-12-01T17:45:00+01:00"}]}'
call $MANAGER PUT /timesheets/0042/2025-12-08 '{"department": "paint", "time_off_minutes": 60,
  "scheduled": {"start": "2025-12-08T07:00:00+01:00", "minutes": 480},
  "worked": [{"start": "2025-12-08T07:00:00+01:00", "end": "2025-12-08T14:00:00+01:00"}]}'

# Both sides read the report, and sign its fingerprint.
call $COUNCIL GET /months/2025-12 | python3 -c "import json, sys
for name, minutes in json.load(sys.stdin)['report']['total_minutes'].items(): print(name, minutes)"
SEEN=$(call $COUNCIL GET /months/2025-12 | field fingerprint)
call $COUNCIL POST /months/2025-12/signatures "{\"fingerprint\": \"$SEEN\"}" | field status
call $MANAGER POST /months/2025-12/signatures "{\"fingerprint\": \"$SEEN\"}" | field status
```

It prints the report's totals in minutes, and the month's status after each signature. The consent is late because you gave it after the day was worked. The 30 minutes off that Anna is still owed are carried into the next month.

```text
overtime 120
with_consent_in_advance 0
with_late_consent 90
without_consent 30
unused_approvals 90
time_off_carried_in 0
time_off_earned 90
time_off_settled 60
time_off_owed 30
time_off_overdue 0
open
closed
```

For real use, `stet release` builds the server into out/. Give it a secret `ADMIN_TOKEN`, such as `openssl rand -hex 16` prints, and its database in `DATABASE_URL`. `HOST` and `PORT` say where it listens, and `HOSTS` lists the names that it answers to.

## Routes
| Who | Route | What it does |
|-|-|-|
| Admin | `POST /accounts`; `POST` or `DELETE /accounts/:id/token` | Adds an account; replaces or revokes its token |
| Any account | `GET /accounts` | Lists who acts for each side |
| Manager | `PUT /departments/:code`, `PUT /employees/:number` | Adds or renames one |
| Manager | `POST /requests`; `POST /requests/:id/withdrawal` | Asks for overtime; withdraws a pending request |
| Council | `POST /requests/:id/decision` | Puts each line, numbered from 1, in `approved` or `refused`. It may have a `note` |
| Council | `PUT /grace` | Sets the plant's grace, as in `{"minutes": 5}` |
| Manager | `PUT /timesheets/:employee/:date` | Submits or corrects a day's work and time off. A free day has no `scheduled` |
| Manager | `PUT /supplements/:employee/:date` | Does that for a closed date, with a `reason` |
| Both sides | `GET /departments`, `GET /employees`, `GET /requests?status=`, `GET /grace` | Shows them |
| Both sides | `GET /requests/:id` | Shows each line's approval, who used it, and whether it was late |
| Both sides | `GET /timesheets?employee=&department=&from=&to=&is_current=` | Lists every version, by date and then oldest first |
| Both sides | `GET /months/:month`; `POST /months/:month/signatures` | Shows the report; signs its `fingerprint` |
| Both sides | `GET /time-off?employee=` | Shows what's owed today |

Amounts are in minutes. A list takes `limit`, and `after` with the last page's `next`. A write that's repeated with the same `Idempotency-Key` header is done once, apart from making a token. An error is `{"error": …}`, and has a `code` if a rule refused the request. `GET /healthz` needs no token. [NOTES.md](NOTES.md) has the rules in detail, such as who gets a place in an approval.

## Hours that turn up after their month is closed
Send the whole day as a supplement, which is a timesheet with a `reason`. It's booked in the month after the last closed one, whose report shows what it adds. The closed month's report stays as it is.

A supplement only adds. If it has less overtime or time off than the day as last signed, or moves signed overtime to another department, it gets 409 `takes_away`. So a timesheet that was signed too long, or in the wrong department, can't be put right.

## For the council
**You can let a few minutes at the clock pass.** The grace starts at 0, and can be up to 15 minutes. It has two effects on a day that has a shift:
- If work begins no more than the grace before the shift, the minutes before the shift don't count, toward overtime or toward when it began. Someone who comes earlier has all of them counted.
- If the overtime is then no more than the grace, the day has none. Otherwise all of it counts.

**Set the grace before you close a month.** Open months follow a change at once, so their reports have to be signed again. A closed month keeps the grace that it was closed with, and its supplements count by that too.

**Decide before work begins on a day that may hold two shifts.** That's any day with over 720 minutes scheduled and a break of over 60. Its overtime begins with the first minute of work that counts, so consent during that day is shown as late, even if it was timely.

**To be sure of time off, attach the condition to every approval** for that department and date. Matching ignores those conditions when it picks an approval.

## For whoever connects a time clock
**Send work for the date on which its shift begins,** if it begins during that shift or at most four hours before it. So clocking in at 23:57 for a shift from 00:00 goes on the later date, and at 00:05 for a shift from 22:00 on the earlier. Other work goes on the date on which it begins. If work and its shift begin on different dates, some of that shift has to be worked. Work that resumes on a later date after 11 hours' rest is a new day. Any other date gets 400 `wrong_date`, and dates are those in Europe/Berlin.

**Send a night whole.** Work from 14:00 to 02:00 is one timesheet, even if the clock ends its day at midnight or the department changes. If a person's work on two dates is 60 minutes or less apart, whichever timesheet comes second gets 409 `same_day`, which names the other. The service never joins or moves work. So correct or void the later date's part first, and then send the whole night, as a supplement if its month is closed. After a longer break, the date is taken on the manager's word.

**A double shift is two days,** if the later work begins during its own timesheet's shift, and that shift starts on that timesheet's date.

**Two shifts that begin on one date go on one timesheet,** with their scheduled minutes added up.

## Limits
- Two shifts that come to 720 minutes or less, or have no break of over 60, count as one. Consent that came after the first one's overtime can then be shown as in advance.
- One kind of second shift can't be recorded as it was scheduled. Say Anna works 06:00–12:00, and comes back at 00:05 for that night's shift from 22:00. With that shift, the night gets `wrong_date` on both dates. Send it for the later date, with what's left of its shift from 00:00.
- A month of 75,000 timesheets with overtime took under 2 seconds to report, and about 13 to close while other writes kept coming. With a supplement for each of them, the next month took about 5 and 10. After three closed years of that size, a month with 16,560 supplements took 3 to 6 seconds to report.
- Closing takes longer with each promise of time off that's still open. A month closed in 58 seconds with 1,104,000 of them, but with 1,242,000 it ran out of memory and stayed open.

## What's proved
These rules hold for every input to the code that checks a day, matches overtime or works out a report. The proofs don't cover reading from the database, saving there or sending JSON, nor that a route calls that code, apart from signing.

**Timesheets**
- A day is only accepted for its shift's date or its own, by the rule above, or as a supplement where that shift was signed. The part about 11 hours' rest is only tested.
- Overtime is exactly what was worked beyond the schedule, and it and its start follow the rules for the grace and for two shifts. Grace never adds overtime, takes none from a day without a shift, and takes at most twice its own length from any other.
- Time off is only accepted for a shift that has passed, and only as far as the day's work leaves room.
- When two of a person's days are compared, their shifts can't overlap unless one day is void, and neither can have work in the other's shift if that has time off. They pass as two days exactly when their work is over 60 minutes apart, or is a double shift.

**Matching,** which relies on the database keeping one current timesheet for a person and date
- A person's minutes with and without consent add up to exactly their overtime that isn't signed yet.
- An approval covers only its own department and date, no more people than its head count, and no more minutes for each than it allows. That includes the places and minutes that are already signed, and nobody loses any of those.
- Nobody is left without consent while an approval has a free place for them, or their own place has room.
- The used and unused minutes of a month's own approvals add up to what was agreed, and an earlier month's isn't listed as unused again.
- Consent is shown as late exactly when it came after that person's overtime began, in each row, in the total, and on a partly used approval. Once a signed row shows it as late, it stays late. That rests on a check on every call, that a day's start is never after a signed row's.

**Time off**
- What's earned is the council's percentage of a person's minutes under an approval, rounded up, less what their signed minutes earned.
- What a month began with and earned is exactly what its report shows as settled or still owed, promise by promise, and it hands on all that's still owed.
- Each day off counts once, settles no more than was taken, and settles only that person's overtime from earlier dates.
- The step that settles a day off settles all that it can, beginning with what's due first.

**Signing**
- A month is only closed with the report that was worked out in that same transaction, and whose fingerprint the caller sent.

## What's checked as it runs
Every report's totals have to add up, and the signed places that it begins from have to be within their approvals. The database also has [rules of its own](src/database/rules.stet), whichever program writes to it. They cover who decides, signs and sets the grace, overlapping and split days, what a supplement adds, what a closing keeps and carries over, and that none of the record is edited later. They don't check that a timesheet's totals follow from its periods, that its times fit its date, or that a signed report follows from the rows. Someone who can alter the tables can also remove the rules.

## What's only tested
- Saving and reading the right rows is only tested. That includes finding a day's neighbors, choosing and applying its grace, finding what was signed and how many people have a signed place, working out what a supplement adds, and beginning a month with what the last one left owed. Generated runs compare the server with two plain models, through corrections, supplements, changes of the grace and closings.
- Tests check the order in which places are given and days off are taken, and that a report puts all of each day off through the proved step.
- Over several months together, they check that each minute counts once, that no approval is exceeded, that a closed report stays as it is, and that consent stays late where it was only signed as `now_late_minutes`. They also check that no open month or request's page reads a whole signed report.
- They check the other parts of reports and requests' pages, such as what's overdue, the unused heads and the list of supplements.
- They check that a valid timesheet is accepted, which date a moment has at the plant, when a month may be signed, who may call each route, and closing through crashes and races.

`stet prove` checks the proofs, and `stet test --scripts` runs the tests, the example above and a smaller busy month. slow/three_years.py runs three years at full size, by hand.

## A database from an earlier build
The first start copies rows out of each signed report before it serves, which takes one or two seconds for each month of 75,000 timesheets. Signed reports and their fingerprints stay as they were. Stored timesheets aren't checked again, so their months can be reported and closed as they are.
- **A timesheet under another date than its shift's** stays there. In an open month, void it and send it for its shift's date, before you send another day for the date that it's on, which would replace it. Once it's signed, send its supplements for the date that it's on.
- **A night that's stored in halves** is mended from its later date first. If that half was signed as overtime, a supplement can't take it away.
- **A day that may hold two shifts** keeps the start that its overtime had, until it's sent again.
- **A supplement that was signed under the grace of the month that it was booked in** stands, and later ones are compared with all that was signed. One that's still waiting counts by its date's grace, and adds nothing if that's less than was signed.
