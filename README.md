# Overtime With Council Consent

An HTTP service on Postgres for one plant. Managers ask the works council for overtime, and the council approves, trims or refuses each line, and may require time off in return. The service matches timesheets to those approvals. Both sides see the hours worked without consent, the unused approvals and the time off still owed, and a month closes when both have signed that report. [NOTES.md](NOTES.md) has the rules and the open questions.

## Running it
Postgres 14 or later has to be installed.

    export ADMIN_TOKEN=$(openssl rand -hex 16)
    stet run        # serves http://127.0.0.1:8080, on a development database
    stet release    # builds it into out/, to run on the Postgres that DATABASE_URL names

`HOST` and `PORT` say where it listens, and `HOSTS` lists the names that it answers to. Then, on a new database, with the same `ADMIN_TOKEN`:

```sh
call() { curl -s -X "$2" "127.0.0.1:8080$3" -H "Authorization: Bearer $1" --json "${4:-}"; echo; }
field() { python3 -c "import json, sys; print(json.load(sys.stdin)['$1'])"; }

call $ADMIN_TOKEN POST /accounts '{"name": "Meier", "role": "manager"}'
call $ADMIN_TOKEN POST /accounts '{"name": "Roth", "role": "council"}'
MANAGER=$(call $ADMIN_TOKEN POST /accounts/2/token | field token)
COUNCIL=$(call $ADMIN_TOKEN POST /accounts/3/token | field token)
call $MANAGER PUT /departments/paint '{"name": "Paint shop"}'
call $MANAGER PUT /employees/0042 '{"name": "Anna Groß"}'

# Three people for two hours each, trimmed to two for 90 minutes, with time off in return.
call $MANAGER POST /requests '{"reason": "A rush order", "lines": [
  {"department": "paint", "date": "2026-12-01", "head_count": 3, "minutes_each": 120}]}'
call $COUNCIL POST /requests/1/decision '{"refused": [], "approved": [
  {"line": 1, "head_count": 2, "minutes_each": 90, "time_off": {"percent": 100, "due_on": "2027-02-28"}}]}'

call $MANAGER PUT /timesheets/0042/2026-12-01 '{"department": "paint",
  "scheduled": {"start": "2026-12-01T07:00:00+01:00", "minutes": 480},
  "worked": [{"start": "2026-12-01T07:00:00+01:00", "end": "2026-12-01T12:00:00+01:00"},
             {"start": "2026-12-01T12:45:00+01:00", "end": "2026-12-01T17:45:00+01:00"}]}'

# 90 minutes have late consent, 30 have none, one place is unused, and 90 minutes off are owed.
call $COUNCIL GET /months/2026-12
SEEN=$(call $COUNCIL GET /months/2026-12 | field fingerprint)
call $COUNCIL POST /months/2026-12/signatures "{\"fingerprint\": \"$SEEN\"}"
call $MANAGER POST /months/2026-12/signatures "{\"fingerprint\": \"$SEEN\"}"

# Anna leaves an hour early, so 30 minutes are still owed.
call $MANAGER PUT /timesheets/0042/2027-01-04 '{"department": "paint", "time_off_minutes": 60,
  "scheduled": {"start": "2027-01-04T07:00:00+01:00", "minutes": 480},
  "worked": [{"start": "2027-01-04T07:00:00+01:00", "end": "2027-01-04T14:00:00+01:00"}]}'
call $COUNCIL GET /time-off
```

## Routes
| Who | Route | What it does |
|-|-|-|
| Admin | `POST /accounts`; `POST` or `DELETE /accounts/:id/token` | Adds an account; replaces or revokes its token |
| Any account | `GET /accounts` | Lists who acts for each side |
| Manager | `PUT /departments/:code`, `PUT /employees/:number` | Adds or renames one |
| Manager | `POST /requests`; `POST /requests/:id/withdrawal` | Asks for overtime; withdraws a pending request |
| Council | `POST /requests/:id/decision` | Puts each line, numbered from 1, in `approved` or `refused`. It may have a `note` |
| Manager | `PUT /timesheets/:employee/:date` | Submits or corrects a day's work and time off. A free day has no `scheduled` |
| Both sides | `GET /departments`, `GET /employees`, `GET /requests?status=` | Lists them |
| Both sides | `GET /requests/:id` | Shows each line's approval, who used it, and whether it was late |
| Both sides | `GET /timesheets?employee=&department=&from=&to=&is_current=` | Lists every version |
| Both sides | `GET /months/:month`; `POST /months/:month/signatures` | Shows the report; signs its `fingerprint` |
| Both sides | `GET /time-off?employee=` | Shows what's owed today |

Amounts are in minutes. A list takes `limit`, and `after` with the last page's `next`. A write that's repeated with the same `Idempotency-Key` header is done once, apart from making a token. An error is `{"error": …}`, and has a `code` if a rule refused the request. `GET /healthz` needs no token.

## What's proved
- **Matching.** Among one department's approvals and overtime for one date, each person's minutes under approvals and without consent add up to exactly their overtime. No approval covers more people, or more minutes for one person, than it allows. Nobody is left without consent while an approval has a free place for them, or their own place has room.
- **Late consent.** A person's use of an approval is marked late exactly when the time that it shows for the consent is after the one for the start of their overtime.
- **Time off.** It's the council's percentage of the minutes, rounded up. When a person takes time off, what they're owed goes down by exactly what's reported as settled, by no more than they took, and only for overtime from earlier dates. The list that a month hands on has every promise that its report shows as owed, with the same minutes.

## What's checked as it runs
- Every report's totals have to add up, for the overtime and for the time off.
- The database refuses a decision on a pending request that isn't the council's, an approval above what was asked, an edit to either, a minute on two of a person's timesheets, and a timesheet or request in a closed month. It refuses a closing that lacks a side's signature, or doesn't carry over the total that's owed, and any edit to one.

## What's only tested
- Working out from a timesheet how much overtime it has and when that began, and finding the approvals and timesheets of a department and date, and marking an approval as a whole as late.
- Who gets a place first, which promise is settled first, and putting the report together from the proved parts. Generated runs compare the server with a plain model.
- Saving and reading back the time off at a closing, also through crashes and races, and who may call each route.
- Size. A month of 75,000 timesheets, each with overtime under two approvals, took under a second to report and 7 seconds to close. test/large_plant.py runs a smaller one.
