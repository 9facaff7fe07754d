// Compares the server with two plain models of when one of a person's days rules out another.
import json
import time { Date }
import /src/nights { Arrival, Departure, Entry, Nights, Roster, Season }
import /src/workday { Workday }
import ./helpers {
  Sides, Timesheet, at, is_refused, rule_against_timesheet, set_up_plant, timesheet, with_server,
}

with helpers

// ## Every pair of some days, hour by hour

// The whole hours between two moments, each by its start.
fn hours_between(from: Moment, until: Moment) -> Set<Moment> {
  Set.of(List.filled_by((until - from) / 1h, hour => from + 1h * hour))
}

// Each day here has at most one period.
fn hours_worked(day: Workday) -> Set<Moment> {
  period = day.worked.first() else return Set()
  hours_between(period.start, period.end)
}

fn hours_scheduled(day: Workday) -> Set<Moment> {
  shift = day.scheduled else return Set()
  if day.worked.is_empty() and day.time_off_minutes == 0 { return Set() }
  hours_between(shift.start, shift.start + 1m * shift.minutes)
}

fn takes_an_hour_of(day: Workday, other: Workday) -> Bool {
  hours_worked(day).has_any(hours_worked(other))
    or hours_scheduled(day).has_any(hours_scheduled(other))
    or (day.time_off_minutes > 0 and hours_scheduled(day).has_any(hours_worked(other)))
}

// Whether the later date's work is an hour at most from the earlier's, and doesn't begin in a shift
// of its own date.
fn goes_on_from(later: Timesheet, earlier: Timesheet) -> Bool {
  period = later.workday.worked.first() else return false
  is_double_shift = later.workday.scheduled is some(shift)
    and at(later.date, "00:00") <= shift.start <= period.start < shift.start + 1m * shift.minutes
  not is_double_shift
    and hours_worked(earlier.workday).has_any(hours_between(period.start - 2h, period.end + 2h))
}

// Each of these shifts with each of these stretches of work, with and without time off, as far as
// that makes a valid day.
fn timesheets_on(date: Str, shifts: [Str?], stretches: [Str]) -> List<Timesheet> {
  on = Date.parse(date) else panic("that's a date")
  var sheets = List<Timesheet>()
  for shift in shifts {
    for worked in stretches {
      for off in [0, 240] {
        sheet = timesheet(worked, date, shift: shift, off: off)
        _ = workday.check(sheet.workday, on, Clock.now()) catch _ { continue }
        sheets.push(sheet)
      }
    }
  }

  sheets
}

test "a day is refused just when it shares an hour of work or of a shift, or splits a day's work" {
  set_time_limit(120s)
  is_in_order = each(true, false)
  with_server(() => {
    sides = set_up_plant()
    earlier = timesheets_on(
      "2027-02-08",
      [none, "16:00", "20:00", "00:00+1"],
      ["", "20:00 to 00:00+1", "20:00 to 04:00+1", "19:00 to 01:00+1", "02:00+1 to 04:00+1"],
    )
    later = timesheets_on(
      "2027-02-09",
      [none, "20:00-1", "00:00", "04:00"],
      ["", "00:00 to 04:00", "04:00 to 08:00", "22:00-1 to 01:00"],
    )
    (firsts, seconds) = if is_in_order { (earlier, later) } else { (later, earlier) }
    for first in firsts {
      sides.record(timesheet("", seconds[0].date, shift: none))
      expect sides.submit(first).status() == 204
      for second in seconds {
        is_split = if is_in_order {
          goes_on_from(second, first)
        } else {
          goes_on_from(first, second)
        }

        if takes_an_hour_of(first.workday, second.workday)
            or takes_an_hour_of(second.workday, first.workday) {
          expect is_refused(sides.submit(second), 409, "overlap")
          expect rule_against_timesheet(second) == "timesheets_share_no_time"
        } else if is_split {
          expect rule_against_timesheet(second) == "one_day_is_never_split"
          expect is_refused(sides.submit(second), 409, "same_day")
        } else {
          expect sides.submit(second).status() == 204
        }
      }
    }
  })
}

// ## Nights around a month's end, by the model in nights.tests

// Hands in each timesheet on the server and in the model, and closes the month between the lists.
fn compare_nights(season: Season, while_open: [Entry], once_closed: [Entry] = []) {
  with_server(() => {
    sides = set_up_plant()
    var plain = Nights { season }
    for entry in while_open { compare_entry(sides, entry, edit plain) }
    sides.expect_closed(season.month)
    plain.signed = plain.days
    for entry in once_closed { compare_entry(sides, entry, edit plain) }

    listed = json.parse(sides.council.get("/timesheets?is_current=true").body).at("items").items()
    expect listed.map(row => row.at("workday").decode<Workday>())
      == plain.days.keys().sorted().map(on => plain.days[on])
  })
}

fn compare_entry(sides: Sides, entry: Entry, edit plain: Nights) {
  sheet = Timesheet { date: plain.season.date(entry.on), workday: entry.workday(plain.season) }
  var reply = sides.submit(sheet)
  if plain.is_closed(entry.on) {
    expect is_refused(reply, 409, "month_closed")
    reply = sides.supplement(sheet)
  }

  if plain.hand_in(entry.on, sheet.workday) is some((status, code)) {
    if code == "same_day" and not plain.is_closed(entry.on) {
      expect rule_against_timesheet(sheet) == "one_day_is_never_split"
    }

    expect is_refused(reply, status, code)
  } else {
    expect reply.status() == 204
  }
}

test "no order of timesheets, corrections and closing splits a day's work" (
  season: Season,
  while_open: [Entry; 30],
  once_closed: [Entry; 15],
) {
  set_time_limit(120s)
  compare_nights(season, while_open, once_closed)
}

test "each break between two dates counts as long as it really was, whichever comes first" {
  set_time_limit(120s)
  (season, departure, is_in_order) = (each(Season.all), each(Departure.all), each(true, false))
  earlier = Entry { on: 0, arrival: :afternoon, departure, roster: :free }
  var entries = List<Entry>()
  for arrival in Arrival.all {
    for roster in Roster.all {
      later = Entry { on: 1, arrival, departure: :at_23, roster }
      (first, second) = if is_in_order { (earlier, later) } else { (later, earlier) }
      entries += [Entry { ..second, arrival: :absent }, first, second]
    }
  }

  compare_nights(season, entries)
}
