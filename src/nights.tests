// A plain version of the rule that one day's work stays on one date, which calls nothing of the
// server's. It follows one person over a month's last two dates and the next one's first two.
import time
import ./workday { Period, Shift, Workday }

// In spring and autumn, the clocks change at 02:00 or 03:00 on the month's last date.
pub table Season | month: Str | next_month: Str | offset_before: Str | offset_after: Str {
  winter         | "2027-01"  | "2027-02"       | "+01:00"           | "+01:00"
  spring         | "2024-03"  | "2024-04"       | "+01:00"           | "+02:00"
  autumn         | "2021-10"  | "2021-11"       | "+02:00"           | "+01:00"
}

// Dates are numbered from 0.
pub fn Season.date(self, on: Int) -> Text {
  if on < 2 { "{@month}-{30 + on}" } else { "{@next_month}-0{on - 1}" }
}

fn Season.midnight(self, on: Int) -> Moment {
  offset = if on < 2 { @offset_before } else { @offset_after }
  time.parse("{@date(on)}T00:00:00{offset}") else panic("that's a time")
}

// In minutes from the midnight that begins its date. A day without one is void.
pub table Arrival | minutes: Int? {
  just_before_0   | -1
  at_0            | 0
  at_0_01         | 1
  at_1            | 60
  at_1_01         | 61
  after_150       | 150
  after_151       | 151
  afternoon       | 840
  absent          | none
}

// In minutes from the midnight that ends its date.
pub table Departure | minutes: Int {
  at_23             | -60
  at_24             | 0
  after_90          | 90
  next_noon         | 780
  next_evening      | 1380
}

// A shift lasts an hour, and begins this many minutes before the work does.
pub table Roster | lead: Int? {
  free           | none
  about_to_be    | -1
  beginning      | 0
  nearly_over    | 59
  just_over      | 60
}

pub type DateIndex = Int where 0 <= it <= 3
pub data Entry { on: DateIndex, arrival: Arrival, departure: Departure, roster: Roster }

// `signed` is the days as they were when the month closed.
pub data Nights {
  season: Season,
  days: Map<Int, Workday> = Map(),
  signed: Map<Int, Workday>? = none,
}

// Each day has a break, so that it matters which of its periods are compared.
pub fn Entry.workday(self, season: Season) -> Workday {
  start = season.midnight(@on) + 1m * (@arrival.minutes else return Workday { worked: [] })
  end = season.midnight(@on + 1) + 1m * @departure.minutes
  Workday {
    scheduled: @roster.lead.map(lead => Shift { start: start - 1m * lead, minutes: 60 }),
    worked: [Period { start, end: start + 2h }, Period { start: start + 3h, end }],
  }
}

// Keeps the day, or returns the status and the code with which it's refused. For a closed date it's
// a supplement.
pub fn Nights.hand_in(edit self, on: Int, day: Workday) -> (Int, Text)? {
  // Work begins at most a minute before its shift here, and never after its date.
  if (day.scheduled?.start else day.worked.first()?.start) is some(start)
      and start < @season.midnight(on) {
    return (400, "wrong_date")
  }

  if day.worked is [first, second] and second.end - first.start > 48h {
    return (400, "day_too_long")
  }

  var after = copy self
  after.days[on] = day
  if after.has_pair((_, _, pause) => pause < 0m) { return (409, "overlap") }
  if after.has_pair((_, later, pause) => pause <= 60m and not after.is_double_shift(later)) {
    return (409, "same_day")
  }

  if @is_closed(on)
      and @signed?.get(on) is some(before)
      and overtime_in(day) < overtime_in(before) {
    return (409, "takes_away")
  }

  self = after
  none
}

pub fn Nights.is_closed(self, on: Int) -> Bool { @signed is not none and on < 2 }

fn overtime_in(day: Workday) -> Int {
  day.worked.sum(period => (period.end - period.start) / 1m) - (day.scheduled?.minutes else 0)
}

// Tries any two dates that have work, with the pause between them.
fn Nights.has_pair(self, fits: fn(Int, Int, Duration) -> Bool) -> Bool {
  @days.any((earlier, first) => @days.any((later, second) => {
    earlier < later
      and first.worked.last() is some(before)
      and second.worked.first() is some(after)
      and fits(earlier, later, after.start - before.end)
  }))
}

fn Nights.is_double_shift(self, on: Int) -> Bool {
  day = @days[on]
  day.scheduled is some(shift)
    and @season.midnight(on) <= shift.start <= day.worked[0].start < shift.start + 1h
}
