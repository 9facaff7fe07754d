import time { Date }
import ./matching { Overtime }
import ./values { Grace, Minutes, SomeMinutes }

fn moment(text: Str) -> Moment { time.parse(text) else panic("that's a time") }
fn date(text: Str) -> Date { Date.parse(text) else panic("that's a date") }

// On 2027-02-01, at the plant. An hour from 24 on is in the days after.
fn at(hour: Int) -> Moment { moment("2027-02-01T00:00:00+01:00") + 1h * hour }

fn shift_at(hour: Int) -> Shift { Shift { start: at(hour), minutes: 480 } }

fn day_of(hours: [(Int, Int)], time_off_minutes: Minutes = 0) -> Workday {
  worked = hours.map(((start, end)) => Period { start: at(start), end: at(end) })
  Workday { scheduled: shift_at(7), worked, time_off_minutes }
}

fn overtime_in(day: Workday, on: Str = "2027-02-01", now: Moment = at(9000)) -> Overtime? {
  check(day, date(on), now).overtime()
}

test "overtime begins when the scheduled minutes have been worked" {
  expect overtime_in(day_of([(7, 12), (13, 18)])) == Overtime { minutes: 120, began_at: at(16) }
  expect overtime_in(day_of([(7, 15), (17, 18)])) == Overtime { minutes: 60, began_at: at(17) }
  expect overtime_in(day_of([(9, 17)])) is none
  expect overtime_in(day_of([])) is none
}

test "overtime before the shift begins on arrival" {
  expect overtime_in(day_of([(5, 15)])) == Overtime { minutes: 120, began_at: at(5) }
}

test "the nights when the clocks change are an hour shorter and an hour longer" {
  spring = Period {
    start: moment("2027-03-27T22:00:00+01:00"),
    end: moment("2027-03-28T06:00:00+02:00"),
  }

  autumn = Period {
    start: moment("2027-10-30T22:00:00+02:00"),
    end: moment("2027-10-31T06:00:00+01:00"),
  }

  expect overtime_in(Workday { worked: [spring] }, "2027-03-27")?.minutes == 420
  expect overtime_in(Workday { worked: [autumn] }, "2027-10-30")?.minutes == 540
}

test "work belongs to the plant's date on which it began, unless it's in or near its shift" {
  expect overtime_in(day_of([(0, 9)])) succeeds
  expect overtime_in(day_of([(22, 26), (27, 32)])) succeeds
  expect overtime_in(day_of([(-1, 9)])) fails :wrong_date
  expect overtime_in(day_of([(24, 30)])) fails :wrong_date
  expect overtime_in(day_of([(7, 15), (31, 39)])) fails :wrong_date
  expect overtime_in(day_of([]), "2027-02-03") fails :wrong_date
}

test "a shift from another date counts only if some of it was worked" {
  early = Workday { ..day_of([(23, 32)]), scheduled: shift_at(24) }
  expect overtime_in(early, "2027-02-02")?.minutes == 60
  late = Workday { ..day_of([(0, 9)]), scheduled: shift_at(-2) }
  expect overtime_in(late, "2027-01-31")?.minutes == 60
  expect overtime_in(Workday { ..day_of([(19, 28)]), scheduled: shift_at(24) })?.minutes == 60
  expect overtime_in(Workday { ..day_of([(16, 24)]), scheduled: shift_at(24) }) fails :wrong_date
  expect overtime_in(Workday { ..day_of([(6, 14)]), scheduled: shift_at(-2) }) fails :wrong_date
}

test "after a late start in the night, work that follows a rest is the next date's" {
  expect overtime_in(Workday { ..day_of([(25, 30), (40, 42)]), scheduled: shift_at(22) }) succeeds
  expect overtime_in(Workday {
    ..day_of([(25, 30), (41, 42)]),
    scheduled: shift_at(22),
  }) fails :wrong_date
}

test "only a shift that was signed under another date can be supplemented there" {
  signed = Workday { ..day_of([(0, 9)]), scheduled: shift_at(-2) }
  (on, now) = (date("2027-02-01"), at(9000))
  expect check(signed, on, now) fails :wrong_date
  for (shift, start) in [(-2, 0), (-2, -3), (-1, 0)] {
    day = Workday { ..day_of([(start, 10)]), scheduled: shift_at(shift) }
    expect check(day, on, now, signed) succeeds
    expect check(day, on, now, day_of([(0, 9)])) fails :wrong_date
    expect check(day, on, now, Workday { ..signed, worked: [] }) fails :wrong_date
  }

  for (shift, start) in [(-18, -18), (24, 23), (-2, -7)] {
    day = Workday { ..day_of([(start, start + 12)]), scheduled: shift_at(shift) }
    expect check(day, on, now, signed) fails :wrong_date
  }
}

test "an impossible day is refused" {
  expect overtime_in(day_of([(7, 12), (11, 15)])) fails :periods_out_of_order
  expect overtime_in(day_of([(7, 7)])) fails :periods_out_of_order
  expect overtime_in(day_of([(7, 55)])) succeeds
  expect overtime_in(day_of([(7, 56)])) fails :day_too_long
  expect overtime_in(day_of([(7, 15)]), now: at(14)) fails :in_the_future
  expect overtime_in(day_of([], 480), now: at(-1)) fails :in_the_future
  expect overtime_in(Workday {
    worked: [Period { start: at(7), end: at(8) + 1s }],
  }) fails :not_whole_minutes
}

test "a day that has a wrong date and another fault is refused for the one that comes first" {
  far_shift = Workday { ..day_of([(7, 7)]), scheduled: shift_at(48) }
  expect overtime_in(far_shift) fails :wrong_date
  odd_shift = Shift { start: at(48) + 30s, minutes: 480 }
  expect overtime_in(Workday { ..far_shift, scheduled: odd_shift }) fails :not_whole_minutes

  expect overtime_in(day_of([(24, 24)])) fails :periods_out_of_order
  expect overtime_in(day_of([(24, 30), (29, 31)])) fails :wrong_date
  expect overtime_in(day_of([(7, 15), (31, 56)])) fails :day_too_long
  expect overtime_in(day_of([(7, 15), (31, 39)], 60)) fails :wrong_date
  expect overtime_in(Workday {
    ..day_of([(16, 24)], 1),
    scheduled: shift_at(24),
  }) fails :time_off_not_free
}

test "a shift that begins within a minute is refused" {
  shift = Shift { start: at(7) + 30s, minutes: 480 }
  expect overtime_in(Workday { ..day_of([(7, 17)]), scheduled: shift }) fails :not_whole_minutes
}

test "time off is a part of the shift that wasn't worked" {
  expect overtime_in(day_of([(7, 13)], 120)) is none
  expect overtime_in(day_of([(7, 13)], 121)) fails :time_off_not_free
  expect overtime_in(Workday { worked: [], time_off_minutes: 1 }) fails :time_off_not_free
}

test "time off counts once its shift has passed" {
  expect overtime_in(day_of([], 480), now: at(6)) fails :in_the_future
  expect overtime_in(day_of([(7, 13)], 120), now: at(15) - 1s) fails :in_the_future
  expect overtime_in(day_of([(7, 13)], 120), now: at(15)) succeeds

  // A day that's cut short without time off needn't wait.
  expect overtime_in(day_of([(7, 13)]), now: at(13)) succeeds
}

test "time off is on the date of its shift, even if the work in it begins on another" {
  expect overtime_in(day_of([], 480)) succeeds
  expect overtime_in(day_of([], 480), each("2027-01-31", "2027-02-02")) fails :wrong_date
  expect overtime_in(day_of([(31, 32)], 60), "2027-02-02") fails :wrong_date

  late_for_the_night = Workday { ..day_of([(25, 30)], 180), scheduled: shift_at(22) }
  expect overtime_in(late_for_the_night) succeeds
  expect overtime_in(late_for_the_night, "2027-02-02") fails :wrong_date
  early_for_midnight = Workday { ..day_of([(23, 29)], 120), scheduled: shift_at(24) }
  expect overtime_in(early_for_midnight, "2027-02-02") succeeds
  expect overtime_in(early_for_midnight) fails :wrong_date
}

type HourOfDay = Int where 0 <= it <= 23
type ShiftHours = Int where 1 <= it <= 48
type WorkHours = Int where 1 <= it <= 12

test "however someone clocks in for a shift, just one date takes that work" (
  hour: HourOfDay,
  scheduled: ShiftHours,
  length: WorkHours,
) {
  shift = Shift { start: at(hour), minutes: 60 * scheduled }
  first = date("2027-02-01")
  for lead in [301, 241, 240, 3, 0, -5, -125, 1 - shift.minutes, -shift.minutes] {
    start = shift.start - 1m * lead
    day = Workday { scheduled: shift, worked: [Period { start, end: start + 1h * length }] }
    taken_by = [-1, 0, 1, 2, 3].filter(later => {
      _ = check(day, first.plus_days(later) else panic("that's a date"), at(9000)) catch _ {
        return false
      }

      true
    })

    began_on = (60 * hour - lead).floor_div(24 * 60)
    works_some_of_it = -shift.minutes < lead < 60 * length
    if began_on != 0 and not works_some_of_it {
      expect taken_by.is_empty()
    } else {
      expect taken_by == [if lead <= 240 { 0 } else { began_on }]
    }
  }
}

type Gap = Int where 0 <= it <= 60
type Length = Int where 1 <= it <= 200
type Stretches = List<(Gap, Length)> where it.size <= 8

test "overtime agrees with a list of each minute worked" (stretches: Stretches, scheduled: Length) {
  var day = Workday { scheduled: Shift { start: at(7), minutes: scheduled }, worked: [] }
  var clock = at(7), minutes = List<Moment>()
  for (gap, length) in stretches {
    start = clock + 1m * gap
    clock = start + 1m * length
    day.worked.push(Period { start, end: clock })
    for minute in 0..length { minutes.push(start + 1m * minute) }
  }

  expect overtime_in(day)?.began_at == minutes.get(scheduled)
  expect (overtime_in(day)?.minutes else 0) == max(minutes.size - scheduled, 0)
}

// ## Grace

// In minutes from the start of a shift of 480.
fn clocked(stretches: [(Int, Int)]) -> Workday {
  worked =
    stretches.map(((start, end)) => Period { start: at(7) + 1m * start, end: at(7) + 1m * end })
  Workday { scheduled: shift_at(7), worked }
}

test "minutes before the shift don't count within the grace, and otherwise all do" {
  expect clocked([(-5, 540)]).counted_overtime(5) == Overtime { minutes: 60, began_at: at(15) }
  expect clocked([(-6, 540)]).counted_overtime(5) == Overtime { minutes: 66, began_at: at(7) - 6m }
}

test "a break before the shift is only left out once" {
  expect clocked([(-5, -3), (-1, 540)]).counted_overtime(5)
    == Overtime { minutes: 60, began_at: at(15) }
  expect clocked([(-5, -3), (10, 540)]).counted_overtime(5)
    == Overtime { minutes: 50, began_at: at(15) + 10m }
}

test "overtime within the grace is none, unless the day has no shift" {
  expect clocked([(-5, 485)]).counted_overtime(5) is none
  expect clocked([(0, 486)]).counted_overtime(5)?.minutes == 6
  expect Workday { ..clocked([(0, 4)]), scheduled: none }.counted_overtime(5)?.minutes == 4
}

test "an old timesheet whose shift begins within a minute is still counted" {
  day = Workday { ..clocked([(-3, 540)]), scheduled: Shift { start: at(7) + 30s, minutes: 480 } }
  expect day.counted_overtime(5) == Overtime { minutes: 60, began_at: at(15) }
}

type Few = Int where 1 <= it <= 12
type ShortStretches = List<(Few, Few)> where it.size <= 8

test "what counts agrees with a list of each minute worked" (
  stretches: ShortStretches,
  scheduled: Few?,
  grace: Grace,
) {
  shift = scheduled.map(minutes => Shift { start: at(7), minutes })
  var day = Workday { scheduled: shift, worked: [] }
  var clock = at(7) - 18m, minutes = List<Moment>()
  for (gap, length) in stretches {
    start = clock + 1m * (gap - 1) * 2
    clock = start + 1m * length
    day.worked.push(Period { start, end: clock })
    for minute in 0..length { minutes.push(start + 1m * minute) }
  }

  is_early = minutes.any(minute => minute < at(7) - 1m * grace)
  if shift is not none and not is_early { minutes.retain(minute => minute >= at(7)) }
  beyond = minutes.size - (scheduled else 0)
  expect day.counted_overtime(grace)
    == if beyond <= 0 or (shift is not none and beyond <= grace) {
      none
    } else {
      some(Overtime {
        minutes: beyond,
        began_at: minutes[if is_early { 0 } else { scheduled else 0 }],
      })
    }
}

// ## Two shifts on one date

test "over 720 minutes with a break of over 60 begin overtime at the first minute that counts" {
  for (minutes, pause, began) in [(721, 61, 0), (721, 60, 781), (720, 61, 781)] {
    day = Workday {
      ..clocked([(-3, 300), (300 + pause, 800 + pause)]),
      scheduled: Shift { start: at(7), minutes },
    }

    expect day.counted_overtime(5)
      == Overtime { minutes: 800 - minutes, began_at: at(7) + 1m * began }
    expect day.counted_overtime(2) == Overtime { minutes: 803 - minutes, began_at: at(7) - 3m }
  }
}

type ShiftLength = Int where 361 <= it <= 600
type Rest = Int where 61 <= it <= 600
type Around = Int where -20 <= it <= 120

// Each has its scheduled minutes, and how much earlier and longer than those it was worked.
test "a second shift never puts the start of overtime later than either shift has it alone" (
  shifts: [(ShiftLength, Few, Around); 2],
  rest: Rest,
  grace: Grace,
) {
  var alone = List<Workday>(), start = at(6)
  for (minutes, early, longer) in shifts {
    end = start + 1m * (early - 1 + minutes + longer)
    scheduled = Shift { start: start + 1m * (early - 1), minutes }
    alone.push(Workday { scheduled, worked: [Period { start, end }] })
    start = end + 1m * rest
  }

  together = Workday {
    scheduled: Shift { start: at(6) + 1m * (shifts[0].1 - 1), minutes: shifts[0].0 + shifts[1].0 },
    worked: alone[0].worked + alone[1].worked,
  }

  began_at = together.counted_overtime(grace)?.began_at else return
  for day in alone {
    if day.counted_overtime(grace) is some(own) { expect began_at <= own.began_at }
  }
}

test "no timesheet makes the check panic" (day: Workday, on: Date, now: Moment, signed: Workday?) {
  _ = check(day, on, now, signed).overtime() catch _ {}
}
