// Reads the overtime that counts. Timesheets are stored as they were clocked, since the grace can
// change until their month is closed.
import json
import sql { Row }
import time { Date, YearMonth }
import server/db { Tx }
import ./access { Timesheets }
import ./earlier_builds
import ./grace { Graces }
import ./usage { Worked }
import ./values { Grace, Minutes }
import ./workday { Workday }

// A version of a timesheet, with the overtime that counts. If it's a supplement,
// `signed_overtime_minutes` of that were signed before it came.
pub data Counted is Row {
  employee: Text,
  department: Text,
  date: Date,
  booked_in: YearMonth?,
  overtime_minutes: Minutes,
  overtime_began_at: Moment?,
  signed_overtime_minutes: Minutes,
}

// A version as it's stored. Its columns say how it counts with a grace of 0.
pub data Stored {
  without_grace: Counted,
  workday: json.AsText<Workday>,
  is_from_an_earlier_build: Bool,
}

pub Stored is Row { is_from_an_earlier_build as "counts_as_one_shift" }

// Every version of a day counts by the grace of its date.
pub fn Stored.count(self, graces: Graces) -> Counted {
  if @is_from_an_earlier_build { return earlier_builds.count(self, graces) }
  @count_by(graces.on(@without_grace.date))
}

pub fn Stored.count_by(self, minutes_of_grace: Grace, as_one_shift: Bool = false) -> Counted {
  if minutes_of_grace == 0 { return @without_grace }

  counted = @workday.value.counted_overtime(minutes_of_grace, as_one_shift)
  Counted {
    ..@without_grace,
    overtime_minutes: counted?.minutes else 0,
    overtime_began_at: counted?.began_at,
  }
}

const counted_columns: Sql = """
  employee, department, date, booked_in, overtime_minutes, overtime_began_at, signed_overtime_minutes
  """

// Those of these versions that have overtime by the clock. A plant that has never had a grace is
// spared reading their periods.
pub fn read_all(edit tx: Tx, graces: Graces, versions: sql.Rows<Timesheets>) -> List<Counted> {
  with_overtime = versions.where("overtime_began_at is not null")
  if graces.are_all_zero() {
    return tx.all<Counted>("select {counted_columns} from {with_overtime}")
  }

  tx.all<Stored>("select {counted_columns}, workday, counts_as_one_shift from {with_overtime}")
    .map(version => version.count(graces))
}

// All the overtime that counts in these ordinary timesheets, as if none of it were signed.
pub fn overtime(edit tx: Tx, graces: Graces, timesheets: sql.Rows<Timesheets>) -> List<Worked> {
  read_all(edit tx, graces, timesheets).filter_map(day => {
    Counted { employee, department, date, overtime_minutes, .. } = day
    overtime_began_at = try day.overtime_began_at
    Worked { employee, department, date, overtime_minutes, overtime_began_at }
  })
}
