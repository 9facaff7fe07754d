// Both sides see the same report of each month, and the time off that's owed today.
import json { Json }
import time { Date }
import server/db { Tx }
import server/http
import server/verbs { Verbs }
import ./access { Party }
import ./books
import ./calendar
import ./plant
import ./report { Owed, Report }
import ./values { Code, Month }

pub fn add_routes(edit router: http.Router<Text>) {
  // Each of these goes through a whole plant's overtime.
  router.with(http.Options { cpu: 10s }, group => {
    group.query("GET /months/:month", show_month)
    group.query("GET /time-off", show_time_off)
  })
}

fn today() -> Date { calendar.date_at(Clock.now()) }

data MonthView is Json { pending_requests: List<Int>, report: Report }

fn show_month(party: Party, edit tx: Tx, month: Month) -> MonthView {
  MonthView {
    pending_requests: books.pending_requests(party, edit tx, month),
    report: books.current_report(party, edit tx, month, today()),
  }
}

data Whose is http.Query { employee: Code? = none }
data TimeOffView is Json { owed: List<Owed> }

fn show_time_off(party: Party, edit tx: Tx, whose: Whose) -> TimeOffView {
  date = today()
  var owed = books.current_report(party, edit tx, date.year_month(), date).time_off_owed
  if whose.employee is some(employee) {
    // A mistyped number mustn't look like someone who is owed nothing.
    plant.check_employee(party, edit tx, employee)
    owed.retain(row => row.promise.value.employee == employee)
  }

  TimeOffView { owed }
}
