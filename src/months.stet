// Both sides see the same report of each month, and the time off that's owed today. A month
// closes when both have signed its report.
import codec
import error
import json { Json }
import sha256
import sql { Row }
import time { Date }
import server/db { Tx }
import server/http
import server/verbs { Verbs }
import ./access { Party, Side }
import ./books
import ./calendar
import ./plant
import ./report { Owed, Report }
import ./time_off { Debt }
import ./values { Code, Month }

pub fn add_routes(edit router: http.Router<Text>) {
  router.with(books.whole_plant_limits, group => {
    group.query("GET /months/:month", show_month)
    group.query("GET /time-off", show_time_off)
  })

  // A closing may be run several times before other writes make way for it (main.stet).
  closing_limits = http.Options { ..books.whole_plant_limits, time_limit: 3m }
  router.with(closing_limits, group => group.change("POST /months/:month/signatures", sign))
}

fn today() -> Date { calendar.date_at(Clock.now()) }

// A report as it's sent, signed and kept.
data Document { fingerprint: Text, report: json.RawJson }

fn document_of(report: Report) -> Document {
  raw = json.encode_raw(report)
  Document { fingerprint: codec.hex(sha256.sha256(raw.text())), report: raw }
}

data Signature is Json, Row { side: Side, signed_by: Int, signed_at: Moment }

// A signature lapses when the report changes, since it's only for one fingerprint.
fn signatures_of(party: Party, edit tx: Tx, month: Month, fingerprint: Str) -> List<Signature> {
  tx.all<Signature>("""
    select * from {access.signatures(party)}
    where last_day = {month.last_day()} and fingerprint = {fingerprint} order by signed_at, side
    """)
}

// ## Reading

type Status = open | closed

data MonthView is Json {
  status: Status,
  fingerprint: Text,
  signatures: List<Signature>,
  pending_requests: List<Int>,
  report: json.RawJson,
}

data Closing is Row { fingerprint: Text, report: json.AsText<json.RawJson> }

fn show_month(party: Party, edit tx: Tx, month: Month) -> MonthView {
  closing =
    tx.one<Closing>("select * from {access.closings(party)} where last_day = {month.last_day()}")
  Document { fingerprint, report } = match closing {
    some(signed) => Document { fingerprint: signed.fingerprint, report: signed.report.value }
    none => document_of(books.current_report(party, edit tx, month, today()))
  }

  MonthView {
    status: if books.is_closed(party, edit tx, month.last_day()) { :closed } else { :open },
    signatures: signatures_of(party, edit tx, month, fingerprint),
    fingerprint,
    pending_requests: books.pending_requests(party, edit tx, month),
    report,
  }
}

data Whose is http.Query { employee: Code? = none }
data TimeOffView is Json { owed: List<Owed> }

fn show_time_off(party: Party, edit tx: Tx, whose: Whose) -> TimeOffView {
  date = today()
  var owed = books.current_report(party, edit tx, date.year_month(), date).time_off_owed
  if whose.employee is some(employee) {
    // A mistyped number mustn't look like someone who is owed nothing.
    plant.check_employee(party, edit tx, employee)
    owed.retain(row => row.promise.value.employee == employee)
  }

  TimeOffView { owed }
}

// ## Closing

data Signing is Json { fingerprint: Text }
data Signed is Json { status: Status }

// The second side's signature closes the month.
fn sign(party: Party, edit tx: Tx, month: Month, signing: Signing) -> Signed {
  // What's closed is the report that this transaction made, and that the caller signed.
  claim before close(_, _, closed, kept) {
    check_ready(month: month) returned _
      and (last books.current_report(month: month) returned current and identical(current, closed))
      and kept == document_of(closed)
      and kept.fingerprint == signing.fingerprint
  }

  date = today()
  check_ready(party, edit tx, month, date)
  report = books.current_report(party, edit tx, month, date)
  document = document_of(report)
  if signing.fingerprint != document.fingerprint {
    fail error.conflict("That isn't the current report. Read it again.", code: "report_changed")
  }

  tx.execute("""
    insert into {access.signatures_to_give(party)} (last_day, fingerprint, side, signed_by)
    values ({month.last_day()}, {document.fingerprint}, {party.side}, {party.account_id})
    on conflict (last_day, fingerprint, side) do nothing
    """)
  signatures = signatures_of(party, edit tx, month, document.fingerprint)
  if signatures.all(signature => signature.side == party.side) { return Signed { status: :open } }

  close(party, edit tx, report, document)
  Signed { status: :closed }
}

fn check_ready(party: Party, edit tx: Tx, month: Month, date: Date) {
  books.check_open(party, edit tx, month.last_day())
  if date <= month.last_day() {
    fail error.conflict("That month isn't over yet.", code: "month_not_over")
  }

  // Otherwise the time off that this month begins with could still change.
  if books.open_months_before(party, edit tx, month).first() is some(earlier) {
    fail error.conflict(
      "Close month {earlier.month} of {earlier.year} first.",
      code: "earlier_month_open",
    )
  }

  if books.pending_requests(party, edit tx, month).first() is some(id) {
    fail error.conflict(
      "Request {id} has to be decided or withdrawn first.",
      code: "requests_pending",
    )
  }
}

data Carried is Row { last_day: Date, debt: Debt }

fn close(party: Party, edit tx: Tx, report: Report, document: Document) {
  last_day = report.month.last_day()
  tx.execute("""
    insert into {access.closings(party)} (last_day, fingerprint, report, grace_minutes)
    values ({last_day}, {document.fingerprint}, {json.AsText(document.report)},
      {report.grace_minutes else 0})
    """)
  carried = report.carried_out().map(debt => Carried { last_day, debt })
  _ = tx.insert_all(access.carried_time_off(party), carried)
}
