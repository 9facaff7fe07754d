// Managers ask for overtime. A request is never edited, so the council answers just what it read.
import error
import format
import json { Json }
import sql { Row }
import time { Date }
import server/db { Page, Tx }
import server/http { Created }
import server/owned
import server/row
import server/verbs { Verbs }
import ./access { Manager, Party }
import ./approvals { Approval, TimeOffTerms }
import ./books
import ./counted
import ./grace
import ./plant
import ./signed
import ./usage { Outcome, Use }
import ./values { Code, Day, HeadCount, Remark, SomeMinutes, max_lines }

pub fn add_routes(edit router: http.Router<Text>) {
  router.change("POST /requests", ask)
  router.read("GET /requests", list_requests)
  router.with(books.whole_plant_limits, group => group.query("GET /requests/:id", show_request))
  router.change("POST /requests/:id/withdrawal", withdraw)
}

pub type Status = pending | withdrawn | decided
pub Status is Json
pub Status is Row

// ## Asking

data NewLine is Json {
  department: Code,
  date: Day,
  head_count: HeadCount,
  minutes_each: SomeMinutes,
}

type NewLines = List<NewLine> where 1 <= it.size <= max_lines
data NewRequest is Json { reason: Remark, lines: NewLines }
data Added is Json, Row { id: Int }

// A request's lines are numbered from 1.
pub data Line is Row {
  request_id: Int,
  line: Int,
  department: Text,
  date: Date,
  head_count: HeadCount,
  minutes_each: SomeMinutes,
}

// A date may be in the past, which is how a manager asks for consent afterward.
fn ask(manager: Manager, edit tx: Tx, new: NewRequest) -> Created<Added> {
  plant.check_departments(manager.party, edit tx, new.lines.map(line => line.department))
  earliest = new.lines.map(line => line.date).min() else panic("a request has a line")
  books.check_open(manager.party, edit tx, earliest)
  added = row.required(tx.execute_one<Added>("""
    insert into {access.requests_to_make(manager)} (reason, asked_by)
    values ({new.reason}, {manager.party.account_id}) returning *
    """))

  lines = List.filled_by(new.lines.size, at => {
    NewLine { department, date, head_count, minutes_each } = new.lines[at]
    Line { request_id: added.id, line: at + 1, department, date, head_count, minutes_each }
  })

  _ = tx.insert_all(access.lines_to_add(manager), lines)
  Created(added)
}

fn withdraw(manager: Manager, edit tx: Tx, id: Int) {
  check_pending(manager.party, edit tx, id)
  tx.must_change("""
    update {access.requests_to_make(manager)}
    set status = 'withdrawn', ended_by = {manager.party.account_id}, ended_at = now()
    where id = {id}
    """)
}

pub fn check_pending(party: Party, edit tx: Tx, id: Int) {
  request = error.found(tx.find<Request>(access.requests(party), id))
  if request.status is not :pending {
    fail error.conflict("That request is already {request.status}.", code: "not_pending")
  }
}

// ## Reading

// `ended_by` and `ended_at` say who withdrew or decided it, and when.
data Request is Json, Row {
  id: Int,
  reason: Text,
  status: Status,
  asked_by: Int,
  asked_at: Moment,
  ended_by: Int?,
  ended_at: Moment?,
  note: Text?,
}

data Filter is http.Query { status: Status? = none }

fn list_requests(party: Party, filter: Filter, paging: owned.Wanted<100>) -> Page<Request> {
  var rows = access.requests(party)
  if filter.status is some(status) { rows = rows.where("status = {status}") }
  db.page<Request>(rows, "id", paging.page())
}

pub fn lines_of(party: Party, edit tx: Tx, id: Int) -> List<Line> {
  tx.all<Line>("select * from {access.lines(party)} where request_id = {id} order by line")
}

data ApprovalView is Json {
  head_count: Int,
  minutes_each: Int,
  time_off: TimeOffTerms?,
  is_late: Bool,
  used_by: List<Use>,
}

// In a request that's decided, a line with no approval was refused.
data LineView is Json {
  line: Int,
  department: Text,
  date: Date,
  head_count: Int,
  minutes_each: Int,
  approval: ApprovalView?,
}

data RequestView is Json { request: format.Flat<Request>, lines: List<LineView> }

fn show_request(party: Party, edit tx: Tx, id: Int) -> RequestView {
  request = error.found(tx.find<Request>(access.requests(party), id))
  views =
    Map.of(outcomes_of(party, edit tx, id), outcome => (outcome.approval.line, view_of(outcome)))
  lines = lines_of(party, edit tx, id).map(asked => {
    Line { line, department, date, head_count, minutes_each, .. } = asked
    LineView { line, department, date, head_count, minutes_each, approval: views.get(line) }
  })

  RequestView { request: format.Flat(request), lines }
}

// Other requests for the same departments and dates have a share in the overtime.
fn outcomes_of(party: Party, edit tx: Tx, id: Int) -> List<Outcome> {
  lines = access.lines(party).where("request_id = {id}")
  approved = tx.all<Approval>("""
    select * from {access.approved_lines(party)}
    where (date, department) in (select date, department from {lines})
    """)

  // Where there's a supplement, matching anew could take a signed place from someone.
  supplements =
    access.supplements(party).where("(date, department) in (select date, department from {lines})")
  others = access.ordinary_timesheets(party).where("""
    (date, department) in (
      select date, department from {lines} except select date, department from {supplements})
    """)
  graces = grace.read_all(party, edit tx)
  beside_supplements = access.current_timesheets(party)
    .where("(date, department) in (select date, department from {supplements})")
  worked = counted.overtime(edit tx, graces, others)
    + signed.overtime(party, edit tx, graces, beside_supplements)

  // Everyone who has a signed place is in `worked`, so none has to be counted apart from that.
  usage.match_up(approved, worked, signed_heads: Map()).outcomes
    .filter(outcome => outcome.approval.request_id == id)
}

fn view_of(outcome: Outcome) -> ApprovalView {
  ApprovalView {
    head_count: outcome.approval.head_count,
    minutes_each: outcome.approval.minutes_each,
    time_off: outcome.approval.time_off(),
    is_late: outcome.is_late(),
    used_by: outcome.used_by,
  }
}
