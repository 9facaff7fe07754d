// The council answers a request once. It refuses each line or approves it, and may trim what it
// approves, or require time off afterward.
import error
import json { Json }
import sql { Row }
import time { Date }
import server/db { Tx }
import server/http
import server/verbs { Verbs }
import ./access { Council }
import ./approvals { TimeOffTerms }
import ./requests { Line }
import ./values { HeadCount, Percent, Remark, SomeMinutes }

pub fn add_routes(edit router: http.Router<Text>) {
  router.change("POST /requests/:id/decision", decide)
}

data ApprovedLine is Json {
  line: Int,
  head_count: HeadCount,
  minutes_each: SomeMinutes,
  time_off: TimeOffTerms? = none,
}

data Decision is Json {
  approved: List<ApprovedLine> = [],
  refused: List<Int> = [],
  note: Remark? = none,
}

data NewApproval is Row {
  request_id: Int,
  line: Int,
  head_count: HeadCount,
  minutes_each: SomeMinutes,
  time_off_percent: Percent?,
  time_off_due_on: Date?,
}

fn decide(council: Council, edit tx: Tx, id: Int, decision: Decision) {
  requests.check_pending(council.party, edit tx, id)
  lines = requests.lines_of(council.party, edit tx, id)

  // A decision is final, so a line that was forgotten is neither consent nor a refusal.
  answered = decision.approved.map(approved => approved.line) + decision.refused
  if answered.sorted() != lines.map(asked => asked.line) {
    fail error.bad_request("Approve or refuse each line exactly once.", code: "lines_not_answered")
  }

  new = decision.approved.map(approved => approve(lines[approved.line - 1], approved))
  _ = tx.insert_all(access.approvals_to_give(council), new)
  tx.must_change("""
    update {access.requests_to_decide(council)}
    set status = 'decided', note = {decision.note}, ended_by = {council.party.account_id},
      ended_at = now()
    where id = {id}
    """)
}

fn approve(asked: Line, approved: ApprovedLine) -> NewApproval {
  if approved.head_count > asked.head_count or approved.minutes_each > asked.minutes_each {
    fail error.bad_request("Line {asked.line} didn't ask for that much.", code: "more_than_asked")
  }

  if approved.time_off is some(terms) and terms.due_on <= asked.date {
    fail error.bad_request(
      "The time off for line {asked.line} has to be due after its date.",
      code: "due_too_early",
    )
  }

  NewApproval {
    request_id: asked.request_id,
    line: asked.line,
    head_count: approved.head_count,
    minutes_each: approved.minutes_each,
    time_off_percent: approved.time_off?.percent,
    time_off_due_on: approved.time_off?.due_on,
  }
}
