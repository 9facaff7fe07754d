// Who is calling, and what they may do with each table. Both sides read everything, and each writes
// only its own part. The admin hands out accounts, and sees nothing of anyone's hours.

import error
import json { Json }
import keys
import sql { Row }
import time { YearMonth }
import server/auth
import server/http { SignedIn, Staff }
import server/tables
import server/verbs { NoDatabase }
import ./approvals { Approval }

// ## Callers

// The library knows a role by its number, and takes the highest for its `Staff`. The two sides have
// no rank between them.
pub type Role = manager | council | admin
pub Role is Json
pub Role is Row

// The first migration adds this account.
const admin_id: Str = "1"

data TokenOwner is Row { id: Int, role: Role }

// The admin's token is a setting. Every other is stored, as its hash.
pub fn sign_in(request: http.SignInRequest, admin_token: keys.Key) -> auth.SignIn<Text> {
  proof = auth.verify_key("ADMIN_TOKEN", request.bearer(), admin_token) catch e {
    return auth.key_unavailable(e)
  }

  if proof is not none {
    return auth.by_proof_lookup(proof, _ => :found(copy admin_id, Int(Role.admin)))
  }

  auth.by_hash(request.bearer(), hash => {
    owner = Accounts.whole().find_by_token<TokenOwner>("token_hash", hash) else return :unknown
    :found("{owner.id}", Int(owner.role))
  })
}

pub type Side = manager | council
pub Side is Json
pub Side is Row

// Someone from either side.
pub check Party { pub readonly account_id: Int, pub readonly side: Side }
pub check Manager { pub readonly party: Party }
pub check Council { pub readonly party: Party }

// An account's role never changes, so the one from `sign_in` needn't be read again.
fn party_of(caller: SignedIn<Text>) -> Party {
  account_id = caller.id.to_int() else panic("sign_in gives an account's number")
  match Role.all[caller.role] {
    :manager => Party { account_id, side: :manager }
    :council => Party { account_id, side: :council }
    :admin => fail error.forbidden("This is for managers and the council.")
  }
}

pub Party is verbs.Caller<Text> {
  checks = ["not admin"]
  fn admit(take by: SignedIn<Text>, _given: (), edit _tx: NoDatabase) -> Party { party_of(by) }
}

pub Manager is verbs.Caller<Text> {
  checks = ["not admin", "not council"]
  fn admit(take by: SignedIn<Text>, _given: (), edit _tx: NoDatabase) -> Manager {
    party = party_of(by)
    if party.side is not :manager { fail error.forbidden("Only a manager may do this.") }
    Manager { party }
  }
}

pub Council is verbs.Caller<Text> {
  checks = ["not admin", "not manager"]
  fn admit(take by: SignedIn<Text>, _given: (), edit _tx: NoDatabase) -> Council {
    party = party_of(by)
    if party.side is not :council { fail error.forbidden("Only the council may do this.") }
    Council { party }
  }
}

// ## Tables

pub type Accounts {}

Accounts is tables.Shared {
  name = "account"
  fixed = ["role"]
}

pub data Account is Json, Row { id: Int, name: Text, role: Role, has_token: Bool }

// Each side can see who may act for the other.
pub fn accounts(_: SignedIn<Text>) -> sql.Rows<Account> {
  "select id, name, role, role = 'admin' or token_hash is not null as has_token from {Accounts.rows()}"
}

// These leave out the admin's own account, whose token is a setting.
pub fn accounts_to_manage(_: Staff<Text>) -> sql.Writable<Accounts, sql.Everyone> {
  Accounts.rows().where("role <> 'admin'")
}

pub type Departments {}
Departments is tables.Shared { name = "department" }

pub fn departments(_: Party) -> sql.Rows<Departments> { Departments.rows().read_only() }

pub fn departments_to_edit(_: Manager) -> sql.Writable<Departments, sql.Everyone> {
  Departments.rows()
}

pub type Employees {}
Employees is tables.Shared { name = "employee" }

pub fn employees(_: Party) -> sql.Rows<Employees> { Employees.rows().read_only() }
pub fn employees_to_edit(_: Manager) -> sql.Writable<Employees, sql.Everyone> { Employees.rows() }

pub type PlantGrace {}
PlantGrace is tables.Shared { name = "grace" }

pub fn grace(_: Party) -> sql.Rows<PlantGrace> { PlantGrace.rows().read_only() }
pub fn grace_to_set(_: Council) -> sql.Writable<PlantGrace, sql.Everyone> { PlantGrace.rows() }

pub type Requests {}

Requests is tables.Shared {
  name = "request"
  fixed = ["reason", "asked_by", "asked_at"]
}

pub fn requests(_: Party) -> sql.Rows<Requests> { Requests.rows().read_only() }

pub fn requests_to_make(_: Manager) -> sql.Writable<Requests, sql.Everyone> {
  Requests.rows().restrict_to("status <> 'decided'")
}

pub fn requests_to_decide(_: Council) -> sql.Writable<Requests, sql.Everyone> { Requests.rows() }

pub type Lines {}
Lines is tables.Shared { name = "request_line" }

pub fn lines(_: Party) -> sql.Rows<Lines> { Lines.rows().read_only() }
pub fn lines_to_add(_: Manager) -> sql.Writable<Lines, sql.Everyone> { Lines.rows() }

pub type Approvals {}
Approvals is tables.Shared { name = "approval" }

pub fn approved_lines(party: Party) -> sql.Rows<Approval> {
  """
    select approval.*, department, date, ended_at as decided_at
    from {Approvals.rows()}
      join {lines(party)} using (request_id, line)
      join {requests(party)} on request.id = approval.request_id
    where status = 'decided' and ended_at is not null
    """
}

pub fn approvals_to_give(_: Council) -> sql.Writable<Approvals, sql.Everyone> { Approvals.rows() }

pub type Timesheets {}
Timesheets is tables.Shared { name = "timesheet" }

pub fn timesheet_versions(_: Party) -> sql.Rows<Timesheets> { Timesheets.rows().read_only() }

pub fn current_timesheets(party: Party) -> sql.Rows<Timesheets> {
  timesheet_versions(party).where("is_current")
}

// These count in the month of their own date, and supplements in the one that they're booked in.
pub fn ordinary_timesheets(party: Party) -> sql.Rows<Timesheets> {
  current_timesheets(party).where("booked_in is null")
}

pub fn supplements(party: Party) -> sql.Rows<Timesheets> {
  current_timesheets(party).where("booked_in is not null")
}

pub fn supplements_in(party: Party, month: YearMonth) -> sql.Rows<Timesheets> {
  current_timesheets(party).where("booked_in = {month}")
}

pub fn timesheets_to_submit(_: Manager) -> sql.Writable<Timesheets, sql.Everyone> {
  Timesheets.rows()
}

pub type Signatures {}
Signatures is tables.Shared { name = "signature" }

pub fn signatures(_: Party) -> sql.Rows<Signatures> { Signatures.rows().read_only() }

pub fn signatures_to_give(party: Party) -> sql.Writable<Signatures, sql.Everyone> {
  Signatures.rows().restrict_to("side = {party.side} and signed_by = {party.account_id}")
}

// Either side may be the second to sign, and so write these two.
pub type Closings {}
Closings is tables.Shared { name = "closing" }

pub fn closings(_: Party) -> sql.Writable<Closings, sql.Everyone> { Closings.rows() }

pub type CarriedTimeOff {}
CarriedTimeOff is tables.Shared { name = "carried_time_off" }

pub fn carried_time_off(_: Party) -> sql.Writable<CarriedTimeOff, sql.Everyone> {
  CarriedTimeOff.rows()
}

// The rows of all signed reports' `with_consent` and `time_off_taken`, which the database copies.
pub type SignedUses {}
SignedUses is tables.Shared { name = "signed_use" }

pub fn signed_uses(_: Party) -> sql.Rows<SignedUses> { SignedUses.rows().read_only() }

pub type SignedDaysOff {}
SignedDaysOff is tables.Shared { name = "signed_day_off" }

pub fn signed_days_off(_: Party) -> sql.Rows<SignedDaysOff> { SignedDaysOff.rows().read_only() }
