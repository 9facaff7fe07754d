// The council sets the plant's grace: the few minutes at the clock that don't count as overtime.
import json { Json }
import sql { Row }
import time { Date }
import server/db { Tx }
import server/http
import server/row
import server/verbs { Verbs }
import ./access { Council, Party }
import ./values { Grace }

pub fn add_routes(edit router: http.Router<Text>) {
  router.change("PUT /grace", set_grace)
  router.read("GET /grace", show_grace)
}

data Setting is Json, Row { minutes: Grace }

fn set_grace(council: Council, edit tx: Tx, setting: Setting) {
  tx.must_change("""
    update {access.grace_to_set(council)}
    set minutes = {setting.minutes}, set_by = {council.party.account_id} where is_the_one
    """)
}

fn show_grace(party: Party) -> Setting {
  row.required(db.one<Setting>("select minutes from {access.grace(party)}"))
}

// ## Which grace a date has

// Only earlier_builds.stet has a use for `supplements_took_its_grace`.
pub data ClosedWith is Row {
  last_day: Date,
  grace_minutes: Grace,
  supplements_took_its_grace: Bool,
}

// The closings are in order.
pub type Graces { closings: List<ClosedWith>, current: Grace }

pub fn read_all(party: Party, edit tx: Tx) -> Graces {
  Graces {
    closings: tx.all<ClosedWith>("""
      select last_day, grace_minutes, supplements_took_its_grace from {access.closings(party)}
      order by last_day
      """),
    current: row.required(tx.one<Grace>("select minutes from {access.grace(party)}")),
  }
}

// A closed month keeps the grace that it was closed with, even if a later month closed it.
pub fn Graces.on(self, date: Date) -> Grace { @closing_of(date)?.grace_minutes else @current }

// It's none for an open date.
pub fn Graces.closing_of(self, date: Date) -> ClosedWith? {
  @closings.first_where(closing => closing.last_day >= date)
}

pub fn Graces.are_all_zero(self) -> Bool {
  @current == 0 and @closings.all(closing => closing.grace_minutes == 0)
}
