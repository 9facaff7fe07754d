// The council sets the plant's grace: the few minutes at the clock that don't count as overtime.
import json { Json }
import sql { Row }
import server/db { Tx }
import server/http
import server/row
import server/verbs { Verbs }
import ./access { Council, Party }
import ./values { Grace }

pub fn add_routes(edit router: http.Router<Text>) {
  router.change("PUT /grace", set_grace)
  router.read("GET /grace", show_grace)
}

data Setting is Json, Row { minutes: Grace }

fn set_grace(council: Council, edit tx: Tx, setting: Setting) {
  tx.must_change("""
    update {access.grace_to_set(council)}
    set minutes = {setting.minutes}, set_by = {council.party.account_id} where is_the_one
    """)
}

fn show_grace(party: Party) -> Setting {
  row.required(db.one<Setting>("select minutes from {access.grace(party)}"))
}
