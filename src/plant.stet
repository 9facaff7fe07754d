// The plant's departments and employees. They can be renamed, but are never removed.
import error
import json { Json }
import sql { Row }
import server/db { Page, Tx }
import server/http
import server/owned
import server/verbs { Verbs }
import ./access { Manager, Party }
import ./values { Code, Name }

pub fn add_routes(edit router: http.Router<Text>) {
  router.change("PUT /departments/:code", put_department)
  router.read("GET /departments", list_departments)
  router.change("PUT /employees/:number", put_employee)
  router.read("GET /employees", list_employees)
}

data Named is Json { name: Name }
data Department is Json, Row { code: Text, name: Text }

fn put_department(manager: Manager, edit tx: Tx, code: Code, named: Named) {
  tx.execute("""
    insert into {access.departments_to_edit(manager)} (code, name) values ({code}, {named.name})
    on conflict (code) do update set name = excluded.name
    """)
}

fn list_departments(party: Party, paging: owned.Wanted<100>) -> Page<Department> {
  db.page<Department>(access.departments(party), "code", paging.page())
}

pub fn check_departments(party: Party, edit tx: Tx, codes: [Text]) {
  known = tx.all<Text>("select code from {access.departments(party)} where code = any({codes})")
  if not Set.of(known).has_all(Set.of(codes)) {
    fail error.bad_request("There's no such department.", code: "unknown_department")
  }
}

data Employee is Json, Row { number: Text, name: Text }

fn put_employee(manager: Manager, edit tx: Tx, number: Code, named: Named) {
  tx.execute("""
    insert into {access.employees_to_edit(manager)} (number, name) values ({number}, {named.name})
    on conflict (number) do update set name = excluded.name
    """)
}

pub fn check_employee(party: Party, edit tx: Tx, number: Str) {
  _ = error.found(
    tx.one<Text>("select number from {access.employees(party)} where number = {number}")
  )
}

fn list_employees(party: Party, paging: owned.Wanted<100>) -> Page<Employee> {
  db.page<Employee>(access.employees(party), "number", paging.page())
}
