// The admin sets up departments, and says who heads each.
import error
import json { Json }
import sql { Row }
import server/db { Page, Tx }
import server/http { Created, SignedIn, Staff }
import server/row_ids { Id }
import server/verbs { Verbs }
import ./access { Departments }
import ./accounts { Name, Paging }

pub fn add_routes(edit router: http.Router<Text>) {
  router.read("GET /departments", list_departments)
  router.change("POST /departments", add_department)
  router.change("PATCH /departments/:id", change_department)
}

data Details { name: Name, head_id: Int? = none }
Details is Json, Row

data Department is Row { id: Id<Departments>, name: Text, head_id: Int? }
Department is Json { writes_null = true }

fn list_departments(_: SignedIn<Text>, paging: Paging) -> Page<Department> {
  db.page<Department>(access.departments(), "id", paging.page())
}

fn check_head(admin: Staff<Text>, edit tx: Tx, details: Details) {
  head_id = details.head_id else return
  found = tx.one<Int>("select id from {access.accounts_for_admin(admin)} where id = {head_id}")
  _ = error.check_field("head_id", found, "isn't an account")
}

fn add_department(admin: Staff<Text>, edit tx: Tx, new: Details) -> Created<Department> {
  check_head(admin, edit tx, new)
  Created(
    tx.execute_one<Department>("""
      insert into {access.departments_for_admin(admin)} (name, head_id)
      values ({new.name}, {new.head_id}) on conflict (name) do nothing returning *
      """)
      else fail error.conflict(code: "name_taken")
  )
}

fn change_department(
  admin: Staff<Text>,
  edit tx: Tx,
  id: Int,
  patch: http.Patch<Details>,
) -> Department {
  departments = access.departments_for_admin(admin)
  current =
    error.found(tx.one<Details>("select * from {departments} where id = {id} for no key update"))
  details = patch.applied_to(current)
  check_head(admin, edit tx, details)
  error.found(tx.execute_one<Department>("""
    update {departments} set name = {details.name}, head_id = {details.head_id}
    where id = {id} returning *
    """))
}
