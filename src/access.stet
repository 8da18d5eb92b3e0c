// Who is calling, and which rows they may reach. A statement takes each table from one of these
// functions, so a handler can't forget the rule.

import json { Json }
import keys
import sql { Row }
import server/auth
import server/http { MaybeStaff, SignedIn, Staff }
import server/row_ids
import server/tables
import server/verbs

// ## Callers

// An account's role, in order of rank, since the library knows a role by its number. Students,
// assistants and department heads need only be members, as those are roles in a course.
pub type Role = member | teacher | admin
pub Role is Json
pub Role is Row

// A teacher or an admin, whether or not they have a course.
pub type AnyTeacher = verbs.HasRole<Text, 1>
expect Int(Role.teacher) == 1

// The first migration adds this account.
const admin_id: Str = "1"

data TokenOwner is Row { id: Int, role: Role }

// The admin's token is a setting. Every other is stored, as its hash.
pub fn sign_in(request: http.SignInRequest, admin_token: keys.Key) -> auth.SignIn<Text> {
  proof = auth.verify_key("ADMIN_TOKEN", request.bearer(), admin_token) catch e {
    return auth.key_unavailable(e)
  }

  if proof is not none {
    return auth.by_proof_lookup(proof, _ => :found(copy admin_id, Int(Role.admin)))
  }

  auth.by_hash(request.bearer(), hash => {
    owner = Accounts.whole().find_by_token<TokenOwner>("token_hash", hash) else return :unknown
    :found("{owner.id}", Int(owner.role))
  })
}

pub fn account_id(caller: SignedIn<Text>) -> Int {
  caller.id.to_int() else panic("sign_in gives each caller their account's id")
}

// ## Accounts and departments
// Several parties see each table's rows, so these functions are the rules for who reaches which.

pub type Accounts {}
Accounts is tables.Shared { name = "account" }

pub type Departments {}
Departments is tables.Shared { name = "department" }

// This allows an `Id<Departments>`. A change that replies with a row's text needs one, so that the
// reply isn't repeated after the row has been deleted.
pub Departments is row_ids.Table {
  Key = Int
  fn column() -> row_ids.Column { Departments.whole().ids_in("id") }
}

pub fn accounts_for_admin(_: Staff<Text>) -> sql.Writable<Accounts, sql.Everyone> {
  Accounts.rows()
}

// Teachers look people up in order to enroll them.
pub fn accounts_for_teacher(_: AnyTeacher) -> sql.Rows<Accounts> { Accounts.rows().read_only() }

pub fn own_account(caller: SignedIn<Text>) -> sql.Rows<Accounts> {
  Accounts.rows().where("id = {account_id(caller)}").read_only()
}

pub fn departments() -> sql.Rows<Departments> { Departments.rows().read_only() }

pub fn departments_for_admin(_: Staff<Text>) -> sql.Writable<Departments, sql.Everyone> {
  Departments.rows()
}
