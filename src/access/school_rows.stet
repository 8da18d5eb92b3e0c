// The rows that belong to the whole school, which are its accounts and departments.
part of access

pub type Accounts {}
Accounts is tables.Shared { name = "account" }

pub type Departments {}
Departments is tables.Shared { name = "department" }

// This allows an `Id<Departments>`. A change that replies with a row's text needs one, so that the
// reply isn't repeated after the row has been deleted.
pub Departments is row_ids.Table {
  Key = Int
  fn column() -> row_ids.Column { Departments.whole().ids_in("id") }
}

pub fn accounts_for_admin(_: Staff<Text>) -> sql.Writable<Accounts, sql.Everyone> {
  Accounts.rows()
}

// Teachers look people up in order to enroll them.
pub fn accounts_for_teacher(_: AnyTeacher) -> sql.Rows<Accounts> { Accounts.rows().read_only() }

pub fn own_account(caller: SignedIn<Text>) -> sql.Rows<Accounts> {
  Accounts.rows().where("id = {account_id(caller)}").read_only()
}

pub fn departments() -> sql.Rows<Departments> { Departments.rows().read_only() }

pub fn departments_for_admin(_: Staff<Text>) -> sql.Writable<Departments, sql.Everyone> {
  Departments.rows()
}

pub fn Teacher.accounts(self) -> sql.Rows<Accounts> { Accounts.rows().read_only() }
