// Whose account a request's token belongs to, and that account's role in the school.
part of access

// An account's role, in order of rank, since the library knows a role by its number. Students,
// assistants and department heads need only be members, as those are roles in a course.
pub type Role = member | teacher | admin
pub Role is Json
pub Role is Row

// A teacher or an admin, whether or not they have a course.
pub type AnyTeacher = verbs.HasRole<Text, 1>
expect Int(Role.teacher) == 1

// The first migration adds this account.
const admin_id: Str = "1"

data TokenOwner is Row { id: Int, role: Role }

// The admin's token is a setting. Every other is stored, as its hash.
pub fn sign_in(request: http.SignInRequest, admin_token: keys.Key) -> auth.SignIn<Text> {
  proof = auth.verify_key("ADMIN_TOKEN", request.bearer(), admin_token) catch e {
    return auth.key_unavailable(e)
  }

  if proof is not none {
    return auth.by_proof_lookup(proof, _ => :found(copy admin_id, Int(Role.admin)))
  }

  auth.by_hash(request.bearer(), hash => {
    owner = Accounts.whole().find_by_token<TokenOwner>("token_hash", hash) else return :unknown
    :found("{owner.id}", Int(owner.role))
  })
}

pub fn account_id(caller: SignedIn<Text>) -> Int {
  caller.id.to_int() else panic("sign_in gives each caller their account's id")
}
