// These tests run the real server beside an empty database, on a simulated network and clock.
import sql
import server/scenarios { TestClient, anonymous }
import server/test_db
import ./school { add_person, admin, with_server, with_token }

with scenarios
with Keys, KeyChecks = school.test_keys()

test "only the admin hands out tokens, and a new token ends the last one" {
  with_server(() => {
    tess = add_person("tess", "teacher")
    path = "/accounts/{tess.id}/token"
    expect anonymous().post(path, "").status() == 401
    expect tess.client.post(path, "").status() == 403
    expect admin().post(path, "").status() == 201
    expect tess.client.post(path, "").status() == 401
  })
}

test "a member sees only their own account, and a teacher can look people up" {
  with_server(() => {
    (tess, sam) = (add_person("tess", "teacher"), add_person("sam"))
    expect sam.client.get("/me").body == `{"id":3,"name":"sam","role":"member"}`
    expect sam.client.get("/accounts").status() == 403
    expect tess.client.get("/accounts").text_at("items.2.name") == "sam"
  })
}

test "only the admin sets up a department and names its head" {
  with_server(() => {
    hana = add_person("hana", "teacher")
    expect hana.client.post("/departments", `{"name":"Math"}`).status() == 403
    expect admin().post("/departments", `{"name":"Math"}`).json_at("head_id") == "null"
    expect admin().post("/departments", `{"name":"Math"}`).status() == 409

    expect hana.client.patch("/departments/1", `{"head_id":2}`).status() == 403
    expect admin().patch("/departments/1", `{"head_id":99}`).status() == 400
    expect admin().patch("/departments/1", `{"head_id":2}`).status() == 200
    expect hana.client.get("/departments").json_at("items.0")
      == `{"id":1,"name":"Math","head_id":2}`
    expect admin().patch("/departments/1", `{"head_id":null}`).json_at("head_id") == "null"
  })
}

test "the admin isn't told that their token was replaced while it still works" {
  with_server(() => {
    expect admin().post("/accounts/1/token", "").status() == 409
    expect admin().get("/me").int_at("id") == 1
  })
}

test "whatever tokens are asked for, each account has just one that works" (asked: List<Bool>) {
  with_server(() => {
    other = add_person("other", each("member", "teacher", "admin"))
    var holders: List<(Int, TestClient)> = [(1, admin()), (other.id, other.client)]
    for is_for_first in asked.first_items(4) {
      id = if is_for_first { 1 } else { other.id }
      issued = admin().post("/accounts/{id}/token", "")
      if issued.status() == 201 {
        holders.push((id, with_token("holder", issued.text_at("token"))))
      }
    }

    // It's the last one that was handed out.
    for at, (id, client) in holders {
      is_replaced = holders[at + 1..].any(later => later.0 == id)
      expect client.get("/me").status() == if is_replaced { 401 } else { 200 }
    }
  })
}

const old_tokens: Sql = """
  update account set token_hash = 'first' where id = 1;
  insert into account (name, role, token_hash) values ('other', 'admin', 'other')
  """

test "an upgrade ends a token that the first admin had been issued, and no other" {
  test_db.run(main, database.Migrations.steps[..14], inserts: [old_tokens], () => {
    expect test_db.rows("select id from account where token_hash is not null") == [["2"]]
  })
}
