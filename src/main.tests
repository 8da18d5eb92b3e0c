// These tests run the real server beside an empty database, on a simulated network and clock.
import keys { FakeKeys }
import server/scenarios { anonymous }
import ./school { add_person, admin, admin_token, with_server }

with scenarios

// The test database accepts any client, so its password is empty.
with Keys, KeyChecks =
  FakeKeys.with_keys([("DATABASE_URL", "".bytes), ("ADMIN_TOKEN", admin_token.bytes)])

test "only the admin hands out tokens, and a new token ends the last one" {
  with_server(() => {
    tess = add_person("tess", "teacher")
    path = "/accounts/{tess.id}/token"
    expect anonymous().post(path, "").status() == 401
    expect tess.client.post(path, "").status() == 403
    expect admin().post(path, "").status() == 201
    expect tess.client.post(path, "").status() == 401
  })
}
