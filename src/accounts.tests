import keys
import server/scenarios
import ./scenes { admin, server_keys, with_server }

with scenarios
with Keys, keys.KeyChecks = server_keys()

test "the admin's token can't be replaced by a request, since that wouldn't end it" {
  with_server(() => {
    refused = admin().post("/accounts/1/token", "")
    expect refused.status() == 409 and refused.contains("ADMIN_TOKEN")
    expect admin().get("/proposal").status() == 200
  })
}
