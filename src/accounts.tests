import keys
import server/scenarios { anonymous }
import server/test_db
import ./database
import ./main
import ./scenes { add_volunteer, admin, admin_token, server_keys, with_server, with_token }

with scenarios
with Keys, keys.KeyChecks = server_keys()

test "the admin's token can't be replaced by a request, since that wouldn't end it" {
  with_server(() => {
    refused = admin().post("/accounts/1/token", "")
    expect refused.status() == 409 and refused.contains("ADMIN_TOKEN")
    expect admin().get("/proposal").status() == 200
  })
}

test "a token that an older build stored for the admin stops working, and others don't" {
  steps = database.Migrations.steps
  test_db.run(
    main.main,
    steps[..11],
    inserts: [
      "update account set token_hash = sha256('0123456789abcdef0123456789abcdef')",
      """
        insert into account (name, role, token_hash)
        values ('Cy', 'staff', sha256('fedcba9876543210fedcba9876543210'))
        """,
    ],
    () => {
      expect with_token("old", "0123456789abcdef0123456789abcdef").get("/posts").status() == 401
      expect with_token("cy", "fedcba9876543210fedcba9876543210").get("/posts").status() == 200
    },
  )
}

// The admin, one more of the staff, and a volunteer.
type AccountId = Int where 1 <= it <= 3
type Replacements = List<AccountId> where it.size <= 6

test "only an account's latest token works" (replacements: Replacements) {
  set_time_limit(120s)
  with_server(() => {
    expect admin().post("/accounts", `{"name":"Cy","role":"staff"}`).int_at("id") == 2
    expect admin().post("/accounts", `{"name":"Ann","role":"volunteer"}`).int_at("id") == 3

    var issued = List<Text>(), latest = Map<Int, Text>()
    issued.push(admin_token)
    latest[1] = admin_token
    for id in replacements {
      reply = with_token("admin", latest[1]).post("/accounts/{id}/token", "")
      if id != 1 { expect reply.status() == 201 }
      if reply.status() == 201 {
        issued.push(reply.text_at("token"))
        latest[id] = reply.text_at("token")
      }

      for token in issued {
        status = with_token("holder", token).get("/posts").status()
        expect status == if latest.values().has(token) { 200 } else { 401 }
      }
    }
  })
}

fn add_ann_and_bob() {
  expect admin().post("/accounts", `{"name":"Ann","role":"staff"}`).int_at("id") == 2
  expect admin().post("/accounts", `{"name":"Bob","role":"volunteer"}`).int_at("id") == 3
}

fn new_token(id: Int) -> Text { admin().post("/accounts/{id}/token", "").text_at("token") }

test "the list has each account in order, and of its token only whether there is one" {
  with_server(() => {
    add_ann_and_bob()
    ann = with_token("ann", new_token(2))
    first = ann.get("/accounts?limit=2")
    expect first.json_at("items")
      == `[{"id":1,"name":"admin","role":"staff","has_token":true},`
        + `{"id":2,"name":"Ann","role":"staff","has_token":true}]`
    expect ann.get("/accounts?limit=2&after={first.text_at("next")}").body
      == `{"items":[{"id":3,"name":"Bob","role":"volunteer","has_token":false}]}`

    // Nothing in it depends on which token an account has, not even `next`.
    _ = new_token(2)
    expect admin().get("/accounts?limit=2").body == first.body
  })
}

test "only staff list accounts" {
  with_server(() => {
    expect anonymous().get("/accounts").status() == 401
    expect add_volunteer("bob").get("/accounts").status() == 403
  })
}
