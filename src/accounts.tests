import keys
import tasks
import server/scenarios { anonymous }
import server/test_db
import ./database
import ./main
import ./client
import ./maps { add_old_town }
import ./scenes { add_volunteer, admin, admin_token, server_keys, with_server, with_token }

with scenarios
with Keys, keys.KeyChecks = server_keys()

test "the admin's token can't be replaced by a request, since that wouldn't end it" {
  with_server(() => {
    refused = admin().post("/accounts/1/token", "")
    expect refused.status() == 409 and refused.contains("ADMIN_TOKEN")
    expect admin().get("/proposal").status() == 200
  })
}

test "a token that an older build stored for the admin stops working, and others don't" {
  steps = database.Migrations.steps
  test_db.run(
    main.main,
    steps[..11],
    inserts: [
      "update account set token_hash = sha256('0123456789abcdef0123456789abcdef')",
      """
        insert into account (name, role, token_hash)
        values ('Cy', 'staff', sha256('fedcba9876543210fedcba9876543210'))
        """,
    ],
    () => {
      expect with_token("old", "0123456789abcdef0123456789abcdef").get("/posts").status() == 401
      expect with_token("cy", "fedcba9876543210fedcba9876543210").get("/posts").status() == 200
    },
  )
}

fn has_tokens() -> List<Bool> {
  list = admin().get("/accounts")
  List.filled_by(list.int_at("items.size"), at => list.json_at("items.{at}.has_token") == "true")
}

// The admin, one more of the staff, and a volunteer.
type AccountId = Int where 1 <= it <= 3
type TokenChange = replace(AccountId) | end(AccountId)
type TokenChanges = List<TokenChange> where it.size <= 8

test "only an account's latest token works, until it's ended" (changes: TokenChanges) {
  set_time_limit(120s)
  with_server(() => {
    expect admin().post("/accounts", `{"name":"Cy","role":"staff"}`).int_at("id") == 2
    expect admin().post("/accounts", `{"name":"Ann","role":"volunteer"}`).int_at("id") == 3

    var issued = List<Text>(), latest = Map<Int, Text>()
    issued.push(admin_token)
    latest[1] = admin_token
    for change in changes {
      match change {
        :replace(id) => {
          reply = admin().post("/accounts/{id}/token", "")
          expect reply.status() == if id == 1 { 409 } else { 201 }
          if id != 1 {
            issued.push(reply.text_at("token"))
            latest[id] = reply.text_at("token")
          }
        }
        :end(id) => {
          expect admin().delete("/accounts/{id}/token").status() == if id == 1 { 409 } else { 204 }
          if id != 1 { _ = latest.swap_remove(id) }
        }
      }

      expect has_tokens() == [1, 2, 3].map(id => latest.has(id))
      for token in issued {
        status = with_token("holder", token).get("/posts").status()
        expect status == if latest.values().has(token) { 200 } else { 401 }
      }
    }
  })
}

fn add_ann_and_bob() {
  expect admin().post("/accounts", `{"name":"Ann","role":"staff"}`).int_at("id") == 2
  expect admin().post("/accounts", `{"name":"Bob","role":"volunteer"}`).int_at("id") == 3
}

fn new_token(id: Int) -> Text { admin().post("/accounts/{id}/token", "").text_at("token") }

test "the list has each account in order, and of its token only whether there is one" {
  with_server(() => {
    add_ann_and_bob()
    ann = with_token("ann", new_token(2))
    first = ann.get("/accounts?limit=2")
    expect first.json_at("items")
      == `[{"id":1,"name":"admin","role":"staff","has_token":true},`
        + `{"id":2,"name":"Ann","role":"staff","has_token":true}]`
    expect ann.get("/accounts?limit=2&after={first.text_at("next")}").body
      == `{"items":[{"id":3,"name":"Bob","role":"volunteer","has_token":false}]}`

    // Nothing in it depends on which token an account has, not even `next`.
    _ = new_token(2)
    expect admin().get("/accounts?limit=2").body == first.body
  })
}

test "only staff list accounts and end tokens" {
  with_server(() => {
    bob = add_volunteer("bob")
    for (caller, status) in [(anonymous(), 401), (bob, 403)] {
      expect caller.get("/accounts").status() == status
      expect caller.delete("/accounts/2/token").status() == status
    }
  })
}

test "staff end a token, and a new one doesn't bring it back" {
  with_server(() => {
    add_ann_and_bob()
    ann = with_token("ann", new_token(2))
    expect has_tokens() == [true, true, false]

    expect admin().delete("/accounts/2/token").status() == 204
    expect ann.get("/posts").status() == 401 and has_tokens() == [true, false, false]
    expect admin().delete("/accounts/2/token").status() == 204
    expect with_token("ann", new_token(2)).get("/posts").status() == 200
    expect ann.get("/posts").status() == 401

    refused = admin().delete("/accounts/1/token")
    expect refused.status() == 409 and refused.contains("token_is_a_setting")
    expect admin().delete("/accounts/99/token").status() == 404
  })
}

test "an account's reports outlast its token" {
  with_server(() => {
    add_old_town()
    _ = client.record_post(3, 1)
    _ = client.record_arm(client.arrow(3, 1, 4))
    expect add_volunteer("bob").post("/reports", `{"arm_id":1}`).status() == 201
    expect admin().delete("/accounts/2/token").status() == 204
    expect with_token("bob", new_token(2)).get("/reports").text_at("items.0.status") == "open"
  })
}

// The library signs a caller in again if their request has waited 3 s, so these take less.
test "a request that's held open while its token is ended can't get another" {
  with_server(() => {
    add_ann_and_bob()
    ann = with_token("ann", new_token(2)).with_slow_body(2s)
    statuses = tasks.map_index(2, i => {
      if i == 0 { return ann.post("/accounts/2/token", "\{}").status() }
      scenarios.wait(1s)
      admin().delete("/accounts/2/token").status()
    })

    expect statuses == [401, 204] and has_tokens() == [true, false, false]
  })
}

test "however a token is ended, a request that it had begun changes no account" {
  ending = each("DELETE", "POST")
  (method, path) = each(
    ("POST", "/accounts"),
    ("POST", "/accounts/2/token"),
    ("POST", "/accounts/3/token"),
    ("DELETE", "/accounts/2/token"),
  )

  with_server(() => {
    add_ann_and_bob()
    ann = with_token("ann", new_token(2)).with_slow_body(2s)
    statuses = tasks.map_index(2, i => {
      if i == 0 {
        return ann.call(method, path, `{"name":"Spare","role":"staff"}`).status()
      }

      scenarios.wait(1s)
      admin().call(ending, "/accounts/2/token", "").status()
    })

    expect statuses == [401, if ending == "POST" { 201 } else { 204 }]
    expect has_tokens() == [true, ending == "POST", false]
  })
}

test "when someone replaces their token as staff end it, they're left with none" {
  with_server(() => {
    add_ann_and_bob()
    ann = with_token("ann", new_token(2))
    statuses = simulate(only: [], () => tasks.map_index(2, i => {
      if i == 0 { return ann.post("/accounts/2/token", "").status() }
      admin().delete("/accounts/2/token").status()
    }))

    expect statuses == [201, 204] or statuses == [401, 204]
    expect has_tokens() == [true, false, false]
  })
}
