// Staff add and list accounts, and hand out and end their tokens.
import error
import json { Json }
import sql { Row }
import server/auth
import server/db { Page, Tx }
import server/http { Created, Staff }
import server/row
import server/verbs { Verbs }
import ./access { Role }
import ./inputs { Name, Paging }

pub fn add_routes(edit router: http.Router<Text>) {
  router.read("GET /accounts", list_accounts)
  router.change("POST /accounts", add_account)

  // A token is never stored, so a retry can't be sent the same one. It gets a new one.
  router.change("POST /accounts/:id/token", replace_token, key: :ignored)
  router.change("DELETE /accounts/:id/token", end_token)
}

data Account is Json, Row { id: Int, name: Text, role: Role, has_token: Bool }

// The admin always has a token, though it isn't stored.
fn list_accounts(staff: Staff<Text>, paging: Paging) -> Page<Account> {
  rows: sql.Rows<Account> = """
    select id, name, role, id = {access.admin_id} or token_hash is not null as has_token
    from {access.accounts_for_staff(staff)}
    """
  db.page<Account>(rows, "id", paging.page())
}

data NewAccount is Json { name: Name, role: Role }
data Added is Json, Row { id: Int }

fn add_account(staff: Staff<Text>, edit tx: Tx, new: NewAccount) -> Created<Added> {
  accounts = access.accounts_to_change(staff, edit tx)
  Created(row.required(tx.execute_one<Added>("""
    insert into {accounts} (name, role) values ({new.name}, {new.role})
    returning *
    """)))
}

fn replace_token(staff: Staff<Text>, edit tx: Tx, id: Int) -> http.Response {
  token = auth.new_token()
  set_token_hash(staff, edit tx, id, token.hash)
  http.json_with_token(201, "token", token)
}

fn end_token(staff: Staff<Text>, edit tx: Tx, id: Int) { set_token_hash(staff, edit tx, id, none) }

// The account's last token stops working. `must_change` fails with 404 if no row matches.
fn set_token_hash(staff: Staff<Text>, edit tx: Tx, id: Int, hash: [u8; 32]?) {
  accounts = access.accounts_to_change(staff, edit tx)
  if id == access.admin_id {
    fail error.conflict(
      "To replace the admin's token, restart the server with another ADMIN_TOKEN.",
      code: "token_is_a_setting",
    )
  }

  tx.must_change("update {accounts} set token_hash = {hash} where id = {id}")
}
