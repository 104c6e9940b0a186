// The admin adds harvesters, inspectors and managers, and hands out their tokens.
import error
import json { Json }
import sql { Row }
import server/auth
import server/db { Page, Tx }
import server/http { Created }
import server/row
import server/row_ids { Id }
import server/verbs { Verbs }
import ./access { Accounts, Admin, Role, User }
import ./fields { Name, NamesOnly, NoFilter, Paging }

pub fn add_routes(edit router: http.Router<access.Bearer>) {
  router.read("GET /me", show_own_account)
  router.read("GET /accounts", list_accounts)
  router.change("POST /accounts", add_account)
  router.change("POST /accounts/:id/token", replace_token)
  router.change("DELETE /accounts/:id/token", revoke_token)
}

data Account is Json, Row { id: Id<Accounts>, name: Text, role: Role }

fn show_own_account(user: User) -> Account {
  row.required(db.find<Account>(access.visible_accounts(user), user.id))
}

fn list_accounts(user: User, _names: NamesOnly<NoFilter>, paging: Paging) -> Page<Account> {
  db.page<Account>(access.visible_accounts(user), "id", paging.page())
}

data NewAccount is Json { name: Name, role: Role }

fn add_account(admin: Admin, edit tx: Tx, new: NewAccount) -> Created<Account> {
  if new.role == :admin {
    fail error.bad_request("There is only one admin.", code: "one_admin")
  }

  Created(row.required(tx.execute_one<Account>("""
    insert into {admin.accounts()} (name, role) values ({new.name}, {new.role})
    returning id, name, role
    """)))
}

// The account's last token stops working. A reply that has a token is never stored, so a retry gets
// `already_done`.
fn replace_token(admin: Admin, edit tx: Tx, id: Int) -> http.Response {
  token = auth.new_token()
  tx.must_change("update {admin.accounts()} set token_hash = {token.hash} where id = {id}")
  http.json_with_token(201, "token", token)
}

fn revoke_token(admin: Admin, edit tx: Tx, id: Int) {
  tx.must_change("update {admin.accounts()} set token_hash = null where id = {id}")
}
