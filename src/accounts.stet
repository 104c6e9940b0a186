// The accounts of harvesters, inspectors and managers.
import json { Json }
import sql { Row }
import server/db
import server/http
import server/row
import server/row_ids { Id }
import server/verbs { Verbs }
import ./access { Accounts, Role, User }

pub fn add_routes(edit router: http.Router<Text>) { router.read("GET /me", show_own_account) }

data Account is Json, Row { id: Id<Accounts>, name: Text, role: Role }

fn show_own_account(user: User) -> Account {
  row.required(db.find<Account>(access.visible_accounts(user), user.id))
}
