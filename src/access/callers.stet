// The callers that a handler can ask for, as its first parameter.
part of access

import error
import server/http { SignedIn }
import server/rate
import server/verbs { NoDatabase }

// ## Callers who read

// Anyone who is signed in.
pub check User { pub readonly id: Int, pub readonly role: Role }

pub User is verbs.Caller<Bearer> {
  checks = []
  never_refuses = true
  may_write = false

  fn admit(take by: SignedIn<Bearer>, _given: (), edit _tx: NoDatabase) -> User {
    User { id: by.id.account_id, role: role_of(by) }
  }
}

// Officials may read every harvester's licenses and landings.
fn User.is_official(self) -> Bool { @role is :inspector | :manager }

pub check Harvester { pub readonly id: Int }

pub Harvester is verbs.Caller<Bearer> {
  checks = roles_other_than(:harvester)
  may_write = false

  fn admit(take by: SignedIn<Bearer>, _given: (), edit _tx: NoDatabase) -> Harvester {
    refuse_unless(by, :harvester)
    Harvester { id: by.id.account_id }
  }
}

// ## Callers who write
// All but the admin wait for their turn, as turns.stet explains.

// It's far more than anyone lands, and keeps a runaway client from filling the queue or the disk.
const declarations = rate.Rate { name: "declarations", n: 1000, per: 1h }

// A harvester who is declaring a landing.
pub check Declarant { pub readonly harvester: Harvester }

pub Declarant is verbs.Caller<Bearer> {
  checks = roles_other_than(:harvester)

  fn enter(by: SignedIn<Bearer>, _request: http.Request) {
    rate.enforce(declarations, by.id.name())
  }

  fn admit(take by: SignedIn<Bearer>, _given: (), edit tx: Tx) -> Declarant {
    claim if succeeds {
      by.role == Int(Role.harvester)
        and wait_for_turn(bearer: by.id) returned _
        and result.harvester.id == by.id.account_id
    }

    refuse_unless(by, :harvester)
    wait_for_turn(edit tx, by.id)
    Declarant { harvester: Harvester { id: by.id.account_id } }
  }
}

pub check Inspector { pub readonly id: Int }

pub Inspector is verbs.Caller<Bearer> {
  checks = roles_other_than(:inspector)

  fn admit(take by: SignedIn<Bearer>, _given: (), edit tx: Tx) -> Inspector {
    claim if succeeds {
      by.role == Int(Role.inspector)
        and wait_for_turn(bearer: by.id) returned _
        and result.id == by.id.account_id
    }

    refuse_unless(by, :inspector)
    wait_for_turn(edit tx, by.id)
    Inspector { id: by.id.account_id }
  }
}

pub check Manager { pub readonly id: Int }

pub Manager is verbs.Caller<Bearer> {
  checks = roles_other_than(:manager)

  fn admit(take by: SignedIn<Bearer>, _given: (), edit tx: Tx) -> Manager {
    claim if succeeds {
      by.role == Int(Role.manager)
        and wait_for_turn(bearer: by.id) returned _
        and result.id == by.id.account_id
    }

    refuse_unless(by, :manager)
    wait_for_turn(edit tx, by.id)
    Manager { id: by.id.account_id }
  }
}

// The admin needs no turn, since a change to an account doesn't depend on any other record, and
// saves only that account's row and its own idempotency key. So a revocation only waits for the
// writer who holds that token, and not for those behind them.
pub check Admin {}

pub Admin is verbs.Caller<Bearer> {
  checks = roles_other_than(:admin)

  fn admit(take by: SignedIn<Bearer>, _given: (), edit _tx: NoDatabase) -> Admin {
    refuse_unless(by, :admin)
    Admin {}
  }
}

// ## Roles

fn refuse_unless(by: SignedIn<Bearer>, role: Role) {
  if role_of(by) != role {
    fail error.forbidden("This needs the role {role}.", code: "wrong_role")
  }
}

fn roles_other_than(role: Role) -> List<Str> {
  Role.all.filter(other => other != role).map(other => other.name)
}

fn role_of(by: SignedIn<Bearer>) -> Role {
  Role.all.get(by.role) else panic("sign_in gives a role")
}
