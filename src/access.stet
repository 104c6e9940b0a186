// Who is calling, and which rows they may reach. A statement takes each table from one of these
// functions, so a handler can't reach more than its caller may.

import error
import json { Json }
import keys
import sql { Row }
import time { Date }
import server/auth
import server/db { Tx }
import server/http { SignedIn }
import server/rate
import server/row_ids { Id }
import server/tables
import server/verbs { NoDatabase }

// ## Callers

// These aren't ranks: no role can do all that another can. An account keeps its role for good.
pub type Role = harvester | inspector | manager | admin
pub Role is Json
pub Role is Row

// The first migration adds this account, whose token is the setting ADMIN_TOKEN.
const admin_id = 1

// An account, and the stored token that it signed in with. The admin's isn't stored.
pub type Bearer { account_id: Int, token_hash: List<u8>? }

fn Bearer.name(self) -> Text { "{@account_id}" }

data TokenOwner is Row { id: Int, role: Role }

pub fn sign_in(request: http.SignInRequest, admin_token: keys.Key) -> auth.SignIn<Bearer> {
  proof = auth.verify_key("ADMIN_TOKEN", request.bearer(), admin_token) catch e {
    return auth.key_unavailable(e)
  }

  if proof is not none {
    return auth.by_proof_lookup_with_id(
      proof,
      _ => :found(Bearer { account_id: admin_id, token_hash: none }, Int(Role.admin)),
      bearer => bearer.name(),
    )
  }

  auth.by_hash_with_id(
    request.bearer(),
    hash => {
      owner = Accounts.whole().find_by_token<TokenOwner>("token_hash", hash) else return :unknown
      :found(Bearer { account_id: owner.id, token_hash: copy hash[..] }, Int(owner.role))
    },
    bearer => bearer.name(),
  )
}

// Anyone who is signed in.
pub check User { pub readonly id: Int, pub readonly role: Role }

pub User is verbs.Caller<Bearer> {
  checks = []
  never_refuses = true
  may_write = false

  fn admit(take by: SignedIn<Bearer>, _given: (), edit _tx: NoDatabase) -> User {
    User { id: by.id.account_id, role: role_of(by) }
  }
}

// Officials may read every harvester's licenses and landings.
fn User.is_official(self) -> Bool { @role is :inspector | :manager }

pub check Harvester { pub readonly id: Int }

pub Harvester is verbs.Caller<Bearer> {
  checks = roles_other_than(:harvester)
  may_write = false

  fn admit(take by: SignedIn<Bearer>, _given: (), edit _tx: NoDatabase) -> Harvester {
    refuse_unless(by, :harvester)
    Harvester { id: by.id.account_id }
  }
}

fn refuse_unless(by: SignedIn<Bearer>, role: Role) {
  if role_of(by) != role {
    fail error.forbidden("This needs the role {role}.", code: "wrong_role")
  }
}

fn roles_other_than(role: Role) -> List<Str> {
  Role.all.filter(other => other != role).map(other => other.name)
}

fn role_of(by: SignedIn<Bearer>) -> Role {
  Role.all.get(by.role) else panic("sign_in gives a role")
}

// ## Callers who write
// A Declarant, an Inspector or a Manager is admitted only once it's their turn, and keeps it until
// the commit. So what their handler has read is still true when it saves, across all copies of the
// server. Serializable transactions would also be correct, but every landing writes its quota's
// row, so in a rush on a slow database they keep conflicting and some are turned away.
//
// If a body is too large, the server library still admits its caller, so that a 401 or a 403 comes
// before the 413. It does that in a read-only transaction. That can't save, so it needs no locks,
// and Postgres would refuse one on a row.

fn wait_for_turn(edit tx: Tx, bearer: Bearer) {
  // The token may have ended since sign-in, so it's looked at again once the wait is over.
  claim if succeeds { hold_token(bearer: bearer) returned true }
  claim before hold_token(_, _, can_save) {
    any lock_out_writers(_) returned is_locked { is_locked == can_save }
  }

  can_save = lock_out_writers(edit tx)
  if not hold_token(edit tx, bearer, can_save) { fail error.new(401, code: "token_ended") }
}

// Returns false, without waiting, if the transaction is read-only.
fn lock_out_writers(edit tx: Tx) -> Bool {
  tx.one<Text>("""
    select pg_advisory_xact_lock(1, 1)::text where current_setting('transaction_read_only') = 'off'
    """)
    is not none
}

type RowLock {}

// Returns false if the token has been revoked or replaced. Otherwise, if the transaction can save,
// that has to wait for the commit.
fn hold_token(edit tx: Tx, bearer: Bearer, can_save: Bool) -> Bool {
  lock: sql.Fragment<RowLock> = if can_save { "for share" } else { "" }
  tx.one<Int>("""
    select id from {Accounts.rows()}
    where id = {bearer.account_id} and token_hash = {bearer.token_hash} {lock}
    """)
    is not none
}

// It's far more than anyone lands, and keeps a runaway client from filling the queue or the disk.
const declarations = rate.Rate { name: "declarations", n: 1000, per: 1h }

// A harvester who is declaring a landing.
pub check Declarant { pub readonly harvester: Harvester }

pub Declarant is verbs.Caller<Bearer> {
  checks = roles_other_than(:harvester)

  fn enter(by: SignedIn<Bearer>, _request: http.Request) {
    rate.enforce(declarations, by.id.name())
  }

  fn admit(take by: SignedIn<Bearer>, _given: (), edit tx: Tx) -> Declarant {
    claim if succeeds {
      by.role == Int(Role.harvester)
        and wait_for_turn(bearer: by.id) returned _
        and result.harvester.id == by.id.account_id
    }

    refuse_unless(by, :harvester)
    wait_for_turn(edit tx, by.id)
    Declarant { harvester: Harvester { id: by.id.account_id } }
  }
}

pub check Inspector { pub readonly id: Int }

pub Inspector is verbs.Caller<Bearer> {
  checks = roles_other_than(:inspector)

  fn admit(take by: SignedIn<Bearer>, _given: (), edit tx: Tx) -> Inspector {
    claim if succeeds {
      by.role == Int(Role.inspector)
        and wait_for_turn(bearer: by.id) returned _
        and result.id == by.id.account_id
    }

    refuse_unless(by, :inspector)
    wait_for_turn(edit tx, by.id)
    Inspector { id: by.id.account_id }
  }
}

pub check Manager { pub readonly id: Int }

pub Manager is verbs.Caller<Bearer> {
  checks = roles_other_than(:manager)

  fn admit(take by: SignedIn<Bearer>, _given: (), edit tx: Tx) -> Manager {
    claim if succeeds {
      by.role == Int(Role.manager)
        and wait_for_turn(bearer: by.id) returned _
        and result.id == by.id.account_id
    }

    refuse_unless(by, :manager)
    wait_for_turn(edit tx, by.id)
    Manager { id: by.id.account_id }
  }
}

// The admin needs no turn, since each change to an account is one statement. So a revocation only
// waits for the writer who holds that token, and not for those behind them.
pub check Admin {}

pub Admin is verbs.Caller<Bearer> {
  checks = roles_other_than(:admin)

  fn admit(take by: SignedIn<Bearer>, _given: (), edit _tx: NoDatabase) -> Admin {
    refuse_unless(by, :admin)
    Admin {}
  }
}

// ## Accounts

pub type Accounts {}

Accounts is tables.Shared {
  name = "account"
  fixed = ["role"]
}

pub Accounts is row_ids.Table {
  Key = Int
  fn column() -> row_ids.Column { Accounts.whole().ids_in("id") }
}

// A harvester sees only their own.
pub fn visible_accounts(user: User) -> sql.Rows<Accounts> {
  all = Accounts.rows().read_only()
  if user.role == :harvester { all.where("id = {user.id}") } else { all }
}

pub fn Manager.harvesters(self) -> sql.Rows<Accounts> {
  Accounts.rows().read_only().where("role = 'harvester'")
}

// Lets an inspector ask what that harvester could. Returns none if the account isn't a harvester's.
pub fn Inspector.find_harvester(self, edit tx: Tx, id: Int) -> Harvester? {
  claim if succeeds and result is some(harvester) { harvester.id == id }

  _ = try tx.one<Int>("select id from {Accounts.rows()} where id = {id} and role = 'harvester'")
  Harvester { id }
}

// The admin's own account is left out, so that it can't be given a token that outlasts the setting.
pub fn Admin.accounts(self) -> sql.Writable<Accounts, sql.Everyone> {
  Accounts.rows().restrict_to("role <> 'admin'")
}

// ## Seasons and sections
// Every user may read these, and managers change them.

pub type Seasons {}
Seasons is tables.Shared { name = "season" }

pub Seasons is row_ids.Table {
  Key = Int
  fn column() -> row_ids.Column { Seasons.whole().ids_in("id") }
}

pub fn seasons() -> sql.Rows<Seasons> { Seasons.rows().read_only() }
pub fn Manager.seasons(self) -> sql.Writable<Seasons, sql.Everyone> { Seasons.rows() }

pub type Sections {}
Sections is tables.Shared { name = "section" }

pub Sections is row_ids.Table {
  Key = Int
  fn column() -> row_ids.Column { Sections.whole().ids_in("id") }
}

pub fn sections() -> sql.Rows<Sections> { Sections.rows().read_only() }
pub fn Manager.sections(self) -> sql.Writable<Sections, sql.Everyone> { Sections.rows() }

// ## Licenses

pub type Licenses {}

Licenses is tables.Shared {
  name = "license"
  fixed = ["harvester_id", "section_id"]
}

pub fn Manager.licenses(self) -> sql.Writable<Licenses, sql.Everyone> { Licenses.rows() }

pub fn Harvester.licenses(self) -> sql.Rows<Licenses> {
  Licenses.rows().read_only().where("harvester_id = {@id}")
}

pub fn visible_licenses(user: User) -> sql.Rows<Licenses> {
  all = Licenses.rows().read_only()
  if user.is_official() { all } else { all.where("harvester_id = {user.id}") }
}

// ## Quotas
// They're shared, so every user may read them.

pub type Quotas {}

Quotas is tables.Shared {
  name = "quota"
  fixed = ["season_id"]
}

pub Quotas is row_ids.Table {
  Key = Int
  fn column() -> row_ids.Column { Quotas.whole().ids_in("id") }
}

pub fn quotas() -> sql.Rows<Quotas> { Quotas.rows().read_only() }
pub fn Manager.quotas(self) -> sql.Writable<Quotas, sql.Everyone> { Quotas.rows() }

pub type QuotaSections {}
QuotaSections is tables.Shared { name = "quota_section" }

pub fn quota_sections() -> sql.Rows<QuotaSections> { QuotaSections.rows().read_only() }

pub fn Manager.quota_sections(self) -> sql.Writable<QuotaSections, sql.Everyone> {
  QuotaSections.rows()
}

// ## Landings

pub type Landings {}
Landings is tables.Shared { name = "landing" }

pub Landings is row_ids.Table {
  Key = Int
  fn column() -> row_ids.Column { Landings.whole().ids_in("id") }
}

pub fn Declarant.landings(self) -> sql.Writable<Landings, sql.Everyone> {
  Landings.rows().restrict_to("source = 'declared' and harvester_id = {@harvester.id}")
}

pub fn Inspector.found_loads(self) -> sql.Writable<Landings, sql.Everyone> {
  Landings.rows().restrict_to("source = 'found' and inspector_id = {@id}")
}

pub fn Inspector.landings(self) -> sql.Rows<Landings> { Landings.rows().read_only() }
pub fn Manager.landings(self) -> sql.Rows<Landings> { Landings.rows().read_only() }

pub fn Harvester.landings(self) -> sql.Rows<Landings> {
  Landings.rows().read_only().where("harvester_id = {@id}")
}

pub fn visible_landings(user: User) -> sql.Rows<Landings> {
  all = Landings.rows().read_only()
  if user.is_official() { all } else { all.where("harvester_id = {user.id}") }
}

// A reason may say who reported the load.
pub fn User.may_see_whole_findings(self) -> Bool {
  claim result == (@role == :inspector or @role == :manager)

  @is_official()
}

pub type Charges {}

Charges is tables.Shared {
  name = "charge"
  fixed = ["landing_id"]
}

pub fn Manager.charges(self) -> sql.Rows<Charges> { Charges.rows().read_only() }

// These go by the latest correction, if there is one.
pub fn is_charged_to(quota_id: Int) -> sql.Where<Landings> {
  "id in (select charge.landing_id from {Charges.rows()} where charge.quota_id = {quota_id})"
}

// Both dates are included, and so are voided landings.
pub fn is_landed_within(section_id: Int?, from: Date?, to: Date?) -> sql.Where<Landings> {
  var charges = Charges.rows().read_only()
  if section_id is some(id) { charges = charges.where("section_id = {id}") }
  if from is some(day) { charges = charges.where("landed_on >= {day}") }
  if to is some(day) { charges = charges.where("landed_on <= {day}") }
  "id in (select charge.landing_id from {charges})"
}

pub fn is_cut_at(section_id: Int, day: Date) -> sql.Where<Landings> {
  """
    id in (
      select charge.landing_id from {Charges.rows()}
      where charge.section_id = {section_id} and charge.landed_on = {day} and charge.dry_tonnes > 0)
    """
}

pub data Cut is Row { section_id: Int, season_id: Int }

// Any harvester's cut makes a section rest, so these are everyone's, without who or how much.
pub fn cuts() -> sql.Rows<Cut> {
  "select section_id, season_id from {Charges.rows()} where dry_tonnes > 0"
}

// package.stet lets only ledger.stet call these.
pub fn charges_for_ledger() -> sql.Writable<Charges, sql.Everyone> { Charges.rows() }
pub fn quotas_for_ledger() -> sql.Writable<Quotas, sql.Everyone> { Quotas.rows() }

// ## Corrections

pub type Corrections {}
Corrections is tables.Shared { name = "correction" }

pub Corrections is row_ids.Table {
  Key = Int
  fn column() -> row_ids.Column { Corrections.whole().ids_in("id") }
}

pub fn Inspector.corrections(self) -> sql.Rows<Corrections> { Corrections.rows().read_only() }
pub fn Manager.corrections(self) -> sql.Rows<Corrections> { Corrections.rows().read_only() }

pub fn Inspector.writable_corrections(self) -> sql.Writable<Corrections, sql.Everyone> {
  Corrections.rows()
}

// They're seen by whoever sees their landing.
pub fn visible_corrections(user: User) -> sql.Rows<Corrections> {
  Corrections.rows()
    .read_only()
    .where("landing_id in (select landing.id from {visible_landings(user)})")
}
