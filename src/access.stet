// Which rows each caller may reach. A statement takes each table from one of these functions, so a
// handler can't reach more than its caller may.
//
// The parts in access/ say who the caller is. They're one module with this file, so that no other
// can make a caller or reach a whole table.
part access/sign_in, access/callers, access/turns

import sql { Row }
import time { Date }
import server/db { Tx }
import server/row_ids
import server/tables

// ## Only their own rows
// These are for the tables that have a `harvester_id`.

fn owned_by<T: sql.Named>(rows: sql.Rows<T>, harvester_id: Int) -> sql.Rows<T> {
  rows.where("harvester_id = {harvester_id}")
}

fn visible_to<T: sql.Named>(take rows: sql.Rows<T>, user: User) -> sql.Rows<T> {
  if user.is_official() { rows } else { owned_by(rows, user.id) }
}

// ## Accounts

pub type Accounts {}

Accounts is tables.Shared {
  name = "account"
  fixed = ["role"]
}

pub Accounts is row_ids.Table {
  Key = Int
  fn column() -> row_ids.Column { Accounts.whole().ids_in("id") }
}

// A harvester sees only their own.
pub fn visible_accounts(user: User) -> sql.Rows<Accounts> {
  all = Accounts.rows().read_only()
  if user.role == :harvester { all.where("id = {user.id}") } else { all }
}

// Returns none if the account isn't a harvester's. With a Harvester, the caller can read what that
// harvester could, so only the two officials may ask.
fn harvester_with_id(edit tx: Tx, id: Int) -> Harvester? {
  claim if succeeds and result is some(harvester) { harvester.id == id }

  _ = try tx.one<Int>("select id from {Accounts.rows()} where id = {id} and role = 'harvester'")
  Harvester { id }
}

pub fn Inspector.find_harvester(self, edit tx: Tx, id: Int) -> Harvester? {
  harvester_with_id(edit tx, id)
}

pub fn Manager.find_harvester(self, edit tx: Tx, id: Int) -> Harvester? {
  harvester_with_id(edit tx, id)
}

// The admin's own account is left out, so that it can't be given a token that outlasts the setting.
pub fn Admin.accounts(self) -> sql.Writable<Accounts, sql.Everyone> {
  Accounts.rows().restrict_to("role <> 'admin'")
}

// ## Seasons and sections
// Every user may read these, and managers change them.

pub type Seasons {}
Seasons is tables.Shared { name = "season" }

pub Seasons is row_ids.Table {
  Key = Int
  fn column() -> row_ids.Column { Seasons.whole().ids_in("id") }
}

pub fn seasons() -> sql.Rows<Seasons> { Seasons.rows().read_only() }
pub fn Manager.seasons(self) -> sql.Writable<Seasons, sql.Everyone> { Seasons.rows() }

pub type Sections {}
Sections is tables.Shared { name = "section" }

pub Sections is row_ids.Table {
  Key = Int
  fn column() -> row_ids.Column { Sections.whole().ids_in("id") }
}

pub fn sections() -> sql.Rows<Sections> { Sections.rows().read_only() }
pub fn Manager.sections(self) -> sql.Writable<Sections, sql.Everyone> { Sections.rows() }

// ## Licenses

pub type Licenses {}

Licenses is tables.Shared {
  name = "license"
  fixed = ["harvester_id", "section_id"]
}

pub fn Manager.licenses(self) -> sql.Writable<Licenses, sql.Everyone> { Licenses.rows() }

pub fn Harvester.licenses(self) -> sql.Rows<Licenses> { owned_by(Licenses.rows().read_only(), @id) }

pub fn visible_licenses(user: User) -> sql.Rows<Licenses> {
  visible_to(Licenses.rows().read_only(), user)
}

// ## Quotas
// They're shared, so every user may read them.

pub type Quotas {}

Quotas is tables.Shared {
  name = "quota"
  fixed = ["season_id"]
}

pub Quotas is row_ids.Table {
  Key = Int
  fn column() -> row_ids.Column { Quotas.whole().ids_in("id") }
}

pub fn quotas() -> sql.Rows<Quotas> { Quotas.rows().read_only() }
pub fn Manager.quotas(self) -> sql.Writable<Quotas, sql.Everyone> { Quotas.rows() }

pub type QuotaSections {}
QuotaSections is tables.Shared { name = "quota_section" }

pub fn quota_sections() -> sql.Rows<QuotaSections> { QuotaSections.rows().read_only() }

pub fn Manager.quota_sections(self) -> sql.Writable<QuotaSections, sql.Everyone> {
  QuotaSections.rows()
}

// ## Landings

pub type Landings {}
Landings is tables.Shared { name = "landing" }

pub Landings is row_ids.Table {
  Key = Int
  fn column() -> row_ids.Column { Landings.whole().ids_in("id") }
}

pub fn Declarant.landings(self) -> sql.Writable<Landings, sql.Everyone> {
  Landings.rows().restrict_to("source = 'declared' and harvester_id = {@harvester.id}")
}

pub fn Inspector.found_loads(self) -> sql.Writable<Landings, sql.Everyone> {
  Landings.rows().restrict_to("source = 'found' and inspector_id = {@id}")
}

pub fn Inspector.landings(self) -> sql.Rows<Landings> { Landings.rows().read_only() }
pub fn Manager.landings(self) -> sql.Rows<Landings> { Landings.rows().read_only() }

pub fn Harvester.landings(self) -> sql.Rows<Landings> { owned_by(Landings.rows().read_only(), @id) }

pub fn visible_landings(user: User) -> sql.Rows<Landings> {
  visible_to(Landings.rows().read_only(), user)
}

// A reason may say who reported the load.
pub fn User.may_see_whole_findings(self) -> Bool {
  claim result == (@role == :inspector or @role == :manager)

  @is_official()
}

pub type Charges {}

Charges is tables.Shared {
  name = "charge"
  fixed = ["landing_id"]
}

pub fn Manager.charges(self) -> sql.Rows<Charges> { Charges.rows().read_only() }

// These go by the latest correction, if there is one.
pub fn is_charged_to(quota_id: Int) -> sql.Where<Landings> {
  "id in (select charge.landing_id from {Charges.rows()} where charge.quota_id = {quota_id})"
}

// Both dates are included, and so are voided landings.
pub fn is_landed_within(section_id: Int?, from: Date?, to: Date?) -> sql.Where<Landings> {
  var charges = Charges.rows().read_only()
  if section_id is some(id) { charges = charges.where("section_id = {id}") }
  if from is some(day) { charges = charges.where("landed_on >= {day}") }
  if to is some(day) { charges = charges.where("landed_on <= {day}") }
  "id in (select charge.landing_id from {charges})"
}

pub fn is_cut_at(section_id: Int, day: Date) -> sql.Where<Landings> {
  """
    id in (
      select charge.landing_id from {Charges.rows()}
      where charge.section_id = {section_id} and charge.landed_on = {day} and charge.dry_tonnes > 0)
    """
}

pub data Cut is Row { section_id: Int, season_id: Int }

// Any harvester's cut makes a section rest, so these are everyone's, without who or how much.
pub fn cuts() -> sql.Rows<Cut> {
  "select section_id, season_id from {Charges.rows()} where dry_tonnes > 0"
}

// package.stet lets only ledger.stet call these.
pub fn charges_for_ledger() -> sql.Writable<Charges, sql.Everyone> { Charges.rows() }
pub fn quotas_for_ledger() -> sql.Writable<Quotas, sql.Everyone> { Quotas.rows() }

// ## Corrections

pub type Corrections {}
Corrections is tables.Shared { name = "correction" }

pub Corrections is row_ids.Table {
  Key = Int
  fn column() -> row_ids.Column { Corrections.whole().ids_in("id") }
}

pub fn Inspector.corrections(self) -> sql.Rows<Corrections> { Corrections.rows().read_only() }
pub fn Manager.corrections(self) -> sql.Rows<Corrections> { Corrections.rows().read_only() }

pub fn Inspector.writable_corrections(self) -> sql.Writable<Corrections, sql.Everyone> {
  Corrections.rows()
}

// They're seen by whoever sees their landing.
pub fn visible_corrections(user: User) -> sql.Rows<Corrections> {
  Corrections.rows()
    .read_only()
    .where("landing_id in (select landing.id from {visible_landings(user)})")
}
