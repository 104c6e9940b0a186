// Managers set quotas. Each caps the dry weight taken from a group of sections in one season.
import error
import json { Json }
import sql { Row }
import server/db { Page, Tx }
import server/http { Created, Patch }
import server/row
import server/row_ids { Id }
import server/verbs { Verbs }
import ./access { Manager, Quotas, User }
import ./balance { Balance }
import ./fields { Name, NamesOnly, Paging }
import ./weights { Cap, Tonnes }

pub fn add_routes(edit router: http.Router<access.Bearer>) {
  router.read("GET /quotas", list_quotas)
  router.read("GET /quotas/:id", show_quota)
  router.change("POST /quotas", add_quota)
  router.change("PATCH /quotas/:id", change_quota)
  router.change("DELETE /quotas/:id", delete_quota)
}

data Stored is Row { id: Int, season_id: Int, name: Name, balance: Balance, section_ids: List<Int> }

data Quota is Json {
  id: Id<Quotas>,
  season_id: Int,
  name: Text,
  section_ids: List<Int>,
  cap_tonnes: Cap,
  used_tonnes: Tonnes,
  remaining_tonnes: Tonnes,
  is_overdrawn: Bool,
}

fn Stored.view(self) -> Quota {
  Quota {
    id: Id(@id),
    season_id: @season_id,
    name: @name,
    section_ids: @section_ids,
    cap_tonnes: @balance.cap_tonnes,
    used_tonnes: @balance.used_tonnes,
    remaining_tonnes: @balance.remaining(),
    is_overdrawn: @balance.is_overdrawn(),
  }
}

fn with_sections() -> sql.Rows<Stored> {
  """
    select id, season_id, name, cap_tonnes, used_tonnes, array(
      select section_id from {access.quota_sections()} where quota_id = quota.id order by section_id
    ) as section_ids
    from {access.quotas()}
    """
}

data Filter is http.Query { season_id: Int?, is_overdrawn: Bool? }

fn list_quotas(_: User, _names: NamesOnly<Filter>, filter: Filter, paging: Paging) -> Page<Quota> {
  var rows = with_sections()
  if filter.season_id is some(id) { rows = rows.where("season_id = {id}") }
  if filter.is_overdrawn is some(wanted) {
    rows = rows.where("(used_tonnes > cap_tonnes) = {wanted}")
  }

  page = db.page<Stored>(rows, "id", paging.page())
  Page { items: page.items.map(stored => stored.view()), next: page.next }
}

fn show_quota(_: User, id: Int) -> Quota {
  error.found(db.find<Stored>(with_sections(), id)).view()
}

type Group = List<Int> where not it.is_empty(), "needs at least one section"

data NewQuota is Json { season_id: Int, name: Name, cap_tonnes: Cap, section_ids: Group }

fn add_quota(manager: Manager, edit tx: Tx, new: NewQuota) -> Created<Quota> {
  season = tx.one<Int>("select id from {access.seasons()} where id = {new.season_id}")
  season_id = error.check_field("season_id", season, "isn't a season")

  known = tx.all<Int>("select id from {access.sections()} where id = any({new.section_ids})")
  section_ids = error.check_field(
    "section_ids",
    if known.size == new.section_ids.size { some(known) } else { none },
    "must be sections, each listed once",
  )

  id = row.required(tx.execute_one<Int>("""
    insert into {manager.quotas()} (season_id, name, cap_tonnes)
    values ({season_id}, {new.name}, {new.cap_tonnes}) returning id
    """))

  added = tx.execute_and_count("""
    insert into {manager.quota_sections()} (quota_id, season_id, section_id)
    select {id}, {season_id}, unnest({section_ids}::bigint[])
    on conflict (section_id, season_id) do nothing
    """)
  if added < section_ids.size {
    fail error.conflict("A section already has a quota in that season.", code: "section_has_quota")
  }

  Created(row.required(tx.find<Stored>(with_sections(), id)).view())
}

data Terms is Json { name: Name, cap_tonnes: Cap }

// A cap may be cut to below what's been used. The quota is then overdrawn, and its sections close.
fn change_quota(manager: Manager, edit tx: Tx, id: Int, patch: Patch<Terms>) -> Quota {
  before = error.found(tx.find<Stored>(with_sections(), id))
  terms = patch.applied_to(Terms { name: before.name, cap_tonnes: before.balance.cap_tonnes })
  tx.must_change("""
    update {manager.quotas()} set name = {terms.name}, cap_tonnes = {terms.cap_tonnes}
    where id = {id}
    """)

  row.required(tx.find<Stored>(with_sections(), id)).view()
}

// It asks for a `min`, which uses the index, where `exists` may read every landing.
fn was_ever_charged(manager: Manager, edit tx: Tx, id: Int) -> Bool {
  row.required(tx.one<Bool>("""
    select (select min(section_id) from {manager.landings()} where quota_id = {id}) is not null
      or (select min(section_id) from {manager.corrections()} where quota_id = {id}) is not null
    """))
}

// This is how to mend a wrong group.
fn delete_quota(manager: Manager, edit tx: Tx, id: Int) {
  if was_ever_charged(manager, edit tx, id) {
    fail error.conflict(
      "A quota can't be deleted once a landing has been charged to it.",
      code: "quota_in_use",
    )
  }

  tx.execute("delete from {manager.quota_sections()} where quota_id = {id}")
  tx.must_change("delete from {manager.quotas()} where id = {id}")
}
