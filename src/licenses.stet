// Managers issue and revoke licenses. Each lets one harvester cut one section between two dates.
import error
import json { Json }
import sql { Row }
import time { Date }
import server/db { Page, Tx }
import server/http { Created }
import server/row
import server/verbs { Verbs }
import ./access { Manager, User }
import ./fields { NamesOnly, Paging }

pub fn add_routes(edit router: http.Router<access.Bearer>) {
  router.read("GET /licenses", list_licenses)
  router.change("POST /licenses", issue_license)
  router.change("POST /licenses/:id/revoke", revoke_license)
}

data License is Row {
  id: Int,
  harvester_id: Int,
  section_id: Int,
  valid_from: Date,
  valid_until: Date,
  issued_by: Int,
  revoked_at: Moment?,
}

License is Json { writes_null = true }

data Filter is http.Query { harvester_id: Int?, section_id: Int? }

fn list_licenses(
  user: User,
  _names: NamesOnly<Filter>,
  filter: Filter,
  paging: Paging,
) -> Page<License> {
  var rows = access.visible_licenses(user)
  if filter.harvester_id is some(id) { rows = rows.where("harvester_id = {id}") }
  if filter.section_id is some(id) { rows = rows.where("section_id = {id}") }
  db.page<License>(rows, "id", paging.page())
}

// The license is valid on both dates.
data NewLicense is Json { harvester_id: Int, section_id: Int, valid_from: Date, valid_until: Date }

fn issue_license(manager: Manager, edit tx: Tx, new: NewLicense) -> Created<License> {
  if new.valid_until < new.valid_from {
    fail error.bad_request("A license can't end before it starts.", code: "dates_reversed")
  }

  harvester = manager.find_harvester(edit tx, new.harvester_id)
  harvester_id = error.check_field("harvester_id", harvester, "isn't a harvester").id
  section = tx.one<Int>("select id from {access.sections()} where id = {new.section_id}")
  section_id = error.check_field("section_id", section, "isn't a section")

  Created(row.required(tx.execute_one<License>("""
    insert into {manager.licenses()} (harvester_id, section_id, valid_from, valid_until, issued_by)
    values ({harvester_id}, {section_id}, {new.valid_from}, {new.valid_until}, {manager.id})
    returning *
    """)))
}

// Revoking a license again keeps the first time.
fn revoke_license(manager: Manager, edit tx: Tx, id: Int) -> License {
  error.found(tx.execute_one<License>("""
    update {manager.licenses()} set revoked_at = coalesce(revoked_at, now()) where id = {id}
    returning *
    """))
}
