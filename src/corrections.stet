// Inspectors correct accepted landings. A correction is a new row, so the original and each earlier
// correction stay as they were.
import error
import format { Flat }
import json { Json }
import sql { Row }
import time { Date }
import server/db { Page, Tx }
import server/http { Created }
import server/row
import server/row_ids { Id }
import server/verbs { Verbs }
import ./access { Corrections, Inspector, User }
import ./fields { NamesOnly, Paging, Reason }
import ./ledger { Entry }
import ./rules { Charge, Load, Refusal }
import ./shore_time
import ./weights { WaterFraction, WetWeight, dry_weight }

pub fn add_routes(edit router: http.Router<access.Bearer>) {
  router.read("GET /corrections", list_corrections)
  router.change("POST /landings/:id/corrections", correct)
}

pub data Correction is Json, Row {
  id: Id<Corrections>,
  landing_id: Int,
  inspector_id: Int,
  corrected_at: Moment,
  reason: Text,
  corrected: Entry,
  overdraws: Bool,
}

data Filter is http.Query { landing_id: Int?, overdraws: Bool? }

fn list_corrections(
  user: User,
  _names: NamesOnly<Filter>,
  filter: Filter,
  paging: Paging,
) -> Page<Correction> {
  var rows = access.visible_corrections(user)
  if filter.landing_id is some(id) { rows = rows.where("landing_id = {id}") }
  if filter.overdraws is some(wanted) { rows = rows.where("overdraws = {wanted}") }
  db.page<Correction>(rows, "id", paging.page())
}

// A field that's left out stays as it is now. A wet weight of 0 voids the landing.
data NewCorrection {
  reason: Reason,
  section_id: Int?,
  landed_on: Date?,
  wet_kg: WetWeight?,
  water_fraction: WaterFraction?,
}

NewCorrection is Json { null_is_none = false }

fn NewCorrection.applied_to(self, load: Load) -> Load {
  Load {
    section_id: @section_id else load.section_id,
    landed_on: @landed_on else load.landed_on,
    wet_kg: @wet_kg else load.wet_kg,
    water_fraction: @water_fraction else load.water_fraction,
  }
}

// A correction records what happened, so no license, deadline, rest or cap stands in its way.
fn correct(inspector: Inspector, edit tx: Tx, id: Int, new: NewCorrection) -> Created<Correction> {
  // A correction that's answered as made has been saved once, and has moved the balance once.
  claim if succeeds {
    save returned _ and save.calls.size == 1 and ledger.replace_charge.calls.size == 1
  }

  before = current_entry(edit tx, inspector, id)
  load = new.applied_to(before.load.value)
  if load == before.load.value {
    fail error.conflict("The landing already has those figures.", code: "nothing_changed")
  }

  if load.landed_on != before.load.value.landed_on and load.landed_on > shore_time.today() {
    fail Refusal.future_date.as_error()
  }

  charge = find_charge(edit tx, load)
  after = Entry { load: Flat(load), charge: Flat(charge) }
  overdraws = ledger.replace_charge(edit tx, inspector, id, before.charge.value, after)
  Created(save(edit tx, inspector, id, new.reason, after, overdraws))
}

fn save(
  edit tx: Tx,
  inspector: Inspector,
  landing_id: Int,
  reason: Str,
  corrected: Entry,
  overdraws: Bool,
) -> Correction {
  (load, charge) = (corrected.load.value, corrected.charge.value)
  row.required(tx.execute_one<Correction>("""
    insert into {inspector.writable_corrections()}
      (landing_id, inspector_id, reason, overdraws,
        section_id, landed_on, wet_kg, water_fraction, season_id, quota_id, dry_tonnes)
    values ({landing_id}, {inspector.id}, {reason}, {overdraws},
      {load.section_id}, {load.landed_on}, {load.wet_kg}, {load.water_fraction},
      {charge.season_id}, {charge.quota_id}, {charge.dry_tonnes})
    returning *
    """))
}

fn current_entry(edit tx: Tx, inspector: Inspector, id: Int) -> Entry {
  original = error.found(tx.one<Entry>("select * from {inspector.landings()} where id = {id}"))
  latest = tx.one<Entry>(
    "select * from {inspector.corrections()} where landing_id = {id} order by id desc limit 1"
  )
  latest else original
}

data Cover is Row { quota_id: Int, season_id: Int }

fn find_charge(edit tx: Tx, load: Load) -> Charge {
  claim if succeeds {
    result.dry_tonnes == dry_weight(load.wet_kg, load.water_fraction)
  }

  cover = tx.one<Cover>("""
    select quota_id, season_id from {access.quota_sections()}
    join {access.seasons()} on season.id = quota_section.season_id
    where section_id = {load.section_id} and {load.landed_on} between starts_on and ends_on
    """)
    else fail Refusal.no_quota.as_error()
  Charge { quota_id: cover.quota_id, season_id: cover.season_id, dry_tonnes: load.dry_tonnes() }
}
