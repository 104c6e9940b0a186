// Harvesters declare landings. A refused one leaves no record.
import json { Json }
import sql { Row }
import server/db { Tx }
import server/http { Created }
import server/row
import server/verbs { Verbs }
import ./access { Harvester }
import ./ledger { Entry }
import ./rules { Load }
import ./shore_time
import ./standings

pub fn add_routes(edit router: http.Router<Text>) { router.change("POST /landings", declare) }

data Landing is Json, Row { id: Int, harvester_id: Int, declared_at: Moment, original: Entry }

// The transaction is serializable, so the standing that it read still holds when it commits.
fn declare(harvester: Harvester, edit tx: Tx, load: Load) -> Created<Landing> {
  standing = standings.find(edit tx, harvester, load.section_id, load.landed_on)
  charge = rules.accept(load, standing, shore_time.today()) catch refusal {
    fail refusal.as_error()
  }

  landing = row.required(tx.execute_one<Landing>("""
    insert into {harvester.landings()}
      (harvester_id, section_id, landed_on, wet_kg, water_fraction, season_id, quota_id, dry_tonnes)
    values ({harvester.id}, {load.section_id}, {load.landed_on}, {load.wet_kg},
      {load.water_fraction}, {charge.season_id}, {charge.quota_id}, {charge.dry_tonnes})
    returning *
    """))
  ledger.add_charge(edit tx, landing.id, landing.original)
  Created(landing)
}
