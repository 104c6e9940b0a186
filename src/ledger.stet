// The only module that changes a balance. Each landing has one row in `charge`, which says what it
// counts against now, and a quota's `used_tonnes` is the sum of its charges.
import format { Flat }
import json { Json }
import sql { Row }
import server/db { Tx }
import ./access
import ./rules { Charge, Load }

// A load with its charge, as it's stored and shown.
pub data Entry is Json, Row { load: Flat<Load>, charge: Flat<Charge> }

pub fn add_charge(edit tx: Tx, landing_id: Int, entry: Entry) {
  (load, charge) = (entry.load.value, entry.charge.value)
  tx.execute("""
    insert into {access.charges_for_ledger()}
      (landing_id, section_id, landed_on, season_id, quota_id, dry_tonnes)
    values ({landing_id}, {load.section_id}, {load.landed_on},
      {charge.season_id}, {charge.quota_id}, {charge.dry_tonnes})
    """)
  tx.must_change("""
    update {access.quotas_for_ledger()} set used_tonnes = used_tonnes + {charge.dry_tonnes}
    where id = {charge.quota_id}
    """)
}
