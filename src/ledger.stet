// The only module that changes a balance. Each landing has one row in `charge`, which says what it
// counts against now, and a quota's `used_tonnes` is the sum of its charges.
import format { Flat }
import json { Json }
import sql { Row }
import server/db { Tx }
import ./access { Inspector }
import ./adjustment
import ./rules { Charge, Load, Quota }

// A load with its charge, as it's stored and shown.
pub data Entry is Json, Row { load: Flat<Load>, charge: Flat<Charge> }

pub fn add_charge(edit tx: Tx, landing_id: Int, entry: Entry) {
  (load, charge) = (entry.load.value, entry.charge.value)
  tx.execute("""
    insert into {access.charges_for_ledger()}
      (landing_id, section_id, landed_on, season_id, quota_id, dry_tonnes)
    values ({landing_id}, {load.section_id}, {load.landed_on},
      {charge.season_id}, {charge.quota_id}, {charge.dry_tonnes})
    """)
  tx.must_change("""
    update {access.quotas_for_ledger()} set used_tonnes = used_tonnes + {charge.dry_tonnes}
    where id = {charge.quota_id}
    """)
}

// Returns true if the change overdraws a quota. It takes an Inspector so that no other route can
// call it.
pub fn replace_charge(
  edit tx: Tx,
  _: Inspector,
  landing_id: Int,
  before: Charge,
  entry: Entry,
) -> Bool {
  claim if succeeds {
    any adjustment.settle(_, from, to) returned settlement {
      from == before and to == entry.charge.value and result == settlement.overdraws
    }
  }

  (load, after) = (entry.load.value, entry.charge.value)
  tx.must_change("""
    update {access.charges_for_ledger()}
    set section_id = {load.section_id}, landed_on = {load.landed_on},
      season_id = {after.season_id}, quota_id = {after.quota_id}, dry_tonnes = {after.dry_tonnes}
    where landing_id = {landing_id}
    """)

  quotas = tx.all<Quota>(
    "select * from {access.quotas()} where id in ({before.quota_id}, {after.quota_id})"
  )
  settlement = adjustment.settle(quotas, before, after)
  for quota in settlement.quotas {
    tx.must_change("""
      update {access.quotas_for_ledger()} set used_tonnes = {quota.balance.used_tonnes}
      where id = {quota.id}
      """)
  }

  settlement.overdraws
}
