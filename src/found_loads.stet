// Inspectors record loads that they find ashore. Each is saved as a landing, with the rules that it
// broke, and from then on counts as any other does.
import error
import format { Flat }
import json { Json }
import server/db { Tx }
import server/http { Created }
import server/row
import server/verbs { Verbs }
import ./access { Inspector }
import ./fields { Reason }
import ./landings { History, Landing, Stored }
import ./ledger { Entry }
import ./matches
import ./rules { Assessment, Load }
import ./shore_time
import ./standings

pub fn add_routes(edit router: http.Router<access.Bearer>) {
  router.change("POST /found-loads", record)
}

data FoundLoad is Json {
  load: Flat<Load>,
  reason: Reason,
  harvester_id: Int?,  // It's none if nobody knows who cut it.
  another_load: Bool = false,
}

// It's the inspector's turn, so the breaches are still the right ones when this commits.
fn record(inspector: Inspector, edit tx: Tx, found: FoundLoad) -> Created<Landing> {
  // A load that's answered as recorded has been saved once, and charged once.
  claim if succeeds {
    save.calls.size == 1 and ledger.add_charge.calls.size == 1 and ledger.add_charge returned _
  }

  // Nothing here turns away a load for its breaches.
  claim after rules.assess(_, _, _, _) returned _ { save called }

  // It's taken for a repeat just when it matches a landing, and isn't said to be another load.
  claim before rules.assess(_, _, _, is_repeat) {
    is_repeat == (not found.another_load and matches.any_landing returned true)
  }

  load = found.load.value
  harvester = found.harvester_id.map(id => {
    error.check_field("harvester_id", inspector.find_harvester(edit tx, id), "isn't a harvester")
  })

  is_repeat = not found.another_load
    and harvester is some(named)
    and matches.any_landing(edit tx, named, load)
  standing = standings.find(edit tx, harvester, load.section_id, load.landed_on)
  assessed = rules.assess(load, standing, shore_time.today(), is_repeat) catch refusal {
    fail refusal.as_error()
  }

  stored = save(edit tx, inspector, found, assessed)
  ledger.add_charge(edit tx, stored.id, Entry { load: found.load, charge: Flat(assessed.charge) })
  Created(stored.view(History {}, shows_whole_finding: true))
}

fn save(edit tx: Tx, inspector: Inspector, found: FoundLoad, assessed: Assessment) -> Stored {
  (load, charge) = (found.load.value, assessed.charge)
  row.required(tx.execute_one<Stored>("""
    insert into {inspector.found_loads()}
      (source, harvester_id, another_load, inspector_id, reason, breaches,
        section_id, landed_on, wet_kg, water_fraction, season_id, quota_id, dry_tonnes)
    values ('found', {found.harvester_id}, {found.another_load},
      {inspector.id}, {found.reason}, {assessed.breaches}::text[],
      {load.section_id}, {load.landed_on}, {load.wet_kg}, {load.water_fraction},
      {charge.season_id}, {charge.quota_id}, {charge.dry_tonnes})
    returning *
    """))
}
