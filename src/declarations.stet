// Harvesters declare their loads. One that's accepted is saved as a landing, and one that's refused
// leaves no record.
import format { Flat }
import json { Json }
import server/db { Tx }
import server/http { Created }
import server/row
import server/verbs { Verbs }
import ./access { Declarant }
import ./landings { History, Landing, Stored }
import ./ledger { Entry }
import ./matches
import ./rules { Load }
import ./shore_time
import ./standings

pub fn add_routes(edit router: http.Router<access.Bearer>) {
  router.change("POST /landings", declare)
}

data Declaration is Json { load: Flat<Load>, another_load: Bool = false }

// It's the declarant's turn, so nobody can change the standing before this commits.
fn declare(declarant: Declarant, edit tx: Tx, declaration: Declaration) -> Created<Landing> {
  // A load that's answered as accepted has been saved once, and charged once.
  claim if succeeds {
    save.calls.size == 1 and ledger.add_charge.calls.size == 1 and ledger.add_charge returned _
  }

  // Nothing here turns away a load that the rules accept.
  claim after rules.accept(_, _, _, _) returned _ { save called }

  // It's taken for a repeat just when it matches a found load, and isn't said to be another.
  claim before rules.accept(_, _, _, is_repeat) {
    is_repeat == (not declaration.another_load and matches.any_found_load returned true)
  }

  (harvester, load) = (declarant.harvester, declaration.load.value)
  is_repeat = not declaration.another_load and matches.any_found_load(edit tx, harvester, load)
  standing = standings.find(edit tx, harvester, load.section_id, load.landed_on)
  charge = rules.accept(load, standing, shore_time.today(), is_repeat) catch refusal {
    fail refusal.as_error()
  }

  entry = Entry { load: Flat(load), charge: Flat(charge) }
  stored = save(edit tx, declarant, entry, declaration.another_load)
  ledger.add_charge(edit tx, stored.id, entry)
  Created(stored.view(History {}, shows_whole_finding: false))
}

fn save(edit tx: Tx, declarant: Declarant, entry: Entry, another_load: Bool) -> Stored {
  (load, charge) = (entry.load.value, entry.charge.value)
  row.required(tx.execute_one<Stored>("""
    insert into {declarant.landings()}
      (harvester_id, another_load,
        section_id, landed_on, wet_kg, water_fraction, season_id, quota_id, dry_tonnes)
    values ({declarant.harvester.id}, {another_load},
      {load.section_id}, {load.landed_on}, {load.wet_kg}, {load.water_fraction},
      {charge.season_id}, {charge.quota_id}, {charge.dry_tonnes})
    returning *
    """))
}
