// Charges seaweed harvests against shared dry-weight quotas. Any number of copies can share the
// database. database.stet has the tables, and access.stet says who may do what.
//
// What keeps each rule in NOTES.md. The names with underscores are rules in database.stet.
// 1. Caps: rules.accept, while writers take turns, and declared_landing_fits_quota.
// 2. Licenses: the query in standings.stet and rules.accept, and declared_landing_is_licensed.
// 3. Rests: that query and rules.accept, and declared_landing_keeps_rest.
//    Rules 1 and 3 go by a row's season, under landing_is_in_season and correction_is_in_season.
// 4. Balances: only ledger.stet changes one, under quota_adds_up, landing_is_charged,
//    charge_is_kept, charge_keeps_its_landing and charge_follows_the_record.
// 5. Corrections: only an Inspector can write one, under landing_is_final, landing_is_kept,
//    correction_is_final and correction_is_kept.
// 6. The flag: adjustment.settle, and correction_flags_overdraw.
// 7. Privacy: a statement gets its rows from access.stet. access.tests and privacy.tests try each
//    route, and proof_only/standings.stet has two proofs about others' cuts.
//    Unless access.User.may_see_whole_findings, landings.Stored.view leaves out a finding's
//    inspector and reason, and rules.told_to_harvester leaves out the cuts that they may not know.
//    GET /corrections pages all of access.visible_corrections, and main.tests reads each landing's
//    that way. A landing's own reply holds only landings.LatestCorrections.
// 8. Tokens: access.wait_for_turn looks at the token again, and holds it until the commit.
// 9. Deadlines: rules.accept. The database doesn't know the shore's date, so it has no rule for it.
// 10. Found loads: only an Inspector can write one, and rules.assess lists its breaches, under
//     found_load_is_by_inspector, found_load_lists_its_breaches and landing_is_final.
// 11. Matches: matches.stet, while writers take turns, and landing_is_not_counted_twice.
// 12. A harvester's breaches: rules.told_to_harvester, which is given only the recorded ones.
// 13. Retries: router.change saves each key with its write, and retries.tests repeats every route.
// 14. Queries: each list takes a fields.NamesOnly, and lists.tests tries every list.
// 15. Size: max_body, below. A caller's admit has to work in a read-only transaction too
//     (access/turns.stet), and too_large.tests tries every route.

import cores
import keys
import settings
import system
import server/config
import server/db { Db }
import server/http
import ./access
import ./accounts
import ./corrections
import ./database
import ./declarations
import ./found_loads
import ./landings
import ./ledger
import ./licenses
import ./matches
import ./quotas
import ./rules
import ./seasons
import ./sections
import ./shore_time
import ./standings

// ## What's proved of every route, including any that's added later

// The facts for a landing or a correction are read only once it's that writer's turn.
claim before standings.find(_, _, _, _) inside db.change { access.wait_for_turn returned _ }
claim before matches.any_among(_, _, _) inside db.change { access.wait_for_turn returned _ }
claim before corrections.current_entry(_, _, _) inside db.change { access.wait_for_turn returned _ }
claim before corrections.find_charge(_, _) inside db.change { access.wait_for_turn returned _ }

// A deadline goes by the date on the shore, as it was read in that same transaction.
claim before rules.accept(_, _, today, _) inside db.change {
  any shore_time.today() returned day { day == today }
}

claim before rules.assess(_, _, today, _) inside db.change {
  any shore_time.today() returned day { day == today }
}

// A declaration is saved just as it was accepted, on the facts for its own harvester, section and
// date.
claim before declarations.save(_, declarant, entry, _) inside db.change {
  any standings.find(_, harvester, section_id, day) returned found {
    harvester?.id == some(declarant.harvester.id)
      and section_id == entry.load.value.section_id
      and day == entry.load.value.landed_on
      and any rules.accept(load, standing, _, _) returned charge {
        load == entry.load.value and standing == found and charge == entry.charge.value
      }
  }
}

claim never uses access.Declarant.landings except [declarations.save]

// A found load is saved with the charge and the breaches that were worked out for it, on the facts
// for its own section and date, and for the harvester that it names.
claim before found_loads.save(_, _, found, saved) inside db.change {
  any standings.find(_, harvester, section_id, day) returned facts {
    harvester?.id == found.harvester_id
      and section_id == found.load.value.section_id
      and day == found.load.value.landed_on
      and any rules.assess(load, standing, _, _) returned assessed {
        load == found.load.value and standing == facts and assessed == saved
      }
  }
}

claim never uses access.Inspector.found_loads except [found_loads.save]

// Unless it's said to be another, a harvester's load is saved only once it was seen to match none.
claim before declarations.save(_, declarant, entry, another_load) inside db.change {
  another_load or any matches.any_found_load(_, harvester, load) returned has_match {
    harvester.id == declarant.harvester.id and load == entry.load.value and not has_match
  }
}

claim before found_loads.save(_, _, found, _) inside db.change {
  if found.harvester_id is some(id) and not found.another_load {
    any matches.any_landing(_, harvester, load) returned has_match {
      harvester.id == id and load == found.load.value and not has_match
    }
  }
}

// The ledger is given the figures that were saved.
claim before ledger.add_charge(_, landing_id, entry) inside db.change {
  any declarations.save(_, _, saved, _) returned declared {
    declared.id == landing_id and saved == entry
  }
    or any found_loads.save(_, _, found, assessed) returned recorded {
      recorded.id == landing_id
        and found.load.value == entry.load.value
        and assessed.charge == entry.charge.value
    }
}

// A correction takes off the balance what it found that same landing to be charged.
claim before ledger.replace_charge(_, _, landing_id, was, _) inside db.change {
  any corrections.current_entry(_, _, id) returned found {
    id == landing_id and found.charge.value == was
  }
}

// It's saved with the figures that the ledger was given, and the flag that the ledger gave back.
claim before corrections.save(_, _, landing_id, _, corrected, overdraws) inside db.change {
  any ledger.replace_charge(_, _, id, _, entry) returned flag {
    id == landing_id and entry == corrected and flag == overdraws
  }
}

claim never uses access.Inspector.writable_corrections except [corrections.save]

// ## The server

fn add_routes(edit router: http.Router<access.Bearer>) {
  accounts.add_routes(edit router)
  seasons.add_routes(edit router)
  sections.add_routes(edit router)
  licenses.add_routes(edit router)
  quotas.add_routes(edit router)
  standings.add_routes(edit router)
  declarations.add_routes(edit router)
  landings.add_routes(edit router)
  found_loads.add_routes(edit router)
  corrections.add_routes(edit router)
  router.health("/healthz", () => true)
}

// HOSTS lists the names that the server answers to, and DATABASE_URL names the database.
fn main() {
  system.private_file_modes()  // so that this machine's other users can't read what it saves
  host = settings.host("HOST") else "127.0.0.1"
  port = settings.port("PORT") else 8080
  admin_token = Keys.get("ADMIN_TOKEN") else fail config.invalid("ADMIN_TOKEN", "it isn't set")
  if not keys.has_min_size(admin_token, 16) {
    fail config.invalid("ADMIN_TOKEN", "it's under 16 bytes, so it could be guessed")
  }

  shore_zone = shore_time.zone_from_settings()
  http_config = http.Config { max_body: 65_536 }

  // Check the settings first, since a migration can't be undone.
  http_config.validate(host)

  // Writers take turns (access/turns.stet), and at this level each sees what the last one saved.
  var opened = db.open_from_settings(db.all_read_committed())
  opened.migrate<database.Migrations>()

  cores.each(config.core_count(port), _ => {
    with Db = opened, settings.Given = settings.give(shore_zone) {
      http.serve(
        host,
        port,
        http_config,
        request => access.sign_in(request, admin_token),
        http.json_errors,
        add_routes,
      )
    }
  })
}
