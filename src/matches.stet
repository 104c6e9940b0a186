// Finds out whether a load may have been counted already. Scales differ, so two loads match if they
// have the same harvester, section and date, as last corrected. A voided landing matches nothing.
import sql
import server/db { Tx }
import ./access { Harvester, Landings }
import ./rules { Load }

pub fn any_landing(edit tx: Tx, harvester: Harvester, load: Load) -> Bool {
  any_among(edit tx, harvester.landings(), load)
}

pub fn any_found_load(edit tx: Tx, harvester: Harvester, load: Load) -> Bool {
  any_among(edit tx, harvester.landings().where("source = 'found'"), load)
}

fn any_among(edit tx: Tx, landings: sql.Rows<Landings>, load: Load) -> Bool {
  matching = landings.where(access.is_cut_at(load.section_id, load.landed_on))
  tx.one<Int>("select id from {matching} limit 1") is not none
}
