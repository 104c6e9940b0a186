// Shows every landing, declared or found, with its corrections.
import error
import json { Json }
import sql { Row }
import time { Date }
import server/db { Page, Tx }
import server/http
import server/row_ids { Id }
import server/verbs { Verbs }
import ./access { Landings, User }
import ./corrections { Correction }
import ./fields { NamesOnly, Paging }
import ./ledger { Entry }
import ./rules { Breach, Source }

pub fn add_routes(edit router: http.Router<access.Bearer>) {
  router.query("GET /landings", list_landings)
  router.query("GET /landings/:id", show_landing)
}

pub data Stored is Row {
  id: Int,
  harvester_id: Int?,
  source: Source,
  declared_at: Moment,
  original: Entry,
  // Only a found load has these.
  inspector_id: Int?,
  reason: Text?,
  breaches: List<Breach>?,
}

// A harvester gets neither the inspector nor the reason.
pub data Finding { inspector_id: Int?, reason: Text?, breaches: List<Breach> }

pub Finding is Json { writes_null = true }

fn Stored.finding(self, is_whole: Bool) -> Finding? {
  breaches = try @breaches
  if is_whole {
    Finding { inspector_id: @inspector_id, reason: @reason, breaches }
  } else {
    Finding { inspector_id: none, reason: none, breaches: rules.told_to_harvester(breaches) }
  }
}

// A landing may have any number of corrections, so only a few are shown with it. That keeps a full
// page of landings small enough to send. GET /corrections has them all.
const corrections_shown = 10

pub type LatestCorrections = List<Correction> where it.size <= corrections_shown

pub data History { latest: LatestCorrections = [], count: Int = 0 }

pub data Landing {
  id: Id<Landings>,
  harvester_id: Int?,
  source: Source,
  finding: Finding?,
  declared_at: Moment,
  original: Entry,
  current: Entry,
  corrections: LatestCorrections,  // Oldest first.
  correction_count: Int,
}

pub Landing is Json { writes_null = true }
pub Landing is row_ids.Searchable { skip finding }  // It's part of the landing's own row.

pub fn Stored.view(self, history: History, shows_whole_finding: Bool) -> Landing {
  claim (result.finding is none) == (@breaches is none)
  claim if result.finding is some(shown) and @breaches is some(recorded) {
    if shows_whole_finding {
      shown.inspector_id == @inspector_id and shown.reason == @reason and shown.breaches == recorded
    } else {
      shown.inspector_id is none
        and shown.reason is none
        and shown.breaches == rules.told_to_harvester(recorded)
    }
  }

  // Nobody is blamed for what wasn't recorded, or told that a load was clean when it wasn't.
  claim if result.finding is some(shown) and @breaches is some(recorded) {
    shown.breaches.is_empty() == recorded.is_empty()
      and every breach in shown.breaches { recorded.has(breach) }
  }

  Landing {
    id: Id(@id),
    harvester_id: @harvester_id,
    source: @source,
    finding: @finding(shows_whole_finding),
    declared_at: @declared_at,
    original: @original,
    current: history.latest.last()?.corrected else @original,
    corrections: history.latest,
    correction_count: history.count,
  }
}

// Its finding tells of no inspector, no reason, no rest where there was no license, and no later
// cut during a rest.
spec fn is_fit_for_harvester(landing: Landing) -> Bool {
  shown = landing.finding else return true
  tells_of_rest = shown.breaches.has(:resting) or shown.breaches.has(:cut_since)
  shown.inspector_id is none
    and shown.reason is none
    and not (tells_of_rest and shown.breaches.has(:not_licensed))
    and not (shown.breaches.has(:resting) and shown.breaches.has(:cut_since))
}

fn show_landing(user: User, edit tx: Tx, id: Int) -> Landing {
  claim if succeeds and user.role == :harvester { is_fit_for_harvester(result) }

  stored = error.found(tx.find<Stored>(access.visible_landings(user), id))
  stored.view(
    history_of(id, latest_corrections(edit tx, user, [id])),
    user.may_see_whole_findings(),
  )
}

data Filter is http.Query {
  harvester_id: Int?,
  quota_id: Int?,
  source: Source?,
  section_id: Int?,
  from: Date?,
  to: Date?,
}

fn list_landings(
  user: User,
  edit tx: Tx,
  _names: NamesOnly<Filter>,
  filter: Filter,
  paging: Paging,
) -> Page<Landing> {
  claim if succeeds and user.role == :harvester {
    every landing in result.items { is_fit_for_harvester(landing) }
  }

  var rows = access.visible_landings(user)
  if filter.harvester_id is some(id) { rows = rows.where("harvester_id = {id}") }
  if filter.quota_id is some(id) { rows = rows.where(access.is_charged_to(id)) }
  if filter.source is some(source) { rows = rows.where("source = {source}") }
  if filter.section_id is not none or filter.from is not none or filter.to is not none {
    rows = rows.where(access.is_landed_within(filter.section_id, filter.from, filter.to))
  }

  page = tx.page<Stored>(rows, "id", paging.page())
  found = latest_corrections(edit tx, user, page.items.map(stored => stored.id))
  items = page.items.map(
    stored => stored.view(history_of(stored.id, found), user.may_see_whole_findings())
  )
  Page { items, next: page.next }
}

// A correction, and how many its landing has in all.
data Counted is Row { correction: Correction, correction_count: Int }

// The latest are picked by their ids, so that the others' reasons are never read.
fn latest_corrections(edit tx: Tx, user: User, landing_ids: [Int]) -> List<Counted> {
  visible = access.visible_corrections(user)
  tx.all<Counted>("""
    select correction.*, latest.correction_count
    from (
      select count(*) as correction_count,
        unnest((array_agg(id order by id desc))[1:{corrections_shown}::int]) as id
      from {visible} where landing_id = any({landing_ids}) group by landing_id
    ) latest
    join {visible} on correction.id = latest.id
    order by correction.id
    """)
}

fn history_of(landing_id: Int, found: [Counted]) -> History {
  var history = History {}
  for counted in found {
    if counted.correction.landing_id == landing_id {
      history.latest.push(counted.correction)
      history.count = counted.correction_count
    }
  }

  history
}
