// The one query that tells a harvester which of their licensed sections are open, and how much
// quota remains. Declarations and found loads are judged on the same query, so they can't disagree.
part proof_only/standings

import json { Json }
import sql { Row }
import time { Date }
import server/db { Page, Tx }
import server/http
import server/verbs { Verbs }
import ./access { Harvester }
import ./balance { Balance }
import ./fields { DaysToDeclare, FallowSeasons, NamesOnly, Paging }
import ./rules { Quota, Refusal, SeasonId, Standing }
import ./shore_time
import ./weights { Cap, Tonnes }

pub fn add_routes(edit router: http.Router<access.Bearer>) {
  router.read("GET /me/sections", list_own_sections)
}

pub data SectionFacts is Row {
  section_id: Int,
  name: Text,
  fallow_seasons: FallowSeasons,
  last_cut: SeasonId?,
  next_cut: SeasonId?,
  is_cut_in_season: Bool,
  season_id: SeasonId?,
  declare_within_days: DaysToDeclare?,
  quota_id: Int?,
  cap_tonnes: Cap?,
  used_tonnes: Tonnes?,
}

fn SectionFacts.quota(self) -> Quota? {
  balance = Balance { cap_tonnes: try @cap_tonnes, used_tonnes: try @used_tonnes }
  Quota { id: try @quota_id, balance }
}

fn SectionFacts.standing(self, is_unlicensed: Bool) -> Standing {
  Standing {
    is_unlicensed,
    season_id: @season_id,
    declare_within_days: @declare_within_days,
    quota: @quota(),
    fallow_seasons: @fallow_seasons,
    last_cut: @last_cut,
    next_cut: @next_cut,
    is_cut_in_season: @is_cut_in_season,
  }
}

// A day is in one season at most. Without the `limit`, Postgres expects many, and may think the
// query so costly that it compiles it on every call. Each cut is found by `max` or `min`, which use
// the index, where `exists` may read every charge.
fn facts_of(sections: sql.Rows<access.Sections>, day: Date) -> sql.Rows<SectionFacts> {
  """
    select section.id as section_id, section.name, section.fallow_seasons, season.id as season_id,
      season.declare_within_days, quota.id as quota_id, quota.cap_tonnes, quota.used_tonnes,
      (select max(cut.season_id) from {access.cuts()} cut
        where cut.section_id = section.id and cut.season_id < season.id) as last_cut,
      (select min(cut.season_id) from {access.cuts()} cut
        where cut.section_id = section.id and cut.season_id > season.id) as next_cut,
      coalesce(season.id = (select max(cut.season_id) from {access.cuts()} cut
        where cut.section_id = section.id and cut.season_id <= season.id), false) as is_cut_in_season
    from {sections}
    left join (
      select id, declare_within_days from {access.seasons()}
      where {day} between starts_on and ends_on limit 1
    ) season on true
    left join {access.quota_sections()}
      on quota_section.section_id = section.id and quota_section.season_id = season.id
    left join {access.quotas()} on quota.id = quota_section.quota_id
    """
}

fn valid_licenses(harvester: Harvester, day: Date) -> sql.Rows<access.Licenses> {
  harvester.licenses().where("revoked_at is null and {day} between valid_from and valid_until")
}

fn licensed_sections(harvester: Harvester, day: Date) -> sql.Rows<SectionFacts> {
  licensed = access.sections().where(
    "exists (select 1 from {valid_licenses(harvester, day)} where license.section_id = section.id)"
  )
  facts_of(licensed, day)
}

data WithLicense is Row { section: SectionFacts, is_unlicensed: Bool }

// Returns none if there's no such section. `harvester` is none for a found load that names nobody.
// This reads the cuts even where there's no license, so package.stet limits who may call it.
pub fn find(edit tx: Tx, harvester: Harvester?, section_id: Int, day: Date) -> Standing? {
  // Where nobody is named, nobody is unlicensed.
  claim if succeeds and harvester is none and result is some(standing) {
    not standing.is_unlicensed
  }

  rows = facts_of(access.sections(), day).where("section_id = {section_id}")
  named = harvester else {
    section = try tx.one<SectionFacts>("select * from {rows} facts")
    return section.standing(is_unlicensed: false)
  }

  found = try tx.one<WithLicense>("""
    select *, not exists (
      select 1 from {valid_licenses(named, day)} where license.section_id = {section_id}
    ) as is_unlicensed
    from {rows} facts
    """)
  found.section.standing(found.is_unlicensed)
}

data SectionView {
  section_id: Int,
  name: Text,
  is_open: Bool,
  closed_because: Refusal?,
  rests_through_season_id: Int?,
  season_id: Int?,
  quota_id: Int?,
  remaining_tonnes: Tonnes?,
}

SectionView is Json { writes_null = true }

fn SectionFacts.view(self) -> SectionView {
  // It's shown as open just when it would take the smallest load, and with all that's left.
  spec licensed = @standing(is_unlicensed: false)
  claim result.is_open == (rules.is_rested(licensed) and rules.has_room(licensed, grams: 1))
  claim if @quota_id is not none and @cap_tonnes is some(cap) and @used_tonnes is some(used) {
    result.remaining_tonnes is some(left) and left.units == cap.units - used.units
  } else {
    result.remaining_tonnes is none
  }

  // The same goes for the row as it was read, so `standing` can't drop a cut.
  claim result.is_open
    == (@season_id is not none
      and @known_rest() == :rested
      and result.remaining_tonnes is some(left)
      and left > 0)
  claim result.rests_through_season_id
    == if @known_rest() is :resting_through(season) { some(season) } else { none }

  standing = @standing(is_unlicensed: false)  // The list has only licensed sections.
  closure = standing.closure()
  SectionView {
    section_id: @section_id,
    name: @name,
    is_open: closure is none,
    closed_because: closure,
    rests_through_season_id: standing.rests_through(),
    season_id: @season_id,
    quota_id: @quota_id,
    remaining_tonnes: standing.quota.map(quota => quota.balance.remaining()),
  }
}

data Day is http.Query { on: Date? }

fn list_own_sections(
  harvester: Harvester,
  _names: NamesOnly<Day>,
  day: Day,
  paging: Paging,
) -> Page<SectionView> {
  rows = licensed_sections(harvester, day.on else shore_time.today())
  page = db.page<SectionFacts>(rows, "section_id", paging.page())
  Page { items: page.items.map(section => section.view()), next: page.next }
}
