// Decides whether a section is open, whether a declaration is accepted, and which rules a found
// load broke. It uses no database: standings.stet finds the facts.
part proof_only/rules

import error
import json { Json }
import sql { Row }
import time { Date }
import ./balance { Balance }
import ./fields { DaysToDeclare, FallowSeasons }
import ./weights { DryWeight, WaterFraction, WetWeight, dry_weight }

// If several apply, the first is given.
pub table Refusal  | status: u16 | reason: error.Sentence {
  empty_load       | 400         | "A landing has to weigh something."
  future_date      | 400         | "A landing can't be dated after today."
  not_licensed     | 403         | "You have no license for that section on that date."
  out_of_season    | 409         | "That date isn't in a season."
  too_late         | 409         | "The deadline for declaring a load of that date has passed."
  already_recorded | 409         | "A load of that harvester, section and date is already recorded."
  resting          | 409         | "That section is resting in that season."
  cut_since        | 409         | "That section has been cut since, in a season that this would make a rest."
  no_quota         | 409         | "That section has no quota in that season."
  quota_spent      | 409         | "Nothing is left of that section's quota."
  over_quota       | 409         | "That's more than is left of that section's quota."
}

pub Refusal is Json

pub fn Refusal.as_error(self) -> error.Error { error.new(@status, @reason, code: "{self}") }

// What a harvester declares, or an inspector finds.
pub data Load is Json, Row {
  section_id: Int,
  landed_on: Date,
  wet_kg: WetWeight,
  water_fraction: WaterFraction,
}

pub fn Load.dry_tonnes(self) -> DryWeight { dry_weight(@wet_kg, @water_fraction) }

// Whether a harvester declared a landing, or an inspector found it ashore.
pub type Source = declared | found
pub Source is Json
pub Source is Row

// What a load counts against.
pub data Charge is Json, Row { quota_id: Int, season_id: Int, dry_tonnes: DryWeight }

// Seasons are numbered in order, with no gaps.
pub type SeasonId = Int where 1 <= it < 1 << 31

pub data Quota is Row { id: Int, balance: Balance }

// What's known of a section on one day, and of a harvester's license to cut it.
pub data Standing {
  is_unlicensed: Bool,  // It's false for a found load that names nobody.
  season_id: SeasonId?,
  declare_within_days: DaysToDeclare?,  // That season's.
  quota: Quota?,
  fallow_seasons: FallowSeasons,
  // The nearest seasons before and after that day's in which anyone has cut it.
  last_cut: SeasonId?,
  next_cut: SeasonId?,
  is_cut_in_season: Bool,  // Whether anyone has in that day's own.
} where (@season_id is none) == (@declare_within_days is none)

// Returns the last season of the rest that the section is in, or none if it isn't resting.
pub fn Standing.rests_through(self) -> Int? {
  claim (result is not none) == is_resting(self)

  // A harvester who comes back in the next season finds it rested, and one who comes sooner
  // doesn't.
  claim if result is some(through)
      and @last_cut is some(cut)
      and @season_id is some(season)
      and cut < season {
    would_rest_in(self, through) and not would_rest_in(self, through + 1)
  }

  (season_id, last_cut) = (try @season_id, try @last_cut)
  if season_id > last_cut + @fallow_seasons { return none }

  // A correction or a new fallow period can leave a cut inside a rest, which then starts again.
  (if @is_cut_in_season { season_id } else { last_cut }) + @fallow_seasons
}

// A backdated load mustn't put a rest where a landing has already been accepted. Otherwise a
// harvester could cut in two seasons running, by declaring the second first.
fn Standing.is_cut_since(self, season_id: SeasonId) -> Bool {
  @next_cut is some(cut) and cut <= season_id + @fallow_seasons
}

fn Standing.is_too_late(self, load: Load, today: Date) -> Bool {
  @declare_within_days is some(days) and today.day_number() - load.landed_on.day_number() > days
}

// Returns the season and the quota that a landing would be charged to, or fails if it's closed.
fn Standing.opening(self) -> (Int, Quota) {
  season_id = @season_id else fail Refusal.out_of_season
  if @rests_through() is not none { fail Refusal.resting }
  if @is_cut_since(season_id) { fail Refusal.cut_since }
  quota = @quota else fail Refusal.no_quota
  if quota.balance.remaining() <= 0 { fail Refusal.quota_spent }
  (season_id, quota)
}

// Returns why the section is closed to those who are licensed, or none if it's open.
pub fn Standing.closure(self) -> Refusal? {
  // It's open just when it would take the smallest load.
  claim (result is none) == (is_rested(self) and has_room(self, grams: 1))

  _ = @opening() catch refusal { return refusal }
  none
}

// `section` is the standing on the load's date, or none if there's no such section. `is_repeat`
// says that it matches a found load, and isn't said to be another.
pub fn accept(load: Load, section: Standing?, today: Date, is_repeat: Bool) -> Charge {
  claim succeeds
    == (load.wet_kg > 0
      and load.landed_on <= today
      and section is some(standing)
      and not standing.is_unlicensed
      and not is_past_deadline(standing, load, today)
      and not is_repeat
      and is_rested(standing)
      and has_room(standing, dry_weight(load.wet_kg, load.water_fraction).units))

  // It's called late just when it is, whatever the state of its section and its quota.
  claim (fails :too_late)
    == (load.wet_kg > 0
      and load.landed_on <= today
      and section is some(standing)
      and not standing.is_unlicensed
      and standing.season_id is not none
      and is_past_deadline(standing, load, today))

  // The same goes for a repeat that's in time.
  claim (fails :already_recorded)
    == (load.wet_kg > 0
      and load.landed_on <= today
      and section is some(standing)
      and not standing.is_unlicensed
      and standing.season_id is not none
      and not is_past_deadline(standing, load, today)
      and is_repeat)

  // The whole dry weight goes to the section's own quota, and never overdraws it.
  claim if succeeds {
    result.dry_tonnes == dry_weight(load.wet_kg, load.water_fraction)
      and section is some(standing)
      and standing.season_id == some(result.season_id)
      and standing.quota is some(quota)
      and quota.id == result.quota_id
      and quota.balance.used_tonnes + result.dry_tonnes <= quota.balance.cap_tonnes
  }

  // A section that has any fallow period is never cut in two seasons running.
  claim if section is some(standing) and standing.fallow_seasons > 0 and succeeds {
    not (standing.last_cut is some(last) and last + 1 == result.season_id)
      and not (standing.next_cut is some(next) and next - 1 == result.season_id)
  }

  if load.wet_kg == 0 { fail Refusal.empty_load }
  if load.landed_on > today { fail Refusal.future_date }
  standing = section else fail Refusal.not_licensed
  if standing.is_unlicensed { fail Refusal.not_licensed }
  if standing.season_id is none { fail Refusal.out_of_season }

  // Neither of these closes a section, so they're no part of `opening`.
  if standing.is_too_late(load, today) { fail Refusal.too_late }
  if is_repeat { fail Refusal.already_recorded }

  (season_id, quota) = standing.opening()
  dry_tonnes = load.dry_tonnes()
  if dry_tonnes > quota.balance.remaining() { fail Refusal.over_quota }
  Charge { quota_id: quota.id, season_id, dry_tonnes }
}

// A rule that a found load broke. A finding lists them in this order.
pub type Breach = not_licensed | too_late | resting | cut_since | over_quota
pub Breach is Json
pub Breach is Row

pub data Assessment { charge: Charge, breaches: List<Breach> }

// A found load has been cut whatever the rules say, so what would refuse a declaration is only
// listed. `section` is the standing on the load's date, or none if there's no such section.
// `is_repeat` says that it matches a landing, and isn't said to be another load.
pub fn assess(load: Load, section: Standing?, today: Date, is_repeat: Bool) -> Assessment {
  // No license, deadline, rest or cap refuses it.
  claim if load.wet_kg == 0 {
    fails :empty_load
  } else if load.landed_on > today {
    fails :future_date
  } else if not has_quota(section) {
    fails :no_quota
  } else if is_repeat {
    fails :already_recorded
  } else {
    succeeds
  }

  // The whole dry weight goes to the section's own quota, however little is left.
  claim if succeeds {
    result.charge.dry_tonnes == dry_weight(load.wet_kg, load.water_fraction)
      and section is some(standing)
      and standing.season_id == some(result.charge.season_id)
      and standing.quota is some(quota)
      and quota.id == result.charge.quota_id
  }

  // Each breach is listed just when it applies.
  claim if succeeds and section is some(standing) {
    result.breaches.has(:not_licensed) == standing.is_unlicensed
      and result.breaches.has(:too_late) == is_past_deadline(standing, load, today)
      and result.breaches.has(:resting) == is_resting(standing)
      and result.breaches.has(:cut_since) == is_cut_too_soon_after(standing)
      and result.breaches.has(:over_quota) == not has_room(standing, result.charge.dry_tonnes.units)
  }

  // They're in order, and none is there twice.
  claim if succeeds {
    every at in 1..result.breaches.size { Int(result.breaches[at - 1]) < Int(result.breaches[at]) }
  }

  if load.wet_kg == 0 { fail Refusal.empty_load }
  if load.landed_on > today { fail Refusal.future_date }
  standing = section else fail Refusal.no_quota
  season_id = standing.season_id else fail Refusal.no_quota
  quota = standing.quota else fail Refusal.no_quota
  if is_repeat { fail Refusal.already_recorded }

  dry_tonnes = load.dry_tonnes()
  var breaches: List<Breach> = []
  if standing.is_unlicensed { breaches.push(:not_licensed) }
  if standing.is_too_late(load, today) { breaches.push(:too_late) }
  if standing.rests_through() is not none { breaches.push(:resting) }
  if standing.is_cut_since(season_id) { breaches.push(:cut_since) }
  if dry_tonnes > quota.balance.remaining() { breaches.push(:over_quota) }
  Assessment { charge: Charge { quota_id: quota.id, season_id, dry_tonnes }, breaches }
}

// A rest tells of others' cuts, so rule 7 lets a harvester learn of it only where they're licensed.
// They may learn of a later cut only if the section isn't resting.
pub fn told_to_harvester(recorded: [Breach]) -> List<Breach> {
  claim result
    == if recorded.has(:not_licensed) {
      recorded.filter(breach => breach is :not_licensed | :too_late | :over_quota)
    } else if recorded.has(:resting) {
      recorded.filter(breach => breach != :cut_since)
    } else {
      recorded
    }

  (was_licensed, was_resting) = (not recorded.has(:not_licensed), recorded.has(:resting))
  recorded.filter(breach => match breach {
    :resting => was_licensed
    :cut_since => was_licensed and not was_resting
    :not_licensed | :too_late | :over_quota => true
  })
}
