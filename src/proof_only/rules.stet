// The server runs none of this.
part of rules

// ## What's proved of `accept` and `assess` together

// Nobody is blamed for a load that they could have declared, and no load that would have been
// refused gets a clean finding.
pub fn is_clean_just_when_declarable(load: Load, standing: Standing, today: Date) -> Bool
    fails nothing {
  claim result

  declared = some(accept(load, standing, today, is_repeat: false)) catch _ { none }
  found = assess(load, standing, today, is_repeat: false) catch _ { return declared is none }

  declared == if found.breaches.is_empty() { some(found.charge) } else { none }
}

// ## The terms that the claims use
// They're written apart from the code that they check, so that one slip can't change both.

spec fn has_quota(section: Standing?) -> Bool {
  section is some(standing) and standing.season_id is not none and standing.quota is not none
}

// The last day for declaring it was before today.
spec fn is_past_deadline(standing: Standing, load: Load, today: Date) -> Bool {
  standing.declare_within_days is some(days)
    and load.landed_on.day_number() + days < today.day_number()
}

// Since it was last cut, it hasn't yet had its fallow seasons.
spec fn is_resting(standing: Standing) -> Bool {
  standing.season_id is some(season)
    and standing.last_cut is some(cut)
    and seasons_between(cut, season) < standing.fallow_seasons
}

// By the cuts up to and including this season's.
spec fn would_rest_in(standing: Standing, later: Int) -> Bool {
  (standing.last_cut is some(cut) and seasons_between(cut, later) < standing.fallow_seasons)
    or (standing.is_cut_in_season
      and standing.season_id is some(season)
      and seasons_between(season, later) < standing.fallow_seasons)
}

// A cut in this season would have a full rest on each side.
pub spec fn is_rested(standing: Standing) -> Bool {
  standing.season_id is not none
    and not is_resting(standing)
    and not is_cut_too_soon_after(standing)
}

spec fn is_cut_too_soon_after(standing: Standing) -> Bool {
  standing.season_id is some(season)
    and standing.next_cut is some(cut)
    and seasons_between(season, cut) < standing.fallow_seasons
}

spec fn seasons_between(earlier: Int, later: Int) -> Int { later - earlier - 1 }

pub spec fn has_room(standing: Standing, grams: Int) -> Bool {
  standing.season_id is not none
    and standing.quota is some(quota)
    and quota.balance.used_tonnes.units + grams <= quota.balance.cap_tonnes.units
}
