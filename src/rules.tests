import ./weights { Tonnes }

const today = Date.of(2027, 3, 1) else panic("that's a date")

// Half of it is water.
fn load_of(wet_kg: WetWeight) -> Load {
  Load { section_id: 1, landed_on: today, wet_kg, water_fraction: 0.5 }
}

// It's season 5, and the cap is 10 tonnes.
fn having_used(used_tonnes: Tonnes) -> Standing {
  Standing {
    is_unlicensed: false,
    season_id: 5,
    declare_within_days: 7,
    fallow_seasons: 2,
    last_cut: none,
    next_cut: none,
    is_cut_in_season: false,
    quota: Quota { id: 7, balance: Balance { cap_tonnes: 10, used_tonnes } },
  }
}

test "a load may take the last gram of a quota, but no more" {
  expect accept(load_of(2000), having_used(9), today, is_repeat: false)
    == Charge { quota_id: 7, season_id: 5, dry_tonnes: 1 }
  expect accept(load_of(2000.001), having_used(9), today, is_repeat: false) fails :over_quota
  expect accept(
    load_of(0.001),
    having_used(each(10, 11)),
    today,
    is_repeat: false,
  ) fails :quota_spent
}

test "each refusal says why" {
  (load, standing) = (load_of(1), having_used(0))
  yesterday = today.plus_days(-1) else panic("that's a date")
  expect accept(load_of(0), standing, today, is_repeat: false) fails :empty_load
  expect accept(load, standing, yesterday, is_repeat: false) fails :future_date
  unlicensed = Standing { ..standing, is_unlicensed: true }
  expect accept(load, unlicensed, today, is_repeat: false) fails :not_licensed
  expect accept(load, none, today, is_repeat: false) fails :not_licensed
  between_seasons = Standing { ..standing, season_id: none, declare_within_days: none }
  expect accept(load, between_seasons, today, is_repeat: false) fails :out_of_season
  expect accept(load, Standing { ..standing, quota: none }, today, is_repeat: false) fails :no_quota
}

fn cut(last: SeasonId? = none, next: SeasonId? = none) -> Standing {
  Standing { ..having_used(0), last_cut: last, next_cut: next }
}

expect cut(last: 2).closure() is none
expect cut(last: 3).closure() == :resting and cut(last: 3).rests_through() == 5
expect cut(last: 4).rests_through() == 6
expect Standing { ..cut(last: 3), is_cut_in_season: true }.rests_through() == 7
expect Standing { ..cut(last: 2), is_cut_in_season: true }.closure() is none
expect cut(last: 4, next: 6).closure() == :resting
expect cut(next: 7).closure() == :cut_since and cut(next: 7).rests_through() is none
expect cut(next: 8).closure() is none
expect Standing { ..cut(last: 4, next: 6), fallow_seasons: 0 }.closure() is none

test "a found load is charged in full, and is over its quota from the first gram too many" {
  expect assess(load_of(2000), having_used(9), today, is_repeat: false).breaches == []
  expect assess(load_of(2000.002), having_used(9), today, is_repeat: false) == Assessment {
    charge: Charge { quota_id: 7, season_id: 5, dry_tonnes: 1.000001 },
    breaches: [:over_quota],
  }
}

test "a found load can break every rule at once" {
  standing = Standing { ..having_used(11), is_unlicensed: true, last_cut: 4, next_cut: 6 }
  next_month = today.plus_days(31) else panic("that's a date")
  expect assess(load_of(1), standing, next_month, is_repeat: false).breaches
    == [:not_licensed, :too_late, :resting, :cut_since, :over_quota]
}

test "a found load needs a weight, a date that has come, and a quota" {
  yesterday = today.plus_days(-1) else panic("that's a date")
  expect assess(load_of(0), none, yesterday, is_repeat: false) fails :empty_load
  expect assess(load_of(1), none, yesterday, is_repeat: false) fails :future_date
  expect assess(load_of(1), none, today, is_repeat: false) fails :no_quota
  uncovered = Standing { ..having_used(0), quota: none }
  expect assess(load_of(1), uncovered, today, is_repeat: false) fails :no_quota
}

test "a repeated declaration is refused after the deadline is looked at, and before the rest" {
  (load, resting) = (load_of(1), cut(last: 4))
  next_month = today.plus_days(31) else panic("that's a date")
  between_seasons = Standing { ..resting, season_id: none, declare_within_days: none }
  unlicensed = Standing { ..between_seasons, is_unlicensed: true }
  expect accept(load, unlicensed, today, is_repeat: true) fails :not_licensed
  expect accept(load, none, today, is_repeat: true) fails :not_licensed
  expect accept(load, between_seasons, today, is_repeat: true) fails :out_of_season
  expect accept(load, resting, next_month, is_repeat: true) fails :too_late
  expect accept(load, resting, today, is_repeat: true) fails :already_recorded
}
