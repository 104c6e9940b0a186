import ./weights { Tonnes }

const today = Date.of(2027, 3, 1) else panic("that's a date")

// Half of it is water.
fn load_of(wet_kg: WetWeight) -> Load {
  Load { section_id: 1, landed_on: today, wet_kg, water_fraction: 0.5 }
}

// It's season 5, and the cap is 10 tonnes.
fn having_used(used_tonnes: Tonnes) -> Standing {
  Standing {
    season_id: 5,
    fallow_seasons: 2,
    cut_in: [],
    quota: Quota { id: 7, balance: Balance { cap_tonnes: 10, used_tonnes } },
  }
}

test "a load may take the last gram of a quota, but no more" {
  expect accept(load_of(2000), having_used(9), today)
    == Charge { quota_id: 7, season_id: 5, dry_tonnes: 1 }
  expect accept(load_of(2000.001), having_used(9), today) fails :over_quota
  expect accept(load_of(0.001), having_used(each(10, 11)), today) fails :quota_spent
}

test "each refusal says why" {
  (load, standing) = (load_of(1), having_used(0))
  yesterday = today.plus_days(-1) else panic("that's a date")
  expect accept(load_of(0), standing, today) fails :empty_load
  expect accept(load, standing, yesterday) fails :future_date
  expect accept(load, none, today) fails :not_licensed
  expect accept(load, Standing { ..standing, season_id: none }, today) fails :out_of_season
  expect accept(load, Standing { ..standing, quota: none }, today) fails :no_quota
}

fn cut_in(seasons: List<SeasonId>) -> Standing { Standing { ..having_used(0), cut_in: seasons } }

expect cut_in([2]).closure() is none
expect cut_in([3]).closure() == :resting and cut_in([3]).rests_through() == 5
expect cut_in([4, 1, 3]).rests_through() == 6
expect cut_in([5]).closure() is none
expect cut_in([5, 4]).closure() == :resting
expect cut_in([7]).closure() == :cut_since and cut_in([7]).rests_through() is none
expect cut_in([8]).closure() is none
expect Standing { ..cut_in([4, 5, 6]), fallow_seasons: 0 }.closure() is none
