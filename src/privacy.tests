// What a harvester may learn of others' records is listed under rule 7 in NOTES.md. Each test plays
// two worlds that agree on that and differ in something else. Bo then tries every route in both,
// and has to be sent the same bytes.
import keys
import server/scenarios { Reply }
import server/two_worlds
import ./scene { add_person, post_correction, post_license, refusal_of }
import ./test_shore {
  Haul, Shore, ann_id, bo_id, north, post_found_load, post_landing, south, with_shore,
}

with scenarios
with keys.Keys, KeyChecks = scene.server_keys()

// Two of each, so that a page has a `next`.
fn add_records_for_bo(shore: Shore) {
  for _ in 0..2 {
    _ = post_license(shore.max, bo_id, south)
    id = post_landing(shore.bo, Haul { section_id: south, on: "2025-06-01", wet_kg: 500 })
      .int_at("id")
    expect post_correction(shore.ida, id, `"wet_kg":250`).status() == 201
  }
}

// Both worlds start like this. Only North rests, and there are seasons still to come.
fn settle_bo_in(shore: Shore) {
  shore.license(bo_id)
  shore.set_fallow(south, 0)
  for year in 2028..=2029 { shore.add_season(year) }
  add_records_for_bo(shore)
}

// Asks what `two_worlds` wouldn't think of: every page, every season, and loads that are refused.
fn pry(shore: Shore) {
  bo = shore.bo
  for list in [
    "/licenses?",
    "/licenses?harvester_id={ann_id}&",
    "/landings?",
    "/landings?harvester_id={ann_id}&",
    "/landings?quota_id=2&",
    "/corrections?",
    "/corrections?overdraws=true&",
    "/me/sections?",
  ] {
    for limit in 1..=2 { _ = scene.read_pages(bo, list, limit) }
  }

  for id in 1..=8 {
    _ = bo.get("/landings/{id}")
    _ = bo.get("/corrections?landing_id={id}")
    expect refusal_of(post_correction(bo, id, `"wet_kg":1`)) == "403 wrong_role"
  }

  for year in 2025..=2029 {
    _ = bo.get("/me/sections?on={year}-02-01")
    for section_id in 1..=4 {
      too_heavy = Haul { section_id, on: "{year}-02-01", wet_kg: 5500 }
      expect post_landing(bo, too_heavy).status() is 400 | 403 | 409
    }
  }
}

// `first` and `second` have to add as many records as each other, since Bo's later ids count them.
fn expect_alike(first: concurrent fn(Shore) -> Reply, second: concurrent fn(Shore) -> Reply) {
  two_worlds.run(scene.with_server, worlds => {
    shore = test_shore.set_up_shore()
    settle_bo_in(shore)
    _ = worlds.secretly_either(
      shore.ida,
      [shore.bo],
      () => succeeded(first(shore)),
      () => succeeded(second(shore)),
    )
    add_records_for_bo(shore)
    pry(shore)
  })
}

fn succeeded(take reply: Reply) -> Reply {
  expect reply.status() is 200 | 201
  reply
}

test "a balance and a rest don't tell who cut, on which day, or in what loads" {
  set_time_limit(5m)
  expect_alike(
    shore => {
      _ = post_license(shore.max, add_person("cy", :harvester).id, south)
      _ = succeeded(post_landing(shore.ann, Haul { on: "2026-01-01", wet_kg: 500 }))
      post_landing(shore.ann, Haul { on: "2026-02-01", wet_kg: 1500 })
    },
    shore => {
      cy = add_person("cy", :harvester)
      _ = post_license(shore.max, cy.id, north)
      _ = succeeded(post_landing(cy.client, Haul { on: "2026-10-31" }))
      post_landing(shore.ann, Haul { section_id: south, on: "2026-07-01" })
    },
  )
}

test "an overdrawn quota doesn't tell what was declared, or how it was corrected" {
  set_time_limit(5m)
  expect_alike(
    shore => {
      id = post_landing(shore.ann, Haul { section_id: south, on: "2026-01-01", wet_kg: 500 })
        .int_at("id")
      post_correction(shore.ida, id, `"wet_kg":6000`)
    },
    shore => {
      id = post_landing(shore.ann, Haul { wet_kg: 4000 }).int_at("id")
      post_correction(
        shore.ida,
        id,
        "\"section_id\":{south}," + `"landed_on":"2026-05-05","water_fraction":0.7`,
      )
    },
  )
}

// Ann alone is licensed for two more sections, which share a quota. She cuts one of them.
fn cut_where_bo_has_no_license(shore: Shore, which: Int) -> Reply {
  sections = ["Reef", "Holm"].map(name => scene.new_section(shore.max, name, fallow_seasons: 1))
  for section_id in sections { _ = post_license(shore.max, ann_id, section_id) }
  for season_id in 1..=3 { _ = scene.post_quota(shore.max, season_id, sections, 1) }
  post_landing(shore.ann, Haul { section_id: sections[which], on: "2026-01-01" })
}

test "a rest doesn't show to a harvester who isn't licensed there" {
  set_time_limit(5m)
  expect_alike(
    shore => cut_where_bo_has_no_license(shore, 0),
    shore => cut_where_bo_has_no_license(shore, 1),
  )
}

// Bo is named for loads from Reef in the seasons either side of Ann's cut. They're `cut_since` and
// `resting` if that's the section that she cut.
fn find_loads(shore: Shore, cut_by_ann: Int, other_harvester_id: Int?, reason: Str) -> Reply {
  _ = succeeded(cut_where_bo_has_no_license(shore, cut_by_ann))
  others = Haul { harvester_id: other_harvester_id, section_id: south, on: "2027-02-01" }
  _ = succeeded(post_found_load(shore.ida, others))
  from_reef = Haul { harvester_id: bo_id, section_id: 3 }
  _ = succeeded(post_found_load(shore.ida, Haul { ..from_reef, on: "2025-06-01" }))
  post_found_load(shore.ida, Haul { ..from_reef, reason })
}

test "found loads don't tell a reason, a rest where there's no license, or whom another names" {
  set_time_limit(5m)
  expect_alike(
    shore => find_loads(shore, 0, ann_id, "Ann told us"),
    shore => find_loads(shore, 1, none, "Seen from the road"),
  )
}

test "another's licenses and voided landing don't show at all, except in the ids of later records" {
  set_time_limit(5m)
  two_worlds.run(
    scene.with_server,
    worlds => {
      shore = test_shore.set_up_shore()
      settle_bo_in(shore)
      _ = worlds.secretly(shore.ann, [shore.bo], () => {
        id = post_landing(shore.ann, Haul { on: "2026-01-01", wet_kg: 5000 }).int_at("id")
        _ = succeeded(post_license(shore.max, ann_id, south))
        _ = succeeded(shore.max.post("/licenses/1/revoke", ""))
        succeeded(post_correction(shore.ida, id, `"wet_kg":0`))
      })

      pry(shore)
    },
    // An accepted one has the next id. `pry` compares those that are refused.
    except: ["POST /landings"],
  )
}

test "another harvester's idempotency key doesn't fetch their landing" {
  with_shore(shore => {
    shore.license(bo_id)
    for (harvester, id) in [(shore.ann, ann_id), (shore.bo, bo_id)] {
      client = harvester.with_header("idempotency-key", "load 1")
      expect post_landing(client).int_at("harvester_id") == id
    }

    expect shore.used() == 0.4
  })
}

// These aren't in `pry`, where they make the reads that `two_worlds` adds take many minutes.
test "no filter lists a found load to a harvester that it doesn't name" {
  with_shore(shore => {
    shore.license(bo_id)
    for named in [some(ann_id), none] {
      _ = succeeded(post_found_load(shore.ida, Haul { harvester_id: named }))
    }

    for filter in ["source=found", "section_id=1", "from=2027-01-05", "to=2027-01-05"] {
      expect shore.max.get("/landings?{filter}").int_at("items.size") == 2
      expect shore.bo.get("/landings?limit=1&{filter}").body == `{"items":[]}`
    }
  })
}
