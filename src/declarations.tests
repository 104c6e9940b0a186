import keys
import tasks
import server/scenarios { Reply }
import ./scene { post_license, refusal_of }
import ./test_shore { Haul, Shore, bo_id, north, post_landing, south, with_shore }

with scenarios
with keys.Keys, KeyChecks = scene.server_keys()

test "a landing's dry weight is charged to the quota that its sections share" {
  with_shore(shore => {
    shore.license(bo_id)
    landed = post_landing(shore.ann, Haul { wet_kg: 1250.5, water_fraction: 0.82 })
    expect landed.status() == 201 and landed.json_at("original.dry_tonnes") == "0.225090"
    expect post_landing(shore.bo, Haul { section_id: south }).status() == 201

    expect shore.used() == 0.42509
    expect shore.ann.get("/me/sections").json_at("items.1.remaining_tonnes") == "0.574910"
  })
}

test "a refused landing says why, and is charged nothing" {
  with_shore(shore => {
    ann = shore.ann
    expect refusal_of(post_landing(shore.max)) == "403 wrong_role"
    expect refusal_of(post_landing(shore.bo)) == "403 not_licensed"
    expect refusal_of(post_landing(ann, Haul { section_id: 999 })) == "403 not_licensed"
    expect refusal_of(post_landing(ann, Haul { wet_kg: 0 })) == "400 empty_load"
    expect refusal_of(post_landing(ann, Haul { on: "2027-03-02" })) == "400 future_date"
    expect refusal_of(post_landing(ann, Haul { on: "2024-10-31" })) == "409 out_of_season"
    expect refusal_of(post_landing(ann, Haul { wet_kg: 5000.005 })) == "409 over_quota"

    license = post_license(shore.max, bo_id, north).int_at("id")
    _ = shore.max.post("/licenses/{license}/revoke", "")
    expect refusal_of(post_landing(shore.bo, Haul { on: "2027-02-01" })) == "403 not_licensed"
    expect shore.used() == 0
  })
}

test "a weight or a fraction that makes no sense is refused, and not rounded" {
  with_shore(shore => {
    for (wet, water) in [
      ("-1", "0.5"),
      ("1.0001", "0.5"),
      ("1e30", "0.5"),
      ("1", "1"),
      ("1", "-0.1"),
      ("1", "0.00001"),
    ] {
      expect shore.ann.post(
        "/landings",
        """
          \{"section_id":{north},"landed_on":"2027-03-01","wet_kg":{wet},"water_fraction":{water}}
          """,
      ).status() == 400
    }
  })
}

test "a load's wet weight has a limit, but any water fraction under 1 is believed" {
  with_shore(shore => {
    expect refusal_of(post_landing(shore.ann, Haul { wet_kg: 100_000_000.001 })) == "400 wet_kg"
    expect post_landing(shore.ann, Haul { wet_kg: 10_000_000, water_fraction: 0.9999 }).status()
      == 201
    expect shore.used() == 1
  })
}

test "declarations that arrive together never take more than the quota" {
  with_shore(shore => {
    shore.license(bo_id)
    (clients, sections) = ([shore.ann, shore.bo], [north, south])
    statuses = tasks.map_index(8, i => {
      post_landing(clients[i % 2], Haul { section_id: sections[i / 4], wet_kg: 1500 }).status()
    })

    expect statuses.sorted() == [201, 201, 201, 409, 409, 409, 409, 409]
    expect shore.used() == 0.9
  })
}

test "a retry is charged once, whatever went wrong with the first try" {
  set_time_limit(5m)
  with_shore(shore => {
    ann = shore.ann.with_header("idempotency-key", "load 1")
    _ = simulate(() => post_landing(ann))
    expect scenarios.becomes_true(5m, () => post_landing(ann).end is :status(201))
    expect shore.used() == 0.2
  })
}

// Ann declares a load while Max makes a change. Returns both replies.
fn race(shore: Shore, change: concurrent fn() -> Reply) -> (Reply, Reply) {
  replies = simulate(only: [], () => {
    tasks.map_index(2, i => if i == 0 { post_landing(shore.ann) } else { change() })
  })

  (replies[0], replies[1])
}

test "of a landing and a change that takes away its season or its quota, just one is accepted" {
  set_time_limit(5m)
  shortens_season = each(true, false)
  with_shore(shore => {
    (landing, change) = race(shore, () => if shortens_season {
      shore.max.patch("/seasons/3", `{"ends_on":"2027-01-04"}`)
    } else {
      shore.max.delete("/quotas/3")
    })

    if landing.status() == 201 {
      expect refusal_of(change)
        == if shortens_season { "409 landing_outside_season" } else { "409 quota_in_use" }
      expect shore.used() == 0.2
    } else {
      expect refusal_of(landing)
        == if shortens_season { "409 out_of_season" } else { "409 no_quota" }
      expect change.status() == if shortens_season { 200 } else { 204 }
    }
  })
}

test "a landing and a cut in its cap that arrive together are taken one after the other" {
  set_time_limit(5m)
  with_shore(shore => {
    (landing, cut) = race(shore, () => shore.max.patch("/quotas/3", `{"cap_tonnes":0.1}`))
    if landing.status() == 201 {
      expect cut.json_at("is_overdrawn") == "true" and shore.used() == 0.2
    } else {
      expect refusal_of(landing) == "409 over_quota" and shore.used() == 0
    }
  })
}
