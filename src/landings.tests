import keys
import tasks
import server/scenarios { Reply, TestClient }
import ./scene { post_correction, post_license, refusal_of }
import ./test_shore {
  Haul, Shore, ann_id, bo_id, north, post_found_load, post_landing, south, with_shore,
}

with scenarios
with keys.Keys, KeyChecks = scene.server_keys()

test "a landing's dry weight is charged to the quota that its sections share" {
  with_shore(shore => {
    shore.license(bo_id)
    landed = post_landing(shore.ann, Haul { wet_kg: 1250.5, water_fraction: 0.82 })
    expect landed.status() == 201 and landed.json_at("original.dry_tonnes") == "0.225090"
    expect post_landing(shore.bo, Haul { section_id: south }).status() == 201

    expect shore.used() == 0.42509
    expect shore.ann.get("/me/sections").json_at("items.1.remaining_tonnes") == "0.574910"
  })
}

test "a refused landing says why, and is charged nothing" {
  with_shore(shore => {
    ann = shore.ann
    expect refusal_of(post_landing(shore.max)) == "403 wrong_role"
    expect refusal_of(post_landing(shore.bo)) == "403 not_licensed"
    expect refusal_of(post_landing(ann, Haul { section_id: 999 })) == "403 not_licensed"
    expect refusal_of(post_landing(ann, Haul { wet_kg: 0 })) == "400 empty_load"
    expect refusal_of(post_landing(ann, Haul { on: "2027-03-02" })) == "400 future_date"
    expect refusal_of(post_landing(ann, Haul { on: "2024-10-31" })) == "409 out_of_season"
    expect refusal_of(post_landing(ann, Haul { wet_kg: 5000.005 })) == "409 over_quota"

    license = post_license(shore.max, bo_id, north).int_at("id")
    _ = shore.max.post("/licenses/{license}/revoke", "")
    expect refusal_of(post_landing(shore.bo, Haul { on: "2027-02-01" })) == "403 not_licensed"
    expect shore.used() == 0
  })
}

test "a weight or a fraction that makes no sense is refused, and not rounded" {
  with_shore(shore => {
    for (wet, water) in [
      ("-1", "0.5"),
      ("1.0001", "0.5"),
      ("1e30", "0.5"),
      ("1", "1"),
      ("1", "-0.1"),
      ("1", "0.00001"),
    ] {
      expect shore.ann.post(
        "/landings",
        """
          \{"section_id":{north},"landed_on":"2027-03-01","wet_kg":{wet},"water_fraction":{water}}
          """,
      ).status() == 400
    }
  })
}

test "a load's wet weight has a limit, but any water fraction under 1 is believed" {
  with_shore(shore => {
    expect refusal_of(post_landing(shore.ann, Haul { wet_kg: 100_000_000.001 })) == "400 wet_kg"
    expect post_landing(shore.ann, Haul { wet_kg: 10_000_000, water_fraction: 0.9999 }).status()
      == 201
    expect shore.used() == 1
  })
}

test "declarations that arrive together never take more than the quota" {
  with_shore(shore => {
    shore.license(bo_id)
    (clients, sections) = ([shore.ann, shore.bo], [north, south])
    statuses = tasks.map_index(8, i => {
      post_landing(clients[i % 2], Haul { section_id: sections[i / 4], wet_kg: 1500 }).status()
    })

    expect statuses.sorted() == [201, 201, 201, 409, 409, 409, 409, 409]
    expect shore.used() == 0.9
  })
}

test "a retry is charged once, whatever went wrong with the first try" {
  set_time_limit(5m)
  with_shore(shore => {
    ann = shore.ann.with_header("idempotency-key", "load 1")
    _ = simulate(() => post_landing(ann))
    expect scenarios.becomes_true(5m, () => post_landing(ann).end is :status(201))
    expect shore.used() == 0.2
  })
}

test "a corrected landing shows its original, each correction and where it stands now" {
  with_shore(shore => {
    ann = shore.ann
    declared = post_landing(ann)
    (id, untouched) = (declared.int_at("id"), post_landing(ann, Haul { section_id: south }))
    first = post_correction(shore.ida, id, `"wet_kg":750`)
    second = post_correction(shore.ida, id, `"landed_on":"2026-05-01"`)

    shown = ann.get("/landings/{id}")
    expect shown.json_at("original") == declared.json_at("original")
    expect shown.json_at("corrections") == "[{first.body},{second.body}]"
    expect shown.json_at("current") == second.json_at("corrected")
    expect shown.json_at("current.dry_tonnes") == "0.150000"

    expect ann.get("/landings").json_at("items") == "[{shown.body},{untouched.body}]"
    expect shore.max.get("/landings?quota_id=2").json_at("items") == "[{shown.body}]"
    expect shore.max.get("/landings?quota_id=3").json_at("items") == "[{untouched.body}]"
  })
}

test "a harvester can't see another's landings or their corrections" {
  with_shore(shore => {
    shore.license(bo_id)
    id = post_landing(shore.ann).int_at("id")
    _ = post_correction(shore.ida, id, `"wet_kg":750`)

    for other in [shore.bo, scene.admin()] {
      expect other.get("/landings/{id}").status() == 404
      expect other.get("/landings?harvester_id={ann_id}").int_at("items.size") == 0
      expect other.get("/corrections").int_at("items.size") == 0
    }

    expect shore.ida.get("/landings?harvester_id={ann_id}").int_at("items.size") == 1
    expect shore.ida.get("/landings?harvester_id={bo_id}").int_at("items.size") == 0
  })
}

// Ann declares a load while Max makes a change. Returns both replies.
fn race(shore: Shore, change: concurrent fn() -> Reply) -> (Reply, Reply) {
  replies = simulate(only: [], () => {
    tasks.map_index(2, i => if i == 0 { post_landing(shore.ann) } else { change() })
  })

  (replies[0], replies[1])
}

test "of a landing and a change that takes away its season or its quota, just one is accepted" {
  set_time_limit(5m)
  shortens_season = each(true, false)
  with_shore(shore => {
    (landing, change) = race(shore, () => if shortens_season {
      shore.max.patch("/seasons/3", `{"ends_on":"2027-01-04"}`)
    } else {
      shore.max.delete("/quotas/3")
    })

    if landing.status() == 201 {
      expect refusal_of(change)
        == if shortens_season { "409 landing_outside_season" } else { "409 quota_in_use" }
      expect shore.used() == 0.2
    } else {
      expect refusal_of(landing)
        == if shortens_season { "409 out_of_season" } else { "409 no_quota" }
      expect change.status() == if shortens_season { 200 } else { 204 }
    }
  })
}

test "a landing and a cut in its cap that arrive together are taken one after the other" {
  set_time_limit(5m)
  with_shore(shore => {
    (landing, cut) = race(shore, () => shore.max.patch("/quotas/3", `{"cap_tonnes":0.1}`))
    if landing.status() == 201 {
      expect cut.json_at("is_overdrawn") == "true" and shore.used() == 0.2
    } else {
      expect refusal_of(landing) == "409 over_quota" and shore.used() == 0
    }
  })
}

// This finds each route by itself, including any that's added later.
test "no route sends more than ten corrections with one item" {
  with_shore(shore => {
    id = post_landing(shore.ann).int_at("id")
    for wet_kg in 1..=12 { _ = post_correction(shore.ida, id, "\"wet_kg\":{wet_kg}") }

    for (method, pattern) in scenarios.served_routes() {
      if method != "GET" { continue }

      for reader in [shore.ann, shore.ida] {
        reply = reader.get(pattern.replace(":id", "{id}") + "?limit=1")
        expect reply.status() == 200 or refusal_of(reply) == "403 wrong_role"
        expect reply.body.count("Weighed again") <= 10
      }
    }
  })
}

test "a landing shows its latest ten corrections, and how many it has in all" {
  with_shore(shore => {
    ann = shore.ann
    declared = post_landing(ann)
    expect declared.int_at("correction_count") == 0
    for wet_kg in 1..=12 { _ = post_correction(shore.ida, 1, "\"wet_kg\":{wet_kg}") }

    shown = ann.get("/landings/1")
    expect shown.int_at("correction_count") == 12 and shown.int_at("corrections.size") == 10
    for at in 0..10 {
      expect shown.json_at("corrections.{at}.corrected.wet_kg") == "{at + 3}.000"
    }

    expect shown.json_at("original.wet_kg") == "1000.000"
    expect shown.json_at("current.wet_kg") == "12.000"
    expect ann.get("/landings").json_at("items") == "[{shown.body}]"
  })
}

// Reads them a page each, so that the filters are tried with paging.
fn listed_ids(reader: TestClient, filters: Str) -> List<Int> {
  pages = scene.read_pages(reader, "/landings?{filters}&", limit: 1)
  pages.filter(page => page.int_at("items.size") > 0).map(page => page.int_at("items.0.id"))
}

test "landings are filtered by source, and by section and date as last corrected" {
  with_shore(shore => {
    ida = shore.ida
    _ = post_landing(shore.ann, Haul { on: "2027-02-25" })
    _ = post_found_load(shore.ida, Haul { on: "2027-03-01" })
    _ = post_correction(ida, 2, `"section_id":2,"landed_on":"2027-02-27"`)

    both_days = "from=2027-02-25&to=2027-02-27"
    expect listed_ids(ida, "section_id={north}") == [1]
    expect listed_ids(ida, "source=declared") == [1] and listed_ids(ida, "source=found") == [2]
    expect listed_ids(ida, both_days) == [1, 2] and listed_ids(shore.bo, both_days) == []
    expect listed_ids(ida, "from=2027-02-28") == [] and listed_ids(ida, "to=2027-02-26") == [1]
    expect listed_ids(ida, "from=2027-02-27&to=2027-02-25") == []
    expect listed_ids(ida, "from=0001-01-01&to=9999-12-31") == [1, 2]
    expect listed_ids(ida, "source=found&section_id={north}") == []
    expect listed_ids(ida, "{both_days}&quota_id=2") == []

    // A voided landing is still listed.
    _ = post_correction(ida, 2, `"wet_kg":0`)
    every_filter = "{both_days}&source=found&section_id={south}&harvester_id={ann_id}&quota_id=3"
    expect listed_ids(shore.ann, every_filter) == [2]
  })
}

test "landings can't be filtered by a malformed value" {
  with_shore(shore => {
    for filter in [
      "source=lost", "section_id=north", "from=2027-02-30", "to=today", "to=0000-01-01",
    ] {
      expect (filter, shore.ann.get("/landings?{filter}").status()) == (filter, 400)
    }
  })
}
