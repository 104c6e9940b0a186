import keys
import server/scenarios { TestClient }
import ./scene { post_correction, refusal_of }
import ./test_shore { Haul, ann_id, bo_id, north, post_found_load, post_landing, south, with_shore }

with scenarios
with keys.Keys, KeyChecks = scene.server_keys()

test "a corrected landing shows its original, each correction and where it stands now" {
  with_shore(shore => {
    ann = shore.ann
    declared = post_landing(ann)
    (id, untouched) = (declared.int_at("id"), post_landing(ann, Haul { section_id: south }))
    first = post_correction(shore.ida, id, `"wet_kg":750`)
    second = post_correction(shore.ida, id, `"landed_on":"2026-05-01"`)

    shown = ann.get("/landings/{id}")
    expect shown.json_at("original") == declared.json_at("original")
    expect shown.json_at("corrections") == "[{first.body},{second.body}]"
    expect shown.json_at("current") == second.json_at("corrected")
    expect shown.json_at("current.dry_tonnes") == "0.150000"

    expect ann.get("/landings").json_at("items") == "[{shown.body},{untouched.body}]"
    expect shore.max.get("/landings?quota_id=2").json_at("items") == "[{shown.body}]"
    expect shore.max.get("/landings?quota_id=3").json_at("items") == "[{untouched.body}]"
  })
}

test "a harvester can't see another's landings or their corrections" {
  with_shore(shore => {
    shore.license(bo_id)
    id = post_landing(shore.ann).int_at("id")
    _ = post_correction(shore.ida, id, `"wet_kg":750`)

    for other in [shore.bo, scene.admin()] {
      expect other.get("/landings/{id}").status() == 404
      expect other.get("/landings?harvester_id={ann_id}").int_at("items.size") == 0
      expect other.get("/corrections").int_at("items.size") == 0
    }

    expect shore.ida.get("/landings?harvester_id={ann_id}").int_at("items.size") == 1
    expect shore.ida.get("/landings?harvester_id={bo_id}").int_at("items.size") == 0
  })
}

// This finds each route by itself, including any that's added later.
test "no route sends more than ten corrections with one item" {
  with_shore(shore => {
    id = post_landing(shore.ann).int_at("id")
    for wet_kg in 1..=12 { _ = post_correction(shore.ida, id, "\"wet_kg\":{wet_kg}") }

    for (method, pattern) in scenarios.served_routes() {
      if method != "GET" { continue }

      for reader in [shore.ann, shore.ida] {
        reply = reader.get(pattern.replace(":id", "{id}") + "?limit=1")
        expect reply.status() == 200 or refusal_of(reply) == "403 wrong_role"
        expect reply.body.count("Weighed again") <= 10
      }
    }
  })
}

test "a landing shows its latest ten corrections, and how many it has in all" {
  with_shore(shore => {
    ann = shore.ann
    declared = post_landing(ann)
    expect declared.int_at("correction_count") == 0
    for wet_kg in 1..=12 { _ = post_correction(shore.ida, 1, "\"wet_kg\":{wet_kg}") }

    shown = ann.get("/landings/1")
    expect shown.int_at("correction_count") == 12 and shown.int_at("corrections.size") == 10
    for at in 0..10 {
      expect shown.json_at("corrections.{at}.corrected.wet_kg") == "{at + 3}.000"
    }

    expect shown.json_at("original.wet_kg") == "1000.000"
    expect shown.json_at("current.wet_kg") == "12.000"
    expect ann.get("/landings").json_at("items") == "[{shown.body}]"
  })
}

// Reads them a page each, so that the filters are tried with paging.
fn listed_ids(reader: TestClient, filters: Str) -> List<Int> {
  pages = scene.read_pages(reader, "/landings?{filters}&", limit: 1)
  pages.filter(page => page.int_at("items.size") > 0).map(page => page.int_at("items.0.id"))
}

test "landings are filtered by source, and by section and date as last corrected" {
  with_shore(shore => {
    ida = shore.ida
    _ = post_landing(shore.ann, Haul { on: "2027-02-25" })
    _ = post_found_load(shore.ida, Haul { on: "2027-03-01" })
    _ = post_correction(ida, 2, `"section_id":2,"landed_on":"2027-02-27"`)

    both_days = "from=2027-02-25&to=2027-02-27"
    expect listed_ids(ida, "section_id={north}") == [1]
    expect listed_ids(ida, "source=declared") == [1] and listed_ids(ida, "source=found") == [2]
    expect listed_ids(ida, both_days) == [1, 2] and listed_ids(shore.bo, both_days) == []
    expect listed_ids(ida, "from=2027-02-28") == [] and listed_ids(ida, "to=2027-02-26") == [1]
    expect listed_ids(ida, "from=2027-02-27&to=2027-02-25") == []
    expect listed_ids(ida, "from=0001-01-01&to=9999-12-31") == [1, 2]
    expect listed_ids(ida, "source=found&section_id={north}") == []
    expect listed_ids(ida, "{both_days}&quota_id=2") == []

    // A voided landing is still listed.
    _ = post_correction(ida, 2, `"wet_kg":0`)
    every_filter = "{both_days}&source=found&section_id={south}&harvester_id={ann_id}&quota_id=3"
    expect listed_ids(shore.ann, every_filter) == [2]
  })
}

test "landings can't be filtered by a malformed value" {
  with_shore(shore => {
    for filter in [
      "source=lost", "section_id=north", "from=2027-02-30", "to=today", "to=0000-01-01",
    ] {
      expect (filter, shore.ann.get("/landings?{filter}").status()) == (filter, 400)
    }
  })
}
