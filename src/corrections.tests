import keys
import tasks
import server/scenarios
import ./scene { add_person, admin, post_correction, refusal_of }
import ./test_shore { Haul, bo_id, north, post_landing, south, with_shore }

with scenarios
with keys.Keys, KeyChecks = scene.server_keys()

test "only an inspector corrects a landing" {
  with_shore(shore => {
    id = post_landing(shore.ann).int_at("id")
    for other in [shore.ann, shore.bo, shore.max, admin()] {
      expect refusal_of(post_correction(other, id, `"wet_kg":1`)) == "403 wrong_role"
    }

    expect shore.used() == 0.2
    expect post_correction(shore.ida, id, `"wet_kg":250`).status() == 201
    expect shore.used() == 0.05
  })
}

test "a correction that overdraws a quota is recorded and flagged, and closes its sections" {
  with_shore(shore => {
    shore.license(bo_id)
    id = post_landing(shore.ann, Haul { wet_kg: 4000 }).int_at("id")
    expect post_correction(shore.ida, id, `"wet_kg":5000`).json_at("overdraws") == "false"
    expect post_correction(shore.ida, id, `"water_fraction":0.76`).json_at("overdraws") == "true"

    expect shore.max.get("/quotas?is_overdrawn=true").json_at("items.0.remaining_tonnes")
      == "-0.200000"
    expect shore.max.get("/corrections?overdraws=true").int_at("items.size") == 1
    expect refusal_of(post_landing(shore.bo, Haul { section_id: south, wet_kg: 0.5 }))
      == "409 quota_spent"

    expect post_correction(shore.ida, id, `"wet_kg":2500`).json_at("overdraws") == "false"
    expect shore.max.get("/quotas?is_overdrawn=true").int_at("items.size") == 0
    expect post_landing(shore.bo, Haul { section_id: south, wet_kg: 2000 }).status() == 201
  })
}

test "a move between two quotas of a season is flagged by the one that it goes to" {
  with_shore(shore => {
    shore.license(bo_id)
    reef = scene.new_section(shore.max, "Reef")
    small = scene.post_quota(shore.max, 3, [reef], 0.1).int_at("id")
    (to_reef, to_north) = ("\"section_id\":{reef}", "\"section_id\":{north}")
    id = post_landing(shore.ann).int_at("id")
    _ = post_landing(shore.bo, Haul { section_id: south, wet_kg: 4000 })

    expect post_correction(shore.ida, id, to_reef).json_at("overdraws") == "true"
    expect shore.used() == 0.8 and shore.used(quota: small) == 0.2
    expect post_correction(shore.ida, id, to_north).json_at("overdraws") == "false"
    expect shore.used() == 1 and shore.used(quota: small) == 0

    // From here on, North's quota is overdrawn even without this landing.
    _ = shore.max.patch("/quotas/3", `{"cap_tonnes":0.5}`)
    expect post_correction(shore.ida, id, to_reef + `,"wet_kg":500`).json_at("overdraws") == "false"
    expect post_correction(shore.ida, id, to_north + `,"wet_kg":1`).json_at("overdraws") == "true"
    expect shore.max.get("/corrections?overdraws=true").int_at("items.size") == 2
  })
}

test "a corrected date or section moves the charge and the rest, and a void ends both" {
  with_shore(shore => {
    id = post_landing(shore.ann).int_at("id")

    _ = post_correction(shore.ida, id, `"landed_on":"2026-10-31"`)
    expect shore.used(quota: 2) == 0.2 and shore.used(quota: 3) == 0
    expect shore.ann.get("/me/sections").text_at("items.0.closed_because") == "resting"

    _ = post_correction(shore.ida, id, "\"section_id\":{south}")
    expect shore.ann.get("/me/sections").json_at("items.0.is_open") == "true"
    expect shore.ann.get("/me/sections").text_at("items.1.closed_because") == "resting"

    _ = post_correction(shore.ida, id, `"wet_kg":0`)
    expect shore.used(quota: 2) == 0
    expect shore.ann.get("/me/sections").json_at("items.1.is_open") == "true"
  })
}

test "a correction needs a landing, a reason, a change and a quota to charge" {
  with_shore(shore => {
    (ida, id) = (shore.ida, post_landing(shore.ann).int_at("id"))
    expect post_correction(ida, id + 1, `"wet_kg":1`).status() == 404
    expect ida.post("/landings/{id}/corrections", `{"reason":" ","wet_kg":1}`).status() == 400
    expect refusal_of(post_correction(ida, id, `"wet_kg":1000`)) == "409 nothing_changed"
    expect refusal_of(post_correction(ida, id, `"landed_on":"2027-03-02"`)) == "400 future_date"
    expect refusal_of(post_correction(ida, id, `"landed_on":"2024-10-31"`)) == "409 no_quota"
    expect refusal_of(post_correction(ida, id, `"section_id":999`)) == "409 no_quota"
    expect shore.used() == 0.2 and ida.get("/corrections").int_at("items.size") == 0
  })
}

test "two corrections and a landing that arrive together all count" {
  with_shore(shore => {
    shore.license(bo_id)
    ivo = add_person("ivo", :inspector).client
    id = post_landing(shore.ann).int_at("id")
    statuses = tasks.map_index(3, i => match i {
      0 => post_correction(shore.ida, id, `"wet_kg":1250`).status()
      1 => post_correction(ivo, id, `"water_fraction":0.68`).status()
      else => post_landing(shore.bo, Haul { section_id: south, wet_kg: 500 }).status()
    })

    expect statuses == [201, 201, 201] and shore.used() == 0.5
  })
}

test "a landing's corrections come in pages, and only to those who may see it" {
  with_shore(shore => {
    shore.license(bo_id)
    (ann, bo) = (shore.ann, shore.bo)
    id = post_landing(ann).int_at("id")
    other = post_landing(ann, Haul { section_id: south }).int_at("id")
    _ = post_correction(shore.ida, other, `"wet_kg":1`)
    made = List.filled_by(12, at => post_correction(shore.ida, id, "\"wet_kg\":{at + 1}").body)

    for reader in [ann, shore.ida, shore.max] {
      pages = scene.read_pages(reader, "/corrections?landing_id={id}&", limit: 5)
      expect pages.map(page => page.json_at("items"))
        == [made[..5], made[5..10], made[10..]].map(items => "[{items.join(",")}]")
    }

    missing = ann.get("/corrections?landing_id=999")
    expect missing.int_at("items.size") == 0
    next = ann.get("/corrections?landing_id={id}&limit=5").text_at("next")
    for stranger in [bo, admin()] {
      expect stranger.get("/corrections?landing_id={id}&limit=5").body == missing.body
      expect stranger.get("/corrections?landing_id={id}&after={next}").body == missing.body
    }
  })
}

test "corrections can be picked by their landing and their flag together" {
  with_shore(shore => {
    for _ in 0..2 {
      id = post_landing(shore.ann).int_at("id")
      for wet_kg in [7500, 250] { _ = post_correction(shore.ida, id, "\"wet_kg\":{wet_kg}") }
    }

    for (overdraws, correction_id) in [(true, 3), (false, 4)] {
      found = shore.ann.get("/corrections?landing_id=2&overdraws={overdraws}")
      expect found.int_at("items.size") == 1 and found.int_at("items.0.id") == correction_id
    }
  })
}
