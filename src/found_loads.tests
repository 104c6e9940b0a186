import keys
import tasks
import server/scenarios { Reply, TestClient }
import ./scene { add_person, post_correction, refusal_of, set_deadline }
import ./test_shore {
  Haul, Shore, ann_id, bo_id, ida_id, max_id, north, post_found_load, post_landing, south,
  with_shore,
}

with scenarios
with keys.Keys, KeyChecks = scene.server_keys()

fn breaches_of(recorded: Reply) -> Text {
  expect recorded.status() == 201 and recorded.text_at("source") == "found"
  recorded.json_at("finding.breaches")
}

// Returns the breaches that a harvester is shown. Their list has to show the same as the landing's
// own reply, with a null inspector and reason.
fn breaches_told(harvester: TestClient, landing_id: Int) -> Text {
  shown = harvester.get("/landings/{landing_id}")
  expect shown.json_at("finding.inspector_id") == "null"
  expect shown.json_at("finding.reason") == "null"
  expect harvester.get("/landings").body.contains(shown.body)
  shown.json_at("finding.breaches")
}

test "a refused load that's found is charged past the cap, and keeps its finding when corrected" {
  with_shore(shore => {
    max = shore.max
    declared = post_landing(shore.ann, Haul { wet_kg: 4000 })
    expect declared.text_at("source") == "declared" and declared.json_at("finding") == "null"
    expect max.get("/landings/1").body == declared.body

    haul = Haul { section_id: south, wet_kg: 2000 }
    expect refusal_of(post_landing(shore.ann, haul)) == "409 over_quota"
    found = post_found_load(shore.ida, haul)
    expect breaches_of(found) == `["over_quota"]`
    expect found.int_at("finding.inspector_id") == ida_id
    expect found.text_at("finding.reason") == "On the pier"
    expect shore.used() == 1.2 and max.get("/quotas/3").json_at("is_overdrawn") == "true"
    for at in 0..2 {
      expect shore.ann.get("/me/sections").text_at("items.{at}.closed_because") == "quota_spent"
    }

    expect max.get("/landings/2").body == found.body
    told = `{"inspector_id":null,"reason":null,"breaches":["over_quota"]}`
    for_ann = found.body.replace(found.json_at("finding"), told)
    expect shore.ann.get("/landings/2").body == for_ann
    expect shore.ann.get("/landings").json_at("items") == "[{declared.body},{for_ann}]"
    expect shore.bo.get("/landings/2").status() == 404

    expect post_correction(shore.ida, 2, `"wet_kg":1000`).json_at("overdraws") == "false"
    expect shore.used() == 1 and max.get("/quotas/3").json_at("is_overdrawn") == "false"
    expect max.get("/landings/2").json_at("original.wet_kg") == "2000.000"
    expect max.get("/landings/2").json_at("finding") == found.json_at("finding")
  })
}

test "a found load starts a rest until it's voided, and keeps its season" {
  with_shore(shore => {
    set_deadline(shore.max, 2, within_days: 7)
    expect breaches_of(post_found_load(shore.ida, Haul { on: "2026-10-31" })) == `["too_late"]`
    shown = shore.ann.get("/me/sections")
    expect shown.int_at("items.0.rests_through_season_id") == 3
    expect shown.json_at("items.1.is_open") == "true"
    expect refusal_of(post_landing(shore.ann)) == "409 resting"
    expect refusal_of(shore.max.patch("/seasons/2", `{"ends_on":"2026-10-30"}`))
      == "409 landing_outside_season"

    expect post_correction(shore.ida, 1, `"wet_kg":0`).status() == 201
    expect shore.ann.get("/me/sections").json_at("items.0.is_open") == "true"
  })
}

test "a found load lists every breach, and only the harvester that it names sees it" {
  with_shore(shore => {
    set_deadline(shore.max, 2, within_days: 7)
    declared = post_landing(shore.ann)
    expect breaches_of(post_found_load(shore.ida, Haul {
      harvester_id: bo_id,
      on: "2026-10-31",
      wet_kg: 6000,
    })) == `["not_licensed","too_late","cut_since","over_quota"]`

    expect shore.ann.get("/landings/1").body == declared.body

    unclaimed = post_found_load(shore.ida, Haul { harvester_id: none, wet_kg: 4000 })
    expect breaches_of(unclaimed) == `["resting"]` and unclaimed.json_at("harvester_id") == "null"
    expect shore.used(quota: 2) == 1.2 and shore.used(quota: 3) == 1

    readers = [shore.ann, shore.bo, shore.max, scene.admin()]
    expect readers.map(reader => reader.get("/landings").int_at("items.size")) == [1, 1, 3, 0]
  })
}

test "a harvester is told that nothing was wrong with a load" {
  with_shore(shore => {
    _ = post_found_load(shore.ida)
    expect breaches_told(shore.ann, 1) == "[]"
  })
}

test "a harvester is told each load's own breaches, in order" {
  with_shore(shore => {
    set_deadline(shore.max, 2, within_days: 7)
    _ = post_found_load(shore.ida, Haul { on: "2026-10-31", wet_kg: 6000 })
    _ = post_found_load(shore.ida)
    expect breaches_told(shore.ann, 1) == `["too_late","over_quota"]`
    expect breaches_told(shore.ann, 2) == `["resting"]`
  })
}

test "a harvester is told that they had no license" {
  with_shore(shore => {
    set_deadline(shore.max, 3, within_days: 7)
    _ = post_found_load(shore.ida, Haul { harvester_id: bo_id })
    expect breaches_told(shore.bo, 1) == `["not_licensed","too_late"]`
    expect shore.ann.get("/landings/1").status() == 404
  })
}

test "a harvester is told the same once a load is corrected or voided" {
  with_shore(shore => {
    _ = post_found_load(shore.ida, Haul { wet_kg: 6000 })
    expect breaches_told(shore.ann, 1) == `["over_quota"]` and shore.used() == 1.2
    _ = post_correction(shore.ida, 1, `"wet_kg":1000`)
    expect breaches_told(shore.ann, 1) == `["over_quota"]` and shore.used() == 0.2
    _ = post_correction(shore.ida, 1, `"wet_kg":0`)
    expect breaches_told(shore.ann, 1) == `["over_quota"]` and shore.used() == 0
  })
}

test "a correction adds no breach, and shows the harvester its own inspector and reason" {
  with_shore(shore => {
    expect breaches_of(post_found_load(shore.ida)) == "[]"
    expect refusal_of(post_correction(shore.ida, 1, `"wet_kg":null,"water_fraction":0.5`))
      == "400 wet_kg"
    corrected = post_correction(shore.ida, 1, `"wet_kg":6000`)
    expect corrected.status() == 201 and corrected.json_at("overdraws") == "true"

    expect breaches_told(shore.ann, 1) == "[]"
    shown = shore.ann.get("/landings/1")
    expect shown.int_at("corrections.0.inspector_id") == ida_id
    expect shown.text_at("corrections.0.reason") == "Weighed again"
  })
}

test "no harvester is told of a load that names nobody" {
  with_shore(shore => {
    _ = post_found_load(shore.ida, Haul { harvester_id: none, wet_kg: 6000 })
    expect shore.max.get("/landings/1").json_at("finding.breaches") == `["over_quota"]`
    for harvester in [shore.ann, shore.bo] {
      expect harvester.get("/landings/1").status() == 404
      expect harvester.get("/landings").body == `{"items":[]}`
    }
  })
}

test "a harvester is told of a rest only if they were licensed when the load was recorded" {
  (cut_on, found_on, breach, told_to_bo) = each(
    ("2026-10-31", "2027-03-01", "resting", `["not_licensed"]`),
    ("2027-03-01", "2026-10-31", "cut_since", `["not_licensed","too_late"]`),
  )
  with_shore(shore => {
    set_deadline(shore.max, 2, within_days: 7)
    (bo, max) = (shore.bo, shore.max)
    _ = post_found_load(shore.ida, Haul { harvester_id: none, on: cut_on })
    anns = breaches_of(post_found_load(shore.ida, Haul { on: found_on }))
    bos = breaches_of(post_found_load(shore.ida, Haul { harvester_id: bo_id, on: found_on }))
    expect anns.contains(breach) and breaches_told(shore.ann, 2) == anns
    expect bos.contains(breach) and breaches_told(bo, 3) == told_to_bo

    expect max.post("/licenses/1/revoke", "").status() == 200
    shore.license(bo_id)
    expect post_correction(shore.ida, 3, `"section_id":2`).status() == 201
    expect breaches_told(shore.ann, 2) == anns and breaches_told(bo, 3) == told_to_bo
    expect max.get("/landings/3").json_at("finding.breaches") == bos
  })
}

// Records a load of Bo's, and returns the breaches that he sees and those that officials do.
fn both_views(shore: Shore, haul: Haul) -> (Text, Text) {
  found = post_found_load(shore.ida, Haul { ..haul, harvester_id: bo_id })
  id = found.int_at("id")
  expect shore.max.get("/landings/{id}").body == found.body
  (breaches_told(shore.bo, id), breaches_of(found))
}

test "a harvester who is told that a section was resting isn't told of a later cut too" {
  with_shore(shore => {
    shore.license(bo_id, "2026-01-01", "2026-12-31")
    for (section_id, on) in [(north, "2025-06-01"), (south, "2025-06-01"), (north, "2027-01-05")] {
      expect post_landing(shore.ann, Haul { section_id, on }).status() == 201
    }

    expect both_views(shore, Haul { on: "2026-10-31" })
      == (`["resting"]`, `["resting","cut_since"]`)
    expect both_views(shore, Haul { section_id: south, on: "2026-10-31" })
      == (`["resting"]`, `["resting"]`)
    expect both_views(shore, Haul { on: "2026-10-30", wet_kg: 6000 })
      == (`["resting","over_quota"]`, `["resting","cut_since","over_quota"]`)
  })
}

test "a harvester is told of a later cut alone, but with no license not even of their own cut" {
  with_shore(shore => {
    shore.license(bo_id, "2026-01-01", "2026-12-31")
    expect post_landing(shore.ann).status() == 201
    expect both_views(shore, Haul { on: "2026-10-31" }) == (`["cut_since"]`, `["cut_since"]`)
    expect both_views(shore, Haul { on: "2027-01-06" })
      == (`["not_licensed"]`, `["not_licensed","resting"]`)
  })
}

test "only an inspector's sound record is saved, and only once for each key" {
  with_shore(shore => {
    for other in [shore.ann, shore.max, scene.admin()] {
      expect refusal_of(post_found_load(other)) == "403 wrong_role"
    }

    expect refusal_of(post_found_load(shore.ida, Haul { reason: " " })) == "400 reason"
    expect refusal_of(post_found_load(shore.ida, Haul { reason: "x".repeat(2001) })) == "400 reason"
    expect refusal_of(post_found_load(shore.ida, Haul { harvester_id: 999 })) == "400 harvester_id"
    expect refusal_of(post_found_load(shore.ida, Haul { harvester_id: max_id }))
      == "400 harvester_id"
    expect refusal_of(post_found_load(shore.ida, Haul { wet_kg: 0 })) == "400 empty_load"
    expect refusal_of(post_found_load(shore.ida, Haul { on: "2027-03-02" })) == "400 future_date"
    expect refusal_of(post_found_load(shore.ida, Haul { on: "2024-06-01" })) == "409 no_quota"
    expect refusal_of(post_found_load(shore.ida, Haul { section_id: 999 })) == "409 no_quota"

    retrying = shore.ida.with_header("idempotency-key", "load 1")
    (first, again) = (post_found_load(retrying), post_found_load(retrying))
    expect first.status() == 201 and again.status() == 201 and again.body == first.body
    expect shore.used() == 0.2
  })
}

test "a found load needs a season, and its harvester is checked before its weight" {
  with_shore(shore => {
    expect refusal_of(post_found_load(shore.ida, Haul { on: "2026-11-15" })) == "409 no_quota"
    expect refusal_of(post_found_load(shore.ida, Haul { wet_kg: 0, harvester_id: max_id }))
      == "400 harvester_id"
  })
}

test "a found load whose harvester is null names nobody, so it can still be declared" {
  with_shore(shore => {
    body = Haul { harvester_id: none }.body(:found).replace("}", `,"harvester_id":null}`)
    found = shore.ida.post("/found-loads", body)
    expect breaches_of(found) == "[]" and found.json_at("harvester_id") == "null"
    expect post_landing(shore.ann).status() == 201 and shore.used() == 0.4
  })
}

test "a load isn't counted twice, unless it's said to be another" {
  with_shore(shore => {
    ivo = add_person("ivo", :inspector).client
    expect breaches_of(post_found_load(shore.ida)) == "[]"
    expect refusal_of(post_landing(shore.ann, Haul { wet_kg: 900 })) == "409 already_recorded"
    expect refusal_of(post_found_load(ivo, Haul { wet_kg: 1100 })) == "409 already_recorded"

    expect post_landing(shore.ann, Haul { wet_kg: 900, another_load: true }).status() == 201
    expect post_landing(shore.ann, Haul { section_id: south }).status() == 201
    expect shore.used() == 0.58
    expect refusal_of(post_landing(shore.ann, Haul { wet_kg: 5000, another_load: true }))
      == "409 over_quota"

    expect post_correction(ivo, 1, `"wet_kg":0`).status() == 201
    expect post_landing(shore.ann).status() == 201
    expect refusal_of(post_found_load(shore.ida)) == "409 already_recorded"
    expect post_found_load(shore.ida, Haul { another_load: true }).status() == 201
    expect shore.used() == 0.78
  })
}

test "a found load matches by its corrected figures, and no correction is refused for a match" {
  with_shore(shore => {
    _ = post_found_load(shore.ida)
    _ = post_correction(shore.ida, 1, `"section_id":2,"landed_on":"2027-02-27"`)
    expect post_landing(shore.ann).status() == 201
    expect refusal_of(post_landing(shore.ann, Haul { section_id: south, on: "2027-02-27" }))
      == "409 already_recorded"

    moved_back = post_correction(shore.ida, 1, `"section_id":1,"landed_on":"2027-01-05"`)
    expect moved_back.status() == 201 and shore.used() == 0.4
  })
}

test "a found load and a match for it that arrive together are counted once" {
  set_time_limit(5m)
  rival = each(rules.Source.all)
  with_shore(shore => {
    replies = simulate(only: [], () => {
      tasks.map_index(2, i => if i == 0 and rival == :declared {
        post_landing(shore.ann)
      } else {
        post_found_load(shore.ida)
      })
    })

    refused = replies.filter(reply => reply.status() != 201)
    expect refused.map(reply => refusal_of(reply)) == ["409 already_recorded"]
    expect shore.used() == 0.2

    // One that has no harvester matches nothing.
    for _ in 0..2 {
      expect post_found_load(shore.ida, Haul { harvester_id: none }).status() == 201
    }

    expect shore.used() == 0.6
  })
}

test "a declaration can't pass itself off as a found load" {
  with_shore(shore => {
    for member in [`"source":"found"`, `"harvester_id":3`, `"reason":"Mine"`, `"another_load":1`] {
      body = Haul {}.body(:declared).replace("}", ",{member}}")
      expect shore.ann.post("/landings", body).status() == 400
    }
  })
}
