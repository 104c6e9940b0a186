// Today is 2027-03-01.
import keys
import tasks
import server/scenarios { Reply, TestClient }
import ./scene { Person, Shore, add_person, post_correction, post_landing, refusal_of }
import ./weights { Kilograms, Tonnes }

with scenarios
with keys.Keys, KeyChecks = scene.server_keys()

const north = 1
const south = 2
const ann_id = 2

// Season 1 ended on 2026-08-31, and season 2 holds today. Both have 7 days to declare, and a quota
// of 1 tonne for North and South, which each rest for a season. Ann is licensed for both, and Bo
// for neither.
data Bay { ann: TestClient, bo: Person, max: Person, ida: Person }

fn with_bay(then: fn(Bay)) {
  scene.with_server(() => {
    (ann, bo) = (add_person("ann", :harvester), add_person("bo", :harvester))
    (max, ida) = (add_person("max", :manager), add_person("ida", :inspector))
    for name in ["North", "South"] {
      section_id = scene.new_section(max.client, name, fallow_seasons: 1)
      expect scene.post_license(max.client, ann.id, section_id).int_at("harvester_id") == ann_id
    }

    for (starts_on, ends_on) in [("2026-01-01", "2026-08-31"), ("2026-09-01", "2027-08-31")] {
      season_id = scene.post_season(max.client, starts_on, ends_on).int_at("id")
      _ = scene.post_quota(max.client, season_id, [north, south], 1)
    }

    then(Bay { ann: ann.client, bo, max, ida })
  })
}

// The usual load is 0.2 tonnes dry.
data Haul {
  harvester_id: Int? = ann_id,
  section_id: Int = north,
  on: Text = "2027-03-01",
  wet_kg: Kilograms = 1000,
  reason: Text = "On the pier",
  another_load: Bool = false,
}

fn Haul.body(self, source: rules.Source) -> Text {
  var body = json.object().put("section_id", @section_id).put("landed_on", @on)
  if @another_load { body = body.put("another_load", true) }
  if source == :found {
    body = body.put("reason", @reason)
    if @harvester_id is some(id) { body = body.put("harvester_id", id) }
  }

  body.put("wet_kg", @wet_kg).put("water_fraction", 0.8).finish()
}

fn Bay.declare(self, haul: Haul = Haul {}) -> Reply { @ann.post("/landings", haul.body(:declared)) }

fn Bay.record(self, haul: Haul = Haul {}) -> Reply { record_as(@ida.client, haul) }

fn record_as(client: TestClient, haul: Haul = Haul {}) -> Reply {
  client.post("/found-loads", haul.body(:found))
}

fn Bay.used(self, quota_id: Int = 2) -> Tonnes {
  json.decode<Tonnes>(@ann.get("/quotas/{quota_id}").json_at("used_tonnes"))
}

fn breaches_of(recorded: Reply) -> Text {
  expect recorded.status() == 201 and recorded.text_at("source") == "found"
  recorded.json_at("finding.breaches")
}

// Returns the breaches that a harvester is shown. Their list has to show the same as the landing's
// own reply, with a null inspector and reason.
fn breaches_told(harvester: TestClient, landing_id: Int) -> Text {
  shown = harvester.get("/landings/{landing_id}")
  expect shown.json_at("finding.inspector_id") == "null"
  expect shown.json_at("finding.reason") == "null"
  expect harvester.get("/landings").body.contains(shown.body)
  shown.json_at("finding.breaches")
}

test "a refused load that's found is charged past the cap, and keeps its finding when corrected" {
  with_bay(bay => {
    max = bay.max.client
    declared = bay.declare(Haul { wet_kg: 4000 })
    expect declared.text_at("source") == "declared" and declared.json_at("finding") == "null"
    expect max.get("/landings/1").body == declared.body

    haul = Haul { section_id: south, wet_kg: 2000 }
    expect refusal_of(bay.declare(haul)) == "409 over_quota"
    found = bay.record(haul)
    expect breaches_of(found) == `["over_quota"]`
    expect found.int_at("finding.inspector_id") == bay.ida.id
    expect found.text_at("finding.reason") == "On the pier"
    expect bay.used() == 1.2 and max.get("/quotas/2").json_at("is_overdrawn") == "true"
    for at in 0..2 {
      expect bay.ann.get("/me/sections").text_at("items.{at}.closed_because") == "quota_spent"
    }

    expect max.get("/landings/2").body == found.body
    told = `{"inspector_id":null,"reason":null,"breaches":["over_quota"]}`
    for_ann = found.body.replace(found.json_at("finding"), told)
    expect bay.ann.get("/landings/2").body == for_ann
    expect bay.ann.get("/landings").json_at("items") == "[{declared.body},{for_ann}]"
    expect bay.bo.client.get("/landings/2").status() == 404

    expect post_correction(bay.ida.client, 2, `"wet_kg":1000`).json_at("overdraws") == "false"
    expect bay.used() == 1 and max.get("/quotas/2").json_at("is_overdrawn") == "false"
    expect max.get("/landings/2").json_at("original.wet_kg") == "2000.000"
    expect max.get("/landings/2").json_at("finding") == found.json_at("finding")
  })
}

test "a found load starts a rest until it's voided, and keeps its season" {
  with_bay(bay => {
    expect breaches_of(bay.record(Haul { on: "2026-08-31" })) == `["too_late"]`
    shown = bay.ann.get("/me/sections")
    expect shown.int_at("items.0.rests_through_season_id") == 2
    expect shown.json_at("items.1.is_open") == "true"
    expect refusal_of(bay.declare()) == "409 resting"
    expect bay.max.client.patch("/seasons/1", `{"ends_on":"2026-08-30"}`).status() == 409

    expect post_correction(bay.ida.client, 1, `"wet_kg":0`).status() == 201
    expect bay.ann.get("/me/sections").json_at("items.0.is_open") == "true"
  })
}

test "a found load lists every breach, and only the harvester that it names sees it" {
  with_bay(bay => {
    declared = bay.declare()
    expect breaches_of(bay.record(Haul { harvester_id: bay.bo.id, on: "2026-08-31", wet_kg: 6000 }))
      == `["not_licensed","too_late","cut_since","over_quota"]`
    expect bay.ann.get("/landings/1").body == declared.body

    unclaimed = bay.record(Haul { harvester_id: none, wet_kg: 4000 })
    expect breaches_of(unclaimed) == `["resting"]` and unclaimed.json_at("harvester_id") == "null"
    expect bay.used(quota_id: 1) == 1.2 and bay.used(quota_id: 2) == 1

    readers = [bay.ann, bay.bo.client, bay.max.client, scene.admin()]
    expect readers.map(reader => reader.get("/landings").int_at("items.size")) == [1, 1, 3, 0]
  })
}

test "a harvester is told that nothing was wrong with a load" {
  with_bay(bay => {
    _ = bay.record()
    expect breaches_told(bay.ann, 1) == "[]"
  })
}

test "a harvester is told each load's own breaches, in order" {
  with_bay(bay => {
    _ = bay.record(Haul { on: "2026-08-31", wet_kg: 6000 })
    _ = bay.record()
    expect breaches_told(bay.ann, 1) == `["too_late","over_quota"]`
    expect breaches_told(bay.ann, 2) == `["resting"]`
  })
}

test "a harvester is told that they had no license" {
  with_bay(bay => {
    _ = bay.record(Haul { harvester_id: bay.bo.id, on: "2027-02-01" })
    expect breaches_told(bay.bo.client, 1) == `["not_licensed","too_late"]`
    expect bay.ann.get("/landings/1").status() == 404
  })
}

test "a harvester is told the same once a load is corrected or voided" {
  with_bay(bay => {
    _ = bay.record(Haul { wet_kg: 6000 })
    expect breaches_told(bay.ann, 1) == `["over_quota"]` and bay.used() == 1.2
    _ = post_correction(bay.ida.client, 1, `"wet_kg":1000`)
    expect breaches_told(bay.ann, 1) == `["over_quota"]` and bay.used() == 0.2
    _ = post_correction(bay.ida.client, 1, `"wet_kg":0`)
    expect breaches_told(bay.ann, 1) == `["over_quota"]` and bay.used() == 0
  })
}

test "no harvester is told of a load that names nobody" {
  with_bay(bay => {
    _ = bay.record(Haul { harvester_id: none, wet_kg: 6000 })
    expect bay.max.client.get("/landings/1").json_at("finding.breaches") == `["over_quota"]`
    for harvester in [bay.ann, bay.bo.client] {
      expect harvester.get("/landings/1").status() == 404
      expect harvester.get("/landings").body == `{"items":[]}`
    }
  })
}

test "a harvester is told of a rest only if they were licensed when the load was recorded" {
  (cut_on, found_on, breach, told_to_bo) = each(
    ("2026-08-31", "2027-03-01", "resting", `["not_licensed"]`),
    ("2027-03-01", "2026-08-31", "cut_since", `["not_licensed","too_late"]`),
  )
  with_bay(bay => {
    (bo, max) = (bay.bo.client, bay.max.client)
    _ = bay.record(Haul { harvester_id: none, on: cut_on })
    anns = breaches_of(bay.record(Haul { on: found_on }))
    bos = breaches_of(bay.record(Haul { harvester_id: bay.bo.id, on: found_on }))
    expect anns.contains(breach) and breaches_told(bay.ann, 2) == anns
    expect bos.contains(breach) and breaches_told(bo, 3) == told_to_bo

    expect max.post("/licenses/1/revoke", "").status() == 200
    for section_id in [north, south] {
      expect scene.post_license(max, bay.bo.id, section_id).status() == 201
    }

    expect post_correction(bay.ida.client, 3, `"section_id":2`).status() == 201
    expect breaches_told(bay.ann, 2) == anns and breaches_told(bo, 3) == told_to_bo
    expect max.get("/landings/3").json_at("finding.breaches") == bos
  })
}

// Records a load of Ann's, and returns the breaches that she sees and those that officials do.
fn both_views(shore: Shore, section_id: Int, dry: Tonnes, on: Str) -> (Text, Text) {
  found = scene.post_found_load(shore.ida, shore.ann.id, section_id, dry, on)
  id = found.int_at("id")
  expect shore.max.get("/landings/{id}").body == found.body
  (breaches_told(shore.ann.client, id), breaches_of(found))
}

test "a harvester who is told that a section was resting isn't told of a later cut too" {
  scene.with_small_shore(shore => {
    (skerry, voe) = (shore.skerry, shore.voe)
    for (section_id, on) in [(skerry, "2025-06-01"), (voe, "2025-06-01"), (skerry, "2027-01-05")] {
      expect post_landing(shore.bo.client, section_id, 0.2, on).status() == 201
    }

    expect both_views(shore, skerry, 0.2, "2026-12-31")
      == (`["resting"]`, `["resting","cut_since"]`)
    expect both_views(shore, voe, 0.2, "2026-12-31") == (`["resting"]`, `["resting"]`)
    expect both_views(shore, skerry, 1.2, "2026-12-30")
      == (`["resting","over_quota"]`, `["resting","cut_since","over_quota"]`)
  })
}

test "a harvester is told of a later cut alone, but with no license not even of their own cut" {
  scene.with_small_shore(shore => {
    expect post_landing(shore.bo.client, shore.skerry, 0.2, "2027-01-05").status() == 201
    expect both_views(shore, shore.skerry, 0.2, "2026-12-31") == (`["cut_since"]`, `["cut_since"]`)
    expect both_views(shore, shore.skerry, 0.2, "2027-01-06")
      == (`["not_licensed"]`, `["not_licensed","resting"]`)
  })
}

test "only an inspector's sound record is saved, and only once for each key" {
  with_bay(bay => {
    for other in [bay.ann, bay.max.client, scene.admin()] {
      expect refusal_of(record_as(other)) == "403 wrong_role"
    }

    expect bay.record(Haul { reason: " " }).status() == 400
    expect bay.record(Haul { reason: "x".repeat(2001) }).status() == 400
    expect bay.record(Haul { harvester_id: 999 }).status() == 400
    expect bay.record(Haul { harvester_id: bay.max.id }).status() == 400
    expect refusal_of(bay.record(Haul { wet_kg: 0 })) == "400 empty_load"
    expect refusal_of(bay.record(Haul { on: "2027-03-02" })) == "400 future_date"
    expect refusal_of(bay.record(Haul { on: "2025-06-01" })) == "409 no_quota"
    expect refusal_of(bay.record(Haul { section_id: 999 })) == "409 no_quota"

    retrying = bay.ida.client.with_header("idempotency-key", "load 1")
    (first, again) = (record_as(retrying), record_as(retrying))
    expect first.status() == 201 and again.status() == 201 and again.body == first.body
    expect bay.used() == 0.2
  })
}

test "a load isn't counted twice, unless it's said to be another" {
  with_bay(bay => {
    ivo = add_person("ivo", :inspector).client
    expect breaches_of(bay.record()) == "[]"
    expect refusal_of(bay.declare(Haul { wet_kg: 900 })) == "409 already_recorded"
    expect refusal_of(record_as(ivo, Haul { wet_kg: 1100 })) == "409 already_recorded"

    expect bay.declare(Haul { wet_kg: 900, another_load: true }).status() == 201
    expect bay.declare(Haul { section_id: south }).status() == 201
    expect bay.used() == 0.58
    expect refusal_of(bay.declare(Haul { wet_kg: 5000, another_load: true })) == "409 over_quota"

    expect post_correction(ivo, 1, `"wet_kg":0`).status() == 201
    expect bay.declare().status() == 201
    expect refusal_of(bay.record()) == "409 already_recorded"
    expect bay.record(Haul { another_load: true }).status() == 201
    expect bay.used() == 0.78
  })
}

test "a found load matches by its corrected figures, and no correction is refused for a match" {
  with_bay(bay => {
    _ = bay.record()
    _ = post_correction(bay.ida.client, 1, `"section_id":2,"landed_on":"2027-02-27"`)
    expect bay.declare().status() == 201
    expect refusal_of(bay.declare(Haul { section_id: south, on: "2027-02-27" }))
      == "409 already_recorded"

    moved_back = post_correction(bay.ida.client, 1, `"section_id":1,"landed_on":"2027-03-01"`)
    expect moved_back.status() == 201 and bay.used() == 0.4
  })
}

test "a found load and a match for it that arrive together are counted once" {
  set_time_limit(5m)
  rival = each(rules.Source.all)
  with_bay(bay => {
    replies = simulate(only: [], () => {
      tasks.map_index(2, i => if i == 0 and rival == :declared {
        bay.declare()
      } else {
        bay.record()
      })
    })

    refused = replies.filter(reply => reply.status() != 201)
    expect refused.map(reply => refusal_of(reply)) == ["409 already_recorded"]
    expect bay.used() == 0.2

    // One that has no harvester matches nothing.
    for _ in 0..2 {
      expect bay.record(Haul { harvester_id: none }).status() == 201
    }

    expect bay.used() == 0.6
  })
}

test "a declaration can't pass itself off as a found load" {
  with_bay(bay => {
    for member in [`"source":"found"`, `"harvester_id":3`, `"reason":"Mine"`, `"another_load":1`] {
      body = Haul {}.body(:declared).replace("}", ",{member}}")
      expect bay.ann.post("/landings", body).status() == 400
    }
  })
}

// Reads them a page each, so that the filters are tried with paging.
fn listed_ids(reader: TestClient, filters: Str) -> List<Int> {
  pages = scene.read_pages(reader, "/landings?{filters}&", limit: 1)
  pages.filter(page => page.int_at("items.size") > 0).map(page => page.int_at("items.0.id"))
}

test "landings are filtered by source, and by section and date as last corrected" {
  with_bay(bay => {
    ida = bay.ida.client
    _ = bay.declare(Haul { on: "2027-02-25" })
    _ = bay.record()
    _ = post_correction(ida, 2, `"section_id":2,"landed_on":"2027-02-27"`)

    both_days = "from=2027-02-25&to=2027-02-27"
    expect listed_ids(ida, "section_id={north}") == [1]
    expect listed_ids(ida, "source=declared") == [1] and listed_ids(ida, "source=found") == [2]
    expect listed_ids(ida, both_days) == [1, 2] and listed_ids(bay.bo.client, both_days) == []
    expect listed_ids(ida, "from=2027-02-28") == [] and listed_ids(ida, "to=2027-02-26") == [1]
    expect listed_ids(ida, "from=2027-02-27&to=2027-02-25") == []
    expect listed_ids(ida, "from=0001-01-01&to=9999-12-31") == [1, 2]
    expect listed_ids(ida, "source=found&section_id={north}") == []
    expect listed_ids(ida, "{both_days}&quota_id=1") == []

    // A voided landing is still listed.
    _ = post_correction(ida, 2, `"wet_kg":0`)
    every_filter = "{both_days}&source=found&section_id={south}&harvester_id={ann_id}&quota_id=2"
    expect listed_ids(bay.ann, every_filter) == [2]
  })
}

test "landings can't be filtered by a malformed value" {
  with_bay(bay => {
    for filter in [
      "source=lost", "section_id=north", "from=2027-02-30", "to=today", "to=0000-01-01",
    ] {
      expect (filter, bay.ann.get("/landings?{filter}").status()) == (filter, 400)
    }
  })
}
