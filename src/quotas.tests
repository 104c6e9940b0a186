import keys
import tasks
import server/scenarios
import ./scene { add_person, new_section, post_quota, post_season, refusal_of, with_server }
import ./test_shore { Haul, bo_id, post_found_load, post_landing, south, with_shore }

with scenarios
with keys.Keys, KeyChecks = scene.server_keys()

test "only a manager sets a quota, and everyone can read it" {
  with_server(() => {
    (max, ann) = (add_person("max", :manager).client, add_person("ann", :harvester).client)
    season = post_season(max, "2027-01-01", "2027-12-31").int_at("id")
    group = [new_section(max, "Skerry"), new_section(max, "Voe")]

    expect refusal_of(post_quota(ann, season, group, 10)) == "403 wrong_role"
    id = post_quota(max, season, group, 10).int_at("id")
    expect refusal_of(ann.patch("/quotas/{id}", `{"cap_tonnes":99}`)) == "403 wrong_role"
    expect refusal_of(ann.delete("/quotas/{id}")) == "403 wrong_role"
    expect max.patch("/quotas/{id}", `{"used_tonnes":1}`).status() == 400
    expect max.patch("/quotas/{id}", `{"cap_tonnes":12.5}`).status() == 200

    shown = ann.get("/quotas?season_id={season}")
    expect shown.json_at("items.0.remaining_tonnes") == "12.500000"
    expect shown.json_at("items.0.section_ids") == json.encode(group)
    expect ann.get("/quotas?season_id={season + 1}").int_at("items.size") == 0
  })
}

test "a quota needs a real season, real sections and a cap that isn't negative" {
  with_server(() => {
    max = add_person("max", :manager).client
    season = post_season(max, "2027-01-01", "2027-12-31").int_at("id")
    skerry = new_section(max, "Skerry")

    expect refusal_of(post_quota(max, season + 1, [skerry], 1)) == "400 season_id"
    expect refusal_of(post_quota(max, season, [], 1)) == "400 section_ids"
    expect refusal_of(post_quota(max, season, [skerry, skerry], 1)) == "400 section_ids"
    expect refusal_of(post_quota(max, season, [skerry, skerry + 1], 1)) == "400 section_ids"
    expect refusal_of(post_quota(max, season, [skerry], -1)) == "400 cap_tonnes"
  })
}

test "a section is under one quota in a season, until that's deleted" {
  with_server(() => {
    max = add_person("max", :manager).client
    season = post_season(max, "2027-01-01", "2027-12-31").int_at("id")
    (skerry, voe) = (new_section(max, "Skerry"), new_section(max, "Voe"))

    statuses = tasks.map_index(2, _ => post_quota(max, season, [skerry], 1).status())
    expect statuses.sorted() == [201, 409]
    expect refusal_of(post_quota(max, season, [voe, skerry], 1)) == "409 section_has_quota"
    expect max.get("/quotas").int_at("items.size") == 1

    expect max.delete("/quotas/{max.get("/quotas").int_at("items.0.id")}").status() == 204
    expect post_quota(max, season, [voe, skerry], 1).status() == 201
  })
}

test "a quota that was ever charged can't be deleted, even once its landing has moved" {
  with_shore(shore => {
    max = shore.max
    id = post_landing(shore.ann).int_at("id")
    expect refusal_of(max.delete("/quotas/3")) == "409 quota_in_use"

    expect scene.post_correction(shore.ida, id, `"landed_on":"2026-06-01"`).status() == 201
    for quota in [2, 3] {
      expect refusal_of(max.delete("/quotas/{quota}")) == "409 quota_in_use"
      expect max.get("/quotas/{quota}").json_at("section_ids") == "[1,2]"
    }

    expect max.delete("/quotas/1").status() == 204
    expect max.delete("/quotas/1").status() == 404
  })
}

test "a cap that's cut to below what's been used closes its sections" {
  with_shore(shore => {
    shore.license(bo_id)
    _ = post_landing(shore.ann)
    cut = shore.max.patch("/quotas/3", `{"cap_tonnes":0.1}`)
    expect cut.json_at("is_overdrawn") == "true" and cut.json_at("remaining_tonnes") == "-0.100000"
    expect refusal_of(post_landing(shore.bo, Haul { section_id: south, wet_kg: 0.005 }))
      == "409 quota_spent"
  })
}

test "an overdraft stays in its own season, and a rest counts a season that has no quota" {
  with_shore(shore => {
    expect shore.max.delete("/quotas/2").status() == 204
    found = post_found_load(shore.ida, Haul { on: "2025-06-01", wet_kg: 6000 })
    expect found.json_at("finding.breaches") == `["over_quota"]`

    in_2026 = shore.ann.get("/me/sections?on=2026-06-01")
    expect in_2026.text_at("items.0.closed_because") == "resting"
    expect in_2026.int_at("items.0.rests_through_season_id") == 2
    expect in_2026.text_at("items.1.closed_because") == "no_quota"
    for at in 0..2 {
      expect in_2026.json_at("items.{at}.remaining_tonnes") == "null"
    }

    in_2027 = shore.ann.get("/me/sections?on=2027-01-05")
    expect in_2027.json_at("items.0.is_open") == "true"
    expect in_2027.json_at("items.0.remaining_tonnes") == "1.000000"

    for (is_overdrawn, id) in [(true, 1), (false, 3)] {
      listed = shore.max.get("/quotas?is_overdrawn={is_overdrawn}")
      expect listed.int_at("items.size") == 1 and listed.int_at("items.0.id") == id
    }

    renamed = shore.max.patch("/quotas/1", `{"name":"Renamed"}`)
    expect renamed.text_at("name") == "Renamed" and renamed.json_at("cap_tonnes") == "1.000000"
    expect shore.used(quota: 1) == 1.2
  })
}
