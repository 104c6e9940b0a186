import keys
import tasks
import server/scenarios
import ./scene { add_person, new_section, post_quota, post_season, refusal_of, with_server }
import ./test_shore { Haul, bo_id, post_landing, south, with_shore }

with scenarios
with keys.Keys, KeyChecks = scene.server_keys()

test "only a manager sets a quota, and everyone can read it" {
  with_server(() => {
    (max, ann) = (add_person("max", :manager).client, add_person("ann", :harvester).client)
    season = post_season(max, "2027-01-01", "2027-12-31").int_at("id")
    group = [new_section(max, "Skerry"), new_section(max, "Voe")]

    expect refusal_of(post_quota(ann, season, group, 10)) == "403 wrong_role"
    id = post_quota(max, season, group, 10).int_at("id")
    expect refusal_of(ann.patch("/quotas/{id}", `{"cap_tonnes":99}`)) == "403 wrong_role"
    expect refusal_of(ann.delete("/quotas/{id}")) == "403 wrong_role"
    expect max.patch("/quotas/{id}", `{"used_tonnes":1}`).status() == 400
    expect max.patch("/quotas/{id}", `{"cap_tonnes":12.5}`).status() == 200

    shown = ann.get("/quotas?season_id={season}")
    expect shown.json_at("items.0.remaining_tonnes") == "12.500000"
    expect shown.json_at("items.0.section_ids") == json.encode(group)
    expect ann.get("/quotas?season_id={season + 1}").int_at("items.size") == 0
  })
}

test "a quota needs a real season, real sections and a cap that isn't negative" {
  with_server(() => {
    max = add_person("max", :manager).client
    season = post_season(max, "2027-01-01", "2027-12-31").int_at("id")
    skerry = new_section(max, "Skerry")

    expect refusal_of(post_quota(max, season + 1, [skerry], 1)) == "400 season_id"
    expect refusal_of(post_quota(max, season, [], 1)) == "400 section_ids"
    expect refusal_of(post_quota(max, season, [skerry, skerry], 1)) == "400 section_ids"
    expect refusal_of(post_quota(max, season, [skerry, skerry + 1], 1)) == "400 section_ids"
    expect refusal_of(post_quota(max, season, [skerry], -1)) == "400 cap_tonnes"
  })
}

test "a section is under one quota in a season, until that's deleted" {
  with_server(() => {
    max = add_person("max", :manager).client
    season = post_season(max, "2027-01-01", "2027-12-31").int_at("id")
    (skerry, voe) = (new_section(max, "Skerry"), new_section(max, "Voe"))

    statuses = tasks.map_index(2, _ => post_quota(max, season, [skerry], 1).status())
    expect statuses.sorted() == [201, 409]
    expect refusal_of(post_quota(max, season, [voe, skerry], 1)) == "409 section_has_quota"
    expect max.get("/quotas").int_at("items.size") == 1

    expect max.delete("/quotas/{max.get("/quotas").int_at("items.0.id")}").status() == 204
    expect post_quota(max, season, [voe, skerry], 1).status() == 201
  })
}

test "a quota that was ever charged can't be deleted, even once its landing has moved" {
  with_shore(shore => {
    max = shore.max
    id = post_landing(shore.ann).int_at("id")
    expect refusal_of(max.delete("/quotas/3")) == "409 quota_in_use"

    expect scene.post_correction(shore.ida, id, `"landed_on":"2026-06-01"`).status() == 201
    for quota in [2, 3] {
      expect refusal_of(max.delete("/quotas/{quota}")) == "409 quota_in_use"
      expect max.get("/quotas/{quota}").json_at("section_ids") == "[1,2]"
    }

    expect max.delete("/quotas/1").status() == 204
    expect max.delete("/quotas/1").status() == 404
  })
}

test "a cap that's cut to below what's been used closes its sections" {
  with_shore(shore => {
    shore.license(bo_id)
    _ = post_landing(shore.ann)
    cut = shore.max.patch("/quotas/3", `{"cap_tonnes":0.1}`)
    expect cut.json_at("is_overdrawn") == "true" and cut.json_at("remaining_tonnes") == "-0.100000"
    expect refusal_of(post_landing(shore.bo, Haul { section_id: south, wet_kg: 0.005 }))
      == "409 quota_spent"
  })
}
