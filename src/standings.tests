import keys
import server/scenarios
import ./scene { add_person, new_section, post_license, post_quota, post_season, with_server }

with scenarios
with keys.Keys, KeyChecks = scene.server_keys()

test "a harvester sees each licensed section once, with why it's closed and what remains" {
  with_server(() => {
    max = add_person("max", :manager).client
    (ann, bo) = (add_person("ann", :harvester), add_person("bo", :harvester))
    season = post_season(max, "2027-01-01", "2027-06-30").int_at("id")
    ids = ["Open", "Spent", "Unset", "Bo's"].map(name => new_section(max, name))
    _ = post_quota(max, season, [ids[0], ids[3]], 7.5)
    _ = post_quota(max, season, [ids[1]], 0)
    for id in [ids[0], ids[0], ids[1], ids[2]] { _ = post_license(max, ann.id, id) }
    _ = post_license(max, bo.id, ids[3])

    shown = ann.client.get("/me/sections")
    expect shown.int_at("items.size") == 3
    expect shown.json_at("items.0.is_open") == "true"
    expect shown.json_at("items.0.remaining_tonnes") == "7.500000"
    expect shown.text_at("items.1.closed_because") == "quota_spent"
    expect shown.text_at("items.2.closed_because") == "no_quota"
    expect shown.json_at("items.2.remaining_tonnes") == "null"

    expect ann.client.get("/me/sections?on=2027-06-30").json_at("items.0.is_open") == "true"
    in_july = ann.client.get("/me/sections?on=2027-07-01")
    expect in_july.text_at("items.0.closed_because") == "out_of_season"

    next = ann.client.get("/me/sections?limit=2").text_at("next")
    expect ann.client.get("/me/sections?after={next}").text_at("items.0.name") == "Unset"
  })
}

test "a license counts on both of its dates, and on none once it's revoked" {
  with_server(() => {
    (max, ann) = (add_person("max", :manager).client, add_person("ann", :harvester))
    license = post_license(max, ann.id, new_section(max, "Skerry"), "2027-03-01", "2027-03-05")
    days = ["2027-02-28", "2027-03-01", "2027-03-05", "2027-03-06"]
    expect days.map(day => ann.client.get("/me/sections?on={day}").int_at("items.size"))
      == [0, 1, 1, 0]

    _ = max.post("/licenses/{license.int_at("id")}/revoke", "")
    expect days.all(day => ann.client.get("/me/sections?on={day}").int_at("items.size") == 0)
  })
}

// The clock says 09:00 UTC on 1 March, which is still February in Hawaii.
test "today is the date on the shore" {
  scene.with_settings(["TIME_ZONE=Pacific/Honolulu"], () => {
    (max, ann) = (add_person("max", :manager).client, add_person("ann", :harvester))
    _ = post_license(max, ann.id, new_section(max, "Reef"), "2027-02-28", "2027-02-28")
    expect ann.client.get("/me/sections").int_at("items.size") == 1
  })
}
