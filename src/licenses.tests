import keys
import server/scenarios
import ./scene { add_person, new_section, post_license, refusal_of, with_server }
import ./test_shore { Haul, ann_id, north, post_landing, south, with_shore }

with scenarios
with keys.Keys, KeyChecks = scene.server_keys()

test "a manager licenses a harvester for a section that exists" {
  with_server(() => {
    (max, ann) = (add_person("max", :manager), add_person("ann", :harvester))
    skerry = new_section(max.client, "Skerry")

    expect refusal_of(post_license(ann.client, ann.id, skerry)) == "403 wrong_role"
    expect refusal_of(post_license(max.client, max.id, skerry)) == "400 harvester_id"
    expect refusal_of(post_license(max.client, ann.id, skerry + 1)) == "400 section_id"
    expect refusal_of(post_license(max.client, ann.id, skerry, "2027-02-01", "2027-01-31"))
      == "400 dates_reversed"
    expect post_license(max.client, ann.id, skerry).int_at("issued_by") == max.id
  })
}

test "a harvester sees only their own licenses" {
  with_server(() => {
    max = add_person("max", :manager).client
    (ann, bo) = (add_person("ann", :harvester), add_person("bo", :harvester))
    expect post_license(max, ann.id, new_section(max, "Skerry")).status() == 201

    expect ann.client.get("/licenses").int_at("items.size") == 1
    expect bo.client.get("/licenses?harvester_id={ann.id}").int_at("items.size") == 0
    expect max.get("/licenses?harvester_id={ann.id}").int_at("items.size") == 1
    expect max.get("/licenses?harvester_id={bo.id}").int_at("items.size") == 0
  })
}

test "a revoked license stays on record, with when it was revoked" {
  with_server(() => {
    (max, ann) = (add_person("max", :manager).client, add_person("ann", :harvester))
    id = post_license(max, ann.id, new_section(max, "Skerry")).int_at("id")
    expect refusal_of(ann.client.post("/licenses/{id}/revoke", "")) == "403 wrong_role"
    expect max.post("/licenses/{id + 1}/revoke", "").status() == 404

    revoked_at = max.post("/licenses/{id}/revoke", "").text_at("revoked_at")
    scenarios.wait(1m)
    expect max.post("/licenses/{id}/revoke", "").status() == 200
    expect ann.client.get("/licenses").text_at("items.0.revoked_at") == revoked_at
  })
}

test "a harvester may cut a section until the last of their licenses for it is revoked" {
  with_shore(shore => {
    (first, second) = (1, post_license(shore.max, ann_id, north).int_at("id"))
    expect shore.max.post("/licenses/{first}/revoke", "").status() == 200
    expect post_landing(shore.ann).status() == 201

    listed = shore.max.get("/licenses?section_id={north}")
    expect listed.int_at("items.size") == 2
    expect listed.int_at("items.0.id") == first and listed.json_at("items.0.revoked_at") != "null"
    expect listed.int_at("items.1.id") == second and listed.json_at("items.1.revoked_at") == "null"

    expect shore.max.post("/licenses/{second}/revoke", "").status() == 200
    expect refusal_of(post_landing(shore.ann)) == "403 not_licensed"
    expect post_landing(shore.ann, Haul { section_id: south }).status() == 201
  })
}
