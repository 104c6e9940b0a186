import keys
import server/scenarios
import ./scene { add_person, with_server }

with scenarios
with keys.Keys, KeyChecks = scene.server_keys()

test "only a manager adds a section or sets its fallow period" {
  with_server(() => {
    (max, ida) = (add_person("max", :manager).client, add_person("ida", :inspector).client)
    skerry = `{"name":"Skerry","fallow_seasons":2}`
    expect ida.post("/sections", skerry).status() == 403
    id = max.post("/sections", skerry).int_at("id")

    expect ida.patch("/sections/{id}", `{"fallow_seasons":0}`).status() == 403
    expect max.patch("/sections/{id}", `{"fallow_seasons":-1}`).status() == 400
    expect max.patch("/sections/{id}", `{"fallow_seasons":3}`).text_at("name") == "Skerry"
    expect ida.get("/sections").int_at("items.0.fallow_seasons") == 3
  })
}

test "two sections can't have one name" {
  with_server(() => {
    max = add_person("max", :manager).client
    skerry = `{"name":"Skerry","fallow_seasons":2}`
    expect max.post("/sections", skerry).status() == 201
    expect max.post("/sections", skerry).text_at("code") == "name_taken"

    id = max.post("/sections", `{"name":"Voe","fallow_seasons":2}`).int_at("id")
    expect max.patch("/sections/{id}", skerry).status() == 409
  })
}

test "a section can't be renamed to a name that's taken, but may keep its own" {
  with_server(() => {
    max = add_person("max", :manager).client
    (north, south) = (scene.new_section(max, "North"), scene.new_section(max, "South"))
    refused = max.patch("/sections/{south}", `{"name":"North"}`)
    expect refused.status() == 409 and refused.text_at("code") == "name_taken"
    expect max.get("/sections").text_at("items.1.name") == "South"
    expect max.patch("/sections/{north}", `{"name":"North"}`).status() == 200
  })
}
