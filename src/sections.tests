import json { Json }
import keys
import tasks
import server/scenarios
import ./scene { add_person, refusal_of, with_server }

with scenarios
with keys.Keys, KeyChecks = scene.server_keys()

test "only a manager adds a section or sets its fallow period" {
  with_server(() => {
    (max, ida) = (add_person("max", :manager).client, add_person("ida", :inspector).client)
    skerry = `{"name":"Skerry","fallow_seasons":2}`
    expect refusal_of(ida.post("/sections", skerry)) == "403 wrong_role"
    added = max.post("/sections", skerry)
    expect added.status() == 201
    id = added.int_at("id")

    expect refusal_of(ida.patch("/sections/{id}", `{"fallow_seasons":0}`)) == "403 wrong_role"
    expect max.patch("/sections/{id}", `{"fallow_seasons":-1}`).status() == 400
    expect max.patch("/sections/{id}", `{"fallow_seasons":3}`).text_at("name") == "Skerry"
    expect ida.get("/sections").int_at("items.0.fallow_seasons") == 3
  })
}

test "a name may have 200 characters, and a fallow period 1,000 seasons" {
  with_server(() => {
    max = add_person("max", :manager).client
    expect max.post("/sections", terms("x".repeat(200), 1000)).status() == 201
    expect refusal_of(max.post("/sections", terms("x".repeat(201), 1000))) == "400 name"
    expect refusal_of(max.post("/sections", terms("Reef", 1001))) == "400 fallow_seasons"
  })
}

test "a section can't be renamed to a name that's taken, but may keep its own" {
  with_server(() => {
    max = add_person("max", :manager).client
    (north, south) = (scene.new_section(max, "North"), scene.new_section(max, "South"))
    refused = max.patch("/sections/{south}", `{"name":"North"}`)
    expect refusal_of(refused) == "409 name_taken"
    expect max.get("/sections").text_at("items.1.name") == "South"
    expect max.patch("/sections/{north}", `{"name":"North"}`).status() == 200
  })
}

// Names that differ only in case or in a space are different names.
const names: List<Text> = ["North", "South", "north", "North "]

type Pick = Int where 0 <= it <= 3

// A `u8` picks a section, counting round those that there are.
type Naming = add(name: Pick) | rename(section: u8, name: Pick)
type Namings = List<Naming> where it.size <= 12

fn terms(name: Str, fallow_seasons: Int) -> Text {
  json.object().put("name", name).put("fallow_seasons", fallow_seasons).finish()
}

data Kept is Json { id: Int, name: Text, fallow_seasons: Int = 0 }

test "however a name is given, it's name_taken just if another section has it" (steps: Namings) {
  set_time_limit(5m)
  with_server(() => {
    max = add_person("max", :manager).client
    var kept = names[..2].map(name => Kept { id: scene.new_section(max, name), name })
    taken = max.post("/sections", terms(names[0], 0))
    expect refusal_of(taken) == "409 name_taken"

    // Each step sets a fallow period too, which mustn't be saved if its name is refused.
    for fallow_seasons, step in steps {
      (at, name) = match step {
        :add(pick) => (kept.size, names[pick])
        :rename(section, pick) => (Int(section) % kept.size, names[pick])
      }

      reply = if kept.get(at) is some(section) {
        max.patch("/sections/{section.id}", terms(name, fallow_seasons))
      } else {
        max.post("/sections", terms(name, fallow_seasons))
      }

      if kept.find_where(section => section.name == name) is some(holder) and holder != at {
        expect reply.status() == 409 and reply.body == taken.body
        continue
      }

      saved = Kept { id: reply.int_at("id"), name, fallow_seasons }
      if at < kept.size { kept[at] = saved } else { kept.push(saved) }
    }

    expect max.get("/sections").json_at("items") == json.encode(kept)
  })
}

test "of two sections that are given one name at once, one gets name_taken" {
  with_server(() => {
    max = add_person("max", :manager).client
    ids = names[..2].map(name => scene.new_section(max, name))
    replies = tasks.map_index(2, i => max.patch("/sections/{ids[i]}", `{"name":"East"}`))
    refused = replies.filter(reply => reply.status() != 200)
    expect refused.map(reply => refusal_of(reply)) == ["409 name_taken"]
  })
}
