// A section rests for its fallow period after each season in which it's cut.
import keys
import tasks
import server/scenarios
import ./scene { refusal_of }
import ./test_shore { Haul, bo_id, north, post_landing, south, with_shore }

with scenarios
with keys.Keys, KeyChecks = scene.server_keys()

test "a cut rests its section for everyone, from the next season until the fallow period is over" {
  with_shore(shore => {
    shore.license(bo_id)
    shore.add_season(2028)
    (ann, bo) = (shore.ann, shore.bo)
    shore.set_fallow(north, 2)
    expect post_landing(ann, Haul { on: "2025-01-01" }).status() == 201
    expect post_landing(bo, Haul { on: "2025-10-31" }).status() == 201

    expect refusal_of(post_landing(bo, Haul { on: "2026-01-01" })) == "409 resting"
    expect refusal_of(post_landing(bo)) == "409 resting"
    expect post_landing(bo, Haul { section_id: south }).status() == 201

    shown = bo.get("/me/sections")
    expect shown.text_at("items.0.closed_because") == "resting"
    expect shown.int_at("items.0.rests_through_season_id") == 3
    expect bo.get("/me/sections?on=2028-01-01").json_at("items.0.is_open") == "true"

    shore.set_fallow(north, 1)
    expect post_landing(bo).status() == 201
  })
}

test "a rest can't be dodged by declaring the later season first" {
  with_shore(shore => {
    ann = shore.ann
    expect post_landing(ann).status() == 201
    expect refusal_of(post_landing(ann, Haul { on: "2026-10-31" })) == "409 cut_since"
    expect post_landing(ann, Haul { on: "2025-10-31" }).status() == 201
  })
}

// These are charged to different quotas, so only the rest stands between them.
test "of two cuts in neighboring seasons that are declared together, one is refused" {
  with_shore(shore => {
    shore.license(bo_id)
    (clients, days) = ([shore.ann, shore.bo], ["2026-10-31", "2027-01-01"])
    statuses = tasks.map_index(2, i => post_landing(clients[i], Haul { on: days[i] }).status())
    expect statuses.sorted() == [201, 409]
  })
}

test "a rest is counted from the nearest cut, of several" {
  with_shore(shore => {
    shore.add_season(2028)
    shore.set_fallow(north, 0)
    ann = shore.ann
    for day in ["2027-01-01", "2025-01-01", "2026-01-01"] {
      expect post_landing(ann, Haul { on: day }).status() == 201
    }

    shore.set_fallow(north, 1)
    expect ann.get("/me/sections?on=2028-01-01").int_at("items.0.rests_through_season_id") == 4
    expect ann.get("/me/sections?on=2025-01-01").text_at("items.0.closed_because") == "cut_since"
  })
}

test "a section that's resting, and was cut this season too, rests on from that cut" {
  with_shore(shore => {
    shore.add_season(2028)
    shore.set_fallow(north, 0)
    ann = shore.ann
    for day in ["2026-01-01", "2027-01-01"] {
      expect post_landing(ann, Haul { on: day }).status() == 201
    }

    shore.set_fallow(north, 1)
    expect ann.get("/me/sections?on=2028-01-01").text_at("items.0.closed_because") == "resting"
    expect ann.get("/me/sections").int_at("items.0.rests_through_season_id") == 4
  })
}
