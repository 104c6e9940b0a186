// A load has to be declared within its season's `declare_within_days`. Today is 2027-03-01.
import keys
import tasks
import server/scenarios
import ./scene { post_correction, refusal_of, set_deadline }
import ./test_shore { Haul, post_landing, with_shore }

with scenarios
with keys.Keys, KeyChecks = scene.server_keys()

test "a gram that's dated last season is too late, and starts no rest" {
  with_shore(shore => {
    set_deadline(shore.max, 2, within_days: 7)
    expect refusal_of(post_landing(shore.ann, Haul { on: "2026-10-31", wet_kg: 0.001 }))
      == "409 too_late"
    expect shore.ann.get("/me/sections").json_at("items.0.is_open") == "true"
    expect shore.used(quota: 2) == 0
  })
}

test "a load may be declared for 7 days, and corrected to any date" {
  with_shore(shore => {
    set_deadline(shore.max, 3, within_days: 7)
    expect post_landing(shore.ann, Haul { on: "2027-02-22" }).status() == 201
    expect refusal_of(post_landing(shore.ann, Haul { on: "2027-02-21" })) == "409 too_late"
    expect shore.used() == 0.2
    expect post_correction(shore.ida, 1, `"landed_on":"2027-01-01"`).status() == 201
    expect post_correction(shore.ida, 1, `"wet_kg":900`).status() == 201
  })
}

test "having no license, or no season, comes before being late" {
  with_shore(shore => {
    for season_id in 1..=3 { set_deadline(shore.max, season_id, within_days: 7) }
    expect refusal_of(post_landing(shore.bo, Haul { on: "2026-10-31" })) == "403 not_licensed"
    expect refusal_of(post_landing(shore.ann, Haul { on: "2024-06-01" })) == "409 out_of_season"
  })
}

test "a manager can let in a late load, which stands when the number is set back" {
  with_shore(shore => {
    set_deadline(shore.max, 3, within_days: 7)
    set_deadline(shore.max, 2, within_days: 121)
    expect refusal_of(post_landing(shore.ann, Haul { on: "2026-10-30" })) == "409 too_late"
    landed = post_landing(shore.ann, Haul { on: "2026-10-31" })
    expect landed.status() == 201

    set_deadline(shore.max, 2, within_days: 7)
    expect shore.ann.get("/landings/1").body == landed.body
    expect refusal_of(post_landing(shore.ann, Haul { on: "2027-03-01" })) == "409 resting"
    expect refusal_of(post_landing(shore.ann, Haul { on: "2027-02-21" })) == "409 too_late"
  })
}

test "with 0 days, only today's loads are in time, but past days are still listed as open" {
  with_shore(shore => {
    set_deadline(shore.max, 3, within_days: 0)
    expect shore.max.patch("/seasons/3", `{"name":"Renamed"}`).status() == 200
    expect post_landing(shore.ann, Haul { on: "2027-03-01" }).status() == 201
    expect refusal_of(post_landing(shore.ann, Haul { on: "2027-02-28" })) == "409 too_late"
    expect shore.ann.get("/me/sections?on=2027-02-28").json_at("items.0.is_open") == "true"
  })
}

// The clock says 09:00 UTC on 1 March, so in Hawaii February has an hour to go.
test "a deadline passes at midnight on the shore, but a retry still gets its first answer" {
  scene.with_settings(["TIME_ZONE=Pacific/Honolulu"], () => {
    shore = test_shore.set_up_shore()
    set_deadline(shore.max, 3, within_days: 7)
    retrying = shore.ann.with_header("idempotency-key", "load 1")
    scenarios.move_clock(59m)
    first = post_landing(retrying, Haul { on: "2027-02-21" })
    expect first.status() == 201

    scenarios.move_clock(1m)
    expect refusal_of(post_landing(shore.ann, Haul { on: "2027-02-21" })) == "409 too_late"
    again = post_landing(retrying, Haul { on: "2027-02-21" })
    expect again.status() == 201 and again.body == first.body
    expect shore.used() == 0.2
  })
}

test "a refusal isn't remembered, so a retry gets in once a manager allows it" {
  with_shore(shore => {
    set_deadline(shore.max, 3, within_days: 7)
    retrying = shore.ann.with_header("idempotency-key", "load 1")
    expect refusal_of(post_landing(retrying, Haul { on: "2027-02-21" })) == "409 too_late"
    set_deadline(shore.max, 3, within_days: 8)
    expect post_landing(retrying, Haul { on: "2027-02-21" }).status() == 201
  })
}

test "a declaration that's still arriving when its deadline is shortened goes by the new one" {
  with_shore(shore => {
    (reply, _) = tasks.all(
      () => post_landing(shore.ann.with_slow_body(1s), Haul { on: "2027-02-28" }),
      () => {
        scenarios.wait(500ms)
        set_deadline(shore.max, 3, within_days: 0)
      },
    )

    expect refusal_of(reply) == "409 too_late"
  })
}
