// A load has to be declared within its season's `declare_within_days`. Today is 2027-03-01.
import json
import keys
import tasks
import server/scenarios { Reply, TestClient }
import ./scene { add_person, post_correction, set_deadline }
import ./weights { Kilograms }

with scenarios
with keys.Keys, KeyChecks = scene.server_keys()

// Season 1 ended on 2026-08-31, and season 2 holds today. Both have the usual 7 days, and a quota
// of 10 tonnes for the one section, North, which rests for a season. Ann is licensed there.
data North { max: TestClient, ida: TestClient, ann: TestClient }

fn set_up_north() -> North {
  (max, ida) = (add_person("max", :manager).client, add_person("ida", :inspector).client)
  (ann, north) = (add_person("ann", :harvester), scene.new_section(max, "North", fallow_seasons: 1))
  for (starts_on, ends_on) in [("2026-01-01", "2026-08-31"), ("2026-09-01", "2027-08-31")] {
    _ = scene.post_quota(max, scene.post_season(max, starts_on, ends_on).int_at("id"), [north], 10)
  }

  _ = scene.post_license(max, ann.id, north)
  North { max, ida, ann: ann.client }
}

fn with_north(then: fn(North)) { scene.with_server(() => then(set_up_north())) }

// The usual load is 0.2 tonnes dry.
fn declare(harvester: TestClient, landed_on: Str, wet_kg: Kilograms = 1000) -> Reply {
  body = json.object().put("section_id", 1).put("landed_on", landed_on).put("wet_kg", wet_kg)
  harvester.post("/landings", body.put("water_fraction", 0.8).finish())
}

fn is_too_late(reply: Reply) -> Bool {
  reply.status() == 409 and reply.text_at("code") == "too_late"
}

test "a gram that's dated last season is too late, and starts no rest" {
  with_north(north => {
    expect is_too_late(declare(north.ann, "2026-08-31", wet_kg: 0.001))
    expect north.ann.get("/me/sections").json_at("items.0.is_open") == "true"
    expect north.max.get("/quotas/1").json_at("used_tonnes") == "0.000000"
  })
}

test "a load may be declared for 7 days, and corrected to any date" {
  with_north(north => {
    expect declare(north.ann, "2027-02-22").status() == 201
    expect is_too_late(declare(north.ann, "2027-02-21"))
    expect north.max.get("/quotas/2").json_at("used_tonnes") == "0.200000"
    expect post_correction(north.ida, 1, `"landed_on":"2026-10-01"`).status() == 201
    expect post_correction(north.ida, 1, `"wet_kg":900`).status() == 201
  })
}

test "having no license, or no season, comes before being late" {
  with_north(north => {
    unlicensed = declare(add_person("bo", :harvester).client, "2026-08-31")
    expect unlicensed.status() == 403 and unlicensed.text_at("code") == "not_licensed"
    expect declare(north.ann, "2025-06-01").text_at("code") == "out_of_season"
  })
}

test "a manager can let in a late load, which stands when the number is set back" {
  with_north(north => {
    set_deadline(north.max, 1, within_days: 182)
    expect is_too_late(declare(north.ann, "2026-08-30"))
    landed = declare(north.ann, "2026-08-31")
    expect landed.status() == 201

    set_deadline(north.max, 1, within_days: 7)
    expect north.ann.get("/landings/1").body == landed.body
    expect declare(north.ann, "2027-03-01").text_at("code") == "resting"
    expect is_too_late(declare(north.ann, "2027-02-21"))
  })
}

test "with 0 days, only today's loads are in time, but past days are still listed as open" {
  with_north(north => {
    set_deadline(north.max, 2, within_days: 0)
    expect north.max.patch("/seasons/2", `{"name":"Renamed"}`).status() == 200
    expect declare(north.ann, "2027-03-01").status() == 201
    expect is_too_late(declare(north.ann, "2027-02-28"))
    expect north.ann.get("/me/sections?on=2027-02-28").json_at("items.0.is_open") == "true"
  })
}

// The clock says 09:00 UTC on 1 March, so in Hawaii February has an hour to go.
test "a deadline passes at midnight on the shore, but a retry still gets its first answer" {
  scene.with_settings(["TIME_ZONE=Pacific/Honolulu"], () => {
    north = set_up_north()
    retrying = north.ann.with_header("idempotency-key", "load 1")
    scenarios.move_clock(59m)
    first = declare(retrying, "2027-02-21")
    expect first.status() == 201

    scenarios.move_clock(1m)
    expect is_too_late(declare(north.ann, "2027-02-21"))
    again = declare(retrying, "2027-02-21")
    expect again.status() == 201 and again.body == first.body
    expect north.max.get("/quotas/2").json_at("used_tonnes") == "0.200000"
  })
}

test "a refusal isn't remembered, so a retry gets in once a manager allows it" {
  with_north(north => {
    retrying = north.ann.with_header("idempotency-key", "load 1")
    expect is_too_late(declare(retrying, "2027-02-21"))
    set_deadline(north.max, 2, within_days: 8)
    expect declare(retrying, "2027-02-21").status() == 201
  })
}

test "a declaration that's still arriving when its deadline is shortened goes by the new one" {
  with_north(north => {
    (reply, _) = tasks.all(
      () => declare(north.ann.with_slow_body(1s), "2027-02-28"),
      () => {
        scenarios.wait(500ms)
        set_deadline(north.max, 2, within_days: 0)
      },
    )

    expect is_too_late(reply)
  })
}
