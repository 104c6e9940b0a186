// A load has to be declared within its season's `declare_within_days`. Today is 2027-03-01.
import json
import keys
import server/scenarios { Reply, TestClient }
import ./scene { Person, add_person }
import ./weights { Kilograms }

with scenarios
with keys.Keys, KeyChecks = scene.server_keys()

// Season 1 ended on 2026-08-31, and season 2 holds today. Both have the usual 7 days, and a quota
// of 10 tonnes for the one section, North, which rests for a season. Ann is licensed there.
data North { max: TestClient, ida: TestClient, ann: TestClient }

fn set_up_north() -> North {
  (max, ida) = (add_person("max", :manager).client, add_person("ida", :inspector).client)
  (ann, north) = (add_person("ann", :harvester), scene.new_section(max, "North", fallow_seasons: 1))
  for (starts_on, ends_on) in [("2026-01-01", "2026-08-31"), ("2026-09-01", "2027-08-31")] {
    _ = scene.post_quota(max, scene.post_season(max, starts_on, ends_on).int_at("id"), [north], 10)
  }

  _ = scene.post_license(max, ann.id, north)
  North { max, ida, ann: ann.client }
}

fn with_north(then: fn(North)) { scene.with_server(() => then(set_up_north())) }

// The usual load is 0.2 tonnes dry.
fn declare(harvester: TestClient, landed_on: Str, wet_kg: Kilograms = 1000) -> Reply {
  body = json.object().put("section_id", 1).put("landed_on", landed_on).put("wet_kg", wet_kg)
  harvester.post("/landings", body.put("water_fraction", 0.8).finish())
}

fn is_too_late(reply: Reply) -> Bool {
  reply.status() == 409 and reply.text_at("code") == "too_late"
}

test "a gram that's dated last season is too late, and starts no rest" {
  with_north(north => {
    expect is_too_late(declare(north.ann, "2026-08-31", wet_kg: 0.001))
    expect north.ann.get("/me/sections").json_at("items.0.is_open") == "true"
    expect north.max.get("/quotas/1").json_at("used_tonnes") == "0.000000"
  })
}
