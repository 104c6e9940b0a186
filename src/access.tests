import keys
import sim
import tasks
import server/access_test { Customer }
import server/request_search
import server/scenarios
import server/test_db
import ./scene { add_person, with_server }
import ./test_shore { Haul, post_found_load, post_landing, with_shore }

with scenarios
with keys.Keys, KeyChecks = scene.server_keys()

fn with_season(then: fn()) {
  with_server(() => {
    _ = scene.post_season(add_person("founder", :manager).client, "2027-01-01", "2027-12-31")
    then()
  })
}

// A harvester who has a section, a quota and corrected landings of their own, declared and found.
fn set_up_harvester(name: Str) -> Customer {
  (manager, inspector) =
    (add_person("manager", :manager).client, add_person("inspector", :inspector).client)
  harvester = add_person(name, :harvester)
  section = scene.new_section(manager, "Section {harvester.id}", fallow_seasons: 1)
  spare = scene.new_section(manager, "Spare {harvester.id}")
  _ = manager.delete("/quotas/{scene.post_quota(manager, 1, [spare], 1).int_at("id")}")
  _ = scene.post_quota(manager, 1, [section, spare], 3)
  _ = scene.post_season(manager, "{2030 + harvester.id}-01-01", "{2030 + harvester.id}-12-31")
  _ = manager.post(
    "/licenses/{scene.post_license(manager, harvester.id, spare).int_at("id")}/revoke",
    "",
  )

  haul = Haul { section_id: section, on: "2027-03-01", wet_kg: 2500, harvester_id: harvester.id }
  for _ in 0..2 {
    _ = scene.post_license(manager, harvester.id, section)
    landing = post_landing(harvester.client, haul).int_at("id")
    _ = scene.post_correction(inspector, landing, `"wet_kg":900,"water_fraction":0.6`)
  }

  found = post_found_load(inspector, Haul { ..haul, on: "2027-02-28" }).int_at("id")
  _ = scene.post_correction(inspector, found, `"wet_kg":900`)

  for list in ["/licenses", "/landings", "/corrections"] {
    next = harvester.client.get("{list}?limit=1").text_at("next")
    _ = harvester.client.get("{list}?after={next}")
  }

  Customer {
    people: [harvester.client],
    staff: [manager, inspector, scene.admin()],
    staff_only: [
      "POST PUT PATCH DELETE /seasons/*",
      "POST PUT PATCH DELETE /sections/*",
      "POST PUT PATCH DELETE /licenses/*",
      "POST PUT PATCH DELETE /quotas/*",
      "POST /landings/:id/corrections",
      "POST /found-loads",
    ],
    refused: [
      (harvester.client, "POST PUT PATCH DELETE /* except /landings"),
      (inspector, "POST PUT PATCH DELETE /* except /landings/:id/corrections /found-loads"),
      (manager, "POST PUT PATCH DELETE /landings/*"),
      (manager, "POST /found-loads"),
      (scene.admin(), "POST PUT PATCH DELETE /* except /accounts/*"),
    ],
    never_changes: [([harvester.client, manager, scene.admin()], "select * from correction")],
  }
}

// This finds each route by itself, including any that's added later.
test "each route keeps harvesters apart, and each role to its job" {
  set_time_limit(5m)
  access_test.run(with_season, set_up_harvester, read_rows: test_db.rows, [
    :shared("/seasons/*"),
    :shared("/sections/*"),
    :shared("/quotas/*"),
    // It would replace the tokens of this test's own clients. accounts.tests tries each role on it.
    :untested("/accounts/:id/token"),
  ])
}

test "no request gets a 500" (seed: sim.Seed) {
  set_time_limit(5m)
  request_search.run(with_season, seed, set_up_harvester, requests: 200)
}

// This finds each route by itself too. A caller is admitted before the body is parsed, so any will
// do.
test "no write gets in once its token has been revoked or replaced, though it began before" {
  set_time_limit(5m)
  (ending, ended) = each(("DELETE", 204), ("POST", 201))
  with_shore(_ => {
    for (method, pattern) in scenarios.served_routes() {
      if method == "GET" or pattern.starts_with("/accounts") { continue }

      statuses = [Role.harvester, :inspector, :manager].map(role => {
        person = add_person(role.name, role)
        (write, _) = tasks.all(
          () => person.client.with_slow_body(1s).call(method, pattern.replace(":id", "1"), `{ }`),
          () => {
            scenarios.wait(500ms)
            expect scene.admin().call(ending, "/accounts/{person.id}/token", "").status() == ended
          },
        )

        write.status()
      })

      // Two of them never had the role.
      expect (pattern, statuses.sorted()) == (pattern, [401, 403, 403])
    }
  })
}
