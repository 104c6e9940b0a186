import keys
import tasks
import server/scenarios { Reply, TestClient }
import ./scene { add_person, post_correction, post_season, refusal_of, with_server }
import ./test_shore { post_landing, with_shore }

with scenarios
with keys.Keys, KeyChecks = scene.server_keys()

test "seasons are numbered in order, and never overlap" {
  with_server(() => {
    max = add_person("max", :manager).client
    expect post_season(max, "2026-11-01", "2027-03-31").int_at("id") == 1
    expect refusal_of(post_season(max, "2027-03-31", "2027-08-31")) == "409 seasons_out_of_order"
    expect refusal_of(post_season(max, "2025-01-01", "2025-12-31")) == "409 seasons_out_of_order"
    expect refusal_of(post_season(max, "2027-09-01", "2027-08-31")) == "400 dates_reversed"
    expect post_season(max, "2027-04-01", "2027-04-01").int_at("id") == 2

    expect refusal_of(max.patch("/seasons/1", `{"ends_on":"2027-04-01"}`))
      == "409 seasons_out_of_order"
    expect refusal_of(max.patch("/seasons/2", `{"ends_on":"2027-03-01"}`)) == "400 dates_reversed"
    expect max.patch("/seasons/2", `{"ends_on":"2027-08-31"}`).status() == 200
    expect max.get("/seasons").text_at("items.1.ends_on") == "2027-08-31"
  })
}

test "a landing keeps its season" {
  with_shore(shore => {
    _ = post_landing(shore.ann)
    expect refusal_of(shore.max.patch("/seasons/3", `{"ends_on":"2027-01-04"}`))
      == "409 landing_outside_season"
    expect refusal_of(shore.max.patch("/seasons/3", `{"starts_on":"2027-01-06"}`))
      == "409 landing_outside_season"
    expect shore.max.patch("/seasons/3", `{"ends_on":"2027-01-05"}`).status() == 200
  })
}

test "a voided landing keeps its season too, so that it can be restored" {
  with_shore(shore => {
    id = post_landing(shore.ann).int_at("id")
    expect post_correction(shore.ida, id, `"wet_kg":0`).status() == 201
    expect refusal_of(shore.max.patch("/seasons/3", `{"ends_on":"2027-01-04"}`))
      == "409 landing_outside_season"
    expect refusal_of(shore.max.patch("/seasons/3", `{"starts_on":"2027-01-06"}`))
      == "409 landing_outside_season"

    // It's the date as corrected that counts.
    expect post_correction(shore.ida, id, `"landed_on":"2027-01-04"`).status() == 201
    expect shore.max.patch("/seasons/3", `{"ends_on":"2027-01-04"}`).status() == 200
    expect post_correction(shore.ida, id, `"wet_kg":1000`).status() == 201 and shore.used() == 0.2
  })
}

test "a season's dates are refused for their order first, and then for a landing" {
  with_shore(shore => {
    (max, out_of_order) = (shore.max, "409 seasons_out_of_order")
    before = max.get("/seasons").body
    expect refusal_of(post_season(max, "2027-10-31", "2028-10-31")) == out_of_order
    expect refusal_of(post_season(max, "2024-01-01", "2024-12-31")) == out_of_order
    expect refusal_of(max.patch("/seasons/2", `{"ends_on":"2027-01-01"}`)) == out_of_order

    id = post_landing(shore.ann).int_at("id")
    if each(false, true) {
      expect post_correction(shore.ida, id, `"wet_kg":0`).status() == 201
    }

    expect refusal_of(max.patch("/seasons/3", `{"starts_on":"2027-01-06"}`))
      == "409 landing_outside_season"
    expect refusal_of(max.patch("/seasons/3", `{"starts_on":"2026-10-31","ends_on":"2027-01-04"}`))
      == out_of_order
    expect max.get("/seasons").body == before
  })
}

test "of two overlapping seasons that are added at once, one is refused" {
  with_server(() => {
    max = add_person("max", :manager).client
    statuses = tasks.map_index(2, _ => post_season(max, "2027-01-01", "2027-12-31").status())
    expect statuses.sorted() == [201, 409]
  })
}

test "a date that the database can't hold is the caller's mistake" {
  with_server(() => {
    max = add_person("max", :manager).client
    expect post_season(max, "0000-01-01", "2027-12-31").status() == 400
    expect post_season(max, "2027-02-30", "2027-12-31").status() == 400
  })
}

test "a season has 7 days to declare in, until a manager gives another number" {
  with_server(() => {
    (max, ann) = (add_person("max", :manager).client, add_person("ann", :harvester).client)
    expect post_season(max, "2026-01-01", "2026-08-31").int_at("declare_within_days") == 7
    expect post_second_season(max, "30").int_at("declare_within_days") == 30

    for days in [10_000, 0] {
      expect patch_days(max, "{days}").int_at("declare_within_days") == days
      expect max.patch("/seasons/2", `{"name":"Renamed"}`).int_at("declare_within_days") == days
    }

    expect refusal_of(patch_days(ann, "5")) == "403 wrong_role"
    expect days_shown(ann) == [7, 0]
  })
}

test "the days to declare in have to be a whole number from 0 to 10,000" {
  with_server(() => {
    max = add_person("max", :manager).client
    wrong = ["-1", "1.5", "10001", "1e30", "null", `"7"`, "true"]
    _ = post_season(max, "2026-01-01", "2026-08-31")
    for days in wrong { expect post_second_season(max, days).status() == 400 }
    expect post_second_season(max, "0").status() == 201
    for days in wrong { expect patch_days(max, days).status() == 400 }
    expect days_shown(max) == [7, 0]
  })
}

test "a season that an earlier release added has 7 days to declare in" {
  scene.with_first_database(
    ["insert into season values (1, 'Winter', '2027-01-01', '2027-03-31')"],
    () => { expect days_shown(scene.admin()) == [7] },
  )
}

fn post_second_season(client: TestClient, days: Str) -> Reply {
  terms = `"name":"Second","starts_on":"2026-09-01","ends_on":"2027-08-31"`
  client.post("/seasons", "\{{terms},\"declare_within_days\":{days}}")
}

fn patch_days(client: TestClient, days: Str) -> Reply {
  client.patch("/seasons/2", "\{\"declare_within_days\":{days}}")
}

fn days_shown(client: TestClient) -> List<Int> {
  shown = client.get("/seasons")
  List.filled_by(shown.int_at("items.size"), at => shown.int_at("items.{at}.declare_within_days"))
}
