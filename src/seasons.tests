import keys
import tasks
import server/scenarios
import ./scene { add_person, post_season, with_server }

with scenarios
with keys.Keys, KeyChecks = scene.server_keys()

test "seasons are numbered in order, and never overlap" {
  with_server(() => {
    max = add_person("max", :manager).client
    expect post_season(max, "2026-11-01", "2027-03-31").int_at("id") == 1
    expect post_season(max, "2027-03-31", "2027-08-31").status() == 409
    expect post_season(max, "2025-01-01", "2025-12-31").status() == 409
    expect post_season(max, "2027-09-01", "2027-08-31").text_at("code") == "dates_reversed"
    expect post_season(max, "2027-04-01", "2027-04-01").int_at("id") == 2

    expect max.patch("/seasons/1", `{"ends_on":"2027-04-01"}`).status() == 409
    expect max.patch("/seasons/2", `{"ends_on":"2027-03-01"}`).status() == 400
    expect max.patch("/seasons/2", `{"ends_on":"2027-08-31"}`).status() == 200
    expect max.get("/seasons").text_at("items.1.ends_on") == "2027-08-31"
  })
}

test "of two overlapping seasons that are added at once, one is refused" {
  with_server(() => {
    max = add_person("max", :manager).client
    statuses = tasks.map_index(2, _ => post_season(max, "2027-01-01", "2027-12-31").status())
    expect statuses.sorted() == [201, 409]
  })
}

test "a date that the database can't hold is the caller's mistake" {
  with_server(() => {
    max = add_person("max", :manager).client
    expect post_season(max, "0000-01-01", "2027-12-31").status() == 400
    expect post_season(max, "2027-02-30", "2027-12-31").status() == 400
  })
}
