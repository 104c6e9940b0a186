// Helpers for the tests that run the real server beside an empty database, on a simulated network
// and clock. That clock starts on 2027-03-01. test_shore.tests has the shore that most tests use.
import json
import keys { FakeKeys }
import sql
import server/db { Schema }
import server/scenarios { Reply, TestClient, as_user }
import server/test_db
import ./access { Role }
import ./database
import ./main
import ./weights { Tonnes }

const admin_token: Str = "the admin's token for tests"

// The test database accepts any client, so its password is empty.
pub fn server_keys(token: Str = admin_token) -> FakeKeys {
  FakeKeys.with_keys([("DATABASE_URL", "".bytes), ("ADMIN_TOKEN", token.bytes)])
}

pub fn with_server(scene: fn()) { with_settings([], scene) }

pub fn with_settings(settings: [Str], scene: fn()) {
  test_db.run(main.main, database.Migrations.steps, settings: settings, scene)
}

// The first release's migrations end with charge_follows_the_record.
const steps_in_first_release = 24

// Starts on a database that the first release left, with these rows in it.
pub fn with_first_database(rows: [Sql], scene: fn()) {
  test_db.run(main.main, database.Migrations.steps[..steps_in_first_release], inserts: rows, scene)
}

pub fn with_token(name: Str, token: Str) -> TestClient {
  as_user(name).with_header("authorization", "Bearer {token}")
}

pub fn admin() -> TestClient { with_token("admin", admin_token) }

pub data Person { id: Int, client: TestClient }

pub fn add_person(name: Str, role: Role) -> Person {
  body = json.object().put("name", name).put("role", role).finish()
  id = admin().post("/accounts", body).int_at("id")
  Person { id, client: with_token(name, admin().post("/accounts/{id}/token", "").text_at("token")) }
}

pub fn post_season(
  manager: TestClient,
  starts_on: Str,
  ends_on: Str,
  within_days: Int? = none,
) -> Reply {
  var body = json.object().put("name", "from {starts_on}").put("starts_on", starts_on)
  if within_days is some(days) { body = body.put("declare_within_days", days) }
  manager.post("/seasons", body.put("ends_on", ends_on).finish())
}

pub fn set_deadline(manager: TestClient, season_id: Int, within_days: Int) {
  body = json.object().put("declare_within_days", within_days).finish()
  expect manager.patch("/seasons/{season_id}", body).status() == 200
}

pub fn new_section(manager: TestClient, name: Str, fallow_seasons: Int = 0) -> Int {
  body = json.object().put("name", name).put("fallow_seasons", fallow_seasons).finish()
  manager.post("/sections", body).int_at("id")
}

pub fn post_license(
  manager: TestClient,
  harvester_id: Int,
  section_id: Int,
  valid_from: Str = "2020-01-01",
  valid_until: Str = "2040-12-31",
) -> Reply {
  body = json.object().put("harvester_id", harvester_id).put("section_id", section_id)
  manager.post(
    "/licenses",
    body.put("valid_from", valid_from).put("valid_until", valid_until).finish(),
  )
}

pub fn post_quota(manager: TestClient, season_id: Int, section_ids: [Int], cap: Tonnes) -> Reply {
  body = json.object().put("name", "Kelp").put("season_id", season_id).put("cap_tonnes", cap)
  manager.post("/quotas", body.put("section_ids", section_ids).finish())
}

// `changes` is the JSON members that go beside the reason.
pub fn post_correction(inspector: TestClient, landing_id: Int, changes: Str) -> Reply {
  inspector.post("/landings/{landing_id}/corrections", `{"reason":"Weighed again",` + changes + "}")
}

// The status, and then the `code` and the `field` if it has them, as in "409 resting" or
// "400 wet_kg".
pub fn refusal_of(reply: Reply) -> Text {
  body = json.parse(reply.body)
  var refusal = "{reply.status()}"
  for name in ["code", "field"] {
    if body.at(name).opt_text() is some(text) { refusal.add(" {text}") }
  }

  refusal
}

// A digest of each of the program's tables. A row's `xmin` changes even if it's written as it was.
pub fn tables() -> List<List<Text?>> {
  test_db.rows("""
    select tablename::text, md5(query_to_xml(
      format('select xmin::text, t::text from %I t order by 2', tablename), false, false, '')::text)
    from pg_tables
    where schemaname = 'public' and tablename <> 'acted_once' and left(tablename, 3) <> 'st_'
    order by tablename
    """)
}

// Follows `next` to the end of a list. `list` ends in `?` or `&`.
pub fn read_pages(client: TestClient, list: Str, limit: Int) -> List<Reply> {
  var pages: List<Reply> = [], after = ""
  loop {
    page = client.get("{list}limit={limit}{after}")
    expect page.status() == 200
    pages.push(page)
    after = "&after={json.parse(page.body).at("next").opt_text() else return pages}"
  }
}
