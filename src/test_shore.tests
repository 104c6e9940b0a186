// The one shore that the tests share, and the one load. A test that needs either to be different
// says so itself.
//
// Today is 2027-03-01. Seasons 1, 2 and 3 run from January 1 to October 31 of 2025, 2026 and 2027,
// each with 1,000 days to declare. North and South each have a fallow period of 1. In each season
// they share a quota of 1 tonne, whose id is the season's.
//
// Ann is licensed for both from 2020 to 2040, by licenses 1 and 2. Bo is a harvester who has no
// license yet. Max is the manager, and Ida the inspector.
import json
import server/scenarios { Reply, TestClient }
import ./rules { Source }
import ./scene { add_person }
import ./weights { Fraction, Kilograms, Tonnes }

pub const north = 1
pub const south = 2

pub const ann_id = 2
pub const bo_id = 3
pub const max_id = 4
pub const ida_id = 5

pub data Shore { ann: TestClient, bo: TestClient, max: TestClient, ida: TestClient }

pub fn with_shore(then: fn(Shore)) { scene.with_server(() => then(set_up_shore())) }

// This is for a test that starts the server in its own way.
pub fn set_up_shore() -> Shore {
  (ann, bo) = (add_person("ann", :harvester), add_person("bo", :harvester))
  (max, ida) = (add_person("max", :manager), add_person("ida", :inspector))
  expect [ann.id, bo.id, max.id, ida.id] == [ann_id, bo_id, max_id, ida_id]

  shore = Shore { ann: ann.client, bo: bo.client, max: max.client, ida: ida.client }
  sections = ["North", "South"].map(name => scene.new_section(shore.max, name, fallow_seasons: 1))
  expect sections == [north, south]
  for year in 2025..=2027 { shore.add_season(year) }
  shore.license(ann_id)
  shore
}

// Adds its quota too.
pub fn Shore.add_season(self, year: Int) {
  id = scene.post_season(@max, "{year}-01-01", "{year}-10-31", within_days: 1000).int_at("id")
  expect scene.post_quota(@max, id, [north, south], 1).int_at("id") == id
}

// Licenses a harvester for both sections.
pub fn Shore.license(self, harvester_id: Int, from: Str = "2020-01-01", until: Str = "2040-12-31") {
  for section_id in [north, south] {
    expect scene.post_license(@max, harvester_id, section_id, from, until).status() == 201
  }
}

pub fn Shore.set_fallow(self, section_id: Int, seasons: Int) {
  body = json.object().put("fallow_seasons", seasons).finish()
  expect @max.patch("/sections/{section_id}", body).status() == 200
}

// It's this season's quota, unless another is named.
pub fn Shore.used(self, quota: Int = 3) -> Tonnes {
  json.decode<Tonnes>(@max.get("/quotas/{quota}").json_at("used_tonnes"))
}

// ## Loads

// The usual load is 0.2 tonnes dry, so 5,000 kg fills a quota.
pub data Haul {
  section_id: Int = north,
  on: Text = "2027-01-05",
  wet_kg: Kilograms = 1000,
  water_fraction: Fraction = 0.8,
  another_load: Bool = false,
  // These two are only sent for a found load.
  harvester_id: Int? = ann_id,
  reason: Text = "On the pier",
}

pub fn Haul.body(self, source: Source) -> Text {
  var body = json.object().put("section_id", @section_id).put("landed_on", @on)
  if @another_load { body = body.put("another_load", true) }
  if source == :found {
    body = body.put("reason", @reason)
    if @harvester_id is some(id) { body = body.put("harvester_id", id) }
  }

  body.put("wet_kg", @wet_kg).put("water_fraction", @water_fraction).finish()
}

pub fn post_landing(harvester: TestClient, haul: Haul = Haul {}) -> Reply {
  harvester.post("/landings", haul.body(:declared))
}

pub fn post_found_load(inspector: TestClient, haul: Haul = Haul {}) -> Reply {
  inspector.post("/found-loads", haul.body(:found))
}
