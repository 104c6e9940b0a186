// Compares the whole server with a plain model of the spec, which calls none of the server's code.
import json
import keys
import server/scenarios { Reply }
import ./scene { Shore, with_shore }

with scenarios
with keys.Keys, KeyChecks = scene.server_keys()

// The values are few and small, so that generated steps often meet each other and the caps.
type Pair = Int where 0 <= it <= 1
type Year = Int where 2025 <= it <= 2027
type Few = Int where 0 <= it <= 6

data Haul { section: Pair, year: Year, tonnes: Few }

type Step =
  | land(harvester: Pair, haul: Haul)
  | correct(landing: Few, haul: Haul)
  | set_cap(year: Year, tonnes: Few)
  | set_fallow(section: Pair, seasons: Few)
  | revoke(harvester: Pair, section: Pair)

type Steps = List<Step> where it.size <= 24

data Model {
  landings: List<(Int, Haul)> = [],
  caps: Map<Int, Int> = Map(),
  fallow: List<Int> = [1, 0],
  revoked: List<(Int, Int)> = [],
}

fn Model.left(self, year: Int) -> Int {
  (@caps.get(year) else 10)
    - @landings.sum(((_, haul)) => if haul.year == year { haul.tonnes } else { 0 })
}

fn Model.is_open(self, section: Int, year: Int) -> Bool {
  breaks_a_rest = @landings.any(((_, cut)) => {
    cut.section == section and cut.tonnes > 0 and 1 <= (cut.year - year).abs() <= @fallow[section]
  })

  not breaks_a_rest and @left(year) > 0
}

fn Shore.harvester(self, index: Pair) -> scene.Person {
  if index == 0 { @ann } else { @bo }
}

fn Shore.section(self, index: Pair) -> Int {
  if index == 0 { @skerry } else { @voe }
}

// Three quarters of it is water.
fn Shore.figures(self, haul: Haul) -> Text {
  """
    "section_id":{@section(haul.section)},"landed_on":"{haul.year}-02-01",
    "wet_kg":{haul.tonnes * 4000},"water_fraction":0.75
    """
}

fn Model.land(edit self, shore: Shore, harvester: Pair, haul: Haul) {
  reply = shore.harvester(harvester).client.post("/landings", "\{{shore.figures(haul)}}")
  if haul.tonnes == 0 {
    expect reply.status() == 400
  } else if @revoked.has((harvester, haul.section)) {
    expect reply.status() == 403
  } else if not @is_open(haul.section, haul.year) or haul.tonnes > @left(haul.year) {
    expect reply.status() == 409
  } else {
    @landings.push((reply.int_at("id"), haul))
  }
}

fn Model.correct(edit self, shore: Shore, at: Int, haul: Haul) {
  (id, before) = @landings[at]
  reply = scene.post_correction(shore.ida, id, shore.figures(haul))
  if haul == before {
    expect reply.status() == 409
    return
  }

  was_left = @left(haul.year)
  @landings[at] = (id, haul)
  expect reply.json_at("overdraws") == "{@left(haul.year) < min(was_left, 0)}"
}

fn Model.take_step(edit self, shore: Shore, step: Step) {
  match step {
    :land(harvester, haul) => @land(shore, harvester, haul)
    :correct(landing, haul) => if not @landings.is_empty() {
      @correct(shore, landing % @landings.size, haul)
    }
    :set_cap(year, tonnes) => {
      _ = shore.max.patch("/quotas/{year - 2024}", json.object().put("cap_tonnes", tonnes).finish())
      @caps[year] = tonnes
    }
    :set_fallow(section, seasons) => {
      shore.set_fallow(shore.section(section), seasons)
      @fallow[section] = seasons
    }
    :revoke(harvester, section) => {
      filter = "harvester_id={shore.harvester(harvester).id}&section_id={shore.section(section)}"
      id = shore.max.get("/licenses?{filter}").int_at("items.0.id")
      _ = shore.max.post("/licenses/{id}/revoke", "")
      @revoked.push((harvester, section))
    }
  }
}

fn Model.expect_shown(self, shore: Shore, harvester: Pair, year: Int) {
  shown = shore.harvester(harvester).client.get("/me/sections?on={year}-02-01")
  sections = [0, 1].filter(section => not @revoked.has((harvester, section)))
  expect shown.int_at("items.size") == sections.size
  for at, section in sections {
    expect shown.int_at("items.{at}.section_id") == shore.section(section)
    expect shown.json_at("items.{at}.is_open") == "{@is_open(section, year)}"
    expect shown.json_at("items.{at}.remaining_tonnes") == "{@left(year)}.000000"
  }
}

test "the server agrees with a plain list of landings" (steps: Steps) {
  set_time_limit(5m)
  with_shore(shore => {
    shore.set_fallow(shore.skerry, 1)
    var model = Model {}
    for step in steps { model.take_step(shore, step) }
    for year in 2025..=2029 {
      model.expect_shown(shore, 0, year)
      model.expect_shown(shore, 1, year)
    }
  })
}
