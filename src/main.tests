// Compares the whole server with a plain model of the spec, which calls none of the server's code.
import json
import keys
import random
import time { Date }
import server/scenarios { Reply, TestClient }
import ./scene { Person, add_person }

with scenarios
with keys.Keys, KeyChecks = scene.server_keys()

// The calendar has eleven days and weights are a few grams, so that generated steps often meet each
// other, the caps, the rounding, and the ends of seasons and licenses.
type Harvester = Int where 0 <= it <= 1
type Section = Int where 0 <= it <= 2
type Day = Int where 0 <= it <= 10
type Few = Int where 0 <= it <= 9

const today: Day = 8

fn date(day: Day) -> Text {
  "{Date.of(2027, 3, 1)?.plus_days(day - today) else panic("that's a date")}"
}

fn tonnes(grams: Int) -> Text {
  "{if grams < 0 { "-" } else { "" }}0.{grams.abs().zero_pad(6)}"
}

table Water  | parts_in_10_000: Int {
  dry        | 0
  trace      | 1
  third      | 3333
  half       | 5000
  nearly_all | 9999
}

data Haul { section: Section, day: Day, wet_grams: Few, water: Water }

// The fewest whole grams that aren't under the exact weight.
fn Haul.dry_grams(self) -> Int {
  var grams = 0
  while grams * 10_000 < @wet_grams * (10_000 - @water.parts_in_10_000) { grams += 1 }
  grams
}

// Which of a haul's figures are sent.
type Figures = section | day | wet | water | all_four

fn Haul.json_members(self, figures: Figures) -> Text {
  members: List<Text> = [
    "\"section_id\":{@section + 1}",
    "\"landed_on\":\"{date(@day)}\"",
    "\"wet_kg\":0.{@wet_grams.zero_pad(3)}",
    "\"water_fraction\":0.{@water.parts_in_10_000.zero_pad(4)}",
  ]

  if figures == :all_four { members.join(",") } else { members[Int(figures)] }
}

fn Haul.corrected(self, figures: Figures, found: Haul) -> Haul {
  match figures {
    :section => Haul { ..self, section: found.section }
    :day => Haul { ..self, day: found.day }
    :wet => Haul { ..self, wet_grams: found.wet_grams }
    :water => Haul { ..self, water: found.water }
    :all_four => found
  }
}

data Days { first: Day, last: Day }

fn days(a: Day, b: Day) -> Days { Days { first: min(a, b), last: max(a, b) } }
fn Days.has(self, day: Day) -> Bool { @first <= day <= @last }

// A `u8` picks a row, counting round those that there are.
type Step =
  | land(harvester: Harvester, haul: Haul, is_another: Bool)
  | find(harvester: Harvester?, haul: Haul, is_another: Bool)
  | correct(landing: u8, figures: Figures, found: Haul)
  | set_cap(quota: u8, grams: Few)
  | set_fallow(section: Section, seasons: Few)
  | license(harvester: Harvester, section: Section, from: Day, until: Day)
  | revoke(license: u8)
  | move_season(season: u8, from: Day, until: Day)
  | set_deadline(season: u8, within_days: Few)
  | add_season(from: Day, until: Day)
  | remake_quota(quota: u8)

// ## The model

data Quota {
  id: Int = 0,  // The server gives it.
  season: Int,
  sections: List<Int>,
  cap_grams: Int = 8,
  was_ever_charged: Bool = false,
}

data License { harvester: Harvester, section: Section, days: Days, is_revoked: Bool = false }

data Landing {
  harvester: Harvester?,
  breaches: List<Text>? = none,  // Only a found load has them.
  original: Haul,
  current: Haul,
  flags: List<Bool> = [],
  corrections: List<Text> = [],  // Each as it was sent back to the inspector.
}

fn Landing.source(self) -> Text {
  if @breaches is none { "declared" } else { "found" }
}

// Without a license, they're told only what doesn't depend on anyone's cuts. A rest hides a
// later cut.
fn Landing.finding_for_harvester(self) -> Text {
  var told = @breaches else return "null"
  if told.has("not_licensed") {
    told.retain(code => code is "not_licensed" | "too_late" | "over_quota")
  }

  if told.has("resting") { told.retain(code => code != "cut_since") }
  `{"inspector_id":null,"reason":null,"breaches":` + json.encode(told) + "}"
}

data People { max: TestClient, ida: TestClient, harvesters: List<Person> }

// A row's id on the server is one more than its index here, apart from a quota's.
data Model {
  people: People,
  seasons: List<Days> = [days(1, 3), days(4, 5), days(7, 9), days(10, 10)],
  within_days: List<Int> = [7, 7, 7, 7],
  fallow: List<Int> = [1, 0, 0],
  quotas: List<Quota> = [
    Quota { season: 0, sections: [0, 1] },
    Quota { season: 0, sections: [2] },
    Quota { season: 1, sections: [0] },
    Quota { season: 1, sections: [1, 2] },
    Quota { season: 2, sections: [0, 2] },
    Quota { season: 3, sections: [0, 1, 2] },
  ],
  licenses: List<License> = [],
  landings: List<Landing> = [],
}

fn Model.season_on(self, day: Day) -> Int? { @seasons.find_where(season => season.has(day)) }

fn Model.quota_for(self, section: Section, day: Day) -> Int? {
  season = try @season_on(day)
  @quotas.find_where(quota => quota.season == season and quota.sections.has(section))
}

fn Model.left(self, quota: Int) -> Int {
  hauls = @landings.map(landing => landing.current)
  charged = hauls.filter(haul => @quota_for(haul.section, haul.day) == quota)
  @quotas[quota].cap_grams - charged.sum(haul => haul.dry_grams())
}

fn Model.is_licensed(self, harvester: Harvester, section: Section, day: Day) -> Bool {
  @licenses.any(license => {
    (license.harvester, license.section) == (harvester, section)
      and license.days.has(day)
      and not license.is_revoked
  })
}

// The seasons in which a section has been cut.
fn Model.cuts(self, section: Section) -> List<Int> {
  @landings
    .filter(landing => landing.current.section == section and landing.current.wet_grams > 0)
    .filter_map(landing => @season_on(landing.current.day))
}

fn Model.is_resting(self, section: Section, cuts: [Int], season: Int) -> Bool {
  cuts.any(cut => 1 <= season - cut <= @fallow[section])
}

// Counts on until the section would be open again, by the cuts up to that day's season.
fn Model.rests_through(self, section: Section, day: Day) -> Int? {
  season = try @season_on(day)
  cuts = @cuts(section).filter(cut => cut <= season)
  var reopens = season
  while @is_resting(section, cuts, reopens) { reopens += 1 }
  if reopens > season { reopens - 1 } else { none }
}

fn Model.why_closed(self, section: Section, day: Day) -> Text? {
  season = @season_on(day) else return "out_of_season"
  cuts = @cuts(section)
  if @is_resting(section, cuts, season) { return "resting" }
  if cuts.any(cut => 1 <= cut - season <= @fallow[section]) { return "cut_since" }

  quota = @quota_for(section, day) else return "no_quota"
  if @left(quota) <= 0 { return "quota_spent" }
  none
}

fn Model.matching(self, harvester: Harvester?, haul: Haul) -> List<Landing> {
  @landings.filter(landing => {
    (landing.harvester, landing.current.section, landing.current.day)
        == (harvester, haul.section, haul.day)
      and landing.harvester is not none
      and landing.current.wet_grams > 0
  })
}

fn Model.why_refused(self, harvester: Harvester, haul: Haul, is_another: Bool) -> Text? {
  if haul.wet_grams == 0 { return "empty_load" }
  if haul.day > today { return "future_date" }
  if not @is_licensed(harvester, haul.section, haul.day) { return "not_licensed" }
  season = @season_on(haul.day) else return "out_of_season"
  if today - haul.day > @within_days[season] { return "too_late" }
  if not is_another and @matching(harvester, haul).any(landing => landing.source() == "found") {
    return "already_recorded"
  }

  if @why_closed(haul.section, haul.day) is some(code) { return code }
  if @quota_for(haul.section, haul.day) is some(quota) and haul.dry_grams() > @left(quota) {
    return "over_quota"
  }

  none
}

// ## Steps, each taken on both

fn Haul.request_members(self, is_another: Bool) -> Text {
  @json_members(:all_four) + if is_another { `,"another_load":true` } else { "" }
}

fn Model.land(edit self, harvester: Harvester, haul: Haul, is_another: Bool = false) {
  reply =
    @people.harvesters[harvester].client.post("/landings", "\{{haul.request_members(is_another)}}")
  if @why_refused(harvester, haul, is_another) is some(code) {
    expect_refusal(reply, code)
    return
  }

  quota = @quota_for(haul.section, haul.day) else panic("it wasn't refused")
  @quotas[quota].was_ever_charged = true
  @landings.push(Landing { harvester, original: haul, current: haul })
  expect reply.status() == 201 and reply.json_at("original.dry_tonnes") == tonnes(haul.dry_grams())
}

fn Model.find(edit self, harvester: Harvester?, haul: Haul, is_another: Bool = false) {
  var members = haul.request_members(is_another) + `,"reason":"On the pier"`
  if harvester is some(at) { members.add(",\"harvester_id\":{@people.harvesters[at].id}") }
  reply = @people.ida.post("/found-loads", "\{{members}}")

  if haul.wet_grams == 0 { return expect_refusal(reply, "empty_load") }
  if haul.day > today { return expect_refusal(reply, "future_date") }
  quota = @quota_for(haul.section, haul.day) else return expect_refusal(reply, "no_quota")
  if not is_another and not @matching(harvester, haul).is_empty() {
    return expect_refusal(reply, "already_recorded")
  }

  (section, season) = (haul.section, @quotas[quota].season)
  var breaches: List<Text> = []
  if harvester is some(at) and not @is_licensed(at, section, haul.day) {
    breaches.push("not_licensed")
  }

  if today - haul.day > @within_days[season] { breaches.push("too_late") }
  if @is_resting(section, @cuts(section), season) { breaches.push("resting") }
  if @cuts(section).any(cut => 1 <= cut - season <= @fallow[section]) { breaches.push("cut_since") }
  if @left(quota) - haul.dry_grams() < 0 { breaches.push("over_quota") }

  expect reply.status() == 201 and reply.json_at("finding.breaches") == json.encode(breaches)
  @quotas[quota].was_ever_charged = true
  @landings.push(Landing { harvester, breaches, original: haul, current: haul })
}

fn expect_refusal(reply: Reply, code: Str) {
  status = match code {
    "empty_load" | "future_date" => 400
    "not_licensed" => 403
    else => 409
  }

  expect scene.refusal_of(reply) == "{status} {code}"
}

fn Model.correct(edit self, at: Int, figures: Figures, found: Haul) {
  reply = scene.post_correction(@people.ida, at + 1, found.json_members(figures))
  haul = @landings[at].current.corrected(figures, found)
  if haul == @landings[at].current { return expect_refusal(reply, "nothing_changed") }
  if haul.day > today { return expect_refusal(reply, "future_date") }
  quota = @quota_for(haul.section, haul.day) else return expect_refusal(reply, "no_quota")

  was_left = @left(quota)
  @landings[at].current = haul
  @quotas[quota].was_ever_charged = true
  overdraws = @left(quota) < min(was_left, 0)
  @landings[at].flags.push(overdraws)
  @landings[at].corrections.push(reply.body)
  expect reply.json_at("overdraws") == "{overdraws}"
}

fn Model.set_cap(edit self, at: Int, grams: Int) {
  body = "\{\"cap_tonnes\":{tonnes(grams)}}"
  expect @people.max.patch("/quotas/{@quotas[at].id}", body).status() == 200
  @quotas[at].cap_grams = grams
}

fn Model.post_quota(edit self, at: Int) {
  (season_id, section_ids) = (@quotas[at].season + 1, @quotas[at].sections.map(index => index + 1))
  @quotas[at].id = scene.post_quota(@people.max, season_id, section_ids, 0).int_at("id")
  @set_cap(at, @quotas[at].cap_grams)
}

// Deletes it, and makes it again as the latest.
fn Model.remake_quota(edit self, at: Int) {
  reply = @people.max.delete("/quotas/{@quotas[at].id}")
  if @quotas[at].was_ever_charged { return expect_refusal(reply, "quota_in_use") }

  expect reply.status() == 204
  deleted = @quotas.remove(at)
  @quotas.push(deleted)
  @post_quota(@quotas.size - 1)
}

fn Model.set_fallow(edit self, section: Section, seasons: Int) {
  body = json.object().put("fallow_seasons", seasons).finish()
  expect @people.max.patch("/sections/{section + 1}", body).status() == 200
  @fallow[section] = seasons
}

fn Model.license(edit self, harvester: Harvester, section: Section, valid: Days) {
  id = @people.harvesters[harvester].id
  reply = scene.post_license(@people.max, id, section + 1, date(valid.first), date(valid.last))
  @licenses.push(License { harvester, section, days: valid })
  expect reply.int_at("id") == @licenses.size
}

fn Model.revoke(edit self, at: Int) {
  expect @people.max.post("/licenses/{at + 1}/revoke", "").status() == 200
  @licenses[at].is_revoked = true
}

fn Model.move_season(edit self, at: Int, moved: Days) {
  is_in_order = @seasons[..at].all(earlier => earlier.last < moved.first)
    and @seasons[at + 1..].all(later => moved.last < later.first)
  strands_a_landing = @landings.any(landing => {
    @seasons[at].has(landing.current.day) and not moved.has(landing.current.day)
  })

  body = json.object().put("starts_on", date(moved.first)).put("ends_on", date(moved.last)).finish()
  reply = @people.max.patch("/seasons/{at + 1}", body)
  if not is_in_order { return expect_refusal(reply, "seasons_out_of_order") }
  if strands_a_landing { return expect_refusal(reply, "landing_outside_season") }

  expect reply.status() == 200
  @seasons[at] = moved
}

fn Model.add_season(edit self, new: Days) {
  reply = scene.post_season(@people.max, date(new.first), date(new.last))
  if @seasons.any(earlier => earlier.last >= new.first) {
    return expect_refusal(reply, "seasons_out_of_order")
  }

  @seasons.push(new)
  @within_days.push(7)
  expect reply.int_at("id") == @seasons.size
}

fn Model.set_deadline(edit self, at: Int, within_days: Int) {
  scene.set_deadline(@people.max, at + 1, within_days)
  @within_days[at] = within_days
}

fn Model.take_step(edit self, step: Step) {
  match step {
    :land(harvester, haul, is_another) => @land(harvester, haul, is_another)
    :find(harvester, haul, is_another) => @find(harvester, haul, is_another)
    :correct(landing, figures, found) => if not @landings.is_empty() {
      @correct(Int(landing) % @landings.size, figures, found)
    }
    :set_cap(quota, grams) => @set_cap(Int(quota) % @quotas.size, grams)
    :set_fallow(section, seasons) => @set_fallow(section, seasons)
    :license(harvester, section, from, until) => @license(harvester, section, days(from, until))
    :revoke(license) => @revoke(Int(license) % @licenses.size)
    :move_season(season, from, until) =>
      @move_season(Int(season) % @seasons.size, days(from, until))
    :set_deadline(season, within_days) => @set_deadline(Int(season) % @seasons.size, within_days)
    :add_season(from, until) => @add_season(days(from, until))
    :remake_quota(quota) => @remake_quota(Int(quota) % @quotas.size)
  }
}

// ## What the server shows

fn Model.expect_sections(self, harvester: Harvester, day: Day) {
  shown = @people.harvesters[harvester].client.get("/me/sections?on={date(day)}")
  sections = [0, 1, 2].filter(section => @is_licensed(harvester, section, day))
  expect shown.int_at("items.size") == sections.size
  for at, section in sections {
    why_closed = @why_closed(section, day)
    remaining = @quota_for(section, day).map(quota => tonnes(@left(quota))) else "null"
    expect shown.int_at("items.{at}.section_id") == section + 1
    expect shown.json_at("items.{at}.is_open") == "{why_closed is none}"
    expect shown.json_at("items.{at}.closed_because")
      == (why_closed.map(code => json.quote(code)) else "null")
    expect shown.json_at("items.{at}.remaining_tonnes") == remaining
    expect shown.json_at("items.{at}.rests_through_season_id")
      == (@rests_through(section, day).map(season => "{season + 1}") else "null")
  }
}

fn Model.expect_landings(self, harvester: Harvester) {
  client = @people.harvesters[harvester].client
  shown = client.get("/landings?limit=200")
  own = @landings.filter(landing => landing.harvester == harvester)
  expect shown.int_at("items.size") == own.size
  for at, landing in own {
    expect shown.text_at("items.{at}.source") == landing.source()
    expect shown.json_at("items.{at}.finding") == landing.finding_for_harvester()
    expect shown.json_at("items.{at}.original").contains(landing.original.json_members(:all_four))
    expect shown.json_at("items.{at}.current").contains(landing.current.json_members(:all_four))
    expect shown.json_at("items.{at}.current.dry_tonnes") == tonnes(landing.current.dry_grams())
    expect shown.json_at("items.{at}.corrections")
      == "[{landing.corrections.last_items(10).join(",")}]"
    expect shown.int_at("items.{at}.correction_count") == landing.corrections.size
    expect client.get("/landings/{shown.int_at("items.{at}.id")}").body
      == shown.json_at("items.{at}")
  }
}

// A finding stays as it was recorded, whatever has happened since.
fn Model.expect_findings(self) {
  shown = @people.max.get("/landings?limit=200&source=found")
  findings = @landings.filter_map(landing => landing.breaches)
  expect shown.int_at("items.size") == findings.size
  for at, breaches in findings {
    expect shown.json_at("items.{at}.finding.breaches") == json.encode(breaches)
  }
}

fn Model.expect_filtered(self, section: Section, wanted: Days) {
  dates = "from={date(wanted.first)}&to={date(wanted.last)}"
  shown = @people.ida.get("/landings?limit=200&section_id={section + 1}&{dates}")
  var ids: List<Int> = []
  for at, landing in @landings {
    if landing.current.section == section and wanted.has(landing.current.day) { ids.push(at + 1) }
  }

  expect List.filled_by(shown.int_at("items.size"), at => shown.int_at("items.{at}.id")) == ids
}

// A harvester can read every correction of their own landings, and none of another's.
fn Model.expect_corrections(self, harvester: Harvester) {
  client = @people.harvesters[harvester].client
  for at, landing in @landings {
    var read: List<Text> = []
    for page in scene.read_pages(client, "/corrections?landing_id={at + 1}&", limit: 4) {
      for nth in 0..page.int_at("items.size") { read.push(page.json_at("items.{nth}")) }
    }

    expect read == if landing.harvester == harvester { landing.corrections } else { [] }
  }
}

fn Model.expect_quotas(self) {
  shown = @people.max.get("/quotas")
  for at in 0..@quotas.size {
    expect shown.json_at("items.{at}.remaining_tonnes") == tonnes(@left(at))
    expect shown.json_at("items.{at}.is_overdrawn") == "{@left(at) < 0}"
  }
}

fn set_up() -> Model {
  (max, ida) = (add_person("max", :manager).client, add_person("ida", :inspector).client)
  harvesters = ["ann", "bo"].map(name => add_person(name, :harvester))
  var model = Model { people: People { max, ida, harvesters } }
  for season in model.seasons {
    _ = scene.post_season(max, date(season.first), date(season.last))
  }

  for section, seasons in model.fallow { _ = scene.new_section(max, "Section {section}", seasons) }
  for at in 0..model.quotas.size { model.post_quota(at) }
  for section in 0..3 { model.license(0, section, days(0, 10)) }

  // Bo's lapse in the middle of a season, and on the first and last day of one.
  for section, valid in [days(2, 7), days(1, 5), days(4, 8)] { model.license(1, section, valid) }
  model
}

// Takes some steps on a new server, and then compares all that it shows.
fn compare(take_steps: fn(edit Model)) {
  scene.with_server(() => {
    var model = set_up()
    take_steps(edit model)

    model.expect_quotas()
    model.expect_findings()
    for section in 0..3 { model.expect_filtered(section, days(2, 7)) }
    for harvester in 0..2 {
      model.expect_landings(harvester)
      model.expect_corrections(harvester)
      for day in 0..=10 { model.expect_sections(harvester, day) }
    }
  })
}

type Steps = List<Step> where it.size <= 24

test "the server agrees with a plain list of landings" (steps: Steps) {
  set_time_limit(5m)
  compare(model => {
    for step in steps { model.take_step(step) }
  })
}

// Generated steps are few and lean to small values, so the tests below make sure of the edges.

test "it agrees on each day of each season and license, and on the days either side" {
  compare(model => {
    model.set_fallow(0, each(0, 1, 2))
    for quota in 0..model.quotas.size { model.set_cap(quota, 99) }
    for day in 0..=10 {
      for section in 0..3 {
        for harvester in 0..2 {
          model.land(harvester, Haul { section, day, wet_grams: 1, water: :half })
        }
      }
    }
  })
}

test "it agrees on each day, as one season's deadline is set to each number in turn" {
  set_time_limit(5m)
  compare(model => {
    for quota in 0..model.quotas.size { model.set_cap(quota, 99) }
    season = each(0, 1, 2)
    for within_days in 0..=8 {
      model.set_deadline(season, within_days)
      for day in 0..=10 {
        model.land(day % 2, Haul { section: within_days % 3, day, wet_grams: 1, water: :half })
      }
    }
  })
}

test "it agrees on loads that are found on each day, and on what then matches them" {
  set_time_limit(5m)
  compare(model => {
    harvester: Harvester? = each(some(0), some(1), none)

    // The second season comes last, so that it has a cut on each side.
    for day in [0, 1, 2, 3, 6, 7, 8, 9, 4, 5] {
      haul = Haul { section: 0, day, wet_grams: 3, water: :half }
      model.find(harvester, haul)
      for is_another in [false, true] {
        for declarant in 0..2 { model.land(declarant, haul, is_another) }
        model.find(harvester, haul, is_another)
      }
    }

    expect model.landings.any(landing => landing.breaches == some(["resting", "cut_since"]))
  })
}

test "it agrees as a landing is moved to each section and day, among quotas that are nearly full" {
  compare(model => {
    for section in 0..3 {
      model.land(0, Haul { section, day: 4, wet_grams: 5, water: :third })
    }

    model.set_cap(3, each(8, 3))
    for day in 0..=10 {
      for section in 0..3 {
        model.correct(0, :all_four, Haul { section, day, wet_grams: 9, water: :half })
        model.expect_quotas()
      }
    }

    expect model.landings[0].flags.has(true) and model.landings[0].flags.has(false)
  })
}

test "it agrees on landings that have from none to twelve corrections, made in turns" {
  set_time_limit(5m)
  compare(model => {
    haul = Haul { section: 2, day: today, wet_grams: 1, water: :nearly_all }
    counts = [12, 0, 11, 1, 10, 9]
    for at in 0..counts.size { model.land(at % 2, haul) }
    for round in 0..12 {
      for at, count in counts {
        if round < count {
          model.correct(at, :wet, Haul { ..haul, wet_grams: 2 + round % 8 })
        }
      }
    }

    expect model.landings.map(landing => landing.corrections.size) == counts
  })
}

test "it agrees on each rest when a fallow period is set after the cuts, in any seasons" {
  set_time_limit(5m)
  compare(model => {
    model.set_fallow(0, 0)
    for day in [1, 4, 7] {
      if each(false, true) {
        model.land(0, Haul { section: 0, day, wet_grams: 1, water: :half })
      }
    }

    model.set_fallow(0, each(1, 2))
  })
}

test "it agrees as a season with a landing is given each pair of dates, and as one is added" {
  set_time_limit(5m)
  compare(model => {
    haul = Haul { section: 0, day: 4, wet_grams: 1, water: :half }
    model.land(0, haul)
    if each(false, true) { model.correct(0, :wet, Haul { ..haul, wet_grams: 0 }) }
    model.move_season(0, days(1, 2))
    for first in 0..=10 {
      for last in first..=10 { model.move_season(1, days(first, last)) }
    }

    model.move_season(2, days(7, 7))
    model.move_season(3, days(8, 9))
    for first in 0..=10 { model.add_season(days(first, 10)) }
    expect model.seasons == [days(1, 2), days(4, 6), days(7, 7), days(8, 9), days(10, 10)]
  })
}

test "it agrees on which quotas can be deleted, after a landing has passed through some" {
  set_time_limit(5m)
  compare(model => {
    haul = Haul { section: 2, day: 1, wet_grams: 1, water: :half }
    if each(false, true) { model.find(none, haul) } else { model.land(0, haul) }

    // It's voided as it reaches the second quota, and then leaves that too.
    model.correct(0, :all_four, Haul { ..haul, day: 4, wet_grams: 0 })
    model.correct(0, :day, Haul { ..haul, day: 7 })
    for at in reverse 0..model.quotas.size { model.remake_quota(at) }
    expect model.quotas.map(quota => quota.id) == [2, 4, 5, 7, 8, 9]
  })
}

fn random_step(edit rng: random.Rng) -> Step {
  (harvester, section, row) = (rng.below(2), rng.below(3), u8(rng.below(256)))
  (day, other_day) = (rng.below(11), rng.below(11))
  haul = Haul {
    section,
    day,
    wet_grams: rng.below(10),
    water: Water.all[rng.below(Water.all.size)],
  }

  match rng.below(29) {
    0..=6 => :land(harvester, haul, rng.below(4) == 0)
    7..=11 => :correct(row, Figures.all[rng.below(Figures.all.size)], haul)
    12 => :correct(row, :wet, Haul { ..haul, wet_grams: 0 })
    13 => :set_cap(row, rng.below(10))
    14 => :set_fallow(section, rng.below(3))
    15 => :license(harvester, section, day, other_day)
    16 => :revoke(row)
    17..=18 => :set_deadline(row, rng.below(10))
    19..=22 => :find(harvester, haul, rng.below(4) == 0)
    23 => :find(none, haul, false)
    24 => :add_season(day, other_day)
    25 => :remake_quota(row)
    else => :move_season(row, day, min(day + rng.below(4), 10))
  }
}

test "it agrees over a long run" {
  set_time_limit(5m)
  var rng = random.new(each(1, 2, 3))
  compare(model => {
    for _ in 0..250 { model.take_step(random_step(edit rng)) }
  })
}
