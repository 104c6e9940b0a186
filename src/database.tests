// Writes that no route should make, sent straight to the database.
import keys
import sql
import server/db { Db }
import server/scenarios
import server/test_db
import ./scene { add_person, post_correction, refusal_of }
import ./test_shore {
  Haul, ann_id, bo_id, ida_id, north, post_found_load, post_landing, with_shore,
}
import ./weights { Tonnes }

with scenarios
with keys.Keys, KeyChecks = scene.server_keys()

// Runs the statements in one transaction, and returns why it was refused.
fn outcome(statements: [Sql]) -> Text {
  with db.Pool = db.new_pool(), Db = test_db.of_scene() {
    db.transaction(tx => {
      for statement in statements { tx.execute(db.unchecked(statement)) }
    }) catch e {
      return "{e}"
    }
  }

  "saved"
}

// What the server would write for a landing, if it checked nothing. Each season's quota has its id,
// and `day` counts from 0 on the season's first.
fn land(
  harvester_id: Int,
  section_id: Int,
  season_id: Int,
  tonnes: Tonnes,
  day: Int = 0,
) -> List<Sql> {
  [
    """
      insert into landing (id, harvester_id, section_id, landed_on, wet_kg, water_fraction,
        season_id, quota_id, dry_tonnes)
      values (99, {harvester_id}, {section_id}, make_date({2024 + season_id}::int, 1, 1) + {day}::int,
        {tonnes}::numeric * 1000, 0, {season_id}, {season_id}, {tonnes}::numeric)
      """,
    """
      insert into charge (landing_id, section_id, landed_on, season_id, quota_id, dry_tonnes)
      select id, section_id, landed_on, season_id, quota_id, dry_tonnes from landing where id = 99
      """,
    "update quota set used_tonnes = used_tonnes + {tonnes}::numeric where id = {season_id}",
  ]
}

test "the database refuses a landing that breaks a rule" {
  with_shore(shore => {
    _ = post_landing(shore.ann, Haul { on: "2026-01-01", wet_kg: 500 })

    expect outcome(land(1, north, 2, 0.1)).contains("declared_landing_is_licensed")
    expect outcome(land(ann_id, north, each(1, 3), 0.1)).contains("declared_landing_keeps_rest")
    expect outcome(land(ann_id, north, 2, 1)).contains("declared_landing_fits_quota")
    expect outcome(land(ann_id, north, 2, 0.9)[..1]).contains("landing_is_charged")
    expect outcome(land(ann_id, north, 2, 0.9)[..2]).contains("quota_adds_up")
    expect outcome(land(ann_id, north, 2, 0.9)) == "saved"
  })
}

// The same for 0.1 tonnes from North on a season's first day, with any source and finding.
fn record(
  harvester_id: Int?,
  inspector_id: Int?,
  breaches: List<Text>?,
  season_id: Int = 2,
  source: Str = "found",
) -> List<Sql> {
  reason: Text? = if breaches is none { none } else { "On the pier" }
  listed = breaches.map(names => names.join(","))
  var statements = land(0, north, season_id, 0.1)
  statements[0] = """
    insert into landing (id, source, harvester_id, inspector_id, reason, breaches,
      section_id, landed_on, wet_kg, water_fraction, season_id, quota_id, dry_tonnes)
    values (99, {source}, {harvester_id}, {inspector_id}, {reason}, string_to_array({listed}::text, ','),
      1, make_date({2024 + season_id}::int, 1, 1), 100, 0, {season_id}, {season_id}, 0.1)
    """
  statements
}

test "the database takes a found load only from an inspector, and with just its breaches" {
  with_shore(shore => {
    shore.set_fallow(north, 0)
    for year in 2025..=2027 {
      _ = post_landing(shore.ann, Haul { on: "{year}-01-01", wet_kg: 5000 })
    }

    shore.set_fallow(north, 1)

    breaches: List<Text> = ["not_licensed", "resting", "cut_since", "over_quota"]
    wrong_lists = breaches.map(left_out => breaches.filter(breach => breach != left_out))
    for wrong in wrong_lists + [breaches.reversed()] {
      expect outcome(record(bo_id, ida_id, wrong)).contains("found_load_lists_its_breaches")
    }

    for blameless in [some(ann_id), none] {
      expect outcome(record(blameless, ida_id, breaches)).contains("found_load_lists_its_breaches")
    }

    expect outcome(record(bo_id, bo_id, breaches)).contains("found_load_is_by_inspector")
    expect outcome(record(bo_id, ida_id, breaches)) == "saved"
    expect outcome(["update landing set reason = 'None' where id = 99"])
      .contains("landing_is_final")
  })
}

test "the database gives a declaration no way round its rules, by a finding or another source" {
  with_shore(_ => {
    for unsuited in [
      record(none, none, none, source: "declared"),
      record(ann_id, ida_id, some([]), source: "declared"),
      record(ann_id, ida_id, some([]), source: "lost"),
      record(ann_id, none, none),
    ] {
      // That's how a broken check constraint is reported, here landing_suits_its_source.
      expect outcome(unsuited) == "a value is invalid"
    }

    expect outcome(record(ann_id, none, none, source: "declared")) == "saved"
  })
}

test "the database refuses a match between a found load and any other landing" {
  with_shore(shore => {
    shore.license(bo_id)
    _ = post_found_load(shore.ida, Haul { on: "2026-01-01" })
    _ = post_landing(shore.bo, Haul { on: "2026-01-01", wet_kg: 500 })

    for repeat in [
      land(ann_id, north, 2, 0.1),
      record(ann_id, ida_id, some([])),
      record(bo_id, ida_id, some([])),
    ] {
      expect outcome(repeat).contains("landing_is_not_counted_twice")
    }

    expect outcome(land(bo_id, north, 2, 0.1)) == "saved"
  })
}

// What the server would write for a correction of landing 1, if it checked nothing.
fn correct(
  section_id: Int,
  quota_id: Int,
  tonnes: Tonnes,
  day: Int = 0,
  overdraws: Bool = false,
) -> List<Sql> {
  [
    """
      with corrected as (
        insert into correction (landing_id, inspector_id, reason, overdraws, section_id, landed_on,
          wet_kg, water_fraction, season_id, quota_id, dry_tonnes)
        select 1, account.id, 'Checked', {overdraws}, {section_id}, starts_on + {day}::int,
          {tonnes}::numeric * 1000, 0, season_id, quota.id, {tonnes}::numeric
        from account, quota join season on season.id = season_id
        where role = 'inspector' and quota.id = {quota_id}
        returning section_id, landed_on, season_id, quota_id, dry_tonnes)
      update charge set (section_id, landed_on, season_id, quota_id, dry_tonnes) = (table corrected)
      where landing_id = 1
      """,
    """
      update quota
      set used_tonnes = (select coalesce(sum(dry_tonnes), 0) from charge where quota_id = quota.id)
      """,
  ]
}

test "the database refuses a landing or a correction that's dated outside its season" {
  with_shore(shore => {
    shore.set_fallow(north, 0)
    _ = post_landing(shore.ann)

    (outside, inside) = each((-1, 0), (304, 303))
    expect outcome(land(ann_id, north, 2, 0.1, day: outside)).contains("landing_is_in_season")
    expect outcome(land(ann_id, north, 2, 0.1, day: inside)) == "saved"
    weights: List<Tonnes> = [0.4, 0]
    for tonnes in weights {
      expect outcome(correct(north, 2, tonnes, day: outside)).contains("correction_is_in_season")
      expect outcome(correct(north, 2, tonnes, day: inside)) == "saved"
    }
  })
}

// A correction's section, quota and dry weight, and whether it overdraws.
type Attempt = (Int, Int, Tonnes, Bool)

test "the database refuses a correction whose flag is wrong, either way" {
  with_shore(shore => {
    shore.license(bo_id)
    reef = scene.new_section(shore.max, "Reef")
    small = scene.post_quota(shore.max, 3, [reef], 0.2).int_at("id")
    _ = post_landing(shore.ann, Haul { wet_kg: 2000 })
    _ = post_landing(shore.bo, Haul { wet_kg: 3000 })
    expect shore.max.patch("/quotas/3", `{"cap_tonnes":0.5}`).status() == 200

    // Quota 3 is now overdrawn with or without Ann's landing. The first correction is compared with
    // what she declared, and each later one with the one before.
    first: Attempt = each((north, 3, 0.4, false), (north, 3, 0.5, true), (reef, small, 0.3, true))
    attempts: List<Attempt> = [
      first,
      (north, 3, 0.7, true),
      (north, 3, 0.7, false),
      (north, 3, 0.6, false),
      (reef, small, 0.2, false),  // It fits exactly, though the quota that it left is still over.
      (north, 3, 0.1, true),      // It's lighter, but all of it is new to this quota.
      (north, 2, 1.1, true),
    ]

    for (section, quota, tonnes, overdraws) in attempts {
      expect outcome(correct(section, quota, tonnes, overdraws: not overdraws))
        .contains("correction_flags_overdraw")
      expect outcome(correct(section, quota, tonnes, overdraws: overdraws)) == "saved"
    }
  })
}

fn copy_correction(inspector_id: Int, wet_kg: Int) -> Sql {
  """
    insert into correction (landing_id, inspector_id, reason, overdraws, section_id, landed_on,
      wet_kg, water_fraction, season_id, quota_id, dry_tonnes)
    select landing_id, {inspector_id}, reason, overdraws, section_id, landed_on,
      {wet_kg}::bigint, 0, season_id, quota_id, {wet_kg}::bigint / 1000.0
    from correction
    """
}

test "the database keeps the record as it was written, and the balance in step with it" {
  with_shore(shore => {
    id = post_landing(shore.ann).int_at("id")
    expect post_correction(shore.ida, id, `"wet_kg":2000`).int_at("inspector_id") == ida_id

    expect outcome(["update landing set declared_at = now()"]).contains("landing_is_final")
    expect outcome(["update correction set reason = 'none'"]).contains("correction_is_final")
    expect outcome(["delete from charge", "update quota set used_tonnes = 0"])
      .contains("charge_is_kept")
    expect outcome(["update quota set used_tonnes = 0"]).contains("quota_adds_up")
    expect outcome(["update charge set dry_tonnes = 0", "update quota set used_tonnes = 0"])
      .contains("charge_follows_the_record")

    expect outcome([copy_correction(ann_id, 400)]).contains("correction_is_by_inspector")
    expect outcome([copy_correction(ida_id, 600)]).contains("charge_follows_the_record")
    expect outcome([copy_correction(ida_id, 400)]) == "saved"
  })
}

test "the database deletes no landing or correction, even if the balances would still add up" {
  with_shore(shore => {
    shore.license(bo_id)
    _ = post_landing(shore.ann)
    erase: List<Sql> = [
      "with uncharged as (delete from charge) delete from landing",
      "update quota set used_tonnes = 0",
    ]
    expect outcome(erase).contains("landing_is_kept")

    // No other rule stands in the way of this, since the charge stays.
    blame_bo: Sql = """
      with gone as (delete from landing returning *)
      insert into landing
      select id, {bo_id}, declared_at, section_id, landed_on, wet_kg, water_fraction,
        season_id, quota_id, dry_tonnes
      from gone
      """
    expect outcome([blame_bo]).contains("landing_is_kept")

    // Nor of deleting this correction, which leaves the dry weight as it was.
    _ = post_correction(shore.ida, 1, `"wet_kg":2000,"water_fraction":0.9`)
    record = shore.ann.get("/landings/1").body
    expect outcome(["delete from correction"]).contains("correction_is_kept")
    expect outcome(["truncate correction"]) == "it failed"
    expect outcome(["truncate quota cascade"]) == "it failed"
    expect shore.ann.get("/landings/1").body == record
  })
}

test "a new landing can't take over another's charge, and leave that one free" {
  with_shore(shore => {
    shore.license(bo_id)
    _ = post_landing(shore.ann, Haul { on: "2027-01-01", wet_kg: 500 })
    uncharged = land(bo_id, north, 3, 0.1)[0]
    expect outcome([uncharged, "update charge set landing_id = 99"])
      .contains("charge_keeps_its_landing")
  })
}

// The first release could leave this: a landing of 1 March that was voided, and whose season was
// then cut short. Each statement is a transaction.
const stranded_landing: Sql = """
  insert into account (name, role) values ('ann', 'harvester'), ('ida', 'inspector');
  insert into season values (1, 'Winter', '2027-01-01', '2027-03-31');
  insert into section values (default, 'Skerry', 0);
  insert into license values (default, 2, 1, '2027-01-01', '2027-12-31', 1);
  insert into quota values (default, 1, 'Kelp', 10, 0);
  insert into quota_section values (1, 1, 1);
  with landed as (insert into landing values (default, 2, default, 1, '2027-03-01', 1000, 0, 1, 1, 1)),
    charged as (insert into charge values (1, 1, '2027-03-01', 1, 1, 1))
  update quota set used_tonnes = 1;
  with voided as (
      insert into correction values (default, 1, 3, default, 'Void', false, 1, '2027-03-01', 0, 0, 1, 1, 0)),
    refunded as (update charge set dry_tonnes = 0)
  update quota set used_tonnes = 0;
  update season set ends_on = '2027-02-28'
  """

test "a voided landing that's already outside its season blocks nothing, and can be brought back" {
  scene.with_first_database([stranded_landing], () => {
    (max, ivo) = (add_person("max", :manager).client, add_person("ivo", :inspector).client)
    expect max.patch("/seasons/1", `{"name":"Short winter"}`).status() == 200
    expect refusal_of(post_correction(ivo, 1, `"wet_kg":1000`)) == "409 no_quota"

    expect max.patch("/seasons/1", `{"ends_on":"2027-03-01"}`).status() == 200
    expect refusal_of(max.patch("/seasons/1", `{"ends_on":"2027-02-28"}`))
      == "409 landing_outside_season"
    expect post_correction(ivo, 1, `"wet_kg":1000`).status() == 201
  })
}

test "a landing from before there were found loads is a declared one" {
  scene.with_first_database([stranded_landing], () => {
    shown = add_person("max", :manager).client.get("/landings/1")
    expect shown.text_at("source") == "declared" and shown.json_at("finding") == "null"
  })
}

// The ways to give season 3 another first day. Renumbering needs it to be the last.
type Rewrite = update | upsert | delete_and_add | renumber_and_add

fn start_season_on(rewrite: Rewrite, day: Int) -> Sql {
  moved: Sql = "select 3, 'Moved', date '2027-02-01' + {day}::int, date '2027-10-31'"
  match rewrite {
    :update => "update season set (id, name, starts_on, ends_on) = ({moved}) where id = 3"
    :upsert =>
      "insert into season {moved} on conflict (id) do update set starts_on = excluded.starts_on"
    :delete_and_add => """
      with gone as (delete from season where id = 3 returning id) insert into season {moved} from gone
      """
    :renumber_and_add => """
      with later as (
        update season set id = 4, starts_on = '2028-01-01', ends_on = '2028-12-31' where id = 3
        returning id)
      insert into season {moved} from later
      """
  }
}

test "however a season's row is rewritten, its landings stay in it, even voided ones" {
  set_time_limit(5m)
  with_shore(shore => {
    // A season with no landings may be deleted or moved.
    expect outcome([start_season_on(:delete_and_add, -1)]) == "saved"
    scene.set_deadline(shore.max, 3, within_days: 28)
    expect post_landing(shore.ann, Haul { on: "2027-02-01" }).status() == 201
    if each(false, true) {
      expect post_correction(shore.ida, 1, `"wet_kg":0`).status() == 201
    }

    refusal = "That would leave a landing outside its season."
    expect outcome([start_season_on(each(Rewrite.all), 1)]) == refusal
    expect outcome([start_season_on(:update, 0)]) == "saved"
    expect post_correction(shore.ida, 1, `"wet_kg":1`).status() == 201

    // Nor does it help that the season is no longer the last.
    shore.add_season(2028)
    expect outcome([start_season_on(:delete_and_add, 1)]) == refusal
    expect post_correction(shore.ida, 1, `"wet_kg":0`).status() == 201
  })
}

// Postgres searches each foreign key to a row as it deletes that row, while every other writer
// waits. This finds the keys by itself, including any that's added later.
test "whatever refers to a row that can be deleted is found by an index" {
  scene.with_server(() => {
    never_deleted: List<Text> = ["account", "season", "section", "landing"]
    for (method, pattern) in scenarios.served_routes() {
      expect method != "DELETE" or not never_deleted.any(table => pattern == "/{table}s/:id")
    }

    unindexed = test_db.rows("""
      select conname::text from pg_constraint
      where contype = 'f' and confrelid::regclass::text <> all({never_deleted}::text[])
        and not exists (
          select 1 from pg_index
          where indrelid = conrelid and indisvalid and indpred is null
            and indkey[0] = any(conkey) and indkey::int2[] @> conkey)
      order by conname
      """)
    expect unindexed == []
  })
}
