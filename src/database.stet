// The tables, and the rules that the database keeps whichever route or program writes to it.
//
// The steps below are a history, so some have since been undone, and are marked DROPPED. This is
// what's in force today, besides each table's keys and checks. Keep it true when you add a step.
//
// account, section, license and quota_section have no rules.
//
// season, which gained `declare_within_days` under "Deadlines"
//   seasons_follow_each_other          Each starts after the one before it ends.
//   season_keeps_every_landing         Its dates can't move off a landing, even a voided one.
//   season_with_landings_is_kept       It can't be deleted once it has a landing,
//   season_with_landings_keeps_its_id  or be renumbered.
//
// quota
//   quota_adds_up                      What's been used is the sum of its charges.
//
// landing, which gained its source and finding under "Found loads", and then `another_load`
//   landing_is_final, landing_is_kept  It never changes or goes away.
//   landing_is_charged                 It's saved with its charge.
//   landing_is_in_season               It's dated in the season that it's charged to.
//   landing_is_not_counted_twice       A found load has no match, without `another_load`.
//   declared_landing_is_licensed       A declaration has a license,
//   declared_landing_fits_quota        fits its quota,
//   declared_landing_keeps_rest        and leaves a full rest on each side.
//   found_load_is_by_inspector         A found load names an inspector,
//   found_load_lists_its_breaches      and has the right breaches.
//
// charge, which is what each landing counts against now
//   charge_is_kept                     It never goes away,
//   charge_keeps_its_landing           or passes to another landing.
//   charge_follows_the_record          It has the landing's figures, as last corrected.
//
// correction
//   correction_is_final                It never changes,
//   correction_is_kept                 or goes away.
//   correction_is_by_inspector         It names an inspector.
//   correction_is_in_season            It's dated in the season that it's charged to.
//   correction_flags_overdraw          Its `overdraws` is right.
import server/db
import server/db_rules
import server/idempotency_sql

pub type Migrations {}

// At startup the server runs any of these that it hasn't run before. To change a table, add a step
// at the end, and never edit one that has run.
pub Migrations is db.Schema {
  steps = [
    // ## Idempotency keys and accounts

    db.app_id("58f27d4f12d9c32f"),
    idempotency_sql.create_table,
    db.step(
      "create_account",
      """
        create table account (
          id bigserial primary key,
          name text not null,
          role text not null check (role in ('harvester', 'inspector', 'manager', 'admin')),
          token_hash bytea unique);
        insert into account (name, role) values ('admin', 'admin')
        """,
    ),

    // ## Seasons, sections, licenses and quotas

    db.step(
      "create_season",
      """
        create table season (
          id bigint primary key,
          name text not null,
          starts_on date not null,
          ends_on date not null check (ends_on >= starts_on))
        """,
    ),
    db_rules.always(
      "seasons_follow_each_other",
      "season",
      """
        id = 1 or exists (
          select 1 from season earlier
          where earlier.id = season.id - 1 and earlier.ends_on < season.starts_on)
        """,
      message: "Each season has to start after the one before it ends.",
    ),
    db.step(
      "create_section",
      """
        create table section (
          id bigserial primary key,
          name text not null unique,
          fallow_seasons integer not null check (fallow_seasons between 0 and 1000))
        """,
    ),
    db.step(
      "create_license",
      """
        create table license (
          id bigserial primary key,
          harvester_id bigint not null references account,
          section_id bigint not null references section,
          valid_from date not null,
          valid_until date not null check (valid_until >= valid_from),
          issued_by bigint not null references account,
          revoked_at timestamptz);
        create index license_by_harvester on license (harvester_id, section_id);
        create index license_by_section on license (section_id, id)
        """,
    ),
    db.step(
      "create_quota",
      """
        create table quota (
          id bigserial primary key,
          season_id bigint not null references season,
          name text not null,
          cap_tonnes numeric(18, 6) not null check (cap_tonnes >= 0),
          used_tonnes numeric(18, 6) not null default 0 check (used_tonnes >= 0),
          unique (season_id, id));
        create table quota_section (
          quota_id bigint not null,
          season_id bigint not null,
          section_id bigint not null references section,
          primary key (section_id, season_id),
          unique (quota_id, section_id, season_id),
          foreign key (season_id, quota_id) references quota (season_id, id))
        """,
    ),

    // ## Landings and their charges

    db.step(
      "create_landing",
      """
        create table landing (
          id bigserial primary key,
          harvester_id bigint not null references account,
          declared_at timestamptz not null default now(),
          section_id bigint not null,
          landed_on date not null,
          wet_kg numeric(12, 3) not null check (wet_kg > 0),
          water_fraction numeric(4, 4) not null check (water_fraction >= 0),
          season_id bigint not null,
          quota_id bigint not null,
          dry_tonnes numeric(12, 6) not null
            check (dry_tonnes * 1000000 = ceil(wet_kg * 1000 * (1 - water_fraction))),
          foreign key (quota_id, section_id, season_id)
            references quota_section (quota_id, section_id, season_id));
        create index landing_by_harvester on landing (harvester_id, id);
        create table charge (
          landing_id bigint primary key references landing,
          section_id bigint not null,
          landed_on date not null,
          season_id bigint not null,
          quota_id bigint not null,
          dry_tonnes numeric(12, 6) not null check (dry_tonnes >= 0),
          foreign key (quota_id, section_id, season_id)
            references quota_section (quota_id, section_id, season_id));
        create index charge_by_quota on charge (quota_id, landing_id) include (dry_tonnes)
        """,
    ),
    db_rules.on_update("landing_is_final", "landing", "false"),
    db_rules.on_delete("landing_is_kept", "landing", "false"),
    db_rules.on_delete("charge_is_kept", "charge", "false"),
    // DROPPED. declared_landing_is_licensed took its place.
    db_rules.on_insert(
      "landing_is_licensed",
      "landing",
      """
        exists (
          select 1 from license
          where harvester_id = new.harvester_id and section_id = new.section_id
            and revoked_at is null and new.landed_on between valid_from and valid_until)
        """,
    ),
    db_rules.on_insert(
      "landing_is_charged",
      "landing",
      """
        exists (
          select 1 from charge
          where landing_id = new.id and quota_id = new.quota_id and dry_tonnes = new.dry_tonnes)
        """,
    ),
    // DROPPED. declared_landing_fits_quota took its place.
    db_rules.on_insert(
      "landing_fits_quota",
      "landing",
      "exists (select 1 from quota where id = new.quota_id and used_tonnes <= cap_tonnes)",
    ),
    db_rules.always(
      "quota_adds_up",
      "quota",
      "used_tonnes = (select coalesce(sum(dry_tonnes), 0) from charge where quota_id = quota.id)",
    ),
    // DROPPED. season_keeps_every_landing took its place.
    db_rules.on_update(
      "season_keeps_its_landings",
      "season",
      """
        not exists (
          select 1 from charge
          where season_id = new.id and dry_tonnes > 0
            and landed_on not between new.starts_on and new.ends_on)
        """,
      message: "That would leave a landing outside its season.",
    ),
    db.step(
      "index_cuts",
      "create index charge_by_section on charge (section_id, season_id) where dry_tonnes > 0",
    ),
    // DROPPED. declared_landing_keeps_rest took its place.
    db_rules.on_insert(
      "landing_keeps_rest",
      "landing",
      """
        not exists (
          select 1 from section join charge on charge.section_id = section.id
          where section.id = new.section_id and charge.dry_tonnes > 0
            and charge.season_id <> new.season_id
            and charge.season_id between new.season_id - section.fallow_seasons
              and new.season_id + section.fallow_seasons)
        """,
    ),

    // ## Corrections

    db.step(
      "create_correction",
      """
        create table correction (
          id bigserial primary key,
          landing_id bigint not null references landing,
          inspector_id bigint not null references account,
          corrected_at timestamptz not null default now(),
          reason text not null,
          overdraws boolean not null,
          section_id bigint not null,
          landed_on date not null,
          wet_kg numeric(12, 3) not null check (wet_kg >= 0),
          water_fraction numeric(4, 4) not null check (water_fraction >= 0),
          season_id bigint not null,
          quota_id bigint not null,
          dry_tonnes numeric(12, 6) not null
            check (dry_tonnes * 1000000 = ceil(wet_kg * 1000 * (1 - water_fraction))),
          foreign key (quota_id, section_id, season_id)
            references quota_section (quota_id, section_id, season_id));
        create index correction_by_landing on correction (landing_id, id)
        """,
    ),
    db_rules.on_update("correction_is_final", "correction", "false"),
    db_rules.on_delete("correction_is_kept", "correction", "false"),
    db_rules.on_insert(
      "correction_is_by_inspector",
      "correction",
      "exists (select 1 from account where id = new.inspector_id and role = 'inspector')",
    ),
    db_rules.always(
      "charge_follows_the_record",
      "charge",
      """
        coalesce(
          (select (c.section_id, c.landed_on, c.quota_id, c.dry_tonnes)
              = (charge.section_id, charge.landed_on, charge.quota_id, charge.dry_tonnes)
            from correction c where c.landing_id = charge.landing_id order by c.id desc limit 1),
          (select (l.section_id, l.landed_on, l.quota_id, l.dry_tonnes)
              = (charge.section_id, charge.landed_on, charge.quota_id, charge.dry_tonnes)
            from landing l where l.id = charge.landing_id))
        """,
    ),

    // ## Tighter rules on dates, charges and flags
    // The first release ended just before this.

    // The rule that this replaces let voided landings fall outside their season. One that already
    // has mustn't block every later change to that season.
    db_rules.on_update(
      "season_keeps_every_landing",
      "season",
      """
        not exists (
          select 1 from charge
          where season_id = new.id and landed_on not between new.starts_on and new.ends_on
            and (dry_tonnes > 0 or landed_on between old.starts_on and old.ends_on))
        """,
      message: "That would leave a landing outside its season.",
    ).ignorable(),
    db_rules.drop("season_keeps_its_landings").ignorable(),
    // The rules about rests and caps go by `season_id`, so that has to agree with the date.
    db_rules.on_insert(
      "landing_is_in_season",
      "landing",
      """
        exists (
          select 1 from season
          where id = new.season_id and new.landed_on between starts_on and ends_on)
        """,
    ).ignorable(),
    db_rules.on_insert(
      "correction_is_in_season",
      "correction",
      """
        exists (
          select 1 from season
          where id = new.season_id and new.landed_on between starts_on and ends_on)
        """,
    ).ignorable(),
    db_rules.on_update("charge_keeps_its_landing", "charge", "new.landing_id = old.landing_id")
      .ignorable(),
    // The `coalesce` is what the landing took from this quota before the correction. The balance is
    // read at the commit, so a correction needs a transaction of its own.
    db_rules.on_insert(
      "correction_flags_overdraw",
      "correction",
      """
        new.overdraws = (
          exists (select 1 from quota where id = new.quota_id and used_tonnes > cap_tonnes)
          and new.dry_tonnes > coalesce(
            (select case when c.quota_id = new.quota_id then c.dry_tonnes else 0 end
              from correction c where c.landing_id = new.landing_id and c.id < new.id
              order by c.id desc limit 1),
            (select case when l.quota_id = new.quota_id then l.dry_tonnes else 0 end
              from landing l where l.id = new.landing_id)))
        """,
    ).ignorable(),
    // season_keeps_every_landing only sees updates, so a season that has landings has to stay the
    // same row.
    db_rules.on_delete(
      "season_with_landings_is_kept",
      "season",
      "not exists (select 1 from charge where season_id = old.id)",
      message: "That would leave a landing outside its season.",
    ).ignorable(),
    db_rules.on_update(
      "season_with_landings_keeps_its_id",
      "season",
      "new.id = old.id or not exists (select 1 from charge where season_id = old.id)",
      message: "That would leave a landing outside its season.",
    ).ignorable(),

    // ## Deadlines

    // An older build would accept late declarations, so this one isn't ignorable.
    db.step(
      "add_season_declare_within_days",
      """
        alter table season add column declare_within_days integer not null default 7
          check (declare_within_days between 0 and 10000)
        """,
    ),

    // ## Found loads

    // A finding is part of its landing's row, so landing_is_final and landing_is_kept cover it.
    db.step(
      "add_found_loads",
      """
        alter table landing
          alter column harvester_id drop not null,
          add column source text not null default 'declared',
          add column inspector_id bigint references account,
          add column reason text,
          add column breaches text[],
          add constraint landing_suits_its_source check (
            (source = 'found' and num_nulls(inspector_id, reason, breaches) = 0)
            or (source = 'declared' and harvester_id is not null
              and num_nonnulls(inspector_id, reason, breaches) = 0))
        """,
    ),
    db_rules.on_insert(
      "found_load_is_by_inspector",
      "landing",
      """
        new.source = 'declared'
          or exists (select 1 from account where id = new.inspector_id and role = 'inspector')
        """,
    ),
    // The database doesn't know the shore's date, so it takes the writer's word for `too_late`. The
    // balance is read at the commit, so a found load needs a transaction of its own.
    db_rules.on_insert(
      "found_load_lists_its_breaches",
      "landing",
      """
        new.source = 'declared' or new.breaches = array_remove(array[
          case when new.harvester_id is not null and not exists (
            select 1 from license
            where harvester_id = new.harvester_id and section_id = new.section_id
              and revoked_at is null and new.landed_on between valid_from and valid_until)
          then 'not_licensed' end,
          case when 'too_late' = any(new.breaches) then 'too_late' end,
          case when exists (
            select 1 from section join charge on charge.section_id = section.id
            where section.id = new.section_id and charge.dry_tonnes > 0
              and charge.season_id between new.season_id - section.fallow_seasons
                and new.season_id - 1)
          then 'resting' end,
          case when exists (
            select 1 from section join charge on charge.section_id = section.id
            where section.id = new.section_id and charge.dry_tonnes > 0
              and charge.season_id between new.season_id + 1
                and new.season_id + section.fallow_seasons)
          then 'cut_since' end,
          case when exists (select 1 from quota where id = new.quota_id and used_tonnes > cap_tonnes)
          then 'over_quota' end
        ], null)
        """,
    ),
    // These three are the rules that they replace, with found loads let off.
    db_rules.on_insert(
      "declared_landing_is_licensed",
      "landing",
      """
        new.source = 'found' or exists (
          select 1 from license
          where harvester_id = new.harvester_id and section_id = new.section_id
            and revoked_at is null and new.landed_on between valid_from and valid_until)
        """,
    ),
    db_rules.on_insert(
      "declared_landing_fits_quota",
      "landing",
      """
        new.source = 'found'
          or exists (select 1 from quota where id = new.quota_id and used_tonnes <= cap_tonnes)
        """,
    ),
    db_rules.on_insert(
      "declared_landing_keeps_rest",
      "landing",
      """
        new.source = 'found' or not exists (
          select 1 from section join charge on charge.section_id = section.id
          where section.id = new.section_id and charge.dry_tonnes > 0
            and charge.season_id <> new.season_id
            and charge.season_id between new.season_id - section.fallow_seasons
              and new.season_id + section.fallow_seasons)
        """,
    ),
    db_rules.drop("landing_is_licensed"),
    db_rules.drop("landing_fits_quota"),
    db_rules.drop("landing_keeps_rest"),

    // ## Matching loads

    db.step(
      "add_landing_another_load",
      "alter table landing add column another_load boolean not null default false",
    ),
    db.step(
      "index_charges_by_day",
      "create index concurrently if not exists charge_by_day on charge (landed_on, section_id)",
    ),
    db.step(
      "index_found_loads",
      """
        create index concurrently if not exists found_load_by_harvester on landing (harvester_id, id)
        where source = 'found'
        """,
    ),
    db_rules.on_insert(
      "landing_is_not_counted_twice",
      "landing",
      """
        new.another_load or not exists (
          select 1 from landing other join charge on charge.landing_id = other.id
          where other.harvester_id = new.harvester_id and other.id <> new.id
            and charge.section_id = new.section_id and charge.landed_on = new.landed_on
            and charge.dry_tonnes > 0 and (new.source = 'found' or other.source = 'found'))
        """,
    ),

    // ## Indexes for deleting a quota

    // Deleting a quota looks in these three tables for each of its sections.
    db.step(
      "index_landings_by_quota_section",
      """
        create index concurrently if not exists landing_by_quota_section
        on landing (quota_id, section_id, season_id)
        """,
    ),
    db.step(
      "index_charges_by_quota_section",
      """
        create index concurrently if not exists charge_by_quota_section
        on charge (quota_id, section_id, season_id)
        """,
    ),
    db.step(
      "index_corrections_by_quota_section",
      """
        create index concurrently if not exists correction_by_quota_section
        on correction (quota_id, section_id, season_id)
        """,
    ),
  ]
}
