// Managers keep the calendar of seasons. Their ids count up from 1 in the order of their dates,
// with no gaps, so the difference of two ids is how many seasons apart they are.
import error
import json { Json }
import sql { Row }
import time { Date }
import server/db { Page, Tx }
import server/http { Created, Patch }
import server/row
import server/row_ids { Id }
import server/verbs { Verbs }
import ./access { Manager, Seasons, User }
import ./fields { DaysToDeclare, Name, NamesOnly, NoFilter, Paging }

pub fn add_routes(edit router: http.Router<access.Bearer>) {
  router.read("GET /seasons", list_seasons)
  router.change("POST /seasons", add_season)
  router.change("PATCH /seasons/:id", change_season)
}

data Season is Json, Row {
  id: Id<Seasons>,
  name: Name,
  starts_on: Date,
  ends_on: Date,
  declare_within_days: DaysToDeclare,
}

// Both dates are in the season.
data Terms is Json {
  name: Name,
  starts_on: Date,
  ends_on: Date,
  declare_within_days: DaysToDeclare = 7,
}

fn Terms.check(self) {
  if @ends_on < @starts_on {
    fail error.bad_request("A season can't end before it starts.", code: "dates_reversed")
  }
}

fn Terms.as_season(self, id: Id<Seasons>) -> Season {
  Season {
    id,
    name: @name,
    starts_on: @starts_on,
    ends_on: @ends_on,
    declare_within_days: @declare_within_days,
  }
}

fn list_seasons(_: User, _names: NamesOnly<NoFilter>, paging: Paging) -> Page<Season> {
  db.page<Season>(access.seasons(), "id", paging.page())
}

fn add_season(manager: Manager, edit tx: Tx, new: Terms) -> Created<Season> {
  new.check()
  id = row.required(tx.one<Int>("select coalesce(max(id), 0) + 1 from {access.seasons()}"))
  season = new.as_season(Id(id))
  tx.insert(manager.seasons(), season)
  check_order(edit tx, id, new)
  Created(season)
}

fn change_season(manager: Manager, edit tx: Tx, id: Int, patch: Patch<Terms>) -> Season {
  before = error.found(tx.find<Season>(manager.seasons(), id))
  terms = patch.applied_to(Terms {
    name: before.name,
    starts_on: before.starts_on,
    ends_on: before.ends_on,
    declare_within_days: before.declare_within_days,
  })

  terms.check()
  after = terms.as_season(before.id)
  tx.save(manager.seasons(), before, after)
  check_order(edit tx, id, terms)
  check_landings_stay(manager, edit tx, before, terms)
  after
}

// ## Conflicts
// The database would refuse these too, but with no code. They're checked after the write, so that
// a value which it can't hold still gets 400 first.

fn check_order(edit tx: Tx, id: Int, terms: Terms) {
  clash = tx.one<Int>("""
    select id from {access.seasons()}
    where (id < {id} and ends_on >= {terms.starts_on}) or (id > {id} and starts_on <= {terms.ends_on})
    limit 1
    """)
  if clash is not none {
    fail error.conflict(
      "Each season has to start after the one before it ends.",
      code: "seasons_out_of_order",
    )
  }
}

// Voided landings count, apart from any that an earlier release had already left outside.
fn check_landings_stay(manager: Manager, edit tx: Tx, before: Season, terms: Terms) {
  would_leave_one = row.required(tx.one<Bool>("""
    select coalesce(min(landed_on) < {terms.starts_on} or max(landed_on) > {terms.ends_on}, false)
    from {manager.charges()}
    where season_id = {before.id} and landed_on between {before.starts_on} and {before.ends_on}
    """))
  if would_leave_one {
    fail error.conflict(
      "That would leave a landing outside its season.",
      code: "landing_outside_season",
    )
  }
}
