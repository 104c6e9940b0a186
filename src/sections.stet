// Managers keep the list of shore sections, and set each one's fallow period.
import error
import json { Json }
import sql { Row }
import server/db { Page, Tx }
import server/http { Created, Patch }
import server/row_ids { Id }
import server/verbs { Verbs }
import ./access { Manager, Sections, User }
import ./fields { FallowSeasons, Name, NamesOnly, NoFilter, Paging }

pub fn add_routes(edit router: http.Router<access.Bearer>) {
  router.read("GET /sections", list_sections)
  router.change("POST /sections", add_section)
  router.change("PATCH /sections/:id", change_section)
}

data Section is Json, Row { id: Id<Sections>, name: Name, fallow_seasons: FallowSeasons }
data Terms is Json { name: Name, fallow_seasons: FallowSeasons }

fn name_taken() -> error.Error {
  error.conflict("Another section has that name.", code: "name_taken")
}

fn list_sections(_: User, _names: NamesOnly<NoFilter>, paging: Paging) -> Page<Section> {
  db.page<Section>(access.sections(), "id", paging.page())
}

fn add_section(manager: Manager, edit tx: Tx, new: Terms) -> Created<Section> {
  Created(
    tx.execute_one<Section>("""
      insert into {manager.sections()} (name, fallow_seasons) values ({new.name}, {new.fallow_seasons})
      on conflict (name) do nothing returning *
      """)
      else fail name_taken()
  )
}

fn change_section(manager: Manager, edit tx: Tx, id: Int, patch: Patch<Terms>) -> Section {
  before = error.found(tx.find<Section>(manager.sections(), id))
  terms = patch.applied_to(Terms { name: before.name, fallow_seasons: before.fallow_seasons })

  // It's the manager's turn, so nobody can take the name before this commits.
  namesake =
    tx.one<Int>("select id from {access.sections()} where name = {terms.name} and id <> {id}")
  if namesake is not none { fail name_taken() }

  after = Section { id: before.id, name: terms.name, fallow_seasons: terms.fallow_seasons }
  tx.save(manager.sections(), before, after)
  after
}
