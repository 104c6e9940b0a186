import keys
import server/scenarios { Reply, anonymous }
import ./scene { with_small_shore }

with scenarios
with keys.Keys, KeyChecks = scene.server_keys()

// Returns the name that was refused.
fn unknown_name(reply: Reply) -> Text {
  expect reply.status() == 400 and reply.text_at("code") == "unknown_name"
  reply.text_at("field")
}

test "a filter that a list doesn't take is refused, and the first is named" {
  with_small_shore(shore => {
    max = shore.max
    for path in [
      "/landings?season_id=1",
      "/landings?season_id=",
      "/landings?limit=5&season_id=1&x=2",
      "/sections?season_id=1",
    ] {
      expect unknown_name(max.get(path)) == "season_id"
    }

    expect unknown_name(max.get("/quotas?overdrawn=true")) == "overdrawn"
    expect max.get("/quotas?season_id=1").int_at("items.size") == 1
    expect max.get("/landings?source=&limit=5").status() == 200
    expect max.get("/quotas/1?x=2").status() == 200
  })
}

test "a harvester's sections aren't listed for today when the day is given by a wrong name" {
  with_small_shore(shore => {
    path = "/me/sections?date=2026-06-01"
    expect unknown_name(shore.ann.client.get(path)) == "date"
    expect shore.max.get(path).status() == 403 and anonymous().get(path).status() == 401

    pages = scene.read_pages(shore.ann.client, "/me/sections?on=2026-06-01&", limit: 1)
    expect pages.map(page => page.int_at("items.0.section_id")) == [shore.skerry, shore.voe]
  })
}
