import keys
import server/scenarios { anonymous }
import ./scene { refusal_of }
import ./test_shore { bo_id, north, post_landing, south, with_shore }

with scenarios
with keys.Keys, KeyChecks = scene.server_keys()

test "a filter that a list doesn't take is refused, and the first is named" {
  with_shore(shore => {
    max = shore.max
    for path in [
      "/landings?season_id=1",
      "/landings?season_id=",
      "/landings?limit=5&season_id=1&x=2",
      "/sections?season_id=1",
    ] {
      expect refusal_of(max.get(path)) == "400 unknown_name season_id"
    }

    expect refusal_of(max.get("/quotas?overdrawn=true")) == "400 unknown_name overdrawn"
    expect max.get("/quotas?season_id=1").int_at("items.size") == 1
    expect max.get("/landings?source=&limit=5").status() == 200
    expect max.get("/quotas/1?x=2").status() == 200
  })
}

test "a harvester's sections aren't listed for today when the day is given by a wrong name" {
  with_shore(shore => {
    shore.license(bo_id, "2026-01-01", "2026-12-31")
    path = "/me/sections?date=2026-06-01"
    expect refusal_of(shore.bo.get(path)) == "400 unknown_name date"
    expect refusal_of(shore.max.get(path)) == "403 wrong_role"
      and anonymous().get(path).status() == 401

    pages = scene.read_pages(shore.bo, "/me/sections?on=2026-06-01&", limit: 1)
    expect pages.map(page => page.int_at("items.0.section_id")) == [north, south]
  })
}

test "a page's limit is from 1 to 200" {
  with_shore(shore => {
    expect shore.max.get("/sections?limit=200").status() == 200
    for limit in [201, 0] {
      expect refusal_of(shore.max.get("/sections?limit={limit}")) == "400 limit"
    }
  })
}

// What README.md says that each list takes, besides `after` and `limit`.
fn filters_of(list: Str) -> List<Text> {
  match list {
    "/landings" => ["harvester_id", "quota_id", "source", "section_id", "from", "to"]
    "/corrections" => ["landing_id", "overdraws"]
    "/licenses" => ["harvester_id", "section_id"]
    "/quotas" => ["season_id", "is_overdrawn"]
    "/me/sections" => ["on"]
    else => []
  }
}

// This finds each list by itself, including any that's added later.
test "no list is answered with part of its query ignored" {
  with_shore(shore => {
    ann = shore.ann
    expect post_landing(ann).int_at("id") == 1
    reads = scenarios.served_routes()
      .filter(((method, _)) => method == "GET")
      .map(((_, pattern)) => pattern.replace(":id", "1"))
    lists = reads.filter(path => ann.get(path).body.starts_with(`{"items":`))
    expect lists.size >= 8

    strays: List<Text> = ["x", "Limit", "limit[]", "limit.x", "filter"]
    names = Set.of(lists.flat_map(list => filters_of(list)) + strays).keys()
    for list in lists {
      taken = filters_of(list) + ["after", "limit"]
      for name in names.filter(name => not taken.has(name)) {
        for query in ["{name}=1", "{name}=", name, "limit=0&{name}=1&{name}=2&y=3"] {
          expect (list, refusal_of(ann.get("{list}?{query}"))) == (list, "400 unknown_name {name}")
        }
      }

      // A name that it takes is read, since a value that means nothing is refused.
      for name in taken {
        refusal = ann.get("{list}?{name}=!")
        expect refusal.text_at("error").starts_with(name)
        expect not refusal.contains("unknown_name")
      }

      expect ann.get("{list}?&%6Cimit=1&").status() == 200
      expect refusal_of(ann.get("{list}?%78+%C3%A9=1")) == "400 unknown_name x é"
      for odd in ["=1", "%FF=1", "%00", "%", "?limit=1", "x".repeat(1000)] {
        expect refusal_of(ann.get("{list}?{odd}")).starts_with("400 unknown_name")
      }
    }

    for other in reads.filter(path => not lists.has(path)) {
      expect ann.get("{other}?x=1").status() == 200
    }
  })
}
