// Repeats a write on every route, once the records have moved on from how it left them.
import keys
import server/scenarios { Reply, TestClient }
import ./scene { add_person, refusal_of, tables }
import ./test_shore { Haul, Shore, bo_id, post_landing, with_shore }

with scenarios
with keys.Keys, KeyChecks = scene.server_keys()

data Write { client: TestClient, route: Text, id: Int = 1, members: Text = "" }

fn Write.send(self, key: Str) -> Reply {
  (method, pattern) = @route.cut(' ')
  path = (pattern else panic("a route has a path")).replace(":id", "{@id}")
  body = if @members.is_empty() { "" } else { "\{{@members.replace("'", "\"")}}" }
  @client.with_header("idempotency-key", key).call(method, path, body)
}

// Round 2 overwrites all that it can of round 1's changes.
fn writes(shore: Shore, account_id: Int, round: Int) -> List<Write> {
  (admin, max, ida, year) = (scene.admin(), shore.max, shore.ida, 2030 + round)
  name = "'name':'Round {round}'"
  load = "'section_id':1,'landed_on':'2027-02-0{round}','wet_kg':1,'water_fraction':0"
  season = "{name},'starts_on':'{year}-01-01','ends_on':'{year}-12-31'"
  quota = "{name},'season_id':{3 + round},'cap_tonnes':1,'section_ids':[1]"
  license = "'harvester_id':{account_id},'section_id':1"
  dates = "'valid_from':'{year}-01-01','valid_until':'{year}-12-31'"
  correction = "'reason':'Weighed again','wet_kg':{1 + round}"
  [
    Write { client: admin, route: "POST /accounts", members: "{name},'role':'harvester'" },
    Write { client: admin, route: "DELETE /accounts/:id/token", id: account_id },
    Write { client: admin, route: "POST /accounts/:id/token", id: account_id },
    Write { client: max, route: "POST /seasons", members: season },
    Write { client: max, route: "PATCH /seasons/:id", members: name },
    Write { client: max, route: "POST /sections", members: "{name},'fallow_seasons':0" },
    Write { client: max, route: "PATCH /sections/:id", members: "'fallow_seasons':{round}" },
    Write { client: max, route: "POST /licenses", members: "{license},{dates}" },
    Write { client: max, route: "POST /licenses/:id/revoke", id: 2 + round },
    Write { client: max, route: "POST /quotas", members: quota },
    Write { client: max, route: "PATCH /quotas/:id", id: 3, members: name },
    Write { client: max, route: "DELETE /quotas/:id", id: round },
    Write { client: shore.ann, route: "POST /landings", members: load },
    Write { client: ida, route: "POST /found-loads", members: "{load},'reason':'On the pier'" },
    Write { client: ida, route: "POST /landings/:id/corrections", members: correction },
  ]
}

test "a saved write changes nothing when it's repeated within the day, on any route" {
  with_shore(shore => {
    shore.license(bo_id)
    cy = add_person("cy", :harvester).id
    originals = writes(shore, cy, round: 1)

    // A route that's added later fails here, until it has a write above.
    served = scenarios.served_routes().map(((method, pattern)) => "{method} {pattern}")
    expect originals.map(write => write.route).sorted()
      == served.filter(route => not route.starts_with("GET ")).sorted()

    firsts = originals.map(write => write.send(key: "1 {write.route}"))
    seconds = writes(shore, cy, round: 2).map(write => write.send(key: "2 {write.route}"))
    expect (firsts + seconds).all(reply => reply.status() is 200 | 201 | 204)

    scenarios.move_clock(23h)
    before = tables()
    for at, write in originals {
      again = write.send(key: "1 {write.route}")
      expect (write.route, tables()) == (write.route, before)
      if write.route == "POST /accounts/:id/token" {
        expect refusal_of(again) == "409 already_done"
      } else {
        expect (again.status(), again.body) == (firsts[at].status(), firsts[at].body)
      }
    }
  })
}

test "a repeat doesn't show a quota that has since been deleted, or make it again" {
  with_shore(shore => {
    reef = scene.new_section(shore.max, "Reef")
    retrying = shore.max.with_header("idempotency-key", "quota 1")
    id = scene.post_quota(retrying, 3, [reef], 1).int_at("id")
    expect shore.max.delete("/quotas/{id}").status() == 204

    before = tables()
    again = scene.post_quota(retrying, 3, [reef], 1)
    expect refusal_of(again) == "409 already_done" and tables() == before
  })
}

test "another request under a used key is refused, and the key still gives its first answer" {
  with_shore(shore => {
    retrying = shore.ann.with_header("idempotency-key", "load 1")
    first = post_landing(retrying)
    expect first.status() == 201
    expect refusal_of(post_landing(retrying, Haul { wet_kg: 900 })) == "409 key_reused"

    again = post_landing(retrying)
    expect again.status() == 201 and again.body == first.body
    expect shore.used() == 0.2
  })
}
