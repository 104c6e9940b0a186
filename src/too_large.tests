// A request's body may have 65,536 bytes, and no more.
import json
import keys
import tasks
import server/scenarios { Reply, TestClient, anonymous }
import server/test_db
import ./access { Role }
import ./scene { Person, add_person }

with scenarios
with keys.Keys, KeyChecks = scene.server_keys()

const limit = 65_536
const too_large = (413, `{"error":"the request is too large"}`)

// It's 0.2 tonnes dry.
const load: Str = `{"section_id":1,"landed_on":"2027-03-01","wet_kg":1000,"water_fraction":0.8}`

fn answer(reply: Reply) -> (Int, Str) { (reply.status(), reply.body) }

// Quotas 1 and 2 have a tonne each. Ann has declared `load` against the first, by license 1.
data Office { max: TestClient, ida: TestClient, ann: Person }

fn with_office(then: fn(Office)) {
  scene.with_server(() => {
    (max, ida) = (add_person("max", :manager).client, add_person("ida", :inspector).client)
    ann = add_person("ann", :harvester)
    _ = scene.post_season(max, "2027-01-01", "2027-12-31")
    for name in ["North", "South"] {
      _ = scene.post_quota(max, 1, [scene.new_section(max, name)], 1)
    }

    _ = scene.post_license(max, ann.id, 1, "2027-01-01", "2027-12-31")
    expect ann.client.post("/landings", load).int_at("id") == 1
    then(Office { max, ida, ann })
  })
}

fn Office.used(self) -> Text { @max.get("/quotas/1").json_at("used_tonnes") }

// Sends a body of no stated size, in chunks of 10,000 bytes.
fn call_in_chunks(client: TestClient, method: Str, path: Str, body: Str) -> Reply {
  var request = "{method} {path} HTTP/1.1\r\nhost: 127.0.0.1\r\ntransfer-encoding: chunked\r\n"
  for (name, value) in client.headers { request.add("{name}: {value}\r\n") }
  request.add("content-type: application/json\r\n\r\n")
  for chunk in body.bytes.chunks(10_000) {
    request.add("{chunk.size.to_radix(16, 1)}\r\n{chunk.utf8_lossy()}\r\n")
  }

  var received: List<u8> = []
  over = client.send_duration.ms()
  scenarios.exchange(scenarios.port, "{request}0\r\n\r\n", client.timeout.ms(), over, edit received)
}

test "a correction whose reason fills more than a request is refused as too large" {
  with_office(office => {
    replies = [70_000, 2001].map(size => correct(office.ida, "x".repeat(size)))
    expect answer(replies[0]) == too_large
    expect replies[1].status() == 400 and replies[1].text_at("field") == "reason"
    expect office.ida.get("/landings/1").int_at("correction_count") == 0
    expect office.used() == "0.200000"

    expect correct(office.ida, "x".repeat(2000)).status() == 201 and office.used() == "0.180000"
  })
}

fn correct(inspector: TestClient, reason: Str) -> Reply {
  body = json.object().put("reason", reason).put("wet_kg", 900).finish()
  inspector.post("/landings/1/corrections", body)
}

test "a declaration is read up to the limit, and refused past it, even in chunks" {
  with_office(office => {
    ann = office.ann.client
    expect answer(ann.post("/landings", load.pad_end(limit + 1))) == too_large
    expect answer(ann.post("/landings", load.pad_end(2_000_000))) == too_large
    expect answer(call_in_chunks(ann, "POST", "/landings", load.pad_end(limit + 1))) == too_large
    expect office.used() == "0.200000"

    expect ann.post("/landings", load.pad_end(limit)).status() == 201
    expect office.used() == "0.400000"
    expect call_in_chunks(ann, "POST", "/landings", load.pad_end(limit)).status() == 201
    expect office.used() == "0.600000"
  })
}

test "a body that's too large is refused after the token and the role, and before a 404" {
  with_office(office => {
    body = load.pad_end(limit + 1)
    expect anonymous().post("/landings", body).status() == 401
    expect scene.admin().delete("/accounts/{office.ann.id}/token").status() == 204
    expect office.ann.client.post("/landings", body).status() == 401
    expect scene.refusal_of(office.max.post("/landings", body)) == "403 wrong_role"

    expect answer(office.max.patch("/quotas/999", `{}`.pad_end(limit + 1))) == too_large
    expect office.max.patch("/quotas/999", `{}`).status() == 404
  })
}

test "a body that's too large doesn't use up its key, or get that key's first answer" {
  with_office(office => {
    ann = office.ann.client.with_header("idempotency-key", "load 2")
    expect answer(ann.post("/landings", load.pad_end(limit + 1))) == too_large
    (first, again) = (ann.post("/landings", load), ann.post("/landings", load))
    expect first.status() == 201 and answer(again) == answer(first)
    expect answer(ann.post("/landings", load.pad_end(limit + 1))) == too_large
    expect ann.get("/landings").int_at("items.size") == 2 and office.used() == "0.400000"
  })
}

// Who README.md says may use a route.
fn may_call(role: Role, method: Str, pattern: Str) -> Bool {
  if method == "GET" { return pattern != "/me/sections" or role == :harvester }

  role == match pattern {
    "/accounts" | "/accounts/:id/token" => Role.admin
    "/landings" => :harvester
    "/found-loads" | "/landings/:id/corrections" => :inspector
    else => :manager
  }
}

// This finds each route by itself, including any that's added later.
test "on every route, a body that's too large gets 413 if its caller may call, and changes nothing" {
  set_time_limit(5m)
  is_chunked = each(false, true)
  with_office(office => {
    revoked = add_person("rex", :manager)
    expect scene.admin().delete("/accounts/{revoked.id}/token").status() == 204
    callers: List<(Role?, TestClient)> = [
      (none, anonymous()),
      (none, revoked.client),
      (Role.harvester, office.ann.client),
      (Role.inspector, office.ida),
      (Role.manager, office.max),
      (Role.admin, scene.admin()),
    ]

    (before, body) = (scene.tables(), `{}`.pad_end(limit + 1))
    for (method, pattern) in scenarios.served_routes() {
      // Those that exist include license 1, the quota that could be deleted, and Ann's account.
      ids: List<Int> = if pattern.contains(":id") { [1, 2, office.ann.id, 999] } else { [1] }
      for path in ids.map(id => pattern.replace(":id", "{id}")) {
        for (role, caller) in callers {
          client = caller.with_header("idempotency-key", "one")
          reply = if is_chunked {
            call_in_chunks(client, method, path, body)
          } else {
            client.call(method, path, body)
          }

          sent = "{client.name}: {method} {path}"
          if pattern == "/healthz" or (role is some(held) and may_call(held, method, pattern)) {
            expect (sent, answer(reply)) == (sent, too_large)
          } else if role is none {
            expect (sent, reply.status()) == (sent, 401)
          } else {
            expect (sent, scene.refusal_of(reply)) == (sent, "403 wrong_role")
          }
        }
      }
    }

    expect scene.tables() == before and test_db.rows("select key from acted_once").is_empty()
    expect office.ann.client.get("/me").status() == 200
  })
}

test "a token that ends while too many chunks are arriving gets 401, on every write" {
  set_time_limit(5m)
  with_office(_ => {
    for (method, pattern) in scenarios.served_routes() {
      for role in [Role.harvester, :inspector, :manager] {
        if method == "GET" or not may_call(role, method, pattern) { continue }

        (person, path) = (add_person(role.name, role), pattern.replace(":id", "1"))
        slow = person.client.with_slow_body(1s)
        (write, _) = tasks.all(
          () => call_in_chunks(slow, method, path, `{}`.pad_end(limit + 1)),
          () => {
            scenarios.wait(500ms)
            expect scene.admin().delete("/accounts/{person.id}/token").status() == 204
          },
        )

        expect (pattern, write.status()) == (pattern, 401)
        expect write.text_at("code") == "token_ended"
      }
    }
  })
}
