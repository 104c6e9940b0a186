// A request's body may have 65,536 bytes, and no more.
import json
import keys
import tasks
import server/scenarios { Reply, TestClient, anonymous }
import server/test_db
import ./access { Role }
import ./scene { add_person, refusal_of }
import ./test_shore { Haul, ann_id, post_landing, with_shore }

with scenarios
with keys.Keys, KeyChecks = scene.server_keys()

const limit = 65_536
const too_large = (413, `{"error":"the request is too large"}`)

// The usual load's declaration, padded to that many bytes.
fn declaration_of(size: Size) -> Text { Haul {}.body(:declared).pad_end(size) }

fn answer(reply: Reply) -> (Int, Str) { (reply.status(), reply.body) }

// Sends a body of no stated size, in chunks of 10,000 bytes.
fn call_in_chunks(client: TestClient, method: Str, path: Str, body: Str) -> Reply {
  var request = "{method} {path} HTTP/1.1\r\nhost: 127.0.0.1\r\ntransfer-encoding: chunked\r\n"
  for (name, value) in client.headers { request.add("{name}: {value}\r\n") }
  request.add("content-type: application/json\r\n\r\n")
  for chunk in body.bytes.chunks(10_000) {
    request.add("{chunk.size.to_radix(16, 1)}\r\n{chunk.utf8_lossy()}\r\n")
  }

  var received: List<u8> = []
  over = client.send_duration.ms()
  scenarios.exchange(scenarios.port, "{request}0\r\n\r\n", client.timeout.ms(), over, edit received)
}

test "a correction whose reason fills more than a request is refused as too large" {
  with_shore(shore => {
    expect post_landing(shore.ann).int_at("id") == 1
    replies = [70_000, 2001].map(size => correct(shore.ida, "x".repeat(size)))
    expect answer(replies[0]) == too_large
    expect refusal_of(replies[1]) == "400 reason"
    expect shore.ida.get("/landings/1").int_at("correction_count") == 0
    expect shore.used() == 0.2

    expect correct(shore.ida, "x".repeat(2000)).status() == 201 and shore.used() == 0.18
  })
}

fn correct(inspector: TestClient, reason: Str) -> Reply {
  body = json.object().put("reason", reason).put("wet_kg", 900).finish()
  inspector.post("/landings/1/corrections", body)
}

test "a declaration is read up to the limit, and refused past it, even in chunks" {
  with_shore(shore => {
    expect post_landing(shore.ann).int_at("id") == 1
    ann = shore.ann
    expect answer(ann.post("/landings", declaration_of(limit + 1))) == too_large
    expect answer(ann.post("/landings", declaration_of(2_000_000))) == too_large
    expect answer(call_in_chunks(ann, "POST", "/landings", declaration_of(limit + 1))) == too_large
    expect shore.used() == 0.2

    expect ann.post("/landings", declaration_of(limit)).status() == 201
    expect shore.used() == 0.4
    expect call_in_chunks(ann, "POST", "/landings", declaration_of(limit)).status() == 201
    expect shore.used() == 0.6
  })
}

test "a body that's too large is refused after the token and the role, and before a 404" {
  with_shore(shore => {
    body = declaration_of(limit + 1)
    expect anonymous().post("/landings", body).status() == 401
    expect scene.admin().delete("/accounts/{ann_id}/token").status() == 204
    expect shore.ann.post("/landings", body).status() == 401
    expect refusal_of(shore.max.post("/landings", body)) == "403 wrong_role"

    expect answer(shore.max.patch("/quotas/999", `{}`.pad_end(limit + 1))) == too_large
    expect shore.max.patch("/quotas/999", `{}`).status() == 404
  })
}

test "a body that's too large doesn't use up its key, or get that key's first answer" {
  with_shore(shore => {
    expect post_landing(shore.ann).int_at("id") == 1
    ann = shore.ann.with_header("idempotency-key", "load 2")
    expect answer(ann.post("/landings", declaration_of(limit + 1))) == too_large
    (first, again) = (post_landing(ann), post_landing(ann))
    expect first.status() == 201 and answer(again) == answer(first)
    expect answer(ann.post("/landings", declaration_of(limit + 1))) == too_large
    expect ann.get("/landings").int_at("items.size") == 2 and shore.used() == 0.4
  })
}

// Who README.md says may use a route.
fn may_call(role: Role, method: Str, pattern: Str) -> Bool {
  if method == "GET" { return pattern != "/me/sections" or role == :harvester }

  role == match pattern {
    "/accounts" | "/accounts/:id/token" => Role.admin
    "/landings" => :harvester
    "/found-loads" | "/landings/:id/corrections" => :inspector
    else => :manager
  }
}

// This finds each route by itself, including any that's added later.
test "on every route, a body that's too large gets 413 if its caller may call, and changes nothing" {
  set_time_limit(5m)
  is_chunked = each(false, true)
  with_shore(shore => {
    expect post_landing(shore.ann).int_at("id") == 1
    revoked = add_person("rex", :manager)
    expect scene.admin().delete("/accounts/{revoked.id}/token").status() == 204
    callers: List<(Role?, TestClient)> = [
      (none, anonymous()),
      (none, revoked.client),
      (Role.harvester, shore.ann),
      (Role.inspector, shore.ida),
      (Role.manager, shore.max),
      (Role.admin, scene.admin()),
    ]

    (before, body) = (scene.tables(), `{}`.pad_end(limit + 1))
    for (method, pattern) in scenarios.served_routes() {
      // Those that exist include license 1, Ann's account, and quotas with and without a landing.
      ids: List<Int> = if pattern.contains(":id") { [1, ann_id, 3, 999] } else { [1] }
      for path in ids.map(id => pattern.replace(":id", "{id}")) {
        for (role, caller) in callers {
          client = caller.with_header("idempotency-key", "one")
          reply = if is_chunked {
            call_in_chunks(client, method, path, body)
          } else {
            client.call(method, path, body)
          }

          sent = "{client.name}: {method} {path}"
          if pattern == "/healthz" or (role is some(held) and may_call(held, method, pattern)) {
            expect (sent, answer(reply)) == (sent, too_large)
          } else if role is none {
            expect (sent, reply.status()) == (sent, 401)
          } else {
            expect (sent, refusal_of(reply)) == (sent, "403 wrong_role")
          }
        }
      }
    }

    expect scene.tables() == before and test_db.rows("select key from acted_once").is_empty()
    expect shore.ann.get("/me").status() == 200
  })
}

test "a token that ends while too many chunks are arriving gets 401, on every write" {
  set_time_limit(5m)
  with_shore(shore => {
    expect post_landing(shore.ann).int_at("id") == 1
    for (method, pattern) in scenarios.served_routes() {
      for role in [Role.harvester, :inspector, :manager] {
        if method == "GET" or not may_call(role, method, pattern) { continue }

        (person, path) = (add_person(role.name, role), pattern.replace(":id", "1"))
        slow = person.client.with_slow_body(1s)
        (write, _) = tasks.all(
          () => call_in_chunks(slow, method, path, `{}`.pad_end(limit + 1)),
          () => {
            scenarios.wait(500ms)
            expect scene.admin().delete("/accounts/{person.id}/token").status() == 204
          },
        )

        expect (pattern, refusal_of(write)) == (pattern, "401 token_ended")
      }
    }
  })
}
