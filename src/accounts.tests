import keys
import tasks
import server/scenarios { Reply, TestClient, anonymous }
import server/test_db
import ./scene { add_person, admin, refusal_of, with_server, with_token }
import ./test_shore { post_landing, with_shore }

with scenarios
with Keys, keys.KeyChecks = scene.server_keys()

test "only a known token signs in" {
  with_server(() => {
    expect admin().get("/me").text_at("role") == "admin"
    expect anonymous().get("/me").status() == 401
    expect with_token("eve", "a token that nobody was given").get("/me").status() == 401
  })
}

test "a token ends when it's replaced or revoked" {
  with_server(() => {
    (ann, bo) = (add_person("ann", :harvester), add_person("bo", :inspector))
    expect ann.client.get("/me").text_at("name") == "ann"
    expect bo.client.get("/me").text_at("role") == "inspector"

    expect admin().post("/accounts/{ann.id}/token", "").status() == 201
    expect admin().delete("/accounts/{bo.id}/token").status() == 204
    expect ann.client.get("/me").status() == 401 and bo.client.get("/me").status() == 401
  })
}

fn admin_with_key(key: Str) -> TestClient { admin().with_header("idempotency-key", key) }

fn signs_in(issued: Reply) -> Bool {
  expect issued.status() == 201
  status = with_token("bo", issued.text_at("token")).get("/me").status()
  expect status is 200 | 401
  status == 200
}

test "a repeated revocation doesn't end a token that was issued since" {
  with_server(() => {
    path = "/accounts/{add_person("bo", :harvester).id}/token"
    expect admin_with_key("one").delete(path).status() == 204
    issued = admin().post(path, "")
    expect admin_with_key("one").delete(path).status() == 204 and signs_in(issued)
    expect admin_with_key("two").delete(path).status() == 204 and not signs_in(issued)
  })
}

test "a repeated issue shows no token, and doesn't end the first" {
  with_server(() => {
    path = "/accounts/{add_person("bo", :harvester).id}/token"
    (first, again) = (admin_with_key("one").post(path, ""), admin_with_key("one").post(path, ""))
    expect refusal_of(again) == "409 already_done"
    expect not again.contains(first.text_at("token")) and signs_in(first)

    // The key is kept, but no reply is, so the token isn't stored.
    expect test_db.rows("select key from acted_once where body is null and response is null").size
      == 1

    second = admin_with_key("two").post(path, "")
    expect signs_in(second) and not signs_in(first)
    (third, fourth) = (admin().post(path, ""), admin().post(path, ""))
    expect [second, third, fourth].map(issued => signs_in(issued)) == [false, false, true]
  })
}

test "of several issues that arrive together under one key, one gives a token, which works" {
  with_server(() => {
    path = "/accounts/{add_person("bo", :harvester).id}/token"
    replies = tasks.map_index(3, _ => admin_with_key("one").post(path, ""))
    expect replies.map(reply => reply.status()).sorted() == [201, 409, 409]
    expect replies.any(reply => reply.status() == 201 and signs_in(reply))
  })
}

test "a correction that's still arriving when its inspector's token is revoked isn't saved" {
  with_shore(shore => {
    ivo = add_person("ivo", :inspector)
    id = post_landing(shore.ann).int_at("id")
    (correction, revocation) = tasks.all(
      () => scene.post_correction(ivo.client.with_slow_body(1s), id, `"wet_kg":0`),
      () => {
        scenarios.wait(500ms)
        admin().delete("/accounts/{ivo.id}/token")
      },
    )

    expect revocation.status() == 204
    expect correction.status() == 401 and shore.used() == 0.2
  })
}

test "only the admin makes accounts and tokens, so nobody can become an inspector" {
  with_server(() => {
    inspector = add_person("ida", :inspector)
    for role in [Role.harvester, :inspector, :manager] {
      other = add_person(role.name, role).client
      expect refusal_of(other.post("/accounts", `{"name":"me","role":"inspector"}`))
        == "403 wrong_role"
      expect refusal_of(other.post("/accounts/{inspector.id}/token", "")) == "403 wrong_role"
      expect refusal_of(other.delete("/accounts/{inspector.id}/token")) == "403 wrong_role"
    }
  })
}

test "the admin's only token is the setting" {
  with_server(() => {
    expect admin().post("/accounts", `{"name":"twin","role":"admin"}`).status() == 400
    expect admin().post("/accounts/1/token", "").status() == 404
  })
}

test "a harvester sees only their own account" {
  with_server(() => {
    (ann, max) = (add_person("ann", :harvester), add_person("max", :manager))
    expect ann.client.get("/accounts").json_at("items") == "[{ann.client.get("/me").body}]"
    expect max.client.get("/accounts").int_at("items.size") == 3
  })
}
