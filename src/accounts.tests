import keys
import server/scenarios { anonymous }
import ./scene { admin, with_server, with_token }

with scenarios
with Keys, keys.KeyChecks = scene.server_keys()

test "only a known token signs in" {
  with_server(() => {
    expect admin().get("/me").text_at("role") == "admin"
    expect anonymous().get("/me").status() == 401
    expect with_token("eve", "a token that nobody was given").get("/me").status() == 401
  })
}
