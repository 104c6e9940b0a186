// The server won't start with a setting that's missing or wrong.
import keys
import server/scenarios
import ./main
import ./scene

with scenarios

fn expect_no_start(settings: [Str], because_of: Str) {
  scenarios.run(main.main, autostart: false, settings: settings, () => {
    ended = scenarios.run_command("")
    expect ended.exit_code == 2 and ended.stderr.contains(because_of)
  })
}

test "it won't start with no admin token" with keys.Keys, KeyChecks = keys.FakeKeys.new() {
  expect_no_start([], because_of: "ADMIN_TOKEN")
}

test "it won't start with an admin token of 15 bytes"
    with keys.Keys, KeyChecks = scene.server_keys(token: "x".repeat(15)) {
  expect_no_start([], because_of: "ADMIN_TOKEN")
}

// This admin token is just long enough.
test "it won't start in a time zone that doesn't exist"
    with keys.Keys, KeyChecks = scene.server_keys(token: "x".repeat(16)) {
  expect_no_start(["TIME_ZONE=Europe/Atlantis"], because_of: "TIME_ZONE")
}
