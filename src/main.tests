// Runs the real main on a simulated machine. The tests here are of the example and the commands.
// Those in end_to_end/ use the same helpers, and have a file for each subject.
import server/scenarios { CommandResult, main_host, read_file, run_command }
import ./fixtures { shop, tiny }

// Runs the scene on a machine whose only file is team.json.
pub fn with_team(declarations: [u8], scene: fn()) {
  scenarios.run(main, autostart: false, files: [("team.json", declarations)], scene)
}

// Every file that's on the machine.
pub fn all_paths() -> List<Text> { main_host().edit_disk(disk => disk.files.keys().sorted()) }

// Every command reports just these mistakes, and nothing is printed or written.
pub fn expect_refused(declarations: [u8], messages: [Text]) {
  stderr = messages.map(message => "wire: {message}\n").join("")
  with_team(declarations, () => {
    for command in ["check team.json", "write team.json out", "settings team.json laptop orders"] {
      expect run_command(command) == CommandResult { exit_code: 1, stderr }
    }

    expect all_paths() == ["team.json"]
  })
}

// `check` prints just this.
pub fn expect_wiring(declarations: Str, stdout: Str) {
  with_team(declarations, () => {
    expect run_command("check team.json") == CommandResult { stdout }
  })
}

// `settings` prints just these lines, and they're the ones that `write` puts in the file.
pub fn expect_variables(declarations: Str, environment: Str, service: Str, stdout: Str) {
  with_team(declarations, () => {
    expect run_command("settings team.json {environment} {service}") == CommandResult { stdout }
    expect run_command("write team.json out") == CommandResult {}
    file = read_file("out/{environment}/settings/{service}.env") else panic("it was written")
    expect file.lines().filter(line => line != "" and not line.starts_with("#")) == stdout.lines()
  })
}

test "the example has no mistakes" with scenarios {
  with_team(shop, () => { expect run_command("check team.json").exit_code == 0 })
}

test "the example's billing speaks https to the gateway, and http to its fake" with scenarios {
  (environment, url) =
    each(("laptop", "http://127.0.0.1:12111"), ("production", "https://api.cards.example:443"))
  with_team(shop, () => {
    expect run_command("settings team.json {environment} billing").stdout
      .contains("\nCARDS_URL={url}/v1\n")
  })
}

test "the example's laptop finds a port for each service that's on 8080" with scenarios {
  with_team(shop, () => {
    for at, service in ["accounts", "billing", "catalog", "orders", "web"] {
      expect run_command("settings team.json laptop {service}").stdout
        .contains("\nPORT={8080 + at}\n")
    }
  })
}

test "a mistake exits with 1, and a file that can't be read with 2" with scenarios {
  with_team(`{"services": {}}`, () => {
    expect run_command("check team.json")
      == CommandResult { exit_code: 1, stderr: "wire: environments: is needed\n" }
    expect run_command("check x")
      == CommandResult { exit_code: 2, stderr: "wire: \"x\": no such file or folder\n" }
  })
}

test "check prints each need's provider" with scenarios {
  with_team(tiny, () => {
    expect run_command("check team.json").stdout == """
      dev
        api  cache  (nothing)
        api  mail   -> trap    localhost:1025  stand-in

      live
        api  cache  (nothing)
        api  mail   -> smtp    smtp.live:25  local

      """
  })
}

test "the mistakes of every environment are reported together" with scenarios {
  with_team(tiny.replace(`{"optional": true}`, `{}`), () => {
    unmet = "api needs cache, but no other local or shared service offers it, and"
    expect run_command("check team.json") == CommandResult {
      exit_code: 1,
      stderr: """
        wire: dev: {unmet} it isn't in "may_fake"
        wire: live: {unmet} production can't fake it

        """,
    }
  })
}

test "settings prints a service's variables, and writes nothing" with scenarios {
  with_team(tiny, () => {
    expect run_command("settings team.json dev api") == CommandResult {
      stdout: """
        WIRE_ENVIRONMENT=dev
        WIRE_SERVICE=api
        NEED_MAIL_HOST=localhost
        NEED_MAIL_PORT=1025

        """,
    }

    expect all_paths() == ["team.json"]
  })
}

test "settings exits with 2 for what isn't started, and says which name is wrong" with scenarios {
  (operands, message) = each(
    ("qa orders", `there's no environment named "qa"`),
    ("Staging orders", `there's no environment named "Staging"`),
    ("staging odrers", `staging doesn't start "odrers"`),
    ("laptop redis", `laptop doesn't start "redis"`),
    ("laptop opensearch", `laptop doesn't start "opensearch"`),    // It's shared.
    ("staging fake-cards", `staging doesn't start "fake-cards"`),  // Nothing is wired to it.
  )
  with_team(shop, () => {
    expect run_command("settings team.json {operands}")
      == CommandResult { exit_code: 2, stderr: "wire: {message}\n" }
  })
}
