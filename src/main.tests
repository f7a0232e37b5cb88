// Runs the real main on a simulated machine. The tests here are of the example and the commands.
// Those in end_to_end/ use the same helpers, and have a file for each subject.
import server/scenarios { CommandResult, main_host, read_file, run_command }
import ./fixtures { api_and_pg, fake_db, shop, team_file, tiny }

// Runs the scene on a machine whose only file is team.json.
pub fn with_team(declarations: [u8], scene: fn()) {
  scenarios.run(main, autostart: false, files: [("team.json", declarations)], scene)
}

// Every command reports just these mistakes, and nothing is printed or written.
pub fn expect_refused(declarations: [u8], messages: [Text]) {
  stderr = messages.map(message => "wire: {message}\n").join("")
  with_team(declarations, () => {
    for command in ["check team.json", "write team.json out", "settings team.json laptop orders"] {
      expect run_command(command) == CommandResult { exit_code: 1, stderr }
    }

    expect main_host().edit_disk(disk => disk.files.keys().sorted()) == ["team.json"]
  })
}

// `check` prints just this.
pub fn expect_wiring(declarations: Str, stdout: Str) {
  with_team(declarations, () => {
    expect run_command("check team.json") == CommandResult { stdout }
  })
}

// `settings` prints just these lines, and they're the ones that `write` puts in the file.
pub fn expect_variables(declarations: Str, environment: Str, service: Str, stdout: Str) {
  with_team(declarations, () => {
    expect run_command("settings team.json {environment} {service}") == CommandResult { stdout }
    expect run_command("write team.json out") == CommandResult {}
    file = read_file("out/{environment}/settings/{service}.env") else panic("it was written")
    expect file.lines().filter(line => line != "" and not line.starts_with("#")) == stdout.lines()
  })
}

test "the example has no mistakes" with scenarios {
  with_team(shop, () => { expect run_command("check team.json").exit_code == 0 })
}

test "the example's billing speaks https to the gateway, and http to its fake" with scenarios {
  (environment, url) =
    each(("laptop", "http://127.0.0.1:12111"), ("production", "https://api.cards.example:443"))
  with_team(shop, () => {
    expect run_command("settings team.json {environment} billing").stdout
      .contains("\nCARDS_URL={url}/v1\n")
  })
}

test "the example's laptop finds a port for each service that's on 8080" with scenarios {
  with_team(shop, () => {
    for at, service in ["accounts", "billing", "catalog", "orders", "web"] {
      expect run_command("settings team.json laptop {service}").stdout
        .contains("\nPORT={8080 + at}\n")
    }
  })
}

test "a mistake exits with 1, and a file that can't be read with 2" with scenarios {
  with_team(`{"services": {}}`, () => {
    expect run_command("check team.json")
      == CommandResult { exit_code: 1, stderr: "wire: environments: is needed\n" }
    expect run_command("check x")
      == CommandResult { exit_code: 2, stderr: "wire: \"x\": no such file or folder\n" }
  })
}

test "check prints each need's provider" with scenarios {
  with_team(tiny, () => {
    expect run_command("check team.json").stdout == """
      dev
        api  cache  (nothing)
        api  mail   -> trap    localhost:1025  stand-in

      live
        api  cache  (nothing)
        api  mail   -> smtp    smtp.live:25  local

      """
  })
}

test "the mistakes of every environment are reported together" with scenarios {
  with_team(tiny.replace(`{"optional": true}`, `{}`), () => {
    unmet = "api needs cache, but no other local or shared service offers it, and"
    expect run_command("check team.json") == CommandResult {
      exit_code: 1,
      stderr: """
        wire: dev: {unmet} it isn't in "may_fake"
        wire: live: {unmet} production can't fake it

        """,
    }
  })
}

test "settings prints a service's variables, and writes nothing" with scenarios {
  with_team(tiny, () => {
    expect run_command("settings team.json dev api") == CommandResult {
      stdout: """
        WIRE_ENVIRONMENT=dev
        WIRE_SERVICE=api
        NEED_MAIL_HOST=localhost
        NEED_MAIL_PORT=1025

        """,
    }

    expect main_host().edit_disk(disk => disk.files.keys().sorted()) == ["team.json"]
  })
}

test "settings exits with 2 for what isn't started, and says which name is wrong" with scenarios {
  (operands, message) = each(
    ("qa orders", `there's no environment named "qa"`),
    ("Staging orders", `there's no environment named "Staging"`),
    ("staging odrers", `staging doesn't start "odrers"`),
    ("laptop redis", `laptop doesn't start "redis"`),
    ("laptop opensearch", `laptop doesn't start "opensearch"`),    // It's shared.
    ("staging fake-cards", `staging doesn't start "fake-cards"`),  // Nothing is wired to it.
  )
  with_team(shop, () => {
    expect run_command("settings team.json {operands}")
      == CommandResult { exit_code: 2, stderr: "wire: {message}\n" }
  })
}

test "two environments can't start services at one address" with scenarios {
  (host, respelled, address) = each(
    ("Test.Example", "test.example", "test.example:5432"),
    ("10.0.0.7", "::ffff:10.0.0.7", "10.0.0.7:5432"),
    ("fd00::7", "FD00:0::7", "[fd00::7]:5432"),  // It has no dot, but it isn't a name.
  )
  setups = `
    "qa": {"production": false, "host": "FIRST", "local": ["api", "pg"]},
    "staging": {"production": false, "host": "SECOND", "local": ["api", "pg"]}
    `
  rule = "Two environments can't start services at one address"
  on_one_host = setups.replace("FIRST", host).replace("SECOND", respelled)
  expect_refused(team_file(api_and_pg, on_one_host, fake_db), [
    "staging: pg is at {address}, and so is qa's pg. {rule}",
  ])
}

const api_and_relay = `"api": {"needs": {"mail": {}}}, "relay": {"offers": {"mail": 587}}`
const mailpit = `"mailpit": {"offers": {"mail": 1025}}`

test "a shared service can't be another environment's fake, even if it may fake" with scenarios {
  setups = `
    "qa": {"production": false, "host": "{service}.qa.internal", "local": ["api"], "may_fake": FAKES,
           "shared": {"relay": {"host": "mailpit.staging.internal", "ports": {"mail": 1025}}}},
    "staging": {"production": false, "host": "{service}.staging.internal", "local": ["api"],
                "may_fake": ["mail"]}
    `
  rule = "A shared service can't be at the address of another environment's stand-in"
  may_fake = each(`[]`, `["mail"]`)
  expect_refused(team_file(api_and_relay, setups.replace("FAKES", may_fake), mailpit), [
    "qa: relay is at mailpit.staging.internal:1025, and so is staging's mailpit. {rule}",
  ])
}

test "environments may have a bare name, a real service or an unused fake in common"
    with scenarios {
  setups = `
    "ci": {"production": false, "host": "{service}", "local": ["api"], "may_fake": ["mail"]},
    "compose": {"production": false, "host": "{service}", "local": ["api"], "may_fake": ["mail"]},
    "demo": {"production": false, "host": "demo.example", "local": ["api"],
             "shared": {"relay": {"host": "box.example"}}},
    "qa": {"production": false, "host": "box.example", "local": ["api"], "may_fake": ["mail"]},
    "staging": {"production": false, "host": "box.example", "local": ["api", "relay"],
                "may_fake": ["mail"]}
    `
  expect_wiring(team_file(api_and_relay, setups, mailpit), """
    ci
      api  mail  -> mailpit  mailpit:1025  stand-in

    compose
      api  mail  -> mailpit  mailpit:1025  stand-in

    demo
      api  mail  -> relay  box.example:587  shared

    qa
      api  mail  -> mailpit  box.example:1025  stand-in

    staging
      api  mail  -> relay  box.example:587  local

    """)
}

const ring = `
  {"services": {"a": {"offers": {"x": 8001}, "needs": {"y": {}}},
                "b": {"offers": {"y": 8002}, "needs": {"z": {}}},
                "c": {"offers": {"z": 8003}, "needs": {"x": {}}}},
   "environments": {
     "qa": {"production": false, "host": "qa.example", "local": ["a"],
            "shared": {"b": {"from": "staging"}}},
     "staging": {"production": false, "host": "staging.example", "local": ["b", "c"],
                 "shared": {"a": {"from": "qa"}}}}}
  `

test "services can't wait for each other across environments" with scenarios {
  chain = "qa's a -> staging's b -> staging's c -> qa's a"
  expect_refused(ring, [
    "services wait for each other: {chain}. Mark one of those needs \"late\": true",
  ])
}

test "a late need breaks a cycle across environments" with scenarios {
  expect_wiring(ring.replace(`{"z": {}}`, `{"z": {"late": true}}`), """
    qa
      a  y  -> b  staging.example:8002  shared from staging

    staging
      b  z  -> c  staging.example:8003  local
      c  x  -> a  qa.example:8001       shared from qa

    """)
}

test "a service that's shared by host waits for nothing" with scenarios {
  expect_wiring(ring.replace(`{"from": "qa"}`, `{"host": "qa.example"}`), """
    qa
      a  y  -> b  staging.example:8002  shared from staging

    staging
      b  z  -> c  staging.example:8003  local
      c  x  -> a  qa.example:8001       shared

    """)
}

test "an environment's host has to be valid, though nothing runs there" with scenarios {
  declarations = `
    {"services": {"pg": {"offers": {"db": 5432}}},
     "environments": {
       "dev": {"production": false, "host": "not a host!", "shared": {"pg": {"host": "db.example"}}}}}
    `
  expect_refused(declarations, [`dev: "host" is "not a host!", which isn't a host to connect to`])
}

test "a misspelled optional need is reported once, and doesn't just go without" with scenarios {
  misspelled = shop.replace(`"cache": {"optional"`, `"cahce": {"optional"`)
  expect_refused(misspelled.replace("need.cache.", "need.cahce."), [
    "catalog has an optional need for cahce, which no other service or stand-in offers",
  ])
}

test "an optional need goes without if its provider is only somewhere else" with scenarios {
  // No environment starts the last service, so nobody has to offer what it needs.
  declarations = `
    {"services": {"api": {"needs": {"cache": {"optional": true}, "mail": {"optional": true}}},
                  "redis": {"offers": {"cache": 6379}},
                  "NAME": {"needs": {"fax": {"optional": true}}}},
     "stand_ins": {"mailpit": {"offers": {"mail": 1025}}},
     "environments": {"laptop": {"production": false, "host": "127.0.0.1", "local": ["api"]}}}
    `
  expect_wiring(declarations.replace("NAME", "s".repeat(63)), """
    laptop
      api  cache  (nothing)
      api  mail   (nothing)

    """)
}

test "a name that's too long is a mistake in the declarations" with scenarios {
  (name, shown) = each(("s".repeat(300), "s".repeat(100) + "..."), ("s".repeat(64), "s".repeat(64)))
  declarations = `
    {"services": {"NAME": {}},
     "environments": {"laptop": {"production": false, "host": "127.0.0.1", "local": ["NAME"]}}}
    `
  expect_refused(declarations.replace("NAME", name), [
    "services.{shown}: its name must have at most 63 characters",
  ])
}

test "a name of any kind is written if it has up to 63 characters, or else refused" with scenarios {
  short_name = each("api", "trap", "mail", "cache", "dev")
  size = each(1, 62, 63, 64, 255, 256)
  with_team(tiny.replace("\"{short_name}\"", "\"{"n".repeat(size)}\""), () => {
    for command in ["check team.json", "write team.json out"] {
      result = run_command(command)
      if size <= 63 {
        expect result.exit_code == 0
      } else {
        expect result.exit_code == 1 and result.stdout == ""
        expect result.stderr.ends_with("must have at most 63 characters\n")
      }
    }
  })
}
