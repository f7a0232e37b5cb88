// These tests run the real main on a simulated machine.
import server/scenarios { CommandResult, run_command, write_file }

const shop: [u8] = embed "../example/shop.json"

fn with_shop(scene: fn()) {
  scenarios.run(main, autostart: false, files: [("shop.json", shop)], scene)
}

test "the example has no mistakes" with scenarios {
  with_shop(() => { expect run_command("check shop.json").exit_code == 0 })
}

test "a mistake exits with 1, and a file that can't be read with 2" with scenarios {
  with_shop(() => {
    write_file("bad.json", `{"services": {}}`)
    expect run_command("check bad.json")
      == CommandResult { exit_code: 1, stderr: "wire: environments: is needed\n" }
    expect run_command("check x")
      == CommandResult { exit_code: 2, stderr: "wire: \"x\": no such file or folder\n" }
  })
}

const tiny = `
  {"services": {"api": {"needs": {"mail": {}, "cache": {"optional": true}}},
                "smtp": {"offers": {"mail": 25}}},
   "stand_ins": {"trap": {"offers": {"mail": 1025}}},
   "environments": {
     "live": {"production": true, "host": "{service}.live", "local": ["api", "smtp"]},
     "dev": {"production": false, "host": "localhost", "local": ["api"], "may_fake": ["mail"]}}}
  `

test "check prints each need's provider" with scenarios {
  with_shop(() => {
    write_file("tiny.json", tiny)
    expect run_command("check tiny.json").stdout == """
      dev
        api  cache  (nothing)
        api  mail   -> trap    localhost:1025  stand-in

      live
        api  cache  (nothing)
        api  mail   -> smtp    smtp.live:25  local

      """
  })
}

test "the mistakes of every environment are reported together" with scenarios {
  with_shop(() => {
    write_file("tiny.json", tiny.replace(`{"optional": true}`, `{}`))
    unmet = "api needs cache, but no other local or shared service offers it, and"
    expect run_command("check tiny.json") == CommandResult {
      exit_code: 1,
      stderr: """
        wire: dev: {unmet} it isn't in "may_fake"
        wire: live: {unmet} production can't fake it

        """,
    }
  })
}
