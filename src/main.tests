// These tests run the real main on a simulated machine.
import server/scenarios {
  CommandResult, check_all_or_nothing, check_concurrent, read_file, run_command, write_file,
}

const shop: [u8] = embed "../example/shop.json"

fn with_shop(scene: fn()) {
  scenarios.run(main, autostart: false, files: [("shop.json", shop)], scene)
}

test "the example has no mistakes" with scenarios {
  with_shop(() => { expect run_command("check shop.json").exit_code == 0 })
}

test "a mistake exits with 1, and a file that can't be read with 2" with scenarios {
  with_shop(() => {
    write_file("bad.json", `{"services": {}}`)
    expect run_command("check bad.json")
      == CommandResult { exit_code: 1, stderr: "wire: environments: is needed\n" }
    expect run_command("check x")
      == CommandResult { exit_code: 2, stderr: "wire: \"x\": no such file or folder\n" }
  })
}

const tiny = `
  {"services": {"api": {"needs": {"mail": {}, "cache": {"optional": true}}},
                "smtp": {"offers": {"mail": 25}}},
   "stand_ins": {"trap": {"offers": {"mail": 1025}}},
   "environments": {
     "live": {"production": true, "host": "{service}.live", "local": ["api", "smtp"]},
     "dev": {"production": false, "host": "localhost", "local": ["api"], "may_fake": ["mail"]}}}
  `

test "check prints each need's provider" with scenarios {
  with_shop(() => {
    write_file("tiny.json", tiny)
    expect run_command("check tiny.json").stdout == """
      dev
        api  cache  (nothing)
        api  mail   -> trap    localhost:1025  stand-in

      live
        api  cache  (nothing)
        api  mail   -> smtp    smtp.live:25  local

      """
  })
}

test "the mistakes of every environment are reported together" with scenarios {
  with_shop(() => {
    write_file("tiny.json", tiny.replace(`{"optional": true}`, `{}`))
    unmet = "api needs cache, but no other local or shared service offers it, and"
    expect run_command("check tiny.json") == CommandResult {
      exit_code: 1,
      stderr: """
        wire: dev: {unmet} it isn't in "may_fake"
        wire: live: {unmet} production can't fake it

        """,
    }
  })
}

// Starts with the output of tiny.json in out/. Writing next.json changes a port and drops a
// service.
fn with_output(scene: fn()) {
  with_shop(() => {
    write_file("tiny.json", tiny)
    write_file("next.json", tiny.replace("1025", "2025").replace(`["api", "smtp"]`, `["smtp"]`))
    expect run_command("write tiny.json out") == CommandResult {}
    scene()
  })
}

test "writing again changes both ends, and removes what's no longer there" with scenarios {
  with_output(() => {
    expect read_file("out/live/settings/api.env") is not none
    expect run_command("write next.json out") == CommandResult {}
    expect read_file("out/dev/settings/api.env") is some(api) and api.contains("MAIL_PORT=2025")
    expect read_file("out/dev/settings/trap.env") is some(trap) and trap.contains("MAIL_PORT=2025")
    expect read_file("out/live/settings/api.env") is none
  })
}

test "a mistake in one environment leaves all the output as it was" with scenarios {
  with_output(() => {
    before = read_file("out/dev/settings/api.env")
    write_file("bad.json", tiny.replace("1025", "2025").replace(`["api", "smtp"]`, `["api"]`))
    expect run_command("write bad.json out").exit_code == 1
    expect read_file("out/dev/settings/api.env") == before
  })
}

test "someone's own file is never deleted, even if it's a copy of a generated one" with scenarios {
  with_output(() => {
    text = each("", "my notes", read_file("out/dev/settings/api.env") else panic("it was written"))
    write_file("out/dev/mine.env", text)
    expect run_command("write next.json out") == CommandResult {
      exit_code: 2,
      stderr: "wire: the output folder wasn't replaced, since wire didn't write dev/mine.env\n",
    }

    expect read_file("out/dev/mine.env") == text
  })
}

test "whatever fails, the output is all old or all new" with scenarios {
  set_time_limit(300s)
  with_output(() => check_all_or_nothing("write next.json out"))
}

test "two runs at once act as if one ran after the other" with scenarios {
  set_time_limit(300s)
  with_output(() => check_concurrent("write next.json out", "write shop.json out", busy: ["busy"]))
}
