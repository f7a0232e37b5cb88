// These tests run the real main on a simulated machine.
import server/scenarios { CommandResult, run_command, write_file }

const shop: [u8] = embed "../example/shop.json"

fn with_shop(scene: fn()) {
  scenarios.run(main, autostart: false, files: [("shop.json", shop)], scene)
}

test "the example has no mistakes" with scenarios {
  with_shop(() => { expect run_command("check shop.json").exit_code == 0 })
}

test "a mistake exits with 1, and a file that can't be read with 2" with scenarios {
  with_shop(() => {
    write_file("bad.json", `{"services": {}}`)
    expect run_command("check bad.json")
      == CommandResult { exit_code: 1, stderr: "wire: environments: is needed\n" }
    expect run_command("check x")
      == CommandResult { exit_code: 2, stderr: "wire: \"x\": no such file or folder\n" }
  })
}
