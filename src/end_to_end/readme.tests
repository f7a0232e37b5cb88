// The example in README.md runs as it's shown.
import server/scenarios { CommandResult, read_file, run_command }
import ../main { with_team }

const readme: [u8] = embed "../../README.md"
const example: [u8] = embed "../../example/team.json"

fn shows(language: Str, block: [u8]) -> Bool {
  readme.contains(concat(["```{language}\n", block, "```\n"]))
}

test "the README shows its example, what that prints and what it writes" with scenarios {
  expect shows("json", example)
  with_team(example, () => {
    expect shows("text", run_command("check team.json").stdout)
    expect run_command("write team.json out") == CommandResult {}
    for name in ["settings/api.env", "startup.txt", "stand-ins.txt"] {
      expect read_file("out/laptop/{name}") is some(text) and shows("text", text)
    }
  })
}
