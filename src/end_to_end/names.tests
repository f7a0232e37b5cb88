// What a name or an environment's host may be.
import server/scenarios { run_command }
import ../fixtures { tiny }
import ../main { expect_refused, with_team }

test "an environment's host has to be valid, though nothing runs there" with scenarios {
  declarations = `
    {"services": {"pg": {"offers": {"db": 5432}}},
     "environments": {
       "dev": {"production": false, "host": "not a host!", "shared": {"pg": {"host": "db.example"}}}}}
    `
  expect_refused(declarations, [`dev: "host" is "not a host!", which isn't a host to connect to`])
}

test "a name that's too long is a mistake in the declarations" with scenarios {
  (name, shown) = each(("s".repeat(300), "s".repeat(100) + "..."), ("s".repeat(64), "s".repeat(64)))
  declarations = `
    {"services": {"NAME": {}},
     "environments": {"laptop": {"production": false, "host": "127.0.0.1", "local": ["NAME"]}}}
    `
  expect_refused(declarations.replace("NAME", name), [
    "services.{shown}: its name must have at most 63 characters",
  ])
}

test "a name of any kind is written if it has up to 63 characters, or else refused" with scenarios {
  short_name = each("api", "trap", "mail", "cache", "dev")
  size = each(1, 62, 63, 64, 255, 256)
  with_team(tiny.replace("\"{short_name}\"", "\"{"n".repeat(size)}\""), () => {
    for command in ["check team.json", "write team.json out"] {
      result = run_command(command)
      if size <= 63 {
        expect result.exit_code == 0
      } else {
        expect result.exit_code == 1 and result.stdout == ""
        expect result.stderr.ends_with("must have at most 63 characters\n")
      }
    }
  })
}
