// What `write` does to its folder, and to the files that are already there.
import sim
import server/scenarios {
  CommandResult, check_all_or_nothing, check_concurrent, main_host, read_file, remove_file,
  run_command, write_file,
}
import ../fixtures { shop, team_file, tiny, two_databases }
import ../main { all_paths, with_team }

const dev_with_pg = `"dev": {"production": false, "host": "localhost", "local": ["api", "pg"]}`

test "write prints nothing, and a second run gives the same files" with scenarios {
  with_team(team_file(two_databases, dev_with_pg), () => {
    expect run_command("write team.json out") == CommandResult {}
    paths = all_paths()
    expect paths == [
      "out/dev/diagram.svg",
      "out/dev/settings/api.env",
      "out/dev/settings/pg.env",
      "out/dev/stand-ins.txt",
      "out/dev/startup.txt",
      "team.json",
    ]

    texts = paths.map(path => read_file(path))
    expect run_command("write team.json out") == CommandResult {}
    expect all_paths() == paths and paths.map(path => read_file(path)) == texts
  })
}

test "a folder that has only someone's own file is left as it was" with scenarios {
  with_team(team_file(two_databases, dev_with_pg), () => {
    write_file("out/notes.txt", "my notes\n")
    expect run_command("write team.json out") == CommandResult {
      exit_code: 2,
      stderr: "wire: the output folder wasn't replaced, since wire didn't write notes.txt\n",
    }

    expect read_file("out/notes.txt") == "my notes\n"
    expect all_paths() == ["out/notes.txt", "team.json"]
  })
}

// Starts with the output of `tiny` in out/. Writing next.json changes a port and drops a
// service.
fn with_output(scene: fn()) {
  with_team(tiny, () => {
    write_file("next.json", tiny.replace("1025", "2025").replace(`["api", "smtp"]`, `["smtp"]`))
    expect run_command("write team.json out") == CommandResult {}
    scene()
  })
}

test "writing again changes both ends, and removes what's no longer there" with scenarios {
  with_output(() => {
    expect read_file("out/live/settings/api.env") is not none
    expect run_command("write next.json out") == CommandResult {}
    expect read_file("out/dev/settings/api.env") is some(api) and api.contains("MAIL_PORT=2025")
    expect read_file("out/dev/settings/trap.env") is some(trap) and trap.contains("MAIL_PORT=2025")
    expect read_file("out/live/settings/api.env") is none
  })
}

test "a mistake in one environment leaves all the output as it was" with scenarios {
  with_output(() => {
    before = read_file("out/dev/settings/api.env")
    write_file("bad.json", tiny.replace("1025", "2025").replace(`["api", "smtp"]`, `["api"]`))
    expect run_command("write bad.json out").exit_code == 1
    expect read_file("out/dev/settings/api.env") == before
  })
}

test "someone's own file is never deleted, even if it's a copy of a generated one" with scenarios {
  with_output(() => {
    text = each("", "my notes", read_file("out/dev/settings/api.env") else panic("it was written"))
    write_file("out/dev/mine.env", text)
    expect run_command("write next.json out") == CommandResult {
      exit_code: 2,
      stderr: "wire: the output folder wasn't replaced, since wire didn't write dev/mine.env\n",
    }

    expect read_file("out/dev/mine.env") == text
  })
}

test "a file that's saved while the new ones are being written isn't deleted" with scenarios {
  set_time_limit(120s)
  with_output(() => {
    for operation in 1..1000 {
      (result, had_begun_last_file) = sim.pause_at_file_operation(
        operation,
        1m,
        () => run_command("write next.json out"),
        _ => {
          write_file("out/dev/mine.env", "mine")
          main_host().edit_disk(disk => {
            disk.files.any((path, _) => not path.starts_with("out/") and path.ends_with("smtp.env"))
          })
        },
      )

      expect result == CommandResult {
        exit_code: 2,
        stderr: "wire: the output folder wasn't replaced, since wire didn't write dev/mine.env\n",
      }

      expect read_file("out/dev/mine.env") == "mine"
      if had_begun_last_file == true { break }
      remove_file("out/dev/mine.env")
    }
  })
}

test "whatever fails, the output is all old or all new" with scenarios {
  set_time_limit(300s)
  with_output(() => check_all_or_nothing("write next.json out"))
}

test "two runs at once act as if one ran after the other" with scenarios {
  set_time_limit(300s)
  with_output(() => {
    write_file("shop.json", shop)
    check_concurrent("write next.json out", "write shop.json out", busy: ["busy"])
  })
}
