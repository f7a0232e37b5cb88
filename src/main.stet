import cli
import error
import io
import system
import ./declarations { Mistakes }
import ./documents
import ./environments
import ./output
import ./planning { Plan }
import ./summary

// Wires each service's needs to providers, in every environment.
data Options { command: Command }

type Command =
  | check(file: cli.File)                    // print who is wired to whom, and write no files
  | write(file: cli.File, folder: cli.File)  // replace FOLDER with every environment's files

Options is cli.Cli { command as "COMMAND" }

fn read_plan(file: Path) -> Plan {
  planning.make_plan(environments.resolve(declarations.parse(io.read_text(file))))
}

fn run(command: Command) {
  match command {
    :check(file) => io.write_stdout(summary.render(read_plan(file.path())))
    :write(file, folder) => output.save(folder.path(), documents.render(read_plan(file.path())))
  }
}

fn report(exit_code: u8, message: Str) -> u8 {
  io.report(exit_code, "wire: {system.unquoted_line(message)}")
}

fn main() -> u8 {
  options = cli.read<Options>("wire") catch e { return cli.report(e) }
  run(options.command) catch failure {
    match failure {
      Mistakes(mistakes) => {
        for message in mistakes.messages { _ = report(1, message) }
        return 1
      }
      output.ForeignFile(foreign) => {
        return report(
          2,
          "the output folder wasn't replaced, since wire didn't write {foreign.name}",
        )
      }
      error.Error(e) => return report(2, "couldn't replace the output folder: {e}")
      io.Error(e) => return report(2, "{e}")
    }
  }

  0
}
