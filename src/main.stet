import cli
import error
import io
import system
import ./declarations { Declarations, Mistakes }
import ./documents
import ./moving
import ./output
import ./placing
import ./planning { Plan }
import ./summary

// Wires each service's needs to providers, in every environment.
data Options { command: Command }

type Command =
  | check(file: cli.File)  // print who is wired to whom, and write no files
  | write(file: cli.File, folder: cli.File)  // replace FOLDER with every environment's files
  | settings(file: cli.File, environment: Text, service: Text)  // print one service's variables

Options is cli.Cli { command as "COMMAND" }

// The only way that a file changes is that the output folder is saved.
claim never uses files except [files.read, output.save]

// What's saved describes a plan that was made from the declarations.
claim before output.save(_, generated) {
  any plan_for(_) returned plan {
    every deployment in plan.deployments { documents.describes(generated, deployment) }
  }
}

fn read_plan(file: Path) -> Plan { plan_for(declarations.parse(io.read_text(file))) }

fn plan_for(declared: Declarations) -> Plan {
  // The plan has every environment, as it's declared, apart from the ports that have to move.
  claim if succeeds {
    result.deployments.map(deployment => deployment.wiring.environment.name)
        == declared.environments.keys().sorted()
      and moving.are_moved_rightly(
        declared,
        placing.resolve(declared),
        result.deployments.map(deployment => deployment.wiring.environment),
      )
  }

  claim if succeeds and moving.moves_nothing(declared) {
    every deployment in result.deployments {
      placing.is_as_declared(declared, deployment.wiring.environment)
    }
  }

  // Declarations are refused only if they break a rule.
  claim if fails and placing.is_well_declared(declared) {
    moving.runs_out_of_ports(declared, placing.resolve(declared))
      or planning.breaks_a_rule(moving.move_ports(declared, placing.resolve(declared)))
  }

  planning.make_plan(moving.move_ports(declared, placing.resolve(declared)))
}

fn run(command: Command) {
  claim if command is not :write(_, _) { output.save never called }

  match command {
    :check(file) => io.write_stdout(summary.render(read_plan(file.path())))
    :write(file, folder) => output.save(folder.path(), documents.render(read_plan(file.path())))
    :settings(file, environment, service) => {
      io.write_stdout(documents.variable_lines(read_plan(file.path()), environment, service))
    }
  }
}

fn report(exit_code: u8, message: Str) -> u8 {
  io.report(exit_code, "wire: {system.unquoted_line(message)}")
}

fn main() -> u8 {
  options = cli.read<Options>("wire") catch e { return cli.report(e) }
  run(options.command) catch failure {
    match failure {
      Mistakes(mistakes) => {
        for message in mistakes.messages { _ = report(1, message) }
        return 1
      }
      documents.NoSettingsFile(missing) => return report(2, missing.reason)
      output.ForeignFile(foreign) => {
        return report(
          2,
          "the output folder wasn't replaced, since wire didn't write {foreign.name}",
        )
      }
      error.Error(e) => return report(2, "couldn't replace the output folder: {e}")
      io.Error(e) => return report(2, "{e}")
    }
  }

  0
}
