// The table that `wire check` prints.
import unicode
import ./planning { Plan }
import ./wiring { Wiring }

pub fn render(plan: Plan) -> Text {
  plan.deployments.map(deployment => render_environment(deployment.wiring)).join("\n")
}

fn render_environment(wiring: Wiring) -> Text {
  instances = wiring.environment.instances
  var rows = List<List<Text>>()
  for consumer, instance in instances {
    for capability, _ in instance.needs {
      var row: List<Text> = ["  {consumer}", capability]
      if wiring.bindings.get((consumer, capability)) is some(binding) {
        origin = instances[binding.provider].origin
        row.append(["-> {binding.provider}", binding.address.text(), origin.describe()])
      } else {
        row.push("(nothing)")
      }

      rows.push(row)
    }
  }

  "{wiring.environment.name}\n{unicode.format_table(rows, [])}"
}
