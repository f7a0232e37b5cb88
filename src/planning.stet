// Wires all the environments, and collects the mistakes in each.
import ./declarations { Mistakes }
import ./environments { Environment }
import ./wiring { Wiring }

pub type Plan { pub readonly wirings: List<Wiring> }

pub fn make_plan(environments: [Environment]) -> Plan {
  var wirings = List<Wiring>(), messages = List<Text>()
  for environment in environments {
    wired = wiring.wire(environment) catch mistakes {
      messages.extend(mistakes.messages)
      continue
    }

    wirings.push(wired)
  }

  if not messages.is_empty() { fail Mistakes { messages } }
  Plan { wirings }
}
