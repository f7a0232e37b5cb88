// Wires all the environments, and collects the mistakes in each.
import ./conflicts
import ./declarations { Mistakes }
import ./environments { Environment }
import ./wiring { Wiring }

pub type Plan { pub readonly wirings: List<Wiring> }
  claim every wired in @wirings {
    conflicts.has_no_clash(wired) and conflicts.reaches_every_provider(wired)
  }

pub fn make_plan(environments: [Environment]) -> Plan {
  var wirings = List<Wiring>(), messages = List<Text>()
  for environment in environments {
    wired = wiring.wire(environment) catch mistakes {
      messages.extend(mistakes.messages)
      continue
    }

    messages.extend(conflicts.clashes(wired))
    messages.extend(conflicts.unreachable_providers(wired))
    wirings.push(wired)
  }

  if not messages.is_empty() { fail Mistakes { messages } }
  Plan { wirings }
}

// Of the services that an environment starts, only a need's provider is at the address that the
// need is bound to.
pub proof fn an_address_leads_to_its_provider(plan: Plan, index: Size) {
  require index < plan.wirings.size

  spec wired = plan.wirings[index]
  claim every _, binding in wired.bindings {
    every name, instance in wired.environment.instances {
      if instance.is_started_here()
          and wired.is_in_use(name)
          and conflicts.is_at(instance, binding.address) {
        name == binding.provider
      }
    }
  }
}
