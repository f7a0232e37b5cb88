// Wires all the environments, and collects the mistakes in each.
import ./conflicts
import ./declarations { Mistakes }
import ./environments { Environment }
import ./wiring { Wiring }

pub type Plan { pub readonly wirings: List<Wiring> }
  claim every wired in @wirings {
    conflicts.has_no_clash(wired) and conflicts.reaches_every_provider(wired)
  }

  claim is_production_isolated(@wirings)

pub fn make_plan(environments: [Environment]) -> Plan {
  var wirings = List<Wiring>(), messages = List<Text>()
  for environment in environments {
    invariant if messages.is_empty() {
      every done in wirings {
        conflicts.has_no_clash(done) and conflicts.reaches_every_provider(done)
      }
    }

    wired = wiring.wire(environment) catch mistakes {
      messages.extend(mistakes.messages)
      continue
    }

    messages.extend(conflicts.clashes(wired))
    messages.extend(conflicts.unreachable_providers(wired))
    wirings.push(wired)
  }

  messages.extend(production_overlaps(wirings))
  if not messages.is_empty() { fail Mistakes { messages } }
  Plan { wirings }
}

fn production_overlaps(wirings: [Wiring]) -> List<Text> {
  claim result.is_empty() == is_production_isolated(wirings)

  var messages = List<Text>()
  for i in 0..wirings.size {
    invariant messages.is_empty()
      == every done in 0..i { stands_apart(wirings, done, wirings.size) }

    if not wirings[i].environment.is_production { continue }
    spec was_empty = messages.is_empty()
    for j in 0..wirings.size {
      invariant messages.is_empty() == (was_empty and stands_apart(wirings, i, j))

      if i != j { messages.extend(conflicts.overlaps(wirings[i], wirings[j])) }
    }
  }

  messages
}

// If the environment at `index` is production, it's isolated from the first `count` others.
spec fn stands_apart(wirings: [Wiring], index: Int, count: Int) -> Bool {
  wired = wirings.get(index) else return false
  every j, other in wirings {
    if wired.environment.is_production and j != index and j < count {
      conflicts.is_isolated(wired, other)
    }
  }
}

spec fn is_production_isolated(wirings: [Wiring]) -> Bool {
  every i, wired in wirings {
    every j, other in wirings {
      if wired.environment.is_production and i != j { conflicts.is_isolated(wired, other) }
    }
  }
}

// Of the services that an environment starts, only a need's provider is at the address that the
// need is bound to.
pub proof fn an_address_leads_to_its_provider(plan: Plan, index: Size) {
  require index < plan.wirings.size

  spec wired = plan.wirings[index]
  claim every _, binding in wired.bindings {
    every name, instance in wired.environment.instances {
      if instance.is_started_here()
          and wired.is_in_use(name)
          and conflicts.is_at(instance, binding.address) {
        name == binding.provider
      }
    }
  }
}

// No need in production is bound to the address of anything that another environment uses, apart
// from a loopback address or one that both call a third party's.
pub proof fn production_reaches_no_other_environment(plan: Plan, index: Size, other_index: Size) {
  require index < plan.wirings.size, other_index < plan.wirings.size, index != other_index
  require plan.wirings[index].environment.is_production

  spec production = plan.wirings[index]
  spec outside = plan.wirings[other_index]
  claim every _, binding in production.bindings {
    every name, instance in outside.environment.instances {
      if outside.is_in_use(name) and conflicts.is_at(instance, binding.address) {
        binding.address.host.is_loopback
          or (instance.is_third_party
            and production.environment.instances[binding.provider].is_third_party)
      }
    }
  }
}
