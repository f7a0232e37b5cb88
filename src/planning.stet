// Wires all the environments, and collects the mistakes in each.
import ./conflicts
import ./declarations { Mistakes }
import ./environments { Environment }
import ./matching { Request }
import ./startup { Deployment }
import ./wiring

pub type Plan { pub readonly deployments: List<Deployment> }
  claim every deployment in @deployments {
    conflicts.has_no_clash(deployment.wiring)
      and conflicts.reaches_every_provider(deployment.wiring)
  }

  claim is_production_isolated(@deployments)

pub fn make_plan(environments: [Environment]) -> Plan {
  var deployments = List<Deployment>(), messages = List<Text>()
  for environment in environments {
    invariant if messages.is_empty() {
      every done in deployments {
        conflicts.has_no_clash(done.wiring) and conflicts.reaches_every_provider(done.wiring)
      }
    }

    wired = wiring.wire(environment) catch mistakes {
      messages.extend(mistakes.messages)
      continue
    }

    messages.extend(conflicts.clashes(wired))
    messages.extend(conflicts.unreachable_providers(wired))
    deployment = startup.schedule(wired) catch mistakes {
      messages.extend(mistakes.messages)
      continue
    }

    deployments.push(deployment)
  }

  messages.extend(production_overlaps(deployments))
  if not messages.is_empty() { fail Mistakes { messages } }
  Plan { deployments }
}

fn production_overlaps(deployments: [Deployment]) -> List<Text> {
  claim result.is_empty() == is_production_isolated(deployments)

  var messages = List<Text>()
  for i in 0..deployments.size {
    invariant messages.is_empty()
      == every done in 0..i { stands_apart(deployments, done, deployments.size) }

    if not deployments[i].wiring.environment.is_production { continue }
    spec was_empty = messages.is_empty()
    for j in 0..deployments.size {
      invariant messages.is_empty() == (was_empty and stands_apart(deployments, i, j))

      if i != j {
        messages.extend(
          conflicts.overlaps(deployments[i].wiring.environment, deployments[j].wiring.environment)
        )
      }
    }
  }

  messages
}

// If the environment at `index` is production, it's isolated from the first `count` others.
spec fn stands_apart(deployments: [Deployment], index: Int, count: Int) -> Bool {
  wired = deployments.get(index)?.wiring else return false
  every j, other in deployments {
    if wired.environment.is_production and j != index and j < count {
      conflicts.is_isolated(wired.environment, other.wiring.environment)
    }
  }
}

spec fn is_production_isolated(deployments: [Deployment]) -> Bool {
  every index in 0..deployments.size { stands_apart(deployments, index, deployments.size) }
}

// Of the services that an environment starts, only a need's provider is at the address that the
// need is bound to.
pub proof fn an_address_leads_to_its_provider(plan: Plan, index: Size) {
  require index < plan.deployments.size

  spec wired = plan.deployments[index].wiring
  claim every _, binding in wired.bindings {
    every name, instance in wired.environment.instances {
      if instance.is_started_here()
          and wired.is_in_use(name)
          and conflicts.is_at(instance, binding.address) {
        name == binding.provider
      }
    }
  }
}

// No need in production is bound to the host of anything that another environment uses, or could
// use for any request, apart from a loopback host or one that both call a third party's.
pub proof fn production_reaches_no_other_environment(
  plan: Plan,
  index: Size,
  other_index: Size,
  request: Request,
) {
  require index < plan.deployments.size, other_index < plan.deployments.size, index != other_index
  require plan.deployments[index].wiring.environment.is_production

  spec production = plan.deployments[index].wiring
  spec outside = plan.deployments[other_index].wiring
  claim every _, binding in production.bindings {
    every name, instance in outside.environment.instances {
      if (outside.is_in_use(name) or matching.is_candidate(outside.environment, request, name))
          and binding.address.host.is_same(instance.host) {
        binding.address.host.is_loopback
          or (instance.is_third_party
            and production.environment.instances[binding.provider].is_third_party)
      }
    }
  }
}
