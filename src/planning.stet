// Wires all the environments, and collects the mistakes in each.
import ./addresses_across
import ./addresses_within
import ./declarations { Declarations, Mistakes, Name }
import ./environments { Environment, Moves }
import ./filling
import ./hosts_in_settings
import ./matching { Request }
import ./moving
import ./placing
import ./production_hosts
import ./stale_ports
import ./startup { Deployment }
import ./wiring { Wiring }

pub type Plan { pub readonly deployments: List<Deployment> }
  claim every deployment in @deployments {
    addresses_within.has_no_clash(deployment.wiring)
      and addresses_within.reaches_every_provider(deployment.wiring)
      and filling.has_every_scheme(deployment.wiring)
      and stale_ports.has_no_stale_setting(deployment.wiring.environment)
      and hosts_in_settings.names_no_other_host(deployment.wiring, environments_of(@deployments))
  }

  claim production_hosts.is_production_isolated(environments_of(@deployments))
  claim stale_ports.misleads_no_share(environments_of(@deployments))
  claim addresses_across.has_no_clash(@deployments)
  claim not startup.has_cycle_across(@deployments)

pub fn make_plan(environments: [Environment]) -> Plan {
  // No environment is left out.
  claim if succeeds { identical(environments_of(result.deployments), environments) }

  // It fails only if one of the rules is broken.
  claim if fails { breaks_a_rule(environments) }

  var deployments = List<Deployment>(), messages = List<Text>()
  for at, environment in environments {
    // A message is only ever added for an environment that's at fault.
    invariant messages.is_empty()
      or any done in environments { cannot_be_deployed(done, environments) }
    invariant if messages.is_empty() { identical(environments_of(deployments), environments[..at]) }
    invariant if messages.is_empty() {
      every done in deployments {
        addresses_within.has_no_clash(done.wiring)
          and addresses_within.reaches_every_provider(done.wiring)
          and filling.has_every_scheme(done.wiring)
          and stale_ports.has_no_stale_setting(done.wiring.environment)
          and hosts_in_settings.names_no_other_host(done.wiring, environments)
      }
    }

    messages.extend(stale_ports.stale_settings(environment))
    wired = wiring.wire(environment) catch mistakes {
      messages.extend(mistakes.messages)
      continue
    }

    messages.extend(addresses_within.clashes(wired))
    messages.extend(addresses_within.unreachable_providers(wired))
    messages.extend(filling.missing_schemes(wired))
    messages.extend(hosts_in_settings.named_hosts(wired, environments))
    deployment = startup.schedule(wired) catch mistakes {
      messages.extend(mistakes.messages)
      continue
    }

    deployments.push(deployment)
  }

  messages.extend(production_hosts.hosts_in_common(environments))
  messages.extend(stale_ports.misled_shares(environments))
  messages.extend(addresses_across.clashes(deployments))
  if startup.cycle_across(deployments) is some(message) { messages.push(message) }
  if not messages.is_empty() { fail Mistakes { messages } }
  Plan { deployments }
}

pub spec fn breaks_a_rule(environments: [Environment]) -> Bool {
  not production_hosts.is_production_isolated(environments)
    or not stale_ports.misleads_no_share(environments)
    or any environment in environments { cannot_be_deployed(environment, environments) }
    or any deployments: List<Deployment> {
      identical(environments_of(deployments), environments)
        and (not addresses_across.has_no_clash(deployments)
          or startup.has_cycle_across(deployments))
    }
}

// Wiring's claims leave an environment just one set of bindings, so there's no luckier one to try.
spec fn cannot_be_deployed(environment: Environment, environments: [Environment]) -> Bool {
  not stale_ports.has_no_stale_setting(environment)
    or wiring.has_unsettled_need(environment)
    or any wired: Wiring {
      identical(wired.environment, environment) and is_flawed(wired, environments)
    }
}

spec fn is_flawed(wired: Wiring, environments: [Environment]) -> Bool {
  not addresses_within.has_no_clash(wired)
    or not addresses_within.reaches_every_provider(wired)
    or not filling.has_every_scheme(wired)
    or not hosts_in_settings.names_no_other_host(wired, environments)
    or startup.has_cycle(wired)
}

spec fn environments_of(deployments: [Deployment]) -> [Environment] {
  deployments.map(deployment => deployment.wiring.environment)
}

// Of the services that an environment starts, only a need's provider is at the address that the
// need is bound to.
pub proof fn an_address_leads_to_its_provider(plan: Plan, index: Size) {
  require index < plan.deployments.size

  spec wired = plan.deployments[index].wiring
  claim every _, binding in wired.bindings {
    every name, instance in wired.environment.instances {
      if wired.is_started(name) and addresses_within.is_at(instance, binding.address) {
        name == binding.provider
      }
    }
  }
}

// No need in production is bound to the host of anything that another environment uses, or could
// use for any request, apart from a loopback host or one that both call a third party's.
pub proof fn production_reaches_no_other_environment(
  plan: Plan,
  index: Size,
  other_index: Size,
  request: Request,
) {
  require index < plan.deployments.size, other_index < plan.deployments.size, index != other_index
  require plan.deployments[index].wiring.environment.is_production

  spec production = plan.deployments[index].wiring
  spec outside = plan.deployments[other_index].wiring
  claim every _, binding in production.bindings {
    every name, instance in outside.environment.instances {
      if (outside.is_started(name)
            or outside.is_shared(name)
            or matching.is_candidate(outside.environment, request, name))
          and binding.address.host.is_same(instance.host) {
        binding.address.host.is_loopback
          or (instance.is_third_party
            and production.environment.instances[binding.provider].is_third_party)
      }
    }
  }

  spec environments = environments_of(plan.deployments)
  prove identical(environments[index], production.environment)
  prove identical(environments[other_index], outside.environment)
  prove production_hosts.stands_apart(environments, index, environments.size)
  prove production_hosts.is_isolated(production.environment, outside.environment)
}

// If either of two environments is production, no need of one is bound to a host that the other
// gives to a name, unless that's a loopback host or the other has a third party there.
pub proof fn no_need_crosses_into_a_domain(plan: Plan, index: Size, other_index: Size) {
  require index < plan.deployments.size, other_index < plan.deployments.size, index != other_index

  spec ours = plan.deployments[index].wiring
  spec theirs = plan.deployments[other_index].wiring.environment
  claim every _, binding in ours.bindings {
    every _, host in theirs.given_hosts {
      if (ours.environment.is_production or theirs.is_production)
          and binding.address.host.is_same(host) {
        host.is_loopback or any _, instance in theirs.instances {
          instance.is_third_party and instance.host.is_same(host)
        }
      }
    }
  }

  spec environments = environments_of(plan.deployments)
  prove identical(environments[index], ours.environment)
  prove identical(environments[other_index], theirs)
  prove production_hosts.stands_apart(environments, index, environments.size)
  prove production_hosts.stands_apart(environments, other_index, environments.size)
}

// Take a need that's bound by host to where another environment has services. If its provider was
// declared at that address there, it's still at it, and any other that's at it was declared so.
pub proof fn no_move_redirects_a_need(
  plan: Plan,
  index: Size,
  other_index: Size,
  moves: Map<Name, Moves>,
  placed: Environment,  // the other environment, before its moves
) {
  require index < plan.deployments.size, other_index < plan.deployments.size
  require moving.is_moved(moves, placed, plan.deployments[other_index].wiring.environment)

  spec ours = plan.deployments[index].wiring
  spec theirs = plan.deployments[other_index].wiring.environment
  claim every _, binding in ours.bindings {
    every name, instance in placed.instances {
      every capability, before in instance.ports {
        if ours.environment.name != theirs.name
            and ours.environment.instances[binding.provider].origin is :hosted
            and instance.origin is :local
            and instance.host.is_same(binding.address.host)
            and not binding.address.host.differs_by_environment()
            and theirs.instances[name].ports.get(capability) is some(after) {
          was_there = before == binding.address.port
          is_there = after == binding.address.port
          if name == binding.provider {
            is_there or not was_there
          } else {
            was_there or not is_there
          }
        }
      }
    }
  }

  spec environments = environments_of(plan.deployments)
  prove identical(environments[index], ours.environment)
  prove identical(environments[other_index], theirs)
  prove ours.environment.name == theirs.name or stale_ports.is_not_misled(ours.environment, theirs)
}

// A setting that's declared as the number of one of its service's ports is still that port.
pub proof fn no_move_leaves_a_setting_behind(
  plan: Plan,
  index: Size,
  declared: Declarations,
  moves: Map<Name, Moves>,
  placed: Environment,  // the environment, before its moves
) {
  require index < plan.deployments.size, placing.is_as_declared(declared, placed)
  require moving.is_moved(moves, placed, plan.deployments[index].wiring.environment)

  spec moved = plan.deployments[index].wiring.environment
  claim every name, instance in placed.instances {
    every _, template in instance.settings {
      every capability, before in instance.ports {
        if template.source == signed_decimal(before) {
          moved.instances[name].ports.get(capability) == before
        }
      }
    }
  }
}

// An environment can be wired in only one way.
pub proof fn an_environment_has_one_wiring(first: Wiring, second: Wiring) {
  require identical(first.environment, second.environment)

  claim every need, binding in first.bindings { second.bindings.get(need) == binding }
}
