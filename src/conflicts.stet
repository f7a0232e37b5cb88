// Finds addresses that would lead somewhere other than to the service that they're meant for.
import ./addresses { Address }
import ./declarations { Name }
import ./environments { Environment, Instance }
import ./startup { Deployment }
import ./wiring { Wiring }

// Two services can't be at one address, unless both are run by someone else, who may have put a
// gateway there.
pub fn clashes(wiring: Wiring) -> List<Text> {
  claim result.is_empty() == has_no_clash(wiring)

  var messages = List<Text>()
  for name, instance in wiring.environment.instances {
    for other_name, other in wiring.environment.instances {
      if name >= other_name or not (instance.is_started_here() or other.is_started_here()) {
        continue
      }

      address = common_address(instance, other) else continue
      if wiring.is_in_use(name) and wiring.is_in_use(other_name) {
        place = "{name} and {other_name} are both at {address.text()}"
        messages.push(
          "{wiring.environment.name}: {place}. Move one with \"ports\" in \"overrides\""
        )
      }
    }
  }

  messages
}

// A loopback address means a different machine to a consumer that's at another host.
pub fn unreachable_providers(wiring: Wiring) -> List<Text> {
  claim result.is_empty() == reaches_every_provider(wiring)

  var messages = List<Text>()
  for (consumer, _), binding in wiring.bindings {
    host = wiring.environment.instances[consumer].host
    if binding.address.host.is_loopback and not host.is_loopback {
      problem = "{consumer} is at {host.text}, and can't reach {binding.provider}"
      messages.push("{wiring.environment.name}: {problem} at {binding.address.text()}")
    }
  }

  messages
}

// Catches production being on another environment's host, as when one is copied from staging. A
// loopback host is a different machine in each environment, and a third party's belongs to none of
// them.
pub fn overlaps(production: Environment, outside: Environment) -> List<Text> {
  claim result.is_empty() == is_isolated(production, outside)

  var messages = List<Text>()
  for name, instance in production.instances {
    if instance.host.is_loopback or not may_use(production, instance) { continue }
    for other_name, other in outside.instances {
      if instance.is_third_party and other.is_third_party { continue }
      if instance.host.is_same(other.host) and may_use(outside, other) {
        place = "{name} is at {instance.host.text}, and so is {outside.name}'s {other_name}"
        rule = "Production can have a host in common only if both say \"third_party\": true"
        messages.push("{production.name}: {place}. {rule}")
        break  // Naming one is enough, and a whole environment may be on this host.
      }
    }
  }

  messages
}

// Every environment has an instance of every stand-in, even of those that it isn't allowed to use.
fn may_use(environment: Environment, instance: Instance) -> Bool {
  instance.origin is not :stand_in
    or environment.may_fake.any(capability => instance.ports.has(capability))
}

fn common_address(first: Instance, second: Instance) -> Address? {
  claim (result is none) == are_apart(first, second)

  for _, port in first.ports {
    address = Address { host: first.host, port }
    if second.ports.any((_, other) => address.is_same(Address { host: second.host, port: other })) {
      return address
    }
  }

  none
}

pub spec fn is_at(instance: Instance, address: Address) -> Bool {
  address.host.is_same(instance.host) and any _, port in instance.ports { port == address.port }
}

spec fn are_apart(first: Instance, second: Instance) -> Bool {
  every _, port in first.ports { not is_at(second, Address { host: first.host, port }) }
}

// A service that's started needs an address that no other has, whether that's started or shared.
spec fn contends_with(wiring: Wiring, name: Name, other: Name) -> Bool {
  wiring.is_started(name) and (wiring.is_started(other) or wiring.is_shared(other))
}

pub spec fn has_no_clash(wiring: Wiring) -> Bool {
  every name, instance in wiring.environment.instances {
    every other_name, other in wiring.environment.instances {
      if name < other_name
          and (contends_with(wiring, name, other_name) or contends_with(wiring, other_name, name)) {
        are_apart(instance, other)
      }
    }
  }
}

// What one environment starts is at no address where another starts something.
pub spec fn keeps_off(ours: Wiring, theirs: Wiring) -> Bool {
  every name, instance in ours.environment.instances {
    every other_name, other in theirs.environment.instances {
      if ours.is_started(name) and theirs.is_started(other_name) {
        instance.host.differs_by_environment() or are_apart(instance, other)
      }
    }
  }
}

pub spec fn has_no_trespass(deployments: [Deployment]) -> Bool {
  every ours in deployments {
    every theirs in deployments {
      ours.wiring.environment.name == theirs.wiring.environment.name
        or keeps_off(ours.wiring, theirs.wiring)
    }
  }
}

pub spec fn reaches_every_provider(wiring: Wiring) -> Bool {
  every (consumer, _), binding in wiring.bindings {
    if binding.address.host.is_loopback { wiring.environment.instances[consumer].host.is_loopback }
  }
}

// An environment's hosts are those of its local and shared services, and of each stand-in that
// offers something that it may fake.
spec fn has_host_of(environment: Environment, instance: Instance) -> Bool {
  instance.origin is :local | :hosted | :borrowed(_)
    or any capability, _ in instance.ports { environment.may_fake.has(capability) }
}

pub spec fn is_isolated(production: Environment, outside: Environment) -> Bool {
  every _, instance in production.instances {
    every _, other in outside.instances {
      if has_host_of(production, instance) and has_host_of(outside, other) {
        not instance.host.is_same(other.host)
          or instance.host.is_loopback
          or (instance.is_third_party and other.is_third_party)
      }
    }
  }
}
