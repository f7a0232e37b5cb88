// Checks that within one environment, each address leads to the service that it's meant for.
import ./addresses { Address }
import ./declarations { Name }
import ./environments { Instance }
import ./wiring { Wiring }

// Two services can't be at one address, unless both are run by someone else, who may have put a
// gateway there.
pub fn clashes(wiring: Wiring) -> List<Text> {
  claim result.is_empty() == has_no_clash(wiring)

  var messages = List<Text>()
  for name, instance in wiring.environment.instances {
    for other_name, other in wiring.environment.instances {
      if name >= other_name
          or not (instance.origin.is_started_here() or other.origin.is_started_here()) {
        continue
      }

      address = common_address(instance, other) else continue
      if wiring.is_in_use(name) and wiring.is_in_use(other_name) {
        place = "{name} and {other_name} are both at {address.text()}"
        messages.push(
          "{wiring.environment.name}: {place}. Move one with \"ports\" in \"overrides\""
        )
      }
    }
  }

  messages
}

fn common_address(first: Instance, second: Instance) -> Address? {
  claim (result is none) == are_apart(first, second)

  for _, port in first.ports {
    address = Address { host: first.host, port }
    if second.ports.any((_, other) => address.is_same(Address { host: second.host, port: other })) {
      return address
    }
  }

  none
}

// A loopback address means a different machine to a consumer that's at another host.
pub fn unreachable_providers(wiring: Wiring) -> List<Text> {
  claim result.is_empty() == reaches_every_provider(wiring)

  var messages = List<Text>()
  for (consumer, _), binding in wiring.bindings {
    host = wiring.environment.instances[consumer].host
    if binding.address.host.is_loopback and not host.is_loopback {
      problem = "{consumer} is at {host.text}, and can't reach {binding.provider}"
      messages.push("{wiring.environment.name}: {problem} at {binding.address.text()}")
    }
  }

  messages
}

// The rest says what the claims mean, and deliberately shares nothing with the code above.

pub spec fn has_no_clash(wiring: Wiring) -> Bool {
  every name, instance in wiring.environment.instances {
    every other_name, other in wiring.environment.instances {
      if name < other_name
          and (contends_with(wiring, name, other_name) or contends_with(wiring, other_name, name)) {
        are_apart(instance, other)
      }
    }
  }
}

// A service that's started needs an address that no other has, whether that's started or shared.
spec fn contends_with(wiring: Wiring, name: Name, other: Name) -> Bool {
  wiring.is_started(name) and (wiring.is_started(other) or wiring.is_shared(other))
}

pub spec fn are_apart(first: Instance, second: Instance) -> Bool {
  every _, port in first.ports { not is_at(second, Address { host: first.host, port }) }
}

pub spec fn is_at(instance: Instance, address: Address) -> Bool {
  address.host.is_same(instance.host) and any _, port in instance.ports { port == address.port }
}

pub spec fn reaches_every_provider(wiring: Wiring) -> Bool {
  every (consumer, _), binding in wiring.bindings {
    if binding.address.host.is_loopback { wiring.environment.instances[consumer].host.is_loopback }
  }
}
