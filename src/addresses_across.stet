// Checks that no environment has a service at an address that belongs to another's.
import ./addresses { Address }
import ./addresses_within { are_apart, is_at }
import ./declarations { Name }
import ./environments { Origin }
import ./startup { Deployment }
import ./wiring { Wiring }

// Catches two environments starting services at one address, as when one is copied from the other,
// and a shared service that's really another environment's fake.
pub fn clashes(deployments: [Deployment]) -> List<Text> {
  claim result.is_empty() == has_no_clash(deployments)

  all = deployments.flat_map(deployment => uses_in(deployment.wiring))
  proof clashes_are_between_uses(deployments, all)
  clashes_among(all)
}

// A service that an environment starts or shares, at one of its addresses.
data AddressUse { environment: Name, service: Name, origin: Origin, address: Address }

fn uses_in(wiring: Wiring) -> List<AddressUse> {
  claim every use: AddressUse { result.has(use) == is_use_in(wiring, use) }

  environment = wiring.environment.name
  var found = List<AddressUse>()
  for service, instance in wiring.environment.instances {
    invariant every use: AddressUse {
      found.has(use) == (is_use_in(wiring, use) and not _rest.has(use.service))
    }

    if instance.host.is_global() and wiring.is_in_use(service) {
      addresses = instance.addresses()
      origin = instance.origin
      found.extend(addresses.map(address => AddressUse { environment, service, origin, address }))
    }
  }

  found
}

fn clashes_among(all: [AddressUse]) -> List<Text> {
  claim result.is_empty() == every ours in all { stands_clear(ours, all) }

  listeners_at =
    all.filter(use => use.origin.is_started_here()).group_by(listener => listener.address.key())
  var messages = List<Text>()
  for at, ours in all {
    invariant messages.is_empty() == every done in all[..at] { stands_clear(done, all) }

    listeners = listeners_at.get(ours.address.key()) else continue
    prove every other: AddressUse {
      listeners.has(other)
        == (all.has(other)
          and other.origin.is_started_here()
          and other.address.is_same(ours.address))
    }

    theirs = listeners.first_where(listener => ours.clashes_with(listener)) else continue
    place = "{ours.service} is at {ours.address.text()}"
    other = "{theirs.environment}'s {theirs.service}"
    rule = if ours.origin.is_started_here() {
      "Two environments can't start services at one address"
    } else {
      "A shared service can't be at the address of another environment's stand-in"
    }

    messages.push("{ours.environment}: {place}, and so is {other}. {rule}")
  }

  messages
}

fn AddressUse.clashes_with(self, listener: AddressUse) -> Bool {
  // Of two that listen, only the later environment's is reported.
  if @origin.is_started_here() { return listener.environment < @environment }
  listener.environment != @environment and listener.origin is :stand_in
}

// The rest says what the claims mean, and proves that comparing the uses is enough.

pub spec fn has_no_clash(deployments: [Deployment]) -> Bool {
  every ours in deployments {
    every theirs in deployments {
      ours.wiring.environment.name == theirs.wiring.environment.name
        or keeps_off(ours.wiring, theirs.wiring)
    }
  }
}

spec fn keeps_off(ours: Wiring, theirs: Wiring) -> Bool {
  every name, instance in ours.environment.instances {
    every other_name, other in theirs.environment.instances {
      if must_avoid(ours, name, theirs, other_name) {
        instance.host.differs_by_environment() or are_apart(instance, other)
      }
    }
  }
}

// Only one service can listen at an address, and what's shared has to be real.
spec fn must_avoid(ours: Wiring, name: Name, theirs: Wiring, other: Name) -> Bool {
  instance = theirs.environment.instances.get(other) else return false
  theirs.is_started(other)
    and (ours.is_started(name) or (ours.is_shared(name) and instance.origin is :stand_in))
}

spec fn is_use_in(wiring: Wiring, use: AddressUse) -> Bool {
  instance = wiring.environment.instances.get(use.service) else return false
  use.environment == wiring.environment.name
    and (wiring.is_started(use.service) or wiring.is_shared(use.service))
    and use.origin == instance.origin
    and use.address.host == instance.host
    and not instance.host.differs_by_environment()
    and any _, port in instance.ports { port == use.address.port }
}

spec fn stands_clear(ours: AddressUse, all: [AddressUse]) -> Bool {
  every theirs in all {
    not (theirs.origin.is_started_here()
      and theirs.address.is_same(ours.address)
      and ours.clashes_with(theirs))
  }
}

proof fn clashes_are_between_uses(deployments: [Deployment], all: [AddressUse]) {
  require every use: AddressUse {
    all.has(use) == any deployment in deployments { is_use_in(deployment.wiring, use) }
  }

  claim if has_no_clash(deployments) {
    every ours in all { stands_clear(ours, all) }
  }

  claim if every ours in all { stands_clear(ours, all) } { has_no_clash(deployments) }

  if every ours in all { stands_clear(ours, all) } {
    prove every ours in deployments {
      every theirs in deployments {
        if ours.wiring.environment.name != theirs.wiring.environment.name {
          keeps_off(ours.wiring, theirs.wiring)
        }
      }
    } by {
      clear_uses_keep_off(ours.wiring, theirs.wiring, all)
    }
  }
}

proof fn clear_uses_keep_off(ours: Wiring, theirs: Wiring, all: [AddressUse]) {
  require ours.environment.name != theirs.environment.name
  require every use: AddressUse {
    if is_use_in(ours, use) or is_use_in(theirs, use) { all.has(use) and stands_clear(use, all) }
  }

  claim keeps_off(ours, theirs)

  prove every name, instance in ours.environment.instances {
    every other_name, other in theirs.environment.instances {
      every _, port in instance.ports {
        if must_avoid(ours, name, theirs, other_name)
            and not instance.host.differs_by_environment() {
          not is_at(other, Address { host: instance.host, port })
        }
      }
    }
  } by {
    spec first = AddressUse {
      environment: ours.environment.name,
      service: name,
      origin: instance.origin,
      address: Address { host: instance.host, port },
    }

    spec second = AddressUse {
      environment: theirs.environment.name,
      service: other_name,
      origin: other.origin,
      address: Address { host: other.host, port },
    }

    prove is_use_in(ours, first)
    prove if is_at(other, first.address) { is_use_in(theirs, second) }
  }
}
