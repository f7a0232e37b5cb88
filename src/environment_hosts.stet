// Works out which hosts are an environment's, for the rules that keep production apart.
import ./addresses { Host }
import ./declarations { Name }
import ./environments { Environment, Instance }

// A name that makes a host an environment's. If it isn't listed there, the environment's {service}
// gives it that host. It only borrows them, since these are found again for each comparison.
pub data HostUse { name: read Name, host: read Host, is_listed: Bool, is_third_party: Bool = false }

pub fn hosts_of(environment: Environment) -> List<HostUse> {
  claim every use: HostUse { result.has(use) == is_use_in(environment, use) }

  var found = List<HostUse>()
  for name, instance in environment.instances {
    invariant every use: HostUse {
      found.has(use) == (is_use_in(environment, use) and use.is_listed and not _rest.has(use.name))
    }

    if not may_use(environment, instance) { continue }
    is_third_party = instance.is_third_party
    found.push(HostUse { name, host: instance.host, is_listed: true, is_third_party })
  }

  for name, host in environment.given_hosts {
    invariant every use: HostUse {
      found.has(use) == (is_use_in(environment, use) and (use.is_listed or not _rest.has(use.name)))
    }

    found.push(HostUse { name, host, is_listed: false })
  }

  found
}

// Every environment has an instance of every stand-in, even of those that it isn't allowed to use.
fn may_use(environment: Environment, instance: Instance) -> Bool {
  instance.origin is not :stand_in
    or environment.may_fake.any(capability => instance.ports.has(capability))
}

// The rest says what the claims mean, and deliberately shares nothing with the code above.

// An environment's hosts are those of its local and shared services, and of each stand-in that
// offers something that it may fake.
pub spec fn has_host_of(environment: Environment, instance: Instance) -> Bool {
  instance.origin is :local | :hosted | :borrowed(_)
    or any capability, _ in instance.ports { environment.may_fake.has(capability) }
}

pub spec fn is_use_in(environment: Environment, use: HostUse) -> Bool {
  if use.is_listed {
    environment.instances.get(use.name) is some(instance)
      and has_host_of(environment, instance)
      and use.host == instance.host
      and use.is_third_party == instance.is_third_party
  } else {
    environment.given_hosts.get(use.name) == use.host and not use.is_third_party
  }
}

pub spec fn use_by(name: Name, instance: Instance) -> HostUse {
  HostUse { name, host: instance.host, is_listed: true, is_third_party: instance.is_third_party }
}

pub proof fn every_host_has_a_use(environment: Environment) {
  claim every name, instance in environment.instances {
    if has_host_of(environment, instance) { is_use_in(environment, use_by(name, instance)) }
  }

  claim every name, host in environment.given_hosts {
    is_use_in(environment, HostUse { name, host, is_listed: false })
  }
}
