// Checks that production has no host in common with another environment.
import ./addresses { Host, Identity }
import ./declarations { Name }
import ./environment_hosts { HostUse, every_host_has_a_use, has_host_of, hosts_of, is_use_in }
import ./environments { Environment }

pub const never_wired = "Production is never wired to another environment"

// Catches production being on another environment's host, as when one is copied from staging.
pub fn hosts_in_common(environments: [Environment]) -> List<Text> {
  claim result.is_empty() == is_production_isolated(environments)

  var messages = List<Text>()
  for i in 0..environments.size {
    invariant messages.is_empty()
      == every done in 0..i { stands_apart(environments, done, environments.size) }

    if not environments[i].is_production { continue }
    spec was_empty = messages.is_empty()
    for j in 0..environments.size {
      invariant messages.is_empty() == (was_empty and stands_apart(environments, i, j))

      if i != j {
        messages.extend(hosts_in_common_with(environments[i], environments[j]))
      }
    }
  }

  messages
}

// A loopback host is a different machine in each environment, and a third party's belongs to none
// of them.
fn hosts_in_common_with(production: Environment, outside: Environment) -> List<Text> {
  claim result.is_empty() == is_isolated(production, outside)

  own = hosts_to_compare(production)
  others = hosts_to_compare(outside)
  proof isolation_is_between_uses(production, outside, own, others)
  others_on = others.group_by(other => other.host.key())
  var messages = List<Text>()
  for at, ours in own {
    invariant messages.is_empty() == every done in own[..at] { has_no_neighbor(done, others) }

    if ours.host.is_loopback { continue }
    neighbors = others_on.get(ours.host.key()) else continue
    prove every other: HostUse {
      neighbors.has(other) == (others.has(other) and other.host.is_same(ours.host))
    }

    // Naming one is enough, and a whole environment may be on this host.
    theirs = neighbors.first_where(other => not (ours.is_third_party and other.is_third_party))
      else continue
    messages.push(message_for(production.name, ours, outside.name, theirs))
  }

  messages
}

// A host that's given to a name is left to whatever is listed on it, which may be a third party.
fn hosts_to_compare(environment: Environment) -> List<HostUse> {
  claim every use: HostUse { result.has(use) == is_compared(environment, use) }

  all = hosts_of(environment)
  listed = Set.of(all.filter(use => use.is_listed).map(use => use.host.key()))
  proof every_host_has_a_use(environment)
  prove every key: Identity { listed.has(key) == lists_host(environment, key) }
  all.filter(use => use.is_listed or not listed.has(use.host.key()))
}

fn message_for(production: Name, ours: HostUse, outside: Name, theirs: HostUse) -> Text {
  if ours.is_listed and theirs.is_listed {
    place = "{ours.name} is at {ours.host.text}, and so is {outside}'s {theirs.name}"
    rule = "Production can have a host in common only if both say \"third_party\": true"
    return "{production}: {place}. {rule}"
  }

  problem = "{ours.host.text} is a host of {outside} too"
  reason = "{describe(ours, production)} and {describe(theirs, outside)}"
  "{production}: {problem}, since {reason}. {never_wired}"
}

fn describe(use: HostUse, environment: Name) -> Text {
  if use.is_listed { return "{environment}'s {use.name} is there" }
  "{environment}'s \"host\" gives it to {use.name}"
}

// The rest says what the claims mean, and proves that comparing the uses is enough.

pub spec fn is_production_isolated(environments: [Environment]) -> Bool {
  every index in 0..environments.size { stands_apart(environments, index, environments.size) }
}

// If the environment at `index` is production, it's isolated from the first `count` others.
pub spec fn stands_apart(environments: [Environment], index: Int, count: Int) -> Bool {
  environment = environments.get(index) else return false
  every j, other in environments {
    if environment.is_production and j != index and j < count { is_isolated(environment, other) }
  }
}

pub spec fn is_isolated(production: Environment, outside: Environment) -> Bool {
  lists_no_host_in_common(production, outside)
    and keeps_out_of_domain(production, outside)
    and keeps_out_of_domain(outside, production)
}

spec fn lists_no_host_in_common(production: Environment, outside: Environment) -> Bool {
  every _, instance in production.instances {
    every _, other in outside.instances {
      if has_host_of(production, instance) and has_host_of(outside, other) {
        not instance.host.is_same(other.host)
          or instance.host.is_loopback
          or (instance.is_third_party and other.is_third_party)
      }
    }
  }
}

spec fn keeps_out_of_domain(ours: Environment, theirs: Environment) -> Bool {
  every _, instance in ours.instances {
    if has_host_of(ours, instance) and has_given_host(theirs, instance.host) {
      instance.host.is_loopback
    }
  }
    and every _, host in ours.given_hosts {
      if has_given_host(ours, host) and has_given_host(theirs, host) { host.is_loopback }
    }
}

// An environment also has each host that it gives to a name, unless it shares a third party there.
spec fn has_given_host(environment: Environment, host: Host) -> Bool {
  any _, given in environment.given_hosts { given.is_same(host) }
    and not any _, instance in environment.instances {
      has_host_of(environment, instance) and instance.is_third_party and instance.host.is_same(host)
    }
}

spec fn is_compared(environment: Environment, use: HostUse) -> Bool {
  is_use_in(environment, use) and (use.is_listed or not lists_host(environment, use.host.key()))
}

spec fn lists_host(environment: Environment, host: Identity) -> Bool {
  any _, instance in environment.instances {
    has_host_of(environment, instance) and instance.host.key() == host
  }
}

spec fn has_no_neighbor(ours: HostUse, others: [HostUse]) -> Bool {
  every other in others {
    not other.host.is_same(ours.host)
      or ours.host.is_loopback
      or (ours.is_third_party and other.is_third_party)
  }
}

proof fn isolation_is_between_uses(
  production: Environment,
  outside: Environment,
  own: [HostUse],
  others: [HostUse],
) {
  require every use: HostUse { own.has(use) == is_compared(production, use) }
  require every use: HostUse { others.has(use) == is_compared(outside, use) }

  claim is_isolated(production, outside) == every ours in own { has_no_neighbor(ours, others) }

  every_host_has_a_use(production)
  every_host_has_a_use(outside)
  if every ours in own { has_no_neighbor(ours, others) } {
    prove lists_no_host_in_common(production, outside)
    prove keeps_out_of_domain(production, outside)
    prove keeps_out_of_domain(outside, production)
  }
}
