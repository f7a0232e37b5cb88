// Finds addresses that would lead somewhere other than to the service that they're meant for.
import ./addresses { Host, Identity }
import ./declarations { Name, Variable }
import ./environments { Environment, Instance }
import ./filling { Filled }
import ./wiring { Wiring }

const never_wired = "Production is never wired to another environment"

// Catches production being on another environment's host, as when one is copied from staging. A
// loopback host is a different machine in each environment, and a third party's belongs to none of
// them.
pub fn overlaps(production: Environment, outside: Environment) -> List<Text> {
  claim result.is_empty() == is_isolated(production, outside)

  own = tenants(production)
  others = tenants(outside)
  proof isolation_is_between_tenants(production, outside, own, others)
  others_on = others.group_by(other => other.host.key())
  var messages = List<Text>()
  for at, ours in own {
    invariant messages.is_empty() == every done in own[..at] { has_no_neighbor(done, others) }

    if ours.host.is_loopback { continue }
    neighbors = others_on.get(ours.host.key()) else continue
    prove every other: Tenant {
      neighbors.has(other) == (others.has(other) and other.host.is_same(ours.host))
    }

    // Naming one is enough, and a whole environment may be on this host.
    theirs = neighbors.first_where(other => not (ours.is_third_party and other.is_third_party))
      else continue
    messages.push(overlap_message(production.name, ours, outside.name, theirs))
  }

  messages
}

// A name that makes a host an environment's. If it isn't listed there, the environment's {service}
// gives it that host.
data Tenant { name: Name, host: Host, is_listed: Bool, is_third_party: Bool = false }

// A host that's given to a name is left to whatever is listed on it, which may be a third party.
fn tenants(environment: Environment) -> List<Tenant> {
  claim every tenant: Tenant { result.has(tenant) == is_tenant(environment, tenant) }

  var found = List<Tenant>(), listed_hosts = Set<Identity>()
  for name, instance in environment.instances {
    invariant every tenant: Tenant {
      found.has(tenant)
        == (is_tenant(environment, tenant) and tenant.is_listed and not _rest.has(tenant.name))
    }

    invariant every key: Identity {
      listed_hosts.has(key) == any tenant in found { tenant.host.key() == key }
    }

    if not may_use(environment, instance) { continue }
    Instance { host, is_third_party, .. } = instance
    found.push(Tenant { name, host, is_listed: true, is_third_party })
    listed_hosts.add(host.key())
  }

  proof every_host_has_a_tenant(environment)
  prove every key: Identity { listed_hosts.has(key) == lists_host(environment, key) }
  for name, host in environment.given_hosts {
    invariant every tenant: Tenant {
      found.has(tenant)
        == (is_tenant(environment, tenant) and (tenant.is_listed or not _rest.has(tenant.name)))
    }

    if not listed_hosts.has(host.key()) { found.push(Tenant { name, host, is_listed: false }) }
  }

  found
}

fn overlap_message(production: Name, ours: Tenant, outside: Name, theirs: Tenant) -> Text {
  if ours.is_listed and theirs.is_listed {
    place = "{ours.name} is at {ours.host.text}, and so is {outside}'s {theirs.name}"
    rule = "Production can have a host in common only if both say \"third_party\": true"
    return "{production}: {place}. {rule}"
  }

  problem = "{ours.host.text} is a host of {outside} too"
  reason = "{ours.describe(production)} and {theirs.describe(outside)}"
  "{production}: {problem}, since {reason}. {never_wired}"
}

fn Tenant.describe(self, environment: Name) -> Text {
  if @is_listed { return "{environment}'s {@name} is there" }
  "{environment}'s \"host\" gives it to {@name}"
}

// Catches a setting that spells out another environment's host, which would get round `overlaps`.
pub fn named_hosts(wiring: Wiring, environments: [Environment]) -> List<Text> {
  claim result.is_empty() == names_no_other_host(wiring, environments)

  ours = wiring.environment
  mentions = outside_mentions(wiring)
  if mentions.is_empty() { return [] }

  var messages = List<Text>()
  for at, other in environments {
    invariant messages.is_empty() == names_no_other_host(wiring, environments[..at])

    if not ours.is_production and not other.is_production { continue }
    hosts = global_hosts(other)
    found = mentions.filter(mention => hosts.has(mention.word))
    prove found.is_empty() == names_no_host_of(wiring, other)
    for mention in found {
      place = "{ours.name}: {mention.service}'s setting {mention.variable}"
      problem = "names {mention.word.utf8_lossy()}, which is a host of {other.name}"
      messages.push("{place} {problem}. {never_wired}")
    }
  }

  messages
}

data Mention { service: Name, variable: Variable, word: List<u8> }

// The words in the settings that are written, apart from the environment's own hosts.
fn outside_mentions(wiring: Wiring) -> List<Mention> {
  claim every word: List<u8> {
    (any mention in result { mention.word == word })
      == (writes_word(wiring, word) and not has_global_host(wiring.environment, word))
  }

  own = global_hosts(wiring.environment)
  settings = filling.fill_all(wiring)
  prove every word: List<u8> {
    writes_word(wiring, word) == any setting in settings { is_word_of(setting, word) }
  }

  mentions = settings.flat_map(mentions_in)
  prove every word: List<u8> {
    writes_word(wiring, word) == any mention in mentions { mention.word == word }
  }

  mentions.filter(mention => not own.has(mention.word))
}

fn mentions_in(setting: Filled) -> List<Mention> {
  claim every word: List<u8> {
    (any mention in result { mention.word == word }) == is_word_of(setting, word)
  }

  :written(value) = setting.outcome else return []
  host_words(value)
    .keys()
    .map(word => Mention { service: setting.service, variable: setting.variable, word })
}

// Each longest run of the characters that a host name can have, in lower case and without its final
// dots. Only IPv6 addresses and loopback hosts have other spellings, so words can be compared as
// text.
fn host_words(value: Str) -> Set<List<u8>> {
  claim every word: List<u8> { result.has(word) == has_word(value, word) }

  lowered = value.lower_ascii()
  runs = lowered.bytes.split_where(byte => byte is not 'a'..='z' | '0'..='9' | '.' | '-' | '_')
  Set.of(runs.map(run => copy run.trim_end_chars(".")))
}

fn global_hosts(environment: Environment) -> Set<List<u8>> {
  claim every word: List<u8> { result.has(word) == has_global_host(environment, word) }

  var hosts = Set<List<u8>>()
  for _, instance in environment.instances {
    if instance.host.is_global() and may_use(environment, instance) {
      hosts.add(instance.host.text.bytes)
    }
  }

  for _, host in environment.given_hosts {
    if host.is_global() { hosts.add(host.text.bytes) }
  }

  hosts
}

// Every environment has an instance of every stand-in, even of those that it isn't allowed to use.
fn may_use(environment: Environment, instance: Instance) -> Bool {
  instance.origin is not :stand_in
    or environment.may_fake.any(capability => instance.ports.has(capability))
}

// An environment's hosts are those of its local and shared services, and of each stand-in that
// offers something that it may fake.
spec fn has_host_of(environment: Environment, instance: Instance) -> Bool {
  instance.origin is :local | :hosted | :borrowed(_)
    or any capability, _ in instance.ports { environment.may_fake.has(capability) }
}

pub spec fn is_isolated(production: Environment, outside: Environment) -> Bool {
  lists_no_host_in_common(production, outside)
    and keeps_out_of_domain(production, outside)
    and keeps_out_of_domain(outside, production)
}

spec fn lists_no_host_in_common(production: Environment, outside: Environment) -> Bool {
  every _, instance in production.instances {
    every _, other in outside.instances {
      if has_host_of(production, instance) and has_host_of(outside, other) {
        not instance.host.is_same(other.host)
          or instance.host.is_loopback
          or (instance.is_third_party and other.is_third_party)
      }
    }
  }
}

// An environment also has each host that it gives to a name, unless it shares a third party there.
spec fn has_given_host(environment: Environment, host: Host) -> Bool {
  any _, given in environment.given_hosts { given.is_same(host) }
    and not any _, instance in environment.instances {
      has_host_of(environment, instance) and instance.is_third_party and instance.host.is_same(host)
    }
}

spec fn keeps_out_of_domain(ours: Environment, theirs: Environment) -> Bool {
  every _, instance in ours.instances {
    if has_host_of(ours, instance) and has_given_host(theirs, instance.host) {
      instance.host.is_loopback
    }
  }
    and every _, host in ours.given_hosts {
      if has_given_host(ours, host) and has_given_host(theirs, host) { host.is_loopback }
    }
}

spec fn is_tenant(environment: Environment, tenant: Tenant) -> Bool {
  if tenant.is_listed {
    environment.instances.get(tenant.name) is some(instance)
      and has_host_of(environment, instance)
      and tenant.host == instance.host
      and tenant.is_third_party == instance.is_third_party
  } else {
    environment.given_hosts.get(tenant.name) == tenant.host
      and not tenant.is_third_party
      and not lists_host(environment, tenant.host.key())
  }
}

spec fn lists_host(environment: Environment, host: Identity) -> Bool {
  any _, instance in environment.instances {
    has_host_of(environment, instance) and instance.host.key() == host
  }
}

spec fn has_no_neighbor(ours: Tenant, others: [Tenant]) -> Bool {
  every other in others {
    not other.host.is_same(ours.host)
      or ours.host.is_loopback
      or (ours.is_third_party and other.is_third_party)
  }
}

spec fn tenant_of(name: Name, instance: Instance) -> Tenant {
  Tenant { name, host: instance.host, is_listed: true, is_third_party: instance.is_third_party }
}

proof fn every_host_has_a_tenant(environment: Environment) {
  claim every name, instance in environment.instances {
    if has_host_of(environment, instance) { is_tenant(environment, tenant_of(name, instance)) }
  }

  claim every name, host in environment.given_hosts {
    lists_host(environment, host.key())
      or is_tenant(environment, Tenant { name, host, is_listed: false })
  }
}

proof fn isolation_is_between_tenants(
  production: Environment,
  outside: Environment,
  own: [Tenant],
  others: [Tenant],
) {
  require every tenant: Tenant { own.has(tenant) == is_tenant(production, tenant) }
  require every tenant: Tenant { others.has(tenant) == is_tenant(outside, tenant) }

  claim is_isolated(production, outside) == every ours in own { has_no_neighbor(ours, others) }

  every_host_has_a_tenant(production)
  every_host_has_a_tenant(outside)
  if every ours in own { has_no_neighbor(ours, others) } {
    prove lists_no_host_in_common(production, outside)
    prove keeps_out_of_domain(production, outside)
    prove keeps_out_of_domain(outside, production)
  }
}

// A given host needs no exception here, since a third party's host counts too.
spec fn has_global_host(environment: Environment, word: [u8]) -> Bool {
  any _, instance in environment.instances {
    has_host_of(environment, instance)
      and not instance.host.differs_by_environment()
      and instance.host.text == word
  }
    or any _, host in environment.given_hosts {
      not host.differs_by_environment() and host.text == word
    }
}

spec fn ends_a_run(byte: u8) -> Bool { byte is not 'a'..='z' | '0'..='9' | '.' | '-' | '_' }

spec fn has_word(value: [u8], word: [u8]) -> Bool {
  any run in value.lower_ascii().split_where(ends_a_run) { run.trim_end_chars(".") == word }
}

spec fn writes_word(wiring: Wiring, word: [u8]) -> Bool {
  any name, instance in wiring.environment.instances {
    any _, template in instance.settings {
      wiring.is_started(name)
        and filling.is_written(wiring, name, template)
        and has_word(filling.value_of(wiring, name, template.pieces), word)
    }
  }
}

spec fn is_word_of(setting: Filled, word: [u8]) -> Bool {
  setting.outcome is :written(value) and has_word(value, word)
}

spec fn names_no_host_of(wiring: Wiring, other: Environment) -> Bool {
  every word: List<u8> {
    if writes_word(wiring, word) and has_global_host(other, word) {
      has_global_host(wiring.environment, word)
    }
  }
}

pub spec fn names_no_other_host(wiring: Wiring, environments: [Environment]) -> Bool {
  every other in environments {
    if wiring.environment.is_production or other.is_production { names_no_host_of(wiring, other) }
  }
}
