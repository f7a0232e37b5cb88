// Finds addresses that would lead somewhere other than to the service that they're meant for.
import ./addresses { Host, Identity }
import ./declarations { Name, Variable }
import ./environment_hosts { HostUse, every_host_has_a_use, has_host_of, hosts_of, is_use_in }
import ./environments { Environment }
import ./filling { Filled }
import ./wiring { Wiring }

const never_wired = "Production is never wired to another environment"

// Catches production being on another environment's host, as when one is copied from staging. A
// loopback host is a different machine in each environment, and a third party's belongs to none of
// them.
pub fn overlaps(production: Environment, outside: Environment) -> List<Text> {
  claim result.is_empty() == is_isolated(production, outside)

  own = hosts_to_compare(production)
  others = hosts_to_compare(outside)
  proof isolation_is_between_uses(production, outside, own, others)
  others_on = others.group_by(other => other.host.key())
  var messages = List<Text>()
  for at, ours in own {
    invariant messages.is_empty() == every done in own[..at] { has_no_neighbor(done, others) }

    if ours.host.is_loopback { continue }
    neighbors = others_on.get(ours.host.key()) else continue
    prove every other: HostUse {
      neighbors.has(other) == (others.has(other) and other.host.is_same(ours.host))
    }

    // Naming one is enough, and a whole environment may be on this host.
    theirs = neighbors.first_where(other => not (ours.is_third_party and other.is_third_party))
      else continue
    messages.push(overlap_message(production.name, ours, outside.name, theirs))
  }

  messages
}

// A host that's given to a name is left to whatever is listed on it, which may be a third party.
fn hosts_to_compare(environment: Environment) -> List<HostUse> {
  claim every use: HostUse { result.has(use) == is_compared(environment, use) }

  all = hosts_of(environment)
  listed = Set.of(all.filter(use => use.is_listed).map(use => use.host.key()))
  proof every_host_has_a_use(environment)
  prove every key: Identity { listed.has(key) == lists_host(environment, key) }
  all.filter(use => use.is_listed or not listed.has(use.host.key()))
}

fn overlap_message(production: Name, ours: HostUse, outside: Name, theirs: HostUse) -> Text {
  if ours.is_listed and theirs.is_listed {
    place = "{ours.name} is at {ours.host.text}, and so is {outside}'s {theirs.name}"
    rule = "Production can have a host in common only if both say \"third_party\": true"
    return "{production}: {place}. {rule}"
  }

  problem = "{ours.host.text} is a host of {outside} too"
  reason = "{describe(ours, production)} and {describe(theirs, outside)}"
  "{production}: {problem}, since {reason}. {never_wired}"
}

fn describe(use: HostUse, environment: Name) -> Text {
  if use.is_listed { return "{environment}'s {use.name} is there" }
  "{environment}'s \"host\" gives it to {use.name}"
}

// Catches a setting that spells out another environment's host, which would get round `overlaps`.
pub fn named_hosts(wiring: Wiring, environments: [Environment]) -> List<Text> {
  claim result.is_empty() == names_no_other_host(wiring, environments)

  ours = wiring.environment
  mentions = outside_mentions(wiring)
  if mentions.is_empty() { return [] }

  var messages = List<Text>()
  for at, other in environments {
    invariant messages.is_empty() == names_no_other_host(wiring, environments[..at])

    if not ours.is_production and not other.is_production { continue }
    hosts = global_hosts(other)
    found = mentions.filter(mention => hosts.has(mention.word))
    prove found.is_empty() == names_no_host_of(wiring, other)
    for mention in found {
      place = "{ours.name}: {mention.service}'s setting {mention.variable}"
      problem = "names {mention.word.utf8_lossy()}, which is a host of {other.name}"
      messages.push("{place} {problem}. {never_wired}")
    }
  }

  messages
}

data Mention { service: Name, variable: Variable, word: List<u8> }

// The words in the settings that are written, apart from the environment's own hosts.
fn outside_mentions(wiring: Wiring) -> List<Mention> {
  claim every word: List<u8> {
    (any mention in result { mention.word == word })
      == (writes_word(wiring, word) and not has_global_host(wiring.environment, word))
  }

  own = global_hosts(wiring.environment)
  settings = filling.fill_all(wiring)
  prove every word: List<u8> {
    writes_word(wiring, word) == any setting in settings { is_word_of(setting, word) }
  }

  mentions = settings.flat_map(mentions_in)
  prove every word: List<u8> {
    writes_word(wiring, word) == any mention in mentions { mention.word == word }
  }

  mentions.filter(mention => not own.has(mention.word))
}

fn mentions_in(setting: Filled) -> List<Mention> {
  claim every word: List<u8> {
    (any mention in result { mention.word == word }) == is_word_of(setting, word)
  }

  :written(value) = setting.outcome else return []
  host_words(value)
    .keys()
    .map(word => Mention { service: setting.service, variable: setting.variable, word })
}

// Each longest run of the characters that a host name can have, in lower case and without its final
// dots. Only IPv6 addresses and loopback hosts have other spellings, so words can be compared as
// text.
fn host_words(value: Str) -> Set<List<u8>> {
  claim every word: List<u8> { result.has(word) == has_word(value, word) }

  lowered = value.lower_ascii()
  runs = lowered.bytes.split_where(byte => byte is not 'a'..='z' | '0'..='9' | '.' | '-' | '_')
  Set.of(runs.map(run => copy run.trim_end_chars(".")))
}

fn global_hosts(environment: Environment) -> Set<[u8]> {
  claim every word: List<u8> { result.has(word) == has_global_host(environment, word) }

  proof every_host_has_a_use(environment)
  Set.of(hosts_of(environment).filter(use => use.host.is_global()).map(use => use.host.text.bytes))
}

pub spec fn is_isolated(production: Environment, outside: Environment) -> Bool {
  lists_no_host_in_common(production, outside)
    and keeps_out_of_domain(production, outside)
    and keeps_out_of_domain(outside, production)
}

spec fn lists_no_host_in_common(production: Environment, outside: Environment) -> Bool {
  every _, instance in production.instances {
    every _, other in outside.instances {
      if has_host_of(production, instance) and has_host_of(outside, other) {
        not instance.host.is_same(other.host)
          or instance.host.is_loopback
          or (instance.is_third_party and other.is_third_party)
      }
    }
  }
}

// An environment also has each host that it gives to a name, unless it shares a third party there.
spec fn has_given_host(environment: Environment, host: Host) -> Bool {
  any _, given in environment.given_hosts { given.is_same(host) }
    and not any _, instance in environment.instances {
      has_host_of(environment, instance) and instance.is_third_party and instance.host.is_same(host)
    }
}

spec fn keeps_out_of_domain(ours: Environment, theirs: Environment) -> Bool {
  every _, instance in ours.instances {
    if has_host_of(ours, instance) and has_given_host(theirs, instance.host) {
      instance.host.is_loopback
    }
  }
    and every _, host in ours.given_hosts {
      if has_given_host(ours, host) and has_given_host(theirs, host) { host.is_loopback }
    }
}

spec fn is_compared(environment: Environment, use: HostUse) -> Bool {
  is_use_in(environment, use) and (use.is_listed or not lists_host(environment, use.host.key()))
}

spec fn lists_host(environment: Environment, host: Identity) -> Bool {
  any _, instance in environment.instances {
    has_host_of(environment, instance) and instance.host.key() == host
  }
}

spec fn has_no_neighbor(ours: HostUse, others: [HostUse]) -> Bool {
  every other in others {
    not other.host.is_same(ours.host)
      or ours.host.is_loopback
      or (ours.is_third_party and other.is_third_party)
  }
}

proof fn isolation_is_between_uses(
  production: Environment,
  outside: Environment,
  own: [HostUse],
  others: [HostUse],
) {
  require every use: HostUse { own.has(use) == is_compared(production, use) }
  require every use: HostUse { others.has(use) == is_compared(outside, use) }

  claim is_isolated(production, outside) == every ours in own { has_no_neighbor(ours, others) }

  every_host_has_a_use(production)
  every_host_has_a_use(outside)
  if every ours in own { has_no_neighbor(ours, others) } {
    prove lists_no_host_in_common(production, outside)
    prove keeps_out_of_domain(production, outside)
    prove keeps_out_of_domain(outside, production)
  }
}

// A given host needs no exception here, since a third party's host counts too.
spec fn has_global_host(environment: Environment, word: [u8]) -> Bool {
  any _, instance in environment.instances {
    has_host_of(environment, instance)
      and not instance.host.differs_by_environment()
      and instance.host.text == word
  }
    or any _, host in environment.given_hosts {
      not host.differs_by_environment() and host.text == word
    }
}

spec fn ends_a_run(byte: u8) -> Bool { byte is not 'a'..='z' | '0'..='9' | '.' | '-' | '_' }

spec fn has_word(value: [u8], word: [u8]) -> Bool {
  any run in value.lower_ascii().split_where(ends_a_run) { run.trim_end_chars(".") == word }
}

spec fn writes_word(wiring: Wiring, word: [u8]) -> Bool {
  any name, instance in wiring.environment.instances {
    any _, template in instance.settings {
      wiring.is_started(name)
        and filling.is_written(wiring, name, template)
        and has_word(filling.value_of(wiring, name, template.pieces), word)
    }
  }
}

spec fn is_word_of(setting: Filled, word: [u8]) -> Bool {
  setting.outcome is :written(value) and has_word(value, word)
}

spec fn names_no_host_of(wiring: Wiring, other: Environment) -> Bool {
  every word: List<u8> {
    if writes_word(wiring, word) and has_global_host(other, word) {
      has_global_host(wiring.environment, word)
    }
  }
}

pub spec fn names_no_other_host(wiring: Wiring, environments: [Environment]) -> Bool {
  every other in environments {
    if wiring.environment.is_production or other.is_production { names_no_host_of(wiring, other) }
  }
}
