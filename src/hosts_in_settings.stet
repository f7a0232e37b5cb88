// Checks that no setting spells out another environment's host, which would get round the rule in
// production_hosts.stet.
import ./declarations { Name, Variable }
import ./environment_hosts { every_host_has_a_use, has_host_of, hosts_of }
import ./environments { Environment }
import ./filling { Filled }
import ./production_hosts { never_wired }
import ./wiring { Wiring }

pub fn named_hosts(wiring: Wiring, environments: [Environment]) -> List<Text> {
  claim result.is_empty() == names_no_other_host(wiring, environments)

  ours = wiring.environment
  mentions = outside_mentions(wiring)
  if mentions.is_empty() { return [] }

  var messages = List<Text>()
  for at, other in environments {
    invariant messages.is_empty() == names_no_other_host(wiring, environments[..at])

    if not ours.is_production and not other.is_production { continue }
    hosts = global_hosts(other)
    found = mentions.filter(mention => hosts.has(mention.word))
    prove found.is_empty() == names_no_host_of(wiring, other)
    for mention in found {
      place = "{ours.name}: {mention.service}'s setting {mention.variable}"
      problem = "names {mention.word.utf8_lossy()}, which is a host of {other.name}"
      messages.push("{place} {problem}. {never_wired}")
    }
  }

  messages
}

data Mention { service: Name, variable: Variable, word: List<u8> }

// The words in the settings that are written, apart from the environment's own hosts.
fn outside_mentions(wiring: Wiring) -> List<Mention> {
  claim every word: List<u8> {
    (any mention in result { mention.word == word })
      == (writes_word(wiring, word) and not has_global_host(wiring.environment, word))
  }

  own = global_hosts(wiring.environment)
  settings = filling.fill_all(wiring)
  prove every word: List<u8> {
    writes_word(wiring, word) == any setting in settings { is_word_of(setting, word) }
  }

  mentions = settings.flat_map(mentions_in)
  prove every word: List<u8> {
    writes_word(wiring, word) == any mention in mentions { mention.word == word }
  }

  mentions.filter(mention => not own.has(mention.word))
}

fn mentions_in(setting: Filled) -> List<Mention> {
  claim every word: List<u8> {
    (any mention in result { mention.word == word }) == is_word_of(setting, word)
  }

  :written(value) = setting.outcome else return []
  host_words(value)
    .keys()
    .map(word => Mention { service: setting.service, variable: setting.variable, word })
}

// Each longest run of the characters that a host name can have, in lower case and without its final
// dots. Only IPv6 addresses and loopback hosts have other spellings, so words can be compared as
// text.
fn host_words(value: Str) -> Set<List<u8>> {
  claim every word: List<u8> { result.has(word) == has_word(value, word) }

  lowered = value.lower_ascii()
  runs = lowered.bytes.split_where(byte => byte is not 'a'..='z' | '0'..='9' | '.' | '-' | '_')
  Set.of(runs.map(run => copy run.trim_end_chars(".")))
}

fn global_hosts(environment: Environment) -> Set<[u8]> {
  claim every word: List<u8> { result.has(word) == has_global_host(environment, word) }

  proof every_host_has_a_use(environment)
  Set.of(hosts_of(environment).filter(use => use.host.is_global()).map(use => use.host.text.bytes))
}

// The rest says what the claims mean, and deliberately shares nothing with the code above.

pub spec fn names_no_other_host(wiring: Wiring, environments: [Environment]) -> Bool {
  every other in environments {
    if wiring.environment.is_production or other.is_production { names_no_host_of(wiring, other) }
  }
}

spec fn names_no_host_of(wiring: Wiring, other: Environment) -> Bool {
  every word: List<u8> {
    if writes_word(wiring, word) and has_global_host(other, word) {
      has_global_host(wiring.environment, word)
    }
  }
}

// A given host needs no exception here, since a third party's host counts too.
spec fn has_global_host(environment: Environment, word: [u8]) -> Bool {
  any _, instance in environment.instances {
    has_host_of(environment, instance)
      and not instance.host.differs_by_environment()
      and instance.host.text == word
  }
    or any _, host in environment.given_hosts {
      not host.differs_by_environment() and host.text == word
    }
}

spec fn writes_word(wiring: Wiring, word: [u8]) -> Bool {
  any name, instance in wiring.environment.instances {
    any _, template in instance.settings {
      wiring.is_started(name)
        and filling.is_written(wiring, name, template)
        and has_word(filling.value_of(wiring, name, template.pieces), word)
    }
  }
}

spec fn is_word_of(setting: Filled, word: [u8]) -> Bool {
  setting.outcome is :written(value) and has_word(value, word)
}

spec fn has_word(value: [u8], word: [u8]) -> Bool {
  any run in value.lower_ascii().split_where(ends_a_run) { run.trim_end_chars(".") == word }
}

spec fn ends_a_run(byte: u8) -> Bool { byte is not 'a'..='z' | '0'..='9' | '.' | '-' | '_' }
