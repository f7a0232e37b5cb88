// Fills in each setting's placeholders, from an environment's wiring.
import ./addresses { Address }
import ./declarations { Name, Scheme, Variable }
import ./templates { Part, Piece, Quotable, Template }
import ./wiring { Wiring }

pub type Outcome =
  | written(Quotable)
  | left_out  // it mentions an optional need that goes without
  | lacks_scheme(provider: Name, capability: Name)

// The template is one of the settings of the service `name`.
pub fn fill(wiring: Wiring, name: Name, template: Template) -> Outcome {
  claim is_outcome(result, wiring, name, template)

  if template.pieces.any(piece => goes_without(wiring, name, piece)) { return :left_out }

  var value = ""
  for at, piece in template.pieces {
    invariant value == value_of(wiring, name, template.pieces[..at])
    invariant every done in template.pieces[..at] { meaning(wiring, name, done) is not none }

    value.add(fill_piece(wiring, name, piece) catch missing {
      return :lacks_scheme(provider: missing.provider, capability: missing.capability)
    })
  }

  :written(value)
}

fn goes_without(wiring: Wiring, name: Name, piece: Piece) -> Bool {
  piece is :endpoint(:need, capability, _) and not wiring.bindings.has((name, capability))
}

data NoScheme { provider: Name, capability: Name }

fn fill_piece(wiring: Wiring, name: Name, piece: Piece) -> Text {
  claim succeeds == (meaning(wiring, name, piece) is not none)
  claim if succeeds {
    meaning(wiring, name, piece) is some(text) and result == text
  }

  match piece {
    :text(text) => text
    :environment => wiring.environment.name
    :service => name
    :endpoint(:offer, capability, part) => describe(wiring, name, capability, part)
    :endpoint(:need, capability, part) => {
      describe(wiring, wiring.bindings[(name, capability)].provider, capability, part)
    }
  }
}

// A need is described by its provider's offer, so the two ends can't disagree.
fn describe(wiring: Wiring, provider: Name, capability: Name, part: Part) -> Text {
  instance = wiring.environment.instances[provider]
  address = instance.address(capability) else panic("a placeholder describes a real offer")
  match part {
    :host => address.host.text
    :port => "{address.port}"
    :address => address.text()
    :url => {
      scheme = instance.schemes.get(capability) else fail NoScheme { provider, capability }
      "{scheme}://{address.text()}"
    }
  }
}

// A setting of a service that the environment starts.
pub data Filled { service: Name, variable: Variable, outcome: Outcome }

pub fn fill_all(wiring: Wiring) -> List<Filled> {
  claim every setting in result { is_setting(setting, wiring) }
  claim every service, instance in wiring.environment.instances {
    if wiring.is_started(service) {
      every variable, _ in instance.settings {
        any setting in result { setting.service == service and setting.variable == variable }
      }
    }
  }

  var settings = List<Filled>()
  for service, instance in wiring.environment.instances {
    if instance.settings.is_empty() or not instance.origin.is_started_here() { continue }
    if not wiring.is_in_use(service) { continue }
    for variable, template in instance.settings {
      settings.push(Filled { service, variable, outcome: fill(wiring, service, template) })
    }
  }

  settings
}

pub fn missing_schemes(wiring: Wiring) -> List<Text> {
  claim result.is_empty() == has_every_scheme(wiring)

  var messages = List<Text>()
  settings = fill_all(wiring)
  for at, setting in settings {
    invariant messages.is_empty()
      == every done in settings[..at] { done.outcome is not :lacks_scheme(_, _) }

    if setting.outcome is :lacks_scheme(provider, capability) {
      place = "{wiring.environment.name}: {setting.service}'s setting {setting.variable}"
      problem = "needs a scheme for {capability}, and {provider} has none"
      messages.push("{place} {problem}. Give it one with \"schemes\"")
    }
  }

  messages
}

// The rest says what the claims mean, and deliberately shares nothing with the code above.

spec fn part_of(address: Address, scheme: Scheme?, part: Part) -> [u8]? {
  match part {
    :host => address.host.text.bytes
    :port => signed_decimal(address.port)
    :address => address.written()
    :url => (try scheme) + "://" + address.written()
  }
}

// What a piece stands for in a setting of the service `name`, if there's anything to describe.
spec fn meaning(wiring: Wiring, name: Name, piece: Piece) -> [u8]? {
  match piece {
    :text(text) => text.bytes
    :environment => wiring.environment.name.bytes
    :service => name.bytes
    :endpoint(:offer, capability, part) => {
      own = try wiring.environment.instances.get(name)
      address = Address { host: own.host, port: try own.ports.get(capability) }
      part_of(address, own.schemes.get(capability), part)
    }
    :endpoint(:need, capability, part) => {
      binding = try wiring.bindings.get((name, capability))
      provider = try wiring.environment.instances.get(binding.provider)
      part_of(binding.address, provider.schemes.get(capability), part)
    }
  }
}

pub spec fn value_of(wiring: Wiring, name: Name, pieces: [Piece]) -> [u8] {
  last = pieces.last() else return []
  value_of(wiring, name, pieces[..pieces.size - 1]) + (meaning(wiring, name, last) else [])
}

spec fn is_left_out(wiring: Wiring, name: Name, template: Template) -> Bool {
  any piece in template.pieces {
    piece is :endpoint(:need, capability, _) and wiring.bindings.get((name, capability)) is none
  }
}

pub spec fn is_written(wiring: Wiring, name: Name, template: Template) -> Bool {
  every piece in template.pieces { meaning(wiring, name, piece) is not none }
}

pub spec fn is_outcome(outcome: Outcome, wiring: Wiring, name: Name, template: Template) -> Bool {
  match outcome {
    :written(value) => {
      is_written(wiring, name, template) and value == value_of(wiring, name, template.pieces)
    }
    :left_out => is_left_out(wiring, name, template)
    :lacks_scheme(_, _) => {
      not is_left_out(wiring, name, template) and not is_written(wiring, name, template)
    }
  }
}

pub spec fn is_setting(setting: Filled, wiring: Wiring) -> Bool {
  instance = wiring.environment.instances.get(setting.service) else return false
  template = instance.settings.get(setting.variable) else return false
  wiring.is_started(setting.service)
    and is_outcome(setting.outcome, wiring, setting.service, template)
}

// Each setting of a started service is written, unless it mentions a need that goes without.
pub spec fn has_every_scheme(wiring: Wiring) -> Bool {
  every name, instance in wiring.environment.instances {
    every _, template in instance.settings {
      if wiring.is_started(name) {
        is_written(wiring, name, template) or is_left_out(wiring, name, template)
      }
    }
  }
}

// A consumer's placeholder for a need gives just what its provider's gives for that offer.
pub proof fn placeholders_agree(wiring: Wiring, consumer: Name, capability: Name, part: Part) {
  claim if wiring.bindings.get((consumer, capability)) is some(binding) {
    meaning(wiring, consumer, :endpoint(:need, capability, part))
      == meaning(wiring, binding.provider, :endpoint(:offer, capability, part))
  }
}
