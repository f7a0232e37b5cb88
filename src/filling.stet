// Fills in each setting's placeholders, from an environment's wiring.
import ./declarations { Name, Variable }
import ./templates { Part, Piece, Quotable, Template }
import ./wiring { Wiring }

pub type Outcome =
  | written(Quotable)
  | left_out  // it mentions an optional need that goes without
  | lacks_scheme(provider: Name, capability: Name)

// The template is one of the settings of the service `name`.
pub fn fill(wiring: Wiring, name: Name, template: Template) -> Outcome {
  if template.pieces.any(piece => goes_without(wiring, name, piece)) { return :left_out }

  var value = ""
  for piece in template.pieces {
    value.add(fill_piece(wiring, name, piece) catch missing {
      return :lacks_scheme(provider: missing.provider, capability: missing.capability)
    })
  }

  :written(value)
}

fn goes_without(wiring: Wiring, name: Name, piece: Piece) -> Bool {
  piece is :endpoint(:need, capability, _) and not wiring.bindings.has((name, capability))
}

data NoScheme { provider: Name, capability: Name }

fn fill_piece(wiring: Wiring, name: Name, piece: Piece) -> Text {
  match piece {
    :text(text) => text
    :environment => wiring.environment.name
    :service => name
    :endpoint(:offer, capability, part) => describe(wiring, name, capability, part)
    :endpoint(:need, capability, part) => {
      describe(wiring, wiring.bindings[(name, capability)].provider, capability, part)
    }
  }
}

// A need is described by its provider's offer, so the two ends can't disagree.
fn describe(wiring: Wiring, provider: Name, capability: Name, part: Part) -> Text {
  instance = wiring.environment.instances[provider]
  address = instance.address(capability) else panic("a placeholder describes a real offer")
  match part {
    :host => address.host.text
    :port => "{address.port}"
    :address => address.text()
    :url => {
      scheme = instance.schemes.get(capability) else fail NoScheme { provider, capability }
      "{scheme}://{address.text()}"
    }
  }
}

// A setting of a service that the environment starts.
pub data Setting { service: Name, variable: Variable, outcome: Outcome }

pub fn fill_all(wiring: Wiring) -> List<Setting> {
  var settings = List<Setting>()
  for service, instance in wiring.environment.instances {
    if instance.settings.is_empty() or not instance.is_started_here() { continue }
    if not wiring.is_in_use(service) { continue }
    for variable, template in instance.settings {
      settings.push(Setting { service, variable, outcome: fill(wiring, service, template) })
    }
  }

  settings
}

pub fn missing_schemes(wiring: Wiring) -> List<Text> {
  var messages = List<Text>()
  for setting in fill_all(wiring) {
    if setting.outcome is :lacks_scheme(provider, capability) {
      place = "{wiring.environment.name}: {setting.service}'s setting {setting.variable}"
      problem = "needs a scheme for {capability}, and {provider} has none"
      messages.push("{place} {problem}. Give it one with \"schemes\"")
    }
  }

  messages
}
