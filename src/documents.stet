// The text of the files that are generated.
import unicode
import ./addresses { Address, Host }
import ./declarations { Name }
import ./diagram
import ./planning { Plan }
import ./startup { Deployment }
import ./wiring { Wiring }

// The path is relative to the output folder.
pub data Document { path: Text, text: Text }

pub fn render(plan: Plan) -> List<Document> {
  claim every deployment in plan.deployments { describes(result, deployment) }

  plan.deployments.flat_map(render_environment)
}

fn render_environment(deployment: Deployment) -> List<Document> {
  claim describes(result, deployment)

  wiring = deployment.wiring
  folder = wiring.environment.name
  var documents: List<Document> = [
    document("{folder}/startup.txt", startup_list(deployment)),
    document("{folder}/stand-ins.txt", stand_in_list(wiring)),
    document("{folder}/diagram.svg", diagram.draw(deployment)),
  ]

  for name, _ in deployment.stage_of {
    invariant every done, _ in deployment.stage_of {
      _rest.has(done) or has_settings_file(documents, wiring, done)
    }

    documents.push(document("{folder}/settings/{name}.env", settings(wiring, name)))
  }

  documents
}

fn document(path: Str, body: Str) -> Document { Document { path, text: "{header(path)}\n{body}" } }

// The first line of a generated file. It has the file's path, so that a copy which someone made for
// themselves doesn't count as generated.
pub fn header(path: Str) -> Text {
  notice = "{path} is generated by wire. Edits will be lost."

  // An XML comment won't do, since it can't hold a name that has two hyphens in a row.
  if path.ends_with(".svg") { "<?wire {notice}?>" } else { "# {notice}" }
}

fn settings(wiring: Wiring, name: Name) -> Text {
  claim has_settings(result, wiring, name)

  instances = wiring.environment.instances
  instance = instances[name]
  var text = "WIRE_ENVIRONMENT={wiring.environment.name}\nWIRE_SERVICE={name}\n"
  for capability, port in instance.ports {
    invariant every done, its_port in instance.ports {
      _rest.has(done) or tells(text, "OFFER", done, instance.host, its_port)
    }

    text.add("\n# Offers {capability}\n")
    text.add(variables("OFFER", capability, Address { host: instance.host, port }))
  }

  for capability, _ in instance.needs {
    invariant every offered, port in instance.ports {
      tells(text, "OFFER", offered, instance.host, port)
    }

    invariant every done, _ in instance.needs {
      if not _rest.has(done) and wiring.bindings.get((name, done)) is some(binding) {
        tells(text, "NEED", done, binding.address.host, binding.address.port)
      }
    }

    if wiring.bindings.get((name, capability)) is some(binding) {
      origin = instances[binding.provider].origin
      text.add("\n# Gets {capability} from {binding.provider} ({origin.describe()})\n")
      text.add(variables("NEED", capability, binding.address))
    } else {
      text.add("\n# Does without {capability}, which is optional\n")
    }
  }

  text
}

fn variables(role: Str, capability: Name, address: Address) -> Text {
  claim result == address_lines(role, capability, address.host, address.port)

  prefix = "{role}_{capability.upper_ascii().replace("-", "_")}"
  "{prefix}_HOST={address.host.text}\n{prefix}_PORT={address.port}\n"
}

fn startup_list(deployment: Deployment) -> Text {
  var text = "# Start each stage once the one before it is up.\n"
  shared = deployment.already_running()
  if not shared.is_empty() { text.add("already running: {shared.join(" ")}\n") }
  for index, names in deployment.stages() { text.add("stage {index + 1}: {names.join(" ")}\n") }
  text
}

fn stand_in_list(wiring: Wiring) -> Text {
  var rows: List<List<Text>> = [["# stand-in", "fakes", "for", "at"]]
  for (consumer, capability), binding in wiring.bindings {
    if wiring.environment.instances[binding.provider].origin is :stand_in {
      rows.push([binding.provider, capability, consumer, binding.address.text()])
    }
  }

  if rows.size == 1 { "# Nothing is faked.\n" } else { unicode.format_table(rows, []) }
}

// The rest says what the claims mean, and deliberately shares nothing with the code above.

pub spec fn describes(documents: [Document], deployment: Deployment) -> Bool {
  every name, _ in deployment.stage_of { has_settings_file(documents, deployment.wiring, name) }
}

spec fn settings_path(wiring: Wiring, name: Name) -> [u8] {
  wiring.environment.name + "/settings/" + name + ".env"
}

spec fn has_settings_file(documents: [Document], wiring: Wiring, name: Name) -> Bool {
  any file in documents {
    file.path == settings_path(wiring, name) and has_settings(file.text, wiring, name)
  }
}

spec fn address_lines(role: Str, capability: Name, host: Host, port: Int) -> [u8] {
  variable = role + "_" + capability.upper_ascii().replace("-", "_")
  variable + "_HOST=" + host.text + "\n" + variable + "_PORT=" + signed_decimal(port) + "\n"
}

spec fn tells(text: [u8], role: Str, capability: Name, host: Host, port: Int) -> Bool {
  text.contains("\n" + address_lines(role, capability, host, port))
}

spec fn has_settings(text: [u8], wiring: Wiring, name: Name) -> Bool {
  instance = wiring.environment.instances.get(name) else return false
  every capability, port in instance.ports { tells(text, "OFFER", capability, instance.host, port) }
    and every (consumer, capability), binding in wiring.bindings {
      if consumer == name {
        tells(text, "NEED", capability, binding.address.host, binding.address.port)
      }
    }
}

// If both ends of a connection are started, the consumer's file tells it to connect where the
// provider's file tells that to listen.
pub proof fn both_ends_agree(
  documents: [Document],
  deployment: Deployment,
  consumer: Name,
  capability: Name,
) {
  require describes(documents, deployment)

  spec wiring = deployment.wiring
  claim if wiring.bindings.get((consumer, capability)) is some(binding)
      and wiring.is_started(consumer)
      and not wiring.is_shared(binding.provider) {
    any ours in documents {
      any theirs in documents {
        ours.path == settings_path(wiring, consumer)
          and theirs.path == settings_path(wiring, binding.provider)
          and tells(ours.text, "NEED", capability, binding.address.host, binding.address.port)
          and tells(theirs.text, "OFFER", capability, binding.address.host, binding.address.port)
      }
    }
  }
}
