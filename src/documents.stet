// The text of the files that are generated.
import unicode
import ./addresses { Address }
import ./declarations { Name }
import ./diagram
import ./planning { Plan }
import ./startup { Deployment }
import ./wiring { Wiring }

// The path is relative to the output folder.
pub data Document { path: Text, text: Text }

pub fn render(plan: Plan) -> List<Document> { plan.deployments.flat_map(render_environment) }

fn render_environment(deployment: Deployment) -> List<Document> {
  wiring = deployment.wiring
  folder = wiring.environment.name
  var documents: List<Document> = [
    document("{folder}/startup.txt", startup_list(deployment)),
    document("{folder}/stand-ins.txt", stand_in_list(wiring)),
    document("{folder}/diagram.svg", diagram.draw(deployment)),
  ]

  for name, _ in deployment.stage_of {
    documents.push(document("{folder}/settings/{name}.env", settings(wiring, name)))
  }

  documents
}

fn document(path: Str, body: Str) -> Document { Document { path, text: "{header(path)}\n{body}" } }

// The first line of a generated file. It has the file's path, so that a copy which someone made for
// themselves doesn't count as generated.
pub fn header(path: Str) -> Text {
  notice = "{path} is generated by wire. Edits will be lost."

  // An XML comment won't do, since it can't hold a name that has two hyphens in a row.
  if path.ends_with(".svg") { "<?wire {notice}?>" } else { "# {notice}" }
}

fn settings(wiring: Wiring, name: Name) -> Text {
  instances = wiring.environment.instances
  instance = instances[name]
  var text = "WIRE_ENVIRONMENT={wiring.environment.name}\nWIRE_SERVICE={name}\n"
  for capability, port in instance.ports {
    text.add("\n# Offers {capability}\n")
    text.add(variables("OFFER", capability, Address { host: instance.host, port }))
  }

  for capability, _ in instance.needs {
    if wiring.bindings.get((name, capability)) is some(binding) {
      origin = instances[binding.provider].origin
      text.add("\n# Gets {capability} from {binding.provider} ({origin.describe()})\n")
      text.add(variables("NEED", capability, binding.address))
    } else {
      text.add("\n# Does without {capability}, which is optional\n")
    }
  }

  text
}

fn variables(role: Str, capability: Name, address: Address) -> Text {
  prefix = "{role}_{capability.upper_ascii().replace("-", "_")}"
  "{prefix}_HOST={address.host.text}\n{prefix}_PORT={address.port}\n"
}

fn startup_list(deployment: Deployment) -> Text {
  var text = "# Start each stage once the one before it is up.\n"
  shared = deployment.already_running()
  if not shared.is_empty() { text.add("already running: {shared.join(" ")}\n") }
  for index, names in deployment.stages() { text.add("stage {index + 1}: {names.join(" ")}\n") }
  text
}

fn stand_in_list(wiring: Wiring) -> Text {
  var rows: List<List<Text>> = [["# stand-in", "fakes", "for", "at"]]
  for (consumer, capability), binding in wiring.bindings {
    if wiring.environment.instances[binding.provider].origin is :stand_in {
      rows.push([binding.provider, capability, consumer, binding.address.text()])
    }
  }

  if rows.size == 1 { "# Nothing is faked.\n" } else { unicode.format_table(rows, []) }
}
