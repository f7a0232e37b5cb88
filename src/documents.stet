// The text of the files that are generated.
import unicode
import ./addresses { Address, Host }
import ./declarations { Name, Variable }
import ./diagram
import ./filling
import ./planning { Plan }
import ./startup { Deployment }
import ./templates { Quotable }
import ./wiring { Binding, Wiring }

// The path is relative to the output folder.
pub data Document { path: Text, text: Text }

const startup_advice = "# Start each stage once the one before it is up.\n"

// A shell gives these no meaning in an assignment, where it doesn't expand patterns.
const plain_punctuation = ascii_set("_-./:@,+=%?[]")

pub fn render(plan: Plan) -> List<Document> {
  claim every deployment in plan.deployments { describes(result, deployment) }

  plan.deployments.flat_map(render_environment)
}

fn render_environment(deployment: Deployment) -> List<Document> {
  claim describes(result, deployment)

  wiring = deployment.wiring
  folder = wiring.environment.name
  var documents: List<Document> = [
    document("{folder}/startup.txt", startup_list(deployment)),
    document("{folder}/stand-ins.txt", stand_in_list(wiring)),
    document("{folder}/diagram.svg", diagram.draw(deployment)),
  ]

  for name, _ in deployment.stage_of {
    invariant has_startup_file(documents, deployment)
    invariant every done, _ in deployment.stage_of {
      _rest.has(done) or has_settings_file(documents, wiring, done)
    }

    documents.push(document("{folder}/settings/{name}.env", settings(wiring, name)))
  }

  documents
}

fn document(path: Str, body: Str) -> Document { Document { path, text: "{header(path)}\n{body}" } }

// The first line of a generated file. It has the file's path, so that a copy which someone made for
// themselves doesn't count as generated.
pub fn header(path: Str) -> Text {
  notice = "{path} is generated by wire. Edits will be lost."

  // An XML comment won't do, since it can't hold a name that has two hyphens in a row.
  if path.ends_with(".svg") { "<?wire {notice}?>" } else { "# {notice}" }
}

pub data NoSettingsFile { reason: Text }

// A service's settings file, without its comments and blank lines.
pub fn variable_lines(plan: Plan, environment: Str, service: Str) -> Text {
  deployment = plan.deployments.first_where(it => it.wiring.environment.name == environment)
    else fail NoSettingsFile { reason: "there's no environment named \"{environment}\"" }
  started = deployment.stage_of.keys()
  name = started.first_where(it => it == service)
    else fail NoSettingsFile { reason: "{environment} doesn't start \"{service}\"" }

  text = settings(deployment.wiring, name)
  text.split_inclusive('\n')
    .filter(line => not line.is_blank() and not line.starts_with("#"))
    .join("")
}

fn settings(wiring: Wiring, name: Name) -> Text {
  claim has_settings(result, wiring, name) and ends_with_declared(result, wiring, name)

  standard_settings(wiring, name) + declared_settings(wiring, name)
}

fn standard_settings(wiring: Wiring, name: Name) -> Text {
  claim has_settings(result, wiring, name)

  instances = wiring.environment.instances
  instance = instances[name]
  var text = "WIRE_ENVIRONMENT={wiring.environment.name}\nWIRE_SERVICE={name}\n"
  for capability, port in instance.ports {
    invariant every done, its_port in instance.ports {
      _rest.has(done) or tells(text, "OFFER", done, instance.host, its_port)
    }

    text.add("\n# Offers {capability}\n")
    text.add(variables("OFFER", capability, Address { host: instance.host, port }))
  }

  for capability, _ in instance.needs {
    invariant every offered, port in instance.ports {
      tells(text, "OFFER", offered, instance.host, port)
    }

    invariant every done, _ in instance.needs {
      if not _rest.has(done) and wiring.bindings.get((name, done)) is some(binding) {
        tells(text, "NEED", done, binding.address.host, binding.address.port)
      }
    }

    if wiring.bindings.get((name, capability)) is some(binding) {
      origin = instances[binding.provider].origin
      text.add("\n# Gets {capability} from {binding.provider} ({origin.describe()})\n")
      text.add(variables("NEED", capability, binding.address))
    } else {
      text.add("\n# Does without {capability}, which is optional\n")
    }
  }

  text
}

fn variables(role: Str, capability: Name, address: Address) -> Text {
  claim result == address_lines(role, capability, address.host, address.port)

  prefix = "{role}_{capability.upper_ascii().replace("-", "_")}"
  "{prefix}_HOST={address.host.text}\n{prefix}_PORT={address.port}\n"
}

fn declared_settings(wiring: Wiring, name: Name) -> Text {
  claim result == declared_lines(wiring, name, wiring.environment.instances[name].settings.keys())

  templates = wiring.environment.instances[name].settings
  names = templates.keys()
  var text = ""
  for at, variable in names {
    invariant text == declared_lines(wiring, name, names[..at])

    match filling.fill(wiring, name, templates[variable]) {
      :written(value) => text.add(assignment(variable, value))
      :left_out => {}
      :lacks_scheme(_, _) => panic("a plan has every scheme that it needs")
    }
  }

  text
}

fn assignment(variable: Variable, value: Quotable) -> Text {
  claim result == variable + "=" + shell_word(value) + "\n"

  // A shell takes the word as exactly the value.
  claim shell_reading(shell_word(value)) is some(read) and read == value

  is_plain =
    value.bytes.all(byte => byte.is_letter() or byte.is_digit() or plain_punctuation.has(byte))
  if is_plain { "{variable}={value}\n" } else { "{variable}='{value}'\n" }
}

fn startup_list(deployment: Deployment) -> Text {
  claim lists_startup(result, deployment)

  var text: Text = startup_advice
  shared = deployment.already_running()
  if not shared.is_empty() { text.add("already running: {shared.join(" ")}\n") }
  stages = deployment.stages()
  spec top = text
  for index, names in stages {
    invariant text == top + stage_lines(stages[..index])

    text.add("stage {index + 1}: {names.join(" ")}\n")
  }

  prove text.ends_with(startup_lines(shared, stages))
  text
}

fn stand_in_list(wiring: Wiring) -> Text {
  rows = stand_in_rows(wiring)
  if rows.is_empty() { return "# Nothing is faked.\n" }
  heading: List<List<Text>> = [["# stand-in", "fakes", "for", "at"]]
  unicode.format_table(heading + rows, [])
}

fn stand_in_rows(wiring: Wiring) -> List<List<Text>> {
  // There's a row for each need that's faked, and for no other.
  claim every need, binding in wiring.bindings {
    if is_faked(wiring, binding) {
      any row in result { is_row_for(row, need, binding) }
    }
  }

  claim every row in result {
    any need, binding in wiring.bindings {
      is_faked(wiring, binding) and is_row_for(row, need, binding)
    }
  }

  var rows = List<List<Text>>()
  for (consumer, capability), binding in wiring.bindings {
    if wiring.environment.instances[binding.provider].origin is :stand_in {
      rows.push([binding.provider, capability, consumer, binding.address.text()])
    }
  }

  rows
}

// The rest says what the claims mean, and deliberately shares nothing with the code above.

pub spec fn describes(documents: [Document], deployment: Deployment) -> Bool {
  has_startup_file(documents, deployment) and every name, _ in deployment.stage_of {
    has_settings_file(documents, deployment.wiring, name)
  }
}

spec fn has_startup_file(documents: [Document], deployment: Deployment) -> Bool {
  any file in documents {
    file.path == deployment.wiring.environment.name + "/startup.txt"
      and lists_startup(file.text, deployment)
  }
}

spec fn lists_startup(text: [u8], deployment: Deployment) -> Bool {
  any shared: List<Name> {
    any stages: List<List<Name>> {
      every name: Name { shared.has(name) == deployment.wiring.is_shared(name) }
        and deployment.is_listed_in(stages)
        and text.ends_with(startup_lines(shared, stages))
    }
  }
}

spec fn startup_lines(shared: [Name], stages: [List<Name>]) -> [u8] {
  running = if shared.is_empty() { "" } else { "already running: " + shared.join(" ") + "\n" }
  startup_advice + running + stage_lines(stages)
}

spec fn stage_lines(stages: [List<Name>]) -> [u8] {
  last = stages.last() else return []
  line = "stage " + signed_decimal(stages.size) + ": " + last.join(" ") + "\n"
  stage_lines(stages[..stages.size - 1]) + line
}

spec fn is_faked(wiring: Wiring, binding: Binding) -> Bool {
  wiring.environment.instances.get(binding.provider) is some(provider)
    and provider.origin is :stand_in
}

spec fn is_row_for(row: [Text], need: (Name, Name), binding: Binding) -> Bool {
  row is [stand_in, capability, consumer, address]
    and (stand_in, capability, consumer) == (binding.provider, need.1, need.0)
    and address == binding.address.written()
}

spec fn settings_path(wiring: Wiring, name: Name) -> [u8] {
  wiring.environment.name + "/settings/" + name + ".env"
}

spec fn has_settings_file(documents: [Document], wiring: Wiring, name: Name) -> Bool {
  any file in documents {
    file.path == settings_path(wiring, name)
      and has_settings(file.text, wiring, name)
      and ends_with_declared(file.text, wiring, name)
  }
}

spec fn address_lines(role: Str, capability: Name, host: Host, port: Int) -> [u8] {
  variable = role + "_" + capability.upper_ascii().replace("-", "_")
  variable + "_HOST=" + host.text + "\n" + variable + "_PORT=" + signed_decimal(port) + "\n"
}

spec fn tells(text: [u8], role: Str, capability: Name, host: Host, port: Int) -> Bool {
  text.contains("\n" + address_lines(role, capability, host, port))
}

spec fn has_settings(text: [u8], wiring: Wiring, name: Name) -> Bool {
  instance = wiring.environment.instances.get(name) else return false
  every capability, port in instance.ports { tells(text, "OFFER", capability, instance.host, port) }
    and every (consumer, capability), binding in wiring.bindings {
      if consumer == name {
        tells(text, "NEED", capability, binding.address.host, binding.address.port)
      }
    }
}

spec fn ends_with_declared(text: [u8], wiring: Wiring, name: Name) -> Bool {
  instance = wiring.environment.instances.get(name) else return false
  text.ends_with(declared_lines(wiring, name, instance.settings.keys()))
}

spec fn declared_lines(wiring: Wiring, name: Name, names: [Variable]) -> [u8] {
  last = names.last() else return []
  declared_lines(wiring, name, names[..names.size - 1])
    + (declared_line(wiring, name, last) else [])
}

spec fn declared_line(wiring: Wiring, name: Name, variable: Variable) -> [u8]? {
  template = try (try wiring.environment.instances.get(name)).settings.get(variable)
  if not filling.is_written(wiring, name, template) { return none }
  variable + "=" + shell_word(filling.value_of(wiring, name, template.pieces)) + "\n"
}

spec fn shell_word(value: [u8]) -> [u8] {
  is_plain = every byte in value {
    byte is 'a'..='z' | 'A'..='Z' | '0'..='9' or "_-./:@,+=%?[]".has(byte)
  }

  if is_plain { value } else { "'" + value + "'" }
}

// What a POSIX shell assigns for the word after an equals sign. It's none if the shell might expand
// any of it, or end the word early.
spec fn shell_reading(word: [u8]) -> [u8]? {
  if word.size >= 2 and word[0] == '\'' and word[word.size - 1] == '\'' {
    inside = word[1..word.size - 1]
    return if inside.has('\'') { none } else { inside }
  }

  is_literal = every byte in word { ' ' < byte < 0x7f and not "|&;<>()$`\\\"'~".has(byte) }
  if is_literal { word } else { none }
}

// If both ends of a connection are started, the consumer's file tells it to connect where the
// provider's file tells that to listen.
pub proof fn both_ends_agree(
  documents: [Document],
  deployment: Deployment,
  consumer: Name,
  capability: Name,
) {
  require describes(documents, deployment)

  spec wiring = deployment.wiring
  claim if wiring.bindings.get((consumer, capability)) is some(binding)
      and wiring.is_started(consumer)
      and not wiring.is_shared(binding.provider) {
    any ours in documents {
      any theirs in documents {
        ours.path == settings_path(wiring, consumer)
          and theirs.path == settings_path(wiring, binding.provider)
          and tells(ours.text, "NEED", capability, binding.address.host, binding.address.port)
          and tells(theirs.text, "OFFER", capability, binding.address.host, binding.address.port)
      }
    }
  }
}
