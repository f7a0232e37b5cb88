import ./declarations { Need, StandIn }
import ./fixtures { team_file }
import ./placing
import ./teams { Draw }

// Each environment is given as its name and its members. They all move ports, and have one host.
fn on_one_box(services: Str, setups: [(Str, Str)]) -> Declarations {
  usual = `"production": false, "host": "box.example", "move_ports": true`
  environments = setups.map(((name, members)) => "\"{name}\": \{{usual}, {members}}").join(", ")
  declarations.parse(team_file(services, environments))
}

// The ports of each service in the first environment, in order of its capabilities' names.
fn ports(declared: Declarations) -> Text {
  move_ports(declared, placing.resolve(declared))[0].instances
    .map((name, instance) => "{name} {instance.ports.values()}")
    .join(", ")
}

const trio = `"c": {"offers": {"z": 80}}, "b": {"offers": {"y": 80}}, "a": {"offers": {"x": 80}}`

fn trio_with(overrides: Str) -> Declarations {
  on_one_box(trio, [("dev", "\"local\": [\"c\", \"a\", \"b\"], \"overrides\": \{{overrides}}")])
}

test "the first by name keeps the port, and the others move up in order" {
  var declared = trio_with("")
  expect ports(declared) == "a [80], b [81], c [82]"

  declared.environments["dev"].moves_ports = false
  expect ports(declared) == "a [80], b [80], c [80]"
}

test "a port from overrides never moves, even if it's the usual one or another has it too" {
  c = `"c": {"ports": {"z": 80}}`
  expect ports(trio_with(c)) == "a [81], b [82], c [80]"
  expect ports(trio_with("{c}, \"b\": \{\"ports\": \{\"y\": 80}}")) == "a [81], b [80], c [80]"
}

test "a port that a later service has isn't free" {
  expect ports(trio_with(`"c": {"ports": {"z": 81}}`)) == "a [80], b [82], c [81]"
}

test "ports clash, and are taken, only on one host, however it's spelled" {
  expect ports(trio_with(`"b": {"host": "other.example"}`)) == "a [80], b [80], c [81]"
  expect ports(trio_with(`"b": {"host": "::1"}, "c": {"host": "c.localhost"}`))
    == "a [80], b [80], c [81]"
  expect ports(trio_with(`"c": {"host": "other.example", "ports": {"z": 81}}`))
    == "a [80], b [81], c [81]"
}

const pair = `"a": {"offers": {"v": 80, "w": 81}}, "b": {"offers": {"x": 81, "y": 80, "z": 80}}`

fn pair_with(ports_of_b: Str) -> Declarations {
  overrides = "\{\"b\": \{\"ports\": {ports_of_b}}}"
  on_one_box(pair, [("dev", "\"local\": [\"a\", \"b\"], \"overrides\": {overrides}")])
}

test "a service's lower port chooses first, and what it offers on one port stays together" {
  expect ports(pair_with(`{}`)) == "a [80, 81], b [83, 82, 82]"
  expect ports(pair_with(`{"z": 80}`)) == "a [82, 81], b [83, 80, 80]"
}

test "an override keeps only the port that it gives" {
  expect ports(pair_with(`{"z": 82}`)) == "a [80, 81], b [84, 83, 82]"
}

test "65535 can be moved to, and each port with nowhere to go is a mistake" {
  qa = ("qa", `"local": ["a", "b", "c"]`)
  expect ports(on_one_box(trio.replace("80", "65533"), [qa])) == "a [65533], b [65534], c [65535]"

  problem = "has to move from box.example:65535, but no higher port is free there"
  expect ports(on_one_box(trio.replace("80", "65535"), [
    qa,
    ("dev", `"local": ["a", "c"]`),
  ])) fails Mistakes { messages: ["dev: c {problem}", "qa: b {problem}", "qa: c {problem}"] }
}

test "a borrowed service has the port that it moves to at its lender" {
  dev = `"shared": {"b": {"from": "qa"}, "c": {"host": "box.example"}}`
  var declared = on_one_box(trio, [("dev", dev), ("qa", `"local": ["a", "b", "c"]`)])
  declared.environments["dev"].moves_ports = each(false, true)
  expect ports(declared) == "b [81], c [80]"
}

test "a shared service's port isn't free, whether it's at a host or borrowed" {
  share = each(`{"host": "Box.Example", "ports": {"z": 81}}`, `{"from": "qa"}`)
  dev = "\"local\": [\"a\", \"b\"], \"shared\": \{\"c\": {share}}"
  qa = `"local": ["c"], "overrides": {"c": {"ports": {"z": 81}}}`
  expect ports(on_one_box(trio, [("dev", dev), ("qa", qa)])) == "a [80], b [82], c [81]"
}

fn with_fake_at(port: Port) -> Declarations {
  var declared = on_one_box(trio, [("dev", `"local": ["a", "b"], "may_fake": ["mail"]`)])
  declared.stand_ins["fake"] = StandIn { offers: Map.of_pairs([("mail", port)]) }
  declared
}

test "a stand-in's port is free unless something is wired to it" {
  var declared = with_fake_at(81)
  expect ports(declared) == "a [80], b [81], fake [81]"

  declared.services["a"].needs["mail"] = Need {}
  expect ports(declared) == "a [80], b [82], fake [81]"

  declared.services["b"].offers["mail"] = 25  // A real provider beats the stand-in.
  expect ports(declared) == "a [80], b [25, 81], fake [81]"
}

test "only a clash between local services moves a port" {
  var declared = with_fake_at(80)
  declared.services["b"].needs["mail"] = Need {}
  declared.environments["dev"].local = ["b"]
  expect ports(declared) == "b [80], fake [80]"

  dev = `"local": ["b"], "shared": {"a": {"host": "box.example"}, "c": {"host": "box.example"}}`
  expect ports(on_one_box(trio, [("dev", dev)])) == "a [80], b [80], c [80]"
}

// Every port of every environment, or none if there's a mistake.
fn all_ports(declared: Declarations) -> List<Text>? {
  moved = move_ports(declared, placing.resolve(declared)) catch _ { return none }
  moved.flat_map(environment => {
    environment.instances.map((name, instance) => "{environment.name} {name} {instance.ports}")
  })
}

test "the ports don't depend on the order in which anything is listed" (seed: Int, order: Int) {
  declared = Draw.crowded.declarations(seed)
  expect all_ports(teams.reordered(declared, order)) == all_ports(declared)
}
