import ./declarations { Override }
import ./fixtures { read_settings, team_file }
import ./moving
import ./placing

// In qa, b's x and y move from 80 to 82 and its z from 81 to 83. a keeps both of those ports.
const team = `
  {"services": {"a": {"offers": {"v": 80, "w": 81}}, "b": {"offers": {"x": 80, "y": 80, "z": 81}},
                "c": {"offers": {"u": 90}}},
   "environments": {
     "qa": {"production": false, "host": "HOST", "move_ports": true, "local": ["a", "b"]},
     "dev": {"production": false, "host": "localhost", "shared": SHARED},
     "demo": {"production": false, "host": "localhost"}}}
  `

fn moved(source: Str) -> List<Environment> {
  declared = declarations.parse(source)
  moving.move_ports(declared, placing.resolve(declared))
}

// What's wrong if dev shares these, without the advice.
fn misled(shared: Str, host: Str = "box.example") -> List<Text> {
  misled_shares(moved(team.replace("SHARED", shared).replace("HOST", host)))
    .map(message => "{message.cut_text(". ").0}")
}

test "each port that a shared service has left is reported once" {
  expect misled(`{"b": {"host": "HOST"}}`) == [
    "dev: b is shared at box.example:80, but qa's b moves from 80 to 82",
    "dev: b is shared at box.example:81, but qa's b moves from 81 to 83",
  ]
}

test "a service's moves are reported in order of their capabilities, and not of their ports" {
  source = team.replace(`"z": 81`, `"admin": 81`).replace("SHARED", `{"b": {"host": "HOST"}}`)
  expect misled_shares(moved(source.replace("HOST", "box.example"))) is [first, second]
    and first.contains("moves from 81 to 83")
    and second.contains("moves from 80 to 82")
}

test "an old port is refused whichever capability it's shared for" {
  expect misled(`{"b": {"host": "HOST", "ports": {"x": 82, "y": 81, "z": 83}}}`)
    == ["dev: b is shared at box.example:81, but qa's b moves from 81 to 83"]
}

test "another service can't be at a new port, however the host is spelled or marked" {
  (host, respelled, address) = each(
    ("box.example", "Box.Example", "box.example:83"),
    ("10.0.0.7", "::ffff:10.0.0.7", "10.0.0.7:83"),
    ("fd00::7", "FD00:0::7", "[fd00::7]:83"),
  )
  share = "\"host\": \"{respelled}\", \"third_party\": {each(false, true)}"
  expect misled("\{\"c\": \{{share}, \"ports\": \{\"u\": 83}}}", host)
    == ["dev: c is shared at {address}, but qa's b moves from 81 to 83"]
}

test "a service may be borrowed, or shared at any other address" {
  shared = each(
    `{"b": {"from": "qa"}}`,
    `{"b": {"host": "HOST", "ports": {"x": 82, "y": 82, "z": 83}}}`,
    `{"b": {"host": "other.example"}}`,
    `{"a": {"host": "HOST"}}`,
    `{"c": {"host": "HOST", "ports": {"u": 80}}}`,  // a may be a gateway.
  )
  expect misled(shared) == []
}

test "a loopback host and a name with no dot are each environment's own" {
  shared = `{"b": {"host": "HOST"}, "c": {"host": "HOST", "ports": {"u": 82}}}`
  expect misled(shared, each("localhost", "127.0.0.2", "::1", "box")) == []
}

test "a move is reported against the lender, and not against a borrower that follows it" {
  source = team
    .replace(`"localhost"}`, `"localhost", "shared": {"b": {"from": "qa"}}}`)
    .replace("SHARED", `{"c": {"host": "HOST", "ports": {"u": 82}}}`)
  expect misled_shares(moved(source.replace("HOST", "box.example"))) is [message]
    and message.contains("qa's b moves")
}

// What's wrong in any environment if a service has these settings. dev borrows b.
fn stale(service: Name, settings: Str, overridden_in_qa: Str = `{}`) -> List<Text> {
  source = team.replace("SHARED", `{"b": {"from": "qa"}}`).replace("HOST", "box")
  var declared = declarations.parse(source)
  declared.services[service].settings = read_settings(settings)
  declared.environments["demo"].local = [service]
  declared.environments["qa"].overrides[service] = Override {
    settings: read_settings(overridden_in_qa),
  }

  moving.move_ports(declared, placing.resolve(declared)).flat_map(stale_settings)
}

test "each setting that's an old port is reported once, and only where the port moves" {
  advice = `or give b a port in "overrides"`
  expect stale("b", `{"ADMIN": "81", "PORT": "80"}`) == [
    "qa: b's setting ADMIN is 81, but that port moves to 83. Use \{offer.z.port}, {advice}",
    "qa: b's setting PORT is 80, but that port moves to 82. Use \{offer.x.port}, {advice}",
  ]
}

test "stale settings are reported by service and then by setting, the shorter name first" {
  service = `{"offers": {"x": 80}, "settings": {"A0": "80", "A": "80"}}`
  services = ["b-2", "b", "a"].map(name => "\"{name}\": {service}").join(", ")
  qa = `"qa": {"production": false, "host": "box", "move_ports": true, "local": ["b-2", "b", "a"]}`
  expect stale_settings(moved(team_file(services, qa))[0]).map(it => "{it.cut_text(" is ").0}")
    == ["qa: b's setting A", "qa: b's setting A0", "qa: b-2's setting A", "qa: b-2's setting A0"]
}

test "an override's setting counts in place of the usual one" {
  expect stale("b", `{"PORT": "80"}`, `{"PORT": "{offer.x.port}"}`) == []
  expect stale("b", `{"PORT": "{offer.x.port}"}`, `{"PORT": "80"}`).size == 1
}

test "a setting may have the old port in longer text, or be the new one, or be the keeper's" {
  value = each("82", "080", ":80", "80 ", "800", "box:80", "")
  expect stale("b", "\{\"PORT\": \"{value}\"}") == []
  expect stale("a", `{"PORT": "80"}`) == []
}
