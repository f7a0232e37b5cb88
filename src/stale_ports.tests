import ./declarations
import ./moving

// In qa, b's x and y move from 80 to 82 and its z from 81 to 83. a keeps both of those ports.
const team = `
  {"services": {"a": {"offers": {"v": 80, "w": 81}}, "b": {"offers": {"x": 80, "y": 80, "z": 81}},
                "c": {"offers": {"u": 90}}},
   "environments": {
     "qa": {"production": false, "host": "HOST", "move_ports": true, "local": ["a", "b"]},
     "dev": {"production": false, "host": "localhost", "shared": SHARED},
     "demo": {"production": false, "host": "localhost"}}}
  `

fn moved(source: Str) -> List<Environment> {
  declared = declarations.parse(source)
  moving.move_ports(declared, placing.resolve(declared))
}

// What's wrong if dev shares these, without the advice.
fn misled(shared: Str, host: Str = "box.example") -> List<Text> {
  misled_shares(moved(team.replace("SHARED", shared).replace("HOST", host)))
    .map(message => "{message.cut_text(". ").0}")
}

test "each port that a shared service has left is reported once" {
  expect misled(`{"b": {"host": "HOST"}}`) == [
    "dev: b is shared at box.example:80, but qa's b moves from 80 to 82",
    "dev: b is shared at box.example:81, but qa's b moves from 81 to 83",
  ]
}

test "an old port is refused whichever capability it's shared for" {
  expect misled(`{"b": {"host": "HOST", "ports": {"x": 82, "y": 81, "z": 83}}}`)
    == ["dev: b is shared at box.example:81, but qa's b moves from 81 to 83"]
}

test "another service can't be at a new port, however the host is spelled or marked" {
  (host, respelled, address) = each(
    ("box.example", "Box.Example", "box.example:83"),
    ("10.0.0.7", "::ffff:10.0.0.7", "10.0.0.7:83"),
    ("fd00::7", "FD00:0::7", "[fd00::7]:83"),
  )
  share = "\"host\": \"{respelled}\", \"third_party\": {each(false, true)}"
  expect misled("\{\"c\": \{{share}, \"ports\": \{\"u\": 83}}}", host)
    == ["dev: c is shared at {address}, but qa's b moves from 81 to 83"]
}

test "a service may be borrowed, or shared at any other address" {
  shared = each(
    `{"b": {"from": "qa"}}`,
    `{"b": {"host": "HOST", "ports": {"x": 82, "y": 82, "z": 83}}}`,
    `{"b": {"host": "other.example"}}`,
    `{"a": {"host": "HOST"}}`,
    `{"c": {"host": "HOST", "ports": {"u": 80}}}`,  // a may be a gateway.
  )
  expect misled(shared) == []
}

test "a loopback host and a name with no dot are each environment's own" {
  shared = `{"b": {"host": "HOST"}, "c": {"host": "HOST", "ports": {"u": 82}}}`
  expect misled(shared, each("localhost", "127.0.0.2", "::1", "box")) == []
}

test "a move is reported against the lender, and not against a borrower that follows it" {
  source = team
    .replace(`"localhost"}`, `"localhost", "shared": {"b": {"from": "qa"}}}`)
    .replace("SHARED", `{"c": {"host": "HOST", "ports": {"u": 82}}}`)
  expect misled_shares(moved(source.replace("HOST", "box.example"))) is [message]
    and message.contains("qa's b moves")
}
