fn at(host: Str, port: Port) -> Address {
  Address { host: Host.parse(host) else panic("not a host"), port }
}

test "an address is written in its usual form" {
  expect at("DB.Example.com", 5432).text() == "db.example.com:5432"
  expect at("2001:DB8:0:0:0:0:0:1", 80).text() == "[2001:db8::1]:80"
  expect at("::ffff:10.0.0.1", 80).text() == "10.0.0.1:80"
}

test "the spellings of one host are the same address" {
  expect at("localhost", 80).is_same(at(each("127.0.0.1", "::1", "LOCALHOST", "a.localhost"), 80))
  expect not at("localhost", 80).is_same(at("localhost", 81))
  expect not at("127.0.0.1", 80).is_same(at("127.0.0.2", 80))
}

test "loopback hosts are told from the others" {
  expect at(each("localhost", "a.localhost", "127.9.9.9", "::1"), 80).host.is_loopback
  expect not at(each("localhost.example", "mylocalhost", "10.0.0.1"), 80).host.is_loopback
}

test "an IPv6 address isn't a loopback one for having 127.0.0.1 inside it, unless it's mapped" {
  expect not at(each("64:ff9b::127.0.0.1", "2002:7f00:1::1", "::127.0.0.1"), 80).host.is_loopback
  expect at("::ffff:127.0.0.1", 80).host.is_loopback
}

test "what isn't plainly a host is refused" {
  expect Host.parse(each("", "a b", "a..b", "a.", "-a", "a-", "a:80", "$(id)", "a\nb", "é")) is none
}

test "an unreachable or disguised IP address is refused" {
  expect Host.parse(each("0.0.0.0", "::", "127.1", "0x7f000001", "010.0.0.1", "2130706433")) is none
}

test "a host needs no quotes in a shell" (spelling: Text) {
  host = Host.parse(spelling) else return
  expect host.text.bytes.all(byte => byte.is_letter() or byte.is_digit() or ".-_:".has(byte))
}

// The rest draws hosts, and spells each in several ways. There are few, so that two often match.

type Part = Int where it is 0 | 1 | 126 | 127 | 128 | 255
type Word = db | localhost | mylocalhost | a7f
type Machine = ipv4(Part, Part) | ipv6(Part, Part) | name(Word, Word?)

// Returns nothing for an address that nobody can connect to.
fn Machine.spellings(self) -> List<Text> {
  match self {
    :ipv4(0, 0) | :ipv6(0, 0) => []
    :ipv4(first, last) => [
      "{first}.0.0.{last}",
      "::ffff:{first}.0.0.{last}",
      "0:0:0:0:0:FFFF:{(first * 256).hex(4)}:{last.hex(1)}",
    ]
    :ipv6(first, last) => [
      "{first.hex(1)}::{last.hex(1)}",
      "{first.hex(4)}:0:0:0:0:0:0:{last.hex(4)}".upper_ascii(),
      "{first.hex(1)}::0.0.0.{last}",
    ]
    :name(first, last) => {
      text = if last is some(word) { "{first.name}.{word.name}" } else { "{first.name}" }
      [text, text.upper_ascii()]
    }
  }
}

fn Machine.is_localhost(self) -> Bool {
  self is :ipv4(127, 1) | :ipv6(0, 1) | :name(:localhost, none) | :name(_, some(:localhost))
}

test "every spelling is accepted, and is the same as just those of its own host" (
  first: Machine,
  second: Machine,
) {
  for spelling in first.spellings() {
    host = at(spelling, 80).host
    expect host.is_loopback == (first.is_localhost() or first is :ipv4(127, _))
    expect first.spellings().all(other => at(other, 80).host == host)
    for other in second.spellings() {
      expect host.is_same(at(other, 80).host)
        == (first == second or (first.is_localhost() and second.is_localhost()))
    }
  }
}
