fn at(host: Str, port: Port) -> Address {
  Address { host: Host.parse(host) else panic("not a host"), port }
}

test "an address is written in its usual form" {
  expect at("DB.Example.com", 5432).text() == "db.example.com:5432"
  expect at("2001:DB8:0:0:0:0:0:1", 80).text() == "[2001:db8::1]:80"
  expect at("::ffff:10.0.0.1", 80).text() == "10.0.0.1:80"
}

test "the spellings of one host are the same address" {
  expect at("localhost", 80).is_same(at(each("127.0.0.1", "::1", "LOCALHOST", "a.localhost"), 80))
  expect not at("localhost", 80).is_same(at("localhost", 81))
  expect not at("127.0.0.1", 80).is_same(at("127.0.0.2", 80))
}

test "loopback hosts are told from the others" {
  expect at(each("localhost", "a.localhost", "127.9.9.9", "::1"), 80).host.is_loopback
  expect not at(each("localhost.example", "mylocalhost", "10.0.0.1"), 80).host.is_loopback
}

test "an IPv6 address isn't a loopback one for having 127.0.0.1 inside it, unless it's mapped" {
  expect not at(each("64:ff9b::127.0.0.1", "2002:7f00:1::1", "::127.0.0.1"), 80).host.is_loopback
  expect at("::ffff:127.0.0.1", 80).host.is_loopback
}

test "what isn't plainly a host is refused" {
  expect Host.parse(each("", "a b", "a..b", "a.", "-a", "a-", "a:80", "$(id)", "a\nb", "é")) is none
}

test "an unreachable or disguised IP address is refused" {
  expect Host.parse(each("0.0.0.0", "::", "127.1", "0x7f000001", "010.0.0.1", "2130706433")) is none
}

test "a host needs no quotes in a shell" (spelling: Text) {
  host = Host.parse(spelling) else return
  expect host.text.bytes.all(byte => byte.is_letter() or byte.is_digit() or ".-_:".has(byte))
}
