// Hosts and ports, in a form where two spellings of one address compare as the same.
import addr

pub type Port = Int where 1 <= it <= 65535

pub type Host {
  pub readonly text: Text,
  pub readonly is_loopback: Bool,
  identity: Text,  // the same for all the spellings of one host
}

pub data Address { host: Host, port: Port }

const label_characters = ascii_set("abcdefghijklmnopqrstuvwxyz0123456789-_")

// Reads a DNS name or an IP address. Whatever this accepts is safe in a settings file without
// quotes.
pub fn Host.parse(spelling: Str) -> Host? {
  text = spelling.lower_ascii()
  if addr.parse(text) is some(ip) { return host_of_ip(ip.unmapped()) }
  if not text.split('.').all(is_label) or ends_in_number(text) { return none }

  is_loopback = text == "localhost" or text.ends_with(".localhost")
  Host { text, is_loopback, identity: if is_loopback { "localhost" } else { text } }
}

fn host_of_ip(ip: addr.Addr) -> Host? {
  if ip.scope() is :unspecified { return none }  // Nobody can connect to 0.0.0.0.

  text = "{ip}"
  identity = if text == "127.0.0.1" or text == "::1" { "localhost" } else { text }

  // Addr.scope won't do, since it judges a NAT64 or 6to4 address by the IPv4 address inside it.
  is_loopback = ip is :v4(0x7f00_0000..=0x7fff_ffff) | :v6(0, 1)
  Host { text, is_loopback, identity }
}

fn is_label(label: Str) -> Bool {
  not label.is_empty()
    and label.bytes.all(byte => label_characters.has(byte))
    and not label.starts_with("-")
    and not label.ends_with("-")
}

// Resolvers take 127.1 and 0x7f000001 as IP addresses, so as names they'd be second spellings.
fn ends_in_number(name: Str) -> Bool {
  (before, after) = name.cut_last('.')
  last = after else before
  if last.strip_prefix("0x") is some(digits) {
    return digits.bytes.all(byte => byte.to_digit(16) is not none)
  }

  last.bytes.all(byte => byte.is_digit())
}

pub fn Host.is_same(self, other: Host) -> Bool { @identity == other.identity }

pub fn Address.is_same(self, other: Address) -> Bool {
  @port == other.port and @host.is_same(other.host)
}

pub fn Address.text(self) -> Text { addr.join_host_port(@host.text, u16(@port)) }
