// Hosts and ports, in a form where two spellings of one address compare as the same.
import addr

pub type Port = Int where 1 <= it <= 65535

pub type Host { pub readonly text: Text, pub readonly is_loopback: Bool, identity: Identity }
  // A host is compared, and counts as loopback, by what its text means.
  claim @identity == meaning(@text) and @is_loopback == is_loopback_identity(@identity)

// This is the same for all the spellings of one host.
pub type Identity = localhost | ip(addr.Addr) | name(Text)

pub data Address { host: Host, port: Port }

const label_characters = ascii_set("abcdefghijklmnopqrstuvwxyz0123456789-_")

// Reads a DNS name or an IP address. Whatever this accepts is safe in a settings file without
// quotes.
pub fn Host.parse(spelling: Str) -> Host? {
  claim (result is not none) == is_host(spelling)
  claim if result is some(host) { host.is_loopback == is_loopback_host(spelling) }
  claim if result is some(host) { host.identity == meaning(spelling.lower_ascii()) }
  claim if result is some(host) { host.text == usual_form(spelling) }

  text = spelling.lower_ascii()
  if addr.parse(text) is some(ip) { return host_of_ip(ip) }
  if not text.split('.').all(is_label) or ends_in_number(text) { return none }

  is_loopback = text == "localhost" or text.ends_with(".localhost")
  Host { text, is_loopback, identity: if is_loopback { :localhost } else { :name(text) } }
}

fn host_of_ip(written: addr.Addr) -> Host? {
  ip = written.unmapped()
  if ip.scope() is :unspecified { return none }  // Nobody can connect to 0.0.0.0.

  identity: Identity = if ip is :v4(0x7f00_0001) | :v6(0, 1) { :localhost } else { :ip(ip) }

  // Addr.scope won't do, since it judges a NAT64 or 6to4 address by the IPv4 address inside it.
  is_loopback = ip is :v4(0x7f00_0000..=0x7fff_ffff) | :v6(0, 1)
  proof addr.text_round_trip(ip)
  Host { text: ip.text(), is_loopback, identity }
}

fn is_label(label: Str) -> Bool {
  claim result == is_plain_label(label)

  not label.is_empty()
    and label.bytes.all(byte => label_characters.has(byte))
    and not label.starts_with("-")
    and not label.ends_with("-")
}

// Resolvers take 127.1 and 0x7f000001 as IP addresses, so as names they'd be second spellings.
fn ends_in_number(name: Str) -> Bool {
  (before, after) = name.cut_last('.')
  last = after else before
  if last.strip_prefix("0x") is some(digits) {
    return digits.bytes.all(byte => byte.to_digit(16) is not none)
  }

  last.bytes.all(byte => byte.is_digit())
}

pub fn Host.is_same(self, other: Host) -> Bool { @identity == other.identity }

// Two hosts have equal keys just if they're the same.
pub fn Host.key(self) -> Identity { @identity }

pub fn Address.is_same(self, other: Address) -> Bool {
  @port == other.port and @host.is_same(other.host)
}

// Whether the host is the same machine for every environment.
pub fn Host.is_global(self) -> Bool {
  claim result == not @differs_by_environment()

  not @is_loopback and (@identity is :ip(_) or @text.has('.'))
}

// Two addresses have equal keys just if they're the same.
pub fn Address.key(self) -> (Identity, Port) { (@host.identity, @port) }

pub fn Address.text(self) -> Text {
  claim result == @written()

  addr.join_host_port(@host.text, u16(@port))
}

// The rest says what the claims mean, and deliberately shares nothing with the code above.

spec fn lowered(spelling: [u8]) -> [u8] { spelling.map(byte => byte.lower_ascii()) }

pub spec fn is_host(spelling: [u8]) -> Bool {
  text = lowered(spelling)
  if addr.parse_spec(text) is some(ip) { return ip.unmapped().scope() is not :unspecified }
  every label in text.parts('.') { is_plain_label(label) }
    and not is_number(text[(text.find_last('.') else -1) + 1..])
}

spec fn is_plain_label(label: [u8]) -> Bool {
  label.size > 0
    and label[0] != '-'
    and label[label.size - 1] != '-'
    and every byte in label { byte is 'a'..='z' | '0'..='9' | '-' | '_' }
}

spec fn is_number(label: [u8]) -> Bool {
  if label.starts_with("0x") {
    every byte in label[2..] { byte is '0'..='9' | 'a'..='f' | 'A'..='F' }
  } else {
    every byte in label { byte is '0'..='9' }
  }
}

pub spec fn is_loopback_host(spelling: [u8]) -> Bool {
  text = lowered(spelling)
  match addr.parse_spec(text) {
    none => text == "localhost" or text.ends_with(".localhost")
    some(:v4(number)) => number >> 24 == 127
    some(:v6(high, low)) => high == 0 and (low == 1 or low >> 24 == 0xffff_7f)
  }
}

// Each machine has its own loopback, and each container network resolves a name with no dot.
pub spec fn Host.differs_by_environment(self) -> Bool {
  @is_loopback or (addr.parse_spec(@text) is none and not @text.has('.'))
}

pub spec fn usual_form(spelling: [u8]) -> [u8] {
  text = lowered(spelling)
  if addr.parse_spec(text) is some(ip) { addr.text_of(ip.unmapped()) } else { text }
}

pub spec fn Address.written(self) -> [u8] {
  port = signed_decimal(@port)
  if @host.text.has(':') { "[" + @host.text + "]:" + port } else { @host.text + ":" + port }
}

// The host that a spelling in lower case stands for.
spec fn meaning(text: Str) -> Identity {
  ip = addr.parse_spec(text) else {
    return if text == "localhost" or text.ends_with(".localhost") {
      :localhost
    } else {
      :name(text)
    }
  }

  match ip {
    :v6(0, 1) => :localhost
    :v6(0, low) if low >> 32 == 0xffff => meaning_of_ipv4(u32.wrap(low))
    :v6(_, _) => :ip(ip)
    :v4(number) => meaning_of_ipv4(number)
  }
}

spec fn is_loopback_identity(identity: Identity) -> Bool {
  identity is :localhost or (identity is :ip(:v4(number)) and number >> 24 == 127)
}

spec fn meaning_of_ipv4(number: u32) -> Identity {
  if number == (127 << 24) + 1 { :localhost } else { :ip(:v4(number)) }
}

// Two hosts compare as the same just if their spellings stand for one host, and then both or
// neither is loopback.
pub proof fn spellings_of_one_host_are_the_same(first: Str, second: Str) {
  claim if Host.parse(first) is some(host) and Host.parse(second) is some(other) {
    host.is_same(other) == (meaning(first.lower_ascii()) == meaning(second.lower_ascii()))
      and if host.is_same(other) { host.is_loopback == other.is_loopback }
  }
}

// Claims elsewhere tell hosts apart by their keys, so this ties those to the comparison above.
pub proof fn keys_tell_hosts_apart(host: Host, other: Host) {
  claim (host.key() == other.key()) == host.is_same(other)
}
