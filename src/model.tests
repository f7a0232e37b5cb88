// A slow, plain model of the rules in README.md and NOTES.md. It calls none of the program's code,
// and knows only the hosts that teams.tests draws.
import ./addresses { Port }
import ./declarations { Declarations, Name, Need, Override, Scheme, Share, Variable }
import ./templates { Template }

// One of the program's messages has to have these words.
pub data Refusal { rule: Rule, words: Text = "" }

pub type Rule =
  | misplaced
  | unmet
  | tie
  | clash
  | unreachable
  | cycle
  | host_in_common
  | started_twice
  | shared_fake
  | cycle_across
  | never_offered
  | stray_mention
  | no_scheme
  | named_host
  | no_free_port
  | given_host
  | moved_away
  | moved_onto
  | stale_setting
  | bad_host

pub type Kind = local | shared | stand_in

pub data Member {
  name: Name,
  kind: Kind,
  host: Text,
  ports: Map<Name, Port>,
  schemes: Map<Name, Scheme> = Map(),
  lender: Name? = none,
  is_third_party: Bool = false,
  needs: Map<Name, Need> = Map(),
  settings: Map<Variable, Template> = Map(),
}

pub fn Member.machine(self) -> Str {
  if @host == "127.0.0.1" or @host.ends_with(".localhost") { "localhost" } else { @host }
}

pub fn Member.is_loopback(self) -> Bool { is_loopback(@host) }

fn is_loopback(host: Str) -> Bool { host.ends_with("localhost") or host.starts_with("127.") }

fn is_valid(host: Str) -> Bool { not host.has(' ') and not "{host}.".contains("-.") }

fn Member.is_bare_name(self) -> Bool { not @host.has('.') and not @host.has(':') }

fn Member.address(self, port: Int) -> Text {
  if @host.has(':') { "[{@host}]:{port}" } else { "{@host}:{port}" }
}

pub fn Member.origin(self) -> Text {
  if @lender is some(lender) { "shared from {lender}" } else { @kind.name.replace("_", "-") }
}

// The members of an environment, in order of their names.
pub fn members(declared: Declarations, environment: Name) -> List<Member> {
  setup = declared.environments[environment]
  if not is_valid(setup.host.replace(`{service}`, "a")) {
    fail Refusal { rule: :bad_host, words: "{environment}: \"host\" is \"{setup.host}\"" }
  }

  check_placing(setup.is_production or environment != "prod")
  check_placing(not setup.is_production or not setup.moves_ports)
  for capability in setup.may_fake {
    check_placing(not setup.is_production)
    check_placing(declared.stand_ins.any((_, stand_in) => stand_in.offers.has(capability)))
  }

  started = setup.local + declared.stand_ins.keys()
  check_placing(setup.overrides.all((name, _) => started.has(name)))
  check_placing(declared.stand_ins.all((name, _) => not declared.services.has(name)))
  for name, service in declared.services {
    check_placing(service.schemes.all((capability, _) => service.offers.has(capability)))
    check_mentions(name, service.settings, service.needs.keys(), service.offers.keys())
  }

  for name, stand_in in declared.stand_ins {
    check_placing(stand_in.schemes.all((capability, _) => stand_in.offers.has(capability)))
    check_mentions(name, stand_in.settings, [], stand_in.offers.keys())
  }

  names = (started + setup.shared.keys()).sorted()
  check_placing(Set.of(names).size == names.size)
  found = names.map(name => member(declared, environment, name))
  for consumer in found { check_optional_needs(declared, consumer) }
  found
}

fn check_optional_needs(declared: Declarations, consumer: Member) {
  var offered = declared.stand_ins.values().flat_map(stand_in => stand_in.offers.keys())
  for name, service in declared.services {
    if name != consumer.name { offered.extend(service.offers.keys()) }
  }

  for capability, need in consumer.needs {
    if need.is_optional and not offered.has(capability) {
      words = "{consumer.name} has an optional need for {capability}"
      fail Refusal { rule: :never_offered, words }
    }
  }
}

// The text of a setting, with its plain braces as < and >, which teams.tests doesn't draw.
fn source(template: Template) -> Text { template.stand_in().replace(`{{`, "<").replace(`}}`, ">") }

fn check_mentions(name: Name, settings: Map<Variable, Template>, needs: [Name], offers: [Name]) {
  for _, template in settings {
    var rest = source(template)
    for needed in needs { rest = rest.replace("\{need.{needed}.", "") }
    for offered in offers { rest = rest.replace("\{offer.{offered}.", "") }
    if rest.contains(`{need.`) or rest.contains(`{offer.`) {
      fail Refusal { rule: :stray_mention, words: "{name} has a setting " }
    }
  }
}

fn check_placing(is_right: Bool) {
  if not is_right { fail Refusal { rule: :misplaced } }
}

fn member(declared: Declarations, environment: Name, name: Name) -> Member {
  setup = declared.environments[environment]
  share = setup.shared.get(name) else Share {}
  if share.lender is some(lender) {
    check_placing(share.host is none and share.ports.is_empty() and not share.is_third_party)
    check_placing(share.schemes.is_empty())
    owner = declared.environments.get(lender) else fail Refusal { rule: :misplaced }
    check_placing(not setup.is_production and not owner.is_production)
    check_placing(owner.local.has(name) or owner.shared.has(name))
    check_placing((owner.shared.get(name) else Share {}).lender is none)

    lent = member(declared, lender, name)
    check_placing(not lent.is_loopback())
    return Member { ..lent, kind: :shared, lender, needs: Map(), settings: Map() }
  }

  var found = Member { name, kind: :local, host: setup.host, ports: Map() }
  if declared.stand_ins.get(name) is some(stand_in) {
    found.kind = :stand_in
    found.ports = stand_in.offers
    found.schemes = stand_in.schemes
    found.settings = stand_in.settings
  } else {
    service = declared.services.get(name) else fail Refusal { rule: :misplaced }
    found.ports = service.offers
    found.schemes = service.schemes
    if setup.local.has(name) {
      found.needs = service.needs
      found.settings = service.settings
    } else {
      found.kind = :shared
    }
  }

  override = setup.overrides.get(name) else Override {}
  check_placing(override.providers.all((capability, _) => found.needs.has(capability)))
  for changes in [override.ports, share.ports] {
    for capability, port in changes {
      check_placing(found.ports.has(capability))
      found.ports[capability] = port
    }
  }

  for changes in [override.schemes, share.schemes] {
    for capability, scheme in changes {
      check_placing(found.ports.has(capability))
      found.schemes[capability] = scheme
    }
  }

  if found.kind != :shared {
    check_mentions(name, override.settings, found.needs.keys(), found.ports.keys())
    for variable, template in override.settings { found.settings[variable] = template }
  }

  check_placing((share.host is not none) == setup.shared.has(name))
  pattern = share.host else override.host else setup.host
  found.host = pattern.replace(`{service}`, name).lower_ascii()
  check_placing(is_valid(found.host))
  found.is_third_party = share.is_third_party
  found
}

// An environment's members, once its own local services have moved.
fn after_moves(declared: Declarations, environment: Name) -> List<Member> {
  setup = declared.environments[environment]
  placed = members(declared, environment)
  if not setup.moves_ports { return placed }

  idle = placed.filter(it => it.kind == :stand_in and not is_wired_to(declared, environment, it))
  var moved = copy placed
  for at, mover in placed {
    if mover.kind != :local { continue }
    for port in Set.of(mover.ports.values()).keys().sorted() {
      rivals = placed.filter(it => it.kind == :local and it.is_at(mover.machine(), port))
      told = rivals.filter(
        it => (setup.overrides.get(it.name) else Override {}).ports.values().has(port)
      )
      if told.has(mover) or (told.is_empty() and rivals[0] == mover) { continue }

      present = (placed + moved).filter(it => not idle.has(it))
      var free: Int = port
      while present.any(it => it.is_at(mover.machine(), free)) { free += 1 }
      if free > 65535 {
        fail Refusal { rule: :no_free_port, words: "{environment}: {mover.name} has to move" }
      }

      for capability, usual in mover.ports {
        if usual == port { moved[at].ports[capability] = free }
      }
    }
  }

  moved
}

fn Member.is_at(self, machine: Str, port: Int) -> Bool {
  @machine() == machine and @ports.any((_, own) => own == port)
}

fn is_wired_to(declared: Declarations, environment: Name, provider: Member) -> Bool {
  for consumer in members(declared, environment) {
    for capability, _ in consumer.needs {
      chosen = provider_for(declared, environment, consumer, capability) catch _ { continue }
      if chosen == provider { return true }
    }
  }

  false
}

// An environment's members, with the ports that each ends up with where it runs.
fn final_members(declared: Declarations, environment: Name) -> List<Member> {
  after_moves(declared, environment).map(found => {
    lender = found.lender else return found
    Member { ..found, ports: named(after_moves(declared, lender), found.name).ports }
  })
}

fn named(all: [Member], name: Name) -> Member {
  all.first_where(found => found.name == name) else panic("it was placed")
}

pub data Link { consumer: Member, capability: Name, provider: Member }

pub fn Link.port(self) -> Int { @provider.ports[@capability] }
pub fn Link.address(self) -> Text { @provider.address(@port()) }
pub fn Link.is_late(self) -> Bool { @consumer.needs[@capability].is_late }

// An environment once it's wired. Its members leave out the stand-ins that nothing is wired to.
pub data Site { name: Name, members: List<Member>, links: List<Link>, stages: Map<Name, Int> }

// Fails with the first rule that the declarations break.
pub fn sites(declared: Declarations) -> List<Site> {
  names = declared.environments.keys().sorted()
  for name in names { _ = members(declared, name) }
  for name in names { _ = after_moves(declared, name) }
  for name in names {
    for other in names {
      if declared.environments[name].is_production and other != name {
        check_hosts(declared, name, other)
        check_given_hosts(declared, name, other)
      }
    }
  }

  for name in names {
    check_fixed_ports(declared, name)
    for other in names.filter(it => it != name) { check_shares(declared, name, other) }
  }

  wired = names.map(name => site(declared, name))
  for at, ours in wired {
    for other_at, theirs in wired {
      if other_at != at { check_neighbors(ours, theirs) }
    }
  }

  for ours in wired {
    for found in ours.members { follow_waits(wired, ours.name, found.name, []) }
  }

  for ours in wired {
    for found in ours.members { check_named_hosts(declared, ours, found) }
  }

  wired
}

// The settings that are written for a member, in order of their names.
pub fn Site.values(self, found: Member) -> List<(Variable, Text)> {
  links = @links.filter(link => link.consumer.name == found.name)
  unmet = found.needs.keys().filter(needed => not links.any(link => link.capability == needed))
  var values = List<(Variable, Text)>()
  for variable in found.settings.keys().sorted() {
    var value = source(found.settings[variable])
    if unmet.any(needed => value.contains("\{need.{needed}.")) { continue }

    setting = "{@name}: {found.name}'s setting {variable}"
    for offered, _ in found.ports { value = described(value, "offer", offered, found, setting) }
    for link in links {
      value = described(value, "need", link.capability, link.provider, setting)
    }

    value = value.replace(`{environment}`, @name).replace(`{service}`, found.name)
    values.push((variable, value.replace("<", `{`).replace(">", `}`)))
  }

  values
}

fn described(value: Str, role: Str, capability: Name, provider: Member, setting: Str) -> Text {
  start = "\{{role}.{capability}"
  port = provider.ports[capability]
  text = value
    .replace("{start}.host}", provider.host)
    .replace("{start}.port}", "{port}")
    .replace("{start}.address}", provider.address(port))
  if not text.contains("{start}.url}") { return text }

  scheme = provider.schemes.get(capability)
    else fail Refusal { rule: :no_scheme, words: "{setting} needs a scheme for " }
  text.replace("{start}.url}", "{scheme}://{provider.address(port)}")
}

// Looks for each host in the value, where the program looks up each of the value's words.
fn check_named_hosts(declared: Declarations, ours: Site, found: Member) {
  own = all_hosts(declared, ours.name)
  for (variable, value) in ours.values(found) {
    for other, setup in declared.environments {
      if not setup.is_production and not declared.environments[ours.name].is_production { continue }
      for host in all_hosts(declared, other) {
        if is_loopback(host) or not host.has('.') or own.has(host) { continue }
        if spells_out(" {value.lower_ascii()} ", host) {
          setting = "{ours.name}: {found.name}'s setting {variable}"
          words = "{setting} names {host}, which is a host of {other}"
          fail Refusal { rule: :named_host, words }
        }
      }
    }
  }
}

fn spells_out(padded: [u8], host: [u8]) -> Bool {
  for start in 1..padded.size {
    if is_in_run(padded[start - 1]) or not padded[start..].starts_with(host) { continue }
    var end = start + host.size
    while padded[end] == '.' { end += 1 }
    if not is_in_run(padded[end]) { return true }
  }

  false
}

fn is_in_run(byte: u8) -> Bool { byte.is_letter() or byte.is_digit() or ".-_".has(byte) }

// Follows every chain of waits that begins at this service, through whichever environments.
fn follow_waits(wired: [Site], environment: Name, name: Name, waiting: [(Name, Name)]) {
  if waiting.has((environment, name)) {
    fail Refusal { rule: :cycle_across, words: "services wait for each other" }
  }

  home = wired.first_where(it => it.name == environment) else panic("it was placed")
  for link in home.links.filter(link => link.consumer.name == name and not link.is_late()) {
    owner = link.provider.lender else environment
    follow_waits(wired, owner, link.provider.name, waiting + [(environment, name)])
  }
}

// A setting that gave one of its service's ports before the moves still has to after them.
fn check_fixed_ports(declared: Declarations, environment: Name) {
  after = after_moves(declared, environment)
  for found in members(declared, environment) {
    had = found.ports.map((_, port) => "{port}")
    has = named(after, found.name).ports.map((_, port) => "{port}")
    for variable, template in found.settings {
      value = source(template)
      if had.has(value) and not has.has(value) {
        words = "{environment}: {found.name}'s setting {variable} is {value}, but that port moves"
        fail Refusal { rule: :stale_setting, words }
      }
    }
  }
}

// Compares who is at each address that's shared by host, before and after the other's moves.
fn check_shares(declared: Declarations, environment: Name, other: Name) {
  if not declared.environments[other].moves_ports { return }

  before = members(declared, other)
  after = after_moves(declared, other)
  for share in members(declared, environment)
      .filter(it => it.kind == :shared and it.lender is none) {
    if share.is_loopback() or share.is_bare_name() { continue }
    for _, port in share.ports {
      were_there = before.filter(it => it.is_at(share.machine(), port)).map(it => it.name)
      are_there = after.filter(it => it.is_at(share.machine(), port)).map(it => it.name)
      place = "{environment}: {share.name} is shared at {share.address(port)}"
      if were_there.has(share.name) and not are_there.has(share.name) {
        fail Refusal {
          rule: :moved_away,
          words: "{place}, but {other}'s {share.name} moves from {port}",
        }
      }

      for name in are_there.filter(it => it != share.name and not were_there.has(it)) {
        fail Refusal { rule: :moved_onto, words: "{place}, but {other}'s {name} moves from" }
      }
    }
  }
}

fn check_neighbors(ours: Site, theirs: Site) {
  for first in ours.members.filter(found => not found.is_loopback() and not found.is_bare_name()) {
    for second in theirs.members.filter(found => found.machine() == first.machine()) {
      port = first.ports.values().first_where(it => second.ports.values().has(it)) else continue
      place = "{ours.name}: {first.name} is at {first.address(port)}"
      words = "{place}, and so is {theirs.name}'s {second.name}"
      if first.kind != :shared and second.kind != :shared and theirs.name < ours.name {
        fail Refusal { rule: :started_twice, words }
      }

      if first.kind == :shared and second.kind == :stand_in {
        fail Refusal { rule: :shared_fake, words }
      }
    }
  }
}

fn usable_members(declared: Declarations, environment: Name) -> List<Member> {
  may_fake = declared.environments[environment].may_fake
  members(declared, environment)
    .filter(found => found.kind != :stand_in or found.ports.keys().any(name => may_fake.has(name)))
}

fn check_hosts(declared: Declarations, production: Name, other: Name) {
  for ours in usable_members(declared, production) {
    for theirs in usable_members(declared, other) {
      if ours.is_loopback() or (ours.is_third_party and theirs.is_third_party) { continue }
      if ours.machine() == theirs.machine() {
        words = "{ours.name} is at {ours.host}, and so is {other}'s {theirs.name}"
        fail Refusal { rule: :host_in_common, words }
      }
    }
  }
}

// The hosts that an environment has because its own has {service} in it.
fn given_hosts(declared: Declarations, environment: Name) -> List<Text> {
  pattern = declared.environments[environment].host
  if not pattern.contains(`{service}`) { return [] }

  vendors = members(declared, environment).filter(it => it.is_third_party).map(it => it.host)
  (declared.services.keys() + declared.stand_ins.keys())
    .map(name => pattern.replace(`{service}`, name).lower_ascii())
    .filter(host => is_valid(host) and not vendors.has(host))
}

fn all_hosts(declared: Declarations, environment: Name) -> List<Text> {
  usable_members(declared, environment).map(it => it.host) + given_hosts(declared, environment)
}

fn check_given_hosts(declared: Declarations, production: Name, other: Name) {
  for (giver, taker) in [(production, other), (other, production)] {
    taken = all_hosts(declared, taker)
    for host in given_hosts(declared, giver) {
      if taken.has(host) and not is_loopback(host) {
        fail Refusal { rule: :given_host, words: "{production}: {host} is a host of {other} too" }
      }
    }
  }
}

fn site(declared: Declarations, name: Name) -> Site {
  all = final_members(declared, name)
  var links = List<Link>()
  for consumer in all {
    for capability in consumer.needs.keys().sorted() {
      provider = provider_for(declared, name, consumer, capability) else continue
      links.push(Link { consumer, capability, provider: named(all, provider.name) })
    }
  }

  used = all.filter(found => found.kind != :stand_in or links.any(link => link.provider == found))
  check_addresses(used, links)

  var stages = Map<Name, Int>()
  for found in used {
    if found.kind != :shared { stages[found.name] = stage(links, found.name, []) }
  }

  Site { name, members: used, links, stages }
}

fn provider_for(
  declared: Declarations,
  environment: Name,
  consumer: Member,
  capability: Name,
) -> Member? {
  setup = declared.environments[environment]
  override = setup.overrides.get(consumer.name) else Override {}
  picked = override.providers.get(capability)
  need = "{environment}: {consumer.name} needs {capability}"
  for kind in [Kind.local, :shared, :stand_in] {
    if kind == :stand_in and not setup.may_fake.has(capability) { break }
    able = members(declared, environment).filter(found => {
      found.kind == kind
        and found.ports.has(capability)
        and found.name != consumer.name
        and (picked is none or picked == found.name)
    })

    if able is [only] { return only }
    if able.size > 1 {
      names = able.map(found => found.name).join(" and ")
      fail Refusal { rule: :tie, words: "{need}, and {names} are equally suitable" }
    }
  }

  if consumer.needs[capability].is_optional and picked is none { return none }
  fail Refusal { rule: :unmet, words: need }
}

fn check_addresses(used: [Member], links: [Link]) {
  for at, first in used {
    for second in used[at + 1..] {
      if (first.kind != :shared or second.kind != :shared)
          and first.machine() == second.machine()
          and first.ports.values().any(port => second.ports.values().has(port)) {
        fail Refusal { rule: :clash, words: "{first.name} and {second.name} are both at" }
      }
    }
  }

  for link in links {
    if link.provider.is_loopback() and not link.consumer.is_loopback() {
      fail Refusal { rule: :unreachable, words: "can't reach {link.provider.name}" }
    }
  }
}

// The length of the longest chain of waits that begins at this service.
fn stage(links: [Link], name: Name, waiting: [Name]) -> Int {
  if waiting.has(name) {
    fail Refusal { rule: :cycle, words: "services wait for each other" }
  }

  var latest = 0
  for link in links {
    if link.consumer.name == name and not link.is_late() and link.provider.kind != :shared {
      latest = max(latest, stage(links, link.provider.name, waiting + [name]))
    }
  }

  latest + 1
}
