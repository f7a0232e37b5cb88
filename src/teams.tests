// Draws whole declarations. They have few names, hosts and ports, so that these often meet, and
// some have mistakes.
import random
import ./addresses { Port }
import ./declarations {
  Declarations, Name, Need, Override, Scheme, Service, Setup, Share, StandIn, Variable,
}
import ./templates { Template }

// Each draw makes some mistakes likely that the others seldom reach. model_comparison.tests says
// how often it has to break each of its rules. A draw and its helpers are together below, in this
// order.
pub type Draw =
  | general      // placing, choosing providers, one environment's addresses and production's hosts
  | neighbors    // addresses that environments have in common, and cycles across them
  | settings     // general, with schemes and settings
  | crowded      // neighbors or settings, on so few ports that they move or run out
  | visitors     // crowded, with shares that a move may mislead
  | fixed_ports  // crowded, with settings that may be a port that moves
  | domains      // the hosts that {service} gives to names that aren't listed
  | idle_hosts   // domains, with bad hosts that may have nothing on them

pub fn Draw.declarations(self, seed: Int) -> Declarations {
  match self {
    :general => draw_general(seed)
    :neighbors => draw_neighbors(seed)
    :settings => draw_settings(seed)
    :crowded => draw_crowded(seed)
    :visitors => draw_visitors(seed)
    :fixed_ports => draw_fixed_ports(seed)
    :domains => draw_domains(seed)
    :idle_hosts => draw_idle_hosts(seed)
  }
}

type Dice { rng: random.Rng }

fn Dice.one_in(edit self, odds: Size) -> Bool { @rng.below(odds) == 0 }
fn Dice.pick<T: Copy>(edit self, choices: [T]) -> T { choices[@rng.below(choices.size)] }
fn Dice.port(edit self) -> Port { @pick([1, 25, 80, 81, 443, 5432, 8080, 65535]) }

const service_names: List<Name> = ["pg", "smtp", "broker", "api", "web"]
const capabilities: List<Name> = ["db", "mail", "job-queue", "api", "http"]
const stand_in_names: List<Name> = ["trap", "dummy"]
const environment_names: List<Name> = ["qa", "live", "dev"]

const common_hosts: List<Text> = [
  "localhost", "127.0.0.1", "127.0.0.2", "pg.qa", "PG.QA", "trap.qa",
]

// Five services and two stand-ins, in up to four environments.
fn draw_general(seed: Int) -> Declarations {
  var dice = Dice { rng: random.new(seed) }
  var services = Map<Name, Service>(), stand_ins = Map<Name, StandIn>()
  for index, name in service_names { services[name] = dice.service(index) }
  for name in stand_in_names {
    var offers = Map<Name, Port>()
    for _ in 0..2 { offers[dice.pick(capabilities)] = dice.port() }
    stand_ins[name] = StandIn { offers }
  }

  if dice.one_in(100) { services["trap"] = Service {} }

  var environments = Map<Name, Setup>()
  for name in environment_names.first_items(1 + dice.rng.below(3)) {
    environments[name] = dice.setup(name, services, stand_ins)
  }

  if dice.one_in(40) {
    environments["prod"] = Setup { is_production: dice.one_in(2), host: "a" }
  }

  Declarations { services, stand_ins, environments }
}

// Usually a service offers the capability at its own index, and needs earlier ones.
fn Dice.service(edit self, index: Int) -> Service {
  var service = Service {}
  for at, capability in capabilities {
    if (at == index) != @one_in(30) { service.offers[capability] = @port() }
    if @one_in(if at < index { 2 } else { 10 }) {
      service.needs[capability] = Need { is_optional: @one_in(2), is_late: @one_in(3) }
    }
  }

  service
}

fn Dice.host(edit self, usual: Str) -> Text {
  if @one_in(400) { "no host" } else if @one_in(8) { @pick(common_hosts) } else { usual }
}

fn Dice.other_ports(edit self, offers: Map<Name, Port>) -> Map<Name, Port> {
  var ports = Map<Name, Port>()
  for capability in capabilities {
    if @one_in(if offers.has(capability) { 2 } else { 1000 }) { ports[capability] = @port() }
  }

  ports
}

fn Dice.override(edit self, service: Service, host: Str) -> Override {
  var override = Override { ports: @other_ports(service.offers) }
  if @one_in(2) { override.host = @host(host) }
  for at, capability in capabilities {
    if @one_in(if service.needs.has(capability) { 4 } else { 1000 }) {
      usual = service_names[at]
      override.providers[capability] = @pick([usual, usual, usual, usual, "trap", "pg"])
    }
  }

  override
}

fn Dice.setup(
  edit self,
  name: Name,
  services: Map<Name, Service>,
  stand_ins: Map<Name, StandIn>,
) -> Setup {
  is_production = name == "live"
  var setup = Setup { is_production, host: @host("\{service}.{name}") }
  for member in service_names {
    service = services[member]
    if @one_in(14) { continue }
    if @one_in(if name == "dev" { 3 } else { 200 }) {
      lender = if @one_in(12) { @pick(environment_names) } else { "qa" }
      setup.shared[member] = Share { lender, is_third_party: @one_in(40) }
    } else if @one_in(5) {
      is_third_party = @one_in(2)
      host = @host(if is_third_party { "vendor.test" } else { "\{service}.shared.{name}" })
      setup.shared[member] = Share { host, ports: @other_ports(service.offers), is_third_party }
    } else {
      setup.local.push(member)
      if @one_in(3) {
        setup.overrides[member] = @override(service, "moved-{member}.{name}")
      }
    }
  }

  for member, stand_in in stand_ins {
    for capability, _ in stand_in.offers {
      if @one_in(if is_production { 200 } else { 2 }) { setup.may_fake.push_unique(capability) }
    }

    if @one_in(4) {
      service = Service { offers: stand_in.offers }
      setup.overrides[member] = @override(service, "moved-{member}.{name}")
    }
  }

  if @one_in(20) { @slip(edit setup) }
  setup
}

// Makes an edit that's likely to be a mistake.
fn Dice.slip(edit self, edit setup: Setup) {
  name: Name = @pick(["pg", "web", "trap", "typo"])
  match @rng.below(6) {
    0 => setup.local.push(name)
    1 => setup.shared[name] = Share { host: "pg.qa" }
    2 => setup.shared[name] = Share { host: "pg.qa", lender: "qa" }
    3 => setup.shared[name] = Share {}
    4 => setup.overrides[name] = Override {}
    else => setup.may_fake.push(@pick(capabilities))
  }
}

const neighbor_names: List<Name> = ["qa", "dev", "demo"]

const neighbor_hosts: List<Text> = [
  "box.test", "BOX.test", "box", "fd00::7", "localhost", "trap.qa", "trap.dev",
]

// Three environments outside production, which have fewer mistakes of their own and more to do with
// each other.
fn draw_neighbors(seed: Int) -> Declarations {
  var dice = Dice { rng: random.new(seed) }
  var services = Map<Name, Service>(), environments = Map<Name, Setup>()
  for name in neighbor_names { environments[name] = dice.neighbor(name) }
  for index, name in service_names {
    services[name] = dice.peer(index)
    home = dice.pick(neighbor_names)
    for environment, edit setup in environments {
      if environment != home and not dice.one_in(3) {
        setup.shared[name] = Share { lender: home }
      } else if dice.one_in(4) {
        var share = Share { host: dice.pick(neighbor_hosts), is_third_party: dice.one_in(2) }
        if dice.one_in(2) { share.ports[capabilities[index]] = 9 }  // The stand-in often has this.
        setup.shared[name] = share
      } else {
        setup.local.push(name)
      }
    }
  }

  offers = Map<Name, Port>.of_pairs([("fax", dice.pick([1, 9])), ("telex", dice.pick([2, 9]))])
  Declarations { services, stand_ins: Map.of_pairs([("trap", StandIn { offers })]), environments }
}

fn Dice.neighbor(edit self, name: Name) -> Setup {
  host: Text = if @one_in(2) { @pick(neighbor_hosts) } else { "\{service}.{name}" }
  Setup { is_production: false, host, may_fake: if @one_in(4) { [] } else { ["fax"] } }
}

// A service that may need any other, and a fax, which only the stand-in offers.
fn Dice.peer(edit self, index: Int) -> Service {
  var service = Service {}
  for at, capability in capabilities {
    if at == index {
      service.offers[capability] = if @one_in(10) { 1 } else { index + 1 }
    } else if @one_in(4) {
      service.needs[capability] = Need { is_optional: @one_in(2), is_late: @one_in(3) }
    }
  }

  if @one_in(2) { service.needs["fax"] = Need { is_optional: true } }
  service
}

// General declarations, with schemes and settings added.
fn draw_settings(seed: Int) -> Declarations {
  var dice = Dice { rng: random.new(seed) }
  var declared = draw_general(dice.rng.below(1_000_000_000))
  for _, edit service in declared.services {
    service.schemes = dice.schemes(service.offers, 8)
    service.settings = dice.settings(service)
  }

  for _, edit stand_in in declared.stand_ins {
    stand_in.schemes = dice.schemes(stand_in.offers, 8)
    stand_in.settings = dice.settings(stand_in.as_service())
  }

  var services = copy declared.services
  for name, stand_in in declared.stand_ins { services[name] = stand_in.as_service() }
  for _, edit setup in declared.environments {
    for name, edit override in setup.overrides {
      service = services.get(name) else continue
      override.schemes = dice.schemes(service.offers, 2)
      override.settings = dice.settings(service)
    }

    for name, edit share in setup.shared {
      service = services.get(name) else continue
      if share.lender is none or dice.one_in(20) { share.schemes = dice.schemes(service.offers, 2) }
    }
  }

  declared
}

// One offer in `odds` gets no scheme.
fn Dice.schemes(edit self, offers: Map<Name, Port>, odds: Size) -> Map<Name, Scheme> {
  var schemes = Map<Name, Scheme>()
  for capability in capabilities {
    if (offers.has(capability) and not @one_in(odds)) or @one_in(1000) {
      schemes[capability] = @pick(["http", "https", "pg+tls"])
    }
  }

  schemes
}

const variables: List<Variable> = ["URL", "DB_2", "DB2", "DBA"]
const fillers: List<Text> = [`{environment}`, `{service}`, "/", "@", " ", "$x", "é", "?a=[1]", "."]

const near_hosts: List<Text> = [
  "pg.qa", "PG.Live.", "trap.qa", "dummy.dev", "vendor.test", "127.0.0.2", "api.live", "xpg.qa",
]

fn Dice.settings(edit self, service: Service) -> Map<Variable, Template> {
  var settings = Map<Variable, Template>()
  for _ in 0..@rng.below(3) {
    var source = ""
    for _ in 0..@rng.below(5) { source.add(@piece(service)) }
    settings[@pick(variables)] = Template.parse(source) else panic("its braces are right")
  }

  settings
}

fn Dice.piece(edit self, service: Service) -> Text {
  if @one_in(5) { return @pick(near_hosts) }
  if @one_in(12) { return ` {{service}} ` }

  is_need = @one_in(2)
  own = if is_need { service.needs.keys() } else { service.offers.keys() }
  choices = if @one_in(100) { capabilities } else { own }
  if choices.is_empty() or @one_in(3) { return @pick(fillers) }

  role = if is_need { "need" } else { "offer" }
  capability = @pick(choices)
  part = @pick(["host", "port", "address", "url"])
  "\{{role}.{capability}.{part}}"
}

// Crowds drawn declarations onto a few hosts and ports, and has them move ports.
fn draw_crowded(seed: Int) -> Declarations {
  var dice = Dice { rng: random.new(seed) }
  inner_seed = dice.rng.below(1_000_000_000)
  var declared = if dice.one_in(2) { draw_neighbors(inner_seed) } else { draw_settings(inner_seed) }

  lowest: Port = if dice.one_in(5) { 65532 } else { 80 }
  for _, edit service in declared.services {
    if dice.one_in(3) { service.offers["admin"] = 1 }
    dice.crowd(edit service.offers, lowest, 2)
  }

  for _, edit stand_in in declared.stand_ins { dice.crowd(edit stand_in.offers, lowest + 2, 2) }
  for name, edit setup in declared.environments {
    setup.moves_ports = setup.is_production == dice.one_in(20)
    if not setup.is_production { setup.host = dice.pick(["box.{name}", "box.{name}", "box"]) }
    for _, edit override in setup.overrides { dice.crowd(edit override.ports, lowest, 3) }
    for _, edit share in setup.shared {
      if share.host is none or not dice.one_in(3) { continue }
      share.host = setup.host
      dice.crowd(edit share.ports, lowest + 2, 2)
    }
  }

  declared
}

fn Dice.crowd(edit self, edit ports: Map<Name, Port>, lowest: Port, count: Size) {
  for _, edit port in ports { port = lowest + @rng.below(count) }
}

// Crowded declarations, whose shares are often on the hosts and ports where others move.
fn draw_visitors(seed: Int) -> Declarations {
  var dice = Dice { rng: random.new(seed) }
  var declared = draw_crowded(dice.rng.below(1_000_000_000))
  hosts = declared.environments.values().map(setup => setup.host)
  for _, edit setup in declared.environments {
    for name, edit share in setup.shared {
      service = declared.services.get(name) else continue
      if not dice.one_in(3) { continue }
      share = Share { host: dice.pick(hosts), is_third_party: dice.one_in(4) }
      if dice.one_in(2) { continue }
      share.ports = service.offers
      dice.crowd(edit share.ports, 80, 5)
    }
  }

  declared
}

// Crowded declarations, whose settings often spell out a port.
fn draw_fixed_ports(seed: Int) -> Declarations {
  var dice = Dice { rng: random.new(seed) }
  var declared = draw_crowded(dice.rng.below(1_000_000_000))
  for _, edit service in declared.services {
    if dice.one_in(2) { service.settings["PORT"] = dice.port_setting(service) }
  }

  for _, edit setup in declared.environments {
    for name in setup.local {
      service = declared.services.get(name) else continue
      if not dice.one_in(4) { continue }
      setup.overrides.get_or_insert(name, Override {}).settings["PORT"] = dice.port_setting(service)
    }
  }

  declared
}

fn Dice.port_setting(edit self, service: Service) -> Template {
  placeholders = service.offers.map((capability, _) => "\{offer.{capability}.port}")
  numbers: List<Text> = ["80", "81", "82", "65532", "080", ":80", "80 ", "8"]
  Template.parse(@pick(numbers + placeholders)) else panic("its braces are right")
}

// pg-qa can be taken for qa's pg, and old- makes no valid host before a dot.
const domain_names: List<Name> = ["pg", "pg-qa", "old-", "web", "trap"]

const domains: List<Text> = [
  `{service}.live`,
  `{service}.QA`,
  `{service}-qa.live`,
  `{service}`,
  `{service}.localhost`,
  "pg.eu",
]

// Environments that list few of the services, and stray into each other's domains.
fn draw_domains(seed: Int) -> Declarations {
  var dice = Dice { rng: random.new(seed) }
  var services = Map<Name, Service>(), environments = Map<Name, Setup>()
  for name in domain_names[..4] { services[name] = Service {} }
  if dice.one_in(2) {
    source = "sql://{dice.host_in(`{service}.live`)}/{dice.host_in(`{service}.qa`)}"
    services["web"].settings["URL"] = Template.parse(source) else panic("it has no braces")
  }

  vendor = Share { host: dice.host_in(dice.pick(domains)), is_third_party: true }
  for name in [Name("live"), "qa", "eu"] {
    is_production = name == "live" or (name == "eu" and dice.one_in(2))
    host: Text = if dice.one_in(3) { dice.pick(domains) } else { "\{service}.{name}" }
    var setup = Setup { is_production, host }
    if dice.one_in(2) { setup.local.push("web") }
    if dice.one_in(5) {
      setup.shared["pg-qa"] = Share { host: dice.host_in(dice.pick(domains)) }
    }

    if name == "eu" and not is_production and environments["qa"].shared.has("pg") {
      setup.shared["pg"] = Share { lender: "qa" }
    } else if dice.one_in(2) {
      setup.shared["pg"] = Share { ..vendor, is_third_party: not dice.one_in(5) }
    }

    environments[name] = setup
  }

  trap = StandIn { offers: Map.of_pairs([("fax", 9)]) }
  Declarations { services, stand_ins: Map.of_pairs([("trap", trap)]), environments }
}

// The file has nothing that's named other.
fn Dice.host_in(edit self, domain: Str) -> Text {
  domain.replace(`{service}`, if @one_in(3) { "other" } else { @pick(domain_names) })
}

const bad_hosts: List<Text> = ["no host", `{service} qa`, `{service}-.qa`, "qa-"]

// Domains, often with nothing on an environment's own host, which may be a bad one.
fn draw_idle_hosts(seed: Int) -> Declarations {
  var dice = Dice { rng: random.new(seed) }
  var declared = draw_domains(dice.rng.below(1_000_000_000))
  if dice.one_in(2) { declared.stand_ins = Map() }
  for name, edit setup in declared.environments {
    if dice.one_in(8) { setup.host = dice.pick(bad_hosts) }
    for member in setup.local + declared.stand_ins.keys() {
      if dice.one_in(2) { setup.overrides[member] = Override { host: "box.{name}" } }
    }
  }

  declared
}

// The same declarations, with everything that has a bearing on ports listed in another order.
pub fn reordered(take declared: Declarations, seed: Int) -> Declarations {
  var dice = Dice { rng: random.new(seed) }
  dice.shuffle(edit declared.services)
  dice.shuffle(edit declared.stand_ins)
  dice.shuffle(edit declared.environments)
  for _, edit service in declared.services {
    dice.shuffle(edit service.offers)
    dice.shuffle(edit service.needs)
  }

  for _, edit stand_in in declared.stand_ins { dice.shuffle(edit stand_in.offers) }
  for _, edit setup in declared.environments {
    dice.rng.shuffle(edit setup.local)
    dice.rng.shuffle(edit setup.may_fake)
    dice.shuffle(edit setup.shared)
    dice.shuffle(edit setup.overrides)
    for _, edit override in setup.overrides { dice.shuffle(edit override.ports) }
    for _, edit share in setup.shared { dice.shuffle(edit share.ports) }
  }

  declared
}

fn Dice.shuffle<V: Copy>(edit self, edit map: Map<Name, V>) {
  var entries = (copy map).into_list()
  @rng.shuffle(edit entries)
  map = Map.of_pairs(entries)
}
