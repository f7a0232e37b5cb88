// Works out which services each environment has, and where each of them is.
part placing_rules

import ./addresses { Host, Port }
import ./declarations {
  Declarations, Mistakes, Name, Need, Override, Scheme, Service, Setup, Share, StandIn, Variable,
}
import ./environments { Environment, Instance, Origin }
import ./templates { Template }

// An environment's host has to be valid even if nothing is placed on it, so it's tried with the
// simplest name that a service could have.
const sample_name: Name = "a"

// Returns the environments, with their instances, offers, needs and settings, in order of their
// names. So the order of the file affects nothing that follows.
pub fn resolve(declared: Declarations) -> List<Environment> {
  // Every environment is there once, with just the services that it declares, as it declares them.
  claim if succeeds {
    result.map(environment => environment.name) == declared.environments.keys().sorted()
  }

  claim if succeeds {
    every environment in result { is_as_declared(declared, environment) }
  }

  // It refuses just the declarations that have a mistake.
  claim succeeds == is_well_declared(declared)

  var messages = mistakes_in_file(declared), environments = List<Environment>()
  names = declared.environments.keys().sorted()
  for at, name in names {
    invariant messages.is_empty()
      == (keeps_file_rules(declared)
        and every done in names[..at] { is_well_set_up(declared, done) })

    invariant if messages.is_empty() { environments.map(done => done.name) == names[..at] }

    environment = resolve_environment(declared, name) catch mistakes {
      messages.extend(mistakes.messages)
      continue
    }

    environments.push(environment)
  }

  if not messages.is_empty() { fail Mistakes { messages } }
  environments
}

fn resolve_environment(declared: Declarations, name: Name) -> Environment {
  claim succeeds == is_well_set_up(declared, name)
  claim if succeeds { result.name == name and is_as_declared(declared, result) }
  claim never fails Mistakes { messages: [] }

  setup = declared.environments[name]
  Placement { instances, mistakes: misplaced } = place_members(declared, setup)
  mistakes = mistakes_in_setup(declared, name, setup) + misplaced
  if not mistakes.is_empty() {
    fail Mistakes { messages: mistakes.map(mistake => "{name}: {mistake}") }
  }

  Environment {
    name,
    is_production: setup.is_production,
    may_fake: setup.may_fake,
    instances,
    given_hosts: given_hosts(declared, setup),
  }
}

// The mistakes that belong to no one environment.
fn mistakes_in_file(declared: Declarations) -> List<Text> {
  claim result.is_empty() == keeps_file_rules(declared)

  var messages = List<Text>()
  for name, _ in declared.stand_ins {
    if declared.services.has(name) { messages.push("{name} is both a service and a stand-in") }
  }

  messages + unoffered_needs(declared) + mistakes_in_services(declared)
}

// An optional need that nothing in the file offers is probably misspelled. A required one is
// reported when it's wired.
fn unoffered_needs(declared: Declarations) -> List<Text> {
  claim result.is_empty() == offers_every_optional_need(declared)

  var messages = List<Text>()
  for name, service in declared.services {
    for capability, need in service.needs {
      if need.is_optional
          and not is_offered_to(declared, name, capability)
          and declared.environments.any((_, setup) => setup.local.has(name)) {
        problem = "{name} has an optional need for {capability}"
        messages.push("{problem}, which no other service or stand-in offers")
      }
    }
  }

  messages.sorted()
}

fn is_offered_to(declared: Declarations, consumer: Name, capability: Name) -> Bool {
  declared.services.any((name, service) => name != consumer and service.offers.has(capability))
    or declared.stand_ins.any((_, stand_in) => stand_in.offers.has(capability))
}

// These count even for a service that no environment has.
fn mistakes_in_services(declared: Declarations) -> List<Text> {
  claim result.is_empty() == has_consistent_services(declared)

  var messages = List<Text>()
  for name, service in declared.services { messages.extend(mistakes_in_service(name, service)) }
  for name, stand_in in declared.stand_ins {
    messages.extend(mistakes_in_service(name, stand_in.as_service()))
  }

  messages.sorted()
}

fn mistakes_in_service(name: Name, service: Service) -> List<Text> {
  claim result.is_empty() == is_consistent(service)

  var messages = List<Text>()
  for capability, _ in service.schemes {
    invariant messages.is_empty()
      == every done, _ in service.schemes { _rest.has(done) or service.offers.has(done) }

    if not service.offers.has(capability) {
      messages.push("{name} has a scheme for {capability}, which it doesn't offer")
    }
  }

  messages + stray_mentions(service, service.settings).map(reason => "{name} {reason}")
}

// Finds the settings that mention a need or an offer that the service lacks. Each reason reads on
// from the service's name.
fn stray_mentions(service: Service, settings: Map<Variable, Template>) -> List<Text> {
  claim result.is_empty() == mentions_only_its_own(service, settings)

  var reasons = List<Text>()
  for variable, template in settings {
    for piece in template.pieces {
      :endpoint(role, capability, _) = piece else continue
      is_its_own = match role {
        :need => service.needs.has(capability)
        :offer => service.offers.has(capability)
      }

      if not is_its_own {
        problem = "has a setting {variable} that mentions {capability}"
        reasons.push_unique("{problem}, which it doesn't {role.name}")
      }
    }
  }

  reasons
}

// A name that makes no valid host is given none. That's a mistake only if it's placed there.
fn given_hosts(declared: Declarations, setup: Setup) -> Map<Name, Host> {
  claim are_given_hosts(declared, setup, result)

  var hosts = Map<Name, Host>()
  if not setup.host.contains(`{service}`) { return hosts }
  names = (declared.services.keys() + declared.stand_ins.keys()).sorted()
  prove every name: Name {
    names.has(name) == (declared.services.has(name) or declared.stand_ins.has(name))
  }

  for at, name in names {
    invariant every done: Name {
      hosts.has(done)
        == (names[..at].has(done) and addresses.is_host(setup.host.replace(`{service}`, done)))
    }

    invariant every done, host in hosts {
      host.text == addresses.usual_form(setup.host.replace(`{service}`, done))
    }

    hosts[name] = host_for(setup.host, name) catch _ { continue }
  }

  hosts
}

fn mistakes_in_setup(declared: Declarations, name: Name, setup: Setup) -> List<Text> {
  claim result.is_empty() == keeps_own_rules(declared, name, setup)

  var mistakes = List<Text>()
  if (name == "production" or name == "prod") and not setup.is_production {
    mistakes.push("an environment with this name has to say \"production\": true")
  }

  if setup.is_production and setup.moves_ports {
    mistakes.push("production can't say \"move_ports\": true")
  }

  spec was_empty = mistakes.is_empty()
  for at, capability in setup.may_fake {
    invariant mistakes.is_empty()
      == (was_empty and every done in setup.may_fake[..at] {
        not setup.is_production
          and any _, stand_in in declared.stand_ins { stand_in.offers.has(done) }
      })

    if setup.is_production {
      mistakes.push("production can't fake {capability}")
    } else if not declared.stand_ins.any((_, stand_in) => stand_in.offers.has(capability)) {
      mistakes.push("{capability} may be faked, but no stand-in offers it")
    }
  }

  spec was_still_empty = mistakes.is_empty()
  for service, _ in setup.overrides {
    invariant mistakes.is_empty()
      == (was_still_empty and every done, _ in setup.overrides {
        _rest.has(done) or setup.local.has(done) or declared.stand_ins.has(done)
      })

    if not setup.local.has(service) and not declared.stand_ins.has(service) {
      mistakes.push("{service} has overrides, but isn't a local service or a stand-in")
    }
  }

  _ = host_for(setup.host, sample_name) catch _ {
    mistakes.push("\"host\" is \"{setup.host}\", which isn't a host to connect to")
  }

  mistakes
}

// The members of an environment that could be placed, and a mistake for each of the others.
data Placement { instances: Map<Name, Instance>, mistakes: List<Text> }

fn place_members(declared: Declarations, setup: Setup) -> Placement {
  claim result.mistakes.is_empty() == can_place_members(declared, setup)
  claim if result.mistakes.is_empty() { are_members_placed(declared, setup, result.instances) }

  var instances = Map<Name, Instance>(), mistakes = List<Text>()
  listed = members(declared, setup)
  for at, member in listed {
    invariant mistakes.is_empty()
      == every done in listed[..at] { can_be_placed(declared, setup, done) }

    invariant every placed, instance in instances {
      is_member(declared, setup, placed) and is_placed(declared, setup, placed, instance)
    }

    invariant if mistakes.is_empty() {
      every done in listed[..at] { instances.has(done) }
    }

    instances[member] = place(declared, setup, member) catch Misplaced(misplaced) {
      mistakes.push("{member} {misplaced.reason}")
      continue
    }
  }

  Placement { instances, mistakes }
}

fn members(declared: Declarations, setup: Setup) -> List<Name> {
  claim every name: Name { result.has(name) == is_member(declared, setup, name) }

  Set.of(setup.local + setup.shared.keys() + declared.stand_ins.keys()).keys().sorted()
}

// The reason reads on from the service's name.
data Misplaced { reason: Text }

fn place(declared: Declarations, setup: Setup, name: Name) -> Instance {
  proved require is_member(declared, setup, name)
  claim succeeds == can_be_placed(declared, setup, name)
  claim if succeeds { is_placed(declared, setup, name, result) }
  claim if succeeds and lender_of(setup, name) is none {
    result.host.is_loopback == addresses.is_loopback_host(declared_host(setup, name))
  }

  listings = setup.local.count(local => local == name) + if setup.shared.has(name) { 1 } else { 0 }
  if declared.stand_ins.get(name) is some(stand_in) {
    if listings > 0 {
      fail Misplaced { reason: "is a stand-in, so it can't be local or shared" }
    }

    return place_here(setup, name, stand_in.as_service(), :stand_in)
  }

  service = declared.services.get(name) else fail Misplaced { reason: "isn't a declared service" }
  if listings > 1 { fail Misplaced { reason: "is listed more than once" } }
  share = setup.shared.get(name) else return place_here(setup, name, service, :local)
  match (share.host, share.lender) {
    (some(pattern), none) => {
      Instance {
        origin: :hosted,
        host: host_for(pattern, name),
        ports: ports_for(service, share.ports),
        schemes: schemes_for(service, share.schemes),
        is_third_party: share.is_third_party,
      }
    }
    (none, some(lender)) => {
      if share != (Share { lender }) {
        fail Misplaced { reason: "is shared from {lender}, which alone says where it is" }
      }

      borrow(declared, setup, name, lender)
    }
    else => fail Misplaced { reason: "is shared, so it needs exactly one of \"from\" and \"host\"" }
  }
}

fn place_here(setup: Setup, name: Name, service: Service, origin: Origin) -> Instance {
  override = setup.overrides.get(name) else Override {}
  for capability, _ in override.providers {
    if not service.needs.has(capability) {
      fail Misplaced { reason: "is given a provider of {capability}, which it doesn't need" }
    }
  }

  Instance {
    origin,
    host: host_for(override.host else setup.host, name),
    ports: ports_for(service, override.ports),
    schemes: schemes_for(service, override.schemes),
    needs: in_name_order(service.needs),
    providers: override.providers,
    settings: settings_for(service, override.settings),
  }
}

fn borrow(declared: Declarations, borrower: Setup, name: Name, lender: Name) -> Instance {
  claim succeeds == can_lend(declared, borrower, name, lender)
  claim if succeeds {
    result.origin == :borrowed(lender)
      and result.needs.is_empty()
      and result.providers.is_empty()
      and result.settings.is_empty()
      and declared.environments.get(lender) is some(home)
      and is_at_home(declared, home, name, result)
  }

  refusal = "can't be shared from {lender}"
  setup = declared.environments.get(lender)
    else fail Misplaced { reason: "{refusal}: there's no such environment" }
  if borrower.is_production or setup.is_production {
    fail Misplaced { reason: "{refusal}: production is never wired to another environment" }
  }

  // Lending on what's borrowed is refused, which also ends the recursion.
  share = setup.shared.get(name)
  is_own = if share is some(shared) { shared.lender is none } else { setup.local.has(name) }
  if not is_own {
    fail Misplaced { reason: "{refusal}: it isn't local or at a host there" }
  }

  lent = place(declared, setup, name) catch _ {
    fail Misplaced { reason: "{refusal}: it has a mistake there" }
  }

  if lent.host.is_loopback {
    fail Misplaced { reason: "{refusal}: {lent.host.text} can't be reached from another machine" }
  }

  Instance { ..lent, origin: :borrowed(lender), needs: Map(), providers: Map(), settings: Map() }
}

// The host that a declared one means for this name, which {service} stands for.
fn host_for(pattern: Str, name: Name) -> Host {
  spelling = pattern.replace(`{service}`, name)
  Host.parse(spelling)
    else fail Misplaced { reason: "is at \"{spelling}\", which isn't a host to connect to" }
}

fn ports_for(service: Service, changes: Map<Name, Port>) -> Map<Name, Port> {
  claim succeeds == every capability, _ in changes { service.offers.has(capability) }
  claim if succeeds {
    every capability: Name {
      result.get(capability) == (changes.get(capability) else service.offers.get(capability))
    }
  }

  var ports = in_name_order(service.offers)
  for capability, port in changes {
    if not ports.has(capability) {
      fail Misplaced { reason: "is given a port for {capability}, which it doesn't offer" }
    }

    ports[capability] = port
  }

  ports
}

fn schemes_for(service: Service, changes: Map<Name, Scheme>) -> Map<Name, Scheme> {
  claim succeeds == every capability, _ in changes { service.offers.has(capability) }
  claim if succeeds {
    every capability: Name {
      result.get(capability) == (changes.get(capability) else service.schemes.get(capability))
    }
  }

  var schemes = service.schemes
  for capability, scheme in changes {
    if not service.offers.has(capability) {
      fail Misplaced { reason: "is given a scheme for {capability}, which it doesn't offer" }
    }

    schemes[capability] = scheme
  }

  schemes
}

fn settings_for(service: Service, changes: Map<Variable, Template>) -> Map<Variable, Template> {
  claim succeeds == mentions_only_its_own(service, changes)
  claim if succeeds {
    every variable: Variable {
      result.get(variable) == (changes.get(variable) else service.settings.get(variable))
    }
  }

  if stray_mentions(service, changes).first() is some(reason) { fail Misplaced { reason } }
  var settings = service.settings
  for variable, template in changes {
    invariant every other: Variable {
      settings.get(other)
        == if _rest.has(other) {
          service.settings.get(other)
        } else {
          changes.get(other) else service.settings.get(other)
        }
    }

    settings[variable] = template
  }

  in_name_order(settings)
}

fn in_name_order<K: Key + Ordered + Copy, V: Copy>(map: Map<K, V>) -> Map<K, V> {
  claim every name: K { identical(result.get(name), map.get(name)) }

  Map.of(map.keys().sorted(), name => (name, map[name]))
}
