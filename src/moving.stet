// Moves the ports that several local services have in common, where an environment asks for that.
import ./addresses { Address, Identity, Port }
import ./declarations { Declarations, Mistakes, Name, Setup }
import ./environments { Environment }
import ./matching { Request }

// One environment's new ports, by the service and the port that's declared. So all that a service
// offers on one port moves together.
pub type Moves = Map<(Name, Port), Port>

pub fn move_ports(
  declared: Declarations,
  take environments: List<Environment>,
) -> List<Environment> {
  moves = choose_all(declared, environments)
  for edit environment in environments { apply(moves, edit environment) }
  environments
}

fn choose_all(declared: Declarations, environments: [Environment]) -> Map<Name, Moves> {
  var moves = Map<Name, Moves>(), messages = List<Text>()
  for environment in environments {
    setup = declared.environments[environment.name]
    if not setup.moves_ports { continue }
    moves[environment.name] = choose(setup, environment) catch mistakes {
      messages.extend(mistakes.messages)
      continue
    }
  }

  if not messages.is_empty() { fail Mistakes { messages } }
  moves
}

fn choose(setup: Setup, environment: Environment) -> Moves {
  var moves: Moves = Map(), taken = occupied_ports(environment), messages = List<Text>()
  for (service, port) in movers(setup, environment) {
    host = environment.instances[service].host
    edit on_host = taken[host.key()]
    free = first_free_port(on_host, port) else {
      problem = "{service} has to move from {Address { host, port }.text()}"
      messages.push("{environment.name}: {problem}, but no higher port is free there")
      continue
    }

    on_host.add(free)
    moves[(service, port)] = free
  }

  if not messages.is_empty() { fail Mistakes { messages } }
  moves
}

// A borrowed service has the ports that it has at its lender, so it follows the lender's moves.
fn apply(moves: Map<Name, Moves>, edit environment: Environment) {
  for service, edit instance in environment.instances {
    home = if instance.origin is :borrowed(lender) { lender } else { environment.name }
    at_home = moves.get(home) else continue
    for _, edit port in instance.ports { port = at_home.get((service, port)) else port }
  }
}

// A local service at one of its addresses, which is pinned if its overrides give that port.
data Listener { service: Name, address: Address, is_pinned: Bool }

// The services and ports that have to move, in the order in which they choose.
fn movers(setup: Setup, environment: Environment) -> List<(Name, Port)> {
  all = listeners(setup, environment)
  listeners_at = all.group_by(listener => listener.address.key())
  all
    .filter(ours => listeners_at[ours.address.key()].any(other => ours.yields_to(other)))
    .map(listener => (listener.service, listener.address.port))
    .sorted()
}

fn listeners(setup: Setup, environment: Environment) -> List<Listener> {
  var found = List<Listener>()
  for service, instance in environment.instances {
    if instance.origin is not :local { continue }
    pinned = Set.of(setup.overrides.get(service)?.ports.values() else [])
    for port in Set.of(instance.ports.values()) {
      address = Address { host: instance.host, port }
      found.push(Listener { service, address, is_pinned: pinned.has(port) })
    }
  }

  found
}

// Two that are pinned both stay, and their clash is reported like any other.
fn Listener.yields_to(self, other: Listener) -> Bool {
  not @is_pinned and (other.is_pinned or other.service < @service)
}

// Moving onto a shared service or a stand-in that's started would only make another clash.
fn occupied_ports(environment: Environment) -> Map<Identity, Set<Port>> {
  providers = chosen_providers(environment)
  var occupied = Map<Identity, Set<Port>>()
  for name, instance in environment.instances {
    if instance.origin is not :stand_in or providers.has(name) {
      occupied.get_or_insert(instance.host.key(), Set()).extend(instance.ports.values())
    }
  }

  occupied
}

// Ports play no part in choosing, so these are the providers that are wired to after the moves.
fn chosen_providers(environment: Environment) -> Set<Name> {
  var providers = Set<Name>()
  for consumer, instance in environment.instances {
    for capability, _ in instance.needs {
      request = Request { consumer, capability, picked: instance.providers.get(capability) }
      if matching.choose(environment, request) is :one(provider) { providers.add(provider) }
    }
  }

  providers
}

fn first_free_port(taken: Set<Port>, above: Port) -> Port? {
  for port in above + 1..65536 {
    if not taken.has(port) { return port }
  }

  none
}
