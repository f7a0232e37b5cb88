// Moves the ports that several local services have in common, where an environment asks for that.
part moving_rules

import ./addresses { Address, Identity, Port }
import ./declarations { Declarations, Mistakes, Name, Setup }
import ./environments { Environment, Instance, Moves }
import ./matching { Request }
import ./placing

pub fn move_ports(
  declared: Declarations,
  take environments: List<Environment>,
) -> List<Environment> {
  proved require have_distinct_names(environments)
  claim if succeeds { are_moved_rightly(declared, old environments, result) }
  claim if fails { runs_out_of_ports(declared, old environments) }
  claim if moves_nothing(declared) { succeeds and identical(result, old environments) }

  moves = choose_all(declared, environments)
  for edit environment in environments { apply(moves, edit environment) }
  environments
}

fn choose_all(declared: Declarations, environments: [Environment]) -> Map<Name, Moves> {
  proved require have_distinct_names(environments)
  claim if succeeds { are_right(declared, result, environments) }
  claim if fails { runs_out_of_ports(declared, environments) }

  var moves = Map<Name, Moves>(), messages = List<Text>()
  for at, environment in environments {
    invariant messages.is_empty() or runs_out_of_ports(declared, environments)
    invariant every name, _ in moves { asks_for_moves(declared, name) }
    invariant if messages.is_empty() {
      every done in environments[..at] { has_right_moves(declared, moves, done) }
    }

    setup = declared.environments[environment.name]
    if not setup.moves_ports { continue }
    moves[environment.name] = choose(setup, environment) catch mistakes {
      messages.extend(mistakes.messages)
      continue
    }
  }

  if not messages.is_empty() { fail Mistakes { messages } }
  moves
}

fn choose(setup: Setup, environment: Environment) -> Moves {
  claim if succeeds { are_all_moves(setup, environment, result) }
  claim if fails { has_stuck_mover(setup, environment) }
  claim never fails Mistakes { messages: [] }

  var moves: Moves = Map(), taken = occupied_ports(environment), messages = List<Text>()
  queue = movers(setup, environment)
  for at, (service, port) in queue {
    // A message is only ever added for a port that has nowhere to go.
    invariant messages.is_empty() or has_stuck_mover(setup, environment)
    invariant are_first_free(setup, environment, moves)

    // So far, only those that choose earlier have moved.
    invariant every mover, _ in moves { queue[..at].has(mover) }
    invariant if messages.is_empty() {
      every mover in queue[..at] { moves.has(mover) }
    }

    invariant every key: Identity {
      every other: Port {
        (taken.get(key) is some(ports) and ports.has(other))
          == (is_occupied(environment, key, other)
            or any mover, chosen in moves { chosen == other and is_on(environment, mover.0, key) })
      }
    }

    host = environment.instances[service].host
    prove every mover, _ in moves { chooses_before(mover, (service, port)) }
    prove every other: Port {
      (taken.get(host.key()) is some(ports) and ports.has(other))
        == is_taken(environment, moves, (service, port), other)
    }

    edit on_host = taken[host.key()]
    free = first_free_port(on_host, port) else {
      prove is_stuck(setup, environment, moves, (service, port))
      problem = "{service} has to move from {Address { host, port }.text()}"
      messages.push("{environment.name}: {problem}, but no higher port is free there")
      continue
    }

    on_host.add(free)
    moves[(service, port)] = free
  }

  if not messages.is_empty() { fail Mistakes { messages } }
  moves
}

fn apply(moves: Map<Name, Moves>, edit environment: Environment) {
  claim is_moved(moves, old environment, environment)
  claim if moves.is_empty() { identical(environment, old environment) }

  if moves.get(environment.name) is some(own) { environment.moves = own }
  for service, edit instance in environment.instances {
    follow(moves, environment.name, service, edit instance)
  }
}

// A borrowed service has the ports that it has at its lender, so it follows the lender's moves.
fn follow(moves: Map<Name, Moves>, environment: Name, service: Name, edit instance: Instance) {
  claim follows(moves, environment, service, old instance, instance)
  claim if moves.is_empty() { identical(instance, old instance) }

  at_home = moves.get(instance.origin.home(environment)) else return
  ports = instance.ports
  instance.ports =
    Map.of(ports.keys(), name => (name, at_home.get((service, ports[name])) else ports[name]))
}

// A local service at one of its addresses, which is pinned if its overrides give that port.
data Listener { service: Name, address: Address, is_pinned: Bool }

// The services and ports that have to move, in the order in which they choose.
fn movers(setup: Setup, environment: Environment) -> List<(Name, Port)> {
  claim every mover: (Name, Port) {
    result.has(mover) == must_move(setup, environment, mover.0, mover.1)
  }

  claim every i in 0..result.size {
    every j in 0..i { chooses_before(result[j], result[i]) }
  }

  found = yielding(listeners(setup, environment))
  proof yielding_is_moving(setup, environment, found)
  in_choosing_order(found.map(listener => (listener.service, listener.address.port)))
}

fn in_choosing_order(unordered: [(Name, Port)]) -> List<(Name, Port)> {
  claim every mover: (Name, Port) { result.has(mover) == unordered.has(mover) }
  claim every i in 0..result.size {
    every j in 0..i { chooses_before(result[j], result[i]) }
  }

  Set.of(unordered).keys().sorted()
}

fn yielding(all: [Listener]) -> List<Listener> {
  claim every ours: Listener {
    result.has(ours) == (all.has(ours) and any other in all { gives_way(ours, other) })
  }

  listeners_at = all.group_by(listener => listener.address.key())
  prove every ours in all {
    every other: Listener {
      listeners_at[ours.address.key()].has(other)
        == (all.has(other) and other.address.is_same(ours.address))
    }
  }

  all.filter(ours => listeners_at[ours.address.key()].any(other => ours.yields_to(other)))
}

fn listeners(setup: Setup, environment: Environment) -> List<Listener> {
  claim every listener: Listener {
    result.has(listener) == is_listener(setup, environment, listener)
  }

  var found = List<Listener>()
  for service, instance in environment.instances {
    invariant every listener: Listener {
      found.has(listener)
        == (is_listener(setup, environment, listener) and not _rest.has(listener.service))
    }

    if instance.origin is :local { found.extend(listeners_of(setup, service, instance)) }
  }

  found
}

fn listeners_of(setup: Setup, service: Name, instance: Instance) -> List<Listener> {
  claim every listener: Listener {
    result.has(listener)
      == (has_port(instance, listener.address.port)
        and listener == listener_at(setup, service, instance, listener.address.port))
  }

  pinned = distinct(setup.overrides.get(service)?.ports else Map())
  prove every port: Port { pinned.has(port) == is_pinned(setup, service, port) }
  instance.addresses()
    .map(address => Listener { service, address, is_pinned: pinned.has(address.port) })
}

fn distinct(ports: Map<Name, Port>) -> Set<Port> {
  claim every port: Port {
    result.has(port) == any _, own in ports { own == port }
  }

  Set.of(ports.values())
}

// Two that are pinned both stay, and their clash is reported like any other.
fn Listener.yields_to(self, other: Listener) -> Bool {
  not @is_pinned and (other.is_pinned or other.service < @service)
}

// Moving onto a shared service or a stand-in that's started would only make another clash.
fn occupied_ports(environment: Environment) -> Map<Identity, Set<Port>> {
  claim every host: Identity {
    every port: Port {
      (result.get(host) is some(ports) and ports.has(port)) == is_occupied(environment, host, port)
    }
  }

  providers = chosen_providers(environment)
  var occupied = Map<Identity, Set<Port>>()
  for name, instance in environment.instances {
    invariant every host: Identity {
      every port: Port {
        (occupied.get(host) is some(ports) and ports.has(port))
          == any done, _ in environment.instances {
            not _rest.has(done) and occupies(environment, done, host, port)
          }
      }
    }

    if instance.origin is not :stand_in or providers.has(name) {
      occupied.get_or_insert(instance.host.key(), Set()).add_all(distinct(instance.ports))
    }
  }

  occupied
}

// Ports play no part in choosing, so these are the providers that are wired to after the moves.
fn chosen_providers(environment: Environment) -> Set<Name> {
  claim every name: Name { result.has(name) == is_a_provider(environment, name) }

  var providers = Set<Name>()
  for consumer, instance in environment.instances {
    invariant every name: Name {
      providers.has(name) == any done, _ in environment.instances {
        not _rest.has(done) and provides_for(environment, done, name)
      }
    }

    spec before = providers
    for capability, _ in instance.needs {
      invariant every name: Name {
        providers.has(name)
          == (before.has(name) or any done, _ in instance.needs {
            not _rest.has(done) and wins(environment, consumer, done, name)
          })
      }

      request = Request { consumer, capability, picked: instance.providers.get(capability) }
      choice = matching.choose(environment, request)
      prove every name: Name {
        wins(environment, consumer, capability, name) == (choice == :one(name))
      }

      if choice is :one(provider) { providers.add(provider) }
    }
  }

  providers
}

fn first_free_port(taken: Set<Port>, above: Port) -> Port? {
  claim match result {
    some(free) => free > above and not taken.has(free) and every port: Port {
      if above < port < free { taken.has(port) }
    }
    none => every port: Port {
      if above < port { taken.has(port) }
    }
  }

  for port in above + 1..65536 {
    if not taken.has(port) { return port }
  }

  none
}
