// What the claims in moving.stet mean. This deliberately shares nothing with that code.
part of moving

spec fn has_port(instance: Instance, port: Int) -> Bool {
  any _, own in instance.ports { own == port }
}

// A port that a service has from its overrides is pinned.
spec fn is_pinned(setup: Setup, name: Name, port: Int) -> Bool {
  setup.overrides.get(name) is some(override) and any _, own in override.ports { own == port }
}

// A service moves off a port if another local service there has a better right to keep it.
spec fn must_move(setup: Setup, environment: Environment, name: Name, port: Int) -> Bool {
  instance = environment.instances.get(name) else return false
  instance.origin is :local
    and has_port(instance, port)
    and not is_pinned(setup, name, port)
    and any other_name, other in environment.instances {
      other.origin is :local
        and other.host.is_same(instance.host)
        and has_port(other, port)
        and (is_pinned(setup, other_name, port) or other_name < name)
    }
}

spec fn wins(environment: Environment, consumer: Name, capability: Name, name: Name) -> Bool {
  instance = environment.instances.get(consumer) else return false
  request = Request { consumer, capability, picked: instance.providers.get(capability) }
  matching.is_clear_winner(environment, request, name)
}

spec fn provides_for(environment: Environment, consumer: Name, name: Name) -> Bool {
  instance = environment.instances.get(consumer) else return false
  any capability, _ in instance.needs { wins(environment, consumer, capability, name) }
}

spec fn is_a_provider(environment: Environment, name: Name) -> Bool {
  any consumer, _ in environment.instances { provides_for(environment, consumer, name) }
}

spec fn occupies(environment: Environment, name: Name, host: Identity, port: Int) -> Bool {
  instance = environment.instances.get(name) else return false
  instance.host.key() == host
    and has_port(instance, port)
    and (instance.origin is :local | :hosted | :borrowed(_) or is_a_provider(environment, name))
}

spec fn is_occupied(environment: Environment, host: Identity, port: Int) -> Bool {
  any name, _ in environment.instances { occupies(environment, name, host, port) }
}

spec fn chooses_before(first: (Name, Port), second: (Name, Port)) -> Bool {
  first.0 < second.0 or (first.0 == second.0 and first.1 < second.1)
}

spec fn is_on(environment: Environment, name: Name, host: Identity) -> Bool {
  environment.instances.get(name) is some(instance) and instance.host.key() == host
}

// Whether something has the port on the mover's host by the time that it chooses.
spec fn is_taken(environment: Environment, moves: Moves, mover: (Name, Port), port: Int) -> Bool {
  instance = environment.instances.get(mover.0) else return false
  is_occupied(environment, instance.host.key(), port) or any other, chosen in moves {
    chosen == port
      and is_on(environment, other.0, instance.host.key())
      and chooses_before(other, mover)
  }
}

// Each of these moves is called for, and is to the first port above that's free.
spec fn are_first_free(setup: Setup, environment: Environment, moves: Moves) -> Bool {
  every mover, chosen in moves {
    must_move(setup, environment, mover.0, mover.1)
      and chosen > mover.1
      and not is_taken(environment, moves, mover, chosen)
      and every port in mover.1 + 1..chosen { is_taken(environment, moves, mover, port) }
  }
}

spec fn are_all_moves(setup: Setup, environment: Environment, moves: Moves) -> Bool {
  are_first_free(setup, environment, moves) and every mover: (Name, Port) {
    if must_move(setup, environment, mover.0, mover.1) { moves.has(mover) }
  }
}

spec fn is_stuck(
  setup: Setup,
  environment: Environment,
  moves: Moves,
  mover: (Name, Port),
) -> Bool {
  are_first_free(setup, environment, moves)
    and must_move(setup, environment, mover.0, mover.1)
    and every port in mover.1 + 1..65536 { is_taken(environment, moves, mover, port) }
}

spec fn has_stuck_mover(setup: Setup, environment: Environment) -> Bool {
  any moves: Moves {
    any mover: (Name, Port) { is_stuck(setup, environment, moves, mover) }
  }
}

pub spec fn runs_out_of_ports(declared: Declarations, environments: [Environment]) -> Bool {
  any environment in environments {
    declared.environments.get(environment.name) is some(setup)
      and setup.moves_ports
      and has_stuck_mover(setup, environment)
  }
}

// An environment has moves just if it asks for them.
spec fn has_right_moves(
  declared: Declarations,
  moves: Map<Name, Moves>,
  environment: Environment,
) -> Bool {
  setup = declared.environments.get(environment.name) else return false
  own = moves.get(environment.name) else return not setup.moves_ports
  setup.moves_ports and are_all_moves(setup, environment, own)
}

spec fn asks_for_moves(declared: Declarations, name: Name) -> Bool {
  declared.environments.get(name) is some(setup) and setup.moves_ports
}

spec fn are_right(declared: Declarations, moves: Map<Name, Moves>, placed: [Environment]) -> Bool {
  every environment in placed { has_right_moves(declared, moves, environment) }
    and every name, _ in moves { asks_for_moves(declared, name) }
}

spec fn port_after(moves: Map<Name, Moves>, home: Name, name: Name, declared: Port?) -> Port? {
  port = try declared
  if moves.get(home) is some(at_home) and at_home.get((name, port)) is some(chosen) {
    chosen
  } else {
    port
  }
}

// Only its ports change, by the moves of the environment that runs it.
spec fn follows(
  moves: Map<Name, Moves>,
  environment: Name,
  name: Name,
  before: Instance,
  after: Instance,
) -> Bool {
  home = if before.origin is :borrowed(lender) { lender } else { environment }
  identical(after, Instance { ..before, ports: after.ports }) and every capability: Name {
    after.ports.get(capability) == port_after(moves, home, name, before.ports.get(capability))
  }
}

pub spec fn is_moved(moves: Map<Name, Moves>, before: Environment, after: Environment) -> Bool {
  identical(after, Environment { ..before, instances: after.instances, moves: after.moves })
    and identical(after.moves, moves.get(before.name) else before.moves)
    and every name: Name { after.instances.has(name) == before.instances.has(name) }
    and every name, instance in before.instances {
      after.instances.get(name) is some(moved)
        and follows(moves, before.name, name, instance, moved)
    }
}

spec fn are_moved_by(moves: Map<Name, Moves>, placed: [Environment], moved: [Environment]) -> Bool {
  moved.size == placed.size
    and every at in 0..placed.size { is_moved(moves, placed[at], moved[at]) }
}

pub spec fn are_moved_rightly(
  declared: Declarations,
  placed: [Environment],
  moved: [Environment],
) -> Bool {
  any moves: Map<Name, Moves> {
    are_right(declared, moves, placed) and are_moved_by(moves, placed, moved)
  }
}

pub spec fn have_distinct_names(environments: [Environment]) -> Bool {
  every i in 0..environments.size {
    every j in 0..i { environments[i].name != environments[j].name }
  }
}

pub spec fn moves_nothing(declared: Declarations) -> Bool {
  every _, setup in declared.environments { not setup.moves_ports }
}

spec fn is_listener(setup: Setup, environment: Environment, listener: Listener) -> Bool {
  instance = environment.instances.get(listener.service) else return false
  instance.origin is :local
    and listener.address.host == instance.host
    and has_port(instance, listener.address.port)
    and listener.is_pinned == is_pinned(setup, listener.service, listener.address.port)
}

spec fn gives_way(ours: Listener, other: Listener) -> Bool {
  other.address.is_same(ours.address)
    and not ours.is_pinned
    and (other.is_pinned or other.service < ours.service)
}

spec fn listener_at(setup: Setup, name: Name, instance: Instance, port: Port) -> Listener {
  address = Address { host: instance.host, port }
  Listener { service: name, address, is_pinned: is_pinned(setup, name, port) }
}

proof fn yielding_is_moving(setup: Setup, environment: Environment, found: [Listener]) {
  require every ours: Listener {
    found.has(ours)
      == (is_listener(setup, environment, ours) and any other: Listener {
        is_listener(setup, environment, other) and gives_way(ours, other)
      })
  }

  claim every ours in found {
    must_move(setup, environment, ours.service, ours.address.port)
  }

  claim every name, instance in environment.instances {
    every port: Port {
      if must_move(setup, environment, name, port) {
        found.has(listener_at(setup, name, instance, port))
      }
    }
  }

  prove every name, instance in environment.instances {
    every port: Port {
      is_listener(setup, environment, listener_at(setup, name, instance, port))
        == (instance.origin is :local and has_port(instance, port))
    }
  }
}

// An environment's `moves` are just the ports of its local services that have changed, so a rule
// that reads them misses none.
pub proof fn just_the_changed_ports_are_recorded(
  declared: Declarations,
  moves: Map<Name, Moves>,
  before: Environment,
  after: Environment,
  name: Name,
  from: Port,
  to: Port,
) {
  require placing.is_as_declared(declared, before)
  require has_right_moves(declared, moves, before), is_moved(moves, before, after)

  claim (after.moves.get((name, from)) == to)
    == (from != to
      and before.instances.get(name) is some(instance)
      and instance.origin is :local
      and any capability, port in instance.ports {
        port == from and after.instances[name].ports.get(capability) == to
      })

  if before.instances.get(name) is some(instance) {
    prove follows(moves, before.name, name, instance, after.instances[name])
    prove every capability, port in instance.ports {
      if instance.origin is :local {
        after.instances[name].ports.get(capability) == (after.moves.get((name, port)) else port)
      }
    }
  }
}

// The rules, which never look at the order of a list, leave only one way to move.
pub proof fn there_is_one_way_to_move(
  setup: Setup,
  environment: Environment,
  first: Moves,
  second: Moves,
) {
  require are_all_moves(setup, environment, first), are_all_moves(setup, environment, second)

  claim every mover, chosen in first { second.get(mover) == chosen }

  moves_agree_up_to(setup, environment, first, second, 65535)
}

proof fn moves_agree_up_to(
  setup: Setup,
  environment: Environment,
  first: Moves,
  second: Moves,
  limit: Size,
) {
  require are_all_moves(setup, environment, first), are_all_moves(setup, environment, second)

  claim every mover, chosen in first {
    if chosen <= limit { second.get(mover) == chosen }
  }

  claim every mover, chosen in second {
    if chosen <= limit { first.get(mover) == chosen }
  }

  if limit > 0 {
    moves_agree_up_to(setup, environment, first, second, limit - 1)
    prove every mover, chosen in first {
      if chosen == limit { second.get(mover) == chosen }
    } by {
      next_move_agrees(setup, environment, first, second, mover)
    }
  }
}

// If the mover had to pass over its port in `second`, whoever took it would have done so in
// `first`.
proof fn next_move_agrees(
  setup: Setup,
  environment: Environment,
  first: Moves,
  second: Moves,
  mover: (Name, Port),
) {
  require are_all_moves(setup, environment, first), are_all_moves(setup, environment, second)
  require first.has(mover)
  require every other, chosen in first {
    if chosen < first[mover] { second.get(other) == chosen }
  }

  require every other, chosen in second {
    if chosen < first[mover] { first.get(other) == chosen }
  }

  claim second.get(mover) == first[mover]

  spec port = first[mover]
  spec host = environment.instances[mover.0].host.key()
  prove not is_taken(environment, first, mover, port)
  prove every other, chosen in second {
    if is_on(environment, other.0, host) and chooses_before(other, mover) { chosen != port }
  } by {
    prove first.has(other) and first[other] != port
    prove not is_taken(environment, first, other, port)
  }
}

// The rest is the harm that must never happen, whatever the rules for moving say.

// Of what isn't borrowed, only a local service's port ever changes, and only if another local one
// had that address, and the port wasn't pinned.
pub proof fn a_port_moves_only_for_a_clash(
  declared: Declarations,
  moves: Map<Name, Moves>,
  before: Environment,
  after: Environment,
  name: Name,
  capability: Name,
) {
  require has_right_moves(declared, moves, before), is_moved(moves, before, after)
  require before.instances.has(name)

  spec setup = declared.environments[before.name]
  spec instance = before.instances[name]
  claim if instance.origin is not :borrowed(_)
      and after.instances[name].ports.get(capability) != instance.ports.get(capability) {
    setup.moves_ports
      and instance.origin is :local
      and instance.ports.get(capability) is some(port)
      and not is_pinned(setup, name, port)
      and any other_name, other in before.instances {
        other_name != name
          and other.origin is :local
          and other.host.is_same(instance.host)
          and has_port(other, port)
      }
  }
}

// If two local services are still at one address, the overrides put both of them there.
pub proof fn only_overrides_leave_a_clash(
  declared: Declarations,
  moves: Map<Name, Moves>,
  before: Environment,
  after: Environment,
  name: Name,
  other_name: Name,
  capability: Name,
  other_capability: Name,
) {
  require has_right_moves(declared, moves, before), is_moved(moves, before, after)
  require asks_for_moves(declared, before.name), name != other_name

  spec setup = declared.environments[before.name]
  claim if after.instances.get(name) is some(ours)
      and after.instances.get(other_name) is some(theirs)
      and ours.origin is :local
      and theirs.origin is :local
      and ours.host.is_same(theirs.host)
      and ours.ports.get(capability) is some(port)
      and theirs.ports.get(other_capability) == port {
    is_pinned(setup, name, port) and is_pinned(setup, other_name, port)
  }

  if before.instances.get(name) is some(ours)
      and before.instances.get(other_name) is some(theirs)
      and ours.origin is :local
      and theirs.origin is :local
      and ours.host.is_same(theirs.host)
      and ours.ports.get(capability) is some(port)
      and theirs.ports.get(other_capability) is some(other_port) {
    spec own = moves[before.name]
    prove after.instances[name].ports.get(capability) == (own.get((name, port)) else port)
    prove after.instances[other_name].ports.get(other_capability)
      == (own.get((other_name, other_port)) else other_port)
    prove occupies(before, name, ours.host.key(), port)
    prove occupies(before, other_name, ours.host.key(), other_port)
    prove if own.get((name, port)) is some(chosen) {
      chosen != other_port and own.get((other_name, other_port)) != chosen
    }

    prove own.get((other_name, other_port)) != port
  }
}

// A borrower is told the ports that the lender's service ends up with.
pub proof fn a_borrowed_service_moves_with_its_lender(
  declared: Declarations,
  moves: Map<Name, Moves>,
  borrower: Environment,
  lender: Environment,
  moved_borrower: Environment,
  moved_lender: Environment,
  name: Name,
) {
  require placing.is_well_declared(declared)
  require placing.is_as_declared(declared, borrower), placing.is_as_declared(declared, lender)
  require is_moved(moves, borrower, moved_borrower), is_moved(moves, lender, moved_lender)

  claim if moved_borrower.instances.get(name) is some(borrowed)
      and borrowed.origin == :borrowed(lender.name) {
    moved_lender.instances.get(name) is some(own)
      and own.host.text == borrowed.host.text
      and every capability: Name { own.ports.get(capability) == borrowed.ports.get(capability) }
  }

  placing.a_borrowed_service_is_the_lenders_own(declared, borrower, lender, name)
}
