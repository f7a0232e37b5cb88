// Finds what the declarations say about a port that a move has made untrue.
import ./addresses { Address, Host, Port }
import ./declarations { Name }
import ./environments { Environment, Instance }

// A service that's given its old port as a plain number would listen there, and not where its
// consumers are sent.
pub fn stale_settings(environment: Environment) -> List<Text> {
  claim result.is_empty() == has_no_stale_setting(environment)

  var messages = List<Text>()
  for name, instance in environment.instances {
    for variable, template in instance.settings {
      for capability, from in instance.declared_ports {
        to = instance.ports[capability]
        if to == from or template.source != "{from}" { continue }

        problem = "{name}'s setting {variable} is {from}, but that port moves to {to}"
        advice = "Use \{offer.{capability}.port}, or give {name} a port in \"overrides\""
        messages.push("{environment.name}: {problem}. {advice}")
        break  // Whatever else is offered on that port has moved with it.
      }
    }
  }

  messages
}

// A service that's shared by host doesn't follow a move, so it may now lead to the wrong one.
pub fn misled_shares(environments: [Environment]) -> List<Text> {
  claim result.is_empty() == misleads_no_share(environments)

  moves = environments.flat_map(moves_in)
  proof moves_are_all_that_misleads(environments, moves)
  environments.flat_map(environment => misled_in(environment, moves))
}

fn misled_in(environment: Environment, moves: [Move]) -> List<Text> {
  claim result.is_empty() == is_spared(environment, moves)

  var messages = List<Text>()
  for name, share in environment.instances {
    if share.origin is not :hosted or not share.host.is_global() { continue }
    for move in moves {
      if move.environment == environment.name or not move.host.is_same(share.host) { continue }
      port = if name == move.service { move.from } else { move.to }
      if not share.ports.any((_, own) => own == port) { continue }

      mover = "{move.environment}'s {move.service}"
      place = "{name} is shared at {Address { host: share.host, port }.text()}"
      problem = "{mover} moves from {move.from} to {move.to}"
      advice = "Share {name} with \"from\", or give {mover} a port in \"overrides\""
      messages.push("{environment.name}: {place}, but {problem}. {advice}")
    }
  }

  messages
}

// One of a local service's ports that has moved, with all that's offered on it.
data Move { environment: Name, service: Name, host: Host, from: Port, to: Port }

fn moves_in(environment: Environment) -> List<Move> {
  claim every move: Move { result.has(move) == is_move(environment, move) }

  var moves = List<Move>()
  for service, instance in environment.instances {
    invariant every move: Move {
      moves.has(move) == (is_move(environment, move) and not _rest.has(move.service))
    }

    if instance.origin is not :local { continue }
    moves.extend(changed_ports(instance).map(((from, to)) => {
      Move { environment: environment.name, service, host: instance.host, from, to }
    }))
  }

  moves
}

fn changed_ports(instance: Instance) -> List<(Port, Port)> {
  claim every change: (Port, Port) {
    result.has(change) == has_moved(instance, change.0, change.1)
  }

  var changes = List<(Port, Port)>()
  for capability, from in instance.declared_ports {
    to = instance.ports[capability]
    if to != from { changes.push_unique((from, to)) }
  }

  changes
}

// The rest says what the claims mean, and deliberately shares nothing with the code above.

// No share is at a port that its own service has left, or that another has moved to.
spec fn is_unaffected(name: Name, share: Instance, mover_name: Name, mover: Instance) -> Bool {
  every capability, before in mover.declared_ports {
    if mover.ports.get(capability) is some(after) and after != before {
      every _, port in share.ports {
        port != if name == mover_name { before } else { after }
      }
    }
  }
}

pub spec fn is_not_misled(ours: Environment, theirs: Environment) -> Bool {
  every name, share in ours.instances {
    every mover_name, mover in theirs.instances {
      if share.origin is :hosted
          and mover.origin is :local
          and share.host.is_same(mover.host)
          and not share.host.differs_by_environment() {
        is_unaffected(name, share, mover_name, mover)
      }
    }
  }
}

pub spec fn misleads_no_share(environments: [Environment]) -> Bool {
  every ours in environments {
    every theirs in environments { ours.name == theirs.name or is_not_misled(ours, theirs) }
  }
}

// A setting that's declared as the number of one of its service's ports is still that port.
pub spec fn has_no_stale_setting(environment: Environment) -> Bool {
  every _, instance in environment.instances {
    every _, template in instance.settings {
      every capability, before in instance.declared_ports {
        if template.source == signed_decimal(before)
            and instance.ports.get(capability) is some(after) {
          after == before
        }
      }
    }
  }
}

spec fn has_moved(instance: Instance, from: Port, to: Port) -> Bool {
  from != to and any capability, port in instance.declared_ports {
    port == from and instance.ports.get(capability) == to
  }
}

spec fn is_move(environment: Environment, move: Move) -> Bool {
  instance = environment.instances.get(move.service) else return false
  move.environment == environment.name
    and move.host == instance.host
    and instance.origin is :local
    and has_moved(instance, move.from, move.to)
}

spec fn is_spared(environment: Environment, moves: [Move]) -> Bool {
  every name, share in environment.instances {
    every move in moves {
      if share.origin is :hosted
          and not share.host.differs_by_environment()
          and move.environment != environment.name
          and move.host.is_same(share.host) {
        every _, port in share.ports {
          port != if name == move.service { move.from } else { move.to }
        }
      }
    }
  }
}

proof fn moves_are_all_that_misleads(environments: [Environment], moves: [Move]) {
  require every move: Move {
    moves.has(move) == any environment in environments { is_move(environment, move) }
  }

  claim misleads_no_share(environments) == every ours in environments { is_spared(ours, moves) }

  prove every theirs in environments {
    every service, mover in theirs.instances {
      every capability, from in mover.declared_ports {
        if mover.origin is :local and mover.ports.get(capability) is some(to) and to != from {
          moves.has(Move { environment: theirs.name, service, host: mover.host, from, to })
        }
      }
    }
  }
}
