// Finds what the declarations say about a port that a move has made untrue.
import ./addresses { Address, Identity, Port }
import ./declarations { Name }
import ./environments { Environment, Instance }

// A service that's given its old port as a plain number would listen there, and not where its
// consumers are sent.
pub fn stale_settings(environment: Environment) -> List<Text> {
  claim result.is_empty() == has_no_stale_setting(environment)

  var messages = List<Text>()
  for (name, from), to in environment.moves {
    instance = environment.instances[name]
    for variable, template in instance.settings {
      if template.source != "{from}" { continue }

      problem = "{name}'s setting {variable} is {from}, but that port moves to {to}"
      placeholder = "\{offer.{first_capability_on(instance, to)}.port}"
      advice = "Use {placeholder}, or give {name} a port in \"overrides\""
      messages.push("{environment.name}: {problem}. {advice}")
    }
  }

  messages.sorted()  // This puts them in order of service, and then of setting.
}

// A service that's shared by host doesn't follow a move, so it may now lead to the wrong one.
pub fn misled_shares(environments: [Environment]) -> List<Text> {
  claim result.is_empty() == misleads_no_share(environments)

  moving_on = index_by_host(environments)
  environments.flat_map(ours => misled_in(ours, moving_on))
}

// For each host, the environments that move a port there. A share is compared only with those.
type MovingOn = Map<Identity, List<read Environment>>

fn index_by_host(environments: [Environment]) -> MovingOn {
  claim indexes_only(result, environments)
    and every theirs in environments { indexes_every_move(result, theirs) }

  var moving_on: MovingOn = Map()
  for at, environment in environments {
    invariant indexes_only(moving_on, environments)
    invariant every done in environments[..at] { indexes_every_move(moving_on, done) }

    hosts = hosts_with_moves(environment)
    for host in hosts {
      invariant indexes_only(moving_on, environments)
      invariant every done in environments[..at] { indexes_every_move(moving_on, done) }
      invariant every done in hosts { _rest.has(done) or is_under(moving_on, done, environment) }

      moving_on.get_or_insert(host, []).push(environment)
    }
  }

  moving_on
}

fn hosts_with_moves(environment: Environment) -> Set<Identity> {
  claim every (name, _), _ in environment.moves {
    environment.instances.get(name) is some(mover) and result.has(mover.host.key())
  }

  var hosts = Set<Identity>()
  for (name, _), _ in environment.moves { hosts.add(environment.instances[name].host.key()) }
  hosts
}

fn misled_in(ours: Environment, moving_on: MovingOn) -> List<Text> {
  claim result.is_empty() == is_spared(ours, moving_on)

  var messages = List<Text>()
  for name, share in ours.instances {
    if share.origin is not :hosted or not share.host.is_global() { continue }
    others = moving_on.get(share.host.key()) else continue
    messages.extend(misleading_moves(ours.name, name, share, others))
  }

  messages
}

// A message for each move that misleads one share, by environment, service and capability.
fn misleading_moves(
  environment: Name,
  name: Name,
  share: Instance,
  others: [read Environment],
) -> List<Text> {
  claim result.is_empty() == every theirs in others {
    theirs.name == environment or is_unaffected(name, share, theirs)
  }

  var found = List<(Name, Name, Name, Text)>()
  for at, theirs in others {
    invariant found.is_empty()
      == every done in others[..at] { done.name == environment or is_unaffected(name, share, done) }

    spec was_empty = found.is_empty()
    for (service, from), to in theirs.moves {
      invariant found.is_empty()
        == (was_empty and every move, _ in theirs.moves {
          _rest.has(move) or theirs.name == environment or not misleads(theirs, move, name, share)
        })

      port = if name == service { from } else { to }
      if not share.ports.any((_, own) => own == port) { continue }
      instance = theirs.instances[service]
      if theirs.name == environment or not instance.host.is_same(share.host) { continue }

      mover = "{theirs.name}'s {service}"
      place = "{name} is shared at {Address { host: share.host, port }.text()}"
      problem = "{mover} moves from {from} to {to}"
      advice = "Share {name} with \"from\", or give {mover} a port in \"overrides\""
      message = "{environment}: {place}, but {problem}. {advice}"
      found.push((theirs.name, service, first_capability_on(instance, to), message))
    }
  }

  found.sorted().map(((_, _, _, message)) => message)
}

// All that a service offers on one port moves together, so the first stands for them all.
fn first_capability_on(instance: Instance, port: Port) -> read Name {
  for capability, own in instance.ports {
    if own == port { return capability }
  }

  panic("a service offers something on the port that it has moved to")
}

// The rest says what the claims mean, and deliberately shares nothing with the code above.

// No setting is declared as the number of a port that its service has moved from.
pub spec fn has_no_stale_setting(environment: Environment) -> Bool {
  every (name, from), _ in environment.moves {
    if environment.instances.get(name) is some(instance) {
      every _, template in instance.settings { template.source != signed_decimal(from) }
    }
  }
}

pub spec fn misleads_no_share(environments: [Environment]) -> Bool {
  every ours in environments {
    every theirs in environments { ours.name == theirs.name or is_not_misled(ours, theirs) }
  }
}

pub spec fn is_not_misled(ours: Environment, theirs: Environment) -> Bool {
  every name, share in ours.instances {
    if share.origin is :hosted and not share.host.differs_by_environment() {
      is_unaffected(name, share, theirs)
    }
  }
}

spec fn is_unaffected(name: Name, share: Instance, theirs: Environment) -> Bool {
  every move, _ in theirs.moves { not misleads(theirs, move, name, share) }
}

// The share is at a port that its own service has left, or that another has moved to.
spec fn misleads(theirs: Environment, move: (Name, Port), name: Name, share: Instance) -> Bool {
  (mover_name, before) = move
  after = theirs.moves.get(move) else return false
  mover = theirs.instances.get(mover_name) else return false
  share.host.is_same(mover.host) and any _, port in share.ports {
    port == if name == mover_name { before } else { after }
  }
}

// No share is misled by an environment that the index has for its host.
spec fn is_spared(ours: Environment, moving_on: MovingOn) -> Bool {
  every name, share in ours.instances {
    if share.origin is :hosted
        and not share.host.differs_by_environment()
        and moving_on.get(share.host.key()) is some(others) {
      every theirs in others {
        theirs.name == ours.name or is_unaffected(name, share, theirs)
      }
    }
  }
}

spec fn is_under(moving_on: MovingOn, host: Identity, theirs: Environment) -> Bool {
  moving_on.get(host) is some(others) and any other in others { identical(other, theirs) }
}

spec fn indexes_every_move(moving_on: MovingOn, theirs: Environment) -> Bool {
  every (name, _), _ in theirs.moves {
    if theirs.instances.get(name) is some(mover) { is_under(moving_on, mover.host.key(), theirs) }
  }
}

spec fn indexes_only(moving_on: MovingOn, environments: [Environment]) -> Bool {
  every _, others in moving_on {
    every other in others {
      any theirs in environments { identical(other, theirs) }
    }
  }
}
