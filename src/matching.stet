// Picks the provider for one need.
import ./declarations { Name }
import ./environments { Environment, Instance, Origin }

// A consumer's need for a capability, and the provider that was picked for it by hand, if any.
pub data Request { consumer: Name, capability: Name, picked: Name? }

pub type Choice = one(Name) | nobody | tie(List<Name>)

pub fn choose(environment: Environment, request: Request) -> Choice {
  // A provider is chosen only if it beats every other that could do the job.
  claim if result is :one(name) { is_clear_winner(environment, request, name) }

  // A need goes without only if nothing could meet it.
  claim (result is :nobody)
    == every name, _ in environment.instances { not is_candidate(environment, request, name) }

  // A tie is between at least two providers, and names all of the best and no others.
  claim if result is :tie(names) {
    names.size >= 2
      and names[0] != names[1]
      and every name: Name { names.has(name) == is_among_best(environment, request, name) }
  }

  var best = List<Name>(), best_rank = 0
  for name, instance in environment.instances {
    invariant if best.size >= 2 { best[0] != best[1] }
    invariant every kept in best {
      not _rest.has(kept)
        and is_candidate(environment, request, kept)
        and rank(environment.instances[kept].origin) == best_rank
    }

    invariant every seen, other in environment.instances {
      if not _rest.has(seen) and is_candidate(environment, request, seen) {
        best.has(seen) or (not best.is_empty() and rank(other.origin) > best_rank)
      }
    }

    if not can_provide(environment, request, name, instance) { continue }
    if best.is_empty() or rank(instance.origin) < best_rank {
      best = [name]
      best_rank = rank(instance.origin)
    } else if rank(instance.origin) == best_rank {
      best.push(name)
    }
  }

  match best {
    [] => :nobody
    [name] => :one(name)
    else => :tie(best)
  }
}

fn can_provide(environment: Environment, request: Request, name: Name, instance: Instance) -> Bool {
  if name == request.consumer or not instance.ports.has(request.capability) { return false }
  if request.picked is some(picked) and picked != name { return false }
  match instance.origin {
    :local | :hosted => true
    :borrowed(_) => not environment.is_production
    :stand_in => not environment.is_production and environment.may_fake.has(request.capability)
  }
}

// A lower rank is more suitable.
table rank(origin: Origin) -> Int {
  :local                  => 0
  :hosted or :borrowed(_) => 1
  :stand_in               => 2
}

// The rest says what the claims mean, and deliberately shares nothing with the code above.

pub spec fn is_candidate(environment: Environment, request: Request, name: Name) -> Bool {
  instance = environment.instances.get(name) else return false
  instance.ports.has(request.capability)
    and name != request.consumer
    and (request.picked is none or request.picked == name)
    and not (environment.is_production and instance.origin is :stand_in | :borrowed(_))
    and (instance.origin is not :stand_in or environment.may_fake.has(request.capability))
}

// A local service beats any other kind, and any real service beats a stand-in.
spec fn beats(environment: Environment, name: Name, other: Name) -> Bool {
  first = environment.instances.get(name) else return false
  second = environment.instances.get(other) else return false
  (first.origin is :local and second.origin is not :local)
    or (first.origin is not :stand_in and second.origin is :stand_in)
}

pub spec fn is_clear_winner(environment: Environment, request: Request, name: Name) -> Bool {
  is_candidate(environment, request, name) and every other, _ in environment.instances {
    if other != name and is_candidate(environment, request, other) {
      beats(environment, name, other)
    }
  }
}

spec fn is_among_best(environment: Environment, request: Request, name: Name) -> Bool {
  is_candidate(environment, request, name) and every other, _ in environment.instances {
    if is_candidate(environment, request, other) { not beats(environment, other, name) }
  }
}
