// Binds every need in one environment to a provider and its address.
import ./addresses { Address }
import ./declarations { Mistakes, Name, Need }
import ./environments { Environment }
import ./matching { Request }

pub data Binding { provider: Name, address: Address }

// The key is a consumer and a capability, so a need can't have two providers.
pub type Bindings = Map<(Name, Name), Binding>

pub type Wiring { pub readonly environment: Environment, pub readonly bindings: Bindings }
  // Every need is bound, unless it's optional and nothing could meet it.
  claim every consumer, instance in @environment.instances {
    every capability, need in instance.needs {
      @bindings.has((consumer, capability))
        or may_go_without(@environment, consumer, capability, need)
    }
  }

  // Each binding is for a need, and has the one most suitable provider and that provider's address.
  claim every (consumer, capability), binding in @bindings {
    is_right(@environment, consumer, capability, binding)
  }

pub fn wire(environment: Environment) -> Wiring {
  claim if succeeds { identical(result.environment, environment) }
  claim never fails Mistakes { messages: [] }

  // It fails only because of a need that has no clear winner and can't go without.
  claim if fails { has_unsettled_need(environment) }

  var bindings: Bindings = Map(), messages = List<Text>()
  for consumer, instance in environment.instances {
    invariant messages.is_empty() or has_unsettled_need(environment)
    invariant every key, binding in bindings { is_right(environment, key.0, key.1, binding) }
    invariant every done, _ in environment.instances {
      _rest.has(done) or not messages.is_empty() or is_served(environment, bindings, done)
    }

    spec before = bindings
    spec was_empty = messages.is_empty()
    for capability, need in instance.needs {
      invariant messages.is_empty() or has_unsettled_need(environment)
      invariant every key, binding in bindings { is_right(environment, key.0, key.1, binding) }
      invariant (was_empty or not messages.is_empty())
        and every key, _ in before { bindings.has(key) }
      invariant every done, its_need in instance.needs {
        _rest.has(done)
          or not messages.is_empty()
          or bindings.has((consumer, done))
          or may_go_without(environment, consumer, done, its_need)
      }

      request = Request { consumer, capability, picked: instance.providers.get(capability) }
      match matching.choose(environment, request) {
        :one(provider) => {
          address = environment.instances[provider].address(capability)
            else panic("a provider offers what it's chosen for")
          bindings[(consumer, capability)] = Binding { provider, address }
        }
        :nobody => if not need.is_optional or request.picked is not none {
          messages.push(unmet_message(environment, request))
        }
        :tie(names) => messages.push(tie_message(environment, request, names))
      }
    }
  }

  if not messages.is_empty() { fail Mistakes { messages } }
  Wiring { environment, bindings }
}

// Whether the service is part of the environment. A stand-in is only if something is wired to it.
pub fn Wiring.is_in_use(self, name: Name) -> Bool {
  claim result == (@is_started(name) or @is_shared(name))

  instance = @environment.instances.get(name) else return false
  instance.origin is not :stand_in or @bindings.any((_, binding) => binding.provider == name)
}

fn unmet_message(environment: Environment, request: Request) -> Text {
  need = "{environment.name}: {request.consumer} needs {request.capability}"
  if request.picked is some(picked) {
    return "{need}, and is told to use {picked}, which can't provide it here"
  }

  fakes = if environment.is_production {
    "production can't fake it"
  } else {
    "it isn't in \"may_fake\""
  }

  "{need}, but no other local or shared service offers it, and {fakes}"
}

fn tie_message(environment: Environment, request: Request, names: [Name]) -> Text {
  need = "{environment.name}: {request.consumer} needs {request.capability}"
  "{need}, and {names.join(" and ")} are equally suitable. Pick one with \"use\" in \"overrides\""
}

// The environment starts its local services, and each stand-in that provides something.
pub spec fn Wiring.is_started(self, name: Name) -> Bool {
  instance = @environment.instances.get(name) else return false
  instance.origin is :local
    or (instance.origin is :stand_in and any _, binding in @bindings { binding.provider == name })
}

pub spec fn Wiring.is_shared(self, name: Name) -> Bool {
  @environment.instances.get(name) is some(instance) and instance.origin is :hosted | :borrowed(_)
}

pub spec fn has_unsettled_need(environment: Environment) -> Bool {
  any consumer, instance in environment.instances {
    any capability, need in instance.needs {
      not has_clear_winner(environment, consumer, capability)
        and not may_go_without(environment, consumer, capability, need)
    }
  }
}

spec fn is_served(environment: Environment, bindings: Bindings, consumer: Name) -> Bool {
  instance = environment.instances.get(consumer) else return false
  every capability, need in instance.needs {
    bindings.has((consumer, capability)) or may_go_without(environment, consumer, capability, need)
  }
}

spec fn has_clear_winner(environment: Environment, consumer: Name, capability: Name) -> Bool {
  instance = environment.instances.get(consumer) else return false
  request = Request { consumer, capability, picked: instance.providers.get(capability) }
  any name, _ in environment.instances { matching.is_clear_winner(environment, request, name) }
}

spec fn may_go_without(
  environment: Environment,
  consumer: Name,
  capability: Name,
  need: Need,
) -> Bool {
  instance = environment.instances.get(consumer) else return false
  need.is_optional
    and not instance.providers.has(capability)
    and every name, _ in environment.instances {
      not matching.is_candidate(environment, Request { consumer, capability, picked: none }, name)
    }
}

spec fn is_right(
  environment: Environment,
  consumer: Name,
  capability: Name,
  binding: Binding,
) -> Bool {
  instance = environment.instances.get(consumer) else return false
  provider = environment.instances.get(binding.provider) else return false
  request = Request { consumer, capability, picked: instance.providers.get(capability) }
  instance.needs.has(capability)
    and matching.is_clear_winner(environment, request, binding.provider)
    and binding.address.host == provider.host
    and provider.ports.get(capability) == binding.address.port
}

// The harm that must never happen, whatever the rules for choosing say.
pub proof fn fakes_stay_where_they_are_allowed(wiring: Wiring) {
  claim every (_, capability), binding in wiring.bindings {
    wiring.environment.instances.get(binding.provider) is some(provider)
      and (if wiring.environment.is_production { provider.origin is :local | :hosted })
      and (if provider.origin is :stand_in { wiring.environment.may_fake.has(capability) })
  }
}
