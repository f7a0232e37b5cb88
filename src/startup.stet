// Puts an environment's services in stages, so that each starts after what it waits for, and finds
// services that wait for each other.
import graph
import ./declarations { Mistakes, Name }
import ./wiring { Wiring }

// The stages are numbered from 1.
pub type Deployment { pub readonly wiring: Wiring, pub readonly stage_of: Map<Name, Int> }
  // The local services and the stand-ins that are in use have a stage, and nothing else does.
  claim every name: Name { @stage_of.has(name) == @wiring.is_started(name) }

  // A provider that's started here has an earlier stage than its consumer, unless the need is late.
  claim every (consumer, capability), binding in @wiring.bindings {
    if @stage_of.has(consumer) and @stage_of.has(binding.provider) {
      @wiring.environment.instances[consumer].needs[capability].is_late
        or @stage_of[binding.provider] < @stage_of[consumer]
    }
  }

  // Each is in the earliest stage that it can be: the first, or just after one that it waits for.
  claim every name, stage in @stage_of {
    stage == 1
      or (stage > 1 and any provider, earlier in @stage_of {
        earlier == stage - 1 and waits_for(@wiring, name, provider)
      })
  }

pub fn schedule(take wiring: Wiring) -> Deployment {
  claim if succeeds { identical(result.wiring, old wiring) }
  claim never fails Mistakes { messages: [] }

  // It fails only if some services really wait for each other.
  claim if fails { has_cycle(old wiring) }

  waits = waits_in(wiring)
  stage_of = assign_stages(waits) catch _ {
    cycle = find_cycle(waits)
    fail Mistakes { messages: ["{wiring.environment.name}: {cycle_message(cycle)}"] }
  }

  Deployment { wiring, stage_of }
}

// The names in each stage, from the first to the last.
pub fn Deployment.stages(self) -> List<List<Name>> {
  claim @is_listed_in(result)

  var stages = List.filled(@stage_of.values().max() else 0, List<Name>())
  for name, stage in @stage_of {
    invariant every _, its_stage in @stage_of { its_stage <= stages.size }
    invariant every index, names in stages {
      every listed: Name {
        names.has(listed) == (@stage_of.get(listed) == index + 1 and not _rest.has(listed))
      }
    }

    stages[stage - 1].push(name)
  }

  stages
}

// The shared services, which have to be up before the first stage.
pub fn Deployment.already_running(self) -> List<Name> {
  claim every name: Name { result.has(name) == @wiring.is_shared(name) }

  @wiring.environment.instances.filter_map((name, instance) => {
    if instance.origin.is_started_here() { none } else { name }
  })
}

// For each service that's started, the services that have to be up before it.
type Waits<S> = Map<S, List<S>>

fn waits_in(wiring: Wiring) -> Waits<Name> {
  claim every name: Name { result.has(name) == wiring.is_started(name) }
  claim every (consumer, capability), binding in wiring.bindings {
    if result.has(consumer) and result.has(binding.provider) {
      wiring.environment.instances[consumer].needs[capability].is_late
        or result[consumer].has(binding.provider)
    }
  }

  claim every name, providers in result {
    every provider in providers { result.has(provider) and waits_for(wiring, name, provider) }
  }

  var waits: Waits<Name> = Map()
  for name, instance in wiring.environment.instances {
    if instance.origin.is_started_here() and wiring.is_in_use(name) { waits[name] = [] }
  }

  for (consumer, capability), binding in wiring.bindings {
    invariant every key, done in wiring.bindings {
      if not _rest.has(key) and waits.has(key.0) and waits.has(done.provider) {
        wiring.environment.instances[key.0].needs[key.1].is_late or waits[key.0].has(done.provider)
      }
    }

    invariant every name, providers in waits {
      every provider in providers { waits.has(provider) and waits_for(wiring, name, provider) }
    }

    is_late = wiring.environment.instances[consumer].needs[capability].is_late
    if not is_late and waits.has(binding.provider) { waits[consumer].push(binding.provider) }
  }

  waits
}

// A service, in the environment that starts it or says where it is.
data Resident { environment: Name, service: Name }

// Each environment may have its stages, and yet wait for a lender that waits for it.
pub fn cycle_across(deployments: [Deployment]) -> Text? {
  claim (result is not none) == has_cycle_across(deployments)

  waits = as_waits(deployments.flat_map(deployment => waiting_pairs(deployment.wiring)))
  proof stuck_services_are_a_cycle(deployments, waits)
  _ = assign_stages(waits) catch _ {
    return cycle_message(find_cycle(waits).map(it => "{it.environment}'s {it.service}"))
  }

  none
}

// Each consumer in this environment, with each provider that it waits for.
fn waiting_pairs(wiring: Wiring) -> List<(Resident, Resident)> {
  claim every pair: (Resident, Resident) {
    result.has(pair) == waits_across(wiring, pair.0, pair.1)
  }

  environment = wiring.environment
  var pairs = List<(Resident, Resident)>()
  for (consumer, capability), binding in wiring.bindings {
    invariant every pair in pairs { waits_across(wiring, pair.0, pair.1) }
    invariant every key, done in wiring.bindings {
      _rest.has(key)
        or environment.instances[key.0].needs[key.1].is_late
        or every pair: (Resident, Resident) {
          if pair.0.service == key.0
              and pair.1.service == done.provider
              and waits_across(wiring, pair.0, pair.1) {
            pairs.has(pair)
          }
        }
    }

    if environment.instances[consumer].needs[capability].is_late { continue }
    home = environment.instances[binding.provider].origin.home(environment.name)
    pairs.push(
      (
        Resident { environment: environment.name, service: consumer },
        Resident { environment: home, service: binding.provider },
      )
    )
  }

  pairs
}

fn as_waits(pairs: [(Resident, Resident)]) -> Waits<Resident> {
  claim is_closed(result)
  claim every pair: (Resident, Resident) {
    pairs.has(pair) == (result.get(pair.0) is some(providers) and providers.has(pair.1))
  }

  var waits: Waits<Resident> = Map()
  for (consumer, provider) in pairs {
    waits.get_or_insert(consumer, []).push(provider)
    if not waits.has(provider) { waits[provider] = [] }
  }

  waits
}

// Some of the services can never start.
data Stuck {}

fn assign_stages<S: Key + Copy + Owned>(waits: Waits<S>) -> Map<S, Int> {
  proved require is_closed(waits)
  claim fails == any names: List<S> { are_stuck(waits, names) }
  claim if succeeds {
    every name: S { result.has(name) == waits.has(name) }
  }

  claim if succeeds { is_in_order(waits, result) and is_earliest(waits, result) }

  var stage_of = Map<S, Int>(), stage = 1
  while waits.any((name, _) => not stage_of.has(name)) {
    invariant stage >= 1 and every _, earlier in stage_of { earlier < stage }

    // No service that's left could have gone in the stage before this one.
    invariant every name, providers in waits {
      stage_of.has(name) or not is_ready(providers, stage_of, stage - 1) or stage == 1
    }

    spec before = stage_of
    size_before = stage_of.size
    for name, providers in waits {
      invariant is_in_order(waits, stage_of) and is_earliest(waits, stage_of)
      invariant stage_of.size >= size_before
      invariant if stage_of.size == size_before { identical(stage_of, before) }
      invariant every other, its_providers in waits {
        stage_of.has(other) or not is_ready(its_providers, stage_of, stage - 1) or stage == 1
      }

      invariant every other, its_providers in waits {
        stage_of.has(other) or not is_ready(its_providers, stage_of, stage) or _rest.has(other)
      }

      if stage_of.has(name) { continue }
      if providers.all(provider => stage_of.get(provider) is some(earlier) and earlier < stage) {
        stage_of[name] = stage
      }
    }

    if stage_of.size == size_before {
      spec stuck = waits.keys().filter(name => not stage_of.has(name))
      prove every name: S {
        stuck.has(name) == (waits.has(name) and not stage_of.has(name))
      }

      prove every name in stuck {
        any provider in waits[name] { not stage_of.has(provider) }
      }

      prove every name in stuck {
        any provider in waits[name] { stuck.has(provider) }
      }

      prove are_stuck(waits, stuck)
      fail Stuck {}
    }

    stage += 1
  }

  prove every names: List<S> { not are_stuck(waits, names) } by {
    the_earliest_is_not_stuck(waits, stage_of, names)
  }

  stage_of
}

// Each of these waits for the next, and the last for the first.
fn find_cycle<S: Key + Copy + Owned>(waits: Waits<S>) -> List<S> {
  var edges = List<(S, S)>()
  for name, providers in waits { edges.extend(providers.map(provider => (name, provider))) }
  :cycle(names) = graph.dependency_order(waits.keys(), edges)
    else panic("services that can never start are behind a cycle")
  names
}

fn cycle_message(cycle: [Text]) -> Text {
  chain = (cycle + [cycle[0]]).join(" -> ")
  "services wait for each other: {chain}. Mark one of those needs \"late\": true"
}

// Each started service is listed under its own stage and no other, and nothing else is listed.
pub spec fn Deployment.is_listed_in(self, stages: [List<Name>]) -> Bool {
  every _, stage in @stage_of { 1 <= stage <= stages.size } and every index, names in stages {
    every name: Name { names.has(name) == (@stage_of.get(name) == index + 1) }
  }
}

spec fn is_closed<S: Key + Copy>(waits: Waits<S>) -> Bool {
  every _, providers in waits {
    every provider in providers { waits.has(provider) }
  }
}

spec fn are_stuck<S: Key + Copy>(waits: Waits<S>, names: [S]) -> Bool {
  names.size > 0 and every name in names {
    waits.get(name) is some(providers) and any provider in providers { names.has(provider) }
  }
}

spec fn is_in_order<S: Key + Copy>(waits: Waits<S>, stage_of: Map<S, Int>) -> Bool {
  every name, stage in stage_of {
    waits.has(name) and every provider in waits[name] {
      stage_of.get(provider) is some(earlier) and earlier < stage
    }
  }
}

spec fn is_ready<S: Key + Copy>(providers: [S], stage_of: Map<S, Int>, stage: Int) -> Bool {
  every provider in providers { stage_of.get(provider) is some(earlier) and earlier < stage }
}

spec fn is_earliest<S: Key + Copy>(waits: Waits<S>, stage_of: Map<S, Int>) -> Bool {
  every name, stage in stage_of {
    stage == 1
      or (stage > 1 and waits.has(name) and any provider in waits[name] {
        stage_of.get(provider) is some(earlier) and earlier == stage - 1
      })
  }
}

// The consumer has a need that isn't late, and is bound to this provider.
pub spec fn waits_for(wiring: Wiring, consumer: Name, provider: Name) -> Bool {
  instance = wiring.environment.instances.get(consumer) else return false
  any capability, need in instance.needs {
    not need.is_late
      and wiring.bindings.get((consumer, capability)) is some(binding)
      and binding.provider == provider
  }
}

// Each of some services waits for another of them, so none of them could ever start.
pub spec fn has_cycle(wiring: Wiring) -> Bool {
  any names: List<Name> { wait_for_each_other(wiring, names) }
}

spec fn wait_for_each_other(wiring: Wiring, names: [Name]) -> Bool {
  names.size > 0 and every name in names {
    any other in names { waits_for(wiring, name, other) }
  }
}

// The same, for services in any of the environments.
pub spec fn has_cycle_across(deployments: [Deployment]) -> Bool {
  any residents: List<Resident> { wait_across_for_each_other(deployments, residents) }
}

spec fn wait_across_for_each_other(deployments: [Deployment], residents: [Resident]) -> Bool {
  residents.size > 0 and every resident in residents {
    any other in residents {
      any deployment in deployments { waits_across(deployment.wiring, resident, other) }
    }
  }
}

// The consumer is in this environment. To wait for a borrowed service is to wait for its lender's.
spec fn waits_across(wiring: Wiring, consumer: Resident, provider: Resident) -> Bool {
  instance = wiring.environment.instances.get(provider.service) else return false
  consumer.environment == wiring.environment.name
    and waits_for(wiring, consumer.service, provider.service)
    and match instance.origin {
      :borrowed(lender) => provider.environment == lender
      :local | :hosted | :stand_in => provider.environment == consumer.environment
    }
}

spec fn are_waits_across(deployments: [Deployment], waits: Waits<Resident>) -> Bool {
  every pair: (Resident, Resident) {
    (waits.get(pair.0) is some(providers) and providers.has(pair.1))
      == any deployment in deployments { waits_across(deployment.wiring, pair.0, pair.1) }
  }
}

proof fn stuck_services_are_a_cycle(deployments: [Deployment], waits: Waits<Resident>) {
  require are_waits_across(deployments, waits)

  claim every residents: List<Resident> {
    are_stuck(waits, residents) == wait_across_for_each_other(deployments, residents)
  }
}

// Of any services that have stages, the one with the earliest waits for none of the others.
proof fn the_earliest_is_not_stuck<S: Key + Copy>(
  waits: Waits<S>,
  stage_of: Map<S, Int>,
  names: List<S>,
) {
  require is_in_order(waits, stage_of), every name, _ in waits { stage_of.has(name) }

  claim not are_stuck(waits, names)

  if are_stuck(waits, names) and names.min_by(name => stage_of.get(name) else 0) is some(earliest) {
    prove every provider in waits[earliest] { not names.has(provider) }
  }
}
