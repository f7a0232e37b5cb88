import ./declarations { Declarations, Need, Service, Share }
import ./fixtures { declare, declared_dev, setup }
import ./placing

fn stages_of(declared: Declarations) -> List<List<Name>> {
  schedule(wiring.wire(placing.resolve(declared)[0])).stages()
}

const through_pool = `"local": ["api", "pool", "pg"], "overrides": {"api": {"use": {"db": "pool"}}}`

test "each service starts in the first stage after its providers" {
  expect stages_of(declared_dev("{through_pool}, \"may_fake\": [\"mail\"]"))
    == [["fake-mail", "pg"], ["pool"], ["api"]]
}

test "shared services and unused stand-ins aren't started" {
  expect stages_of(
    declared_dev(`"local": ["api"], "shared": {"pg": {"host": "a"}}, "may_fake": ["db"]`)
  ) == [["api"]]
  expect stages_of(declared_dev(`"local": []`)) == []
}

test "a cycle is named, and a late need breaks it" {
  var declared = declared_dev(through_pool)
  declared.services["pg"].needs["http"] = Need {}
  expect stages_of(declared) fails Mistakes {
    messages: [
      `dev: services wait for each other: api -> pool -> pg -> api. Mark one of those needs "late": true`,
    ],
  }

  declared.services["pg"].needs["http"] = Need { is_late: true }
  expect stages_of(declared) == [["pg"], ["pool"], ["api"]]
}

test "a cycle is named without the services that only wait for it, or that it waits for" {
  var declared = declared_dev(through_pool.replace(`"pg"]`, `"pg", "smtp"]`))
  declared.services["pg"].needs["db"] = Need {}
  declared.services["pg"].needs["mail"] = Need {}
  expect stages_of(declared) fails Mistakes {
    messages: [
      `dev: services wait for each other: pool -> pg -> pool. Mark one of those needs "late": true`,
    ],
  }
}

type Member = a | b | c | d | e

fn service_for(member: Member, needs: [(Member, Member, Bool)]) -> Service {
  var service = Service {}
  service.offers[member.name] = 80
  for (consumer, provider, is_late) in needs {
    if consumer == member and provider != member { service.needs[provider.name] = Need { is_late } }
  }

  service
}

fn expect_cycle(declared: Declarations, names: [Text]) {
  expect names.size >= 3 and names[0] == names[names.size - 1]
  expect Set.of(names).size == names.size - 1
  for at in 1..names.size {
    expect declared.services[names[at - 1]].needs.get(names[at]) == Need { is_late: false }
  }
}

test "the cycle that's named is one of needs that aren't late" (
  needs: List<(Member, Member, Bool)>,
) {
  var declared = declared_dev(`"local": ["a", "b", "c", "d", "e"]`)
  for member in Member.all { declared.services[member.name] = service_for(member, needs) }
  _ = stages_of(declared) catch mistakes {
    chain = mistakes.messages[0].trim_prefix("dev: services wait for each other: ").cut('.').0
    expect_cycle(declared, chain.split_text(" -> ").map(name => "{name}"))
    return
  }
}

type Home = dev | qa | uat

// Each member is local in its home, and the other environments borrow it.
test "the cycle that's named across environments is a real one" (
  homes: [Home; 5],
  needs: List<(Member, Member, Bool)>,
) {
  var declared = declare(Home.all.map(home => setup(home.name, `"local": []`)))
  for member in Member.all {
    declared.services[member.name] = service_for(member, needs)
    lender = homes[Int(member)].name
    for name, edit environment in declared.environments {
      if name == lender {
        environment.local.push(member.name)
      } else {
        environment.shared[member.name] = Share { lender }
      }
    }
  }

  deployments = placing.resolve(declared).map(it => schedule(wiring.wire(it))) catch _ {
    return  // The test above has the cycles within one environment.
  }

  message = cycle_across(deployments) else return
  chain = message.trim_prefix("services wait for each other: ").cut('.').0
  names = chain.split_text(" -> ").map(resident => {
    (environment, some(name)) = resident.cut_text("'s ") else panic("it has no environment")
    expect declared.environments[environment].local.has(name)
    "{name}"
  })

  expect_cycle(declared, names)
}
