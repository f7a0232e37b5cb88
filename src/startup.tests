import ./declarations { Declarations, Need }
import ./environments
import ./fixtures { declare, setup }
import ./wiring as wirings

fn stages_of(declared: Declarations) -> List<List<Name>> {
  schedule(wirings.wire(environments.resolve(declared)[0])).stages()
}

fn dev(members: Str) -> Declarations { declare([setup("dev", members)]) }

const through_pool = `"local": ["api", "pool", "pg"], "overrides": {"api": {"use": {"db": "pool"}}}`

test "each service starts in the first stage after its providers" {
  expect stages_of(dev("{through_pool}, \"may_fake\": [\"mail\"]"))
    == [["fake-mail", "pg"], ["pool"], ["api"]]
}

test "shared services and unused stand-ins aren't started" {
  expect stages_of(dev(`"local": ["api"], "shared": {"pg": {"host": "a"}}, "may_fake": ["db"]`))
    == [["api"]]
  expect stages_of(dev(`"local": []`)) == []
}

test "a cycle is named, and a late need breaks it" {
  var declared = dev(through_pool)
  declared.services["pg"].needs["http"] = Need {}
  expect stages_of(declared) fails Mistakes {
    messages: [
      `dev: services wait for each other: api -> pool -> pg -> api. Mark one of those needs "late": true`,
    ],
  }

  declared.services["pg"].needs["http"] = Need { is_late: true }
  expect stages_of(declared) == [["pg"], ["pool"], ["api"]]
}
