import ./declarations
import ./fixtures { declare, declared_dev, read_settings, setup }
import ./model { Member }
import ./teams { Draw }

fn places(setups: [Text]) -> List<Text> {
  resolve(declare(setups))[0].instances.map((name, instance) => {
    "{name} {instance.origin.describe()} {instance.host.text} {instance.ports.values()}"
  })
}

fn mistakes(setups: [Text]) -> Text {
  _ = resolve(declare(setups)) catch found { return found.messages.join("\n") }
  "none"
}

fn mistakes_in_dev(members: Str) -> Text { mistakes([setup("dev", members)]) }

test "each service is placed by the environment that has it" {
  dev = `
    "local": ["api"], "shared": {"pg": {"from": "qa"}, "smtp": {"host": "mail.example"}},
    "overrides": {"api": {"ports": {"http": 81}}, "fake-db": {"host": "localhost"}}
    `
  qa = `"local": ["pg"], "overrides": {"pg": {"host": "10.0.0.5", "ports": {"db": 5433}}}`
  expect places([setup("qa", qa), setup("dev", dev)]) == [
    "api local api.dev [81]",
    "fake-db stand-in localhost [1]",
    "fake-mail stand-in fake-mail.dev [2]",
    "pg shared from qa 10.0.0.5 [5433]",
    "smtp shared mail.example [25]",
  ]
}

test "every misspelled name is reported" {
  expect mistakes_in_dev(`"local": ["apo"], "may_fake": ["male"], "overrides": {"pg": {}}`) == """
    dev: male may be faked, but no stand-in offers it
    dev: pg has overrides, but isn't a local service or a stand-in
    dev: apo isn't a declared service
    """
  expect mistakes_in_dev(`"local": ["pg"], "overrides": {"pg": {"ports": {"http": 1}}}`)
    == "dev: pg is given a port for http, which it doesn't offer"
  expect mistakes_in_dev(`"local": ["pg"], "overrides": {"pg": {"use": {"db": "mysql"}}}`)
    == "dev: pg is given a provider of db, which it doesn't need"
}

test "a service's own offer doesn't count for its optional need" {
  var declared = declared_dev(`"local": ["api"]`)
  declared.services["api"].needs["http"] = Need { is_optional: true }
  expect resolve(declared) fails Mistakes {
    messages: ["api has an optional need for http, which no other service or stand-in offers"],
  }

  declared.environments["dev"].local = []
  declared.environments["dev"].shared["api"] = Share { host: "a" }
  expect resolve(declared).size == 1  // What's only shared has no needs.
}

test "a service is in exactly one place" {
  expect mistakes_in_dev(
    each(`"local": ["pg", "pg"]`, `"local": ["pg"], "shared": {"pg": {"host": "a"}}`)
  ) == "dev: pg is listed more than once"
  expect mistakes_in_dev(
    each(`"shared": {"pg": {}}`, `"shared": {"pg": {"host": "a", "from": "dev"}}`)
  ) == `dev: pg is shared, so it needs exactly one of "from" and "host"`
  expect mistakes_in_dev(`"shared": {"pg": {"from": "qa", "ports": {"db": 1}}}`)
    == "dev: pg is shared from qa, which alone says where it is"
  expect mistakes_in_dev(`"shared": {"pg": {"host": "a:1"}}`)
    == `dev: pg is at "a:1", which isn't a host to connect to`
}

test "an environment's host has to be valid for the name a, though overrides leave it unused" {
  overrides = `"overrides": {"fake-db": {"host": "box"}, "fake-mail": {"host": "box"}}`
  for host in ["", "a:1", "0.0.0.0", `{services}.dev`, `{service}..dev`, `10.0.0.0x{service}`] {
    expect mistakes([setup("dev", overrides).replace(`{service}.dev`, host)])
      == "dev: \"host\" is \"{host}\", which isn't a host to connect to"
  }

  for host in [`{service}`, `{service}-{service}.Dev`, `fd00::{service}`, "::1"] {
    expect mistakes([setup("dev", overrides).replace(`{service}.dev`, host)]) == "none"
  }
}

test "a stand-in can't pass for a real service" {
  listing = each(`"local": ["fake-db"]`, `"shared": {"fake-db": {"host": "a"}}`)
  expect mistakes([setup("live", listing)])
    == "live: fake-db is a stand-in, so it can't be local or shared"

  var declared = declared_dev(`"local": []`)
  declared.services["fake-db"] = Service {}
  expect resolve(declared) fails Mistakes { messages: ["fake-db is both a service and a stand-in"] }
}

test "an environment lends only what it has, and others can reach" {
  dev = setup("dev", `"shared": {"pg": {"from": "qa"}}`)
  refusal = "dev: pg can't be shared from qa"
  expect mistakes([dev]) == "{refusal}: there's no such environment"
  expect mistakes([dev, setup("qa", `"local": []`)])
    == "{refusal}: it isn't local or at a host there"
  expect mistakes([dev, setup("qa", `"shared": {"pg": {"from": "dev"}}`)])
    .starts_with("{refusal}: it isn't local or at a host there")
  expect mistakes([dev, setup("qa", `"shared": {"pg": {"host": "localhost"}}`)])
    == "{refusal}: localhost can't be reached from another machine"
  expect mistakes([dev, setup("qa", `"shared": {"pg": {"host": ""}}`)])
    .starts_with("{refusal}: it has a mistake there")
}

test "production doesn't fake, borrow or lend" {
  rule = "production is never wired to another environment"
  has_pg = `"local": ["pg"]`
  expect mistakes([setup("live", `"may_fake": ["db"]`)]) == "live: production can't fake db"
  expect mistakes([setup("live", `"shared": {"pg": {"from": "qa"}}`), setup("qa", has_pg)])
    == "live: pg can't be shared from qa: {rule}"
  expect mistakes([setup("qa", `"shared": {"pg": {"from": "live"}}`), setup("live", has_pg)])
    == "qa: pg can't be shared from live: {rule}"
  expect mistakes([setup(each("production", "prod"), has_pg)]).ends_with(`"production": true`)
}

test "production can't move ports, even if none of them clash" {
  expect mistakes([setup("live", `"move_ports": true`)])
    == `live: production can't say "move_ports": true`
  expect mistakes([setup("live", `"move_ports": false`), setup("qa", `"move_ports": true`)])
    == "none"
}

test "a scheme is changed wherever a port is, and a borrowed service keeps its lender's" {
  environments = resolve(declare([
    setup("dev", `"shared": {"pg": {"from": "qa"}}`),
    setup("live", `"shared": {"pg": {"host": "db", "schemes": {"db": "postgres+tls"}}}`),
    setup("qa", `"local": ["pg"], "overrides": {"pg": {"schemes": {"db": "postgresql"}}}`),
    setup("uat", `"local": ["pg"], "overrides": {"fake-db": {"schemes": {"db": "added"}}}`),
  ]))
  expect environments.map(environment => environment.instances["pg"].schemes["db"])
    == ["postgresql", "postgres+tls", "postgresql", "postgres"]
  expect environments[3].instances["fake-db"].schemes["db"] == "added"
}

test "a scheme is only for what's offered, and can't be changed by a borrower" {
  expect mistakes_in_dev(
    each(
      `"local": ["pg"], "overrides": {"pg": {"schemes": {"http": "a"}}}`,
      `"shared": {"pg": {"host": "db", "schemes": {"http": "a"}}}`,
    )
  ) == "dev: pg is given a scheme for http, which it doesn't offer"
  expect mistakes_in_dev(`"shared": {"pg": {"from": "qa", "schemes": {"db": "a"}}}`)
    == "dev: pg is shared from qa, which alone says where it is"

  var declared = declared_dev(`"local": []`)
  declared.services["api"].schemes["db"] = "a"
  declared.stand_ins["fake-db"].schemes["mail"] = "a"
  expect resolve(declared) fails Mistakes {
    messages: [
      "api has a scheme for db, which it doesn't offer",
      "fake-db has a scheme for mail, which it doesn't offer",
    ],
  }
}

test "an override adds settings or replaces them by name, for its own environment alone" {
  overrides = `"overrides": {"pg": {"settings": {"B": "new", "A": "added"}}}`
  var declared = declare([
    setup("dev", `"shared": {"pg": {"from": "qa"}}`),
    setup("qa", "\"local\": [\"pg\"], {overrides}"),
    setup("uat", `"local": ["pg"]`),
  ])
  declared.services["pg"].settings = read_settings(`{"C": "kept", "B": "old"}`)
  expect resolve(declared).map(environment => environment.instances["pg"].settings) == [
    read_settings(`{}`),
    read_settings(`{"A": "added", "B": "new", "C": "kept"}`),
    read_settings(`{"B": "old", "C": "kept"}`),
  ]
}

test "a setting mentions only the service's own needs and offers, even if it's never written" {
  var declared = declare([
    setup("dev", `"overrides": {"fake-mail": {"settings": {"C": "{offer.db.url}"}}}`),
    setup("qa", `"local": ["pg"], "overrides": {"pg": {"settings": {"D": "replaced"}}}`),
  ])
  declared.services["api"].settings = read_settings(`{"A": "{offer.db.host}:{offer.db.port}"}`)
  declared.stand_ins["fake-db"].settings = read_settings(`{"B": "{need.db.host}"}`)
  declared.services["pg"].settings = read_settings(`{"D": "{need.db.port}"}`)
  expect resolve(declared) fails Mistakes {
    messages: [
      "api has a setting A that mentions db, which it doesn't offer",
      "fake-db has a setting B that mentions db, which it doesn't need",
      "pg has a setting D that mentions db, which it doesn't need",
      "dev: fake-mail has a setting C that mentions db, which it doesn't offer",
    ],
  }
}

fn as_member(name: Name, instance: Instance) -> Member {
  Member {
    name,
    kind: match instance.origin {
      :local => :local
      :hosted | :borrowed(_) => :shared
      :stand_in => :stand_in
    },
    host: instance.host.text,
    ports: instance.ports,
    schemes: instance.schemes,
    lender: if instance.origin is :borrowed(lender) { lender } else { none },
    is_third_party: instance.is_third_party,
    needs: instance.needs,
    settings: instance.settings,
  }
}

test "services are placed, or refused, as a plain model says" (seed: Int) {
  declared = each(Draw.general, Draw.settings).declarations(seed)
  names = declared.environments.keys().sorted()
  expected = names.map(name => model.members(declared, name)) catch _ {
    expect resolve(declared) fails Mistakes { .. }
    return
  }

  environments = resolve(declared)
  expect environments.map(environment => environment.name) == names
  expect environments.map(environment => environment.instances.map(as_member)) == expected
}
