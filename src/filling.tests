import ./fixtures { declared_dev, read_settings, wired_dev }
import ./placing

const api_and_pg = `
  "local": ["api", "pg"], "overrides": {"pg": {"host": "FD00:0::7", "ports": {"db": 6432}}}
  `

fn filled(service: Name, source: Quotable) -> Outcome {
  fill(wired_dev(api_and_pg), service, Template.parse(source) else panic("its braces are right"))
}

test "a placeholder gives a name, or a part of an address that both ends agree on" {
  expect filled("api", `{{{service}}} in {environment}`) == :written(`{api} in dev`)
  (part, text) = each(
    ("host", "fd00::7"),
    ("port", "6432"),
    ("address", "[fd00::7]:6432"),
    ("url", "postgres://[fd00::7]:6432"),
  )
  expect filled("api", "\{need.db.{part}}") == :written(text)
  expect filled("pg", "\{offer.db.{part}}") == :written(text)
}

test "only a url needs a scheme" {
  expect filled("api", `{offer.http.address}`) == :written("api.dev:80")
  expect filled("api", `{offer.http.url}`) == :lacks_scheme(provider: "api", capability: "http")
}

test "a setting that mentions a need that goes without is left out, and needs no scheme" {
  expect filled("api", `{offer.http.url} {need.db.host} {need.mail.port}`) == :left_out
}

test "a service that needs what it offers tells the two apart" {
  var declared = declared_dev(`"local": ["pg", "pool"]`)
  declared.services["pool"].settings = read_settings(`{"A": "{offer.db.address} {need.db.url}"}`)
  expect fill_all(wiring.wire(placing.resolve(declared)[0])).map(setting => setting.outcome)
    == [:written("pool.dev:6432 postgres://pg.dev:5432")]
}

test "a missing scheme is a mistake only for what's started" {
  members = `
    "local": ["api", "pg"],
    "overrides": {"api": {"settings": {"SMTP": "{need.mail.url}"}},
                  "fake-mail": {"settings": {"SELF": "{offer.mail.url}"}}}
    `
  expect missing_schemes(wired_dev(members)) == []

  problem = `needs a scheme for mail, and fake-mail has none. Give it one with "schemes"`
  expect missing_schemes(wired_dev("{members}, \"may_fake\": [\"mail\"]"))
    == ["dev: api's setting SMTP {problem}", "dev: fake-mail's setting SELF {problem}"]
}
