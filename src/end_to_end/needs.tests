// Which provider a need gets, and when it may go without one.
import server/scenarios
import ../fixtures { shop, team_file, two_databases }
import ../main { expect_refused, expect_wiring }

test "two equally suitable providers are both named" with scenarios {
  dev = `"dev": {"production": false, "host": "localhost", "local": ["pg", "api", "mysql"]}`
  advice = `Pick one with "use" in "overrides"`
  expect_refused(team_file(two_databases, dev), [
    "dev: api needs db, and mysql and pg are equally suitable. {advice}",
  ])
}

test "local beats shared, which beats a stand-in, and use settles a tie" with scenarios {
  services = `
    "api": {"needs": {"search": {}, "mail": {}, "db": {}}},
    "pg": {"offers": {"db": 5432}}, "mysql": {"offers": {"db": 3306}},
    "relay": {"offers": {"mail": 587}},
    "es": {"offers": {"search": 9200}}, "cloud-search": {"offers": {"search": 443}}
    `
  dev = `
    "dev": {
      "production": false, "host": "localhost", "local": ["api", "pg", "mysql", "es"],
      "shared": {"relay": {"host": "smtp.example"}, "cloud-search": {"host": "search.example"}},
      "may_fake": ["mail"], "overrides": {"api": {"use": {"db": "pg"}}}}
    `
  expect_wiring(team_file(services, dev, `"mailpit": {"offers": {"mail": 1025}}`), """
    dev
      api  db      -> pg     localhost:5432    local
      api  mail    -> relay  smtp.example:587  shared
      api  search  -> es     localhost:9200    local

    """)
}

test "a consumer on another host can't reach a provider on a loopback one" with scenarios {
  qa = `
    "qa": {"production": false, "host": "{service}.qa.internal", "local": ["api"],
           "shared": {"pg": {"host": "localhost"}}}
    `
  expect_refused(team_file(two_databases, qa), [
    "qa: api is at api.qa.internal, and can't reach pg at localhost:5432",
  ])
}

test "a misspelled optional need is reported once, and doesn't just go without" with scenarios {
  misspelled = shop.replace(`"cache": {"optional"`, `"cahce": {"optional"`)
  expect_refused(misspelled.replace("need.cache.", "need.cahce."), [
    "catalog has an optional need for cahce, which no other service or stand-in offers",
  ])
}

test "an optional need goes without if its provider is only somewhere else" with scenarios {
  // No environment starts the last service, so nobody has to offer what it needs.
  declarations = `
    {"services": {"api": {"needs": {"cache": {"optional": true}, "mail": {"optional": true}}},
                  "redis": {"offers": {"cache": 6379}},
                  "NAME": {"needs": {"fax": {"optional": true}}}},
     "stand_ins": {"mailpit": {"offers": {"mail": 1025}}},
     "environments": {"laptop": {"production": false, "host": "127.0.0.1", "local": ["api"]}}}
    `
  expect_wiring(declarations.replace("NAME", "s".repeat(63)), """
    laptop
      api  cache  (nothing)
      api  mail   (nothing)

    """)
}
