// Production's hosts, and those that it may have in common with another environment.
import server/scenarios
import ../fixtures { api_and_pg, fake_db, never_wired, shop, team_file }
import ../main { expect_refused, expect_wiring }

fn expect_hosts_refused(declarations: [u8], places: [Str]) {
  rule = `Production can have a host in common only if both say "third_party": true`
  expect_refused(declarations, places.map(place => "{place}. {rule}"))
}

test "the shop's production can't be on a host that's pasted from staging" with scenarios {
  (host, service, other) = each(
    ("main.db.example", "postgres", "postgres"),
    ("smtp.mail.example", "mail-relay", "mailpit"),
  )
  pasted = "{other}.staging.internal"
  expect_hosts_refused(shop.replace(host, pasted), [
    "production: {service} is at {pasted}, and so is staging's {other}",
  ])
}

test "another port doesn't make staging's host production's own" with scenarios {
  setups = `
    "production": {"production": true, "host": "{service}.prod.internal", "local": ["api"],
                   "shared": {"pg": {"host": "pg.staging.internal", "ports": {"db": 6432}}}},
    "staging": {"production": false, "host": "{service}.staging.internal", "local": ["api", "pg"]}
    `
  expect_hosts_refused(team_file(api_and_pg, setups, fake_db), [
    "production: pg is at pg.staging.internal, and so is staging's pg",
  ])
}

test "a service that offers nothing has a host too" with scenarios {
  setups = `
    "production": {"production": true, "host": "{service}.prod.internal", "local": ["api"],
                   "shared": {"pg": {"host": "API.Staging.Internal", "third_party": true}}},
    "staging": {"production": false, "host": "{service}.staging.internal", "local": ["api", "pg"]}
    `
  expect_hosts_refused(team_file(api_and_pg, setups, fake_db), [
    "production: pg is at api.staging.internal, and so is staging's api",
  ])
}

test "two productions can't be on two spellings of one host" with scenarios {
  setups = `
    "eu": {"production": true, "host": "10.0.0.7", "local": ["pg"]},
    "us": {"production": true, "host": "::ffff:10.0.0.7", "local": ["pg"],
           "overrides": {"pg": {"ports": {"db": 6432}}}}
    `
  expect_hosts_refused(team_file(api_and_pg, setups, fake_db), [
    "eu: pg is at 10.0.0.7, and so is us's pg",
    "us: pg is at 10.0.0.7, and so is eu's pg",
  ])
}

test "the shop's production can't pay at staging's fake, which staging doesn't use" with scenarios {
  gateway = `{"host": "api.cards.example", "third_party": true}`
  fake = `{"host": "fake-cards.staging.internal", "ports": {"payments": 12111}}`

  // Only in production does the gateway end its line.
  expect_hosts_refused(shop.replace("{gateway}\n", "{fake}\n"), [
    "production: card-gateway is at fake-cards.staging.internal, and so is staging's fake-cards",
  ])
}

test "a stand-in that may be used has a host, though nothing is wired to it" with scenarios {
  setups = `
    "production": {"production": true, "host": "{service}.prod.internal", "local": ["api"],
                   "shared": {"pg": {"host": "fake-db.staging.internal", "ports": {"db": 15432}}}},
    "staging": {"production": false, "host": "{service}.staging.internal", "local": ["api", "pg"],
                "may_fake": ["db"]}
    `
  expect_hosts_refused(team_file(api_and_pg, setups, fake_db), [
    "production: pg is at fake-db.staging.internal, and so is staging's fake-db",
  ])
}

test "a default host isn't production's if none of its services is on it" with scenarios {
  setups = `
    "production": {
      "production": true, "host": "box.example", "local": ["api", "pg"],
      "overrides": {"api": {"host": "api.prod.internal"}, "pg": {"host": "pg.prod.internal"}}},
    "staging": {"production": false, "host": "box.example", "local": ["api", "pg"]}
    `
  expect_wiring(team_file(api_and_pg, setups, fake_db), """
    production
      api  db  -> pg  pg.prod.internal:5432  local

    staging
      api  db  -> pg  box.example:5432  local

    """)
}

test "a third party's host is for everyone, including a borrower" with scenarios {
  setups = `
    "laptop": {"production": false, "host": "127.0.0.1", "local": ["api"],
               "shared": {"pg": {"from": "staging"}}},
    "production": {
      "production": true, "host": "{service}.prod.internal", "local": ["api"],
      "shared": {"pg": {"host": "db.example", "ports": {"db": 6432}, "third_party": true}}},
    "staging": {"production": false, "host": "{service}.staging.internal", "local": ["api"],
                "shared": {"pg": {"host": "db.example", "third_party": true}}}
    `
  expect_wiring(team_file(api_and_pg, setups, fake_db), """
    laptop
      api  db  -> pg  db.example:5432  shared from staging

    production
      api  db  -> pg  db.example:6432  shared

    staging
      api  db  -> pg  db.example:5432  shared

    """)
}

test "a loopback host is for everyone, and any host is for all outside production" with scenarios {
  setups = `
    "laptop": {"production": false, "host": "localhost", "local": ["api", "pg"]},
    "production": {"production": true, "host": "127.0.0.1", "local": ["api", "pg"]},
    "qa": {"production": false, "host": "test.example", "local": ["api", "pg"]},
    "staging": {"production": false, "host": "test.example", "local": ["api", "pg"],
                "overrides": {"pg": {"ports": {"db": 6432}}}}
    `
  expect_wiring(team_file(api_and_pg, setups, fake_db), """
    laptop
      api  db  -> pg  localhost:5432  local

    production
      api  db  -> pg  127.0.0.1:5432  local

    qa
      api  db  -> pg  test.example:5432  local

    staging
      api  db  -> pg  test.example:6432  local

    """)
}

test "the shop's production can't be on staging's host for a service that staging lacks"
    with scenarios {
  problem = "production: ledger-db.staging.internal is a host of staging too"
  reason = `production's postgres is there and staging's "host" gives it to ledger-db`
  expect_refused(shop.replace("main.db.example", "ledger-db.staging.internal"), [
    "{problem}, since {reason}. {never_wired}",
  ])
}

// No environment lists ledger-db.
const api_pg_and_ledger = api_and_pg + `, "ledger-db": {"offers": {"db": 5432}}`

test "a service that no environment lists has a host in staging's domain" with scenarios {
  setups = `
    "staging": {"production": false, "host": "{service}.staging.internal", "local": ["api", "pg"]},
    "production": {"production": true, "host": "{service}.prod.internal", "local": ["api"],
                   "shared": {"pg": {"host": "ledger-db.staging.internal"}}}
    `
  problem = "production: ledger-db.staging.internal is a host of staging too"
  reason = `production's pg is there and staging's "host" gives it to ledger-db`
  expect_refused(team_file(api_pg_and_ledger, setups), ["{problem}, since {reason}. {never_wired}"])
}

test "a setting can't name production's host for a service that it doesn't list" with scenarios {
  setups = `
    "staging": {
      "production": false, "host": "{service}.staging.internal", "local": ["api", "pg"],
      "overrides": {
        "api": {"settings": {"REPORTS_URL": "postgres://Ledger-DB.prod.internal/reports"}}}},
    "production": {"production": true, "host": "{service}.prod.internal", "local": ["api", "pg"]}
    `
  problem = "staging: api's setting REPORTS_URL names ledger-db.prod.internal"
  expect_refused(team_file(api_pg_and_ledger, setups), [
    "{problem}, which is a host of production. {never_wired}",
  ])
}

test "a third party may be in production's domain, if production shares it there" with scenarios {
  declarations = `
    {"services": {"api": {"needs": {"db": {}, "mail": {}}}, "pg": {"offers": {"db": 5432}},
                  "relay": {"offers": {"mail": 587}}},
     "environments": {
       "production": {
         "production": true, "host": "{service}.corp.example", "local": ["api", "pg"],
         "shared": {"relay": {"host": "relay.corp.example", "third_party": true}}},
       "staging": {
         "production": false, "host": "{service}-staging.corp.example", "local": ["api", "pg"],
         "shared": {"relay": {"host": "relay.corp.example", "third_party": true}}}}}
    `
  expect_wiring(declarations, """
    production
      api  db    -> pg     pg.corp.example:5432    local
      api  mail  -> relay  relay.corp.example:587  shared

    staging
      api  db    -> pg     pg-staging.corp.example:5432  local
      api  mail  -> relay  relay.corp.example:587        shared

    """)
}
