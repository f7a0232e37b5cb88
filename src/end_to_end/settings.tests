// A service's own settings: how they're filled in, and which are refused.
import server/scenarios { CommandResult, run_command }
import ../fixtures { never_wired, team_file }
import ../main { expect_refused, expect_variables, with_team }

const orders_team = `
  {"services": {
     "orders": {
       "offers": {"http": 8080},
       "needs": {"database": {}, "payments": {}, "cache": {"optional": true}},
       "settings": {"PORT": "{offer.http.port}",
                    "DATABASE_URL": "{need.database.url}/{service}_{environment}",
                    "CARDS_URL": "{need.payments.url}/v1",
                    "CACHE": "{need.cache.address},db={need.database.host}",
                    "DB2": "",
                    "LOG_FORMAT": "{{{service}}} $level"}},
     "postgres": {"offers": {"database": 5432}, "schemes": {"database": "postgres"},
                  "settings": {"PGPORT": "{offer.database.port}"}},
     "redis": {"offers": {"cache": 6379}},
     "gateway": {"offers": {"payments": 443}, "schemes": {"payments": "https"}}},
   "stand_ins": {
     "fake-cards": {
       "offers": {"payments": 12111}, "schemes": {"payments": "http"},
       "settings": {"BIND": "{offer.payments.host}", "PUBLIC_URL": "{offer.payments.url}/"}}},
   "environments": {
     "laptop": {
       "production": false, "host": "::1", "local": ["orders"],
       "shared": {"postgres": {"from": "staging"}}, "may_fake": ["payments"],
       "overrides": {"orders": {"ports": {"http": 8083}},
                     "fake-cards": {"ports": {"payments": 9000}}}},
     "staging": {
       "production": false, "host": "{service}.staging.internal",
       "local": ["orders", "postgres", "redis"], "may_fake": ["payments"],
       "shared": {"gateway": {"host": "api.cards.example", "third_party": true}},
       "overrides": {
         "postgres": {"ports": {"database": 6432}, "schemes": {"database": "postgresql"}}}},
     "production": {
       "production": true, "host": "{service}.prod.internal", "local": ["orders", "redis"],
       "shared": {"postgres": {"host": "main.db.example", "schemes": {"database": "postgres+tls"}},
                  "gateway": {"host": "api.cards.example", "third_party": true}},
       "overrides": {
         "orders": {"settings": {"DATABASE_URL": "{need.database.url}/orders?pool=5&ssl=on",
                                 "STATUS": "https://api.cards.example/status"}}}}}}
  `

test "a laptop's settings describe a borrowed database and a fake, and no cache" with scenarios {
  expect_variables(
    orders_team,
    "laptop",
    "orders",
    """
      WIRE_ENVIRONMENT=laptop
      WIRE_SERVICE=orders
      OFFER_HTTP_HOST=::1
      OFFER_HTTP_PORT=8083
      NEED_DATABASE_HOST=postgres.staging.internal
      NEED_DATABASE_PORT=6432
      NEED_PAYMENTS_HOST=::1
      NEED_PAYMENTS_PORT=9000
      CARDS_URL=http://[::1]:9000/v1
      DATABASE_URL=postgresql://postgres.staging.internal:6432/orders_laptop
      DB2=
      LOG_FORMAT='\{orders} $level'
      PORT=8083

      """,
  )
}

test "production's settings have its own schemes and overrides" with scenarios {
  expect_variables(
    orders_team,
    "production",
    "orders",
    """
      WIRE_ENVIRONMENT=production
      WIRE_SERVICE=orders
      OFFER_HTTP_HOST=orders.prod.internal
      OFFER_HTTP_PORT=8080
      NEED_CACHE_HOST=redis.prod.internal
      NEED_CACHE_PORT=6379
      NEED_DATABASE_HOST=main.db.example
      NEED_DATABASE_PORT=5432
      NEED_PAYMENTS_HOST=api.cards.example
      NEED_PAYMENTS_PORT=443
      CACHE=redis.prod.internal:6379,db=main.db.example
      CARDS_URL=https://api.cards.example:443/v1
      DATABASE_URL='postgres+tls://main.db.example:5432/orders?pool=5&ssl=on'
      DB2=
      LOG_FORMAT='\{orders} $level'
      PORT=8080
      STATUS=https://api.cards.example/status

      """,
  )
}

test "a stand-in has settings too" with scenarios {
  expect_variables(
    orders_team,
    "laptop",
    "fake-cards",
    """
      WIRE_ENVIRONMENT=laptop
      WIRE_SERVICE=fake-cards
      OFFER_PAYMENTS_HOST=::1
      OFFER_PAYMENTS_PORT=9000
      BIND=::1
      PUBLIC_URL=http://[::1]:9000/

      """,
  )
}

test "a stand-in that nothing is wired to has no settings to print" with scenarios {
  with_team(orders_team, () => {
    expect run_command("settings team.json staging fake-cards")
      == CommandResult { exit_code: 2, stderr: "wire: staging doesn't start \"fake-cards\"\n" }
  })
}

fn with_setting_before(name: Str, added: Str) -> Text {
  orders_team.replace("\"{name}\"", "{added}, \"{name}\"")
}

test "a missing scheme is a mistake wherever the setting is written" with scenarios {
  problem = `needs a scheme for cache, and redis has none. Give it one with "schemes"`
  expect_refused(with_setting_before("DB2", `"CACHE_URL": "{need.cache.url}"`), [
    "production: orders's setting CACHE_URL {problem}",
    "staging: orders's setting CACHE_URL {problem}",
  ])
}

test "production's setting can't name staging's database" with scenarios {
  added = `"REPORTS_URL": "postgres://app@Postgres.Staging.Internal.:1/reports"`
  problem = "production: orders's setting REPORTS_URL names postgres.staging.internal"
  expect_refused(with_setting_before("STATUS", added), [
    "{problem}, which is a host of laptop. {never_wired}",
    "{problem}, which is a host of staging. {never_wired}",
  ])
}

test "no other environment's setting can name production's database" with scenarios {
  problem = "orders's setting REPLICA names main.db.example, which is a host of production"
  expect_refused(with_setting_before("DB2", `"REPLICA": "main.db.example:5433"`), [
    "laptop: {problem}. {never_wired}",
    "staging: {problem}. {never_wired}",
  ])
}

test "a misspelled offer is a mistake, though no environment starts the service" with scenarios {
  added = `"https"}, "settings": {"LISTEN": "{offer.payment.port}"}`
  expect_refused(orders_team.replace(`"https"}`, added), [
    "gateway has a setting LISTEN that mentions payment, which it doesn't offer",
  ])
}

test "a shared service can't be given settings" with scenarios {
  expect_refused(orders_team.replace(`"from": "staging"`, `"from": "staging", "settings": {}`), [
    "environments.laptop.shared.postgres.settings: line 22: the name at column 49 isn't allowed here",
  ])
}

test "a shell's own name is refused in a service, a stand-in or an override" with scenarios {
  (neighbor, path) = each(
    ("PGPORT", "services.postgres"),
    ("BIND", "stand_ins.fake-cards"),
    ("STATUS", "environments.production.overrides.orders"),
  )
  expect_refused(with_setting_before(neighbor, `"UID": "1000"`), [
    "{path}.settings.UID: its name can't be one that dash or bash keeps for itself",
  ])
}

test "a setting can't have bash run a command or empty a file" with scenarios {
  (name, settings) = each(
    ("MAILCHECK", `{"MAILCHECK": "a[$(touch ran)]"}`),
    ("HISTFILESIZE", `{"HISTFILE": "notes.txt", "HISTFILESIZE": "0"}`),
  )
  declarations = `
    {"services": {"a": {"settings": SETTINGS}},
     "environments": {"dev": {"production": false, "host": "localhost", "local": ["a"]}}}
    `
  expect_refused(declarations.replace("SETTINGS", settings), [
    "services.a.settings.{name}: its name can't be one that dash or bash keeps for itself",
  ])
}

test "PATH and MAILPATH are accepted, though they mean something to a shell" with scenarios {
  api = `"api": {"settings": {"PATH": "bin:tools", "MAILPATH": "inbox?new mail"}}`
  dev = `"dev": {"production": false, "host": "localhost", "local": ["api"]}`
  expect_variables(
    team_file(api, dev),
    "dev",
    "api",
    """
      WIRE_ENVIRONMENT=dev
      WIRE_SERVICE=api
      MAILPATH='inbox?new mail'
      PATH=bin:tools

      """,
  )
}
