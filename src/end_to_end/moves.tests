// Ports that move, and what a move would make untrue.
import server/scenarios
import ../fixtures { api_and_pg, fake_db, shop, team_file }
import ../main { expect_refused, expect_variables, expect_wiring }

const storefront_team = `
  {"services": {
     "web": {"offers": {"storefront": 8080},
             "needs": {"accounts-api": {}, "orders-api": {}, "search": {}},
             "settings": {"PORT": "{offer.storefront.port}", "ORDERS_URL": "{need.orders-api.url}"}},
     "search": {"offers": {"search": 8081}},
     "orders": {"offers": {"orders-api": 8080}, "schemes": {"orders-api": "http"}},
     "accounts": {"offers": {"accounts-api": 8080}}},
   "environments": {
     "laptop": {"production": false, "host": "127.0.0.1", "move_ports": true,
                "local": ["web", "search", "orders", "accounts"]},
     "staging": {"production": false, "host": "{service}.staging.internal", "move_ports": true,
                 "local": ["web", "search", "orders", "accounts"]}}}
  `

test "check shows the ports that moved, and none moves if the hosts differ" with scenarios {
  expect_wiring(storefront_team, """
    laptop
      web  accounts-api  -> accounts  127.0.0.1:8080  local
      web  orders-api    -> orders    127.0.0.1:8082  local
      web  search        -> search    127.0.0.1:8081  local

    staging
      web  accounts-api  -> accounts  accounts.staging.internal:8080  local
      web  orders-api    -> orders    orders.staging.internal:8080    local
      web  search        -> search    search.staging.internal:8081    local

    """)
}

test "a service's settings have its own new port, and its providers'" with scenarios {
  expect_variables(
    storefront_team,
    "laptop",
    "web",
    """
      WIRE_ENVIRONMENT=laptop
      WIRE_SERVICE=web
      OFFER_STOREFRONT_HOST=127.0.0.1
      OFFER_STOREFRONT_PORT=8083
      NEED_ACCOUNTS_API_HOST=127.0.0.1
      NEED_ACCOUNTS_API_PORT=8080
      NEED_ORDERS_API_HOST=127.0.0.1
      NEED_ORDERS_API_PORT=8082
      NEED_SEARCH_HOST=127.0.0.1
      NEED_SEARCH_PORT=8081
      ORDERS_URL=http://127.0.0.1:8082
      PORT=8083

      """,
  )
}

// An environment that moves ports, as a member of a JSON object.
fn laptop(members: Str) -> Text {
  "\"laptop\": \{\"production\": false, \"host\": \"127.0.0.1\", \"move_ports\": true, {members}}"
}

test "a port from overrides is kept, and each host has its own free ports" with scenarios {
  services = `
    "a": {"offers": {"one": 8080}}, "b": {"offers": {"two": 8080}},
    "c": {"offers": {"three": 3000}}, "d": {"offers": {"four": 8080}},
    "e": {"offers": {"five": 8081}},
    "probe": {"needs": {"one": {}, "two": {}, "three": {}, "four": {}, "five": {}}}
    `
  members = `
    "local": ["a", "b", "c", "d", "e", "probe"],
    "overrides": {"b": {"host": "LocalHost"}, "c": {"ports": {"three": 8080}},
                  "d": {"host": "127.0.0.2"}, "e": {"host": "127.0.0.2"}}
    `
  expect_wiring(team_file(services, laptop(members)), """
    laptop
      probe  five   -> e  127.0.0.2:8081  local
      probe  four   -> d  127.0.0.2:8080  local
      probe  one    -> a  127.0.0.1:8081  local
      probe  three  -> c  127.0.0.1:8080  local
      probe  two    -> b  localhost:8082  local

    """)
}

test "services choose by name and then by port, and offers on one port stay together"
    with scenarios {
  services = `
    "a": {"offers": {"a-http": 8080, "a-admin": 8081}},
    "b": {"offers": {"b-admin": 8081, "b-grpc": 8080, "b-http": 8080, "b-stats": 8082}},
    "c": {"offers": {"c-http": 8080}},
    "probe": {"needs": {"a-http": {}, "a-admin": {}, "b-admin": {}, "b-grpc": {}, "b-http": {},
                        "b-stats": {}, "c-http": {}}}
    `
  expect_wiring(team_file(services, laptop(`"local": ["probe", "c", "b", "a"]`)), """
    laptop
      probe  a-admin  -> a  127.0.0.1:8081  local
      probe  a-http   -> a  127.0.0.1:8080  local
      probe  b-admin  -> b  127.0.0.1:8084  local
      probe  b-grpc   -> b  127.0.0.1:8083  local
      probe  b-http   -> b  127.0.0.1:8083  local
      probe  b-stats  -> b  127.0.0.1:8082  local
      probe  c-http   -> c  127.0.0.1:8085  local

    """)
}

test "a move passes over a shared service and a fake, and a borrower follows it" with scenarios {
  services = `
    "accounts": {"offers": {"accounts-api": 8080}},
    "orders": {"offers": {"orders-api": 8080}, "needs": {"db": {}, "mail": {}}},
    "pg": {"offers": {"db": 5432}}, "web": {"needs": {"orders-api": {}}}
    `
  setups = `
    "qa": {
      "production": false, "host": "box.example", "local": ["orders", "accounts"],
      "move_ports": true, "may_fake": ["mail"],
      "shared": {"pg": {"host": "box.example", "ports": {"db": 8081}}}},
    "laptop": {"production": false, "host": "localhost", "local": ["web"],
               "shared": {"orders": {"from": "qa"}}}
    `
  expect_wiring(team_file(services, setups, `"mailpit": {"offers": {"mail": 8082}}`), """
    laptop
      web  orders-api  -> orders  box.example:8083  shared from qa

    qa
      orders  db    -> pg       box.example:8081  shared
      orders  mail  -> mailpit  box.example:8082  stand-in

    """)
}

test "two services that have one port from overrides still clash" with scenarios {
  services = `
    "accounts": {"offers": {"accounts-api": 8080}}, "orders": {"offers": {"orders-api": 8081}}
    `
  members = `
    "local": ["accounts", "orders"],
    "overrides": {"accounts": {"ports": {"accounts-api": 9000}},
                  "orders": {"ports": {"orders-api": 9000}}}
    `
  expect_refused(team_file(services, laptop(members)), [
    `laptop: accounts and orders are both at 127.0.0.1:9000. Move one with "ports" in "overrides"`,
  ])
}

test "a service with no free port above its own is a mistake" with scenarios {
  services = `
    "accounts": {"offers": {"accounts-api": 65534}}, "billing": {"offers": {"billing-api": 65534}},
    "orders": {"offers": {"orders-api": 65534}}
    `
  expect_refused(team_file(services, laptop(`"local": ["accounts", "billing", "orders"]`)), [
    "laptop: orders has to move from 127.0.0.1:65534, but no higher port is free there",
  ])
}

test "move_ports is a mistake in production" with scenarios {
  live = `
    "live": {"production": true, "host": "{service}.prod.internal", "move_ports": true,
             "local": ["pg"]}
    `
  expect_refused(team_file(api_and_pg, live, fake_db), [
    `live: production can't say "move_ports": true`,
  ])
}

test "a port that moves to where another environment starts a service is refused" with scenarios {
  declarations = `
    {"services": {"a": {"offers": {"x": 80}}, "b": {"offers": {"y": 80}}, "c": {"offers": {"z": 81}}},
     "environments": {
       "dev": {"production": false, "host": "box.example", "local": ["c"]},
       "qa": {"production": false, "host": "box.example", "local": ["a", "b"], "move_ports": true}}}
    `
  rule = "Two environments can't start services at one address"
  expect_refused(declarations, ["qa: b is at box.example:81, and so is dev's c. {rule}"])
}

const box_services = `
  "accounts": {"offers": {"accounts-api": 8080}}, "orders": {"offers": {"orders-api": 8080}},
  "search": {"offers": {"search": 8081}},
  "web": {"needs": {"orders-api": {"optional": true}, "search": {"optional": true}}}
  `

// Staging moves orders from 8080 to 8081, and each test says what the laptop shares.
const box_setups = `
  "staging": {"production": false, "host": "box.example", "move_ports": true,
              "local": ["accounts", "orders"]},
  "laptop": {"production": false, "host": "localhost", "local": ["web"], "shared": SHARED}
  `

const pin_orders = `with "from", or give staging's orders a port in "overrides"`

test "a service can't be shared by host at the address that it moves from" with scenarios {
  problem = "orders is shared at box.example:8080, but staging's orders moves from 8080 to 8081"
  setups = box_setups.replace("SHARED", `{"orders": {"host": "BOX.example"}}`)
  expect_refused(team_file(box_services, setups), ["laptop: {problem}. Share orders {pin_orders}"])
}

test "a service can't be shared by host at the address that another moves to" with scenarios {
  problem = "search is shared at box.example:8081, but staging's orders moves from 8080 to 8081"
  setups = box_setups.replace("SHARED", `{"search": {"host": "box.example"}}`)
  expect_refused(team_file(box_services, setups), ["laptop: {problem}. Share search {pin_orders}"])
}

const use_placeholder = `Use {offer.orders-api.port}, or give orders a port in "overrides"`

test "the shop's orders can't be told to listen on the port that it moves from" with scenarios {
  expect_refused(shop.replace(`{offer.orders-api.port}`, "8080"), [
    "laptop: orders's setting PORT is 8080, but that port moves to 8083. {use_placeholder}",
  ])
}

test "a setting can't be the old port, whatever its name" with scenarios {
  services = `
    "accounts": {"offers": {"accounts-api": 8080}},
    "orders": {"offers": {"orders-api": 8080}, "settings": {"LISTEN_PORT": "8080"}},
    "search": {"offers": {"search": 8081}},
    "web": {"needs": {"orders-api": {"optional": true}, "search": {"optional": true}}}
    `
  expect_refused(team_file(services, laptop(`"local": ["accounts", "orders"]`)), [
    "laptop: orders's setting LISTEN_PORT is 8080, but that port moves to 8081. {use_placeholder}",
  ])
}

test "a placeholder may give the number of the port that its service moved from" with scenarios {
  services = `
    "accounts": {"offers": {"accounts-api": 8080}},
    "orders": {"offers": {"orders-api": 8080}, "needs": {"accounts-api": {}},
               "settings": {"ACCOUNTS_PORT": "{need.accounts-api.port}"}}
    `
  expect_wiring(team_file(services, laptop(`"local": ["accounts", "orders"]`)), """
    laptop
      orders  accounts-api  -> accounts  127.0.0.1:8080  local

    """)
}
