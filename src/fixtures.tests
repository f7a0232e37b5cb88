// Builds declarations for the tests, and has a small set of services that many of them use.
import json
import ./declarations { Declarations, Variable }
import ./environments { Environment }
import ./moving
import ./placing
import ./planning { Plan }
import ./templates { Template }
import ./wiring { Wiring }

// The text of a whole file. Each argument is the members of a JSON object, without its braces.
pub fn team_file(services: Str, setups: Str, stand_ins: Str = "") -> Text {
  fakes = if stand_ins.is_empty() { "" } else { "\"stand_ins\": \{{stand_ins}}, " }
  "\{\"services\": \{{services}}, {fakes}\"environments\": \{{setups}}}"
}

const usual_services = `
  "api": {"offers": {"http": 80}, "needs": {"db": {}, "mail": {"optional": true}}},
  "cron": {},
  "pg": {"offers": {"db": 5432}, "schemes": {"db": "postgres"}},
  "mysql": {"offers": {"db": 3306}},
  "maria": {"offers": {"db": 3307}},
  "pool": {"offers": {"db": 6432}, "needs": {"db": {}}},
  "smtp": {"offers": {"mail": 25}}
  `

const usual_stand_ins = `"fake-db": {"offers": {"db": 1}}, "fake-mail": {"offers": {"mail": 2}}`

// Declares one environment, as a member of a JSON object. It's production if its name begins with
// "live", and each service's host is SERVICE.NAME.
pub fn setup(name: Str, members: Str) -> Text {
  production = name.starts_with("live")
  "\"{name}\": \{\"production\": {production}, \"host\": \"\{service}.{name}\", {members}}"
}

// An environment that has only pg, which it shares at this host.
pub fn with_pg_at(name: Str, host: Str, is_third_party: Bool = false) -> Text {
  setup(name, "\"shared\": \{\"pg\": \{\"host\": \"{host}\", \"third_party\": {is_third_party}}}")
}

// The usual services and stand-ins, in these environments.
pub fn declare(setups: [Text]) -> Declarations {
  declarations.parse(team_file(usual_services, setups.join(", "), usual_stand_ins))
}

// These three give the usual services in an environment named dev, each a step further on.
pub fn declared_dev(members: Str) -> Declarations { declare([setup("dev", members)]) }
pub fn placed_dev(members: Str) -> Environment { placing.resolve(declared_dev(members))[0] }
pub fn wired_dev(members: Str) -> Wiring { wiring.wire(placed_dev(members)) }

// Takes the same steps as main does.
pub fn plan_for(declared: Declarations) -> Plan {
  planning.make_plan(moving.move_ports(declared, placing.resolve(declared)))
}

// What planning finds wrong with the usual services in these environments.
pub fn plan_mistakes(setups: [Text]) -> List<Text> {
  _ = planning.make_plan(placing.resolve(declare(setups))) catch found { return found.messages }
  []
}

pub fn read_settings(source: Str) -> Map<Variable, Template> {
  json.decode<Map<Variable, Template>>(source)
}

pub const shop: [u8] = embed "../example/shop.json"

// api needs mail, which is faked in dev, and goes without a cache.
pub const tiny = `
  {"services": {"api": {"needs": {"mail": {}, "cache": {"optional": true}}},
                "redis": {"offers": {"cache": 6379}},
                "smtp": {"offers": {"mail": 25}}},
   "stand_ins": {"trap": {"offers": {"mail": 1025}}},
   "environments": {
     "live": {"production": true, "host": "{service}.live", "local": ["api", "smtp"]},
     "dev": {"production": false, "host": "localhost", "local": ["api"], "may_fake": ["mail"]}}}
  `

// The least that team_file needs to wire something.
pub const api_and_pg = `"api": {"needs": {"db": {}}}, "pg": {"offers": {"db": 5432}}`
pub const fake_db = `"fake-db": {"offers": {"db": 15432}}`

// api and pg, with a second database.
pub const two_databases = api_and_pg + `, "mysql": {"offers": {"db": 3306}}`

// The end of several messages.
pub const never_wired = "Production is never wired to another environment"
