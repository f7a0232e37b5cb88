// A small set of services that the tests put in different environments.
import json
import ./declarations { Declarations, Variable }
import ./templates { Template }

const services = `
  "services": {
    "api": {"offers": {"http": 80}, "needs": {"db": {}, "mail": {"optional": true}}},
    "cron": {},
    "pg": {"offers": {"db": 5432}, "schemes": {"db": "postgres"}},
    "mysql": {"offers": {"db": 3306}},
    "maria": {"offers": {"db": 3307}},
    "pool": {"offers": {"db": 6432}, "needs": {"db": {}}},
    "smtp": {"offers": {"mail": 25}}
  },
  "stand_ins": {"fake-db": {"offers": {"db": 1}}, "fake-mail": {"offers": {"mail": 2}}}
  `

// Declares one environment, as a member of a JSON object. It's production if its name begins with
// "live", and each service's host is SERVICE.NAME.
pub fn setup(name: Str, members: Str) -> Text {
  production = name.starts_with("live")
  "\"{name}\": \{\"production\": {production}, \"host\": \"\{service}.{name}\", {members}}"
}

pub fn declare(setups: [Text]) -> Declarations {
  declarations.parse("\{{services}, \"environments\": \{{setups.join(", ")}}}")
}

pub fn read_settings(source: Str) -> Map<Variable, Template> {
  json.decode<Map<Variable, Template>>(source)
}
