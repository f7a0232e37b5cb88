import ./environments as placing
import ./fixtures { declare, setup }

fn mistakes(setups: [Text]) -> List<Text> {
  _ = make_plan(placing.resolve(declare(setups))) catch found { return found.messages }
  []
}

fn with_pg_at(name: Str, host: Str, is_third_party: Bool = false) -> Text {
  setup(name, "\"shared\": \{\"pg\": \{\"host\": \"{host}\", \"third_party\": {is_third_party}}}")
}

test "production can't name another environment's address" {
  rule = `Production can have an address in common only if both say "third_party": true`
  live = with_pg_at("live", each("pg.qa", "PG.QA"), each(false, true))
  expect mistakes([live, setup("qa", `"local": ["pg"]`)])
    == ["live: pg is at pg.qa:5432, and so is qa's pg. {rule}"]
}

test "another environment can't name production's address" {
  expect mistakes([setup("live", `"local": ["pg"]`), with_pg_at("qa", "pg.live")]).size == 1
}

test "two productions are kept apart too" {
  expect mistakes([with_pg_at("live-eu", "db"), with_pg_at("live-us", "db")]).size == 2
}

test "production can't reach a fake by its address" {
  live = setup("live", `"shared": {"pg": {"host": "fake-db.qa", "ports": {"db": 1}}}`)
  expect mistakes([live, setup("qa", `"local": ["api"], "may_fake": ["db"]`)]).size == 1
}

test "a third party can serve everyone, if both environments call it one" {
  live = with_pg_at("live", "db.example", true)
  dev = setup("dev", `"shared": {"pg": {"from": "qa"}}`)
  expect mistakes([live, with_pg_at("qa", "db.example", true), dev]) == []
  expect mistakes([live, with_pg_at("qa", "db.example", false)]).size == 1
}

test "each environment has its own loopback, and those outside production may overlap" {
  expect mistakes([with_pg_at("live", "localhost"), with_pg_at("qa", "localhost")]) == []
  expect mistakes([with_pg_at("dev", "db"), with_pg_at("qa", "db")]) == []
}
