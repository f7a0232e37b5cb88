import ./fixtures { plan_mistakes, setup, with_pg_at }

test "production can't name another environment's address" {
  rule = `Production can have a host in common only if both say "third_party": true`
  live = with_pg_at("live", each("pg.qa", "PG.QA"), each(false, true))
  expect plan_mistakes([live, setup("qa", `"local": ["pg"]`)])
    == ["live: pg is at pg.qa, and so is qa's pg. {rule}"]
}

test "another environment can't name production's address" {
  expect plan_mistakes([setup("live", `"local": ["pg"]`), with_pg_at("qa", "pg.live")]).size == 1
}

test "two productions are kept apart too" {
  expect plan_mistakes([with_pg_at("live-eu", "db"), with_pg_at("live-us", "db")]).size == 2
}

test "a third party can serve everyone, if both environments call it one" {
  live = with_pg_at("live", "db.example", true)
  dev = setup("dev", `"shared": {"pg": {"from": "qa"}}`)
  expect plan_mistakes([live, with_pg_at("qa", "db.example", true), dev]) == []
  expect plan_mistakes([live, with_pg_at("qa", "db.example", false)]).size == 1
}

test "each environment has its own loopback, and those outside production may overlap" {
  expect plan_mistakes([with_pg_at("live", "localhost"), with_pg_at("qa", "localhost")]) == []
  expect plan_mistakes([with_pg_at("dev", "db"), with_pg_at("qa", "db")]) == []
}

test "an address that only has a loopback one inside it is no exception" {
  host = each("64:ff9b::127.0.0.1", "2002:7f00:1::1")
  expect plan_mistakes([with_pg_at("live", host), with_pg_at("qa", host)]).size == 1
}
