import ./fixtures { plan_mistakes, setup, with_pg_at }

// Has cron, with one setting, and whatever else is in `members`.
pub fn with_setting(name: Str, value: Str, members: Str = `"may_fake": []`) -> Text {
  cron = "\"cron\": \{\"settings\": \{\"A\": \"{value}\"}}"
  setup(name, "\"local\": [\"cron\"], \"overrides\": \{{cron}}, {members}")
}

pub fn naming(environment: Str, host: Str, other: Str) -> Text {
  "{environment}: cron's setting A names {host}, which is a host of {other}. {fixtures.never_wired}"
}

test "production's setting can't name another environment's host, whatever is around it" {
  value = each("pg.qa", "PG.Qa...", "sql://me@pg.qa.:1/x", "épg.qaé", "[pg.qa],pg.qa", "a+pg.qa")
  expect plan_mistakes([with_setting("live", value), with_pg_at("qa", "pg.QA", each(false, true))])
    == [naming("live", "pg.qa", "qa")]
}

test "a host that's only a part of a longer run isn't named" {
  value =
    each("xpg.qa", "pg.qa2", "a.pg.qa", ".pg.qa", "pg.qa.example", "_pg.qa", "pg.qa-", "pg.qa.-")
  expect plan_mistakes([with_setting("live", value), with_pg_at("qa", "pg.qa")]) == []
}

test "a host is found in the finished value, and only if either environment is production" {
  value = `{service}.live`
  live = setup("live", `"local": ["cron"]`)
  expect plan_mistakes([live, with_setting("qa", value)]) == [naming("qa", "cron.live", "live")]
  expect plan_mistakes([live, with_setting("live-us", value)])
    == [naming("live-us", "cron.live", "live")]
  expect plan_mistakes([live, with_setting("dev", "cron.qa"), with_setting("qa", "cron.dev")]) == []
}

test "an IPv4 address is found, however its environment spells it" {
  qa = with_pg_at("qa", each("10.0.0.7", "::FFFF:a00:7"))
  expect plan_mistakes([with_setting("live", each("10.0.0.7:1", "[::ffff:10.0.0.7]")), qa])
    == [naming("live", "10.0.0.7", "qa")]
}

test "a borrowed service has a host, and so does a stand-in just if it may be used" {
  live = with_setting("live", "db.fake mail.fake pg.qa")
  dev = setup("dev", `"shared": {"pg": {"from": "qa"}}`)
  qa = `
    "local": ["pg"], "may_fake": ["db"],
    "overrides": {"fake-db": {"host": "db.fake"}, "fake-mail": {"host": "mail.fake"}}
    `
  expect plan_mistakes([live, dev, setup("qa", qa)]) == [
    naming("live", "pg.qa", "dev"),
    naming("live", "db.fake", "qa"),
    naming("live", "pg.qa", "qa"),
  ]
}

test "a setting may name a loopback host, a name with no dot, or a host that it also has" {
  host = each("localhost", "pg.localhost", "127.0.0.1", "127.0.0.2", "pg")
  expect plan_mistakes([with_setting("live", "{host} {host}."), with_pg_at("qa", host)]) == []

  vendor = `"shared": {"pg": {"host": "db.example", "third_party": true}}`
  setups = ["live", "qa"].map(name => with_setting(name, "db.example", vendor))
  expect plan_mistakes(setups) == []
}

test "a setting that isn't written may name any host" {
  qa = `
    "local": ["api", "pg"],
    "overrides": {"api": {"settings": {"A": "pg.live {need.mail.host}"}},
                  "fake-db": {"settings": {"A": "pg.live"}}}
    `
  expect plan_mistakes([setup("live", `"local": ["pg"]`), setup("qa", qa)]) == []
}
