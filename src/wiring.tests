import ./fixtures { declare, setup }
import ./placing

// Returns the bindings, or else the mistakes, one on each line.
fn wired(name: Str, members: Str) -> Text {
  environment = placing.resolve(declare([setup(name, members)]))[0]
  wiring = wire(environment) catch mistakes { return mistakes.messages.join("\n") }
  wiring.bindings.map((need, binding) => "{need.0} {need.1} {binding.address.text()}").join("\n")
}

test "a need is bound to the address that its provider has in this environment" {
  expect wired("dev", `"local": ["api", "pg", "smtp"], "overrides": {"pg": {"ports": {"db": 7}}}`)
    == "api db pg.dev:7\napi mail smtp.dev:25"
}

test "an optional need may go without, but is faked if it can be" {
  expect wired("dev", `"local": ["api", "pg"]`) == "api db pg.dev:5432"
  expect wired("dev", `"local": ["api", "pg"], "may_fake": ["mail"]`)
    == "api db pg.dev:5432\napi mail fake-mail.dev:2"
}

test "a required need that nothing meets is a mistake" {
  unmet = "api needs db, but no other local or shared service offers it"
  expect wired("dev", `"local": ["api"]`) == "dev: {unmet}, and it isn't in \"may_fake\""
  expect wired("live", `"local": ["api"]`) == "live: {unmet}, and production can't fake it"
}

test "each tie names its providers" {
  advice = `are equally suitable. Pick one with "use" in "overrides"`
  expect wired("dev", `"local": ["api", "pool", "pg", "mysql"]`) == """
    dev: api needs db, and mysql and pg and pool {advice}
    dev: pool needs db, and mysql and pg {advice}
    """
}

test "a provider that's picked by hand settles a tie" {
  picked = `"overrides": {"api": {"use": {"db": "pg"}}}`
  expect wired("dev", "\"local\": [\"api\", \"pg\", \"mysql\"], {picked}") == "api db pg.dev:5432"
}

test "production can't pick a fake by hand, even for an optional need" {
  picked = `"overrides": {"api": {"use": {"mail": "fake-mail"}}}`
  expect wired("live", "\"local\": [\"api\", \"pg\"], {picked}")
    == "live: api needs mail, and is told to use fake-mail, which can't provide it here"
}
