// The hosts that {service} gives, as both of the rules that use them see it.
import ./fixtures { declare, never_wired, plan_for, plan_mistakes, setup, with_pg_at }
import ./hosts_in_settings { naming, with_setting }

// Lists nothing, unless that's in `members`.
fn with_domain(name: Str, host: Str, members: Str = `"local": []`) -> Text {
  setup(name, members).replace("\{service}.{name}", host)
}

fn in_common(host: Str, ours: Str, theirs: Str) -> Text {
  "live: {host} is a host of qa too, since live's {ours} and qa's {theirs}. {never_wired}"
}

test "\{service} gives a host to every service and stand-in, in production and outside it" {
  name = each("mysql", "fake-mail")
  given = "\"host\" gives it to {name}"
  is_third_party = each(false, true)
  qa = with_domain("qa", `{service}.QA`)
  live = with_domain("live", `{service}.live`)
  expect plan_mistakes([with_pg_at("live", "{name}.qa", is_third_party), qa])
    == [in_common("{name}.qa", "pg is there", given)]
  expect plan_mistakes([live, with_pg_at("qa", "{name}.live", is_third_party)])
    == [in_common("{name}.live", given, "pg is there")]
  expect plan_mistakes([with_setting("live", "{name}.qa"), qa])
    == [naming("live", "{name}.qa", "qa")]
  expect plan_mistakes([live, with_setting("qa", "{name}.live")])
    == [naming("qa", "{name}.live", "live")]
}

test "a service that's given another host leaves its usual one to its environment" {
  qa = setup("qa", `"local": ["pg"], "overrides": {"pg": {"host": "box.example"}}`)
  expect plan_mistakes([with_pg_at("live", "pg.qa"), qa])
    == [in_common("pg.qa", "pg is there", `"host" gives it to pg`)]
}

test "two environments can't both give a host, even with no dot, unless it's a loopback one" {
  live = with_domain("live", `{service}`)
  expect plan_mistakes([live, with_domain("qa", `fake-{service}`)]) == []
  expect plan_mistakes([live, with_domain("qa", `{service}`)]).first()
    == in_common("api", `"host" gives it to api`, `"host" gives it to api`)
  expect plan_mistakes(["live", "qa"].map(name => with_domain(name, `{service}.localhost`))) == []
}

test "other names in a domain don't count, and nor does a domain outside production" {
  qa = setup("qa", `"local": ["pg"]`)
  expect plan_mistakes([with_pg_at("live", each("other.qa", "a.mysql.qa", "qa")), qa]) == []
  expect plan_mistakes([with_pg_at("dev", "mysql.qa"), qa]) == []
}

test "a name that makes no valid host is given none" {
  var declared = declare([with_setting("live", "old-.qa"), setup("qa", `"local": []`)])
  declared.services["old-"] = declared.services["cron"]
  expect plan_for(declared).deployments.size == 2
}

test "an environment gives no host where it shares a third party itself, even a borrowed one" {
  live = with_pg_at("live", "smtp.qa", true)
  dev = with_pg_at("dev", "smtp.qa", true)
  expect plan_mistakes([live, with_pg_at("qa", "SMTP.qa", true)]) == []
  expect plan_mistakes([live, dev, setup("qa", `"shared": {"pg": {"from": "dev"}}`)]) == []
  expect plan_mistakes([live, dev, setup("qa", `"local": []`)])
    == [in_common("smtp.qa", "pg is there", `"host" gives it to smtp`)]
}
