import ./fixtures { declare, plan_mistakes, setup, with_pg_at }
import ./placing

test "a host in common is reported even if an environment can't be wired" {
  found = plan_mistakes([with_pg_at("live", "api.qa"), setup("qa", `"local": ["api"]`)])
  expect found.size == 2
  expect found[0].starts_with("qa: api needs db")
  expect found[1].starts_with("live: pg is at api.qa, and so is qa's api.")
}

test "production can't reach a fake by its address" {
  live = setup("live", `"shared": {"pg": {"host": "fake-db.qa", "ports": {"db": 1}}}`)
  found = plan_mistakes([live, setup("qa", `"local": ["api"], "may_fake": ["db"]`)])
  expect found.map(message => "{message.cut_text(". ").0}") == [
    "live: pg is at fake-db.qa, and so is qa's fake-db",
    "live: pg is at fake-db.qa:1, and so is qa's fake-db",
  ]
}

// Has cron, with one setting, and whatever else is in `members`.
fn with_setting(name: Str, value: Str, members: Str = `"may_fake": []`) -> Text {
  cron = "\"cron\": \{\"settings\": \{\"A\": \"{value}\"}}"
  setup(name, "\"local\": [\"cron\"], \"overrides\": \{{cron}}, {members}")
}

fn naming(environment: Str, host: Str, other: Str) -> Text {
  rule = "Production is never wired to another environment"
  "{environment}: cron's setting A names {host}, which is a host of {other}. {rule}"
}

test "production's setting can't name another environment's host, whatever is around it" {
  value = each("pg.qa", "PG.Qa...", "sql://me@pg.qa.:1/x", "épg.qaé", "[pg.qa],pg.qa", "a+pg.qa")
  expect plan_mistakes([with_setting("live", value), with_pg_at("qa", "pg.QA", each(false, true))])
    == [naming("live", "pg.qa", "qa")]
}

test "a host that's only a part of a longer run isn't named" {
  value =
    each("xpg.qa", "pg.qa2", "a.pg.qa", ".pg.qa", "pg.qa.example", "_pg.qa", "pg.qa-", "pg.qa.-")
  expect plan_mistakes([with_setting("live", value), with_pg_at("qa", "pg.qa")]) == []
}

test "a host is found in the finished value, and only if either environment is production" {
  value = `{service}.live`
  live = setup("live", `"local": ["cron"]`)
  expect plan_mistakes([live, with_setting("qa", value)]) == [naming("qa", "cron.live", "live")]
  expect plan_mistakes([live, with_setting("live-us", value)])
    == [naming("live-us", "cron.live", "live")]
  expect plan_mistakes([live, with_setting("dev", "cron.qa"), with_setting("qa", "cron.dev")]) == []
}

test "an IPv4 address is found, however its environment spells it" {
  qa = with_pg_at("qa", each("10.0.0.7", "::FFFF:a00:7"))
  expect plan_mistakes([with_setting("live", each("10.0.0.7:1", "[::ffff:10.0.0.7]")), qa])
    == [naming("live", "10.0.0.7", "qa")]
}

test "a borrowed service has a host, and so does a stand-in just if it may be used" {
  live = with_setting("live", "db.fake mail.fake pg.qa")
  dev = setup("dev", `"shared": {"pg": {"from": "qa"}}`)
  qa = `
    "local": ["pg"], "may_fake": ["db"],
    "overrides": {"fake-db": {"host": "db.fake"}, "fake-mail": {"host": "mail.fake"}}
    `
  expect plan_mistakes([live, dev, setup("qa", qa)]) == [
    naming("live", "pg.qa", "dev"),
    naming("live", "db.fake", "qa"),
    naming("live", "pg.qa", "qa"),
  ]
}

test "a setting may name a loopback host, a name with no dot, or a host that it also has" {
  host = each("localhost", "pg.localhost", "127.0.0.1", "127.0.0.2", "pg")
  expect plan_mistakes([with_setting("live", "{host} {host}."), with_pg_at("qa", host)]) == []

  vendor = `"shared": {"pg": {"host": "db.example", "third_party": true}}`
  setups = ["live", "qa"].map(name => with_setting(name, "db.example", vendor))
  expect plan_mistakes(setups) == []
}

test "a setting that isn't written may name any host" {
  qa = `
    "local": ["api", "pg"],
    "overrides": {"api": {"settings": {"A": "pg.live {need.mail.host}"}},
                  "fake-db": {"settings": {"A": "pg.live"}}}
    `
  expect plan_mistakes([setup("live", `"local": ["pg"]`), setup("qa", qa)]) == []
}

// Lists nothing, unless that's in `members`.
fn with_domain(name: Str, host: Str, members: Str = `"local": []`) -> Text {
  setup(name, members).replace("\{service}.{name}", host)
}

fn in_common(host: Str, ours: Str, theirs: Str) -> Text {
  rule = "Production is never wired to another environment"
  "live: {host} is a host of qa too, since live's {ours} and qa's {theirs}. {rule}"
}

test "\{service} gives a host to every service and stand-in, in production and outside it" {
  name = each("mysql", "fake-mail")
  given = "\"host\" gives it to {name}"
  is_third_party = each(false, true)
  qa = with_domain("qa", `{service}.QA`)
  live = with_domain("live", `{service}.live`)
  expect plan_mistakes([with_pg_at("live", "{name}.qa", is_third_party), qa])
    == [in_common("{name}.qa", "pg is there", given)]
  expect plan_mistakes([live, with_pg_at("qa", "{name}.live", is_third_party)])
    == [in_common("{name}.live", given, "pg is there")]
  expect plan_mistakes([with_setting("live", "{name}.qa"), qa])
    == [naming("live", "{name}.qa", "qa")]
  expect plan_mistakes([live, with_setting("qa", "{name}.live")])
    == [naming("qa", "{name}.live", "live")]
}

test "a service that's given another host leaves its usual one to its environment" {
  qa = setup("qa", `"local": ["pg"], "overrides": {"pg": {"host": "box.example"}}`)
  expect plan_mistakes([with_pg_at("live", "pg.qa"), qa])
    == [in_common("pg.qa", "pg is there", `"host" gives it to pg`)]
}

test "two environments can't both give a host, even with no dot, unless it's a loopback one" {
  live = with_domain("live", `{service}`)
  expect plan_mistakes([live, with_domain("qa", `fake-{service}`)]) == []
  expect plan_mistakes([live, with_domain("qa", `{service}`)]).first()
    == in_common("api", `"host" gives it to api`, `"host" gives it to api`)
  expect plan_mistakes(["live", "qa"].map(name => with_domain(name, `{service}.localhost`))) == []
}

test "other names in a domain don't count, and nor does a domain outside production" {
  qa = setup("qa", `"local": ["pg"]`)
  expect plan_mistakes([with_pg_at("live", each("other.qa", "a.mysql.qa", "qa")), qa]) == []
  expect plan_mistakes([with_pg_at("dev", "mysql.qa"), qa]) == []
}

test "a name that makes no valid host is given none" {
  var declared = declare([with_setting("live", "old-.qa"), setup("qa", `"local": []`)])
  declared.services["old-"] = declared.services["cron"]
  expect make_plan(placing.resolve(declared)).deployments.size == 2
}

test "an environment gives no host where it shares a third party itself, even a borrowed one" {
  live = with_pg_at("live", "smtp.qa", true)
  dev = with_pg_at("dev", "smtp.qa", true)
  expect plan_mistakes([live, with_pg_at("qa", "SMTP.qa", true)]) == []
  expect plan_mistakes([live, dev, setup("qa", `"shared": {"pg": {"from": "dev"}}`)]) == []
  expect plan_mistakes([live, dev, setup("qa", `"local": []`)])
    == [in_common("smtp.qa", "pg is there", `"host" gives it to smtp`)]
}

// The rest draws whole files, and compares the plan's mistakes with a plain model of who may be on
// which host, and at which address. The files have no mistakes of any other kind.

table Machine | spelling: Str | other_spelling: Str {
  named       | "box.example" | "BOX.Example"
  numbered    | "10.0.0.7"    | "::ffff:10.0.0.7"
  loopback    | "localhost"   | "127.0.0.1"
}

data Spot { machine: Machine, is_respelled: Bool }

fn Spot.member(self) -> Text {
  "\"host\": \"{if @is_respelled { @machine.other_spelling } else { @machine.spelling }}\""
}

type Listing = absent | local(Spot) | hosted(Spot) | third_party(Spot) | from_qa

data Fake { spot: Spot, is_allowed: Bool }

// cron offers nothing, and no service needs anything, so nothing is wired to the fakes.
data Draft { cron: Listing, pg: Listing, smtp: Listing, fake_db: Fake, fake_mail: Fake }

fn Draft.listings(self) -> List<(Text, Listing)> { [("cron", @cron), ("pg", @pg), ("smtp", @smtp)] }

data Occupant {
  service: Text,
  machine: Machine,
  is_third_party: Bool = false,
  is_local: Bool = false,
}

// An environment as the file declares it, and what the model takes to be on its hosts.
data Site { name: Text, setup: Text, occupants: List<Occupant> }

// A service is borrowed only if it's in `lendable`, and is otherwise left out.
fn Draft.site(self, name: Str, lendable: [Occupant]) -> Site {
  var local = List<Text>(), shared = List<Text>(), overrides = List<Text>()
  var occupants = List<Occupant>()
  for (service, listing) in @listings() {
    key = "\"{service}\""
    match listing {
      :absent => {}
      :local(spot) => {
        local.push(key)
        overrides.push("{key}: \{{spot.member()}}")
        occupants.push(Occupant { service, machine: spot.machine, is_local: true })
      }
      :hosted(spot) | :third_party(spot) => {
        is_third_party = listing is :third_party(_)
        shared.push("{key}: \{{spot.member()}, \"third_party\": {is_third_party}}")
        occupants.push(Occupant { service, machine: spot.machine, is_third_party })
      }
      :from_qa => if lendable.first_where(lent => lent.service == service) is some(lent) {
        shared.push("{key}: \{\"from\": \"qa\"}")
        occupants.push(Occupant { ..lent, is_local: false })
      }
    }
  }

  var may_fake = List<Text>()
  for (capability, fake) in [("db", @fake_db), ("mail", @fake_mail)] {
    service = "fake-{capability}"
    overrides.push("\"{service}\": \{{fake.spot.member()}}")
    if fake.is_allowed and not name.starts_with("live") {
      may_fake.push("\"{capability}\"")
      occupants.push(Occupant { service, machine: fake.spot.machine })
    }
  }

  occupants.sort_by(occupant => occupant.service[..])
  members = [
    "\"local\": [{local.join(", ")}]",
    "\"shared\": \{{shared.join(", ")}}",
    "\"may_fake\": [{may_fake.join(", ")}]",
    "\"overrides\": \{{overrides.join(", ")}}",
  ]
  Site { name, setup: setup(name, members.join(", ")), occupants }
}

fn hosts_in_common(production: Site, outside: Site) -> List<Text> {
  production.occupants.filter_map(ours => {
    theirs = try outside.occupants.first_where(other => {
      other.machine == ours.machine
        and ours.machine != :loopback
        and not (ours.is_third_party and other.is_third_party)
    })

    place = "{ours.service} is at {ours.machine.spelling}"
    "{production.name}: {place}, and so is {outside.name}'s {theirs.service}"
  })
}

// Each service has a port of its own, so it can meet only itself in an earlier environment.
fn addresses_in_common(site: Site, earlier: [Site]) -> List<Text> {
  site.occupants.filter(ours => ours.is_local and ours.machine != :loopback).filter_map(ours => {
    port = try Map.of_pairs([("pg", 5432), ("smtp", 25)]).get(ours.service)
    other = try earlier.first_where(other => other.occupants.has(ours))
    place = "{ours.service} is at {ours.machine.spelling}:{port}"
    "{site.name}: {place}, and so is {other.name}'s {ours.service}"
  })
}

test "a file is refused just where production shares a host, or any two start at one address" (
  dev: Draft,
  eu: Draft,
  us: Draft,
  qa: Draft,
) {
  lender = qa.site("qa", [])
  lendable = lender.occupants.filter(occupant => occupant.machine != :loopback)
  sites = [dev.site("dev", lendable), eu.site("live-eu", []), us.site("live-us", []), lender]
  var expected = List<Text>()
  for production in sites.filter(site => site.name.starts_with("live")) {
    for outside in sites.filter(site => site.name != production.name) {
      expected.extend(hosts_in_common(production, outside))
    }
  }

  for at, site in sites { expected.extend(addresses_in_common(site, sites[..at])) }
  expect plan_mistakes(sites.map(site => site.setup)).map(message => "{message.cut_text(". ").0}")
    == expected
}
