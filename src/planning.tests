import ./fixtures { plan_mistakes, setup, with_pg_at }

test "a host in common is reported even if an environment can't be wired" {
  found = plan_mistakes([with_pg_at("live", "api.qa"), setup("qa", `"local": ["api"]`)])
  expect found.size == 2
  expect found[0].starts_with("qa: api needs db")
  expect found[1].starts_with("live: pg is at api.qa, and so is qa's api.")
}

test "production can't reach a fake by its address" {
  live = setup("live", `"shared": {"pg": {"host": "fake-db.qa", "ports": {"db": 1}}}`)
  found = plan_mistakes([live, setup("qa", `"local": ["api"], "may_fake": ["db"]`)])
  expect found.map(message => "{message.cut_text(". ").0}") == [
    "live: pg is at fake-db.qa, and so is qa's fake-db",
    "live: pg is at fake-db.qa:1, and so is qa's fake-db",
  ]
}

// The rest draws whole files, and compares the plan's mistakes with a plain model of who may be on
// which host, and at which address. The files have no mistakes of any other kind.

table Machine | spelling: Str | other_spelling: Str {
  named       | "box.example" | "BOX.Example"
  numbered    | "10.0.0.7"    | "::ffff:10.0.0.7"
  loopback    | "localhost"   | "127.0.0.1"
}

data Spot { machine: Machine, is_respelled: Bool }

fn Spot.member(self) -> Text {
  "\"host\": \"{if @is_respelled { @machine.other_spelling } else { @machine.spelling }}\""
}

type Listing = absent | local(Spot) | hosted(Spot) | third_party(Spot) | from_qa

data Fake { spot: Spot, is_allowed: Bool }

// cron offers nothing, and no service needs anything, so nothing is wired to the fakes.
data Draft { cron: Listing, pg: Listing, smtp: Listing, fake_db: Fake, fake_mail: Fake }

fn Draft.listings(self) -> List<(Text, Listing)> { [("cron", @cron), ("pg", @pg), ("smtp", @smtp)] }

data Occupant {
  service: Text,
  machine: Machine,
  is_third_party: Bool = false,
  is_local: Bool = false,
}

// An environment as the file declares it, and what the model takes to be on its hosts.
data Site { name: Text, setup: Text, occupants: List<Occupant> }

// A service is borrowed only if it's in `lendable`, and is otherwise left out.
fn Draft.site(self, name: Str, lendable: [Occupant]) -> Site {
  var local = List<Text>(), shared = List<Text>(), overrides = List<Text>()
  var occupants = List<Occupant>()
  for (service, listing) in @listings() {
    key = "\"{service}\""
    match listing {
      :absent => {}
      :local(spot) => {
        local.push(key)
        overrides.push("{key}: \{{spot.member()}}")
        occupants.push(Occupant { service, machine: spot.machine, is_local: true })
      }
      :hosted(spot) | :third_party(spot) => {
        is_third_party = listing is :third_party(_)
        shared.push("{key}: \{{spot.member()}, \"third_party\": {is_third_party}}")
        occupants.push(Occupant { service, machine: spot.machine, is_third_party })
      }
      :from_qa => if lendable.first_where(lent => lent.service == service) is some(lent) {
        shared.push("{key}: \{\"from\": \"qa\"}")
        occupants.push(Occupant { ..lent, is_local: false })
      }
    }
  }

  var may_fake = List<Text>()
  for (capability, fake) in [("db", @fake_db), ("mail", @fake_mail)] {
    service = "fake-{capability}"
    overrides.push("\"{service}\": \{{fake.spot.member()}}")
    if fake.is_allowed and not name.starts_with("live") {
      may_fake.push("\"{capability}\"")
      occupants.push(Occupant { service, machine: fake.spot.machine })
    }
  }

  occupants.sort_by(occupant => occupant.service[..])
  members = [
    "\"local\": [{local.join(", ")}]",
    "\"shared\": \{{shared.join(", ")}}",
    "\"may_fake\": [{may_fake.join(", ")}]",
    "\"overrides\": \{{overrides.join(", ")}}",
  ]
  Site { name, setup: setup(name, members.join(", ")), occupants }
}

fn hosts_in_common(production: Site, outside: Site) -> List<Text> {
  production.occupants.filter_map(ours => {
    theirs = try outside.occupants.first_where(other => {
      other.machine == ours.machine
        and ours.machine != :loopback
        and not (ours.is_third_party and other.is_third_party)
    })

    place = "{ours.service} is at {ours.machine.spelling}"
    "{production.name}: {place}, and so is {outside.name}'s {theirs.service}"
  })
}

// Each service has a port of its own, so it can meet only itself in an earlier environment.
fn addresses_in_common(site: Site, earlier: [Site]) -> List<Text> {
  site.occupants.filter(ours => ours.is_local and ours.machine != :loopback).filter_map(ours => {
    port = try Map.of_pairs([("pg", 5432), ("smtp", 25)]).get(ours.service)
    other = try earlier.first_where(other => other.occupants.has(ours))
    place = "{ours.service} is at {ours.machine.spelling}:{port}"
    "{site.name}: {place}, and so is {other.name}'s {ours.service}"
  })
}

test "a file is refused just where production shares a host, or any two start at one address" (
  dev: Draft,
  eu: Draft,
  us: Draft,
  qa: Draft,
) {
  lender = qa.site("qa", [])
  lendable = lender.occupants.filter(occupant => occupant.machine != :loopback)
  sites = [dev.site("dev", lendable), eu.site("live-eu", []), us.site("live-us", []), lender]
  var expected = List<Text>()
  for production in sites.filter(site => site.name.starts_with("live")) {
    for outside in sites.filter(site => site.name != production.name) {
      expected.extend(hosts_in_common(production, outside))
    }
  }

  for at, site in sites { expected.extend(addresses_in_common(site, sites[..at])) }
  expect plan_mistakes(sites.map(site => site.setup)).map(message => "{message.cut_text(". ").0}")
    == expected
}
