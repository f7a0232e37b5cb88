import ./fixtures { declare, placed_dev, setup }
import ./placing

// Places dev where it can borrow maria from qa.
fn beside_qa(members: Str) -> Environment {
  placing.resolve(declare([setup("dev", members), setup("qa", `"local": ["maria"]`)]))[0]
}

fn db_for(consumer: Name, environment: Environment, picked: Name? = none) -> Choice {
  choose(environment, Request { consumer, capability: "db", picked })
}

test "local beats shared, which beats a stand-in" {
  shared = `"shared": {"mysql": {"host": "a"}}, "may_fake": ["db"]`
  expect db_for("api", placed_dev("\"local\": [\"pg\"], {shared}")) == :one("pg")
  expect db_for("api", placed_dev(shared)) == :one("mysql")
  expect db_for("api", placed_dev(`"may_fake": ["db"]`)) == :one("fake-db")
}

test "only what may be faked is faked" {
  expect db_for("api", placed_dev(`"may_fake": ["mail"]`)) == :nobody
}

test "equally suitable providers tie, unless a better one is there" {
  expect db_for("api", placed_dev(`"local": ["pg", "mysql"]`)) == :tie(["mysql", "pg"])

  shared = `"shared": {"mysql": {"host": "a"}, "maria": {"from": "qa"}}`
  expect db_for("api", beside_qa(shared)) == :tie(["maria", "mysql"])
  expect db_for("api", beside_qa("\"local\": [\"pg\"], {shared}")) == :one("pg")
}

test "a service isn't its own provider" {
  expect db_for("pool", placed_dev(`"local": ["pool", "pg"]`)) == :one("pg")
}

test "a provider that's picked by hand wins, but only if it's allowed" {
  expect db_for("api", placed_dev(`"local": ["pg", "mysql"]`), "pg") == :one("pg")
  expect db_for("api", placed_dev(`"local": ["pg"], "may_fake": ["db"]`), "fake-db")
    == :one("fake-db")
  expect db_for("api", placed_dev(`"local": ["pg", "smtp"]`), each("fake-db", "smtp", "mysql"))
    == :nobody
}

test "production passes over fakes and borrowed services, even if it's given them" {
  var environment = beside_qa(`"shared": {"maria": {"from": "qa"}}, "may_fake": ["db"]`)
  environment.is_production = true
  expect db_for("api", environment) == :nobody
}
