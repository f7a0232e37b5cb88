import ./fixtures { wired_dev }

test "two services can't listen at one address, however it's spelled" {
  pg = `"pg": {"host": "localhost"}`
  mysql = `"mysql": {"host": "127.0.0.1", "ports": {"db": 5432}}`
  expect clashes(wired_dev("\"local\": [\"pg\", \"mysql\"], \"overrides\": \{{pg}, {mysql}}"))
    == [`dev: mysql and pg are both at 127.0.0.1:5432. Move one with "ports" in "overrides"`]
}

test "a local service can't take a shared one's address, but two shared ones can have the same" {
  mysql = `"mysql": {"host": "pg.dev", "ports": {"db": 5432}}`
  expect clashes(wired_dev("\"local\": [\"pg\"], \"shared\": \{{mysql}}")).size == 1
  expect clashes(wired_dev("\"shared\": \{{mysql}, \"pg\": \{\"host\": \"pg.dev\"}}")) == []
}

test "a stand-in takes up its address only if it's used" {
  members =
    `"local": ["api", "pg"], "overrides": {"fake-mail": {"host": "api.dev", "ports": {"mail": 80}}}`
  expect clashes(wired_dev(members)) == []
  expect clashes(wired_dev("{members}, \"may_fake\": [\"mail\"]")).size == 1
}

test "a provider on a loopback address is only for consumers on one" {
  members = `"local": ["api"], "shared": {"pg": {"host": "localhost"}}`
  expect unreachable_providers(wired_dev(members))
    == ["dev: api is at api.dev, and can't reach pg at localhost:5432"]
  expect unreachable_providers(
    wired_dev("{members}, \"overrides\": \{\"api\": \{\"host\": \"::1\"}}")
  ) == []
}
