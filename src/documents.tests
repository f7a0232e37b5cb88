import ./fixtures { declared_dev, plan_for }

fn generate(members: Str) -> Map<Text, Text> {
  plan = plan_for(declared_dev(members))
  Map.of(render(plan), generated => (generated.path, generated.text))
}

const with_fake_mail = `"local": ["api"], "shared": {"pg": {"host": "db"}}, "may_fake": ["mail"]`

test "only what's started gets a settings file" {
  expect generate(with_fake_mail).keys().filter(path => path.ends_with(".env")).sorted()
    == ["dev/settings/api.env", "dev/settings/fake-mail.env"]
}

test "a settings file has the service's own addresses and its providers'" {
  expect generate(with_fake_mail)["dev/settings/api.env"] == """
    # dev/settings/api.env is generated by wire. Edits will be lost.
    WIRE_ENVIRONMENT=dev
    WIRE_SERVICE=api

    # Offers http
    OFFER_HTTP_HOST=api.dev
    OFFER_HTTP_PORT=80

    # Gets db from pg (shared)
    NEED_DB_HOST=db
    NEED_DB_PORT=5432

    # Gets mail from fake-mail (stand-in)
    NEED_MAIL_HOST=fake-mail.dev
    NEED_MAIL_PORT=2

    """
}

test "an optional need that isn't met has no variables" {
  expect generate(`"local": ["api", "pg"]`)["dev/settings/api.env"]
    .ends_with("NEED_DB_PORT=5432\n\n# Does without mail, which is optional\n")
}

test "the declared settings come last, in ASCII order" {
  declared =
    `{"DB_URL": "{need.db.url}", "SMTP": "{need.mail.host}", "DBA": "a b", "DB2": "", "DB": "#"}`
  members = "\"local\": [\"api\", \"pg\"], \"overrides\": \{\"api\": \{\"settings\": {declared}}}"
  expect generate(members)["dev/settings/api.env"]
    == generate(`"local": ["api", "pg"]`)["dev/settings/api.env"] + """
      DB='#'
      DB2=
      DBA='a b'
      DB_URL=postgres://pg.dev:5432

      """
}

test "a value is quoted just if it has a character that isn't plain" {
  for plain in "azAZ09_-./:@,+=%?[]".chars { expect assignment("A", "x{plain}") == "A=x{plain}\n" }
  for other in " !\"#$&()*;<>\\^`\{|}~éâ€".chars {
    expect assignment("A", "x{other}") == "A='x{other}'\n"
  }
}

test "the startup list has what's already running, and then the stages" {
  expect generate(with_fake_mail)["dev/startup.txt"].lines()[2..]
    == ["already running: pg", "stage 1: fake-mail", "stage 2: api"]
}

test "the stand-in list says what's faked for whom" {
  expect generate(with_fake_mail)["dev/stand-ins.txt"].lines()[1..]
    == ["# stand-in  fakes  for  at", "fake-mail   mail   api  fake-mail.dev:2"]
  expect generate(`"local": ["pg"]`)["dev/stand-ins.txt"].lines()[1..] == ["# Nothing is faked."]
}
