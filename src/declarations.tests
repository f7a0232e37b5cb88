const one_environment = `"environments": {"dev": {"production": false, "host": "localhost"}}`

fn mistake_in(source: Str) -> Text {
  _ = parse(source) catch mistakes { return mistakes.messages.join("\n") }
  "none"
}

fn mistake_in_services(services: Str) -> Text {
  mistake_in("\{\"services\": {services}, {one_environment}}")
}

test "a need is required, and waited for, unless it says otherwise" {
  services = `"services": {"api": {"needs": {"db": {}, "log": {"optional": true, "late": true}}}}`
  needs = parse("\{{services}, {one_environment}}").services["api"].needs
  expect needs["db"] == Need { is_optional: false, is_late: false }
  expect needs["log"] == Need { is_optional: true, is_late: true }
}

test "a name can't leave a folder, or collide with another in a variable's name" {
  name = each("", "../up", "Api", "a_b", "1st", "a b")
  expect mistake_in_services("\{\"{name}\": \{}}").contains("must be lower-case letters")
}

test "a mistake says where it is" {
  expect mistake_in_services(`{"api": {"offers": {"http": 65536}}}`)
    == "services.api.offers.http: must be 1 to 65535"
  expect mistake_in_services(`{"api": {}, "api": {}}`) == "services.api: appears twice"
  expect mistake_in_services(`{"api": {"need": {}}}`).contains("Did you mean needs?")
  expect mistake_in("\{\n\n") == "line 3: must be JSON, but ends too soon"
}

test "an environment has to say whether it's production" {
  expect mistake_in(`{"services": {}, "environments": {"live": {"host": "a"}}}`)
    == "environments.live.production: is needed"
}

test "there has to be an environment" {
  expect mistake_in(`{"services": {}, "environments": {}}`).contains("at least one environment")
}

test "a scheme is lower-case letters, digits, +, - and ., and starts with a letter" {
  services = `{"api": {"offers": {"http": 80}, "schemes": {"http": "SCHEME"}}}`
  good = each("h", "postgres+tls", "z39.50-r")
  expect mistake_in_services(services.replace("SCHEME", good)) == "none"

  bad = each("", "HTTP", "1a", "+a", "a_b", "a://")
  expect mistake_in_services(services.replace("SCHEME", bad))
    .starts_with("services.api.schemes.http: must be lower-case letters")
}
