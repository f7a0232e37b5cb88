const one_environment = `"environments": {"dev": {"production": false, "host": "localhost"}}`

fn mistake_in(source: Str) -> Text {
  _ = parse(source) catch mistakes { return mistakes.messages.join("\n") }
  "none"
}

fn mistake_in_services(services: Str) -> Text {
  mistake_in("\{\"services\": {services}, {one_environment}}")
}

test "a need is required, and waited for, unless it says otherwise" {
  services = `"services": {"api": {"needs": {"db": {}, "log": {"optional": true, "late": true}}}}`
  needs = parse("\{{services}, {one_environment}}").services["api"].needs
  expect needs["db"] == Need { is_optional: false, is_late: false }
  expect needs["log"] == Need { is_optional: true, is_late: true }
}

test "a name can't leave a folder, or collide with another in a variable's name" {
  name = each("", "../up", "Api", "a_b", "1st", "a b")
  expect mistake_in_services("\{\"{name}\": \{}}").contains("must be lower-case letters")
}

test "a mistake says where it is" {
  expect mistake_in_services(`{"api": {"offers": {"http": 65536}}}`)
    == "services.api.offers.http: must be 1 to 65535"
  expect mistake_in_services(`{"api": {}, "api": {}}`) == "services.api: appears twice"
  expect mistake_in_services(`{"api": {"need": {}}}`).contains("Did you mean needs?")
  expect mistake_in("\{\n\n") == "line 3: must be JSON, but ends too soon"
}

test "an environment has to say whether it's production" {
  expect mistake_in(`{"services": {}, "environments": {"live": {"host": "a"}}}`)
    == "environments.live.production: is needed"
}

test "there has to be an environment" {
  expect mistake_in(`{"services": {}, "environments": {}}`).contains("at least one environment")
}

test "a scheme is lower-case letters, digits, +, - and ., and starts with a letter" {
  services = `{"api": {"offers": {"http": 80}, "schemes": {"http": "SCHEME"}}}`
  good = each("h", "postgres+tls", "z39.50-r")
  expect mistake_in_services(services.replace("SCHEME", good)) == "none"

  bad = each("", "HTTP", "1a", "+a", "a_b", "a://")
  expect mistake_in_services(services.replace("SCHEME", bad))
    .starts_with("services.api.schemes.http: must be lower-case letters")
}

fn mistake_in_setting(name: Str, value: Str) -> Text {
  mistake_in_services("\{\"api\": \{\"settings\": \{{json.quote(name)}: {json.quote(value)}}}}")
}

test "a setting's name is one that a shell can set, and that wire doesn't" {
  for name in ["A", "DB_2", "WIRE", "NEEDS_", "MY_OFFER_", "A".repeat(300)] {
    expect mistake_in_setting(name, "") == "none"
  }

  for name in ["", "port", "Port", "_A", "2A", "A-B", "A.B", "A B", "A=B", "É"] {
    expect mistake_in_setting(name, "")
      == "services.api.settings.{name}: "
        + "its name must be capitals, digits and underscores, starting with a capital"
  }

  for name in ["WIRE_", "WIRE_SERVICE", "NEED_DB_HOST", "OFFER_X"] {
    expect mistake_in_setting(name, "")
      == "services.api.settings.{name}: its name can't begin with WIRE_, NEED_ or OFFER_"
  }
}

test "a setting's name isn't one that dash or bash keeps" {
  kept = """
    BASH_ BASH_ENV BASH_ARGV0 BASHOPTS BASHPID DIRSTACK EPOCHREALTIME EPOCHSECONDS EUID FUNCNAME
    GROUPS HISTCMD LINENO OPTIND PPID RANDOM SECONDS SHELLOPTS SRANDOM UID COMP_WORDBREAKS HISTFILESIZE
    HISTSIZE MAILCHECK PIPESTATUS PROMPT_COMMAND PS0 PS1 PS2 PS4 SHLVL
    """
  for name in kept.words() {
    expect mistake_in_setting(name, "1")
      == "services.api.settings.{name}: its name can't be one that dash or bash keeps for itself"
  }

  for name in ["BASH", "BASHFUL", "MY_BASH_ENV", "UUID", "UID_MAP", "GID", "RANDOM_SEED", "PATH"] {
    expect mistake_in_setting(name, "1") == "none"
  }

  expect mistake_in_setting(each("HISTFILE", "MAIL", "PS3", "PS10"), "1") == "none"
}

test "a setting's value has no single quote, control character or stray brace" {
  expect mistake_in_setting("A", "\"$(id)\" \\ é \u{a0}\u{2028}") == "none"
  expect mistake_in_setting("A", "it's") == "services.api.settings.A: can't have a single quote"
  for value in ["\u{0}", "a\tb", "a\nB=1", "a\r", "\u{1f}", "\u{7f}", "\u{85}", "\u{9f}"] {
    expect mistake_in_setting("A", value)
      == "services.api.settings.A: can't have a control character"
  }

  expect mistake_in_setting("A", `{port}`).starts_with("services.api.settings.A: has a brace that")
}

test "a setting can't be declared twice" {
  expect mistake_in_services(`{"api": {"settings": {"A": "1", "A": "2"}}}`)
    == "services.api.settings.A: appears twice"
}
