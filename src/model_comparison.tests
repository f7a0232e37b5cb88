// Compares the whole program with the plain model in model.tests, on the declarations that
// teams.tests draws. Both have to give the same verdict, and the same lines in every file.
import ./declarations { Declarations, Mistakes }
import ./documents
import ./fixtures { plan_for }
import ./model { Site }
import ./summary
import ./teams

// The lines of a file that aren't comments, with one space between their words, unless they're
// quoted.
fn content(text: Str) -> List<Text> {
  lines = text.lines().filter(line => not line.is_blank() and not line.starts_with("#"))
  lines.map(line => if line.has('\'') { "{line}" } else { line.words().list().join(" ") })
}

fn diagram_tips(text: Str) -> List<Text> {
  text.lines()
    .filter_map(line => "{try (try line.strip_prefix("<g><title>")).strip_suffix("</title>")}")
}

table variable_name(capability: Str) -> Str {
  "db"        => "DB"
  "mail"      => "MAIL"
  "job-queue" => "JOB_QUEUE"
  "api"       => "API"
  "admin"     => "ADMIN"
  "fax"       => "FAX"
  "telex"     => "TELEX"
  else        => "HTTP"
}

fn expected_settings(site: Site, member: model.Member) -> List<Text> {
  var lines: List<Text> = ["WIRE_ENVIRONMENT={site.name}", "WIRE_SERVICE={member.name}"]
  for capability in member.ports.keys().sorted() {
    lines.push("OFFER_{variable_name(capability)}_HOST={member.host}")
    lines.push("OFFER_{variable_name(capability)}_PORT={member.ports[capability]}")
  }

  for link in site.links.filter(link => link.consumer == member) {
    lines.push("NEED_{variable_name(link.capability)}_HOST={link.provider.host}")
    lines.push("NEED_{variable_name(link.capability)}_PORT={link.port()}")
  }

  for (variable, value) in site.values(member) {
    plain = "abcdefghijklmnopqrstuvwxyz0123456789_-./:@,+=%?[]"
    quote = if value.lower_ascii().bytes.all(byte => plain.has(byte)) { "" } else { "'" }
    lines.push("{variable}={quote}{value}{quote}")
  }

  lines
}

fn expected_startup(site: Site) -> List<Text> {
  var lines = List<Text>()
  shared = site.members.filter(member => member.kind == :shared).map(member => member.name)
  if not shared.is_empty() { lines.push("already running: {shared.join(" ")}") }
  for stage in 1..=site.members.size {
    names = site.stages.keys().filter(name => site.stages[name] == stage)
    if not names.is_empty() { lines.push("stage {stage}: {names.join(" ")}") }
  }

  lines
}

fn expected_files(sites: [Site]) -> Map<Text, List<Text>> {
  var files = Map<Text, List<Text>>()
  for site in sites {
    files["{site.name}/startup.txt"] = expected_startup(site)
    files["{site.name}/stand-ins.txt"] = site.links
      .filter(link => link.provider.kind == :stand_in)
      .map(link => "{link.provider.name} {link.capability} {link.consumer.name} {link.address()}")
    files["{site.name}/diagram.svg"] = site.links.map(link => {
      "{link.consumer.name} gets {link.capability} from {link.provider.name} at {link.address()}"
    })

    for member in site.members.filter(member => member.kind != :shared) {
      files["{site.name}/settings/{member.name}.env"] = expected_settings(site, member)
    }
  }

  files
}

fn expected_summary(site: Site) -> List<Text> {
  var lines: List<Text> = [site.name]
  for member in site.members {
    for capability in member.needs.keys().sorted() {
      link =
        site.links.first_where(link => link.consumer == member and link.capability == capability)
      provider = link.map(it => "-> {it.provider.name} {it.address()} {it.provider.origin()}")
      lines.push("{member.name} {capability} {provider else "(nothing)"}")
    }
  }

  lines
}

// Returns the rule that the declarations break, if any.
fn compare_with_model(declared: Declarations) -> model.Rule? {
  sites = model.sites(declared) catch refusal {
    _ = plan_for(declared) catch Mistakes(mistakes) {
      expect mistakes.messages.any(message => message.contains(refusal.words))
      return refusal.rule
    }

    panic("it was accepted, though the model says {refusal}")
  }

  plan = plan_for(declared)
  generated = documents.render(plan)
  files = Map.of(generated, file => {
    (
      file.path,
      if file.path.ends_with(".svg") { diagram_tips(file.text) } else { content(file.text) },
    )
  })

  expect files.size == generated.size
  expect files == expected_files(sites)
  expect content(summary.render(plan)) == sites.flat_map(expected_summary)
  for site in sites {
    for member in site.members.filter(member => member.kind != :shared) {
      expect documents.variable_lines(plan, site.name, member.name)
        == expected_settings(site, member).join("\n") + "\n"
    }
  }

  none
}

test "the verdict and every file are as a plain model says" (seed: Int) {
  _ = compare_with_model(teams.draw(seed))
  _ = compare_with_model(teams.draw_neighbors(seed))
  _ = compare_with_model(teams.draw_with_settings(seed))
  _ = compare_with_model(teams.draw_crowded(seed))
  _ = compare_with_model(teams.draw_visitors(seed))
  _ = compare_with_model(teams.draw_fixed_ports(seed))
  _ = compare_with_model(teams.draw_domains(seed))
  _ = compare_with_model(teams.draw_idle_hosts(seed))
}

test "the drawn declarations are often right, and break each rule in turn" {
  set_time_limit(120s)
  var verdicts = List<model.Rule?>()
  for seed in 0..3000 { verdicts.push(compare_with_model(teams.draw(seed))) }
  expect verdicts.count(verdict => verdict is none) >= 500
  for seed in 0..1500 {
    verdicts.push(compare_with_model(teams.draw_neighbors(seed)))
  }

  expect verdicts[3000..].count(verdict => verdict is none) >= 250
  for seed in 0..2000 {
    verdicts.push(compare_with_model(teams.draw_with_settings(seed)))
  }

  expect verdicts[4500..].count(verdict => verdict is none) >= 250
  for rule in model.Rule.all {
    // These have draws of their own, and are counted below.
    if rule is :no_free_port | :moved_away | :moved_onto | :stale_setting | :bad_host { continue }
    expect verdicts.count(verdict => verdict == rule) >= 20
  }
}

test "drawn domains are often kept apart, and often entered by a host or by a setting" {
  set_time_limit(120s)
  var verdicts = List<model.Rule?>()
  for seed in 0..2000 { verdicts.push(compare_with_model(teams.draw_domains(seed))) }
  expect verdicts.count(verdict => verdict is none) >= 100
  expect verdicts.count(verdict => verdict == :given_host) >= 100
  expect verdicts.count(verdict => verdict == :named_host) >= 100
}

test "a drawn host is often a bad one, whether or not anything is on it" {
  set_time_limit(120s)
  var verdicts = List<model.Rule?>()
  for seed in 0..1000 {
    verdicts.push(compare_with_model(teams.draw_idle_hosts(seed)))
  }

  expect verdicts.count(verdict => verdict is none) >= 50
  expect verdicts.count(verdict => verdict == :bad_host) >= 100
}

test "crowded declarations often move a port, or a borrowed one, and sometimes run out" {
  set_time_limit(120s)
  var moved = List<model.Kind>(), shortages = 0
  for seed in 0..2000 {
    declared = teams.draw_crowded(seed)
    verdict = compare_with_model(declared)
    if verdict == :no_free_port { shortages += 1 }
    if verdict is not none { continue }
    for site in model.sites(declared) {
      placed = model.members(declared, site.name)
      moved.extend(site.members.filter(member => not placed.has(member)).map(member => member.kind))
    }
  }

  expect shortages >= 20
  expect moved.count(kind => kind == :local) >= 200
  expect moved.count(kind => kind == :shared) >= 50
}

test "drawn moves often leave a share behind or land on one, and often do neither" {
  set_time_limit(120s)
  var verdicts = List<model.Rule?>()
  for seed in 0..2000 { verdicts.push(compare_with_model(teams.draw_visitors(seed))) }
  expect verdicts.count(verdict => verdict is none) >= 100
  expect verdicts.count(verdict => verdict == :moved_away) >= 50
  expect verdicts.count(verdict => verdict == :moved_onto) >= 50
}

test "a drawn setting is often a port that has moved, and often a number that's fine" {
  set_time_limit(120s)
  var verdicts = List<model.Rule?>()
  for seed in 0..2000 {
    verdicts.push(compare_with_model(teams.draw_fixed_ports(seed)))
  }

  expect verdicts.count(verdict => verdict is none) >= 100
  expect verdicts.count(verdict => verdict == :stale_setting) >= 100
}
