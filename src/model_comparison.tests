// Compares the whole program with the plain model in model.tests, on the declarations that
// teams.tests draws. Both have to give the same verdict, and the same lines in every file.
import ./declarations { Declarations, Mistakes }
import ./documents
import ./fixtures { plan_for }
import ./model { Rule, Site }
import ./summary
import ./teams { Draw }

test "the verdict and every file are as a plain model says" (seed: Int) {
  for draw in Draw.all { _ = compare_with_model(draw.declarations(seed)) }
}

// How many files of a draw are compared, and how many of them have to be free of mistakes.
data Sample { size: Int, min_accepted: Int }

table sample_of(draw: Draw) -> Sample {
  :general     => Sample { size: 3000, min_accepted: 500 }
  :neighbors   => Sample { size: 1500, min_accepted: 250 }
  :settings    => Sample { size: 2000, min_accepted: 250 }
  :crowded     => Sample { size: 2000, min_accepted: 100 }
  :visitors    => Sample { size: 2000, min_accepted: 100 }
  :fixed_ports => Sample { size: 2000, min_accepted: 100 }
  :domains     => Sample { size: 2000, min_accepted: 100 }
  :idle_hosts  => Sample { size: 1000, min_accepted: 50 }
}

// The draws that have to break a rule, each with the least number of times in its sample. There's
// no `else`, so a new rule doesn't compile until it's given a draw.
table quotas_for(rule: Rule) -> List<(Draw, Int)> {
  :misplaced      => [(:general, 20)]
  :never_offered  => [(:general, 20)]
  :unmet          => [(:general, 20)]
  :tie            => [(:general, 20)]
  :clash          => [(:general, 20)]
  :unreachable    => [(:general, 20)]
  :cycle          => [(:general, 20)]
  :host_in_common => [(:general, 20)]
  :started_twice  => [(:neighbors, 20)]
  :shared_fake    => [(:neighbors, 20)]
  :cycle_across   => [(:neighbors, 20)]
  :stray_mention  => [(:settings, 20)]
  :no_scheme      => [(:settings, 20)]
  :no_free_port   => [(:crowded, 20)]
  :moved_away     => [(:visitors, 50)]
  :moved_onto     => [(:visitors, 50)]
  :stale_setting  => [(:fixed_ports, 100)]
  :given_host     => [(:domains, 100), (:general, 20)]
  :named_host     => [(:domains, 100), (:settings, 20)]
  :bad_host       => [(:idle_hosts, 100)]
}

test "each draw's sample is as the model says, is often right, and often breaks its rules" {
  set_time_limit(120s)
  draw = each(Draw.all)
  sample = sample_of(draw)
  verdicts = List.filled_by(sample.size, seed => compare_with_model(draw.declarations(seed)))
  expect verdicts.count(verdict => verdict is none) >= sample.min_accepted
  for rule in Rule.all {
    for (quota_draw, least) in quotas_for(rule) {
      if quota_draw == draw { expect verdicts.count(verdict => verdict == rule) >= least }
    }
  }
}

test "the crowded files that are right often move a port, or a borrowed one" {
  set_time_limit(120s)
  var moved = List<model.Kind>()
  for seed in 0..sample_of(:crowded).size {
    declared = Draw.crowded.declarations(seed)
    sites = model.sites(declared) catch _ { continue }
    for site in sites {
      placed = model.members(declared, site.name)
      moved.extend(site.members.filter(member => not placed.has(member)).map(member => member.kind))
    }
  }

  expect moved.count(kind => kind == :local) >= 200
  expect moved.count(kind => kind == :shared) >= 50
}

// Returns the rule that the declarations break, if any.
fn compare_with_model(declared: Declarations) -> Rule? {
  sites = model.sites(declared) catch refusal {
    _ = plan_for(declared) catch Mistakes(mistakes) {
      expect mistakes.messages.any(message => message.contains(refusal.words))
      return refusal.rule
    }

    panic("it was accepted, though the model says {refusal}")
  }

  plan = plan_for(declared)
  generated = documents.render(plan)
  files = Map.of(generated, file => {
    (
      file.path,
      if file.path.ends_with(".svg") { diagram_tips(file.text) } else { content(file.text) },
    )
  })

  expect files.size == generated.size
  expect files == expected_files(sites)
  expect content(summary.render(plan)) == sites.flat_map(expected_summary)
  for site in sites {
    for member in site.members.filter(member => member.kind != :shared) {
      expect documents.variable_lines(plan, site.name, member.name)
        == expected_settings(site, member).join("\n") + "\n"
    }
  }

  none
}

// The lines of a file that aren't comments, with one space between their words, unless they're
// quoted.
fn content(text: Str) -> List<Text> {
  lines = text.lines().filter(line => not line.is_blank() and not line.starts_with("#"))
  lines.map(line => if line.has('\'') { "{line}" } else { line.words().list().join(" ") })
}

fn diagram_tips(text: Str) -> List<Text> {
  text.lines()
    .filter_map(line => "{try (try line.strip_prefix("<g><title>")).strip_suffix("</title>")}")
}

table variable_name(capability: Str) -> Str {
  "db"        => "DB"
  "mail"      => "MAIL"
  "job-queue" => "JOB_QUEUE"
  "api"       => "API"
  "admin"     => "ADMIN"
  "fax"       => "FAX"
  "telex"     => "TELEX"
  else        => "HTTP"
}

fn expected_settings(site: Site, member: model.Member) -> List<Text> {
  var lines: List<Text> = ["WIRE_ENVIRONMENT={site.name}", "WIRE_SERVICE={member.name}"]
  for capability in member.ports.keys().sorted() {
    lines.push("OFFER_{variable_name(capability)}_HOST={member.host}")
    lines.push("OFFER_{variable_name(capability)}_PORT={member.ports[capability]}")
  }

  for link in site.links.filter(link => link.consumer == member) {
    lines.push("NEED_{variable_name(link.capability)}_HOST={link.provider.host}")
    lines.push("NEED_{variable_name(link.capability)}_PORT={link.port()}")
  }

  for (variable, value) in site.values(member) {
    plain = "abcdefghijklmnopqrstuvwxyz0123456789_-./:@,+=%?[]"
    quote = if value.lower_ascii().bytes.all(byte => plain.has(byte)) { "" } else { "'" }
    lines.push("{variable}={quote}{value}{quote}")
  }

  lines
}

fn expected_startup(site: Site) -> List<Text> {
  var lines = List<Text>()
  shared = site.members.filter(member => member.kind == :shared).map(member => member.name)
  if not shared.is_empty() { lines.push("already running: {shared.join(" ")}") }
  for stage in 1..=site.members.size {
    names = site.stages.keys().filter(name => site.stages[name] == stage)
    if not names.is_empty() { lines.push("stage {stage}: {names.join(" ")}") }
  }

  lines
}

fn expected_files(sites: [Site]) -> Map<Text, List<Text>> {
  var files = Map<Text, List<Text>>()
  for site in sites {
    files["{site.name}/startup.txt"] = expected_startup(site)
    files["{site.name}/stand-ins.txt"] = site.links
      .filter(link => link.provider.kind == :stand_in)
      .map(link => "{link.provider.name} {link.capability} {link.consumer.name} {link.address()}")
    files["{site.name}/diagram.svg"] = site.links.map(link => {
      "{link.consumer.name} gets {link.capability} from {link.provider.name} at {link.address()}"
    })

    for member in site.members.filter(member => member.kind != :shared) {
      files["{site.name}/settings/{member.name}.env"] = expected_settings(site, member)
    }
  }

  files
}

fn expected_summary(site: Site) -> List<Text> {
  var lines: List<Text> = [site.name]
  for member in site.members {
    for capability in member.needs.keys().sorted() {
      link =
        site.links.first_where(link => link.consumer == member and link.capability == capability)
      provider = link.map(it => "-> {it.provider.name} {it.address()} {it.provider.origin()}")
      lines.push("{member.name} {capability} {provider else "(nothing)"}")
    }
  }

  lines
}
