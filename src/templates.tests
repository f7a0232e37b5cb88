// Shows what a template was read as, with each placeholder in angle brackets.
fn reading(source: Quotable) -> Text? {
  template = try Template.parse(source)
  shown = template.pieces.map(piece => match piece {
    :text(text) => text
    :environment => "<environment>"
    :service => "<service>"
    :endpoint(role, capability, part) => "<{part.name} of {role.name} {capability}>"
  })

  shown.join("")
}

test "placeholders are told from the text around them" {
  expect reading("") == ""
  expect reading(`{need.job-queue.url}/é_{environment}{service}:{offer.http.port}`)
    == "<url of need job-queue>/é_<environment><service>:<port of offer http>"
  expect reading(`{need.db.host} {offer.db.address}`) == "<host of need db> <address of offer db>"
}

test "doubled braces are plain ones, reading from the left" {
  expect reading(`{{service}}`) == `{service}`
  expect reading(`{{{service}}}`) == `{<service>}`
  expect reading(`}}{{{{`) == `}{{`
}

test "any other brace is refused" {
  unpaired = `{ } {service {service}} {{service} {ser{{vice}`
  unknown = `{} {Service} {service.host} {needs.db.host} ${HOME}`
  malformed = `{need.db} {need..host} {need.DB.host} {need.db.scheme} {need.db.host.port}`
  for sources in [unpaired, unknown, malformed] {
    for source in sources.words() { expect reading(source) is none }
  }

  expect reading(`{ service}`) is none
}

// Takes one thing at a time from the front, with no scanner.
fn plain_reading(source: Str) -> Text? {
  if source.is_empty() { return "" }
  for (written, read) in [(`{{`, `{`), (`}}`, `}`), (`{service}`, "<service>")] {
    if source.strip_prefix(written) is some(rest) { return "{read}{try plain_reading(rest)}" }
  }

  if source[0] is '{' | '}' { return none }
  "{source[..1]}{try plain_reading(source[1..])}"
}

test "every short mix of braces and words is read as a plain reader says" {
  var sources: List<Text> = [""]
  for _ in 0..7 {
    sources = sources.flat_map(source => [`{`, `}`, "service", "."].map(word => "{source}{word}"))
    for source in sources { expect reading(source) == plain_reading(source) }
  }
}
