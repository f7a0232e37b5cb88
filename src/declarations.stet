// The file that the team writes. Only its shape is checked here, and not what its names refer to.
import json { Json }
import scan
import ./addresses { Port }
import ./templates { Template }

// Names go into file names, host names and variable names, and have to stay distinct in each.
pub type Name = Text
  where is_name(it), "must be lower-case letters, digits and hyphens, starting with a letter",
    it.size <= 63, "must have at most 63 characters"

fn is_name(text: Str) -> Bool {
  text.bytes.first() is some('a'..='z')
    and text.bytes.all(byte => byte is 'a'..='z' | '0'..='9' | '-')
}

// How a URL begins, such as "https".
pub type Scheme = Text
  where is_scheme(it), "must be lower-case letters, digits and any of +-., starting with a letter"

fn is_scheme(text: Str) -> Bool {
  text.bytes.first() is some('a'..='z')
    and text.bytes.all(byte => byte is 'a'..='z' | '0'..='9' | '+' | '-' | '.')
}

// The name of a setting. The prefixes keep it apart from the variables that wire sets itself.
pub type Variable = Text
  where is_variable(it), "must be capitals, digits and underscores, starting with a capital",
    not is_reserved(it), "can't begin with WIRE_, NEED_ or OFFER_",
    not is_kept_by_shell(it), "can't be one that dash or bash keeps for itself"

fn is_variable(text: Str) -> Bool {
  text.bytes.first() is some('A'..='Z')
    and text.bytes.all(byte => byte is 'A'..='Z' | '0'..='9' | '_')
}

fn is_reserved(text: Str) -> Bool {
  text.starts_with("WIRE_") or text.starts_with("NEED_") or text.starts_with("OFFER_")
}

// A shell may refuse a value for one of these, change it, run it or cut a file down to it, however
// it's quoted.
const shell_variables: List<Text> = [
  "BASHOPTS", "BASHPID", "COMP_WORDBREAKS", "DIRSTACK", "EPOCHREALTIME", "EPOCHSECONDS", "EUID",
  "FUNCNAME", "GROUPS", "HISTCMD", "HISTFILESIZE", "HISTSIZE", "LINENO", "MAILCHECK", "OPTIND",
  "PIPESTATUS", "PPID", "PROMPT_COMMAND", "PS0", "PS1", "PS2", "PS4", "RANDOM", "SECONDS",
  "SHELLOPTS", "SHLVL", "SRANDOM", "UID",
]

fn is_kept_by_shell(text: Str) -> Bool { text.starts_with("BASH_") or shell_variables.has(text) }

pub data Declarations {
  services: Map<Name, Service>,
  stand_ins: Map<Name, StandIn> = Map(),
  environments: Map<Name, Setup>,
} where not environments.is_empty(), "needs at least one environment"

// Offers, needs and schemes are all keyed by a capability, such as "mail".
pub data Service {
  offers: Map<Name, Port> = Map(),
  needs: Map<Name, Need> = Map(),
  schemes: Map<Name, Scheme> = Map(),
  settings: Map<Variable, Template> = Map(),
}

pub data Need {
  is_optional: Bool = false,
  is_late: Bool = false,  // the service can start before its provider does
}

pub data StandIn {
  offers: Map<Name, Port>,
  schemes: Map<Name, Scheme> = Map(),
  settings: Map<Variable, Template> = Map(),
}

pub fn StandIn.as_service(self) -> Service {
  Service { offers: @offers, schemes: @schemes, settings: @settings }
}

// What one environment says about itself.
pub data Setup {
  is_production: Bool,  // This has no default, so that leaving it out can't turn a safeguard off.
  host: Text,           // {service} stands for each service's name
  local: List<Name> = [],
  shared: Map<Name, Share> = Map(),
  may_fake: List<Name> = [],
  overrides: Map<Name, Override> = Map(),
  moves_ports: Bool = false,
}

// A service that's already running, either in another environment or at a host.
pub data Share {
  lender: Name? = none,
  host: Text? = none,
  ports: Map<Name, Port> = Map(),
  schemes: Map<Name, Scheme> = Map(),
  is_third_party: Bool = false,
}

pub data Override {
  host: Text? = none,
  ports: Map<Name, Port> = Map(),
  schemes: Map<Name, Scheme> = Map(),
  providers: Map<Name, Name> = Map(),
  settings: Map<Variable, Template> = Map(),
}

pub Declarations is Json

pub Need is Json {
  is_optional as "optional"
  is_late as "late"
}

pub Setup is Json {
  is_production as "production"
  moves_ports as "move_ports"
}

pub Share is Json {
  lender as "from"
  is_third_party as "third_party"
}

pub Override is Json { providers as "use" }

// What's wrong with the declarations, with a message for each mistake.
pub data Mistakes { messages: List<Text> }

pub fn parse(source: Str) -> Declarations {
  json.decode_strict<Declarations>(source) catch e {
    fail Mistakes { messages: [describe(e, source)] }
  }
}

fn describe(error: json.Error, source: Str) -> Text {
  if not error.path.is_empty() { return "{error.path}: {error.reason}" }
  offset = error.offset else return "{error.reason}"
  "line {scan.position(source, offset).line}: {error.reason}"
}
