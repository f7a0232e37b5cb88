// A slow, plain model of the rules in README.md and NOTES.md. It calls none of the program's code,
// and knows only the hosts that teams.tests draws.
import ./addresses { Port }
import ./declarations { Declarations, Name, Need, Override, Share }

pub data Refusal { rule: Rule }
pub type Rule = misplaced

pub type Kind = local | shared | stand_in

pub data Member {
  name: Name,
  kind: Kind,
  host: Text,
  ports: Map<Name, Port>,
  lender: Name? = none,
  is_third_party: Bool = false,
  needs: Map<Name, Need> = Map(),
}

pub fn Member.machine(self) -> Str {
  if @host == "127.0.0.1" { "localhost" } else { @host }
}

pub fn Member.is_loopback(self) -> Bool { @host == "localhost" or @host.starts_with("127.") }

// The members of an environment, in order of their names.
pub fn members(declared: Declarations, environment: Name) -> List<Member> {
  setup = declared.environments[environment]
  check_placing(setup.is_production or environment != "prod")
  for capability in setup.may_fake {
    check_placing(not setup.is_production)
    check_placing(declared.stand_ins.any((_, stand_in) => stand_in.offers.has(capability)))
  }

  started = setup.local + declared.stand_ins.keys()
  check_placing(setup.overrides.all((name, _) => started.has(name)))
  check_placing(declared.stand_ins.all((name, _) => not declared.services.has(name)))

  names = (started + setup.shared.keys()).sorted()
  check_placing(Set.of(names).size == names.size)
  names.map(name => member(declared, environment, name))
}

fn check_placing(is_right: Bool) {
  if not is_right { fail Refusal { rule: :misplaced } }
}

fn member(declared: Declarations, environment: Name, name: Name) -> Member {
  setup = declared.environments[environment]
  share = setup.shared.get(name) else Share {}
  if share.lender is some(lender) {
    check_placing(share.host is none and share.ports.is_empty() and not share.is_third_party)
    owner = declared.environments.get(lender) else fail Refusal { rule: :misplaced }
    check_placing(not setup.is_production and not owner.is_production)
    check_placing(owner.local.has(name) or owner.shared.has(name))
    check_placing((owner.shared.get(name) else Share {}).lender is none)

    lent = member(declared, lender, name)
    check_placing(not lent.is_loopback())
    return Member { ..lent, kind: :shared, lender, needs: Map() }
  }

  var found = Member { name, kind: :local, host: setup.host, ports: Map() }
  if declared.stand_ins.get(name) is some(stand_in) {
    found.kind = :stand_in
    found.ports = stand_in.offers
  } else {
    service = declared.services.get(name) else fail Refusal { rule: :misplaced }
    found.ports = service.offers
    if setup.local.has(name) { found.needs = service.needs } else { found.kind = :shared }
  }

  override = setup.overrides.get(name) else Override {}
  check_placing(override.providers.all((capability, _) => found.needs.has(capability)))
  for changes in [override.ports, share.ports] {
    for capability, port in changes {
      check_placing(found.ports.has(capability))
      found.ports[capability] = port
    }
  }

  check_placing((share.host is not none) == setup.shared.has(name))
  pattern = share.host else override.host else setup.host
  check_placing(pattern != "no host")
  found.host = pattern.replace(`{service}`, name).lower_ascii()
  found.is_third_party = share.is_third_party
  found
}
