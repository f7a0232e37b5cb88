// What the claims in placing.stet mean. This deliberately shares nothing with that code.
part of placing

pub spec fn is_as_declared(declared: Declarations, environment: Environment) -> Bool {
  setup = declared.environments.get(environment.name) else return false
  environment.is_production == setup.is_production
    and environment.may_fake == setup.may_fake
    and are_members_placed(declared, setup, environment.instances)
    and are_given_hosts(declared, setup, environment.given_hosts)
    and environment.moves.is_empty()
}

spec fn are_members_placed(
  declared: Declarations,
  setup: Setup,
  instances: Map<Name, Instance>,
) -> Bool {
  every name: Name { instances.has(name) == is_member(declared, setup, name) }
    and every name, instance in instances { is_placed(declared, setup, name, instance) }
}

// A host with {service} gives one to every service and stand-in whose name makes a valid host.
spec fn are_given_hosts(declared: Declarations, setup: Setup, hosts: Map<Name, Host>) -> Bool {
  every name: Name {
    hosts.has(name)
      == (setup.host.contains(`{service}`)
        and (declared.services.has(name) or declared.stand_ins.has(name))
        and addresses.is_host(setup.host.replace(`{service}`, name)))
  }
    and every name, host in hosts {
      host.text == addresses.usual_form(setup.host.replace(`{service}`, name))
    }
}

spec fn is_member(declared: Declarations, setup: Setup, name: Name) -> Bool {
  setup.local.has(name) or setup.shared.has(name) or declared.stand_ins.has(name)
}

spec fn is_placed(declared: Declarations, setup: Setup, name: Name, instance: Instance) -> Bool {
  home = home_of(declared, setup, name) else return false
  instance.origin == declared_origin(declared, setup, name)
    and is_at_home(declared, home, name, instance)
    and every variable: Variable {
      instance.settings.get(variable) == declared_setting(declared, setup, name, variable)
    }
    and if instance.origin is :local {
      declared.services.get(name) is some(service) and every capability: Name {
        instance.needs.get(capability) == service.needs.get(capability)
          and instance.providers.get(capability) == picked_provider(setup, name, capability)
      }
    } else {
      instance.needs.is_empty()
    }
}

spec fn lender_of(setup: Setup, name: Name) -> Name? { (try setup.shared.get(name)).lender }

spec fn declared_origin(declared: Declarations, setup: Setup, name: Name) -> Origin {
  if declared.stand_ins.has(name) { return :stand_in }
  if lender_of(setup, name) is some(lender) { return :borrowed(lender) }
  if setup.shared.has(name) { :hosted } else { :local }
}

// The environment that says where a service is.
spec fn home_of(declared: Declarations, setup: Setup, name: Name) -> Setup? {
  if lender_of(setup, name) is some(lender) { declared.environments.get(lender) } else { setup }
}

spec fn is_at_home(declared: Declarations, home: Setup, name: Name, instance: Instance) -> Bool {
  instance.host.text == addresses.usual_form(declared_host(home, name))
    and instance.is_third_party == (home.shared.get(name) is some(share) and share.is_third_party)
    and every capability: Name {
      instance.ports.get(capability) == declared_port(declared, home, name, capability)
        and instance.schemes.get(capability) == declared_scheme(declared, home, name, capability)
    }
}

spec fn declared_host(home: Setup, name: Name) -> [u8] {
  pattern = if home.shared.get(name) is some(share) {
    share.host else ""
  } else if home.overrides.get(name) is some(override) and override.host is some(host) {
    host
  } else {
    home.host
  }

  pattern.replace(`{service}`, name)
}

spec fn declared_port(declared: Declarations, home: Setup, name: Name, capability: Name) -> Port? {
  changed_port(home, name, capability) else usual_port(declared, name, capability)
}

spec fn changed_port(home: Setup, name: Name, capability: Name) -> Port? {
  if home.shared.get(name) is some(share) { return share.ports.get(capability) }
  (try home.overrides.get(name)).ports.get(capability)
}

spec fn usual_port(declared: Declarations, name: Name, capability: Name) -> Port? {
  if declared.stand_ins.get(name) is some(stand_in) { return stand_in.offers.get(capability) }
  (try declared.services.get(name)).offers.get(capability)
}

spec fn declared_scheme(
  declared: Declarations,
  home: Setup,
  name: Name,
  capability: Name,
) -> Scheme? {
  changed_scheme(home, name, capability) else usual_scheme(declared, name, capability)
}

spec fn changed_scheme(home: Setup, name: Name, capability: Name) -> Scheme? {
  if home.shared.get(name) is some(share) { return share.schemes.get(capability) }
  (try home.overrides.get(name)).schemes.get(capability)
}

spec fn usual_scheme(declared: Declarations, name: Name, capability: Name) -> Scheme? {
  if declared.stand_ins.get(name) is some(stand_in) { return stand_in.schemes.get(capability) }
  (try declared.services.get(name)).schemes.get(capability)
}

// An override's setting replaces the usual one of that name. A shared service has none.
spec fn declared_setting(
  declared: Declarations,
  setup: Setup,
  name: Name,
  variable: Variable,
) -> Template? {
  if setup.shared.has(name) { return none }
  if setup.overrides.get(name) is some(override) and override.settings.has(variable) {
    return override.settings.get(variable)
  }

  (try declared_service(declared, name)).settings.get(variable)
}

// A stand-in counts as a service that has no needs.
spec fn service_of(stand_in: StandIn) -> Service {
  Service { offers: stand_in.offers, schemes: stand_in.schemes, settings: stand_in.settings }
}

spec fn declared_service(declared: Declarations, name: Name) -> Service? {
  stand_in = declared.stand_ins.get(name) else return declared.services.get(name)
  service_of(stand_in)
}

spec fn picked_provider(setup: Setup, name: Name, capability: Name) -> Name? {
  (try setup.overrides.get(name)).providers.get(capability)
}

pub spec fn is_well_declared(declared: Declarations) -> Bool {
  keeps_file_rules(declared)
    and every name, _ in declared.environments { is_well_set_up(declared, name) }
}

spec fn keeps_file_rules(declared: Declarations) -> Bool {
  has_distinct_names(declared)
    and offers_every_optional_need(declared)
    and has_consistent_services(declared)
}

spec fn has_distinct_names(declared: Declarations) -> Bool {
  every name, _ in declared.stand_ins { not declared.services.has(name) }
}

// Going without is for a provider that an environment lacks, and not for one that doesn't exist.
spec fn offers_every_optional_need(declared: Declarations) -> Bool {
  every name, service in declared.services {
    every capability, need in service.needs {
      if need.is_optional and any _, setup in declared.environments { setup.local.has(name) } {
        has_provider(declared, name, capability)
      }
    }
  }
}

spec fn has_provider(declared: Declarations, consumer: Name, capability: Name) -> Bool {
  any name, service in declared.services { name != consumer and service.offers.has(capability) }
    or any _, stand_in in declared.stand_ins { stand_in.offers.has(capability) }
}

spec fn has_consistent_services(declared: Declarations) -> Bool {
  every _, service in declared.services { is_consistent(service) }
    and every _, stand_in in declared.stand_ins { is_consistent(service_of(stand_in)) }
}

spec fn is_consistent(service: Service) -> Bool {
  mentions_only_its_own(service, service.settings)
    and every capability, _ in service.schemes { service.offers.has(capability) }
}

spec fn mentions_only_its_own(service: Service, settings: Map<Variable, Template>) -> Bool {
  every _, template in settings {
    every piece in template.pieces {
      (if piece is :endpoint(:need, needed, _) { service.needs.has(needed) })
        and (if piece is :endpoint(:offer, offered, _) { service.offers.has(offered) })
    }
  }
}

spec fn is_well_set_up(declared: Declarations, name: Name) -> Bool {
  setup = declared.environments.get(name) else return false
  keeps_own_rules(declared, name, setup) and can_place_members(declared, setup)
}

spec fn can_place_members(declared: Declarations, setup: Setup) -> Bool {
  every member: Name {
    if is_member(declared, setup, member) { can_be_placed(declared, setup, member) }
  }
}

spec fn keeps_own_rules(declared: Declarations, name: Name, setup: Setup) -> Bool {
  (setup.is_production or (name != "production" and name != "prod"))
    and addresses.is_host(setup.host.replace(`{service}`, "a"))
    and (not setup.is_production or (setup.may_fake.is_empty() and not setup.moves_ports))
    and every capability in setup.may_fake {
      any _, stand_in in declared.stand_ins { stand_in.offers.has(capability) }
    }
    and every member, _ in setup.overrides {
      setup.local.has(member) or declared.stand_ins.has(member)
    }
}

spec fn can_be_placed(declared: Declarations, setup: Setup, name: Name) -> Bool {
  lender = lender_of(setup, name) else return is_settled_at_home(declared, setup, name)
  share = setup.shared.get(name) else return false
  is_listed_rightly(declared, setup, name)
    and share.host is none
    and share.ports.is_empty()
    and share.schemes.is_empty()
    and not share.is_third_party
    and can_lend(declared, setup, name, lender)
}

// A service is listed once, as local or as shared, and a stand-in never is.
spec fn is_listed_rightly(declared: Declarations, setup: Setup, name: Name) -> Bool {
  as_local = setup.local.count_of(name)
  if declared.stand_ins.has(name) { return as_local == 0 and not setup.shared.has(name) }
  declared.services.has(name) and as_local == if setup.shared.has(name) { 0 } else { 1 }
}

spec fn is_settled_at_home(declared: Declarations, home: Setup, name: Name) -> Bool {
  is_listed_rightly(declared, home, name)
    and (if home.shared.get(name) is some(share) { share.host is not none })
    and addresses.is_host(declared_host(home, name))
    and every capability: Name {
      if changed_port(home, name, capability) is not none
          or changed_scheme(home, name, capability) is not none {
        usual_port(declared, name, capability) is not none
      }
    }
    and every capability: Name {
      if not home.shared.has(name) and picked_provider(home, name, capability) is not none {
        not declared.stand_ins.has(name)
          and declared.services.get(name) is some(service)
          and service.needs.has(capability)
      }
    }
    and if not home.shared.has(name) and home.overrides.get(name) is some(override) {
      declared_service(declared, name) is some(service)
        and mentions_only_its_own(service, override.settings)
    }
}

spec fn can_lend(declared: Declarations, borrower: Setup, name: Name, lender: Name) -> Bool {
  home = declared.environments.get(lender) else return false
  not borrower.is_production
    and not home.is_production
    and (home.local.has(name) or home.shared.has(name))
    and lender_of(home, name) is none
    and is_settled_at_home(declared, home, name)
    and not addresses.is_loopback_host(declared_host(home, name))
}

// The harm that must never happen, whatever the rules for placing say. A borrowed service is one
// that its lender really has, at the same address, and neither of the two is production.
pub proof fn a_borrowed_service_is_the_lenders_own(
  declared: Declarations,
  borrower: Environment,
  lender: Environment,
  name: Name,
) {
  require is_well_declared(declared)
  require is_as_declared(declared, borrower), is_as_declared(declared, lender)

  claim if borrower.instances.get(name) is some(borrowed)
      and borrowed.origin == :borrowed(lender.name) {
    not borrower.is_production
      and not lender.is_production
      and lender.instances.get(name) is some(own)
      and own.origin is :local | :hosted
      and own.host.text == borrowed.host.text
      and own.is_third_party == borrowed.is_third_party
      and every capability: Name { own.ports.get(capability) == borrowed.ports.get(capability) }
      and every capability: Name {
        own.schemes.get(capability) == borrowed.schemes.get(capability)
      }
  }

  if borrower.instances.get(name) is some(borrowed) and borrowed.origin == :borrowed(lender.name) {
    spec setup = declared.environments[borrower.name]
    spec home = declared.environments[lender.name]
    prove is_placed(declared, setup, name, borrowed)
    prove is_well_set_up(declared, borrower.name)
    prove can_lend(declared, setup, name, lender.name)
    prove is_at_home(declared, home, name, borrowed)
    prove is_placed(declared, home, name, lender.instances[name])
    prove is_at_home(declared, home, name, lender.instances[name])
  }
}
