// Finds what the declarations say about a port that a move has made untrue.
import ./declarations { Name }
import ./environments as placing { Environment, Instance }

// A share still leads to the service if that's the one it names, and hasn't come to if it isn't.
spec fn is_unaffected(name: Name, share: Instance, mover_name: Name, mover: Instance) -> Bool {
  every capability, before in mover.declared_ports {
    if mover.ports.get(capability) is some(after) and after != before {
      every _, port in share.ports { port != if name == mover_name { before } else { after } }
    }
  }
}

spec fn is_not_misled(ours: Environment, theirs: Environment) -> Bool {
  every name, share in ours.instances {
    every mover_name, mover in theirs.instances {
      if share.origin is :hosted
          and mover.origin is :local
          and share.host.is_same(mover.host)
          and not mover.host.differs_by_environment() {
        is_unaffected(name, share, mover_name, mover)
      }
    }
  }
}

pub spec fn misleads_no_share(environments: [Environment]) -> Bool {
  every ours in environments {
    every theirs in environments { ours.name == theirs.name or is_not_misled(ours, theirs) }
  }
}
