// An environment once its services have been placed, which is what all the later steps work on.
import ./addresses { Address, Host, Port }
import ./declarations { Name, Need, Scheme, Variable }
import ./templates { Template }

pub type Origin =
  | local           // started by this environment
  | hosted          // already running, at a host that this environment names
  | borrowed(Name)  // already running, in that other environment
  | stand_in        // a fake, which is started only if something is wired to it

// A service as one environment sees it.
pub data Instance {
  origin: Origin,
  host: Host,
  ports: Map<Name, Port>,  // for each capability that it offers
  schemes: Map<Name, Scheme> = Map(),
  is_third_party: Bool = false,
  needs: Map<Name, Need> = Map(),             // empty unless it's local
  providers: Map<Name, Name> = Map(),         // those that were picked by hand, by capability
  settings: Map<Variable, Template> = Map(),  // empty if it's shared
}

// One environment's new ports, by the service and the port that's declared. So all that a service
// offers on one port moves together.
pub type Moves = Map<(Name, Port), Port>

pub data Environment {
  name: Name,
  is_production: Bool,
  may_fake: List<Name>,
  instances: Map<Name, Instance>,
  given_hosts: Map<Name, Host>,  // what its {service} gives each name in the file, listed or not
  moves: Moves = Map(),          // how its local services came by the ports that they have
}

pub fn Instance.address(self, capability: Name) -> Address? {
  Address { host: @host, port: try @ports.get(capability) }
}

// Each address once, however many capabilities are offered on it.
pub fn Instance.addresses(self) -> List<Address> {
  claim every address: Address {
    result.has(address)
      == (address.host == @host and any _, port in @ports { port == address.port })
  }

  Set.of(@ports.values()).keys().map(port => Address { host: @host, port })
}

pub fn Origin.is_started_here(self) -> Bool { self is :local | :stand_in }

// The environment that starts the service or says where it is, which is `environment` itself unless
// that has borrowed it.
pub fn Origin.home(self, environment: Name) -> read Name {
  if self is :borrowed(lender) { lender } else { environment }
}

pub fn Origin.describe(self) -> Text {
  match self {
    :local => "local"
    :hosted => "shared"
    :borrowed(lender) => "shared from {lender}"
    :stand_in => "stand-in"
  }
}
