// Decides where everything goes in an environment's diagram.
//
// Each service is a card, and each startup stage is a column of cards. A wire leaves a need on the
// left of one card, and enters an offer on the right of another. In each column that it crosses it
// has a lane between the cards, which it shares with the other wires to the same offer.
import ./declarations { Name }
import ./environments { Instance }
import ./startup { Deployment }

pub const row_height = 20
pub const heading_height = 44
const spacing = 16
const tidying_rounds = 8

pub data Card { column: Int, top: Int, height: Int }
pub data Stop { column: Int, y: Int }
pub data Route { need: Stop, lanes: List<Stop>, offer: Stop }

pub data Layout {
  titles: List<Text>,  // one for each column
  cards: Map<Name, Card>,
  routes: Map<(Name, Name), Route>,  // by consumer and capability
  height: Int,
}

// Only a late need can have a provider that isn't to its left. Its wire turns around twice.
pub fn Route.doubles_back(self) -> Bool { @offer.column >= @need.column }

// Below its heading, a card has a row for each offer and then one for each need. These give the
// middle of a row, measured from the top of the card.
pub fn offer_offset(instance: Instance, capability: Name) -> Int {
  row_offset(instance.ports.keys().find(capability) else panic("the service offers it"))
}

pub fn need_offset(instance: Instance, capability: Name) -> Int {
  index = instance.needs.keys().find(capability) else panic("the service needs it")
  row_offset(instance.ports.size + index)
}

fn row_offset(row: Int) -> Int { heading_height + row * row_height + row_height / 2 }

pub fn arrange(deployment: Deployment) -> Layout {
  instances = deployment.wiring.environment.instances
  groups = titled_groups(deployment)
  var board = Board { columns: List.filled(groups.size, List<Int>()) }
  var cards = Map<Name, Int>()
  for column, (_, names) in groups {
    for name in names {
      rows = instances[name].ports.size + instances[name].needs.size
      cards[name] = board.add(column, row_offset(rows))
    }
  }

  var paths = Map<(Name, Name), List<Anchor>>()
  for (consumer, capability), binding in deployment.wiring.bindings {
    provider = binding.provider
    need = Anchor { slot: cards[consumer], offset: need_offset(instances[consumer], capability) }
    offer = Anchor { slot: cards[provider], offset: offer_offset(instances[provider], capability) }
    paths[(consumer, capability)] = board.connect(need, offer)
  }

  board.tidy()
  Layout {
    titles: groups.map(((title, _)) => title),
    cards: Map.of_pairs(cards.map((name, slot) => (name, board.slots[slot].place))),
    routes: Map.of_pairs(paths.map((need, path) => (need, board.route(path)))),
    height: board.slots.map(slot => slot.place.top + slot.place.height).max() else 0,
  }
}

fn titled_groups(deployment: Deployment) -> List<(Text, List<Name>)> {
  var groups = List<(Text, List<Name>)>()
  running = deployment.already_running()
  if not running.is_empty() { groups.push(("already running", running)) }
  for index, names in deployment.stages() { groups.push(("stage {index + 1}", names)) }
  groups
}

// A slot holds a card, or a lane, which has no height. Slots are known by their positions in
// `slots`.
type Board {
  slots: List<Slot> = [],
  columns: List<List<Int>>,
  lanes: Map<(Int, Anchor), Int> = Map(),  // by column and offer
}

type Slot { place: Card, links: List<Link> = [] }
data Anchor { slot: Int, offset: Int }

// A piece of wire, from this far below the top of a slot.
type Link { offset: Int, to: Anchor }

fn Board.add(edit self, column: Int, height: Int) -> Int {
  @columns[column].push(@slots.size)
  @slots.push(Slot { place: Card { column, top: 0, height } })
  @slots.size - 1
}

fn Board.stop(self, anchor: Anchor) -> Stop {
  place = @slots[anchor.slot].place
  Stop { column: place.column, y: place.top + anchor.offset }
}

// Returns the wire's path, which is the need, any lanes, and the offer.
fn Board.connect(edit self, need: Anchor, offer: Anchor) -> List<Anchor> {
  first = @stop(need).column
  last = @stop(offer).column
  var path: List<Anchor> = [need]
  if last < first {
    for column in reverse last + 1..first { path.push(@lane(column, offer)) }
  } else {
    for column in first..=last { path.push(@lane(column, offer)) }
  }

  path.push(offer)
  for index in 1..path.size {
    (from, to) = (path[index - 1], path[index])
    @slots[from.slot].links.push_unique(Link { offset: from.offset, to })
    @slots[to.slot].links.push_unique(Link { offset: to.offset, to: from })
  }

  path
}

fn Board.lane(edit self, column: Int, offer: Anchor) -> Anchor {
  slot = @lanes.get((column, offer)) else @add(column, 0)
  @lanes[(column, offer)] = slot
  Anchor { slot, offset: 0 }
}

fn Board.route(self, path: [Anchor]) -> Route {
  stops = path.map(anchor => @stop(anchor))
  Route { need: stops[0], lanes: stops[1..stops.size - 1], offer: stops[stops.size - 1] }
}

// Straightens the wires by settling the columns back and forth, and then moves the top to 0.
fn Board.tidy(edit self) {
  for _ in 0..tidying_rounds {
    for column in 0..@columns.size { @settle(column) }
    for column in reverse 0..@columns.size { @settle(column) }
  }

  highest = @slots.map(slot => slot.place.top).min() else return
  for edit slot in @slots { slot.place.top -= highest }
}

// Moves a column's slots toward where their wires would be level. Those that would overlap are
// pushed down in one arrangement and up in another, and the average of the two has no overlaps.
fn Board.settle(edit self, column: Int) {
  order = @columns[column].sorted_by(slot => @level_top(slot) + @slots[slot].place.height / 2)
  room = order.map(slot => @slots[slot].place.height + spacing)
  var lowered = order.map(slot => @level_top(slot)), raised = copy lowered
  for i in 1..order.size { lowered[i] = max(lowered[i], lowered[i - 1] + room[i - 1]) }
  for i in reverse 1..order.size { raised[i - 1] = min(raised[i - 1], raised[i] - room[i - 1]) }
  for i, slot in order {
    @slots[slot].place.top = (lowered[i] + raised[i]).floor_div(2)
  }
}

fn Board.level_top(self, slot: Int) -> Int {
  links = @slots[slot].links
  if links.is_empty() { return @slots[slot].place.top }
  links.sum(link => @stop(link.to).y - link.offset).floor_div(links.size)
}
