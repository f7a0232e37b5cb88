import ./declarations { Declarations, Need, Service }
import ./fixtures { declare, setup }
import ./placing
import ./planning

fn layout_of(declared: Declarations) -> Layout {
  arrange(planning.make_plan(placing.resolve(declared)).deployments[0])
}

test "the columns follow the startup list, and a wire has a lane in each that it crosses" {
  members = `"local": ["api"], "shared": {"pg": {"host": "db"}}, "may_fake": ["mail"]`
  layout = layout_of(declare([setup("dev", members)]))
  expect layout.titles == ["already running", "stage 1", "stage 2"]
  expect layout.cards.map((name, card) => "{name} {card.column}")
    == ["pg 0", "fake-mail 1", "api 2"]
  expect layout.routes[("api", "db")].lanes.map(lane => lane.column) == [1]
  expect layout.routes[("api", "mail")].lanes == []
}

test "a wire with nothing in its way is level" {
  route = layout_of(declare([setup("dev", `"local": ["api", "pg"]`)])).routes[("api", "db")]
  expect route.need.y == route.offer.y
}

test "an environment with no services has an empty layout" {
  expect layout_of(declare([setup("dev", `"local": []`)]))
    == Layout { titles: [], cards: Map(), routes: Map(), height: 0 }
}

type Member = a | b | c | d | e | f

// Each member offers its own name. A need for a later member is late, so there's no cycle.
fn web_of(needs: [(Member, Member)]) -> Declarations {
  var services = Map<Name, Service>()
  for member in Member.all {
    var service = Service {}
    service.offers[member.name] = 80
    for (consumer, provider) in needs {
      if consumer == member and provider != member {
        service.needs[provider.name] = Need { is_late: Int(provider) > Int(member) }
      }
    }

    services[member.name] = service
  }

  var declared = declare([setup("dev", `"local": []`)])
  declared.environments["dev"].local = services.keys()
  declared.services = services
  declared
}

test "every wire joins its two cards, and nothing overlaps" (needs: List<(Member, Member)>) {
  layout = layout_of(web_of(needs))
  expect layout.routes.size == Set.of(needs.filter(need => need.0 != need.1)).size

  var places = layout.cards.map((name, card) => ("card of {name}", card))
  for (consumer, provider), route in layout.routes {
    for (name, stop) in [(consumer, route.need), (provider, route.offer)] {
      card = layout.cards[name]
      expect stop.column == card.column and card.top < stop.y < card.top + card.height
    }

    // Gap n is to the left of column n. The wire gets from one gap to the next only by a lane.
    var gap = route.need.column
    for lane in route.lanes {
      expect lane.column == if route.doubles_back() { gap } else { gap - 1 }
      gap += if route.doubles_back() { 1 } else { -1 }
      places.push(("lane to {provider}", Card { column: lane.column, top: lane.y, height: 0 }))
    }

    expect gap == route.offer.column + 1
  }

  for (owner, place) in places {
    expect 0 <= place.top and place.top + place.height <= layout.height
    for (other_owner, other) in places {
      if owner != other_owner and place.column == other.column {
        expect place.top + place.height < other.top or other.top + other.height < place.top
      }
    }
  }
}
