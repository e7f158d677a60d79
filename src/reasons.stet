// Says why an offer can't be made to work, or several can't together, even with every other offer
// and the whole catalog.
import big { Nat }
import graph
import ./chains { Chains, Progress }
import ../missions { Mission }
import ./plans { Plan }
import ./search { Search }
import ./stock { Shortage }
import ../supplies { Need, Watts }
import ./tallies
import ./wiring

// A need that nothing working meets. `providers` would meet it, but have unmet needs of their own.
pub data Unmet { need: Need, needed_by: List<Size>, providers: List<Size> }

// What an outlet is asked for, and what it has. `supply` is its position in the provider's
// `provides`, and `users` are plugged straight into it. `wanted` can be of any size, since each
// adapter that has two cords doubles a draw.
pub data OutletLoad {
  provider: Size,
  supply: Size,
  users: List<Size>,
  wanted: Nat,
  provided: Watts,
}

pub type Reason =
  | expired
  | unmet(Unmet)
  | circle(List<Size>)
  | overload(OutletLoad)
  | short(Shortage)

// The offer has to be one for which there's no plan.
pub fn why_declined(planner: Search, offer: Size) -> List<Reason> {
  mission = planner.mission
  chains = planner.chains
  if stock.has_expired(mission.items[offer], mission.trip) { return [:expired] }

  // If there are chains, they all overload an outlet or run short, and the preferred one stands for
  // them. No outlet is blamed if the search finds a way to plug in the whole of it.
  progress = chains.start_up(chains.upstream([offer]))
  if chains.trace(progress, [offer]) is some(chain) {
    has_power = wiring.find(mission, chains, chain, [offer])?.plan.size == chain.size
    overloads = if has_power { [] } else { plug_in(mission, chain, chain).overloads }
    return without_needless(planner, [offer], overloads + shortages(mission, chain))
  }

  blocked = unmet_needs(chains, progress, offer)
  blocked.map(each => Reason.unmet(each)) + circles(blocked) + shortages(mission, [offer])
}

// Each of the offers has to work alone, and there has to be no plan for them all.
pub fn why_they_clash(planner: Search, offers: [Size]) -> List<Reason> {
  mission = planner.mission
  chains = planner.chains

  // What gives power is set up first, so that no outlet is blamed while a later one stands idle.
  working = chains.start_up(chains.upstream(offers)).working
  early = chains.start_up(working.filter(id => mission.items[id].gives_power())).working
  way = plug_in(mission, early + working.filter(id => not early.has(id)), offers)

  // With enough stock, it can only be power that they lack, and there's no need to search again.
  short = shortages(mission, way.chain)
  if not short.is_empty() and wiring.find(mission, chains, working, offers) is some(powered) {
    return without_needless(planner, offers, shortages(mission, powered.plan))
  }

  // No amount of stock would get them plugged in, so none of these lines is needless.
  way.overloads + short
}

// If enough of the consumables on the other lines would make the offers work, a line is needless.
// The way that would then work takes this one's place, and has fewer lines, which are all
// shortages.
fn without_needless(planner: Search, offers: [Size], take first: List<Reason>) -> List<Reason> {
  var lines = first
  while chain_that_spares_a_line(planner, offers, lines) is some(chain) {
    lines = shortages(planner.mission, chain)
  }

  lines
}

fn chain_that_spares_a_line(planner: Search, offers: [Size], lines: [Reason]) -> Plan? {
  named = lines.filter_map(consumable_named)
  for spared in Set.of(lines.map(consumable_named)) {
    others = named.filter(consumable => spared != consumable)
    if not others.is_empty() and planner.chain_given_plenty(offers, others) is some(chain) {
      return chain
    }
  }

  none
}

fn consumable_named(line: Reason) -> Text? {
  if line is :short(shortage) { shortage.balance.consumable } else { none }
}

// One way of setting up some items: all that it relies on, and the outlets that it overloads.
data Way { chain: List<Size>, overloads: List<Reason> }

// Gives each need the first supply before it in `order` that has room, or else the first that meets
// it. It goes back from the end, so that an item's draws are all known before it's plugged in.
fn plug_in(mission: Mission, order: [Size], wanted: [Size]) -> Way {
  var outlets = order.flat_map(id => idle_outlets(mission, id)), relied_on = Set.of(wanted)
  for step, user in reverse order {
    if not relied_on.has(user) { continue }
    var carried = Nat.zero()
    for outlet in outlets {
      if outlet.provider == user { carried = carried.add(outlet.wanted) }
    }

    earlier = Set.of(order[..step])
    for need in mission.items[user].needs {
      watts = if need is :power(power) {
        carried.add(Nat.from_u64(u64(power.watts)))
      } else {
        Nat.zero()
      }

      options = List
        .filled_by(outlets.size, at => at)
        .filter(at => earlier.has(outlets[at].provider) and outlets[at].meets(mission, need))
      chosen = options.first_where(at => outlets[at].has_room_for(watts)) else options[0]
      outlets[chosen].wanted = outlets[chosen].wanted.add(watts)
      outlets[chosen].users.push_unique(user)
      relied_on.add(outlets[chosen].provider)
    }
  }

  Way {
    chain: order.filter(id => relied_on.has(id)),
    overloads: outlets
      .filter(outlet => not outlet.has_room_for(Nat.zero()))
      .sorted_by(outlet => (outlet.provider, outlet.supply))
      .map(outlet => :overload(OutletLoad { ..outlet, users: outlet.users.sorted() })),
  }
}

fn idle_outlets(mission: Mission, provider: Size) -> List<OutletLoad> {
  supplies = mission.items[provider].provides
  List.filled_by(supplies.size, supply => {
    OutletLoad {
      provider,
      supply,
      users: [],
      wanted: Nat.zero(),
      provided: supplies[supply].watts(),
    }
  })
}

fn OutletLoad.meets(self, mission: Mission, need: Need) -> Bool {
  mission.items[@provider].provides[@supply].meets(need)
}

fn OutletLoad.has_room_for(self, watts: Nat) -> Bool {
  @wanted.add(watts).compare(Nat.from_u64(u64(@provided))) <= 0
}

// What this equipment would be short of, even with every box of every lot.
fn shortages(mission: Mission, equipment: [Size]) -> List<Reason> {
  stock.shortages(mission, equipment + tallies.every_box(mission)).map(shortage => :short(shortage))
}

// The offer's unmet needs, then those of the items that could have met them, and so on.
fn unmet_needs(chains: Chains, progress: Progress, offer: Size) -> List<Unmet> {
  blocked = graph.reachable([offer], id => {
    chains.unmet_links(progress, id).flat_map(link => chains.links[link].providers)
  })

  var by_link = Map<Size, Unmet>()
  for id in blocked {
    for position in chains.unmet_links(progress, id) {
      link = chains.links[position]
      edit unmet = by_link.get_or_insert_by(position, () => {
        Unmet { need: link.need, needed_by: [], providers: link.providers }
      })

      unmet.needed_by.push(id)
    }
  }

  by_link.values()
}

// Needs are nodes too, so that an item which waits for itself is on a cycle like any other.
type Waiting = item(Size) | need(Size)

fn circles(blocked: [Unmet]) -> List<Reason> {
  var edges = List<(Waiting, Waiting)>()
  for position, unmet in blocked {
    for id in unmet.needed_by { edges.push((:item(id), :need(position))) }
    for id in unmet.providers { edges.push((:need(position), :item(id))) }
  }

  nodes = Set.of(edges.flat_map(((from, to)) => [from, to])).keys()
  graph.strongly_connected_components(nodes, edges).filter(group => group.size > 1).map(group => {
    :circle(group.filter_map(node => if node is :item(id) { id } else { none }).sorted())
  })
}
