// Says why an offer can't be made to work, even with every other offer and the whole catalog.
import graph
import ./chains { Chains, Progress }
import ../missions { Mission }
import ./stock { Shortage }
import ../supplies { Need }

// A need that nothing working meets. `providers` would meet it, but have unmet needs of their own.
pub data Unmet { need: Need, needed_by: List<Size>, providers: List<Size> }

pub type Reason = expired | unmet(Unmet) | circle(List<Size>) | short(Shortage)

// The offer has to be one for which there's no plan.
pub fn why_declined(mission: Mission, chains: Chains, offer: Size) -> List<Reason> {
  if stock.has_expired(mission.items[offer], mission.trip) { return [:expired] }

  // If there are chains, they all run short of something, and the preferred one stands for them.
  progress = chains.start_up(chains.upstream(offer))
  if chains.trace(progress, offer) is some(chain) { return shortages(mission, chain) }

  blocked = unmet_needs(chains, progress, offer)
  blocked.map(each => Reason.unmet(each)) + circles(blocked) + shortages(mission, [offer])
}

// What this equipment would be short of, even with every lot there is.
fn shortages(mission: Mission, equipment: [Size]) -> List<Reason> {
  lots = mission.ids_where(item => item.lot is not none)
  stock.shortages(mission, equipment + lots).map(shortage => :short(shortage))
}

// The offer's unmet needs, then those of the items that could have met them, and so on.
fn unmet_needs(chains: Chains, progress: Progress, offer: Size) -> List<Unmet> {
  blocked = graph.reachable([offer], id => {
    chains.unmet_links(progress, id).flat_map(link => chains.links[link].providers)
  })

  var by_link = Map<Size, Unmet>()
  for id in blocked {
    for position in chains.unmet_links(progress, id) {
      link = chains.links[position]
      edit unmet = by_link.get_or_insert_by(position, () => {
        Unmet { need: link.need, needed_by: [], providers: link.providers }
      })

      unmet.needed_by.push(id)
    }
  }

  by_link.values()
}

// Needs are nodes too, so that an item which waits for itself is on a cycle like any other.
type Waiting = item(Size) | need(Size)

fn circles(blocked: [Unmet]) -> List<Reason> {
  var edges = List<(Waiting, Waiting)>()
  for position, unmet in blocked {
    for id in unmet.needed_by { edges.push((:item(id), :need(position))) }
    for id in unmet.providers { edges.push((:need(position), :item(id))) }
  }

  nodes = Set.of(edges.flat_map(((from, to)) => [from, to])).keys()
  graph.strongly_connected_components(nodes, edges).filter(group => group.size > 1).map(group => {
    :circle(group.filter_map(node => if node is :item(id) { id } else { none }).sorted())
  })
}
