// Follows chains of adapters and accessories from what works by itself up to an offer.
import graph
import ./missions { Item }
import ./plans { Plan }
import ./supplies { Need }

// Items with the same need share one link, so supplies are compared with it just once.
pub data Link { need: Need, providers: List<Size> }

// An item's needs and the needs that it meets, as positions in `links`.
pub data Node { needs: List<Size>, meets: List<Size>, preference: Int }

pub type Chains { pub readonly links: List<Link>, pub readonly nodes: List<Node> }

pub fn Chains.new(items: [Item]) -> Chains {
  var links = List<Link>(), positions = Map<Need, Size>()
  var nodes = items.map(item => Node { needs: [], meets: [], preference: Int(item.source) })
  for id, item in items {
    for need in item.needs {
      position = positions.get_or_insert(need, links.size)
      if position == links.size { links.push(Link { need, providers: [] }) }
      nodes[id].needs.push_unique(position)
    }
  }

  for position, edit link in links {
    for id, item in items {
      if item.meets(link.need) {
        link.providers.push(id)
        nodes[id].meets.push(position)
      }
    }
  }

  Chains { links, nodes }
}

// The offer, and every item that could be in a chain that leads to it.
pub fn Chains.upstream(self, offer: Size) -> List<Size> {
  links = graph.reachable(@nodes[offer].needs, link => {
    @links[link].providers.flat_map(id => @nodes[id].needs)
  })

  var found = Set.of([offer])
  for link in links { found.extend(@links[link].providers) }
  found.keys().sorted()
}

// The items that work, in the order that they came to, and the first to meet each link.
pub data Progress { working: List<Size>, provider_of: Map<Size, Size> }

// Starts from the items that need nothing, and adds each one whose needs are all met, so a circle
// never gets started. Items that we have go before those that we'd have to get.
pub fn Chains.start_up(self, pool: [Size]) -> Progress {
  var progress = Progress { working: [], provider_of: Map() }
  var waiting_for = Map<Size, List<Size>>(), unmet_count = Map<Size, Int>()
  var ready = Heap<(Int, Size)>()
  for id in pool {
    node = @nodes[id]
    unmet_count[id] = node.needs.size
    for link in node.needs { waiting_for.get_or_insert(link, []).push(id) }
    if node.needs.is_empty() { ready.push((node.preference, id), (a, b) => a < b) }
  }

  while ready.pop((a, b) => a < b) is some((_, id)) {
    progress.working.push(id)
    for link in @nodes[id].meets {
      waiting = waiting_for.swap_remove(link) else continue
      progress.provider_of[link] = id
      for next in waiting {
        edit count = unmet_count.get(next) else panic("every item in the pool is counted")
        count -= 1
        if count == 0 { ready.push((@nodes[next].preference, next), (a, b) => a < b) }
      }
    }
  }

  progress
}

// Returns the offer and the items that it relies on, in order, or none if it didn't come to work.
pub fn Chains.trace(self, progress: Progress, offer: Size) -> Plan? {
  if not progress.working.has(offer) { return none }

  relied_on = graph.reachable([offer], id => @nodes[id].needs.map(link => {
    progress.provider_of.get(link) else panic("a working item's needs are met")
  }))

  progress.working.filter(id => relied_on.has(id))
}

pub fn Chains.unmet_links(self, progress: Progress, id: Size) -> List<Size> {
  @nodes[id].needs.filter(link => not progress.provider_of.has(link))
}

// Returns items that aren't in `given`, and of which every chain in the pool has at least one, with
// the preferred ones first. Returns none if the offer works with just `given`, which includes it.
//
// It picks one of the offer's unmet needs, and takes all its providers. A provider that's given has
// an unmet need of its own, and is replaced in the same way.
pub fn Chains.bottleneck(self, pool: [Size], given: [Size], offer: Size) -> List<Size>? {
  progress = @start_up(given)
  if progress.working.has(offer) { return none }

  in_pool = Set.of(pool)
  is_given = Set.of(given)
  reached = graph.reachable([offer], id => {
    if not is_given.has(id) { return [] }
    providers = @unmet_links(progress, id)
      .map(link => @links[link].providers.filter(each => in_pool.has(each)))
    providers.min_by(ids => ids.size) else panic("an item that doesn't work has an unmet need")
  })

  reached.keys().filter(id => not is_given.has(id)).sorted_by(id => (@nodes[id].preference, id))
}
