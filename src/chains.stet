// Follows chains of adapters and accessories from what works by itself up to an offer.
part proofs/chains

import graph
import ../missions { Item, Mission }
import ./plans { Plan, has_all }
import ../supplies { Need }

// Items with the same need share one link, so supplies are compared with it just once.
pub data Link { need: Need, providers: List<Size> }

// An item's needs and the needs that it meets, as positions in `links`.
pub data Node { needs: List<Size>, meets: List<Size>, preference: Int }

pub type Chains { pub readonly links: List<Link>, pub readonly nodes: List<Node> }
  claim every node in @nodes { node.needs.all_distinct(link => link) }

// The links and nodes have all of these items' needs, and all that meets them.
pub spec fn Chains.describes(self, items: [Item]) -> Bool {
  @has_needs_of(items)
    and every position in 0..@links.size { @has_providers(items, position, items.size) }
}

pub fn Chains.new(items: [Item]) -> Chains {
  claim result.describes(items)

  var chains = Chains.of_needs(items)
  for position in 0..chains.links.size {
    invariant every done in 0..position { chains.has_providers(items, done, items.size) }

    chains.find_providers(items, position)
  }

  chains
}

// Makes a link for each need, with no providers yet.
fn Chains.of_needs(items: [Item]) -> Chains {
  claim result.has_needs_of(items)

  var links = List<Link>(), positions = Map<Need, Size>()
  var nodes = List<Node>()
  for id, item in items {
    invariant nodes.size == id and is_index_of(positions, links)

    var needs = List<Size>()
    for at, need in item.needs {
      invariant is_index_of(positions, links) and lists_needs(links, needs, item.needs[..at])
      invariant every done, node in nodes { lists_needs(links, node.needs, items[done].needs) }

      position = positions.get_or_insert(need, links.size)
      if position == links.size { links.push(Link { need, providers: [] }) }
      needs.push_unique(position)
    }

    nodes.push(Node { needs, meets: [], preference: Int(item.source) })
  }

  Chains { links, nodes }
}

fn Chains.find_providers(edit self, items: [Item], position: Size) {
  proved require @has_needs_of(items) and position < @links.size
  claim @extends(old self) and @has_providers(items, position, items.size)

  for id, item in items {
    if item.meets(@links[position].need) {
      @links[position].providers.push(id)
      @nodes[id].meets.push(position)
    }
  }
}

// The offers, and every item that could be in a chain that leads to one.
pub fn Chains.upstream(self, offers: [Size]) -> List<Size> {
  claim has_all(result, offers) and @has_all_providers(result)

  var found = Set.of(offers), pending = copy offers, followed = Set<Size>()
  while pending.pop() is some(id) {
    invariant (every offer in offers { found.has(offer) }) and @has_followed(followed, found)
    invariant every each in found { pending.has(each) or @needs_only(each, followed) }

    for at, link in @nodes[id].needs {
      invariant (every offer in offers { found.has(offer) }) and @has_followed(followed, found)
      invariant every each in found {
        each == id or pending.has(each) or @needs_only(each, followed)
      }

      invariant every done in @nodes[id].needs[..at] { followed.has(done) }

      if followed.add(link) { visit(@links[link].providers, edit found, edit pending) }
    }
  }

  ids = found.keys().sorted()
  proof all_followed(self, followed, found, ids)
  ids
}

// Adds the items that aren't reached yet, and leaves them to be looked at. graph.reachable would do
// for these searches, but its claims don't help with a closure that could panic.
pub fn visit(ids: [Size], edit reached: Set<Size>, edit pending: List<Size>) {
  claim every id: Size { reached.has(id) == ((old reached).has(id) or ids.has(id)) }
  claim every id in old pending { pending.has(id) }
  claim every id in reached { (old reached).has(id) or pending.has(id) }

  for id in ids {
    if reached.add(id) { pending.push(id) }
  }
}

// The items that work, in the order that they came to, and the first to meet each link.
pub data Progress { working: List<Size>, provider_of: Map<Size, Size> }

// Starts from the items that need nothing, and adds each one whose needs are all met, so a circle
// never gets started. Items that we have go before those that we'd have to get.
pub fn Chains.start_up(self, pool: [Size]) -> Progress {
  claim every id in result.working { pool.has(id) }
  claim every id in pool { result.working.has(id) or @is_stuck(id, result.working) }

  var progress = Progress { working: [], provider_of: Map() }
  var queue = Queue(self, pool)
  while queue.ready.pop((a, b) => a < b) is some((_, id)) {
    invariant queue.accounts_for(self, pool, progress.working)
    invariant every link, _ in queue.waiting_for { @is_unmet(link, progress.working) }

    spec before = progress.working
    progress.working.push(id)
    for at, link in @nodes[id].meets {
      invariant queue.accounts_for(self, pool, progress.working)
        and progress.working == before + [id]
      invariant every other, _ in queue.waiting_for {
        @is_unmet(other, before) and not @nodes[id].meets[..at].has(other)
      }

      if queue.meet(self, link, proof_only(pool), proof_only(progress.working)) {
        progress.provider_of[link] = id
      }
    }
  }

  progress
}

// The items that wait for each link, how many links each still waits for, and those that are ready.
data Queue {
  waiting_for: Map<Size, List<Size>>,
  unmet_count: Map<Size, Int>,
  ready: Heap<(Int, Size)>,
}

fn Queue.new(chains: Chains, pool: [Size]) -> Queue {
  claim result.accounts_for(chains, pool, [])

  var queue = Queue { waiting_for: Map(), unmet_count: Map(), ready: Heap() }
  for at, id in pool {
    invariant queue.has_lined_up(chains, pool[..at]) and queue.holds_only(pool)

    node = chains.nodes[id]
    queue.unmet_count[id] = node.needs.size
    if node.needs.is_empty() { queue.ready.push((node.preference, id), (a, b) => a < b) }
    for done, link in node.needs {
      invariant queue.has_lined_up(chains, pool[..at]) and queue.holds_only(pool)
      invariant every each in node.needs[..done] { queue.waits(id, each) }

      queue.waiting_for.get_or_insert(link, []).push(id)
    }
  }

  queue
}

// Tells those that wait for this link that it's met. Returns false if none did.
fn Queue.meet(
  edit self,
  chains: Chains,
  link: Size,
  pool: ProofOnly<[Size]>,
  working: ProofOnly<[Size]>,
) -> Bool {
  proved require @accounts_for(chains, pool, working)
  claim @accounts_for(chains, pool, working)
  claim every other, _ in @waiting_for { other != link and (old self).waiting_for.has(other) }

  waiting = @waiting_for.swap_remove(link) else return false
  prove every id in pool {
    @links_left(chains, id) >= (old self).links_left(chains, id) - Int(waiting.has(id))
  } by {
    one_link_fewer(chains.nodes[id].needs, (old self).waiting_for, @waiting_for, link)
  }

  for at, next in waiting {
    invariant @holds_only(pool)
    invariant every id in pool {
      working.has(id)
        or @is_ready(id)
        or @is_counted(id, @links_left(chains, id) + Int(waiting[at..].has(id)))
    }

    edit count = @unmet_count.get(next) else panic("every item in the pool is counted")
    count -= 1
    if count == 0 {
      @ready.push((chains.nodes[next].preference, next), (a, b) => a < b)
    }
  }

  true
}

// Returns the offers and the items that they rely on, in order, or none if one didn't come to work.
pub fn Chains.trace(self, progress: Progress, offers: [Size]) -> Plan? {
  claim (result is not none) == has_all(progress.working, offers)
  claim if result is some(chain) {
    has_all(chain, offers) and every id in chain { progress.working.has(id) }
  }

  if not offers.all(offer => progress.working.has(offer)) { return none }

  relied_on = graph.reachable(offers, id => @nodes[id].needs.map(link => {
    progress.provider_of.get(link) else panic("a working item's needs are met")
  }))

  progress.working.filter(id => relied_on.has(id))
}

pub fn Chains.unmet_links(self, progress: Progress, id: Size) -> List<Size> {
  @nodes[id].needs.filter(link => not progress.provider_of.has(link))
}

// Returns items that aren't in `given`, and of which every chain in the pool has at least one, with
// the preferred ones first. Returns none if the offers work with just `given`, which has them.
//
// It picks one of an offer's unmet needs, and takes all its providers. A provider that's given has
// an unmet need of its own, and is replaced in the same way.
pub fn Chains.bottleneck(self, pool: [Size], given: [Size], offers: [Size]) -> List<Size>? {
  claim if result is some(choices) { @is_bottleneck(pool, offers, choices) }
  claim if result is some(choices) {
    choices.all_distinct(id => id)
      and every id in choices { not given.has(id) and (offers.has(id) or pool.has(id)) }
  }

  progress = @start_up(given)
  offer = try offers.first_where(each => not progress.working.has(each))

  in_pool = Set.of(pool)
  is_given = Set.of(given)
  var reached = Set.of([offer]), pending: List<Size> = [offer]
  while pending.pop() is some(id) {
    invariant reached.has(offer) and every each in reached { each == offer or pool.has(each) }
    invariant every each in reached {
      pending.has(each) or not given.has(each) or @waits_for(each, pool, reached)
    }

    if is_given.has(id) {
      visit(@fewest_providers(progress, in_pool, id), edit reached, edit pending)
    }
  }

  choices =
    reached.keys().filter(id => not is_given.has(id)).sorted_by(id => (@nodes[id].preference, id))
  prove @blocks(pool, offers, choices, reached)
  choices
}

// Takes one bottleneck after another, until the offers would work. So it returns groups of items
// that aren't in `given`, with none in two groups, and every chain in the pool has one of each.
// Returns none if there's no chain.
pub fn Chains.needed_groups(
  self,
  mission: ProofOnly<Mission>,
  pool: [Size],
  given: [Size],
  offers: [Size],
) -> List<List<Size>>? {
  proved require @describes(mission.items)
  claim if result is some(groups) { are_apart(groups, given) }
  claim every plan: Plan {
    if plans.is_traced(mission, plan) and has_all(plan, offers) and has_all(pool, plan) {
      result is some(groups) and has_one_of_each(plan, groups)
    }
  }

  var counted = copy given, groups = List<List<Size>>()
  while @bottleneck(pool, counted, offers) is some(group) {
    invariant has_all(counted, given) and every id: Size {
      groups.count(each => each.has(id))
        <= if counted.has(id) and not given.has(id) { 1 } else { 0 }
    }

    prove every plan: Plan {
      if plans.is_traced(mission, plan) and has_all(plan, offers) and has_all(pool, plan) {
        any id in group { plan.has(id) }
      }
    } by {
      plans_pass_bottleneck(self, mission, pool, offers, group, plan)
    }

    if group.is_empty() { return none }
    counted += group
    groups.push(group)
  }

  groups
}

// The providers in the pool of whichever of this item's unmet needs has the fewest.
fn Chains.fewest_providers(self, progress: Progress, in_pool: Set<Size>, id: Size) -> List<Size> {
  claim every each in result { in_pool.has(each) }
  claim id < @nodes.size and any link in @nodes[id].needs {
    link < @links.size
      and every each in @links[link].providers { result.has(each) or not in_pool.has(each) }
  }

  link = @unmet_links(progress, id)
      .min_by(each => @links[each].providers.count(provider => in_pool.has(provider)))
    else panic("an item that doesn't work has an unmet need")
  @links[link].providers.filter(provider => in_pool.has(provider))
}
