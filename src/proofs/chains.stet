// The terms and lemmas behind the claims in chains.stet.
part of chains

// The positions are those of the links for just these needs, each listed once.
spec fn lists_needs(links: [Link], positions: [Size], needs: [Need]) -> Bool {
  positions.all_distinct(position => position)
    and (every position in positions { position < links.size and needs.has(links[position].need) })
    and every need in needs {
      any position in positions { position < links.size and links[position].need == need }
    }
}

spec fn is_index_of(positions: Map<Need, Size>, links: [Link]) -> Bool {
  every need, position in positions { position < links.size and links[position].need == need }
}

spec fn Chains.has_needs_of(self, items: [Item]) -> Bool {
  @nodes.size == items.size
    and every id, node in @nodes { lists_needs(@links, node.needs, items[id].needs) }
}

// The link is tied both ways to each of the first `count` items that meets it.
spec fn Chains.has_providers(self, items: [Item], position: Int, count: Int) -> Bool {
  0 <= position < @links.size
    and count <= @nodes.size
    and count <= items.size
    and every id in 0..count {
      if items[id].meets(@links[position].need) {
        @links[position].providers.has(id) and @nodes[id].meets.has(position)
      }
    }
}

// It has the same needs, and has lost no provider.
spec fn Chains.extends(self, before: Chains) -> Bool {
  @links.size == before.links.size
    and @nodes.size == before.nodes.size
    and (every at, link in before.links {
      @links[at].need == link.need and every id in link.providers { @links[at].providers.has(id) }
    })
    and every id, node in before.nodes {
      @nodes[id].needs == node.needs and every at in node.meets { @nodes[id].meets.has(at) }
    }
}

// The item has a need that none of the working ones meets.
pub spec fn Chains.is_stuck(self, id: Int, working: [Size]) -> Bool {
  0 <= id < @nodes.size and any link in @nodes[id].needs { @is_unmet(link, working) }
}

spec fn Chains.is_unmet(self, link: Int, working: [Size]) -> Bool {
  every id in working { id < @nodes.size and not @nodes[id].meets.has(link) }
}

spec fn Queue.is_ready(self, id: Int) -> Bool {
  any entry in @ready.items() { entry.1 == id }
}

spec fn Queue.waits(self, id: Size, link: Size) -> Bool {
  @waiting_for.get(link) is some(ids) and ids.has(id)
}

spec fn Queue.holds_only(self, pool: [Size]) -> Bool {
  (every entry in @ready.items() { pool.has(entry.1) }) and every _, ids in @waiting_for {
    every id in ids { pool.has(id) }
  }
}

spec fn Queue.has_lined_up(self, chains: Chains, ids: [Size]) -> Bool {
  every id in ids {
    id < chains.nodes.size
      and @unmet_count.get(id) == chains.nodes[id].needs.size
      and (chains.nodes[id].needs.size > 0 or @is_ready(id))
      and every link in chains.nodes[id].needs { @waits(id, link) }
  }
}

spec fn Queue.links_left(self, chains: Chains, id: Size) -> Int {
  if id < chains.nodes.size {
    chains.nodes[id].needs.count(link => @waiting_for.has(link))
  } else {
    0
  }
}

spec fn Queue.is_counted(self, id: Size, most: Int) -> Bool {
  @unmet_count.get(id) is some(count) and 0 < count <= most
}

// Each item in the pool works, is ready, or waits for links that will count it down to zero.
spec fn Queue.accounts_for(self, chains: Chains, pool: [Size], working: [Size]) -> Bool {
  @holds_only(pool) and (every id in working { pool.has(id) }) and every id in pool {
    id < chains.nodes.size
      and (every link in chains.nodes[id].needs { @waits(id, link) or not @waiting_for.has(link) })
      and (working.has(id) or @is_ready(id) or @is_counted(id, @links_left(chains, id)))
  }
}

proof fn one_link_fewer(
  needs: [Size],
  before: Map<Size, List<Size>>,
  after: Map<Size, List<Size>>,
  met: Size,
) {
  require needs.all_distinct(link => link)
  require every link in needs { link == met or before.has(link) == after.has(link) }
  claim needs.count(link => after.has(link))
    >= needs.count(link => before.has(link)) - Int(needs.has(met))
}

// Every item of a traced plan comes to work, in any pool that has them all.
pub proof fn plans_start_up(
  chains: Chains,
  mission: Mission,
  pool: [Size],
  working: [Size],
  plan: [Size],
) {
  require chains.describes(mission.items), plans.is_traced(mission, plan)
  require every id in pool { working.has(id) or chains.is_stuck(id, working) }
  require every id in plan { pool.has(id) }
  claim every id in plan { working.has(id) }

  if plan.size > 0 {
    plans_start_up(chains, mission, pool, working, plan[..plan.size - 1])
  }
}

// Whatever meets a need of one of these items is among them.
pub spec fn Chains.has_all_providers(self, ids: [Size]) -> Bool {
  every id in ids {
    id < @nodes.size and every link in @nodes[id].needs {
      link < @links.size and every provider in @links[link].providers { ids.has(provider) }
    }
  }
}

// The item has a need that nothing in the pool meets, except members of the group.
spec fn Chains.waits_for(self, id: Size, pool: [Size], group: Set<Size>) -> Bool {
  id < @nodes.size and any link in @nodes[id].needs {
    link < @links.size
      and every each in @links[link].providers { group.has(each) or not pool.has(each) }
  }
}

spec fn Chains.blocks(
  self,
  pool: [Size],
  offers: [Size],
  choices: [Size],
  group: Set<Size>,
) -> Bool {
  (any offer in offers { group.has(offer) })
    and every id in group { choices.has(id) or @waits_for(id, pool, group) }
}

// An offer is in a group whose members, apart from the choices, all wait for the group.
pub spec fn Chains.is_bottleneck(self, pool: [Size], offers: [Size], choices: [Size]) -> Bool {
  any group: Set<Size> { @blocks(pool, offers, choices, group) }
}

// No item is in two groups, and those that are `left_out` are in none.
pub spec fn are_apart(groups: [List<Size>], left_out: [Size]) -> Bool {
  every id: Size {
    groups.count(group => group.has(id)) <= if left_out.has(id) { 0 } else { 1 }
  }
}

pub spec fn has_one_of_each(plan: [Size], groups: [List<Size>]) -> Bool {
  every group in groups {
    any id in group { plan.has(id) }
  }
}

pub proof fn plans_pass_bottleneck(
  chains: Chains,
  mission: Mission,
  pool: [Size],
  offers: [Size],
  choices: [Size],
  plan: [Size],
) {
  require chains.describes(mission.items), chains.is_bottleneck(pool, offers, choices)
  require plans.is_traced(mission, plan), has_all(plan, offers), every id in plan { pool.has(id) }
  claim any id in choices { plan.has(id) }

  prove every group: Set<Size> {
    if chains.blocks(pool, offers, choices, group) and every id in choices { not plan.has(id) } {
      every offer in offers { not group.has(offer) }
    }
  } by {
    plans_avoid_group(chains, mission, pool, group, plan)
  }
}

proof fn plans_avoid_group(
  chains: Chains,
  mission: Mission,
  pool: [Size],
  group: Set<Size>,
  plan: [Size],
) {
  require chains.describes(mission.items), plans.is_traced(mission, plan)
  require every id in plan {
    pool.has(id) and (not group.has(id) or chains.waits_for(id, pool, group))
  }

  claim every id in plan { not group.has(id) }

  if plan.size > 0 {
    plans_avoid_group(chains, mission, pool, group, plan[..plan.size - 1])
  }
}

spec fn Chains.has_followed(self, links: Set<Size>, found: Set<Size>) -> Bool {
  every link in links {
    link < @links.size and every id in @links[link].providers { found.has(id) }
  }
}

spec fn Chains.needs_only(self, id: Size, links: Set<Size>) -> Bool {
  id < @nodes.size and every link in @nodes[id].needs { links.has(link) }
}

proof fn all_followed(chains: Chains, links: Set<Size>, found: Set<Size>, ids: [Size]) {
  require chains.has_followed(links, found), every id in found { ids.has(id) }
  require every id in ids { chains.needs_only(id, links) }
  claim chains.has_all_providers(ids)
}

pub proof fn no_provider_is_missed(
  chains: Chains,
  mission: Mission,
  ids: [Size],
  user: Size,
  other: Size,
) {
  require chains.describes(mission.items),
    chains.has_all_providers(ids),
    ids.has(user),
    other < mission.items.size
  claim user < mission.items.size and every need in mission.items[user].needs {
    ids.has(other) or not mission.items[other].meets(need)
  }
}
