// Rules out a grid whose loads are too much for its outlets, whichever adapters they go through.
// Without this, the search would try every route for every load before it gave up.
import ./chains { Chains }
import ./grids { Grid }
import ../missions { Mission }
import ./packing { Load }

// Groups of items that draw power. Every plan from the pool has at least one of each.
pub fn unavoidable_users(
  mission: Mission,
  links: Chains,
  pool: [Size],
  offer: Size,
) -> List<List<Size>> {
  var given =
    pool.filter(id => id == offer or not mission.items[id].needs.any(need => need is :power(_)))
  var groups = List<List<Size>>()
  while links.bottleneck(pool, given, offer) is some(group) {
    if group.is_empty() { panic("the pool has a chain for the offer") }
    given += group
    groups.push(group)
  }

  groups
}

// Where a load goes from an outlet: on to an inlet of the outlet's item, or no further, in which
// case it's counted against one of a list of limits.
type Hop = onward(Size) | limit(Size)

// Whether the loads that the plan can't avoid are too much for the sources of power, or on the way
// there for the adapters among which one of the `suspects`, which are inlets, has to choose.
pub fn are_too_great(grid: Grid, groups: [List<Size>], suspects: [Size]) -> Bool {
  choices = unavoidable_inlets(grid, groups)
  feeds = grid.feeds()
  if overflow(grid, choices, hops_to(grid, feeds, [], false)) { return true }

  layers =
    Set.of(suspects.map(at => grid.inlets[at].options.filter(option => feeds[option] is not none)))
  for layer in layers {
    for is_by_cord in [false, true] {
      if not layer.is_empty() and overflow(grid, choices, hops_to(grid, feeds, layer, is_by_cord)) {
        return true
      }
    }
  }

  false
}

// Loads go on through every adapter's outlet but those in `layer`. There they count against the
// outlet, or else against the adapter's cord, which all of its outlets share.
fn hops_to(grid: Grid, feeds: [Size?], layer: [Size], is_by_cord: Bool) -> List<Hop> {
  List.filled_by(feeds.size, outlet => match feeds[outlet] {
    some(feed) if not layer.has(outlet) => :onward(feed)
    some(feed) if is_by_cord => :limit(grid.outlets.size + feed)
    else => :limit(outlet)
  })
}

fn overflow(grid: Grid, choices: [List<Size>], hops: [Hop]) -> Bool {
  limits =
    grid.outlets.map(outlet => outlet.room) + grid.inlets.map(inlet => grid.spare_watts(inlet))
  loads = choices.map(inlets => load_of(grid, hops, inlets))
  not packing.can_pack(loads.sorted_by(load => (-load.outlets.size, load.watts)), limits)
}

// Lists of inlets, with none in two lists. Every plan has an inlet from each.
fn unavoidable_inlets(grid: Grid, groups: [List<Size>]) -> List<List<Size>> {
  var choices = List<List<Size>>()
  for at, inlet in grid.inlets {
    if inlet.is_power and grid.sure.has(inlet.user) { choices.push([at]) }
  }

  for group in groups {
    inlets = group.filter_map(id => grid.main_inlet(id))
    if inlets.size == group.size and not choices.any(other => other.any(at => inlets.has(at))) {
      choices.push(inlets)
    }
  }

  choices.filter(inlets => inlets.all(at => grid.inlets[at].watts > 0))
}

// The least that any of these inlets draws, and the limits that it could end up against.
fn load_of(grid: Grid, hops: [Hop], inlets: [Size]) -> Load {
  watts = inlets.map(at => grid.inlets[at].watts).min() else panic("a group has an item")
  var reached = Set.of(inlets), pending = copy inlets, limits = Set<Size>()
  while pending.pop() is some(at) {
    for option in grid.inlets[at].options {
      if grid.outlets[option].room < watts { continue }
      match hops[option] {
        :onward(feed) => chains.visit([feed], edit reached, edit pending)
        :limit(limit) => _ = limits.add(limit)
      }
    }
  }

  Load { watts, outlets: limits.keys() }
}
