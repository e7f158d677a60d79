// The ways that are still open to connect a pool of items, and what follows from each choice.
part proofs/grids

import ../missions { Mission }
import ./plans { Plan, has_all }
import ./power { Connection, step_of }
import ../supplies { Need }

// One of an item's supplies. Those that aren't power are treated alike, but have no watts.
// `room` is the most that it could still be asked for, and is -1 if its item can't work.
pub data Outlet { owner: Size, supply: Size, room: i128 }

// One of an item's needs. `options` are the outlets that it might use, the preferred one first.
// `watts` is what it's known to draw and hasn't yet been taken from an outlet's room.
pub data Inlet { user: Size, need: Size, is_power: Bool, watts: i128, options: List<Size> }

pub data Wire { inlet: Size, outlet: Size }

// `sure` has the items that the plan is bound to have.
pub data Grid { outlets: List<Outlet>, inlets: List<Inlet>, sure: List<Size> }

// The plan can be plugged in with the options and the room that are left.
pub spec fn Grid.allows(self, plan: [Size]) -> Bool {
  any flows: List<Flow> { @is_wired(plan, flows) }
}

// No plan has been lost.
pub spec fn Grid.keeps(self, before: Grid) -> Bool {
  every plan: Plan {
    if before.allows(plan) { @allows(plan) }
  }
}

pub fn Grid.new(mission: Mission, pool: [Size], offers: [Size]) -> Grid {
  claim every plan: Plan {
    if power.can_be_plugged_in(mission, plan)
        and has_all(plan, offers)
        and every id in plan { pool.has(id) } {
      result.allows(plan)
    }
  }

  members = Set.of(pool).keys()
  outlets = outlets_of(mission, members)
  grid = Grid { outlets, inlets: inlets_of(mission, members, outlets), sure: copy offers }
  prove every plan: Plan {
    every connections: List<Connection> {
      if power.is_plugged_in(mission, plan, connections)
          and has_all(plan, offers)
          and every id in plan { pool.has(id) } {
        grid.allows(plan)
      }
    }
  } by {
    connections_make_flows(grid, mission, members, plan, connections)
  }

  grid
}

fn outlets_of(mission: Mission, members: [Size]) -> List<Outlet> {
  claim are_outlets_of(mission, members, result)

  var outlets = List<Outlet>()
  for owner in members {
    for supply, given in mission.items[owner].provides {
      outlets.push(Outlet { owner, supply, room: given.watts() })
    }
  }

  outlets
}

fn inlets_of(mission: Mission, members: [Size], outlets: [Outlet]) -> List<Inlet> {
  proved require members.all_distinct(id => id)
  claim are_inlets_of(mission, outlets, result)

  var inlets = List<Inlet>()
  for at, user in members {
    for need, wanted in mission.items[user].needs {
      invariant are_inlets_of(mission, outlets, inlets)
      invariant every inlet in inlets {
        members[..at].has(inlet.user) or (inlet.user == user and inlet.need < need)
      }

      options = options_for(mission, outlets, wanted)
      inlets.push(Inlet {
        user,
        need,
        is_power: wanted is :power(_),
        watts: wanted.watts(),
        options,
      })
    }
  }

  inlets
}

fn options_for(mission: Mission, outlets: [Outlet], need: Need) -> List<Size> {
  claim are_options_for(mission, outlets, need, result)

  var options = List<Size>()
  for at, outlet in outlets {
    if mission.items[outlet.owner].provides[outlet.supply].meets(need) { options.push(at) }
  }

  options
}

// The item's first power need, which like any other carries all that's plugged into the item.
pub fn Grid.main_inlet(self, id: Size) -> Size? {
  claim if result is some(at) { @powers(at, id) }

  @inlets.find_where(inlet => inlet.user == id and inlet.is_power)
}

// The inlet that's behind each outlet, or none for a source of power.
pub fn Grid.feeds(self) -> List<Size?> {
  claim @are_feeds(result)

  @outlets.map(outlet => @main_inlet(outlet.owner))
}

// The most that could be plugged into this inlet's item, beyond what's been passed on.
pub fn Grid.spare_watts(self, inlet: Inlet) -> i128 {
  claim @is_all_spare(inlet, result)

  (inlet.options.map(option => @outlets[option].room).max() else 0) - inlet.watts
}

// Drops each option that's only a detour, as an extension lead is: its power has to come through
// an outlet that the inlet could use directly. Otherwise such leads would be tried in every order.
pub fn Grid.drop_detours(edit self) {
  claim @keeps(old self)

  feeds = @feeds()
  for at in 0..@inlets.size {
    if not @inlets[at].is_power { continue }
    spec before = self
    is_useful = @have_other_sources(@inlets[at], feeds)
    @inlets[at].options.retain(option => is_useful[option])
    proof detours_are_needless(before, self, at, is_useful)
  }
}

// For each outlet, whether it could power this inlet without going through one of its options.
fn Grid.have_other_sources(self, inlet: Inlet, feeds: [Size?]) -> List<Bool> {
  proved require @are_feeds(feeds)
  claim @are_only_detours_left(inlet, result)

  direct = Set.of(inlet.options)
  var found = feeds.map(feed => feed is none)
  loop {
    invariant found.size == feeds.size
      and every at in 0..feeds.size { found[at] or feeds[at] is not none }

    var is_growing = false
    for outlet, feed in feeds {
      invariant is_growing
        or every done in 0..outlet { found[done] or @is_detour(inlet, found, done) }

      if not found[outlet]
          and feed is some(at)
          and @inlets[at].options.any(
            option => found[option]
              and @outlets[option].room >= inlet.watts
              and not direct.has(option)
          ) {
        found[outlet] = true
        is_growing = true
      }
    }

    if not is_growing { return found }
  }
}

// Returns the grid in which this inlet has only this outlet, and the one in which it has the rest.
pub fn Grid.split(self, inlet: Size, outlet: Size) -> (Grid, Grid) {
  claim every plan: Plan {
    if @allows(plan) { result.0.allows(plan) or result.1.allows(plan) }
  }

  var taken = copy self, refused = copy self
  taken.inlets[inlet].options = [outlet]
  refused.inlets[inlet].options.retain(option => option != outlet)
  (taken, refused)
}

// Works out all that follows from inlets having only one option. Returns false if there's no way.
pub fn Grid.settle(edit self) -> Bool {
  claim every plan: Plan {
    if (old self).allows(plan) { result and @allows(plan) }
  }

  loop {
    invariant @keeps(old self)

    @limit_rooms()
    var is_settled = true
    for at in reverse 0..@inlets.size {
      if not @sure.has(@inlets[at].user) or @inlets[at].options.size > 1 { continue }
      proof sure_inlet_has_room(self, at)
      outlet = @inlets[at].options.first() else return false
      if @inlets[at].watts > @outlets[outlet].room { return false }
      if @inlets[at].watts > 0 or not @sure.has(@outlets[outlet].owner) {
        @pass_on(at, outlet)
        is_settled = false
      }
    }

    if is_settled { return true }
  }
}

// Takes the inlet's watts from its only outlet, and leaves them for that outlet's item to draw.
fn Grid.pass_on(edit self, at: Size, outlet: Size) {
  proved require @is_bound_to(at, outlet)
  claim @keeps(old self)

  owner = @outlets[outlet].owner
  watts = replace(edit @inlets[at].watts, 0)
  @outlets[outlet].room -= watts
  @sure.push_unique(owner)
  for edit inlet in @inlets {
    if inlet.user == owner and inlet.is_power { inlet.watts += watts }
  }

  proof passing_on_keeps_plans(old self, self, at, outlet)
}

// Cuts each outlet's room to what its item could get, and drops the options that have too little.
fn Grid.limit_rooms(edit self) {
  claim @keeps(old self)

  rooms = @reachable_rooms()
  for at, room in rooms { @outlets[at].room = room }
  for edit inlet in @inlets { inlet.options.retain(option => rooms[option] >= inlet.watts) }
  proof limits_keep_plans(old self, self, rooms)
}

// It starts from nothing and works up, so adapters in a circle can't vouch for each other.
fn Grid.reachable_rooms(self) -> List<i128> {
  claim @are_limits(result)

  var rooms = List.filled(@outlets.size, i128(-1))
  loop {
    var is_rising = false
    for at, outlet in @outlets {
      room = @room_from(outlet, rooms)
      if room > rooms[at] {
        rooms[at] = room
        is_rising = true
      }
    }

    if not is_rising { return rooms }
  }
}

// What this outlet could give, if each of its item's inlets had the roomiest option to itself.
fn Grid.room_from(self, outlet: Outlet, rooms: [i128]) -> i128 {
  claim @is_limit(outlet, rooms, result)

  var room = outlet.room
  for inlet in @inlets {
    if inlet.user != outlet.owner { continue }
    best = inlet.options.map(option => rooms[option]).max() else return -1
    if best < inlet.watts { return -1 }
    if inlet.is_power { room = min(room, best - inlet.watts) }
  }

  room
}
