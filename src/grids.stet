// The ways that are still open to connect a pool of items, and what follows from the choices so
// far.
import ../missions { Mission }

// One of an item's supplies. Those that aren't power are treated alike, but have no watts.
// `room` is the most that it could still be asked for, and is -1 if its item can't work.
pub data Outlet { owner: Size, supply: Size, room: i128 }

// One of an item's needs. `options` are the outlets that it might use, the preferred one first.
// `watts` is what it's known to draw and hasn't yet been taken from an outlet's room.
pub data Inlet { user: Size, need: Size, is_power: Bool, watts: i128, options: List<Size> }

// `sure` has the items that the plan is bound to have.
pub data Grid { outlets: List<Outlet>, inlets: List<Inlet>, sure: List<Size> }

pub fn Grid.new(mission: Mission, pool: [Size], offer: Size) -> Grid {
  members = Set.of(pool).keys()
  var outlets = List<Outlet>()
  for owner in members {
    for supply, given in mission.items[owner].provides {
      outlets.push(Outlet { owner, supply, room: given.watts() })
    }
  }

  var inlets = List<Inlet>()
  for user in members {
    for need, wanted in mission.items[user].needs {
      var options = List<Size>()
      for at, outlet in outlets {
        if mission.items[outlet.owner].provides[outlet.supply].meets(wanted) { options.push(at) }
      }

      inlets.push(Inlet {
        user,
        need,
        is_power: wanted is :power(_),
        watts: wanted.watts(),
        options,
      })
    }
  }

  Grid { outlets, inlets, sure: [offer] }
}

// The item's first power need, which like any other carries all that's plugged into the item.
pub fn Grid.main_inlet(self, id: Size) -> Size? {
  @inlets.find_where(inlet => inlet.user == id and inlet.is_power)
}

// The inlet that's behind each outlet, or none for a source of power.
pub fn Grid.feeds(self) -> List<Size?> { @outlets.map(outlet => @main_inlet(outlet.owner)) }

// The most that could be plugged into this inlet's item, beyond what's been passed on.
pub fn Grid.spare_watts(self, inlet: Inlet) -> i128 {
  (inlet.options.map(option => @outlets[option].room).max() else 0) - inlet.watts
}

// Drops each option that's only a detour, as an extension lead is: its power has to come through
// an outlet that the inlet could use directly. Otherwise such leads would be tried in every order.
pub fn Grid.drop_detours(edit self) {
  feeds = @feeds()
  for at in 0..@inlets.size {
    if not @inlets[at].is_power { continue }
    is_useful = @have_other_sources(@inlets[at], feeds)
    @inlets[at].options.retain(option => is_useful[option])
  }
}

// For each outlet, whether it could power this inlet without going through one of its options.
fn Grid.have_other_sources(self, inlet: Inlet, feeds: [Size?]) -> List<Bool> {
  direct = Set.of(inlet.options)
  var found = feeds.map(feed => feed is none), is_growing = true
  while is_growing {
    is_growing = false
    for outlet, feed in feeds {
      if not found[outlet]
          and feed is some(at)
          and @inlets[at].options.any(
            option => found[option]
              and @outlets[option].room >= inlet.watts
              and not direct.has(option)
          ) {
        found[outlet] = true
        is_growing = true
      }
    }
  }

  found
}

// Returns the grid in which this inlet has only this outlet, or else has all but it.
pub fn Grid.deciding(self, inlet: Size, outlet: Size, is_used: Bool) -> Grid {
  var next = copy self
  next.inlets[inlet].options.retain(option => (option == outlet) == is_used)
  next
}

// Works out all that follows from inlets having only one option. Returns false if there's no way.
pub fn Grid.settle(edit self) -> Bool {
  loop {
    @limit_rooms()
    var is_settled = true
    for at in reverse 0..@inlets.size {
      if not @sure.has(@inlets[at].user) or @inlets[at].options.size > 1 { continue }
      outlet = @inlets[at].options.first() else return false
      if @inlets[at].watts > @outlets[outlet].room { return false }
      if @inlets[at].watts > 0 or not @sure.has(@outlets[outlet].owner) {
        @pass_on(at, outlet)
        is_settled = false
      }
    }

    if is_settled { return true }
  }
}

// Takes the inlet's watts from its only outlet, and leaves them for that outlet's item to draw.
fn Grid.pass_on(edit self, at: Size, outlet: Size) {
  owner = @outlets[outlet].owner
  watts = replace(edit @inlets[at].watts, 0)
  @outlets[outlet].room -= watts
  @sure.push_unique(owner)
  for edit inlet in @inlets {
    if inlet.user == owner and inlet.is_power { inlet.watts += watts }
  }
}

// Cuts each outlet's room to what its item could get, and drops the options that have too little.
// It starts from nothing and works up, so adapters in a circle can't vouch for each other.
fn Grid.limit_rooms(edit self) {
  var rooms = List.filled(@outlets.size, i128(-1)), is_rising = true
  while is_rising {
    is_rising = false
    for at, outlet in @outlets {
      room = @room_from(outlet, rooms)
      if room > rooms[at] {
        rooms[at] = room
        is_rising = true
      }
    }
  }

  for at, room in rooms { @outlets[at].room = room }
  for edit inlet in @inlets { inlet.options.retain(option => rooms[option] >= inlet.watts) }
}

// What this outlet could give, if each of its item's inlets had the roomiest option to itself.
fn Grid.room_from(self, outlet: Outlet, rooms: [i128]) -> i128 {
  var room = outlet.room
  for inlet in @inlets {
    if inlet.user != outlet.owner { continue }
    best = inlet.options.map(option => rooms[option]).max() else return -1
    if best < inlet.watts { return -1 }
    if inlet.is_power { room = min(room, best - inlet.watts) }
  }

  room
}
