import random
import ../missions { Item }
import ./tests/model as models { Model, has, overloaded, set_of }
import ./tests/random_missions
import ./tests/samples { drawing, gear, giving, mission_of, socket, transformers }
import ../supplies { Name, Positive, Watts }

// The plan for the last item, if there is one, after a check of its connections.
fn plan_for(items: [Item]) -> List<Size>? {
  mission = mission_of(items)
  setup = try find(mission, Chains(mission.items), mission.ids_where(_ => true), [items.size - 1])
  expect power.are_sound(mission, setup.plan, setup.connections)
  setup.plan
}

test "a draw is moved off the preferred outlet to make room for a larger one" {
  expect plan_for([
    socket("Large", 900),
    socket("Small", 300),
    drawing(gear("Light", :site, provides: "light"), 800),
    drawing(gear("Camera", :offer, needs: "light"), 300),
  ]) == [0, 1, 2, 3]
}

test "an accessory that draws less is chosen if the preferred one doesn't fit" {
  expect plan_for([
    socket("Socket", 900),
    drawing(gear("Xenon light", :site, provides: "light"), 300),
    drawing(gear("LED light", :catalog, provides: "light"), 100),
    drawing(gear("Tower", :offer, needs: "light"), 800),
  ]) == [0, 2, 3]
}

test "an outlet can't power the accessory that its own item needs" {
  expect plan_for([
    socket("Socket", 900),
    giving(gear("Generator", :site, needs: "starter"), 900),
    drawing(gear("Starter", :site, provides: "starter"), 500),
    drawing(drawing(gear("Autoclave", :offer), 900), 400),
  ]) == [0, 2, 1, 3]
  expect plan_for([
    socket("Socket", 900),
    giving(gear("Generator", :site, needs: "starter"), 800),
    drawing(gear("Starter", :site, provides: "starter"), 500),
    drawing(drawing(gear("Autoclave", :offer), 900), 300),
  ]) is none
}

test "finds a setup for just the items that the model can plug in" {
  set_time_limit(120s)
  for mission in random_missions.batch(:powered, each(0..random_missions.batches)) {
    model = Model(mission)
    sets = model.sets_where(
      set => model.can_plug_in(set, plugs => overloaded(plugs).is_empty(), _ => true)
    )
    pool = mission.ids_where(_ => true)
    for id in pool {
      setup = find(mission, Chains(mission.items), pool, [id])
      expect (setup is not none) == sets.any(set => has(set, id))
      if setup is some(found) {
        expect found.plan.last() == id and power.are_sound(mission, found.plan, found.connections)
      }
    }
  }
}

fn can_plug_in(mission: Mission, offers: [Size]) -> Bool {
  setup =
    find(mission, Chains(mission.items), mission.ids_where(_ => true), offers) else return false
  expect offers.all(id => setup.plan.has(id))
  expect power.are_sound(mission, setup.plan, setup.connections)
  true
}

test "finds a setup for just the groups of items that the model can plug in" {
  set_time_limit(120s)
  var rng = random.new(each(0..random_missions.batches)), found = 0
  for _ in 0..100 {
    mission = random_missions.crowded_mission(edit rng)
    model = Model(mission)
    sets = model.sets_where(
      set => model.can_plug_in(set, plugs => overloaded(plugs).is_empty(), _ => true)
    )

    for _ in 0..10 {
      offers = mission.ids_where(item => item.source == :offer).filter(_ => rng.chance(0.7))
      is_found = can_plug_in(mission, offers)
      expect is_found == sets.any(set => (set & set_of(offers)) == set_of(offers))
      found += Int(is_found)
    }
  }

  expect 200 < found < 800  // The draws reach both answers often.
}

// The rest of these would take hours if every way were tried. Each has a case that only just fits.

// An offer, after `makes` items for each of its parts. Each make draws 10 W more than the next.
fn device(parts: [Watts], connector: Name = "type G", makes: Int = 1) -> List<Item> {
  var items = List<Item>()
  for part, watts in parts {
    for make in reverse 0..makes {
      items.push(
        drawing(gear("part {part} by {make}", :catalog, "part{part}"), watts + 10 * make, connector)
      )
    }
  }

  items
    + [gear("Device", :offer, needs: List.filled_by(parts.size, part => "part{part}").join(" "))]
}

fn sockets(count: Int, watts: Positive, step: Int = 0) -> List<Item> {
  List.filled_by(count, at => socket("Socket {at}", watts + at * step))
}

fn adapters(
  count: Int,
  from: Name,
  to: Name,
  watts: Positive,
  outlets: Int = 1,
  own: Watts = 0,
) -> List<Item> {
  List.filled_by(count, at => {
    var adapter = drawing(gear("{from} to {to} {at}", :catalog), own, from)
    for _ in 0..outlets { adapter = giving(adapter, watts, to) }
    adapter
  })
}

fn works(items: [Item]) -> Bool { plan_for(items) is not none }

test "parts that each take a whole socket are counted, whichever are chosen" {
  count = each(19, 20)
  parts = List.filled_by(20, at => Watts(600 + at))
  expect works(sockets(count, 1000, step: each(0, 1)) + device(parts, makes: each(1, 2)))
    == (count == 20)
}

test "sockets that are alike aren't tried in every order" {
  last = each(400, 401)
  expect works(sockets(14, 1000) + device(List.filled(14, Watts(600)) + [Watts(last)]))
    == (last == 400)
}

test "the least that many parts could draw is added up" {
  watts = each(2999, 3000)
  expect works(sockets(1, watts) + device(List.filled(30, Watts(100)), makes: 2)) == (watts == 3000)
}

test "adapters aren't tried in every order, even if they lead round in circles" {
  last = each(400, 401)
  leads = adapters(12, "type G", "type G", 3000, outlets: 4)
    + adapters(8, "type G", "type F", 3000)
    + adapters(8, "type F", "type G", 3000)
  parts = device([600, 600, Watts(last)], each("type G", "type F"))
  expect works(sockets(2, 1000) + leads + parts) == (last == 400)
}

test "extension leads don't hide that a transformer's own draw is too much" {
  last = each(900, 901)
  leads = adapters(3, "type G", "type B", 3000, own: 100) + adapters(14, "type B", "type B", 3000)
  supplies: List<Item> = [socket("Socket", 2000), socket("Small socket", 500)]
  expect works(supplies + leads + device([1000, Watts(last)], "type B")) == (last == 900)
}

test "too few transformers are noticed, behind a row of plug adapters" {
  count = each(11, 12)
  leads = adapters(count, "type G", "type B", 1000) + adapters(14, "type B", "type F", 3000)
  expect works(sockets(1, 30_000) + leads + device(List.filled(12, Watts(600)), "type F"))
    == (count == 12)
}

test "a power strip's outlets all share its cord" {
  count = each(10, 11)
  strips = adapters(5, "type G", "type B", 2000, outlets: 4)
  expect works(sockets(12, 1000) + strips + device(List.filled(count, Watts(400)), "type B"))
    == (count == 10)
}

// Each machine needs a transformer to itself, and so two of them make 1,400 W.
test "like sockets, transformers and machines aren't tried in every order" {
  watts = each(1399, 1400)
  machines = List.filled_by(12, at => drawing(gear(Name("Machine {at}"), :offer), 600, "type B"))
  sockets = List.filled_by(6, at => socket(Name("Socket {at}"), watts))
  spare = socket("Small socket", 699)
  mission = mission_of(machines + sockets + [spare] + transformers(14, 100, 900))
  expect can_plug_in(mission, mission.ids_where(item => item.source == :offer)) == (watts == 1400)
}
