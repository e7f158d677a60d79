import ./draws
import ../missions { Item }
import ./model as models { Model, has, overloaded }
import ./samples { drawing, gear, giving, mission_of, socket }

// The plan for the last item, if there is one, after a check of its connections.
fn plan_for(items: [Item]) -> List<Size>? {
  mission = mission_of(items)
  setup = try find(mission, mission.ids_where(_ => true), items.size - 1)
  expect loads.are_sound(mission, setup.plan, setup.connections)
  setup.plan
}

test "a load is moved off the preferred outlet to make room for a larger one" {
  expect plan_for([
    socket("Large", 900),
    socket("Small", 300),
    drawing(gear("Light", :site, provides: "light"), 800),
    drawing(gear("Camera", :offer, needs: "light"), 300),
  ]) == [0, 1, 2, 3]
}

test "an accessory that draws less is chosen if the preferred one doesn't fit" {
  expect plan_for([
    socket("Socket", 900),
    drawing(gear("Xenon light", :site, provides: "light"), 300),
    drawing(gear("LED light", :catalog, provides: "light"), 100),
    drawing(gear("Tower", :offer, needs: "light"), 800),
  ]) == [0, 2, 3]
}

test "an outlet can't power the accessory that its own item needs" {
  expect plan_for([
    socket("Socket", 900),
    giving(gear("Generator", :site, needs: "starter"), 900),
    drawing(gear("Starter", :site, provides: "starter"), 500),
    drawing(drawing(gear("Autoclave", :offer), 900), 400),
  ]) == [0, 2, 1, 3]
  expect plan_for([
    socket("Socket", 900),
    giving(gear("Generator", :site, needs: "starter"), 800),
    drawing(gear("Starter", :site, provides: "starter"), 500),
    drawing(drawing(gear("Autoclave", :offer), 900), 300),
  ]) is none
}

test "finds a setup for just the items that the model can plug in" {
  set_time_limit(120s)
  for mission in draws.batch(:powered, each(0..draws.batches)) {
    model = Model(mission)
    sets = model.sets_where(
      set => model.can_plug_in(set, plugs => overloaded(plugs).is_empty(), _ => true)
    )
    pool = mission.ids_where(_ => true)
    for id in pool {
      setup = find(mission, pool, id)
      expect (setup is not none) == sets.any(set => has(set, id))
      if setup is some(found) {
        expect found.plan.last() == id and loads.are_sound(mission, found.plan, found.connections)
      }
    }
  }
}
