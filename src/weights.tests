import random
import ../missions { Boxes }
import ./tests/samples { boxed, gear, lot, mission_of, using, weighing }
import ../supplies { Name }

test "only what has to be carried adds weight, and each item once" {
  mission = mission_of([
    weighing(gear("Socket", :site), 1),
    weighing(gear("Hose", :shipment), 2),
    weighing(gear("Pump", :offer), 4),
    weighing(gear("Filter", :catalog), 8),
  ])

  expect weigh(mission, [0, 1, 3, 2, 3]) == 12
  expect is_light_enough(mission, [2, 3], 12)
    and not is_light_enough(mission, [2, 3], 11)
    and is_light_enough(mission, [2, 3], none)
}

test "weights that no Int could add up are added exactly" {
  most = Int.max_value()
  mission = mission_of([weighing(gear("A", :offer), most), weighing(gear("B", :offer), most)])
  expect is_light_enough(mission, [0], most) and not is_light_enough(mission, [0, 1], most)
}

test "each box adds its weight" {
  kg = each(3, Int.max_value())
  mission = mission_of([boxed(weighing(lot("Pads", :catalog, 5, "pad"), kg), 100)])
  expect weigh(mission, [0]) == kg and weigh(mission, [0, 0, 0]) == i128(kg) * 3
}

test "the lightest lots are as light as any set of them that's enough" {
  var rng = random.new(1), stocked = 0
  for _ in 0..300 {
    lots = List.filled_by(6, id => {
      box = lot(Name("Box {id}"), :catalog, rng.between(1, 9), "pad", rng.between(9, 14))
      weighing(box, rng.below(6))
    })

    unit = using(gear("Unit", :offer), rng.between(1, 35), "pad")
    mission = mission_of(lots + [unit, lot("Packed", :shipment, 3, "pad")])
    ids = mission.ids_where(item => item.source == :catalog)
    enough = List
      .filled_by(64, set => ids.filter(id => (set & (1 << id)) != 0))
      .filter(set => not stock.balance(mission, set + [6], "pad").is_short())

    pick =
      lightest_lots(mission, [6], "pad", Map.of(ids, id => (id, weigh(mission, [id]))), Tally())
    expect pick?.kg == enough.map(set => weigh(mission, set)).min()
    if pick is some(found) {
      picked = tallies.spelled_out(found.boxes.keys(), found.boxes)
      expect enough.has(picked) and weigh(mission, picked) == found.kg
      stocked += 1
    }
  }

  expect 100 < stocked < 280  // The draws reach both answers often.
}

test "the lightest boxes are as light as any count of each that's enough, and keep to the quota" {
  var rng = random.new(1), stocked = 0
  for _ in 0..300 {
    lots = List.filled_by(3, id => {
      box = lot(Name("Box {id}"), :catalog, rng.between(1, 9), "pad", rng.between(9, 19))
      boxed(weighing(box, rng.below(6)), 9)
    })

    mission = mission_of(lots + [using(gear("Unit", :offer), rng.between(1, 100), "pad")])
    ids = mission.ids_where(item => item.source == :catalog)
    quota = Map.of(ids, id => (id, Boxes(rng.between(1, 9))))
    var ways: List<List<Size>> = [[]]
    for id in ids {
      ways =
        ways.flat_map(way => List.filled_by(quota[id] + 1, boxes => way + List.filled(boxes, id)))
    }

    enough = ways.filter(way => not stock.balance(mission, way + [3], "pad").is_short())
    pick = lightest_lots(mission, [3], "pad", Map.of(ids, id => (id, weigh(mission, [id]))), quota)
    expect pick?.kg == enough.map(way => weigh(mission, way)).min()
    if pick is some(found) {
      picked = tallies.spelled_out(found.boxes.keys(), found.boxes)
      expect enough.has(picked) and weigh(mission, picked) == found.kg
      stocked += 1
    }
  }

  expect 100 < stocked < 280  // The draws reach both answers often.
}
