// Counts boxes. A plan lists a lot once for each box that it adds.
import ../missions { Boxes, Mission }

// The number of boxes of some lots. There's one of any other item.
pub type Tally = Map<Size, Boxes>

pub fn boxes_on(tally: Tally, id: Size) -> Boxes { tally.get(id) else 1 }

// How many times the item counts, if it's in the plan or in hand. Listing it more often than it's
// available gains nothing, and anything but a catalog lot counts just once.
pub spec fn boxes_in(mission: Mission, plan: [Size], id: Int) -> Int {
  claim 1 <= result <= 100

  item = mission.items.get(id) else return 1
  max(1, min(plan.count(each => each == id), item.available else 1))
}

pub fn count_boxes(mission: Mission, plan: [Size], id: Size) -> Boxes {
  claim result == boxes_in(mission, plan, id)

  most = mission.items[id].available else return 1
  max(1, min(plan.count(each => each == id), most))
}

// None of these items comes in several boxes, as no offer or equipment does.
pub fn are_single(mission: Mission, ids: [Size]) -> Bool {
  claim result == every id in ids {
    id < mission.items.size and mission.items[id].available is none
  }

  ids.all(id => id < mission.items.size and mission.items[id].available is none)
}

pub spec fn is_tally_of(mission: Mission, plan: [Size], tally: Tally) -> Bool {
  every id: Size { boxes_on(tally, id) == boxes_in(mission, plan, id) }
}

// Has just the lots of which the plan adds more than one box.
pub fn of_plan(mission: Mission, plan: [Size]) -> Tally {
  claim is_tally_of(mission, plan, result)

  var tally = Tally()
  for id in plan {
    if tally.has(id) { continue }
    boxes = count_boxes(mission, plan, id)
    if boxes > 1 { tally[id] = boxes }
  }

  tally
}

pub fn available(mission: Mission) -> Tally {
  claim every id: Size {
    boxes_on(result, id) == (mission.items.get(id)?.available else 1)
  }

  var tally = Tally()
  for id, item in mission.items {
    if item.available is some(boxes) { tally[id] = boxes }
  }

  tally
}

pub spec fn is_available(mission: Mission, tally: Tally) -> Bool {
  every id, boxes in tally { boxes <= (mission.items.get(id)?.available else 1) }
}

pub spec fn has_no_more_boxes(mission: Mission, way: [Size], plan: [Size]) -> Bool {
  every id: Size { boxes_in(mission, way, id) <= boxes_in(mission, plan, id) }
}

// The plan has no more boxes of any lot than the quota does.
pub spec fn keeps_to(mission: Mission, plan: [Size], quota: Tally) -> Bool {
  every id: Size { boxes_in(mission, plan, id) <= boxes_on(quota, id) }
}

// Every box that's available, as a plan would list it.
pub fn every_box(mission: Mission) -> List<Size> {
  spelled_out(mission.ids_where(item => item.lot is not none), available(mission))
}

// Lists each of the items once for each of its boxes.
pub fn spelled_out(ids: [Size], tally: Tally) -> List<Size> {
  claim every id: Size { result.has(id) == ids.has(id) }
  claim every id: Size {
    result.count(each => each == id) == if ids.has(id) { boxes_on(tally, id) } else { 0 }
  }

  var plan = List<Size>()
  for id in Set.of(ids) { plan.grow_by(boxes_on(tally, id), id) }
  plan
}
