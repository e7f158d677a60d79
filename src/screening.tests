import ./missions { Item }
import ./samples { gear, mission_of }

// The verdict on the first offer.
fn verdict_on(items: [Item]) -> Verdict { screen(mission_of(items)).findings[0].verdict }

test "follows a chain of adapters, in whatever order they're listed" {
  expect verdict_on([
    gear("Drill", :offer, needs: "charge"),
    gear("Charger", :shipment, provides: "charge", needs: "120V"),
    gear("Transformer", :shipment, provides: "120V", needs: "230V"),
    gear("Lamp", :site, needs: "230V"),
    gear("Wall", :site, provides: "230V"),
  ]) == :usable([4, 2, 1, 0])
}

test "one unmet need is enough to decline, even at the far end of a chain" {
  expect verdict_on([
    gear("Drill", :offer, needs: "bits charge"),
    gear("Bits", :shipment, provides: "bits"),
    gear("Charger", :shipment, provides: "charge", needs: "120V"),
  ]) is :declined
}

test "a circle only works if something outside it gets it started" {
  circle: List<Item> = [
    gear("Inverter", :offer, provides: "ac", needs: "dc"),
    gear("Rectifier", :shipment, provides: "dc", needs: "ac"),
  ]

  expect verdict_on(circle) is :declined
  expect verdict_on(circle + [gear("Wall", :site, provides: "ac")]) == :usable([2, 1, 0])
}

test "an item can't meet its own need" {
  expect verdict_on([gear("Extension lead", :offer, provides: "ac", needs: "ac")]) is :declined
}
