// Examples of verdicts, as data. Those of the report's text are in report.tests.
import ./missions { Item }
import ./src/tests/samples { gear, lot, mission_of, using }

// The verdict on the first offer.
fn verdict_on(items: [Item]) -> Verdict { screen(mission_of(items)).findings[0].verdict }

test "follows a chain of adapters, in whatever order they're listed" {
  expect verdict_on([
    gear("Drill", :offer, needs: "charge"),
    gear("Charger", :shipment, provides: "charge", needs: "120V"),
    gear("Transformer", :shipment, provides: "120V", needs: "230V"),
    gear("Lamp", :site, needs: "230V"),
    gear("Wall", :site, provides: "230V"),
  ]) == :usable([4, 2, 1, 0])
}

test "one unmet need is enough to decline, even at the far end of a chain" {
  expect verdict_on([
    gear("Drill", :offer, needs: "bits charge"),
    gear("Bits", :shipment, provides: "bits"),
    gear("Charger", :shipment, provides: "charge", needs: "120V"),
  ]) is :declined(_)
}

test "a circle only works if something outside it gets it started" {
  circle: List<Item> = [
    gear("Inverter", :offer, provides: "ac", needs: "dc"),
    gear("Rectifier", :shipment, provides: "dc", needs: "ac"),
  ]

  expect verdict_on(circle) is :declined(_)
  expect verdict_on(circle + [gear("Wall", :site, provides: "ac")]) == :usable([2, 1, 0])
}

test "an item can't meet its own need" {
  expect verdict_on([gear("Extension lead", :offer, provides: "ac", needs: "ac")]) is :declined(_)
}

test "additions are listed down the whole chain" {
  expect verdict_on([
    gear("Drill", :offer, needs: "charge"),
    gear("Charger", :offer, provides: "charge", needs: "120V"),
    gear("Transformer", :catalog, provides: "120V", needs: "230V"),
    gear("Wall", :site, provides: "230V"),
  ]) == :usable_with([2, 1], [3, 2, 1, 0])
}

test "nothing is added that another addition makes unnecessary" {
  expect verdict_on([
    gear("Monitor", :offer, needs: "cuff leads"),
    gear("Cuff", :catalog, provides: "cuff"),
    gear("Full kit", :catalog, provides: "cuff leads"),
  ]) == :usable_with([2], [2, 0])
}

test "other offers are preferred to the catalog" {
  expect verdict_on([
    gear("Monitor", :offer, needs: "cuff leads"),
    gear("Full kit", :catalog, provides: "cuff leads"),
    gear("Cuff", :offer, provides: "cuff"),
    gear("Leads", :offer, provides: "leads"),
  ]) == :usable_with([2, 3], [2, 3, 0])
}

test "offers only work together if nothing can stand in" {
  pair: List<Item> = [
    gear("Scanner", :offer, needs: "probe"),
    gear("Probe", :offer, provides: "probe"),
  ]

  expect screen(mission_of(pair)).findings.map(finding => finding.only_with) == [[1], []]
  spare = gear("Spare probe", each(:offer, :catalog), provides: "probe")
  expect screen(mission_of(pair + [spare])).findings[0].only_with == []
}

test "lots are added to make up what's in date" {
  expect verdict_on([
    using(gear("Pump", :offer), 10, "filter"),
    lot("Packed", :shipment, 4, "filter"),
    lot("Old", :site, 100, "filter", expires: 9),
    lot("Small box", :catalog, 2, "filter"),
    lot("Large box", :catalog, 6, "filter"),
  ]) == :usable_with([4], [4, 0])
}

test "an offered lot is usable only if it's in date" {
  expect verdict_on([lot("Sutures", :offer, 50, "suture", expires: 10)]) == :usable([0])
  expect verdict_on([lot("Sutures", :offer, 50, "suture", expires: 9)]) is :declined(_)
}

test "an offer and its accessory can't both count on the same units" {
  pair: List<Item> = [
    using(gear("Monitor", :offer, needs: "probe"), 6, "cell"),
    using(gear("Probe", :catalog, provides: "probe"), 6, "cell"),
  ]

  expect verdict_on(pair + [lot("Cells", :site, 11, "cell")]) is :declined(_)
  expect verdict_on(pair + [lot("Cells", :site, 12, "cell")]) == :usable_with([1], [1, 0])
}

test "our own equipment has first call on the stock" {
  pumps: List<Item> = [
    using(gear("Pump", :offer), 6, "filter"),
    using(gear("Our pump", each(:site, :shipment)), 6, "filter"),
  ]

  expect verdict_on(pumps + [lot("Filters", :site, 11, "filter")]) is :declined(_)
  expect verdict_on(pumps + [lot("Filters", :site, 12, "filter")]) == :usable([0])
}

test "a thriftier chain is found when the preferred one runs short" {
  expect verdict_on([
    using(gear("Heater", :offer, needs: "mains"), 5, "diesel"),
    using(gear("Old generator", :offer, provides: "mains"), 8, "diesel"),
    using(gear("New generator", :catalog, provides: "mains"), 5, "diesel"),
    lot("Drum", :site, 10, "diesel"),
  ]) == :usable_with([2], [2, 0])
}

test "a lot that two offers add is only there once" {
  pumps: List<Item> = [
    using(gear("Pump", :offer), 5, "filter"),
    using(gear("Suction", :offer), 5, "filter"),
  ]

  expect screen(mission_of(pumps + [lot("Box", :catalog, 9, "filter")])).shortages.size == 1
  expect screen(mission_of(pumps + [lot("Box", :catalog, 10, "filter")])).shortages == []
}
