import ./src/tests/printed { report_on }
import ./src/tests/samples { gear, lot, using, using_daily }

test "lists each addition with its source, and the offers that only work together" {
  expect report_on([
    gear("Scanner", :offer, needs: "probe cable"),
    gear("Probe", :offer, provides: "probe"),
    gear("Cable", :catalog, provides: "cable"),
  ]) == """
    Scanner: usable with additions
      add Probe (offer)
      add Cable (catalog)
    Probe: usable

    Only work together:
      Scanner can't work without Probe

    """
}

test "follows an unmet need down to its cause, and leaves out those that are met" {
  expect report_on([
    gear("Drill", :offer, needs: "bits charge"),
    gear("Bits", :shipment, provides: "bits"),
    gear("Charger", :catalog, provides: "charge", needs: "dock"),
  ]) == """
    Drill: declined
      Drill needs accessory "charge", but Charger can't work either
      Charger needs accessory "dock", which nothing provides

    """
}

test "names the members of a circle, and not what merely waits for it" {
  expect report_on([
    gear("Lamp", :offer, needs: "ac"),
    gear("Inverter", :catalog, provides: "ac", needs: "dc"),
    gear("Rectifier", :shipment, provides: "dc", needs: "ac"),
    gear("Hub", :offer, provides: "usb", needs: "usb"),
  ]) == """
    Lamp: declined
      Lamp, Rectifier need accessory "ac", but Inverter can't work either
      Inverter needs accessory "dc", but Rectifier can't work either
      these need each other in a circle: Inverter, Rectifier
    Hub: declined
      Hub needs accessory "usb", but Hub can't work either
      Hub can't meet its own need

    """
}

test "a shortage counts our own use, the catalog and what expires" {
  expect report_on([
    using(gear("Pump", :offer), 10, "filter"),
    using(gear("Our pump", :site), 2, "filter"),
    lot("New filters", :catalog, 11, "filter"),
    lot("Old filters", :offer, 50, "filter", expires: 9),
  ]) == """
    Pump: declined
      not enough filter for Pump, Our pump: 12 needed, 11 in date, 50 expiring before 2027-03-10
    Old filters: declined
      expires before 2027-03-10

    Our own equipment runs short:
      not enough filter for Our pump: 2 needed, 0 in date

    """
}

test "if every chain runs short, the reason is the preferred one's" {
  expect report_on([
    gear("Heater", :offer, needs: "mains"),
    using(gear("New generator", :catalog, provides: "mains"), 5, "petrol"),
    using(gear("Our generator", :site, provides: "mains"), 8, "diesel"),
  ]) == """
    Heater: declined
      not enough diesel for Our generator: 8 needed, 0 in date

    Our own equipment runs short:
      not enough diesel for Our generator: 8 needed, 0 in date

    """
}

test "a shortage is reported beside an unmet need" {
  expect report_on([using(gear("Saw", :offer, needs: "battery"), 3, "blade")]) == """
    Saw: declined
      Saw needs accessory "battery", which nothing provides
      not enough blade for Saw: 3 needed, 0 in date

    """
}

test "warns of offers that count on the same stock, leaving out any that's declined" {
  expect report_on([
    using(gear("Pump", :offer), 6, "filter"),
    using(gear("Suction", :offer), 5, "filter"),
    using(gear("Ventilator", :offer), 20, "filter"),
    lot("Filters", :shipment, 10, "filter"),
  ]) == """
    Pump: usable
    Suction: usable
    Ventilator: declined
      not enough filter for Ventilator: 20 needed, 10 in date

    If every usable offer is taken:
      not enough filter for Pump, Suction: 11 needed, 10 in date

    """
}

test "warns that our own equipment runs short, though an offer is given a lot that's named alike" {
  expect report_on([
    using_daily(gear("Our pump", :shipment), 2, "Filter"),
    lot("Filters", :shipment, 20, "filter"),
    using_daily(gear("Suction", :offer), 2, "filter"),
  ]) == """
    Suction: usable

    Our own equipment runs short:
      not enough Filter for Our pump: 20 needed, 0 in date

    """
}

test "our own shortages are given even if there are no offers, in order of first use" {
  expect report_on([
    using(gear("Spare saw", :catalog), 1, "blade"),
    using(using(gear("Our pump", :site), 2, "filter"), 1, "glove"),
    using(using(gear("Our saw", :shipment), 3, "blade"), 1, "filter"),
    lot("Gloves", :site, 1, "glove"),
    lot("Old blades", :shipment, 9, "blade", expires: 9),
    lot("New blades", :catalog, 9, "blade"),
  ]) == """

    Our own equipment runs short:
      not enough filter for Our pump, Our saw: 3 needed, 0 in date
      not enough blade for Our saw: 3 needed, 0 in date, 9 expiring before 2027-03-10

    """
}
