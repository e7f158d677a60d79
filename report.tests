// Examples of reports, as they're printed. Those of packing lists are in packing_lists.tests.
import ./missions { Item, Source }
import ./src/tests/printed { report_on }
import ./src/tests/samples {
  drawing, gear, giving, lot, sharing_circuits, socket, using, using_daily, ventilator_and_circuits,
}
import ./supplies { Watts }

// Needs and additions

test "lists each addition with its source, and the offers that only work together" {
  expect report_on([
    gear("Scanner", :offer, needs: "probe cable"),
    gear("Probe", :offer, provides: "probe"),
    gear("Cable", :catalog, provides: "cable"),
  ]) == """
    Scanner: usable with additions
      add Probe (offer)
      add Cable (catalog)
    Probe: usable

    Only work together:
      Scanner can't work without Probe

    """
}

test "follows an unmet need down to its cause, and leaves out those that are met" {
  expect report_on([
    gear("Drill", :offer, needs: "bits charge"),
    gear("Bits", :shipment, provides: "bits"),
    gear("Charger", :catalog, provides: "charge", needs: "dock"),
  ]) == """
    Drill: declined
      Drill needs accessory "charge", but Charger can't work either
      Charger needs accessory "dock", which nothing provides

    """
}

test "names the members of a circle, and not what merely waits for it" {
  expect report_on([
    gear("Lamp", :offer, needs: "ac"),
    gear("Inverter", :catalog, provides: "ac", needs: "dc"),
    gear("Rectifier", :shipment, provides: "dc", needs: "ac"),
    gear("Hub", :offer, provides: "usb", needs: "usb"),
  ]) == """
    Lamp: declined
      Lamp, Rectifier need accessory "ac", but Inverter can't work either
      Inverter needs accessory "dc", but Rectifier can't work either
      these need each other in a circle: Inverter, Rectifier
    Hub: declined
      Hub needs accessory "usb", but Hub can't work either
      Hub can't meet its own need

    """
}

// Consumables

test "a shortage counts our own use, the catalog and what expires" {
  expect report_on([
    using(gear("Pump", :offer), 10, "filter"),
    using(gear("Our pump", :site), 2, "filter"),
    lot("New filters", :catalog, 11, "filter"),
    lot("Old filters", :offer, 50, "filter", expires: 9),
  ]) == """
    Pump: declined
      not enough filter for Pump, Our pump: 12 needed, 11 in date, 50 expiring before 2027-03-10
    Old filters: declined
      expires before 2027-03-10

    Our own equipment runs short:
      not enough filter for Our pump: 2 needed, 0 in date

    """
}

test "if every chain runs short, the reason is the preferred one's" {
  expect report_on([
    gear("Heater", :offer, needs: "mains"),
    using(gear("New generator", :catalog, provides: "mains"), 5, "petrol"),
    using(gear("Our generator", :site, provides: "mains"), 8, "diesel"),
  ]) == """
    Heater: declined
      not enough diesel for Our generator: 8 needed, 0 in date

    Our own equipment runs short:
      not enough diesel for Our generator: 8 needed, 0 in date

    """
}

test "a shortage is reported beside an unmet need" {
  expect report_on([using(gear("Saw", :offer, needs: "battery"), 3, "blade")]) == """
    Saw: declined
      Saw needs accessory "battery", which nothing provides
      not enough blade for Saw: 3 needed, 0 in date

    """
}

test "warns of offers that count on the same stock, leaving out any that's declined" {
  expect report_on([
    using(gear("Pump", :offer), 6, "filter"),
    using(gear("Suction", :offer), 5, "filter"),
    using(gear("Ventilator", :offer), 20, "filter"),
    lot("Filters", :shipment, 10, "filter"),
  ]) == """
    Pump: usable
    Suction: usable
    Ventilator: declined
      not enough filter for Ventilator: 20 needed, 10 in date

    If every usable offer is taken:
      not enough filter for Pump, Suction: 11 needed, 10 in date

    """
}

test "warns that our own equipment runs short, though an offer is given a lot that's named alike" {
  expect report_on([
    using_daily(gear("Our pump", :shipment), 2, "Filter"),
    lot("Filters", :shipment, 20, "filter"),
    using_daily(gear("Suction", :offer), 2, "filter"),
  ]) == """
    Suction: usable

    Our own equipment runs short:
      not enough Filter for Our pump: 20 needed, 0 in date

    """
}

test "our own shortages are given even if there are no offers, in order of first use" {
  expect report_on([
    using(gear("Spare saw", :catalog), 1, "blade"),
    using(using(gear("Our pump", :site), 2, "filter"), 1, "glove"),
    using(using(gear("Our saw", :shipment), 3, "blade"), 1, "filter"),
    lot("Gloves", :site, 1, "glove"),
    lot("Old blades", :shipment, 9, "blade", expires: 9),
    lot("New blades", :catalog, 9, "blade"),
  ]) == """

    Our own equipment runs short:
      not enough filter for Our pump, Our saw: 3 needed, 0 in date
      not enough blade for Our saw: 3 needed, 0 in date, 9 expiring before 2027-03-10

    """
}

// Boxes

test "a lot gets one line, with a count if it's more than one box, and the trace counts just those" {
  (packed, count, in_date) = each((50, " x2", 100), (49, " x3", 124), (75, "", 100))
  expect report_on(ventilator_and_circuits(packed), shows_trace: true) == """
    Ventilator: usable with additions
      add Box of circuits (catalog){count}
      circuit: 100 needed, {in_date} in date

    """
}

test "an offer may take every box, and is declined if that isn't enough" {
  expect report_on(ventilator_and_circuits(per_day: 20))
    == "Ventilator: usable with additions\n  add Box of circuits (catalog) x6\n"
  expect report_on(ventilator_and_circuits(per_day: 21)) == """
    Ventilator: declined
      not enough circuit for Ventilator: 210 needed, 200 in date

    """
}

test "every box of an expiring lot counts as expiring" {
  expect report_on(ventilator_and_circuits(expires: 9)) == """
    Ventilator: declined
      not enough circuit for Ventilator: 100 needed, 50 in date, 150 expiring before 2027-03-10

    """
}

test "an offered lot comes before a box" {
  expect report_on(ventilator_and_circuits() + [lot("Donated circuits", :offer, 30, "circuit")])
    == """
      Ventilator: usable with additions
        add Donated circuits (offer)
        add Box of circuits (catalog)
      Donated circuits: usable

      """
}

test "offers share boxes, so taking them all counts the most that one lists" {
  expect report_on(sharing_circuits(6)) == """
    Ventilator: usable with additions
      add Box of circuits (catalog) x2
    Anaesthesia machine: usable with additions
      add Box of circuits (catalog) x3

    If every usable offer is taken:
      not enough circuit for Ventilator, Anaesthesia machine: 220 needed, 125 in date

    """
}

// Power

fn tower() -> Item { drawing(gear("Tower", :offer, needs: "light"), 800) }

fn light(source: Source = :offer, watts: Watts = 800) -> Item {
  drawing(gear("Light", source, provides: "light"), watts)
}

test "the draws on an outlet are added up" {
  expect report_on([socket("Socket", 900), tower(), light()]) == """
    Tower: declined
      not enough power from Socket for Tower, Light: 1600 W needed, 900 W provided
    Light: usable

    """
}

test "a draw may equal its outlet's watts" {
  expect report_on([socket("Socket", 1600), tower(), light()]) == """
    Tower: usable with additions
      add Light (offer)
    Light: usable

    Only work together:
      Tower can't work without Light

    """
}

test "a draw passes through an adapter" {
  adapter = giving(gear("Plug adapter", :shipment), 2000, "type F")
  offers: List<Item> = [
    drawing(gear("Autoclave", :offer), 2000, "type F"),
    drawing(gear("Lamp", :offer), 100, "type F"),
  ]

  expect report_on([socket("Socket", 500), drawing(adapter, 1)] + offers) == """
    Autoclave: declined
      not enough power from Socket for Plug adapter: 2001 W needed, 500 W provided
    Lamp: usable

    """
  expect report_on([socket("Socket", 2000), drawing(adapter, 0)] + offers)
    == "Autoclave: usable\nLamp: usable\n"
}

test "another outlet is used where that makes the offer work, and the trace names it" {
  items = [socket("Socket", 900), socket("Spare socket", 500), tower(), light(:shipment, 300)]
  expect report_on(items, shows_trace: true) == """
    Tower: usable
      Tower gets power (220-240 V, 50 Hz, 800 W, type G) from Socket (site)
      Tower gets accessory "light" from Light (shipment)
      Light gets power (220-240 V, 50 Hz, 300 W, type G) from Spare socket (site)

    """
}

test "another outlet is added where that makes the offer work" {
  inverter = giving(gear("Inverter", :offer), 800)
  expect report_on([socket("Socket", 900), tower(), light(), inverter]) == """
    Tower: usable with additions
      add Inverter (offer)
      add Light (offer)
    Light: usable
    Inverter: usable

    Only work together:
      Tower can't work without Inverter, Light

    """
}

test "an item that serves two others counts once, and one outside the plan doesn't count" {
  items: List<Item> = [
    drawing(gear("Theatre lights", :site), 600),
    drawing(gear("Compressor", :shipment, provides: "air"), 400),
    gear("Handpiece", :shipment, provides: "handpiece", needs: "air"),
    drawing(gear("Drill", :offer, needs: "air handpiece"), 600),
  ]

  expect report_on([socket("Socket", 1000)] + items) == "Drill: usable\n"
  expect report_on([socket("Socket", 999)] + items) == """
    Drill: declined
      not enough power from Socket for Compressor, Drill: 1000 W needed, 999 W provided

    """
}

test "a need is never split between outlets" {
  warmer = drawing(gear("Warmer", :offer), 800)
  expect report_on([socket("Socket", 500), socket("Other socket", 500), warmer]) == """
    Warmer: declined
      Warmer needs power (220-240 V, 50 Hz, 800 W, type G), which nothing provides

    """
}

test "fuel is added for a generator that has to take some of the draw" {
  expect report_on([
    socket("Socket", 900),
    tower(),
    light(),
    giving(using_daily(gear("Generator", :site), 10, "diesel"), 800),
    lot("Tank", :site, 50, "diesel"),
    lot("Drum", :catalog, 50, "diesel"),
  ]) == """
    Tower: usable with additions
      add Drum (catalog)
      add Light (offer)
    Light: usable

    Only work together:
      Tower can't work without Light

    Our own equipment runs short:
      not enough diesel for Generator: 100 needed, 50 in date

    """
}

test "a need that's listed twice draws twice, and its item is named once" {
  expect report_on([socket("Socket", 900), drawing(drawing(gear("Warmer", :offer), 500), 500)])
    == """
      Warmer: declined
        not enough power from Socket for Warmer: 1000 W needed, 900 W provided

      """
}

test "each overloaded outlet has a line, before the shortages" {
  expect report_on([
    giving(drawing(gear("Transformer", :shipment), 100), 1000, "type B"),
    socket("Socket", 1500),
    using(drawing(drawing(gear("Warmer", :offer), 800, "type B"), 800, "type B"), 1, "blanket"),
  ]) == """
    Warmer: declined
      not enough power from Transformer for Warmer: 1600 W needed, 1000 W provided
      not enough power from Socket for Transformer: 1700 W needed, 1500 W provided
      not enough blanket for Warmer: 1 needed, 0 in date

    """
}

test "no outlet is blamed if the chain can be plugged in, and only runs short" {
  camera = using(drawing(gear("Camera", :offer, needs: "light"), 300), 1, "drape")
  expect report_on([giving(socket("Double socket", 900), 300), light(:site), camera]) == """
    Camera: declined
      not enough drape for Camera: 1 needed, 0 in date

    """
}

test "a generator's fuel is only blamed if no socket would do" {
  generator = using(giving(gear("Generator", :site), 3000), 50, "fuel")
  pump = using(drawing(gear("Pump", :offer), 600), 1, "filter")
  expect report_on([generator, socket("Socket", 1000), pump]) == """
    Pump: declined
      not enough filter for Pump: 1 needed, 0 in date

    Our own equipment runs short:
      not enough fuel for Generator: 50 needed, 0 in date

    """
  expect report_on([generator, socket("Socket", 500), pump]) == """
    Pump: declined
      not enough fuel for Generator: 50 needed, 0 in date
      not enough filter for Pump: 1 needed, 0 in date

    Our own equipment runs short:
      not enough fuel for Generator: 50 needed, 0 in date

    """
}

test "a small socket isn't blamed while a large one stands idle" {
  expect report_on([
    socket("Small socket", 900),
    socket("Large socket", 3000),
    light(:site, 500),
    using(drawing(gear("Tower", :offer, needs: "light"), 600), 1, "filter"),
  ]) == """
    Tower: declined
      not enough filter for Tower: 1 needed, 0 in date

    """
}

test "an overload only shows once the unmet needs are met" {
  lit = drawing(gear("Tower", :offer, needs: "light"), 600)
  items = [
    socket("Socket", 900),
    light(:site, 500),
    Item { ..lit, needs: lit.needs + [:skill("laparoscopy")] },
  ]
  expect report_on(items) == """
    Tower: declined
      Tower needs skill "laparoscopy", which nothing provides

    """

  surgeon = Item { name: "Surgeon", source: :site, provides: [:skill("laparoscopy")] }
  expect report_on(items + [surgeon]) == """
    Tower: declined
      not enough power from Socket for Light, Tower: 1100 W needed, 900 W provided

    """
}

test "a draw that's doubled by each of many adapters is given exactly" {
  most = Int.max_value()
  adapters = List.filled_by(130, at => {
    giving(
      drawing(drawing(gear("Adapter {at}", :site), 0, "plug {at}"), 0, "plug {at}"),
      most,
      "plug {at + 1}",
    )
  })

  ends: List<Item> = [
    giving(gear("Socket", :site), most, "plug 0"),
    drawing(gear("Lamp", :offer), 1, "plug 130"),
  ]
  expect report_on(adapters + ends).lines().last()
    == "  not enough power from Socket for Adapter 0: 1361129467683753853853498429727072845824 W needed, {most} W provided"
}
