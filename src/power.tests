// Reads the reports on missions whose outlets could be overloaded.
import ../missions { Item, Source }
import ./tests/printed { report_on }
import ./tests/samples { drawing, gear, giving, lot, socket, using, using_daily }
import ../supplies { Watts }

fn tower() -> Item { drawing(gear("Tower", :offer, needs: "light"), 800) }

fn light(source: Source = :offer, watts: Watts = 800) -> Item {
  drawing(gear("Light", source, provides: "light"), watts)
}

test "the loads on an outlet are added up" {
  expect report_on([socket("Socket", 900), tower(), light()]) == """
    Tower: declined
      not enough power from Socket for Tower, Light: 1600 W needed, 900 W provided
    Light: usable

    """
}

test "a load may equal its outlet's watts" {
  expect report_on([socket("Socket", 1600), tower(), light()]) == """
    Tower: usable with additions
      add Light (offer)
    Light: usable

    Only work together:
      Tower can't work without Light

    """
}

test "a load passes through an adapter" {
  adapter = giving(gear("Plug adapter", :shipment), 2000, "type F")
  offers: List<Item> = [
    drawing(gear("Autoclave", :offer), 2000, "type F"),
    drawing(gear("Lamp", :offer), 100, "type F"),
  ]

  expect report_on([socket("Socket", 500), drawing(adapter, 1)] + offers) == """
    Autoclave: declined
      not enough power from Socket for Plug adapter: 2001 W needed, 500 W provided
    Lamp: usable

    """
  expect report_on([socket("Socket", 2000), drawing(adapter, 0)] + offers)
    == "Autoclave: usable\nLamp: usable\n"
}

test "another outlet is used where that makes the offer work, and the trace names it" {
  items = [socket("Socket", 900), socket("Spare socket", 500), tower(), light(:shipment, 300)]
  expect report_on(items, shows_trace: true) == """
    Tower: usable
      Tower gets power (220-240 V, 50 Hz, 800 W, type G) from Socket (site)
      Tower gets accessory "light" from Light (shipment)
      Light gets power (220-240 V, 50 Hz, 300 W, type G) from Spare socket (site)

    """
}

test "another outlet is added where that makes the offer work" {
  inverter = giving(gear("Inverter", :offer), 800)
  expect report_on([socket("Socket", 900), tower(), light(), inverter]) == """
    Tower: usable with additions
      add Inverter (offer)
      add Light (offer)
    Light: usable
    Inverter: usable

    Only work together:
      Tower can't work without Inverter, Light

    """
}

test "an item that serves two others counts once, and one outside the plan doesn't count" {
  items: List<Item> = [
    drawing(gear("Theatre lights", :site), 600),
    drawing(gear("Compressor", :shipment, provides: "air"), 400),
    gear("Handpiece", :shipment, provides: "handpiece", needs: "air"),
    drawing(gear("Drill", :offer, needs: "air handpiece"), 600),
  ]

  expect report_on([socket("Socket", 1000)] + items) == "Drill: usable\n"
  expect report_on([socket("Socket", 999)] + items) == """
    Drill: declined
      not enough power from Socket for Compressor, Drill: 1000 W needed, 999 W provided

    """
}

test "a need is never split between outlets" {
  warmer = drawing(gear("Warmer", :offer), 800)
  expect report_on([socket("Socket", 500), socket("Other socket", 500), warmer]) == """
    Warmer: declined
      Warmer needs power (220-240 V, 50 Hz, 800 W, type G), which nothing provides

    """
}

test "fuel is added for a generator that has to take some of the load" {
  expect report_on([
    socket("Socket", 900),
    tower(),
    light(),
    giving(using_daily(gear("Generator", :site), 10, "diesel"), 800),
    lot("Tank", :site, 50, "diesel"),
    lot("Drum", :catalog, 50, "diesel"),
  ]) == """
    Tower: usable with additions
      add Drum (catalog)
      add Light (offer)
    Light: usable

    Only work together:
      Tower can't work without Light

    Our own equipment runs short:
      not enough diesel for Generator: 100 needed, 50 in date

    """
}

test "a need that's listed twice draws twice, and its item is named once" {
  expect report_on([socket("Socket", 900), drawing(drawing(gear("Warmer", :offer), 500), 500)])
    == """
      Warmer: declined
        not enough power from Socket for Warmer: 1000 W needed, 900 W provided

      """
}

test "each overloaded outlet has a line, before the shortages" {
  expect report_on([
    giving(drawing(gear("Transformer", :shipment), 100), 1000, "type B"),
    socket("Socket", 1500),
    using(drawing(drawing(gear("Warmer", :offer), 800, "type B"), 800, "type B"), 1, "blanket"),
  ]) == """
    Warmer: declined
      not enough power from Transformer for Warmer: 1600 W needed, 1000 W provided
      not enough power from Socket for Transformer: 1700 W needed, 1500 W provided
      not enough blanket for Warmer: 1 needed, 0 in date

    """
}

test "no outlet is blamed if the chain can be plugged in, and only runs short" {
  camera = using(drawing(gear("Camera", :offer, needs: "light"), 300), 1, "drape")
  expect report_on([giving(socket("Double socket", 900), 300), light(:site), camera]) == """
    Camera: declined
      not enough drape for Camera: 1 needed, 0 in date

    """
}

test "a generator's fuel is only blamed if no socket would do" {
  generator = using(giving(gear("Generator", :site), 3000), 50, "fuel")
  pump = using(drawing(gear("Pump", :offer), 600), 1, "filter")
  expect report_on([generator, socket("Socket", 1000), pump]) == """
    Pump: declined
      not enough filter for Pump: 1 needed, 0 in date

    Our own equipment runs short:
      not enough fuel for Generator: 50 needed, 0 in date

    """
  expect report_on([generator, socket("Socket", 500), pump]) == """
    Pump: declined
      not enough fuel for Generator: 50 needed, 0 in date
      not enough filter for Pump: 1 needed, 0 in date

    Our own equipment runs short:
      not enough fuel for Generator: 50 needed, 0 in date

    """
}

test "a small socket isn't blamed while a large one stands idle" {
  expect report_on([
    socket("Small socket", 900),
    socket("Large socket", 3000),
    light(:site, 500),
    using(drawing(gear("Tower", :offer, needs: "light"), 600), 1, "filter"),
  ]) == """
    Tower: declined
      not enough filter for Tower: 1 needed, 0 in date

    """
}

test "a load that's doubled by each of many adapters is given exactly" {
  most = Int.max_value()
  adapters = List.filled_by(130, at => {
    giving(
      drawing(drawing(gear("Adapter {at}", :site), 0, "plug {at}"), 0, "plug {at}"),
      most,
      "plug {at + 1}",
    )
  })

  ends: List<Item> = [
    giving(gear("Socket", :site), most, "plug 0"),
    drawing(gear("Lamp", :offer), 1, "plug 130"),
  ]
  expect report_on(adapters + ends).lines().last()
    == "  not enough power from Socket for Adapter 0: 1361129467683753853853498429727072845824 W needed, {most} W provided"
}
