// Examples of packing lists, as data and as they're printed.
import ./missions { Item, Source }
import ./src/tests/printed { list_for, list_within, report_on }
import ./src/tests/samples {
  boxed, drawing, gear, giving, limited, lot, machine, mission_of, sharing_circuits, socket, using,
  using_daily, wanted, weighing,
}
import ./screening
import ./supplies { Name, Need, Positive }

// The order of choosing

test "offers are chosen by priority, and then in the mission's order" {
  list = choose(mission_of([
    socket("Socket", 1000),
    machine("Suction", 3, 300),
    machine("Warmer", 1, 600),
    machine("Diathermy", 1, 700),
    gear("Retractor", :offer),
  ]))

  expect list.choices.map(choice => (choice.offer, choice.decision is :taken))
    == [(2, true), (3, false), (1, true)]
  expect list.plan == [0, 1, 2] and list.additions == [] and list.not_needed == [4]
  expect list.kg is none
}

test "with nothing offered, the list is empty" { expect list_for([socket("Socket", 1000)]) == "" }

// Power

fn on_one_socket(warmer_priority: Positive) -> List<Item> {
  [
    socket("Socket", 1000),
    machine("Warmer", warmer_priority, 600),
    machine("Diathermy", 1, 700),
    machine("Suction", 3, 300),
  ]
}

test "offers that are each usable can clash over a socket" {
  expect list_for(on_one_socket(2)) == """
    Diathermy: take
    Warmer: leave, clashes with those taken
      not enough power from Socket for Warmer, Diathermy: 1300 W needed, 1000 W provided
    Suction: take

    """
  expect list_for(on_one_socket(1)) == """
    Warmer: take
    Diathermy: leave, clashes with those taken
      not enough power from Socket for Warmer, Diathermy: 1300 W needed, 1000 W provided
    Suction: take

    """
  expect report_on(on_one_socket(each(1, 2)))
    == "Warmer: usable\nDiathermy: usable\nSuction: usable\n"
}

test "an earlier offer is plugged in elsewhere to make room" {
  sockets: List<Item> = [socket("Socket", 1000), socket("Spare socket", 600)]
  items = sockets + [machine("Monitor", 1, 500), machine("Autoclave", 2, 900)]
  expect list_for(items, shows_trace: true) == """
    Monitor: take
    Autoclave: take

    Set up:
      Autoclave gets power (220-240 V, 50 Hz, 900 W, type G) from Socket (site)
      Monitor gets power (220-240 V, 50 Hz, 500 W, type G) from Spare socket (site)

    """
}

fn two_transformers(socket_watts: Positive) -> List<Item> {
  [
    socket("Socket", socket_watts),
    giving(drawing(gear("Transformer", :shipment), 100), 900, "type B"),
    giving(drawing(gear("Second transformer", :catalog), 100), 900, "type B"),
    machine("Diathermy", 1, 800, "type B"),
    machine("Warmer", 2, 850, "type B"),
  ]
}

test "a second transformer is added, if the socket can bear it" {
  expect list_for(two_transformers(1850)) == """
    Diathermy: take
    Warmer: take

    Also take:
      Second transformer (catalog)

    """
  expect list_for(two_transformers(1849)) == """
    Diathermy: take
    Warmer: leave, clashes with those taken
      not enough power from Socket for Transformer, Second transformer: 1850 W needed, 1849 W provided

    """
}

// Consumables and boxes

test "offers can clash over a consumable" {
  expect list_for([
    lot("Packed pads", :shipment, 60, "pad"),
    wanted(using_daily(gear("Unit A", :offer), 5, "pad"), 1),
    wanted(using_daily(gear("Unit B", :offer), 5, "pad"), 2),
    wanted(using_daily(gear("Unit C", :offer), 5, "pad"), 3),
    wanted(lot("Old pads", :offer, 80, "pad", expires: 9), 4),
    lot("Box", :catalog, 50, "pad"),
  ]) == """
    Unit A: take
    Unit B: take
    Unit C: leave, clashes with those taken
      not enough pad for Unit A, Unit B, Unit C: 150 needed, 110 in date, 80 expiring before 2027-03-10
    Old pads: leave, declined
      expires before 2027-03-10

    Also take:
      Box (catalog)

    """
}

fn filters(donated: Positive) -> List<Item> {
  [
    using_daily(gear("Our pump", :shipment), 2, "filter"),
    lot("Filters", :shipment, 5, "filter"),
    wanted(lot("Donated filters", :offer, donated, "filter"), 1),
  ]
}

test "the load's lots count towards our own equipment's needs" {
  expect list_for(filters(10)) == """
    Donated filters: take

    Our own equipment runs short:
      not enough filter for Our pump: 20 needed, 15 in date

    """
  expect list_for(filters(15)) == "Donated filters: take\n"
  expect report_on(filters(each(10, 15))).ends_with("for Our pump: 20 needed, 5 in date\n")
}

test "a clash counts every box, and one more box ends it" {
  expect list_for(sharing_circuits(6)) == """
    Ventilator: take
    Anaesthesia machine: leave, clashes with those taken
      not enough circuit for Ventilator, Anaesthesia machine: 220 needed, 200 in date

    Also take:
      Box of circuits (catalog) x2

    """
  expect list_for(sharing_circuits(7)) == """
    Ventilator: take
    Anaesthesia machine: take

    Also take:
      Box of circuits (catalog) x7

    """
}

test "an offer's boxes make up what our own equipment lacks too" {
  items = [
    using_daily(gear("Our pump", :shipment), 2, "filter"),
    wanted(using_daily(gear("Donated pump", :offer), 1, "filter"), 1),
    boxed(lot("Filters", :catalog, 8, "filter"), 100),
  ]

  expect report_on(items) == """
    Donated pump: usable with additions
      add Filters (catalog) x4

    Our own equipment runs short:
      not enough filter for Our pump: 20 needed, 0 in date

    """
  expect list_for(items) == "Donated pump: take\n\nAlso take:\n  Filters (catalog) x4\n"
}

test "each box counts towards the weight" {
  items = sharing_circuits(7).map(item => weighing(item, 3))
  expect list_within(27, items).ends_with(" x7\n\nWeight: 27 kg of 27 kg\n")
  expect list_within(26, items) == """
    Ventilator: take
    Anaesthesia machine: leave, too heavy

    Also take:
      Box of circuits (catalog) x2

    Weight: 9 kg of 26 kg

    """
}

test "a caller gets each lot once, and its count as data" {
  mission = mission_of(sharing_circuits(7))
  finding = screening.screen(mission).findings[0]
  expect finding.verdict == :usable_with([2], [2, 2, 1]) and finding.boxes == Map.of_pairs([(2, 2)])

  list = choose(mission)
  expect list.additions == [2] and list.boxes == Map.of_pairs([(2, 7)])
}

// The lines under a clash

test "a clash over both power and a consumable has a line for each" {
  expect list_for([
    socket("Socket", 1000),
    lot("Pads", :shipment, 10, "pad"),
    using(machine("Diathermy", 1, 700), 6, "pad"),
    using(machine("Warmer", 2, 600), 6, "pad"),
  ]) == """
    Diathermy: take
    Warmer: leave, clashes with those taken
      not enough power from Socket for Diathermy, Warmer: 1300 W needed, 1000 W provided
      not enough pad for Diathermy, Warmer: 12 needed, 10 in date

    """
}

test "no outlet is blamed for a clash if they could all be plugged in" {
  expect list_for([
    socket("Socket", 1000),
    socket("Spare socket", 600),
    lot("Pads", :site, 3, "pad"),
    using(machine("Autoclave", 1, 900), 2, "pad"),
    using(machine("Monitor", 2, 500), 2, "pad"),
  ]) == """
    Autoclave: take
    Monitor: leave, clashes with those taken
      not enough pad for Autoclave, Monitor: 4 needed, 3 in date

    """
}

test "a generator's fuel isn't blamed for a clash if a socket would do" {
  expect list_for([
    using(giving(gear("Generator", :site), 3000), 50, "fuel"),
    socket("Socket", 1000),
    lot("Filters", :shipment, 10, "filter"),
    using(machine("Pump", 1, 300), 10, "filter"),
    using(machine("Suction", 2, 300), 10, "filter"),
  ]) == """
    Pump: take
    Suction: leave, clashes with those taken
      not enough filter for Pump, Suction: 20 needed, 10 in date

    Our own equipment runs short:
      not enough fuel for Generator: 50 needed, 0 in date

    """
}

// Weight

test "an earlier offer is given other additions to make room for a later one" {
  items = [
    wanted(weighing(gear("Ventilator", :offer, needs: "regulator"), 20), 1),
    wanted(weighing(gear("Monitor", :offer), 8), 2),
    weighing(gear("Old regulator", :offer, "regulator"), 8),
    weighing(gear("New regulator", :catalog, "regulator"), 2),
  ]

  list = choose(limited(mission_of(items), 30))
  expect list.choices.all(choice => choice.decision is :taken)
  expect list.additions == [3] and list.kg == 30
}

test "an offer that both clashes and is too heavy is said to clash" {
  items = [machine("Warmer", 1, 600), machine("Diathermy", 2, 700)].map(item => weighing(item, 5))
  list = choose(limited(mission_of(items + [socket("Socket", 1000)]), 5))
  expect list.choices[1].decision is :clashes([:overload(_)])
}

test "an offer that was too heavy doesn't make a later one clash" {
  list = choose(
    limited(
      mission_of([
        wanted(weighing(gear("Charger", :offer, "charger"), 9), 1),
        wanted(weighing(gear("Drill", :offer, needs: "charger"), 1), 2),
      ]),
      5,
    )
  )

  expect list.choices.map(choice => choice.decision) == [:too_heavy, :too_heavy]
  expect list.plan == [] and list.kg == 0
}

test "additions come from offers before the catalog, where the weight allows" {
  items = [
    wanted(weighing(gear("Ventilator", :offer, needs: "regulator"), 20), 1),
    wanted(weighing(gear("Monitor", :offer), 8), 2),
    weighing(gear("Old regulator", :offer, "regulator"), 8),
    weighing(gear("New regulator", :catalog, "regulator"), 2),
  ]

  expect list_within(30, items) == """
    Ventilator: take
    Monitor: take

    Also take:
      New regulator (catalog)

    Not needed:
      Old regulator

    Weight: 30 kg of 30 kg

    """
  expect list_within(36, items) == """
    Ventilator: take
    Monitor: take

    Also take:
      Old regulator (offer)

    Weight: 36 kg of 36 kg

    """
  expect list_within(29, items) == """
    Ventilator: take
    Monitor: leave, too heavy

    Also take:
      Old regulator (offer)

    Weight: 28 kg of 29 kg

    """
  expect list_within(21, items) == """
    Ventilator: leave, too heavy
    Monitor: take

    Not needed:
      Old regulator

    Weight: 8 kg of 21 kg

    """
}

test "a shared item counts once, and one that's wanted is taken in its turn" {
  c_arm = gear("C-arm", :offer, needs: "screen")
  expect list_within(12, [
    wanted(weighing(Item { ..c_arm, needs: [Need.skill("radiography")] + c_arm.needs }, 3), 1),
    weighing(gear("Screen", :offer, "screen"), 1),
    wanted(weighing(gear("Drill", :offer, needs: "charger"), 3), 2),
    wanted(weighing(gear("Saw", :offer, needs: "charger"), 4), 3),
    wanted(weighing(gear("Pump", :offer), 1), 4),
    wanted(weighing(gear("Charger", :offer, "charger"), 5), 5),
  ]) == """
    C-arm: leave, declined
      C-arm needs skill "radiography", which nothing provides
    Drill: take
    Saw: take
    Pump: leave, too heavy
    Charger: take

    Not needed:
      Screen

    Weight: 12 kg of 12 kg

    """
}

fn transformer(name: Name, source: Source) -> Item {
  weighing(giving(drawing(gear(name, source), 10), 1000, "type B", volts: 120), 8)
}

fn on_120_volts(name: Name, priority: Positive) -> Item {
  weighing(wanted(drawing(gear(name, :offer), 600, "type B", volts: 120), priority), 10)
}

test "an offered transformer comes before its copies in the catalog" {
  items = [
    socket("Socket", 3000),
    transformer("New A", :catalog),
    transformer("New B", :catalog),
    transformer("Old", :offer),
    on_120_volts("Pump", 1),
    on_120_volts("Warmer", 2),
  ]

  expect list_within(35, items) == """
    Pump: take
    Warmer: leave, too heavy

    Also take:
      Old (offer)

    Weight: 18 kg of 35 kg

    """
  expect list_within(36, items) == """
    Pump: take
    Warmer: take

    Also take:
      New A (catalog)
      Old (offer)

    Weight: 36 kg of 36 kg

    """
}

test "a light accessory is passed over if it would bring boxes for our own shortage" {
  expect list_within(13, [
    using(gear("Our pump", :shipment), 20, "filter"),
    wanted(weighing(gear("Monitor", :offer, needs: "probe"), 10), 1),
    weighing(using(gear("Light probe", :catalog, "probe"), 1, "filter"), 1),
    weighing(gear("Heavy probe", :catalog, "probe"), 3),
    weighing(boxed(lot("Filters", :catalog, 10, "filter"), 5), 1),
  ]) == """
    Monitor: take

    Also take:
      Heavy probe (catalog)

    Weight: 13 kg of 13 kg

    Our own equipment runs short:
      not enough filter for Our pump: 20 needed, 0 in date

    """
}
