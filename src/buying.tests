// Reads the reports and packing lists for missions that need several boxes of a lot.
import ../missions { Boxes, Item, Mission, Usage }
import ../packing_lists
import ../report
import ./tests/samples { boxed, gear, limited, lot, mission_of, wanted, weighing }
import ../screening
import ../supplies { Name, Positive }

fn report_on(items: [Item], shows_trace: Bool = false) -> Text {
  mission = mission_of(items)
  report.write(mission, screening.screen(mission), shows_trace)
}

fn list_for(mission: Mission) -> Text {
  report.write_packing_list(mission, packing_lists.choose(mission))
}

fn machine(
  name: Name,
  priority: Positive,
  per_day: Positive,
  consumable: Name = "circuit",
) -> Item {
  wanted(Item { name, source: :offer, uses: [Usage { consumable, per_day }] }, priority)
}

fn theatre(
  packed: Positive = 50,
  per_day: Positive = 10,
  available: Boxes = 6,
  expires: Int = 31,
) -> List<Item> {
  [
    lot("Packed circuits", :shipment, packed, "circuit"),
    machine("Ventilator", 1, per_day),
    boxed(lot("Box of circuits", :catalog, 25, "circuit", expires), available),
  ]
}

test "a lot gets one line, with a count if it's more than one box, and the trace counts just those" {
  (packed, count, in_date) = each((50, " x2", 100), (49, " x3", 124), (75, "", 100))
  expect report_on(theatre(packed), shows_trace: true) == """
    Ventilator: usable with additions
      add Box of circuits (catalog){count}
      circuit: 100 needed, {in_date} in date

    """
}

test "an offer may take every box, and is declined if that isn't enough" {
  expect report_on(theatre(per_day: 20))
    == "Ventilator: usable with additions\n  add Box of circuits (catalog) x6\n"
  expect report_on(theatre(per_day: 21)) == """
    Ventilator: declined
      not enough circuit for Ventilator: 210 needed, 200 in date

    """
}

test "every box of an expiring lot counts as expiring" {
  expect report_on(theatre(expires: 9)) == """
    Ventilator: declined
      not enough circuit for Ventilator: 100 needed, 50 in date, 150 expiring before 2027-03-10

    """
}

test "an offered lot comes before a box" {
  expect report_on(theatre() + [lot("Donated circuits", :offer, 30, "circuit")]) == """
    Ventilator: usable with additions
      add Donated circuits (offer)
      add Box of circuits (catalog)
    Donated circuits: usable

    """
}

fn two_machines(available: Boxes) -> List<Item> {
  theatre(available: available) + [machine("Anaesthesia machine", 2, 12)]
}

test "offers share boxes, so taking them all counts the most that one lists" {
  expect report_on(two_machines(6)) == """
    Ventilator: usable with additions
      add Box of circuits (catalog) x2
    Anaesthesia machine: usable with additions
      add Box of circuits (catalog) x3

    If every usable offer is taken:
      not enough circuit for Ventilator, Anaesthesia machine: 220 needed, 125 in date

    """
}

test "a clash counts every box, and one more box ends it" {
  expect list_for(mission_of(two_machines(6))) == """
    Ventilator: take
    Anaesthesia machine: leave, clashes with those taken
      not enough circuit for Ventilator, Anaesthesia machine: 220 needed, 200 in date

    Also take:
      Box of circuits (catalog) x2

    """
  expect list_for(mission_of(two_machines(7))) == """
    Ventilator: take
    Anaesthesia machine: take

    Also take:
      Box of circuits (catalog) x7

    """
}

test "an offer's boxes make up what our own equipment lacks too" {
  items = [
    Item { ..gear("Our pump", :shipment), uses: [Usage { consumable: "filter", per_day: 2 }] },
    machine("Donated pump", 1, 1, "filter"),
    boxed(lot("Filters", :catalog, 8, "filter"), 100),
  ]

  expect report_on(items) == """
    Donated pump: usable with additions
      add Filters (catalog) x4

    Our own equipment runs short:
      not enough filter for Our pump: 20 needed, 0 in date

    """
  expect list_for(mission_of(items)) == "Donated pump: take\n\nAlso take:\n  Filters (catalog) x4\n"
}

test "each box counts towards the weight" {
  mission = mission_of(two_machines(7).map(item => weighing(item, 3)))
  expect list_for(limited(mission, 27)).ends_with(" x7\n\nWeight: 27 kg of 27 kg\n")
  expect list_for(limited(mission, 26)) == """
    Ventilator: take
    Anaesthesia machine: leave, too heavy

    Also take:
      Box of circuits (catalog) x2

    Weight: 9 kg of 26 kg

    """
}

test "a caller gets each lot once, and its count as data" {
  mission = mission_of(two_machines(7))
  finding = screening.screen(mission).findings[0]
  expect finding.verdict == :usable_with([2], [2, 2, 1]) and finding.boxes == Map.of_pairs([(2, 2)])

  list = packing_lists.choose(mission)
  expect list.additions == [2] and list.boxes == Map.of_pairs([(2, 7)])
}
