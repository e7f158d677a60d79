// Reads the reports and packing lists for missions that need several boxes of a lot.
import ../missions { Boxes, Item }
import ../packing_lists
import ./tests/printed { list_for, list_within, report_on }
import ./tests/samples { boxed, gear, lot, mission_of, using_daily, wanted, weighing }
import ../screening
import ../supplies { Positive }

fn ventilator_and_circuits(
  packed: Positive = 50,
  per_day: Positive = 10,
  available: Boxes = 6,
  expires: Int = 31,
) -> List<Item> {
  [
    lot("Packed circuits", :shipment, packed, "circuit"),
    wanted(using_daily(gear("Ventilator", :offer), per_day, "circuit"), 1),
    boxed(lot("Box of circuits", :catalog, 25, "circuit", expires), available),
  ]
}

test "a lot gets one line, with a count if it's more than one box, and the trace counts just those" {
  (packed, count, in_date) = each((50, " x2", 100), (49, " x3", 124), (75, "", 100))
  expect report_on(ventilator_and_circuits(packed), shows_trace: true) == """
    Ventilator: usable with additions
      add Box of circuits (catalog){count}
      circuit: 100 needed, {in_date} in date

    """
}

test "an offer may take every box, and is declined if that isn't enough" {
  expect report_on(ventilator_and_circuits(per_day: 20))
    == "Ventilator: usable with additions\n  add Box of circuits (catalog) x6\n"
  expect report_on(ventilator_and_circuits(per_day: 21)) == """
    Ventilator: declined
      not enough circuit for Ventilator: 210 needed, 200 in date

    """
}

test "every box of an expiring lot counts as expiring" {
  expect report_on(ventilator_and_circuits(expires: 9)) == """
    Ventilator: declined
      not enough circuit for Ventilator: 100 needed, 50 in date, 150 expiring before 2027-03-10

    """
}

test "an offered lot comes before a box" {
  expect report_on(ventilator_and_circuits() + [lot("Donated circuits", :offer, 30, "circuit")])
    == """
      Ventilator: usable with additions
        add Donated circuits (offer)
        add Box of circuits (catalog)
      Donated circuits: usable

      """
}

fn sharing_circuits(available: Boxes) -> List<Item> {
  ventilator_and_circuits(available: available)
    + [wanted(using_daily(gear("Anaesthesia machine", :offer), 12, "circuit"), 2)]
}

test "offers share boxes, so taking them all counts the most that one lists" {
  expect report_on(sharing_circuits(6)) == """
    Ventilator: usable with additions
      add Box of circuits (catalog) x2
    Anaesthesia machine: usable with additions
      add Box of circuits (catalog) x3

    If every usable offer is taken:
      not enough circuit for Ventilator, Anaesthesia machine: 220 needed, 125 in date

    """
}

test "a clash counts every box, and one more box ends it" {
  expect list_for(sharing_circuits(6)) == """
    Ventilator: take
    Anaesthesia machine: leave, clashes with those taken
      not enough circuit for Ventilator, Anaesthesia machine: 220 needed, 200 in date

    Also take:
      Box of circuits (catalog) x2

    """
  expect list_for(sharing_circuits(7)) == """
    Ventilator: take
    Anaesthesia machine: take

    Also take:
      Box of circuits (catalog) x7

    """
}

test "an offer's boxes make up what our own equipment lacks too" {
  items = [
    using_daily(gear("Our pump", :shipment), 2, "filter"),
    wanted(using_daily(gear("Donated pump", :offer), 1, "filter"), 1),
    boxed(lot("Filters", :catalog, 8, "filter"), 100),
  ]

  expect report_on(items) == """
    Donated pump: usable with additions
      add Filters (catalog) x4

    Our own equipment runs short:
      not enough filter for Our pump: 20 needed, 0 in date

    """
  expect list_for(items) == "Donated pump: take\n\nAlso take:\n  Filters (catalog) x4\n"
}

test "each box counts towards the weight" {
  items = sharing_circuits(7).map(item => weighing(item, 3))
  expect list_within(27, items).ends_with(" x7\n\nWeight: 27 kg of 27 kg\n")
  expect list_within(26, items) == """
    Ventilator: take
    Anaesthesia machine: leave, too heavy

    Also take:
      Box of circuits (catalog) x2

    Weight: 9 kg of 26 kg

    """
}

test "a caller gets each lot once, and its count as data" {
  mission = mission_of(sharing_circuits(7))
  finding = screening.screen(mission).findings[0]
  expect finding.verdict == :usable_with([2], [2, 2, 1]) and finding.boxes == Map.of_pairs([(2, 2)])

  list = packing_lists.choose(mission)
  expect list.additions == [2] and list.boxes == Map.of_pairs([(2, 7)])
}
