// Packs missions in which weight is short, and trying every set of additions would take hours.
import ../missions { Item, Kg }
import ../packing_lists
import ../report
import ./samples {
  drawing, gear, giving, limited, mission_of, reordered, transformers, wanted, weighing,
}
import ../supplies { Name, Positive, Watts }

fn lines_within(spare_kg: Kg, items: [Item]) -> List<Text> {
  mission = limited(mission_of(items), spare_kg)
  report.write_packing_list(mission, packing_lists.choose(mission)).lines().map(line => Text(line))
}

// The first few machines in the mission's order are taken, and the rest are too heavy.
fn expect_taken(count: Int, items: [Item], lines: [Text]) {
  for at, machine in items.filter(item => item.priority is not none) {
    expect lines[at] == "{machine.name}: {if at < count { "take" } else { "leave, too heavy" }}"
  }
}

fn wall(outlets: [Positive]) -> Item {
  var item = gear("Wall", :site)
  for watts in outlets { item = giving(item, watts) }
  item
}

fn machines_on_type_b(count: Int, watts: Watts) -> List<Item> {
  List.filled_by(count, at => {
    weighing(wanted(drawing(gear(Name("Machine {at}"), :offer), watts, "type B"), 1), 10)
  })
}

test "sixteen like transformers aren't tried in every combination" {
  given = [wall([3000, 3000, 3000, 3000])]
    + machines_on_type_b(16, 600)
    + transformers(16, 10, 2000).map(item => weighing(item, 8))
  items = reordered(given, each(0..4))
  lines = lines_within(192, items)
  expect_taken(14, items, lines)
  expect lines.count(line => line.starts_with("  Transformer")) == 6
  expect lines.last() == "Weight: 188 kg of 192 kg"
}
