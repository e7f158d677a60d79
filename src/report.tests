import ./missions { Item }
import ./samples { gear, mission_of }

fn report_on(items: [Item]) -> Text {
  mission = mission_of(items)
  write(mission, screening.screen(mission))
}

test "lists each addition with its source, and the offers that only work together" {
  expect report_on([
    gear("Scanner", :offer, needs: "probe cable"),
    gear("Probe", :offer, provides: "probe"),
    gear("Cable", :catalog, provides: "cable"),
  ]) == """
    Scanner: usable with additions
      add Probe (offer)
      add Cable (catalog)
    Probe: usable

    Only work together:
      Scanner can't work without Probe

    """
}
