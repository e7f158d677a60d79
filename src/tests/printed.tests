// What the command would print for some items, on the samples' trip.
import ../../missions { Item, Kg }
import ../../packing_lists
import ../../report
import ./samples { limited, mission_of }
import ../../screening

pub fn report_on(items: [Item], shows_trace: Bool = false) -> Text {
  mission = mission_of(items)
  report.write(mission, screening.screen(mission), shows_trace)
}

pub fn list_for(items: [Item], shows_trace: Bool = false) -> Text {
  mission = mission_of(items)
  report.write_packing_list(mission, packing_lists.choose(mission), shows_trace)
}

pub fn list_within(spare_kg: Kg, items: [Item]) -> Text {
  mission = limited(mission_of(items), spare_kg)
  report.write_packing_list(mission, packing_lists.choose(mission))
}
