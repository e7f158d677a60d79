// Words a screening for the logistics team.
import ./missions { Mission }
import ./screening { Screening }

pub fn write(mission: Mission, outcome: Screening) -> Text {
  var text = ""
  for finding in outcome.findings {
    name = mission.items[finding.offer].name
    match finding.verdict {
      :usable(_) => text.add("{name}: usable\n")
      :declined => text.add("{name}: declined\n")
    }
  }

  text
}
