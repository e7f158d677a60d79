// Words a screening for the logistics team.
import ./missions { Mission }
import ./screening { Finding, Screening }

pub fn write(mission: Mission, outcome: Screening) -> Text {
  var lines = outcome.findings.flat_map(finding => verdict_lines(mission, finding))
  together = outcome.findings.filter(finding => not finding.only_with.is_empty()).map(finding => {
    "{mission.items[finding.offer].name} can't work without {names(mission, finding.only_with)}"
  })

  lines += section("Only work together", together)
  lines.map(line => "{line}\n").join("")
}

fn section(title: Str, lines: [Text]) -> List<Text> {
  if lines.is_empty() { [] } else { ["", "{title}:"] + indented(lines) }
}

fn indented(lines: [Text]) -> List<Text> { lines.map(line => "  {line}") }

fn verdict_lines(mission: Mission, finding: Finding) -> List<Text> {
  name = mission.items[finding.offer].name
  match finding.verdict {
    :usable(_) => ["{name}: usable"]
    :usable_with(additions, _) => ["{name}: usable with additions"]
      + indented(additions.map(id => "add {name_and_source(mission, id)}"))
    :declined => ["{name}: declined"]
  }
}

fn name_and_source(mission: Mission, id: Size) -> Text {
  "{mission.items[id].name} ({mission.items[id].source.name})"
}

fn names(mission: Mission, ids: [Size]) -> Text {
  ids.map(id => "{mission.items[id].name}").join(", ")
}
