// Words a screening for the logistics team.
import ./missions { Mission }
import ./reasons { Reason, Unmet }
import ./screening { Finding, Screening }
import ./stock { Shortage }
import ./supplies { Need, Span }

pub fn write(mission: Mission, outcome: Screening) -> Text {
  var lines = outcome.findings.flat_map(finding => verdict_lines(mission, finding))
  together = outcome.findings.filter(finding => not finding.only_with.is_empty()).map(finding => {
    "{mission.items[finding.offer].name} can't work without {names(mission, finding.only_with)}"
  })

  lines += section("Only work together", together)
  shortages = outcome.shortages.map(shortage => shortage_text(mission, shortage))
  lines += section("If every usable offer is taken", shortages)
  lines.map(line => "{line}\n").join("")
}

fn section(title: Str, lines: [Text]) -> List<Text> {
  if lines.is_empty() { [] } else { ["", "{title}:"] + indented(lines) }
}

fn indented(lines: [Text]) -> List<Text> { lines.map(line => "  {line}") }

fn verdict_lines(mission: Mission, finding: Finding) -> List<Text> {
  name = mission.items[finding.offer].name
  match finding.verdict {
    :usable(_) => ["{name}: usable"]
    :usable_with(additions, _) => ["{name}: usable with additions"]
      + indented(additions.map(id => "add {name_and_source(mission, id)}"))
    :declined(causes) =>
      ["{name}: declined"] + indented(causes.map(cause => reason_text(mission, cause)))
  }
}

fn reason_text(mission: Mission, reason: Reason) -> Text {
  match reason {
    :expired => "expires before {mission.trip.last_day_needed()}"
    :unmet(unmet) => unmet_text(mission, unmet)
    :circle([only]) => "{mission.items[only].name} can't meet its own need"
    :circle(ids) => "these need each other in a circle: {names(mission, ids)}"
    :short(shortage) => shortage_text(mission, shortage)
  }
}

fn unmet_text(mission: Mission, unmet: Unmet) -> Text {
  verb = if unmet.needed_by.size == 1 { "needs" } else { "need" }
  wanted = "{names(mission, unmet.needed_by)} {verb} {need_text(unmet.need)}"
  if unmet.providers.is_empty() {
    "{wanted}, which nothing provides"
  } else {
    "{wanted}, but {names(mission, unmet.providers)} can't work either"
  }
}

fn shortage_text(mission: Mission, shortage: Shortage) -> Text {
  count = shortage.balance
  var text = "not enough {count.consumable} for {names(mission, shortage.users)}: "
  text.add("{count.wanted} needed, {count.in_date} in date")
  if count.expired > 0 {
    text.add(", {count.expired} expiring before {mission.trip.last_day_needed()}")
  }

  text
}

fn need_text(need: Need) -> Text {
  match need {
    :power(power) => {
      current = power.hertz.map(hertz => if hertz == 0 { "DC" } else { "{hertz} Hz" }).join(" or ")
      "power ({span_text(power.volts)} V, {current}, {power.watts} W, {power.connector})"
    }
    :gas(gas) => "{gas.gas} ({span_text(gas.kpa)} kPa, {gas.connector})"
    :connector(name) => "connector \"{name}\""
    :accessory(name) => "accessory \"{name}\""
    :skill(name) => "skill \"{name}\""
  }
}

fn span_text(span: Span) -> Text {
  if span.min == span.max { "{span.min}" } else { "{span.min}-{span.max}" }
}

fn name_and_source(mission: Mission, id: Size) -> Text {
  "{mission.items[id].name} ({mission.items[id].source.name})"
}

fn names(mission: Mission, ids: [Size]) -> Text {
  ids.map(id => "{mission.items[id].name}").join(", ")
}
