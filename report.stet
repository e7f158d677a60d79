// Words a screening, or a packing list, for the logistics team.
pub module

import ./missions { Mission }
import ./packing_lists { Choice, PackingList }
import ./src/reasons { OutletLoad, Reason, Unmet }
import ./screening { Connection, Finding, Screening }
import ./src/stock { Balance, Shortage }
import ./supplies { Need, Span }
import ./src/tallies { Tally, boxes_on }

// With `shows_trace`, it also says what meets each need of an offer that isn't declined.
pub fn write(mission: Mission, outcome: Screening, shows_trace: Bool = false) -> Text {
  var lines = List<Text>()
  for finding in outcome.findings {
    lines += verdict_lines(mission, finding)
    if shows_trace {
      lines += indented(trace_lines(mission, finding.verdict.plan(), finding.connections))
    }
  }

  together = outcome.findings.filter(finding => not finding.only_with.is_empty()).map(finding => {
    "{mission.items[finding.offer].name} can't work without {names(mission, finding.only_with)}"
  })

  lines += section("Only work together", together)
  shortages = outcome.shortages.map(shortage => shortage_text(mission, shortage))
  lines += section("If every usable offer is taken", shortages)
  text_of(lines + own_shortage_section(mission, outcome.own_shortages))
}

// With `shows_trace`, it also says what meets each need of the whole load.
pub fn write_packing_list(mission: Mission, list: PackingList, shows_trace: Bool = false) -> Text {
  var lines = list.choices.flat_map(choice => choice_lines(mission, choice))
  lines += section("Also take", list.additions.map(id => addition_text(mission, id, list.boxes)))
  lines += section("Not needed", list.not_needed.map(id => "{mission.items[id].name}"))
  if shows_trace {
    lines += section("Set up", trace_lines(mission, list.plan, list.connections))
  }

  if list.kg is some(kg) and mission.trip.spare_kg is some(spare_kg) {
    lines += ["", "Weight: {kg} kg of {spare_kg} kg"]
  }

  text_of(lines + own_shortage_section(mission, list.own_shortages))
}

fn text_of(lines: [Text]) -> Text { lines.map(line => "{line}\n").join("") }

fn own_shortage_section(mission: Mission, shortages: [Shortage]) -> List<Text> {
  section("Our own equipment runs short", shortages.map(each => shortage_text(mission, each)))
}

fn section(title: Str, lines: [Text]) -> List<Text> {
  if lines.is_empty() { [] } else { ["", "{title}:"] + indented(lines) }
}

fn indented(lines: [Text]) -> List<Text> { lines.map(line => "  {line}") }

fn verdict_lines(mission: Mission, finding: Finding) -> List<Text> {
  name = mission.items[finding.offer].name
  match finding.verdict {
    :usable(_) => ["{name}: usable"]
    :usable_with(additions, _) => ["{name}: usable with additions"]
      + indented(additions.map(id => "add {addition_text(mission, id, finding.boxes)}"))
    :declined(causes) => ["{name}: declined"] + reason_lines(mission, causes)
  }
}

fn choice_lines(mission: Mission, choice: Choice) -> List<Text> {
  name = mission.items[choice.offer].name
  match choice.decision {
    :taken => ["{name}: take"]
    :declined(causes) => ["{name}: leave, declined"] + reason_lines(mission, causes)
    :clashes(causes) => ["{name}: leave, clashes with those taken"] + reason_lines(mission, causes)
    :too_heavy => ["{name}: leave, too heavy"]
  }
}

fn reason_lines(mission: Mission, causes: [Reason]) -> List<Text> {
  indented(causes.map(cause => reason_text(mission, cause)))
}

// Goes from the offers back to the things that need nothing.
fn trace_lines(mission: Mission, plan: [Size], connections: [Connection]) -> List<Text> {
  lines = connections.map(connection => {
    item = mission.items[connection.user]
    provider = name_and_source(mission, connection.provider)
    "{item.name} gets {need_text(item.needs[connection.need])} from {provider}"
  })

  lines + mission.consumables_used(plan).map(consumable => {
    "{consumable}: {balance_text(mission, stock.balance(mission, plan, consumable))}"
  })
}

fn reason_text(mission: Mission, reason: Reason) -> Text {
  match reason {
    :expired => "expires before {mission.trip.last_day_needed()}"
    :unmet(unmet) => unmet_text(mission, unmet)
    :circle([only]) => "{mission.items[only].name} can't meet its own need"
    :circle(ids) => "these need each other in a circle: {names(mission, ids)}"
    :overload(overload) => overload_text(mission, overload)
    :short(shortage) => shortage_text(mission, shortage)
  }
}

fn unmet_text(mission: Mission, unmet: Unmet) -> Text {
  verb = if unmet.needed_by.size == 1 { "needs" } else { "need" }
  wanted = "{names(mission, unmet.needed_by)} {verb} {need_text(unmet.need)}"
  if unmet.providers.is_empty() {
    "{wanted}, which nothing provides"
  } else {
    "{wanted}, but {names(mission, unmet.providers)} can't work either"
  }
}

fn overload_text(mission: Mission, overload: OutletLoad) -> Text {
  provider = mission.items[overload.provider].name
  watts = "{overload.wanted} W needed, {overload.provided} W provided"
  "not enough power from {provider} for {names(mission, overload.users)}: {watts}"
}

fn shortage_text(mission: Mission, shortage: Shortage) -> Text {
  counts = balance_text(mission, shortage.balance)
  "not enough {shortage.balance.consumable} for {names(mission, shortage.users)}: {counts}"
}

fn balance_text(mission: Mission, count: Balance) -> Text {
  var text = "{count.wanted} needed, {count.in_date} in date"
  if count.expired > 0 {
    text.add(", {count.expired} expiring before {mission.trip.last_day_needed()}")
  }

  text
}

fn need_text(need: Need) -> Text {
  match need {
    :power(power) => {
      current = power.hertz.map(hertz => if hertz == 0 { "DC" } else { "{hertz} Hz" }).join(" or ")
      "power ({span_text(power.volts)} V, {current}, {power.watts} W, {power.connector})"
    }
    :gas(gas) => "{gas.gas} ({span_text(gas.kpa)} kPa, {gas.connector})"
    :connector(name) => "connector \"{name}\""
    :accessory(name) => "accessory \"{name}\""
    :skill(name) => "skill \"{name}\""
  }
}

fn span_text(span: Span) -> Text {
  if span.min == span.max { "{span.min}" } else { "{span.min}-{span.max}" }
}

fn addition_text(mission: Mission, id: Size, tally: Tally) -> Text {
  boxes = boxes_on(tally, id)
  name_and_source(mission, id) + if boxes > 1 { " x{boxes}" } else { "" }
}

fn name_and_source(mission: Mission, id: Size) -> Text {
  "{mission.items[id].name} ({mission.items[id].source.name})"
}

fn names(mission: Mission, ids: [Size]) -> Text {
  ids.map(id => "{mission.items[id].name}").join(", ")
}
