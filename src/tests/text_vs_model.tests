// Reads the reports on drawn missions as the team would, and checks what they say.
import ../../missions { Mission }
import ./model as models {
  Model, Outlet, Plug, drawn_by, fits, has, overloaded, providers_of, set_of_boxes,
}
import ../../packing_lists { Choice }
import ./random_missions { Kind }
import ../reasons { Reason }
import ../../report
import ../../screening { Connection, Finding }
import ../stock { Shortage }
import ../../supplies { Need, Span }

// A line at the margin, and the indented lines below it.
data Block { title: Text, lines: List<Text> = [] }

fn blocks_in(text: Str) -> List<Block> {
  var blocks = List<Block>()
  for line in text.lines() {
    if line.strip_prefix("  ") is some(rest) {
      blocks[blocks.size - 1].lines.push(rest)
    } else if not line.is_empty() {
      blocks.push(Block { title: line })
    }
  }

  blocks
}

// Returns what stands at each * of the pattern, and fails the test if the rest doesn't match.
fn blanks(line: Str, pattern: Str) -> List<Text> {
  parts = pattern.split('*').list()
  var rest = line.strip_prefix(parts[0]) else panic("'{line}' isn't '{pattern}'")
  var found = List<Text>()
  for part in parts[1..] {
    (blank, after) = if part.is_empty() { (rest, some("")) } else { rest.cut_text(part) }
    found.push(blank)
    rest = after else panic("'{line}' isn't '{pattern}'")
  }

  expect rest == ""
  found
}

fn id_of(mission: Mission, name: Str) -> Size {
  mission.items.find_where(item => item.name == name) else panic("no item is named '{name}'")
}

fn ids_of(mission: Mission, names: Str) -> List<Size> {
  names.split_text(", ").map(name => id_of(mission, name))
}

// Reads "name (source)".
fn sourced_id_of(mission: Mission, text: Str) -> Size {
  parts = blanks(text, "* (*)")
  id = id_of(mission, parts[0])
  expect parts[1] == mission.items[id].source.name
  id
}

// Reads "name (source)", which may end with a count of boxes.
fn addition_of(mission: Mission, text: Str) -> (Size, Int) {
  (name, count) = text.cut_text(") x")
  digits = count else return (sourced_id_of(mission, text), 1)
  boxes = digits.to_int() else panic("'{digits}' isn't a count")
  expect boxes > 1
  (sourced_id_of(mission, "{name})"), boxes)
}

fn span_words(span: Span) -> Text {
  Set.of([span.min, span.max]).map(rating => "{rating}").join("-")
}

fn need_words(need: Need) -> Text {
  match need {
    :power(power) => {
      hertz = power.hertz.map(each => if each > 0 { "{each} Hz" } else { "DC" }).join(" or ")
      "power ({span_words(power.volts)} V, {hertz}, {power.watts} W, {power.connector})"
    }
    :gas(gas) => "{gas.gas} ({span_words(gas.kpa)} kPa, {gas.connector})"
    :connector(name) => `connector "` + name + `"`
    :accessory(name) => `accessory "` + name + `"`
    :skill(name) => `skill "` + name + `"`
  }
}

fn expiry_words(mission: Mission) -> Text {
  "before {mission.trip.required_date else mission.trip.end}"
}

fn count_words(mission: Mission, wanted: i128, in_date: i128, expired: i128) -> Text {
  rest = if expired == 0 { "" } else { ", {expired} expiring {expiry_words(mission)}" }
  "{wanted} needed, {in_date} in date{rest}"
}

fn expect_shortage(mission: Mission, line: Str, shortage: Shortage) {
  parts = blanks(line, "not enough * for *: *")
  count = shortage.balance
  expect parts[0] == count.consumable and ids_of(mission, parts[1]) == shortage.users
  expect parts[2] == count_words(mission, count.wanted, count.in_date, count.expired)
}

fn expect_reason(mission: Mission, line: Str, reason: Reason) {
  match reason {
    :expired => expect line == "expires {expiry_words(mission)}"
    :unmet(unmet) => {
      verb = if unmet.needed_by.size > 1 { "need" } else { "needs" }
      ending = if unmet.providers == [] {
        "which nothing provides"
      } else {
        "but * can't work either"
      }

      parts = blanks(line, "* {verb} {need_words(unmet.need)}, {ending}")
      expect ids_of(mission, parts[0]) == unmet.needed_by
      expect parts[1..].flat_map(names => ids_of(mission, names)) == unmet.providers
    }
    :circle(ids) => {
      pattern = if ids.size > 1 {
        "these need each other in a circle: *"
      } else {
        "* can't meet its own need"
      }

      expect ids_of(mission, blanks(line, pattern)[0]) == ids
    }
    :overload(overload) => {
      parts = blanks(line, "not enough power from * for *: * W needed, * W provided")
      expect id_of(mission, parts[0]) == overload.provider
        and ids_of(mission, parts[1]) == overload.users
      expect parts[2..] == [overload.wanted.decimal(), "{overload.provided}"]
    }
    :short(shortage) => expect_shortage(mission, line, shortage)
  }
}

fn expect_verdict(mission: Mission, block: Block, finding: Finding) {
  parts = blanks(block.title, "*: *")
  expect id_of(mission, parts[0]) == finding.offer
  match finding.verdict {
    :usable(_) => expect parts[1] == "usable" and block.lines == []
    :usable_with(additions, plan) => {
      expect parts[1] == "usable with additions"
      expect block.lines.map(line => addition_of(mission, blanks(line, "add *")[0]))
        == additions.map(id => (id, plan.count(each => each == id)))
    }
    :declined(causes) => {
      expect parts[1] == "declined" and block.lines.size == causes.size
      for at, cause in causes { expect_reason(mission, block.lines[at], cause) }
    }
  }
}

// Each connection is to a supply that fits, draws just what the model says, and overloads nothing.
fn expect_true_draws(mission: Mission, connections: [Connection]) {
  var plugs = List<Plug>(), drawn = List<Int>()
  for each in connections {
    need = mission.items[each.user].needs[each.need]
    supply = mission.items[each.provider].provides[each.supply]
    expect fits(supply, need)
    if need is :power(wanted) and supply is :power(given) {
      outlet = Outlet { item: each.provider, supply: each.supply, watts: given.watts }
      plugs.push(Plug { item: each.user, need: each.need, watts: wanted.watts, outlet })
      drawn.push(each.watts)
    } else {
      expect each.watts == 0
    }
  }

  expect drawn == plugs.map(plug => drawn_by(plugs, plug)) and overloaded(plugs).is_empty()
}

// Every need of the plan has a line, and then every consumable that it uses. The model judges them.
fn expect_trace(mission: Mission, lines: [Text], plan: [Size], connections: [Connection]) {
  var at = 0, described = 0
  for id in reverse plan {
    described |= 1 << id
    item = mission.items[id]
    for position, need in item.needs {
      provider =
        sourced_id_of(mission, blanks(lines[at], "{item.name} gets {need_words(need)} from *")[0])
      expect has(providers_of(need, mission.items), provider)

      // Its own lines are still to come, so following the lines never leads in a circle.
      expect plan.has(provider) and not has(described, provider)

      connection = connections[at]
      expect (connection.user, connection.need, connection.provider) == (id, position, provider)
      at += 1
    }
  }

  expect connections.size == at
  expect_true_draws(mission, connections)

  expected = Model(mission).counts(set_of_boxes(mission, plan)).map((consumable, count) => {
    "{consumable}: {count_words(mission, count.wanted, count.in_date, count.expired)}"
  })

  expect lines[at..].sorted() == expected.sorted()
}

// What the model finds short among the items in hand, in the order that they first use it. The
// lots in `added` count too.
fn own_shortage_lines(mission: Mission, added: Int = 0) -> List<Text> {
  model = Model(mission)
  short = model.shortages(model.in_hand | added)
  ours = mission.items.filter(item => item.source is :site | :shipment)
  Set.of(ours.flat_map(item => item.uses.map(usage => usage.consumable))).filter_map(consumable => {
    count = try short.get(consumable)
    users =
      ours.filter(item => has(count.users, id_of(mission, item.name))).map(item => "{item.name}")
    counts = count_words(mission, count.wanted, count.in_date, count.expired)
    "not enough {consumable} for {users.join(", ")}: {counts}"
  })
}

fn expect_faithful_report(mission: Mission) {
  outcome = screening.screen(mission)
  blocks = blocks_in(report.write(mission, outcome))
  traced = blocks_in(report.write(mission, outcome, shows_trace: true))
  for at, finding in outcome.findings {
    expect_verdict(mission, blocks[at], finding)
    shared_size = blocks[at].lines.size
    expect Block { ..traced[at], lines: copy traced[at].lines[..shared_size] } == blocks[at]
    expect_trace(
      mission,
      traced[at].lines[shared_size..],
      finding.verdict.plan(),
      finding.connections,
    )
  }

  var notes = copy blocks[outcome.findings.size..]
  expect traced[outcome.findings.size..] == notes

  dependent = outcome.findings.filter(finding => finding.only_with != [])
  if dependent != [] {
    block = notes.remove(0)
    expect block.title == "Only work together:"
    pairs = block.lines.map(line => blanks(line, "* can't work without *"))
    expect pairs.map(pair => (id_of(mission, pair[0]), ids_of(mission, pair[1])))
      == dependent.map(finding => (finding.offer, finding.only_with))
  }

  if outcome.shortages != [] {
    block = notes.remove(0)
    expect block.title == "If every usable offer is taken:"
    expect block.lines.size == outcome.shortages.size
    for at, shortage in outcome.shortages { expect_shortage(mission, block.lines[at], shortage) }
  }

  own = own_shortage_lines(mission)
  expect notes
    == if own == [] {
      []
    } else {
      [Block { title: "Our own equipment runs short:", lines: own }]
    }
}

test "the report says what the screening found, and its trace is true" {
  set_time_limit(120s)
  for mission in random_missions.batch(each(Kind.all), each(0..random_missions.batches)) {
    expect_faithful_report(mission)
  }
}

fn expect_choice(mission: Mission, block: Block, choice: Choice) {
  (words, causes) = match choice.decision {
    :taken => ("take", List<Reason>())
    :declined(found) => ("leave, declined", found)
    :clashes(found) => ("leave, clashes with those taken", found)
    :too_heavy => ("leave, too heavy", List<Reason>())
  }

  expect block.title == "{mission.items[choice.offer].name}: {words}"
  expect block.lines.size == causes.size
  for at, cause in causes { expect_reason(mission, block.lines[at], cause) }
}

fn expect_faithful_list(mission: Mission) {
  list = packing_lists.choose(mission)
  text = report.write_packing_list(mission, list, shows_trace: true)
  blocks = blocks_in(text)
  for at, choice in list.choices { expect_choice(mission, blocks[at], choice) }

  trace = blocks.first_where(block => block.title == "Set up:")?.lines else []
  expect_trace(mission, trace, list.plan, list.connections)
  expect blocks_in(report.write_packing_list(mission, list))
    == blocks.filter(block => block.title != "Set up:")

  items = mission.items
  lots = set_of_boxes(mission, list.plan.filter(id => items[id].lot is not none))
  var sections: List<Block> = [
    Block {
      title: "Also take:",
      lines: list.additions.map(id => {
        boxes = list.plan.count(each => each == id)
        "{items[id].name} ({items[id].source.name})" + if boxes == 1 { "" } else { " x{boxes}" }
      }),
    },
    Block { title: "Not needed:", lines: list.not_needed.map(id => "{items[id].name}") },
    Block { title: "Set up:", lines: trace },
  ]
  sections.retain(block => block.lines != [])
  if mission.trip.spare_kg is some(spare_kg) {
    sections.push(Block { title: "Weight: {list.kg else -1} kg of {spare_kg} kg" })
  }

  own = own_shortage_lines(mission, lots)
  if own != [] {
    sections.push(Block { title: "Our own equipment runs short:", lines: own })
  }

  expect blocks[list.choices.size..] == sections
  expect text.lines().count(line => line.is_empty()) == sections.size
  expect sections.all(block => text.contains("\n{block.title}\n"))
}

test "the packing list says what was chosen, and its trace is true" {
  set_time_limit(120s)
  for mission in random_missions.packing_batch(each(0..random_missions.batches)) {
    expect_faithful_list(mission)
  }
}
