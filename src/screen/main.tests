// These tests run the real main on a simulated machine.
import server/scenarios { CommandResult, run_command }
import ../tests/samples { with_items, with_spare_kg }

fn with_tool(scene: fn()) {
  mission = with_items(`{"name": "Retractor", "source": "offer"}`)
  scenarios.run(main, autostart: false, files: [("mission.json", mission)], scene)
}

test "reads a file or standard input" with scenarios {
  with_tool(() => {
    expect run_command("mission.json") == CommandResult { stdout: "Retractor: usable\n" }
    expect run_command("", input: with_items(`{"name": "Saw", "source": "offer"}`))
      == CommandResult { stdout: "Saw: usable\n" }
  })
}

fn refusal(message: Str) -> CommandResult {
  CommandResult { exit_code: 2, stderr: "screen: {message}\n" }
}

test "bad input ends with 2, and says what's wrong" with scenarios {
  with_tool(() => {
    expect run_command("x") == refusal(`"x": no such file or folder`)
    expect run_command("", input: with_items(`{"name": "", "source": "offer"}`))
      == refusal(`"items[0].name": must be one line of text that starts with a visible character`)
    saw = `{"name": "Saw", "source": "offer"}`
    expect run_command("", input: with_items("{saw}, {saw}"))
      == refusal(`two items are named "Saw"`)
    expect run_command("", input: with_spare_kg("0", saw))
      == refusal(`"Saw" has to give kg, since the trip has spare_kg`)
  })
}

const example: Str = embed "../../examples/mission.json"

test "the example mission, with every need traced" with scenarios {
  with_tool(() => {
    expect run_command("--trace", input: example) == CommandResult {
      stdout: """
        Suction pump: usable
          Suction pump gets power (110-127 V, 50 Hz or 60 Hz, 200 W, type B) from Transformer (shipment)
          Transformer gets power (220-240 V, 50 Hz, 100 W, type F) from Plug adapter (shipment)
          Plug adapter gets power (230 V, 50 Hz, 0 W, type G) from Theatre sockets (site)
        Ventilator: usable with additions
          add Box of circuits (catalog)
          add Regulator (catalog)
          Ventilator gets oxygen (280-600 kPa, DISS) from Regulator (catalog)
          Ventilator gets skill "anaesthesia" from Host staff (site)
          Regulator gets oxygen (1000-20000 kPa, bullnose) from Oxygen cylinders (site)
          breathing circuit: 40 needed, 45 in date, 200 expiring before 2027-03-10
        Laparoscope: usable with additions
          add Light cable (offer)
          Laparoscope gets connector "HDMI" from Scope port (site)
          Laparoscope gets accessory "light cable" from Light cable (offer)
        Light cable: usable
        Centrifuge: declined
          Centrifuge needs power (120 V, 60 Hz, 300 W, type B), which nothing provides
        Sutures: declined
          expires before 2027-03-10

        Only work together:
          Laparoscope can't work without Light cable

        """,
    }
  })
}

test "a damaged mission is screened or refused, and never crashes" (position: u16, new_byte: u8?) {
  var input = copy example.bytes
  at = Int(position) % input.size
  if new_byte is some(byte) { input[at] = byte } else { input.truncate(at) }
  mission = missions.parse(input) catch _ { return }
  expect not report.write(mission, screening.screen(mission), shows_trace: true).is_empty()
}

test "an offer's verdict can't be nameless, or pass for a line about the offer above"
    with scenarios {
  name = each("  Saw", "\u{200b}  Saw", "\u{ad}", "\u{3164}")
  drill = `{"name": "Drill", "source": "offer", "needs": [{"accessory": "bits"}]}`
  other = `{"name": "` + name + `", "source": "offer"}`
  with_tool(() => {
    expect run_command("", input: with_items("{drill}, {other}")).exit_code == 2
  })
}

test "two offers that print alike aren't given two verdicts" with scenarios {
  saws = `
    {"name": "Saw", "source": "offer"},
    {"name": "Sa\u200bw", "source": "offer", "needs": [{"skill": "ortho"}]}
    `
  with_tool(() => {
    expect run_command("", input: with_items(saws)) == refusal(`two items are named "Saw"`)
  })
}

test "two items whose names differ by a dash are refused, in the first one's spelling"
    with scenarios {
  arms = `{"name": "C\u2013arm", "source": "offer"}, {"name": "C-arm", "source": "site"}`
  with_tool(() => {
    expect run_command("", input: with_items(arms))
      == refusal("two items are named \"C\u{2013}arm\"")
  })
}

test "a stray space doesn't give an offer the filters that our own pump needs" with scenarios {
  items = `
    {"name": "Our pump", "source": "site", "uses": [{"consumable": "filter ", "units": 6}]},
    {"name": "Pump", "source": "offer", "uses": [{"consumable": "filter", "units": 6}]},
    {"name": "Box", "source": "site",
     "lot": {"consumable": "filter", "units": 6, "expires": "2030-01-01"}}
    `
  with_tool(() => {
    expect run_command("", input: with_items(items))
      == refusal(`"filter" looks the same in "Our pump" and "Pump", but is typed differently`)
  })
}

// Our pump needs all 20 units of the lot, which an offer wants too.
fn two_pumps(ours: Str, theirs: Str) -> Text {
  with_items(
    `
      {"name": "Our pump", "source": "shipment", "uses": [{"consumable": "OURS", "units": 20}]},
      {"name": "Filters", "source": "site",
       "lot": {"consumable": "THEIRS", "units": 20, "expires": "2029-01-31"}},
      {"name": "Pump", "source": "offer", "uses": [{"consumable": "THEIRS", "units": 20}]}
      `
      .replace("OURS", ours)
      .replace("THEIRS", theirs)
  )
}

test "a micro sign, a ligature or a dash doesn't give our own filters away" with scenarios {
  (ours, theirs) = each(
    ("0.2 \u{3bc}m filter", "0.2 \u{b5}m filter"),
    ("filter", "\u{fb01}lter"),
    ("3-0 suture", "3\u{2013}0 suture"),
  )

  with_tool(() => {
    expect run_command("", input: two_pumps(ours, theirs)) == refusal(
      "\"{ours}\" looks the same in \"Our pump\" and \"Filters\", but is typed differently"
    )
  })
}

test "a slip in capitals isn't caught, and a micro sign matches itself" with scenarios {
  micro = "0.2 \u{b5}m filter"
  with_tool(() => {
    expect run_command("", input: two_pumps("Filter", "filter")).stdout == """
      Pump: usable

      Our own equipment runs short:
        not enough Filter for Our pump: 20 needed, 0 in date

      """
    expect run_command("", input: two_pumps(micro, micro)).stdout
      == "Pump: declined\n  not enough {micro} for Our pump, Pump: 40 needed, 20 in date\n"
  })
}

fn with_no_spare_kg(fields: Str) -> Text { with_spare_kg("0", `{"name": "Pump", ` + fields + "}") }

test "--pack prints a packing list in place of the report" with scenarios {
  mission = with_no_spare_kg(`"source": "offer", "kg": 4`)
  with_tool(() => {
    expect run_command("--pack", input: mission)
      == CommandResult { stdout: "\nNot needed:\n  Pump\n\nWeight: 0 kg of 0 kg\n" }
    expect run_command("", input: mission) == CommandResult { stdout: "Pump: usable\n" }
  })
}

test "a bad weight or priority is refused, with or without --pack" with scenarios {
  flags = each("", "--pack")
  (fields, message) = each(
    (`"source": "offer"`, `"Pump" has to give kg, since the trip has spare_kg`),
    (`"source": "offer", "kg": -1`, `"items[0].kg": must be at least 0`),
    (`"source": "offer", "kg": 4, "priority": 0`, `"items[0].priority": must be at least 1`),
    (
      `"source": "catalog", "kg": 4, "priority": 1`,
      `"items[0]": only an offer can have a priority`,
    ),
  )

  with_tool(() => {
    expect run_command(flags, input: with_no_spare_kg(fields)) == refusal(message)
  })
}

test "--pack with --trace says how to set the load up" with scenarios {
  items = `
    {"name": "Surgeon", "source": "site", "provides": [{"skill": "ortho"}]},
    {"name": "Saw", "source": "offer", "priority": 1, "needs": [{"skill": "ortho"}]}
    `
  with_tool(() => {
    expect run_command("--pack --trace", input: with_items(items)).stdout
      == "Saw: take\n\nSet up:\n  Saw gets skill \"ortho\" from Surgeon (site)\n"
  })
}

test "a later required date and a need for direct current, with and without --pack" with scenarios {
  items = `
    {"name": "Sutures", "source": "offer", "priority": 1,
     "lot": {"consumable": "suture", "units": 50, "expires": "2027-03-31"}},
    {"name": "Gloves", "source": "offer", "priority": 2,
     "lot": {"consumable": "glove", "units": 50, "expires": "2027-04-01"}},
    {"name": "Headlamp", "source": "offer", "needs": [{"power":
     {"volts": {"min": 12, "max": 12}, "hertz": [0], "watts": 60, "connector": "barrel"}}]}
    `
  mission = with_items(items).replace(`"end"`, `"required_date": "2027-04-01", "end"`)
  with_tool(() => {
    expect run_command("", input: mission).stdout == """
      Sutures: declined
        expires before 2027-04-01
      Gloves: usable
      Headlamp: declined
        Headlamp needs power (12 V, DC, 60 W, barrel), which nothing provides

      """
    expect run_command("--pack", input: mission).stdout == """
      Sutures: leave, declined
        expires before 2027-04-01
      Gloves: take

      Not needed:
        Headlamp

      """
  })
}

const packing_example: Str = embed "../../examples/packing.json"

test "the example packing list" with scenarios {
  with_tool(() => {
    expect run_command("--pack", input: packing_example) == CommandResult {
      stdout: """
        Ventilator: take
        Warmer: leave, clashes with those taken
          not enough power from Socket for Ventilator, Warmer: 1100 W needed, 1000 W provided
        Monitor: take
        Drill: leave, too heavy

        Also take:
          New regulator (catalog)

        Not needed:
          Old regulator

        Weight: 30 kg of 30 kg

        """,
    }
  })
}

test "a damaged mission is packed or refused, and never crashes" (position: u16, new_byte: u8) {
  var input = copy packing_example.bytes
  input[Int(position) % input.size] = new_byte
  mission = missions.parse(input) catch _ { return }
  list = packing_lists.choose(mission)
  expect not report.write_packing_list(mission, list, shows_trace: true).is_empty()
}

const circuits: Str = `"lot": {"consumable": "circuit", "units": 25, "expires": "2029-01-31"}`

test "a count of boxes that isn't a whole number from 1 to 100 is refused" with scenarios {
  (count, message) =
    each(("0", "must be 1 to 100"), ("101", "must be 1 to 100"), ("1.5", "must be a whole number"))

  box = `{"name": "Box", "source": "catalog", "available": ` + count + ", " + circuits + "}"
  flags = each("", "--pack")
  with_tool(() => {
    expect run_command(flags, input: with_items(box)) == refusal(`"items[0].available": ` + message)
  })
}

test "only a catalog lot may give available, even as 1" with scenarios {
  (source, fields) = each(
    ("site", circuits),
    ("shipment", circuits),
    ("offer", circuits),
    ("offer", `"priority": 1, "uses": [{"consumable": "circuit", "per_day": 10}]`),
    ("catalog", `"provides": [{"accessory": "hose"}]`),
  )

  item = `{"name": "Item", "available": 1, "source": "` + source + `", ` + fields + "}"
  with_tool(() => {
    expect run_command("", input: with_items(item))
      == refusal(`"items[0]": only a catalog lot can give available`)
  })
}
