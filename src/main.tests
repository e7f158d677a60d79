// These tests run the real main on a simulated machine.
import server/scenarios { CommandResult, run_command }

fn with_items(items: Str) -> Text {
  `{"trip": {"start": "2027-03-01", "end": "2027-03-10"}, "items": [` + items + "]}"
}

fn with_tool(scene: fn()) {
  mission = with_items(`{"name": "Retractor", "source": "offer"}`)
  scenarios.run(main, autostart: false, files: [("mission.json", mission)], scene)
}

test "reads a file or standard input" with scenarios {
  with_tool(() => {
    expect run_command("mission.json") == CommandResult { stdout: "Retractor: usable\n" }
    expect run_command("", input: with_items(`{"name": "Saw", "source": "offer"}`))
      == CommandResult { stdout: "Saw: usable\n" }
  })
}

fn refusal(message: Str) -> CommandResult {
  CommandResult { exit_code: 2, stderr: "screen: {message}\n" }
}

test "bad input ends with 2, and says what's wrong" with scenarios {
  with_tool(() => {
    expect run_command("x") == refusal(`"x": no such file or folder`)
    expect run_command("", input: with_items(`{"name": "", "source": "offer"}`))
      == refusal(`"items[0].name": must be one line of text, and not blank`)
    saw = `{"name": "Saw", "source": "offer"}`
    expect run_command("", input: with_items("{saw}, {saw}"))
      == refusal(`two items are named "Saw"`)
  })
}
