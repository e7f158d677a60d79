// The command: reads a mission, and prints a verdict on each offer, or a packing list.
import cli
import io
import json
import screening
import system
import screening/missions { LookAlike, MissingWeight, Mission, RepeatedName }
import screening/packing_lists
import screening/report

// Screens the equipment that a surgical mission is offered.
data Options {
  file: cli.File?,  // the mission, as JSON (standard input if it's left out)
  trace: Bool,      // show what meets each need
  pack: Bool,       // print a packing list in place of the report
}

Options is cli.Cli { file as "FILE" }

const bad_input: u8 = 2
const lost_output: u8 = 3

fn read_mission(file: cli.File?) -> Mission {
  missions.parse(io.reader_or_stdin(file?.path()).read_all())
}

fn complain(exit_code: u8, message: Str) -> u8 {
  io.report(exit_code, "screen: {system.unquoted_line(message)}")
}

fn main() -> u8 {
  options = cli.read<Options>("screen") catch e { return cli.report(e) }
  mission = read_mission(options.file) catch e {
    return match e {
      io.Error(problem) => complain(bad_input, "{problem}")
      json.Error(problem) => complain(bad_input, "{problem}")
      RepeatedName(repeat) => complain(bad_input, "two items are named \"{repeat.name}\"")
      MissingWeight(missing) =>
        complain(bad_input, "\"{missing.name}\" has to give kg, since the trip has spare_kg")
      LookAlike(pair) => {
        items = "\"{pair.first_item}\" and \"{pair.second_item}\""
        complain(bad_input, "\"{pair.name}\" looks the same in {items}, but is typed differently")
      }
    }
  }

  text = if options.pack {
    report.write_packing_list(mission, packing_lists.choose(mission), options.trace)
  } else {
    report.write(mission, screening.screen(mission), options.trace)
  }

  io.with_stdout(print => print(text)) catch e {
    return complain(lost_output, "the report is incomplete: {e}")
  }

  0
}
