#!/bin/sh
set -e
# Adds the library to a new project, as a user would, and runs the example in README.md there.
# Then it does the rest of what README.md says that a caller can.

library=$(cd "$(dirname "$0")/.." && pwd)
. "$library/test/helpers.sh"

stet new . tool empty > /dev/null
stet add "$library" mission/screening
cp "$library/examples/mission.json" src/
sed -n '/^```stet$/,/^```$/p' "$library/README.md" | grep -v '^```' > src/main.stet
cat >> src/main.stet <<'STET'

const example: Str = embed "mission.json"

fn main() { Console.print(usable_as_they_are(example).join(", ")) }
STET

stet run src/main.stet > out
echo 'Suction pump, Light cable' | diff - out

cat > src/main.stet <<'STET'
import time { Date }
import mission/screening { Balance, OutletLoad, Plan, Reason, Shortage, Unmet }
import mission/screening/missions { Item, Mission, Trip, Usage }
import mission/screening/report
import mission/screening/supplies { Need }

fn summary(reason: Reason) -> Text {
  match reason {
    :expired => "expired"
    :unmet(Unmet { needed_by, .. }) => "unmet for {needed_by}"
    :circle(ids) => "circle of {ids}"
    :overload(OutletLoad { wanted, .. }) => "{wanted} W wanted"
    :short(Shortage { balance: Balance { wanted, .. }, .. }) => "{wanted} wanted"
  }
}

fn main() {
  day = Date.of(2027, 3, 1) else panic("it's a date")
  blades = Usage { consumable: "blade", units: 3 }
  saw = Item { name: "Saw", source: :offer, needs: [Need.skill("ortho")], uses: [blades] }
  mission = Mission { trip: Trip { start: day, end: day }, items: [saw] }
  outcome = screening.screen(mission)
  verdict = outcome.findings[0].verdict
  plan: Plan = verdict.plan()
  if verdict is :declined(reasons) { Console.print("{plan}: {reasons.map(summary).join(", ")}") }
  Console.print(report.write(mission, outcome).lines()[0])
}
STET

stet run src/main.stet > out
printf '[]: unmet for [0], 3 wanted\nSaw: declined\n' | diff - out

cat > src/main.stet <<'STET'
import mission/screening { Connection }
import mission/screening/missions

const example: Str = embed "mission.json"

fn main() {
  mission = missions.parse(example)
  outcome = screening.screen(mission)
  for Connection { user, provider, watts, .. } in outcome.findings[0].connections {
    Console.print("{mission.items[user].name}: {watts} W from {mission.items[provider].name}")
  }

  Console.print("{outcome.own_shortages.size} of our own run short")
}
STET

stet run src/main.stet > out
diff - out <<'TEXT'
Suction pump: 200 W from Transformer
Transformer: 300 W from Plug adapter
Plug adapter: 300 W from Theatre sockets
0 of our own run short
TEXT

cp "$library/examples/boxes.json" src/
cat > src/main.stet <<'STET'
import mission/screening
import mission/screening/missions
import mission/screening/packing_lists

const example: Str = embed "boxes.json"

fn main() {
  mission = missions.parse(example)
  for finding in screening.screen(mission).findings {
    :usable_with(additions, _) = finding.verdict else continue
    Console.print("{additions.map(id => finding.boxes.get(id) else 1)}")
  }

  list = packing_lists.choose(mission)
  for id in list.additions { Console.print("{list.boxes.get(id) else 1} {mission.items[id].name}") }
}
STET

stet run src/main.stet > out
printf '[2]\n[3]\n7 Box of circuits\n' | diff - out

cp "$library/examples/packing.json" src/
cat > src/main.stet <<'STET'
import mission/screening/missions
import mission/screening/packing_lists { Choice, OutletLoad }
import mission/screening/report

const example: Str = embed "packing.json"

fn main() {
  mission = missions.parse(example)
  list = packing_lists.choose(mission)
  for Choice { offer, decision } in list.choices {
    Console.print(match decision {
      :taken => "{offer} taken"
      :clashes([:overload(OutletLoad { wanted, .. })]) => "{offer} would make it {wanted} W"
      :declined(_) | :clashes(_) | :too_heavy => "{offer} left"
    })
  }

  Console.print("{list.additions} added, {list.not_needed} not needed, {list.kg else 0} kg")
  Console.print(report.write_packing_list(mission, list).lines()[0])
}
STET

stet run src/main.stet > out
diff - out <<'TEXT'
1 taken
2 would make it 1100 W
3 taken
4 left
[6] added, [5] not needed, 30 kg
Ventilator: take
TEXT
