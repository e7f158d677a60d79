# Donated equipment screening

A library, with a small command, that decides whether medical equipment offered to a surgical
mission would work at the host hospital. It follows chains of adapters and accessories, checks
consumables against the trip dates, and calls each offer usable, usable with additions or declined.

    stet build src/screen/main.stet -o tmp/screen
    tmp/screen examples/mission.json

```text
Suction pump: usable
Ventilator: usable with additions
  add Box of circuits (catalog)
  add Regulator (catalog)
Laparoscope: usable with additions
  add Light cable (offer)
Light cable: usable
Centrifuge: declined
  Centrifuge needs power (120 V, 60 Hz, 300 W, type B), which nothing provides
Sutures: declined
  expires before 2027-03-10

Only work together:
  Laparoscope can't work without Light cable
```

If the equipment on site and in the shipment uses more of a consumable than is in date there, the
report ends with a section "Our own equipment runs short". That changes no verdict.

`--trace` also shows what meets each need. With no file, the command reads standard input. It exits
with 0 whatever the verdicts are, 2 for bad input, and 3 if the report couldn't be written. If its
reader closes the pipe, it ends by SIGPIPE, like other commands.

## Describing a mission
A mission is JSON, with a `trip` and a list of `items`, as in
[examples/mission.json](examples/mission.json). The trip has a `start` and an `end`. Consumables
have to last until the end, or until a later `required_date` if you give one.

An item is a machine, an adapter, a wall socket, a person or a lot of consumables.

| Field | Meaning |
|-|-|
| `name` | No two items may have the same one, or ones that look the same. |
| `source` | `site`, `shipment` (already packed), `offer` (to be screened) or `catalog` (could be bought or arranged). |
| `needs` | What it must have in order to work. |
| `provides` | What it gives to other items, once it works. |
| `uses` | Consumables, each with `units` for the trip, `per_day`, or both: `[{"consumable": "filter", "per_day": 2}]`. |
| `lot` | In place of the three above: `{"consumable": "filter", "units": 40, "expires": "2028-06-30"}`. |

`needs` and `provides` are lists of these:

| Kind | Provided as | Needed as |
|-|-|-|
| `power` | `{"power": {"volts": 230, "hertz": 50, "watts": 3000, "connector": "type G"}}` | `volts` is `{"min": 220, "max": 240}`, and `hertz` is a list. 0 Hz is DC. |
| `gas` | `{"gas": {"gas": "oxygen", "kpa": 400, "connector": "DISS"}}` | `kpa` is `{"min": 280, "max": 600}`. |
| `connector`, `accessory`, `skill` | `{"skill": "anaesthesia"}` | The same. |

## Using the library
Add it to your project with `stet add THIS_FOLDER mission/screening`.
```stet
import mission/screening
import mission/screening/missions

fn usable_as_they_are(mission_json: Str) -> List<Text> {
  mission = missions.parse(mission_json)
  findings = screening.screen(mission).findings.filter(finding => finding.verdict is :usable(_))
  findings.map(finding => mission.items[finding.offer].name)
}
```
You can also build a `Mission` in code, which panics on anything that `parse` would refuse, and
`report.write` words the result as the command does.

The four modules at the top are public. Start reading at screening.stet. src/plans.stet and
src/stock.stet say what it means for an offer to work, and src/search.stet looks for a way.

## How sure it is
A *plan* for an offer is a list of items that ends with the offer. It *works* when:
- Every need of every item in it is met by an earlier item.
- It has no expired lot, and there's enough in date of each consumable that it uses, for it and for
  the equipment on site and in the shipment together.

**Checked on every call.** The search proposes plans, and a separate check has to pass them, or the
program stops. It's proved that only a plan that works can pass. It's also proved that no offer is
called usable, with or without additions, unless its plan passed, and that the same goes for a plan
which shows that one offer can do without another.

**Proved,** for any mission on which `screen` returns:
- Every offer gets exactly one verdict, and is declined only if no plan for it works.
- A verdict's plan has only the offer, items on site or in the shipment, and the listed additions.
- An offer that's usable with additions lists at least one. Each is in its plan, and is another
  offer or comes from the catalog.
- The offer can't work with only some of its additions. Nor could taking other offers spare one of
  those from the catalog, unless something else from the catalog took its place.
- An offer is said not to work without another exactly when it can be made to work, and every plan
  that works has that other offer.
- "If every usable offer is taken" has just the consumables that those offers' plans use and would
  run out of, with the right counts and users.
- No plan that works has any item from a group that can only satisfy each other.
- A lot that expires before the required date counts as zero units, and no lot counts twice.
  Equipment that has enough of a consumable always has a lot of it that's good through that date.
- A supply meets a need exactly when its kind, ratings, connector and name fit.

The proofs start from a `Mission` and end at a `Screening`, so they don't cover reading the JSON or
writing the report. They don't say that the search finishes, or that it never stops at a failed
check. The claims are on `screen` in screening.stet, and most of the lemmas are in src/proofs/.

**Only tested.** The tests draw 6,400 missions of up to 11 items. Half have only accessories and
one-off use. The rest have every kind of need, daily use, required dates and consumables that are
listed twice. A model that tries every set of items checks the verdicts on them again, and also that:
- The search finishes, its plans pass the check, and no list names anything twice.
- Each reason for declining is true, and no unmet need or circle is left out. A shortage has the
  right counts and users for some real chain, or for the offer alone if it has no chain.
- The printed verdicts, additions, reasons and notes say what the screening found, and each line of
  `--trace` is true.

Reading the JSON, refusing names that look the same, the command's exit codes, using the library
from another project, and which chain's shortage is given when they all run short are tested by
examples. That plentiful consumables don't slow the search is tested on drawn missions of about 100
items.

**Speed.** A generated mission of 500 items takes about 30 ms, and one of 5,000 about a second. But
the search is exact and has no time limit, so even a small mission can take far longer:
- If an offer has many needs, and their providers compete for two or more scarce consumables, each
  further need can double the time. With two providers each, 20 such needs can take 4 seconds, and
  24 (52 items in all) over a minute.
- A chain of 1,000 offers, each of which needs the next, takes most of a minute.
