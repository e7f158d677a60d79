# Donated equipment screening

A library, with a small command, that decides whether medical equipment offered to a surgical
mission would work at the host hospital. It follows chains of adapters and accessories, checks
consumables against the trip dates, and calls each offer usable, usable with additions or declined.

    stet build
    tmp/main examples/mission.json

```text
Suction pump: usable
Ventilator: usable with additions
  add Box of circuits (catalog)
  add Regulator (catalog)
Laparoscope: usable with additions
  add Light cable (offer)
Light cable: usable
Centrifuge: declined
  Centrifuge needs power (120 V, 60 Hz, 300 W, type B), which nothing provides
Sutures: declined
  expires before 2027-03-10

Only work together:
  Laparoscope can't work without Light cable
```

`--trace` also shows what meets each need. With no file, the command reads standard input. It exits
with 0 whatever the verdicts are, 2 for bad input, and 3 if the report couldn't be written.

## Describing a mission
A mission is JSON, with a `trip` and a list of `items`, as in
[examples/mission.json](examples/mission.json). The trip has a `start` and an `end`. Consumables
have to last until the end, or until a later `required_date` if you give one.

An item is a machine, an adapter, a wall socket, a person or a lot of consumables.

| Field | Meaning |
|-|-|
| `name` | No two items may have the same one. |
| `source` | `site`, `shipment` (already packed), `offer` (to be screened) or `catalog` (could be bought or arranged). |
| `needs` | What it must have in order to work. |
| `provides` | What it gives to other items, once it works. |
| `uses` | Consumables, each with `units` for the trip, `per_day`, or both: `[{"consumable": "filter", "per_day": 2}]`. |
| `lot` | In place of the three above: `{"consumable": "filter", "units": 40, "expires": "2028-06-30"}`. |

`needs` and `provides` are lists of these:

| Kind | Provided as | Needed as |
|-|-|-|
| `power` | `{"power": {"volts": 230, "hertz": 50, "watts": 3000, "connector": "type G"}}` | `volts` is `{"min": 220, "max": 240}`, and `hertz` is a list. 0 Hz is DC. |
| `gas` | `{"gas": {"gas": "oxygen", "kpa": 400, "connector": "DISS"}}` | `kpa` is `{"min": 280, "max": 600}`. |
| `connector`, `accessory`, `skill` | `{"skill": "anaesthesia"}` | The same. |

## Using the library
```stet
import ./missions
import ./screening

fn usable_as_they_are(mission_json: Str) -> List<Text> {
  mission = missions.parse(mission_json)
  findings = screening.screen(mission).findings.filter(finding => finding.verdict is :usable(_))
  findings.map(finding => mission.items[finding.offer].name)
}
```
You can also build a `Mission` in code, and `report.write` words the result as the command does.
Start reading at src/screening.stet. src/plans.stet and src/stock.stet say what it means for an
offer to work, and src/search.stet looks for a way.

## How sure it is
**Checked on every call.** The search proposes a plan for each offer, and a separate check has to
pass it, or the program stops. It's proved that no offer is called usable, with or without
additions, unless its plan passed, and that a plan passes exactly when:
- Every need of every item in it is met by an earlier item.
- It has no expired lot, and there's enough in date of each consumable that it uses, for it and for
  the equipment on site and in the shipment together.

**Proved.**
- A verdict's plan has only the offer, items on site or in the shipment, and the listed additions.
- No plan that passes has any item from a group that can only satisfy each other.
- A lot that expires before the required date counts as zero units, and no lot counts twice.
- A supply meets a need exactly when its kind, ratings, connector and name fit.
- Every offer gets exactly one verdict.

**Only tested.** These are compared with a model that tries every set of items, on 3,200 small
missions: an offer is declined only if nothing could make it work, no addition can be dropped, and
the notes on offers that only work together or would run short together are right. Reading the
JSON, the reasons for declining and the report's wording are tested by examples.

**Speed.** A generated mission of 500 items takes about 30 ms, and one of 5,000 about a second. The
search is exact, so it can take far longer if thousands of interchangeable items compete for scarce
consumables, or if a single chain has hundreds of additions (a minute for 1,000).
