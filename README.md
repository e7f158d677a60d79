# Donated equipment screening

A surgical mission is offered more equipment than it can use. This library, with its small command,
tells the logistics team which offers would work at the host hospital. It follows each offer's needs
for power, gas, accessories, consumables and trained staff, and calls the offer usable, usable with
additions or declined. It can also [choose what to take](#choosing-what-to-take).

Run this from the project's folder to build the command and screen three offers:

```sh
stet build src/screen/main.stet -o tmp/screen
tmp/screen <<'JSON'
{"trip": {"start": "2027-03-01", "end": "2027-03-10"},
 "items": [
  {"name": "Surgeon", "source": "site", "provides": [{"skill": "ortho"}]},
  {"name": "Drill", "source": "offer", "needs": [{"skill": "ortho"}]},
  {"name": "Pump", "source": "offer", "uses": [{"consumable": "filter", "per_day": 2}]},
  {"name": "Scanner", "source": "offer", "needs": [{"accessory": "probe"}]},
  {"name": "Filters", "source": "catalog", "available": 5,
   "lot": {"consumable": "filter", "units": 10, "expires": "2029-01-31"}}]}
JSON
```

```text
Drill: usable
Pump: usable with additions
  add Filters (catalog) x2
Scanner: declined
  Scanner needs accessory "probe", which nothing provides
```

The command reads the file that you name, such as the fuller
[examples/mission.json](examples/mission.json), or else standard input. With `--trace` it also says
what meets each need, and what's in date of each consumable with the boxes that are added. It exits
with 0 whatever the verdicts are, with 2 for bad input, and with 3 if the report couldn't be
written. If its reader closes the pipe, it ends by SIGPIPE, like other commands.

## Describing a mission
A mission is JSON, with a `trip` and a list of `items`. The trip has a `start` and an `end`.
Consumables have to last until the end, or until a later `required_date` if you give one. The trip's
`spare_kg`, if it has one, is what you can carry beyond the shipment.

An item is a machine, an adapter, a wall socket, a person or a lot of consumables.

| Field | Meaning |
|-|-|
| `name` | No two items may have the same one. |
| `source` | `site`, `shipment` (already packed), `offer` (to be screened) or `catalog` (could be bought or arranged). |
| `needs` | What it must have in order to work. |
| `provides` | What it gives to other items, once it works. |
| `uses` | Consumables, each with `units` for the trip, `per_day`, or both. |
| `lot` | In place of the three above: a `consumable`, its `units` and the date when it `expires`. |
| `priority` | On an offer only, from 1 up. It marks the offer as wanted, and 1 goes first. |
| `kg` | Its weight, as a whole number. If the trip has `spare_kg`, every offer and catalog item has to give it. |
| `available` | On a catalog lot only: how many boxes can be bought, from 1 (the default) to 100. Its `units` and `kg` are those of one box. |

`needs` and `provides` are lists of these:

| Kind | Provided as | Needed as |
|-|-|-|
| `power` | `{"power": {"volts": 230, "hertz": 50, "watts": 3000, "connector": "type G"}}` | `volts` is `{"min": 220, "max": 240}`, and `hertz` is a list. 0 Hz is DC. |
| `gas` | `{"gas": {"gas": "oxygen", "kpa": 400, "connector": "DISS"}}` | `kpa` is `{"min": 280, "max": 600}`. |
| `connector`, `accessory`, `skill` | `{"skill": "anaesthesia"}` | The same. |

Each `power` entry in `provides` is one outlet. A need's `watts` is the item's own draw, which is 0
for a plain plug adapter. The need goes into one outlet, and draws its own watts plus all that's
plugged into its item. An outlet may be used up to its watts.

Three things can mislead you as you write a mission:
- **Only the items that the offers rely on draw power,** and they're all taken to run at once. Our
  other machines aren't counted, even by `--pack`. So list the watts that an outlet has to spare.
- **One accessory, connector, gas outlet or person serves any number of machines.** Describe a part
  that can't be shared as a consumable.
- **Names match only if they're spelled exactly alike.** A mission is refused if two look the same
  but are typed differently, as with a dash for a hyphen. A slip in capitals, or a like letter from
  another alphabet, isn't caught. If our pump uses "Filter" and the lot is of "filter", an offer may
  be given the whole lot.

## Reading the report
Each offer is judged as if it were the only one taken, whatever its priority or weight. Its
additions are the other offers and catalog items that it needs, and a count such as `x2` is a number
of whole boxes. **The list needn't be the shortest or the lightest,** here or on a packing list. You
may be told to buy 100 small boxes where one large box would do.

A declined offer is followed by its reasons. Its overloads and shortages are those of one way of
setting it up, with every available box. **There may be another way to mend it,** and an overload
may only show once an unmet need is met.

Up to three sections follow the verdicts, and change none of them:
- "Only work together" names each offer that can't work without another.
- "If every usable offer is taken" names the consumables that those offers would run out of. They
  share boxes, so of each lot it counts the most that any one lists. Use `--pack` to learn how many
  to buy for them all, or whether there's power for them all.
- "Our own equipment runs short" names the consumables that the equipment on site and in the
  shipment lacks.

## Choosing what to take
`--pack` prints a packing list in place of the report.

```sh
tmp/screen --pack examples/packing.json
```

```text
Ventilator: take
Warmer: leave, clashes with those taken
  not enough power from Socket for Ventilator, Warmer: 1100 W needed, 1000 W provided
Monitor: take
Drill: leave, too heavy

Also take:
  New regulator (catalog)

Not needed:
  Old regulator

Weight: 30 kg of 30 kg
```

A *load* is a set of offers and catalog items that we'd carry. It has to work all at once, even if
its machines would take turns, and it fits if it weighs no more than `spare_kg`. A shared item
counts once, and what's on site or in the shipment adds no weight.

The wanted offers are decided by priority, with ties in the mission's order. Each is taken if some
load that works and fits has it and all those taken before it. Those may be plugged in differently,
or given other additions, but are never dropped. An offer without a priority is only taken as an
addition. A wanted offer is left as:
- `declined`, if the report declines it, with the same reasons.
- `clashes with those taken`, if no load of any weight works with them all. Read the lines under it
  as you would a decline's.
- `too heavy`, otherwise.

"Our own equipment runs short" counts the load's lots too, and `--trace` adds a section "Set up".

## Using the library
Add it to your project with `stet add THIS_FOLDER mission/screening`.
```stet
import mission/screening
import mission/screening/missions

fn usable_as_they_are(mission_json: Str) -> List<Text> {
  mission = missions.parse(mission_json)
  findings = screening.screen(mission).findings.filter(finding => finding.verdict is :usable(_))
  findings.map(finding => mission.items[finding.offer].name)
}
```
`packing_lists.choose(mission)` returns the packing list as data. `report.write` and
`report.write_packing_list` word the results as the command does. You can also build a `Mission` in
code, which panics on anything that `parse` would refuse.

A result's `connections` say what meets each need, and its `own_shortages` what our own equipment
lacks. A list of additions names each lot once, so buy `boxes.get(id) else 1` of it, as for
[examples/boxes.json](examples/boxes.json). A plan lists a lot once for each box.

## What is proved, and what is only tested
A *plan* for an offer is a list of items that ends with the offer, and a packing list has one plan
for all the offers taken. A plan *works* when:
- Every need of every item in it is met by an earlier item.
- Each power need can go into one outlet of an earlier item, and the plan alone overloads none.
- It has no expired lot, and there's enough in date of each consumable that it uses, for it and for
  the equipment on site and in the shipment together.

**Checked on every call.** A search proposes each plan, and the program stops unless a separate
check passes it. It's proved that the check passes only what works, and that these are never said
without it:
- An offer is usable, with or without additions, when it's connected as its finding says.
- One offer can do without another.
- Everything on a packing list works at the same time, and weighs no more than you can carry.

**Proved,** for any mission on which `screen` or `choose` returns:
- Every offer gets exactly one verdict, and is declined only if no plan for it works.
- A verdict's plan has only the offer, items on site or in the shipment, and the listed additions.
  An offer that's usable with additions lists at least one.
- Each wanted offer gets exactly one line on the packing list, and is taken or left
  [as described above](#choosing-what-to-take). One that's left couldn't join the final load either.
- The additions are just the plan's other offers and catalog items. You're told to buy just the
  boxes that the plan counts on, and never more than are available.
- No addition or box can be dropped and leave the offers working.
- Offers come first: you couldn't drop a catalog item or box just by taking other offers, unless
  that would make a packing list too heavy.
- If there's a `spare_kg`, every item on the packing list gives its weight, and the list's weight is
  their sum, counting each box.
- An offer is said not to work without another exactly when it can be made to work, and every plan
  that works has that other offer.
- The report's two warnings have just the consumables that would run out, with the right counts and
  users.
- No plan that works draws more than its sockets and generators give, or relies on items that can
  only meet each other's needs in a circle.
- A lot that expires before the required date counts as zero units, and no box counts twice.
  Equipment that has enough of a consumable always has a lot of it that's good through that date.
- A supply meets a need exactly when its kind, ratings, connector and name fit.

**Only tested.** A slow model tries every set of items and boxes, plugged in every way. It checks
the report on 9,600 drawn missions of up to 11 items, and the packing list on 4,800. That covers the
answers again, and also these, which aren't proved:
- The search finishes, and its plans pass the check. Only a plan's boxes are ever listed twice.
- The reasons under a decline or a clash are true, and no unmet need or circle is left out. No line
  is given that enough of the consumables on the other lines would do away with.
- Each need has exactly one connection, with exactly the watts that it draws.
- The packing list declines offers for the report's reasons. "Also take" is in the mission's order,
  and "Not needed" and the list's own shortages are right.
- Priorities and weights change nothing in the report.
- The printed text, with or without `--trace`, says what was found.

Refusing names that look the same is tested on every compatibility form and dash in Unicode. Reading
the JSON, the three exit codes, using the library from another project, and which way's reasons are
given are tested by examples. Speed is tested on the three ordinary shapes below, on rows of
sockets, parts and adapters, and on plentiful consumables that don't come in boxes.

## Speed
The search is exact and has no time limit, so **even a small mission can take very long,** and one
hard offer holds up the whole answer. These times were measured in January 2027, on drawn missions.
Another of the same shape may be slower.

The report on 500 items takes about 50 ms. The packing list usually takes 0.1 s or less on three
ordinary shapes, with up to 30 wanted machines and round watts:

| Ordinary shape | Slowest |
|-|-|
| 6 sockets and 4 like transformers, with power or weight for half or for all | 4.5 s, of 9,000 |
| 10 to 30 like transformers, and weight is short | 2.6 s, of 2,500 |
| Accessories in two or three makes that use up to three boxed consumables, and weight is short | 1 s, of 1,800 |

These shapes can be slow to pack:

| Shape | Worst seen |
|-|-|
| 30 machines on six nearly full sockets, with watts that aren't round | **18 minutes.** Up to 1 mission in 10 takes over 10 s, and watts just over a round number are worst. |
| Many outlets to fill, even with round watts | With 100 offers on 20 sockets, 1 mission in 10 takes 20 s or more. 300 on 60 took 4 s. |
| More adapters than in the first ordinary shape | 1.5 s with 10 transformers, and 6 s with plug adapters, strips or two outlets on each. |
| 25 machines that mostly need each other, and 12 adapters that lead both ways | 1 mission in 5 takes over 20 s. |
| Accessories that use ten or more boxed consumables, and weight is short | 19 s. 1 mission in 20 takes over a second. |
| Ten lots of 100 boxes each | 1.5 s. |
| Hundreds of wanted offers | 300 that each need an accessory take 5 s if weight is short, or 13 s if the accessories use a consumable. 1,000 that need nothing take 1 s. |

These can slow the report, the reasons for a decline and the packing list alike:

| Shape | Worst seen |
|-|-|
| 500 items, with 60 adapters and 25 sockets among them | 1 mission in 30 takes over 20 s. |
| 5,000 items | Over 20 s, but under a second if their chains are short. |
| An offer whose many needs compete for two or more scarce consumables | Each need can double the time. With two providers each, 20 take 7 s, and 24 over two minutes. |
| An offer whose many parts use boxed consumables, even if there are plenty | 93 s, with 40 parts in two makes. |
| An offer that only just has, or lacks, the power for its parts | With 8 parts, 12 transformers and 7 sockets, 3 missions in 10 take over 20 s. So, rarely, do 25 items that mostly need each other. Adapters that lead both ways make it likelier. |
| Generators that share scarce fuel | Fifteen take half a second. |
| A chain of 1,000 offers, each of which needs the next | Over two minutes. |

## Finding your way in the code
[NOTES.md](NOTES.md) has the rules that must always hold, and the finer ones that this page leaves
out. The five modules at the top are public. Start with screening.stet and packing_lists.stet, which
have the main claims. missions.stet and supplies.stet describe the input, and report.stet words the
output. The command is src/screen/main.stet, and most lemmas are in src/proofs/,
under the name of the file that they serve.

| In src/ | Its job |
|-|-|
| **What it means to work** | |
| plans | Says when a plan works, and checks that one does. |
| power, stock, tallies, weights | Count a plan's watts, consumables, boxes and kilograms. |
| **Finding a plan** | |
| search, questions | Answer the public modules, by putting a `Question` to the parts below. |
| chains | Follows needs from what works by itself up to an offer. |
| stock_search, stock_budgets | Find a chain that has enough consumables. |
| plan_thinning | Drops the additions and boxes that a plan can spare. |
| reasons | Says why there's no plan. |
| **Keeping to the weight** | |
| weight_search, weight_estimates | Try items in and out of the load, and rule out what's sure to be too heavy. |
| light_accessories, knapsacks | Choose accessories together with the boxes that they'd use. |
| identical_items | Finds copies of an item, so that only their number is tried. |
| **Plugging a plan in** | |
| wiring, multi_offer_wiring | Choose the outlets, for one offer and for several. |
| grids | Keeps the outlets that each need could still use. |
| power_demands, outlet_sharing | Rule out a grid by counting its watts, and sharing them among its outlets. |
| equivalent_wires | Finds choices of outlet that come to the same, so that only one is tried. |

`stet prove` proves the claims, and `stet test --scripts` runs the tests.

| A test of | Goes in |
|-|-|
| A verdict, a printed report or a packing list, by example | screening.tests, report.tests or packing_lists.tests |
| Any other module's own functions, including reading a mission | The .tests file beside that module |
| The command's flags and messages | src/screen/main.tests |
| A rule on drawn missions, against the model | src/tests/*_vs_model.tests |
| The time that an ordinary shape takes to pack | src/tests/packing_speed.tests |
| The built command, a very large mission, or this page's examples | A script in test/ |

The tests share four files in src/tests/. samples.tests builds small missions, printed.tests gives
their text, random_missions.tests draws missions, and model.tests is the model.
