# Donated equipment screening

A library, with a small command, that decides whether medical equipment offered to a surgical
mission would work at the host hospital. It follows chains of adapters and accessories, adds up
the loads on each outlet, checks consumables against the trip dates, and calls each offer usable,
usable with additions or declined. It can also [choose what to take](#choosing-what-to-take).

    stet build src/screen/main.stet -o tmp/screen
    tmp/screen examples/mission.json

```text
Suction pump: usable
Ventilator: usable with additions
  add Box of circuits (catalog)
  add Regulator (catalog)
Laparoscope: usable with additions
  add Light cable (offer)
Light cable: usable
Centrifuge: declined
  Centrifuge needs power (120 V, 60 Hz, 300 W, type B), which nothing provides
Sutures: declined
  expires before 2027-03-10

Only work together:
  Laparoscope can't work without Light cable
```

If the equipment on site and in the shipment uses more of a consumable than is in date there, the
report ends with a section "Our own equipment runs short". That changes no verdict.

The overloads and shortages under a declined offer are those of one real way of setting it up. None
is given if enough of the consumables on the other lines would make the offer work. But **there may
be another way to mend it,** and an overload may only show once an unmet need is met.

`--trace` also names the provider that each need was counted against. With no file, the command
reads standard input. It exits with 0 whatever the verdicts are, 2 for bad input, and 3 if the
report couldn't be written. If its reader closes the pipe, it ends by SIGPIPE, like other commands.

## Describing a mission
A mission is JSON, with a `trip` and a list of `items`, as in
[examples/mission.json](examples/mission.json). The trip has a `start` and an `end`. Consumables
have to last until the end, or until a later `required_date` if you give one. Its `spare_kg`, if it
has one, is what you can carry beyond the shipment.

An item is a machine, an adapter, a wall socket, a person or a lot of consumables.

| Field | Meaning |
|-|-|
| `name` | No two items may have the same one, or ones that look the same. |
| `source` | `site`, `shipment` (already packed), `offer` (to be screened) or `catalog` (could be bought or arranged). |
| `needs` | What it must have in order to work. |
| `provides` | What it gives to other items, once it works. |
| `uses` | Consumables, each with `units` for the trip, `per_day`, or both: `[{"consumable": "filter", "per_day": 2}]`. |
| `lot` | In place of the three above: `{"consumable": "filter", "units": 40, "expires": "2028-06-30"}`. |
| `priority` | On an offer only, from 1 up. It marks the offer as wanted, and 1 goes first. |
| `kg` | Its weight, as a whole number. If the trip has `spare_kg`, every offer and catalog item has to give it. |
| `available` | On a catalog lot only: how many [boxes](#boxes) of it can be bought, from 1 to 100. It's 1 if it's left out. |

`needs` and `provides` are lists of these:

| Kind | Provided as | Needed as |
|-|-|-|
| `power` | `{"power": {"volts": 230, "hertz": 50, "watts": 3000, "connector": "type G"}}` | `volts` is `{"min": 220, "max": 240}`, and `hertz` is a list. 0 Hz is DC. |
| `gas` | `{"gas": {"gas": "oxygen", "kpa": 400, "connector": "DISS"}}` | `kpa` is `{"min": 280, "max": 600}`. |
| `connector`, `accessory`, `skill` | `{"skill": "anaesthesia"}` | The same. |

### Names
Names match only if they're spelled exactly alike, so a mission is refused if two look the same but
are typed differently. That covers invisible characters, spaces, how an accent is typed, the kind of
hyphen or dash, and Unicode's compatibility forms (NFKC), such as a micro sign for a Greek mu.
**A slip in capitals, or a like letter from another alphabet, isn't caught.** If our pump uses
"Filter" and the lot is of "filter", an offer may be given the whole lot.

### Boxes
If a catalog lot gives `available`, the rest of its entry, including `kg`, describes one box. A
mission is refused if any other item gives it, even as 1.

    {"name": "Box of circuits", "source": "catalog", "available": 7,
     "lot": {"consumable": "circuit", "units": 25, "expires": "2029-01-31"}}

Boxes are added whole, and each is an addition like any other, so offers come first. A lot gets one
line, in the report and on the packing list, which ends with the count if it's more than one box:

    tmp/screen examples/boxes.json

```text
Ventilator: usable with additions
  add Box of circuits (catalog) x2
Anaesthesia machine: usable with additions
  add Box of circuits (catalog) x3

If every usable offer is taken:
  not enough circuit for Ventilator, Anaesthesia machine: 220 needed, 125 in date
```

Offers share boxes, so that warning counts the most that any one offer lists. To learn how many to
buy for them all, use `--pack`, which here says `x7`. The shortages under a declined offer or a clash
count every box that's available, and `--trace` counts just those that are added.

### Power
A need's `watts` is the item's own draw, which is 0 for a plain plug adapter. Each power need is
plugged into one outlet, and draws its own watts plus all that's plugged into its item. An outlet's
load may equal its watts, but not exceed them. If no way of plugging an offer in manages that, it's
declined:

    not enough power from Socket for Tower, Light: 1600 W needed, 900 W provided

**The report counts only one offer's plan.** Everything in that plan is taken to run at once, and
nothing outside it counts, whether it's ours or another offer. So list the watts that an outlet has
*to spare*, after the theatre's lights and whatever else will be running.

## Choosing what to take
`--pack` prints a packing list in place of the report. Priorities and weights matter only here.

    tmp/screen --pack examples/packing.json

```text
Ventilator: take
Warmer: leave, clashes with those taken
  not enough power from Socket for Ventilator, Warmer: 1100 W needed, 1000 W provided
Monitor: take
Drill: leave, too heavy

Also take:
  New regulator (catalog)

Not needed:
  Old regulator

Weight: 30 kg of 30 kg
```

A *load* is a set of offers and catalog items. It works if one plan has all of it running, and fits
if it weighs no more than `spare_kg`. A shared item counts once, and what's on site or in the
shipment adds no weight.

It goes through the wanted offers by priority, with ties in the mission's order, and takes each if
some load that works and fits has it and all those taken before it. Those may be plugged in
differently, or given other additions, but are never dropped. An offer without a priority is only
taken as an addition. A wanted offer is left as:
- `declined`, if the report declines it, with the same reasons.
- `clashes with those taken`, if no load of any weight works with them all. The lines under it are
  those of one way of setting them up, so another way may fall short by less. As under a decline,
  none is given if enough of the consumables on the other lines would make them all work.
- `too heavy`, otherwise.

`--trace` adds "Set up", which says what meets each need of the load. "Our own equipment runs short"
is as in the report, but counts the load's lots and boxes too.

**The whole load is taken to run at once,** even machines that would take turns. And **one accessory
serves any number of machines,** so describe a part that can't be shared as a consumable.

## Using the library
Add it to your project with `stet add THIS_FOLDER mission/screening`.
```stet
import mission/screening
import mission/screening/missions

fn usable_as_they_are(mission_json: Str) -> List<Text> {
  mission = missions.parse(mission_json)
  findings = screening.screen(mission).findings.filter(finding => finding.verdict is :usable(_))
  findings.map(finding => mission.items[finding.offer].name)
}
```
You can also build a `Mission` in code, which panics on anything that `parse` would refuse, and
`report.write` words the result as the command does. A finding's `connections` say what each need in
its plan was counted against, and the screening's `own_shortages` what our own equipment lacks.

`packing_lists.choose(mission)` returns the packing list as data, and `report.write_packing_list`
words it.

A list of additions names each lot once. The finding's or the packing list's `boxes` has the count
for each that's more than one box, so buy `boxes.get(id) else 1` of an addition. A plan lists a lot
once for each box.

The five modules at the top are public. Start reading at screening.stet, and then
packing_lists.stet. src/plans.stet, src/loads.stet, src/stock.stet, src/tallies.stet and
src/weights.stet say what it means for offers to work and fit. src/search.stet looks for a way, and
has src/wiring.stet choose the outlets and src/lightening.stet keep to the weight. src/reasons.stet
says why there's none.

## How sure it is
A *plan* for an offer is a list of items that ends with the offer. It *works* when:
- Every need of every item in it is met by an earlier item.
- It can be plugged in, each power need into one outlet of an earlier item, with none overloaded.
- It has no expired lot, and there's enough in date of each consumable that it uses, for it and for
  the equipment on site and in the shipment together. It may count on any number of a lot's boxes,
  up to those that are available.

A packing list has one plan for all the offers taken. **Only what's in a plan counts as drawing
power.** A machine of ours, on site or in the shipment, is in a plan only if the offers rely on it.
So nothing below says that an outlet can run our own machines as well, even with `--pack`.

**Checked on every call.** A search proposes each plan and how to plug it in. A separate check has
to pass them, or the program stops. It's proved that the check passes only what works, and that
these are never said without it:
- An offer is usable, with or without additions, when it's connected as its finding says.
- One offer can do without another.
- Everything on a packing list works at the same time, and weighs no more than you can carry.

**Proved,** for any mission on which `screen` returns:
- Every offer gets exactly one verdict, and is declined only if no plan for it works.
- A verdict's plan has only the offer, items on site or in the shipment, and the listed additions.
- An offer that's usable with additions lists at least one. Each is in its plan, and is another
  offer or comes from the catalog.
- You're told to buy just the boxes that the plan counts on, and never more than are available.
- No addition or box can be dropped from the list and leave the offer working.
- Offers come first: you couldn't drop a catalog item or box just by taking other offers.
- An offer is said not to work without another exactly when it can be made to work, and every plan
  that works has that other offer.
- "If every usable offer is taken" has just the consumables that those offers' plans use and would
  run out of, with the right counts and users. Of each lot it counts the most boxes in any one plan.
- "Our own equipment runs short" has just the consumables that the equipment on site and in the
  shipment would run out of, with the right counts and users.
- Adapters make no power: no plan that works draws more than its sockets and generators give.
- No plan that works relies on items that can only meet each other's needs in a circle.
- A lot that expires before the required date counts as zero units, and no box counts twice.
  Equipment that has enough of a consumable always has a lot of it that's good through that date.
- A supply meets a need exactly when its kind, ratings, connector and name fit.

**Proved,** for any mission on which `choose` returns:
- Each wanted offer gets exactly one line, by priority and then in the mission's order.
- An offer is taken exactly when some load that works and fits has it and those taken before it.
- One that's left is rightly called [declined, clashing or too heavy](#choosing-what-to-take). It
  couldn't join the final load either.
- The additions are just the plan's other offers and catalog items. You're told to buy just the
  boxes that the plan counts on, and never more than are available.
- No addition or box can be dropped from the list and leave the offers taken working.
- Offers come first: you couldn't drop a catalog item or box just by taking other offers, and stay
  within the weight.
- If there's a `spare_kg`, every listed item gives its weight, and the list's weight is their sum,
  counting each box.

A list of additions needn't be the shortest or the lightest. You may be told to buy 100 small boxes
where one large box would do.

The proofs start from a `Mission` and end at a `Screening` or a `PackingList`, so they don't cover
reading the JSON or writing the text. Nor do they cover the reasons and numbers given under a
decline or a clash. They don't say that the search finishes, or that it never stops at a failed
check. The claims are on `screen` and `choose`, and most of the lemmas are in src/proofs/.

**Only tested.** The tests draw 9,600 missions of up to 11 items. Some have only accessories and
one-off use. Others have every kind of need, daily use, required dates and consumables that are
listed twice. 1,600 have sockets, adapters and generators with barely enough watts, and 1,600 have
lots of several boxes. A model that tries every set of items and boxes, plugged in every way, checks
the verdicts on them again, and also that:
- The search finishes, and its plans pass the check. A plan lists a lot once for each box, and no
  other list names anything twice.
- Each reason for declining is true, and no unmet need or circle is left out. The overloads and
  shortages have the right counts and users for some real chain, plugged in one way, or for the
  offer alone if it has no chain. They count every available box, and enough of the consumables on
  the other lines would do away with none of them.
- A finding has exactly one connection for each need in its plan, with exactly the watts it draws.
- The printed verdicts, additions, reasons and notes say what the screening found, and each line of
  `--trace` is true. Our own shortages are in order of first use.

The packing list is checked against the same model on 4,800 missions with priorities and weights.
About 1,200 of those have sockets and transformers that are alike or nearly so, and 1,600 have
boxes. That covers its choices again, and also that:
- It declines just the wanted offers that the report does, for the same reasons.
- A clash has at least one line, and its lines are those of one real way of setting them all up.
  Enough of the consumables on the other lines would do away with none of them.
- "Also take" is in the mission's order, and "Not needed", "Set up" and "Our own equipment runs
  short" are right. The text says what was chosen.
- Priorities and weights change nothing in the report.

Refusing names that look the same is tested on drawn names, and on every compatibility form and dash
in Unicode. Reading the JSON, the command's exit codes, using the library from another project, and
which chain's reasons are given when none works are tested by examples.

That plentiful consumables don't slow the search is tested on drawn missions of about 100 items,
without `available`. Plentiful boxes can slow it. The three ordinary shapes below are tested on
drawn missions whose answers are known. That rows of sockets, parts and adapters don't slow it is
tested by examples.

## Speed
The search is exact and has no time limit, so even a small mission can take very long. **30 machines
on six nearly full sockets can take many minutes to pack,** if their watts aren't round. The worst
that we've timed took 18 minutes. All these times were measured in January 2027, on drawn missions,
and another of the same shape may be slower.

**The packing list,** on three ordinary shapes, with up to 30 wanted machines and round watts:

| Shape | Drawn | Usually | Over 1 s | Slowest |
|-|-|-|-|-|
| 6 sockets and 4 like transformers, with power or weight for half or for all | 9,000 | 0.02 s | 8 | 4.5 s |
| 10 to 30 like transformers, and weight is short | 2,500 | 0.1 s | 4 | 2.6 s |
| Accessories in two or three makes that use up to three boxed consumables, and weight is short | 1,800 | 0.02 s | none | 1 s |

It can be slow wherever the report can, since a load is like one offer with many parts, and also
here:
- Filling sockets to the last few watts, with watts that aren't round. With 30 machines on six
  sockets, from 1 mission in 1,000 to 1 in 10 takes over 10 seconds, by how the watts are drawn.
  It's worst if they're all just over a round number, and can then take many minutes, as above.
- Filling many outlets, even with round watts. 100 wanted offers on 20 sockets usually take 0.1 s,
  but 1 mission in 10 takes 20 seconds or more. Six missions of 300 on 60 took 4 seconds each.
- More adapters give more ways to plug a load in. With 10 transformers in place of 4, the slowest of
  400 missions took 1.5 seconds. With plug adapters, strips or two outlets on each transformer, the
  slowest of 300 took 6.
- With 25 machines that mostly need each other, and 12 adapters that lead both ways, about 1 mission
  in 5 takes over 20 seconds.
- Accessories that use many different boxed consumables, if weight is short. With ten consumables,
  or one for each machine, 1 mission in 20 takes over a second, and the slowest of 400 took 19.
- Each wanted offer starts a new search. 300 that each need an accessory take 5 seconds if weight is
  short, or 13 if the accessories use a consumable. 1,000 that need nothing take one.

With 100 boxes of each of ten lots that the machines use, the slowest of 500 missions took 1.5
seconds.

**The report** on 500 items takes about 50 ms. With 60 adapters and 25 sockets among them it's
usually under a second, but 1 mission in 30 took over 20. 5,000 items take from under a second, if
their chains are short, to over 20 seconds. Finding the reasons for a decline takes further
searches, and so is slow where these are:
- If an offer has many needs, and their providers compete for two or more scarce consumables, each
  further need can double the time. With two providers each, 20 such needs take 7 seconds, and 24
  (51 items in all) over two minutes.
- If an offer has many powered parts and only just has, or lacks, the power for them, there can be
  too many ways to plug them in. With eight parts that each need a transformer, and twelve
  transformers and seven sockets to choose from, 3 missions in 10 take over 20 seconds. So, rarely,
  can 25 items that mostly need each other. Dozens of adapters that lead both ways between plug
  types make it likelier.
- Generators that share scarce fuel are tried in combination. Fifteen of them take half a second.
- A chain of 1,000 offers, each of which needs the next, takes over two minutes.
