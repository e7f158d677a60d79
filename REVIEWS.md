# Reviews

## 2027-01-07, at 57b01b8
I found no wrong answer and no panic. There are two bugs, both minutes of work on a small mission.

**Tried,** all through the built command:
- 15,000 drawn missions of up to 11 items, against a separate model that tries every load, count of
  boxes and wiring. Verdicts, additions, "Only work together", packing choices and weights agreed.
  These had power, accessories and consumables, but no gas, skills or `required_date`.
- 25,000 of up to 32 items, with up to 100 boxes a lot. Every decline and clash had a reason, and
  shuffling the items changed no verdict.
- Odd values of `available`, repeated keys, bad dates, expiry on and before the last day, numbers up
  to 2^63 - 1, and names that look like the report's own lines.
- A file that's cut short, doubled, nested in another or behind a link, a full disk, and the command
  piped into itself.
- Times for 3,300 missions of 15 to 30 wanted offers, with 100 boxes of each of ten lots. The report
  always took about 10 ms or less. 18 took over 5 s to pack, all with 30 wanted offers and with
  transformers or generators.

### Bugs
The trip is 2027-03-01 to 2027-03-10. Both are kinds of slowness that README.md names, but are worse
than its figures suggest.

**1. `--pack` takes minutes if accessories come in two makes and use a boxed consumable.** The trip
has `"spare_kg": 239`. For each N from 0 to 19, the items are:

    {"name": "Machine N", "source": "offer", "priority": 1, "kg": 10,
     "needs": [{"accessory": "probe N"}]},
    {"name": "Probe N A", "source": "catalog", "kg": 1, "provides": [{"accessory": "probe N"}],
     "uses": [{"consumable": "cover", "per_day": 1}]},
    {"name": "Probe N B", "source": "catalog", "kg": 1, "provides": [{"accessory": "probe N"}],
     "uses": [{"consumable": "cover", "per_day": 1}]},

and the last is:

    {"name": "Covers", "source": "catalog", "kg": 1, "available": 100,
     "lot": {"consumable": "cover", "units": 10, "expires": "2029-01-31"}}

- Right: in seconds, take 19 and leave the last as too heavy, since each comes to 12 kg with either
  probe. The ticket says that an ordinary mission with boxes takes "seconds at most", and README.md
  that 20 such machines "take a second or several".
- Seen: that answer, after **207 s**. With `spare_kg` at 12 a machine less 1, 16 machines took 9 s
  and 18 took 46 s, and I stopped 30 after 270 s. With one make, or with 240 kg, it takes 10 ms.

**2. `--pack` takes minutes if the catalog has many like transformers and weight is short.** Only a
lot can give `available`, so copies are the one way to say that a supplier has plenty. The trip has
`"spare_kg": 192`, and the items are, in this order:
- One site item with four outlets, each 230 V, 50 Hz, 3000 W, "G".
- 16 offers of priority 1 and 10 kg. Each needs 110-130 V, 50 Hz, 600 W, "B".
- 16 catalog transformers of 8 kg. Each needs 220-240 V, 50 Hz, 10 W, "G", and provides 120 V,
  50 Hz, 2000 W, "B".

The result:
- Right: in seconds, take 14 with six transformers, at 188 kg. An outlet runs three machines with one
  transformer or four with two, so 15 would need seven, and weigh 206 kg.
- Seen: that answer, after **192 s**. With 12 kg a machine, 14 of each took 3 s, and I stopped 18 of
  each after 270 s.

### For the owner to decide
README.md or NOTES.md allows each of these, but each could hurt a team.
1. **Our own machines' watts aren't counted, even by `--pack`.** With a 1000 W socket and an 800 W
   ventilator in the shipment, a 700 W warmer is "take", with no warning. The ventilator's
   consumables would be set aside, so a team may expect that its power is too.
2. **"Not needed" can list just what we lack.** Our pump uses 20 filters and has none, and a lot of 20
   is offered without a priority. `--pack` lists the lot as "Not needed", and then says that our pump
   is 20 filters short.
3. **One accessory serves any number of machines at once.** Three ventilators that each need a
   regulator are all taken, with one regulator.
4. **"If every usable offer is taken" leaves out power.** Offers of 800 W and 700 W on one 1000 W
   socket are both usable, and the report has no warning.
5. **Boxes are bought in the mission's order.** For 100 circuits, with singles (100 available) listed
   before a case of 100, both outputs say `Singles (catalog) x100`.
6. **A slip in capitals frees our own stock.** Our pump uses 20 "Filter", 20 "filter" are packed, and
   an offer that uses 20 "filter" is usable. The only sign is that our pump runs short of "Filter".
7. **Boxes can slow the report, even if there are plenty.** One offer with 40 parts, each offered in
   two makes that use one or two of three boxed consumables, took 93 s. With 30 parts, the slowest of
   eight took 2.5 s, and 10 ms with each lot as one large box. Few real offers have so many parts,
   so I haven't called it a bug.
