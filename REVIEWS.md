# Reviews

## 2027-01-07, at 57b01b8
I found no wrong answer and no panic. There are two bugs, both minutes of work on a small mission.

**Tried,** all through the built command:
- 15,000 drawn missions of up to 11 items, against a separate model that tries every load, count of
  boxes and wiring. Verdicts, additions, "Only work together", packing choices and weights agreed.
  These had power, accessories and consumables, but no gas, skills or `required_date`.
- 25,000 of up to 32 items, with up to 100 boxes a lot. Every decline and clash had a reason, and
  shuffling the items changed no verdict.
- Odd values of `available`, repeated keys, bad dates, expiry on and before the last day, numbers up
  to 2^63 - 1, and names that look like the report's own lines.
- A file that's cut short, doubled, nested in another or behind a link, a full disk, and the command
  piped into itself.
- Times for 3,300 missions of 15 to 30 wanted offers, with 100 boxes of each of ten lots. The report
  always took about 10 ms or less. 18 took over 5 s to pack, all with 30 wanted offers and with
  transformers or generators.

### Bugs
The trip is 2027-03-01 to 2027-03-10. Both are kinds of slowness that README.md names, but are worse
than its figures suggest.

**1. `--pack` takes minutes if accessories come in two makes and use a boxed consumable.** The trip
has `"spare_kg": 239`. For each N from 0 to 19, the items are:

    {"name": "Machine N", "source": "offer", "priority": 1, "kg": 10,
     "needs": [{"accessory": "probe N"}]},
    {"name": "Probe N A", "source": "catalog", "kg": 1, "provides": [{"accessory": "probe N"}],
     "uses": [{"consumable": "cover", "per_day": 1}]},
    {"name": "Probe N B", "source": "catalog", "kg": 1, "provides": [{"accessory": "probe N"}],
     "uses": [{"consumable": "cover", "per_day": 1}]},

and the last is:

    {"name": "Covers", "source": "catalog", "kg": 1, "available": 100,
     "lot": {"consumable": "cover", "units": 10, "expires": "2029-01-31"}}

- Right: in seconds, take 19 and leave the last as too heavy, since each comes to 12 kg with either
  probe. The ticket says that an ordinary mission with boxes takes "seconds at most", and README.md
  that 20 such machines "take a second or several".
- Seen: that answer, after **207 s**. With `spare_kg` at 12 a machine less 1, 16 machines took 9 s
  and 18 took 46 s, and I stopped 30 after 270 s. With one make, or with 240 kg, it takes 10 ms.

**2. `--pack` takes minutes if the catalog has many like transformers and weight is short.** Only a
lot can give `available`, so copies are the one way to say that a supplier has plenty. The trip has
`"spare_kg": 192`, and the items are, in this order:
- One site item with four outlets, each 230 V, 50 Hz, 3000 W, "G".
- 16 offers of priority 1 and 10 kg. Each needs 110-130 V, 50 Hz, 600 W, "B".
- 16 catalog transformers of 8 kg. Each needs 220-240 V, 50 Hz, 10 W, "G", and provides 120 V,
  50 Hz, 2000 W, "B".

The result:
- Right: in seconds, take 14 with six transformers, at 188 kg. An outlet runs three machines with one
  transformer or four with two, so 15 would need seven, and weigh 206 kg.
- Seen: that answer, after **192 s**. With 12 kg a machine, 14 of each took 3 s, and I stopped 18 of
  each after 270 s.

### For the owner to decide
README.md or NOTES.md allows each of these, but each could hurt a team.
1. **Our own machines' watts aren't counted, even by `--pack`.** With a 1000 W socket and an 800 W
   ventilator in the shipment, a 700 W warmer is "take", with no warning. The ventilator's
   consumables would be set aside, so a team may expect that its power is too.
2. **"Not needed" can list just what we lack.** Our pump uses 20 filters and has none, and a lot of 20
   is offered without a priority. `--pack` lists the lot as "Not needed", and then says that our pump
   is 20 filters short.
3. **One accessory serves any number of machines at once.** Three ventilators that each need a
   regulator are all taken, with one regulator.
4. **"If every usable offer is taken" leaves out power.** Offers of 800 W and 700 W on one 1000 W
   socket are both usable, and the report has no warning.
5. **Boxes are bought in the mission's order.** For 100 circuits, with singles (100 available) listed
   before a case of 100, both outputs say `Singles (catalog) x100`.
6. **A slip in capitals frees our own stock.** Our pump uses 20 "Filter", 20 "filter" are packed, and
   an offer that uses 20 "filter" is usable. The only sign is that our pump runs short of "Filter".
7. **Boxes can slow the report, even if there are plenty.** One offer with 40 parts, each offered in
   two makes that use one or two of three boxed consumables, took 93 s. With 30 parts, the slowest of
   eight took 2.5 s, and 10 ms with each lot as one large box. Few real offers have so many parts,
   so I haven't called it a bug.

## 2027-01-07, second review, at 19308fb
I found no wrong answer and no panic. There are two more bugs, in which `--pack` takes minutes on 30
machines and six sockets, with no boxes and no limit on weight. The code hasn't changed since the
review above, so its two bugs are still open.

**Tried,** where that review didn't look:
- 29,310 drawn missions of up to 12 items, with gas, skills, `required_date` and leap days, against a
  separate model that tries every load. Verdicts, additions, packing choices, both warnings and
  `--trace` agreed. Unmet needs and shortages were true as printed. Overloads and circles were only
  checked loosely. The model was too slow for another 690.
- 19,974 missions without `available`, against the program as it was before boxes (3717a89). Both
  outputs were the same, byte for byte. I skipped another 26 that took over a second.
- The library from another project, with a mission built in code and then edited. Each edit that
  `parse` would refuse panicked, as README.md says.
- Nulls, two needs in one object, unknown fields deep inside a need, other forms of date, a byte order
  mark, UTF-16, deep nesting, and names in other scripts.
- Times for 1,200 missions of 10 to 30 wanted offers, with power strips, backup supplies, generators,
  DC adapters and oxygen concentrators. The report took under 10 ms. 11 took over 8 s to pack.
- Times for 8,000 missions of 30 wanted offers and six sockets, with a few large machines among many
  small ones, or an even spread. The 2,000 with weight for about half each took under a second. The
  rest gave the bugs below. Up to 1,000 offered lots took under a second.

### Bugs
The trip is 2027-03-01 to 2027-03-10. Each socket is a site item with one outlet of 230 V, 50 Hz, "G".
Each machine is an offer of priority 1 with one power need at 50 Hz, which is 220-240 V for "G" and
110-130 V for "B". The items are in the order given.

**1. `--pack` can take over 20 minutes on 30 machines, 6 sockets and 4 like transformers.** There are
six sockets of 3000 W. Four catalog transformers each need 220-240 V, 50 Hz, 10 W, "G", and provide
120 V, 50 Hz, 1500 W, "B". The machines' watts and connectors are:

    630G 560G 460G 200B 990G 320G 940G 300G 750G 100G 650B 510B 420G 960B 290G
    550G 180B 310G 410B 440B 780B 270G 960G 620G 710B 900G 990G 290G 870B 920G

- Right: in seconds, take all 30 and the four transformers. The ticket "Choose what to take" (201f27e)
  asks for "seconds at most" at this size, and README.md says that the slowest of 4,000 took 5 s.
  They fit like this, with a socket on each line and a transformer in brackets:

      620 550 320 (870 410 180)
      750 630 310 (650 440 200)
      300 290 270 290 (960 510)
      990 420 (780 710)
      920 900 560 460
      960 940 990 100

- Seen: **no output after 20 minutes,** when I stopped it. The first 28 machines take 20 ms. Each of
  ten other orders of the 30 took over 8 s.
- It also happens with plenty of room on the transformers. Take sockets of 3000, 1000, 2000, 1000,
  2000 and 1000 W, and transformers that need 50 W and provide 2000 W. These machines were all rightly
  taken, after **463 s**:

      250G 260G 700B 750B 60G 200G 950G 230B 80G 260G 240G 260B 750G 130G 160G
      190G 500B 60B 270G 190G 1000B 110G 70B 350B 30B 170G 70G 140G 900G 70G

- Of 4,000 drawn missions of this shape, 130 took over a second, 38 over 10 s and 9 over a minute.
  The ticket and README.md speak of power for about half, and the slow ones had power for more. One
  that could take just 20 of the 30 took 48 s.

**2. `--pack` can take minutes with no adapters at all, if watts aren't round numbers.** The sockets
are of 1500, 3000, 1500, 2000, 1000 and 1500 W. The machines are all "G":

    403 501 37 1009 259 404 65 107 159 54 104 307 304 805 61
    58 402 300 1506 205 57 201 102 408 258 402 750 751 400 101

- Right: in seconds, take 29, and leave the last as clashing. A separate script plugged in the 29
  within seconds. All 30 would leave 20 W free, and their remainders by 50 add up to 180 W. So two
  sockets would have to be filled exactly by the machines of 300, 400 and 750 W, which can't be done.
- Seen: **no output after 7 minutes,** when I stopped it. README.md names this kind of slowness, but
  puts it at 5 s for 100 offers on 20 sockets, and at a minute for 300 on 60.
- Of 2,000 drawn missions of this shape, 16 took over 10 s, and 4 of those over 100 s. In all 16, each
  machine drew a round number of watts plus 0 to 9.

### For the owner to decide
README.md or NOTES.md allows each of these, and the review above doesn't list them.
1. **A decline can blame something that needn't be mended.** The site has a generator with no fuel,
   and then a 1000 W socket. A 600 W offer that lacks one filter is declined for fuel as well as for
   the filter, though the filter alone makes it usable. Likewise, a 900 W socket is called overloaded
   while a 3000 W one, listed after it, stands idle. A team could buy fuel or power for nothing.
2. **A decline can leave out something that has to be mended.** A 200 W ventilator needs a skill that
   nobody has, and oxygen from a 400 W concentrator, on one 500 W socket. Only the skill is named.
   Once the team finds that person, the ventilator is declined again, for power.
3. **Nothing warns that our own machine can't work.** Our packed ventilator needs a regulator, and one
   is offered without a priority. `--pack` lists it as "Not needed", and says nothing of the
   ventilator. Only a lack of consumables gets a warning.
4. **One oxygen concentrator, or one nurse, serves any number of machines at once.** Five ventilators
   are all taken on one concentrator. README.md warns of this for accessories alone, and gas has no
   field for its flow.
5. **Offers come first, even at 90 times the weight.** A scope needs a cable. With 100 kg to spare,
   `--pack` adds an unwanted 90 kg tower that has one, in place of a 1 kg cable from the catalog.
6. **Letters that look the same aren't caught.** Our pump uses 20 "0.2 μm filter", typed with a Greek
   mu, and the 20 on site are typed with a micro sign. An offer that uses the latter is given all 20,
   and is usable. The only sign is that our pump runs short, of what looks like the same name.
