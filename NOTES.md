# Notes

## Open questions
None.

## Rules that must always hold
1. Nothing is called usable unless every need traces to something on site, in the shipment or among
   its listed additions, and its plan can be plugged in with no outlet overloaded. The rules below
   take "work" to mean all of that.
2. Items never satisfy each other's needs in a circle. So two offers that each need the other are
   both declined.
3. A consumable that expires before the required date counts as zero units, for the whole trip. A
   lot is good through its expiry date.
4. An offer's equipment never counts on the same unit twice, or on one that our own equipment needs.
   Our own units are set aside whether or not that equipment works, in case it's mended.
5. We never turn down an offer that could have been made to work, or leave a wanted offer that could
   have gone with those taken before it.
6. We're never told to add something that the offer, or the packing list's load, would work without.
7. Offers are said to only work together exactly when one can't work without the other. Needing one
   of several offers, or an offer that the catalog could replace, doesn't count.
8. Everything on the packing list works at the same time, and never weighs more than we can carry.
9. We're never told to buy more boxes of a lot than are available. Rules 5 and 6 take each available
   box as an addition of its own.
10. No mission is screened with a name that could mislead a reader. It's refused whole if:
    - A name doesn't start with a visible character, or has a control character or a mark that
      changes the direction of text.
    - Two items' names look the same, or two other names look the same but are typed differently.
      The refusal gives the first one's spelling. Names look the same if they differ only in
      invisible characters, in the kind or number of spaces between or after their words, in how an
      accent is typed, in Unicode's compatibility forms (NFKC), or in the kind of hyphen or dash. A
      minus sign counts as a dash, and a soft hyphen as invisible.
11. The overloads and shortages under a decline or a clash are those of one real way of setting the
    offers up, and none is given that enough of the consumables on the other lines would do away
    with, at any weight. The overloads come first, in the mission's order. That way is chosen so:
    - Each need takes the first outlet that has room, or else the first that meets it. A need that
      no outlet meets even by its own watts is an unmet need, and not an overload.
    - A decline starts from the offer's preferred chain, and blames no outlet if the search finds
      another way to plug in that whole chain.
    - A clash starts from the offer and those taken before it. If that way runs short, and the
      search finds one that can be plugged in, just that one's shortages are given.
    - If a line could be done away with, the lines give way to the shortages of a chain that the
      other lines' consumables would make work, until no line can be spared.

## Other rules
- A mission with an unknown field is refused whole. So is one in which anything but a catalog lot
  gives `available`, even as 1.
- Ratings are whole numbers, so a mission with a 3.7 V battery is refused.
- `kg` is allowed, and ignored, on site, in the shipment, or if the trip has no `spare_kg`.
- A lot always has to give its expiry date, so goods that don't expire are given a far one.
- Consumables that come with a machine are a separate offer. An offered lot is usable if it's in
  date, even if nothing uses it.
- Daily use counts both the first and the last day of the trip, even with a later required date.
- An adapter provides just what it lists, so a transformer names its frequency.
- A power need that's listed twice draws twice, but one probe meets a need that's listed twice. An
  item that serves several others draws its watts once.
- If an item has several power needs, each of them carries all that's plugged into the item.
- Where several catalog lots would do, boxes are taken in the mission's order until there are
  enough, and any that can then be spared are dropped. If those are too heavy, the lightest that
  would do are taken.
- The report lists an offer's additions in an order in which they can be set up, with lots first.
- "If every usable offer is taken" counts just the listed additions. So two offers that list the
  same lot may be called short, though the catalog has more boxes of it, or a second lot.
- An earlier offer may rely on a wanted offer that comes later. That one is then taken in its turn,
  and is never listed as an addition.
- "Not needed" has every offer that has no priority and isn't added, even one that's declined.
- Nothing is added just because our own equipment runs short. Its shortages are given in order of
  its first use of each consumable.
- With no offers, or with `--pack` and no wanted offers, the output starts with its first section's
  blank line, or is empty.
