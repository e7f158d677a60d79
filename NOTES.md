# Notes

## Open questions
None.

## Rules that must always hold
1. Nothing is called usable unless every need traces to something on site or in the shipment. If
   it's usable with additions, every need traces to those or to a listed addition.
2. Items never satisfy each other's needs in a circle.
3. A consumable that expires before the required date counts as zero units.
4. An offer's equipment never counts on the same unit twice, or on one that our own equipment needs.
5. We never turn down an offer that could have been made to work.
6. We're never told to add something that the offer would work without.
7. Offers are said to only work together exactly when one can't work without the other.
8. Nothing is called usable, with or without additions, unless its plan can be plugged in with no
   outlet overloaded. Rules 5 to 7 take "work" to mean that too.
9. Everything on the packing list works at the same time, and never weighs more than we can carry.
10. We never leave a wanted offer that could have gone with those taken before it.
11. Nothing is added to the packing list that the load would work without.
12. We're never told to buy more boxes of a lot than are available. Rules 5, 6, 10 and 11 take each
    available box as an addition of its own.
13. A mission that doesn't give `available` gets the verdicts, and has the same wanted offers
    taken, as before there was one, unless rule 14 refuses it.
14. No mission is screened with two names that look the same but are typed differently.
15. We're never told of a shortage or an overload that mending the other shortages named would do
    away with. That is, enough of the consumables on the other lines wouldn't make the offer work
    or, under a clash, make it work with those taken before it, at any weight.

## Other rules
- Another offer isn't "in the shipment", since the team may not take it. An offer that relies on
  another is usable with additions, and lists it.
- In the report, each offer is judged as if it were the only one taken, whatever its priority or
  weight. The report says which consumables run short if the team takes them all.
- Only consumables and watts are used up. One gas outlet, connector, accessory or person may serve
  any number of items, and one probe meets a need that's listed twice.
- An outlet is one `power` entry in an item's `provides`. Each power need in a plan is plugged into
  exactly one outlet that meets it. A need that's listed twice draws twice, and an item that serves
  several others counts once.
- A power need draws its own watts, plus the loads on all of its item's outlets. If the item has
  several power needs, each carries all of those loads. A load may equal its outlet's watts.
- The search never gives up, and there's no verdict "undecided". So one hard offer holds up the
  whole report, or the whole packing list.
- A lot is good through its expiry date, and always has to give one. For goods that don't expire,
  give a far date. A lot that expires during the trip counts as zero for the whole trip.
- Daily use counts both the first and the last day of the trip, even with a later required date.
- Equipment on site or in the shipment has its consumables set aside, whether or not it works, in
  case it's mended. So an offer can be declined for want of them.
- A lot has no needs of its own, and is added in whole boxes. Consumables that come with a machine
  are a separate offer. An offered lot is usable if it's in date, even if nothing uses it.
- Where several catalog lots would do, boxes are taken in the mission's order until there are enough,
  and any that can then be spared are dropped. If those are too heavy, the lightest that would do
  are taken. So fewer boxes of another lot may have done.
- Names of connectors, gases, accessories, skills and consumables match only if spelled exactly alike.
  A misspelling that can be seen, such as "Filter" for "filter", isn't refused.
- Ratings are whole numbers, so a mission with a 3.7 V battery is refused.
- An adapter provides just what it lists, so a transformer names its frequency.
- Additions come from other offers before the catalog. None can be dropped, but a different and
  shorter list may exist.
- Needing one of several offers, or an offer that the catalog could replace, isn't "only working
  together". Two offers that each need the other are a circle, and are both declined.
- The warning about taking every offer counts just the listed additions, and of each lot the most
  boxes that any one offer lists. Two offers may list the same lot and be called short, though the
  catalog has more boxes of it, or a second lot.
- If an offer has chains but none works, the reasons are those of the preferred one, plugged in one
  way: its overloaded outlets, in the mission's order, and then its shortages. A need that no outlet
  meets even by its own watts is an unmet need.
- For those reasons, each need takes the chain's first outlet that has room, or else the first that
  meets it. No outlet is blamed if the search finds another way to plug in the whole chain.
- If the lines under a decline or a clash would break rule 15, they give way to the shortages of a
  chain that the other lines' consumables would make work, until no line can be spared.
- Additions are listed in an order in which they can be set up, with lots first.
- A name has to start with a visible character, and can't have control characters or marks that
  change the direction of text.
- Two names look the same if they differ only in invisible characters, in the kind or number of
  spaces between or after their words, in how an accent is typed, in Unicode's compatibility forms
  (NFKC), or in the kind of hyphen or dash. A minus sign counts as a dash, and a soft hyphen as
  invisible. No two items' names may look the same. Any two other names that look the same have to
  be typed alike. The refusal gives the first one's spelling.
- A mission with an unknown field, or a name that breaks these rules, is refused whole.
- Our own equipment's shortages are in order of its first use of each consumable. With no offers,
  the report has only that section, after its usual blank line, or else is empty.
- A packing list's line is the first that's true of: take, declined, clashes, too heavy. So an offer
  that clashes isn't called too heavy, even if it is.
- An earlier offer may rely on a wanted offer that comes later. That one is then taken in its turn,
  and is never listed as an addition.
- The lines under a clash are those of one way of setting up the offer and those taken before it:
  its overloaded outlets, and then its shortages, counting every available box. Each need takes the
  first outlet that has room, or else the first that meets it. If that way runs short, and the
  search finds one that can be plugged in, just that one's shortages are given.
- A load's additions come from offers before the catalog, where the weight allows. None can be
  dropped, but a lighter or shorter list may exist.
- Nothing is added just because our own equipment runs short. That warning counts the load's boxes.
- "Not needed" has every offer that has no priority and isn't added, even one that's declined.
- With no wanted offers, the packing list starts with its first section's blank line, or is empty.
- `kg` is allowed, and ignored, on site, in the shipment, or if the trip has no `spare_kg`.
