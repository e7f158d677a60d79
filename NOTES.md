# Notes

## Open questions
SPEC.md is a brief, and leaves these open. Each has the answer that the program gives today.

- **Is another offer "in the shipment"?** No, since the team may not take it. The shipment is what
  is packed already. An offer that relies on another is usable with additions, and lists it.
- **What is the "required date"?** The trip's last day, unless the mission sets a later one.
- **Who gets a consumable that several offers want?** Each offer is judged as if it were the only
  one taken, so that the team can choose. The report says what runs short if they take them all.
- **Can equipment be shared?** Yes. Only consumables are used up. One socket, adapter, accessory or
  person may serve any number of items, and a supply's watts are compared with each item's draw,
  not with their total. That goes even within one offer's chain: a tower of 800 W is usable with
  its light of 800 W on a supply of 900 W, and one probe meets a need that's listed twice. Adding
  up the loads would be safer, but takes knowing which items run at the same time.
- **Does a load pass through an adapter?** No. An adapter draws and gives just what it lists. If it
  lists a draw of 1 W, it runs a 2,000 W autoclave from a 500 W socket. If it lists its full
  2,000 W, a 100 W lamp behind it is declined on that socket. Passing loads on would get both right.
- **Should equipment of ours that can't work keep its consumables?** It does, in case it's mended,
  and so an offer can be declined for want of them.
- **Should the search give up after a time?** It never does, since SPEC.md has no verdict for
  "undecided". So one hard offer holds up the whole report (see Speed in README.md).

## Rules that must always hold
1. Nothing is called usable unless every need traces to something on site or in the shipment. If
   it's usable with additions, every need traces to those or to a listed addition.
2. Items never satisfy each other's needs in a circle.
3. A consumable that expires before the required date counts as zero units.
4. An offer's equipment never counts on the same unit twice, or on one that our own equipment needs.
5. We never turn down an offer that could have been made to work.
6. We're never told to add something that the offer would work without.
7. Offers are said to only work together exactly when one can't work without the other.

## Other rules
- A lot is good through its expiry date, and always has to give one. For goods that don't expire,
  give a far date. A lot that expires during the trip counts as zero for the whole trip.
- Daily use counts both the first and the last day of the trip, even with a later required date.
- Equipment on site or in the shipment has its consumables set aside, whether or not it works.
- A lot has no needs of its own, and is added whole. Consumables that come with a machine are a
  separate offer. An offered lot is usable if it's in date, even if nothing uses it.
- Names of connectors, gases, accessories, skills and consumables match only if spelled exactly alike.
- Ratings are whole numbers, so a mission with a 3.7 V battery is refused.
- An adapter provides just what it lists. Nothing passes through, so a transformer names its frequency.
- Additions come from other offers before the catalog. None can be dropped, but a different and
  shorter list may exist.
- Needing one of several offers, or an offer that the catalog could replace, isn't "only working
  together". Two offers that each need the other are a circle, and are both declined.
- The warning about taking every offer counts just the listed additions. Two offers may list the
  same lot and be called short, though the catalog has a second.
- If every chain to an offer runs short, the reason given is the shortage of the preferred one.
- A name has to start with a visible character, and can't have control characters or marks that
  change the direction of text.
- Two names look the same if they differ only in invisible characters, in the kind or number of
  spaces between or after their words, or in how an accent is typed. No two items' names may look
  the same. Any two other names that look the same have to be typed alike.
- A mission with an unknown field, or a name that breaks these rules, is refused whole.
- Our own equipment's shortages are in order of its first use of each consumable. With no offers,
  the report has only that section, after its usual blank line, or else is empty.
