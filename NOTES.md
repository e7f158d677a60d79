# Notes

## Open questions
SPEC.md is a brief, and leaves these open. Each has the answer that the program gives today.

- **Is another offer "in the shipment"?** No, since the team may not take it. The shipment is what
  is packed already. An offer that relies on another is usable with additions, and lists it.
- **What is the "required date"?** The trip's last day, unless the mission sets a later one.
- **Who gets a consumable that several offers want?** Each offer is judged as if it were the only
  one taken, so that the team can choose. The report says what runs short if they take them all.
- **Can equipment be shared?** Yes. Only consumables are used up. One socket, adapter, accessory or
  person may serve any number of items, and a supply's watts are compared with each item's draw,
  not with their total.

## Rules that must always hold
1. Nothing is called usable unless every need traces to something on site or in the shipment. If
   it's usable with additions, every need traces to those or to a listed addition.
2. Items never satisfy each other's needs in a circle.
3. A consumable that expires before the required date counts as zero units.
4. An offer's equipment never counts on the same unit twice, or on one that our own equipment needs.
5. We never turn down an offer that could have been made to work.
6. We're never told to add something that the offer would work without.
7. Offers are said to only work together exactly when one can't work without the other.
