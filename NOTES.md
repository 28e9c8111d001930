# Notes

## Rules that must always hold

1. In every case and combination, the reactions balance the loads.
2. A hinge never carries a bending moment.
3. A frame that can slide or fold gets no numbers, wherever it stands and whatever its loads. I'm told the joints and directions that move, and no others.
4. A sound frame isn't called unstable because all the members at a joint are hinged, because some members are far stiffer than others, or because one is a sliver.
5. Movements and forces are those of the linear stiffness method, and a settled support moves by just the amount that I stated. So a point along a member moves just as a joint there would, if I cut the member and joined it rigidly.
6. A combination's results are those of the cases that it names, settlements included, scaled and added.
7. A mistake in my model is pointed out, and a sliver of a member is named. No load is ever silently dropped, and nor is a support that stands on a member with nothing joined to it.
8. A load on a member, by the coordinates that I wrote, is accepted wherever the frame stands.
9. A huge value in one part of my frame doesn't make the tables show an ordinary one elsewhere as 0.
10. No point of a span deflects by more than its check says, so a span that's over its limit never passes. I'm told of it, whatever I choose to print.
11. Asking for deflections or checks, or choosing names with `--only`, changes no other number. Choosing every name gives the same output as leaving `--only` out.
12. An unloaded, pinned joint that's clear of every member changes nothing about the rest of my frame's answer.

## Other rules

### Joints and members

- Members are joined only at their ends, even where they cross. Two joints may share a position without being joined, but a member's two ends may not share one.
- A joint that no member reaches is free to move, unless a support holds it in x and y. It never counts toward the frame's diagonal, and the check of balance gives its load and its reaction no lever arm.
- A joint has at most one support. Loads and settlements that name the same place add up.

### Loads along a member

- A distance within a billionth of a member's length from its end counts as that end. At the far end, so does one that the rounding of the coordinates could account for too, which is about 2e-16 of their size. A distance that's over a thousandth of the length inside the member is never moved, and a distributed load that lies wholly within that rounding keeps the width between its `from` and `to`.
- A point load on a member's very end acts on the member, inside any hinge there.
- Any load that names a member with no `ei` leaves its movements unknown, even one that's zero, runs along it, is on its very end or has a factor of 0.

### Mistakes

- Only the first mistake is pointed out, and it comes before a report of instability. Once the file has been read, the order is: an unknown name after `--only`, joints, members, slivers, supports, supports that aren't joined, cases, combinations and spans. Within each kind, it's the model's order.
- Names can't be blank or repeated, and a case and a combination can't share one. An unknown field in a model file is an error.
- A sliver is named with its length and the shortest that's allowed.
- A support that isn't joined is also a mistake if it's over the thousandth of a member's length by no more than the rounding of the coordinates.
- A span's limit is bad if its allowed deflection overflows or rounds to 0. An empty `spans` is the same as none.

### Unstable frames

- A motion counts as free if it deforms the members by less than a billionth of its own size. So hinges that are in line to nine digits fold, and a beam cut into more than about 50,000 pieces is called unstable. Hinges that are in line to fewer digits make a sound but very soft frame, whose huge movements are reported. Far from the origin, hinges also fold if they're in line to 15 digits of their coordinates.
- A direction is named in a mechanism only if it moves by more than a ten-millionth of the largest movement, so a joint that moves less isn't named. A rotation counts for as far as it swings the longest member that turns with its joint.
- With several mechanisms, each is the motion that's left when the others' suggested supports are in place. Other choices of support would do as well, and a large frame in loose pieces may get any supports that stop its mechanisms.
- A case's moments on a fully hinged joint cancel, and so don't spin it, if they add up to no more than 1e-13 of their sizes.

### Accuracy

- If one case or combination is inaccurate, the whole analysis fails and names it, and all the others are withheld. That begins when members' stiffnesses, counting their lengths, are about 20 powers of ten apart, or when a frame follows a settlement freely and its only loads are some 20 powers of ten below the force that would resist it. If a movement along a member or a usage overflows, asking for it fails in the same way.
- With settlements and no loads, the balance is measured against the reactions plus the force that would move the softest member that far, if it were as long as the frame.
- Coordinates and loads are rounded to 16 digits, and the movements include what that rounding causes. It shows only where nearly rigid members leave almost no movement.

### What's printed

- A member's largest deflection gets no row of its own if it's within a ten-millionth of the member's length of another row, or if the member is straight but for rounding. The table prints rows that agree in all six digits just once.
- Of peaks that tie, a check has the first one's place and sign, and the largest one's size. Every joint of a span counts as a peak, and belongs to the first of its members along the span.
- A passing check whose deflections may all be rounding is placed at the span's start, and counts as 0 in choosing which governs. A failing check is never shown as 0, and fails its span even where the one that governs is a billionth lower and passes.
- With `--only`, the whole model is still analyzed. So a mistake, a moment on a fully hinged joint, an inaccurate answer or a usage that overflows withholds all results, even if it's under a name that I didn't choose.
- Whatever follows `--only` is a name, even if it starts with a dash, as `-X wind` does.
