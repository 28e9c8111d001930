# Notes

## Open questions about the spec

- Must a large frame in thousands of loose pieces have the very supports suggested that a search of the whole frame would pick? For now it needn't, since that search takes half a minute on the unmerged tower. After a fixed amount of work, about a second's, each unconnected piece is searched by itself. It has as many mechanisms, with the same freedom to move, but where several supports would do, it may get others.

## Rules that must always hold

1. In every case and combination, the reactions balance the loads.
2. A hinge never carries a bending moment.
3. A frame that can slide or fold gets no numbers, wherever it stands and whatever its loads. I'm told the joints and directions that move, and no others.
4. A sound frame isn't called unstable because all the members at a joint are hinged, or because some members are far stiffer than others.
5. Movements and forces are those of the linear stiffness method, and a settled support moves by just the amount that I stated.
6. A combination's results are its cases' results, scaled and added.
7. A mistake in my model is pointed out. No load is ever silently dropped, and nor is a support that stands on a member with nothing joined to it.
8. A huge value in one part of my frame doesn't make the tables show an ordinary one elsewhere as 0.
9. A sliver of a member is pointed out by name, and never gets my frame called unstable.
10. A point along a member moves just as a joint there would, if I cut the member and joined it rigidly.
11. No point of a span deflects by more than its check says, so a span that's over its limit never passes. I'm told of it, whatever I choose to print.
12. Asking for deflections or checks changes no other number.
13. A case or combination that I choose with `--only` has exactly the numbers that it has without the option.
14. Choosing every name gives the same output as leaving `--only` out.
15. A load on a member, by the coordinates that I wrote, is accepted wherever the frame stands.
16. An unloaded, pinned joint that's clear of every member changes nothing about the rest of my frame's answer.

## Other rules

- A motion counts as free if it deforms the members by less than a billionth of its own size. So hinges that are in line to nine digits fold, and a beam cut into more than about 50,000 pieces is called unstable. Hinges that are in line to fewer digits make a sound but very soft frame, whose huge movements are reported. Far from the origin, hinges also fold if they're in line to 15 digits of their coordinates.
- A direction is named in a mechanism only if it moves by more than a ten-millionth of the largest movement, so a joint that moves less isn't named. A rotation counts for as far as it swings the longest member that turns with its joint.
- With several mechanisms, each is the motion that's left when the others' suggested supports are in place. Other choices of support would do as well.
- A net moment on a fully hinged joint whose rotation isn't held makes the frame unstable, with that rotation named. A case's moments there cancel if they add up to no more than 1e-13 of their sizes.
- A joint that no member reaches is free to move, unless a support holds it in x and y. It never counts toward the frame's size or diagonal, and the check of balance gives its load and its reaction no lever arm.
- If one case or combination can't be balanced accurately, the whole analysis fails and names it, and all the others are withheld. That begins when members' stiffnesses, counting their lengths, are about 20 powers of ten apart, or when a frame follows a settlement freely and its only loads are some 20 powers of ten below the force that would resist it. It also fails if, by the solver's estimate, a joint may be out of place by over a ten-millionth of the largest movement.
- Coordinates and loads are rounded to 16 digits, and the movements include what that rounding causes. It shows only where nearly rigid members leave almost no movement.
- A settlement belongs to a case. A combination scales it like any load, and leaves it out if it doesn't name that case.
- With settlements and no loads, the balance is measured against the reactions plus the force that would move the softest member that far, if it were as long as the frame.
- Members are joined only at their ends, even where they cross. Two joints may share a position, but a member's two ends may not.
- Of several slivers, the first in the model's order is named, with its length and the shortest that's allowed. Any other mistake in a joint or a member comes first, and like any mistake, a sliver comes before a report of instability.
- A support that isn't joined is pointed out after any other mistake in a joint, a member or a support, and before one in a case. One that's over the thousandth by no more than the rounding of the coordinates is a mistake too.
- A joint has at most one support. Loads and settlements that name the same place add up.
- Names can't be blank or repeated, and a case and a combination can't share one. An unknown field in a model file is an error.
- A distance within a billionth of a member's length from its end counts as that end. At the far end, so does one that the rounding of the coordinates could account for too, which is about 2e-16 of their size. A distance that's over a thousandth of the length inside the member is never moved, and a distributed load that lies wholly within that rounding keeps the width between its `from` and `to`.
- A point load on a member's very end acts on the member, inside any hinge there.
- Any load that names a member with no `ei` leaves its movements unknown, even one that's zero, runs along it, is on its very end or has a factor of 0.
- A member's largest deflection gets no row of its own if it's within a ten-millionth of the member's length of another row, or if the member is straight but for rounding. The table prints rows that agree in all six digits just once.
- Of peaks that tie, a check has the first one's place and sign, and the largest one's size. Every joint of a span counts as a peak, and belongs to the first of its members along the span.
- A span fails if any of its checks does, even where the one that governs is a billionth lower and passes.
- A passing check whose deflections may all be rounding is placed at the span's start, and counts as 0 in choosing which governs. A failing check is never shown as 0.
- A mistake in a span comes after any other mistake. A limit is bad if its allowed deflection overflows or rounds to 0. An empty `spans` is the same as none.
- If a movement along a member or a usage overflows, asking for it fails as inaccurate.
- With `--only`, the whole model is still analyzed. So a mistake, a moment on a fully hinged joint, an inaccurate answer or a usage that overflows withholds all results, even if it's under a name that I didn't choose.
- An unknown name after `--only` is pointed out as soon as the model's file has been read, before any mistake in its frame, loads or spans.
- Whatever follows `--only` is a name, even if it starts with a dash, as `-X wind` does.
- The tables have six digits. The library and the JSON round nothing.
- The library is a folder that's copied into a project, and not a package for `stet add`.
