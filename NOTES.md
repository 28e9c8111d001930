# Notes

## Open questions about the spec

- **Does a combination scale a settlement?** The spec doesn't say where a settlement belongs. Here it is part of a load case, so it's scaled like any load, and is left out of a combination that doesn't name its case.
- **What if a moment is applied to a joint where every member is hinged?** Nothing can resist it, unless a support holds that joint's rotation. Here the frame is then unstable, with that joint's rotation named, and every case's results are withheld.

## Rules that must always hold

1. In every case and combination, the reactions balance the loads.
2. A hinge never carries a bending moment.
3. A frame that can slide or fold gets no numbers, whatever its loads. I'm told the joints and directions that move, and no others.
4. A sound frame isn't called unstable because all the members at a joint are hinged, or because some members are far stiffer than others.
5. Movements and forces are those of the linear stiffness method, and a settled support moves by just the amount that I stated.
6. A combination's results are its cases' results, scaled and added.
7. A mistake in my model is pointed out. No load is ever silently dropped.
