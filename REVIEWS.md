# Reviews

## 2027-01-06, at 11b361b

One small bug, which refuses a valid model. I found no wrong force or movement, no span that passes over its limit, and no panic.

### Bug: at a map's coordinates, a load on a short member's end is called off the member

    {"joints": [{"name": "A", "x": 5412345.2, "y": 0}, {"name": "B", "x": 5412345.6, "y": 0}],
     "members": [{"name": "AB", "start": "A", "end": "B", "ea": 1e6, "ei": 1e4}],
     "supports": [{"joint": "A", "holds": ["x", "y", "rotation"]}],
     "cases": [{"name": "d", "point_loads": [{"member": "AB", "at": 0.4, "fy": -1}]}]}

**The right answer** is an `fy` of 1 and a moment of 0.4 at A, as the program gives with the joints at 0.2 and 0.6. The bracket is exactly 0.4 long as written, so the model has no mistake, and README.md's rule is that a distance on a member is accepted.

**The program** exits with 2, and says `case "d": 0.4 isn't on "AB", which is 0.39999999944120646 long`. A distributed load with `"to": 0.4` is refused too. Of 120 brackets there, from 0.1 to 1.2 long, 14 were refused. At a tenth of that distance from the origin, none was.

### For the owner to decide

I saw each of these. They follow README.md or NOTES.md, but could hurt a user.

1. **Should hinges that are nearly in line get a warning?** Take pins at (0, 0) and (3, 1), joined by two hinged bars with `ea` 1e6 that meet at (1, 0.333333), with `fy` -10 there. That joint drops by 1.4e8, and the command exits with 0. It's still solved with eight 3s, and is called unstable with ten.
2. **Should `--only` mention a span that fails under another name?** In examples/overhang.json with `floor`'s limit at 500, `--only dead` says `ok` and exits with 0, though `floor` fails under `service`. This is NOTES.md's open question.
3. **Should a case that wasn't chosen withhold the chosen ones, and go unnamed?** In that file, hinge BC at its end, and add a moment at C to `hoist`. Then `--only dead` says that the frame is unstable, and nothing points to `hoist` or its moment.
4. **Should a moment on a member's hinged tip be refused?** A point load with `"at": 0, "moment": 10` on a hinged start gives two rows at 0, with moments of 0 and -10. The second reads as a hinge that carries a moment.
5. **Should a mechanism's report say that smaller movements are left out?** Take a beam of ten spans of 10, with a hinge 1 into each. The last two hinges move, by under a ten-millionth of the first one's movement, and aren't named.

### What I tried

- **8,000 random frames against a 90-digit solver that uses another method.** They had hinges, every kind of load, settlements, combinations, bent and cantilever spans, nearly rigid members and a map's coordinates. For the 4,107 unstable ones, I compared the number of mechanisms, what moves and the suggested supports. For the rest, I compared the tables' joint movements, reactions and forces, the peaks, the JSON's member movements and span checks, and `--only`. All differences were at the size of rounding. The most visible were a stray 1e-7 for a 0, and four frames where a very soft member with a load on its tip had a sag of about 1e-12 taken for rounding, or slightly misplaced.
- **20,000 frames with numbers from 5e-324 to 1e308:** no panic, hang, NaN or infinity.
- **Files and names:** repeated keys, misspelled fields, nulls, a file that's cut short or doubled, a byte order mark, the command's own JSON as its input, and names such as `--help`, `a,b` or a newline after `--only`. Also a full disk, a closed output and `| head`.
- **Edges:** tied peaks and names with and without `--only`, a usage on both sides of its limit, the shortest members, and loads that cancel.
- **Size:** a grid of 10,000 joints, a beam in 50,000 pieces, 7,986 mechanisms, a wheel of 1,000 spokes, 10,000 loads on a member, and 2,000 combinations on 10 bays and 40 storeys. Each took under six seconds. The last took 890 MB, even with `--only`.
- **The library,** copied into a new project as README.md says, runs its example.
