# Reviews

The three bugs below have since been fixed, and the owner has settled each question.

## 2027-01-06, at 11b361b

One small bug, which refuses a valid model. I found no wrong force or movement, no span that passes over its limit, and no panic.

### Bug: at a map's coordinates, a load on a short member's end is called off the member

    {"joints": [{"name": "A", "x": 5412345.2, "y": 0}, {"name": "B", "x": 5412345.6, "y": 0}],
     "members": [{"name": "AB", "start": "A", "end": "B", "ea": 1e6, "ei": 1e4}],
     "supports": [{"joint": "A", "holds": ["x", "y", "rotation"]}],
     "cases": [{"name": "d", "point_loads": [{"member": "AB", "at": 0.4, "fy": -1}]}]}

**The right answer** is an `fy` of 1 and a moment of 0.4 at A, as the program gives with the joints at 0.2 and 0.6. The bracket is exactly 0.4 long as written, so the model has no mistake, and README.md's rule is that a distance on a member is accepted.

**The program** exits with 2, and says `case "d": 0.4 isn't on "AB", which is 0.39999999944120646 long`. A distributed load with `"to": 0.4` is refused too. Of 120 brackets there, from 0.1 to 1.2 long, 14 were refused. At a tenth of that distance from the origin, none was.

### For the owner to decide

I saw each of these. They follow README.md or NOTES.md, but could hurt a user.

1. **Should hinges that are nearly in line get a warning?** Take pins at (0, 0) and (3, 1), joined by two hinged bars with `ea` 1e6 that meet at (1, 0.333333), with `fy` -10 there. That joint drops by 1.4e8, and the command exits with 0. It's still solved with eight 3s, and is called unstable with ten.
2. **Should `--only` mention a span that fails under another name?** In examples/overhang.json with `floor`'s limit at 500, `--only dead` says `ok` and exits with 0, though `floor` fails under `service`. This is NOTES.md's open question.
3. **Should a case that wasn't chosen withhold the chosen ones, and go unnamed?** In that file, hinge BC at its end, and add a moment at C to `hoist`. Then `--only dead` says that the frame is unstable, and nothing points to `hoist` or its moment.
4. **Should a moment on a member's hinged tip be refused?** A point load with `"at": 0, "moment": 10` on a hinged start gives two rows at 0, with moments of 0 and -10. The second reads as a hinge that carries a moment.
5. **Should a mechanism's report say that smaller movements are left out?** Take a beam of ten spans of 10, with a hinge 1 into each. The last two hinges move, by under a ten-millionth of the first one's movement, and aren't named.

### What I tried

- **8,000 random frames against a 90-digit solver that uses another method.** They had hinges, every kind of load, settlements, combinations, bent and cantilever spans, nearly rigid members and a map's coordinates. For the 4,107 unstable ones, I compared the number of mechanisms, what moves and the suggested supports. For the rest, I compared the tables' joint movements, reactions and forces, the peaks, the JSON's member movements and span checks, and `--only`. All differences were at the size of rounding. The most visible were a stray 1e-7 for a 0, and four frames where a very soft member with a load on its tip had a sag of about 1e-12 taken for rounding, or slightly misplaced.
- **20,000 frames with numbers from 5e-324 to 1e308:** no panic, hang, NaN or infinity.
- **Files and names:** repeated keys, misspelled fields, nulls, a file that's cut short or doubled, a byte order mark, the command's own JSON as its input, and names such as `--help`, `a,b` or a newline after `--only`. Also a full disk, a closed output and `| head`.
- **Edges:** tied peaks and names with and without `--only`, a usage on both sides of its limit, the shortest members, and loads that cancel.
- **Size:** a grid of 10,000 joints, a beam in 50,000 pieces, 7,986 mechanisms, a wheel of 1,000 spokes, 10,000 loads on a member, and 2,000 combinations on 10 bays and 40 storeys. Each took under six seconds. The last took 890 MB, even with `--only`.
- **The library,** copied into a new project as README.md says, runs its example.

## 2027-01-06, a second look, at 3f38cec

Two bugs, both with joints that no member reaches. I found no wrong number and no panic. The bug above is still there.

### Bug 1: a large frame with leftover joints takes minutes to be called unstable

This Python prints README.md's tower, with a leftover joint at each member's end. That's what a drawing's export gives, if its ends are merged and the old joints aren't deleted.

    import json
    grid = [(i, j) for i in range(21) for j in range(201)]
    ends = [((i, j - 1), (i, j)) for i, j in grid if j] + [((i - 1, j), (i, j)) for i, j in grid if i and j]
    joint = lambda name, p: {"name": name, "x": 6 * p[0], "y": 3 * p[1]}
    leftovers = [joint(f"old {k}.{e}", pair[e]) for k, pair in enumerate(ends) for e in (0, 1)]
    print(json.dumps({
        "joints": [joint(str(p), p) for p in grid] + leftovers,
        "members": [{"name": f"m{k}", "start": str(a), "end": str(b), "ea": 2e6, "ei": 4e4} for k, (a, b) in enumerate(ends)],
        "supports": [{"joint": str((i, 0)), "holds": ["x", "y", "rotation"]} for i in range(21)]}))

**The right answer** is that each of the 16,400 leftovers moves in x and in y, and it should come in seconds. NOTES.md says that such a joint is free, whatever the rest of the frame does. With the leftovers deleted or pinned, the file takes 0.3 seconds.

**The program** prints nothing for 235 seconds, and then reports 32,800 mechanisms. With just the first 1,000 leftovers it takes 12 seconds, and with 4,000 it takes 48. The grid of 10,000 joints takes 3 seconds by itself, and about four minutes with 2,000 unused joints. The tower with its members' ends never merged takes 146 seconds. The ticket's frame of ten bays and forty storeys, left unmerged, takes only one.

### Bug 2: a pinned joint that's far away gets a sound frame refused as inaccurate

This is a beam that's 6 long, at a map's coordinates, with one end settling. O is a datum at the origin, pinned so that it isn't called free.

    {"joints": [{"name": "A", "x": 5412345, "y": 0}, {"name": "B", "x": 5412350.75, "y": 0},
                {"name": "C", "x": 5412351, "y": 0}, {"name": "O", "x": 0, "y": 0}],
     "members": [{"name": "AB", "start": "A", "end": "B", "ea": 1e6, "ei": 1e4},
                 {"name": "BC", "start": "B", "end": "C", "ea": 1e6, "ei": 1e6}],
     "supports": [{"joint": "A", "holds": ["x", "y"]}, {"joint": "C", "holds": ["y"]}, {"joint": "O", "holds": ["x", "y"]}],
     "cases": [{"name": "sink", "settlements": [{"joint": "C", "direction": "y", "amount": -0.01}]}]}

**The right answer** is that the beam turns by -0.00166667 and carries no force, as the program says without O. O touches nothing and has no load. NOTES.md has refusals begin where stiffnesses are about 20 powers of ten apart, and these are under 7 apart.

**The program** exits with 3, and says that the frame "is nearly a mechanism or its numbers are too far apart in size". It says the same of a uniform beam there in 30 equal pieces. It's rare: see the counts below.

### For the owner to decide

I saw both of these. They follow README.md or NOTES.md, but could hurt a user.

1. **Should a support that no member reaches be pointed out?** Run one member from a pin at 0 to a roller at 12, with `wy` -4, and put a pinned joint at 6 without cutting the member. The command exits with 0, and gives that support a reaction of 0, where it would take 30 if it were joined. The moment there is 72, where it would be -18.
2. **Should a span that runs over a support be pointed out?** Take a continuous beam of two bays of 6, with `ei` 1e4, `wy` -40 and a limit of 360. One bay `FAILS` with a usage of 1.68. Both bays as one span are `ok` at 0.84, with the same deflection, since twice as much is allowed.

### What I tried

- **False refusals, on 9,000 ordinary structures:** portals, trusses, three-hinged arches, beams and storeyed frames, in meters and millimeters, at the origin and on a map. They had rigid parts, settlements alone or with loads, loads on supports and loads that cancel. None was called unstable. 48 were called inaccurate, and all of those had bug 2's far joint, which about one in eight had.
- **The same frame listed differently:** 4,000 random frames, with some stiffnesses raised by up to 16 powers of ten. None was called inaccurate. I shuffled the 2,352 sound ones and added a far pinned joint. Then 35 were refused, some with loads and no settlement, and the rest kept their movements and reactions to a millionth.
- **The library, from another project:** `section` and `movement` on both sides of a load, at the ends, off the member and with no `ei`. Also a span that runs backwards, unknown names, a million divisions, and NaN or infinity as a distance, stiffness, factor or limit.
- **Text:** repeated factors, keys that repeat through an escape, numbers of 400 digits, deep nesting, an empty model, and wide, invisible or control characters in names. Also a linked file, a folder, `--only=NAME`, and options that are repeated or cut short.
- **Size:** a fan of 300 cables, a moving load with 20,000 cases and 19,000 combinations, 840 spans under 200 combinations, and a sine load in 2,000 strips, whose sag matches the formula. Each took under ten seconds. So did the ticket's frame with `--divisions 20 --deflections`, which took 1.2 GB.
