#!/usr/bin/env python3
"""Times the built program on towers of 200 stories and 20 bays, as a drawing's export leaves them."""
import random
from collections import Counter
from towers import ENDS, analyze, joint, tower


def mechanisms(model):
    return analyze(model, 1, seconds=10)["mechanisms"]


def place(part):
    return part["joint"], part["direction"]


LEFTOVERS = [joint(f"old {k}.{e}", spot) for k, spots in enumerate(ENDS) for e, spot in enumerate(spots)]

model = tower()
model["joints"] += LEFTOVERS
found = mechanisms(model)
assert len(found) == 32_800
assert [place(each["restraint"]) for each in found] == [(old["name"], way) for old in LEFTOVERS for way in "xy"]
assert all(each["movements"] == [{**each["restraint"], "is_positive": True}] for each in found)

assert len(mechanisms(tower(unmerged=range(len(ENDS))))) == 24_537

# However the rest stands, each leftover adds two mechanisms and each stray member three, which move
# nothing else. The strays are beams, and no floor loses more than one.
rng = random.Random(1)
for hinges, holds in [("neither", ["x", "y"]), ("neither", ["y"]), ("both", ["x", "y"])]:
    floors = rng.sample(range(200), rng.randint(50, 200))
    strays = {21 * 200 + 200 * rng.randrange(20) + floor for floor in floors}
    leftovers = rng.sample(LEFTOVERS, rng.randint(5_000, 16_400))
    model = tower(hinges, holds, strays)
    model["joints"] += leftovers
    rng.shuffle(model["joints"])

    parts = {old["name"]: old["name"] for old in leftovers} | {f"m{k}.{e}": k for k in strays for e in (0, 1)}
    wanted = Counter({old["name"]: 2 for old in leftovers} | {k: 3 for k in strays})
    wanted["rest"] = 200 + len(strays) if hinges == "both" else int("x" not in holds)
    counts = Counter()
    for each in mechanisms(model):
        (part,) = {parts.get(moved["joint"], "rest") for moved in each["movements"] + [each["restraint"]]}
        counts[part] += 1
    assert counts == +wanted
