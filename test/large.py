#!/usr/bin/env python3
"""Runs the built program on a tower of 200 stories and 20 bays, with its joints in a random order."""
import math, random
from towers import BAYS, BEAMS, FLOORS, STORIES, analyze, tower


def loaded_tower(hinges):
    model = tower(hinges)
    random.Random(1).shuffle(model["joints"])
    beams = model["members"][-len(BEAMS):]
    model["cases"] = [
        {"name": "dead", "distributed_loads": [{"member": b["name"], "wy": -10} for b in beams]},
        {"name": "wind", "joint_loads": [{"joint": f"0,{j}", "fx": 5} for j in FLOORS]},
    ]
    model["combinations"] = [{"name": "storm", "factors": {"dead": 1.2, "wind": 1.5}}]
    return model


reactions = analyze(loaded_tower("neither"), 0)["combinations"][0]["reactions"]
weight, gust = 1.2 * 10 * 6 * BAYS * STORIES, 1.5 * 5
assert math.isclose(sum(r["fx"] for r in reactions), -gust * STORIES)
assert math.isclose(sum(r["fy"] for r in reactions), weight)
assert math.isclose(
    sum(r["moment"] + r["fy"] * 6 * int(r["joint"].split(",")[0]) for r in reactions),
    weight * 3 * BAYS + gust * 3 * sum(range(STORIES + 1)),
)

# Every beam is a span, and so is the whole height of one column, which sways too far.
model = loaded_tower("neither")
beams = model["members"][-len(BEAMS):]
model["spans"] = [
    {"name": b["name"], "start": b["start"], "members": [b["name"]], "limit": 360, "under": ["dead", "storm"]}
    for b in beams
]
height = [column["name"] for column in model["members"][:STORIES]]
model["spans"].append(
    {"name": "sway", "start": "0,0", "members": height, "limit": 5000, "under": ["wind"], "cantilever": True}
)
report = analyze(model, 5, "--deflections", "--divisions", "4")
assert [span["name"] for span in report["spans"] if not span["passes"]] == ["sway"]
assert report["combinations"][0]["reactions"] == reactions
top = report["cases"][1]["members"][STORIES - 1]["movements"][-1]
assert math.isclose(report["spans"][-1]["checks"][0]["deflection"], -top["x"])

# One combination has the same digits by itself, and the span that fails under wind is still shown.
storm = analyze(model, 5, "--deflections", "--divisions", "4", "--only", "storm")
assert storm["cases"] == [] and storm["combinations"] == report["combinations"]
assert [span["checks"] for span in storm["spans"][:-1]] == [span["checks"][1:] for span in report["spans"][:-1]]
assert storm["spans"][-1] == report["spans"][-1]

# With every member hinged, each floor slides by itself.
mechanisms = analyze(loaded_tower("both"), 1)["mechanisms"]
assert sorted(sorted((m["joint"], m["direction"]) for m in each["movements"]) for each in mechanisms) == sorted(
    sorted((f"{i},{j}", "x") for i in range(BAYS + 1)) for j in range(1, STORIES + 1)
)
