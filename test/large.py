#!/usr/bin/env python3
"""Runs the built program on a tower of 200 stories and 20 bays, with its joints in a random order."""
import json, math, os, random, subprocess

BAYS, STORIES = 20, 200


def tower(hinges):
    def member(a, b):
        return {"name": f"{a}-{b}", "start": a, "end": b, "ea": 2e6, "ei": 4e4, "hinges": hinges}

    lines, floors = range(BAYS + 1), range(1, STORIES + 1)
    joints = [{"name": f"{i},{j}", "x": 6 * i, "y": 3 * j} for i in lines for j in [0, *floors]]
    random.Random(1).shuffle(joints)
    columns = [member(f"{i},{j - 1}", f"{i},{j}") for i in lines for j in floors]
    beams = [member(f"{i},{j}", f"{i + 1},{j}") for i in range(BAYS) for j in floors]
    return {
        "joints": joints,
        "members": columns + beams,
        "supports": [{"joint": f"{i},0", "holds": ["x", "y", "rotation"]} for i in lines],
        "cases": [
            {"name": "dead", "distributed_loads": [{"member": b["name"], "wy": -10} for b in beams]},
            {"name": "wind", "joint_loads": [{"joint": f"0,{j}", "fx": 5} for j in floors]},
        ],
        "combinations": [{"name": "storm", "factors": {"dead": 1.2, "wind": 1.5}}],
    }


def analyze(model, exit_code, *options):
    run = subprocess.run(
        [os.environ["PROGRAM"], "--json", *options],
        input=json.dumps(model), capture_output=True, text=True, timeout=60,
    )
    assert run.returncode == exit_code, run.stderr
    return json.loads(run.stdout)


reactions = analyze(tower("neither"), 0)["combinations"][0]["reactions"]
weight, gust = 1.2 * 10 * 6 * BAYS * STORIES, 1.5 * 5
assert math.isclose(sum(r["fx"] for r in reactions), -gust * STORIES)
assert math.isclose(sum(r["fy"] for r in reactions), weight)
assert math.isclose(
    sum(r["moment"] + r["fy"] * 6 * int(r["joint"].split(",")[0]) for r in reactions),
    weight * 3 * BAYS + gust * 3 * sum(range(STORIES + 1)),
)

# Every beam is a span, and so is the whole height of one column, which sways too far.
model = tower("neither")
beams = model["members"][-BAYS * STORIES:]
model["spans"] = [
    {"name": b["name"], "start": b["start"], "members": [b["name"]], "limit": 360, "under": ["dead", "storm"]}
    for b in beams
]
height = [column["name"] for column in model["members"][:STORIES]]
model["spans"].append(
    {"name": "sway", "start": "0,0", "members": height, "limit": 5000, "under": ["wind"], "cantilever": True}
)
report = analyze(model, 5, "--deflections", "--divisions", "4")
assert [span["name"] for span in report["spans"] if not span["passes"]] == ["sway"]
assert report["combinations"][0]["reactions"] == reactions
top = report["cases"][1]["members"][STORIES - 1]["movements"][-1]
assert math.isclose(report["spans"][-1]["checks"][0]["deflection"], -top["x"])

# One combination has the same digits by itself, and the span that fails under wind is still shown.
storm = analyze(model, 5, "--deflections", "--divisions", "4", "--only", "storm")
assert storm["cases"] == [] and storm["combinations"] == report["combinations"]
assert [span["checks"] for span in storm["spans"][:-1]] == [span["checks"][1:] for span in report["spans"][:-1]]
assert storm["spans"][-1] == report["spans"][-1]

# With every member hinged, each floor slides by itself.
mechanisms = analyze(tower("both"), 1)["mechanisms"]
assert sorted(sorted((m["joint"], m["direction"]) for m in each["movements"]) for each in mechanisms) == sorted(
    sorted((f"{i},{j}", "x") for i in range(BAYS + 1)) for j in range(1, STORIES + 1)
)
