"""Builds the tower of 200 stories and 20 bays that large.py and loose.py run the program on."""
import json, os, subprocess

BAYS, STORIES = 20, 200
LINES, FLOORS = range(BAYS + 1), range(1, STORIES + 1)

# A spot is a column line and a floor. These are the spots at the two ends of each member.
COLUMNS = [((i, j - 1), (i, j)) for i in LINES for j in FLOORS]
BEAMS = [((i, j), (i + 1, j)) for i in range(BAYS) for j in FLOORS]
ENDS = COLUMNS + BEAMS


def joint(name, spot):
    return {"name": name, "x": 6 * spot[0], "y": 3 * spot[1]}


def tower(hinges="neither", holds=("x", "y", "rotation"), unmerged=()):
    """A joint is named for its spot, as in "3,17", and a member for its position, as in "m5". The
    members whose positions are in `unmerged` have two joints of their own, "m5.0" and "m5.1"."""
    joints, members = {}, []
    for k, spots in enumerate(ENDS):
        names = [f"m{k}.{e}" if k in unmerged else f"{i},{j}" for e, (i, j) in enumerate(spots)]
        joints.update(zip(names, spots))
        members.append({"name": f"m{k}", "start": names[0], "end": names[1], "ea": 2e6, "ei": 4e4, "hinges": hinges})
    return {
        "joints": [joint(name, spot) for name, spot in joints.items()],
        "members": members,
        "supports": [{"joint": name, "holds": holds} for name, spot in joints.items() if spot[1] == 0],
    }


def analyze(model, exit_code, *options, seconds=60):
    """Returns the program's JSON, which has to come in time and with this exit code."""
    run = subprocess.run(
        [os.environ["PROGRAM"], "--json", *options],
        input=json.dumps(model), capture_output=True, text=True, timeout=seconds,
    )
    assert run.returncode == exit_code, run.stderr
    return json.loads(run.stdout)
