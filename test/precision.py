#!/usr/bin/env python3
"""Compares the built program with the stiffness method in 100-digit arithmetic, on random frames
whose stiffnesses span 16 powers of ten. Plain floats would lose every digit on these. Where they
span more, the program may refuse a frame, but any answer that it gives still has to be right."""
import decimal, json, os, random, subprocess
from decimal import Decimal

decimal.getcontext().prec = 100
DIRECTIONS = ["x", "y", "rotation"]


def draw_model(rng, powers):
    """A tree of unhinged members on a fixed base, which is stable, with more members across it."""
    count = rng.randint(3, 8)
    pairs = [(rng.randrange(i), i) for i in range(1, count)]
    pairs += [rng.sample(range(count), 2) for _ in range(rng.randint(0, count))]
    members = []
    for i, (start, end) in enumerate(pairs):
        scale = 10 ** rng.uniform(0, powers)
        members.append({
            "name": str(i), "start": str(start), "end": str(end),
            "ea": scale * rng.uniform(1, 100), "ei": scale,
            "hinges": "both" if i >= count - 1 and rng.random() < 0.5 else "neither",
        })
    spread = lambda: rng.uniform(-10, 10)
    loads = [{"joint": str(i), "fx": spread(), "fy": spread(), "moment": spread()} for i in range(count)]
    return {
        "joints": [{"name": str(i), "x": 5000 + spread(), "y": spread()} for i in range(count)],
        "members": members,
        "supports": [{"joint": "0", "holds": DIRECTIONS}, {"joint": "1", "holds": ["y"]}],
        "cases": [{
            "name": "load", "joint_loads": loads,
            "settlements": [{"joint": "1", "direction": "y", "amount": rng.choice([0, 0.01])}],
        }],
    }


def draw_lopsided_model(rng, powers):
    """The same, with each stiffness at one extreme or the other, and just one joint loaded. So soft
    parts may carry nothing, and on this grid a load is often exactly along a stiff member."""
    model = draw_model(rng, 0)
    spots = rng.sample(range(16), len(model["joints"]))
    for joint, spot in zip(model["joints"], spots):
        joint.update(x=spot % 4, y=spot // 4)
    for member in model["members"]:
        scale = rng.choice([1, 10.0**powers])
        member.update(ea=2000 * scale, ei=500 * rng.choice([1, scale, scale]))
    loads = model["cases"][0]["joint_loads"]
    for load in loads:
        load.update(fx=0, fy=0, moment=0)
    rng.choice(loads[1:]).update(fx=rng.randint(1, 3), fy=rng.randint(-3, 3))
    return model


def member_matrices(model, member):
    """Returns its freedoms, the matrix that turns them into its own axes, and its stiffness."""
    a, b = int(member["start"]), int(member["end"])
    run, rise = (Decimal(model["joints"][b][k]) - Decimal(model["joints"][a][k]) for k in "xy")
    l = (run * run + rise * rise).sqrt()
    c, s = run / l, rise / l
    n = Decimal(member["ea"]) / l
    m = 0 if member["hinges"] == "both" else Decimal(member["ei"]) / l**3
    block = [[c, s, 0], [-s, c, 0], [0, 0, 1]]
    turn = [row + [0] * 3 for row in block] + [[0] * 3 + row for row in block]
    stiffness = [
        [n, 0, 0, -n, 0, 0],
        [0, 12 * m, 6 * m * l, 0, -12 * m, 6 * m * l],
        [0, 6 * m * l, 4 * m * l * l, 0, -6 * m * l, 2 * m * l * l],
        [-n, 0, 0, n, 0, 0],
        [0, -12 * m, -6 * m * l, 0, 12 * m, -6 * m * l],
        [0, 6 * m * l, 2 * m * l * l, 0, -6 * m * l, 4 * m * l * l],
    ]
    return [3 * joint + k for joint in (a, b) for k in range(3)], turn, stiffness


def apply(matrix, vector):
    return [sum(a * b for a, b in zip(row, vector)) for row in matrix]


def exact_answer(model):
    """Returns every movement, and the axial force, shear and moment at each member's start."""
    size = 3 * len(model["joints"])
    case = model["cases"][0]
    loads = [Decimal(load[k]) for load in case["joint_loads"] for k in ("fx", "fy", "moment")]
    rows = [[Decimal(0)] * size + [load] for load in loads]
    matrices = [member_matrices(model, member) for member in model["members"]]
    for freedoms, turn, stiffness in matrices:
        columns = list(zip(*turn))
        for j, column in zip(freedoms, columns):
            for i, value in zip(freedoms, apply(columns, apply(stiffness, column))):
                rows[i][j] += value
    for i, amount in {0: 0, 1: 0, 2: 0, 4: case["settlements"][0]["amount"]}.items():
        rows[i] = [Decimal(j == i) for j in range(size)] + [Decimal(amount)]
    for k in range(size):
        pivot = [value / rows[k][k] for value in rows[k]]
        rows = [[a - row[k] * b for a, b in zip(row, pivot)] for row in rows]
        rows[k] = pivot
    moved = [row[size] for row in rows]
    forces = []
    for freedoms, turn, stiffness in matrices:
        f = apply(stiffness, apply(turn, [moved[i] for i in freedoms]))
        forces += [-f[0], f[1], -f[2]]
    return moved, forces


def error(found, wanted):
    assert len(found) == len(wanted)
    return max(abs(Decimal(a) - b) for a, b in zip(found, wanted)) / max(map(abs, wanted))


def compare(seed, powers, tolerance, may_refuse=False, draw=draw_model):
    """Returns whether the frame was solved."""
    model = draw(random.Random(seed), powers)
    run = subprocess.run(
        [os.environ["PROGRAM"], "--json"], input=json.dumps(model), capture_output=True, text=True
    )
    if may_refuse and run.returncode == 3:
        return False
    assert run.returncode == 0, f"seed {seed}: exit {run.returncode}: {run.stderr}"
    case = json.loads(run.stdout)["cases"][0]
    moved, forces = exact_answer(model)
    errors = (
        error([joint[k] for joint in case["displacements"] for k in DIRECTIONS], moved),
        error([m["sections"][0][k] for m in case["members"] for k in ("axial", "shear", "moment")], forces),
    )
    assert max(errors) < tolerance, f"seed {seed}: errors of {errors[0]:.1e} and {errors[1]:.1e}"
    return True


for seed in range(300):
    compare(seed, 14, 1e-9)

# Out here an answer may only just pass the program's checks. Those allow a billionth of all the
# forces together, which is more than a billionth of the largest.
assert sum(compare(seed, 40, 1e-7, may_refuse=True) for seed in range(2000)) > 1200

# The program's estimate of how far a joint is from its place may be out by a few times.
for powers in [12, 18, 26, 32, 44]:
    for seed in range(800):
        compare(seed, powers, 1e-6, may_refuse=powers > 18, draw=draw_lopsided_model)
