#!/usr/bin/env python3
# Runs the built program on a ragged dock of 1,600 cells, and checks its JSON against the rules.
import json
import os
import random
import subprocess

SIZE = 40
HIGHEST_TIDE = 1
draw = random.Random(1)
words = ["#", "#", "-2", "-0.5", "0.5", "3", "4", "5", "6", "7"]
grid = [["~"] + [words[int(draw.random() * 10)] for _ in range(SIZE - 1)] for _ in range(SIZE)]
ends = {"North": ((5, 0), (5, 30)), "South": ((35, 0), (35, 30))}
for _, (row, column) in ends.values():
    grid[row][column] = grid[row][column + 1] = "5"


def place(cell):
    return {"row": cell[0] + 1, "column": cell[1] + 1}


def cut_off(culverts):
    cells = {(r, c): word for r, row in enumerate(grid) for c, word in enumerate(row) if word != "#"}
    waiting = [cell for cell, word in cells.items() if word == "~"]
    waiting += [ends[name][1] for name in culverts]
    reached = set(waiting)
    while waiting:
        r, c = waiting.pop()
        for cell in [(r - 1, c), (r + 1, c), (r, c - 1), (r, c + 1)]:
            if cell in cells and cell not in reached and -float(cells[cell]) < HIGHEST_TIDE:
                reached.add(cell)
                waiting.append(cell)
    return sorted(set(cells) - reached)


plan = {
    "cell_size_m": 20,
    "basin": [" ".join(row) for row in grid],
    "tide": {"constituents": [{"amplitude_m": HIGHEST_TIDE, "period_h": 12.42}]},
    "culverts": [
        {"name": name, "cost": 1, "from": place(a), "to": place(b), "width_m": 6, "height_m": 3}
        for name, (a, b) in ends.items()
    ],
    "moorings": [{"name": "Berth", "at": place(ends["North"][1]), "limit_m_s": 0.1}],
    "model": {"days": 1},
}
with open("plan.json", "w") as file:
    json.dump(plan, file)
study = json.loads(subprocess.check_output([os.environ["PROGRAM"], "plan.json", "--json", "--together", "1"]))

for layout in [{"culverts": [], "flushing": study["baseline"]}] + study["layouts"]:
    flushing = layout["flushing"]
    expected = cut_off(layout["culverts"])
    assert flushing["cut_off"] == [place(cell) for cell in expected]
    assert all(flushing["clearing_h"][r][c] is None for r, c in expected)
    assert flushing["moorings"][0]["too_fast"] == (layout["culverts"] == ["North"])
    for substance in ["water_m3", "dye_m3"]:
        passed = [opening[substance] for opening in flushing["openings"]]
        gained = sum(each["inward"] - each["outward"] for each in passed)
        balance = flushing[substance]
        assert balance["unaccounted"] == 0
        assert abs(balance["end"] - balance["start"] - gained) < 1e-6

# Either culvert lets the tide bypass channels that it used to flush, so the dock as a whole gets worse.
assert all(layout["sooner_by_h"] < 0 for layout in study["layouts"])
assert study["recommended"] is None

# The same dock with 500 frontages, each of which is judged here from the cells' own results.
plan["frontages"] = []
while len(plan["frontages"]) < 500:
    row, column = int(draw.random() * SIZE), int(draw.random() * SIZE)
    other = [min(max(n + int(draw.random() * 7) - 3, 0), SIZE - 1) for n in (row, column)]
    if grid[row][column] not in "#~":
        name, target = f"Block {len(plan['frontages'])}", 1 + int(draw.random() * 23)
        plan["frontages"].append({"name": name, "from": place((row, column)), "to": place(other), "clear_within_h": target})
with open("plan.json", "w") as file:
    json.dump(plan, file)
targeted = json.loads(subprocess.check_output([os.environ["PROGRAM"], "plan.json", "--json", "--together", "1"]))


def between(frontage, key):
    low, high = sorted([frontage["from"][key], frontage["to"][key]])
    return range(low - 1, high)


def judged(frontage, flushing):
    states, times = flushing["states"], flushing["clearing_h"]
    order = ["cleared", "stale", "cut_off"]
    wet = [(r, c) for r in between(frontage, "row") for c in between(frontage, "column") if states[r][c] in order]
    found = {"name": frontage["name"], "target_h": frontage["clear_within_h"]}
    if not wet:
        return {**found, "state": "dry", "slowest": None, "clearing_h": None, "met": True}
    r, c = max(wet, key=lambda at: (order.index(states[at[0]][at[1]]), times[at[0]][at[1]] or 0))
    met = states[r][c] == "cleared" and times[r][c] <= frontage["clear_within_h"]
    return {**found, "state": states[r][c], "slowest": place((r, c)), "clearing_h": times[r][c], "met": met}


def by_culverts(document):
    return {(): document["baseline"], **{tuple(each["culverts"]): each["flushing"] for each in document["layouts"]}}


for culverts, flushing in by_culverts(targeted).items():
    assert flushing["frontages"] == [judged(frontage, flushing) for frontage in plan["frontages"]]
    assert {**flushing, "hours_over": 0, "frontages": []} == by_culverts(study)[culverts]

hours_over = [layout["flushing"]["hours_over"] for layout in targeted["layouts"]]
assert hours_over == sorted(hours_over) and targeted["recommended"] is None
