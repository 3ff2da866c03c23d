#!/usr/bin/env python3
"""Plays whole games against the built program, $PROGRAM, answering one prompt at a time.

It checks the rules against what's printed: the routes against the map, the catches against the
pounces, and the store against the loads that came home.
"""
import os
import random
import re
import signal
import subprocess
from concurrent.futures import ThreadPoolExecutor

PROGRAM = os.environ["PROGRAM"]
COLUMNS = "abcdefghi"
LOADS = {"M": 4, "S": 5, "B": 7}


def read_map(text):
    """Returns the symbol at each crossing of the last map, and its open tunnels."""
    rows = [row.ljust(40) for row in text.rsplit("Under the snow", 1)[1].split("\n")[2:12]]
    symbols, tunnels = {}, []
    for y in range(5):
        for x, letter in enumerate(COLUMNS):
            name, at = f"{letter}{y + 1}", 3 + 4 * x
            symbols[name] = rows[2 * y][at]
            if rows[2 * y][at + 3] == "─":
                tunnels.append({name, f"{COLUMNS[x + 1]}{y + 1}"})
            if rows[2 * y + 1][at] == "│":
                tunnels.append({name, f"{letter}{y + 2}"})
    return symbols, [ends for ends in tunnels if all(symbols[end] not in "Xx" for end in ends)]


def answer(prompt, text, rng):
    """Picks a move at random. Some are illegal, and the program then asks again."""
    symbols, _ = read_map(text)
    if "strike" in prompt:
        dug = [name for name, symbol in symbols.items() if symbol != "·"]
        return "pounce " + " ".join(rng.sample(dug, rng.choice([1, 2, 2])))
    if "dig" in prompt:
        return f"dig {rng.choice(['d3', 'e3', 'f3'])} {rng.choice(list(symbols))}"
    if "forage" in prompt:
        patches = re.findall(r"(\w\d) \(", text.rsplit("Food in reach", 1)[1])
        return "send " + ", ".join(rng.sample(patches, min(3, len(patches)))) if patches else "pass"
    return "go"


def play(side, seed):
    rng, text = random.Random(seed), ""
    with subprocess.Popen(
        [PROGRAM, side, "--seed", str(seed)],
        stdin=subprocess.PIPE, stdout=subprocess.PIPE, encoding="utf-8",
    ) as game:
        for line in game.stdout:
            text += line
            if line.startswith("> "):
                print(answer(line, text, rng), file=game.stdin, flush=True)
    assert game.returncode == 0
    return text


def audit(side, text):
    parts = text.split("── Dawn ──")
    delivered = eaten = caught = 0
    for night, (before, after) in enumerate(zip(parts, parts[1:]), 1):
        symbols, open_tunnels = read_map(before)
        pounce_line, *trips = after.split("Store:")[0].strip().split("\n")
        pounces = re.findall(r"[a-i]\d", pounce_line)
        assert all(symbols[pounce] not in "N▒MSB" for pounce in pounces), pounce_line
        for trip in trips:
            if "No forager" in trip:
                continue
            route = trip.split()[-1].split("-")
            assert route[0] == "e3", trip
            assert all({a, b} in open_tunnels for a, b in zip(route, route[1:])), trip
            met = [crossing for crossing in route if crossing in pounces]
            load = LOADS[symbols[route[-1]]]
            assert (f"CAUGHT at {met[0]}" if met else f"Home with {load} ") in trip, trip
            caught += bool(met)
            delivered += 0 if met else load
        eaten += min(7 if night >= 3 else 0, delivered - eaten)
        assert f"Store: {delivered} delivered - {eaten} eaten = {delivered - eaten}." in after
        assert f"owl {caught} of 12" in after
        is_over = delivered >= 70 or caught >= 12 or eaten < 7 * (night - 2)
        assert is_over == (night == len(parts) - 1)
    assert ("You win!" if (delivered >= 70) == (side == "lemmings") else "You lose.") in text


def loads_in_reach(text):
    symbols, open_tunnels = read_map(text)
    reached = {"e3"}
    while onward := {end for ends in open_tunnels if ends & reached for end in ends} - reached:
        reached |= onward
    return [LOADS[symbols[name]] for name in reached if symbols[name] in LOADS]


def check_lemmings_go_for_the_win(seed):
    """Against an owl that always passes, they never all stay home with a winning load in reach."""
    text = subprocess.run(
        [PROGRAM, "owl", "--seed", str(seed)], input=b"pass\n" * 12, capture_output=True, check=True
    ).stdout.decode()
    parts, delivered = text.split("── Dawn ──"), 0
    for before, after in zip(parts, parts[1:]):
        if "No forager left the nest." in after:
            assert all(delivered + load < 70 for load in loads_in_reach(before)), f"seed {seed}"
        delivered = int(re.search(r"Store: (\d+) delivered", after)[1])
    assert "You lose." in text, f"seed {seed}"


def check_wild_input():
    lines = [b"\xff\x00\x1b[2J", b"dig" + b" a1 i5" * 100_000, b"pass", b"send " + b"d1," * 10_000 + b"d1"]
    text = subprocess.run(
        [PROGRAM, "lemmings", "--seed", "1"], input=b"\n".join(lines), capture_output=True, check=True
    ).stdout.decode()
    for message in ["isn't a command", "you can dig only 6", "only 3 foragers", "You leave"]:
        assert message in text, message


signal.alarm(120)  # A prompt that's never flushed would otherwise hang the script.
for seed in range(10):
    for side in ["lemmings", "owl"]:
        audit(side, play(side, seed))
with ThreadPoolExecutor(4) as pool:
    list(pool.map(check_lemmings_go_for_the_win, range(400)))
check_wild_input()
assert subprocess.run([PROGRAM, "fox"], capture_output=True).returncode == 2
