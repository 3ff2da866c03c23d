#!/usr/bin/env python3
"""Types the coach's moves back to the built program, $PROGRAM, through whole games."""
import os
import re
import signal
import subprocess
from concurrent.futures import ThreadPoolExecutor
from itertools import combinations_with_replacement

PROGRAM = os.environ["PROGRAM"]
SEEDS = 400
SEEDS_REPLAYED = 8
WARNING = "Careful: the owl could win tonight with its twelfth catch."


def follow_hints(side, seed, meal):
    """Returns all that was printed, and the moves that were typed on each night."""
    text, nights, hint = "", [], None
    with subprocess.Popen(
        [PROGRAM, side, "--seed", str(seed), "--meal", str(meal)],
        stdin=subprocess.PIPE, stdout=subprocess.PIPE, encoding="utf-8",
    ) as game:
        for line in game.stdout:
            text += line
            if line.startswith("══ Night"):
                nights.append({})
            elif line.startswith("Hint: "):
                hint = line.removeprefix("Hint: ").strip()
            elif line.startswith("> "):
                assert line not in nights[-1], f"{nights[-1][line]} was refused"
                typed, hint = "go" if "Ready?" in line else hint or "hint", None
                if typed != "hint":
                    nights[-1][line] = typed
                print(typed, file=game.stdin, flush=True)
    assert game.returncode == 0
    return text, [list(answers.values()) for answers in nights]


def move_played(side, dawn):
    pounce_line, _, trips = dawn.split("Store:")[0].strip().partition("\n")
    if side == "owl":
        pounces = re.findall(r"[a-i]\d", pounce_line)
        return "pounce " + " ".join(pounces) if pounces else "pass"
    routes = re.findall(r"\S+-\S+", trips)
    return "send " + ", ".join(routes) if routes else "pass"


def check_winter(text):
    *dawns, winter = [
        [int(figure.replace(".", "")) for figure in figures]
        for figures in re.findall(r"could expect (\d+\.\d) food and (\d+\.\d) catches", text)
    ]
    assert len(dawns) == text.count("── Dawn ──")
    assert [sum(tenths) for tenths in zip(*dawns)] == winter
    food, catches = re.findall(r"lemmings (\d+) of 70 food, owl (\d+) of", text)[-1]
    assert f"It came to {food} and {catches}.\n" in text


def check_best_move(side, seed, meal, nights, dawn):
    """In place of the last night's move, the one named at dawn gets the figures it was given."""
    best = re.search(r"^(Most \w+): (.*) \((\S+) food, (\S+) catches\)\.$", dawn, re.MULTILINE)
    if not best:
        return
    title, command, food, catches = best.groups()
    dig = nights[-1][:1] if side == "lemmings" else []
    lines = sum(nights[:-1], []) + dig + [command] + (["go"] if "send" in command else [])
    text = subprocess.run(
        [PROGRAM, side, "--seed", str(seed), "--meal", str(meal)],
        input="\n".join(lines), capture_output=True, check=True, encoding="utf-8",
    ).stdout
    replayed = text.split("── Dawn ──")[len(nights)]
    assert f"could expect {food} food and {catches} catches.\n{title}: yours.\n" in replayed, command


def check_warnings(text):
    """Hinted routes end with the warning just when some pounces would win by the twelfth catch."""
    food = catches = 0
    for night in text.split("══ Night")[1:]:
        in_reach, _, hint = night.split("Food in reach:")[1].partition("Hint: ")
        loads = {site: int(load) for site, load in re.findall(r"(\w\d) \((\d)\)", in_reach)}
        lines = hint.split("\n> ")[0].split("\n")
        routes = [route.split("-") for route in re.findall(r"e3[-\w]+", lines[0])]
        exposed = set().union(*routes).difference(loads, ["d3", "e3", "f3"])
        is_risky = False
        for pounces in combinations_with_replacement(exposed, 2):
            home = [loads[route[-1]] for route in routes if set(route).isdisjoint(pounces)]
            is_risky |= catches + len(routes) - len(home) >= 12 and food + sum(home) < 70
        assert (lines[-1] == WARNING) == is_risky == (WARNING in night), night
        food, catches = map(int, re.search(r"lemmings (\d+) of 70 food, owl (\d+)", night).groups())


def wins_by_hints(side, seed, meal=7):
    try:
        text, nights = follow_hints(side, seed, meal)
        for night, dawn in enumerate(text.split("── Dawn ──")[1:]):
            assert move_played(side, dawn) == nights[night][0 if side == "owl" else 1], dawn
            if seed < SEEDS_REPLAYED:
                check_best_move(side, seed, meal, nights[: night + 1], dawn)
        for night in text.split("══ Night"):
            assert "That wins" not in night or "You win!" in night, night
            assert "That's safe" not in night or "You lose." not in night, night
        if side == "lemmings":
            check_warnings(text)
        check_winter(text)
    except AssertionError as error:
        raise AssertionError(f"{side} --seed {seed} --meal {meal}") from error
    return "You win!" in text


signal.alarm(300)  # A prompt that's never flushed would otherwise hang the script.
with ThreadPoolExecutor(4) as pool:
    for side in ["lemmings", "owl"]:
        wins = sum(pool.map(wins_by_hints, [side] * SEEDS, range(SEEDS)))
        print(f"{side}: {wins} of {SEEDS}")
        assert 0.4 * SEEDS <= wins <= 0.6 * SEEDS
        list(pool.map(wins_by_hints, [side] * 60, range(60), [*range(1, 7)] * 10))
