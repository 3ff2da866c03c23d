#!/usr/bin/env python3
"""Types the coach's moves back to the built program, $PROGRAM, through whole games."""
import re
import signal
from collections import defaultdict
from concurrent.futures import ThreadPoolExecutor
from itertools import combinations_with_replacement

from terminal import DAWN, converse, options, play, read_dawn, read_dawns

SEEDS = 400
SEEDS_REPLAYED = 8
WARNING = "Careful: the owl could win tonight with its twelfth catch."


def follow_hints(side, seed, meal):
    """Returns the whole game, and the moves that were typed on each night."""
    nights = defaultdict(dict)

    def answer(question, text):
        answers = nights[text.count("══ Night")]
        assert question not in answers, f"{answers[question]} was refused"
        hint = re.match(r"hint\nHint: (.*)", text.rpartition("\n< ")[2])
        if not hint and "Ready?" not in question:
            return "hint"
        answers[question] = hint[1] if hint else "go"
        return answers[question]

    text = converse(options(side, seed, meal), answer)
    return text, [list(answers.values()) for answers in nights.values()]


def move_played(side, dawn):
    if side == "owl":
        return "pounce " + " ".join(dawn.pounces) if dawn.pounces else "pass"
    routes = ["-".join(trip.route) for trip in dawn.trips]
    return "send " + ", ".join(routes) if routes else "pass"


def check_winter(text):
    *dawns, winter = [
        [int(figure.replace(".", "")) for figure in figures]
        for figures in re.findall(r"could expect (\d+\.\d) food and (\d+\.\d) catches", text)
    ]
    assert len(dawns) == text.count(DAWN)
    assert [sum(tenths) for tenths in zip(*dawns)] == winter
    last = read_dawns(text)[-1]
    assert f"It came to {last.delivered} and {last.catches}.\n" in text


def check_best_move(side, seed, meal, nights, dawn):
    """In place of the last night's move, the one named at dawn gets the figures it was given."""
    best = re.search(r"^(Most \w+): (.*) \((\S+) food, (\S+) catches\)\.$", dawn, re.MULTILINE)
    if not best:
        return
    title, command, food, catches = best.groups()
    dig = nights[-1][:1] if side == "lemmings" else []
    lines = sum(nights[:-1], []) + dig + [command] + (["go"] if "send" in command else [])
    replayed = play(options(side, seed, meal), lines).split(DAWN)[len(nights)]
    assert f"could expect {food} food and {catches} catches.\n{title}: yours.\n" in replayed, command


def check_warnings(text):
    """Hinted routes end with the warning just when some pounces would win by the twelfth catch."""
    food = catches = 0
    for night, dawn in zip(text.split("══ Night")[1:], read_dawns(text), strict=True):
        in_reach, _, hint = night.split("Food in reach:")[1].partition("Hint: ")
        loads = {site: int(load) for site, load in re.findall(r"(\w\d) \((\d)\)", in_reach)}
        lines = hint.split("\n> ")[0].split("\n")
        routes = [route.split("-") for route in re.findall(r"e3[-\w]+", lines[0])]
        exposed = set().union(*routes).difference(loads, ["d3", "e3", "f3"])
        is_risky = False
        for pounces in combinations_with_replacement(exposed, 2):
            home = [loads[route[-1]] for route in routes if set(route).isdisjoint(pounces)]
            is_risky |= catches + len(routes) - len(home) >= 12 and food + sum(home) < 70
        assert (lines[-1] == WARNING) == is_risky == (WARNING in night), night
        food, catches = dawn.delivered, dawn.catches


def wins_by_hints(side, seed, meal=7):
    try:
        text, nights = follow_hints(side, seed, meal)
        for night, dawn in enumerate(text.split(DAWN)[1:]):
            assert move_played(side, read_dawn(dawn)) == nights[night][0 if side == "owl" else 1], dawn
            if seed < SEEDS_REPLAYED:
                check_best_move(side, seed, meal, nights[: night + 1], dawn)
        for night in text.split("══ Night"):
            assert "That wins" not in night or "You win!" in night, night
            assert "That's safe" not in night or "You lose." not in night, night
        if side == "lemmings":
            check_warnings(text)
        check_winter(text)
    except AssertionError as error:
        raise AssertionError(f"{side} --seed {seed} --meal {meal}") from error
    return "You win!" in text


signal.alarm(300)  # A prompt that's never flushed would otherwise hang the script.
with ThreadPoolExecutor(4) as pool:
    for side in ["lemmings", "owl"]:
        wins = sum(pool.map(wins_by_hints, [side] * SEEDS, range(SEEDS)))
        print(f"{side}: {wins} of {SEEDS}")
        assert 0.4 * SEEDS <= wins <= 0.6 * SEEDS
        list(pool.map(wins_by_hints, [side] * 60, range(60), [*range(1, 7)] * 10))
