#!/usr/bin/env python3
"""Plays whole games against the built program, $PROGRAM, answering one prompt at a time.

It checks the rules against what's printed: the routes against the map, the catches against the
pounces, and the store against the loads that came home. It also keeps a field of its own, which
starts from the first map and changes only by the moves. Every later map has to match that.
"""
import random
import re
import signal
from collections import Counter
from concurrent.futures import ThreadPoolExecutor

from terminal import DAWN, converse, options, play, read_dawn, read_dawns

COLUMNS = "abcdefghi"
LOADS = {"M": 4, "S": 5, "B": 7}
DRIFT = {"d3": "▒", "e3": "N", "f3": "▒"}
ENDINGS = [
    "the owl flies south", "Too few foragers are left", "Hunger drives the colony", "The thaw has come"
]


def steps(line):
    return {frozenset(ends) for ends in zip(line, line[1:])}


def reachable(open_tunnels):
    reached = {"e3"}
    while onward := {end for ends in open_tunnels if ends & reached for end in ends} - reached:
        reached |= onward
    return reached


def read_chart(text, margin=0):
    """Returns the mark at each crossing of the last map, and all of its tunnels."""
    lines = text.rsplit("Under the snow", 1)[1].split("\n")[2:12]
    rows = [line[margin:].ljust(40) for line in lines]
    marks, tunnels = {}, set()
    for y in range(5):
        for x, letter in enumerate(COLUMNS):
            name, at = f"{letter}{y + 1}", 3 + 4 * x
            marks[name] = rows[2 * y][at] + rows[2 * y][at + 1 : at + 4].rstrip("─ ")
            if rows[2 * y][at + 3] == "─":
                tunnels |= steps([name, f"{COLUMNS[x + 1]}{y + 1}"])
            if rows[2 * y + 1][at] == "│":
                tunnels |= steps([name, f"{letter}{y + 2}"])
    return marks, tunnels


def read_map(text):
    """Returns the symbol at each crossing of the last map, and its open tunnels."""
    marks, tunnels = read_chart(text)
    symbols = {name: mark[0] for name, mark in marks.items()}
    return symbols, [ends for ends in tunnels if all(symbols[end] not in "Xx" for end in ends)]


def answer(prompt, text, rng, is_keen):
    """Picks a move at random. Some are illegal, and the program then asks again."""
    symbols, _ = read_map(text)
    if "strike" in prompt:
        dug = [name for name, symbol in symbols.items() if symbol != "·"]
        if rng.random() < 0.2:
            return "pounce " + " ".join(rng.choices(list(symbols), k=rng.choice([1, 2, 3])))
        # A random owl hardly ever makes 12 catches, so a keen one watches the drift's exits.
        doors = [name for name in "c3 d2 d4 e2 e4 f2 f4 g3".split() if symbols[name] not in "·Xx"]
        if is_keen and len(doors) >= 2:
            return "pounce " + " ".join(rng.sample(doors, 2))
        return "pounce " + " ".join(rng.sample(dug, rng.choice([1, 2, 2])))
    if "dig" in prompt:
        starts = symbols if rng.random() < 0.3 else DRIFT
        return f"dig {rng.choice(list(starts))} {rng.choice(list(symbols))}"
    if "forage" in prompt:
        patches = re.findall(r"(\w\d) \(", text.rsplit("Food in reach", 1)[1])
        return "send " + ", ".join(rng.sample(patches, min(3, len(patches)))) if patches else "pass"
    return "go"


def play_at_random(side, seed, meal):
    rng = random.Random(seed)
    return converse(
        options(side, seed, meal if meal != 7 else None),
        lambda question, text: answer(question, text, rng, is_keen=seed >= 20),
    )


def audit(side, meal, text):
    parts = text.split(DAWN)
    delivered = eaten = caught = 0
    for night, (before, dawn) in enumerate(zip(parts, read_dawns(text)), 1):
        symbols, open_tunnels = read_map(before)
        assert all(symbols[pounce] not in "N▒MSB" for pounce in dawn.pounces), dawn
        for fate, route in dawn.trips:
            assert route[0] == "e3", dawn
            assert all({a, b} in open_tunnels for a, b in zip(route, route[1:])), dawn
            met = [crossing for crossing in route if crossing in dawn.pounces]
            load = LOADS[symbols[route[-1]]]
            assert fate.startswith(f"CAUGHT at {met[0]}" if met else f"Home with {load} "), dawn
            caught += bool(met)
            delivered += 0 if met else load
        eaten += min(meal if night >= 3 else 0, delivered - eaten)
        assert (dawn.delivered, dawn.eaten, dawn.store) == (delivered, eaten, delivered - eaten)
        assert dawn.catches == caught
        reasons = [delivered >= 70, caught >= 12, eaten < meal * (night - 2), night == 12]
        assert any(reasons) == (night == len(parts) - 1)
    assert ("You win!" if (delivered >= 70) == (side == "lemmings") else "You lose.") in text
    assert ENDINGS[reasons.index(True)] in parts[-1]


def line_between(start, end):
    """Runs along the row first."""
    def span(a, b):
        way = 1 if a <= b else -1
        return [chr(code) for code in range(ord(a), ord(b) + way, way)]

    along_row = [column + start[1] for column in span(start[0], end[0])]
    return along_row + [end[0] + row for row in span(start[1], end[1])[1:]]


class Winter:
    """The field as the rules say it should be."""

    def __init__(self, seed):
        # Only the lemmings see a map before the first dig.
        marks, self.tunnels = read_chart(play(options("lemmings", seed), []))
        self.food = {name: mark[0] for name, mark in marks.items() if mark[0] in LOADS}
        assert sorted(self.food.values()) == list("BBBMMMSSS")
        self.loads = dict.fromkeys(self.food, 3)
        self.collapses = {}
        self.nights = []
        self.caught = Counter()

    def open_tunnels(self):
        return {ends for ends in self.tunnels if ends.isdisjoint(self.collapses)}

    def is_sheltered(self, name):
        return name in DRIFT or name in self.loads

    def may_dig(self, line):
        opened = self.open_tunnels()
        is_in_reach = not reachable(opened).isdisjoint(line)
        return len(line) - 1 <= 6 and is_in_reach and not steps(line) <= opened

    def may_pounce(self, names):
        targets = set().union(*self.tunnels).difference(DRIFT, self.loads, self.collapses)
        return len(set(names)) == len(names) <= 2 and set(names) <= targets

    def dig(self, line):
        assert self.may_dig(line), line
        self.tunnels |= steps(line)
        self.collapses = {name: mark for name, mark in self.collapses.items() if name not in line}

    def play_night(self, routes, pounces):
        assert self.may_pounce(pounces), pounces
        assert len({route[-1] for route in routes}) == len(routes) <= 3, routes
        for route in routes:
            if set(route).isdisjoint(pounces):
                self.loads[route[-1]] -= 1
            else:
                self.caught[next(name for name in route if name in pounces)] += 1
        self.loads = {name: left for name, left in self.loads.items() if left > 0}
        older = {name: "x" for name, mark in self.collapses.items() if mark == "X"}
        self.collapses = older | dict.fromkeys(pounces, "X")
        self.nights.append((routes, pounces))

    def marks(self):
        patches = {name: f"{self.food[name]}{left}" for name, left in self.loads.items()}
        return DRIFT | patches | self.collapses

    def habits(self, side):
        used = Counter()
        for routes, pounces in self.nights:
            used.update(pounces if side == "owl" else {name for way in routes for name in way[:-1]})
        return {name: nights for name, nights in used.items() if not self.is_sheltered(name)}


def check_chart(chart, marks, tunnels):
    shown = {name: mark for name, mark in chart[0].items() if mark not in "·─│┌┐└┘├┤┬┴┼"}
    assert shown == marks, shown.items() ^ marks.items()
    assert chart[1] == tunnels, chart[1] ^ tunnels


def check_maps(text, winter, side):
    check_chart(read_chart(text), winter.marks(), winter.tunnels)

    habits = winter.habits(side)
    assert ("Your crossings" in text) == bool(habits), text
    if habits:
        counts = {name: f"[{nights}]" for name, nights in habits.items()}
        check_chart(read_chart(text, margin=40), winter.marks() | counts, winter.tunnels)

    # Ties are in reading order.
    top = sorted(habits, key=lambda name: (-habits[name], name[::-1]))[:3]
    total = len(winter.nights)
    listed = [
        f"{name} ({habits[name]} of {total} nights, {winter.caught[name]} caught)"
        for name in top
        if habits[name] > 1
    ]
    assert text.partition("Most predictable: ")[2] == ", ".join(listed), text


EVENTS = re.compile(
    r"(?P<maps>Under the snow.*\n(?:.*\n){10}(?:\nMost predictable.*)?)"
    r"|You hear digging along (?P<heard>.*)\."
    r"|^< (?P<typed>.*)(?=\n(?P<reply>.*))"
    r"|Food in reach: (?P<food>.*)"
    r"|── Dawn ──\n(?P<dawn>(?:.*\n)+?Score:.*)",
    re.MULTILINE,
)


def follow(side, seed, text):
    winter, typed_move = Winter(seed), None
    for event in EVENTS.finditer(text):
        if event["maps"]:
            check_maps(event["maps"], winter, side)
        elif event["heard"]:
            winter.dig(event["heard"].split("-"))
        elif event["food"]:
            sites = reachable(winter.open_tunnels()) & winter.loads.keys()
            expected = [f"{site} ({LOADS[winter.food[site]]})" for site in sorted(sites)]
            assert sorted(event["food"].rstrip(".").split(", ")) == (expected or ["none"]), event[0]
        elif event["typed"]:
            verb, *names = event["typed"].replace(",", "").split()
            if verb != "go":
                typed_move = names
            is_refused = event["reply"].endswith(".")
            if verb == "dig":
                line = line_between(*typed_move)
                assert is_refused != winter.may_dig(line), event[0]
                if not is_refused:
                    winter.dig(line)
            elif verb == "pounce":
                assert is_refused != winter.may_pounce(typed_move), event[0]
            else:
                assert not is_refused, event[0]
        else:
            dawn = read_dawn(event["dawn"])
            routes = [trip.route for trip in dawn.trips]
            played = dawn.pounces if side == "owl" else [route[-1] for route in routes]
            assert played == typed_move, event[0]
            winter.play_night(routes, dawn.pounces)


def check_whole_games(seed, meal=7):
    games = ""
    for side in ["lemmings", "owl"]:
        text = play_at_random(side, seed, meal)
        try:
            audit(side, meal, text)
            follow(side, seed, text)
        except AssertionError as error:
            raise AssertionError(f"{side} --seed {seed} --meal {meal}") from error
        games += text
    return games


def loads_in_reach(text):
    symbols, open_tunnels = read_map(text)
    return [LOADS[symbols[name]] for name in reachable(open_tunnels) if symbols[name] in LOADS]


def check_lemmings_go_for_the_win(seed):
    """Against an owl that always passes, they never all stay home with a winning load in reach."""
    text, delivered = play(options("owl", seed), ["pass"] * 12), 0
    for before, dawn in zip(text.split(DAWN), read_dawns(text)):
        if not dawn.trips:
            assert all(delivered + load < 70 for load in loads_in_reach(before)), f"seed {seed}"
        delivered = dawn.delivered
    assert "You lose." in text, f"seed {seed}"


def is_won_in_eight_nights(meal, seed):
    """Smaller meals mustn't slow the lemmings down against an owl that always passes."""
    return read_dawns(play(options("owl", seed, meal), ["pass"] * 8))[-1].delivered >= 70


def check_wild_input():
    lines = [b"\xff\x00\x1b[2J", "dig" + " a1 i5" * 100_000, "pass", "send " + "d1," * 10_000 + "d1"]
    text = play(options("lemmings", 1), lines)
    for message in ["isn't a command", "you can dig only 6", "only 3 foragers", "You leave"]:
        assert message in text, message


signal.alarm(120)  # A prompt that's never flushed would otherwise hang the script.
with ThreadPoolExecutor(4) as pool:
    games = "".join(pool.map(check_whole_games, range(50)))
    milder = "".join(pool.map(check_whole_games, range(48), [*range(1, 7)] * 8))
    for ending in ENDINGS[:3]:  # Random moves don't last until the thaw, so src/end_to_end has that.
        assert ending in games and ending in milder, ending
    list(pool.map(check_lemmings_go_for_the_win, range(400)))
    for meal in [1, 4]:
        assert sum(pool.map(is_won_in_eight_nights, [meal] * 100, range(100))) >= 95, meal
check_wild_input()
play(["fox"], [], exit_code=2)
