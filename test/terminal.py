"""Starts the built program, $PROGRAM, and reads its dawns, for the scripts in this folder."""
import os
import re
import subprocess
from collections import namedtuple

DAWN = "── Dawn ──"

Trip = namedtuple("Trip", "fate route")
Dawn = namedtuple("Dawn", "pounces trips delivered eaten store catches")


def options(side, seed, meal=None):
    return [side, "--seed", str(seed)] + (["--meal", str(meal)] if meal else [])


def start(arguments):
    return subprocess.Popen(
        [os.environ["PROGRAM"], *arguments], stdin=subprocess.PIPE, stdout=subprocess.PIPE
    )


def play(arguments, lines, exit_code=0):
    """Types all the lines at once, and returns what was printed. A line may be text or bytes."""
    typed = b"\n".join(line if isinstance(line, bytes) else line.encode() for line in lines)
    with start(arguments) as game:
        printed, _ = game.communicate(typed)
    assert game.returncode == exit_code, arguments
    return printed.decode()


def converse(arguments, answer):
    """Types `answer(question, text)` at each question, where `text` is the game so far.

    Returns all that was printed, with each line that was typed after a "< ".
    """
    text = ""
    with start(arguments) as game:
        for line in map(bytes.decode, game.stdout):
            text += line
            if line.startswith("> "):
                typed = answer(line, text)
                text += f"< {typed}\n"
                game.stdin.write(f"{typed}\n".encode())
                game.stdin.flush()
    assert game.returncode == 0, arguments
    return text


def read_dawn(text):
    """Reads the night's results from the text that follows a dawn's heading."""
    moves, _, accounts = text.partition("Store: ")
    pounce_line, *trip_lines = moves.strip().split("\n")
    trips = [line.rsplit(maxsplit=1) for line in trip_lines if "No forager" not in line]
    figures = re.match(
        r"(\d+) delivered - (\d+) eaten = (\d+)\.\nScore: lemmings \1 of 70 food, owl (\d+) of 12 ",
        accounts,
    )
    assert figures, text
    return Dawn(
        re.findall(r"[a-i]\d", pounce_line),
        [Trip(fate.strip(), route.split("-")) for fate, route in trips],
        *map(int, figures.groups()),
    )


def read_dawns(text):
    return [read_dawn(after) for after in text.split(DAWN)[1:]]
