#!/usr/bin/env python3
"""Types into the built program, $PROGRAM, on a city of 90,000 corners, and checks every walk that
it saves against a separate search that's written from README.md, and the totals against those."""
import contextlib
import csv
import fcntl
import heapq
import math
import os
import pty
import random
import re
import select
import struct
import subprocess
import termios
import time

LIMIT = 5 * 60
SIDE = 300
RIM = SIDE // 2  # The bus runs along this column, and a ravine lies just east of it.


def name(column, row):
    return f"{column}-{row}"


def make_city():
    random.seed(1)
    corners, ways = {}, []
    for column in range(SIDE):
        for row in range(SIDE):
            here = name(column, row)
            corners[here] = (80 * column, 80 * row, 2200 + random.randrange(20))
            ends = [name(column, row + 1)] if row + 1 < SIDE else []
            if column + 1 < SIDE and (column != RIM or row == 0):
                ends.append(name(column + 1, row))
            ways += [(here, end, "stairs" if random.random() < 0.15 else "street") for end in ends]
    return corners, ways, {corner: random.randrange(60) for corner in corners}


def write(sheet, heading, rows):
    with open(f"city/{sheet}.csv", "w", newline="") as file:
        csv.writer(file).writerows([heading.split(), *rows])


def read(sheet):
    with open(f"city/proposals/plan/{sheet}.csv", encoding="utf-8-sig") as file:
        return list(csv.DictReader(file))


def play(steps):
    """Types each step's keys, and waits for its text to be drawn."""
    keyboard, terminal = pty.openpty()
    fcntl.ioctl(terminal, termios.TIOCSWINSZ, struct.pack("4H", 40, 120, 0, 0))
    program = subprocess.Popen([os.environ["PROGRAM"], "city"], stdin=terminal, stdout=terminal)
    os.close(terminal)
    try:
        for keys, text in steps:
            started, screen = time.monotonic(), b""
            # Ctrl-L redraws the whole screen, so that no text arrives in pieces.
            os.write(keyboard, f"{keys}\f".encode())
            while text.encode() not in screen:
                assert select.select([keyboard], [], [], 60)[0], f"{keys!r} didn't show {text}"
                screen += os.read(keyboard, 65536)
            print(f"{time.monotonic() - started:5.2f} s  {text}")
        os.write(keyboard, b"q")
        # On Linux, a read fails once the program has closed the terminal.
        with contextlib.suppress(OSError):
            while select.select([keyboard], [], [], 60)[0] and os.read(keyboard, 65536):
                pass
        assert program.wait(30) == 0
    finally:
        program.kill()


def walking_ms(start, end, kind):
    length, rise = math.dist(start[:2], end[:2]), end[2] - start[2]
    on_the_flat = length * (1.6 if kind == "stairs" else 0.8)
    return round(1000 * (on_the_flat + 6 * max(rise, 0) + 2 * max(-rise - length / 10, 0)))


def quickest(corners, ways, stops):
    """Returns the stop's name and the seconds, as they're saved, for each corner that has a walk."""
    arriving = {corner: [] for corner in corners}
    for a, b, kind in ways:
        arriving[b].append((a, walking_ms(corners[a], corners[b], kind)))
        arriving[a].append((b, walking_ms(corners[b], corners[a], kind)))
    found, queue = {}, [(0, number, corner) for number, (_, corner) in enumerate(stops)]
    while queue:
        ms, number, corner = heapq.heappop(queue)
        if corner not in found:
            found[corner] = (stops[number][0], str(math.ceil(ms / 1000)))
            for start, step in arriving[corner]:
                heapq.heappush(queue, (ms + step, number, start))
    return found


corners, ways, residents = make_city()
route = [name(RIM, row) for row in range(SIDE)]
stops = [(f"Stop {corner}", corner) for corner in route[5::10]]
os.mkdir("city")
write("corners", "id x y elevation", [(corner, *place) for corner, place in corners.items()])
write("streets", "from to kind", ways)
write("blocks", "id residents corners", [(f"m{at}", count, at) for at, count in residents.items()])
write("route", "corner", [[corner] for corner in route])
write("stops", "name corner", stops)
write("candidates", "corner", [[corner] for corner in route])

play([
    ("", "Proposal"),
    (".", "Moved"),
    ("\tb\x1b[C\r", "Added footbridge"),
    ("g", "Best next stop"),
    ("\r", f"Added {RIM}-"),
    ("fvv+++", "Height"),
    ("splan\r", "Saved in"),
    ("ro\r", "Opened plan"),
])

new_stops = [(row["name"], row["corner"]) for row in read("stops")]
crossings = [(row["from"], row["to"], row["kind"]) for row in read("crossings")]
assert len(new_stops) == len(stops) + 1 and new_stops[0][1] == route[6]
assert crossings == [(route[15], name(RIM + 1, 15), "footbridge")]

comparison = read("comparison")
for view in ["with_stairs", "step_free"]:
    rows = [row for row in comparison if row["view"] == view]
    assert [(row["corner"], int(row["residents"])) for row in rows] == list(residents.items())
    for when, drawn, served in [("today", ways, stops), ("proposed", ways + crossings, new_stops)]:
        usable = [way for way in drawn if view == "with_stairs" or way[2] != "stairs"]
        expected = quickest(corners, usable, served)
        for row in rows:
            saved = (row[f"stop_{when}"], row[f"seconds_{when}"])
            assert saved == expected.get(row["corner"], ("", "")), row


def seconds(row, when):
    return int(row[f"seconds_{when}"]) if row[f"seconds_{when}"] else math.inf


# Whom each of the summary's totals counts, by their seconds today and in the proposal. Every walk in
# this city takes a whole number of seconds, so rounding hides no change.
TOTALS = {
    "Today": lambda was, now: was <= LIMIT,
    "Proposal": lambda was, now: now <= LIMIT,
    "Gain the bus": lambda was, now: now <= LIMIT < was,
    "Lose the bus": lambda was, now: was <= LIMIT < now,
    "Walk less": lambda was, now: now < was,
    "Walk more": lambda was, now: was < now,
    "No path today": lambda was, now: was == math.inf,
    "No path in the proposal": lambda was, now: now == math.inf,
}
with open("city/proposals/plan/comparison.txt", encoding="utf-8") as file:
    summary = re.sub(r"\d+%|,", "", file.read())
for title, is_counted in TOTALS.items():
    totals = {"with_stairs": 0, "step_free": 0}
    for row in comparison:
        if is_counted(seconds(row, "today"), seconds(row, "proposed")):
            totals[row["view"]] += int(row["residents"])
    line = re.search(rf"^  {title}  .*", summary, re.MULTILINE)[0]
    assert [int(count) for count in re.findall(r"\d+", line)] == list(totals.values()), line
