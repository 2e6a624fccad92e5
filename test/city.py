#!/usr/bin/env python3
"""Types into the built program, $PROGRAM, on a city of 90,000 corners, and checks every walk that
it saves against a separate search that's written from README.md, and the totals against those."""
import contextlib
import csv
import fcntl
import heapq
import math
import os
import pty
import random
import re
import select
import struct
import subprocess
import termios
import time

LIMIT = 5 * 60
SIDE = 300
RIM = SIDE // 2  # The bus runs along this column, and a ravine lies just east of it.


def name(column, row):
    return f"{column}-{row}"


def make_city():
    random.seed(1)
    corners, ways = {}, []
    for column in range(SIDE):
        for row in range(SIDE):
            here = name(column, row)
            corners[here] = (80 * column, 80 * row, 2200 + random.randrange(20))
            ends = [name(column, row + 1)] if row + 1 < SIDE else []
            if column + 1 < SIDE and (column != RIM or row == 0):
                ends.append(name(column + 1, row))
            ways += [(here, end, "stairs" if random.random() < 0.15 else "street") for end in ends]
    return corners, ways, {corner: random.randrange(60) for corner in corners}


def write(sheet, heading, rows):
    with open(f"city/{sheet}.csv", "w", newline="") as file:
        csv.writer(file).writerows([heading.split(), *rows])


def read(sheet):
    with open(f"city/proposals/plan/{sheet}.csv", encoding="utf-8-sig") as file:
        return list(csv.DictReader(file))


def play(steps):
    """Types each step's keys, and waits for its text to be drawn."""
    keyboard, terminal = pty.openpty()
    fcntl.ioctl(terminal, termios.TIOCSWINSZ, struct.pack("4H", 40, 120, 0, 0))
    program = subprocess.Popen([os.environ["PROGRAM"], "city"], stdin=terminal, stdout=terminal)
    os.close(terminal)
    try:
        for keys, text in steps:
            started, screen = time.monotonic(), b""
            # Ctrl-L redraws the whole screen, so that no text arrives in pieces.
            os.write(keyboard, f"{keys}\f".encode())
            while text.encode() not in screen:
                assert select.select([keyboard], [], [], 60)[0], f"{keys!r} didn't show {text}"
                screen += os.read(keyboard, 65536)
            print(f"{time.monotonic() - started:5.2f} s  {text}")
        os.write(keyboard, b"q")
        # On Linux, a read fails once the program has closed the terminal.
        with contextlib.suppress(OSError):
            while select.select([keyboard], [], [], 60)[0] and os.read(keyboard, 65536):
                pass
        assert program.wait(30) == 0
    finally:
        program.kill()


def walking_ms(start, end, kind):
    length, rise = math.dist(start[:2], end[:2]), end[2] - start[2]
    on_the_flat = length * (1.6 if kind == "stairs" else 0.8)
    return round(1000 * (on_the_flat + 6 * max(rise, 0) + 2 * max(-rise - length / 10, 0)))


def quickest(corners, ways, stops, is_home):
    """Returns the stop and the seconds, as they're saved, for each corner that has a walk. That's the
    stop's name for a walk to the bus, and its corner for a walk home."""
    steps = {corner: [] for corner in corners}
    for a, b, kind in ways:
        forth, back = walking_ms(corners[a], corners[b], kind), walking_ms(corners[b], corners[a], kind)
        steps[a].append((b, forth if is_home else back))
        steps[b].append((a, back if is_home else forth))
    found, queue = {}, [(0, number, corner) for number, (_, corner) in enumerate(stops)]
    while queue:
        ms, number, corner = heapq.heappop(queue)
        if corner not in found:
            found[corner] = (stops[number][1 if is_home else 0], str(math.ceil(ms / 1000)))
            for neighbor, step in steps[corner]:
                heapq.heappush(queue, (ms + step, number, neighbor))
    return found


corners, ways, residents = make_city()
route = [name(RIM, row) for row in range(SIDE)]
stops = [(f"Stop {corner}", corner) for corner in route[5::10]]
os.mkdir("city")
write("corners", "id x y elevation", [(corner, *place) for corner, place in corners.items()])
write("streets", "from to kind", ways)
write("blocks", "id residents corners", [(f"m{at}", count, at) for at, count in residents.items()])
write("route", "corner", [[corner] for corner in route])
write("stops", "name corner", stops)
write("candidates", "corner", [[corner] for corner in route])

# No walk needs a footbridge beside a street, so stairs can replace that one.
start, end, _ = next(way for way in ways if way[2] == "street")
play([
    ("", "Proposal"),
    (".", "Moved"),
    ("\tb\x1b[C\r", "Added footbridge"),
    ("t\x1b[D\r", "That would lengthen a walk"),
    ("et\x1b[C\r", "Added stairs"),
    ("\x1b[Db\x1b[C\r", "Replaced stairs with footbridge"),
    (f"/{start}\rb/{end}\r\r", f"Added footbridge from {start}"),
    (f"t/{start}\r\r", "Replaced footbridge with stairs"),
    ("g", "Best next stop"),
    ("\r", f"Added {RIM}-"),
    ("w", "Too far home"),
    ("g", "Best next stop"),
    ("\r", f"Added {RIM}-"),
    ("fvv+++", "Height"),
    ("rq", "Earlier work isn't saved"),
    ("\x1b[27uu", "Undone"),
    ("splan\r", "Saved in"),
    ("ro\r", "Opened plan"),
])

new_stops = [(row["name"], row["corner"]) for row in read("stops")]
crossings = [(row["from"], row["to"], row["kind"]) for row in read("crossings")]
assert len(new_stops) == len(stops) + 2 and new_stops[0][1] == route[6]
assert crossings == [(route[15], name(RIM + 1, 15), "footbridge"), (end, start, "stairs")]

comparison = read("comparison")
for view in ["with_stairs", "step_free"]:
    rows = [row for row in comparison if row["view"] == view]
    assert [(row["corner"], int(row["residents"])) for row in rows] == list(residents.items())
    for when, drawn, served in [("today", ways, stops), ("proposed", ways + crossings, new_stops)]:
        usable = [way for way in drawn if view == "with_stairs" or way[2] != "stairs"]
        expected = quickest(corners, usable, served, is_home=False)
        expected_home = quickest(corners, usable, served, is_home=True)
        for row in rows:
            saved = (row[f"stop_{when}"], row[f"seconds_{when}"])
            assert saved == expected.get(row["corner"], ("", "")), row
            saved = (row[f"home_stop_corner_{when}"], row[f"home_seconds_{when}"])
            assert saved == expected_home.get(row["corner"], ("", "")), row


def seconds(row, column):
    return int(row[column]) if row[column] else math.inf


def to_bus(row, when):
    return seconds(row, f"seconds_{when}")


def both_ways(row, when):
    return max(to_bus(row, when), seconds(row, f"home_seconds_{when}"))


def check_total(part, title, rows):
    """The first line with this title, from that part of the summary on, counts just these rows."""
    totals = {"with_stairs": 0, "step_free": 0}
    for row in rows:
        totals[row["view"]] += int(row["residents"])
    cells = re.search(rf"^  {re.escape(title)}  (.*)", summary[summary.index(part):], re.MULTILINE)[1]
    assert [int(count) for count in re.findall(r"\d+", cells)] == list(totals.values()), (part, title)


# Whom each of the summary's totals counts, by their seconds today and in the proposal. Every walk in
# this city takes a whole number of seconds, so rounding hides no change.
TOTALS = {
    "Today": lambda was, now: was <= LIMIT,
    "Proposal": lambda was, now: now <= LIMIT,
    "Gain the bus": lambda was, now: now <= LIMIT < was,
    "Lose the bus": lambda was, now: was <= LIMIT < now,
    "Walk less": lambda was, now: now < was,
    "Walk more": lambda was, now: was < now,
}
with open("city/proposals/plan/comparison.txt", encoding="utf-8") as file:
    summary = re.sub(r"\d+%|,", "", file.read())
for part, timed in [("to the bus", to_bus), ("both ways", both_ways)]:
    times = [(row, timed(row, "today"), timed(row, "proposed")) for row in comparison]
    for title, is_counted in TOTALS.items():
        check_total(part, title, [row for row, was, now in times if is_counted(was, now)])

for when, words, served in [("today", "today", stops), ("proposed", "in the proposal", new_stops)]:
    cut_off = [row for row in comparison if to_bus(row, when) == math.inf]
    too_far_home = [row for row in comparison if to_bus(row, when) <= LIMIT < both_ways(row, when)]
    check_total("to the bus", f"No path {words}", cut_off)
    check_total("both ways", f"Too far home {words}", too_far_home)
    within = [row for row in comparison if both_ways(row, when) <= LIMIT]
    for verb, column in [("Board", f"stop_corner_{when}"), ("Get off", f"home_stop_corner_{when}")]:
        for stop, corner in served:
            riders = [row for row in within if row[column] == corner]
            check_total(f"{verb} at {when}", f"{stop} ({corner})", riders)
