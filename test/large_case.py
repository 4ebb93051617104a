#!/usr/bin/env python3
"""Runs the built program, $PROGRAM, on a case far larger than a real one, and times it.

There are 5,000 documents and 24 editions, each a new shuffle. The first had 5,000 more, which were
withdrawn. Eleven people hold different editions, and a twelfth has none.
The user moves one document and prints, prints again, and carries a volume.
She marks that volume and prints with everyone outside, and then finds that the case was changed elsewhere.
"""
import fcntl
import json
import os
import pty
import random
import select
import struct
import subprocess
import termios
import time

DOCUMENTS, WITHDRAWN, PER_VOLUME, EDITIONS = 5000, 5000, 100, 24
TABS = DOCUMENTS + WITHDRAWN
rng = random.Random(1)


def shuffled_outline(count):
    rows = []
    for at, number in enumerate(rng.sample(range(1, count + 1), count)):
        if at % PER_VOLUME == 0:
            rows += ["volume", {"item": {"divider": f"Part {at // PER_VOLUME}"}}]
        document = {"id": number, "title": f"Exhibit {number}", "pages": 1 + number % 8}
        rows.append({"item": {"document": document}})
    return {"rows": rows, "capacity": 1000}


counts = [TABS] + [DOCUMENTS] * (EDITIONS - 1)
editions = [{"date": "2027-01-04", "outline": shuffled_outline(count)} for count in counts]
holders = [{"name": f"Holder {n}", "edition": n} for n in range(EDITIONS - 10, EDITIONS + 1)]
os.mkdir("case")
with open("case/case.json", "w") as file:
    json.dump({
        "draft": editions[-1]["outline"],
        "register": [[number, str(number)] for number in range(1, TABS + 1)],
        "editions": editions,
        "holders": holders + [{"name": "Newcomer"}],
    }, file)

keyboard, terminal = pty.openpty()
fcntl.ioctl(terminal, termios.TIOCSWINSZ, struct.pack("4H", 24, 80, 0, 0))
program = subprocess.Popen([os.environ["PROGRAM"], "case"], stdin=terminal, stdout=terminal)
os.close(terminal)


def press(keys, expected):
    start, drawn = time.monotonic(), b""
    os.write(keyboard, keys)
    while expected not in drawn:
        assert select.select([keyboard], [], [], 30)[0], f"it never showed {expected}"
        drawn += os.read(keyboard, 65536)
    print(f"{keys} took {time.monotonic() - start:.2f} s")


try:
    press(b"", b"VOLUME")
    press(b"jjJ", b"Since")
    press(b"2", b"Update sheet")
    press(b"py", b"edition-25.txt")
    press(b"Ay", b"up to date")
    press(b"p", b"edition-25-2.txt")
    press(b"1\x1b[HJ", b"Since")
    press(b"wjj", b"only")
    press(b"2\x1b[H" + b"oj" * 12, b"return")
    press(b"py", b"edition-26-outside.txt")
    press(b"Ay", b"up to date")
    press(b"1", b"VOLUME")
    with open("case/case.json", "a") as file:
        file.write("\n")
    press(b"J", b"case-kept.json")
    os.write(keyboard, b"q")
    try:
        while os.read(keyboard, 65536):
            pass
    except OSError:
        pass  # On Linux, this is how a read says that the program has closed the terminal.
    assert program.wait(30) == 0
finally:
    program.kill()

with open("case/case.json") as file:
    assert file.read().endswith("\n")
with open("case/edition-25.txt") as file:
    printing_list, contents, *sheets = file.read().split("\f")
contents, index = contents.split("INDEX BY TAB\n")
assert printing_list.count("[ ] 1 x Tab") == contents.count("Tab") == DOCUMENTS
assert [int(line.split()[1]) for line in index.splitlines()] == list(range(1, TABS + 1))
assert index.count("withdrawn in edition 2\n") == WITHDRAWN
assert len(sheets) == 12
assert sheets[10].count("[ ] Move") == 1, sheets[10]
assert sheets[11].count("+ Tab") == DOCUMENTS

with open("case/edition-26-outside.txt") as file:
    contents, *sheets = file.read().split("\f")
contents, index = contents.split("INDEX BY TAB\n")
assert contents.count("Tab") == index.count("Volume") == DOCUMENTS - PER_VOLUME
assert index.count("Tab") == TABS - PER_VOLUME
assert len(sheets) == 12
for sheet in sheets:
    assert sheet.count("Tab") == PER_VOLUME and "RETURN" in sheet, sheet
