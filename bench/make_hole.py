"""Makes the hole that the program is timed on: python3 bench/make_hole.py FOLDER [TRAYS]

It has 3,000 different one-meter trays, which are repeated down the hole, each in its own scan.
There's a break about every 200 mm, a note on one break in five, and a marker block every 3 m.
"""
import os
import random
import sys

DIFFERENT_TRAYS = 3000

# The ranges of height and brightness for each kind.
ROCK, CRACK = ((40, 55), (60, 190)), ((36, 50), (0, 35))
GAP, RUBBLE = ((0, 4), (0, 60)), ((8, 32), (50, 180))
MARKER = ((62, 80), (210, 255))


def make_tray(rng, has_marker):
    """Returns a scan, and the positions of its handling notes."""
    scan, notes = bytearray(), []

    def add(kind, length):
        for _ in range(length):
            scan.extend(rng.randint(*limits) for limits in kind)

    length = rng.randint(960, 1000)
    while True:
        add(ROCK, min(rng.randint(20, 360), length - len(scan) // 2))
        if len(scan) // 2 > length - 40:
            break
        if rng.randrange(5) == 0:
            notes.append(len(scan) // 2 + rng.randint(-3, 3))
        kind, longest = rng.choice([(CRACK, 3), (GAP, 15), (RUBBLE, 40)])
        add(kind, rng.randint(1, longest))

    add(MARKER if has_marker else GAP, 20)
    return scan, notes


def make_hole(folder, count):
    rng = random.Random(1)
    trays = [make_tray(rng, i % 3 == 2) for i in range(min(count, DIFFERENT_TRAYS))]
    os.makedirs(folder)
    with open(f"{folder}/log.txt", "w") as log:
        log.write("start 0.000\n")
        for i in range(count):
            scan, notes = trays[i % DIFFERENT_TRAYS]
            name = f"tray-{i + 1:06}.scan"
            with open(f"{folder}/{name}", "wb") as file:
                file.write(scan)
            log.write(f"tray {name}\n")
            log.writelines(f"  handling {note}\n" for note in notes)
            if i % 3 == 2:
                log.write(f"  marker {i + 1}.000\n")


make_hole(sys.argv[1], int(sys.argv[2]) if len(sys.argv) > 2 else 600_000)
