#!/usr/bin/env python3
# Runs the built program, whose vector code the other tests only run a lane at a time, on large
# holes whose answers are known.
import csv
import os
import random
import shutil
import signal
import subprocess
import time

PROGRAM = os.environ["PROGRAM"]
GAP, RUBBLE, CRACK, ROCK, MARKER = b"\0\x14", b"\x14\x6e", b"\x2d\x0a", b"\x30\x78", b"\x46\xf0"


def write_hole(folder, log, scans):
    os.mkdir(folder)
    for name, content in [("log.txt", "\n".join(log).encode()), *scans.items()]:
        with open(f"{folder}/{name}", "wb") as file:
            file.write(content)


def expect(found, expected):
    assert found == expected, f"expected {expected}, but got {found}"


def run(*args, threads=4, timeout=None):
    env = {**os.environ, "STET_CORES": str(threads)}
    return subprocess.run([PROGRAM, *args], env=env, capture_output=True, text=True, timeout=timeout)


def clean_report(folder):
    """The lines of a report that has no flag."""
    result = run(folder)
    expect((result.returncode, result.stderr), (0, ""))
    return result.stdout.splitlines()


def expect_list_agrees(folder, *options):
    """In every interval, the list's rows add up to the report's numbers, and have its flag."""
    report, listing = run(folder, *options), run(folder, "--pieces", *options)
    expect(listing.returncode, report.returncode)
    intervals = {}
    for row in csv.DictReader(listing.stdout.splitlines()):
        intervals.setdefault(row["interval"], []).append(row)

    def length(rows):
        return sum(int(row["to_mm"]) - int(row["from_mm"]) for row in rows)

    for line in report.stdout.split("\n\n")[0].splitlines()[1:-1]:
        cells = line.split()
        rows = intervals.pop(cells[0], [])
        sums = [
            length(rows),
            length(row for row in rows if row["kind"] == "rubble"),
            len({row["piece"] for row in rows} - {""}),
            length(row for row in rows if row["sound"] == "yes"),
        ]
        expect(sums, [int(cells[column]) for column in [4, 6, 7, 8]])
        expect([row["flag"] for row in rows], [" ".join(cells[10:])] * len(rows))
    expect(intervals, {})


def deep_hole():
    """12 km, about the deepest ever drilled. Each 1.5 m has two trays, and a piece across them."""
    first = ROCK * 400 + CRACK + ROCK * 90 + RUBBLE * 50 + ROCK * 60 + CRACK + ROCK * 30 + GAP * 9
    second = ROCK * 30 + CRACK * 2 + ROCK * 690 + GAP * 5 + MARKER * 25
    log, scans = ["start 0"], {}
    for i in range(8000):
        log += [f"tray {i}a", "handling 603", f"tray {i}b", f"marker {1.5 * (i + 1)}"]
        scans |= {f"{i}a": first, f"{i}b": second}

    write_hole("deep", log, scans)
    lines = clean_report("deep")
    expect(len(lines), 8005)
    expect({" ".join(line.split()[3:]) for line in lines[1:8001]}, {"1500 1350 90.0 50 4 1210 80.7"})
    expect([line.split()[0] for line in lines[1:8002]], [*map(str, range(1, 8001)), "total"])
    lost_output("deep")
    lost_output("deep", "--pieces")
    expect_list_agrees("deep")


def lost_output(*args):
    """A long report is printed from more than one thread, and its loss still sets the exit code."""
    command = [PROGRAM, *args]
    with subprocess.Popen(command, stdout=subprocess.PIPE) as process:
        process.stdout.read(200_000)
        process.stdout.close()
        expect(process.wait(), -signal.SIGPIPE)  # A shell shows this as 141.

    if os.path.exists("/dev/full"):
        with open("/dev/full", "wb") as full:
            expect(subprocess.run(command, stdout=full, stderr=subprocess.PIPE).returncode, 3)


def lost_long_output():
    """Each part that can be long is lost from its start, and partway.

    Each is about 80 MB, which is more than the runtime lets a program lose without noticing.
    """
    name, count = "n" * 250, 280_000
    tray = f"tray {name}"
    write_hole("runs", [tray, "natural 999999"], {name: (ROCK + GAP) * count})
    markers = [f"marker {i}" for i in range(3 * count)]
    write_hole("blocks", [tray, *markers], {name: (MARKER + GAP) * len(markers)})
    write_hole("strays", [tray] + ["natural 99"] * count, {name: ROCK})
    notes = [f"{cause} {2 * i + 1}" for i in range(count) for cause in ["handling", "natural"]]
    write_hole("both", [tray, *notes], {name: (ROCK + GAP) * count})

    def run_into(sink, *args):
        command = ["sh", "-c", sink, PROGRAM, *args]
        result = subprocess.run(command, capture_output=True, text=True)
        return result.returncode, result.stderr

    sinks = {
        '"$0" "$@" >&-': "the system reported an error",
        'ulimit -f 2000; "$0" "$@" > out': "it's too large",
    }
    if os.path.exists("/dev/full"):
        sinks['"$0" "$@" > /dev/full'] = "the disk is full"
        expect(run_into('"$0" "$@" 2> /dev/full', "strays", "--pieces"), (1, ""))

    stray = f"STRAY NOTE: {name} has no break within 5 mm of 999999 mm\n"
    for sink, reason in sinks.items():
        lost = f'is incomplete: "standard output": {reason}\n'
        for folder in ["blocks", "strays", "both"]:
            expect(run_into(sink, folder), (3, f"drillcore: the report {lost}"))
        expect(run_into(sink, "runs", "--pieces"), (3, f"{stray}drillcore: the list {lost}"))

    for args in [["blocks"], ["strays"], ["both"], ["runs", "--pieces"]]:
        lost_output(*args)


def pieces_across_threads():
    """Every tray ends inside an interval, so each batch does too, whatever its size.

    Most trays end inside a piece, and one piece is several batches long. One interval is
    over-recovered, on a page that's packed before it's printed.
    """
    # The end of a tray, the start of the next, a note on that one, and whether they're rejoined.
    joints = [
        (b"", b"", None, True),
        (GAP * 7, CRACK, None, True),
        (RUBBLE * 3, GAP, 0, True),
        (b"", RUBBLE * 2, 1, True),
        (RUBBLE * 3, b"", None, False),
        (GAP, RUBBLE * 2, None, False),
    ]
    rng = random.Random(2)
    log, scans, rows, depth = ["start 0", "tray 0"], [b""], [], 0
    for number in range(1, 1501):
        pieces, rubble = [rng.randint(30, 90)], 0
        scans[-1] += ROCK * pieces[0]
        for _ in range(1000 if number == 900 else rng.randint(1, 6)):
            end, start, note, is_rejoined = rng.choice(joints[:4] if number == 900 else joints)
            length = rng.randint(30, 90)
            log += [f"tray {len(scans)}"] + [f"handling {note}"] * (note is not None)
            scans[-1] += end
            scans.append(start + ROCK * length)
            rubble += (end + start).count(RUBBLE)
            pieces.append(length + (pieces.pop() if is_rejoined else 0))

        recovered = sum(pieces) + rubble
        drilled = recovered - 1 if number == 700 else recovered + rng.randrange(3)
        depth += drilled
        scans[-1] += MARKER * 20
        log.append(f"marker {depth // 1000}.{depth % 1000:03}")
        rows.append([drilled, recovered, rubble, len(pieces), sum(n for n in pieces if n > 100)])

    rows.append([sum(column) for column in zip(*rows)])
    write_hole("across", log, {str(index): scan for index, scan in enumerate(scans)})
    for threads in [1, 2, 4]:
        result = run("across", threads=threads)
        expect((result.returncode, result.stderr), (1, ""))
        table = [line.split() for line in result.stdout.splitlines()[1:-3]]
        expect(len(table), len(rows))
        for cells, row in zip(table, rows):
            expect([int(cells[column]) for column in [3, 4, 6, 7, 8]], row)
            expect(" ".join(cells[10:]), "OVER-RECOVERED by 1 mm" if cells[0] == "700" else "")
    expect_list_agrees("across")


def disagreements_across_threads():
    """Each break has a note of one kind in the tray above, and of the other in the tray below."""
    log, scans = ["start 0"], {str(i): GAP * (i % 7) + ROCK * 60 for i in range(3000)}
    for name, scan in scans.items():
        log += [f"tray {name}", "natural 0", f"handling {len(scan) // 2}"]
    write_hole("disagree", log + ["tray end", "marker 180"], scans | {"end": MARKER})
    lines = [f"NOTES DISAGREE: the break above {i % 7} mm in {i}" for i in range(1, 3000)]
    for threads in [1, 2, 4]:
        report = run("disagree", threads=threads)
        expect((report.returncode, report.stdout.splitlines()[6:]), (1, lines))
        expect(report.stdout.splitlines()[1].split()[7:9], ["3000", "0"])
        expect(run("disagree", "--pieces", threads=threads).stderr.splitlines(), lines)
    expect_list_agrees("disagree")


def speckled_hole():
    """With --max-speck, darkening one millimeter of rock in a hundred changes no row."""
    rng = random.Random(3)
    log, noted_log, clean, speckled = ["start 0"], ["start 0"], {}, {}
    for i in range(3000):
        tray = []
        for _ in range(5):
            tray += [ROCK] * rng.randint(20, 300) + rng.choice([[CRACK] * 3, [GAP], [RUBBLE] * 9])
        clean[str(i)] = b"".join(tray) + MARKER
        lines = [f"tray {i}", f"marker {2 * (i + 1)}"]
        log += lines
        noted_log += lines
        for at in rng.sample(range(1, len(tray)), len(tray) // 100):
            if tray[at - 1 : at + 2] == [ROCK] * 3:
                tray[at] = CRACK
                noted_log += [f"handling {at}"] * rng.randrange(2)
        speckled[str(i)] = b"".join(tray) + MARKER

    write_hole("clean", log, clean)
    write_hole("speckled", log, speckled)
    write_hole("noted", noted_log, speckled)
    line = "Dark specks of up to 2 mm are read as rock.\n"
    report = run("clean").stdout.replace("Scanned", line + "Scanned")
    for folder in ["speckled", "noted"]:
        for threads in [1, 4]:
            result = run(folder, "--max-speck", "2", threads=threads)
            expect((result.returncode, result.stdout), (0, report))
    listing = run("speckled", "--pieces", "--max-speck", "2")
    expect(listing.stdout, run("clean", "--pieces").stdout)
    expect_list_agrees("noted", "--max-speck", "2")


def bad_trays():
    """Several threads meet a bad tray at about the same time, and the shallowest is reported."""
    scans = {str(i): ROCK if i < 1000 else b"odd" for i in range(3000)}
    write_hole("bad", [f"tray {name}" for name in scans], scans)
    result = run("bad")
    expect((result.returncode, result.stdout), (2, ""))
    expect(result.stderr, "drillcore: 1000: an odd number of bytes, so it's incomplete\n")
    listing = run("bad", "--pieces")
    expect((listing.returncode, listing.stdout, listing.stderr), (2, "", result.stderr))


def replaced_scans():
    """A sync tool keeps replacing scans with copies, and a disk such as ext4 reuses their inodes."""
    rng, names = random.Random(4), [str(i) for i in range(6000)]
    log = ["start 0", "tray first", *(f"tray {name}" for name in names), "tray end", "marker 600"]
    write_hole("synced", log, dict.fromkeys(names, ROCK * 90) | {"first": ROCK, "end": MARKER})

    def run_while_syncing():
        command, pipe = [PROGRAM, "synced"], subprocess.PIPE
        with subprocess.Popen(command, stdout=pipe, stderr=pipe, text=True) as process:
            while process.poll() is None:
                path = f"synced/{rng.choice(names)}"
                shutil.copy2(path, "synced/copy")
                os.rename("synced/copy", path)
            return (process.returncode, *process.communicate())

    report = run("synced").stdout
    for _ in range(20):
        expect(run_while_syncing(), (0, report, ""))

    os.link("synced/first", "synced/again")
    with open("synced/log.txt", "a") as file:
        file.write("\ntray again")
    refusal = "drillcore: again: this tray is already listed, under another name\n"
    for _ in range(20):
        expect(run_while_syncing(), (2, "", refusal))


def noisy_tray():
    """Random bytes, which give every reading in every lane, against a plain scan."""
    scan = random.Random(1).randbytes(2 * 1_000_003)
    lengths = dict.fromkeys(["rock", "rubble", "gaps", "markers"], 0)
    log, pieces, previous = ["start 0", "tray noise"], 0, None
    for height, brightness in zip(scan[::2], scan[1::2]):
        if height >= 60 and brightness >= 200:
            kind = "markers"
        elif height >= 35:
            kind = "rock" if brightness >= 40 else "gaps"
        else:
            kind = "rubble" if height >= 5 else "gaps"

        lengths[kind] += 1
        if kind != previous and kind == "markers":
            log.append(f"marker {len(log)}")
        pieces += kind != previous and kind == "rock"
        previous = kind

    log += ["tray end", f"marker {len(log)}"]
    lengths["markers"] += 1
    write_hole("noisy", log, {"noise": scan, "end": MARKER})
    lines = clean_report("noisy")
    expect(lines[-1], "Scanned 1000004 mm = " + " + ".join(f"{n} {k}" for k, n in lengths.items()))
    expect(lines[-4].split()[7], str(pieces))
    expect_list_agrees("noisy")
    expect_list_agrees("noisy", "--max-speck", "2")


def long_tray():
    """50 km in one file."""
    scan = (ROCK * 199 + CRACK) * 250_000 + MARKER
    write_hole("long", ["start 0", "tray all", "marker 50000"], {"all": scan})
    lines = clean_report("long")
    expect(" ".join(lines[1].split()[3:]), "50000000 49750000 99.5 0 250000 49750000 99.5")

    # The last crack touches the marker block, so it's no speck.
    row = run("long", "--max-speck", "1").stdout.splitlines()[1]
    expect(" ".join(row.split()[3:]), "50000000 49999999 100.0 0 1 49999999 100.0")


def run_with_wide_tolerance(folder):
    """It may take a little longer than with the default, and the machine may be busy."""
    start = time.monotonic()
    run(folder)
    limit = 2 + 10 * (time.monotonic() - start)
    return run(folder, "--note-tolerance", "999999999", timeout=limit)


def notes_on_cracks():
    notes = [f"handling {199 + 1000 * i}" for i in range(10_000)]
    scan = (ROCK * 199 + CRACK) * 50_000 + MARKER
    write_hole("cracked", ["start 0", "tray all", "marker 10000", *notes], {"all": scan})
    result = run_with_wide_tolerance("cracked")
    expect((result.returncode, result.stdout), (0, run("cracked").stdout))


def notes_anywhere():
    """A wide tolerance stays quick however far the notes are from a break, and in any order."""
    rng, length, count = random.Random(5), 4_000_000, 50_000
    fillings = {
        "solid": ROCK * 40,
        "empty": GAP * 40,
        "blocked": ROCK * 39 + MARKER,
        "shattered": (ROCK + RUBBLE) * 20,
    }
    positions = {
        "down": range(0, length, length // count),
        "up": range(length, 0, -length // count),
        "shuffled": [rng.randrange(2 * length) for _ in range(count)],
        "midway": [length // 2] * count,
    }
    for name, filling in fillings.items():
        scan = filling * (length // 40) + ROCK + MARKER
        log = ["start 0", "tray all", *(f"marker {5000 + i}" for i in range(scan.count(MARKER)))]
        for order, notes in positions.items():
            write_hole(f"{name}-{order}", log + [f"natural {at}" for at in notes], {"all": scan})
            expect(run_with_wide_tolerance(f"{name}-{order}").returncode, 0)


deep_hole()
lost_long_output()
pieces_across_threads()
disagreements_across_threads()
speckled_hole()
bad_trays()
replaced_scans()
noisy_tray()
long_tray()
notes_on_cracks()
notes_anywhere()
