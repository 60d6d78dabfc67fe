#!/usr/bin/env python3
"""Runs whole sessions on real sockets, with the built commands and with harness.py's caller.

It covers a year of readings among stray datagrams, the largest record, and a log of that size with faults in it.
"""
import math
import os
import random
import socket
import time

from harness import BUOY, EVERYTHING, Caller, Focus, command, server, time_of, write_log, write_random_log


def refine_and_export(*options):
    """Returns a column of readings for each depth that's exported."""
    summary = command("refine", "--allowance", "1452", *options)
    assert summary.endswith(b"\nstill wanted: 0\n")
    rows = [line.split(b",")[1:] for line in command("export", *options).splitlines()[1:]]
    return [[int(cell) if cell else None for cell in column] for column in zip(*rows)]


def check_a_year(rng):
    slots = 365 * 24
    columns = [
        [
            None if rng.random() < 0.01 or 3000 <= slot < 3000 + 90 * depth
            else round(-1700 - 9000 / (depth + 1) ** 2 * math.cos(slot / slots * math.tau) + rng.gauss(0, 20))
            for slot in range(slots)
        ]
        for depth in range(6)
    ]
    write_log(len(columns), (",".join("" if r is None else str(r) for r in row) for row in zip(*columns)))

    def refine_and_check(focus, allowance):
        splits = caller.refine(focus, allowance)
        for whole, halves in splits:
            for depth, start, length, coverage, low, high in halves:
                readings = [r for r in columns[depth][start : start + length] if r is not None]
                assert coverage == (2 if len(readings) == length else 1 if readings else 0)
                if readings:
                    assert whole[4] <= low == min(readings) and max(readings) == high <= whole[5]
        return splits

    with server():
        caller = Caller(slots)
        focuses = [
            Focus(depth, threshold, window, tolerance)
            for depth in [None, 0, 5]
            for threshold in [None, -1800, 0]
            for window, tolerance in [(None, 0), (None, 100), ((2990, 3061), 0), ((2000, 7000), 30)]
        ]
        for _ in range(200):
            refine_and_check(rng.choice(focuses), rng.randint(48, 300))

        with socket.socket(type=socket.SOCK_DGRAM) as stranger:
            for _ in range(300):
                stranger.sendto(b"\xb1" + rng.randbytes(rng.choice([0, 6, 9, 40, 2000])), BUOY)
                time.sleep(0.001)

    # The session goes on with a server that has never heard of it.
    with server():
        while refine_and_check(EVERYTHING, 1452):
            pass
        known = [[] for _ in columns]
        for depth, _, length, coverage, low, _ in sorted(caller.picture):
            known[depth] += [low if coverage else None] * length
        assert known == columns

        command("open")
        for column, cells in zip(columns, refine_and_export("--tolerance", "100"), strict=True):
            for reading, cell in zip(column, cells, strict=True):
                assert cell is None if reading is None else abs(cell - reading) <= 100
        storm = refine_and_export("--from", time_of(2990), "--through", time_of(3061))
        assert storm == [column[2990:3062] for column in columns]

        command("refine", "--allowance", "1452")
        with open("log.csv", "rb") as log:
            assert command("export") == log.read()


def check_the_largest_record(rng):
    depth_count, slots = 64, (1 << 24) // 64
    rows = write_random_log(rng, depth_count, slots)
    os.remove("session")
    with server():
        command("open")
        last_days = refine_and_export("--from", time_of(slots - 72))
        assert [",".join(map(str, row)) for row in zip(*last_days)] == rows[-72:]
        assert command("export", "--tolerance", "999").count(b",") == (1 + slots) * depth_count
        assert command("show", "--from", time_of(slots - 1)).count(b"\n") == 1 + depth_count

        caller = Caller(slots)
        assert len(caller.refine(EVERYTHING, 1452)) > 300


def check_the_largest_record_with_faults():
    depths, slots = [str(depth) for depth in range(1000)], (1 << 24) // 1000

    def lines(*rows):
        return "".join(",".join([first, *cells]) + "\n" for first, cells in rows)

    # Each sensor reads its own depth. The first good row is held back, and the last is over the quota.
    with open("log.csv", "w") as log:
        log.write(lines(("time", depths), (time_of(-1), depths), (time_of(slots - 2), ["NAN"] + depths[1:])))
        log.write(lines(*((first, depths[::-1]) for first in ["time", time_of(slots - 1), time_of(slots)])))

    os.remove("session")
    with server("--start", time_of(0)):
        command("open", "--from", time_of(slots - 3))
        command("refine", "--allowance", "1452")
        assert command("export").decode() == lines(
            ("time", depths),
            (time_of(slots - 3), [""] * len(depths)),
            (time_of(slots - 2), [""] + depths[1:]),
            (time_of(slots - 1), depths),
        )


check_a_year(random.Random(1))
check_the_largest_record(random.Random(2))
check_the_largest_record_with_faults()
