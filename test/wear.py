#!/usr/bin/env python3
"""Measures what `refine` writes to the disk, and the CPU time that it uses."""
import collections
import os
import random
import shutil
import struct
import zlib

from harness import INTERVAL, START, command, command_over_link, number, relay, server, signed, time_of, write_log

Run = collections.namedtuple("Run", "printed exchanges traffic written cpu")


def bytes_written(pid="self"):
    """As the program counts them, and as the disk does. They include children that were waited for."""
    with open(f"/proc/{pid}/io") as lines:
        counts = dict(line.split(":") for line in lines)
    return int(counts["wchar"]), int(counts["write_bytes"])


def written_since(before, pid="self"):
    return max(now - then for now, then in zip(bytes_written(pid), before))


def cpu_seconds(pid):
    with open(f"/proc/{pid}/stat") as stat:
        return sum(map(int, stat.read().rpartition(")")[2].split()[11:13])) / os.sysconf("SC_CLK_TCK")


def refine(*options, killed_after=None):
    """Plays the link. After `killed_after` exchanges, the next request gets SIGKILL for an answer."""
    before = bytes_written()
    with command_over_link("refine", *options) as (process, link):
        exchanges, traffic = relay(process, link, max_exchanges=killed_after)
        if killed_after is not None:
            process.kill()
        printed = process.stdout.read()
        _, status, usage = os.wait4(process.pid, 0)
    assert status == (0 if killed_after is None else 9)
    run = Run(printed, exchanges, traffic, written_since(before), usage.ru_utime + usage.ru_stime)
    print(run)
    return run


def check_log_w():
    with open("log.csv", "rb") as log:
        exported = log.read()

    shutil.copy("opened", "session")
    run = refine()
    assert run.printed == b"69,916 stretches, all exact\nstill wanted: 0\n"
    assert (run.exchanges, run.traffic) == (749, 210_098) and run.written <= 20_000_000
    assert command("export") == exported

    shutil.copy("opened", "session")
    command("refine", "--replies", "300")
    shown = command("show")
    shutil.copy("opened", "session")
    refine(killed_after=1 + 300)
    assert command("show") == shown
    assert refine().exchanges == 449 and command("export") == exported


def play_buoy(arguments, kind, bodies):
    """Answers a command's requests with these bodies. Returns the average bytes and seconds that it
    spent on a reply, leaving out the first and the last."""
    with command_over_link(*arguments, "--allowance", "1452") as (process, link):
        for at, body in enumerate(bodies):
            request, address = link.recvfrom(2000)
            if at <= 1:
                first = bytes_written(process.pid), cpu_seconds(process.pid)
            if at == len(bodies) - 1:
                spent = written_since(first[0], process.pid), cpu_seconds(process.pid) - first[1]
            reply = bytes([kind]) + body
            link.sendto(reply + struct.pack(">I", zlib.crc32(request[5:] + reply)), address)
        assert process.wait(60) == 0
    return [total / max(len(bodies) - 2, 1) for total in spent]


def check_the_cost_of_a_reply(rng, picture_size, focus_count):
    """It's small whatever the picture's size, the focus and the unfinished focuses before it.

    The buoy here says that each half has its whole's bounds, which takes it no work."""
    slots = 1 << 22

    def refine_with(focus, replies, splits_each):
        return play_buoy(["refine", *focus, "--replies", str(replies)], 2, [bytes(2 * splits_each)] * replies)

    def some_focus(window_length):
        first = rng.randrange(slots - window_length)
        window = ["--from", time_of(first), "--through", time_of(first + window_length)]
        return window + rng.choice([[], ["--depth", "1"], ["--threshold", "5"], ["--tolerance", "3"]])

    os.remove("session")
    entries = b"".join(signed(depth) + b"\x02" + signed(0) + signed(99) for depth in range(4))
    play_buoy(["open"], 1, [number(START) + number(slots) + bytes(4) + number(INTERVAL) + number(4) + entries])
    for _ in range(focus_count):
        refine_with(some_focus(rng.randrange(1000)), 1, rng.randint(1, 5))
    refine_with([], picture_size // 700, 700)

    for focus in [[], some_focus(slots // 2)]:
        written, cpu = refine_with(focus, 300, rng.randint(1, 125))
        print(f"{picture_size} stretches, {focus_count} focuses: {written:.0f} bytes, {1000 * cpu:.2f} ms a reply")

        # At these rates, a year of ten-minute readings at eight depths takes 85 MB and 8.5 s.
        assert written <= 25_000 and cpu <= 0.0025


write_log(8, (",".join(str((i * i + 37 * k * i) % 199) for k in range(8)) for i in range(8760)))
with server():
    command("open")
    shutil.copy("session", "opened")
    check_log_w()

rng = random.Random(4)
for picture_size, focus_count in [(2_000, rng.randint(1, 30)), (400_000, 0), (400_000, 30)]:
    check_the_cost_of_a_reply(rng, picture_size, focus_count)
