#!/usr/bin/env python3
"""Measures what `refine` writes to the disk, and the CPU time that it uses."""
import collections
import os
import select
import shutil
import socket
import subprocess

from harness import PORT, PROGRAM, command, server, socket_at, write_log

BUOY = ["--buoy", f"127.0.0.1:{PORT}"]
Run = collections.namedtuple("Run", "printed exchanges traffic written cpu")


def io_counts():
    """They include the children that have been waited for."""
    with open("/proc/self/io") as lines:
        return {name: int(count) for name, count in (line.split(":") for line in lines)}


def refine(*options, killed_after=None):
    """Plays the link. After `killed_after` exchanges, the next request gets SIGKILL for an answer."""
    before, exchanges, traffic = io_counts(), 0, 0
    with socket.socket(type=socket.SOCK_DGRAM) as link, socket_at("127.0.0.1") as buoy:
        link.bind(("127.0.0.1", 0))
        options = ["--session", "session", "--buoy", f"127.0.0.1:{link.getsockname()[1]}", *options]
        caller = subprocess.Popen([PROGRAM, "refine", *options], stdout=subprocess.PIPE)
        while link in select.select([link, caller.stdout], [], [])[0]:
            request, address = link.recvfrom(2000)
            if exchanges == killed_after:
                caller.kill()
                break
            traffic += buoy.send(request) + link.sendto(buoy.recv(2000), address)
            exchanges += 1

        printed = caller.stdout.read()
        _, status, usage = os.wait4(caller.pid, 0)
    assert status == (0 if killed_after is None else 9)
    written = max(io_counts()[name] - before[name] for name in ["wchar", "write_bytes"])
    run = Run(printed, exchanges, traffic, written, usage.ru_utime + usage.ru_stime)
    print(run)
    return run


def check_log_w():
    with open("log.csv", "rb") as log:
        exported = log.read()

    shutil.copy("opened", "session")
    run = refine()
    assert run.printed == b"69,916 stretches, all exact\nstill wanted: 0\n"
    assert (run.exchanges, run.traffic) == (749, 210_098) and run.written <= 20_000_000
    assert command("export") == exported

    shutil.copy("opened", "session")
    command("refine", *BUOY, "--replies", "300")
    shown = command("show")
    shutil.copy("opened", "session")
    refine(killed_after=1 + 300)
    assert command("show") == shown
    assert refine().exchanges == 449 and command("export") == exported


write_log(8, (",".join(str((i * i + 37 * k * i) % 199) for k in range(8)) for i in range(8760)))
with server():
    command("open", *BUOY)
    shutil.copy("session", "opened")
    check_log_w()
