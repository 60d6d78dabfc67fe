#!/usr/bin/env python3
"""Times ten replies to `refine` just after a short flood of costly requests with no token.

It also checks that with no flood, a large session's first reply to --at-once still has splits.
"""
import random
import shutil
import time

from harness import Caller, command, command_over_link, costly_question, relay, send_padded, server, write_log

DEPTH_COUNT, SLOTS = 64, 262_000


def ten_replies(session, *options):
    """Returns what's printed for a copy of the session, and the seconds that it took."""
    shutil.copy(session, "session")
    began = time.monotonic()
    printed = command("refine", "--replies", "10", *options)
    return printed, time.monotonic() - began


def check_after_flood(session, *options):
    expected, usual = ten_replies(session)
    for n in range(60):
        send_padded(f"127.0.1.{1 + n // 4}", costly, 48)
    time.sleep(0.5)
    printed, took = ten_replies(session, *options)
    print(f"{session} {' '.join(options)}: {took:.2f} s after the flood, and {usual:.2f} s without")
    assert printed == expected and took <= usual + 3


def check_one_exchange_is_enough(session):
    shutil.copy(session, "session")
    with command_over_link("refine", "--at-once", "--replies", "1") as (process, link):
        relay(process, link, max_exchanges=1)
        assert process.wait(60) == 0


rng = random.Random(3)
patterns = [",".join(str(rng.randint(-999, 999)) for _ in range(DEPTH_COUNT)) for _ in range(1000)]
write_log(DEPTH_COUNT, (rng.choice(patterns) for _ in range(SLOTS)))

with server(core_count=4):
    costly = costly_question(Caller(SLOTS).pin)
    command("open")
    shutil.copy("session", "new")
    command("refine", "--allowance", "1452", "--replies", "300")
    shutil.copy("session", "partly-refined")
    check_after_flood("new", "--at-once")

with server(core_count=1):
    check_one_exchange_is_enough("partly-refined")
    check_after_flood("partly-refined", "--timeout", "3s")
    check_after_flood("partly-refined", "--timeout", "3s", "--at-once")
    check_after_flood("new", "--at-once")
