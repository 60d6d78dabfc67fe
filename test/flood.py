#!/usr/bin/env python3
"""Checks that floods of costly requests, with a token or without, don't hold up other callers.

It also checks that with no flood, a costly request is answered even if it has no token.
"""
import os
import random
import shutil
import struct
import time

from harness import (
    EVERYTHING, HOST, Caller, Focus, command, command_over_link, focus_bytes, relay, send_padded, server,
    write_random_log,
)

DEPTH_COUNT = 64


def costly_question(pin):
    """It has every mark, and only its last one says that everything is split."""
    marks = [focus_bytes(Focus(None, threshold)) + bytes([127, 1, 0, 0]) for threshold in range(2000, 2063)]
    return b"\x02" + pin + b"\x00" + b"".join(marks) + bytes([0, 0, 1, 0, 0])


def ten_replies(session, *options):
    """Returns what's printed for a copy of the session, and the seconds that it took."""
    shutil.copy(session, "session")
    began = time.monotonic()
    printed = command("refine", "--replies", "10", *options)
    return printed, time.monotonic() - began


def check_after_flood(costly, session, *options):
    expected, usual = ten_replies(session)
    for n in range(60):
        send_padded(f"127.0.1.{1 + n // 4}", costly, 48)
    time.sleep(0.5)
    printed, took = ten_replies(session, *options)
    print(f"{session} {' '.join(options)}: {took:.2f} s after the flood, and {usual:.2f} s without")
    assert printed == expected and took <= usual + 3


def check_one_exchange_is_enough(session):
    shutil.copy(session, "session")
    with command_over_link("refine", "--at-once", "--replies", "1") as (process, link):
        relay(process, link, max_exchanges=1)
        assert process.wait(60) == 0


def check_short_floods(rng):
    """Times ten replies to `refine` just after a short flood with no token."""
    slots = 262_000
    write_random_log(rng, DEPTH_COUNT, slots)
    with server(core_count=4):
        costly = costly_question(Caller(slots).pin)
        command("open")
        shutil.copy("session", "new")
        command("refine", "--allowance", "1452", "--replies", "300")
        shutil.copy("session", "partly-refined")
        check_after_flood(costly, "new", "--at-once")

    with server(core_count=1):
        check_one_exchange_is_enough("partly-refined")
        check_after_flood(costly, "partly-refined", "--timeout", "3s")
        check_after_flood(costly, "partly-refined", "--timeout", "3s", "--at-once")
        check_after_flood(costly, "new", "--at-once")


def check_a_sender_with_a_token(slots):
    caller = Caller(slots)
    costly = costly_question(caller.pin)
    began = time.monotonic()
    assert not caller.ask(costly, 1452, kind=2).has_more()
    print(f"a costly request took {time.monotonic() - began:.1f} s")
    assert send_padded("127.0.0.3", costly, 65535)() == (2, b"")

    # Minutes' worth of those from one address don't hold up another.
    for _ in range(300):
        caller.socket.send(b"\xb1" + caller.token + struct.pack(">H", 1452) + costly)
    assert Caller(slots, "127.0.0.2").refine(EVERYTHING, 100)


def check_senders_with_no_token(slots):
    caller = Caller(slots)
    costly = costly_question(caller.pin)
    cheap = b"\x02" + caller.pin + b"\x00"
    splits = caller.ask(cheap, 256, kind=2).data

    # Many who ask together are all answered.
    crowd = [send_padded(f"127.0.1.{1 + n // 4}", cheap, 256) for n in range(64)]
    assert all(reply() == (2, splits) for reply in crowd)

    # A forger uses up the turns for the caller's address, but gives way to another within a second.
    for _ in range(4):
        send_padded(HOST, costly, 48)
    assert send_padded(HOST, cheap, 256)()[0] == 3
    time.sleep(0.5)
    assert send_padded("127.0.0.2", cheap, 256)() == (2, splits)

    # Minutes' worth from many addresses don't hold up a caller who has a token, or who can get one.
    for n in range(1000):
        send_padded(f"127.0.0.{1 + n % 250}", costly, 48)
        time.sleep(0.001)
    caller.socket.settimeout(10)
    assert caller.ask(cheap, 256, kind=2).data == splits
    command("refine", "--at-once", "--replies", "1", "--timeout", "2s")


def check_long_floods(rng):
    """These are on the largest record."""
    slots = (1 << 24) // DEPTH_COUNT
    write_random_log(rng, DEPTH_COUNT, slots)
    os.remove("session")
    with server():
        check_a_sender_with_a_token(slots)

    with server():
        command("open")
        check_senders_with_no_token(slots)


check_short_floods(random.Random(3))
check_long_floods(random.Random(2))
