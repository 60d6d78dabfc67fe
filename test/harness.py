"""Starts the built program, plays the link to it, and has a caller that's written from PROTOCOL.md alone.

The test runner sets PROGRAM and PORT.
"""
import collections
import contextlib
import heapq
import math
import os
import select
import socket
import struct
import subprocess
import time
import zlib

PROGRAM = os.environ["PROGRAM"]
HOST = "127.0.0.1"
BUOY = (HOST, int(os.environ["PORT"]))
START, INTERVAL = 1_767_225_600, 3600
Focus = collections.namedtuple("Focus", "depth threshold window tolerance", defaults=[None, None, None, 0])
EVERYTHING = Focus()


def number(n):
    return bytes([n]) if n < 128 else bytes([n % 128 + 128]) + number(n // 128)


def signed(n):
    return number(2 * n if n >= 0 else -2 * n - 1)


def focus_bytes(focus):
    code, rest = 0 if focus.depth is None else 2 * (focus.depth + 1), b""
    if focus.threshold is not None:
        code, rest = code + 1, rest + signed(focus.threshold)
    if focus.window:
        code, rest = code + 2048, rest + b"".join(map(number, focus.window))
    if focus.tolerance:
        code, rest = code + 4096, rest + number(focus.tolerance)
    return number(code) + rest


def is_wanted(stretch, focus):
    depth, start, length, coverage, low, high = stretch
    first, last = focus.window or (0, math.inf)
    if focus.depth not in (None, depth) or start > last or start + length <= first:
        return False
    is_wide = high - low > 2 * focus.tolerance
    return (is_wide or coverage == 1) if focus.threshold is None else (is_wide and low < focus.threshold <= high)


class Body:
    def __init__(self, data):
        self.data, self.at = data, 0

    def has_more(self):
        return self.at < len(self.data)

    def byte(self):
        self.at += 1
        return self.data[self.at - 1]

    def number(self):
        first = self.byte()
        return first if first < 128 else first - 128 + 128 * self.number()

    def signed(self):
        n = self.number()
        return -(n + 1) // 2 if n % 2 else n // 2


def socket_at(address):
    opened = socket.socket(type=socket.SOCK_DGRAM)
    opened.bind((address, 0))
    opened.connect(BUOY)
    opened.settimeout(60)
    return opened


def send_padded(address, question, allowance):
    """Sends a request with no token from a new port. Returns a function that waits for its reply."""
    padding = b"\x03" * max(min(allowance, 1452) - 7 - len(question), 1)
    checked = struct.pack(">H", allowance) + padding + question
    sender = socket_at(address)
    sent = sender.send(b"\xb1" + bytes(4) + checked)

    def kind_and_body():
        with sender:
            reply = sender.recv(65536)
        assert len(reply) <= min(sent, allowance)
        assert reply[-4:] == struct.pack(">I", zlib.crc32(checked + reply[:-4]))
        return reply[0], reply[1:-4]

    return kind_and_body


class Caller:
    """Opens a session. A stretch is (depth, start, length, coverage, low, high)."""

    def __init__(self, slots, address=HOST):
        self.socket = socket_at(address)
        self.token, self.marks, self.picture = bytes(4), {}, []
        period = number(START) + number(START + (slots - 1) * INTERVAL)
        depth_count = 1
        while len(self.picture) < depth_count:
            body = self.ask(b"\x01" + period + number(len(self.picture)), 48, kind=1)
            assert (body.number(), body.number()) == (START, slots)
            body.at += 4
            self.pin = body.data[: body.at]
            assert body.number() == INTERVAL
            depth_count = body.number()
            while body.has_more():
                _name, coverage = body.signed(), body.byte()
                bounds = (body.signed(), body.signed()) if coverage else (0, 0)
                self.picture.append((len(self.picture), 0, slots, coverage, *bounds))

    def ask(self, question, allowance, kind):
        checked = struct.pack(">H", allowance) + question
        self.socket.send(b"\xb1" + self.token + checked)
        reply = self.socket.recv(65536)
        assert len(reply) <= allowance
        assert reply[-4:] == struct.pack(">I", zlib.crc32(checked + reply[:-4]))
        if reply[0] == 3:
            self.token = reply[1:5]
            return self.ask(question, allowance, kind)
        assert reply[0] == kind, reply
        return Body(reply[1:-4])

    def refine(self, focus, allowance):
        """Returns each stretch that was split, with its halves."""
        marks = b"".join(focus_bytes(each) + rank for each, rank in self.marks.items())
        question = b"\x02" + self.pin + focus_bytes(focus) + marks
        body = self.ask(question, allowance, kind=2)
        assert self.ask(question, allowance, kind=2).data == body.data
        assert send_padded("127.0.0.3", question, allowance)() == (2, body.data)

        queue, settled, splits = [], [], []

        def place(stretch):
            depth, start, length, _, low, high = stretch
            if is_wanted(stretch, focus):
                heapq.heappush(queue, (low - high, -length, depth, start, stretch))
            else:
                settled.append(stretch)

        for stretch in self.picture:
            place(stretch)
        while body.has_more():
            whole = depth, start, length, _, low, high = heapq.heappop(queue)[-1]
            self.marks[focus] = b"".join(map(number, (high - low, length, depth, start)))
            splits.append((whole, read_halves(body, whole)))
            for half in splits[-1][1]:
                place(half)
        assert splits or not queue
        self.picture = settled + [entry[-1] for entry in queue]
        return splits


def read_halves(body, whole):
    depth, start, length, coverage, low, high = whole
    left, right = divmod(body.byte(), 3) if coverage == 1 else (2, 2)
    lows, highs = (body.signed(), body.signed()) if left and right else (0, 0)
    left_bounds = (low + max(lows, 0), high + min(highs, 0)) if left else (0, 0)
    right_bounds = (low - min(lows, 0), high - max(highs, 0)) if right else (0, 0)
    half = length // 2
    return (depth, start, half, left, *left_bounds), (depth, start + half, length - half, right, *right_bounds)


def time_of(slot):
    return time.strftime("%Y-%m-%dT%H:%M:%SZ", time.gmtime(START + slot * INTERVAL))


def write_log(depth_count, rows):
    with open("log.csv", "w") as log:
        log.write(",".join(["time"] + [str(100 * depth) for depth in range(depth_count)]) + "\n")
        for slot, cells in enumerate(rows):
            log.write(f"{time_of(slot)},{cells}\n")


def write_random_log(rng, depth_count, slots):
    """Returns the cells of each row."""
    patterns = [",".join(str(rng.randint(-999, 999)) for _ in range(depth_count)) for _ in range(1000)]
    rows = [rng.choice(patterns) for _ in range(slots)]
    write_log(depth_count, rows)
    return rows


def address_text(address):
    host, port = address
    return f"{host}:{port}"


@contextlib.contextmanager
def server(*more_options, core_count=None):
    cores = sorted(os.sched_getaffinity(0))[:core_count]
    options = ["--listen", address_text(BUOY), "--log", "log.csv", "--interval", str(INTERVAL)]
    process = subprocess.Popen(
        [PROGRAM, "serve", *options, *more_options],
        stdout=subprocess.PIPE,
        preexec_fn=lambda: os.sched_setaffinity(0, cores),
    )
    try:
        assert process.stdout.readline().startswith(b"listening on")
        yield
        process.terminate()
        assert process.wait(10) == 0
    finally:
        process.kill()


def command_line(name, *options, buoy=BUOY):
    where = ["--buoy", address_text(buoy)] if name in ("open", "refine") else []
    return [PROGRAM, name, *options, *where, "--session", "session"]


def command(*arguments):
    """Runs a command on the file `session`, and returns what it prints."""
    return subprocess.run(command_line(*arguments), check=True, stdout=subprocess.PIPE).stdout


@contextlib.contextmanager
def command_over_link(*arguments):
    """Starts a command whose datagrams come to the script. Gives its process, and the socket that they reach."""
    with socket.socket(type=socket.SOCK_DGRAM) as link:
        link.bind((HOST, 0))
        link.settimeout(60)
        with subprocess.Popen(command_line(*arguments, buoy=link.getsockname()), stdout=subprocess.PIPE) as process:
            yield process, link


def relay(process, link, max_exchanges=None):
    """Carries datagrams to and from the buoy until the command finishes, or asks for one exchange too many.

    Returns the number of exchanges, and of their bytes."""
    exchanges, traffic = 0, 0
    with socket_at(HOST) as buoy:
        while link in select.select([link, process.stdout], [], [])[0] and exchanges != max_exchanges:
            request, address = link.recvfrom(2000)
            traffic += buoy.send(request) + link.sendto(buoy.recv(2000), address)
            exchanges += 1
    return exchanges, traffic
