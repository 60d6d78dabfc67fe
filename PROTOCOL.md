# The protocol
A request is one datagram, and so is its reply. If no reply comes, send the same request again.

A *number* is an unsigned LEB128 varint, and a *signed* is the zigzag form of one (0, -1, 1, -2 and so on). `u8`, `u16` and `u32` are big-endian. A *time* is a number of seconds since the start of 1970.

    request = 0xB1  allowance:u16  question
    reply   = kind:u8  body  check:u32

The **allowance** is the most bytes that the reply's datagram may have, not counting IP and UDP headers. It has to be at least 40. A smaller one is refused, in silence if it's under 5.

The **check** is zlib's CRC-32 of the request from its allowance on, followed by the reply's kind and body. Ignore a reply whose check is wrong: it's damaged, or it answers another request.

A datagram that has over 1,452 bytes, or doesn't begin as a request does, is ignored.

## Opening a session
    question = 0x01  from:time  through:time
    body     = pin                                      (kind 1)
    pin      = start:time  length:number  fingerprint:u32

The record has a *slot* at each interval. The pin names those that are in the period: `length` of them, of which the first is at `start`.

## Refusals
| Kind | Meaning | Body |
|-|-|-|
| 4 | The request can't be understood, or its allowance is under 40 | |
| 5 | Nothing has been logged yet | |
| 6 | The period has no slots | |
| 7 | The period has a slot that's still to come. Ask again, through this time | newest:time |
