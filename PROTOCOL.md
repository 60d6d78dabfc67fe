# The protocol
A request is one datagram, and so is its reply. If no reply comes, send the same request again.

A *number* is an unsigned LEB128 varint, and a *signed* is the zigzag form of one (0, -1, 1, -2 and so on). `u8`, `u16` and `u32` are big-endian. A *time* is a number of seconds since the start of 1970.

    request = 0xB1  allowance:u16  question
    reply   = kind:u8  body  check:u32

The **allowance** is the most bytes that the reply's datagram may have, not counting IP and UDP headers. It has to be at least 48. A smaller one is refused, in silence if it's under 5.

The **check** is zlib's CRC-32 of the request from its allowance on, followed by the reply's kind and body. Ignore a reply whose check is wrong: it's damaged, or it answers another request.

No datagram has over 1,452 bytes, whatever the allowance. One that does, or that doesn't begin as a request does, is ignored.

## Opening a session
    question = 0x01  from:time  through:time  first_depth:number
    body     = pin  interval:number  depth_count:number  entry...         (kind 1)
    pin      = start:time  length:number  fingerprint:u32
    entry    = depth:signed  coverage:u8  [low:signed  high:signed]

The record has a *slot* at each interval. The pin names those that are in the period: `length` of them, of which the first is at `start`.

A *stretch* is a run of slots at one depth. Its *band* says whether none of them has a reading (coverage 0), some do (1) or all do (2). Unless it's none, the band also has the lowest reading and the highest.

The outline has one stretch for each depth, which covers the whole period. An entry gives the depth's name from the log, and everywhere else a depth is its position, from 0. The entries begin at `first_depth`, and there's at least one. If they stop short of `depth_count`, ask for the rest.

## Refusals
| Kind | Meaning | Body |
|-|-|-|
| 4 | The request can't be understood, or its allowance is under 48 | |
| 5 | Nothing has been logged yet | |
| 6 | The period has no slots | |
| 7 | The period has a slot that's still to come. Ask again, through this time | newest:time |
