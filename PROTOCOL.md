# The protocol
A request is one datagram, and so is its reply. If no reply comes, send the same request again.

A *number* is an unsigned LEB128 varint, and a *signed* is the zigzag form of one (0, -1, 1, -2 and so on). `u8`, `u16` and `u32` are big-endian. A *time* is a number of seconds since the start of 1970.

    request = 0xB1  token:u32  allowance:u16  [padding]  question
    reply   = kind:u8  body  check:u32

The **token** shows that the caller really is at its address and port, so that nobody can aim large replies at someone else. Send 0 at first. If the token is wrong, as it is after a restart, the reply has kind 3 and its body is the right one. Send the same question again with that. This reply has 9 bytes, and is left out if the request or its allowance is smaller. A request with enough padding needs no token (see "Asking at once").

A token is good for at least one hour after the server gave it, and for at most two, however often it's used. That's elapsed time, so setting the buoy's clock changes nothing. An expired token is a wrong one.

The **allowance** is the most bytes that the reply's datagram may have, not counting IP and UDP headers. It has to be at least 48. A smaller one is refused, in silence if it's under 5.

The **check** is zlib's CRC-32 of the request from its allowance on, followed by the reply's kind and body. Ignore a reply whose check is wrong: it's damaged, or it answers another request.

No datagram has over 1,452 bytes, whatever the allowance. One that does, or that doesn't begin as a request does, is ignored.

The server works on at most four requests with a good token from one IP address at a time, and drops any more of those that come meanwhile.

## Opening a session
    question = 0x01  from:time  through:time  first_depth:number
    body     = pin  interval:number  depth_count:number  entry...         (kind 1)
    pin      = start:time  length:number  fingerprint:u32
    entry    = depth:signed  coverage:u8  [low:signed  high:signed]

The record has a *slot* at each interval. The pin names those that are in the period: `length` of them, of which the first is at `start`.

A *stretch* is a run of slots at one depth. Its *band* says whether none of them has a reading (coverage 0), some do (1) or all do (2). Unless it's none, the band also has the lowest reading and the highest.

The outline has one stretch for each depth, which covers the whole period. An entry gives the depth's name from the log, and everywhere else a depth is its position, from 0. The entries begin at `first_depth`, and there's at least one. If they stop short of `depth_count`, ask for the rest.

## Refining
    question = 0x02  pin  focus  mark...
    focus    = code:number  [threshold:signed]  [window]  [tolerance:number]
    window   = first:number  last:number
    mark     = focus  rank
    rank     = spread:number  length:number  depth:number  start:number
    body     = split...                                                   (kind 2)
    split    = [coverages:u8]  [low_difference:signed  high_difference:signed]

The server keeps nothing about a session. The caller has a *picture*, which is a set of stretches that begins as the outline. Both ends follow the same rules, so a reply needn't say which stretches it splits.

- A stretch is **exact** if it has no readings, or if every slot has one and its low equals its high. An exact stretch is never split.
- A **focus** says which of the other stretches are *wanted*. Its code is the sum of the terms in the table below for the parts that it has, so 0 is the focus on everything.
- With no threshold, a stretch is wanted if `high - low > 2 * tolerance`, or its coverage is 1. With one, it's wanted if `high - low > 2 * tolerance` and `low < threshold <= high`. Either way it has to be at the focus's depth and have a slot in its window, if the focus has those. A window doesn't change a stretch's rank or its halves.
- A stretch's **rank** is its spread (high minus low), its length, its depth and its start, which counts slots from the pin's. The **worst** stretch has the greatest spread. Ties go to the greatest length, then the least depth, and then the least start.
- Each split in the body replaces the picture's worst wanted stretch with two **halves**. The left one has half of the slots, rounded down. The next split may be of one of those halves.
- `coverages` is there only if the stretch's coverage is 1. It's three times the left half's coverage, plus the right half's. Otherwise both are 2.
- The differences are there only if both halves have readings. Each is the left half's bound minus the right half's. The lower of the two lows is the stretch's own, and so is the higher of the two highs. If only one half has readings, it has the stretch's bounds.

| Part of a focus | Term in its code | |
|-|-|-|
| threshold | 1 | |
| depth | 2 * (depth + 1) | A depth is at most 999. |
| window | 2048 | The slots from `first` through `last`, counted from the pin's start, where `first <= last < 16777216`. Any that are past the period are ignored. |
| tolerance | 4096 | It's at most 2147483647, and 0 if it's left out. |

A server from before there were windows and tolerances takes either term for a depth that can't exist, and refuses the request with kind 4, whether the term is in its focus or in a mark. So leave out a tolerance of 0, and a window that has the whole period.

A reply has as many splits as fit. It has none only if no stretch is wanted.

The **marks** tell the server what the picture is. For each focus that has split anything, send that focus and the rank of the last stretch that it split. The server takes a stretch to have been split if some mark's focus wants it, and it ranks at or before that mark.

A request may have 64 marks, so long as it fits in a datagram. It always does if its focuses take at most 63 *places*, where one with a window or a tolerance takes two, the focus on everything takes none, and any other takes one.

A mark can be left out once another has got as far, with a focus that wants all that its own does. Keep room for the focus on everything, which in the end replaces all the others, and for any unfinished focus that you mean to come back to.

## Asking at once
    padding = 0x03...

To get an answer to your first datagram, put at least one byte of padding before the question. Use enough that the whole request has at least as many bytes as its allowance, or 1,452 if that's less. The reply then can't be larger than the request, so any token will do. With an allowance of 48, a request of 20 bytes takes 28 of padding, and one of 60 takes 1. A request whose focuses take at most 63 places always has room for that byte.

The reply's kind and body are those that the request would get with a good token and no padding. Its check covers the padding too. It has no token in it, so either pad your next request as well, or send that without padding and be given one. `refine --at-once` pads until it gets its first reply.

With too little padding, a request needs its token as usual.

**Be ready for kind 3 all the same,** and then ask again with that token and no padding. It comes from:
- A server from before there was padding, which would refuse a padded request with a good token, with kind 4.
- A busy server. It holds at most 64 padded requests with wrong tokens, of which four may be from one IP address, and works on one at a time. They don't count toward the four with a good token. One that has been held for a second gets kind 3 as soon as the server has any other request to work on.

A repeat, with the same bytes from the same address and port, doesn't count as another request. If four tries are all that the server holds, it drops a fifth, since the answer is on its way.

## Refusals
| Kind | Meaning | Body |
|-|-|-|
| 4 | The request can't be understood, it names a depth that isn't there, or its allowance is under 48 | |
| 5 | Nothing has been logged yet | |
| 6 | The period has no slots | |
| 7 | The period has a slot that's still to come. Ask again, through this time | newest:time |
| 8 | The record isn't the one that was pinned, since the log was edited or lost. Open a new session | |
