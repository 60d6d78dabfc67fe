# Reviews

## 2027-01-08, of commit 4fef7d8
I found two bugs. Neither gives a wrong reading or damages a session. Below, a time such as 01:00 stands for `2026-06-01T01:00:00Z`, a slash separates lines, and logs A and B are those of that commit's TICKET.md. Durations are from `stet build`'s program, on four cores over loopback.

### Bugs
**1. After a short flood, `refine --at-once` stalls, and can lose a long contact that a plain `refine` would use.**

- **Input.** The log has 64 depths and 262,044 rows of random readings from -999 to 999, and a new session has all of it. Someone with no token sends 60 padded requests of 468 bytes, just once, four from each of 15 other addresses. Their question is test/run.py's costliest. Then run `refine --at-once --replies 10` over a link that loses nothing for 25 s, and then vanishes.
- **Right answer.** It gets ten replies, and exits with 0. README.md says that with a flooded server, `refine` works as it does without the flag. NOTES.md says that "a flood can spoil a brief contact, but not a longer one". In the same flood, a plain `refine --replies 10` had its 1,314 stretches in 0.03 s.
- **What it did.** Its three tries during the contact got no reply in that time, not even a token. It exited with 1, saying `the buoy isn't answering`, and had learned nothing.
- **The link needn't vanish.** With `--timeout 3s` and just the first two requests lost, a plain `refine` finished, and `--at-once` exited with 1. After 64 such requests, on a perfect link, `--at-once --replies 1` took 33 s, against 0.008 s without the flag.

**2. Full refinement of an ordinary record takes minutes, and writes tens of gigabytes.**

- **Input.** The log has two years of readings at eight depths, every ten minutes. That's 105,120 rows in 7 MB, a twentieth of the quota. Each reading is a slow wave plus noise with a deviation of 20. Run `open`, and then `refine` with its defaults.
- **Right answer.** Seconds of work, since just 1.9 MB crosses the link. SPEC.md offers going on "until the exact readings are known" for a long record, and README.md gives no warning.
- **What it did.** The export was right, but `refine` took seven minutes, and wrote 74 GB to keep a session of 22 MB. The server used 140 s of CPU time. Twice the readings cost four times as much, so the quota's would take about two days, which I didn't try. A slow link would hide the wait at this size, but not the writes or the buoy's work.

| Readings | Exchanges | Time | Written by `refine` |
|-|-|-|-|
| 70,080 | 572 | 2 s | 0.5 GB |
| 210,240 | 1,705 | 24 s | 4.6 GB |
| 420,480 | 3,404 | 98 s | 18 GB |
| 840,960 | 6,802 | 422 s | 74 GB |

### Gaps for the owner to decide
README.md or NOTES.md allows each of these, and earlier tickets settled several. I saw each one happen. The first five can give a wrong export with exit code 0.

1. **A damaged later header swaps depths.** Say that a power cut takes a row's newline, and the logger then writes a new header: `time,0,100` / `00:00,1,2` / `01:00,3,4time,100,0` / `02:00,6,5`. The export has 6 at depth 0, where 5 is right. A byte order mark before the later header does the same.
2. **Such a line can also make up a reading.** `time,0,100` / `00:00,1,2` / `01:00,3time,100` exports `01:00,,100`, so a depth is served as a temperature. That follows from the rule on bad cells, but nothing warns of it.
3. **A misdated row is served at the wrong time, and hides good ones.** One dated 04:00 that follows 00:00 was exported in place of the true 04:00 row, with 01:00 to 03:00 as missing. A first row dated a year ahead, or two such rows running, hid the good row after them. The first good row after a long outage is lost if the next is misdated into the outage.
4. **A mended log is served as it was until a restart,** if its last line is still in place. I replaced log A with a copy whose header is `time,100,0`, and which has another row. New sessions got every row, even the new one, with its depths swapped, and the server logged nothing about it. Rules 8 and 9 don't hold then.
5. **A session with no checksum can be damaged unnoticed.** Of 253 single flipped bits in one, five led to a finished `refine` and a wrong export.
6. **`--at-once` can add over 2,000 bytes on a link that loses nothing,** which the ticket's words rule out and NOTES.md excepts. On log B with `--allowance 1452 --timeout 200ms`, and replies that take 250 ms, it added 2,878.
7. **Four datagrams can spoil a brief contact.** After four of bug 1's requests from the caller's IP address, which need no token, its one reply was a token. After 94 from other addresses, a new row was served 13 s late.
8. **A token lets 21 bytes earn 1,451,** for whoever has that address and port until it expires. I didn't wait for it to expire.
9. **Brief contacts can't open a session.** At 1,000 depths, `open` took 32 exchanges, and saved nothing when it was cut off after 19.
10. **Going depth by depth stops at the 64th,** though the earlier ones have all finished. A plain `refine` still finishes.
11. **A byte order mark before the first header stops the server from starting,** and the message doesn't point to it.

### What I tried that worked
- The ticket's eight cases, through a proxy that drops datagrams. Also late and repeated datagrams, IPv6, and `--at-once` with the server from before the flag.
- 5,745 random focuses on 222 random logs, with gaps, ties, extreme readings and up to 70 depths, at allowances from 48 to 65535. Each was run with and without `--at-once`, and gave the same output and file, with no more exchanges and under 1,500 more bytes. Bounds, tolerances and full exports matched the logs.
- 20,000 odd datagrams with no token, around the edges of padding and allowance. No reply was larger than its request or allowance. A caller with a token wasn't held up by a flood, even with the server on one core.
- Eight `refine`s at once on one session, 100 that were sent SIGKILL just after starting, a session behind a link, and one cut short or damaged at every byte.
- A log that was cut short, emptied, removed or given a bad header while in use, and one with CRLF, odd numbers and times, or 5 MB of zero bytes. Also the quota's edge at 1,000 depths, and extreme options.

## 2027-01-08, a second review, of commit 0fdf7f8
I looked where the review above didn't, and found one more bug. It gives no wrong reading, and damages no session. The code hasn't changed, so that review's two bugs are still open. Times and slashes are as above.

### Bug
**On a buoy with one or two cores, a short flood with no token holds up a plain `refine`, and can cost it a contact.** The review above saw no delay on one core. Nor did I with a new session, so it takes one that's partly refined.

- **Input.** The log has 64 depths and 261,844 rows of random readings from -999 to 999. A session on all of it has had `refine --allowance 1452 --replies 300`, which gives about 185,000 stretches. The server is kept to one core, as by `taskset -c 0`. Send the flood of bug 1 above, just once: 60 of test/run.py's costliest questions, padded and with no token, four from each of 15 other addresses. Half a second later, run `refine --replies 10 --timeout 3s`, without `--at-once`, over a link that loses nothing for 5 s and then vanishes.
- **Right answer.** It gets its ten replies and exits with 0, as it does in 1.4 s with no flood. README.md says that "forged addresses can't hold up a caller who has a token", and asks for no number of cores. NOTES.md says that "a flood can spoil a brief contact, but not a longer one".
- **What it did.** It got its token at once, and then no splits at all. It exited with 1, saying `the buoy isn't answering`. With two cores it got three replies, and exited with 1. With four it got all ten. I ran each twice.
- **One address with a token can do it too,** though README.md says that "one address can't hold up the others". On one core, four such questions a second made those ten replies take 11 s.
- **On a perfect link,** with the default timeout, `refine --replies 10` took the times below.

| Server's cores | Stretches | With no flood | After the 60 requests |
|-|-|-|-|
| 1 | 21,403 | 0.3 s | 0.5 s |
| 1 | 67,540 | 0.7 s | 16 s |
| 1 | 185,454 | 1.4 s | 21 s |
| 2 | 185,454 | 1.2 s | 11 s |
| 4 | 185,454 | 1.3 s | 2.1 s |

### More gaps for the owner to decide
I saw each of these happen, but an owner could fairly accept them. The first two give a wrong export with exit code 0.

1. **A number that's cut short is served as a reading.** If a power cut leaves `01:00,2,-17` of `01:00,2,-1750`, and the logger ends that line when it starts again, the export has -17. The server logs nothing, and the log's format gives it no way to tell.
2. **A leap second takes the next second's slot.** With `--interval 1`, `2016-12-31T23:59:60Z,3` / `2017-01-01T00:00:00Z,4` exports 3 at midnight. The true row is left out as being out of order.
3. **A logger whose clock slips by a second hides every later row.** After `00:00`, 99 rows at one second past the hour were all left out. Likewise, a space after each comma in the rows made every reading missing. The server logs both, but nobody on shore is told, and `export` exits with 0.
4. **A damaged log with no newline makes the server forget its record.** I replaced a log with as many zero bytes, and a session then heard `the buoy hasn't logged anything yet`. With a newline after the zeros, the server went on serving, as NOTES.md promises for a bad header. It also starts without a warning on a log whose lines end in CR alone, and serves nothing.
5. **A good session can be told to start again.** While a log was partway through being copied back over itself, `refine` said `the buoy's record has changed, so open a new session`. The same session went on once the copy had finished.
6. **Someone with tokens for a few addresses can stall everyone, even on four cores.** Sixty costly requests from 15 addresses, sent once, made a new session's ten replies take 25 s, against 0.04 s. A steady flood from just four addresses made the bug's session take 24 s, against 1.2 s.
7. **A fifth caller behind one IP address waits out a whole timeout.** Of 12 who refined a year at eight depths together, four took about 3 s, four 13 s and four 24 s. Every export was right.
8. **A link that gives each datagram a new port defeats `refine`.** It exits with 1 after six tokens, having saved nothing, or one reply with `--at-once`.
9. **The costliest request takes over twice README.md's 2.5 s.** At the quota, one took 5 to 6 s when each of its first 63 marks had a window, and a threshold among the readings.

### What I tried that worked
- 1,000 random logs that mix later headers, outages, and misdated, repeated and cut lines, with and without `--start`. Each was read as it grew in pieces, and again after a restart. Both exports matched a model of the log's rules.
- A session with 16,777,216 stretches, whose 392 MB file I built by hand, one split short. `refine` finished it in 7 s and 2.1 GB, and its export was the log.
- Three `refine`s through 43 runs of a server that was sent SIGKILL, with a row added in each.
- Sessions with 63 unfinished focuses from the builds of 26efafb and a353003, against old and new servers. Each focus went on, and the exports were right.
- README.md's memory figures near the quota, at 1, 64 and 1,000 depths, idle and through 90 s of costly requests with a row each second. Requests from 180,000 addresses didn't make a small server grow.
- 100,000 rows appended during refinement, the largest log read again while in use, a header before every row, and a server whose standard error nobody reads.
- A log behind a link that's changed, in a folder that's swapped, or replaced by a pipe. Also rows in 1970 and 9999, and a session being refused once the last two of 1,000 depths were swapped.
- Odd names for a session, a save that hits a limit on file size, output to a full disk, a session read from a pipe, and empty, cut or oversized replies.

I didn't wait for a token to expire, or listen on any address but loopback.
