# Reviews

## 2027-01-08, of commit 4fef7d8
I found two bugs. Neither gives a wrong reading or damages a session. Below, a time such as 01:00 stands for `2026-06-01T01:00:00Z`, a slash separates lines, and logs A and B are those of that commit's TICKET.md. Durations are from `stet build`'s program, on four cores over loopback.

### Bugs
**1. After a short flood, `refine --at-once` stalls, and can lose a long contact that a plain `refine` would use.**

- **Input.** The log has 64 depths and 262,044 rows of random readings from -999 to 999, and a new session has all of it. Someone with no token sends 60 padded requests of 468 bytes, just once, four from each of 15 other addresses. Their question is test/run.py's costliest. Then run `refine --at-once --replies 10` over a link that loses nothing for 25 s, and then vanishes.
- **Right answer.** It gets ten replies, and exits with 0. README.md says that with a flooded server, `refine` works as it does without the flag. NOTES.md says that "a flood can spoil a brief contact, but not a longer one". In the same flood, a plain `refine --replies 10` had its 1,314 stretches in 0.03 s.
- **What it did.** Its three tries during the contact got no reply in that time, not even a token. It exited with 1, saying `the buoy isn't answering`, and had learned nothing.
- **The link needn't vanish.** With `--timeout 3s` and just the first two requests lost, a plain `refine` finished, and `--at-once` exited with 1. After 64 such requests, on a perfect link, `--at-once --replies 1` took 33 s, against 0.008 s without the flag.

**2. Full refinement of an ordinary record takes minutes, and writes tens of gigabytes.**

- **Input.** The log has two years of readings at eight depths, every ten minutes. That's 105,120 rows in 7 MB, a twentieth of the quota. Each reading is a slow wave plus noise with a deviation of 20. Run `open`, and then `refine` with its defaults.
- **Right answer.** Seconds of work, since just 1.9 MB crosses the link. SPEC.md offers going on "until the exact readings are known" for a long record, and README.md gives no warning.
- **What it did.** The export was right, but `refine` took seven minutes, and wrote 74 GB to keep a session of 22 MB. The server used 140 s of CPU time. Twice the readings cost four times as much, so the quota's would take about two days, which I didn't try. A slow link would hide the wait at this size, but not the writes or the buoy's work.

| Readings | Exchanges | Time | Written by `refine` |
|-|-|-|-|
| 70,080 | 572 | 2 s | 0.5 GB |
| 210,240 | 1,705 | 24 s | 4.6 GB |
| 420,480 | 3,404 | 98 s | 18 GB |
| 840,960 | 6,802 | 422 s | 74 GB |

### Gaps for the owner to decide
README.md or NOTES.md allows each of these, and earlier tickets settled several. I saw each one happen. The first five can give a wrong export with exit code 0.

1. **A damaged later header swaps depths.** Say that a power cut takes a row's newline, and the logger then writes a new header: `time,0,100` / `00:00,1,2` / `01:00,3,4time,100,0` / `02:00,6,5`. The export has 6 at depth 0, where 5 is right. A byte order mark before the later header does the same.
2. **Such a line can also make up a reading.** `time,0,100` / `00:00,1,2` / `01:00,3time,100` exports `01:00,,100`, so a depth is served as a temperature. That follows from the rule on bad cells, but nothing warns of it.
3. **A misdated row is served at the wrong time, and hides good ones.** One dated 04:00 that follows 00:00 was exported in place of the true 04:00 row, with 01:00 to 03:00 as missing. A first row dated a year ahead, or two such rows running, hid the good row after them. The first good row after a long outage is lost if the next is misdated into the outage.
4. **A mended log is served as it was until a restart,** if its last line is still in place. I replaced log A with a copy whose header is `time,100,0`, and which has another row. New sessions got every row, even the new one, with its depths swapped, and the server logged nothing about it. Rules 8 and 9 don't hold then.
5. **A session with no checksum can be damaged unnoticed.** Of 253 single flipped bits in one, five led to a finished `refine` and a wrong export.
6. **`--at-once` can add over 2,000 bytes on a link that loses nothing,** which the ticket's words rule out and NOTES.md excepts. On log B with `--allowance 1452 --timeout 200ms`, and replies that take 250 ms, it added 2,878.
7. **Four datagrams can spoil a brief contact.** After four of bug 1's requests from the caller's IP address, which need no token, its one reply was a token. After 94 from other addresses, a new row was served 13 s late.
8. **A token lets 21 bytes earn 1,451,** for whoever has that address and port until it expires. I didn't wait for it to expire.
9. **Brief contacts can't open a session.** At 1,000 depths, `open` took 32 exchanges, and saved nothing when it was cut off after 19.
10. **Going depth by depth stops at the 64th,** though the earlier ones have all finished. A plain `refine` still finishes.
11. **A byte order mark before the first header stops the server from starting,** and the message doesn't point to it.

### What I tried that worked
- The ticket's eight cases, through a proxy that drops datagrams. Also late and repeated datagrams, IPv6, and `--at-once` with the server from before the flag.
- 5,745 random focuses on 222 random logs, with gaps, ties, extreme readings and up to 70 depths, at allowances from 48 to 65535. Each was run with and without `--at-once`, and gave the same output and file, with no more exchanges and under 1,500 more bytes. Bounds, tolerances and full exports matched the logs.
- 20,000 odd datagrams with no token, around the edges of padding and allowance. No reply was larger than its request or allowance. A caller with a token wasn't held up by a flood, even with the server on one core.
- Eight `refine`s at once on one session, 100 that were sent SIGKILL just after starting, a session behind a link, and one cut short or damaged at every byte.
- A log that was cut short, emptied, removed or given a bad header while in use, and one with CRLF, odd numbers and times, or 5 MB of zero bytes. Also the quota's edge at 1,000 depths, and extreme options.
