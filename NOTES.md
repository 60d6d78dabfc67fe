# Notes

## Open questions about the spec
None.

## Rules that must always hold
1. Every true reading lies within the bounds that I was given for its stretch.
2. Refining never widens my bounds.
3. No reply is larger than the allowance that I gave.
4. If I repeat a request, I get the same reply, however much later it is and whatever has been logged since.
5. If I keep refining, I end up with exactly the integers that were logged.
6. Each reply is spent on the worst-described stretches among those that I asked about.
7. Nobody can use the buoy's link to flood someone else. The only exception is for two hours after they were given a token at that address and port. A token given longer ago never earns more bytes than were sent.
8. A reading is served only at the depth that its row's header names.
9. A log gives the same record, whether it's read as it grows or after a restart.
10. Every exported number is within my tolerance of the reading logged at that time and depth. A cell is empty exactly where the reading is missing.
11. A request is one datagram of at most 1,452 bytes, and the server keeps nothing about my session.
12. These rules hold for any mix and order of focuses, and I never pay for a split twice.
13. Without `--at-once`, a request with no window or tolerance has the same bytes, and gets the same reply, as before there were any of the three. A server from before then refuses a window or a tolerance.
14. `--at-once` never changes what a given number of replies teaches me, so I can use it at one contact and leave it out at the next.
15. A short flood with no token can spoil a brief contact, but not a longer one. It adds at most 3 s to the ten replies that follow it, with or without `--at-once`, on one core or several.
16. With no other callers, the first reply to `--at-once` has splits for any session.
17. However `refine` is stopped, I keep every reply before the last one that it received.
18. Twice the readings cost `refine` about twice the writes and CPU time. A year of ten-minute readings at eight depths takes at most 100 MB and 10 s.

## Other rules
- The buoy's logger appends readings to a CSV file at a fixed interval, and the server only reads that file.
- A row that has a bad time or the wrong number of cells, is before `--start` or off the interval, isn't after the last row or is over the quota is left out, and the server logs its line number. Callers see a gap, which is never filled in later.
- A row that shares its line with a later header is left out even if it looks whole. Only the letters a to z, and no others, keep the `time` after them from beginning a header.
- A bad cell is logged even at a depth that's left out. A row whose readings are all bad still takes its slot.
- A row that passes over more than 48 slots isn't served until the next usable row. If that one is later, the first is kept, and the second is judged by its gap from the first. If it's earlier, the first is taken to be misdated, and is left out. The server's clock has no say in a row's date.
- Any other row is served about a second after its newline is written, or later if slow requests are still using both copies of the record. The server syncs the log first, so that a power cut can't take back a row that a session has. If the sync fails, it logs that and serves the row anyway.
- The server doesn't start if the log is missing or has a bad first header. If the log later goes missing, or has a whole first line that's a bad header, the server goes on serving what it has read. That doesn't go for a log that's emptied, zeroed or partly copied, which is read as it stands.
- The log is taken to be only appended to. A rewritten one is read again as soon as its last line has changed or moved. Any other edit is seen at the next restart, so until then even new sessions get the earlier readings.
- A full record takes no new rows, and trimming old ones from the log ends every session.
- Changing a reading ends each session whose period reaches that far. Changing the depths, the interval or the time of the first slot ends them all. Such a session gets a refusal, and never a mix of two records. The same goes where an earlier build misread a reading or the first slot. A `--start` at the first row's time changes nothing.
- There's no sign-in. Anyone who can reach the port may read the record, and nobody can change it. Someone with tokens for many addresses gets four turns at each.
- An `--at-once` request may come from a forged address, so it never takes a turn from a caller who has a token. It gives way to other such requests too, and not only to those with tokens, since the server can't tell which are forged. Its own repeats don't count as other callers.
- The 2,000 bytes that `--at-once` may add suppose that the first reply comes within `--timeout`. A late reply looks like a lost one, so the request is sent again, with its padding.
- A period that hasn't ended is refused, with the time of the newest reading, and the caller asks again up to that time. That refusal changes as the record grows.
- The worst-described stretch is the one whose bounds are furthest apart. It's split in the middle.
- Rule 4 is about answers. From a new address, after a restart or with an expired token, a repeat first gets a new token, unless it's padded for `--at-once`, and then the same bytes as before.
- The buoy stays awake while the server runs, so the system's monotonic clock gives a token's true age.
- A token's age is judged when the server takes up the request, so a slow reply is still sent if its token expires meanwhile.
- A focus only counts toward README.md's limit once it has split something. So a `refine` that sends nothing, because it's finished or has `--replies 0`, succeeds even past the limit.
- Two windows with the same slots are the same focus, however their times were written.
- A build from before windows and tolerances forgot a focus once a wider one had got as far, even if it wasn't finished. In a file from that build, such a focus counts as new.
- `refine` prints its summary and `still wanted` only if it succeeds. `export` takes no threshold, and `show` takes no threshold or tolerance.
- `open` never overwrites a file. It saves nothing until it has the whole outline, so one that's cut off starts again. `open` and `refine` give up after six unanswered tries in a row, or six new tokens in a row, and exit with 1.
- `refine` never saves over a file that has changed since it read it, as when two run at once. The one that was overtaken exits with 1, and can be run again.
- `refine`, `show` and `export` refuse a damaged session file. They exit with 1, and leave it as it is.
- A session file from before they had a checksum is still read, with a warning, and gets a checksum at its next save. A reading that was damaged in it before that isn't noticed.
- Once `open` or `refine` has saved a session, the commands of a build from before replies were added to its file refuse it. An earlier server still serves it, unless it's from before windows and tolerances and the session has used one.
- A session's file is changed in place. A copy that another program makes in the middle of a save may be refused as damaged, and a hard link to the file changes with it.
