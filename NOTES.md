# Notes

## Open questions about the spec
None.

## Rules that must always hold
They hold for any mix and order of focuses.

1. Every true reading lies within the bounds that I was given for its stretch, and refining never widens them.
2. No reply is larger than the allowance that I gave.
3. If I repeat a request, I get the same answer, however much later it is and whatever has been logged since. I may have to get a new token first.
4. Every exported number is within my tolerance of the reading logged at that time and depth, and a cell is empty exactly where the reading is missing. If I keep refining, I end up with exactly the integers that were logged.
5. Each reply is spent on the worst-described stretches among those that I asked about, and I never pay for a split twice.
6. Nobody can use the buoy's link to flood someone else. A sender never earns more bytes than it sent, except for two hours after it was given a token at that address and port.
7. A reading is served only at the depth that its row's header names.
8. A log gives the same record, whether it's read as it grows or after a restart.
9. A request is one datagram of at most 1,452 bytes, and the server keeps nothing about my session.
10. `--at-once` never changes what a given number of replies teaches me. With no other callers, its first reply has splits for any session.
11. A short flood with no token can spoil a brief contact, but not a longer one. It adds at most 3 s to the ten replies that follow it, with or without `--at-once`, on one core or several.
12. However `refine` is stopped, I keep every reply before the last one that it received.
13. Twice the readings cost `refine` about twice the writes and CPU time. A year of ten-minute readings at eight depths takes at most 100 MB and 10 s.
14. Older servers and files go on working:
    - Without `--at-once`, a request with no window or tolerance has the same bytes and gets the same reply in every release.
    - A server from before windows and tolerances refuses a session that uses one. With a server from before `--at-once`, `refine` works as it does without the flag, and the padding is wasted.
    - A session's file from any earlier release is read, and is converted at its next save. The commands of a release from before replies were added to the file then refuse it, as they do a new session's.
    - A file from before they had a checksum is read with a warning. A reading that was damaged in it before its conversion isn't noticed.
    - A release from before windows and tolerances forgot a focus once a wider one had got as far, even if it wasn't finished. In its files, such a focus counts as new.
    - If an earlier server misread a reading or the first slot, its sessions are treated as if that had since been changed in the log.

## Other rules
### The log
- A row that isn't after the last row, or is over the quota, is left out, and the server logs its line number. The gap where any row was left out is never filled in later.
- A row that shares its line with a later header is left out even if it looks whole.
- A bad cell is logged even at a depth that's left out. A row whose readings are all bad still takes its slot.
- A row that's held back waits for the next usable row. If that one is later, the first is kept, and the second is judged by its gap from the first. If it's earlier, the first is taken to be misdated, and is left out. The server's clock has no say in a row's date.
- Any other row is served about a second after its newline is written, or later if slow requests are still using both copies of the record.
- The server never writes to the log. It syncs a row before serving it, so that a power cut can't take back a row that a session has. If the sync fails, it logs that and serves the row anyway.
- The server doesn't start if the log is missing or has a bad first header. If the log later goes missing, or has a whole first line that's a bad header, the server goes on serving what it has read. A log with no whole line has no header to be bad, so one that's emptied or zeroed gets sessions refused.
- A rewritten log is read again as soon as its last line has changed or moved. Any other edit is seen at the next restart, so until then even new sessions get the earlier readings.
- Changing a reading ends each session whose period reaches that far. Changing the depths, the interval or the time of the first slot ends them all, and so does trimming old rows. Such a session gets a refusal, and never a mix of two records. A `--start` at the first row's time changes nothing.

### Callers
- There's no sign-in. Anyone who can reach the port may read the record, and nobody can change it.
- An `--at-once` request may come from a forged address, so it never takes a turn from a caller who has a token. It gives way to other such requests too, since the server can't tell which are forged. Its own repeats don't count as other callers.
- A token's age is judged when the server takes up the request, so a slow reply is still sent if its token expires meanwhile. The buoy stays awake while the server runs, so the system's monotonic clock gives that age truly.

### The commands
- A period that hasn't ended is refused, with the time of the newest reading, and `open` with no `--through` asks again up to that time. That refusal changes as the record grows.
- `open` never overwrites a file. It saves nothing until it has the whole outline, so one that's cut off starts again.
- `open` and `refine` give up after six unanswered tries in a row, or six new tokens in a row, and exit with 1. `refine` prints its summary and `still wanted` only if it succeeds.
- A `refine` that sends nothing, because it's finished or has `--replies 0`, succeeds even past the limit on focuses.
- Two windows with the same slots are the same focus, however their times were written.
- `export` takes no threshold, and `show` takes no threshold or tolerance.

### A session's file
- `refine` never saves over a file that has changed since it read it, as when two run at once. The one that was overtaken exits with 1, and can be run again.
- A command that refuses a damaged file exits with 1, and leaves it as it is.
- The file is changed in place. A copy that another program makes in the middle of a save may be refused as damaged, and a hard link to the file changes with it until the whole picture is next written.
