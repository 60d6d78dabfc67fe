# Buoy history by refinement
This program lets scientists fetch a long temperature record from an Arctic buoy, over a slow link that may vanish at any moment. A UDP server on the buoy first sends a rough outline of the record, and then spends each small reply on the part that's least well described. You can stop as soon as you know enough, go on at a later contact, or continue until you have the exact readings.

## How it works
The record has a *slot* for each time that the buoy should have measured, such as one each hour. A *stretch* is a run of slots at one depth, and its *bounds* are its lowest and highest readings.

A *session* is about one period of the record, and is kept in a file on shore. Its *picture* is the stretches that you know so far, with their bounds. The picture begins as the *outline*, which has one stretch for each depth. Each later reply *splits* the stretches whose bounds are furthest apart, and gives the bounds of their halves, typically for two to four bytes a split. No reply has more bytes than your *allowance*.

## An example
Build the program, and start the buoy's server. The example log has five days of hourly readings at three depths.

    $ stet build
    $ tmp/main serve --listen 127.0.0.1:7400 --log example/log.csv --interval 3600
    listening on 127.0.0.1:7400

In another terminal, open a session, refine it until it's exact, and print its first three rows.

    $ tmp/main open --buoy 127.0.0.1:7400 --session tmp/june
    3 stretches, 3 not exact, widest bounds 3121 apart
    $ tmp/main refine --buoy 127.0.0.1:7400 --session tmp/june
    351 stretches, all exact
    still wanted: 0
    $ tmp/main export --session tmp/june --through 2026-06-01T02:00:00Z
    time,0,100,500
    2026-06-01T00:00:00Z,-1894,-1750,-1753
    2026-06-01T01:00:00Z,-1838,-1769,-1751
    2026-06-01T02:00:00Z,-1778,-1773,-1750

## The log
The buoy's logger appends to a CSV file, which the server reads as it grows. It looks like the export above. The header is `time` and the depths. Each row has an RFC 3339 time, and then a reading or an empty cell for each depth. Depths and readings are 32-bit integers, in whatever units the logger uses. The record may have 1,000 depths and 16,777,216 readings, counting missing ones.

**Cells.** Spaces and tabs around any cell are ignored, and so is a byte order mark that begins a line. A cell with nothing else is empty. A reading's cell that holds anything else, such as `NAN` or `1 2`, counts as missing. A row with a bad time or the wrong number of cells is left out whole. Either way, the server logs the line number.

**Times.** The slots are `--interval` seconds apart. The first is at the first row's time, unless `serve` is given `--start TIME`. Rows that are before the first slot, or between two slots, are left out and logged. Slots before the first kept row have missing readings. A TIME that no row could have exits with 2.

**Gaps.** A row that passes over more than 48 slots is held back until the next row agrees with it. With `--start` that goes for the first row too, and until a row is served, callers hear that nothing has been logged.

**Later headers.** A later line that would be a valid first header governs the rows after it, until the next one. They need its number of cells, and each cell belongs to the depth that it names. The record's depths, and their order, stay the first header's. A depth that the later header lacks has missing readings. One that only the later header has is left out, and the server logs the header's line number.

A power cut may take a row's newline, so that the logger's next header shares its line, as in `…,3,4time,100,0`. So a later line that *ends* with a valid header is that header, unless a letter from a to z comes just before its `time`, as in `uptime,3600`. Whatever comes before the header is left out, since it may be cut short, and the server logs the line number. The first line has to be a whole header.

## The commands on shore
- `open` starts a session on the period between `--from` and `--through`, or by default on the whole record.
- `refine` asks for splits until there's nothing more to learn, or until it has had `--replies N`. It ends with a summary and `still wanted: K`, the number of stretches that it would still split.
- `show` prints each stretch with its bounds, at any point in a session.
- `export` prints the readings, once they're known well enough.

`open` and `refine` take `--allowance N`, which is 256 bytes by default. `show` and `export` neither contact the buoy nor change the session. Add `--help` to any command to list its options.

`refine` saves each reply as it comes, and the server keeps nothing about a session. So you can stop at any point, and go on at any later contact, even after the buoy has restarted.

## Focuses
You can concentrate on one depth, on a *window* of time or on where a threshold is crossed, and ask for only the precision that you need. These options combine freely as one *focus*. You can change it between any two replies, and what one focus has learned serves all the others.

| Option | `refine` wants a stretch only if | `show` prints | `export` prints |
|-|-|-|-|
| `--depth D` | it's at that depth | just those stretches | just that column |
| `--from TIME`, `--through TIME` | it has a slot in that window, which includes both ends | just those stretches, whole | just the window's rows |
| `--tolerance N` | its bounds are more than 2N apart, or just some of its slots have readings | | each reading to within N |
| `--threshold T` | it has a reading below T and one at or above it, and its bounds are more than 2N apart | | |

Either TIME may be left out, fall between slots or lie beyond the period. N is from 0, the default, to 2147483647. An unknown depth or a window with no slots exits with 1, and a bad TIME or N with 2.

`export` succeeds just when `refine` with the same options would want nothing. Each number is the midpoint of its stretch's bounds, rounded down, and a cell is empty just where the reading is missing.

**A session has 63 places for focuses.** One with a window or a tolerance takes two places, and any other takes one. So it has room for 63 without, or 31 with and one without, or any mix in between. A tolerance of 0 or a window with the whole period counts as none, and refining with no focus takes no place. A focus takes its places with its first reply, and only gives them back once it has finished and a focus that wants all that it does has got as far. A new focus that doesn't fit exits with 1. Earlier focuses, or none, still work.

## Brief contacts
A command's first exchange usually just gets it a *token*, which shows that its address is real. With `refine --at-once`, the first reply has splits, so a contact that lasts one exchange still teaches you something. They're the same splits, so you can use the flag at one contact and leave it out at the next.

- **It costs bytes, and no exchange.** The first request is padded to your allowance, or to 1,452 bytes if that's less, so that nobody can use it to flood someone else. That adds about 250 bytes to the whole command at the default allowance, and under 1,500 at any. If no reply comes within `--timeout`, each further try of that request is padded too. The second exchange gets the token, so more splits come from the third on.
- **A busy server may answer with a token all the same,** and `refine` then works as it does without the flag. The server holds up to 64 such requests, of which four may be from one IP address, and works on one at a time. Any others get a token at once. So does one that has been held for a second, as soon as anyone else is asking. With no other callers, the first reply has splits however long they take.

## What's proved
The proofs begin with a row's cells, and end with the picture in the caller's memory. They suppose that the log is only appended to. They cover what an answer says, but **that the server sends it is only tested, and nothing is proved about how soon.** A request may get a token in its place, and a busy server may drop it or keep it waiting.

- **Each depth gets the cell that the row's header names for it,** or no reading if it names none. A bad reading doesn't spoil the rest of its row. Choosing the header, and reading a cell as a number, are only tested.
- **A row lands in the slot for its time, at the right depths.** The slots that it passed over are empty, including those before a first row, and no later line changes an earlier reading. A session's period has just the slots between its two times, and keeps the same readings however the record grows.
- **Bounds are true.** The outline has the period's lowest and highest reading at each depth. After each later reply, every reading is still within its stretch's bounds, whatever has been logged meanwhile.
- **Bounds never widen.** Whatever bytes arrive, a picture never comes to allow a reading that it had ruled out. Every picture has each slot exactly once at each depth, even one from a file.
- **Rebuilding a picture from saved replies keeps its period, interval and depths, and widens no bounds.** It's **not proved to give the same picture** that `refine` had when it saved them. That's only tested, and each command begins by rebuilding its picture, so what's proved here carries from one command to the next only by those tests.
- **A reply splits the worst stretches that its focus wants,** widest bounds first, until the next split wouldn't fit. The caller gives each split to the stretch that the server meant. No crossing is hidden inside a stretch that a threshold has finished with, unless the readings on either side are within twice the tolerance of each other.
- **Full refinement gives the record's readings exactly.** You can always go on with no focus. Each reply adds a stretch until all are exact, and the numbers that are worked out for `export` are then the record's.
- **An export is within its tolerance.** Its numbers are worked out just when its focus wants nothing more. Each is then within the tolerance of the record's reading, and a cell is empty just where that's missing. A window has just the period's slots between its two times.
- **A request to refine fits in one datagram,** padded or not, after any mix of focuses. There's room for 31 focuses of any kind, or 63 with no window or tolerance, and one that has split something can always go on until it has finished.
- **Padding changes no answer.** A padded request, with any token, has the same answer or refusal as a plain one with the right token. That `--at-once` pads just the first request, and what that costs, are only tested.
- **A repeat has the same answer, byte for byte,** however the record has grown, and even if you've had to get a new token. That covers outlines and splits, and not refusals. The compiler also checks that working out an answer uses no clock, randomness or shared state.
- **No reply is over its allowance,** and a request gets at most one reply.
- **A sender gets no more bytes than it sent,** unless it has the token for its address and port, from this hour of the server's run or the one before. A token passes the server's check for at least an hour, unless the server restarts. Measuring that time is only tested.
- **These steps never panic:** reading a request, admitting it, working out its answer, reading an outline or splits into a picture, and adding a row with a cell for each depth to the record. Running out of memory or stack isn't covered.

src/truth.stet defines the right reply, and src/promises.stet has the claims that span several steps, such as from a request's bytes to what the caller reads.

## What's only tested
- **Reading the log is only tested.** That covers reading its file, parsing its lines, keeping track of the latest header, holding back a row that may be misdated, and handing each row to the record. Tests also show that a restart or a power cut leaves the same record.
- **So is the server's loop,** which takes each datagram, the elapsed time and the latest record through the proved steps.
- **So are the commands around the proved steps.** They read their options and make a focus of them, put the outline's pages together, ask again and save each reply.
- **What `show` and `export` print is compared with generated logs.** That includes each slot's time, and which depths, stretches and rows their options select.
- **A session's file is tested to give back the same picture,** even if it's from an earlier release. Tests also show that it survives a crash during a save, and isn't set back by commands that overlap. They take a power cut to leave each of the disk's sectors either old or new.
- **Whole sessions are compared with a slow model, and with a second caller** in test/harness.py, to show that the proofs' terms are PROTOCOL.md's. The proofs can't show that, since the claims and the code share the functions that say what a focus wants, how ties are broken and where a stretch is halved.
- **Bad links and floods are only tested.** The tests lose and damage datagrams. They check that tokens differ by address, port, hour and run, that one address can't crowd out the others, and how little a flood with no token holds up a caller.
- **So are costs.** The tests limit what a reply costs `refine` in writes and CPU time, and check that new rows leave at most two copies of the record in the server's memory.

`stet prove --thorough` runs the proofs, and `stet test --thorough --scripts` runs the tests.

## What's checked as it runs
Each of these uses a 32-bit checksum, which catches accidents but not forgery.

- A reply is checked against its request, and ignored if it's damaged or answers another.
- A session's file is checked each time that it's read, and refused if it's damaged, cut short or added to. After a crash during a save, whatever follows the last whole reply is ignored. A file from the first release has no checksum, so it can't be checked in this way.
- Each `refine` request is checked against the readings that the server has in memory. The log itself isn't checked: if an edit leaves its last line in place, the server goes on serving the readings from before, and only refuses the session once it has restarted.

## Limits
### Faults in the log
- **A header is missed if it follows a lower-case letter,** as in `…,nantime,100` or `titime,100`, or if it's damaged itself. Its line is then read as a row, so a depth in it may be served as a reading. The rows after it are read by the header before it, and may be left out or served at the wrong depths.
- **Any other line that happens to end like a header is taken for one,** such as `up time,3600` or `boot_time,12`. The rows after it are then left out or misread until the next header.
- **A cut isn't noticed if the logger ends the line.** What's left of a number, such as -17 of -1750, is then taken as a reading or a depth.
- **Some misdated rows are trusted.** Two of them running, or one that's at most 48 slots ahead, hide the rows that follow until their date has passed.
- **A leap second takes the next second's slot.** A row at `23:59:60` is served as the one for `00:00:00`, and the true row for that time is left out.
- **A clock that slips off the interval hides every later row,** until it's back on the interval. The server logs each one, but nobody on shore is told why the record has stopped growing.
- **A log that's emptied, zeroed or partly copied gets sessions refused until it's whole again.** `refine` says that nothing has been logged, or that the record has changed. Keep the session's file, since it goes on once the log is back.
- **A log whose lines end in CR alone serves nothing.** Each line has to end in LF or CR LF.

### The link
- **A fifth caller at one address may wait out a timeout.** The server works on four requests from an IP address at a time, and drops any more, so that caller has to ask again.
- **A link that gives each datagram a new port defeats `refine`.** A token is only good at one address and port, so the command gives up after six of them. It has then saved nothing, or one reply with `--at-once`.

### Floods
Anyone can send costly requests with no token, from forged addresses. They all give way after a second, so a short flood adds about that much to a `refine`, with or without `--at-once`, on one core or several. Here's what a flood can still do.

- **Spoil a brief contact.** The first reply to `--at-once` may come a second late, and be a token. If a flood arrives while the server is working out that reply for a large session, the work so far may be lost too.
- **Slow the buoy for as long as it goes on.** It keeps one core busy. If the buoy has no other, callers with tokens are served at about half speed. `--at-once` may get a token every time.
- **Stall everyone, if its senders have tokens.** Anyone who can receive at an address can get one, and then has four requests worked on at a time, which never give way. Sixty costly ones from 15 addresses, sent once, made a partly refined session's ten replies take 30 s on four cores, in place of 1 s. On one core, four from a single address made them take 10 s. That can cost a long contact, and make new rows wait.
- **Fill the link,** which the server can do nothing about.

### The buoy's memory
With a full record, the server takes 300 to 500 MB, depending on the number of depths. It keeps a second copy if rows arrive during requests, and another while it reads a rewritten log. A flood of the costliest requests, with a row each second, takes it to about 1.1 GB.

### What a long session costs
**On shore, the cost grows in step with the readings.** `refine` adds each reply to the end of the session's file, which takes three syncs and about 12 KB of writes. The whole picture is only written again after eight changes of focus, or to convert a file from an earlier release. Each command begins by going through the saved replies, which takes about 0.2 s for the year below.

**On the buoy, it grows with their square.** The server works out the caller's picture for each request, which takes from milliseconds to about 6 s for the costliest. So over a full refinement, twice the readings take four times the CPU time. **A larger `--allowance` lessens that,** since it takes fewer requests. These figures are for ten-minute readings at eight depths, with the default allowance and then with 1452.

| Period | Readings | Exchanges | The server's CPU time | `refine`'s CPU time | `refine`'s writes |
|-|-|-|-|-|-|
| Six months | 210,240 | 1,701 or 295 | 11 s or 2 s | 0.9 s or 0.4 s | 21 MB or 4 MB |
| A year | 420,480 | 3,401 or 589 | 40 s or 8 s | 2 s or 0.8 s | 43 MB or 8 MB |
| Two years | 840,960 | 6,805 or 1,178 | 167 s or 32 s | 5 s or 2 s | 85 MB or 16 MB |

At that rate, all of a full record would take the server about 18 hours, or 3.5 with the larger allowance. Shorter sessions cost less in all, and so does a depth or a window at a time.

## Where to read more
PROTOCOL.md has what you need to write a caller of your own. NOTES.md has the finer rules, including what works with older servers and session files. AGENTS.md says where things are in the code.
