# Buoy history by refinement
A UDP server that describes a buoy's long temperature record coarsely first, and then spends each small reply on the stretch that's least well described.

A session pins a period, and gets the lowest and highest reading at each depth. Each later reply splits the stretches whose bounds are furthest apart, typically for two to four bytes a split. You can concentrate on one depth, or on where a threshold is crossed. The server keeps nothing about a session, so you can stop at any point and go on at any later contact, even after the buoy has restarted.

## Running it
`stet build` writes the program to tmp/main. On the buoy:

    tmp/main serve --listen 127.0.0.1:7400 --log example/log.csv --interval 3600

On shore, where the file `june` holds the session:

    tmp/main open --buoy 127.0.0.1:7400 --session june --from 2026-06-02T00:00:00Z
    tmp/main refine --buoy 127.0.0.1:7400 --session june --allowance 64 --replies 1
    tmp/main refine --buoy 127.0.0.1:7400 --session june --depth 0 --threshold 0
    tmp/main show --session june
    tmp/main refine --buoy 127.0.0.1:7400 --session june
    tmp/main export --session june

Without `--replies`, `refine` goes on until there's nothing more to learn about what you asked for. It saves after every reply. `show` prints each stretch with its bounds, and `export` prints the readings once they're all known. PROTOCOL.md has what you need to write a caller of your own.

## The log
The buoy's logger appends to a CSV file, which the server reads as it grows. The header is `time` and the depths. Each row has an RFC 3339 time, a whole number of intervals after the first row's, and then a reading or an empty cell for each depth. Depths and readings are 32-bit integers, in whatever units the logger uses.

    time,0,100,500
    2026-06-01T00:00:00Z,-1894,-1770,-1747
    2026-06-01T01:00:00Z,-1914,,-1750

The record may have 1,000 depths and 16,777,216 readings, counting missing ones. At that size the server takes about 350 MB, or twice that if a row arrives during a request. A request's work grows with the caller's picture, from milliseconds to about 1.5 s for the costliest.

## What's proved
- **Bounds are true.** Every stored reading lies within the bounds that the server works out for its stretch, and a caller decodes a split to exactly the bounds that were encoded.
- **Bounds never widen.** Whatever bytes arrive, neither half of a split allows a reading that the whole ruled out.
- **No reply is over its allowance,** and a request gets at most one reply.
- **A sender without its address's token** gets no more bytes than it sent.
- **Later readings don't change an earlier stretch's bounds.** The compiler also checks that working out a reply uses no clock, randomness or shared state.
- **Splitting comes to an end, with one possible reading for each slot.** Halves are shorter and share out their stretch's slots, and exact bounds allow only one reading.
- **No crossing is hidden** inside a stretch that a threshold has finished with.

## What's only tested
- Reading the log into the record, and pinning a period.
- The outline's encoding, and that the server and the caller pick the same stretch for each split, which is the worst one that was asked about.
- So, from end to end, that the caller's bounds are true, that a repeat gets the same bytes, and that full refinement gives back the log. Whole sessions are compared with a slow model, and with a second caller in test/run.py.
- Restarts, lost and damaged datagrams, that tokens differ by address, and that one address can't hold up the others.

Each `refine` request is checked against the readings that the server has in memory, by a 32-bit checksum. The log itself isn't checked: if an edit leaves its last line in place, the server goes on serving the readings from before, and only refuses the session once it has restarted.
