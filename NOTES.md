# Notes

## Open questions about the spec
- **What if a period hasn't ended yet?** Cutting it at the newest reading would give a repeated request a different outline. So it's refused, with the time of the newest reading, and the caller asks again up to that time. That refusal is expected to change as the record grows.
- **Where do readings come from?** The spec doesn't say. The buoy's logger appends them to a CSV file at a fixed interval, and the server only reads that file.
- **Which stretch is "worst described"?** The one whose bounds are furthest apart, since that's the largest error that the caller could make. It's split in the middle.
- **Who may ask?** The spec has no sign-in, so anyone who can reach the port may read the record. Nobody can change it.

## Rules that must always hold
1. Every true reading lies within the bounds that I was given for its stretch.
2. Refining never widens my bounds.
3. No reply is larger than the allowance that I gave.
4. If I repeat a request, I get the same reply, however much later it is and whatever has been logged since.
5. If I keep refining, I end up with exactly the integers that were logged.
6. Each reply is spent on the worst-described stretches among those that I asked about.
7. Nobody can use the buoy's link to flood someone else.
