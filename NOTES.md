# Notes

## Open questions about the spec
- **What is "the gap"?** It's taken as the time from the start of the off-duty entry, when its location was logged, to the receipt. The other reading, the time to the nearest on-duty entry, is never longer, so it would flag more drivers. Under this one, a receipt 300 miles away late in a ten-hour break is only a note.
- **Should a far-off receipt from on-duty time, or one from a hole in the log, be a finding?** The spec gives findings only for logged off-duty time, so neither is.
- **What do the carrier's exports look like?** The spec doesn't say. They're taken to be CSV files with coordinates, and times with UTC offsets.

## Rules that must always hold
1. No receipt is lost or counted twice: the report has each one matched to exactly one log entry, or lists it as unexplained.
2. Undoing a match puts the receipt and the entry back as they were, and disturbs no other match.
3. No driver is flagged for a receipt that they could have driven to in the gap at the stated top speed, or for one from on-duty time.
4. No receipt from off-duty time goes unmentioned: it's flagged if it's out of reach, and is otherwise a note, whatever it's matched to.
5. Every finding names its receipt and its entry, and both exist when the report is printed.
