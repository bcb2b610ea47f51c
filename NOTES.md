# Notes

## Open questions about the spec
None.

## Rules that must always hold
1. No receipt is lost or counted twice: each row of an accepted export is one receipt or entry, so no whole row is lost inside another, and the report has each receipt matched to exactly one log entry, or lists it as unexplained.
2. Undoing a match puts the receipt and the entry back as they were, and disturbs no other match.
3. A receipt from off-duty time is flagged if it's out of reach in one of its gaps at the stated top speed, and is otherwise a note, whatever it's matched to. No other receipt is flagged.
4. Every finding names its receipt and its entry, and both exist when the report is printed. A receipt has at most one finding, whose figures are those between the receipt and the starts of that entry and the next.
5. No entry fits a receipt better than the one that's proposed.
6. The report's pairs, answers to flags and remarks are the ones that the auditor gave, and a skip changes none of them.
7. The same piped answers give the same report, whatever editor is set and whatever follows a line that can't be used.
8. The report names every receipt that the log doesn't cover as not covered, and no other.
9. With a work file, and the same exports and top speed, whole commands split over several sittings give the same report as in one.
10. A saved decision counts exactly if none of the four reasons applies: its receipt is gone, its receipt has changed, the log has changed, or its flag has changed. Otherwise the report lists it as set aside, with the first that does, until its receipt is decided again. Nothing else takes it out of the work file.
11. However a session is stopped, even by a kill, its work file opens again, and lacks at most the command that was in hand.
12. A work file that's refused is left untouched, and a refused option or export neither creates nor changes one.
13. Skipping again and again brings up every open receipt before any comes up twice.
14. A remark is marked exactly while its receipt differs from the one that it was written on, unless it's from an older work file, which didn't record that.
15. Nothing that an editor prints reaches the report.

## Other rules

### Exports
- An export is refused if it has another driver's rows, two names that would be printed the same, entries that overlap or one that has no length. So is a log with no entries, and a file whose first line isn't a full header, even if no rows follow. Receipts are told apart by number alone, so two vendors' receipts with one number are refused. A log may have holes, and may be longer than a week.
- A header that runs over several lines is refused, whatever commas its cells hold, if its later lines have a time with its UTC offset and enough commas to be a row. Stray quotes have then made headings of a row, which rule 1 doesn't allow.
- Names and places are compared as they look, in the exports, at the prompt and in a work file. Characters that can't be seen, the kind or number of spaces between words, and how an accent is encoded don't count. A look-alike letter from another alphabet does. Case counts in the name of an entry or a receipt, but not in a driver's name or a place. In a place, a line break or a tab counts as a space.

### Times, distances and matches
- All times are shown at the UTC offset of the log's first row. Times and gaps are shown rounded down to the second, and judged to the microsecond. The instant at which the status changes belongs to the new entry.
- The top speed is a whole number of miles an hour. Distances are straight lines, rounded down to whole miles, so a receipt from less than a mile away is never flagged. There's no other allowance for a wrong clock or position.
- A finding's second gap has a line of figures, at the prompt and in the report, exactly if it's out of reach.
- The entry that fits best is the one with the fewest miles off, where time outside the entry counts as the miles that the top speed covers in it. A driving entry runs from its location to the next entry's. If it ends the log, it's measured from where it began.
- An entry may have several receipts.

### The session
- A flag that the auditor dismisses stays in the report, marked as dismissed. An undo takes back the answer to a flag, and keeps the remark.
- If the answers end, a piped one can't be used, or a signal comes, at the question about a flag, the decision is kept and saved, and the flag is marked as not reviewed. It isn't asked about again unless the decision is undone.
- A receipt that's still open at the end, skipped or not, is listed as unexplained, and marked as not reviewed. `done` asks first, and Ctrl-D or the end of piped answers doesn't.
- Ctrl-D at a yes-or-no question backs out of it, as Ctrl-C does, and the receipt stays open. But at a terminal that can't draw prompts it ends the answers.
- Ctrl-C ends the session, with its report, if the answers are piped or it falls between two questions.
- A blank line can always be used: it leaves the menu, and a command or a yes or no is asked for again.
- At a terminal with no editor set, a remark is typed on one line. An empty remark removes the old one. Leaving the editor without an error counts as writing the remark again, even with no change.

### The work file
- A save also fails if the file has been removed, replaced or cut short, or its header has been changed, since the session began. If a piped answer to a flag can't be used, and saving its decision fails too, only the save is reported.
- An entry or a receipt is unchanged if its kind or status, times, place and position mean the same. Times are compared as instants, and positions as numbers. Neither where a drive ends nor a note's figures count as a change.
- While a decision is set aside, `undo` with its receipt's name is refused. When it stands again, it has its old place in the order. If its receipt is decided again, undoing that doesn't bring it back.
- While a receipt is gone, its remark isn't printed, and its skip keeps its place among the skips.
