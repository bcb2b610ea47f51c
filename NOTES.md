# Notes

## Open questions about the spec
None.

## Rules that must always hold
1. No receipt is lost or counted twice: each row of an accepted export is one receipt or entry, so no whole row is lost inside another, and the report has each receipt matched to exactly one log entry, or lists it as unexplained.
2. Undoing a match puts the receipt and the entry back as they were, and disturbs no other match.
3. No driver is flagged for a receipt that's within reach in each of its gaps at the stated top speed, or for one from on-duty time.
4. No receipt from off-duty time goes unmentioned: it's flagged if it's out of reach in one of its gaps, and is otherwise a note, whatever it's matched to.
5. Every finding names its receipt and its entry, and both exist when the report is printed. A receipt has at most one finding, whose figures are those between the receipt and the starts of that entry and the next.
6. No entry fits a receipt better than the one that's proposed.
7. The report's pairs, answers to flags and remarks are the ones that the auditor gave.
8. Nothing that's piped after a line that can't be used changes the report.
9. The report names every receipt that the log doesn't cover as not covered, and no other.
10. With a work file, and the same exports and top speed, whole commands split over several sittings give the same report as in one.
11. A saved decision counts exactly if none of the four reasons applies: its receipt is gone, its receipt has changed, the log has changed, or its flag has changed. Otherwise the report lists it as set aside, with the first that does, until its receipt is decided again. Nothing else takes it out of the work file.
12. However a session is stopped, even by a kill, its work file opens again, and lacks at most the command that was in hand.
13. A work file that's refused is left untouched, and a refused option or export neither creates nor changes one.
14. A skip changes no pair, no answer to a flag and no remark.
15. Skipping again and again brings up every open receipt before any comes up twice.
16. A remark is marked exactly while its receipt differs from the one that it was written on, unless it's from an older work file, which didn't record that.
17. The same piped answers give the same report, whatever editor is set, and nothing that an editor prints reaches the report.

## Other rules
- A finding's second gap has a line of figures, at the prompt and in the report, exactly if it's out of reach.
- Distances are straight lines, rounded down to whole miles, so a receipt from less than a mile away is never flagged. There's no other allowance for a wrong clock or position.
- A receipt from on-duty time, or from a hole in the log, isn't a finding, however far off it is.
- The instant at which the status changes belongs to the new entry.
- A finding always names the entry that covers the receipt's time, even if the auditor matches the receipt to another.
- A flag that the auditor dismisses stays in the report, marked as dismissed. An undo takes back the answer to a flag, and keeps the remark.
- An entry may have several receipts.
- The proposed entry is the one with the fewest miles off, where time outside the entry counts as the miles that the top speed covers in it. A driving entry runs from its location to the next entry's, and its miles off are half the detour to the receipt. If it ends the log, it's measured from where it began. "Fits" doesn't check the time along a drive. A tie goes to the entry that covers the receipt's time, and then to the earlier one. The menu is in the same order.
- The prompt shows the earliest open receipt that has never been skipped, or else the open one whose last skip was longest ago. Deciding a receipt, or undoing that, doesn't change whether or when it was skipped.
- A receipt that's still open at the end, skipped or not, is listed as unexplained, and marked as not reviewed. `done` asks first, and Ctrl-D or the end of piped answers doesn't.
- Ctrl-D at a yes-or-no question backs out of it, as Ctrl-C does, and the receipt stays open. But at a terminal that can't draw prompts it ends the answers. If the answers end, a piped one can't be used, or a signal comes, at the question about a flag, the decision is kept and the flag is marked as not reviewed.
- A blank line can always be used: it leaves the menu, and a command or a yes or no is asked for again.
- Ctrl-C ends the session, with its report, if the answers are piped or it falls between two questions. Any signal can lose the report while standard error is a full pipe.
- A session is only saved with `--work FILE`. Each decision, undo, remark and skip is in FILE before the next command is read or the report is printed. So is a decision whose flag was left unanswered, and the flag isn't asked about again unless it's undone.
- A save that fails breaks off the session, and the report has that last command. It also fails if FILE has been removed, replaced or cut short, or its header has been changed, since the session began. It may not notice that the middle of FILE was written over. If a piped answer to a flag can't be used, and saving its decision fails too, only the save is reported.
- A work file is refused if it isn't one, is empty, cut short or damaged, is another driver's, is in use under any name, or can't be read, written or created. Drivers' names are compared as in the exports.
- A row is unchanged if its kind or status, times, place and position mean the same. Times are compared as instants, and positions as numbers. Places are compared as drivers' names are, so case doesn't count, and a line break or a tab counts as a space. Where a drive ends isn't part of its row.
- The log has changed for a decision if the entry that it's matched to, or that covered its time, is gone or changed, or an entry now covers its time where none did.
- A flag has changed if it's gained or lost, or its lines of figures read differently, top speed included. A note's figures don't count.
- While a decision is set aside, its receipt is open, so `undo` with that receipt's name is refused. It stands again, in its old place in the order, once no reason applies. Deciding the receipt again replaces it for good, even if that's undone.
- A remark stays with the receipt's number whatever changes. It isn't printed while the receipt is gone. Leaving the editor without an error counts as writing it again, even with no change.
- A skip stays with the receipt's number too, and keeps its place among the skips while the receipt is gone. Skipping a receipt doesn't replace a decision on it that's set aside.
- An export is refused if it has another driver's rows, two names that would be printed the same, entries that overlap or one that has no length. So is a log with no entries, and a file whose first line isn't a full header, even if no rows follow. A log may have holes, and may be longer than a week.
- Receipts are told apart by number alone, so two vendors' receipts with one number are refused.
- Names are compared as they look, in the exports and at the prompt. Characters that can't be seen, direction marks among them, the kind or number of spaces between words, and how an accent is encoded don't count. Case does, except in the driver's name, and so does a look-alike letter from another alphabet.
- A header that runs over several lines is also refused, whatever commas its cells hold, if its later lines have a time with its UTC offset and enough commas to be a row. Stray quotes have then made headings of a row, which rule 1 doesn't allow.
- All times are shown at the UTC offset of the log's first row. Times and gaps are shown rounded down to the second, and judged to the microsecond.
- The top speed is a whole number of miles an hour.
- At a terminal with no editor set, a remark is typed on one line. An empty remark removes the old one.
