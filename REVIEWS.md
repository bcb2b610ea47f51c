# Reviews

## 2027-01-07, of 2576b96

Two bugs, both small. I found no wrong pair, flag or figure, and no panic. Below, `RUN` is `tmp/main sample/log.csv sample/receipts.csv --top-speed 65`.

### Bugs

**1. With no terminal, the editor's output ends up in the report.** A cron job or a script run over ssh has no terminal. `setsid` does the same:

    printf 'r\na\n' | TERM=xterm EDITOR=vim setsid -w RUN > report.txt

- **Right:** report.txt holds the report alone. README.md says "Only the report goes to standard output", and NOTES.md lets a piped `remark` open the editor.
- **Seen:** report.txt has about 10 KB of vim's screen and escape codes before `Receipt audit for Dana Ruiz`, and the exit code is 0. With `EDITOR=ed`, its first line is `129`. An editor that succeeds does it too. Run from a terminal, the report is clean.

**2. Saves go on succeeding after the work file has been written over in place.** Start `RUN --work week.work`, and save the remark `secret`. While the session runs, overwrite those six bytes of week.work with `XXXXXX`. Then type `a` twice, and end the answers.

- **Right:** the first `a` breaks off the session with exit code 1. NOTES.md says that a save "fails if FILE has been removed, replaced or written over since the session began".
- **Seen:** both matches are taken, and it exits with 0 and no warning. The next sitting is refused with `it's damaged`, so none of the work can be resumed. Four bytes written at offset 60 do the same. It takes another program changing the middle of the file, so it should be rare.

### For the owner to decide

I tried each of these, and each could hurt someone. All but the first follow README.md or NOTES.md.

- **Typing an entry's whole name in the terminal's menu can choose another entry.** With entries E1 to E42 and a receipt from the end of the week, `p`, then `E2` and Enter, matched it to E29. `E3` gave E38. The cursor and the reply do show that entry, and `pick E2` is exact. Should an exact name come first?
- **A remark can land on another week's receipt, with no warning.** I saved "Driver admits it" on R5, and opened the same work file with a later month's exports that use the same numbers. It was printed under the new R5's flag. A decision would have been set aside.
- **A remark drops out of the report, with no warning, if its receipt is renumbered.** If R5 has a remark and no decision, and becomes R55, nothing mentions either the remark or R5.
- **"(fits)" can be said of an impossible receipt.** One from Omaha at 09:46 "fits" E4, which left Walcott, about 270 miles away, at 09:45. Time along a drive isn't checked.
- **A far-off receipt from on-duty time can leave no trace of its distance.** Move R2 to Los Angeles and list it as unexplained, and the report has no finding and no miles for it.
- **A mile of error in a position flags the driver at a change of status.** A receipt at 21:00 from 41.272,-95.935 is flagged as `1 mile from the logged location, 0 min after it was logged`, though the truck had been logged at that same location since 15:00.
- **Already settled by the owner, and still so:** a receipts file cut at R5's `-9` loses R6 and flags the driver at 4,325 miles, and R5 under two numbers gives two flags.

### Also tried, with no bug found

- **Exports:** byte-order marks, CR LF and bare CR, ditto marks, repeated headings, an address on two lines, a file twice over, swapped files, NaN, the far side of the earth, the years 1 and 9999, and the largest top speed.
- **Sittings:** 300 random runs of skips, decisions, undos and remarks, split over sittings with wrong exports opened in between. Each gave the report of one sitting, and the order of my own model of the queue.
- **The work file:** 100 rounds of three sessions started at once and killed, a dangling link, an export given as the work file, and closed standard streams.
- **A real terminal, with prompts and without:** closing it or sending a signal at each kind of question, Ctrl-Z, a pasted remark, and vim. Also editors that write CR LF or Latin-1, remove their file or leave a process behind.
- **Size:** accepting 10,080 receipts against 10,080 entries, with `--work`, took 30 s, and reopening took 1.5 s.

## 2027-01-07, second review, of 0d43989

Two more bugs. The first loses a flag with no warning, though it takes an odd export. The code hasn't changed since the review above, so its two bugs are still open. `RUN` is as above.

### Bugs

**1. Two ditto marks make a receipt and its flag vanish, if the first one's row has an address on two lines.** Run the sample log at 65 mph with these receipts:

    driver,receipt,kind,time,place,latitude,longitude,notes
    Dana Ruiz,R4,fuel,2027-01-04T16:30:00-06:00,"15010 S Hwy 31
    Gretna NE",41.090,-96.250,"
    Dana Ruiz,R5,fuel,2027-01-04T22:15:00-06:00,Kearney NE,40.670,-99.084,"

- **Right:** the export is refused with `a quote joins this line to later rows`, as it is when the address is on one line, or else R5 is read and flagged. NOTES.md's first rule is that no receipt is lost, and this isn't one of the two faults that README.md says can go unnoticed.
- **Seen:** exit code 0, and no warning. The report has R4 alone, and no flag. The same in the sample log's rows E5 and E6 loses E6, so R5 is "not covered by the log" and isn't flagged.

**2. A signal loses the whole report if the dialogue goes to a pipe that's full.** A pager that's waiting for a key is such a pipe, and so is this:

    { echo a; yes '?' | head -200; } | timeout 3 RUN 2>&1 > report.txt | sleep 12

- **Right:** report.txt has R1's match. README.md says that if a signal stops the session, "it prints the report of the work so far". The pipe isn't closed, and the report doesn't go to it.
- **Seen:** the program ends by the signal about 5 s later, and report.txt is empty. Ctrl-C did the same with 500 receipts, piped answers and `2>&1 > report.txt | less`. It takes about 320 accepted receipts to fill the pipe, so it should be rare. With `--work`, the decisions were still in the work file.

### For the owner to decide

I tried each of these. Each follows a line of README.md or NOTES.md, or is shown to the auditor, but could hurt someone.

- **The same piped answers decide other receipts if no editor is set,** as under cron. With an editor, `r`, `a`, `x` matches R1 and leaves R2 unexplained. With none, `a` becomes R1's remark, and R1 is the unexplained one. Both exit with 0.
- **"Miles off" a drive can be far less than the distance from its route.** Move R3 to Ames (42.030,-93.620), 40 miles from the straight line that E4 drives, and the report says `(5 miles off)`. At 41.700,-93.620, 17 miles from it, it says `(fits)`. The report doesn't say that the figure is half a detour.
- **A flag that was left unanswered is never brought up again.** With `--work`, end the answers at R5's question. The next sitting goes on to R6, and says `No receipts are left to decide`, and `done` asks nothing. Only the report shows `not reviewed`.
- **An undo doesn't bring back the decision that a slip replaced.** Confirm R5's flag at 65 mph. Open the work file at 56 by mistake, decide R5, and undo that. Back at 65, the match and the confirmation are gone.
- **With no editor, `r` and Enter erases the receipt's remark for good.** The question says `or nothing for none`, but the same blank line at the numbered menu means going back.
- **Ctrl-C doesn't end a piped session while the editor is open.** It stops only the editor. The remaining answers are carried out, and the exit code is 0. NOTES.md says both that Ctrl-C ends a piped session, and that an editor that fails doesn't.
- **The editor's two `#` lines can end up in the remark,** and so in the report. Rewrapping the file with vim's `gggqG` does it, and so does typing at the end of the last line.
- **A direction mark counts in a name, though it can't be seen in the export.** With U+200E after it, `Dana Ruiz` is refused as another driver, a second `R5` gives a second flag, and `Kearney NE` sets R5's decision aside. The report shows the mark as U+FFFD. A zero-width space doesn't count.
- **An address on two lines is printed with U+FFFD for its line break,** which looks like damage in the report.
- **A valid export is refused for a note with many commas.** R4's quoted note had two lines, `pump 4` and a list of eight things. The message blames a quote. This is the other side of bug 1.

### Also tried, with no bug found

- **Findings:** 1,000 random weeks against my own calculation, with mixed UTC offsets, holes, receipts at a change of status, the date line, a leap day and the turn of a year. All 3,310 findings had the right verdict, entry and first-gap miles, and each receipt had the right day and time.
- **Cells:** 15 ways to write a time and 16 to write a number, among them decimal commas, `24:00` and a second of 60. Also empty rows, semicolons, and blank or repeated headings after a byte-order mark or blank lines. Each was read rightly or refused.
- **Options and paths:** any order, `=`, repeats, exports from pipes, `..` through a link, and names that are very long or aren't UTF-8. Also answers with a byte-order mark or CR LF.
- **The terminal:** typing ahead through a flag's question, 40 columns, a menu with no match or with 10,080 entries, `| tee`, `| less`, and Ctrl-Z or Ctrl-C inside the editor.
- **Signals:** in the middle of 10,080 piped answers, under `nohup`, and with an editor that has saved a draft or ignores the signal.
- **Size:** 50 receipts against 525,600 entries took 8 s, and 2,000 picks by name among 10,080 entries took 6 s.
