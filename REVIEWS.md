# Reviews

## 2027-01-07, of 2576b96

Two bugs, both small. I found no wrong pair, flag or figure, and no panic. Below, `RUN` is `tmp/main sample/log.csv sample/receipts.csv --top-speed 65`.

### Bugs

**1. With no terminal, the editor's output ends up in the report.** A cron job or a script run over ssh has no terminal. `setsid` does the same:

    printf 'r\na\n' | TERM=xterm EDITOR=vim setsid -w RUN > report.txt

- **Right:** report.txt holds the report alone. README.md says "Only the report goes to standard output", and NOTES.md lets a piped `remark` open the editor.
- **Seen:** report.txt has about 10 KB of vim's screen and escape codes before `Receipt audit for Dana Ruiz`, and the exit code is 0. With `EDITOR=ed`, its first line is `129`. An editor that succeeds does it too. Run from a terminal, the report is clean.

**2. Saves go on succeeding after the work file has been written over in place.** Start `RUN --work week.work`, and save the remark `secret`. While the session runs, overwrite those six bytes of week.work with `XXXXXX`. Then type `a` twice, and end the answers.

- **Right:** the first `a` breaks off the session with exit code 1. NOTES.md says that a save "fails if FILE has been removed, replaced or written over since the session began".
- **Seen:** both matches are taken, and it exits with 0 and no warning. The next sitting is refused with `it's damaged`, so none of the work can be resumed. Four bytes written at offset 60 do the same. It takes another program changing the middle of the file, so it should be rare.

### For the owner to decide

I tried each of these, and each could hurt someone. All but the first follow README.md or NOTES.md.

- **Typing an entry's whole name in the terminal's menu can choose another entry.** With entries E1 to E42 and a receipt from the end of the week, `p`, then `E2` and Enter, matched it to E29. `E3` gave E38. The cursor and the reply do show that entry, and `pick E2` is exact. Should an exact name come first?
- **A remark can land on another week's receipt, with no warning.** I saved "Driver admits it" on R5, and opened the same work file with a later month's exports that use the same numbers. It was printed under the new R5's flag. A decision would have been set aside.
- **A remark drops out of the report, with no warning, if its receipt is renumbered.** If R5 has a remark and no decision, and becomes R55, nothing mentions either the remark or R5.
- **"(fits)" can be said of an impossible receipt.** One from Omaha at 09:46 "fits" E4, which left Walcott, about 270 miles away, at 09:45. Time along a drive isn't checked.
- **A far-off receipt from on-duty time can leave no trace of its distance.** Move R2 to Los Angeles and list it as unexplained, and the report has no finding and no miles for it.
- **A mile of error in a position flags the driver at a change of status.** A receipt at 21:00 from 41.272,-95.935 is flagged as `1 mile from the logged location, 0 min after it was logged`, though the truck had been logged at that same location since 15:00.
- **Already settled by the owner, and still so:** a receipts file cut at R5's `-9` loses R6 and flags the driver at 4,325 miles, and R5 under two numbers gives two flags.

### Also tried, with no bug found

- **Exports:** byte-order marks, CR LF and bare CR, ditto marks, repeated headings, an address on two lines, a file twice over, swapped files, NaN, the far side of the earth, the years 1 and 9999, and the largest top speed.
- **Sittings:** 300 random runs of skips, decisions, undos and remarks, split over sittings with wrong exports opened in between. Each gave the report of one sitting, and the order of my own model of the queue.
- **The work file:** 100 rounds of three sessions started at once and killed, a dangling link, an export given as the work file, and closed standard streams.
- **A real terminal, with prompts and without:** closing it or sending a signal at each kind of question, Ctrl-Z, a pasted remark, and vim. Also editors that write CR LF or Latin-1, remove their file or leave a process behind.
- **Size:** accepting 10,080 receipts against 10,080 entries, with `--work`, took 30 s, and reopening took 1.5 s.
