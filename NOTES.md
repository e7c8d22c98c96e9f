# Notes

## Open questions about the spec
None.

## Rules that must always hold
1. A contact is flagged as a band change exactly when its band differs from its position's previous contact, and fewer than ten corrected minutes have passed since that position's last band change.
2. A contact is flagged as a duplicate exactly when another position has already logged the same callsign (ignoring case and surrounding spaces) on the same band and mode.
3. Saving a log again never raises the same flag twice.
4. Deleting a contact withdraws every flag that depended on it.
5. A temporary copy is never treated as a log.
6. Nothing goes unchecked in silence: the captain is told of every log and record that couldn't be read.
7. The watcher never changes a position's log, and never writes to an output that's named like one. The Cabrillo entry is an output too.
8. Once the final report, the watcher's own log and any entry that was asked for are written, it exits with 0, whatever became of the screen.
9. An entry has every contact of every log exactly once, on one line. If a contact can't be written or a log has a warning, there's no entry.
10. Among the contacts that an entry keeps, none is outside the contest or an early band change, and each struck one would be an early band change if it alone were put back.
11. Neither the contest's hours nor an edit to only an exchange changes any flag.
12. No value on the command line is dropped in silence.

## Other rules
**Reading a log**
- A record needs CALL, QSO_DATE, TIME_ON, MODE, and BAND or else FREQ. One that lacks any is left out of both rules, with a warning.
- So is a record that has lost its `<EOR>`, together with any that it runs into. That shows as two values for one of those fields. In any field, two values differ unless they're the same byte for byte, and the same value twice counts once.
- A value has a wrong length if it holds a `<`, or stops in the middle of a word. It stops there if more of a character follows it, or a letter or digit of any script does before the next space or tag, as in `SMØABC` or `EU-005`, unless it ends in a space or `//` comes straight after it. A field that the rules need also stops there if a single `/` comes straight after it.
  - In a field that the rules need, that leaves the record out, with a warning. In an exchange, it means that the contact can't be written. In a FREQ that only the entry uses, it counts as not a number.
  - A record is also left out if any of its values takes in `<EOR>` or a needed field's tag, and then either isn't followed by a tag or holds both CALL and TIME_ON. The records after it are still read.
- A run of zero or 0xFF bytes, and each record whose `<EOR>` is in UTF-16 of either byte order, is reported as an unfinished record. That's so even inside a value, and the records after it are still read. A log with no other `<EOR>` or `<EOH>` is reported as not ADIF.
- Modes match ignoring case, and USB and LSB count as SSB. SUBMODE isn't compared.
- Other .adi and .adif files in the folder are listed as ignored, on a terminal as well as in the report.

**Flags**
- No position is exempt from the band-change rule. A flagged band change starts a new ten minutes, like any other.
- A flag is about two contacts: the flagged one and its cause, which is the arrival on the band or the contact repeated. If either is deleted, or its time, callsign, band or mode is edited, the flag is withdrawn. If the rule is still broken, that's a new flag.
- A withdrawn flag that applies again is logged as "restored", with its old number.
- Flags are remembered and numbered for one run. A restart raises the standing ones again, further down the same log file.

**Changes**
- New contacts are checked about 0.2 s after they're written. A change that Linux doesn't report, as on a network share, takes up to 2 s more. If it also leaves the file's size and time as they were, it's found with the next change, or when the watcher stops.
- A save that deletes or edits a contact takes effect as a whole. It gets the wait of 10 s, and not 2 s, if the file is cut short, empty or missing, or isn't known to be closed. Catching half of a later save doesn't restart that wait.
- A log that stays missing has lost its contacts.

**Stopping**
- SIGTERM and SIGHUP stop the watcher as Ctrl-C does, and it reads every log again. A second Ctrl-C kills it, and leaves the interim report.
- A log counts as being saved for 10 s after it changes, unless it's whole and known to be closed. Even then it does for 10 s after it's seen to lose a contact, by a deletion, an edit or half of a save, and even if the contact comes back. One that still does when the wait ends gets a warning.

**Paths**
- At startup, a log that can't be looked up makes the watcher exit with 1, since it can't be told from the outputs. A link that leaves the folder is reported before any clash among the outputs or the LOGs.
- An output isn't written if it's one of the logs under any name, or a link to a missing file. While a log links to a missing file, nor is an output that would be a new file in the folder. At startup that's a mistake on the command line, and later it's an output that can't be written.
- `--cabrillo -` is refused if standard output is one of the LOGs or another output.
- With `--once`, `--log` only names a file that no other output may be.

**Outputs**
- The watcher's own log is added to, and the report is replaced. If either can't be written at startup, the watcher exits. Later it warns and keeps trying, and exits with 1 if it still can't at the end.
- If standard output isn't a terminal, it gets a line for each change. Closing it doesn't stop the watch, and nor does leaving it unread, as after Ctrl-S. It catches up when it's read again. If it's still unread when the watcher stops, it gets up to 4 s, and the rest is dropped.
- The entry is written before the report. If the entry can't be saved or printed, the report says `No entry was written`, and why. If the report can't be written, the entry stays, and the exit code is 1.

**The entry's options**
- Spaces around a name in `--sent` or `--received` are ignored.
- A header is TAG and a colon, and then a space before any text. It can't have a control character, other than a tab. The tags that the watcher writes itself are START-OF-LOG, CALLSIGN, QSO, X-QSO and END-OF-LOG.
- `24:00` isn't a time. Midnight is `00:00` of the next day.
