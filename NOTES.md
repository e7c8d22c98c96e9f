# Notes

## Open questions about the spec
None.

## Rules that must always hold
1. A contact is flagged as a band change exactly when its band differs from its position's previous contact, and fewer than ten corrected minutes have passed since that position's last band change.
2. A contact is flagged as a duplicate exactly when another position has already logged the same callsign (ignoring case and surrounding spaces) on the same band and mode.
3. Saving a log again never raises the same flag twice.
4. Deleting a contact withdraws every flag that depended on it.
5. A temporary copy is never treated as a log.
6. Nothing goes unchecked in silence: the captain is told of every log and record that couldn't be read.
7. The watcher never changes a position's log, and never writes to an output that's named like one. The Cabrillo entry is an output too.
8. Once the final report, the watcher's own log and any entry that was asked for are written, it exits with 0, whatever became of the screen.
9. An entry has every contact of every log exactly once, on one line. If a contact can't be written or a log has a warning, there's no entry.
10. Among the contacts that an entry keeps, none is an early band change, and each struck one would be if it alone were put back.
11. Editing only an exchange changes no flag.
12. No `QSO:` line is for a contact outside the contest.
13. The contest's hours change no flag.
14. No value on the command line is dropped in silence.

## Other rules
**Contacts**
- Logs are ADIF. The captain names them at startup, and no other file is read.
- A record needs CALL, QSO_DATE, TIME_ON, MODE, and BAND or else FREQ. One that lacks any is left out of both rules, with a warning.
- So is a record that has lost its `<EOR>`, together with any that it runs into. That shows as two values for one of those fields. The same value twice counts once.
- So is a record in which a stated length is wrong. That shows as one of those fields stopping in the middle of a word or holding a `<`, or as any value that takes in `<EOR>` or one of their tags, and then either isn't followed by a tag or holds both CALL and TIME_ON. The records after it are still read.
- A field stops in the middle of a word if more of a character follows it, or a letter or digit of any script does before the next space or tag, as in `SMØABC` or `K1ABC-7`. It doesn't if it ends in a space, or `//` comes straight after it. A field that the rules need also does if a single `/` comes straight after it.
- Four or more zero bytes in a row, as a power cut leaves, are reported as an unfinished record. So are four or more 0xFF bytes, and each record whose `<EOR>` is in UTF-16, in either byte order. That's so even inside a value, and the records after them are still read. A log with no other `<EOR>` or `<EOH>` is reported as not ADIF.
- Sound ADIF is believed, even where damage has left it so. That can hide a contact with no warning: a wrong length that takes in part of the next record and ends just before a tag, a lost `<EOR>` between identical contacts, or a last record with no readable tag.
- Modes match ignoring case, and USB and LSB count as SSB. SUBMODE isn't compared.
- Contacts are taken in order of corrected time. A tie goes by the logs' names, and within one log by its order, even if that log was written newest first.

**Flags**
- No position is exempt from the band-change rule, and each has its own ten minutes.
- A position's first contact starts its ten minutes. A flagged band change starts a new ten minutes, like any other.
- Only the later of two duplicates is flagged, and it names the earliest match at another position. A repeat within one position isn't flagged.
- A flag is about two contacts: the flagged one and its cause, which is the arrival on the band or the contact repeated. If either is deleted, or its time, callsign, band or mode is edited, the flag is withdrawn. If the rule is still broken, that's a new flag.
- A withdrawn flag that applies again is logged as "restored", with its old number.
- Flags are remembered and numbered for one run. A restart raises the standing ones again, further down the same log file.

**Changes**
- New contacts are checked about 0.2 s after they're written. A change that Linux doesn't report, as on a network share, takes up to 2 s more.
- While watching, a log that seems unchanged isn't reread. So an unreported change that leaves the file's size and time as they were is found with the next change, or when the watcher stops.
- `--once` reads each log once, as startup does, and doesn't wait for a save. If one has paused between two records, the report lacks the rest, with no warning.
- A save that deletes or edits a contact takes effect, as a whole, once the same contacts have been absent for 2 s. That's 10 s if the file is cut short, empty or missing, or isn't known to be closed. Catching half of a later save doesn't restart that wait.
- A log that stays missing has lost its contacts. One that can't be read keeps them. Both get a warning.
- A log may be a link, but not to a file outside the folder. At startup, a log that can't be looked up, like that one, makes the watcher exit with 1, since it can't be told from the outputs. Later it's a log that can't be read, and an output isn't written while the link ends in that output's file name.
- At startup, a link that leaves the folder is reported before any clash among the outputs or the LOGs.
- Other .adi and .adif files in the folder are listed as ignored, on a terminal and in the report, in case a position was forgotten.

**Outputs**
- The watch has no set hours, and goes on until the watcher is stopped.
- SIGTERM and SIGHUP stop the watcher as Ctrl-C does. It reads every log again, and waits up to 15 s for saves under way. A log counts as being saved for 10 s after it changes, unless it's whole and known to be closed. Even then it does for 10 s after it's seen to lose a contact, by a deletion, an edit or half of a save, and even if the contact comes back. One that still does at the end gets a warning. A second Ctrl-C kills it, and leaves the interim report.
- `--once` adds nothing to the watcher's own log. `--log` then only names a file that no other output may be.
- The log file is added to, and the report is replaced. If either can't be written at startup, the watcher exits. Later it warns and keeps trying, and exits with 1 if it still can't at the end.
- An output isn't written if it's one of the logs under any name, or a link to a missing file. While a log links to a missing file, nor is an output that would be a new file in the folder. At startup that's a mistake on the command line, and later it's an output that can't be written.
- If standard output isn't a terminal, it gets a line for each change. Closing it doesn't stop the watch, and nor does leaving it unread, as after Ctrl-S. It catches up when it's read again. If it's still unread when the watcher stops, it gets up to 4 s, and the rest is dropped.

**The Cabrillo entry**
- An exchange field has a wrong length if it holds a `<`, or stops in the middle of a word, as `EU` does in `EU-005`. Two values differ unless they're the same byte for byte.
- Text after an exchange is a comment, as it is after a callsign.
- A FREQ with a wrong length counts as not a number.
- Spaces around a name in `--sent` or `--received` are ignored.
- A header is TAG and a colon, and then a space before any text. It can't have a control character, other than a tab. The tags that the watcher writes itself are START-OF-LOG, CALLSIGN, QSO, X-QSO and END-OF-LOG.
- `--cabrillo -` is refused if standard output is one of the LOGs or another output.
- If the entry can't be saved or printed, the report says `No entry was written`, and why.
- The entry is written before the report. If the report then can't be written, the entry stays, and the exit code is 1.
- A file that's listed as ignored isn't a warning, and doesn't hold up the entry.

**The contest's hours**
- A contact is outside the contest if its corrected time is before the minute of `--start`, or after the minute of `--end`. The last minute includes any fraction of its last second.
- A contact outside the contest plays no part in which others are struck, as rule 10 requires. So a position's ten minutes start with its first contact inside the contest, whichever band it warmed up on.
- `24:00` isn't a time. Midnight is `00:00` of the next day.
