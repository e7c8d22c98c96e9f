# Reviews

## 2027-01-07, of 8cbb56a
One small bug. None was found in the two rules, the strikes or the contest's hours.

### What was tried
All of it was with the built program, on real files.
- 2,500 random stations gave the same entry and totals as a separately written model. They had ties, offsets down to 1 ms, hours across midnight, a leap day, FREQ on a band's edge, and comments that look like tags.
- 10,505 damaged copies of one log: cut at each byte, with each byte deleted, with zeros at each place, and with each length from 0 to 259.
- Odd times, offsets, headers, frequencies and file names, and control characters in a callsign.
- While watching: the folder replaced, removed and relinked, a log saved by halves or by renaming, the watcher's log rotated and locked, a deletion just before Ctrl-C, `nohup`, and a tiny terminal.
- Outputs that are links, pipes, full or closed, or another name for a log or each other.
- Ten kinds of large log, most with 120,000 contacts, sound and damaged. `--once` took under 2 s for each.

### Bug
**1. A callsign's length that stops just before a letter such as Ø isn't noticed.** Run `bandwatch s run.adi mult.adi --once` on these, in UTF-8:

    run.adi:  <CALL:7>SMØABC<QSO_DATE:8>20270109<TIME_ON:4>1200<BAND:3>20m<MODE:2>CW<EOR>
    mult.adi: <CALL:2>SMØABC<QSO_DATE:8>20270109<TIME_ON:4>1200<BAND:3>20m<MODE:2>CW<EOR>

- **The right answer** is `Warning: mult.adi: record 1 has an invalid CALL`, and no entry if one is asked for. NOTES.md says that a needed field "stopping in the middle of a word" gets a warning, and `<CALL:2>SM0ABC`, with a digit, does.
- **The program** reports 0 duplicates and no warning. Given such a record with its exchanges, it writes an entry that claims the callsign `SM`, and exits with 0. `<CALL:5>K1ABC-7` is likewise entered as `K1ABC`.

It should be rare, since it takes both a wrong length and an unusual callsign.

### For the owner to decide
Each of these was seen, and could hurt a user. The documents don't give the first four.
1. **An option that's given twice keeps only its last value.** `--received RST_RCVD --received SRX_STRING` writes an entry with no received RST, and exits with 0. It's an easy slip, since `--header` is meant to be repeated. `--start`, `--report` and `--cabrillo` do the same.
2. **Hours that take in no contact still give an entry.** With the wrong year in `--start` and `--end`, every line is `X-QSO:`. It exits with 0, and only the report lists them as outside.
3. **A log's contents twice over are entered twice.** After `cat run.adi run.adi`, each contact has two lines, with no warning or duplicate flag. Two LOGs that are links to one file are accepted too, though their contacts are flagged as duplicates.
4. **The screen can be sent into a log.** `bandwatch s run.adi mult.adi >> s/run.adi` adds the screen's lines to run.adi, although `--cabrillo -` refuses that.
5. **A forgotten position doesn't hold up the entry.** With mult.adi left off the command line, the entry lacks its contacts, the exit code is 0, and standard error is empty. Only the report's `Ignored` line shows it.

The rest have been settled as built, and are here because most of them now reach the entry, with no warning and an exit code of 0.

6. **A log that's cut between two records** gives an entry without the rest. So does `--once` during a save that has paused there.
7. **Damage that leaves sound ADIF drops a contact from the entry.** That was seen with a lost `<EOR>` between identical contacts, with a last record that has no readable tag, and with `<NAME:20>Bob<EOR>` and a line break before `<CALL:3>K2B`, where both contacts had the same minute, band, mode and exchanges.
8. **A length that's short by whole words shortens an exchange.** `<SRX_STRING:2>1A EMA` is entered as `1A`.
9. **A log that's written newest first can have a sound contact struck.** With 20m at 1200, then 20m and 40m both at 1210, the second 20m contact is `X-QSO:`.
10. **A log that wasn't named can be written over,** if it doesn't end in .adi or .adif, or `--report` is a link to it.

## 2027-01-07, a second review, of cb37412
The code is the same as for the review above, whose bug and gaps still stand. This one looked elsewhere, mostly at the live watch, and found one more small bug.

### What was tried
All of it was with the built program, on real files.
- 300 watches in which four positions saved at the same time, in place, by renaming, by removing and through a link, with pauses halfway. The watcher's log and the final report matched a separately written model. No flag was raised twice, or withdrawn by a save that changed nothing.
- Floods of writes, temporary files and subfolders beside the logs. New contacts were still flagged in 0.2 s.
- While watching: the folder's parent moved or relinked, the outputs' folder removed or moved, two logs swapped, the folder replaced 25 times, and the watcher frozen for 12 s.
- Ctrl-C during startup, two watchers at once, two entries written at once with one run killed, and a limit on file size that stops a write halfway.
- Watching 120,000 contacts, in 2 logs and in 100. A new contact was flagged in about 0.7 s, with about 300 MB in use. 100,000 reasons for no entry all reached the report and standard error.
- 60,000 spellings of FREQ, compared with exact arithmetic. Headers and trailers that look like tags, a log inside a comment, and other formats inside a log.
- Options in other orders, odd names and spellings for FOLDER and the outputs, and another time zone.

Not tried: a real network share, or files that the user may not read.

### Bug
**1. If a second program touches a log during a save, stopping doesn't wait for the save, and the final report lacks contacts with no warning.** In bash, with an empty folder s:

    A='<CALL:3>K1A<QSO_DATE:8>20270109<TIME_ON:4>1200<BAND:3>20m<MODE:2>CW<EOR>'
    B='<CALL:3>K2B<QSO_DATE:8>20270109<TIME_ON:4>1205<BAND:3>40m<MODE:2>CW<EOR>'
    echo "$A$B" > s/run.adi
    bandwatch s run.adi & sleep 1
    { echo "$A"; touch s/run.adi; sleep 1; kill $!; sleep 3; echo "$B"; } > s/run.adi

- **The right answer** is 2 contacts and 1 early band change, as it is without the `touch`. The save only writes the same contacts again, takes 4 s, and has the log open throughout. NOTES.md says that stopping "waits up to 15 s for saves under way", and gives 10 s to a log that isn't known to be closed.
- **The program** withdraws the flag, and exits with 0 before the save ends. The final report has 1 contact, 0 early band changes and no warning. Opening the log for writing and closing it, with nothing written, does the same as `touch`. Without the `kill`, the flag is withdrawn and then restored.

It should be rare, since the save also has to pause between two records for over 2 s. Running `--once` afterwards gives the right report.

### For the owner to decide
Each of these was seen, and could hurt a user. The numbers go on from the list above.

11. **Contacts in the middle of a log can be lost with no warning.** NOTES.md says that sound ADIF is believed, but its examples don't show how much that covers. A record that's added in UTF-16, as XML or as a Cabrillo line is taken for a comment. So is damage that isn't zeros: with 512 bytes of 0xFF at each of 1,882 places in a log of 20 contacts, 1,064 gave an entry and exit code 0. The first of those had 16 contacts.
12. **A run of edits holds up a position's new contacts for as long as it lasts.** Each edit of another contact starts the wait again. In a log that's kept open, with a callsign corrected every 8 s, a new duplicate wasn't flagged for 66 s, and there was no warning.
13. **A new flag can be missing from a full screen.** "Newest" goes by the contact's time, and not by when the flag was raised. With 30 flags from 13:00 on, an early band change that was then added at 12:41 changed only the counts. A log that arrives late, or a corrected contact, would meet this.
14. **Two runs share the default outputs, with no warning.** If the entry is written while the watcher is still running, stopping the watcher replaces that report, and the list of struck contacts is gone. Two watchers each log their own "flag 1" in one file.
15. **A flag's number can differ in the report of `--once`,** which adds nothing to the watcher's log, even with `--log`. So after the check that README.md suggests, flag 1 in the report may be flag 2 in the log.
16. **A mode that's logged as `PH`, `RY` or `CW-R` is entered as `DG`,** with no warning. That's as the ticket asked, and they aren't ADIF's modes, but the first two are Cabrillo's own.
17. **An invisible character in a callsign goes into the entry.** `K1A` with U+200B after it, as pasting can leave, has no warning, and isn't a duplicate of `K1A`.
18. **A LOG that links to `../s/real.dat`, in folder s, is refused with exit code 1,** though the file is inside the folder. The message tells the captain to edit package.stet. An absolute link to the same file works.
