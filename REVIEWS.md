# Reviews

## 2027-01-07, of 8cbb56a
One small bug. None was found in the two rules, the strikes or the contest's hours.

### What was tried
All of it was with the built program, on real files.
- 2,500 random stations gave the same entry and totals as a separately written model. They had ties, offsets down to 1 ms, hours across midnight, a leap day, FREQ on a band's edge, and comments that look like tags.
- 10,505 damaged copies of one log: cut at each byte, with each byte deleted, with zeros at each place, and with each length from 0 to 259.
- Odd times, offsets, headers, frequencies and file names, and control characters in a callsign.
- While watching: the folder replaced, removed and relinked, a log saved by halves or by renaming, the watcher's log rotated and locked, a deletion just before Ctrl-C, `nohup`, and a tiny terminal.
- Outputs that are links, pipes, full or closed, or another name for a log or each other.
- Ten kinds of large log, most with 120,000 contacts, sound and damaged. `--once` took under 2 s for each.

### Bug
**1. A callsign's length that stops just before a letter such as Ø isn't noticed.** Run `bandwatch s run.adi mult.adi --once` on these, in UTF-8:

    run.adi:  <CALL:7>SMØABC<QSO_DATE:8>20270109<TIME_ON:4>1200<BAND:3>20m<MODE:2>CW<EOR>
    mult.adi: <CALL:2>SMØABC<QSO_DATE:8>20270109<TIME_ON:4>1200<BAND:3>20m<MODE:2>CW<EOR>

- **The right answer** is `Warning: mult.adi: record 1 has an invalid CALL`, and no entry if one is asked for. NOTES.md says that a needed field "stopping in the middle of a word" gets a warning, and `<CALL:2>SM0ABC`, with a digit, does.
- **The program** reports 0 duplicates and no warning. Given such a record with its exchanges, it writes an entry that claims the callsign `SM`, and exits with 0. `<CALL:5>K1ABC-7` is likewise entered as `K1ABC`.

It should be rare, since it takes both a wrong length and an unusual callsign.

### For the owner to decide
Each of these was seen, and could hurt a user. The documents don't give the first four.
1. **An option that's given twice keeps only its last value.** `--received RST_RCVD --received SRX_STRING` writes an entry with no received RST, and exits with 0. It's an easy slip, since `--header` is meant to be repeated. `--start`, `--report` and `--cabrillo` do the same.
2. **Hours that take in no contact still give an entry.** With the wrong year in `--start` and `--end`, every line is `X-QSO:`. It exits with 0, and only the report lists them as outside.
3. **A log's contents twice over are entered twice.** After `cat run.adi run.adi`, each contact has two lines, with no warning or duplicate flag. Two LOGs that are links to one file are accepted too, though their contacts are flagged as duplicates.
4. **The screen can be sent into a log.** `bandwatch s run.adi mult.adi >> s/run.adi` adds the screen's lines to run.adi, although `--cabrillo -` refuses that.
5. **A forgotten position doesn't hold up the entry.** With mult.adi left off the command line, the entry lacks its contacts, the exit code is 0, and standard error is empty. Only the report's `Ignored` line shows it.

The rest have been settled as built, and are here because most of them now reach the entry, with no warning and an exit code of 0.

6. **A log that's cut between two records** gives an entry without the rest. So does `--once` during a save that has paused there.
7. **Damage that leaves sound ADIF drops a contact from the entry.** That was seen with a lost `<EOR>` between identical contacts, with a last record that has no readable tag, and with `<NAME:20>Bob<EOR>` and a line break before `<CALL:3>K2B`, where both contacts had the same minute, band, mode and exchanges.
8. **A length that's short by whole words shortens an exchange.** `<SRX_STRING:2>1A EMA` is entered as `1A`.
9. **A log that's written newest first can have a sound contact struck.** With 20m at 1200, then 20m and 40m both at 1210, the second 20m contact is `X-QSO:`.
10. **A log that wasn't named can be written over,** if it doesn't end in .adi or .adif, or `--report` is a link to it.
