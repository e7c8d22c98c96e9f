# Notes

## Open questions about the spec
- **Does a position's first contact start its ten minutes?** The exact rule counts from "that position's last band change", and at first there has been none. But the spec also calls it a problem to leave a band "less than ten minutes after arriving on it". The first contact counts as a band change here, since a missed flag costs the station more than a spare one.
- **Are some positions exempt?** The spec mentions "a run or multiplier position", but its exact rule names no kinds. Every position is held to the rule, each with its own ten minutes.
- **What format are the logs in?** The spec doesn't say. They're read as ADIF (.adi), which logging programs have in common.
- **How is a temporary copy told from a log?** No pattern of names can do that: `run2.adi` could be either. So the captain names the logs at startup, and no other file is ever read.
- **When is the contest over?** When the captain stops the watcher.

## Rules that must always hold
1. A contact is flagged as a band change exactly when its band differs from its position's previous contact, and fewer than ten corrected minutes have passed since that position's last band change.
2. A contact is flagged as a duplicate exactly when another position has already logged the same callsign (ignoring case and surrounding spaces) on the same band and mode.
3. Saving a log again never raises the same flag twice.
4. Deleting a contact withdraws every flag that depended on it.
5. A temporary copy is never treated as a log.
6. Nothing goes unchecked in silence: the captain is told of every log and record that couldn't be read.
7. The watcher never changes a position's log.
