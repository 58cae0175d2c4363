# Notes

## Open questions
- **Which database is it?** SPEC.md names none. The policy below is a plain leveled one, with defaults like RocksDB's. A database that slows writers gradually, sizes its levels dynamically or merges tombstones early will behave differently.
- **What does the application do while it waits?** SPEC.md doesn't say. Here its writes queue up, and go in as soon as they can, so a stall lasts until the queue is empty. An application that gives up on writes would recover sooner.
- **Does a half-written output count in full?** Here it does, from the moment that its job starts, so that two jobs can't count on the same room. Peak space may therefore be a little above what the disk would show.
- **Should a thin random stream be given actual keys?** Here it's averaged over its whole range, which can predict too much merging, and stalls that wouldn't happen (README.md has the size of it). Drawing keys from a fixed seed would keep the gaps between them, but a forecast would be one sample and not an average.
- **Does rule 8 cover a phase that's refused?** Here it doesn't. The check for overflow counts on the disk being busy throughout, so 100 days at 1 TiB a second is refused, while its two halves run. The alternatives are to refuse the parts too, or to run such a phase on a copy and refuse it only when a total does overflow.
- **Should a level that lacks room try a smaller merge?** Here it waits, so a disk can be reported full for good with some space still free, such as 2 GB of 100. A database that looks for one may keep going for longer.
- **Do small files have to be quick?** SPEC.md gives no sizes or speeds. A level is one list, which each merge shifts, so a run slows sharply once a level has a few hundred thousand files. A list in chunks would cure that, at some cost to ordinary runs.

## Rules that must always hold
1. No file takes part in two merges at once.
2. Files below the first level never overlap in key range within a level.
3. A merge starts only if there's room for its output while its inputs still exist, and the disk never holds more than it can.
4. No write is lost, and merging never changes which keys have a value.
5. Readers and background work together never get more than the disk's speed, and neither is denied its share.
6. The report hides nothing: the disk was never fuller than the peak, and every second that left writes waiting is in a stall.
7. A key that only sequential streams touch has a value exactly when its last entry was a write, wherever the buffers happen to end.
8. Running a phase in parts gives the same result as running it whole.

## Other rules
- Time passes in whole seconds. A second's writes arrive at its start, stream by stream, and a wait that's over by its end isn't a stall.
- There are two write buffers. Writes wait when one is full and the other hasn't been flushed yet. A buffer that isn't full is never flushed.
- A stall is blamed on the disk's speed only if flushes have lost no time to merges since they were last up to date. Otherwise it's blamed on what last held one up, even if that has just cleared.
- Overwritten entries still count toward filling a buffer.
- Sizes are averages over all the keys that random streams might choose, so the same input always gives the same result.
- Neighboring keys whose entries are both left to chance share one figure if their chances are within a billionth. Each merge may round them by that much again.
- Each file's size is rounded to a byte. So sparse existing data that would fill the disk to within half a byte a file may be refused.
- A flush costs the bytes that it writes, and a merge those that it reads and writes. A lone file that would come out unchanged moves down for free, but still needs room. A write-ahead log isn't counted.
- A flush gets room and disk time before any merge. Running merges share the remaining time evenly. Shares are rounded up to a byte, and the newest merges make up the difference.
- Reads that miss their second are counted and dropped. Readers want the same bytes however many files there are.
- The level that's the most times over its target merges first. Level 0 merges all of its files at once, one merge at a time. A deeper level's files take turns in key order, in rounds that end where the level did when they began.
- A merge holds all the keys between its inputs' first and last in the level that it writes to, gaps included. A file that a running merge is in the way of is passed over, and if a later one goes instead, it waits for the next round.
- If a level's next merge has no room, that level waits, and doesn't look for a smaller one. A merge that was refused room counts as a shortage until the next job ends.
- A merge's output file ends early so as not to overlap more than 25 files of the next level.
- Tombstones are dropped by a merge whose keys no deeper file overlaps. They don't make a merge due, so deleted data can stay for as long as the database is quiet.
- A rate or a disk speed that a scenario leaves out is 0.
- Sizes and rates may be up to 2^56, and there may be up to 64 levels. A phase is refused if its rates could take a running total past 2^63 - 1.
