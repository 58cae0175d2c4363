# Notes

## Rules that must always hold
These hold for a cleanup's merges too, and however the disk's size changes.

1. No file takes part in two merges at once.
2. Files below the first level never overlap in key range within a level.
3. A merge starts only if there's room for its output while its inputs still exist, and the disk never holds more than it can.
4. No write is lost, and merging never changes which keys have a value.
5. Readers and background work together never get more than the disk's speed, and neither is denied its share.
6. The report hides nothing: the disk was never fuller than the peak, and every second that left writes waiting is in a stall.
7. A key that only sequential streams touch has a value exactly when its last entry was a write, wherever the buffers happen to end.
8. If a phase isn't refused, running it in parts gives the same result as running it whole.
9. A cleanup never changes the live bytes, apart from rounding. When it's done, its range has no dead bytes, unless an entry for its keys was flushed since it began.
10. Asking for the space, the report, a snapshot or the files never changes or loses a simulation. If there's too little memory to answer, only the question fails.
11. Setting the disk's size changes no file and stops no job. A size below the room in use is refused, and that room includes the whole output of each running job. A size that's refused, or that the disk already has, changes nothing.
12. A process with one simulation stays within a quarter above its memory limit, plus 32 MiB, apart from the calling program's own memory.

## Other rules
These are the ones that neither SPEC.md nor README.md gives.

### Writes and stalls
- Time passes in whole seconds. A second's writes arrive at its start, stream by stream in the order that they're listed, and are accepted in that order. A wait that's over by the second's end isn't a stall.
- There are two write buffers, and overwritten entries still count toward filling one. A buffer that isn't full is never flushed. Writes wait when one is full and the other hasn't been flushed yet.
- Writes that have to wait queue up, and go in as soon as they can, so a stall lasts until the queue is empty. An application that gives up on writes would recover sooner.
- A stall is blamed on the disk's speed only if flushes have lost no time to merges since they were last up to date, and none was waiting on a full disk when its size changed. Otherwise it's blamed on what last held one up, even if that has just cleared.

### The disk
- A flush costs the bytes that it writes, and a merge those that it reads and writes. A lone file that would come out unchanged moves down for free, but still needs room. A write-ahead log isn't counted.
- A flush gets room and disk time before any merge. Running merges share the remaining time evenly. Shares are rounded up to a byte, and the newest merges make up the difference.
- Reads that miss their second are counted and dropped. Readers want the same bytes however many files there are.
- A merge that was refused room, even a cleanup's, counts as a shortage until the next job ends or the disk's size changes. After that it only counts if it's refused again.
- The caller says "Disk first full" if a scenario has cleanups or changes the size, and otherwise "Disk full for good". A phase that gives the size that the disk already has isn't a change.

### Merges
- The level that's the most times over its target merges first. Level 0 merges all of its files at once, one merge at a time. A deeper level's files take turns in key order, in rounds that end where the level did when they began.
- A merge holds all the keys between its inputs' first and last in the level that it writes to, gaps included. If a file is passed over because a merge is in its way, and a later one goes instead, it waits for the next round.
- A merge's output file ends early so as not to overlap more than 25 files of the next level.
- Tombstones are dropped by a merge whose keys no deeper file overlaps.

### Cleanups
- A cleanup begins as soon as a second is running and those before it have ended, even if its first merge has to wait.
- It goes down the levels, one merge at a time, and never goes back. If any level 0 file overlaps its range, it first merges all of level 0.
- In each deeper level it takes the files that overlap its range in key order, each time the first that reaches past the last one taken. A file that any deeper file overlaps merges into the next level. Otherwise a file with tombstones is rewritten in its own level without them. Any other file stays.
- A rewrite always reads and writes, however few tombstones it drops. It holds only its file's keys in its own level, and the file still counts toward that level being due.
- A cleanup's merge counts toward the limit on running merges, and is tried before any level that's due. It uses up no level's turn, and what the cleanup has left to do isn't backlog.
- If a running merge is in its way, or it has no room, a cleanup waits and skips nothing. It then chooses again from the files as they are. It doesn't wait for a file that it would leave alone, even if another merge is reading it.
- A waiting cleanup holds no other merge back. Due levels may take the files or the room that it's waiting for, so a heavy workload can put it off for a long time. It only gives up after they've been tried, and then it keeps what it has done, and the next begins.
- A cleanup's work and freed bytes are those of its own merges, which take whole files. So it may free bytes outside its range, and gets no credit for what other merges free inside it.

### Rounding and blending
- Each file's size is rounded to a byte. So sparse existing data that would fill the disk to within half a byte a file may be refused. Live and dead bytes are each rounded once, so together they can differ from the files' sizes by up to a byte a file.
- Neighboring keys whose entries are both left to chance share one figure if their chances are within a billionth. Each merge may round them by that much again.
- If a merge writes a file with more than 16 figures, it blends each run of neighbors whose chances are within 1% of the run's first. The 1% is of the chance of any entry, so a merge moves a key's chances by at most about 2% of that, and the next may do so again. Blending changes no file's size or keys, and no chance that's 0 or certain.
- A cleanup's merges never blend. After a cleanup is requested, other merges only blend the keys of random streams that have had entries in a full buffer since.
