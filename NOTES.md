# Notes

## Open questions
None.

## Rules that must always hold
1. No file takes part in two merges at once.
2. Files below the first level never overlap in key range within a level.
3. A merge starts only if there's room for its output while its inputs still exist, and the disk never holds more than it can.
4. No write is lost, and merging never changes which keys have a value.
5. Readers and background work together never get more than the disk's speed, and neither is denied its share.
6. The report hides nothing: the disk was never fuller than the peak, and every second that left writes waiting is in a stall.
7. A key that only sequential streams touch has a value exactly when its last entry was a write, wherever the buffers happen to end.
8. If a phase isn't refused, running it in parts gives the same result as running it whole.
9. When a cleanup is done, its range has no dead bytes, unless an entry for its keys was flushed since it began.
10. A cleanup's merges keep every rule that other merges do, and never change the live bytes, apart from rounding.
11. Asking for live and dead bytes never changes or loses a simulation, and nor does asking for the report, a snapshot or the files. If there's too little memory to answer, only the question fails.
12. Setting the disk's size changes no file, stops no job and loses no write. A size below the room in use is refused, and that room includes the whole output of each running job. A size that's refused, or that the disk already has, changes nothing.
13. A process with one simulation stays within a quarter above its memory limit, plus 32 MiB, apart from the calling program's own memory.

## Other rules
- The database is a plain leveled one, with defaults like RocksDB's. One that slows writers gradually, sizes its levels dynamically or merges tombstones early will behave differently.
- Writes that have to wait queue up, and go in as soon as they can, so a stall lasts until the queue is empty. An application that gives up on writes would recover sooner.
- A job's whole output counts as used from the moment that it starts, so peak space may be a little above what the disk would show.
- Time passes in whole seconds. A second's writes arrive at its start, stream by stream, and a wait that's over by its end isn't a stall.
- There are two write buffers. Writes wait when one is full and the other hasn't been flushed yet. A buffer that isn't full is never flushed.
- A stall is blamed on the disk's speed only if flushes have lost no time to merges since they were last up to date, and none was waiting on a full disk when its size changed. Otherwise it's blamed on what last held one up, even if that has just cleared.
- Overwritten entries still count toward filling a buffer.
- Sizes are averages over all the keys that random streams might choose, so the same input always gives the same result. For a thin stream that can predict too much merging, and stalls that wouldn't happen.
- Neighboring keys whose entries are both left to chance share one figure if their chances are within a billionth. Each merge may round them by that much again.
- Keys that a random stream touches are also *blended*. If a merge writes a file with more than 16 figures, each run of neighbors whose chances are within 1% of the run's first takes their average. The 1% is of the chance of any entry, so a merge moves a key's chances by at most about 2% of that, and the next may do so again.
- Blending changes no file's size or keys, and no chance that's 0 or certain, but it can move the live bytes a little. So a cleanup's merges never blend, and after a cleanup is requested, other merges only blend the keys of random streams that have had entries in a full buffer since.
- Each file's size is rounded to a byte. So sparse existing data that would fill the disk to within half a byte a file may be refused.
- A flush costs the bytes that it writes, and a merge those that it reads and writes. A lone file that would come out unchanged moves down for free, but still needs room. A write-ahead log isn't counted.
- A flush gets room and disk time before any merge. Running merges share the remaining time evenly. Shares are rounded up to a byte, and the newest merges make up the difference.
- Reads that miss their second are counted and dropped. Readers want the same bytes however many files there are.
- The level that's the most times over its target merges first. Level 0 merges all of its files at once, one merge at a time. A deeper level's files take turns in key order, in rounds that end where the level did when they began.
- A merge holds all the keys between its inputs' first and last in the level that it writes to, gaps included. A file that a running merge is in the way of is passed over, and if a later one goes instead, it waits for the next round.
- If a level's next merge has no room, that level waits, and doesn't look for a smaller one. So a disk can be reported full with some space still free, such as 2 GB of 100.
- A merge that was refused room counts as a shortage until the next job ends or the disk's size changes. After that it only counts if it's refused again.
- A merge's output file ends early so as not to overlap more than 25 files of the next level.
- Tombstones are dropped by a merge whose keys no deeper file overlaps. They don't make a merge due, so deleted data can stay for as long as the database is quiet and nobody requests a cleanup.
- The caller refuses a scenario if existing data has no `level`, or a phase has no `disk_bytes_per_second`, or either is null. A 0 that's written out is allowed. Any other rate or count that's left out is 0.
- Sizes and rates may be up to 2^56, and there may be up to 64 levels. A phase is refused if its rates could take a running total past 2^63 - 1. That counts on the disk being busy throughout, so 100 days at 1 TiB a second is refused, while its two halves run.
- Small files needn't be quick. A run slows sharply once a level has a few hundred thousand files.

### Space and cleanups
- Live bytes are the values that are their key's newest entry in the files. Dead bytes are the files' other entries: hidden values, and all tombstones. Buffers and unfinished outputs don't count.
- Each is an expected size that's rounded once, so together they can differ from the files' sizes by up to a byte a file.
- Asking for space and requesting a cleanup both refuse a range that a stream couldn't have.
- Cleanups run one at a time, in the order requested, and none flushes a buffer. One begins as soon as a second is running and those before it have ended, even if its first merge has to wait.
- A cleanup goes down the levels, one merge at a time, and never goes back. If any level 0 file overlaps its range, it first merges all of level 0.
- In each deeper level it takes the files that overlap its range in key order, each time the first that reaches past the last one taken. A file that any deeper file overlaps merges into the next level. Otherwise a file with tombstones is rewritten in its own level without them. Any other file stays.
- A rewrite always reads and writes, however few tombstones it drops. It holds only its file's keys in its own level, and the file still counts toward that level being due.
- A cleanup's merge counts toward the limit on running merges, shares disk time like the others, and is tried before any level that's due. It uses up no level's turn, and what it has left to do isn't backlog.
- If a running merge is in its way, a cleanup waits and skips nothing. It then chooses again from the files as they are. It doesn't wait for a file that it would leave alone, even if another merge is reading it.
- A waiting cleanup holds no other merge back. Due levels may take the files or the room that it's waiting for, so a heavy workload can put it off for a long time.
- If its merge has no room, that's a shortage, and it waits. If no job is running even after the due levels have been tried, it gives up, keeping what it has done, and the next cleanup begins.
- A cleanup may rescue a full disk, and writes then resume. The report keeps the first moment at which it was full.
- A cleanup's work and freed bytes are those of its own merges, which take whole files. So it may free bytes outside its range, and gets no credit for what other merges free inside it.

### The disk's size
- A size that's set between phases holds from that moment until it's set again. The levels' targets and the other settings stay.
- Flushes and merges that were waiting for room are tried again when the next second runs, so a larger disk may rescue a full one. A cleanup that gave up stays ended.
- Each snapshot has the size of its own moment. The report keeps its peak, its first shortage and the first moment at which the disk was full, so the peak may be above the present size.
- The caller says "Disk first full" if a scenario has cleanups or changes the size, and otherwise "Disk full for good". A phase that gives the size that the disk already has isn't a change.
