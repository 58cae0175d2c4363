# Notes

## Open questions
- **What does the application do while it waits?** SPEC.md doesn't say. Here its writes queue up, and go in as soon as they can, so a stall lasts until the queue is empty. An application that gives up on writes would recover sooner.
- **Does a half-written output count in full?** Here it does, from the moment that its job starts, so that two jobs can't count on the same room. Peak space may therefore be a little above what the disk would show.

## Rules that must always hold
1. No file takes part in two merges at once.
2. Files below the first level never overlap in key range within a level.
3. A merge starts only if there's room for its output while its inputs still exist, and the disk never holds more than it can.
4. No write is lost, and merging never changes which keys have a value.
5. Readers and background work together never get more than the disk's speed, and neither is denied its share.
6. The report hides nothing: the disk was never fuller than the peak, and every second that left writes waiting is in a stall.
