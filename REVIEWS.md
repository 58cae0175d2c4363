# Reviews

## 2027-01-09, at 3cddbcf

One bug, which is slowness. I found no wrong forecast, lost write or panic.

### Bug: a run takes minutes if a large merge is waiting for room

Give this to the caller. It has the default settings, 1.9 TiB of data with a million scattered deletions above it, and four days of appends:

    {
      "settings": {"disk_bytes": 4080218931200},
      "existing": [
        {"level": 5, "keys": {"start": 0, "end": 2000000000}, "values": 2000000000},
        {"level": 4, "keys": {"start": 0, "end": 2000000000}, "tombstones": 1000000}
      ],
      "phases": [{
        "seconds": 345600, "disk_bytes_per_second": 419430400,
        "streams": [
          {"action": "write", "order": "sequential", "keys": {"start": 2000000000, "end": 1000000000000}, "per_second": 5000}
        ]
      }]
    }

- **Right:** an answer in a few seconds at most. README.md says that time grows with a run's seconds and merges, and that a week on 10 TB takes about 12 seconds. With a disk of 8,000 GiB in place of 3,800, this run does more merging and takes 0.4 seconds. Without the deletions it takes 0.5. It has about 60,000 files of the usual size, so it isn't the known slowness of small files.
- **Seen:** about 160 seconds, in a release build too. The disk is short of room from 16:10:49 on. With half the data, disk and days it takes 33 seconds, so twice the size costs five times as much. A cramped disk is just what the library is for, and a `Run` can't be canceled.
- **Also seen with no existing data,** on a bulk load: `"stall_at_files": 1073741824`, and one day of 90,000 random writes a second on 0..1000000000000 at 100 MiB a second. A disk of 4 TiB takes about 150 seconds, and one of 10 TiB takes 12.

### For the owner to decide

README.md or NOTES.md names each of these, so none counts as a bug. Settings are the defaults, and the disk does 400 MiB a second.

1. **Random writes and deletions side by side on a narrow range give the wrong live bytes.** An hour of 1,000 a second of each on 0..20000 leaves 18.8 MiB live, whichever is listed first. Half of the keys should have a value, which is 9.8 MiB.
2. **One merge without room holds up its whole level, and can fill the disk.** Take 1,900 GiB, 1.6 billion values on 0..1600000000 in level 5, and a week of 2,000 random writes a second on 1000000000..1600000000. It has no shortage and no stall. Add a million tombstones on 0..1000000000 in level 4, which are 31 MiB, and it's "full for good" at 81:31:10. Level 4 waited from 52:08:50 for a merge of 954 GiB, and tried none of its small ones.
3. **A thin random stream can bring stalls that may not be real.** Three days of 20,000 appends a second on 1000000000..1000000000000, beside a billion values in level 6 on 8 TiB, have none. One random deletion a second on 0..1000000000000 adds three, of 2 to 9 seconds. I didn't compare that with real keys.
4. **`Space` can lose the simulation,** though rule 11 says that asking changes nothing. With a `MemoryLimit` of 12 MiB, three days of 20,000 appends a second run and report. `Space` on all keys then runs out of memory, and `Report` fails from then on. The caller always asks, so it would print no forecast. Scaled up to the default limit, that would take hundreds of TiB.
5. **A field that's left out of a scenario counts as 0, with no warning.** A phase without a disk speed gives "writes outran the disk". Existing data without a `level` is one file in level 0, so 954 GiB on a disk of 1,800 GiB, with 1,000 random updates a second, is "full for good" at 0:39:19.

### What I tried

- About 190,000 small drawn scenarios through Go, with cleanups, changes of size, stopped and cramped disks, and keys up to 2^63 - 1. Each second was checked for room, overlaps, lost writes, live bytes and dead bytes after a cleanup, and each phase whole against in parts. Those with only sequential streams were checked against a separate list of every entry. All held. With files of a few bytes, rounding can make a cleanup's freed bytes negative.
- Live bytes after random writes against the formula, on ranges of 1 to 2^63 - 1 keys. They matched to the byte.
- One argument at a time at full size: the disk's size, 4 to 1,000 merges, 2 and 64 levels, the stall limit, and 1,000 streams. A day of 1,000 random streams on nested ranges takes 42 seconds, and 3 on separate ranges.
- A cleanup under a workload that the disk can't keep up with, which took 18 hours in place of 6, and wasn't starved.
- Eight goroutines on one simulation with the race detector, calls after `Close`, refused sizes, a full disk of 2^56 bytes, and README.md's three scenarios. The caller runs a phase by the hour, so it doesn't refuse one of over 2^56 seconds.
