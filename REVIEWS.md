# Reviews

## 2027-01-09, at 3cddbcf

One bug, which is slowness. I found no wrong forecast, lost write or panic.

### Bug: a run takes minutes if a large merge is waiting for room

Give this to the caller. It has the default settings, 1.9 TiB of data with a million scattered deletions above it, and four days of appends:

    {
      "settings": {"disk_bytes": 4080218931200},
      "existing": [
        {"level": 5, "keys": {"start": 0, "end": 2000000000}, "values": 2000000000},
        {"level": 4, "keys": {"start": 0, "end": 2000000000}, "tombstones": 1000000}
      ],
      "phases": [{
        "seconds": 345600, "disk_bytes_per_second": 419430400,
        "streams": [
          {"action": "write", "order": "sequential", "keys": {"start": 2000000000, "end": 1000000000000}, "per_second": 5000}
        ]
      }]
    }

- **Right:** an answer in a few seconds at most. README.md says that time grows with a run's seconds and merges, and that a week on 10 TB takes about 12 seconds. With a disk of 8,000 GiB in place of 3,800, this run does more merging and takes 0.4 seconds. Without the deletions it takes 0.5. It has about 60,000 files of the usual size, so it isn't the known slowness of small files.
- **Seen:** about 160 seconds, in a release build too. The disk is short of room from 16:10:49 on. With half the data, disk and days it takes 33 seconds, so twice the size costs five times as much. A cramped disk is just what the library is for, and a `Run` can't be canceled.
- **Also seen with no existing data,** on a bulk load: `"stall_at_files": 1073741824`, and one day of 90,000 random writes a second on 0..1000000000000 at 100 MiB a second. A disk of 4 TiB takes about 150 seconds, and one of 10 TiB takes 12.

### For the owner to decide

README.md or NOTES.md names each of these, so none counts as a bug. Settings are the defaults, and the disk does 400 MiB a second.

1. **Random writes and deletions side by side on a narrow range give the wrong live bytes.** An hour of 1,000 a second of each on 0..20000 leaves 18.8 MiB live, whichever is listed first. Half of the keys should have a value, which is 9.8 MiB.
2. **One merge without room holds up its whole level, and can fill the disk.** Take 1,900 GiB, 1.6 billion values on 0..1600000000 in level 5, and a week of 2,000 random writes a second on 1000000000..1600000000. It has no shortage and no stall. Add a million tombstones on 0..1000000000 in level 4, which are 31 MiB, and it's "full for good" at 81:31:10. Level 4 waited from 52:08:50 for a merge of 954 GiB, and tried none of its small ones.
3. **A thin random stream can bring stalls that may not be real.** Three days of 20,000 appends a second on 1000000000..1000000000000, beside a billion values in level 6 on 8 TiB, have none. One random deletion a second on 0..1000000000000 adds three, of 2 to 9 seconds. I didn't compare that with real keys.
4. **`Space` can lose the simulation,** though rule 11 says that asking changes nothing. With a `MemoryLimit` of 12 MiB, three days of 20,000 appends a second run and report. `Space` on all keys then runs out of memory, and `Report` fails from then on. The caller always asks, so it would print no forecast. Scaled up to the default limit, that would take hundreds of TiB.
5. **A field that's left out of a scenario counts as 0, with no warning.** A phase without a disk speed gives "writes outran the disk". Existing data without a `level` is one file in level 0, so 954 GiB on a disk of 1,800 GiB, with 1,000 random updates a second, is "full for good" at 0:39:19.

### What I tried

- About 190,000 small drawn scenarios through Go, with cleanups, changes of size, stopped and cramped disks, and keys up to 2^63 - 1. Each second was checked for room, overlaps, lost writes, live bytes and dead bytes after a cleanup, and each phase whole against in parts. Those with only sequential streams were checked against a separate list of every entry. All held. With files of a few bytes, rounding can make a cleanup's freed bytes negative.
- Live bytes after random writes against the formula, on ranges of 1 to 2^63 - 1 keys. They matched to the byte.
- One argument at a time at full size: the disk's size, 4 to 1,000 merges, 2 and 64 levels, the stall limit, and 1,000 streams. A day of 1,000 random streams on nested ranges takes 42 seconds, and 3 on separate ranges.
- A cleanup under a workload that the disk can't keep up with, which took 18 hours in place of 6, and wasn't starved.
- Eight goroutines on one simulation with the race detector, calls after `Close`, refused sizes, a full disk of 2^56 bytes, and README.md's three scenarios. The caller runs a phase by the hour, so it doesn't refuse one of over 2^56 seconds.

## 2027-01-09, a second review, at f89d005

Two bugs, both about memory. I found no wrong forecast, lost write or panic. The bug above is still open. All figures are from a release build, and settings that aren't given are the defaults.

### Bug: many sequential streams under a random one run out of memory

A thousand tenants each expire one key a second, in order, while 954 GiB of their data gets random updates for a week. Give what this Python prints to the caller:

    import json
    tenants, keys, days = 1000, 1_000_000_000, 7
    def stream(action, order, start, end, rate):
        return {"action": action, "order": order, "keys": {"start": start, "end": end}, "per_second": rate}
    width = keys // tenants
    sweeps = [stream("delete", "sequential", n * width, (n + 1) * width, 1000 // tenants) for n in range(tenants)]
    print(json.dumps({
        "settings": {"disk_bytes": 8 << 40},
        "existing": [{"level": 5, "keys": {"start": 0, "end": keys}, "values": keys}],
        "phases": [{"seconds": days * 86400, "disk_bytes_per_second": 400 << 20,
                    "streams": [stream("write", "random", 0, keys, 5000)] + sweeps}],
    }))

- **Right:** a forecast, in tens of MB. README.md says that memory grows with a run's files and stalls, and that a week on 10 TB takes 30 MB. This run has no stalls, and stays at about 20,000 files. With `tenants` set to 1 it has the same rates and about as many files, and takes 1 second and 17 MB. It also takes 17 MB if the thousand streams are random, or if the updates are left out.
- **Seen:** after about 40 seconds, "the simulation ran out of memory", and no forecast. It reaches the 1 GiB limit in the third day, and the simulation is lost. With `"memory_limit": 0` it finishes, in 110 seconds and 9 GB.
- **Also seen with 100 tenants,** with `tenants, keys, days = 100, 2_000_000_000, 30`. That runs its month, and then loses the simulation in the caller's `Space`. So item 4 above can happen at the default limit with 2 TiB of data.
- **Also seen with appends,** and no existing data: 1,000 streams that each write 5 a second in order, on their own 10,000,000 keys, with 100 random deletions a second on all of 0..10000000000. It runs out in the fourth day. Without the deletions, a week takes 22 MB.

### Bug: a simulation can use three times its `MemoryLimit`

Give the caller the scenario above with 100 tenants, and measure the process's peak resident memory.

- **Right:** little more than 1 GiB. go/types.go calls the limit "the real memory that the simulation may use", so an operator would size a container by it, and expect `ErrOutOfMemory` and not a killed process.
- **Seen:** 2.8 to 3.5 GiB in four runs, before the error came. The thousand tenants, run by the hour, reached 1.2 to 1.8 GiB. With `MALLOC_ARENA_MAX=1` in the environment, the hundred stayed at 1.0 GiB.

### For the owner to decide

README.md names the gap behind each of these, so none counts as a bug. None of them was ever short of room.

1. **Appends beside a random stream can take minutes to forecast.** Take a week of 20,000 appends a second on 1000000000000..2000000000000, on 100 TiB at 2 GiB a second, with random writes on 0..3000000000000. With 5 of those a second it takes 8 seconds, and with `"max_merges": 16` as well, 112. With 1,000 a second and the default 4 merges it takes 66.
2. **So can a bulk load with no stall limit.** Take `"stall_at_files": 1000000` on 400 TiB at 400 MiB a second, with 100,000 random writes a second on 0..10000000000 and 10,000 appends a second above those keys. Three days take 267 seconds to run. `Space` then has 225,000 level 0 files, and I stopped it after two more minutes.
3. **Merge work can be 30% too high beside appends, even if the random stream isn't thin.** With 1 MiB buffers and files, a level 1 of 4 MiB and one merge at a time, I ran 100,000 seconds of 150 appends a second on 1000000000000..2000000000000 and 50 random writes a second on 0..3000000000000. That's 256 random entries in each buffer. README.md calls such predictions close, and gives 10% for its own six workloads.

### What I tried

- 14 workloads of 20 million entries or more against my own database of real keys, with the same policy, seven levels and an instant disk. Live bytes and the peak were within 1%, and the final space within 3%. Merge work was within 4% on eleven, and 12% to 31% too high on three that had a random stream over appends.
- 5,000 drawn scenarios at full size through the caller, on a roomy disk, with up to 50 phases, varied settings, sparse data and cleanups. None failed. Seven took over 10 seconds, and the slowest took 41.
- Queues, rings and expiry with writes and deletions at equal and nearly equal rates, a week of one-minute phases with moving ranges, nightly cleanups, and 10,000 cleanups at once.
- 3,000 drawn scenarios, each also with its keys moved up to 2^63 - 1, its streams split in two, and streams of rate 0 added. The reports were identical. Lone files of sparse data moved down for free, at 500 densities.
- A million rounds of every query and of refused calls under a 4 MiB limit, which leaked nothing. 18,750 memory limits from 1 byte to 300 kB, on eight goroutines, each gave the right report or `ErrOutOfMemory`.
