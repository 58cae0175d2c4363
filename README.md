# mergedebt

Some databases write small sorted files and merge them later, so trouble can arrive hours after a busy spell. This library for Go predicts that trouble. You describe the data, the writes and deletions, and the disk. The library tells you when writes will have to wait, how full the disk will get, and the backlog of merging behind each. It also says how much of the data is dead, and lets you try cleaning up a key range or changing the disk's size.

It stores no real data, and follows imaginary files in place of it. Writes collect in a *buffer*, which is *flushed* as a file to level 0 when it's full. A deletion is stored as a small entry called a *tombstone*. When a level holds too much, its files are *merged* into the next level, and what still has to move down is the *backlog*. If flushes or merges fall too far behind, writes have to wait, which is a *stall*.

## Get a forecast

The model is written in Stet, and Go calls it through cgo, so you need Stet, Go 1.24 or later, and a C compiler. Build the library from this folder:

```sh
stet release mergedebt.stet --lib c -o go/lib
cd go
```

The small caller, `forecast`, reads a scenario in JSON. In this one, a database of 200 million values gets 5,000 random updates a second for four hours. For the last two, readers want half of the disk's time.

```sh
go run ./cmd/forecast <<'END'
{
  "settings": {"disk_bytes": 500000000000},
  "existing": [{"level": 4, "keys": {"start": 0, "end": 200000000}, "values": 200000000}],
  "phases": [
    {
      "seconds": 7200, "disk_bytes_per_second": 100000000,
      "streams": [{"action": "write", "order": "random", "keys": {"start": 0, "end": 200000000}, "per_second": 5000}]
    },
    {
      "seconds": 7200, "disk_bytes_per_second": 100000000, "read_bytes_per_second": 50000000,
      "streams": [{"action": "write", "order": "random", "keys": {"start": 0, "end": 200000000}, "per_second": 5000}]
    }
  ]
}
END
```

It prints a row for each hour, and then what it found:

```text
     time  disk                        used     backlog  waiting writes
  0:00:00  ########............   190.7 GiB         0 B               0
  1:00:00  ########............   208.4 GiB     1.5 GiB               0
  2:00:00  #########...........   224.5 GiB     4.9 GiB               0
  3:00:00  ##########..........   235.4 GiB    12.7 GiB         8190336
  4:00:00  ##########..........   242.8 GiB    20.3 GiB        16753152

Peak space at 3:59:39, with 243.0 GiB used
  backlog 20.3 GiB: L0 2.2 GiB, L1 553.5 MiB, L2 5.8 GiB, L3 11.7 GiB
Write stall at 2:03:25, with 227.1 GiB used
  backlog 5.5 GiB: L0 2.2 GiB, L1 256.0 MiB, L2 3.0 GiB, L3 10.5 MiB
  merging fell behind; lasted 0:04:08; longest wait 0:03:44
Write stall at 2:09:06, with 226.3 GiB used
  backlog 7.0 GiB: L0 2.2 GiB, L1 1.5 GiB, L2 2.3 GiB, L3 898.2 MiB
  merging fell behind; still going after 1:50:54; longest wait 0:56:07
At the end, 190.7 GiB is live and 48.1 GiB is dead
```

The disk has plenty of room. But once the readers arrive, merging can't keep up, and writes stall within minutes.

### Write a scenario

- `settings` describes the database. It has to give `disk_bytes`, and the rest have defaults, such as 1 KiB for a value. [go/types.go](go/types.go) describes every setting and result.
- `existing` lists the data that's on the disk at the start. Each entry has to give its `level` and its `keys`.
- `phases` run one after another. Each has to give its `seconds` and its `disk_bytes_per_second`.
- Each of a phase's `streams` is a steady flow. Its `action` is `write` or `delete`, and its `order` is `random` or `sequential`.
- Keys are numbers, and a range leaves out its end. Its width is how many different keys it has, so a narrow range models updates, and a vast one models inserts.

A scenario is refused if a required field is left out or null, though a level or a disk speed may be written as 0. Any other rate or count that an entry, a phase or a stream leaves out is 0.

### A stall long after a sale

    go run ./cmd/forecast < scenarios/sale.json

Here a sale ends at 4:00 with no stalls. Then reports keep the disk busy until 8:00, so the backlog keeps growing. The findings include these:

    First short of room at 6:14:57, with 325.9 GiB used
      backlog 100.3 GiB: L0 5.0 GiB, L1 1.7 GiB, L2 16.0 GiB, L3 77.6 GiB
    Write stall at 6:51:43, with 322.5 GiB used
      backlog 102.3 GiB: L0 7.5 GiB, L1 1.2 GiB, L2 11.9 GiB, L3 81.6 GiB
      merging fell behind; lasted 0:37:26; longest wait 0:35:48; short of room for 0:17:56

### A purge and its cleanup

    go run ./cmd/forecast < scenarios/purge.json

Here half of a 954 GiB database is deleted. A quiet day later it uses 968 GiB and has no backlog, since tombstones don't make a merge due. A phase may list ranges to clean up, which are requested once at its start, and the last one has `"cleanups": [{"start": 0, "end": 500000000}]`:

    Cleanup of 0..500000000 was done at 25:45:33
      began at 25:23:20; read and wrote 520.9 GiB; freed 490.9 GiB
    At the end, 477.7 GiB is live and 0 B is dead

Deletions that are still in a write buffer free nothing, and a cleanup doesn't flush them. The last 877,824 here never leave the buffer, so their 857 MiB of values still count as live.

### A larger disk

    go run ./cmd/forecast < scenarios/resize.json

Here updates to 286 GiB of data fill a 500 GiB disk in 32 hours, and a cleanup then has no room to start. To try a larger disk, give a phase `disk_bytes`, which is set once at its start and holds until it's set again. The third phase has `"disk_bytes": 751619276800`, which is 700 GiB, and requests the cleanup again. The last goes back to 500 GiB. Each bar is drawn against the size at its own moment:

     33:00:00  ###################.   500.0 GiB   988.5 MiB         9976704
     34:00:00  ##############......   500.0 GiB   988.5 MiB         9976704
     35:00:00  ##########..........   374.5 GiB         0 B               0
     36:00:00  ###########.........   288.1 GiB         0 B               0

A disk can't shrink below the room in use, which includes the whole output of each running flush or merge. A scenario that tries is refused, and the message gives the phase and the least size that would do.

## Call it from Go

Build the library as above, and point your module at its go/ folder:

    go mod edit -require mergedebt@v0.0.0 -replace mergedebt=PATH/TO/go

```go
package main

import (
	"fmt"
	"log"

	"mergedebt"
)

func main() {
	simulation, err := mergedebt.New(mergedebt.DefaultSettings(500 << 30))
	if err != nil {
		log.Fatal(err)
	}
	defer simulation.Close()

	err = simulation.Run(mergedebt.Phase{
		Seconds:            12 * 3600,
		DiskBytesPerSecond: 200 << 20,
		ReadBytesPerSecond: 50 << 20,
		Streams: []mergedebt.Stream{{
			Action:    mergedebt.Write,
			Order:     mergedebt.Random,
			Keys:      mergedebt.KeyRange{Start: 0, End: 1_000_000_000},
			PerSecond: 5000,
		}},
	})
	if err != nil {
		log.Fatal(err)
	}

	report, err := simulation.Report()
	if err != nil {
		log.Fatal(err)
	}
	fmt.Printf("peak: %d GiB, with a backlog of %d GiB\n",
		report.Peak.UsedBytes>>30, report.Peak.BacklogBytes>>30)
	if len(report.Stalls) > 0 {
		first := report.Stalls[0]
		fmt.Printf("first stall: minute %d, %s, with a backlog of %d GiB\n",
			first.Start.Second/60, first.Cause, first.Start.BacklogBytes>>30)
	}
	// Output:
	// peak: 194 GiB, with a backlog of 158 GiB
	// first stall: minute 460, slow_merges, with a backlog of 95 GiB
}
```

- `New` also takes the data that the database already holds.
- `Run` runs one phase of the workload. Between calls, `Snapshot` and `Files` give the present state, for a dashboard.
- `Report` gives the stalls and the peak so far. It also says when the disk first ran short of room, and when it was first full. A full disk stays full unless a cleanup or a larger disk rescues it, and then writes resume. The report keeps what it has found, each with the disk's size at that moment, so the peak may be above the present size.
- `Space` gives a key range's live and dead bytes in the finished files. Live bytes are the values that are their key's newest entry there, and dead bytes are hidden values and all tombstones.
- `RequestCleanup` has a key range merged down the levels in the phases that follow, beside the workload. Cleanups run one at a time, and `Report` lists each with its state, its times, its work and the bytes that it freed. One gives up if its next merge has no room and no other job is running.
- `SetDiskBytes` changes the disk's size between phases. Flushes and merges that were waiting for room are tried again when the next second runs, but a cleanup that gave up has to be requested again.

Bad input gives an `*InputError` that names the field, and changes nothing. [NOTES.md](NOTES.md) has the finer rules of the database that's modeled.

## Limits

The examples here use the default settings and a roomy disk that does 400 MiB a second, unless they say otherwise.

### How far to trust a forecast

- **It models one kind of database.** That's a plain leveled one, with defaults like RocksDB's. One that slows writers gradually, sizes its levels dynamically or merges tombstones early will behave differently. Nothing has been compared with a production database.
- **A small change of input can move a big stall by hours, so try nearby inputs.** Take 500,000,000 values in level 5, and a day of 2 random updates a second on them and 5,000 appends a second above them. Disks of 45, 50 and 60 MiB a second have no stall, while 40, 52 and 55 stall for over seven hours.
- **One merge without room holds up its level.** The level doesn't look for a smaller merge, so a disk can be reported full with some space still free. Take a disk of 1,900 GiB with 1.6 billion values in level 5, and a week of 2,000 random updates a second on the last 600 million. It never runs short of room. Add a million tombstones in level 4, spread over the first billion keys, and it's full after 81 hours, although they take only 31 MiB.
- **Random writes and deletions side by side on a narrow range can leave nearly twice the right live bytes.** An hour of 1,000 a second of each on 20,000 keys leaves 18.8 MiB live, where 9.8 MiB would be right. That's because a random stream's keys aren't known. Where it shares keys with another stream in one buffer, all the entries of the one that wrote last count as newer. So a forecast can be well off whenever random deletions soon follow the writes to the same keys, or the other way around.
- **A thin random stream can bring too much merging, and stalls that wouldn't happen.** Sizes are averages over all the keys that a random stream might choose, so the same input always gives the same result. But that leaves a fraction of an entry on every key in its range. If the stream has only a few entries in each buffer, real files would have gaps that let others move down for free, and these don't. Beside heavy sequential writes, a small trial had over three times the merge work of real keys.
- **Merge work can be about 30% too high for a random stream over appends, even if it isn't thin.** That was seen with 150 appends and 50 random writes a second for 100,000 seconds, where the random range had the appended keys in its middle. The trial had buffers and files of 1 MiB, a level 1 of 4 MiB and one merge at a time.
- **Live bytes can drift a little.** To save memory, merges may *blend* neighboring keys that a random stream touches, by giving them their average chance of an entry. NOTES.md says when, and by how much.
- **The peak may be a little above what the disk would show,** since a job's whole output counts as used from the moment that it starts.

### Time

A run's time grows with its seconds, its merges and its streams, and its memory with its files, stalls and streams. A buffer also remembers each change of sequential streams until it fills. The times here are rough, and depend on the machine.

- **Most runs take seconds.** A month of 20,000 random writes a second to a 1 TB database takes about 15 seconds and 13 MB, on a disk of 1 GiB a second. A week on 10 TB takes about 10 seconds and 30 MB, on one of 2 GiB a second. A week of a thousand sequential streams under a random one takes about half a minute, and under 70 MB.
- **Small files are costly,** since each merge takes time in proportion to the files in its levels. A run slows sharply once a level has a few hundred thousand files. Appending 20,000 values a second for ten days takes about 12 seconds with the usual 64 MiB files. With 2 MiB files, eight hours of that takes about 40.
- **Appends beside a random stream can take minutes with many merges at once.** Take three weeks of 20,000 appends a second, and 5 random writes a second on a range that surrounds them, at 2 GiB a second. It takes about a minute with the usual 4 merges at once, and two or three with 16.
- **A bulk load with no stall limit can take minutes, and `Space` is slow after it.** Take three days of 100,000 random writes a second on ten billion keys and 10,000 appends a second above them, with `stall_at_files` at a million. The run takes about five minutes, and leaves about 225,000 files in level 0. `Space` then takes about ten minutes, because so many files overlap. The caller always asks for it.

### Memory

`MemoryLimit` is 1 GiB unless you change it, and 0 is no limit. It covers all that one simulation holds: its files, stalls, cleanups, buffers and waiting writes, and what it needs to work out a merge. A run that needs more gives `ErrOutOfMemory`, and the simulation is lost.

`Space`, `Report`, `Snapshot` and `Files` never change or lose a simulation. They have their own memory, which is what the run has left of the limit, plus an eighth of it and 8 MiB. That's enough for `Space` whenever the run itself fits. A list of files or stalls has to fit there twice, since it's copied to Go. If it doesn't, only that call fails, with `ErrNoMemoryToAnswer`.

A process with one simulation stays within a quarter above the limit, plus 32 MiB, with nothing set in its environment. That leaves out your own program's memory, including the results that it has been given. The small caller's own is under a kilobyte for each hour of its timeline. It's measured on Linux with glibc, where the library calls `malloc_trim` when what it has freed could take it past that.

### Sizes

Sizes and rates may be up to 2^56, and there may be up to 64 levels. A disk's size can't be 0. A phase is refused if its rates could take a running total past 2^63 - 1. That counts on the disk being busy throughout, so 100 days at 1 TiB a second is refused, while its two halves run.

## What's proved

The proofs show that the model keeps its rules, and not that a forecast is accurate. They take each file's size and each job's work as the model estimates them, and they don't rule out a call that fails a check, runs out of memory or is slow. They stop at the Stet library, so copying its results out to Go is only tested.

These hold for any workload, cleanups and changes to the disk's size, and for any settings and existing data that `New` accepts.

- No file takes part in two merges at once.
- Files below the first level never overlap in key range within a level.
- All files, together with the whole output of every running merge and flush, fit on the disk at the size that it has then. Starting a merge removes no file, and finishing one removes none but its own.
- The reported peak is exactly the most room that was ever in use.
- The backlog is all of level 0 once that has enough files to merge, plus what each deeper level but the last holds over its target. A snapshot, a stall, the peak, the first shortage and a full disk each have the backlog and the disk's size of their own moment.
- The stalls are exactly the seconds that ended with writes waiting.
- Every write or deletion that was made has been accepted or is still waiting. Between the queue and the buffer, none is lost, repeated or counted for other keys, and the queue only holds any back from a full buffer.
- In each second, reads, flushes and merges together get no more than the disk's speed. If readers went short or a job is still running, the disk was fully used and that side had its share.
- When a level below the first is due for merging, its files take turns in key order, and one is only passed over if a running merge is in its way. That no merge is wrongly counted as in the way is only tested.
- If a phase runs whole, it also runs in parts, and leaves exactly the same state. A phase that's refused changes nothing.
- `Space` and `RequestCleanup` refuse exactly the ranges that are empty, backward or start below 0. A cleanup request changes no file, and one that's refused changes nothing.
- Cleanups run one at a time, in the order requested, and none starts a merge beyond the limit on running merges.
- A cleanup's search for its next merge skips a file in its range only if the file is below level 0, overlaps no deeper file and shows no tombstones. Finding tombstones, and carrying on from the right place after each merge, are only tested. So it isn't proved that a cleanup leaves no dead bytes.
- `SetDiskBytes` refuses exactly the sizes that are below 1, above 2^56 or below the room in use. Setting the size changes no file, job, write, cleanup or other setting, and nothing that the report has recorded. A size that's refused, or that the disk already has, changes nothing at all. That waiting jobs are then tried again is only tested.

Two more proofs are about which keys have a value. Neither covers random streams.

- A buffer that has only sequential entries becomes a file with exactly the last entry that it accepted for each key. Each stream carries on in the next buffer from the key after its last.
- Merging never changes which keys have a value, in whatever order merges start and finish. This is only proved until a random stream's first entry is flushed, and only if each range of existing data has a value on every key or a tombstone on every key. The live and dead bytes that `Space` gives are only tested.

## What's only tested

- Whole runs match a plain database that stores every key, to the byte and the second, on thousands of drawn scenarios with slow, stopped and cramped disks. They have sequential streams, and existing data that's all values or all tombstones in each range. This is what checks when a stall begins, its cause and longest wait, when room runs short, which level merges next, the sizes of files and the work that they take. It also checks live and dead bytes, and each cleanup's merges, waits, outcome and figures, and what happens after the disk grows or shrinks.
- A cleanup that's done leaves no dead bytes in its range, unless an entry for its keys was flushed since it began, and it changes the live bytes only by rounding. That's also tested with random streams and sparse data, and while other merges carry its keys down.
- The queue hands entries over in the order that they were made. Valid settings and existing data are accepted and loaded as they were given. Each full buffer reaches level 0. These are the steps between the proofs above.
- A key that only sequential streams touch also ends with its last entry when there are random streams or sparse existing data.
- Where entries are left to chance, flushing and merging keep each key's chance of a value, to about a billionth each time, apart from blending.
- Blending keeps each file's numbers of values and tombstones, stays within its limit, and leaves alone the keys that no random stream touches. On the tested workloads of many tenants, live bytes and the peak are within 1% of what they'd be without it, and dead bytes and merge work within 5%.
- A stall isn't blamed on the disk's speed, on level 0 or on room when that was ample.
- A merge that was refused room starts as soon as it's tried with enough, and a run in which one waits takes about as long as on a roomy disk.
- Merges that are due do start, and a quiet spell clears the backlog if there's room. A large enough disk rescues a full one.
- With random streams that have many entries in each buffer, the tested predictions are close, though the limits above name workloads where they aren't. On six small workloads with a fast disk, space is within 5%, and merge work within 10%, of the average for a test database that stores real keys and has the same policy. Longer runs of it have peaked up to 12% above the prediction, so leave some margin. On five with slow or cramped disks, the time of the first stall is within 20%, and the seconds stalled and the time that the disk fills are within 10%.
- The process stays near the memory limit, whichever threads make the calls, and no question changes a run that only just fits its limit.
- The list of files is right, and the Go package and its caller pass on the library's answers, even when several goroutines share a simulation.

Arithmetic and indexes are checked as the library runs. If a check fails in `Space`, `Report`, `Snapshot` or `Files`, only that call returns an error. If it fails in another call, that simulation is lost and its calls return an error, but the Go program carries on.
