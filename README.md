# mergedebt

Some databases write small sorted files and merge them later, so trouble can arrive hours after a busy spell. This library for Go predicts it. You supply key ranges, write rates, deletions and disk speed. It follows imaginary files through the levels, and returns the write stalls, the peak space and the backlog behind each. It also says how much of the data is dead, and lets you try cleaning up a key range or changing the disk's size.

## Try it

The model is written in Stet, and Go calls it through cgo. You need Go 1.24 or later, and a C compiler.

    stet release mergedebt.stet --lib c -o go/lib
    cd go
    go run ./cmd/forecast < scenarios/sale.json

In that scenario a sale ends at 4:00 with no stalls. Then reports keep the disk busy until 8:00, and the backlog is never paid off. The caller prints an hourly timeline, and findings such as these:

    First short of room at 6:14:57, with 325.9 GiB used
      backlog 100.3 GiB: L0 5.0 GiB, L1 1.7 GiB, L2 16.0 GiB, L3 77.6 GiB
    Write stall at 6:51:43, with 322.5 GiB used
      backlog 102.3 GiB: L0 7.5 GiB, L1 1.2 GiB, L2 11.9 GiB, L3 81.6 GiB
      merging fell behind; lasted 0:37:26; longest wait 0:35:48; short of room for 0:17:56

Existing data has to give its `level`, and each phase its `disk_bytes_per_second`, even if it's 0. A scenario that leaves one out is refused.

### A purge and its cleanup

    go run ./cmd/forecast < scenarios/purge.json

Here half of a 954 GiB database is deleted. A quiet day later it uses 968 GiB and has no backlog, since tombstones don't make a merge due. A phase may list ranges to clean up, which are requested once at its start, and the last one has `"cleanups": [{"start": 0, "end": 500000000}]`:

    Cleanup of 0..500000000 was done at 25:45:33
      began at 25:23:20; read and wrote 520.9 GiB; freed 490.9 GiB
    At the end, 477.7 GiB is live and 0 B is dead

Deletions that are still in a write buffer free nothing, and a cleanup doesn't flush them. The last 877,824 here never leave the buffer, so their 857 MiB of values still count as live.

### A larger disk

    go run ./cmd/forecast < scenarios/resize.json

Here updates to 286 GiB of data fill a 500 GiB disk in 32 hours, and a cleanup then has no room to start. To try a larger disk, give a phase `disk_bytes`, which is set once at its start and holds until it's set again. The third phase has `"disk_bytes": 751619276800`, which is 700 GiB, and requests the cleanup again. The last goes back to 500 GiB. Each bar is drawn against the size at its own moment:

     33:00:00  ###################.   500.0 GiB   988.5 MiB         9976704
     34:00:00  ##############......   500.0 GiB   988.5 MiB         9976704
     35:00:00  ##########..........   374.5 GiB         0 B               0
     36:00:00  ###########.........   288.1 GiB         0 B               0

A disk can't shrink below the room in use, which includes the whole output of each running flush or merge. A scenario that tries is refused, and the message gives the phase and the least size that would do.

## Call it

Build the library as above, and point your module at its go/ folder:

    go mod edit -require mergedebt@v0.0.0 -replace mergedebt=PATH/TO/go

```go
package main

import (
	"fmt"
	"log"

	"mergedebt"
)

func main() {
	simulation, err := mergedebt.New(mergedebt.DefaultSettings(500 << 30))
	if err != nil {
		log.Fatal(err)
	}
	defer simulation.Close()

	err = simulation.Run(mergedebt.Phase{
		Seconds:            12 * 3600,
		DiskBytesPerSecond: 200 << 20,
		ReadBytesPerSecond: 50 << 20,
		Streams: []mergedebt.Stream{{
			Action:    mergedebt.Write,
			Order:     mergedebt.Random,
			Keys:      mergedebt.KeyRange{Start: 0, End: 1_000_000_000},
			PerSecond: 5000,
		}},
	})
	if err != nil {
		log.Fatal(err)
	}

	report, err := simulation.Report()
	if err != nil {
		log.Fatal(err)
	}
	fmt.Printf("peak: %d GiB, with a backlog of %d GiB\n",
		report.Peak.UsedBytes>>30, report.Peak.BacklogBytes>>30)
	if len(report.Stalls) > 0 {
		first := report.Stalls[0]
		fmt.Printf("first stall: minute %d, %s, with a backlog of %d GiB\n",
			first.Start.Second/60, first.Cause, first.Start.BacklogBytes>>30)
	}
	// Output:
	// peak: 194 GiB, with a backlog of 158 GiB
	// first stall: minute 460, slow_merges, with a backlog of 95 GiB
}
```

- `New` also takes the data that the database already holds.
- Call `Run` once for each phase of the workload. Between calls, `Snapshot` and `Files` give the present state, for a dashboard.
- `Report` also says when the disk first ran short of room, and when it was first full. It then stays full, unless a cleanup or a larger disk rescues it.
- Between phases, `Space` gives a key range's live and dead bytes. Live bytes are the values that are their key's newest entry in the files, and dead bytes are hidden values and all tombstones.
- `RequestCleanup` has a key range merged down the levels in the phases that follow, beside the workload. Cleanups run one at a time, and `Report` lists each with its state, its times, its work and the bytes that it freed. One gives up if its next merge has no room and no other job is running.
- `SetDiskBytes` changes the disk's size between phases, to anything from the room in use up to 2^56, but not to 0. Flushes and merges that were waiting for room are tried again when the next second runs, but a cleanup that gave up has to be requested again. Every snapshot gives the size at its own moment, including those in the report.
- Keys are numbers, and a range's width is how many different keys it has. So a narrow range models updates, and a vast one inserts.
- Where only sequential streams touch a key, it ends with the entry that was accepted last. Entries are accepted second by second, and within a second in the order that the streams are listed.
- That order isn't followed for random streams. Where one shares keys with another stream in one write buffer, all the entries of the one that wrote last count as newer. So a forecast can be well off if random deletions soon follow the writes to the same keys, or the other way around.
- A random stream leaves a fraction of an entry on every key in its range. If it has only a few entries in each buffer, real files would have gaps that let others move down for free, and these don't. Beside heavy sequential writes, a small trial had over three times the merge work of real keys, and stalls that they didn't have.
- To save memory, neighboring keys that a random stream touches may be *blended*. If a merge writes a file with more than 16 figures, each run of neighbors whose chances are within 1% of the run's first takes their average. That keeps the file's size, and each merge moves a key's chances by at most about 2% of its chance of an entry. A cleanup's merges don't blend.
- Bad input gives an `*InputError` that names the field, and changes nothing.

[go/types.go](go/types.go) describes every setting and result, and [NOTES.md](NOTES.md) the database that's modeled.

A run's time grows with its seconds and its merges, and its memory with its files and stalls. A write buffer also remembers each change of sequential streams until it fills. A month of 20,000 random writes a second to a 1 TB database takes about 14 seconds and 13 MB. A week on 10 TB takes about 12 seconds and 30 MB. Both also grow with the streams: a week of a thousand sequential ones under a random one takes 15 to 25 seconds and 50 to 70 MB.

Each merge also takes time in proportion to the files in its levels, so small files are costly. Appending 20,000 values a second for ten days takes about 17 seconds with the usual 64 MiB files. With 2 MiB files, eight hours of that takes about 50.

Cleaning up all of a 10 TB database takes about 3 seconds. `Space` needs only about 12 bytes for each level 0 file. It's slower where many files overlap, and takes about 3 seconds on 1 TB under 13,000 level 0 files that each cover all of it.

### The memory limit

`MemoryLimit` is 1 GiB unless you change it, and 0 is no limit. It covers all that one simulation holds: its files, stalls, cleanups, buffers and waiting writes, and what it needs to work out a merge. A run that needs more gives `ErrOutOfMemory`, and the simulation is lost.

`Space`, `Report`, `Snapshot` and `Files` never change or lose a simulation. They have their own memory, which is what the run has left of the limit, plus an eighth of it and 8 MiB. That's enough for `Space` whenever the run itself fits. A list of files or stalls has to fit there twice, since it's copied to Go. If it doesn't, only that call fails, with `ErrNoMemoryToAnswer`.

A process with one simulation stays within a quarter above the limit, plus 32 MiB, with nothing set in its environment. That leaves out your own program's memory, including the results that it has been given. The small caller's own is under a kilobyte for each hour of its timeline. It's measured on Linux with glibc, where the library calls `malloc_trim` when what it has freed could take it past that.

## What's proved

The proofs show that the model keeps its rules, and not that a forecast is accurate. They take each file's size and each job's work as the model estimates them, and they don't rule out a call that fails a check, runs out of memory or is slow. They stop at the Stet library, so copying its results out to Go is only tested.

For any workload, cleanups and changes to the disk's size, and any settings and existing data that `New` accepts:

- No file takes part in two merges at once.
- Files below the first level never overlap in key range within a level.
- All files, together with the whole output of every running merge and flush, fit on the disk at the size that it has then. Starting a merge removes no file, and finishing one removes none but its own.
- The reported peak is exactly the most room that was ever in use.
- The backlog is all of level 0 once that has enough files to merge, plus what each deeper level but the last holds over its target. A snapshot, a stall, the peak, the first shortage and a full disk each have the backlog and the disk's size of their own moment.
- The stalls are exactly the seconds that ended with writes waiting.
- Every write or deletion that was made has been accepted or is still waiting. Between the queue and the buffer, none is lost, repeated or counted for other keys, and the queue only holds any back from a full buffer.
- In each second, reads, flushes and merges together get no more than the disk's speed. If readers went short or a job is still running, the disk was fully used and that side had its share.
- When a level below the first is due for merging, its files take turns in key order, and one is only passed over if a running merge is in its way. That no merge is wrongly counted as in the way is only tested.
- If a phase runs whole, it also runs in parts, and leaves exactly the same state. A phase that's refused changes nothing.
- `Space` and `RequestCleanup` refuse exactly the ranges that are empty, backward or start below 0. A cleanup request changes no file, and one that's refused changes nothing.
- Cleanups run one at a time, in the order requested, and none starts a merge beyond the limit on running merges.
- A cleanup's search for its next merge skips a file in its range only if the file is below level 0, overlaps no deeper file and shows no tombstones. Finding tombstones, and carrying on from the right place after each merge, are only tested. So it isn't proved that a cleanup leaves no dead bytes.
- `SetDiskBytes` refuses exactly the sizes that are below 1, above 2^56 or below the room in use. Setting the size changes no file, job, write, cleanup or other setting, and nothing that the report has recorded. A size that's refused, or that the disk already has, changes nothing at all. That waiting jobs are then tried again is only tested.

Two more are about which keys have a value. Neither covers random streams:

- A buffer that has only sequential entries becomes a file with exactly the last entry that it accepted for each key. Each stream carries on in the next buffer from the key after its last.
- Merging never changes which keys have a value, in whatever order merges start and finish. This is only proved until a random stream's first entry is flushed, and only if each range of existing data has a value on every key or a tombstone on every key. The live and dead bytes that `Space` gives are only tested.

## What's only tested

- Whole runs match a plain database that stores every key, to the byte and the second, on thousands of drawn scenarios with slow, stopped and cramped disks. They have sequential streams, and existing data that's all values or all tombstones in each range. This is what checks when a stall begins, its cause and longest wait, when room runs short, which level merges next, the sizes of files and the work that they take. It also checks live and dead bytes, and each cleanup's merges, waits, outcome and figures, and what happens after the disk grows or shrinks.
- A cleanup that's done leaves no dead bytes in its range, unless an entry for its keys was flushed since it began, and it changes the live bytes only by rounding. That's also tested with random streams and sparse data, and while other merges carry its keys down.
- The steps between the proofs above: the queue hands entries over in the order that they were made, valid settings and existing data are accepted and loaded as they were given, and each full buffer reaches level 0.
- A key that only sequential streams touch also ends with its last entry when there are random streams or sparse existing data.
- Where entries are left to chance, flushing and merging keep each key's chance of a value, to about a billionth each time, apart from blending.
- Blending keeps each file's numbers of values and tombstones, stays within its limit, and leaves alone the keys that no random stream touches. On the tested workloads of many tenants, live bytes and the peak are within 1% of what they'd be without it, and dead bytes and merge work within 5%.
- A stall isn't blamed on the disk's speed, on level 0 or on room when that was ample.
- A merge that was refused room starts as soon as it's tried with enough, and a run in which one waits takes about as long as on a roomy disk.
- Merges that are due do start, and a quiet spell clears the backlog if there's room. A large enough disk rescues a full one.
- With random streams that have many entries in each buffer, the predictions are close. On six small workloads with a fast disk, space is within 5%, and merge work within 10%, of the average for a test database that stores real keys and has the same policy. Longer runs of it have peaked up to 12% above the prediction, so leave some margin. On five with slow or cramped disks, the time of the first stall is within 20%, and the seconds stalled and the time that the disk fills are within 10%. Nothing has been compared with a production database.
- The process stays near the memory limit, whichever threads make the calls, and no question changes a run that only just fits its limit.
- The list of files, and the Go package and its caller, including use from several goroutines.

Arithmetic and indexes are checked as the library runs. If one fails in a question, only that call returns an error. Otherwise that simulation is lost and its calls return an error, but the Go program carries on.
