package mergedebt

import (
	"sync"
	"testing"
)

func TestDefaultSettings(t *testing.T) {
	expect(t, DefaultSettings(7), Settings{
		DiskBytes: 7, ValueBytes: 1024, TombstoneBytes: 32, BufferBytes: 64 << 20, FileBytes: 64 << 20,
		LevelCount: 7, BaseLevelBytes: 256 << 20, LevelGrowth: 10, MergeAtFiles: 4, StallAtFiles: 36,
		MaxMerges: 4, ReaderPercent: 50, MemoryLimit: 1 << 30,
	})
	distinct := Settings{1, 2, 3, 4, 5, 6, 7, 8, 9, 10, 11, 12, 0}
	expect(t, settingsFromC(settingsToC(distinct)), distinct)
}

func TestStallComesWithItsBacklog(t *testing.T) {
	s := start(t, tiny)
	phase := appending(8, 200)
	phase.ReadBytesPerSecond = 130
	expect(t, s.Run(phase), nil)
	expect(t, must(s.Report()).Stalls, []Stall{{
		Start: Snapshot{
			Second: 6, DiskBytes: 100_000, UsedBytes: 600, BacklogBytes: 400, RunningMerges: 1, WaitingWrites: 10,
			Levels: []LevelStatus{{Files: 4, Bytes: 400, BacklogBytes: 400}, {}},
			Totals: Totals{
				AcceptedWrites: 60, FlushBytes: 400, MergeBytes: 300, ReadBytes: 700, MissedReadBytes: 210,
			},
		},
		Cause: SlowMerges, Seconds: 2, MostWaitingWrites: 20, LongestWaitSeconds: 2,
	}})

	expect(t, s.Run(Phase{Seconds: 1, DiskBytesPerSecond: 10_000}), nil)
	report := must(s.Report())
	expect(t, report.Stalls[0].IsOver, true)
	expect(t, report.ShortOfRoom, nil)
	expect(t, report.Full, nil)
}

func TestFullDisk(t *testing.T) {
	settings := tiny
	settings.DiskBytes = 350
	s := start(t, settings)
	expect(t, s.Run(appending(100, 10_000)), nil)
	report := must(s.Report())
	expect(t, report.ShortOfRoom.Second, 1)
	expect(t, report.Peak.UsedBytes, 300)
	expect(t, report.Full.Second, 3)
	expect(t, report.Stalls[0].Cause, NoRoom)
	expect(t, report.Stalls[0].SecondsWithoutRoom, 95)
}

func TestALargerDiskRescuesAFullOne(t *testing.T) {
	settings := tiny
	settings.DiskBytes = 350
	s := start(t, settings)
	expect(t, s.Run(appending(10, 10_000)), nil)
	for _, size := range []int64{0, -1, 1<<56 + 1, 299} {
		expect(t, refusedField(s.SetDiskBytes(size)), "disk_bytes")
	}
	expect(t, must(s.Snapshot()).DiskBytes, 350)

	expect(t, s.SetDiskBytes(1<<56), nil)
	expect(t, must(s.Snapshot()).DiskBytes, 1<<56)
	expect(t, s.Run(Phase{Seconds: 1, DiskBytesPerSecond: 10_000}), nil)
	expect(t, must(s.Snapshot()).Totals.AcceptedWrites, 100)
	report := must(s.Report())
	expect(t, report.Full.DiskBytes, 350)
	expect(t, report.Peak.DiskBytes, 1<<56)
}

func TestDeletionsFreeExistingData(t *testing.T) {
	s := start(t, tiny, ExistingData{Level: 1, Keys: KeyRange{90, 110}, Values: 20})
	purge := Stream{Action: Delete, Order: Sequential, Keys: KeyRange{0, 100}, PerSecond: 100}
	expect(t, s.Run(Phase{Seconds: 1, DiskBytesPerSecond: 200, Streams: []Stream{purge}}), nil)
	expect(t, must(s.Files())[0], File{Keys: KeyRange{0, 50}, Bytes: 100, Tombstones: 50, IsMerging: true})

	expect(t, s.Run(Phase{Seconds: 2, DiskBytesPerSecond: 200}), nil)
	expect(t, must(s.Files()), []File{{Level: 1, Keys: KeyRange{100, 110}, Bytes: 100, Values: 10}})
}

func TestCleanupsFreeDeadSpace(t *testing.T) {
	settings := tiny
	settings.DiskBytes, settings.TombstoneBytes, settings.LevelCount = 466, 1, 3
	purged, dented := KeyRange{0, 30}, KeyRange{40, 50}
	s := start(t, settings,
		ExistingData{Level: 2, Keys: purged, Values: 30},
		ExistingData{Level: 1, Keys: KeyRange{0, 15}, Tombstones: 15},
		ExistingData{Level: 2, Keys: dented, Values: 10},
		ExistingData{Level: 1, Keys: KeyRange{40, 41}, Tombstones: 1})
	expect(t, must(s.Space(purged)), Space{LiveBytes: 150, DeadBytes: 165})

	// The dented range only has room to merge once the purged one has been cleaned up.
	for _, keys := range []KeyRange{dented, purged, dented, purged} {
		expect(t, s.RequestCleanup(keys), nil)
	}
	expect(t, s.Run(Phase{Seconds: 4, DiskBytesPerSecond: 80}), nil)
	zero, three := int64(0), int64(3)
	expect(t, must(s.Report()).Cleanups, []Cleanup{
		{Keys: dented, State: CleanupOutOfRoom, BeganSecond: &zero, EndedSecond: &zero},
		{Keys: purged, State: CleanupDone, BeganSecond: &zero, EndedSecond: &three, WorkBytes: 265, FreedBytes: 165},
		{Keys: dented, State: CleanupRunning, BeganSecond: &three, WorkBytes: 55},
		{Keys: purged, State: CleanupWaiting},
	})
	expect(t, must(s.Space(purged)), Space{LiveBytes: 150})
}

func TestRefusedInputLeavesTheSimulationUsable(t *testing.T) {
	_, err := New(Settings{})
	expect(t, refusedField(err), "disk_bytes")
	_, err = New(tiny, ExistingData{Keys: KeyRange{0, 1}, Tombstones: 2})
	expect(t, refusedField(err), "existing[0].tombstones")

	s := start(t, tiny)
	for field, stream := range map[string]Stream{
		"streams[0].action": {Action: "read", Order: Random},
		"streams[0].order":  {Action: Write},
		"streams[0].keys":   {Action: Write, Order: Random},
	} {
		expect(t, refusedField(s.Run(Phase{Seconds: 1, Streams: []Stream{stream}})), field)
	}
	_, err = s.Space(KeyRange{5, 5})
	expect(t, refusedField(err), "keys")
	expect(t, refusedField(s.RequestCleanup(KeyRange{5, 5})), "keys")
	expect(t, must(s.Report()).Cleanups, []Cleanup{})

	expect(t, s.Run(appending(3, 0)), nil)
	expect(t, must(s.Snapshot()).Second, 3)
	expect(t, must(s.Report()).Stalls[0].Cause, SlowFlush)
}

func TestClosedSimulation(t *testing.T) {
	s := start(t, tiny)
	s.Close()
	expect(t, s.Run(Phase{}), ErrClosed)
	expect(t, s.RequestCleanup(KeyRange{0, 1}), ErrClosed)
	expect(t, s.SetDiskBytes(1), ErrClosed)
	_, err := s.Files()
	expect(t, err, ErrClosed)
	_, err = s.Space(KeyRange{0, 1})
	expect(t, err, ErrClosed)
}

func TestMemoryLimit(t *testing.T) {
	settings := tiny
	settings.DiskBytes, settings.MemoryLimit = 1<<40, 1<<20
	s := start(t, settings, ExistingData{Keys: KeyRange{0, 1}, Values: 1})
	expect(t, s.RequestCleanup(KeyRange{0, 1}), nil)

	// These would reach the limit if they left anything in the simulation's heap.
	for range 30_000 {
		must(s.Report())
		must(s.Snapshot())
		must(s.Files())
		must(s.Space(KeyRange{0, 1}))
		expect(t, refusedField(s.Run(Phase{Seconds: -1})), "seconds")
		expect(t, refusedField(s.SetDiskBytes(1)), "disk_bytes")
	}

	expect(t, s.Run(appending(1_000_000, 10_000)), ErrOutOfMemory)
	_, err := s.Report()
	expect(t, err, ErrOutOfMemory)
}

func TestGoroutinesShareOneSimulationAndRunTheirOwn(t *testing.T) {
	alone := start(t, tiny)
	expect(t, alone.Run(appending(400, 250)), nil)
	want := must(alone.Report())

	shared := start(t, tiny)
	var group sync.WaitGroup
	for range 8 {
		group.Add(1)
		go func() {
			defer group.Done()
			own := start(t, tiny)
			for range 50 {
				expect(t, shared.Run(appending(1, 250)), nil)
				must(shared.Report())
				expect(t, own.Run(appending(8, 250)), nil)
			}
			expect(t, must(own.Report()), want)
		}()
	}
	group.Wait()
	expect(t, must(shared.Report()), want)
}

func TestGoroutinesCleanUpTheirOwnRangesOfOneSimulation(t *testing.T) {
	keys := KeyRange{0, 800}
	s := start(t, tiny, ExistingData{Level: 1, Keys: keys, Values: 400, Tombstones: 400})
	var group sync.WaitGroup
	for part := range int64(8) {
		group.Add(1)
		go func() {
			defer group.Done()
			expect(t, s.RequestCleanup(KeyRange{part * 100, part*100 + 100}), nil)
			for range 50 {
				expect(t, s.Run(Phase{Seconds: 1, DiskBytesPerSecond: 200}), nil)
				expect(t, must(s.Space(keys)).LiveBytes, 4000)
			}
		}()
	}
	group.Wait()
	expect(t, len(must(s.Report()).Cleanups), 8)
	expect(t, must(s.Space(keys)), Space{LiveBytes: 4000})
}

func TestGoroutinesResizeOneSimulationAsItRuns(t *testing.T) {
	s := start(t, tiny)
	var group sync.WaitGroup
	for range 8 {
		group.Add(1)
		go func() {
			defer group.Done()
			for range 50 {
				// Another goroutine may have used more room since this snapshot.
				err := s.SetDiskBytes(must(s.Snapshot()).UsedBytes + 200)
				if err != nil {
					expect(t, refusedField(err), "disk_bytes")
				}
				expect(t, s.Run(appending(1, 250)), nil)
				if now := must(s.Snapshot()); now.UsedBytes > now.DiskBytes {
					t.Errorf("the disk holds too much: %+v", now)
				}
			}
		}()
	}
	group.Wait()
	expect(t, s.SetDiskBytes(1<<40), nil)
	expect(t, s.Run(Phase{Seconds: 1, DiskBytesPerSecond: 1 << 40}), nil)
	expect(t, must(s.Snapshot()).UsedBytes, 8*50*100)
}
