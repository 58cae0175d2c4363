package mergedebt

import (
	"math"
	"testing"
)

func TestAWeekOfRandomInsertsLosesNothing(t *testing.T) {
	// The range is so wide that two writes almost never have the same key.
	keys := allKeys
	settings := DefaultSettings(8 << 40)
	settings.MemoryLimit = 64 << 20
	s := start(t, settings, ExistingData{Level: 5, Keys: keys, Values: 1 << 30})

	inserts := Stream{Action: Write, Order: Random, Keys: keys, PerSecond: 4096}
	for range 7 {
		expect(t, s.Run(Phase{Seconds: day, DiskBytesPerSecond: 500e6, Streams: []Stream{inserts}}), nil)
		files := must(s.Files())
		for i, file := range files[1:] {
			before := files[i]
			if file.Level > 0 && file.Level == before.Level && file.Keys.Start < before.Keys.End {
				t.Fatalf("%+v overlaps %+v", file, before)
			}
		}
	}

	// The week's writes fill a whole number of buffers, so none are left in memory.
	values := 0.0
	for _, file := range must(s.Files()) {
		values += file.Values
	}
	if want := float64(1<<30 + 7*day*4096); math.Abs(values-want) > 10 {
		t.Errorf("the files hold %f values, want %f", values, want)
	}
	expect(t, must(s.Report()).Stalls, []Stall{})
}

func TestAThousandTenantsOverloadTheDisk(t *testing.T) {
	phase := Phase{Seconds: day / 4, DiskBytesPerSecond: 200e6}
	for tenant := range int64(1000) {
		keys := KeyRange{tenant << 20, (tenant + 1) << 20}
		stream := Stream{Action: Write, Order: Random, Keys: keys, PerSecond: 1 + tenant%40}
		phase.Streams = append(phase.Streams, stream)
	}
	s := start(t, DefaultSettings(1<<40))
	expect(t, s.Run(phase), nil)

	now := must(s.Snapshot())
	expect(t, now.Totals.AcceptedWrites+now.WaitingWrites, 20_500*phase.Seconds)
	expect(t, must(s.Report()).Stalls[0].Cause, SlowMerges)
}

func TestAThousandStreamsMakeQueuesThatStayEmpty(t *testing.T) {
	phase := Phase{Seconds: day / 4, DiskBytesPerSecond: 200e6}
	for queue := range int64(500) {
		jobs := Stream{Action: Write, Order: Sequential, Keys: KeyRange{queue << 40, (queue + 1) << 40}, PerSecond: 1 + queue%40}
		deletions := jobs
		deletions.Action = Delete
		phase.Streams = append(phase.Streams, jobs, deletions)
	}
	settings := DefaultSettings(1 << 40)
	settings.MemoryLimit = 8 << 20
	s := start(t, settings)
	expect(t, s.Run(phase), nil)

	report := must(s.Report())
	expect(t, report.Stalls, []Stall{})
	if report.Peak.UsedBytes > 16<<20 {
		t.Errorf("the peak is %d bytes", report.Peak.UsedBytes)
	}
}

func TestMonthsOfAlternatingValuesAndTombstonesTakeLittleMemory(t *testing.T) {
	// In each second, two keys are written after they were deleted, and one before.
	settings := DefaultSettings(1 << 40)
	settings.MemoryLimit = 8 << 20
	s := start(t, settings)
	expect(t, s.Run(Phase{Seconds: 100 * day, DiskBytesPerSecond: 200e6, Streams: []Stream{
		{Action: Write, Order: Sequential, Keys: KeyRange{0, 1 << 40}, PerSecond: 3},
		{Action: Delete, Order: Sequential, Keys: KeyRange{2, 1 << 40}, PerSecond: 3},
	}}), nil)

	values := 0.0
	for _, file := range must(s.Files()) {
		values += file.Values
	}
	inMemory := float64(settings.BufferBytes / settings.ValueBytes)
	if want := float64(2 * 100 * day); values > want || values < want-inMemory {
		t.Errorf("the files hold %f values, want nearly %f", values, want)
	}

	keys, live := KeyRange{0, 1 << 40}, int64(values)*settings.ValueBytes
	expect(t, must(s.Space(keys)).LiveBytes, live)
	expect(t, s.RequestCleanup(keys), nil)
	expect(t, s.Run(Phase{Seconds: day, DiskBytesPerSecond: 200e6}), nil)
	expect(t, must(s.Space(keys)), Space{LiveBytes: live})
}
