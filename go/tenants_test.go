package mergedebt

import (
	"math"
	"testing"
)

var allKeys = KeyRange{0, math.MaxInt64}

// tenants returns sequential streams that each have their own part of the keys.
func tenants(count int64, action Action, keys KeyRange, perSecond int64) []Stream {
	var streams []Stream
	width := (keys.End - keys.Start) / count
	for tenant := range count {
		first := keys.Start + tenant*width
		streams = append(streams, Stream{action, Sequential, KeyRange{first, first + width}, perSecond})
	}
	return streams
}

func onUsualDisk(seconds int64, streams ...Stream) Phase {
	return Phase{Seconds: seconds, DiskBytesPerSecond: 400 << 20, Streams: streams}
}

// figures are those of a run with no memory limit, in which no chance was rounded by over a billionth.
type figures struct{ peak, work, live, dead int64 }

func expectNoStallAndNearly(t *testing.T, s *Simulation, want figures) {
	t.Helper()
	report, err := s.Report()
	if err != nil {
		t.Fatal(err)
	}
	expect(t, report.Stalls, []Stall{})
	within := func(percent int64, name string, got, want int64) {
		t.Helper()
		if max(got-want, want-got) > want*percent/100 {
			t.Errorf("%s is %d, want within %d%% of %d", name, got, percent, want)
		}
	}
	space := must(s.Space(allKeys))
	within(1, "the peak", report.Peak.UsedBytes, want.peak)
	within(5, "merge work", must(s.Snapshot()).Totals.MergeBytes, want.work)
	within(1, "live space", space.LiveBytes, want.live)
	within(5, "dead space", space.DeadBytes, want.dead)
}

func TestTenantsThatExpireKeysUnderRandomWritesTakeLittleMemory(t *testing.T) {
	keys, settings := KeyRange{0, 1e9}, DefaultSettings(8<<40)
	settings.MemoryLimit = 24 << 20
	s := start(t, settings, ExistingData{Level: 5, Keys: keys, Values: 1e9})
	streams := append([]Stream{{Write, Random, keys, 5000}}, tenants(100, Delete, keys, 10)...)
	expect(t, s.Run(onUsualDisk(2*day, streams...)), nil)
	expectNoStallAndNearly(t, s, figures{
		peak: 1_329_344_997_320, work: 54_942_768_800_120, live: 905_527_224_646, dead: 343_479_237_548,
	})
}

func TestTenantsThatAppendUnderRandomDeletionsTakeLittleMemory(t *testing.T) {
	keys, settings := KeyRange{0, 1e9}, DefaultSettings(8<<40)
	settings.MemoryLimit = 24 << 20
	s := start(t, settings)
	streams := append(tenants(100, Write, keys, 50), Stream{Delete, Random, keys, 100})
	expect(t, s.Run(onUsualDisk(2*day, streams...)), nil)
	expectNoStallAndNearly(t, s, figures{
		peak: 885_432_568_928, work: 58_829_923_183_136, live: 877_089_258_581, dead: 2_680_926_177,
	})
}
