// slow/full_size.sh runs these.

//go:build slow && linux && !race

package mergedebt

import (
	"slices"
	"testing"
)

func TestFullSizeWeekOfAThousandTenants(t *testing.T) {
	keys, settings := KeyRange{0, 1e9}, DefaultSettings(8<<40)
	settings.MemoryLimit = 128 << 20
	s := start(t, settings, ExistingData{Level: 5, Keys: keys, Values: 1e9})
	streams := append([]Stream{{Write, Random, keys, 5000}}, tenants(1000, Delete, keys, 1)...)
	expect(t, s.Run(onUsualDisk(7*day, streams...)), nil)
	expectNoStallAndNearly(t, s, figures{
		peak: 1_328_361_849_547, work: 201_375_757_997_167, live: 829_161_664_376, dead: 301_756_618_641,
	})
}

func TestFullSizeMonthOfAHundredTenants(t *testing.T) {
	keys, settings := KeyRange{0, 2e9}, DefaultSettings(8<<40)
	settings.MemoryLimit = 128 << 20
	s := start(t, settings, ExistingData{Level: 5, Keys: keys, Values: 2e9})
	streams := append([]Stream{{Write, Random, keys, 5000}}, tenants(100, Delete, keys, 10)...)
	expect(t, s.Run(onUsualDisk(30*day, streams...)), nil)
	expectNoStallAndNearly(t, s, figures{
		peak: 2_351_669_427_265, work: 948_134_452_291_022, live: 1_641_166_769_805, dead: 292_766_536_664,
	})
}

func TestFullSizeWeekOfAppendsUnderRandomDeletions(t *testing.T) {
	keys, settings := KeyRange{0, 1e10}, DefaultSettings(8<<40)
	settings.MemoryLimit = 128 << 20
	s := start(t, settings)
	streams := append(tenants(1000, Write, keys, 5), Stream{Delete, Random, keys, 100})
	expect(t, s.Run(onUsualDisk(7*day, streams...)), nil)
	expectNoStallAndNearly(t, s, figures{
		peak: 3_094_628_873_136, work: 221_240_073_572_598, live: 3_087_166_229_079, dead: 2_871_971_047,
	})
}

func TestFullSizeBulkLoad(t *testing.T) {
	run := bulkLoad()
	run.settings.DiskBytes, run.phase.Seconds = 4<<40, day
	report := must(run.finishAboutAsFastAsWithRoom(t).Report())
	expect(t, report.ShortOfRoom.Second, 10*3600+17*60+9)
	expect(t, report.Full.Second, 17*3600+14*60+4)
}

func TestFullSizeLevelZeroStaysNearTheMemoryLimit(t *testing.T) {
	settings := lateMerging(256<<20, 4000)
	expectResidentWithin(t, settings.MemoryLimit, func() {
		s := start(t, settings)
		hour := onUsualDisk(3600, tenants(1000, Write, KeyRange{0, 1e12}, 20)...)
		expect(t, runOnEightThreads(s, slices.Repeat([]Phase{hour}, 48)), nil)
		expect(t, must(s.Space(allKeys)), Space{LiveBytes: 3_538_918_834_176})
	})
}
